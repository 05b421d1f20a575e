// The chart of the trial, and the slider that picks an hour of it.
import browser
import extra/gestures { Motion }
import extra/zoomable/buttons
import ./charts { ChartKey }
import ./game
import ./loupe { Loupe, margin, most_zoom }
import ./paint/strokes { fit }
import ./paint/trial_chart { Arrow, arrow_near, arrows_of, hour_near, paint_trial }
import ./planning
import ./rules/vector { Vector, compass_degrees }
import ./wheel
import ./words

// A press takes what's within this many pixels.
const finger_reach = 22.0
const mouse_reach = 12.0

// `is_new` says that this press added the arrow's order.
data HeldArrow { arrow: Arrow, is_new: Bool }

fn pixel_of(event: PointerEvent) -> Vector { Vector { x: event.x, y: event.y } }

fn reach_of(event: PointerEvent) -> F64 {
  if event.touch { finger_reach } else { mouse_reach }
}

pub view PlanChart(...figure) {
  var loupe = Loupe { size: Vector {} }
  var is_framed_by_hand = false
  var pointers = gestures.Pointers.new()
  var holding: HeldArrow? = none

  live arrows = arrows_of(@loupe.sheet(), wheel.plan, planning.trial)

  // This counts along the trial's track, which may since have got shorter.
  var wanted = 0
  live step = min(@wanted, planning.trial.track.size - 1)
  live picked = planning.trial.track[@step]

  fn press(event: PointerEvent) {
    if event.button != 0 { return }
    @pointers.press(event)
    if @pointers.count() > 1 {
      // It's a pinch, so the first finger wasn't meant to add anything.
      if @holding is some(held) and held.is_new and held.arrow.row is :order(hour) {
        planning.remove(hour)
      }

      @holding = none
    } else if arrow_near(pixel_of(event), reach_of(event), @arrows) is some(arrow) {
      @holding = HeldArrow { arrow, is_new: false }
    } else {
      @holding = add_at(pixel_of(event), reach_of(event))
    }
  }

  fn add_at(pixel: Vector, reach: F64) -> HeldArrow? {
    hour = try hour_near(pixel, reach, @loupe.sheet(), planning.trial)
    if not planning.add(wheel.plan.order_at(hour)) { return none }
    @arrows
      .first_where(it => it.row == :order(hour))
      .map(arrow => HeldArrow { arrow, is_new: true })
  }

  fn drag(event: PointerEvent) {
    motion = @pointers.move(event) else return
    held = @holding else return move_chart(motion)

    // So near its foot, a tremble would spin the arrow.
    way = pixel_of(event) - held.arrow.foot
    if way.length() > reach_of(event) {
      planning.turn(held.arrow.row, compass_degrees(way.angle()))
    }
  }

  // An arrow often lies along the track, so a tap that falls squarely on both is for the track.
  fn lift(event: PointerEvent) {
    if @pointers.lift(event) and @holding is some(held) and not held.is_new {
      _ = add_at(pixel_of(event), reach_of(event) / 2.0)
    }

    @holding = none
  }

  fn move_chart(motion: Motion) {
    @loupe.follow(motion)
    @is_framed_by_hand = true
  }

  // The chart holds still during a drag, and for as long as all of the track is in sight.
  fn keep_in_frame(size: Vector) {
    if @holding is not none { return }
    if @is_framed_by_hand {
      @loupe.size = size
      return
    }

    places = planning.trial.track.map(seen => seen.place)
    if size != @loupe.size {
      @loupe = Loupe.framing(places, size)
    } else if not places.all(place => @loupe.shows(place, edge: margin / 2.0)) {
      @loupe = Loupe.framing(places, size, closest: @loupe.zoom.scale)
    }
  }

  fn keep_painting(canvas: HTMLCanvasElement) {
    pen = canvas.get_context("2d") else return
    var painted = (copy @loupe, copy wheel.plan, -1)
    loop {
      keep_in_frame(Vector { x: F64(canvas.client_width), y: F64(canvas.client_height) })
      if (@loupe, wheel.plan, @step) != painted {
        size = fit(pen)
        pen.clear_rect(0, 0, size.x, size.y)
        paint_trial(pen, @loupe, game.passage, wheel.plan, planning.trial, @picked)
        painted = (@loupe, wheel.plan, @step)
      }

      _ = await Window.next_frame()
    }
  }

  <figure ...>
    <div class="frame">
      <canvas
        id="plan-chart"
        role="img"
        aria-label="The berg's track under this plan"
        on.mount={await keep_painting(element)}
        on.pointerdown={press(event)}
        on.pointermove={drag(event)}
        on.pointerup={lift(event)}
        on.pointercancel={
          @pointers.cancel(event)
          @holding = none
        }
        on.wheel={
          event.prevent_default()
          if @holding is none { move_chart(gestures.wheel(event, always_zooms: true)) }
        }
      ></canvas>
    </div>
    <div class="dials">
      <label>
        <span id="picked">"{words.time(@picked.minutes)} " <b>{words.tons(@picked.tons)}</b></span>
        <input
          type="range"
          aria-label="Hour to show"
          aria-valuetext={words.time(@picked.minutes)}
          min="0"
          max={planning.trial.track.size - 1}
          value={@step}
          on.input={@wanted = value}
        />
      </label>
      <buttons.Buttons
        can_zoom_in={@loupe.zoom.scale < most_zoom}
        can_zoom_out={@loupe.zoom.scale > 1.0}
        on.zoom={move_chart(@loupe.zooming(value))}
      />
    </div>
    <div class="wide-only"><ChartKey/></div>
  </figure>
}

// The chart of the trial, and the slider that picks an hour of it.
import browser
import ./charts { ChartKey }
import ./game
import ./loupe { Loupe }
import ./paint/strokes { fit }
import ./paint/trial_chart { paint_trial }
import ./planning
import ./rules/vector { Vector }
import ./wheel
import ./words

pub view PlanChart(...figure) {
  var loupe = Loupe { size: Vector {} }

  // This counts along the trial's track, which may since have got shorter.
  var wanted = 0
  live step = min(@wanted, planning.trial.track.size - 1)
  live picked = planning.trial.track[@step]

  // The chart holds still for as long as all of the track is in sight.
  fn keep_in_frame(size: Vector) {
    places = planning.trial.track.map(seen => seen.place)
    if size != @loupe.size {
      @loupe = Loupe.framing(places, size)
    } else if not places.all(place => @loupe.shows(place)) {
      @loupe = Loupe.framing(places, size, closest: @loupe.zoom.scale)
    }
  }

  fn keep_painting(canvas: HTMLCanvasElement) {
    pen = canvas.get_context("2d") else return
    var painted = (copy @loupe, copy wheel.plan, -1)
    loop {
      keep_in_frame(Vector { x: F64(canvas.client_width), y: F64(canvas.client_height) })
      if (@loupe, wheel.plan, @step) != painted {
        size = fit(pen)
        pen.clear_rect(0, 0, size.x, size.y)
        paint_trial(pen, @loupe.sheet(), game.passage, wheel.plan, planning.trial, @picked)
        painted = (@loupe, wheel.plan, @step)
      }

      _ = await Window.next_frame()
    }
  }

  <figure ...>
    <div class="frame">
      <canvas
        id="plan-chart"
        role="img"
        aria-label="The berg's track under this plan"
        on.mount={await keep_painting(element)}
      ></canvas>
    </div>
    <label>
      <span id="picked">"{words.time(@picked.minutes)} " <b>{words.tons(@picked.tons)}</b></span>
      <input
        type="range"
        aria-label="Hour to show"
        aria-valuetext={words.time(@picked.minutes)}
        min="0"
        max={planning.trial.track.size - 1}
        value={@step}
        on.input={@wanted = value}
      />
    </label>
    <div class="wide-only"><ChartKey/></div>
  </figure>
}

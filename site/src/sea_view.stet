// The canvas that fills the window.
import browser
import ./clock
import ./game
import ./paint/guides { paint_course, paint_forecast, paint_way_back }
import ./paint/scene { paint_scene }
import ./paint/strokes { Pen, fit }
import ./rules/berg { Bulk }
import ./rules/tow { Tow }
import ./screens
import ./viewpoint
import ./wheel

pub view SeaView() {
  <canvas
    id="sea"
    role="img"
    aria-label="The tug and the iceberg, from above"
    on.mount={await keep_painting(element)}
    on.pointerdown={game.take_hold(event)}
    on.pointermove={wheel.drag(event)}
    on.pointerup={wheel.release(event)}
    on.pointercancel={wheel.release(event)}
  ></canvas>
}

fn keep_painting(canvas: HTMLCanvasElement) {
  pen = canvas.get_context("2d", alpha: false) else return
  loop {
    // The plan covers the sea, and its trials need all of a frame's time.
    size = fit(pen)
    if screens.current != :planning or size != viewpoint.camera.size {
      viewpoint.resize(size, game.voyage)
      (tow, hours) = (clock.smooth_tow(game.voyage), clock.smooth_hours(game.voyage))
      paint_scene(pen, viewpoint.camera, game.passage, tow, hours)
      if screens.current is :sailing | :paused { paint_guides(pen, tow) }
    }

    _ = await Window.next_frame()
  }
}

fn paint_guides(pen: Pen, tow: Tow) {
  if game.is_towing {
    paint_forecast(pen, viewpoint.camera, game.outlook, Bulk.of(game.voyage.ice.shape).radius)
  }

  paint_course(pen, viewpoint.camera, tow.tug.position, wheel.course)
  paint_way_back(pen, viewpoint.camera, tow.tug.position, tow.berg.position)
}

// The canvas that fills the window.
import browser
import ./game
import ./paint/guides { paint_course, paint_forecast, paint_way_back }
import ./paint/scene { paint_scene }
import ./paint/strokes { Pen, fit }
import ./rules/berg { Bulk }
import ./wheel

pub view SeaView() {
  <canvas
    id="sea"
    role="img"
    aria-label="The tug and the iceberg, from above"
    on.mount={await keep_painting(element)}
    on.pointerdown={game.take_hold(event)}
    on.pointermove={wheel.drag(event)}
    on.pointerup={wheel.release(event)}
    on.pointercancel={wheel.release(event)}
  ></canvas>
}

fn keep_painting(canvas: HTMLCanvasElement) {
  pen = canvas.get_context("2d", alpha: false) else return
  loop {
    // The plan covers the sea, and its trials need all of a frame's time.
    size = fit(pen)
    if game.screen != :planning or size != game.camera.size {
      game.resize(size)
      paint_scene(pen, game.camera, game.passage, game.smooth_tow(), game.smooth_hours())
      if game.screen is :sailing | :paused { paint_guides(pen) }
    }

    _ = await Window.next_frame()
  }
}

fn paint_guides(pen: Pen) {
  tow = game.smooth_tow()
  if game.is_towing {
    paint_forecast(pen, game.camera, game.outlook, Bulk.of(game.voyage.ice.shape).radius)
  }

  paint_course(pen, game.camera, tow.tug.position, wheel.course)
  paint_way_back(pen, game.camera, tow.tug.position, tow.berg.position)
}

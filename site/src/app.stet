import browser
import ./game
import ./paint/strokes { fit }
import ./paint/scene { paint_scene }

view Page() {
  <main>
    <canvas
      id="sea"
      role="img"
      aria-label="The sea, from above"
      on.mount={await keep_painting(element)}
    ></canvas>
  </main>
}

fn keep_painting(canvas: HTMLCanvasElement) {
  pen = canvas.get_context("2d", alpha: false) else return
  loop {
    game.resize(fit(pen))
    paint_scene(pen, game.camera, game.passage, game.smooth_tow(), game.smooth_hours())
    _ = await Window.next_frame()
  }
}

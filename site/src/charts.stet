// The canvases that hold a paper chart.
import browser
import ./game
import ./paint/paper { Sheet }
import ./paint/route { paint_progress }
import ./paint/strokes { fit }
import ./planning
import ./rules/vector { compass_degrees }
import ./wheel
import ./words

pub view ChartPanel() {
  live way = game.voyage.to_anchorage()

  <section class="inset panel" aria-label="The way to port">
    <ProgressChart id="inset-chart"/>
    <p>
      <small class="wide-only">"{game.voyage.contract.terms().port} "</small>
      <span id="way">"{words.miles(@way)}, {compass_degrees(@way.angle()).zero_pad(3)}°"</span>
    </p>
    if wheel.plan.orders.first() is some(next) {
      <p id="next-order">
        <small>"Next order in {(next.hour * 60 - game.voyage.minutes).ceil_div(60)} h "</small>
        <b>"{next.degrees.zero_pad(3)}° {next.engine.label}"</b>
      </p>
    }
  </section>
}

pub view ProgressChart(...canvas) {
  <canvas
    class="chart"
    role="img"
    aria-label="A chart of the sea"
    on.mount={await follow_voyage(element)}
    ...
  ></canvas>
}

// Nothing on so small a chart moves by a pixel in less than a quarter of an hour.
fn follow_voyage(canvas: HTMLCanvasElement) {
  pen = canvas.get_context("2d") else return
  var painted = (game.voyage.contract, -1, 0, copy planning.order_places)
  loop {
    wanted = (
      game.voyage.contract,
      game.voyage.minutes / 15,
      Int(canvas.client_width),
      planning.order_places,
    )
    if wanted != painted {
      paint_progress(pen, Sheet { width: fit(pen).x }, game.passage, planning.order_places)
    }

    painted = wanted
    _ = await Window.next_frame()
  }
}

pub view ChartKey() {
  <figcaption class="key">
    <span><i class="cold"></i>"Cold stream"</span>
    <span><i class="warm"></i>"Warm eddy"</span>
    if game.voyage.contract.chart().sea.streams.any(stream => stream.speed < 0.0) {
      <span><i class="foul"></i>"Foul current"</span>
    }
    if not game.voyage.contract.chart().weather.gales.is_empty() {
      <span><i class="gale"></i>"Gale"</span>
    }
  </figcaption>
}

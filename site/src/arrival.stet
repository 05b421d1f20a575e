// The end of a voyage: how it went, and its chart.
import browser
import ./bests
import ./game
import ./ledger { Ledger }
import ./paint/arrival_chart { paint_arrival }
import ./paint/paper { Sheet }
import ./paint/strokes { fit }
import ./presses { WaitingButton }
import ./rules/contract { Contract }
import ./rules/voyage { Voyage }
import ./stars { Stars }
import ./words

// The route is inked in over this long.
const inking_ms = 2500.0

// A household that's careful with its water uses about this much in a year.
const tons_a_home = 150

pub view Arrival() {
  voyage = game.voyage
  terms = voyage.contract.terms()
  stars = voyage.contract.stars_for(voyage.ice.delivered)
  next = Contract.all.get(Int(voyage.contract) + 1)

  <div class="spread">
    <section class="panel page">
      <header><h1>{verdict(voyage)}</h1><Stars count={stars}/></header>
      <p id="story">{story(voyage)}</p>
      if bests.is_new_record {
        <p><span class="badge primary">"Your best on this contract"</span></p>
      }
      <div><Ledger voyage={voyage}/></div>
      if [terms.order, terms.good, terms.best].get(stars) is some(mark) {
        <p id="next-star">
          "Deliver {words.tons(mark)} for " if stars == 0 { "a star." } else { "another star." }
        </p>
      }
      if stars > 0 and next is some(contract) {
        <WaitingButton class="primary" autofocus on.press={game.show_title(contract)}>
          "Next contract"
        </WaitingButton>
      }
      <div class="row">
        <WaitingButton
          class.primary={stars == 0}
          autofocus={stars == 0 or next is none}
          on.press={game.set_sail()}
        >
          "Sail again"
        </WaitingButton>
        <WaitingButton on.press={game.show_title(voyage.contract)}>"Contracts"</WaitingButton>
        <WaitingButton on.press={await save_chart()}>"Save chart"</WaitingButton>
      </div>
    </section>
    <figure class="panel sheet">
      <canvas
        id="arrival-chart"
        class="chart"
        role="img"
        aria-label="The route, with the berg's outline stamped along it"
        on.mount={await ink_in(element)}
      ></canvas>
      <figcaption>
        "Weights in millions of tons. " <b>"●"</b> " Rolled " <b>"✕"</b> " Aground"
      </figcaption>
    </figure>
  </div>
}

fn verdict(voyage: Voyage) -> Str {
  if voyage.status == :lost { return "Lost at sea" }
  if voyage.ice.delivered < voyage.contract.terms().order { "Short weight" } else { "Order filled" }
}

fn story(voyage: Voyage) -> Text {
  port = voyage.contract.terms().port
  time = words.duration(voyage.minutes)
  if voyage.status == :lost {
    return "After {time}, the last of the berg went to pieces. {port} stays thirsty."
  }

  rolls = if voyage.ice.rolls == 0 {
    "without a roll"
  } else {
    "with {voyage.ice.rolls.with_noun("roll")}"
  }

  homes = (voyage.ice.delivered / tons_a_home).round_down(100).with_commas()
  "You reached {port} in {time}, {rolls}. That's a year's water for {homes} homes."
}

// The saved chart is drawn afresh, so that it's whole and sharp whatever is on the screen.
fn save_chart() {
  canvas = document.create_element("canvas")
  canvas.width = 1200
  canvas.height = 2100
  pen = canvas.get_context("2d") else return
  pen.scale(3, 3)
  pen.line_cap = :round
  pen.line_join = :round
  paint_arrival(pen, Sheet { width: 400.0 }, game.passage, game.voyage.minutes)
  name = "{game.voyage.contract.terms().title}.png"
  picture = await canvas.blob("image/png") else return
  Files.download(File([picture], name, type: "image/png"))
}

fn ink_in(canvas: HTMLCanvasElement) {
  pen = canvas.get_context("2d") else return
  is_still = Window.matches_media("(prefers-reduced-motion: reduce)")
  began = await Window.next_frame()
  var painted = (-1, 0)
  loop {
    now = await Window.next_frame()
    part = if is_still { 1.0 } else { min((now - began) / inking_ms, 1.0) }
    minutes = (F64(game.voyage.minutes) * part).to_int_clamped()
    wanted = (minutes, Int(canvas.client_width))
    if wanted != painted {
      paint_arrival(pen, Sheet { width: fit(pen).x }, game.passage, minutes)
    }

    painted = wanted
  }
}

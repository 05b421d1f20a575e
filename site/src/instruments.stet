// The panels that say how the berg is doing, and what to do about it.
import ./advice { advise, low_stability }
import ./game
import ./ledger { Ledger }
import ./wheel
import ./words

pub view BergPanel() {
  live stability = game.voyage.ice.shape.stability()

  <section class="berg panel" aria-label="The berg">
    <header>
      <h1>{game.voyage.contract.terms().title}</h1>
      <small id="clock">{words.clock(game.voyage.minutes)}</small>
    </header>
    <Ledger voyage={game.voyage}/>
    <div class="stability" class.low={@stability < low_stability}>
      <small>"Stability"</small>
      <div class="gauge" aria-hidden="true"><span style.width="{@stability}%"></span></div>
      <b id="stability">
        if @stability == 0 { "Unstable" } else { "{@stability}%" }
      </b>
    </div>
  </section>
}

pub view AdvicePanel() {
  live said =
    advise(game.voyage, game.outlook, wheel.engine == :stop, is_first_tow: game.is_first_tow)

  <p class="advice panel {@said.tone.name}" role="status">
    <b id="advice">{@said.headline}</b>
    <span>{@said.detail}</span>
  </p>
}

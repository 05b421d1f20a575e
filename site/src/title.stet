// The first screen, where a contract is chosen.
import icons { Icon }
import ./bests
import ./charts { ChartKey, ProgressChart }
import ./game
import ./rules/contract { Contract }
import ./stars { Stars }
import ./words

pub view Title() {
  <div class="spread">
    <section class="panel page">
      <h1>"Towing the " <em>"Shrinking Berg"</em></h1>
      <p>
        "A thirsty port has ordered an iceberg. You have one small tug, a long cable, and a cargo that melts."
      </p>
      <div class="contracts" role="group" aria-label="Contracts">
        for contract in Contract.all { <Offer contract={contract}/> }
      </div>
      <p class="brief">{game.voyage.contract.terms().brief}</p>
      <button class="primary" autofocus on.click={game.set_sail()}>
        <Icon name={icons.anchor}/>"Set sail"
      </button>
    </section>
    <figure class="panel sheet"><ProgressChart id="title-chart"/><ChartKey/></figure>
  </div>
}

view Offer(contract: Contract) {
  terms = contract.terms()
  best = bests.records.best(contract)

  <button
    class="plain offer"
    aria-pressed={game.voyage.contract == contract}
    on.click={game.show_title(contract)}
  >
    <b>"{terms.title} "</b>
    <span class="record">
      if best > 0 { <span class="best">"Best {words.millions(best)} "</span> }
      <Stars count={contract.stars_for(best)}/>
    </span>
    <small>
      "{terms.port} wants {words.millions(terms.order)} of its {words.millions(terms.tons)} million tons"
    </small>
  </button>
}

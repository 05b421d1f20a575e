// Where the starting weight has gone, as a bar and a list.
import ./rules/voyage { Voyage }
import ./words

pub view Ledger(voyage: Voyage) {
  ice = voyage.ice
  kept = ice.afloat() + ice.delivered
  order = voyage.contract.terms().order

  <div class="bar" aria-hidden="true">
    <span class="kept" style.width="{percent(kept, ice.starting_tons)}%"></span>
    <span class="melted" style.width="{percent(ice.melted, ice.starting_tons)}%"></span>
    <span class="broken" style.width="{percent(ice.broken_off, ice.starting_tons)}%"></span>
    <i style.left="{percent(order, ice.starting_tons)}%"></i>
  </div>
  <dl class="ledger">
    <div class="lead">
      <dt>
        <span class="kept"></span>if voyage.status == :underway { "Afloat" } else { "Delivered" }
      </dt>
      <dd id="kept">{words.tons(kept)}</dd>
    </div>
    <div class="loss">
      <dt><span class="melted"></span>"Melted"</dt><dd id="melted">{words.tons(ice.melted)}</dd>
    </div>
    <div class="loss">
      <dt><span class="broken"></span>"Broken off"</dt>
      <dd id="broken">{words.tons(ice.broken_off)}</dd>
    </div>
    if voyage.status != :underway {
      <div class="total">
        <dt>"Starting weight"</dt><dd id="start">{words.tons(ice.starting_tons)}</dd>
      </div>
    }
    <div class.short={kept < order}>
      <dt><span class="order"></span>"Ordered"</dt><dd id="order">{words.tons(order)}</dd>
    </div>
  </dl>
}

fn percent(part: Int, whole: Int) -> F64 { (F64(part) * 100.0 / F64(whole)).round_to(1) }

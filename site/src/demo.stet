// The voyage that the pilot sails behind the title.
import ./rules/contract { Contract }
import ./rules/passage { Passage }
import ./rules/pilot

// The title opens this far into it, with the berg already under tow.
const head_start_minutes = 15 * 60

pub fn start(contract: Contract) -> Passage {
  var shown = Passage(contract)
  for _ in 0..head_start_minutes { advance(edit shown) }
  shown
}

pub fn advance(edit shown: Passage) { _ = shown.advance(pilot.helm_for(shown.voyage, [])) }

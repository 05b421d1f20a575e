import test_tabs { wait }
import ./helpers { number_in, set_sail, text_of }
import ./rules/tug { Helm }
import ./rules/voyage { Voyage }

with test_tabs

test "the instruments start with the whole berg, and then show what has melted" {
  set_time_limit(120s)
  tab = set_sail()
  expect text_of(tab, ".ledger")
    == "Afloat 12,000,000 t Melted 0 t Broken off 0 t Ordered 5,500,000 t"
  expect text_of(tab, "#stability") == "100%"
  expect text_of(tab, "#advice") == "Circle the berg to make fast"

  wait(5600ms)
  expect text_of(tab, "#clock") == "Day 1, 05:00"
  expect number_in(tab, "#kept") + number_in(tab, "#melted") == 12_000_000

  // The page shows some minute of that hour.
  var voyage = Voyage(:cold_river)
  while voyage.ice.melted < number_in(tab, "#melted") { voyage.advance(Helm {}) }
  expect voyage.minutes / 60 == 5 and voyage.ice.melted == number_in(tab, "#melted")
  expect number_in(tab, "#stability") == voyage.ice.shape.stability()
}

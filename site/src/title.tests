import test_tabs { css, open_blank_tab, role, wait }

with test_tabs

test "each contract shows its own record, and the stars that it earned" {
  set_time_limit(120s)
  tab = open_blank_tab()
  tab.store(:local, "records", `{"best_tons":{"cold_river":7500000,"teeth":3999999}}`)
  tab.visit("/")
  expect tab.texts(css(".offer .best")) == ["Best 7.5", "Best 3.9"]
  expect tab.count(role(:img, "2 of 3 stars")) == 1 and tab.count(role(:img, "0 of 3 stars")) == 2
}

test "records that can't be read are treated as none" {
  set_time_limit(120s)
  tab = open_blank_tab()
  tab.store(:local, "records", "slush")
  tab.visit("/")
  expect tab.count(css(".best")) == 0 and tab.is_enabled("Set sail")
}

test "the pilot's voyages behind the title set no records" {
  set_time_limit(120s)
  tab = open_blank_tab()
  tab.resize(320, 240)
  tab.visit("/")
  tab.set_frame_rate(4)
  wait(105s)
  expect tab.is_visible("Set sail") and tab.stored(:local, "records") is none
}

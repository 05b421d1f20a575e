import test_tabs
import ./helpers { circle_berg, set_sail }

shared type FakeSpeaker {}

FakeSpeaker is Speaker {
  fn play(self, _notes: List<Note>) {}
  fn hush(self) {}
}

test "the sound can be turned off by key or in the pause, and stays as it was left" with test_tabs {
  set_time_limit(120s)
  tab = set_sail()
  tab.press("m")
  tab.reload()
  tab.click("Set sail")
  tab.press("p")
  expect not tab.is_checked("Sound")
  tab.click("Sound")
  expect tab.is_checked("Sound")
}

test "M works in the pause, where the help lists it beside the switch" with test_tabs {
  set_time_limit(120s)
  tab = set_sail()
  tab.press("p")
  tab.press("m")
  expect not tab.is_checked("Sound")
}

test "turning the sound off ends the horn that's sounding"
    with test_tabs, Speaker = FakeSpeaker {} {
  set_time_limit(120s)
  tab = set_sail()
  circle_berg(tab)
  expect Speaker.play.calls.size == 1
  hushes = Speaker.hush.calls.size
  tab.press("m")
  expect Speaker.hush.calls.size > hushes
}

test "no note outlasts the sound being on, or its own voyage"
    with test_tabs, Speaker = FakeSpeaker {} {
  set_time_limit(120s)
  tab = set_sail()
  tab.press("p")
  way = each("Sound", "Start over", "Give up", "another tab", "Carry on")
  hushes = Speaker.hush.calls.size
  if way == "another tab" { tab.store(:local, "is_muted", "true") } else { tab.click(way) }
  expect (Speaker.hush.calls.size > hushes) == (way != "Carry on")
}

test "nothing is played while the sound is off" with test_tabs, Speaker = FakeSpeaker {} {
  set_time_limit(120s)
  tab = set_sail()
  tab.press("m")
  circle_berg(tab)
  expect Speaker.play.calls.size == 0
  tab.press("m")
  tab.click("Cast off")
  expect Speaker.play.calls.size == 1
}

import ./pilot

test "casting off is logged once, and does nothing to a line that's already loose" {
  var passage = Passage(:cold_river)
  expect passage.cast_off() == []
  while passage.advance(pilot.helm_for(passage.voyage, [])) != [:made_fast] {}
  expect passage.cast_off() == [:cast_off] and passage.cast_off() == []
  expect passage.logbook.entries.size == 2
}

test "after delivery the berg can still be drawn, and nothing more is logged" {
  var passage = Passage(:cold_river)
  while passage.voyage.status == :underway {
    _ = passage.advance(pilot.helm_for(passage.voyage, []))
  }

  expect 0 <= passage.last_shape.tons() - passage.voyage.ice.delivered < 5_000

  ended = copy passage
  expect passage.advance(Helm { power: 1.0 }) == [] and passage == ended
}

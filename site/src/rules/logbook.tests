import ./contract { Contract }
import ./pilot
import ./tug { Helm }
import ./voyage { sail_until }

pub fn logged_voyage(contract: Contract) -> (Voyage, Logbook) {
  var voyage = Voyage(contract)
  var logbook = Logbook(voyage)
  while voyage.status == :underway {
    before = copy voyage
    voyage.advance(pilot.helm_for(voyage, []))
    _ = logbook.record(before, voyage)
  }

  (voyage, logbook)
}

fn area(outline: [Vector]) -> F64 {
  var twice = 0.0
  for at, corner in outline {
    twice += corner.sideways().along(outline[(at + 1) % outline.size])
  }

  twice / 2.0
}

test "the stamps lie along the track, and dwindle from the starting weight to what was delivered" {
  (voyage, logbook) = logged_voyage(:cold_river)
  stamps = logbook.stamps
  (first, last) = (stamps[0], stamps[stamps.size - 1])
  expect stamps.size >= 8 and logbook.track.size == voyage.minutes.ceil_div(60) + 1
  expect first.tons == 12_000_000 and first.place == Vector { x: 1500.0, y: 5200.0 }
  expect last.tons == voyage.ice.delivered and logbook.track.last() == last.place
  expect area(last.outline) < 0.75 * area(first.outline)
  for at in 1..stamps.size {
    expect stamps[at].tons < stamps[at - 1].tons
    expect area(stamps[at].outline) < area(stamps[at - 1].outline)
    expect stamps[at].place.distance_to(logbook.track[stamps[at].minutes / 60]) < 80.0
  }
}

test "the track and each stamp show the berg as it was, and a stamp's area stands for its weight" {
  for contract in Contract.all {
    (ended, logbook) = logged_voyage(contract)
    var voyage = Voyage(contract), checked = 0
    area_a_ton = area(logbook.stamps[0].outline) / F64(contract.terms().tons)
    while voyage.status == :underway {
      berg = copy voyage.tow.berg
      if voyage.minutes % 60 == 0 { expect logbook.track[voyage.minutes / 60] == berg.position }
      if logbook.stamps.first_where(stamp => stamp.minutes == voyage.minutes) is some(stamp) {
        expect stamp.place == berg.position and stamp.tons == voyage.ice.afloat()
        expect (area(stamp.outline) / F64(stamp.tons) / area_a_ton).is_near(1.0, 0.03)

        // It's the berg's own outline, turned as the berg was, at another size.
        corners = outline(voyage.ice.shape, berg.angle)
        scale = (area(stamp.outline) / area(corners)).sqrt()
        for at, corner in corners { expect stamp.outline[at].distance_to(corner * scale) < 1e-6 }
        checked += 1
      }

      voyage.advance(pilot.helm_for(voyage, []))
    }

    last = logbook.stamps[checked]
    expect checked == logbook.stamps.size - 1 and last.place == ended.tow.berg.position
    expect (area(last.outline) / F64(ended.ice.delivered) / area_a_ton).is_near(1.0, 0.03)
  }
}

test "a roll is logged after its warning, with the tons that it broke off" {
  (voyage, logbook) = logged_voyage(:cold_river)
  events = logbook.entries.map(entry => entry.event)
  expect events == [:made_fast, :began_rocking, :rolled(voyage.ice.broken_off), :made_fast]
  expect logbook.entries[2].minutes - logbook.entries[1].minutes == 420
}

test "a long scrape along a skerry is logged as one grounding" {
  (_, logbook) = logged_voyage(:teeth)
  groundings = logbook.entries.filter(entry => entry.event == :grounded)
  expect groundings.size >= 2
  for at in 1..groundings.size {
    expect groundings[at].minutes - groundings[at - 1].minutes >= 360
  }
}

test "the Teeth's straight route first grounds about 25 hours out, and that place is logged" {
  (_, logbook) = logged_voyage(:teeth)
  struck = sail_until(:teeth, [], it => it.is_aground)
  expect 24 * 60 + 30 <= struck.minutes < 25 * 60 + 30
  expect logbook.entries.first_where(entry => entry.event == :grounded)
    == Entry { minutes: struck.minutes, place: struck.tow.berg.position, event: :grounded }
}

test "the last stamp of a berg that's lost has no weight, but still has an outline" {
  var voyage = Voyage(:teeth)
  var logbook = Logbook(voyage)
  while voyage.status == :underway {
    before = copy voyage
    voyage.advance(Helm {})
    _ = logbook.record(before, voyage)
  }

  (first, last) = (logbook.stamps[0], logbook.stamps[logbook.stamps.size - 1])
  expect first.tons == 9_000_000 and last.tons == 0 and last.place == voyage.tow.berg.position
  expect (area(last.outline) / area(first.outline)).is_near(0.15, 0.01)
}

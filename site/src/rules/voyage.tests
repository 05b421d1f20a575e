import ./coast
import ./pilot

// A route that has a mark at each of these distances east, from south to north.
pub fn route_through(eastings: [Int]) -> List<Vector> {
  List.filled_by(eastings.size, at => Vector { x: F64(eastings[at]), y: F64(4600 - 600 * at) })
}

pub fn sail_until(contract: Contract, route: [Vector], is_done: fn(Voyage) -> Bool) -> Voyage {
  var voyage = Voyage(contract)
  while voyage.status == :underway and not is_done(voyage) {
    voyage.advance(pilot.helm_for(voyage, route))
  }

  voyage
}

pub fn sail(contract: Contract, route: [Vector]) -> Voyage {
  sail_until(contract, route, _ => false)
}

pub fn good_route(contract: Contract) -> List<Vector> {
  route_through(match contract {
    :cold_river => [2150, 2300, 1650, 1050, 950, 2000, 1950]
    :kettles => [1850, 1750, 1750, 1600, 1500, 1000, 850]
    :teeth => [1425, 1600, 1975, 2700, 2475, 2000, 2125]
  })
}

test "every contract has a route that earns three stars, and the straight one earns one at most" {
  for contract in Contract.all {
    expect contract.stars_for(sail(contract, good_route(contract)).ice.delivered) == 3
    expect contract.stars_for(sail(contract, []).ice.delivered) <= 1
  }
}

test "a star is earned at its mark, and not a ton short of it" {
  stars =
    [0, 5_499_999, 5_500_000, 7_500_000, 9_000_000].map(tons => Contract.cold_river.stars_for(tons))
  expect stars == [0, 0, 1, 2, 3]
}

test "a berg rocks for seven hours, throws off the line, and can be circled once it has settled" {
  var voyage = sail_until(:cold_river, [], it => it.ice.balance is :rocking(_))
  for _ in 0..420 {
    expect voyage.ice.balance is :rocking(_) and voyage.tow.line is :fast(_)
    voyage.advance(Helm { power: 1.0 })
  }

  // The line was taut, so a tenth has gone.
  expect voyage.ice.broken_off * 100 / (voyage.ice.afloat() + voyage.ice.broken_off) == 10
  for _ in 0..120 {
    expect voyage.ice.balance is :rolling(_) and voyage.tow.line == :loose
    voyage.advance(pilot.helm_for(voyage, []))
  }

  for _ in 0..600 { voyage.advance(pilot.helm_for(voyage, [])) }
  expect voyage.tow.line is :fast(_) and voyage.ice.rolls == 1
}

test "stopping the engine before a roll saves ice" {
  voyage = sail_until(:cold_river, [], it => it.ice.rolls == 1)
  expect voyage.ice.broken_off * 100 / (voyage.ice.afloat() + voyage.ice.broken_off) == 3
}

// Sails the straight route to the last minute of its first warning, at this power while she rocks.
fn about_to_roll(contract: Contract, power: F64) -> Voyage {
  var voyage = sail_until(contract, [], it => it.ice.balance is :rocking(_))
  for _ in 0..419 { voyage.advance(Helm { ..pilot.helm_for(voyage, []), power }) }
  voyage
}

// The tons that break off in the next minute, in which she has to go over.
fn cost_of_roll(voyage: Voyage, power: F64) -> Int {
  var rolled = copy voyage
  rolled.advance(Helm { ..pilot.helm_for(voyage, []), power })
  expect rolled.ice.rolls == voyage.ice.rolls + 1
  rolled.ice.broken_off - voyage.ice.broken_off
}

test "a roll with the engine stopped breaks off 3%, though the line has come taut again" {
  voyage = about_to_roll(:kettles, 0.0)
  expect voyage.ice.afloat() == 9_895_910 and voyage.tow.is_taut()
  expect cost_of_roll(voyage, 0.0) == 296_877
}

test "a roll on a taut line breaks off 10% at any power, unless the engine stops for that minute" {
  voyage = about_to_roll(:cold_river, 1.0)
  expect voyage.ice.afloat() == 8_684_748 and voyage.tow.is_taut()
  expect cost_of_roll(voyage, 1.0) == 868_474 and cost_of_roll(voyage, 0.5) == 868_474
  expect cost_of_roll(voyage, 0.0) == 260_542
}

test "a roll with the engine running breaks off 3% if the line is slack or off" {
  eased = about_to_roll(:cold_river, 0.0)
  expect eased.tow.line is :fast(_) and not eased.tow.is_taut()
  expect cost_of_roll(eased, 1.0) == eased.ice.afloat() * 3 / 100

  var loosed = about_to_roll(:cold_river, 1.0)
  loosed.cast_off()
  expect cost_of_roll(loosed, 1.0) == 260_542
}

test "a berg that's towed onto a skerry loses ice there" {
  voyage = sail_until(:teeth, [], it => it.is_aground)
  expect voyage.status == :underway and voyage.ice.rolls == 0 and voyage.ice.broken_off > 100_000
}

test "a berg that's never towed is lost in the end, with every ton melted or broken off" {
  var voyage = Voyage(:teeth)
  while voyage.status == :underway { voyage.advance(Helm {}) }
  expect voyage.status == :lost and voyage.ice.melted + voyage.ice.broken_off == 9_000_000
}

// Steers round the berg for a minute, and returns how many degrees clockwise that took the tug.
// It measures them without the bearings that a lap goes by.
fn go_round(edit voyage: Voyage, is_clockwise: Bool) -> F64 {
  from = voyage.tow.tug.position - voyage.tow.berg.position
  along = from.unit().sideways() * (if is_clockwise { 1.0 } else { -1.0 })
  inward = from.unit() * ((200.0 - from.length()) / 70.0 - 0.3)
  voyage.advance(Helm { course: (along + inward).angle(), power: 1.0 })
  to = voyage.tow.tug.position - voyage.tow.berg.position
  (from.x * to.y - from.y * to.x).atan2(from.x * to.x + from.y * to.y).to_degrees()
}

type Legs = List<(Bool, u8)> where it.size <= 4

test "however the tug doubles back, the line is made fast when it has gone once round" (
  contract: Contract,
  legs: Legs,
  ends_clockwise: Bool,
) {
  var voyage = Voyage(contract), degrees = 0.0, reached: List<F64> = [0.0]
  ways = legs.flat_map(((is_clockwise, minutes)) => List.filled(Int(minutes), is_clockwise))
  for is_clockwise in ways + List.filled(24 * 60, ends_clockwise) {
    // A bearing is rounded to a degree, at each end of the lap.
    so_far = reached.map(point => (degrees - point).abs()).max() else 0.0
    degrees += go_round(edit voyage, is_clockwise)
    reached.push(degrees)
    if voyage.tow.line is :fast(_) {
      expect so_far >= 359.0
      break
    }

    expect so_far <= 361.0
  }

  expect voyage.tow.line is :fast(_)
}

test "each roll of a berg that's left adrift brings up a new outline, which is stable" {
  for contract in Contract.all {
    var voyage = Voyage(contract)
    var fattest = Set<Int>()
    while voyage.status == :underway {
      voyage.advance(Helm {})
      if voyage.ice.balance != :rolling(0) { continue }

      shape = voyage.ice.shape
      expect shape.stability() > 90
      fattest.add(shape.wedges.find(shape.wedges.max() else 0) else 0)
    }

    expect voyage.ice.rolls >= 2 and fattest.size >= 2
  }
}

test "a berg goes to pieces in the minute that takes it under 15% of its weight" {
  var voyage = Voyage(:cold_river), before = Voyage(:cold_river)
  while voyage.status == :underway {
    before = voyage
    voyage.advance(Helm {})
  }

  // That's 1,800,000 of its 12,000,000 tons. It's in open water, so only melting takes it there.
  pieces = voyage.ice.broken_off - before.ice.broken_off
  expect voyage.status == :lost and pieces < 1_800_000 <= before.ice.afloat() < 1_801_000
  expect pieces + voyage.ice.melted - before.ice.melted == before.ice.afloat()
}

test "a berg that's cast off short of the anchorage is delivered as it coasts over the edge" {
  anchorage = Vector { x: 1900.0, y: 420.0 }
  var voyage =
    sail_until(:cold_river, [], it => it.tow.berg.position.distance_to(anchorage) < 330.0)
  voyage.cast_off()
  while voyage.status == :underway { voyage.advance(Helm {}) }
  (x, y) = (voyage.tow.berg.position.x - 1900.0, voyage.tow.berg.position.y - 420.0)
  expect voyage.status == :delivered and voyage.tow.line is not :fast(_)
  expect 279.0 * 279.0 < x * x + y * y <= 280.0 * 280.0
}

type Step = steer(degrees: u16) | stop | cast_off | leave_it_to_the_pilot

test "no steering puts the berg or the tug ashore, or overstretches the cable" (
  contract: Contract,
  steps: List<Step>,
) {
  set_time_limit(120s)
  var voyage = sail_until(contract, [], it => it.tow.line is :fast(_))
  for step in steps[..min(steps.size, 8)] {
    for _ in 0..8 * 60 {
      match step {
        :steer(degrees) => voyage.advance(Helm { course: F64(degrees).to_radians(), power: 1.0 })
        :stop => voyage.advance(Helm {})
        :cast_off => voyage.cast_off()
        :leave_it_to_the_pilot => voyage.advance(pilot.helm_for(voyage, []))
      }

      islands = contract.chart().sea.islands
      expect coast.nearest_shore(islands, voyage.tow.berg.position).clearance > 50.0
      expect coast.nearest_shore(islands, voyage.tow.tug.position).clearance > 0.0
      expect voyage.tow.line is not :fast(_) or voyage.tow.to_tug().length() < 450.0
    }
  }
}

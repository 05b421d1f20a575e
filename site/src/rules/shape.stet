// The shape of a berg, in whole tons and whole meters.
//
// Seen from above, a berg is a ring of wedges, like a sliced cake. All of them are as tall as the
// berg, so a wedge that has lost ice reaches less far from the middle.

pub const wedge_count = 24

// Each wedge and the one opposite make an axis.
pub const axis_count = 12

// A berg can't stay upright once it's less than this wide, as a percentage of its height.
pub const tipping_ratio = 80

// A berg that has just calved or rolled is at least this wide, as a percentage of its height.
pub const settled_ratio = 100

// No berg stands taller than this, from keel to top.
const tallest = 600

pub type Wedge = Int where 0 <= it < wedge_count
pub type Axis = Int where 0 <= it < axis_count

// How much of a berg's weight a wedge gets, compared with the others.
pub type Share = Int where 1 <= it <= 1_000_000

pub type Shape { pub readonly wedges: List<Int>, pub readonly height: Int }
  claim @wedges.size == wedge_count and @height >= 1
  claim every tons in @wedges { tons >= 0 }

// Deals out `tons` among the wedges, and stands the berg as tall as it safely can.
pub fn Shape.new(tons: Int, shares: [Share]) -> Shape {
  require tons >= 0, shares.size == wedge_count

  claim result.tons() == tons

  // Only a few tons of slush are too little to make a stable berg.
  claim result.height == 1 or not result.is_unstable()

  var shape = Shape { wedges: deal(tons, shares), height: tallest }
  while shape.height > 1 and shape.beam() * 100 < shape.height * settled_ratio { shape.height -= 1 }

  shape
}

// What's left over from each division is carried to the next, so that no ton goes missing.
fn deal(tons: Int, shares: [Share]) -> List<Int> {
  require tons >= 0, shares.size > 0

  claim result.size == shares.size and result.sum() == tons
  claim every part in result { part >= 0 }

  whole = shares.sum(share => Int(share))
  var parts = List<Int>(), carry = 0
  for at, share in shares {
    invariant 0 <= carry < whole
    invariant parts.sum() * whole + carry == tons * shares[..at].sum(it => Int(it))

    due = tons * share + carry
    parts.push(due / whole)
    carry = due % whole
  }

  parts
}

pub fn Shape.tons(self) -> Int { @wedges.sum() }

// How many meters a wedge reaches from the middle. At 0.9 tons to the cubic meter, a 24th of a disc
// weighs about 2/17 × reach² × height.
pub fn Shape.reach(self, wedge: Wedge) -> Int { (@wedges[wedge] * 17 / (2 * @height)).isqrt() }

pub fn Shape.width(self, axis: Axis) -> Int { @reach(axis) + @reach(axis + axis_count) }

pub fn Shape.narrowest_axis(self) -> Axis {
  claim every axis in 0..axis_count { @width(result) <= @width(axis) }

  var narrowest: Axis = 0
  for axis in 1..axis_count {
    if @width(axis) < @width(narrowest) { narrowest = axis }
  }

  narrowest
}

// The berg's width where it's narrowest.
pub fn Shape.beam(self) -> Int { @width(@narrowest_axis()) }

pub fn Shape.is_unstable(self) -> Bool {
  claim result == any axis in 0..axis_count { @width(axis) * 100 < @height * 80 }

  @beam() * 100 < @height * tipping_ratio
}

// This falls from 100 for a berg that has just settled, and is 0 once it's unstable.
pub fn Shape.stability(self) -> Int {
  claim 0 <= result <= 100
  claim (result == 0) == @is_unstable()

  if @is_unstable() { return 0 }
  margin = @beam() * 100 - @height * tipping_ratio
  (margin * 100 / (@height * (settled_ratio - tipping_ratio))).clamp(1, 100)
}

// Takes ice from one wedge, and returns how much came away, since the wedge may not have that much.
pub fn Shape.shave(edit self, wedge: Wedge, tons: Int) -> Int {
  require tons >= 0

  claim result == min(tons, old @wedges[wedge])
  claim @tons() == old @tons() - result and @height == old @height
  claim every other in 0..wedge_count { other == wedge or @wedges[other] == old @wedges[other] }

  taken = min(tons, @wedges[wedge])
  @wedges[wedge] -= taken
  taken
}

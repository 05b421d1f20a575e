// The tug's way round a loose berg, as it lays out the line.

// The line only stays round the berg while the tug is this near its middle.
pub const range = 380.0

// A compass bearing from the berg to the tug.
pub type Bearing = Int where 0 <= it < 360

// Of the stretches from a point that the tug has reached to where it is now, this has the longest
// in each direction, in degrees.
pub type Lap {
  pub readonly latest: Bearing,
  pub readonly clockwise: Int = 0,
  pub readonly anticlockwise: Int = 0,
}
  claim @clockwise >= 0 and @anticlockwise >= 0

pub fn Lap.new(start: Bearing) -> Lap { Lap { latest: start } }

// The tug is taken to have come the shorter way round. Once a stretch has been wholly retraced, it
// starts afresh from wherever the tug next turns.
pub fn Lap.move_to(edit self, bearing: Bearing) {
  turn = (bearing - @latest + 180).floor_mod(360) - 180
  @clockwise = max(0, @clockwise + turn)
  @anticlockwise = max(0, @anticlockwise - turn)
  @latest = bearing
}

// The longer of the two stretches, which is negative if it runs anticlockwise.
pub fn Lap.swept(self) -> Int {
  if @clockwise >= @anticlockwise { @clockwise } else { -@anticlockwise }
}

// Where that stretch begins.
pub fn Lap.start(self) -> Bearing {
  claim (result + @swept()).floor_mod(360) == @latest

  (@latest - @swept()).floor_mod(360)
}

pub fn Lap.is_complete(self) -> Bool {
  claim result == (@clockwise >= 360 or @anticlockwise >= 360)

  @swept().abs() >= 360
}

pub fn Lap.percent(self) -> Int { min(@swept().abs(), 360) * 100 / 360 }

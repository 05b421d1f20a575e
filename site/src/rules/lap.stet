// The tug's way round a loose berg, as it lays out the line.

// The line only stays round the berg while the tug is this near its middle.
pub const range = 380.0

// A compass bearing from the berg to the tug.
pub type Bearing = Int where 0 <= it < 360

// `swept` is how many degrees the tug has gone round clockwise, less any that it has gone back.
pub type Lap { pub readonly start: Bearing, pub readonly latest: Bearing, pub readonly swept: Int }
  claim (@start + @swept).floor_mod(360) == @latest

pub fn Lap.new(start: Bearing) -> Lap {
  claim result.swept == 0 and result.latest == start

  Lap { start, latest: start, swept: 0 }
}

// The tug is taken to have come the shorter way round.
pub fn Lap.move_to(edit self, bearing: Bearing) {
  claim @latest == bearing and @start == old @start
  claim -180 <= @swept - old @swept < 180

  @swept += (bearing - @latest + 180).floor_mod(360) - 180
  @latest = bearing
}

pub fn Lap.is_complete(self) -> Bool {
  claim result == (@swept >= 360 or @swept <= -360)

  @swept.abs() >= 360
}

pub fn Lap.percent(self) -> Int { min(@swept.abs(), 360) * 100 / 360 }

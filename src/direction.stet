// Where the mount points. Angles are in hundredths of a degree.

pub const full_turn = 36_000
pub const half_turn = 18_000
pub const zenith = 9000

pub type Azimuth = Int where 0 <= it < full_turn

// Beyond the zenith, the dish is tilted over the top and looks at the sky behind it.
pub type Elevation = Int where 0 <= it <= half_turn

pub data Direction { azimuth: Azimuth, elevation: Elevation }

// Returns the other way of pointing at the same part of the sky.
pub fn Direction.flipped(self) -> Direction {
  claim result.azimuth == (@azimuth + 18_000) % 36_000
  claim result.elevation == 18_000 - @elevation

  azimuth = if @azimuth < half_turn { @azimuth + half_turn } else { @azimuth - half_turn }
  Direction { azimuth, elevation: half_turn - @elevation }
}

pub proof fn flipping_twice_changes_nothing(direction: Direction) {
  claim direction.flipped().flipped() == direction
}

pub fn Direction.is_over_the_top(self) -> Bool { @elevation > zenith }

// Returns the shortest turn from one azimuth to another, which is positive if it's clockwise.
pub fn turn_between(from: Azimuth, to: Azimuth) -> Int {
  claim (from + result).floor_mod(36_000) == to
  claim -18_000 <= result <= 18_000

  turn = to - from
  if turn > half_turn {
    turn - full_turn
  } else if turn < -half_turn {
    turn + full_turn
  } else {
    turn
  }
}

// Returns the direction after the azimuth has turned by `turn` and the elevation risen by `rise`.
pub fn Direction.moved(self, turn: Int, rise: Int) -> Direction {
  require -half_turn <= turn <= half_turn, -@elevation <= rise <= half_turn - @elevation

  Direction { azimuth: (@azimuth + turn).floor_mod(full_turn), elevation: @elevation + rise }
}

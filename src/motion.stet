// How the mount moves. It moves in steps of a whole second, so nothing here is rounded in time.
import ./direction { Direction, turn_between }

// Unix time, up to the end of the year 9999.
pub type Second = Int where 0 <= it <= 253_402_300_799

// Hundredths of a degree a second. At the top speed, any move takes one second.
pub type Speed = Int where 1 <= it <= 18_000

pub data Speeds { azimuth: Speed, elevation: Speed }

// Where the dish is, or has to be, at one time.
pub data Waypoint { time: Second, direction: Direction }

// The mount's limit, as the claims state it: neither axis has further to go than it can in the time
// between the waypoints. The azimuth may turn either way round.
pub spec fn is_within_limits(speeds: Speeds, from: Waypoint, to: Waypoint) -> Bool {
  seconds = to.time - from.time
  apart = (to.direction.azimuth - from.direction.azimuth).abs()
  min(apart, 36_000 - apart) <= speeds.azimuth * seconds
    and (to.direction.elevation - from.direction.elevation).abs() <= speeds.elevation * seconds
}

pub fn Speeds.can_move(self, from: Waypoint, to: Waypoint) -> Bool {
  claim result == is_within_limits(self, from, to)

  seconds = to.time - from.time
  turn_between(from.direction.azimuth, to.direction.azimuth).abs() <= @azimuth * seconds
    and (to.direction.elevation - from.direction.elevation).abs() <= @elevation * seconds
}

// Leaving out a waypoint never makes a move impossible.
pub proof fn shortcut(speeds: Speeds, from: Waypoint, via: Waypoint, to: Waypoint) {
  require is_within_limits(speeds, from, via), is_within_limits(speeds, via, to)
  claim is_within_limits(speeds, from, to)
}

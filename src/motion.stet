// How the mount moves. It moves in steps of a whole second, so nothing here is rounded in time.
import ./direction { Direction, turn_between }

// Unix time, up to the end of the year 9999.
pub type Second = Int where 0 <= it <= 253_402_300_799

// Hundredths of a degree a second. At the top speed, any move takes one second.
pub type Speed = Int where 1 <= it <= 18_000

pub data Speeds { azimuth: Speed, elevation: Speed }

// Where the dish is, or has to be, at one time.
pub data Waypoint { time: Second, direction: Direction }

// The mount's limit, as the claims state it: neither axis has further to go than it can in the time
// between the waypoints. The azimuth may turn either way round.
pub spec fn is_within_limits(speeds: Speeds, from: Waypoint, to: Waypoint) -> Bool {
  seconds = to.time - from.time
  apart = (to.direction.azimuth - from.direction.azimuth).abs()
  min(apart, 36_000 - apart) <= speeds.azimuth * seconds
    and (to.direction.elevation - from.direction.elevation).abs() <= speeds.elevation * seconds
}

pub fn Speeds.can_move(self, from: Waypoint, to: Waypoint) -> Bool {
  claim result == is_within_limits(self, from, to)

  seconds = to.time - from.time
  turn_between(from.direction.azimuth, to.direction.azimuth).abs() <= @azimuth * seconds
    and (to.direction.elevation - from.direction.elevation).abs() <= @elevation * seconds
}

// Leaving out a waypoint never makes a move impossible.
pub proof fn shortcut(speeds: Speeds, from: Waypoint, via: Waypoint, to: Waypoint) {
  require is_within_limits(speeds, from, via), is_within_limits(speeds, via, to)
  claim is_within_limits(speeds, from, to)
}

// Returns where the dish is at `now` if it heads for `to` at full speed, and waits once it's there.
pub fn Speeds.slew(self, from: Waypoint, to: Waypoint, now: Second) -> Waypoint {
  require from.time <= now <= to.time
  claim result.time == now and is_within_limits(self, from, result)
  claim if is_within_limits(self, from, to) { is_within_limits(self, result, to) }

  seconds = now - from.time
  turn = turn_between(from.direction.azimuth, to.direction.azimuth)
  rise = to.direction.elevation - from.direction.elevation
  direction = from.direction.moved(
    turn.clamp(-@azimuth * seconds, @azimuth * seconds),
    rise.clamp(-@elevation * seconds, @elevation * seconds),
  )

  Waypoint { time: now, direction }
}

// The same, for a direction that the dish needn't reach by any time.
pub fn Speeds.head_for(self, from: Waypoint, to: Direction, now: Second) -> Waypoint {
  require from.time <= now
  claim result.time == now and is_within_limits(self, from, result)

  // Each axis gets nearer at full speed, the short way round, until it's there.
  claim turn_between(result.direction.azimuth, to.azimuth).abs()
    == max(turn_between(from.direction.azimuth, to.azimuth).abs() - @azimuth * (now - from.time), 0)
  claim (to.elevation - result.direction.elevation).abs()
    == max((to.elevation - from.direction.elevation).abs() - @elevation * (now - from.time), 0)

  @slew(from, Waypoint { time: now, direction: to }, now)
}

// Looking at the dish on its way makes no difference to where it gets.
pub proof fn heads_on(
  speeds: Speeds,
  from: Waypoint,
  to: Direction,
  earlier: Second,
  later: Second,
) {
  require from.time <= earlier <= later
  claim speeds.head_for(speeds.head_for(from, to, earlier), to, later)
    == speeds.head_for(from, to, later)
}

// Returns where the dish is at `now` if both axes move evenly from one waypoint to the other.
pub fn between(from: Waypoint, to: Waypoint, now: Second) -> Waypoint {
  require from.time <= now <= to.time, from.time < to.time
  claim result.time == now
  claim if now == from.time { result == from }
  claim if now == to.time { result == to }

  turn = turn_between(from.direction.azimuth, to.direction.azimuth)
  rise = to.direction.elevation - from.direction.elevation
  elapsed = now - from.time
  whole = to.time - from.time
  direction = from.direction.moved(share(turn, elapsed, whole), share(rise, elapsed, whole))
  Waypoint { time: now, direction }
}

fn share(angle: Int, elapsed: Second, whole: Second) -> Int {
  require -18_000 <= angle <= 18_000, elapsed <= whole, whole > 0
  claim min(angle, 0) <= result <= max(angle, 0)

  angle * elapsed / whole
}

// Rounding never makes an even move faster than the limit.
pub proof fn between_is_within_limits(
  speeds: Speeds,
  from: Waypoint,
  to: Waypoint,
  earlier: Second,
  later: Second,
) {
  require is_within_limits(speeds, from, to), from.time < to.time
  require from.time <= earlier <= later <= to.time
  claim is_within_limits(speeds, between(from, to, earlier), between(from, to, later))

  turn = turn_between(from.direction.azimuth, to.direction.azimuth)
  rise = to.direction.elevation - from.direction.elevation
  whole = to.time - from.time
  share_is_within_limit(speeds.azimuth, turn, earlier - from.time, later - from.time, whole)
  share_is_within_limit(speeds.elevation, rise, earlier - from.time, later - from.time, whole)
}

proof fn share_is_within_limit(
  speed: Speed,
  angle: Int,
  earlier: Second,
  later: Second,
  whole: Second,
) {
  require -18_000 <= angle <= 18_000, angle.abs() <= speed * whole
  require earlier <= later <= whole, whole > 0
  claim (share(angle, later, whole) - share(angle, earlier, whole)).abs()
    <= speed * (later - earlier)

  size = angle.abs()
  reach = speed * (later - earlier)
  prove size * (later - earlier) <= reach * whole
  prove size * later / whole <= size * earlier / whole + reach
  prove size * earlier / whole <= size * later / whole
}

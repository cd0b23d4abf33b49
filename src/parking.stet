// How a dish that has a park direction spends the time before its next pass.
//
// It heads for that direction until a minute before the pass. But slow motors may need more than a
// minute, so in any second when parking would make the dish late, it heads for the pass instead.
import ./direction { Direction }
import ./motion { Second, Speeds, Waypoint, heads_on, is_within_limits, shortcut }

const lead_seconds = 60

// The dish could head for the park direction until `time`, which is a minute or more before the
// pass, and still be at its start.
pub spec fn may_park_until(
  speeds: Speeds,
  dish: Waypoint,
  park: Direction,
  start: Waypoint,
  time: Int,
) -> Bool {
  dish.time <= time <= start.time - 60
    and is_within_limits(speeds, speeds.head_for(dish, park, time), start)
}

// Says whether the dish spends the coming second parking. `start` is the next pass's first command.
pub fn has_time_to_park(speeds: Speeds, dish: Waypoint, park: Direction, start: Waypoint) -> Bool {
  claim result == may_park_until(speeds, dish, park, start, dish.time + 1)

  start.time - dish.time > lead_seconds
    and speeds.can_move(speeds.head_for(dish, park, dish.time + 1), start)
}

// Returns where the dish is at `now`, or when the last minute before the pass begins, if that's
// sooner. A dish that's in that minute already stays as it is.
pub fn pass_the_time(
  speeds: Speeds,
  from: Waypoint,
  park: Direction,
  start: Waypoint,
  now: Second,
) -> Waypoint {
  claim terminates
  claim result.time == max(from.time, min(now, start.time - 60))
  claim is_within_limits(speeds, from, result)

  // Parking never makes the dish late.
  claim if is_within_limits(speeds, from, start) { is_within_limits(speeds, result, start) }

  // If there's time, it parks throughout.
  claim if may_park_until(speeds, from, park, start, result.time) {
    result == speeds.head_for(from, park, result.time)
  }

  end = min(now, start.time - lead_seconds)
  var dish = from
  while dish.time < end {
    invariant from.time <= dish.time <= max(from.time, end)
    invariant if may_park_until(speeds, from, park, start, end) {
      dish == from or dish == speeds.head_for(from, park, end)
    }

    decreases end - dish.time

    proof heads_on(speeds, dish, park, dish.time + 1, end)
    spec before = dish
    dish = if has_time_to_park(speeds, dish, park, start) {
      park_a_while(speeds, dish, park, start, end)
    } else {
      speeds.slew(dish, start, dish.time + 1)
    }

    proof shortcut(speeds, from, before, dish)
  }

  dish
}

// Parks until `end`, or else for at least half as long as the dish can afford to. A pass may be
// years away, so this can't go a second at a time.
fn park_a_while(
  speeds: Speeds,
  dish: Waypoint,
  park: Direction,
  start: Waypoint,
  end: Second,
) -> Waypoint {
  require dish.time < end
  proved require may_park_until(speeds, dish, park, start, dish.time + 1)
  claim terminates
  claim dish.time < result.time <= end and result == speeds.head_for(dish, park, result.time)
  claim is_within_limits(speeds, result, start)
  claim if may_park_until(speeds, dish, park, start, end) { result.time == end }

  var seconds = end - dish.time
  loop {
    // The halving stops at one second, if not before, since the dish can afford that much.
    invariant 1 <= seconds <= end - dish.time
    decreases seconds

    moved = speeds.head_for(dish, park, dish.time + seconds)
    if speeds.can_move(moved, start) { return moved }
    seconds /= 2
  }
}

// How a dish that has a park direction spends the time before its next pass.
//
// It heads for that direction until a minute before the pass. But slow motors may need more than a
// minute, so in any second when parking would make the dish late, it heads for the pass instead.
import ./direction { Direction }
import ./motion { Second, Speeds, Waypoint }

const lead_seconds = 60

// Says whether the dish spends the coming second parking. `start` is the next pass's first command.
pub fn has_time_to_park(speeds: Speeds, dish: Waypoint, park: Direction, start: Waypoint) -> Bool {
  start.time - dish.time > lead_seconds
    and speeds.can_move(speeds.head_for(dish, park, dish.time + 1), start)
}

// Returns where the dish is at `now`, or when the last minute before the pass begins, if that's
// sooner. A dish that's in that minute already stays as it is.
pub fn pass_the_time(
  speeds: Speeds,
  from: Waypoint,
  park: Direction,
  start: Waypoint,
  now: Second,
) -> Waypoint {
  end = min(now, start.time - lead_seconds)
  var dish = from
  while dish.time < end {
    dish = if has_time_to_park(speeds, dish, park, start) {
      park_a_while(speeds, dish, park, start, end)
    } else {
      speeds.slew(dish, start, dish.time + 1)
    }
  }

  dish
}

// Parks until `end`, or else for at least half as long as the dish can afford to. A pass may be
// years away, so this can't go a second at a time.
fn park_a_while(
  speeds: Speeds,
  dish: Waypoint,
  park: Direction,
  start: Waypoint,
  end: Second,
) -> Waypoint {
  require dish.time < end

  var seconds = end - dish.time
  loop {
    moved = speeds.head_for(dish, park, dish.time + seconds)
    if speeds.can_move(moved, start) { return moved }
    seconds /= 2
  }
}

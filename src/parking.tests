import ./motion { Speed }
import ./samples { at, slow_speeds, straight_up, usual_speeds }

test "the dish parks until a minute before the pass" {
  start = at(1000, 6000, 1200)
  expect pass_the_time(usual_speeds, at(0, 0, 0), straight_up, start, 5) == at(5, 0, 3000)
  expect pass_the_time(usual_speeds, at(0, 0, 0), straight_up, start, 990) == at(940, 0, 9000)
  expect pass_the_time(usual_speeds, at(950, 0, 0), straight_up, start, 990) == at(950, 0, 0)
  expect has_time_to_park(usual_speeds, at(939, 0, 9000), straight_up, start)
  expect not has_time_to_park(usual_speeds, at(940, 0, 9000), straight_up, start)
}

test "a slow dish sets off as late as it can, however far off the pass is" {
  time = each(1000, 253_402_300_799)
  (azimuth, lead) = each((6000, 60), (6001, 61), (18_000, 180))
  start = at(time, azimuth, 0)
  parked = pass_the_time(slow_speeds, at(0, 0, 0), straight_up, start, time - lead)
  expect parked == at(time - lead, 0, 9000)
  expect has_time_to_park(slow_speeds, at(time - lead - 1, 0, 9000), straight_up, start)
  expect not has_time_to_park(slow_speeds, parked, straight_up, start)
  expect pass_the_time(slow_speeds, at(0, 0, 0), straight_up, start, time).direction.azimuth
    == (lead - 60) * 100
}

test "a slow dish turns back before it's parked, if it has to" {
  start = at(140, 16_000, 0)
  expected = each(at(70, 9000, 9000), at(71, 9100, 8400), at(80, 10_000, 3000))
  expect pass_the_time(slow_speeds, at(0, 16_000, 0), straight_up, start, expected.time) == expected
}

test "a dish that set off early parks again once that's on its way" {
  start = at(100, 27_000, 0)
  expect not has_time_to_park(slow_speeds, at(0, 17_000, 0), straight_up, start)
  expect pass_the_time(slow_speeds, at(0, 17_000, 0), straight_up, start, 11) == at(11, 18_100, 0)
  expect pass_the_time(slow_speeds, at(0, 17_000, 0), straight_up, start, 12) == at(12, 18_200, 600)
}

// Turns each axis toward the target for one second.
fn step(speeds: Speeds, dish: Waypoint, target: Direction) -> Waypoint {
  var turn = target.azimuth - dish.direction.azimuth
  if turn.abs() > 18_000 { turn -= 36_000 * turn.sign() }
  rise = target.elevation - dish.direction.elevation
  at(
    dish.time + 1,
    (dish.direction.azimuth + turn.sign() * min(turn.abs(), speeds.azimuth)).floor_mod(36_000),
    dish.direction.elevation + rise.sign() * min(rise.abs(), speeds.elevation),
  )
}

// How many seconds a slew takes, found by making it.
fn seconds_to(speeds: Speeds, from: Waypoint, target: Direction) -> Int {
  var dish = from
  while dish.direction != target { dish = step(speeds, dish, target) }
  dish.time - from.time
}

type SlowSpeed = Speed where 50 <= it <= 400

test "it matches a model that goes a second at a time" (
  azimuth: SlowSpeed,
  elevation: SlowSpeed,
  from: Direction,
  park: Direction,
  target: Direction,
  spare: u8,
) {
  speeds = Speeds { azimuth, elevation }
  first = Waypoint { time: 0, direction: from }
  start = Waypoint { time: seconds_to(speeds, first, target) + spare, direction: target }
  var dish = first
  while start.time - dish.time > 60 {
    parked = step(speeds, dish, park)
    is_in_time = parked.time + seconds_to(speeds, parked, target) <= start.time
    expect has_time_to_park(speeds, dish, park, start) == is_in_time
    dish = if is_in_time { parked } else { step(speeds, dish, target) }
    expect pass_the_time(speeds, first, park, start, dish.time) == dish
  }

  expect dish.time + seconds_to(speeds, dish, target) <= start.time
}

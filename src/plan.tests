import random
import ./samples { at, flyover, usual_plan, usual_speeds }

test "a pass that the azimuth can keep up with stays upright" {
  points = flyover(0, each(1000, 4500, 8000))
  expect usual_plan(points)?.commands == points
}

test "a pass through the zenith goes over the top, and its azimuth stays put" {
  points = [at(0, 9000, 8500), at(1, 9000, 8900), at(2, 27_000, 8700), at(3, 27_000, 8300)]
  expect usual_plan(points)?.commands
    == [at(0, 9000, 8500), at(1, 9000, 8900), at(2, 9000, 9300), at(3, 9000, 9700)]
}

test "a pass at the keyhole's edge spins, and one nearer the zenith flips" {
  (peak, is_flipped, skipped) = each((8100, false, 8), (8300, false, 14), (8400, true, 13))
  plan = usual_plan(flyover(0, peak)) else panic("it can be followed")
  expect plan.is_flipped == is_flipped
  expect plan.commands.size == 241 - skipped
}

test "a plan that goes over the top and comes back is flipped" {
  points = [at(0, 0, 8800), at(1, 18_000, 8800), at(2, 0, 8800)]
  plan = usual_plan(points) else panic("it can be followed")
  expect plan.commands == [at(0, 0, 8800), at(1, 0, 9200), at(2, 0, 8800)]
  expect plan.is_flipped
}

test "a point at the zenith counts as flipped only if its azimuth is turned round" {
  (azimuth, is_flipped) = each((0, false), (18_000, true))
  points = [at(0, 0, 8800), at(1, azimuth, 9000), at(2, 0, 8800)]
  plan = usual_plan(points) else panic("it can be followed")
  expect plan.commands == [at(0, 0, 8800), at(1, 0, 9000), at(2, 0, 8800)]
  expect plan.is_flipped == is_flipped
}

test "a low orbit can be followed however high it peaks" {
  for peak in 500..=9000 by 10 {
    plan = usual_plan(flyover(0, peak)) else panic("no plan for {peak}")
    expect plan.commands.size >= 241 - 15
  }
}

test "only points inside the keyhole are left out" {
  track = Track([at(0, 0, 8000), at(1, 9000, 8000), at(2, 0, 8000)])
  expect plan_pass(track, usual_speeds, 1000) is none
  expect plan_pass(track, usual_speeds, 1001)?.commands == [at(0, 0, 8000), at(2, 0, 8000)]
}

test "a flip is no use if the elevation can't get there" {
  expect usual_plan([at(0, 0, 8700), at(1, 18_000, 8700)]) is not none
  expect usual_plan([at(0, 0, 8700), at(1, 18_000, 8699)]) is none
}

data Pass { points: List<Waypoint>, speeds: Speeds, keyhole: Keyhole }

// Tries every way to point at, flip or leave out each point from `next` on, and returns the least
// number left out and then of turnovers. It calls none of the planner's code.
fn best_by_trying_all(pass: Pass, next: Int, last: Waypoint, was_flipped: Bool) -> (Int, Int)? {
  point = pass.points.get(next) else return (0, 0)
  var costs = List<(Int, Int)>()
  if point.direction.elevation + pass.keyhole > 9000 and next < pass.points.size - 1 {
    if best_by_trying_all(pass, next + 1, last, was_flipped) is some(rest) {
      costs.push((rest.0 + 1, rest.1))
    }
  }

  flipped =
    at(point.time, (point.direction.azimuth + 18_000) % 36_000, 18_000 - point.direction.elevation)
  for (command, is_flipped) in [(point, false), (flipped, true)] {
    seconds = command.time - last.time
    reach = pass.speeds.azimuth * seconds
    clockwise = (command.direction.azimuth - last.direction.azimuth).floor_mod(36_000)
    if clockwise > reach and 36_000 - clockwise > reach { continue }
    rise = command.direction.elevation - last.direction.elevation
    if rise.abs() > pass.speeds.elevation * seconds { continue }
    rest = best_by_trying_all(pass, next + 1, command, is_flipped) else continue
    costs.push((rest.0, rest.1 + if is_flipped == was_flipped { 0 } else { 1 }))
  }

  costs.min()
}

// Returns how many points the planner leaves out, and how often it turns over.
fn planned_cost(pass: Pass) -> (Int, Int)? {
  plan = try plan_pass(Track(pass.points), pass.speeds, pass.keyhole)
  sides = plan.commands.map(command => pass.points.has(command))
  (pass.points.size - plan.commands.size, sides.chunks_by(side => side).size - 1)
}

// The numbers are round, so that moves often land right on a limit, and points on the keyhole's
// edge or at the zenith.
fn random_points(edit rng: random.Rng) -> List<Waypoint> {
  var points = List<Waypoint>(), time = 0
  for _ in 0..=rng.below(7) {
    time += 1 + rng.below(12)
    points.push(at(time, rng.below(60) * 600, 7200 + rng.below(7) * 300))
  }

  points
}

test "no other plan leaves out fewer points or turns over less" {
  (azimuth, elevation) = each((600, 600), (1200, 300), (300, 1800))
  speeds = Speeds { azimuth, elevation }
  keyhole: Keyhole = each(0, 1, 600, 1500, 9000)
  var rng = random.new(1), outcomes = Set<(Bool, Bool, Bool)>()
  for _ in 0..5000 {
    pass = Pass { points: random_points(edit rng), speeds, keyhole }
    cost = planned_cost(pass)
    expect cost == best_by_trying_all(pass, 1, pass.points[0], false)
    outcomes.add((cost is none, (cost?.0 else 0) > 0, (cost?.1 else 0) > 0))
  }

  // There were passes with no plan, and plans with and without skips and turnovers.
  expect outcomes.size == if keyhole == 0 { 3 } else { 5 }
}

test "the plan is the best at any speeds and keyhole" (
  seed: u32,
  speeds: Speeds,
  keyhole: Keyhole,
) {
  var rng = random.new(seed)
  pass = Pass { points: random_points(edit rng), speeds, keyhole }
  expect planned_cost(pass) == best_by_trying_all(pass, 1, pass.points[0], false)
}

test "the dish crosses the zenith between two commands" {
  plan = usual_plan([at(10, 9000, 8000), at(20, 27_000, 8000)]) else panic("it can be followed")
  expect plan.waypoint_at(0) == at(10, 9000, 8000)
  expect plan.waypoint_at(15) == at(15, 9000, 9000)
  expect plan.waypoint_at(99) == at(20, 9000, 10_000)
}

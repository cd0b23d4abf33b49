import random
import ./direction { Elevation }
import ./samples { at, flyover, usual_plan, usual_speeds }

test "a pass that the azimuth can keep up with stays upright" {
  points = flyover(0, each(1000, 4500, 8000))
  expect usual_plan(points)?.commands == points
}

test "a pass through the zenith goes over the top, and its azimuth stays put" {
  points = [at(0, 9000, 8500), at(1, 9000, 8900), at(2, 27_000, 8700), at(3, 27_000, 8300)]
  expect usual_plan(points)?.commands
    == [at(0, 9000, 8500), at(1, 9000, 8900), at(2, 9000, 9300), at(3, 9000, 9700)]
}

test "the dish stays with a satellite through the zenith, with its points up to 30 seconds apart" {
  path = flyover(0, 9000)
  for gap in 2..=30 {
    // No point is at the zenith itself, where the azimuth means nothing.
    for before_zenith in 1..gap {
      points = path.filter(point => (point.time + before_zenith) % gap == 120 % gap)
      plan = usual_plan(points) else panic("it can be followed")
      for satellite in path[plan.first().time..plan.last().time] {
        dish = plan.waypoint_at(satellite.time).direction
        tilt = satellite.direction.elevation
        expect dish.azimuth == 27_000
        expect (dish.elevation - if satellite.time <= 120 { tilt } else { 18_000 - tilt }).abs()
          < 200
      }
    }
  }
}

test "a pass at the keyhole's edge stays upright, and one nearer the zenith flips" {
  (peak, is_flipped, skipped) = each((8100, false, 8), (8300, false, 14), (8400, true, 13))
  plan = usual_plan(flyover(0, peak)) else panic("it can be followed")
  expect plan.is_flipped == is_flipped
  expect plan.commands.size == 241 - skipped
}

test "a plan that goes over the top and comes back is flipped" {
  points = [at(0, 0, 8800), at(1, 18_000, 8800), at(2, 0, 8800)]
  plan = usual_plan(points) else panic("it can be followed")
  expect plan.commands == [at(0, 0, 8800), at(1, 0, 9200), at(2, 0, 8800)]
  expect plan.is_flipped
}

test "a point at the zenith counts as flipped only if its azimuth is turned round" {
  (azimuth, is_flipped) = each((0, false), (18_000, true))
  points = [at(0, 0, 8800), at(1, azimuth, 9000), at(2, 0, 8800)]
  plan = usual_plan(points) else panic("it can be followed")
  expect plan.commands == [at(0, 0, 8800), at(1, 0, 9000), at(2, 0, 8800)]
  expect plan.is_flipped == is_flipped
}

test "a low orbit can be followed however high it peaks" {
  for peak in 500..=9000 by 10 {
    plan = usual_plan(flyover(0, peak)) else panic("no plan for {peak}")
    expect plan.commands.size >= 241 - 15
  }
}

test "only points inside the keyhole are left out" {
  track = Track([at(0, 0, 8000), at(1, 9000, 8000), at(2, 0, 8000)])
  expect plan_pass(track, usual_speeds, 1000) is none
  expect plan_pass(track, usual_speeds, 1001)?.commands == [at(0, 0, 8000), at(2, 0, 8000)]
}

test "a flip is no use if the elevation can't get there" {
  expect usual_plan([at(0, 0, 8700), at(1, 18_000, 8700)]) is not none
  expect usual_plan([at(0, 0, 8700), at(1, 18_000, 8699)]) is none
}

data Pass { points: List<Waypoint>, speeds: Speeds, keyhole: Keyhole }

// The points left out, the spins and the turnovers, in the order that they count.
type Score = (Int, Int, Int)

// `height` is the higher of the elevations that the two points were predicted at.
fn count_spin(from: Waypoint, to: Waypoint, height: Int) -> Int {
  clockwise = (to.direction.azimuth - from.direction.azimuth).floor_mod(36_000)
  if 12_000 < clockwise < 24_000 and height >= 4500 { 1 } else { 0 }
}

// Tries every way to point at, flip or leave out each point from `next` on, and returns the least
// score. The last command was for the point `previous`. It calls none of the planner's code.
fn best_by_trying_all(pass: Pass, next: Int, previous: Waypoint, last: Waypoint) -> Score? {
  point = pass.points.get(next) else return (0, 0, 0)
  var scores = List<Score>()
  if point.direction.elevation + pass.keyhole > 9000 and next < pass.points.size - 1 {
    if best_by_trying_all(pass, next + 1, previous, last) is some(rest) {
      scores.push((rest.0 + 1, rest.1, rest.2))
    }
  }

  flipped =
    at(point.time, (point.direction.azimuth + 18_000) % 36_000, 18_000 - point.direction.elevation)
  for command in [point, flipped] {
    seconds = command.time - last.time
    reach = pass.speeds.azimuth * seconds
    clockwise = (command.direction.azimuth - last.direction.azimuth).floor_mod(36_000)
    if clockwise > reach and 36_000 - clockwise > reach { continue }
    rise = command.direction.elevation - last.direction.elevation
    if rise.abs() > pass.speeds.elevation * seconds { continue }
    rest = best_by_trying_all(pass, next + 1, point, command) else continue
    spin = count_spin(last, command, max(previous.direction.elevation, point.direction.elevation))
    turnover = if (command == point) == (last == previous) { 0 } else { 1 }
    scores.push((rest.0, rest.1 + spin, rest.2 + turnover))
  }

  scores.min()
}

fn best_score(pass: Pass) -> Score? { best_by_trying_all(pass, 1, pass.points[0], pass.points[0]) }

fn planned_score(pass: Pass) -> Score? {
  commands = (try plan_pass(Track(pass.points), pass.speeds, pass.keyhole)).commands
  heights = pass.points
    .filter(point => commands.any(command => command.time == point.time))
    .map(point => point.direction.elevation)
  var spin_count = 0
  for i in 1..commands.size {
    spin_count += count_spin(commands[i - 1], commands[i], max(heights[i - 1], heights[i]))
  }

  sides = commands.map(command => pass.points.has(command))
  (pass.points.size - commands.size, spin_count, sides.chunks_by(side => side).size - 1)
}

// The numbers are round, so that moves often land right on a limit, and points on the keyhole's
// edge or at the zenith.
fn random_points(edit rng: random.Rng) -> List<Waypoint> {
  var points = List<Waypoint>(), time = 0
  for _ in 0..=rng.below(7) {
    time += 1 + rng.below(12)
    points.push(at(time, rng.below(60) * 600, 7200 + rng.below(7) * 300))
  }

  points
}

// These leave the azimuth time to spin, and lie on both sides of the height at which that counts.
fn random_sparse_points(edit rng: random.Rng) -> List<Waypoint> {
  heights: List<Elevation> = [3000, 4499, 4500, 6000, 7500, 8100, 8700, 9000]
  var points = List<Waypoint>(), time = 0
  for _ in 0..=rng.below(7) {
    time += 5 + rng.below(8) * 5
    points.push(at(time, rng.below(12) * 3000 + rng.below(2), heights[rng.below(heights.size)]))
  }

  points
}

test "no other plan leaves out fewer points, or spins or turns over less" {
  (azimuth, elevation) = each((600, 600), (1200, 300), (300, 1800))
  speeds = Speeds { azimuth, elevation }
  keyhole: Keyhole = each(0, 1, 600, 1500, 9000)
  var rng = random.new(1), outcomes = Set<(Bool, Bool, Bool)>()
  for _ in 0..5000 {
    pass = Pass { points: random_points(edit rng), speeds, keyhole }
    score = planned_score(pass)
    expect score == best_score(pass)
    outcomes.add((score is none, (score?.0 else 0) > 0, (score?.2 else 0) > 0))
  }

  // There were passes with no plan, and plans with and without skips and turnovers.
  expect outcomes.size == if keyhole == 0 { 3 } else { 5 }
}

test "nor does any when the points are far enough apart for a spin" {
  // At the default speeds, any of these that has time to spin has time to flip instead.
  (azimuth, elevation, must_spin) = each((600, 600, false), (600, 100, true), (1800, 200, true))
  speeds = Speeds { azimuth, elevation }
  keyhole: Keyhole = each(0, 1500, 9000)
  var rng = random.new(1), outcomes = Set<(Bool, Bool, Bool)>()
  for _ in 0..3000 {
    pass = Pass { points: random_sparse_points(edit rng), speeds, keyhole }
    score = planned_score(pass)
    expect score == best_score(pass)
    if score is some(found) { outcomes.add((found.0 > 0, found.1 > 0, found.2 > 0)) }
  }

  // There were plans with every mix of skips, spins and turnovers that there can be.
  expect outcomes.size == 2 * (if keyhole == 0 { 1 } else { 2 }) * (if must_spin { 2 } else { 1 })
}

test "the plan is the best at any speeds and keyhole" (
  seed: u32,
  speeds: Speeds,
  keyhole: Keyhole,
) {
  var rng = random.new(seed)
  for points in [random_points(edit rng), random_sparse_points(edit rng)] {
    pass = Pass { points, speeds, keyhole }
    expect planned_score(pass) == best_score(pass)
  }
}

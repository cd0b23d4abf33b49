// What follows from the planner's claims, and then why they hold: no single hop beats the best one
// from its point, and any way to track a pass is a chain of such hops.
part of planner

// Avoiding a spin never costs a pass its plan, or any of its points.
pub proof fn leaves_out_no_more_than_it_must(
  track: Track,
  speeds: Speeds,
  keyhole: Keyhole,
  other: List<Waypoint>,
) {
  require is_way_to_track(track.points, speeds, keyhole, other)
  claim plan_pass(track, speeds, keyhole) is some(plan) and plan.commands.size >= other.size
}

// Any way to track a pass with fewer spins than its plan would leave out more points.
pub proof fn spins_no_more_than_it_must(
  track: Track,
  speeds: Speeds,
  keyhole: Keyhole,
  other: List<Waypoint>,
) {
  require is_way_to_track(track.points, speeds, keyhole, other)
  claim plan_pass(track, speeds, keyhole) is some(plan)
    and (spins(plan.commands) <= spins(other) or plan.commands.size > other.size)
}

// A pass is flipped only if every upright way to track it would leave out more points, or spin
// more.
pub proof fn flips_only_if_it_helps(
  track: Track,
  speeds: Speeds,
  keyhole: Keyhole,
  upright: List<Waypoint>,
) {
  require is_way_to_track(track.points, speeds, keyhole, upright), is_upright(track.points, upright)
  claim plan_pass(track, speeds, keyhole) is some(plan)
    and (not plan.is_flipped
      or plan.commands.size > upright.size
      or spins(plan.commands) < spins(upright))
}

// The mount can make the move in time, and it's a spin just if it's counted as one.
spec fn can_make(move: Move, speeds: Speeds, from: Waypoint, to: Waypoint) -> Bool {
  command = flip_if(move is :turnover, to)
  is_within_limits(speeds, from, command) and is_spin(from, command) == (move is :spin)
}

spec fn is_possible(
  hop: Hop,
  points: [Waypoint],
  from: Int,
  speeds: Speeds,
  keyhole: Keyhole,
) -> Bool {
  0 <= from < hop.to < points.size
    and 0 <= hop.cost.skipped < points.size - from
    and 0 <= hop.cost.spins < points.size - from
    and 0 <= hop.cost.turnovers < points.size - from
    and can_make(hop.move, speeds, points[from], points[hop.to])
    and every i in from + 1..hop.to { may_leave_out(keyhole, points[i]) }
}

spec fn is_free_step(hop: Hop?, from: Int) -> Bool {
  hop is some(step)
    and step.to == from + 1
    and step.move is :plain
    and step.cost.skipped == 0
    and step.cost.spins == 0
    and step.cost.turnovers == 0
}

// Returns the cost of the route that `hops` gives from one point to the end, if there is one.
spec fn cost_from(hops: [Hop?], at: Int) -> Cost? {
  if at == hops.size - 1 { return Cost {} }
  if 0 <= at < hops.size { hops[at]?.cost } else { none }
}

spec fn is_at_most(cost: Cost, skipped: Int, spin_count: Int, turnover_count: Int) -> Bool {
  if cost.skipped != skipped { return cost.skipped < skipped }
  if cost.spins != spin_count { return cost.spins < spin_count }
  cost.turnovers <= turnover_count
}

spec fn has_right_cost(hop: Hop, from: Int, hops: [Hop?]) -> Bool {
  cost_from(hops, hop.to) is some(after)
    and hop.cost.skipped == after.skipped + hop.to - from - 1
    and hop.cost.spins == after.spins + hop.move.spins
    and hop.cost.turnovers == after.turnovers + hop.move.turnovers
}

// Going straight to the point `to`, by the cheapest move, would cost no less than `best` does.
spec fn beats_hops_to(
  to: Int,
  best: Hop?,
  points: [Waypoint],
  from: Int,
  hops: [Hop?],
  speeds: Speeds,
) -> Bool {
  if not 0 <= from < to < points.size { return true }
  after = cost_from(hops, to) else return true
  skipped = after.skipped + to - from - 1
  move = cheapest_move(speeds, points[from], points[to]) else return true
  best is some(hop)
    and is_at_most(hop.cost, skipped, after.spins + move.spins, after.turnovers + move.turnovers)
}

spec fn may_leave_out_between(points: [Waypoint], from: Int, to: Int, keyhole: Keyhole) -> Bool {
  0 <= from and to <= points.size and every i in from + 1..to { may_leave_out(keyhole, points[i]) }
}

spec fn is_best(
  best: Hop?,
  points: [Waypoint],
  from: Int,
  hops: [Hop?],
  speeds: Speeds,
  keyhole: Keyhole,
) -> Bool {
  (if best is some(hop) { from < hop.to and has_right_cost(hop, from, hops) } else { true })
    and every to in from + 1..points.size {
      if may_leave_out_between(points, from, to, keyhole) {
        beats_hops_to(to, best, points, from, hops, speeds)
      }
    }
}

proof fn only_upright_is_predicted(track: Track, at: Int, is_flipped: Bool) {
  require 0 <= at < track.points.size
  claim track.points.has(flip_if(is_flipped, track.points[at])) == not is_flipped
}

proof fn times_rise(speeds: Speeds, commands: [Waypoint], from: Int, to: Int) {
  require can_follow(speeds, commands), 0 <= from <= to < commands.size
  claim commands[from].time + (to - from) <= commands[to].time

  if from < to { times_rise(speeds, commands, from, to - 1) }
}

// The points between those of two consecutive commands are all in the keyhole.
proof fn leaves_out_between(
  track: Track,
  speeds: Speeds,
  keyhole: Keyhole,
  way: [Waypoint],
  step: Int,
  from: Int,
  to: Int,
) {
  require is_way_to_track(track.points, speeds, keyhole, way), 1 <= step < way.size
  require 0 <= from < track.points.size, aims_at(way[step - 1], track.points[from])
  require 0 <= to < track.points.size, aims_at(way[step], track.points[to])
  claim from < to and may_leave_out_between(track.points, from, to, keyhole)

  prove every i in 0..step { way[i].time <= way[step - 1].time } by {
    times_rise(speeds, way, i, step - 1)
  }
}

// Following `way` up to its command `step`, which aims at the point `at`, and then the best route
// from there, costs no less than the best route from the start.
proof fn beats_detour(
  track: Track,
  hops: [Hop?],
  speeds: Speeds,
  keyhole: Keyhole,
  way: [Waypoint],
  step: Int,
  at: Int,
) {
  require hops.size == track.points.size
  require every i in 0..hops.size { is_best(hops[i], track.points, i, hops, speeds, keyhole) }
  require is_way_to_track(track.points, speeds, keyhole, way)
  require 0 <= step < way.size, 0 <= at < track.points.size, aims_at(way[step], track.points[at])
  decreases step
  claim if cost_from(hops, at) is some(rest) {
    cost_from(hops, 0) is some(best)
      and is_at_most(
        best,
        at - step + rest.skipped,
        spins(way[..step + 1]) + rest.spins,
        turnovers(track.points, way[..step + 1]) + rest.turnovers,
      )
  }

  points = track.points
  if step > 0 and points.find_where(point => aims_at(way[step - 1], point)) is some(from) {
    leaves_out_between(track, speeds, keyhole, way, step, from, at)
    beats_detour(track, hops, speeds, keyhole, way, step - 1, from)
    was_flipped = way[step - 1] != points[from]
    is_flipped = way[step] != points[at]
    only_upright_is_predicted(track, from, was_flipped)

    // Flipping both ends of a move doesn't change it, so the planner tried this one or a cheaper.
    prove is_within_limits(speeds, points[from], flip_if(was_flipped != is_flipped, points[at]))
    prove beats_hops_to(at, hops[from], points, from, hops, speeds)
  }
}

proof fn beats_way(track: Track, hops: [Hop?], speeds: Speeds, keyhole: Keyhole, way: [Waypoint]) {
  require hops.size == track.points.size
  require every i in 0..hops.size { is_best(hops[i], track.points, i, hops, speeds, keyhole) }
  require is_way_to_track(track.points, speeds, keyhole, way)
  claim cost_from(hops, 0) is some(best)
    and is_at_most(best, track.points.size - way.size, spins(way), turnovers(track.points, way))

  beats_detour(track, hops, speeds, keyhole, way, way.size - 1, track.points.size - 1)
}

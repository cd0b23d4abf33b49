// Turns a track into commands that the mount can follow, and so decides whether the pass is
// flipped. It searches for the plan that best_plan.stet defines.
//
// Flipping all of a pass would leave its azimuth changes as they were. So a plan starts upright,
// and may turn over on any hop from one point to a later one, if the azimuth would otherwise spin
// or not get there in time. A hop may also leave out points inside the keyhole, where the azimuth
// can change too fast for either way of pointing.
part planner_proofs

import ./best_plan {
  Keyhole, aims_at, is_no_worse, is_spin, is_upright, is_way_to_track, may_leave_out, spins,
  turnovers,
}
import ./direction { turn_between, zenith }
import ./motion { Speeds, Waypoint, is_within_limits }
import ./plan { Plan, can_follow }
import ./track { Track }

// A spin is a turn of more than `spin_turn`, to or from a point at `spin_elevation` or above.
const spin_turn = 12_000
const spin_elevation = 4500

// Returns the plan that leaves out the fewest points, then has the fewest spins, and then turns
// over least. Returns none if there's no way to follow the track.
pub fn plan_pass(track: Track, speeds: Speeds, keyhole: Keyhole) -> Plan? {
  claim terminates
  claim if result is some(plan) { plan.speeds == speeds and plan.first() == track.first() }
  claim if result is some(plan) {
    plan.is_flipped == not is_upright(track.points, plan.commands)
  }

  // A pass that the mount can follow upright without a spin is followed just as it was predicted.
  claim if can_follow(speeds, track.points) and spins(track.points) == 0 {
    result is some(plan) and plan.commands == track.points
  }

  // If there's any way to track the pass, its plan is one, and no other is better.
  claim if result is some(plan) {
    is_way_to_track(track.points, speeds, keyhole, plan.commands)
  }

  claim every other: List<Waypoint> {
    if is_way_to_track(track.points, speeds, keyhole, other) {
      result is some(plan) and is_no_worse(track.points, plan.commands, other)
    }
  }

  points = track.points
  hops = best_hops(points, speeds, keyhole)
  prove every other: List<Waypoint> {
    if is_way_to_track(points, speeds, keyhole, other) {
      cost_from(hops, 0) is some(best)
        and is_at_most(best, points.size - other.size, spins(other), turnovers(points, other))
    }
  } by {
    beats_way(track, hops, speeds, keyhole, other)
  }

  var commands: List<Waypoint> = [points[0]], at = 0, is_flipped = false, has_flipped = false
  while at < points.size - 1 {
    invariant commands[commands.size - 1] == flip_if(is_flipped, points[at])
    invariant can_follow(speeds, commands)
    invariant if can_follow(speeds, points) and spins(points) == 0 {
      not is_flipped and commands == points[..at + 1]
    }

    // The commands so far and the best route from here add up to the best route from the start.
    invariant (cost_from(hops, at) is none) == (cost_from(hops, 0) is none)
    invariant if cost_from(hops, 0) is some(best) and cost_from(hops, at) is some(rest) {
      best.skipped == at + 1 - commands.size + rest.skipped
        and best.spins == spins(commands) + rest.spins
        and best.turnovers == turnovers(points, commands) + rest.turnovers
    }

    hop = try hops[at]
    at = hop.to
    is_flipped = is_flipped != (hop.move is :turnover)
    has_flipped = has_flipped or is_flipped
    commands.push(flip_if(is_flipped, points[at]))
    proof only_upright_is_predicted(track, at, is_flipped)
  }

  Plan(speeds, commands, has_flipped)
}

// The first move of the best route from one point to the end of the pass, and that route's cost.
data Hop { to: Size, move: Move, cost: Cost }

// A turnover is never a spin as well, since it's only made where it shortens the azimuth's turn.
table Move | spins: Int | turnovers: Int {
  plain    | 0          | 0
  turnover | 0          | 1
  spin     | 1          | 0
}

data Cost { skipped: Int = 0, spins: Int = 0, turnovers: Int = 0 }
Cost is Ordered

// Works back from the end. Each axis moves just as far between flipped points as between upright
// ones, so the best hop from a point doesn't depend on which way up the dish is when it gets there.
fn best_hops(points: [Waypoint], speeds: Speeds, keyhole: Keyhole) -> List<Hop?> {
  proved require every point in points { point.direction.elevation <= zenith }
  claim result.size == points.size
  claim every i in 0..points.size {
    if result[i] is some(hop) { is_possible(hop, points, i, speeds, keyhole) }
  }

  claim every i in 0..points.size { is_best(result[i], points, i, result, speeds, keyhole) }
  claim if can_follow(speeds, points) and spins(points) == 0 {
    every i in 0..points.size - 1 { is_free_step(result[i], i) }
  }

  var hops: List<Hop?> = List.filled(points.size, none)
  for from in reverse 0..points.size {
    // A hop only looks ahead, so filling in an earlier one leaves the later ones the best.
    invariant every i in from..points.size { is_best(hops[i], points, i, hops, speeds, keyhole) }

    hops[from] = best_hop(points, from, hops, speeds, keyhole)
  }

  hops
}

fn best_hop(
  points: [Waypoint],
  from: Size,
  hops: [Hop?],
  speeds: Speeds,
  keyhole: Keyhole,
) -> Hop? {
  require from < points.size, hops.size == points.size
  proved require every point in points { point.direction.elevation <= zenith }
  proved require every i in from + 1..points.size {
    if hops[i] is some(hop) { is_possible(hop, points, i, speeds, keyhole) }
  }

  claim if result is some(hop) { is_possible(hop, points, from, speeds, keyhole) }
  claim is_best(result, points, from, hops, speeds, keyhole)

  var best: Hop? = none
  for to in from + 1..points.size {
    // A hop only passes over points in the keyhole, since the loop stops at the first that isn't.
    invariant every i in from + 1..to { may_leave_out(keyhole, points[i]) }

    // No hop to a point that has been tried is cheaper than `best`.
    invariant every i in from + 1..to { beats_hops_to(i, best, points, from, hops, speeds) }

    skipped = to - from - 1
    if best is some(found) and found.cost.skipped < skipped { break }

    // Working out the move is the slow part, so a hop that leaves out too much is dropped first.
    cost_after: Cost? = if to == points.size - 1 { Cost {} } else { hops[to]?.cost }
    if cost_after is some(after)
        and (best is not some(found) or after.skipped + skipped <= found.cost.skipped)
        and cheapest_move(speeds, points[from], points[to]) is some(move) {
      cost = Cost {
        skipped: after.skipped + skipped,
        spins: after.spins + move.spins,
        turnovers: after.turnovers + move.turnovers,
      }

      if best is not some(found) or cost < found.cost { best = Hop { to, move, cost } }
    }

    if points[to].direction.elevation <= zenith - keyhole { break }
  }

  best
}

// Returns none if the mount can't get from one predicted point to the other either way up.
fn cheapest_move(speeds: Speeds, from: Waypoint, to: Waypoint) -> Move? {
  can_stay_upright = speeds.can_move(from, to)
  if can_stay_upright and not spins_upright(from, to) { return :plain }
  if speeds.can_move(from, flip_if(true, to)) { return :turnover }
  if can_stay_upright { :spin } else { none }
}

fn spins_upright(from: Waypoint, to: Waypoint) -> Bool {
  turn_between(from.direction.azimuth, to.direction.azimuth).abs() > spin_turn
    and max(from.direction.elevation, to.direction.elevation) >= spin_elevation
}

fn flip_if(is_flipped: Bool, point: Waypoint) -> Waypoint {
  if is_flipped { Waypoint { ..point, direction: point.direction.flipped() } } else { point }
}

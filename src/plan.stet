// Turns a track into commands that the mount can follow, and so decides whether the pass is
// flipped.
//
// Flipping all of a pass would leave its azimuth changes as they were. So a plan starts upright,
// and may turn over on any hop from one point to a later one, if the azimuth would otherwise spin
// or not get there in time. A hop may also leave out points inside the keyhole, where the azimuth
// can change too fast for either way of pointing.
part plan_proofs

import ./direction { turn_between, zenith }
import ./motion { Second, Speeds, Waypoint, is_within_limits }
import ./track { Track }

// A spin is a turn of more than `spin_turn`, to or from a point at `spin_elevation` or above.
const spin_turn = 12_000
const spin_elevation = 4500

// The keyhole is the sky that's less than this far from the zenith.
pub type Keyhole = Int where 0 <= it <= zenith

// `is_flipped` is true if any command is the flip of its point. The commands alone don't show that,
// since a flip at the zenith leaves the elevation as it was.
pub type Plan {
  pub readonly speeds: Speeds,
  pub readonly commands: List<Waypoint>,
  pub readonly is_flipped: Bool,
}
  claim @commands.size >= 1 and @commands[0].time <= @commands[@commands.size - 1].time
  claim can_follow(@speeds, @commands)

  // A plan that's called upright never goes over the top.
  claim @is_flipped or every command in @commands { command.direction.elevation <= 9000 }

// The waypoints are in order, and the mount can get from each to the next.
pub spec fn can_follow(speeds: Speeds, waypoints: [Waypoint]) -> Bool {
  every i in 1..waypoints.size {
    waypoints[i - 1].time < waypoints[i].time
      and is_within_limits(speeds, waypoints[i - 1], waypoints[i])
  }
}

// Returns a plan that was made earlier, perhaps for other speeds, if it can be followed at these.
pub fn Plan.restore(speeds: Speeds, commands: [Waypoint], is_flipped: Bool) -> Plan? {
  claim (result is not none)
    == (commands.size >= 1
      and can_follow(speeds, commands)
      and (is_flipped or every command in commands { command.direction.elevation <= 9000 }))
  claim if result is some(plan) {
    plan.speeds == speeds and plan.commands == commands and plan.is_flipped == is_flipped
  }

  if commands.is_empty() { return none }
  if not is_flipped and commands.any(command => command.direction.is_over_the_top()) { return none }
  for i in 1..commands.size {
    if commands[i - 1].time >= commands[i].time { return none }
    if not speeds.can_move(commands[i - 1], commands[i]) { return none }
  }

  Plan { speeds, commands, is_flipped }
}

// The mount can get from any command to any later one.
pub proof fn skip_ahead(plan: Plan, from: Int, to: Int) {
  require 0 <= from <= to < plan.commands.size
  claim is_within_limits(plan.speeds, plan.commands[from], plan.commands[to])
  claim plan.commands[from].time + (to - from) <= plan.commands[to].time

  if from < to { skip_ahead(plan, from, to - 1) }
}

pub fn Plan.first(self) -> Waypoint { @commands[0] }

pub fn Plan.last(self) -> Waypoint { @commands[@commands.size - 1] }

// Returns where the dish has to be at `time`. Outside the pass, that's its first or last command.
pub fn Plan.waypoint_at(self, time: Second) -> Waypoint {
  claim if time <= @first().time { result == @first() }
  claim if time >= @last().time { result == @last() }
  claim if @first().time <= time <= @last().time { result.time == time }

  if time <= @first().time { return @first() }
  if time >= @last().time { return @last() }
  leg = @leg_at(time)
  motion.between(@commands[leg], @commands[leg + 1], time)
}

fn Plan.leg_at(self, time: Second) -> Size {
  require @first().time <= time < @last().time
  claim result + 1 < @commands.size and @commands[result].time <= time < @commands[result + 1].time

  var leg = 0
  while @commands[leg + 1].time <= time { leg += 1 }
  leg
}

pub proof fn meets_each_command(plan: Plan, index: Int) {
  require 0 <= index < plan.commands.size
  claim plan.waypoint_at(plan.commands[index].time) == plan.commands[index]

  time = plan.commands[index].time
  if plan.first().time < time < plan.last().time {
    leg = plan.leg_at(time)
    if leg < index { skip_ahead(plan, leg + 1, index) } else { skip_ahead(plan, index, leg) }
  }
}

proof fn is_on_leg(plan: Plan, leg: Int, time: Second) {
  require 0 <= leg < plan.commands.size - 1
  require plan.commands[leg].time <= time <= plan.commands[leg + 1].time
  claim plan.waypoint_at(time) == motion.between(plan.commands[leg], plan.commands[leg + 1], time)

  meets_each_command(plan, leg)
  meets_each_command(plan, leg + 1)
  if plan.commands[leg].time < time < plan.commands[leg + 1].time {
    found = plan.leg_at(time)
    if found < leg { skip_ahead(plan, found + 1, leg) }
  }
}

pub proof fn stays_within_limits(plan: Plan, earlier: Second, later: Second) {
  require earlier <= later
  decreases later - earlier
  claim is_within_limits(plan.speeds, plan.waypoint_at(earlier), plan.waypoint_at(later))

  from = max(earlier, plan.first().time)
  to = min(later, plan.last().time)
  if from < to {
    leg = plan.leg_at(from)
    leg_end = plan.commands[leg + 1]
    stop = min(to, leg_end.time)
    is_on_leg(plan, leg, from)
    is_on_leg(plan, leg, stop)
    motion.between_is_within_limits(plan.speeds, plan.commands[leg], leg_end, from, stop)
    stays_within_limits(plan, stop, later)
  }
}

pub spec fn aims_at(command: Waypoint, point: Waypoint) -> Bool {
  command.time == point.time
    and (command.direction == point.direction or command.direction == point.direction.flipped())
}

pub spec fn may_leave_out(keyhole: Keyhole, point: Waypoint) -> Bool {
  9000 - point.direction.elevation < keyhole
}

// Every command is just as it was predicted.
pub spec fn is_upright(points: [Waypoint], commands: [Waypoint]) -> Bool {
  every command in commands { points.has(command) }
}

// The mount could track the pass by these commands. They may start either way up.
pub spec fn is_way_to_track(
  points: [Waypoint],
  speeds: Speeds,
  keyhole: Keyhole,
  commands: [Waypoint],
) -> Bool {
  points.size >= 1
    and commands.size >= 1
    and can_follow(speeds, commands)
    and aims_at(commands[0], points[0])
    and aims_at(commands[commands.size - 1], points[points.size - 1])
    and (every command in commands {
      any point in points { aims_at(command, point) }
    })
    and every point in points {
      may_leave_out(keyhole, point) or any command in commands { aims_at(command, point) }
    }
}

// Returns how often the commands change between upright and flipped.
pub spec fn turnovers(points: [Waypoint], commands: [Waypoint]) -> Int {
  claim result >= 0
  claim if commands.size >= 1 and points.has(commands[0]) {
    (result == 0) == is_upright(points, commands)
  }

  last = commands.size - 1
  if last < 1 { return 0 }
  turns_over = points.has(commands[last - 1]) != points.has(commands[last])
  turnovers(points, commands[..last]) + if turns_over { 1 } else { 0 }
}

// Returns the elevation of the point that a command aims at, whichever way up the command is.
spec fn predicted_elevation(command: Waypoint) -> Int {
  min(command.direction.elevation, 18_000 - command.direction.elevation)
}

// The azimuth turns more than 12000 the short way round, to or from a point that's high in the sky.
pub spec fn is_spin(from: Waypoint, to: Waypoint) -> Bool {
  apart = (to.direction.azimuth - from.direction.azimuth).abs()
  min(apart, 36_000 - apart) > 12_000
    and (predicted_elevation(from) >= 4500 or predicted_elevation(to) >= 4500)
}

// Returns how many of the steps between consecutive commands are spins.
pub spec fn spins(commands: [Waypoint]) -> Int {
  claim result >= 0
  claim (result == 0) == every i in 1..commands.size { not is_spin(commands[i - 1], commands[i]) }

  last = commands.size - 1
  if last < 1 { return 0 }
  spins(commands[..last]) + if is_spin(commands[last - 1], commands[last]) { 1 } else { 0 }
}

// What counts first is the points that are left out, then the spins, and then the turnovers.
pub spec fn is_no_worse(points: [Waypoint], commands: [Waypoint], other: [Waypoint]) -> Bool {
  if commands.size != other.size { return commands.size > other.size }
  if spins(commands) != spins(other) { return spins(commands) < spins(other) }
  turnovers(points, commands) <= turnovers(points, other)
}

// Returns the plan that leaves out the fewest points, then has the fewest spins, and then turns
// over least. Returns none if there's no way to follow the track.
pub fn plan_pass(track: Track, speeds: Speeds, keyhole: Keyhole) -> Plan? {
  claim terminates
  claim if result is some(plan) { plan.speeds == speeds and plan.first() == track.first() }
  claim if result is some(plan) {
    plan.is_flipped == not is_upright(track.points, plan.commands)
  }

  // A pass that the mount can follow upright without a spin is followed just as it was predicted.
  claim if can_follow(speeds, track.points) and spins(track.points) == 0 {
    result is some(plan) and plan.commands == track.points
  }

  // If there's any way to track the pass, its plan is one, and no other is better.
  claim if result is some(plan) {
    is_way_to_track(track.points, speeds, keyhole, plan.commands)
  }

  claim every other: List<Waypoint> {
    if is_way_to_track(track.points, speeds, keyhole, other) {
      result is some(plan) and is_no_worse(track.points, plan.commands, other)
    }
  }

  points = track.points
  hops = best_hops(points, speeds, keyhole)
  prove every other: List<Waypoint> {
    if is_way_to_track(points, speeds, keyhole, other) {
      cost_from(hops, 0) is some(best)
        and is_at_most(best, points.size - other.size, spins(other), turnovers(points, other))
    }
  } by {
    beats_way(track, hops, speeds, keyhole, other)
  }

  var commands: List<Waypoint> = [points[0]], at = 0, is_flipped = false, has_flipped = false
  while at < points.size - 1 {
    invariant commands[commands.size - 1] == flip_if(is_flipped, points[at])
    invariant can_follow(speeds, commands)
    invariant if can_follow(speeds, points) and spins(points) == 0 {
      not is_flipped and commands == points[..at + 1]
    }

    // The commands so far and the best route from here add up to the best route from the start.
    invariant (cost_from(hops, at) is none) == (cost_from(hops, 0) is none)
    invariant if cost_from(hops, 0) is some(best) and cost_from(hops, at) is some(rest) {
      best.skipped == at + 1 - commands.size + rest.skipped
        and best.spins == spins(commands) + rest.spins
        and best.turnovers == turnovers(points, commands) + rest.turnovers
    }

    hop = try hops[at]
    at = hop.to
    is_flipped = is_flipped != (hop.move is :turnover)
    has_flipped = has_flipped or is_flipped
    commands.push(flip_if(is_flipped, points[at]))
    proof only_upright_is_predicted(track, at, is_flipped)
  }

  Plan { speeds, commands, is_flipped: has_flipped }
}

// Avoiding a spin never costs a pass its plan, or any of its points.
pub proof fn leaves_out_no_more_than_it_must(
  track: Track,
  speeds: Speeds,
  keyhole: Keyhole,
  other: List<Waypoint>,
) {
  require is_way_to_track(track.points, speeds, keyhole, other)
  claim plan_pass(track, speeds, keyhole) is some(plan) and plan.commands.size >= other.size
}

// Any way to track a pass with fewer spins than its plan would leave out more points.
pub proof fn spins_no_more_than_it_must(
  track: Track,
  speeds: Speeds,
  keyhole: Keyhole,
  other: List<Waypoint>,
) {
  require is_way_to_track(track.points, speeds, keyhole, other)
  claim plan_pass(track, speeds, keyhole) is some(plan)
    and (spins(plan.commands) <= spins(other) or plan.commands.size > other.size)
}

// A pass is flipped only if every upright way to track it would leave out more points, or spin
// more.
pub proof fn flips_only_if_it_helps(
  track: Track,
  speeds: Speeds,
  keyhole: Keyhole,
  upright: List<Waypoint>,
) {
  require is_way_to_track(track.points, speeds, keyhole, upright), is_upright(track.points, upright)
  claim plan_pass(track, speeds, keyhole) is some(plan)
    and (not plan.is_flipped
      or plan.commands.size > upright.size
      or spins(plan.commands) < spins(upright))
}

// The first move of the best route from one point to the end of the pass, and that route's cost.
data Hop { to: Size, move: Move, cost: Cost }

// A turnover is never a spin as well, since it's only made where it shortens the azimuth's turn.
table Move | spins: Int | turnovers: Int {
  plain    | 0          | 0
  turnover | 0          | 1
  spin     | 1          | 0
}

data Cost { skipped: Int = 0, spins: Int = 0, turnovers: Int = 0 }
Cost is Ordered

// The mount can make the move in time, and it's a spin just if it's counted as one.
spec fn can_make(move: Move, speeds: Speeds, from: Waypoint, to: Waypoint) -> Bool {
  command = flip_if(move is :turnover, to)
  is_within_limits(speeds, from, command) and is_spin(from, command) == (move is :spin)
}

spec fn is_possible(
  hop: Hop,
  points: [Waypoint],
  from: Int,
  speeds: Speeds,
  keyhole: Keyhole,
) -> Bool {
  0 <= from < hop.to < points.size
    and 0 <= hop.cost.skipped < points.size - from
    and 0 <= hop.cost.spins < points.size - from
    and 0 <= hop.cost.turnovers < points.size - from
    and can_make(hop.move, speeds, points[from], points[hop.to])
    and every i in from + 1..hop.to { may_leave_out(keyhole, points[i]) }
}

spec fn is_free_step(hop: Hop?, from: Int) -> Bool {
  hop is some(step)
    and step.to == from + 1
    and step.move is :plain
    and step.cost.skipped == 0
    and step.cost.spins == 0
    and step.cost.turnovers == 0
}

// Works back from the end. Each axis moves just as far between flipped points as between upright
// ones, so the best hop from a point doesn't depend on which way up the dish is when it gets there.
fn best_hops(points: [Waypoint], speeds: Speeds, keyhole: Keyhole) -> List<Hop?> {
  proved require every point in points { point.direction.elevation <= zenith }
  claim result.size == points.size
  claim every i in 0..points.size {
    if result[i] is some(hop) { is_possible(hop, points, i, speeds, keyhole) }
  }

  claim every i in 0..points.size { is_best(result[i], points, i, result, speeds, keyhole) }
  claim if can_follow(speeds, points) and spins(points) == 0 {
    every i in 0..points.size - 1 { is_free_step(result[i], i) }
  }

  var hops: List<Hop?> = List.filled(points.size, none)
  for from in reverse 0..points.size {
    // A hop only looks ahead, so filling in an earlier one leaves the later ones the best.
    invariant every i in from..points.size { is_best(hops[i], points, i, hops, speeds, keyhole) }

    hops[from] = best_hop(points, from, hops, speeds, keyhole)
  }

  hops
}

fn best_hop(
  points: [Waypoint],
  from: Size,
  hops: [Hop?],
  speeds: Speeds,
  keyhole: Keyhole,
) -> Hop? {
  require from < points.size, hops.size == points.size
  proved require every point in points { point.direction.elevation <= zenith }
  proved require every i in from + 1..points.size {
    if hops[i] is some(hop) { is_possible(hop, points, i, speeds, keyhole) }
  }

  claim if result is some(hop) { is_possible(hop, points, from, speeds, keyhole) }
  claim is_best(result, points, from, hops, speeds, keyhole)

  var best: Hop? = none
  for to in from + 1..points.size {
    // A hop only passes over points in the keyhole, since the loop stops at the first that isn't.
    invariant every i in from + 1..to { may_leave_out(keyhole, points[i]) }

    // No hop to a point that has been tried is cheaper than `best`.
    invariant every i in from + 1..to { beats_hops_to(i, best, points, from, hops, speeds) }

    skipped = to - from - 1
    if best is some(found) and found.cost.skipped < skipped { break }

    // Working out the move is the slow part, so a hop that leaves out too much is dropped first.
    cost_after: Cost? = if to == points.size - 1 { Cost {} } else { hops[to]?.cost }
    if cost_after is some(after)
        and (best is not some(found) or after.skipped + skipped <= found.cost.skipped)
        and cheapest_move(speeds, points[from], points[to]) is some(move) {
      cost = Cost {
        skipped: after.skipped + skipped,
        spins: after.spins + move.spins,
        turnovers: after.turnovers + move.turnovers,
      }

      if best is not some(found) or cost < found.cost { best = Hop { to, move, cost } }
    }

    if points[to].direction.elevation <= zenith - keyhole { break }
  }

  best
}

// Returns none if the mount can't get from one predicted point to the other either way up.
fn cheapest_move(speeds: Speeds, from: Waypoint, to: Waypoint) -> Move? {
  can_stay_upright = speeds.can_move(from, to)
  if can_stay_upright and not spins_upright(from, to) { return :plain }
  if speeds.can_move(from, flip_if(true, to)) { return :turnover }
  if can_stay_upright { :spin } else { none }
}

fn spins_upright(from: Waypoint, to: Waypoint) -> Bool {
  turn_between(from.direction.azimuth, to.direction.azimuth).abs() > spin_turn
    and max(from.direction.elevation, to.direction.elevation) >= spin_elevation
}

fn flip_if(is_flipped: Bool, point: Waypoint) -> Waypoint {
  if is_flipped { Waypoint { ..point, direction: point.direction.flipped() } } else { point }
}

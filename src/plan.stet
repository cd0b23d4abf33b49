// The commands that the dish follows during one pass, and where they put it at any time.
part plan_proofs

import ./motion { Second, Speeds, Waypoint, is_within_limits }

// `is_flipped` is true if any command is the flip of its point. The commands alone don't show that,
// since a flip at the zenith leaves the elevation as it was.
pub type Plan {
  pub readonly speeds: Speeds,
  pub readonly commands: List<Waypoint>,
  pub readonly is_flipped: Bool,
}
  claim @commands.size >= 1 and @commands[0].time <= @commands[@commands.size - 1].time
  claim can_follow(@speeds, @commands)

  // A plan that's called upright never goes over the top.
  claim @is_flipped or every command in @commands { command.direction.elevation <= 9000 }

// The waypoints are in order, and the mount can get from each to the next.
pub spec fn can_follow(speeds: Speeds, waypoints: [Waypoint]) -> Bool {
  every i in 1..waypoints.size {
    waypoints[i - 1].time < waypoints[i].time
      and is_within_limits(speeds, waypoints[i - 1], waypoints[i])
  }
}

// These are fit to be a plan's fields.
pub spec fn is_plan(speeds: Speeds, commands: [Waypoint], is_flipped: Bool) -> Bool {
  commands.size >= 1
    and can_follow(speeds, commands)
    and (is_flipped or every command in commands { command.direction.elevation <= 9000 })
}

pub fn Plan.new(speeds: Speeds, take commands: List<Waypoint>, is_flipped: Bool) -> Plan {
  proved require is_plan(speeds, commands, is_flipped)

  Plan { speeds, commands, is_flipped }
}

// Returns a plan that was made earlier, perhaps for other speeds, if it can be followed at these.
pub fn Plan.restore(speeds: Speeds, commands: [Waypoint], is_flipped: Bool) -> Plan? {
  claim (result is not none) == is_plan(speeds, commands, is_flipped)
  claim if result is some(plan) {
    plan.speeds == speeds and plan.commands == commands and plan.is_flipped == is_flipped
  }

  if commands.is_empty() { return none }
  if not is_flipped and commands.any(command => command.direction.is_over_the_top()) { return none }
  for i in 1..commands.size {
    if commands[i - 1].time >= commands[i].time { return none }
    if not speeds.can_move(commands[i - 1], commands[i]) { return none }
  }

  Plan { speeds, commands, is_flipped }
}

pub fn Plan.first(self) -> Waypoint { @commands[0] }

pub fn Plan.last(self) -> Waypoint { @commands[@commands.size - 1] }

// Returns where the dish has to be at `time`. Outside the pass, that's its first or last command.
pub fn Plan.waypoint_at(self, time: Second) -> Waypoint {
  claim if time <= @first().time { result == @first() }
  claim if time >= @last().time { result == @last() }
  claim if @first().time <= time <= @last().time { result.time == time }

  if time <= @first().time { return @first() }
  if time >= @last().time { return @last() }
  leg = @leg_at(time)
  motion.between(@commands[leg], @commands[leg + 1], time)
}

fn Plan.leg_at(self, time: Second) -> Size {
  require @first().time <= time < @last().time
  claim result + 1 < @commands.size and @commands[result].time <= time < @commands[result + 1].time

  var leg = 0
  while @commands[leg + 1].time <= time { leg += 1 }
  leg
}

// Why a dish that follows a plan meets each command, and never moves faster than its limits.
part of plan

// The mount can get from any command to any later one.
pub proof fn skip_ahead(plan: Plan, from: Int, to: Int) {
  require 0 <= from <= to < plan.commands.size
  claim is_within_limits(plan.speeds, plan.commands[from], plan.commands[to])
  claim plan.commands[from].time + (to - from) <= plan.commands[to].time

  if from < to { skip_ahead(plan, from, to - 1) }
}

pub proof fn meets_each_command(plan: Plan, index: Int) {
  require 0 <= index < plan.commands.size
  claim plan.waypoint_at(plan.commands[index].time) == plan.commands[index]

  time = plan.commands[index].time
  if plan.first().time < time < plan.last().time {
    leg = plan.leg_at(time)
    if leg < index { skip_ahead(plan, leg + 1, index) } else { skip_ahead(plan, index, leg) }
  }
}

proof fn is_on_leg(plan: Plan, leg: Int, time: Second) {
  require 0 <= leg < plan.commands.size - 1
  require plan.commands[leg].time <= time <= plan.commands[leg + 1].time
  claim plan.waypoint_at(time) == motion.between(plan.commands[leg], plan.commands[leg + 1], time)

  meets_each_command(plan, leg)
  meets_each_command(plan, leg + 1)
  if plan.commands[leg].time < time < plan.commands[leg + 1].time {
    found = plan.leg_at(time)
    if found < leg { skip_ahead(plan, found + 1, leg) }
  }
}

pub proof fn stays_within_limits(plan: Plan, earlier: Second, later: Second) {
  require earlier <= later
  decreases later - earlier
  claim is_within_limits(plan.speeds, plan.waypoint_at(earlier), plan.waypoint_at(later))

  from = max(earlier, plan.first().time)
  to = min(later, plan.last().time)
  if from < to {
    leg = plan.leg_at(from)
    leg_end = plan.commands[leg + 1]
    stop = min(to, leg_end.time)
    is_on_leg(plan, leg, from)
    is_on_leg(plan, leg, stop)
    motion.between_is_within_limits(plan.speeds, plan.commands[leg], leg_end, from, stop)
    stays_within_limits(plan, stop, later)
  }
}

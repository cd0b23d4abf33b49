// What it means for commands to track a pass, and for one way to be better than another. These are
// the terms of the planner's claims, so they call none of its code.
import ./direction { zenith }
import ./motion { Speeds, Waypoint }
import ./plan { can_follow }

// The keyhole is the sky that's less than this far from the zenith.
pub type Keyhole = Int where 0 <= it <= zenith

pub spec fn aims_at(command: Waypoint, point: Waypoint) -> Bool {
  command.time == point.time
    and (command.direction == point.direction or command.direction == point.direction.flipped())
}

pub spec fn may_leave_out(keyhole: Keyhole, point: Waypoint) -> Bool {
  9000 - point.direction.elevation < keyhole
}

// Every command is just as it was predicted.
pub spec fn is_upright(points: [Waypoint], commands: [Waypoint]) -> Bool {
  every command in commands { points.has(command) }
}

// The mount could track the pass by these commands. They may start either way up.
pub spec fn is_way_to_track(
  points: [Waypoint],
  speeds: Speeds,
  keyhole: Keyhole,
  commands: [Waypoint],
) -> Bool {
  points.size >= 1
    and commands.size >= 1
    and can_follow(speeds, commands)
    and aims_at(commands[0], points[0])
    and aims_at(commands[commands.size - 1], points[points.size - 1])
    and (every command in commands {
      any point in points { aims_at(command, point) }
    })
    and every point in points {
      may_leave_out(keyhole, point) or any command in commands { aims_at(command, point) }
    }
}

// Returns how often the commands change between upright and flipped.
pub spec fn turnovers(points: [Waypoint], commands: [Waypoint]) -> Int {
  claim result >= 0
  claim if commands.size >= 1 and points.has(commands[0]) {
    (result == 0) == is_upright(points, commands)
  }

  last = commands.size - 1
  if last < 1 { return 0 }
  turns_over = points.has(commands[last - 1]) != points.has(commands[last])
  turnovers(points, commands[..last]) + if turns_over { 1 } else { 0 }
}

// Returns the elevation of the point that a command aims at, whichever way up the command is.
spec fn predicted_elevation(command: Waypoint) -> Int {
  min(command.direction.elevation, 18_000 - command.direction.elevation)
}

// The azimuth turns more than 12000 the short way round, to or from a point that's high in the sky.
pub spec fn is_spin(from: Waypoint, to: Waypoint) -> Bool {
  apart = (to.direction.azimuth - from.direction.azimuth).abs()
  min(apart, 36_000 - apart) > 12_000
    and (predicted_elevation(from) >= 4500 or predicted_elevation(to) >= 4500)
}

// Returns how many of the steps between consecutive commands are spins.
pub spec fn spins(commands: [Waypoint]) -> Int {
  claim result >= 0
  claim (result == 0) == every i in 1..commands.size { not is_spin(commands[i - 1], commands[i]) }

  last = commands.size - 1
  if last < 1 { return 0 }
  spins(commands[..last]) + if is_spin(commands[last - 1], commands[last]) { 1 } else { 0 }
}

// What counts first is the points that are left out, then the spins, and then the turnovers.
pub spec fn is_no_worse(points: [Waypoint], commands: [Waypoint], other: [Waypoint]) -> Bool {
  if commands.size != other.size { return commands.size > other.size }
  if spins(commands) != spins(other) { return spins(commands) < spins(other) }
  turnovers(points, commands) <= turnovers(points, other)
}

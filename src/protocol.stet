// The lines that clients send and receive. README.md describes them.
import ./motion { Waypoint }
import ./mount { Activity }

pub const max_line_size = 128 << 10

pub type Request = position

pub type Reply = position(Waypoint, Activity)

// Returns none for a line that isn't a command.
pub fn parse(line: [u8]) -> Request? {
  match (try line.utf8()).words().list() {
    ["position"] => :position
    else => none
  }
}

pub fn format(reply: Reply) -> Text {
  match reply {
    :position(dish, activity) => "position {format_waypoint(dish)} {format_activity(activity)}\n"
  }
}

fn format_activity(activity: Activity) -> Text {
  match activity {
    :idle => "idle"
    :slewing(id) => "slewing {id}"
    :waiting(id) => "waiting {id}"
    :tracking(id) => "tracking {id}"
  }
}

fn format_waypoint(waypoint: Waypoint) -> Text {
  "{waypoint.time},{waypoint.direction.azimuth},{waypoint.direction.elevation}"
}

// The lines that clients send and receive. README.md describes them.
import ./motion { Waypoint }

pub const max_line_size = 128 << 10

pub type Request = position

pub type Reply = position(Waypoint)

// Returns none for a line that isn't a command.
pub fn parse(line: [u8]) -> Request? {
  match (try line.utf8()).words().list() {
    ["position"] => :position
    else => none
  }
}

pub fn format(reply: Reply) -> Text {
  match reply {
    :position(dish) => "position {format_waypoint(dish)}\n"
  }
}

fn format_waypoint(waypoint: Waypoint) -> Text {
  "{waypoint.time},{waypoint.direction.azimuth},{waypoint.direction.elevation}"
}

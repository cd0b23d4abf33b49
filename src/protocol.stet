// The lines that clients send and receive. README.md describes them.
import ./direction { Azimuth, Direction, Elevation }
import ./motion { Second, Waypoint }
import ./mount { Activity, Rejection }
import ./schedule { Booking }
import ./track { Flaw }

pub const max_line_size = 128 << 10
const max_name_size = 64

// Watching belongs to a connection. Everything else is asked of the mount's owner.
pub type Command = ask(Request) | watch | unwatch

pub type Request =
  | book(name: Text, points: List<Waypoint>?)  // The points are none if one couldn't be read.
  | cancel(id: Int, key: Text)
  | list
  | plan(id: Int)
  | position

pub type Reply =
  | booked(Summary, key: Text)
  | rejected(Reason)
  | canceled(id: Int)
  | not_saved(id: Int)
  | passes(List<Summary>)
  | plan(id: Int, commands: List<Waypoint>)
  | unknown(id: Int)
  | position(Waypoint, Activity)

pub type Reason = bad_name | flawed(Flaw) | refused(Rejection) | not_saved

// What any client may know of a booking, which leaves out its key.
pub data Summary { id: Int, name: Text, start: Second, end: Second, mode: Mode, skipped: Int }

pub type Mode = upright | flipped

pub fn summarize(booking: Booking) -> Summary {
  claim result.id == booking.id
    and result.name == booking.name
    and result.skipped == booking.skipped
  claim (result.mode is :flipped) == booking.plan.is_flipped

  Summary {
    id: booking.id,
    name: booking.name,
    start: booking.plan.first().time,
    end: booking.plan.last().time,
    mode: if booking.plan.is_flipped { :flipped } else { :upright },
    skipped: booking.skipped,
  }
}

// Other clients see the name, so it mustn't be able to pass for more of a reply.
pub fn is_name(name: Str) -> Bool {
  // A booking that has lost its name can't pass its first point off as one.
  claim if result { parse_points([name]) is none }

  1 <= name.size <= max_name_size
    and name.bytes.all(byte => byte is '!'..='~')
    and not looks_like_a_point(name)
}

// That's three runs of digits joined by two commas, whether or not the numbers are in range.
fn looks_like_a_point(word: Str) -> Bool {
  parts = word.split(',').list()
  parts.size == 3
    and parts.all(part => not part.is_empty() and part.bytes.all(byte => byte.is_digit()))
}

// Returns none for a line that isn't a command.
pub fn parse(line: [u8]) -> Command? {
  text = line.utf8_lossy()
  words = text.words().list()
  match words {
    ["book", name, ..] => :ask(:book(name, parse_points(words[2..])))
    ["cancel", id, key] => :ask(:cancel(try id.parse_digits(10), key))
    ["list"] => :ask(:list)
    ["plan", id] => :ask(:plan(try id.parse_digits(10)))
    ["position"] => :ask(:position)
    ["watch"] => :watch
    ["unwatch"] => :unwatch
    else => none
  }
}

fn parse_points(words: [Str]) -> List<Waypoint>? {
  var points = List<Waypoint>()
  for word in words {
    [time, azimuth, elevation] = word.split(',').list() else return none
    direction = try parse_direction(azimuth, elevation)
    points.push(Waypoint { time: try Second.of(try time.parse_digits(10)), direction })
  }

  points
}

pub fn parse_direction(azimuth: Str, elevation: Str) -> Direction? {
  Direction {
    azimuth: try Azimuth.of(try azimuth.parse_digits(10)),
    elevation: try Elevation.of(try elevation.parse_digits(10)),
  }
}

pub fn format(reply: Reply) -> Text {
  match reply {
    :booked(pass, key) => "booked {pass.id} {pass.mode.name} {pass.skipped} {key}\n"
    :rejected(reason) => "rejected {format_reason(reason)}\n"
    :canceled(id) => "canceled {id}\n"
    :not_saved(id) => "not_saved {id}\n"
    :passes(passes) => "passes {passes.size}\n" + passes.map(pass => format_pass(pass)).join("")
    :plan(id, commands) =>
      "plan {id} {commands.map(command => format_waypoint(command)).join(" ")}\n"
    :unknown(id) => "unknown {id}\n"
    :position(dish, activity) => "position {format_waypoint(dish)} {format_activity(activity)}\n"
  }
}

pub fn format_reason(reason: Reason) -> Text {
  match reason {
    :bad_name => "bad_name"
    :flawed(flaw) => flaw.name
    :refused(:too_fast) => "too_fast"
    :refused(:too_soon) => "too_soon"
    :refused(:collides(id)) => "collides {id}"
    :refused(:full) => "full"
    :not_saved => "not_saved"
  }
}

fn format_pass(pass: Summary) -> Text {
  "pass {pass.id} {pass.name} {pass.start} {pass.end} {pass.mode.name} {pass.skipped}\n"
}

fn format_activity(activity: Activity) -> Text {
  match activity {
    :idle => "idle"
    :parking => "parking"
    :parked => "parked"
    :slewing(id) => "slewing {id}"
    :waiting(id) => "waiting {id}"
    :tracking(id) => "tracking {id}"
  }
}

fn format_waypoint(waypoint: Waypoint) -> Text {
  "{waypoint.time},{waypoint.direction.azimuth},{waypoint.direction.elevation}"
}

// The names of the server's own files in the folder that keeps the bookings.

pub const index_name = "schedule"
pub const draft_name = "schedule.new"
pub const undo_name = "schedule.old"
const pass_prefix = "pass-"

pub fn pass_name(id: Int) -> Text { "{pass_prefix}{id}" }

// Returns none for a name that the server would never give a pass's file.
pub fn id_in(name: Str) -> Int? {
  id = try (try name.strip_prefix(pass_prefix)).parse_digits(10)
  if id > 0 and name == pass_name(id) { id } else { none }
}

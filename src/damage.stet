// What can be wrong with the saved files, and how a start says so.
import ./file_names { pass_name }

// Only damage to passes can be got past, by dropping them.
pub type Damage =
  | bad_index(file: Text)
  | newer_than_index(file: Text, index: Text)
  | bad_passes(List<BadPass>)

pub data BadPass { id: Int, fault: Fault }

// A misfit reads well, but breaks one of the mount's rules even at the speeds that were saved.
pub type Fault = missing_or_changed(file: Text) | unreadable(cause: LogLine) | misfit

Damage is Shown {
  fn text(self) -> LogLine {
    match self {
      :bad_index(file) => missing_or_changed(file)
      :newer_than_index(file, index) =>
        "the file {file} is newer than {index} (a backup has to be put into an empty folder)"
      :bad_passes(passes) => {
        var line: LogLine = ""
        for i, pass in passes {
          if i > 0 { line.add("; ") }
          line.add("{pass.describe()} (--drop {pass.id} would give that pass up)")
        }

        line
      }
    }
  }
}

fn BadPass.describe(self) -> LogLine {
  match @fault {
    :missing_or_changed(file) => missing_or_changed(file)
    :unreadable(cause) => cause
    :misfit => "what's saved is damaged: {pass_name(@id)} doesn't fit with the rest"
  }
}

fn missing_or_changed(file: Str) -> LogLine {
  "what's saved is damaged: {file} is missing or has been changed"
}

// Refuses a command that's given the same pipe twice.
import io
import ./source

// Two of a command's inputs are one pipe, so reading the first would leave nothing for the second.
pub data SharedPipe { first: Role, second: Role }
pub type Role = book | rehearsal | dance | log

pub fn SharedPipe.message(self) -> Text {
  "the {@first.name} and the {@second.name} are the same pipe, which can only be read once"
}

// With no path, the steps come from standard input. A file or a terminal can be read twice.
pub fn refuse_shared_pipe(
  book_path: Path,
  rehearsal_path: Path?,
  steps_path: Path?,
  steps_role: Role,
) {
  var pipes = List<(Role, io.Stat)>()
  for role in [Role.book, :rehearsal, steps_role] {
    path: Path? = match role {
      :book => book_path
      :rehearsal => rehearsal_path else continue
      :dance | :log => steps_path
    }

    // A missing file is reported when it's opened.
    stat = source.stat_of(path) else continue
    if stat.kind is not :pipe { continue }
    for (first, pipe) in pipes {
      if pipe.is_same_file(stat) { fail SharedPipe { first, second: role } }
    }

    pipes.push((role, stat))
  }
}

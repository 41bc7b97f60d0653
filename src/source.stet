// Opens what a command reads, and refuses a regular file that changes before it has been read.
import io
import system { FileTime, Stdin }

// `name` is the file's.
pub data Changed { name: Text }

pub fn Changed.message(self) -> Text { "{@name}: the file changed while it was being read" }

// With no path, this is about standard input.
pub fn stat_of(path: Path?) -> io.Stat? { io.stat(path else "/dev/stdin") }

// Deleting a file, or renaming another over it, changes neither of these.
data Version { size: Int, modified: FileTime }

// Only a regular file has a version.
fn version_of(stat: io.Stat?) -> Version? {
  some(io.Stat { kind: :file, size, modified, .. }) = stat else return none
  Version { size, modified }
}

// `file` is none for standard input that can only be read in order. That may still be a regular
// file, if it's partly read or open for writing too.
pub type Source { file: io.File?, opened: Version? }

pub fn Source.open(path: Path) -> Source {
  file = io.open(path)
  Source { opened: version_of(file.stat()), file }
}

// Each read from this belongs inside `checked`.
pub fn Source.reader(self) -> io.Reader {
  if @file is some(file) { file.reader() } else { io.stdin() }
}

// Returns what `reading` does, unless the file has changed by its end. That outranks its failure,
// which may only have come from reading parts of two versions.
pub fn Source.checked<T: Owned, E>(self, reading: fn() -> T fails E) -> T {
  outcome = reading() catch failure {
    @refuse_change()
    fail failure
  }

  @refuse_change()
  outcome
}

// Lends out a regular file, so that several cores can read a span of it. It's checked once they've
// all stopped, so that a change outranks a mistake that any of them found. Returns none if there's
// no such span.
pub fn Source.read_span<T: Owned, E>(
  self,
  at: Size,
  end: Size,
  reading: fn(io.File, Span) -> T fails E,
) -> T? {
  if at >= end { return none }
  file = try @file
  @checked(() => reading(file, Span { at, size: end - at }))
}

fn Source.refuse_change(self) {
  if @opened is none { return }
  stat: io.Stat? = if @file is some(file) { file.stat() } else { stat_of(none) }
  if version_of(stat) != @opened { fail Changed { name: @file?.name else "standard input" } }
}

// Where some of a regular file's bytes are.
pub data Span { at: Size, size: Size }

// A dance or a log, which waits for the book to be read. Standard input is open already, so its
// version is taken at once.
pub type Waiting = named(Path) | stdin(opened: Version?)

pub fn Waiting.new(path: Path?) -> Waiting {
  if path is some(named) { return :named(named) }
  :stdin(version_of(if Stdin.stat_file() is :ok(stat) { stat } else { stat_of(none) }))
}

pub fn Waiting.open(self) -> Source {
  match self {
    :named(path) => Source.open(path)
    :stdin(opened) => Source { file: io.open_stdin(), opened }
  }
}

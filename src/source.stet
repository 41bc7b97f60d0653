// Opens what a command reads. Nothing can be read but through `read_all`, `Source.read` and
// `Source.read_span`, which all refuse a regular file that has changed since it was opened.
import io
import system { FileTime, Stdin }
import ./mark

// An open file, pipe or terminal. Other modules can look at the reader, but can't read from it.
pub type Source { pub readonly reader: io.Reader, watch: Watch }

// `name` is the file's.
pub data Changed { name: Text }

pub fn Changed.message(self) -> Text { "{@name}: the file changed while it was being read" }

// Returns every byte of a file, even those of a byte order mark.
pub fn read_all(path: Path) -> List<u8> {
  watch = Watch.open(path)
  watch.checked(() => watch.reader().read_all())
}

// Nothing is read yet.
pub fn Source.open(path: Path) -> Source { Source.of(Watch.open(path)) }

fn Source.of(take watch: Watch) -> Source { Source { reader: watch.reader(), watch } }

pub fn Source.name(self) -> Str { @reader.name }

pub spec fn Source.is_unread(self) -> Bool {
  @reader.position() == 0 and @reader.end == system.no_limit
}

// Lends out the reader, which is past any leading byte order mark.
pub inline fn Source.read<T: Owned, E>(edit self, reading: fn(edit io.Reader) -> T fails E) -> T {
  @watch.checked(() => {
    mark.skip(edit @reader)
    reading(edit @reader)
  })
}

// Where some of a regular file's bytes are.
pub data Span { at: Size, size: Size }

// Lends out a regular file and the span of it that's unread, for several cores to read. It's
// checked once they've all stopped, so that a change outranks a mistake that any of them found.
// Returns none for a stream, or if nothing is left.
pub fn Source.read_span<T: Owned, E>(edit self, reading: fn(io.File, Span) -> T fails E) -> T? {
  (at, size) = @read((edit reader) => (reader.position(), reader.size()))
  (file, end) = (try @watch.file, try size)
  if at >= end { return none }
  @watch.checked(() => reading(file, Span { at, size: end - at }))
}

// A dance or a log, which waits for the book to be read. Standard input is open already, so its
// version is taken at once.
pub type Waiting = named(Path) | stdin(opened: Version?)

pub fn Waiting.new(path: Path?) -> Waiting {
  if path is some(named) { return :named(named) }
  :stdin(version_of(if Stdin.stat_file() is :ok(stat) { stat } else { stat_of(none) }))
}

pub fn Waiting.open(self) -> Source {
  match self {
    :named(path) => Source.open(path)
    :stdin(opened) => Source.of(Watch { file: io.open_stdin(), opened })
  }
}

// With no path, this is about standard input.
pub fn stat_of(path: Path?) -> io.Stat? { io.stat(path else "/dev/stdin") }

// Deleting a file, or renaming another over it, changes neither of these.
data Version { size: Int, modified: FileTime }

// Only a regular file has a version.
fn version_of(stat: io.Stat?) -> Version? {
  some(io.Stat { kind: :file, size, modified, .. }) = stat else return none
  Version { size, modified }
}

// An input, and the version that it had when it was opened. `file` is none for standard input that
// can only be read in order. That may still be a regular file, if it's partly read or open for
// writing too.
type Watch { file: io.File?, opened: Version? }

fn Watch.open(path: Path) -> Watch {
  file = io.open(path)
  Watch { opened: version_of(file.stat()), file }
}

fn Watch.reader(self) -> io.Reader {
  if @file is some(file) { file.reader() } else { io.stdin() }
}

// Returns what `reading` does, unless the file has changed by its end. That outranks its failure,
// which may only have come from reading parts of two versions.
inline fn Watch.checked<T: Owned, E>(self, reading: fn() -> T fails E) -> T {
  outcome = reading() catch failure {
    @refuse_change()
    fail failure
  }

  @refuse_change()
  outcome
}

fn Watch.refuse_change(self) {
  if @opened is none { return }
  stat: io.Stat? = if @file is some(file) { file.stat() } else { stat_of(none) }
  if version_of(stat) != @opened { fail Changed { name: @file?.name else "standard input" } }
}

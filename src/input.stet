// Reads books, dances and logs from files or standard input.
import io
import system
import ./book { Move }
import ./contest_log { BadLine, LogReader, Turn }
import ./log_notation { are_good, are_scored, is_first_bad_line, turns_in }
import ./mat { Pad }
import ./notation { lines_of }
import ./referee { Referee }
import ./source { Changed, Source }

// A piece fits in the cache beside the table. A power of two would put all of a walk's lanes in the
// same few sets of that cache.
pub const piece_size = 72 * 1024

const byte_order_mark = "\u{feff}"

// The input could be read, but it has a mistake.
pub data Invalid { source: Text, message: Text }

// Two of a command's inputs are one pipe, so reading the first would leave nothing for the second.
pub data SharedPipe { first: Role, second: Role }
pub type Role = book | rehearsal | dance | log

pub fn SharedPipe.message(self) -> Text {
  "the {@first.name} and the {@second.name} are the same pipe, which can only be read once"
}

// With no path, the steps come from standard input. A file or a terminal can be read twice.
pub fn refuse_shared_pipe(
  book_path: Path,
  rehearsal_path: Path?,
  steps_path: Path?,
  steps_role: Role = :dance,
) {
  var pipes = List<(Role, io.Stat)>()
  for role in [Role.book, :rehearsal, steps_role] {
    path: Path = match role {
      :book => book_path
      :rehearsal => rehearsal_path else continue
      :dance | :log => steps_path else "/dev/stdin"
    }

    // A missing file is reported when it's opened.
    stat = io.stat(path) else continue
    if stat.kind is not :pipe { continue }
    for (first, pipe) in pipes {
      if pipe.is_same_file(stat) { fail SharedPipe { first, second: role } }
    }

    pipes.push((role, stat))
  }
}

pub fn read_book(path: Path) -> List<Move> {
  from = Source.open(path)
  bytes = from.checked(() => from.reader().read_all())
  book.parse(bytes) catch line {
    fail Invalid { source: path.display(), message: line.message() }
  }
}

// Where the text of a dance or a log begins, which is after one byte order mark if it has any.
spec fn text_start(contents: [u8]) -> Int {
  if contents.starts_with([0xef, 0xbb, 0xbf]) { 3 } else { 0 }
}

// Skips one byte order mark, if the reader is at its very start. It only waits for another byte
// while those so far could begin a mark, so a live dancer's first steps aren't held back.
fn skip_mark(edit reader: io.Reader) {
  claim never uses files except [files.read]
  claim if old reader.position() > 0 { succeeds and reader.position() == old reader.position() }
  claim every contents: List<u8> {
    if succeeds
        and old reader.position() == 0
        and contents.size <= reader.end
        and io.holds(reader.name, contents) {
      reader.position() == text_start(contents)
    }
  }

  if reader.position() > 0 { return }
  for at, byte in byte_order_mark.bytes {
    if reader.fill(at + 1) <= at or reader.buffered()[at] != byte { return }
  }

  reader.skip(byte_order_mark.size)
}

// Returns a log's turns, with the scores that the referee gives them.
pub fn read_log(take reader: io.Reader, take referee: Referee) -> List<Turn> {
  spec name = old reader.name
  spec judged_by = old referee
  proved require referee.danced.size == 0
  proved require reader.position() == 0 and reader.end == system.no_limit
  claim never uses files except [files.read]

  // Whatever the log holds, these are the turns of its lines after any mark.
  claim every contents: List<u8> {
    lines = lines_of(contents[text_start(contents)..])
    if succeeds and io.holds(name, contents) {
      are_good(lines) and are_scored(result, turns_in(lines), judged_by.moves, judged_by.repeats)
    }
  }

  // Or else it's refused for the first bad one of those lines.
  claim every contents: List<u8> {
    lines = lines_of(contents[text_start(contents)..])
    if fails Invalid(invalid) and io.holds(name, contents) {
      any bad: BadLine {
        is_first_bad_line(bad, lines) and invalid.message == bad.message()
      }
    }
  }

  skip_mark(edit reader)
  var log = LogReader.new(referee)
  {
    while reader.fill(1) > 0 {
      invariant reader.name == name and reader.end == system.no_limit
      invariant log.is_exact() and log.has_rules_of(judged_by)
      invariant every contents: List<u8> {
        if io.holds(name, contents) {
          text_start(contents) <= reader.position() <= contents.size
            and log.log == contents[text_start(contents)..reader.position()]
        }
      }

      proof log_notation.stays_first(log.log + reader.buffered())
      log.feed(reader.buffered())
      reader.skip(reader.buffered().size)
    }

    log.finish()
  } catch BadLine(line) {
    fail Invalid { source: reader.name, message: line.message() }
  }
}

// A stream of steps. Each piece is decoded into the same buffer, so a dance can be any length.
pub type Dance {
  source: Source,
  reader: io.Reader,
  buffer: List<Pad>,
  pub readonly steps_read: Int = 0,
  mistake: mat.NotAPad? = none,
}

// Nothing is read yet, so a rehearsal can be read, or refused, before the dance arrives.
pub fn Dance.new(take from: Source) -> Dance {
  Dance { reader: from.reader(), source: from, buffer: List.filled(piece_size, Pad(0)) }
}

pub fn Dance.name(self) -> Str { @reader.name }

pub fn Dance.into_source(take self) -> Source { take @source }

// Returns where the unread part of a regular file begins and ends. Returns none for a stream, at
// the end, or once a mistake has been read.
pub fn Dance.unread_bytes(edit self) -> (Size, Size)? {
  @source.checked(() => skip_mark(edit @reader))
  (at, end) = (@reader.position(), try @reader.size())
  if at < end and @mistake is none { (at, end) } else { none }
}

// Returns the steps that have arrived, or none at the end. The steps before a mistake are returned
// before it's reported, so that what's seen of a bad dance doesn't depend on how it was cut up.
pub fn Dance.next_piece(edit self) -> edit [Pad]? fails io.Error | Changed | Invalid {
  if @mistake is some(mistake) {
    fail Invalid { source: @reader.name, message: mistake.message() }
  }

  // Each piece is checked, so `spot` never lists a landing from a later version of the file.
  size = @source.checked(() => {
    skip_mark(edit @reader)
    min(@reader.fill(1), piece_size)
  })

  if size == 0 { return none }

  count = mat.decode_into(@reader.buffered()[..size], edit @buffer) catch mistake {
    @mistake = mat.NotAPad { ..mistake, steps_before: @steps_read + mistake.steps_before }
    mistake.steps_before
  }

  @reader.skip(size)
  @steps_read += count
  @buffer[..count]
}

// Reads the next steps into a list, until it has at least `count` or the dance ends.
pub fn Dance.read_ahead(edit self, count: Size) -> List<Pad> {
  var steps = List<Pad>()
  while steps.size < count and @next_piece() is some(piece) { steps.extend(piece) }
  steps
}

// Passes on the steps in a part of a file. Those before a mistake are passed on before it fails.
pub fn each_piece(file: io.File, from: Size, size: Size, use: fn([Pad])) {
  var text = List.filled(piece_size, u8(0)), steps = List.filled(piece_size, Pad(0))
  for done in 0..size by piece_size {
    edit piece = text.first_items(size - done)

    // A Reader reports a file that has become shorter in the same way.
    if file.read_at(from + done, edit piece) < piece.size { fail file.error(:busy) }
    count = mat.decode_into(piece, edit steps) catch mistake {
      use(steps[..mistake.steps_before])
      fail mistake
    }

    use(steps[..count])
  }
}

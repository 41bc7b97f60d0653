// Reads books and dances from files or standard input.
import io
import ./book { Move }
import ./mat { Pad }

const piece_bytes = 1 << 16

// The input could be read, but it has a mistake.
pub data Invalid { source: Text, message: Text }

pub fn read_book(path: Path) -> List<Move> {
  reader = io.reader(path)
  source = copy reader.name
  bytes = reader.read_all()
  text = bytes.utf8() else fail Invalid { source, message: "the book isn't UTF-8" }
  book.parse(text) catch line { fail Invalid { source, message: line.message() } }
}

// A stream of steps. Each piece is decoded into the same buffer, so a dance can be any length.
pub type Dance {
  reader: io.Reader,
  buffer: List<Pad>,
  pub readonly steps_read: Int = 0,
  mistake: mat.NotAPad? = none,
}

// Reads standard input if there's no path.
pub fn Dance.open(path: Path?) -> Dance {
  Dance { reader: io.reader_or_stdin(path), buffer: List.filled(piece_bytes, Pad(0)) }
}

// Returns the steps that have arrived, or none at the end. The steps before a mistake are returned
// before it's reported, so that what's seen of a bad dance doesn't depend on how it was cut up.
pub fn Dance.next_piece(edit self) -> edit [Pad]? fails io.Error | Invalid {
  if @mistake is some(mistake) {
    fail Invalid { source: @reader.name, message: mistake.message() }
  }

  size = min(@reader.fill(1), piece_bytes)
  if size == 0 { return none }

  count = mat.decode_into(@reader.buffered()[..size], edit @buffer) catch mistake {
    @mistake = mat.NotAPad { ..mistake, steps_before: @steps_read + mistake.steps_before }
    mistake.steps_before
  }

  @reader.skip(size)
  @steps_read += count
  @buffer[..count]
}

// Reads the next steps into a list, until it has at least `count` or the dance ends.
pub fn Dance.read_ahead(edit self, count: Size) -> List<Pad> {
  var steps = List<Pad>()
  while steps.size < count and @next_piece() is some(piece) { steps.extend(piece) }
  steps
}

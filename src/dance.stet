// Reads the steps of a dance or a rehearsal.
import io
import ./input { Invalid }
import ./mat { Pad }
import ./source { Changed, Source, Span }

// A piece fits in the cache beside the table. A power of two would put all of a walk's lanes in the
// same few sets of that cache.
pub const piece_size = 72 * 1024

// A stream of steps. Each piece is decoded into the same buffer, so a dance can be any length.
pub type Dance {
  source: Source,
  buffer: List<Pad>,
  pub readonly steps_read: Int = 0,
  mistake: mat.NotAPad? = none,
}

// Nothing is read yet, so a rehearsal can be read, or refused, before the dance arrives.
pub fn Dance.new(take from: Source) -> Dance {
  Dance { source: from, buffer: List.filled(piece_size, Pad(0)) }
}

pub fn Dance.name(self) -> Str { @source.name() }

// Returns the steps that have arrived, or none at the end. The steps before a mistake are returned
// before it's reported, so that what's seen of a bad dance doesn't depend on how it was cut up.
pub fn Dance.next_piece(edit self) -> edit [Pad]? fails io.Error | Changed | Invalid {
  if @mistake is some(mistake) {
    fail Invalid { source: @source.name(), message: mistake.message() }
  }

  // Each piece is checked, so `spot` never lists a landing from a later version of the file.
  count = try @source.read((edit reader) => {
    size = min(reader.fill(1), piece_size)
    if size == 0 { return none }

    decoded = mat.decode_into(reader.buffered()[..size], edit @buffer) catch mistake {
      @mistake = mat.NotAPad { ..mistake, steps_before: @steps_read + mistake.steps_before }
      mistake.steps_before
    }

    reader.skip(size)
    some(decoded)
  })

  @steps_read += count
  @buffer[..count]
}

// Reads the next steps into a list, until it has at least `count` or the dance ends.
pub fn Dance.read_ahead(edit self, count: Size) -> List<Pad> {
  var steps = List<Pad>()
  while steps.size < count and @next_piece() is some(piece) { steps.extend(piece) }
  steps
}

// What's left of a dance. A stream has to be read in order, but a regular file doesn't.
pub type Rest = stream(Dance) | file(read io.File, Span)

// Passes on the rest of the dance, which has to have been read by the time that `reading` ends.
pub fn Dance.read_rest<T: Owned, E>(take self, reading: fn(take Rest) -> T fails E) -> T {
  // Once a mistake has been read, it's all that's left, and `next_piece` reports it.
  if @mistake is none
      and @source.read_span((file, span) => reading(:file(file, span))) is some(outcome) {
    return outcome
  }

  reading(:stream(self))
}

// Passes on the steps in a span of a file. Those before a mistake are passed on before it fails.
pub fn each_piece(file: io.File, span: Span, use: fn([Pad])) {
  var text = List.filled(piece_size, u8(0)), steps = List.filled(piece_size, Pad(0))
  for done in 0..span.size by piece_size {
    edit piece = text.first_items(span.size - done)

    // A Reader reports a file that has become shorter in the same way.
    if file.read_at(span.at + done, edit piece) < piece.size { fail file.error(:busy) }
    count = mat.decode_into(piece, edit steps) catch mistake {
      use(steps[..mistake.steps_before])
      fail mistake
    }

    use(steps[..count])
  }
}

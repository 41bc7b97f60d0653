// Steps that are kept to be walked again, packed two to a byte. Base 6 would fit three, but it
// takes several times the work to unpack.
import ./dance { Dance, piece_size }
import ./mat { Pad }

const half = piece_size / 2

// A byte holds one step from each half of its piece, which suits vectors. The last steps stay loose
// until they fill a piece.
pub type Recording { pieces: List<List<u8>> = [], loose: List<Pad> = [] }

// Records a dance's next steps, until there are at least `count` or it ends.
pub fn Recording.read(edit dance: Dance, count: Size) -> Recording {
  var recording = Recording {}
  while recording.size() < count and dance.next_piece() is some(piece) { recording.extend(piece) }
  recording
}

pub fn Recording.size(self) -> Size { @pieces.size * piece_size + @loose.size }

fn Recording.extend(edit self, steps: [Pad]) {
  var left = steps
  while not left.is_empty() {
    taken = left.first_items(piece_size - @loose.size)
    @loose.extend(taken)
    left = left[taken.size..]
    if @loose.size == piece_size {
      @pieces.push(pack(@loose))
      @loose.clear()
    }
  }
}

// The steps of a recording from one position up to another.
pub type Clip { recording: read Recording, from: Size, pub readonly size: Size }

pub fn Recording.clip(self, from: Size, to: Size) -> Clip {
  require from <= to <= @size()

  Clip { recording: self, from, size: to - from }
}

// Passes on the steps, a piece at a time.
pub fn Clip.replay(self, use: fn([Pad])) {
  var buffer = List<Pad>()
  for number in @from / piece_size..(@from + @size).ceil_div(piece_size) {
    first = @from - number * piece_size
    (start, end) = (max(first, 0), min(first + @size, piece_size))
    if @recording.pieces.get(number) is some(bytes) {
      buffer.grow_to(piece_size, 0)
      unpack(bytes, edit buffer)
      use(buffer[start..end])
    } else {
      use(@recording.loose[start..end])
    }
  }
}

simd fn pack(steps: [Pad]) -> List<u8> {
  require steps.size == piece_size

  var bytes = List.filled(half, u8(0))
  for at in 0..half { bytes[at] = steps[at] | (steps[half + at] << 4) }
  bytes
}

simd fn unpack(bytes: [u8], edit steps: [Pad]) {
  require bytes.size == half, steps.size == piece_size

  for at in 0..half { steps[at] = Pad(bytes[at] & 0xf) }
  for at in 0..half { steps[half + at] = Pad(bytes[at] >> 4) }
}

// The dance mat. It has six pads in two rows, which are named after the keys of a keyboard:
//
//     q w e
//     a s d

pub const pad_count = 6
const letters = "qweasd"
const columns = 3

pub type Pad = u8 where it < pad_count

pub fn letter(pad: Pad) -> u8 { letters[pad] }

pub fn spell(steps: [Pad]) -> Text { steps.map(pad => letter(pad)).utf8_lossy() }

// Returns how far a foot travels between two pads, in rows plus columns.
pub fn distance(from: Pad, to: Pad) -> Int {
  claim 0 <= result <= 3
  claim (result == 0) == (from == to)

  (a, b) = (Int(from), Int(to))
  (a / columns - b / columns).abs() + (a % columns - b % columns).abs()
}

// A byte that is neither a pad's letter nor white space, and the number of steps that precede it.
pub data NotAPad { byte: u8, steps_before: Int }

pub fn NotAPad.message(self) -> Text {
  shown = if @byte is '!'..='~' { "'{Char(@byte)}'" } else { "byte 0x{Int(@byte).hex(2)}" }
  "step {@steps_before + 1} is {shown}, but the pads are q, w, e, a, s and d"
}

// What a byte of input means. A byte that isn't a step has pad 0.
data Meaning { pad: Pad = 0, is_step: Bool = false, is_mistake: Bool = false }

const meanings: List<Meaning> = List.filled_by(256, byte => meaning_of(u8(byte)))

fn meaning_of(byte: u8) -> Meaning {
  if letters.find(byte) is some(pad) { return Meaning { pad: Pad(pad), is_step: true } }
  Meaning { is_mistake: not byte.is_space() }
}

// Writes the steps that the text spells to the front of `steps`, and returns how many there are.
pub fn decode_into(text: [u8], edit steps: [Pad]) -> Size {
  require steps.size >= text.size
  claim never allocates

  var count: Size = 0
  for byte in text {
    meaning = meanings[byte]
    if meaning.is_mistake { fail NotAPad { byte, steps_before: count } }

    // White space is stored too, and then overwritten, so that it needs no branch.
    steps[count] = meaning.pad
    count += Int(meaning.is_step)
  }

  count
}

pub fn decode(text: [u8]) -> List<Pad> {
  var steps = List.filled(text.size, Pad(0))
  count = decode_into(text, edit steps)
  steps.truncate(count)
  steps
}

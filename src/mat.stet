// The dance mat. It has six pads in two rows, which are named after the keys of a keyboard:
//
//     q w e
//     a s d
import masks

pub const pad_count = 6
const letters = "qweasd"
const columns = 3

pub type Pad = u8 where it < pad_count

pub fn letter(pad: Pad) -> u8 { letters[pad] }

pub fn spell(steps: [Pad]) -> Text { steps.map(pad => letter(pad)).utf8_lossy() }

// Returns how far a foot travels between two pads, in rows plus columns.
pub fn distance(from: Pad, to: Pad) -> Int {
  claim 0 <= result <= 3
  claim (result == 0) == (from == to)

  (a, b) = (Int(from), Int(to))
  (a / columns - b / columns).abs() + (a % columns - b % columns).abs()
}

// A byte that is neither a pad's letter nor white space, and the number of steps that precede it.
pub data NotAPad { byte: u8, steps_before: Int }

pub fn NotAPad.message(self) -> Text {
  shown = if @byte is '!'..='~' { "'{Char(@byte)}'" } else { "byte 0x{Int(@byte).hex(2)}" }
  "step {@steps_before + 1} is {shown}, but the pads are q, w, e, a, s and d"
}

// The letters differ in their low five bits, so those pick the only pad that a byte could be.
// Tables this small are read by vector shuffles.
const likely_pads: [Pad; 32] = likely_pad_table()
const likely_letters: [u8; 32] = likely_letter_table()

fn likely_pad_table() -> [Pad; 32] {
  var pads = [Pad(0); 32]
  for pad, byte in letters.bytes { pads[byte & 31] = Pad(pad) }
  pads
}

fn likely_letter_table() -> [u8; 32] {
  var bytes = [letters[0]; 32]
  for byte in letters.bytes { bytes[byte & 31] = byte }
  bytes
}

inline fn is_step(byte: u8) -> Bool { likely_letters[byte & 31] == byte }

const block_size = 64
const many_gaps = 16

// Bytes that aren't steps are stored too, for the caller to overwrite.
inline fn decode_block(text: [u8], edit steps: [Pad]) {
  require text.size == block_size, steps.size == block_size

  for at in 0..block_size { steps[at] = likely_pads[text[at] & 31] }
}

// Writes the steps that the text spells to the front of `steps`, and returns how many there are.
pub simd fn decode_into(text: [u8], edit steps: [Pad]) -> Size {
  require steps.size >= text.size
  claim never allocates

  // Each gap in a block is closed by decoding a block's worth again, from just after it.
  var at: Size = 0, gaps: Size = 0
  while at + 2 * block_size <= text.size {
    block = text[at..at + block_size]
    decode_block(block, edit steps[at - gaps..at - gaps + block_size])
    var others = masks.bitmask_x64(k => not is_step(block[k]))
    if others.count_ones() > many_gaps and others == masks.bitmask_x64(k => block[k].is_space()) {
      // Here it's quicker to go by the steps than by the gaps.
      var left = ~others, count = at - gaps
      while left != 0 {
        steps[count] = likely_pads[block[masks.first_set_bit(left)] & 31]
        count += 1
        left = masks.clear_first_set_bit(left)
      }

      (gaps, others) = (gaps + others.count_ones(), 0)
    }

    while others != 0 {
      gap = at + masks.first_set_bit(others)
      count = gap - gaps
      if not text[gap].is_space() { fail NotAPad { byte: text[gap], steps_before: count } }
      decode_block(text[gap + 1..gap + 1 + block_size], edit steps[count..count + block_size])
      gaps += 1
      others = masks.clear_first_set_bit(others)
    }

    at += block_size
  }

  var count: Size = at - gaps
  for byte in text[at..] {
    if is_step(byte) {
      steps[count] = likely_pads[byte & 31]
      count += 1
    } else if not byte.is_space() {
      fail NotAPad { byte, steps_before: count }
    }
  }

  count
}

pub fn decode(text: [u8]) -> List<Pad> {
  var steps = List.filled(text.size, Pad(0))
  count = decode_into(text, edit steps)
  steps.truncate(count)
  steps
}

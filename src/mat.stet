// The dance mat. It has six pads in two rows, which are named after the keys of a keyboard:
//
//     q w e
//     a s d
part proofs/mat

import masks

pub const pad_count = 6
const letters = "qweasd"
const columns = 3

pub type Pad = u8 where it < pad_count

pub fn letter(pad: Pad) -> u8 { letters[pad] }

pub fn spell(steps: [Pad]) -> Text { steps.map(pad => letter(pad)).utf8_lossy() }

// Returns how far a foot travels between two pads, in rows plus columns.
pub fn distance(from: Pad, to: Pad) -> Int {
  claim 0 <= result <= 3
  claim (result == 0) == (from == to)

  (a, b) = (Int(from), Int(to))
  (a / columns - b / columns).abs() + (a % columns - b % columns).abs()
}

// A byte that is neither a pad's letter nor white space, and the number of steps that precede it.
pub data NotAPad { byte: u8, steps_before: Int }

pub fn NotAPad.message(self) -> Text {
  shown = if @byte is '!'..='~' { "'{Char(@byte)}'" } else { "byte 0x{Int(@byte).hex(2)}" }
  "step {@steps_before + 1} is {shown}, but the pads are q, w, e, a, s and d"
}

// The letters differ in their low five bits, so those pick the only pad that a byte could be.
// Tables this small are read by vector shuffles.
const likely_pads: [Pad; 32] = likely_pad_table()
const likely_letters: [u8; 32] = likely_letter_table()

fn likely_pad_table() -> [Pad; 32] {
  var pads = [Pad(0); 32]
  for pad, byte in letters.bytes { pads[byte & 31] = Pad(pad) }
  pads
}

fn likely_letter_table() -> [u8; 32] {
  var bytes = [letters[0]; 32]
  for byte in letters.bytes { bytes[byte & 31] = byte }
  bytes
}

inline fn is_step(byte: u8) -> Bool { likely_letters[byte & 31] == byte }

// The pad that a byte is the letter of, if any.
pub spec fn pad_for(byte: u8) -> Pad? {
  opaque

  match byte {
    'q' => 0
    'w' => 1
    'e' => 2
    'a' => 3
    's' => 4
    'd' => 5
    else => none
  }
}

// The steps that a text spells, read a byte at a time.
pub spec fn spelled(text: [u8]) -> [Pad] {
  byte = text.last() else return []
  earlier = spelled(text[..text.size - 1])
  if pad_for(byte) is some(pad) { earlier + [pad] } else { earlier }
}

pub spec fn is_mistake(byte: u8) -> Bool { pad_for(byte) is none and not byte.is_space() }

// Whether the first `count` steps are those that the first `end` bytes spell, with no mistake.
pub spec fn is_decoded(text: [u8], end: Int, steps: [Pad], count: Int) -> Bool {
  opaque

  0 <= end <= text.size
    and 0 <= count <= steps.size
    and steps[..count] == spelled(text[..end])
    and every at in 0..end { not is_mistake(text[at]) }
}

// A text spells the same steps wherever it's cut.
pub proof fn pieces_spell_the_same(first: [u8], second: [u8]) {
  claim spelled(first + second) == spelled(first) + spelled(second)
}

const block_size = 64
const many_gaps = 16

// Bytes that aren't steps are stored too, for the caller to overwrite.
inline fn decode_block(text: [u8], edit steps: [Pad]) {
  require text.size == block_size, steps.size == block_size
  claim every at in 0..block_size { steps[at] == likely_pad(text[at]) }

  for at in 0..block_size { steps[at] = likely_pads[text[at] & 31] }
}

// Writes the steps that the text spells to the front of `steps`, and returns how many there are.
pub simd fn decode_into(text: [u8], edit steps: [Pad]) -> Size {
  require steps.size >= text.size
  claim never allocates
  claim if succeeds { is_decoded(text, text.size, steps, result) }

  // It only fails at a mistake, and has then written the steps before that.
  claim if fails NotAPad(mistake) {
    any at in 0..text.size {
      is_mistake(text[at])
        and mistake.byte == text[at]
        and is_decoded(text, at, steps, mistake.steps_before)
    }
  }

  // Each gap in a block is closed by decoding a block's worth again, from just after it.
  var at: Size = 0, gaps: Size = 0
  while at + 2 * block_size <= text.size {
    invariant has_steps(text, at, steps, at - gaps)

    block = text[at..at + block_size]
    decode_block(block, edit steps[at - gaps..at - gaps + block_size])
    var others = masks.bitmask_x64(k => not is_step(block[k]))
    prove every k in 0..block_size { has_bit(others, k) == (pad_for(text[at + k]) is none) }

    spec var done = at
    if others.count_ones() > many_gaps and others == masks.bitmask_x64(k => block[k].is_space()) {
      // Here it's quicker to go by the steps than by the gaps.
      decode_sparse_block(block, others, edit steps, at - gaps, proof_only(text), proof_only(at))
      (gaps, others) = (gaps + others.count_ones(), 0)
      spec done = at + block_size
    }

    while others != 0 {
      invariant at <= done <= at + block_size and has_steps(text, done, steps, done - gaps)
      invariant every k in 0..block_size {
        has_bit(others, k) == (at + k >= done and pad_for(text[at + k]) is none)
      }

      gap = at + masks.first_set_bit(others)
      count = gap - gaps

      proof passes_steps(text, done, gap, steps, gaps)
      proof has_spelled_steps(text, gap, steps, count)
      if not text[gap].is_space() { fail NotAPad { byte: text[gap], steps_before: count } }
      decode_block(text[gap + 1..gap + 1 + block_size], edit steps[count..count + block_size])
      proof passes_byte(text, gap, steps, count)
      spec done = gap + 1
      gaps += 1
      others = masks.clear_first_set_bit(others)
    }

    proof passes_steps(text, done, at + block_size, steps, gaps)
    at += block_size
  }

  var count: Size = at - gaps
  for k, byte in text[at..] {
    invariant has_steps(text, at + k, steps, count)

    if is_step(byte) {
      steps[count] = likely_pads[byte & 31]
      count += 1
    } else if not byte.is_space() {
      fail NotAPad { byte, steps_before: count }
    }
  }

  count
}

// Writes a block's steps from `first` on, given a bit for each of its other bytes.
inline fn decode_sparse_block(
  block: [u8],
  spaces: u64,
  edit steps: [Pad],
  first: Size,
  text: ProofOnly<List<u8>>,
  at: ProofOnly<Size>,
) {
  proved require at + block_size <= text.size and block == text[at..at + block_size]
  proved require has_steps(text, at, steps, first) and are_spaces(text, at, spaces)
  claim has_steps(text, at + block_size, steps, first + block_size - spaces.count_ones())

  var left = ~spaces, count = first
  spec var done = 0
  while left != 0 {
    // The steps of the block's first `done` bytes have been written.
    invariant 0 <= done <= block_size and has_steps(text, at + done, steps, count)
    invariant count == first + done - count_ones(spaces, done)
    invariant every bit in 0..block_size {
      has_bit(left, bit) == (bit >= done and not has_bit(spaces, bit))
    }

    k = masks.first_set_bit(left)
    steps[count] = likely_pads[block[k] & 31]
    proof passes_spaces(text, at, spaces, done, k, steps, count)
    proof passes_byte(text, at + k, steps, count)
    spec done = k + 1
    count += 1
    left = masks.clear_first_set_bit(left)
  }

  proof passes_spaces(text, at, spaces, done, block_size, steps, count)
}

pub fn decode(text: [u8]) -> List<Pad> {
  var steps = List.filled(text.size, Pad(0))
  count = decode_into(text, edit steps)
  steps.truncate(count)
  steps
}

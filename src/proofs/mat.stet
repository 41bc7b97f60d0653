// Why decoding by blocks gives the steps that single bytes would.
part of mat

spec fn likely_pad(byte: u8) -> Pad {
  opaque

  likely_pads[byte & 31]
}

spec fn steps_in(text: [u8], end: Int) -> [Pad] {
  opaque

  if 0 <= end <= text.size { spelled(text[..end]) } else { [] }
}

// This is `is_decoded`, a step at a time.
spec fn has_steps(text: [u8], end: Int, steps: [Pad], count: Int) -> Bool {
  0 <= count <= end <= text.size <= steps.size
    and count == steps_in(text, end).size
    and (every at in 0..count { steps[at] == steps_in(text, end)[at] })
    and has_no_mistake(text, end)
}

spec fn has_no_mistake(text: [u8], end: Int) -> Bool {
  opaque

  end <= text.size and every at in 0..end { not is_mistake(text[at]) }
}

proof fn has_spelled_steps(text: [u8], end: Int, steps: [Pad], count: Int) {
  require has_steps(text, end, steps, count)
  claim is_decoded(text, end, steps, count)
}

proof fn passes_byte(text: [u8], at: Int, steps: [Pad], count: Int) {
  require has_steps(text, at, steps, count), at < text.size
  require if pad_for(text[at]) is none {
    text[at].is_space()
  } else {
    steps[count] == likely_pad(text[at])
  }

  claim has_steps(text, at + 1, steps, count + Int(pad_for(text[at]) is not none))
}

proof fn passes_steps(text: [u8], from: Int, to: Int, steps: [Pad], gaps: Int) {
  require has_steps(text, from, steps, from - gaps), from <= to <= text.size
  require every at in from..to {
    pad_for(text[at]) is not none and steps[at - gaps] == likely_pad(text[at])
  }

  decreases to - from
  claim has_steps(text, to, steps, to - gaps)

  if from < to { passes_steps(text, from, to - 1, steps, gaps) }
}

// Whether a block has no mistake, and `spaces` has a bit for each byte of it that isn't a step.
spec fn are_spaces(text: [u8], at: Int, spaces: u64) -> Bool {
  0 <= at <= text.size - block_size and every k in 0..block_size {
    has_bit(spaces, k) == (pad_for(text[at + k]) is none) and not is_mistake(text[at + k])
  }
}

proof fn passes_spaces(
  text: [u8],
  at: Int,
  spaces: u64,
  from: Int,
  to: Int,
  steps: [Pad],
  count: Int,
) {
  require are_spaces(text, at, spaces),
    0 <= from <= to <= block_size,
    has_steps(text, at + from, steps, count)
  require every k in from..to { has_bit(spaces, k) }
  decreases to - from
  claim has_steps(text, at + to, steps, count)
  claim count_ones(spaces, to) == count_ones(spaces, from) + to - from

  if from < to { passes_spaces(text, at, spaces, from, to - 1, steps, count) }
}

import random

test "letters are steps, and white space is skipped" {
  expect decode(" qwe\tasd\r\nq\n") == [0, 1, 2, 3, 4, 5, 0]
  expect decode("").is_empty()
}

test "spelled steps read back the same" (steps: List<Pad>) { expect decode(spell(steps)) == steps }

test "every other byte is refused" {
  byte = u8(each(0..256))
  if "qweasd".bytes.has(byte) or byte.is_space() { return }
  expect decode(['q', ' ', 'd', byte]) fails NotAPad { steps_before: 2, .. }
}

// Returns the steps before the first mistake, and that mistake.
fn plain_decode(text: [u8]) -> (List<Pad>, NotAPad?) {
  var steps = List<Pad>()
  for byte in text {
    if byte.is_space() { continue }
    pad = "qweasd".find(byte) else return (steps, NotAPad { byte, steps_before: steps.size })
    steps.push(Pad(pad))
  }

  (steps, none)
}

fn expect_plain_steps(text: [u8]) {
  var steps = List.filled(text.size, Pad(0)), mistake: NotAPad? = none
  count = decode_into(text, edit steps) catch found {
    mistake = found
    found.steps_before
  }

  expect (steps[..count].list(), mistake) == plain_decode(text)
}

test "every byte is read the same in a block as by itself" {
  var text = copy "qweasd\n".repeat(40).bytes
  text[each(0, 63, 64, 100, 191, 192, 279)] = u8(each(0..256))
  expect_plain_steps(text)
}

test "blocks are read the same as single bytes, however much white space they have" (seed: Int) {
  var rng = random.new(seed)
  space_chance = rng.float().powi(3)
  var text = List.filled_by(rng.below(600), _ => {
    if rng.chance(space_chance) { " \t\r\n"[rng.below(4)] } else { letters[rng.below(pad_count)] }
  })

  if rng.chance(0.3) { text.insert(rng.between(0, text.size), u8(rng.below(256))) }
  expect_plain_steps(text)
}

test "a mistake's message is safe to print" {
  expect NotAPad { byte: 'x', steps_before: 0 }.message().starts_with("step 1 is 'x', but")
  expect NotAPad { byte: 27, steps_before: 4 }.message().starts_with("step 5 is byte 0x1b, but")
}

test distance {
  0, 0 => 0
  0, 1 => 1
  0, 3 => 1
  2, 3 => 3
  5, 0 => 3
  4, 2 => 2
}

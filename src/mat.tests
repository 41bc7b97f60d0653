test "letters are steps, and white space is skipped" {
  expect decode(" qwe\tasd\r\nq\n") == [0, 1, 2, 3, 4, 5, 0]
  expect decode("").is_empty()
}

test "spelled steps read back the same" (steps: List<Pad>) { expect decode(spell(steps)) == steps }

test "every other byte is refused" {
  byte = u8(each(0..256))
  if "qweasd".bytes.has(byte) or byte.is_space() { return }
  expect decode(['q', ' ', 'd', byte]) fails NotAPad { steps_before: 2, .. }
}

test "a mistake's message is safe to print" {
  expect NotAPad { byte: 'x', steps_before: 0 }.message().starts_with("step 1 is 'x', but")
  expect NotAPad { byte: 27, steps_before: 4 }.message().starts_with("step 5 is byte 0x1b, but")
}

test distance {
  0, 0 => 0
  0, 1 => 1
  0, 3 => 1
  2, 3 => 3
  5, 0 => 3
  4, 2 => 2
}

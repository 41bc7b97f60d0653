test "a book has a move on each line" {
  expect parse("\u{feff}# Basics\r\n\r\n Box Step : qe da\r\nAct 2: Finale:s")
    == [Move { name: "Box Step", steps: [0, 2, 5, 3] }, Move { name: "Act 2: Finale", steps: [4] }]
  expect parse("").is_empty()
}

test "a bad line is refused with its number" {
  expect parse("A: q\n\nB q") fails BadLine { line_number: 3, problem: :no_colon }
  expect parse(" : q") fails BadLine { line_number: 1, problem: :no_name }
  expect parse("A: ") fails BadLine { line_number: 1, problem: :no_steps }
  expect parse("A: qx") fails BadLine { line_number: 1, problem: :bad_step(_) }
}

test "a name can't hold a control code" { expect parse("A\u{1b}[2J: q")[0].name == "A\u{fffd}[2J" }

test "a move's line reads back the same" (steps: Steps) {
  move = Move { name: "Moon Walk", steps }
  expect parse(move.line()) == [move]
}

test "a move is worth its steps and the distance between them" {
  expect worth(mat.decode("q")) == 1
  expect worth(mat.decode("qqq")) == 3
  expect worth(mat.decode("qeda")) == 4 + 2 + 1 + 2
  expect worth(mat.decode("qdq")) == 3 + 3 + 3
}

test "the scorecard ranks moves by points, and ties in the book's order" {
  moves = book.parse("Tap: qq\nMissed: d\nLeap: qd\nStomp: s")
  expect Scorecard.new(moves, [3, 0, 1000, 6], 5000).text(10) == """
    Steps danced       5,000
    Moves landed       1,009
    Different moves   3 of 4
    Points for moves   5,012
    Variety bonus         30
    SCORE              5,042

    Move   Steps  Worth  Landed  Points
    Leap   qd         5   1,000   5,000
    Tap    qq         2       3       6
    Stomp  s          1       6       6

    """
}

test "moves that aren't listed still count" {
  moves = book.parse("Tap: qq\nLeap: qd")
  card = Scorecard.new(moves, [1, 1], 3)
  expect card.text(1).contains("Leap") and not card.text(1).contains("Tap")
  expect card.text(1).starts_with(card.text(0)) and card.text(0).ends_with(" 27\n")
}

test "a limit on repeats that no move passes changes nothing" {
  moves = book.parse("Tap: qq\nLeap: qd")
  expect Scorecard.new(moves, [7, 2], 12, each(7, 8, Int.max_value())).text(10)
    == Scorecard.new(moves, [7, 2], 12).text(10)
}

test "moves that a limit on repeats makes level are listed in the book's order" {
  card = Scorecard.new(book.parse("Rare: ww\nCommon: qq"), [3, 50], 60, 3).text(1)
  expect card.ends_with("\nRare  ww         2       3       6\n")
}

test "a score can be larger than an Int" {
  most = Int.max_value()
  expect Scorecard.new(book.parse("A: qq\nB: q"), [most, most], most)
    .text(0)
    .ends_with(" 27,670,116,110,564,327,441\n")
}

test "one very long move doesn't widen the other moves' lines" {
  marathon = "q".repeat(1000)
  moves = book.parse("Marathon: {marathon}\nTap: qq")
  card = Scorecard.new(moves, [1, 999], 1000)
  expect card.text(10) == card.text(0) + """

    Move      Steps  Worth  Landed  Points
    Tap       qq         2     999   1,998
    Marathon  {marathon}  1,000       1   1,000

    """
}

// The sizes of each move's name and steps.
test "a move's line is whole, and its size doesn't depend on the longest" (sizes: List<(u8, u8)>) {
  moves = sizes.map(((name, steps)) => Move {
    name: "n".repeat(1 + Int(name)),
    steps: List.filled(1 + Int(steps), Pad(0)),
  })

  card = Scorecard.new(moves, moves.map(_ => 1), 1).text(moves.size)
  lines = card.lines()
  for rank, move in moves.sorted_by(move => -move.steps.size) {
    line = lines[lines.size - moves.size + rank]
    (steps, points) = (mat.spell(move.steps), "{move.steps.size}")
    expect line.words().list().join(" ") == "{move.name} {steps} {points} 1 {points}"
    expect line.size <= move.name.size + steps.size + 160
  }
}

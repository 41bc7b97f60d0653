import ./book
import ./fixtures
import ./mat
import ./plain

fn expect_plain_lines(moves: [Move], steps: [Pad], steps_before: Int, enough: Size) {
  (table, lister) = fixtures.table_and_lister(moves)
  var landings = lister.find(table, table.start, steps, steps_before), text = List<u8>()
  while not landings.are_listed() { text.append(lister.list(edit landings, enough)) }
  expect text.utf8_lossy() == plain.listing(moves, steps, steps_before)
}

test "the lines are the plain ones, in whatever amounts they're asked for" (
  seed: Int,
  steps_before: u32,
  enough: u8,
) {
  sample = plain.sample(seed)
  expect_plain_lines(sample.moves, sample.steps, steps_before, 1 + Int(enough))
}

test "numbers are right where they gain a digit, and where their first digits change" {
  moves = book.parse("Long: qqqqqqq\nShort: q")
  edge = Int(10).pow(each(2..=18)) * each(1, 2)
  expect_plain_lines(moves, mat.decode("q".repeat(30)), edge - 15, 10_000)
}

test "a name can be any length" {
  name = "é".repeat(each(14, 15, 16, 31, 5000)) + each("", "x")
  expect_plain_lines(book.parse("{name}: q\nB: wq"), mat.decode("qwqq"), 123_456, 100)
}

test "a piece that lands many moves is listed a little at a time" {
  moves = book.parse("ABCDEFGHIJ".chars.map(name => "{name}: q\n").join(""))
  (table, lister) = fixtures.table_and_lister(moves)
  var landings = lister.find(table, table.start, mat.decode("q".repeat(500)), 0)
  text = lister.list(edit landings, 100)
  expect text.size == 120 and not landings.are_listed()
}

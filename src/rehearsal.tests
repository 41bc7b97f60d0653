import ./book
import ./fixtures
import ./mat
import ./plain

test "a rehearsal in any pieces counts each step for the row that it leads to" (
  seed: Int,
  size: u8,
) {
  sample = plain.sample(seed)
  table = fixtures.table_for(sample.moves)
  var rehearsal = Rehearsal.new(table)
  for piece in sample.steps.chunks(1 + Int(size)) { rehearsal.feed(piece) }

  var visits = List.filled(table.row_count(), u32(0)), row = table.start
  for pad in sample.steps {
    row = table.next(row, pad)
    visits[row] += 1
  }

  expect rehearsal.visits == visits
}

test "a rehearsal can have more steps than a count can hold" {
  table = fixtures.table_for(book.parse("A: q"))
  var rehearsal = Rehearsal.new(table)
  busy = table.next(table.start, 0)
  rehearsal.visits[busy] = u32.max_value() - 1
  rehearsal.most = u32.max_value() - 1
  rehearsal.feed(mat.decode("qqq"))
  expect rehearsal.visits[busy] == (1 << 31) + 2 and rehearsal.most == (1 << 31) + 2
}

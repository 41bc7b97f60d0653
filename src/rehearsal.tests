import ./automaton { Automaton }
import ./book
import ./mat

test "a rehearsal can have more steps than a count can hold" {
  table = Table.new(Automaton.new(book.parse("A: q")))
  var rehearsal = Rehearsal.new(table)
  busy = table.next(table.start, 0)
  rehearsal.visits[busy] = u32.max_value() - 1
  rehearsal.most = u32.max_value() - 1
  rehearsal.feed(mat.decode("qqq"))
  expect rehearsal.visits[busy] == (1 << 31) + 2 and rehearsal.most == (1 << 31) + 2
}

import ./book
import ./fixtures
import ./plain
import ./walk

fn rehearsed(table: Table, steps: [Pad]) -> Table {
  var visits = List.filled(table.states.size, u32(0))
  _ = walk.count_visits(table, table.start, steps, edit visits)
  table.renumbered(visits)
}

test "renumbering puts the busiest rows next to the divide, and leaves ties in order" {
  // The states that a step on q leads to are 1, 2, 3, 5, 7 and 9. The last four land a move.
  built = fixtures.table_for(book.parse("A: qqq\nB: wq\nC: eq\nD: aq"))
  on_q = [0, 6, 12, 18, 24, 30, 36]
  expect built.landing_rows() == 24
  expect on_q.map(row => built.states[row]) == [9, 7, 5, 3, 0, 1, 2]
  table = rehearsed(built, mat.decode("qq aq aq eq"))
  expect on_q.map(row => table.states[row]) == [5, 3, 7, 9, 1, 2, 0]
  expect table.start == 36
}

test "a rehearsal of anything changes no state and no landing" (
  seed: Int,
  rehearsal: List<Pad>,
  is_wide: Bool,
) {
  sample = plain.sample(seed)
  machine = Automaton.new(sample.moves)
  table = rehearsed(Table.new(machine, if is_wide { 0 } else { narrow_blocks }), rehearsal)
  for row, state in table.states {
    for pad in 0..pad_count {
      expect table.states[table.next(row, Pad(pad))] == machine.next[state][pad]
    }
  }

  var row = table.start, state = automaton.start, visits = List.filled(table.landing_rows(), 0)
  for pad in sample.steps {
    row = table.next(row, pad)
    state = machine.next[state][pad]
    expect table.states[row] == state
    expect (row < visits.size) == machine.chains.lands(state)
    if row < visits.size { visits[row] += 1 }
  }

  expect table.chains(machine.chains).count_landings(visits)
    == plain.counts(sample.moves, sample.steps)
}

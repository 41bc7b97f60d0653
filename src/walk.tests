import random
import ./automaton { Automaton }
import ./book
import ./fixtures
import ./plain

test "pieces, and renumbering between them, change nothing" (seed: Int) {
  sample = plain.sample(seed)
  machine = Automaton.new(sample.moves)
  built = Table.new(machine)
  var whole = List.filled(built.states.size, u32(0))
  end = count_visits(built, built.start, sample.steps, edit whole)

  var rng = random.stream(seed, 1), at = 0, table = copy built, row = table.start
  var by_state = List.filled(machine.next.size, 0)
  while at < sample.steps.size {
    piece = sample.steps[at..].first_items(rng.below(if rng.chance(0.5) { 4 } else { 400 }))
    var visits = List.filled(table.states.size, u32(0))
    row = count_visits(table, row, piece, edit visits)
    at += piece.size
    for number, count in visits { by_state[table.states[number]] += count }
    if rng.chance(0.3) {
      state = table.states[row]
      table = table.renumbered(visits)
      row = table.states.find(state) else panic("renumbering lost a state")
    }
  }

  for number, count in whole { by_state[built.states[number]] -= count }
  expect by_state.all(count => count == 0) and table.states[row] == built.states[end]
  expect built.chains(machine.chains)
      .count_landings(whole[..built.landing_rows()].map(count => Int(count)))
    == plain.counts(sample.moves, sample.steps)
}

fn expect_lanes_match_steps(table: Table, steps: [Pad]) {
  blank_rows = List.filled(table.states.size, u32(0))
  blank_lines = List.filled(table.line_count(), u32(0))
  var row = table.start, visits = copy blank_rows, lines = copy blank_lines
  for pad in steps {
    lines[(row * pad_count + pad) / if table.cells is :narrow(_) { 32 } else { 16 }] += 1
    row = table.next(row, pad)
    visits[row] += 1
  }

  for counted in [table.landing_rows(), table.states.size] {
    var found = copy blank_rows[..counted]
    expect count_visits(table, table.start, steps, edit found) == row and found == visits[..counted]
  }

  var found = copy blank_lines
  expect count_lines(table, table.start, steps, edit found) == row and found == lines
}

test "walking in lanes counts what single steps do" (seed: Int, is_wide: Bool) {
  sample = plain.sample(seed)
  table = Table.new(Automaton.new(sample.moves), if is_wide { 0 } else { 1000 })
  expect_lanes_match_steps(table, sample.steps)
}

test "the longest move is landed across the edges of lanes of every size" {
  // The sizes run from too few for lanes to lanes of twice the move's length.
  table = fixtures.table_for(book.parse(each("A: qqqqq", "A: qweas\nB: sq", "A: q", "")))
  steps = mat.decode(each("qqqqq", "qweas").repeat(135))
  for size in 0..=steps.size { expect_lanes_match_steps(table, steps[..size]) }
}

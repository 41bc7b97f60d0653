import random
import ./book
import ./plain

test "renumbering puts the busiest rows first, and leaves ties in order" {
  var rows = Table.new(Automaton.new(book.parse("A: qwe\nB: sd")))
  rows.feed(mat.decode("sdsdsdsa"))
  rows.renumber()
  expect rows.states == [4, 5, 0, 1, 2, 3]
  expect rows.rows.map(row => row.departures) == [4, 3, 1, 0, 0, 0]
}

test "a rehearsal of anything changes no state and no landing" (seed: Int, rehearsal: List<Pad>) {
  sample = plain.sample(seed)
  machine = Automaton.new(sample.moves)
  var rehearsed = Table.new(machine), state = automaton.start
  rehearsed.feed(rehearsal)
  rehearsed.end_rehearsal()
  for pad in sample.steps {
    rehearsed.step(pad)
    state = machine.next[state][pad]
    expect rehearsed.state() == state
  }

  expect machine.count_landings(rehearsed.visits()) == plain.counts(sample.moves, sample.steps)
}

test "pieces, and renumbering between them, change nothing" (seed: Int) {
  sample = plain.sample(seed)
  machine = Automaton.new(sample.moves)
  var whole = Table.new(machine), pieces = Table.new(machine)
  whole.feed(sample.steps)

  var rng = random.stream(seed, 1), at = 0
  while at < sample.steps.size {
    piece = sample.steps[at..].first_items(rng.below(if rng.chance(0.5) { 4 } else { 400 }))
    pieces.feed(piece)
    at += piece.size
    if rng.chance(0.3) { pieces.renumber() }
  }

  expect pieces.visits() == whole.visits() and pieces.state() == whole.state()
  expect machine.count_landings(pieces.visits()) == plain.counts(sample.moves, sample.steps)
}

fn expect_lanes_match_steps(moves: [book.Move], steps: [Pad]) {
  var fed = Table.new(Automaton.new(moves)), stepped = Table.new(Automaton.new(moves))
  fed.feed(steps)
  for pad in steps { stepped.step(pad) }
  expect fed == stepped
}

test "walking in lanes leaves the table as single steps do" (seed: Int) {
  sample = plain.sample(seed)
  expect_lanes_match_steps(sample.moves, sample.steps)
}

test "the longest move is landed across the edges of lanes of every size" {
  // The sizes run from too few for lanes to lanes of twice the move's length.
  moves = book.parse(each("A: qqqqq", "A: qweas\nB: sq", "A: q", ""))
  steps = mat.decode(each("qqqqq", "qweas").repeat(35))
  for size in 0..=steps.size { expect_lanes_match_steps(moves, steps[..size]) }
}

test "busy lines are counted from the busiest" {
  var walk = Table.new(Automaton.new(book.parse("A: qwe\nB: sd")))
  expect walk.busy_lines(90) == 0
  walk.feed(mat.decode("qsdsdsdsda"))  // The three lines have 2, 0 and 8 of the steps.
  expect [80, 81, 100].map(percent => walk.busy_lines(percent)) == [1, 2, 2]
}

import random
import ./book
import ./fixtures
import ./mat
import ./plain

fn stretch_of(table: Table, steps: [Pad]) -> Stretch {
  var stretch = Stretch.new(table)
  stretch.feed(table, steps[..steps.size / 3])
  stretch.feed(table, steps[steps.size / 3..])
  stretch
}

test "stretches of any size, added in any order, count what trying every move does" (seed: Int) {
  sample = plain.sample(seed)
  (table, chains) = fixtures.table_and_chains(sample.moves)
  var rng = random.stream(seed, 1), at = 0, stretches = List<(Size, Stretch)>()
  while at < sample.steps.size {
    steps = sample.steps[at..].first_items(rng.below(if rng.chance(0.8) { 10 } else { 600 }))
    stretches.push((stretches.size, stretch_of(table, steps)))
    at += steps.size
  }

  rng.shuffle(edit stretches)
  var tally = Tally.new(table)
  for (number, stretch) in stretches { tally.add(table, number, stretch) }
  expect tally.steps == sample.steps.size
  expect chains.count_landings(tally.visits) == plain.counts(sample.moves, sample.steps)
}

test "the first mistake is reported, even if a later one is found sooner" {
  table = fixtures.table_for(book.parse("A: qq"))
  clean = stretch_of(table, mat.decode("qweas"))
  var first = copy clean, second = copy clean, tally = Tally.new(table)
  first.stumble('x')
  second.stumble('y')
  tally.add(table, 2, second)
  tally.add(table, 1, first)
  expect tally.add(table, 0, clean) fails NotAPad { byte: 'x', steps_before: 10 }
}

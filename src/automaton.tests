import ./plain { Landing }

fn expect_plain_answers(moves: [Move], steps: [Pad]) {
  automaton = Automaton.new(moves)
  var state = start, found = List<Landing>(), visits = List.filled(automaton.next.size, 0)
  for at, pad in steps {
    state = automaton.next[state][pad]
    visits[state] += 1
    var link = automaton.chains.first[state]
    while link is some(move) {
      found.push(Landing { end: at + 1, move })
      link = automaton.chains.next[move]
    }
  }

  expect found == plain.landings(moves, steps)
  expect automaton.chains.count_landings(visits) == plain.counts(moves, steps)
}

test "the plain version finds moves that overlap, nest and repeat" {
  moves = book.parse("Long: qwqe\nInner: wq\nTail: e\nTwice: qq\nSame: qq\nNever: d")
  steps = mat.decode("qqqwqe")
  expect plain.landings(moves, steps).map(landing => (landing.end, landing.move))
    == [(2, 3), (2, 4), (3, 3), (3, 4), (5, 1), (6, 0), (6, 2)]
  expect plain.counts(moves, steps) == [1, 1, 1, 2, 2, 0]
  expect_plain_answers(moves, steps)
}

test "it spots what trying every move at every position does" (seed: Int) {
  sample = plain.sample(seed)
  expect_plain_answers(sample.moves, sample.steps)
}

test "every book of three short moves on two pads" {
  words = ["q", "w", "qq", "qw", "wq", "ww", "qqq", "qqw", "qwq", "qww", "wqq", "wqw", "wwq", "www"]
  steps = mat.decode("qqqqwqqwwqwqwwwwqqq")  // It has every run of four steps.
  (a, b) = (words[each(0..14)], words[each(0..14)])
  for c in words {
    expect_plain_answers(book.parse("a: {a}\nb: {b}\nc: {c}"), steps)
  }
}

test "an empty book spots nothing" { expect_plain_answers([], mat.decode("qweasd")) }

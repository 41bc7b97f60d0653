import random
import ./book
import ./fixtures
import ./mat
import ./plain

fn scores(book_text: Str, repeats: Limit?, turns: [Str]) -> List<i128> {
  var referee = fixtures.referee_for(book.parse(book_text), repeats)
  turns.map(turn => {
    referee.feed(mat.decode(turn))
    referee.end_turn()
  })
}

test "no move, repeat or bonus carries over into the next turn" {
  expect scores("A: qw", none, ["q", "w", "", "qw"]) == [0, 0, 0, 13]
  expect scores("A: qw", 2, ["qwqwqw", "qwqwqw", "qw"]) == [16, 16, 13]
}

test "a tucked move has its own repeats, whichever moves it was landed in" {
  book_text = "Inner: w\nLeft: qw\nRight: ew\nTwin: w"
  expect scores(book_text, 2, ["qw ew w", "w qw", "qw qw qw"]) == [50, 37, 40]
}

test "each turn scores what trying every move at every position does" (seed: Int) {
  sample = plain.sample(seed)
  var rng = random.stream(seed, 1), left = sample.steps[..]
  repeats: Limit? = if rng.chance(0.3) { none } else { Limit(rng.between(1, 6)) }
  var referee = fixtures.referee_for(sample.moves, repeats)
  while not left.is_empty() {
    turn = left.first_items(rng.below(if rng.chance(0.5) { 8 } else { 200 }))
    for piece in turn.chunks(rng.between(1, 50)) { referee.feed(piece) }
    expect referee.end_turn() == plain.score(sample.moves, turn, repeats)
    left = left[turn.size..]
  }
}

test "long chains that meet anywhere score what trying every move does" (seed: Int) {
  // The moves are parts of one routine, so they're nested deeply, and many are the same.
  var rng = random.new(seed)
  routine = plain.random_steps(edit rng, 40, rng.between(1, 3))
  moves = List.filled_by(rng.below(150), _ => {
    Move { name: "Part", steps: routine[rng.below(40)..].first_items(rng.between(1, 20)) }
  })

  repeats = Limit(rng.between(1, 20))
  var referee = fixtures.referee_for(moves, repeats)
  for _ in 0..5 {
    turn = routine[rng.below(40)..].first_items(rng.below(40))
    referee.feed(turn)
    expect referee.end_turn() == plain.score(moves, turn, repeats)
  }
}

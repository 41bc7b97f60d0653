// The plain version that the tests compare with, and books and dances to compare on.
import random
import ./book { Move }
import ./mat { Pad }
import ./scoring

// `end` is the number of steps that had been danced when the move was landed.
pub data Landing { end: Int, move: Int }

// Tries every move at every position. Landings that end together are listed longest first.
pub fn landings(moves: [Move], steps: [Pad]) -> List<Landing> {
  var found = List<Landing>()
  for at in 0..steps.size {
    for id, move in moves {
      end = at + move.steps.size
      if end <= steps.size and steps[at..end] == move.steps {
        found.push(Landing { end, move: id })
      }
    }
  }

  found.sorted_by(landing => landing.end)
}

// Returns how often each move was landed.
pub fn counts(moves: [Move], steps: [Pad]) -> List<Int> {
  found = landings(moves, steps)
  List.filled_by(moves.size, id => found.count(landing => landing.move == id))
}

// Scores a dance one landing at a time.
pub fn score(moves: [Move], steps: [Pad], repeats: Int?) -> i128 {
  var total: i128 = 0, earlier = moves.map(_ => 0)
  for Landing { move, .. } in landings(moves, steps) {
    if earlier[move] == 0 { total += 10 }
    if earlier[move] < (repeats else steps.size) { total += scoring.worth(moves[move].steps) }
    earlier[move] += 1
  }

  total
}

// Returns what `spot` prints, for steps that come after `steps_before` others that land nothing.
pub fn listing(moves: [Move], steps: [Pad], steps_before: Int = 0) -> Text {
  var text = ""
  for landing in landings(moves, steps) {
    (move, end) = (moves[landing.move], steps_before + landing.end)
    text.add("{end - move.steps.size + 1}-{end} {move.name}\n")
  }

  text
}

pub data Sample { moves: List<Move>, steps: List<Pad> }

// Makes a book and a dance that's full of its moves, whole and in part. Many samples use only a few
// pads, so that moves often overlap, nest and repeat.
pub fn sample(seed: Int) -> Sample {
  var rng = random.new(seed)
  (pads, longest, size) = (rng.between(1, 6), rng.between(1, 9), rng.below(800))
  var moves = List<Move>(), steps = List<Pad>()
  for id in 0..rng.below(12) {
    moves.push(Move { name: "m{id}", steps: random_steps(edit rng, 1 + rng.below(longest), pads) })
  }

  while steps.size < size {
    steps.extend(random_steps(edit rng, rng.below(3), 6))
    move = rng.choice(moves) else continue
    steps.extend(move.steps.first_items(rng.between(1, 2 * longest)))
  }

  Sample { moves, steps }
}

pub fn random_steps(edit rng: random.Rng, count: Size, pads: Int) -> List<Pad> {
  List.filled_by(count, _ => Pad(rng.below(pads)))
}

// Unicode's white space but for LF and CR, which end a line, and then the blanks with no width.
pub const blanks = " \t\u{b}\u{c}\u{85}\u{a0}\u{1680}\u{2000}\u{2001}\u{2002}\u{2003}\u{2004}"
  + "\u{2005}\u{2006}\u{2007}\u{2008}\u{2009}\u{200a}\u{2028}\u{2029}\u{202f}\u{205f}\u{3000}"
  + "\u{200b}\u{200c}\u{200d}\u{2060}\u{feff}"

// Makes a run of up to three blanks.
pub fn padding(seed: u16) -> Text {
  var text = "", left = Int(seed)
  choices = blanks.char_list()
  while left > 0 and text.char_count() < 3 {
    text.push_char(choices[(left - 1) % choices.size])
    left = (left - 1) / choices.size
  }

  text
}

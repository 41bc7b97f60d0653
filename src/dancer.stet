// A simulated dancer, who improvises from a book of moves.
import random
import ./book { Move }
import ./mat { Pad, pad_count }

pub type Style =
  | freestyle  // mostly dances favorite moves, and sometimes drops one halfway
  | drill      // dances all the moves equally often
  | wild       // ignores the book

const stumble_chance = 0.1
const longest_filler = 3

pub type Dancer {
  moves: [Move],
  style: Style,
  favorites: List<Int>,  // All the moves, with the best loved first.
  rng: random.Rng,
  phrase: List<Pad> = [],  // The steps that are planned, with the next one last.
}

// `taste` picks the dancer's favorite moves, and `seed` picks one performance of them.
pub fn Dancer.new(moves: [Move], style: Style, taste: Int, seed: Int) -> Dancer {
  var favorites = List.filled_by(moves.size, move => move), taste_rng = random.stream(taste, 1)
  taste_rng.shuffle(edit favorites)
  Dancer { moves, style, favorites, rng: random.stream(seed, 2) }
}

pub fn Dancer.next_step(edit self) -> Pad {
  loop {
    if @phrase.pop() is some(pad) { return pad }
    @plan_phrase()
  }
}

// A phrase is a move, and then a few steps of filler. It's planned from its end.
fn Dancer.plan_phrase(edit self) {
  for _ in 0..@rng.between(0, longest_filler) { @phrase.push(Pad(@rng.below(pad_count))) }

  move = @choose_move() else return
  steps = @moves[move].steps[..]
  stumbles = @style is :freestyle and @rng.chance(stumble_chance)
  danced = if stumbles { @rng.below(steps.size) } else { steps.size }
  for pad in reverse steps[..danced] { @phrase.push(pad) }
}

fn Dancer.choose_move(edit self) -> Int? {
  if @moves.is_empty() { return none }

  match @style {
    :freestyle => @favorites[skewed_rank(edit @rng, @moves.size)]
    :drill => @rng.below(@moves.size)
    :wild => none
  }
}

// Draws a number below `count`, roughly by Zipf's law: each power of two is as likely as the next
// to be the limit of the draw.
fn skewed_rank(edit rng: random.Rng, count: Size) -> Int {
  require count > 0
  claim 0 <= result < count

  halvings = rng.below(u64(count).bit_width())
  rng.below(count >> halvings)
}

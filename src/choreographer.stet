// Makes up a book of moves. About half are combos that are built around earlier moves, so moves are
// nested several levels deep.
import random
import ./book { Move, Steps }
import ./mat { Pad, pad_count }

const longest_combo = 24

const moods: List<Text> = [
  "Electric", "Sneaky", "Velvet", "Midnight", "Cosmic", "Dizzy", "Funky", "Golden", "Hungry",
  "Jazzy", "Lazy", "Neon", "Polite", "Rubber", "Salty", "Turbo", "Wobbly", "Atomic", "Bashful",
  "Crooked", "Disco", "Fancy", "Grumpy", "Haunted", "Icy", "Lucky", "Moonlit", "Nervous", "Royal",
  "Sleepy",
]

const animals: List<Text> = [
  "Flamingo", "Badger", "Crab", "Penguin", "Gecko", "Heron", "Llama", "Moose", "Newt", "Octopus",
  "Panda", "Quail", "Raccoon", "Sloth", "Toucan", "Walrus", "Yak", "Zebra", "Beetle", "Cobra",
  "Dingo", "Emu", "Ferret", "Goose", "Hippo", "Iguana", "Jackal", "Koala", "Lobster", "Mantis",
]

const dances: List<Text> = [
  "Shuffle", "Stomp", "Slide", "Hop", "Twist", "Strut", "Shimmy", "Spin", "Kick", "Glide", "Bounce",
  "Swivel", "Scoot", "Tango", "Jig", "Waltz", "Boogie", "Hustle", "Skip", "Lunge", "Wiggle", "Dip",
  "Swing", "Mambo", "Polka", "Gallop", "Tiptoe", "Sashay", "Flick", "Rumba",
]

// No two of the moves have the same name or the same steps.
pub fn invent_book(size: Size, seed: Int) -> List<Move> {
  claim result.size == size

  var rng = random.new(seed), moves = List<Move>(), taken = Set<List<Pad>>()
  names = shuffled_names(edit rng)
  while moves.size < size {
    steps = invent_steps(edit rng, moves)
    if taken.has(steps) { continue }
    taken.add(steps)

    // Once the names run out, they're used again with a number.
    (name, edition) = (names[moves.size % names.size], moves.size / names.size + 1)
    moves.push(Move { name: if edition == 1 { name } else { "{name} {edition}" }, steps })
  }

  moves
}

fn shuffled_names(edit rng: random.Rng) -> List<Text> {
  var names = List<Text>()
  for mood in moods {
    for animal in animals {
      for dance in dances { names.push("{mood} {animal} {dance}") }
    }
  }

  rng.shuffle(edit names)
  names
}

fn invent_steps(edit rng: random.Rng, earlier: [Move]) -> Steps {
  if rng.chance(0.5) and rng.choice(earlier) is some(inner) {
    lead_in = random_steps(edit rng, 0, 4)
    combo = lead_in + inner.steps + random_steps(edit rng, 0, 4)
    if combo.size <= longest_combo { return combo }
  }

  // Short moves are kept rare, since any run of steps would land them by accident.
  random_steps(edit rng, if rng.chance(0.03) { 4 } else { 7 }, 10)
}

fn random_steps(edit rng: random.Rng, fewest: Size, most: Size) -> List<Pad> {
  count = rng.between(fewest, most)
  List.filled_by(count, _ => Pad(rng.below(pad_count)))
}

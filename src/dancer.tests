import ./choreographer
import ./plain

fn perform(moves: [Move], style: Style, taste: Int, seed: Int) -> List<Pad> {
  var dancer = Dancer.new(moves, style, taste, seed)
  List.filled_by(4000, _ => dancer.next_step())
}

// These moves aren't nested, so a move's landings show how often it was chosen.
fn separate_moves() -> List<Move> {
  var rng = random.new(1)
  List.filled_by(30, _ => Move { name: "m", steps: plain.random_steps(edit rng, 8, 6) })
}

fn landings(style: Style, taste: Int, seed: Int) -> List<Int> {
  moves = separate_moves()
  plain.counts(moves, perform(moves, style, taste, seed))
}

fn favorites(taste: Int, seed: Int) -> List<Int> {
  moves = separate_moves()
  Dancer.new(moves, :freestyle, taste, seed).favorites
}

test "a seed repeats a performance, with any book" {
  moves = choreographer.invent_book(each(0, 1, 30), 1)
  style = each(Style.all)
  expect perform(moves, style, 1, 1) == perform(moves, style, 1, 1)
  expect perform(moves, style, 1, 1) != perform(moves, style, 1, 2)
}

test "a freestyle dancer keeps a favorite from one performance to the next" {
  (taste, seed) = (each(1..=4), each(1, 2))
  expect landings(:freestyle, taste, seed).find_max_by(count => count) == favorites(taste, 1)[0]
  expect favorites(taste, seed) != favorites(taste + 1, seed)
}

test "a drill lands every move, and a wild dance hardly any" {
  expect landings(:drill, 1, 1).all(count => count > 0)
  expect landings(:wild, 1, 1).sum() < 30
}

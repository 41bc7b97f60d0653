// Scores a dance from how often each move was landed. It never sees the table or a row's number.
import unicode
import ./book { Move }
import ./columns { grouped, lined_up }
import ./mat { Pad }
import ./matching { times_landed }

// The bonus for each different move that was landed.
pub const variety_points = 10

// How many of a move's landings earn points, or how many of a dancer's turns count.
pub type Limit = Int where it >= 1

// What a dance scores, by trying every move at every position.
pub spec fn score_of(moves: [Move], dance: [Pad], repeats: Limit?) -> Int {
  moves.sum(move => earned(move, times_landed(dance, move), repeats))
}

pub spec fn earned(move: Move, landings: Int, repeats: Limit?) -> Int {
  if landings == 0 { 0 } else { paid_for(landings, repeats) * worth_of(move.steps) + 10 }
}

pub spec fn paid_for(landings: Int, repeats: Limit?) -> Int {
  if repeats is some(limit) and landings > limit { limit } else { landings }
}

pub spec fn worth_of(steps: [Pad]) -> Int {
  opaque

  steps.size + range_list(1, steps.size).sum(at => mat.distance(steps[at - 1], steps[at]))
}

// A move is worth a point for each step, and a point for each row and column that the feet cross.
pub fn worth(steps: [Pad]) -> Int {
  claim steps.size <= result <= 4 * steps.size
  claim result == worth_of(steps)

  var points = steps.size
  for at in 1..steps.size { points += mat.distance(steps[at - 1], steps[at]) }
  points
}

// Returns what a move of this worth earns, apart from the bonus. One step can land every move in
// the book, so products and totals may not fit in an Int.
pub fn points_for(move_worth: Int, landings: Int, repeats: Limit?) -> i128 {
  claim result == paid_for(landings, repeats) * move_worth

  paid = if repeats is some(limit) { min(landings, limit) } else { landings }
  i128(paid) * move_worth
}

data Entry { move: read Move, landings: Int, points: i128 }

pub type Scorecard {
  steps: Int,
  book_size: Size,
  // The moves that were landed, by their points and then in the book's order.
  entries: List<Entry>,
}

pub fn Scorecard.new(
  moves: [Move],
  landings: [Int],
  steps: Int,
  repeats: Limit? = none,
) -> Scorecard {
  require landings.size == moves.size
  claim every dance: List<Pad> {
    if every id in 0..moves.size { landings[id] == times_landed(dance, moves[id]) } {
      result.score() == score_of(moves, dance, repeats)
    }
  }

  var entries = List<Entry>()
  for id, count in landings {
    invariant entries.sum(entry => entry.points) + 10 * entries.size
      == range_list(0, id).sum(done => earned(moves[done], landings[done], repeats))

    if count == 0 { continue }
    points = points_for(worth(moves[id].steps), count, repeats)
    entries.push(Entry { move: moves[id], landings: count, points })
  }

  entries.sort_by(entry => -entry.points)
  Scorecard { steps, book_size: moves.size, entries }
}

fn Scorecard.points(self) -> i128 { @entries.sum(entry => entry.points) }

fn Scorecard.bonus(self) -> i128 { i128(@entries.size) * variety_points }

pub fn Scorecard.score(self) -> i128 { @points() + @bonus() }

// Returns the totals, and a list of the `top` moves that earned the most.
pub fn Scorecard.text(self, top: Size) -> Text {
  best = @entries.first_items(top)
  if best.is_empty() { return @totals() }

  var rows: List<List<Text>> = [["Move", "Steps", "Worth", "Landed", "Points"]]
  for entry in best {
    steps = entry.move.steps
    numbers = [i128(worth(steps)), entry.landings, entry.points].map(n => grouped(n))
    rows.push([entry.move.name, mat.spell(steps)] + numbers)
  }

  @totals() + "\n" + lined_up(rows, [:left, :left, :right, :right, :right])
}

fn Scorecard.totals(self) -> Text {
  unicode.format_table(
    [
      ["Steps danced", grouped(@steps)],
      ["Moves landed", grouped(@entries.sum(entry => i128(entry.landings)))],
      ["Different moves", "{grouped(@entries.size)} of {grouped(@book_size)}"],
      ["Points for moves", grouped(@points())],
      ["Variety bonus", grouped(@bonus())],
      ["SCORE", grouped(@score())],
    ],
    [:left, :right],
  )
}

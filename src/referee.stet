// Scores one turn after another. `judge` goes over the whole table and book at the end of a dance,
// which would take far longer than a short turn does. This only goes over the moves that it landed.
import ./automaton { Chains }
import ./book { Move }
import ./layout { RowNumber, Table }
import ./mat { Pad }
import ./scoring { Limit }

pub type Referee {
  table: Table,
  chains: Chains,
  worths: List<Int>,
  repeats: Limit?,
  row: RowNumber,
  landed: Landed,
}

// The moves that a turn has landed so far.
type Landed {
  stack: List<Size>,       // Each is above those that follow it in its chain.
  is_stacked: List<Bool>,  // by move
  counts: List<Int>,       // By move, the steps whose chains begin with it.
}

// The chains are those of the table's rows.
pub fn Referee.new(
  moves: [Move],
  take table: Table,
  take chains: Chains,
  repeats: Limit?,
) -> Referee {
  row = table.start
  Referee {
    table,
    chains,
    worths: moves.map(move => scoring.worth(move.steps)),
    repeats,
    row,
    landed: Landed {
      stack: [],
      is_stacked: List.filled(moves.size, false),
      counts: List.filled(moves.size, 0),
    },
  }
}

// Takes the turn's next steps.
pub fn Referee.feed(edit self, steps: [Pad]) {
  for pad in steps {
    @row = @table.next(@row, pad)
    if @row < @chains.first.size and @chains.first[@row] is some(move) {
      if not @landed.is_stacked[move] { @landed.push_chain(@chains, move) }
      @landed.counts[move] += 1
    }
  }
}

// Returns the turn's score, and starts the next turn afresh.
pub fn Referee.end_turn(edit self) -> i128 {
  var score: i128 = 0
  while @landed.stack.pop() is some(move) {
    landings = replace(edit @landed.counts[move], 0)
    @landed.is_stacked[move] = false
    if @chains.next[move] is some(tucked) { @landed.counts[tucked] += landings }
    score += scoring.points_for(@worths[move], landings, @repeats) + scoring.variety_points
  }

  @row = @table.start
  score
}

// Stacks a move and the rest of its chain. If one of those is there already, so are all after it.
fn Landed.push_chain(edit self, chains: Chains, first: Size) {
  bottom = @stack.size
  var link: Size? = first
  while link is some(move) and not @is_stacked[move] {
    @is_stacked[move] = true
    @stack.push(move)
    link = chains.next[move]
  }

  @stack[bottom..].reverse()
}

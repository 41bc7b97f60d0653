// Scores one turn after another. `judge` passes its counts down every chain in the book, which
// would take far longer than a short turn does. This only stops where the chains that a turn landed
// begin or meet, and scores all the moves between two such stops at once.
import ./automaton { Chains }
import ./book { Move }
import ./layout { RowNumber, Table }
import ./mat { Pad }
import ./scoring { Limit, variety_points }

pub type Referee {
  table: Table,
  chains: Chains,
  links: List<Link>,
  repeats: Limit?,
  row: RowNumber,
  counts: List<Int>,  // By move, the turn's steps whose chains begin with it.
  marks: List<u8>,    // This is 1 for each move that has a count, and is quicker to search.
}

// A move's place in its chain. Every chain ends with one more link, which is after all the moves'.
data Link {
  next: Size,
  leap: Size,   // This is the next link, or one that's further down the chain.
  length: Int,  // How many moves the chain has from here on, and what they're worth together.
  worth: Int,
}

// Sorts a book by its moves' steps, read from the last. Each move then comes straight after the
// longer ones that end with it. So chains only lead to later moves, and they meet at few stops.
pub fn in_chain_order(take moves: List<Move>) -> List<Move> {
  moves.sort_by(move => move.steps.reversed())
  moves.reverse()
  moves
}

// The moves are in chain order, and the chains are those of the table's rows.
pub fn Referee.new(
  moves: [Move],
  take table: Table,
  take chains: Chains,
  repeats: Limit?,
) -> Referee {
  (links, row) = (link_up(moves, chains), table.start)
  (counts, marks) = (List.filled(moves.size, 0), List.filled(moves.size, u8(0)))
  Referee { table, chains, links, repeats, row, counts, marks }
}

fn link_up(moves: [Move], chains: Chains) -> List<Link> {
  end = moves.size
  var links = List.filled(end + 1, Link { next: end, leap: end, length: 0, worth: 0 })
  for move in reverse 0..end {
    next = chains.next[move] else end

    // Two leaps of one length are joined into a longer one, so any link is O(log n) leaps away.
    near = links[next]
    far = links[near.leap]
    are_alike = near.length - far.length == far.length - links[far.leap].length
    links[move] = Link {
      next,
      leap: if are_alike { far.leap } else { next },
      length: near.length + 1,
      worth: near.worth + scoring.worth(moves[move].steps),
    }
  }

  links
}

// Takes the turn's next steps.
pub fn Referee.feed(edit self, steps: [Pad]) {
  for pad in steps {
    @row = @table.next(@row, pad)
    if @row < @chains.first.size and @chains.first[@row] is some(move) {
      @counts[move] += 1
      @marks[move] = 1
    }
  }
}

// Returns the turn's score, and starts the next turn afresh.
pub fn Referee.end_turn(edit self) -> i128 {
  var score: i128 = 0, move = @marks.find_or_end(1)
  while move < @marks.size {
    landings = replace(edit @counts[move], 0)
    @marks[move] = 0

    // No other count can reach a move that's before the next mark.
    stop = move + @marks[move..].find_or_end(1)
    rest = follow(@links, move, stop)
    score += scoring.points_for(@links[move].worth - @links[rest].worth, landings, @repeats)
      + i128(@links[move].length - @links[rest].length) * variety_points
    if rest < @marks.size {
      @counts[rest] += landings
      @marks[rest] = 1
    }

    move = stop
  }

  @row = @table.start
  score
}

// Follows a chain to its first link that isn't before `stop`.
fn follow(links: [Link], from: Size, stop: Size) -> Size {
  var at = from
  while at < stop {
    at = if links[at].leap <= stop { links[at].leap } else { links[at].next }
  }

  at
}

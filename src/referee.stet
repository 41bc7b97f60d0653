// Scores one turn after another. `judge` passes its counts down every chain in the book, which
// would take far longer than a short turn does. This only stops where the chains that a turn landed
// begin or meet, and scores all the moves between two such stops at once.
part proofs/referee

import ./automaton { Chains }
import ./book { Move }
import ./layout { RowNumber, Table }
import ./mat { Pad }
import ./matching { is_first_landed, is_next_landed, lands, times_landed }
import ./scoring { Limit, earned, paid_for, score_of, variety_points, worth_of }

pub type Referee {
  table: Table,
  chains: Chains,
  links: List<Link>,
  pub readonly repeats: Limit?,
  row: RowNumber,
  counts: List<Int>,  // By move, the turn's steps whose chains begin with it.
  marks: List<u8>,    // This is 1 for each move that has a count, and is quicker to search.
  pub readonly moves: ProofOnly<List<Move>>,
  pub readonly danced: ProofOnly<List<Pad>> = proof_only([]),  // The turn's steps so far.
}
  claim @moves == @table.machine.moves and @table.has_chains(@chains)
  claim is_in_chain_order(@moves) and are_links(@moves, @links, 0)
  claim @row == @table.walked(@table.start, @danced)
  claim are_marked(@counts, @marks) and are_counted(@moves, @counts, @danced)

// A move's place in its chain. Every chain ends with one more link, which is after all the moves'.
data Link {
  next: Size,
  leap: Size,   // This is the next link, or one that's further down the chain.
  length: Int,  // How many moves the chain has from here on, and what they're worth together.
  worth: Int,
}

// Whether no move comes before a longer one that ends with it.
pub spec fn is_in_chain_order(moves: [Move]) -> Bool {
  opaque

  every later in 0..moves.size {
    every id in 0..later {
      if lands(moves[later].steps, moves[id]) { moves[id].steps.size == moves[later].steps.size }
    }
  }
}

// Sorts a book by its moves' steps, read from the last. Each move then comes straight after the
// longer ones that end with it. So chains only lead to later moves, and they meet at few stops.
pub fn in_chain_order(take moves: List<Move>) -> List<Move> {
  claim is_in_chain_order(result) and is_permutation(result, old moves)
  claim every dance: List<Pad> {
    every repeats: Limit? {
      score_of(result, dance, repeats) == score_of(old moves, dance, repeats)
    }
  }

  moves.sort_by(move => move.steps.reversed())
  prove every later in 0..moves.size {
    every id in 0..later {
      if lands(moves[id].steps, moves[later]) { moves[id].steps.size == moves[later].steps.size }
    }
  } by {
    ending_sorts_first(moves[id].steps, moves[later])
  }

  moves.reverse()
  moves
}

// The moves are in chain order, and the chains are those of the table's rows.
pub fn Referee.new(
  moves: [Move],
  take table: Table,
  take chains: Chains,
  repeats: Limit?,
) -> Referee {
  proved require is_in_chain_order(moves)
    and moves == table.machine.moves
    and table.has_chains(chains)
  claim result.moves == moves and result.repeats == repeats and result.danced.size == 0

  (links, row) = (link_up(moves, chains), table.start)
  (counts, marks) = (List.filled(moves.size, 0), List.filled(moves.size, u8(0)))
  proof nothing_is_counted(moves, counts)
  Referee { table, chains, links, repeats, row, counts, marks, moves: proof_only(moves) }
}

fn link_up(moves: [Move], chains: Chains) -> List<Link> {
  proved require is_in_chain_order(moves) and chains.are_exact() and chains.moves == moves
  claim are_links(moves, result, 0)

  end = moves.size
  var links = List.filled(end + 1, Link { next: end, leap: end, length: 0, worth: 0 })
  for move in reverse 0..end {
    invariant are_links(moves, links, move)

    next = chains.next[move] else end
    proof next_holds_the_rest(moves, move, chains.next[move])
    proof same_sums(moves, move, next, move + 1)

    // Two leaps of one length are joined into a longer one, so any link is O(log n) leaps away.
    near = links[next]
    far = links[near.leap]
    are_alike = near.length - far.length == far.length - links[far.leap].length
    links[move] = Link {
      next,
      leap: if are_alike { far.leap } else { next },
      length: near.length + 1,
      worth: near.worth + scoring.worth(moves[move].steps),
    }
  }

  links
}

// Takes the turn's next steps.
pub fn Referee.feed(edit self, steps: [Pad]) {
  claim @danced == old @danced + steps and @moves == old @moves and @repeats == old @repeats

  for pad in steps {
    // A move has been landed as often as the counts of the chains that hold it add up to.
    invariant are_counted(@moves, @counts, @danced)

    @row = @table.next(@row, pad)
    proof counts_a_step(@table, @chains, @counts, @danced, pad)
    @danced = proof_only(@danced + [pad])
    if @row < @chains.first.size and @chains.first[@row] is some(move) {
      @counts[move] += 1
      @marks[move] = 1
    }
  }
}

// Returns the turn's score, and starts the next turn afresh.
pub fn Referee.end_turn(edit self) -> i128 {
  claim result == score_of(@moves, old @danced, @repeats)
  claim @danced.size == 0 and @moves == old @moves and @repeats == old @repeats

  var score: i128 = 0, move = @marks.find_or_end(1)
  proof earns_nothing(@moves, @counts, @danced, @repeats, move)
  while move < @marks.size {
    // The moves before this one have been scored, and their counts passed on.
    invariant are_marked(@counts, @marks) and is_due(@moves, @counts, @danced, move)
    invariant score == score_before(@moves, @danced, @repeats, move)

    spec counts = @counts
    landings = replace(edit @counts[move], 0)
    @marks[move] = 0

    // No other count can reach a move that's before the next mark.
    stop = move + @marks[move..].find_or_end(1)
    rest = follow(@links, move, stop, @moves)
    proof passes_on(@moves, counts, @danced, move, stop, rest)
    proof scores_at_once(@moves, @danced, @repeats, move, move, stop, landings)
    proof same_sums(@moves, move, rest, stop)
    prove is_link(@moves, move, @links[move]) and is_link(@moves, rest, @links[rest])
    score += scoring.points_for(@links[move].worth - @links[rest].worth, landings, @repeats)
      + i128(@links[move].length - @links[rest].length) * variety_points
    if rest < @marks.size {
      @counts[rest] += landings
      @marks[rest] = 1
    }

    move = stop
  }

  @row = @table.start
  @danced = proof_only([])
  score
}

// Follows a chain to its first link that isn't before `stop`.
fn follow(links: [Link], from: Size, stop: Size, moves: ProofOnly<List<Move>>) -> Size {
  proved require are_links(moves, links, 0) and from <= stop <= moves.size
  claim stop <= result <= moves.size and hold_the_same(moves, from, result, stop)

  var at = from
  while at < stop {
    at = if links[at].leap <= stop { links[at].leap } else { links[at].next }
  }

  at
}

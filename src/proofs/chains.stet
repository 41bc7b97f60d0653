// Why each state's chain holds exactly the moves that end there.
part of automaton

// Whether `link` is the first move, from `from` on, whose steps are this state's whole run.
spec fn ends_first(ends: [State], state: Int, from: Int, link: Size?) -> Bool {
  (if link is some(first) { from <= first < ends.size and ends[first] == state })
    and every move in 0..ends.size {
      if move >= from and ends[move] == state { link is some(first) and first <= move }
    }
}

spec fn Trie.has_own_chains(self, first: [Size?], next: [Size?]) -> Bool {
  first.size == @runs.size
    and next.size == @ends.size
    and (every state in 0..first.size { ends_first(@ends, state, 0, first[state]) })
    and every move in 0..next.size { ends_first(@ends, @ends[move], move + 1, next[move]) }
}

// The states that are done have their whole chains, and the others just their own moves.
spec fn Trie.is_chained(self, first: [Size?], next: [Size?], done: [Bool]) -> Bool {
  first.size == @runs.size
    and next.size == @ends.size
    and done.size == first.size
    and (every state in 0..first.size {
      if done[state] {
        is_first_landed(@moves, @runs[state], first[state])
      } else {
        ends_first(@ends, state, 0, first[state])
      }
    })
    and every move in 0..next.size {
      @ends[move] < done.size
        and if done[@ends[move]] {
          is_next_landed(@moves, move, next[move])
        } else {
          ends_first(@ends, @ends[move], move + 1, next[move])
        }
    }
}

// Whether the state's run lands the move, and is longer than it.
spec fn Trie.tucks(self, state: Int, move: Int) -> Bool {
  0 <= state < @runs.size
    and 0 <= move < @moves.size
    and lands(@runs[state], @moves[move])
    and @moves[move].steps.size < @runs[state].size
}

// Whether `tail` is the first of those moves.
spec fn Trie.is_tail(self, state: Int, tail: Size?) -> Bool {
  opaque

  (if tail is some(first) { @tucks(state, first) }) and every move in 0..@moves.size {
    if @tucks(state, move) { tail is some(first) and not precedes(@moves, move, first) }
  }
}

proof fn fallback_lands_the_rest(trie: Trie, state: Int, fallback: Int, tail: Size?) {
  require trie.falls_back(state, fallback), is_first_landed(trie.moves, trie.runs[fallback], tail)
  claim trie.is_tail(state, tail)

  prove every move in 0..trie.moves.size {
    trie.tucks(state, move) == lands(trie.runs[fallback], trie.moves[move])
  } by {
    matching.recent_lands_the_same(trie.moves, trie.runs[state][1..], move)
  }
}

// A move that a run lands is either the whole of it, or tucked in it.
proof fn is_own_or_tucked(trie: Trie, state: Int) {
  require trie.is_whole(), 0 <= state < trie.runs.size
  claim every move in 0..trie.moves.size {
    lands(trie.runs[state], trie.moves[move])
        == (trie.ends[move] == state or trie.tucks(state, move))
      and (trie.ends[move] != state or trie.moves[move].steps.size == trie.runs[state].size)
  } by {
    runs_differ(trie, trie.ends[move], state)
  }
}

proof fn first_is_landed(trie: Trie, state: Int, own: Size?, tail: Size?) {
  require trie.is_whole(), 0 <= state < trie.runs.size
  require ends_first(trie.ends, state, 0, own), trie.is_tail(state, tail)
  claim is_first_landed(trie.moves, trie.runs[state], if own is none { tail } else { own })

  is_own_or_tucked(trie, state)
}

proof fn next_is_landed(trie: Trie, move: Int, own: Size?, tail: Size?) {
  require trie.is_whole(), 0 <= move < trie.moves.size
  require ends_first(trie.ends, trie.ends[move], move + 1, own), trie.is_tail(trie.ends[move], tail)
  claim is_next_landed(trie.moves, move, if own is none { tail } else { own })

  is_own_or_tucked(trie, trie.ends[move])
}

// Whether a state's visits have been passed down its chain as far as this move, once the first
// `turns` moves of `longest_first` have passed theirs on.
spec fn Chains.reaches(self, state: Int, move: Int, turns: Int) -> Bool {
  opaque

  @holds(state, move) and every turn in max(turns, 0)..@longest_first.size {
    not (@holds(state, @longest_first[turn]) and precedes(@moves, @longest_first[turn], move))
  }
}

spec fn Chains.holds(self, state: Int, move: Int) -> Bool {
  0 <= state < @runs.size and 0 <= move < @moves.size and lands(@runs[state], @moves[move])
}

spec fn Chains.passes_to(self, turn: Int, move: Int) -> Bool {
  0 <= turn < @longest_first.size
    and @longest_first[turn] < @next.size
    and @next[@longest_first[turn]] is some(tucked)
    and tucked == move
}

// The visits to the first `states` states that have reached the move by then.
spec fn Chains.credit(self, visits: [Int], move: Int, turns: Int, states: Int) -> Int {
  if not (0 < states <= visits.size) { return 0 }
  @credit(visits, move, turns, states - 1)
    + if @reaches(states - 1, move, turns) { visits[states - 1] } else { 0 }
}

proof fn first_is_reached(chains: Chains, state: Int, move: Int) {
  require chains.are_exact(), 0 <= state < chains.runs.size, 0 <= move < chains.moves.size
  claim chains.reaches(state, move, 0) == (chains.first[state] is some(first) and first == move)

  prove is_first_landed(chains.moves, chains.runs[state], chains.first[state])
}

proof fn next_is_reached(chains: Chains, state: Int, move: Int, turn: Int) {
  require chains.are_exact(), 0 <= state < chains.runs.size, 0 <= move < chains.moves.size
  require 0 <= turn < chains.longest_first.size
  claim if chains.passes_to(turn, move)
      and chains.reaches(state, chains.longest_first[turn], turn) {
    chains.reaches(state, move, turn + 1) and not chains.reaches(state, move, turn)
  } else {
    chains.reaches(state, move, turn + 1) == chains.reaches(state, move, turn)
  }

  (moves, giver) = (chains.moves, chains.longest_first[turn])

  if chains.next[giver] is some(tucked) { prove precedes(moves, giver, tucked) }
}

proof fn credit_is_passed_on(chains: Chains, visits: [Int], move: Int, turn: Int, states: Int) {
  require chains.are_exact(), 0 <= states <= visits.size, visits.size == chains.runs.size
  require 0 <= move < chains.moves.size, 0 <= turn < chains.longest_first.size
  decreases states
  claim chains.credit(visits, move, turn + 1, states)
    == chains.credit(visits, move, turn, states)
      + if chains.passes_to(turn, move) {
        chains.credit(visits, chains.longest_first[turn], turn, states)
      } else {
        0
      }

  if states > 0 {
    credit_is_passed_on(chains, visits, move, turn, states - 1)
    next_is_reached(chains, states - 1, move, turn)
  }
}

proof fn credit_is_complete(chains: Chains, visits: [Int], move: Int, states: Int) {
  require 0 <= states <= visits.size, visits.size == chains.runs.size, 0 <= move < chains.moves.size
  decreases states
  claim chains.credit(visits, move, chains.longest_first.size, states)
    == range_list(0, states)
      .sum(at => if lands(chains.runs[at], chains.moves[move]) { visits[at] } else { 0 })

  if states > 0 { credit_is_complete(chains, visits, move, states - 1) }
}

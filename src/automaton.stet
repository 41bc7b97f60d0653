// The Aho-Corasick automaton for a book of moves. A state stands for the longest run of recent
// steps that begins some move, and that's enough to tell which moves have just been landed.
//
// This module knows what the states mean, and never changes their numbers.
part proofs/automaton, proofs/chains

import ./book { Move }
import ./mat { Pad, pad_count }
import ./matching {
  begins_move, is_first_landed, is_next_landed, lands, none_longer, precedes, recent,
}

pub type State = u32
pub const start: State = 0

// A state is fetched this many turns before it's needed.
const fetch_ahead = 12

// The book has more states than a State can number.
pub data TooManyStates {}

pub type Automaton {
  pub readonly next: List<[State; pad_count]>,
  pub readonly last_pads: List<Pad>,  // The pad of every step into each state but the start.
  pub readonly longest_move: Size,
  pub readonly chains: Chains,
  pub readonly moves: ProofOnly<List<Move>>,
  pub readonly runs: ProofOnly<List<List<Pad>>>,  // The steps that each state stands for.
  parents: ProofOnly<List<State>>,
}

// Moves are named by their positions in the book. Those that end at a state form a chain, from the
// longest to the shortest, and then in the book's order. A chain's tail is shared with the states
// of the shorter moves, so the chains take one link for each move, however deeply moves are nested.
pub type Chains {
  pub readonly first: List<Size?>,  // by state
  pub readonly next: List<Size?>,   // by move
  longest_first: List<Size>,        // All the moves, each before those that follow it in its chain.
  pub readonly moves: ProofOnly<List<Move>> = proof_only([]),
  pub readonly runs: ProofOnly<List<List<Pad>>> = proof_only([]),  // by state
}

// Whether each state's chain holds exactly the moves that its run lands, in order.
pub spec fn Chains.are_exact(self) -> Bool {
  @first.size == @runs.size
    and @next.size == @moves.size
    and (every state in 0..@runs.size { is_first_landed(@moves, @runs[state], @first[state]) })
    and (every move in 0..@moves.size { is_next_landed(@moves, move, @next[move]) })
    and is_in_order(@moves, @longest_first)
}

spec fn is_in_order(moves: [Move], order: [Size]) -> Bool {
  opaque

  order.size == moves.size
    and (every move in order { move < moves.size })
    and (every move in 0..moves.size {
      any at in 0..order.size { order[at] == move }
    })
    and every at in 0..order.size {
      every earlier in 0..at { precedes(moves, order[earlier], order[at]) }
    }
}

// Whether the start lands no move, and every step into any other state is on that state's own pad.
pub spec fn Automaton.is_well_formed(self) -> Bool {
  @next.size > 0
    and @last_pads.size == @next.size
    and @chains.first.size == @next.size
    and @chains.first[start] is none
    and every next in @next {
      every pad in 0..pad_count {
        next[pad] < @next.size and (next[pad] == start or @last_pads[next[pad]] == pad)
      }
    }
}

// Whether each state stands for its own run, and each step leads to the state for the recent steps.
pub spec fn Automaton.tracks_recent_steps(self) -> Bool {
  @runs.size == @next.size
    and @runs.size > 0
    and @runs[start].size == 0
    and none_longer(@moves, @longest_move)
    and (every state in 0..@runs.size { begins_move(@moves, @runs[state]) })
    and (every a in 0..@runs.size {
      every b in 0..@runs.size {
        if @runs[a] == @runs[b] { a == b }
      }
    })
    and every state in 0..@runs.size {
      every pad in 0..pad_count {
        @next[state][pad] < @runs.size
          and @runs[@next[state][pad]] == recent(@moves, @runs[state] + [Pad(pad)])
      }
    }
}

pub spec fn Automaton.is_exact(self) -> Bool {
  opaque

  @is_well_formed()
    and @tracks_recent_steps()
    and @chains.moves == @moves
    and @chains.runs == @runs
    and @chains.are_exact()
}

pub fn Automaton.new(moves: [Move]) -> Automaton {
  claim if succeeds { result.moves == moves and result.is_exact() }
  claim if moves.sum(move => move.steps.size) < 1 << 32 { succeeds }

  longest_first = sort_longest_first(moves)
  var automaton = Automaton {
    next: [[start; pad_count]],
    last_pads: [0],
    longest_move: moves.map(move => move.steps.size).max() else 0,
    chains: Chains { first: [none], next: moves.map(_ => none), longest_first },
    moves: proof_only(moves),
    runs: proof_only([[]]),
    parents: proof_only([start]),
  }

  // Moves may share any number of states, so a very large book's lists grow as they go.
  most_states = min(1 + moves.sum(move => move.steps.size), 1 << 20)
  automaton.next.reserve(most_states)
  automaton.chains.first.reserve(most_states)

  var ends = List<State>()
  for id, move in moves {
    invariant automaton.next.size <= 1 + moves[..id].sum(earlier => earlier.steps.size)
    invariant ends.size == id and every earlier in 0..id {
      ends[earlier] < automaton.runs.size and automaton.runs[ends[earlier]] == moves[earlier].steps
    }

    ends.push(automaton.add_path(move.steps))
  }

  spec trie = Trie {
    moves,
    next: automaton.next,
    last_pads: automaton.last_pads,
    runs: automaton.runs,
    parents: automaton.parents,
    ends,
  }

  automaton.chains.add_moves(ends, proof_only(trie))
  automaton.link_fallbacks(proof_only(trie))
  automaton.chains.moves = proof_only(moves)
  automaton.chains.runs = proof_only(automaton.runs)
  proof all_linked(automaton, trie)
  automaton
}

fn sort_longest_first(moves: [Move]) -> List<Size> {
  claim is_in_order(moves, result)

  var order: List<Size> = List.filled_by(moves.size, move => move)
  order.sort_by_int(move => -moves[move].steps.size)
  order
}

pub fn Automaton.into_chains(take self) -> Chains { take @chains }

// Adds steps to the trie, and returns the state that they end at. No edge of a trie leads to the
// start, so until `link_fallbacks` has run, `start` marks an edge that's missing.
fn Automaton.add_path(edit self, steps: [Pad]) -> State {
  proved require is_trie(@next, @last_pads, @runs, @parents) and all_begin_moves(@moves, @runs)
  proved require every size in 0..=steps.size { begins_move(@moves, steps[..size]) }
  proved require @chains.first.size == @next.size and every first in @chains.first { first is none }
  claim is_trie(@next, @last_pads, @runs, @parents) and all_begin_moves(@moves, @runs)
  claim @chains.first.size == @next.size and every first in @chains.first { first is none }
  claim (old @runs).is_prefix_of(@runs)
  claim @next.size <= old @next.size + steps.size
  claim if old @next.size + steps.size <= 1 << 32 { succeeds }
  claim if succeeds { result < @runs.size and @runs[result] == steps }

  var state = start
  for at, pad in steps {
    invariant is_trie(@next, @last_pads, @runs, @parents) and all_begin_moves(@moves, @runs)
    invariant state < @runs.size and @runs[state] == steps[..at]

    if @next[state][pad] == start {
      @next[state][pad] = State.of(@next.size) else fail TooManyStates {}
      @next.push([start; pad_count])
      @last_pads.push(pad)
      @chains.first.push(none)
      @runs = proof_only(@runs + [steps[..at + 1]])
      @parents = proof_only(@parents + [state])
    }

    state = @next[state][pad]
  }

  state
}

// Turns the trie into an automaton. A state's fallback is the state of its longest proper suffix,
// which supplies its missing edges and the tail of its chain. Going breadth first means that a
// fallback is always complete before it's used.
fn Automaton.link_fallbacks(edit self, trie: ProofOnly<Trie>) {
  proved require trie.is_whole() and @next == trie.next
  proved require trie.has_own_chains(@chains.first, @chains.next)
  claim @chains.first.size == trie.runs.size and every state in 0..trie.runs.size {
    is_first_landed(trie.moves, trie.runs[state], @chains.first[state])
  }

  claim @chains.next.size == trie.moves.size
    and every move in 0..trie.moves.size { is_next_landed(trie.moves, move, @chains.next[move]) }
  claim @next.size == trie.next.size and every state in 0..@next.size {
    every pad in 0..pad_count { trie.leads(state, pad, @next[state][pad]) }
  }

  var level = first_level(@next[start], trie), deeper = List<(State, State)>()
  spec size = trie.next.size
  spec var depth = 1
  spec var done = range_list(0, size).map(state => state == start)
  prove every pad in 0..pad_count { trie.leads(start, pad, trie.next[start][pad]) } by {
    start_is_linked(trie, Pad(pad))
  }

  while not level.is_empty() {
    invariant depth > 0 and trie.is_linked(@next, done) and trie.is_level(level, level.size, depth)
    invariant trie.is_chained(@chains.first, @chains.next, done)

    // The shallower states are done, and `level` lists those at this depth. The prover can find
    // the first of these, but it's what `done` means.
    invariant every other in 0..size { done[other] == (trie.runs[other].size < depth) }
    invariant every other in 0..size {
      if trie.runs[other].size == depth { is_listed(level, level.size, other) }
    }

    var count: Size = 0
    for at, (state, fallback) in level {
      // The states that are done have all their edges, and their children make the next level.
      invariant trie.is_linked(@next, done) and trie.is_level(deeper, count, depth + 1)
      invariant every other in 0..size {
        done[other] == (trie.runs[other].size < depth or is_listed(level, at, other))
      }

      invariant every child in 1..size {
        is_listed(deeper, count, child) == is_listed(level, at, trie.parents[child])
      }

      // A fallback is shallower, so an earlier level has linked it.
      prove done[fallback] and not done[state]
      if level.get(at + fetch_ahead) is some((later, its_fallback)) {
        @next.prefetch(later)
        @next.prefetch(its_fallback)
        @chains.first.prefetch(later)
        @chains.first.prefetch(its_fallback)
      }

      proof fallback_lands_the_rest(trie, state, fallback, @chains.first[fallback])
      @chains.extend(state, @chains.first[fallback], trie, proof_only(done))
      link_state(edit @next, state, fallback, edit deeper, edit count, trie, proof_only(done))
      spec done = done.with_item_at(state, true)
    }

    deeper.truncate(count)
    swap(edit level, edit deeper)
    spec depth += 1
  }

  // A state that was any deeper would have had an ancestor in the empty level.
  prove every state in 0..size { done[state] } by {
    if trie.runs[state].size >= depth { has_ancestor(trie, state, depth) }
  }
}

// Returns the start's children, which all fall back to it.
fn first_level(children: [State; pad_count], trie: ProofOnly<Trie>) -> List<(State, State)> {
  proved require trie.is_whole() and children == trie.next[start]
  claim trie.is_level(result, result.size, 1)
  claim every state in 0..trie.runs.size {
    if trie.runs[state].size == 1 { is_listed(result, result.size, state) }
  }

  var level = List<(State, State)>()
  for pad in 0..pad_count {
    invariant trie.is_level(level, level.size, 1)
    invariant every at in 0..level.size { trie.last_pads[level[at].0] < pad }
    invariant every earlier in 0..pad {
      children[earlier] == start or is_listed(level, level.size, children[earlier])
    }

    if children[pad] != start { level.push((children[pad], start)) }
  }

  level
}

// Gives a state its missing edges, and adds its children and their fallbacks to the first `count`
// entries of `deeper`.
inline fn link_state(
  edit next: [[State; pad_count]],
  state: State,
  fallback: State,
  edit deeper: List<(State, State)>,
  edit count: Size,
  trie: ProofOnly<Trie>,
  done: ProofOnly<List<Bool>>,
) {
  proved require trie.is_whole() and trie.falls_back(state, fallback)
  proved require trie.is_linked(next, done) and done[fallback] and not done[state]
  proved require trie.is_level(deeper, count, trie.runs[state].size + 1)
  proved require every at in 0..count { trie.parents[deeper[at].0] != state }
  claim trie.is_linked(next, done.with_item_at(state, true))
  claim trie.is_level(deeper, count, trie.runs[state].size + 1)
  claim every child in 1..next.size {
    is_listed(deeper, count, child)
      == (is_listed(old deeper, old count, child) or trie.parents[child] == state)
  }

  if deeper.size < count + pad_count { deeper.grow_by(1024, (start, start)) }

  // A missing child is stored too, and then overwritten, so that it needs no branch.
  (children, detours) = (next[state], next[fallback])

  for pad in 0..pad_count {
    invariant every earlier in 0..pad { trie.leads(state, earlier, next[state][earlier]) }

    invariant every child in 1..next.size {
      is_listed(deeper, count, child)
        == (is_listed(old deeper, old count, child)
          or (trie.parents[child] == state and trie.last_pads[child] < pad))
    }

    proof takes_detour(trie, state, fallback, Pad(pad), detours[pad])
    deeper[count] = (children[pad], detours[pad])
    count += Int(children[pad] != start)

    next[state][pad] = children[pad] + detours[pad] * u32(children[pad] == start)
  }
}

// Gives each state a chain of just the moves whose steps are its whole run.
fn Chains.add_moves(edit self, ends: [State], trie: ProofOnly<Trie>) {
  proved require trie.is_whole() and ends == trie.ends
  proved require @next.size == ends.size and @first.size == trie.runs.size
  proved require every first in @first { first is none }
  claim trie.has_own_chains(@first, @next)

  // Going backward leaves moves with the same steps chained in the book's order.
  for move, end in reverse ends {
    invariant every state in 0..@first.size { ends_first(ends, state, move, @first[state]) }

    @next[move] = @first[end]
    @first[end] = move
  }
}

fn Chains.extend(
  edit self,
  state: State,
  tail: Size?,
  trie: ProofOnly<Trie>,
  done: ProofOnly<List<Bool>>,
) {
  proved require trie.is_whole() and trie.is_chained(@first, @next, done)
  proved require state < done.size and not done[state] and trie.is_tail(state, tail)
  claim trie.is_chained(@first, @next, done.with_item_at(state, true))

  proof first_is_landed(trie, state, @first[state], tail)
  some(first) = @first[state] else {
    @first[state] = tail
    return
  }

  var last = first
  while @next[last] is some(later) {
    invariant last < @next.size and trie.ends[last] == state

    last = later
  }

  prove every move in 0..@next.size {
    if trie.ends[move] == state {
      is_next_landed(trie.moves, move, if move == last { tail } else { @next[move] })
    }
  } by {
    next_is_landed(trie, move, @next[move], tail)
  }

  @next[last] = tail
}

// Returns whether a step into this state lands a move.
pub fn Chains.lands(self, state: State) -> Bool { @first[state] is not none }

// Keeps only these states' chains, and from then on names each state by its position in the list.
pub fn Chains.keep(edit self, states: [State]) {
  claim @moves == old @moves
  claim if (old self).are_exact() and every state in states { state < old @runs.size } {
    @are_exact()
      and @runs.size == states.size
      and every at in 0..states.size { @runs[at] == (old @runs)[states[at]] }
  }

  @first = states.map(state => @first[state])
  @runs = proof_only(states.map(state => if state < @runs.size { @runs[state] } else { [] }))
}

// Returns how often each move was landed, given how often each state was visited. It takes the same
// time however many landings there were.
pub fn Chains.count_landings(self, visits: [Int]) -> List<Int> {
  require visits.size == @first.size
  proved require @are_exact()
  claim result.size == @moves.size and every move in 0..@moves.size {
    result[move] == matching.visits_that_land(@runs, visits, @moves[move])
  }

  var landings = List.filled(@next.size, 0)
  for state, first in @first {
    prove every id in 0..landings.size {
      @reaches(state, id, 0) == (first is some(head) and head == id)
    } by {
      first_is_reached(self, state, id)
    }

    if first is some(move) { landings[move] += visits[state] }
  }

  for turn, move in @longest_first {
    invariant every id in 0..landings.size {
      landings[id] == @credit(visits, id, turn, visits.size)
    }

    prove every id in 0..landings.size {
      @credit(visits, id, turn + 1, visits.size)
        == @credit(visits, id, turn, visits.size)
          + if @passes_to(turn, id) { @credit(visits, move, turn, visits.size) } else { 0 }
    } by {
      credit_is_passed_on(self, visits, id, turn, visits.size)
    }

    if @next[move] is some(tucked) { landings[tucked] += landings[move] }
  }

  prove every id in 0..landings.size {
    landings[id] == matching.visits_that_land(@runs, visits, @moves[id])
  } by {
    credit_is_complete(self, visits, id, visits.size)
  }

  landings
}

// Why the trie, and then its fallbacks, give each state the right transitions and the right chain.
part of automaton

// Each state but the start has one edge into it, from its parent, and there are no other edges.
spec fn is_trie(
  next: [[State; pad_count]],
  last_pads: [Pad],
  runs: [List<Pad>],
  parents: [State],
) -> Bool {
  0 < next.size <= 1 << 32
    and last_pads.size == next.size
    and runs.size == next.size
    and parents.size == next.size
    and runs[start].size == 0
    and (every state in 1..next.size {
      parents[state] < state
        and next[parents[state]][last_pads[state]] == state
        and runs[state] == runs[parents[state]] + [last_pads[state]]
    })
    and every state in 0..next.size {
      every pad in 0..pad_count {
        child = next[state][pad]
        child < next.size
          and (child == start or (parents[child] == state and last_pads[child] == pad))
      }
    }
}

spec fn all_begin_moves(moves: [Move], runs: [List<Pad>]) -> Bool {
  every state in 0..runs.size { begins_move(moves, runs[state]) }
}

// The whole book's trie, as it was before any fallback was linked.
spec data Trie {
  moves: List<Move>,
  next: List<[State; pad_count]>,
  last_pads: List<Pad>,
  runs: List<List<Pad>>,
  parents: List<State>,
  ends: List<State>,
}

spec fn Trie.is_whole(self) -> Bool {
  0 < @next.size <= 1 << 32
    and @runs.size == @next.size
    and @last_pads.size == @next.size
    and @parents.size == @next.size
    and @ends.size == @moves.size
    and @runs[start].size == 0
    and @has_every_move()
}

spec fn Trie.has_every_move(self) -> Bool {
  opaque

  is_trie(@next, @last_pads, @runs, @parents)
    and all_begin_moves(@moves, @runs)
    and @ends.size == @moves.size
    and every move in 0..@moves.size {
      @ends[move] < @runs.size and @runs[@ends[move]] == @moves[move].steps
    }
}

proof fn runs_differ(trie: Trie, a: Int, b: Int) {
  require trie.is_whole(), 0 <= a < trie.runs.size, 0 <= b < trie.runs.size
  decreases a
  claim if trie.runs[a] == trie.runs[b] { a == b }

  if a > 0 and b > 0 and trie.runs[a] == trie.runs[b] {
    runs_differ(trie, trie.parents[a], trie.parents[b])
  }
}

// The state for the first `depth` steps of another's run.
spec fn Trie.ancestor(self, state: Int, depth: Int) -> Int {
  decreases max(state, 0)

  if 0 < state < @runs.size
      and state < @parents.size
      and @parents[state] < state
      and @runs[state].size > depth {
    @ancestor(@parents[state], depth)
  } else {
    state
  }
}

proof fn has_ancestor(trie: Trie, state: Int, depth: Int) {
  require trie.is_whole(), 0 <= state < trie.runs.size, 0 <= depth <= trie.runs[state].size
  decreases state
  claim 0 <= trie.ancestor(state, depth) < trie.runs.size
  claim trie.runs[trie.ancestor(state, depth)] == trie.runs[state][..depth]

  if trie.runs[state].size > depth { has_ancestor(trie, trie.parents[state], depth) }
}

// There's an edge just where a run goes on to begin a move.
proof fn has_edge(trie: Trie, state: Int, pad: Pad) {
  require trie.is_whole(), 0 <= state < trie.runs.size
  claim trie.next[state][pad] < trie.runs.size
  claim if trie.next[state][pad] != start {
    child = trie.next[state][pad]
    trie.runs[child] == trie.runs[state] + [pad]
      and trie.last_pads[child] == pad
      and trie.parents[child] == state
  }

  claim (trie.next[state][pad] != start) == begins_move(trie.moves, trie.runs[state] + [pad])

  run = trie.runs[state] + [pad]
  edge = trie.next[state][pad]
  prove every move in 0..trie.moves.size {
    if run.is_prefix_of(trie.moves[move].steps) { edge != start }
  } by {
    has_ancestor(trie, trie.ends[move], run.size)
    found = trie.ancestor(trie.ends[move], run.size)
    runs_differ(trie, trie.parents[found], state)
  }
}

// Whether a step on this pad should lead from one state to the other.
spec fn Trie.leads(self, from: Int, pad: Int, to: Int) -> Bool {
  opaque

  0 <= from < @runs.size
    and 0 <= to < @runs.size
    and to < @last_pads.size
    and 0 <= pad < pad_count
    and @runs[to] == recent(@moves, @runs[from] + [Pad(pad)])
    and (to == start or @last_pads[to] == pad)
}

spec fn Trie.falls_back(self, state: Int, fallback: Int) -> Bool {
  0 < state < @runs.size
    and 0 <= fallback < @runs.size
    and @runs[fallback].size < @runs[state].size
    and is_fallback(@moves, @runs[state], @runs[fallback])
}

spec fn is_fallback(moves: [Move], run: [Pad], shorter: [Pad]) -> Bool {
  opaque

  run.size > 0 and shorter == recent(moves, run[1..])
}

proof fn start_is_linked(trie: Trie, pad: Pad) {
  require trie.is_whole()
  claim trie.leads(start, pad, trie.next[start][pad])
  claim if trie.next[start][pad] != start {
    trie.falls_back(trie.next[start][pad], start) and trie.runs[trie.next[start][pad]].size == 1
  }

  has_edge(trie, start, pad)
}

// Where the fallback goes is either where the state should go, or its child's fallback.
proof fn takes_detour(trie: Trie, state: Int, fallback: Int, pad: Pad, detour: Int) {
  require trie.is_whole(), trie.falls_back(state, fallback), trie.leads(fallback, pad, detour)
  claim if trie.next[state][pad] == start {
    trie.leads(state, pad, detour)
  } else {
    child = trie.next[state][pad]
    trie.leads(state, pad, child)
      and trie.falls_back(child, detour)
      and trie.runs[child].size == trie.runs[state].size + 1
      and trie.parents[child] == state
      and trie.last_pads[child] == pad
  }

  has_edge(trie, state, pad)
  matching.recent_is_enough(trie.moves, trie.runs[state][1..], pad)
}

// The states that are done have all their transitions, and the others are as in the trie.
spec fn Trie.is_linked(self, next: [[State; pad_count]], done: [Bool]) -> Bool {
  next.size == @next.size and done.size == next.size and every state in 0..next.size {
    every pad in 0..pad_count {
      if done[state] {
        @leads(state, pad, next[state][pad])
      } else {
        next[state][pad] == @next[state][pad]
      }
    }
  }
}

// Whether the first `count` entries are different states of one depth, with their fallbacks.
spec fn Trie.is_level(self, level: [(State, State)], count: Int, depth: Int) -> Bool {
  0 <= count <= level.size
    and (every at in 0..count {
      @falls_back(level[at].0, level[at].1) and @runs[level[at].0].size == depth
    })
    and every at in 0..count {
      every other in 0..at { level[other].0 != level[at].0 }
    }
}

spec fn is_listed(level: [(State, State)], count: Int, state: Int) -> Bool {
  any at in 0..min(count, level.size) { level[at].0 == state }
}

proof fn all_linked(machine: Automaton, trie: Trie) {
  require trie.is_whole(),
    machine.runs == trie.runs,
    machine.moves == trie.moves,
    machine.last_pads == trie.last_pads
  require machine.next.size == trie.next.size, none_longer(machine.moves, machine.longest_move)
  require machine.chains.first.size == trie.next.size,
    is_first_landed(trie.moves, trie.runs[start], machine.chains.first[start])
  require every state in 0..trie.next.size {
    every pad in 0..pad_count { trie.leads(state, pad, machine.next[state][pad]) }
  }

  claim machine.is_well_formed() and machine.tracks_recent_steps()

  prove every a in 0..trie.runs.size {
    every b in 0..trie.runs.size {
      if trie.runs[a] == trie.runs[b] { a == b }
    }
  } by {
    runs_differ(trie, a, b)
  }
}

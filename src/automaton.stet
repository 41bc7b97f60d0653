// The Aho-Corasick automaton for a book of moves. A state stands for the longest run of recent
// steps that begins some move, and that's enough to tell which moves have just been landed.
//
// This module knows what the states mean, and never changes their numbers.
import ./book { Move }
import ./mat { Pad, pad_count }

pub type State = u32
pub const start: State = 0

// A state is fetched this many turns before it's needed.
const fetch_ahead = 12

// The book has more states than a State can number.
pub data TooManyStates {}

pub type Automaton {
  pub readonly next: List<[State; pad_count]>,
  pub readonly last_pads: List<Pad>,  // The pad of every step into each state but the start.
  pub readonly longest_move: Size,
  pub readonly chains: Chains,
}

// Moves are named by their positions in the book. Those that end at a state form a chain, from the
// longest to the shortest, and then in the book's order. A chain's tail is shared with the states
// of the shorter moves, so the chains take one link for each move, however deeply moves are nested.
pub type Chains {
  pub readonly first: List<Size?>,  // by state
  pub readonly next: List<Size?>,   // by move
  longest_first: List<Size>,        // All the moves, each before those that follow it in its chain.
}

// Whether the start lands no move, and every step into any other state is on that state's own pad.
pub spec fn Automaton.is_well_formed(self) -> Bool {
  @next.size > 0
    and @last_pads.size == @next.size
    and @chains.first.size == @next.size
    and @chains.first[start] is none
    and every next in @next {
      every pad in 0..pad_count {
        next[pad] < @next.size and (next[pad] == start or @last_pads[next[pad]] == pad)
      }
    }
}

pub fn Automaton.new(moves: [Move]) -> Automaton {
  tested claim if succeeds { result.is_well_formed() }

  var longest_first: List<Size> = List.filled_by(moves.size, move => move)
  longest_first.sort_by_int(move => -moves[move].steps.size)
  var automaton = Automaton {
    next: [[start; pad_count]],
    last_pads: [0],
    longest_move: moves.map(move => move.steps.size).max() else 0,
    chains: Chains { first: [none], next: moves.map(_ => none), longest_first },
  }

  // Moves may share any number of states, so a very large book's lists grow as they go.
  most_states = min(1 + moves.sum(move => move.steps.size), 1 << 20)
  automaton.next.reserve(most_states)
  automaton.chains.first.reserve(most_states)

  var ends = List<State>()
  for move in moves { ends.push(automaton.add_path(move.steps)) }

  // Going backward leaves moves with the same steps chained in the book's order.
  for move, end in reverse ends {
    automaton.chains.next[move] = automaton.chains.first[end]
    automaton.chains.first[end] = move
  }

  automaton.link_fallbacks()
  automaton
}

pub fn Automaton.into_chains(take self) -> Chains { take @chains }

// Adds steps to the trie, and returns the state that they end at. No edge of a trie leads to the
// start, so until `link_fallbacks` has run, `start` marks an edge that's missing.
fn Automaton.add_path(edit self, steps: [Pad]) -> State {
  var state = start
  for pad in steps {
    if @next[state][pad] == start {
      @next[state][pad] = State.of(@next.size) else fail TooManyStates {}
      @next.push([start; pad_count])
      @last_pads.push(pad)
      @chains.first.push(none)
    }

    state = @next[state][pad]
  }

  state
}

// Turns the trie into an automaton. A state's fallback is the state of its longest proper suffix,
// which supplies its missing edges and the tail of its chain. Going breadth first means that a
// fallback is always complete before it's used.
fn Automaton.link_fallbacks(edit self) {
  var level = @next[start].filter(child => child != start).map(child => (child, start))
  var deeper = List<(State, State)>()
  while not level.is_empty() {
    var count: Size = 0
    for at, (state, fallback) in level {
      if level.get(at + fetch_ahead) is some((later, its_fallback)) {
        @next.prefetch(later)
        @next.prefetch(its_fallback)
        @chains.first.prefetch(later)
        @chains.first.prefetch(its_fallback)
      }

      @chains.extend(state, @chains.first[fallback])
      if deeper.size < count + pad_count { deeper.grow_by(1024, (start, start)) }

      // A missing child is stored too, and then overwritten, so that it needs no branch.
      (children, detours) = (@next[state], @next[fallback])
      for pad in 0..pad_count {
        deeper[count] = (children[pad], detours[pad])
        count += Int(children[pad] != start)
        @next[state][pad] = children[pad] + detours[pad] * u32(children[pad] == start)
      }
    }

    deeper.truncate(count)
    swap(edit level, edit deeper)
  }
}

fn Chains.extend(edit self, state: State, tail: Size?) {
  some(first) = @first[state] else {
    @first[state] = tail
    return
  }

  var last = first
  while @next[last] is some(later) { last = later }
  @next[last] = tail
}

// Returns whether a step into this state lands a move.
pub fn Chains.lands(self, state: State) -> Bool { @first[state] is not none }

// Keeps only these states' chains, and from then on names each state by its position in the list.
pub fn Chains.keep(edit self, states: [State]) { @first = states.map(state => @first[state]) }

// Returns how often each move was landed, given how often each state was visited. It takes the same
// time however many landings there were.
pub fn Chains.count_landings(self, visits: [Int]) -> List<Int> {
  require visits.size == @first.size

  var landings = List.filled(@next.size, 0)
  for state, first in @first {
    if first is some(move) { landings[move] += visits[state] }
  }

  for move in @longest_first {
    if @next[move] is some(tucked) { landings[tucked] += landings[move] }
  }

  landings
}

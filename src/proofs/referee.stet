// Why stopping only where a turn's chains meet scores what trying every move would.
part of referee

// Whether a move is in the chain that begins with `head`.
spec fn holds(moves: [Move], head: Int, id: Int) -> Bool {
  0 <= head <= id < moves.size and lands(moves[head].steps, moves[id])
}

spec fn hold_the_same(moves: [Move], a: Int, b: Int, from: Int) -> Bool {
  every id in from..moves.size { holds(moves, a, id) == holds(moves, b, id) }
}

spec fn length_from(moves: [Move], head: Int, from: Int) -> Int {
  decreases moves.size - from

  if not (0 <= from < moves.size) { return 0 }
  length_from(moves, head, from + 1) + Int(holds(moves, head, from))
}

spec fn worth_from(moves: [Move], head: Int, from: Int) -> Int {
  decreases moves.size - from

  if not (0 <= from < moves.size) { return 0 }
  worth_from(moves, head, from + 1)
    + if holds(moves, head, from) { worth_of(moves[from].steps) } else { 0 }
}

spec fn is_link(moves: [Move], at: Int, link: Link) -> Bool {
  opaque

  min(at + 1, moves.size) <= link.next <= link.leap <= moves.size
    and hold_the_same(moves, at, link.next, at + 1)
    and hold_the_same(moves, at, link.leap, link.leap)
    and link.length == length_from(moves, at, at)
    and link.worth == worth_from(moves, at, at)
}

spec fn are_links(moves: [Move], links: [Link], from: Int) -> Bool {
  from >= 0
    and links.size == moves.size + 1
    and every at in from..links.size { is_link(moves, at, links[at]) }
}

spec fn are_marked(counts: [Int], marks: [u8]) -> Bool {
  marks.size == counts.size
    and every at in 0..counts.size { counts[at] >= 0 and (marks[at] == 1) == (counts[at] > 0) }
}

// The counts of the first `heads` moves, where their chains hold this one.
spec fn credit(moves: [Move], counts: [Int], id: Int, heads: Int) -> Int {
  if not (0 < heads <= counts.size) { return 0 }
  credit(moves, counts, id, heads - 1)
    + if holds(moves, heads - 1, id) { counts[heads - 1] } else { 0 }
}

spec fn are_counted(moves: [Move], counts: [Int], dance: [Pad]) -> Bool {
  counts.size == moves.size and every id in 0..moves.size {
    credit(moves, counts, id, counts.size) == times_landed(dance, moves[id])
  }
}

// Whether this is the first move with a count, and those from it on are still owed every landing.
spec fn is_due(moves: [Move], counts: [Int], dance: [Pad], move: Int) -> Bool {
  0 <= move <= moves.size
    and counts.size == moves.size
    and (every id in 0..move { counts[id] == 0 })
    and (move == moves.size or counts[move] > 0)
    and every id in move..moves.size {
      credit(moves, counts, id, counts.size) == times_landed(dance, moves[id])
    }
}

spec fn score_before(moves: [Move], dance: [Pad], repeats: Limit?, stop: Int) -> Int {
  if 0 <= stop <= moves.size { score_of(moves[..stop], dance, repeats) } else { 0 }
}

proof fn ending_sorts_first(steps: [Pad], move: Move) {
  claim if lands(steps, move) and move.steps.size < steps.size {
    move.steps.reversed() < steps.reversed()
  }
}

proof fn first_holds_all(moves: [Move], steps: [Pad], first: Size) {
  require is_in_chain_order(moves), is_first_landed(moves, steps, first)
  claim first < moves.size
    and every id in 0..moves.size { holds(moves, first, id) == lands(steps, moves[id]) }
}

proof fn next_holds_the_rest(moves: [Move], move: Int, link: Size?) {
  require is_in_chain_order(moves), is_next_landed(moves, move, link)

  spec next = link else moves.size
  claim 0 <= move < next <= moves.size and hold_the_same(moves, move, next, move + 1)
  claim holds(moves, move, move)
}

proof fn same_sums(moves: [Move], a: Int, b: Int, from: Int) {
  require 0 <= from <= moves.size, b <= moves.size, hold_the_same(moves, a, b, from)
  decreases moves.size - from
  claim length_from(moves, a, from) == length_from(moves, b, max(b, from))
  claim worth_from(moves, a, from) == worth_from(moves, b, max(b, from))

  if from < moves.size { same_sums(moves, a, b, from + 1) }
}

proof fn credit_changes(moves: [Move], counts: [Int], head: Int, count: Int, id: Int, heads: Int) {
  require 0 <= head < counts.size, 0 <= heads <= counts.size
  decreases heads
  claim credit(moves, counts.with_item_at(head, count), id, heads)
    == credit(moves, counts, id, heads)
      + if head < heads and holds(moves, head, id) { count - counts[head] } else { 0 }

  if heads > 0 { credit_changes(moves, counts, head, count, id, heads - 1) }
}

proof fn has_no_credit(moves: [Move], counts: [Int], id: Int, heads: Int) {
  require 0 <= heads <= counts.size, id < counts.size, every head in 0..id + 1 { counts[head] == 0 }
  decreases heads
  claim credit(moves, counts, id, heads) == 0

  if heads > 0 { has_no_credit(moves, counts, id, heads - 1) }
}

proof fn nothing_is_counted(moves: [Move], counts: [Int]) {
  require counts.size == moves.size, every count in counts { count == 0 }
  claim are_counted(moves, counts, [])
}

proof fn counts_a_step(table: Table, chains: Chains, counts: [Int], earlier: [Pad], pad: Pad) {
  spec (moves, dance) = (table.machine.moves, earlier + [pad])
  spec row = table.walked(table.start, dance)

  require table.has_chains(chains), is_in_chain_order(moves), are_counted(moves, counts, earlier)

  claim row == table.cells.row_after(table.walked(table.start, earlier), pad)
  claim if 0 <= row < chains.first.size and chains.first[row] is some(move) {
    move < counts.size and are_counted(moves, counts.with_item_at(move, counts[move] + 1), dance)
  } else {
    are_counted(moves, counts, dance)
  }

  layout.walk_lands(table, dance)
  prove dance[..dance.size - 1] == earlier
  prove every id in 0..moves.size {
    times_landed(dance, moves[id])
      == times_landed(earlier, moves[id]) + Int(lands(dance, moves[id]))
  } by {
    matching.one_more_step(dance, moves[id])
  }

  if row < chains.first.size and chains.first[row] is some(move) {
    first_holds_all(moves, table.run(row), move)
    prove every id in 0..moves.size {
      credit(moves, counts.with_item_at(move, counts[move] + 1), id, counts.size)
        == times_landed(dance, moves[id])
    } by {
      credit_changes(moves, counts, move, counts[move] + 1, id, counts.size)
    }
  }
}

proof fn earns_nothing(moves: [Move], counts: [Int], dance: [Pad], repeats: Limit?, stop: Int) {
  require are_counted(moves, counts, dance),
    0 <= stop <= moves.size,
    every id in 0..stop { counts[id] == 0 }
  claim score_before(moves, dance, repeats, stop) == 0

  prove every id in 0..stop {
    earned(moves[id], times_landed(dance, moves[id]), repeats) == 0
  } by {
    has_no_credit(moves, counts, id, counts.size)
  }
}

// Up to the next count, the moves in this one's chain have its landings, and the others have none.
// Those after that are owed the same once the count is passed on.
proof fn passes_on(moves: [Move], counts: [Int], dance: [Pad], move: Int, stop: Int, rest: Int) {
  require is_due(moves, counts, dance, move), move < stop <= rest <= moves.size
  require hold_the_same(moves, move, rest, stop), every id in move + 1..stop { counts[id] == 0 }

  spec taken = counts.with_item_at(move, 0)
  spec passed = if rest < moves.size {
    taken.with_item_at(rest, taken[rest] + counts[move])
  } else {
    taken
  }

  claim has_landings(moves, dance, move, move, stop, counts[move])
  claim every id in stop..moves.size {
    credit(moves, passed, id, counts.size) == times_landed(dance, moves[id])
  }

  prove has_landings(moves, dance, move, move, stop, counts[move]) by {
    prove every id in move..stop {
      times_landed(dance, moves[id]) == if holds(moves, move, id) { counts[move] } else { 0 }
    } by {
      credit_changes(moves, counts, move, 0, id, counts.size)
      has_no_credit(moves, taken, id, counts.size)
    }
  }

  prove every id in stop..moves.size {
    credit(moves, passed, id, counts.size) == times_landed(dance, moves[id])
  } by {
    credit_changes(moves, counts, move, 0, id, counts.size)
    if rest < moves.size {
      credit_changes(moves, taken, rest, taken[rest] + counts[move], id, counts.size)
    }
  }
}

spec fn has_landings(
  moves: [Move],
  dance: [Pad],
  head: Int,
  from: Int,
  stop: Int,
  landings: Int,
) -> Bool {
  0 <= from <= stop <= moves.size and every id in from..stop {
    times_landed(dance, moves[id]) == if holds(moves, head, id) { landings } else { 0 }
  }
}

proof fn scores_at_once(
  moves: [Move],
  dance: [Pad],
  repeats: Limit?,
  head: Int,
  from: Int,
  stop: Int,
  landings: Int,
) {
  require has_landings(moves, dance, head, from, stop, landings), landings > 0
  decreases stop - from
  claim score_before(moves, dance, repeats, stop) - score_before(moves, dance, repeats, from)
    == paid_for(landings, repeats) * (worth_from(moves, head, from) - worth_from(moves, head, stop))
      + 10 * (length_from(moves, head, from) - length_from(moves, head, stop))

  if from < stop {
    scores_at_once(moves, dance, repeats, head, from + 1, stop, landings)
  }
}

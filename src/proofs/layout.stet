// Why a table follows its automaton, both as it's built and once its rows have moved.
part of layout

spec fn row_of(machine: Automaton, blocks: [Block], state: Int) -> Int {
  if 0 <= state < blocks.size and state < machine.last_pads.size {
    blocks[state] * pad_count + machine.last_pads[state]
  } else {
    0
  }
}

// Whether each state has a row of its own, on the right side of the divide.
spec fn is_placed(
  machine: Automaton,
  blocks: [Block],
  landing_blocks: Int,
  block_count: Int,
) -> Bool {
  blocks.size == machine.next.size
    and blocks.size == machine.last_pads.size
    and blocks.size > 0
    and (every state in 0..blocks.size {
      blocks[state] < block_count
        and (blocks[state] < landing_blocks) == lands_at(machine, state)
        and (blocks[state] == landing_blocks) == (state == automaton.start)
    })
    and every a in 0..blocks.size {
      every b in 0..a {
        machine.last_pads[a] != machine.last_pads[b] or blocks[a] != blocks[b]
      }
    }
}

// Whether each state is in its row, and the start is in all the others.
spec fn fills_rows(machine: Automaton, blocks: [Block], states: [State]) -> Bool {
  (every state in 0..blocks.size {
    row_of(machine, blocks, state) < states.size and states[row_of(machine, blocks, state)] == state
  })
    and every row in 0..states.size {
      states[row] == automaton.start
        or (states[row] < blocks.size and row == row_of(machine, blocks, states[row]))
    }
}

proof fn new_cells_are_right(
  machine: Automaton,
  blocks: [Block],
  landing_blocks: Int,
  block_count: Int,
  states: [State],
  cells: Cells,
) {
  require machine.is_well_formed(), is_placed(machine, blocks, landing_blocks, block_count)
  require states.size == block_count * pad_count, fills_rows(machine, blocks, states)
  require every row in 0..states.size {
    every pad in 0..pad_count {
      cells.row_after(row, pad) == blocks[machine.next[states[row]][pad]] * pad_count + pad
    }
  }

  claim 0 <= landing_blocks < block_count and states[landing_blocks * pad_count] == automaton.start
  claim cells.follow(states, machine) and cells.treat_copies_alike(states)
  claim cells.divide_at(landing_blocks * pad_count, states, machine)
}

// Whether a column lists each block once, on its own side of the divide.
spec fn is_ranking(column: [Block], size: Int, landing_blocks: Int) -> Bool {
  column.size == size
    and (every now in 0..size {
      column[now] < size and (now < landing_blocks) == (column[now] < landing_blocks)
    })
    and (every now in 0..size {
      every earlier in 0..now { column[earlier] != column[now] }
    })
    and lists_every_block(column)
}

spec fn lists_every_block(column: [Block]) -> Bool {
  opaque

  every was in 0..column.size {
    any now in 0..column.size { column[now] == was }
  }
}

// Whether the first `count` rows of a pad's column have moved.
spec fn has_moved(
  column: [Block],
  pad: Int,
  count: Int,
  before: [State],
  new_blocks: [Block],
  states: [State],
) -> Bool {
  pad >= 0
    and count <= column.size
    and new_blocks.size == before.size
    and states.size == before.size
    and every now in 0..count {
      (from, to) = (column[now] * pad_count + pad, now * pad_count + pad)
      from < before.size
        and to < before.size
        and new_blocks[from] == now
        and states[to] == before[from]
    }
}

spec data Moving { columns: List<List<Block>>, new_blocks: List<Block> }

// The number that a row had before it moved.
spec fn Moving.was(self, row: Int) -> Int {
  opaque

  (block, pad) = (row / pad_count, row % pad_count)
  if row >= 0 and pad < @columns.size and block < @columns[pad].size {
    @columns[pad][block] * pad_count + pad
  } else {
    0
  }
}

// The number that a row moves to.
spec fn Moving.now(self, row: Int) -> Int {
  opaque

  if 0 <= row < @new_blocks.size { @new_blocks[row] * pad_count + row % pad_count } else { 0 }
}

// Whether `was` undoes `now`, and neither crosses the divide.
spec fn Moving.pairs_rows(self, divide: Int) -> Bool {
  (every row in 0..@new_blocks.size {
    0 <= @was(row) < @new_blocks.size and (@was(row) < divide) == (row < divide)
  })
    and every row in 0..@new_blocks.size {
      0 <= @now(row) < @new_blocks.size and @was(@now(row)) == row
    }
}

proof fn rows_are_paired(moving: Moving, landing_blocks: Int) {
  require moving.columns.size == pad_count, moving.new_blocks.size % pad_count == 0
  require every pad in 0..pad_count {
    is_ranking(moving.columns[pad], moving.new_blocks.size / pad_count, landing_blocks)
  }

  require every pad in 0..pad_count {
    every now in 0..moving.columns[pad].size {
      moving.new_blocks[moving.columns[pad][now] * pad_count + pad] == now
    }
  }

  claim moving.pairs_rows(landing_blocks * pad_count)

  prove every row in 0..moving.new_blocks.size {
    0 <= moving.now(row) < moving.new_blocks.size and moving.was(moving.now(row)) == row
  } by {
    (block, pad) = (row / pad_count, row % pad_count)
    column = moving.columns[pad]
    prove lists_every_block(column) and block < column.size
    prove any now in 0..column.size { column[now] == block }
    if column.find_where(was => was == block) is some(now) {
      prove moving.new_blocks[row] == now
      prove moving.now(row) == now * pad_count + pad
      prove moving.now(row) / pad_count == now and moving.now(row) % pad_count == pad
    }
  }
}

spec fn Moving.rewrites(self, table: Table, cells: Cells, states: [State]) -> Bool {
  states.size == table.meanings.size
    and @new_blocks.size == states.size
    and @pairs_rows(table.landing_blocks * pad_count)
    and (every row in 0..states.size { states[row] == table.meanings[@was(row)] })
    and every row in 0..states.size {
      every pad in 0..pad_count {
        cells.row_after(row, pad) == @now(table.cells.row_after(@was(row), pad))
      }
    }
}

proof fn moved_cells_are_right(table: Table, moving: Moving, cells: Cells, states: [State]) {
  require moving.rewrites(table, cells, states)
  claim every machine: Automaton {
    if table.cells.follow(table.meanings, machine) { cells.follow(states, machine) }
  }

  claim cells.follow(states, table.machine) and cells.treat_copies_alike(states)
  claim cells.divide_at(table.landing_blocks * pad_count, states, table.machine)
  claim every was in 0..states.size {
    any now in 0..states.size {
      states[now] == table.meanings[was]
        and (now < table.landing_blocks * pad_count) == (was < table.landing_blocks * pad_count)
    }
  }
}

proof fn step_tracks(table: Table, row: Int, pad: Pad) {
  require table.has_row(row)
  claim table.has_row(table.cells.row_after(row, pad))
  claim table.run(table.cells.row_after(row, pad))
    == recent(table.machine.moves, table.run(row) + [pad])
  claim recent(table.machine.moves, table.run(row)) == table.run(row)
}

// A walk ends at a row for the recent steps.
pub proof fn walk_tracks(table: Table, from: Int, steps: [Pad]) {
  require table.has_row(from)
  decreases steps.size
  claim table.has_row(table.walked(from, steps))
  claim table.run(table.walked(from, steps)) == recent(table.machine.moves, table.run(from) + steps)

  if steps.size > 0 {
    (earlier, pad) = (steps[..steps.size - 1], steps[steps.size - 1])
    walk_tracks(table, from, earlier)

    // The last step goes by the earlier row's run, which is as good as all the earlier steps.
    step_tracks(table, table.walked(from, earlier), pad)
    matching.recent_is_enough(table.machine.moves, table.run(from) + earlier, pad)
  }
}

// Two pieces lead where they would all at once, and make the same visits.
pub proof fn pieces_join(table: Table, from: Int, first: [Pad], second: [Pad]) {
  decreases second.size
  claim table.walked(from, first + second) == table.walked(table.walked(from, first), second)
  claim every row in 0..table.meanings.size {
    table.visits(from, first + second, row)
      == table.visits(from, first, row) + table.visits(table.walked(from, first), second, row)
  }

  if second.size > 0 { pieces_join(table, from, first, second[..second.size - 1]) }
}

// Two rows for the same run can't be told apart by the steps that follow.
pub proof fn copies_walk_alike(table: Table, a: Int, b: Int, steps: [Pad]) {
  require table.has_row(a), table.has_row(b), table.run(a) == table.run(b)
  decreases steps.size
  claim steps.size == 0 or table.walked(a, steps) == table.walked(b, steps)
  claim every row in 0..table.meanings.size {
    table.visits(a, steps, row) == table.visits(b, steps, row)
  }

  if steps.size > 0 { copies_walk_alike(table, a, b, steps[..steps.size - 1]) }
}

pub proof fn walk_resumes(table: Table, dance: [Pad], from: Int, steps: [Pad]) {
  require table.is_after(from, dance)
  claim table.is_after(table.walked(from, steps), dance + steps)
  claim steps.size == 0 or table.walked(from, steps) == table.walked(table.start, dance + steps)
  claim every row in 0..table.meanings.size {
    table.visits(table.start, dance + steps, row)
      == table.visits(table.start, dance, row) + table.visits(from, steps, row)
  }
}

// After as many steps as the longest move has, it doesn't matter where a walk began.
pub proof fn walk_forgets(table: Table, a: Int, b: Int, steps: [Pad]) {
  require table.has_row(a), table.has_row(b), steps.size >= table.longest_move
  claim table.has_row(table.walked(a, steps)) and table.has_row(table.walked(b, steps))
  claim table.run(table.walked(a, steps)) == table.run(table.walked(b, steps))

  walk_tracks(table, a, steps)
  walk_tracks(table, b, steps)
  matching.recent_forgets(table.machine.moves, table.run(a), steps)
  matching.recent_forgets(table.machine.moves, table.run(b), steps)
}

// So a walk that skips the earlier steps is at the very same row from the next step on.
pub proof fn lead_in_is_enough(table: Table, from: Int, earlier: [Pad], steps: [Pad]) {
  require table.has_row(from), steps.size > table.longest_move
  claim table.walked(from, earlier + steps) == table.walked(table.start, steps)

  (row, lead_in, rest) =
    (table.walked(from, earlier), steps[..table.longest_move], steps[table.longest_move..])
  walk_forgets(table, row, table.start, lead_in)
  pieces_join(table, from, earlier, steps)
}

// A dance's last step leads to a row that lands just the moves that the dance does, and that row is
// before the divide just if there are any.
pub proof fn walk_lands(table: Table, dance: [Pad]) {
  require dance.size > 0

  spec (moves, row) = (table.machine.moves, table.walked(table.start, dance))
  claim table.has_row(row)
  claim every id in 0..moves.size { lands(table.run(row), moves[id]) == lands(dance, moves[id]) }
  claim (row < table.divide()) == matching.lands_any(moves, dance)

  walk_tracks(table, table.start, dance)
  prove every id in 0..moves.size {
    lands(table.run(row), moves[id]) == lands(dance, moves[id])
  } by {
    matching.recent_lands_the_same(moves, dance, id)
  }
}

// The visits to the rows that land a move add up to what trying it at every position finds.
pub proof fn visits_are_landings(
  table: Table,
  dance: [Pad],
  runs: [List<Pad>],
  visits: [Int],
  id: Int,
) {
  require 0 <= id < table.machine.moves.size, runs.size == table.divide(), visits.size == runs.size
  require every row in 0..runs.size {
    runs[row] == table.run(row) and visits[row] == table.visits(table.start, dance, row)
  }

  decreases dance.size
  claim matching.visits_that_land(runs, visits, table.machine.moves[id])
    == matching.times_landed(dance, table.machine.moves[id])

  if dance.size > 0 {
    (move, earlier, row) =
      (table.machine.moves[id], dance[..dance.size - 1], table.walked(table.start, dance))
    walk_lands(table, dance)

    // The last step adds a landing just if it adds a visit to a row that lands the move.
    matching.one_more_step(dance, move)
    if row < visits.size {
      visits_are_landings(table, earlier, runs, visits.with_item_at(row, visits[row] - 1), id)
      matching.one_more_visit(runs, visits, row, move)
    } else {
      visits_are_landings(table, earlier, runs, visits, id)
    }
  }
}

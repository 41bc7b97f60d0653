// Why a table follows its automaton, both as it's built and once its rows have moved.
part of layout

spec fn row_of(machine: Automaton, blocks: [Block], state: Int) -> Int {
  if 0 <= state < blocks.size and state < machine.last_pads.size {
    blocks[state] * pad_count + machine.last_pads[state]
  } else {
    0
  }
}

// Whether each state has a row of its own, on the right side of the divide.
spec fn is_placed(
  machine: Automaton,
  blocks: [Block],
  landing_blocks: Int,
  block_count: Int,
) -> Bool {
  blocks.size == machine.next.size
    and blocks.size == machine.last_pads.size
    and blocks.size > 0
    and (every state in 0..blocks.size {
      blocks[state] < block_count
        and (blocks[state] < landing_blocks) == lands_at(machine, state)
        and (blocks[state] == landing_blocks) == (state == automaton.start)
    })
    and every a in 0..blocks.size {
      every b in 0..a {
        machine.last_pads[a] != machine.last_pads[b] or blocks[a] != blocks[b]
      }
    }
}

// Whether each state is in its row, and the start is in all the others.
spec fn fills_rows(machine: Automaton, blocks: [Block], states: [State]) -> Bool {
  (every state in 0..blocks.size {
    row_of(machine, blocks, state) < states.size and states[row_of(machine, blocks, state)] == state
  })
    and every row in 0..states.size {
      states[row] == automaton.start
        or (states[row] < blocks.size and row == row_of(machine, blocks, states[row]))
    }
}

proof fn new_cells_are_right(
  machine: Automaton,
  blocks: [Block],
  landing_blocks: Int,
  block_count: Int,
  states: [State],
  cells: Cells,
) {
  require machine.is_well_formed(), is_placed(machine, blocks, landing_blocks, block_count)
  require states.size == block_count * pad_count, fills_rows(machine, blocks, states)
  require every row in 0..states.size {
    every pad in 0..pad_count {
      cells.row_after(row, pad) == blocks[machine.next[states[row]][pad]] * pad_count + pad
    }
  }

  claim 0 <= landing_blocks < block_count and states[landing_blocks * pad_count] == automaton.start
  claim cells.follow(states, machine) and cells.treat_copies_alike(states)
  claim cells.divide_at(landing_blocks * pad_count, states, machine)

  prove blocks[automaton.start] == landing_blocks
  prove every pad in 0..pad_count { states[landing_blocks * pad_count + pad] == automaton.start }
  prove every row in 0..states.size {
    every pad in 0..pad_count {
      0 <= cells.row_after(row, pad) < states.size
        and states[cells.row_after(row, pad)] == machine.next[states[row]][pad]
    }
  } by {
    next = machine.next[states[row]][pad]
    prove next == automaton.start or cells.row_after(row, pad) == row_of(machine, blocks, next)
  }
}

// Whether a column lists each block once, on its own side of the divide.
spec fn is_ranking(column: [Block], size: Int, landing_blocks: Int) -> Bool {
  column.size == size
    and (every now in 0..size {
      column[now] < size and (now < landing_blocks) == (column[now] < landing_blocks)
    })
    and (every now in 0..size {
      every earlier in 0..now { column[earlier] != column[now] }
    })
    and lists_every_block(column)
}

spec fn lists_every_block(column: [Block]) -> Bool {
  opaque

  every was in 0..column.size {
    any now in 0..column.size { column[now] == was }
  }
}

// Whether the first `count` rows of a pad's column have moved.
spec fn has_moved(
  column: [Block],
  pad: Int,
  count: Int,
  before: [State],
  new_blocks: [Block],
  states: [State],
) -> Bool {
  pad >= 0
    and count <= column.size
    and new_blocks.size == before.size
    and states.size == before.size
    and every now in 0..count {
      (from, to) = (column[now] * pad_count + pad, now * pad_count + pad)
      from < before.size
        and to < before.size
        and new_blocks[from] == now
        and states[to] == before[from]
    }
}

spec data Moving { columns: List<List<Block>>, new_blocks: List<Block> }

// The number that a row had before it moved.
spec fn Moving.was(self, row: Int) -> Int {
  opaque

  (block, pad) = (row / pad_count, row % pad_count)
  if row >= 0 and pad < @columns.size and block < @columns[pad].size {
    @columns[pad][block] * pad_count + pad
  } else {
    0
  }
}

// The number that a row moves to.
spec fn Moving.now(self, row: Int) -> Int {
  opaque

  if 0 <= row < @new_blocks.size { @new_blocks[row] * pad_count + row % pad_count } else { 0 }
}

// Whether `was` undoes `now`, and neither crosses the divide.
spec fn Moving.pairs_rows(self, divide: Int) -> Bool {
  (every row in 0..@new_blocks.size {
    0 <= @was(row) < @new_blocks.size and (@was(row) < divide) == (row < divide)
  })
    and every row in 0..@new_blocks.size {
      0 <= @now(row) < @new_blocks.size and @was(@now(row)) == row
    }
}

proof fn rows_are_paired(moving: Moving, landing_blocks: Int) {
  require moving.columns.size == pad_count, moving.new_blocks.size % pad_count == 0
  require every pad in 0..pad_count {
    is_ranking(moving.columns[pad], moving.new_blocks.size / pad_count, landing_blocks)
  }

  require every pad in 0..pad_count {
    every now in 0..moving.columns[pad].size {
      moving.new_blocks[moving.columns[pad][now] * pad_count + pad] == now
    }
  }

  claim moving.pairs_rows(landing_blocks * pad_count)

  prove every row in 0..moving.new_blocks.size {
    0 <= moving.now(row) < moving.new_blocks.size and moving.was(moving.now(row)) == row
  } by {
    (block, pad) = (row / pad_count, row % pad_count)
    column = moving.columns[pad]
    prove lists_every_block(column) and block < column.size
    prove any now in 0..column.size { column[now] == block }
    if column.find_where(was => was == block) is some(now) {
      prove moving.new_blocks[row] == now
      prove moving.now(row) == now * pad_count + pad
      prove moving.now(row) / pad_count == now and moving.now(row) % pad_count == pad
    }
  }
}

spec fn Moving.rewrites(self, table: Table, cells: Cells, states: [State]) -> Bool {
  states.size == table.meanings.size
    and @new_blocks.size == states.size
    and @pairs_rows(table.landing_blocks * pad_count)
    and (every row in 0..states.size { states[row] == table.meanings[@was(row)] })
    and every row in 0..states.size {
      every pad in 0..pad_count {
        cells.row_after(row, pad) == @now(table.cells.row_after(@was(row), pad))
      }
    }
}

proof fn moved_cells_are_right(table: Table, moving: Moving, cells: Cells, states: [State]) {
  require moving.rewrites(table, cells, states)
  claim every machine: Automaton {
    if table.cells.follow(table.meanings, machine) { cells.follow(states, machine) }
  }

  claim cells.follow(states, table.machine) and cells.treat_copies_alike(states)
  claim cells.divide_at(table.landing_blocks * pad_count, states, table.machine)
  claim every was in 0..states.size {
    any now in 0..states.size {
      states[now] == table.meanings[was]
        and (now < table.landing_blocks * pad_count) == (was < table.landing_blocks * pad_count)
    }
  } by {
    prove states[moving.now(was)] == table.meanings[was]
  }
}

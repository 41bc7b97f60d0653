// The automaton as a compact table, whose rows can be renumbered by how often a dance visits them.
//
// Every step into a state is on the same pad, so a transition needn't store that. Rows come in
// blocks of six, one for each pad that leads to them, and a cell only names the block. That lets 16
// bits reach 393,216 rows, and keeps the table for 20,000 moves within a core's own cache.
//
// The rows that land a move come before those that don't, so a row's number says which kind it is.
// Each kind is ranked outward from the divide, which puts the busiest rows of all in the middle.
part proofs/layout

import parallel
import ./automaton { Automaton, Chains, State }
import ./mat { Pad, pad_count }
import ./matching { lands, recent }

pub type RowNumber = Size
type Block = u32

const narrow_blocks = 1 << 16

// A core fills this many rows at a time.
const rows_per_pass = 8192

// Each row has a cell for each pad.
pub type Cells = narrow(List<u16>) | wide(List<Block>)

pub type Table {
  pub readonly cells: Cells,
  // The automaton's state for each row. A row that no state needs is another copy of the start.
  pub readonly states: List<State>,
  pub readonly landing_blocks: Size,
  pub readonly start: RowNumber,
  pub readonly longest_move: Size,
  pub readonly machine: ProofOnly<Automaton>,
  pub readonly meanings: ProofOnly<List<State>>,  // This is `states`, even once those are dropped.
}
  claim @states.size == 0 or @states == @meanings
  claim @cells.size() == @meanings.size * pad_count and @meanings.size % pad_count == 0
  claim @landing_blocks * pad_count <= @meanings.size
  // However a table was made or renumbered, it has the start and the transitions of an exact
  // automaton, and the rows that land a move are before its divide.
  claim @start < @meanings.size and @meanings[@start] == automaton.start
  claim @machine.is_exact() and @longest_move == @machine.longest_move
  claim @cells.follow(@meanings, @machine)
  claim @cells.treat_copies_alike(@meanings)
  claim @cells.divide_at(@landing_blocks * pad_count, @meanings, @machine)

pub spec fn Cells.size(self) -> Int {
  match self {
    :narrow(cells) => cells.size
    :wide(cells) => cells.size
  }
}

pub spec fn Cells.block(self, cell: Int) -> Int {
  claim result >= 0

  if not (0 <= cell < @size()) { return 0 }
  match self {
    :narrow(cells) => cells[cell]
    :wide(cells) => cells[cell]
  }
}

// The row that a step leads to.
pub spec fn Cells.row_after(self, row: Int, pad: Int) -> Int {
  opaque

  @block(row * pad_count + pad) * pad_count + pad
}

// Whether each pad leads from each row to a row for the state that the automaton would go to.
spec fn Cells.follow(self, states: [State], machine: Automaton) -> Bool {
  opaque

  every row in 0..states.size {
    states[row] < machine.next.size and every pad in 0..pad_count {
      0 <= @row_after(row, pad) < states.size
        and states[@row_after(row, pad)] == machine.next[states[row]][pad]
    }
  }
}

// Whether the rows for one state all lead to the very same rows.
spec fn Cells.treat_copies_alike(self, states: [State]) -> Bool {
  opaque

  every a in 0..states.size {
    every b in 0..states.size {
      every pad in 0..pad_count {
        if states[a] == states[b] { @row_after(a, pad) == @row_after(b, pad) }
      }
    }
  }
}

// Whether every row that lands a move is before the divide, and no step leads to another row there.
spec fn Cells.divide_at(self, divide: Int, states: [State], machine: Automaton) -> Bool {
  opaque

  (every row in 0..states.size {
    if lands_at(machine, states[row]) { row < divide }
  })
    and every row in 0..states.size {
      every pad in 0..pad_count {
        next = @row_after(row, pad)
        if next < divide { 0 <= next < states.size and lands_at(machine, states[next]) }
      }
    }
}

spec fn lands_at(machine: Automaton, state: Int) -> Bool {
  0 <= state < machine.chains.first.size and machine.chains.first[state] is not none
}

// The rows are ranked in the order that the automaton made its states. Only tests pass
// `most_narrow`, to get wide cells from a small book.
pub fn Table.new(machine: Automaton, most_narrow: Size = narrow_blocks) -> Table {
  proved require machine.is_exact()
  claim result.machine == machine and result.states == result.meanings

  (blocks, landing_blocks, block_count) = place_states(machine)
  states = states_by_row(machine, blocks, proof_only(landing_blocks), block_count)

  cells = Cells.of(states.size, block_count <= most_narrow, (row, pad) => {
    blocks[machine.next[states[row]][pad]]
  })

  proof new_cells_are_right(machine, blocks, landing_blocks, block_count, states, cells)
  Table {
    cells,
    states,
    landing_blocks,
    start: landing_blocks * pad_count,
    longest_move: machine.longest_move,
    machine: proof_only(machine),
    meanings: proof_only(states),
  }
}

// Returns each state's block, how many blocks come before the divide, and how many there are.
fn place_states(machine: Automaton) -> (List<Block>, Size, Size) {
  proved require machine.is_well_formed()
  claim is_placed(machine, result.0, result.1, result.2)

  // Any pad may lead back to the start, so it has a whole block.
  var landing = [0; pad_count]
  var others = [1; pad_count]
  var blocks = List.filled(machine.next.size, Block(0))
  for state in 1..machine.next.size {
    invariant (every done in 0..state {
      (done == automaton.start) == (blocks[done] == 0 and not lands_at(machine, done))
    }) and every column in 0..pad_count { landing[column] >= 0 and others[column] >= 1 }

    invariant every done in 0..state {
      blocks[done]
        < if lands_at(machine, done) {
          landing[machine.last_pads[done]]
        } else {
          others[machine.last_pads[done]]
        }
    }

    invariant every a in 0..state {
      every b in 0..a {
        if machine.last_pads[a] == machine.last_pads[b]
            and lands_at(machine, a) == lands_at(machine, b) {
          blocks[a] != blocks[b]
        }
      }
    }

    edit taken = if machine.chains.lands(State(state)) { landing } else { others }
    pad = machine.last_pads[state]
    blocks[state] = Block(taken[pad])
    taken[pad] += 1
  }

  landing_blocks = landing.max() else 0
  block_count = landing_blocks + (others.max() else 0)

  for state, edit block in blocks {
    block = ranked_block(landing_blocks, machine.chains.lands(State(state)), block)
  }

  (blocks, landing_blocks, block_count)
}

fn states_by_row(
  machine: Automaton,
  blocks: [Block],
  landing_blocks: ProofOnly<Size>,
  block_count: Size,
) -> List<State> {
  proved require is_placed(machine, blocks, landing_blocks, block_count)
  claim result.size == block_count * pad_count and fills_rows(machine, blocks, result)

  var states = List.filled(block_count * pad_count, automaton.start)
  for state, block in blocks {
    states[row_in(block, machine.last_pads[state])] = State(state)
  }

  states
}

fn ranked_block(landing_blocks: Size, lands: Bool, rank: Size) -> Block {
  Block(if lands { landing_blocks - 1 - rank } else { landing_blocks + rank })
}

fn row_in(block: Block, pad: Pad) -> RowNumber { Int(block) * pad_count + pad }

inline fn Cells.of(
  row_count: Size,
  is_narrow: Bool,
  block_after: pure fn(RowNumber, Pad) -> Block,
) -> Cells {
  claim result.size() == row_count * pad_count
  claim every row in 0..row_count {
    every pad in 0..pad_count {
      result.row_after(row, pad) == block_after(row, Pad(pad)) * pad_count + pad
    }
  }

  if is_narrow {
    :narrow(filled_rows(row_count, u16(0), (row, pad) => u16(block_after(row, pad))))
  } else {
    :wide(filled_rows(row_count, Block(0), block_after))
  }
}

inline fn filled_rows<T: Plain>(
  row_count: Size,
  filler: T,
  cell: pure fn(RowNumber, Pad) -> T,
) -> List<T> {
  claim result.size == row_count * pad_count
  claim every row in 0..row_count {
    every pad in 0..pad_count {
      identical(result[row * pad_count + pad], cell(row, Pad(pad)))
    }
  }

  var cells = List.filled(row_count * pad_count, filler)
  cells.parallel_chunks(rows_per_pass * pad_count, (first, edit part) => {
    invariant every at in 0..min(first, cells.size) {
      identical(cells[at], cell(at / pad_count, Pad(at % pad_count)))
    }

    for row in 0..part.size / pad_count {
      invariant every at in first..first + row * pad_count {
        identical(part[at - first], cell(at / pad_count, Pad(at % pad_count)))
      }

      for pad in 0..pad_count {
        invariant every at in first..first + row * pad_count + pad {
          identical(part[at - first], cell(at / pad_count, Pad(at % pad_count)))
        }

        part[row * pad_count + pad] = cell(first / pad_count + row, Pad(pad))
      }
    }
  })

  cells
}

pub fn Table.cell_count(self) -> Size {
  match @cells {
    :narrow(cells) => cells.size
    :wide(cells) => cells.size
  }
}

pub fn Table.row_count(self) -> Size {
  claim result == @meanings.size

  @cell_count() / pad_count
}

// Returns the shift that takes a cell's number to that of its cache line of 64 bytes.
pub fn Table.line_shift(self) -> Size {
  if @cells is :narrow(_) { 5 } else { 4 }
}

pub fn Table.line_count(self) -> Size { @cell_count().ceil_div(1 << @line_shift()) }

// Returns a table that can be walked, and has no record of what its rows stand for.
pub fn Table.without_states(take self) -> Table {
  claim result.cells == old @cells
    and result.start == old @start
    and result.landing_blocks == old @landing_blocks
  claim result.machine == old @machine and result.meanings == old @meanings

  @states = []
  self
}

// Becomes another layout of the same automaton, without moving in memory.
pub fn Table.copy_from(edit self, other: Table) {
  require @states.is_empty()
  claim @cells == other.cells and @start == other.start

  match edit @cells {
    :narrow(cells) if other.cells is :narrow(others) => cells.copy_from(others)
    :wide(cells) if other.cells is :wide(others) => cells.copy_from(others)
    else => panic("renumbering keeps the width of the cells")
  }

  (@start, @landing_blocks, @longest_move) = (other.start, other.landing_blocks, other.longest_move)
  (@machine, @meanings) = (other.machine, other.meanings)
}

// Returns how many rows come before the divide. No other row lands a move.
pub fn Table.landing_rows(self) -> Size { @landing_blocks * pad_count }

// The steps that a row stands for.
pub spec fn Table.run(self, row: Int) -> [Pad] {
  if 0 <= row < @meanings.size and @meanings[row] < @machine.runs.size {
    @machine.runs[@meanings[row]]
  } else {
    []
  }
}

pub spec fn Table.has_row(self, row: Int) -> Bool { 0 <= row < @meanings.size }

pub spec fn Table.divide(self) -> Int { @landing_blocks * pad_count }

// The row that these steps lead to, one at a time.
pub spec fn Table.walked(self, from: Int, steps: [Pad]) -> Int {
  pad = steps.last() else return from
  @cells.row_after(@walked(from, steps[..steps.size - 1]), pad)
}

// Whether a walk can go on from this row as if it had taken the whole dance.
pub spec fn Table.is_after(self, row: Int, dance: [Pad]) -> Bool {
  @has_row(row) and @run(row) == @run(@walked(@start, dance))
}

// How many of the steps lead to this row.
pub spec fn Table.visits(self, from: Int, steps: [Pad], row: Int) -> Int {
  if steps.size == 0 { return 0 }
  @visits(from, steps[..steps.size - 1], row) + Int(@walked(from, steps) == row)
}

// Whether each row before the divide has a chain of exactly the moves that it lands.
pub spec fn Table.has_chains(self, chains: Chains) -> Bool {
  chains.are_exact()
    and chains.moves == @machine.moves
    and chains.runs.size == @divide()
    and every row in 0..@divide() { chains.runs[row] == @run(row) }
}

// Returns the chains of the rows that land a move, by their row numbers.
pub fn Table.chains(self, take by_state: Chains) -> Chains {
  proved require by_state == @machine.chains
  claim @has_chains(result)

  by_state.keep(@states[..@landing_rows()])
  by_state
}

// Returns the row that a step leads to.
pub fn Table.next(self, row: RowNumber, pad: Pad) -> RowNumber {
  claim never allocates
  claim result == @cells.row_after(row, pad)

  row_in(@block_after(row, pad), pad)
}

// Returns the row that a few steps lead to.
pub fn Table.after(self, from: RowNumber, steps: [Pad]) -> RowNumber {
  claim result == @walked(from, steps)

  var row = from
  for pad in steps { row = @next(row, pad) }

  row
}

fn Table.block_after(self, row: RowNumber, pad: Pad) -> Block {
  match @cells {
    :narrow(cells) => cells[row * pad_count + pad]
    :wide(cells) => cells[row * pad_count + pad]
  }
}

// Whether a row for one state had no more visits than a row for the other.
spec fn Table.is_no_busier(self, visits: [u32], state: State, other: State) -> Bool {
  visits.size == @states.size and any a in 0..visits.size {
    any b in 0..visits.size {
      @states[a] == state and @states[b] == other and visits[a] <= visits[b]
    }
  }
}

// Returns the table with its rows ranked by their visits. Ties keep their order.
pub fn Table.renumbered(self, visits: [u32]) -> Table {
  require visits.size == @states.size

  // The table follows the same automaton as before, from the same state.
  claim result.machine == @machine and result.states == result.meanings
  claim every machine: Automaton {
    if @cells.follow(@states, machine) { result.cells.follow(result.states, machine) }
  }

  claim result.states[result.start] == @states[@start]

  // Every row is kept, on its own side of the divide.
  claim result.states.size == @states.size and result.landing_blocks == @landing_blocks
  claim every was in 0..@states.size {
    any now in 0..@states.size {
      result.states[now] == @states[was] and (now < @landing_rows()) == (was < @landing_rows())
    }
  }

  // Among the rows that one pad leads to, the states get busier toward the divide, from both sides.
  claim every now in pad_count..@landing_rows() {
    @is_no_busier(visits, result.states[now - pad_count], result.states[now])
  }

  claim every now in @landing_rows() + pad_count..@states.size {
    @is_no_busier(visits, result.states[now], result.states[now - pad_count])
  }

  // A row keeps its pad and its side of the divide, so each pad's column is ranked by itself.
  columns = parallel.filled_by(pad_count, pad => @ranked_column(Pad(pad), visits))
  (new_blocks, states) = @moved_rows(columns)
  start = row_in(new_blocks[@start], Pad(@start % pad_count))
  spec moving = Moving { columns, new_blocks }
  proof rows_are_paired(moving, @landing_blocks)

  // Each row has the state that its column names, so the columns' order is the table's.
  prove every now in 0..@states.size {
    was = row_in(columns[now % pad_count][now / pad_count], Pad(now % pad_count))
    was < @states.size and states[now] == @states[was]
  }

  prove every now in pad_count..@states.size {
    (pad, block) = (Pad(now % pad_count), now / pad_count)
    (a, b) = (row_in(columns[pad][block - 1], pad), row_in(columns[pad][block], pad))
    a < @states.size
      and b < @states.size
      and states[now - pad_count] == @states[a]
      and states[now] == @states[b]
      and (if now < @landing_rows() { visits[a] <= visits[b] })
      and (if now >= @landing_rows() + pad_count { visits[b] <= visits[a] })
  }

  cells = Cells.of(@states.size, @cells is :narrow(_), (row, pad) => {
    was = row_in(columns[row % pad_count][row / pad_count], Pad(row % pad_count))
    new_blocks[@next(was, pad)]
  })

  prove every row in 0..@states.size {
    every pad in 0..pad_count {
      cells.row_after(row, pad) == moving.now(@cells.row_after(moving.was(row), pad))
    }
  } by {
    prove moving.was(row) == columns[row % pad_count][row / pad_count] * pad_count + row % pad_count
  }

  proof moved_cells_are_right(self, moving, cells, states)
  prove start == moving.now(@start)
  Table {
    cells,
    states,
    landing_blocks: @landing_blocks,
    start,
    longest_move: @longest_move,
    machine: @machine,
    meanings: proof_only(states),
  }
}

// Returns the block that each row moves to, and the rows' states once they've moved.
fn Table.moved_rows(self, columns: [List<Block>]) -> (List<Block>, List<State>) {
  proved require columns.size == pad_count and every pad in 0..pad_count {
    is_ranking(columns[pad], @states.size / pad_count, @landing_blocks)
  }

  claim result.0.size == @states.size and result.1.size == @states.size
  claim every pad in 0..pad_count {
    has_moved(columns[pad], pad, columns[pad].size, @states, result.0, result.1)
  }

  var new_blocks = List.filled(@states.size, Block(0))
  var states = List.filled(@states.size, automaton.start)
  for pad, column in columns {
    for now, was in column {
      invariant every done in 0..pad {
        has_moved(columns[done], done, columns[done].size, @states, new_blocks, states)
      }

      invariant has_moved(column, pad, now, @states, new_blocks, states)

      new_blocks[row_in(was, Pad(pad))] = Block(now)
      states[row_in(Block(now), Pad(pad))] = @states[row_in(was, Pad(pad))]
    }
  }

  (new_blocks, states)
}

// Returns the blocks in the order that their rows for this pad should take.
fn Table.ranked_column(self, pad: Pad, visits: [u32]) -> List<Block> {
  require visits.size == @states.size

  // Every block is listed, on its own side of the divide.
  claim result.size == @states.size / pad_count and @landing_blocks <= result.size
  claim every block in result { block < result.size }
  claim every was in 0..result.size {
    any now in 0..result.size {
      result[now] == was and (now < @landing_blocks) == (was < @landing_blocks)
    }
  }

  claim is_ranking(result, @states.size / pad_count, @landing_blocks)

  // The rows get busier toward the divide, from both sides.
  claim every now in 1..@landing_blocks {
    visits[row_in(result[now - 1], pad)] <= visits[row_in(result[now], pad)]
  }

  claim every now in @landing_blocks + 1..result.size {
    visits[row_in(result[now - 1], pad)] >= visits[row_in(result[now], pad)]
  }

  var blocks = List.filled_by(@states.size / pad_count, block => Block(block))
  blocks[..@landing_blocks].sort_by_int(block => visits[row_in(block, pad)])
  blocks[@landing_blocks..].sort_by_int(block => -Int(visits[row_in(block, pad)]))
  blocks
}

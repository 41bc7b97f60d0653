// The automaton as a compact table, whose rows can be renumbered by how often a dance visits them.
//
// Every step into a state is on the same pad, so a transition needn't store that. Rows come in
// blocks of six, one for each pad that leads to them, and a cell only names the block. That lets 16
// bits reach 393,216 rows, and keeps the table for 20,000 moves within a core's own cache.
//
// The rows that land a move come before those that don't, so a row's number says which kind it is.
// Each kind is ranked outward from the divide, which puts the busiest rows of all in the middle.
import parallel
import ./automaton { Automaton, Chains, State }
import ./mat { Pad, pad_count }

pub type RowNumber = Size
type Block = u32

const narrow_blocks = 1 << 16

// A core fills this many rows at a time.
const rows_per_pass = 8192

// Each row has a cell for each pad.
pub type Cells = narrow(List<u16>) | wide(List<Block>)

pub type Table {
  pub readonly cells: Cells,
  // The automaton's state for each row. A row that no state needs is another copy of the start.
  pub readonly states: List<State>,
  pub readonly landing_blocks: Size,
  pub readonly start: RowNumber,
  pub readonly longest_move: Size,
}

// Whether each pad leads from each row to a row for the state that the automaton would go to.
spec fn Table.follows(self, machine: Automaton) -> Bool {
  @cell_count() == @states.size * pad_count and every row in 0..@states.size {
    @states[row] < machine.next.size and every pad in 0..pad_count {
      @next(row, Pad(pad)) < @states.size
        and @states[@next(row, Pad(pad))] == machine.next[@states[row]][pad]
    }
  }
}

// The rows are ranked in the order that the automaton made its states. Only tests pass
// `most_narrow`, to get wide cells from a small book.
pub fn Table.new(machine: Automaton, most_narrow: Size = narrow_blocks) -> Table {
  tested claim if machine.is_well_formed() {
    result.follows(machine) and result.states[result.start] == automaton.start
  }

  // Any pad may lead back to the start, so it has a whole block.
  var landing = [0; pad_count]
  var others = [1; pad_count]
  var blocks = List.filled(machine.next.size, Block(0))
  for state in 1..machine.next.size {
    edit taken = if machine.chains.lands(State(state)) { landing } else { others }
    pad = machine.last_pads[state]
    blocks[state] = Block(taken[pad])
    taken[pad] += 1
  }

  landing_blocks = landing.max() else 0
  block_count = landing_blocks + (others.max() else 0)
  var states = List.filled(block_count * pad_count, automaton.start)
  for state, edit block in blocks {
    block = ranked_block(landing_blocks, machine.chains.lands(State(state)), block)
    states[row_in(block, machine.last_pads[state])] = State(state)
  }

  Table {
    cells: Cells.of(states.size, block_count <= most_narrow, (row, pad) => {
      blocks[machine.next[states[row]][pad]]
    }),
    states,
    landing_blocks,
    start: landing_blocks * pad_count,
    longest_move: machine.longest_move,
  }
}

fn ranked_block(landing_blocks: Size, lands: Bool, rank: Size) -> Block {
  Block(if lands { landing_blocks - 1 - rank } else { landing_blocks + rank })
}

fn row_in(block: Block, pad: Pad) -> RowNumber { Int(block) * pad_count + pad }

inline fn Cells.of(
  row_count: Size,
  is_narrow: Bool,
  block_after: pure fn(RowNumber, Pad) -> Block,
) -> Cells {
  if is_narrow {
    :narrow(filled_rows(row_count, u16(0), (row, pad) => u16(block_after(row, pad))))
  } else {
    :wide(filled_rows(row_count, Block(0), block_after))
  }
}

inline fn filled_rows<T: Plain>(
  row_count: Size,
  blank: T,
  cell: pure fn(RowNumber, Pad) -> T,
) -> List<T> {
  var cells = List.filled(row_count * pad_count, blank)
  cells.parallel_chunks(rows_per_pass * pad_count, (first, edit part) => {
    for row in 0..part.size / pad_count {
      for pad in 0..pad_count {
        part[row * pad_count + pad] = cell(first / pad_count + row, Pad(pad))
      }
    }
  })

  cells
}

pub fn Table.cell_count(self) -> Size {
  match @cells {
    :narrow(cells) => cells.size
    :wide(cells) => cells.size
  }
}

// Returns the shift that takes a cell's number to that of its cache line of 64 bytes.
pub fn Table.line_shift(self) -> Size {
  if @cells is :narrow(_) { 5 } else { 4 }
}

pub fn Table.line_count(self) -> Size { @cell_count().ceil_div(1 << @line_shift()) }

// Returns a table that can be walked, and has no record of what its rows stand for.
pub fn Table.without_states(take self) -> Table {
  @states = []
  self
}

// Becomes another layout of the same automaton, without moving in memory.
pub fn Table.copy_from(edit self, other: Table) {
  require @states.is_empty()

  match edit @cells {
    :narrow(cells) if other.cells is :narrow(others) => cells.copy_from(others)
    :wide(cells) if other.cells is :wide(others) => cells.copy_from(others)
    else => panic("renumbering keeps the width of the cells")
  }

  @start = other.start
}

// Returns how many rows come before the divide. No other row lands a move.
pub fn Table.landing_rows(self) -> Size { @landing_blocks * pad_count }

// Returns the chains of the rows that land a move, by their row numbers.
pub fn Table.chains(self, take by_state: Chains) -> Chains {
  by_state.keep(@states[..@landing_rows()])
  by_state
}

// Returns the row that a step leads to.
pub fn Table.next(self, row: RowNumber, pad: Pad) -> RowNumber {
  claim never allocates

  row_in(@block_after(row, pad), pad)
}

fn Table.block_after(self, row: RowNumber, pad: Pad) -> Block {
  match @cells {
    :narrow(cells) => cells[row * pad_count + pad]
    :wide(cells) => cells[row * pad_count + pad]
  }
}

// Returns the table with its rows ranked by their visits. Ties keep their order.
pub fn Table.renumbered(self, visits: [u32]) -> Table {
  require visits.size == @states.size

  // The table follows the same automaton as before, from the same state.
  tested claim every machine: Automaton {
    if @follows(machine) { result.follows(machine) }
  }

  tested claim result.states[result.start] == @states[@start]

  // Every row is kept, on its own side of the divide.
  claim result.states.size == @states.size and result.landing_blocks == @landing_blocks
  tested claim every was in 0..@states.size {
    any now in 0..@states.size {
      result.states[now] == @states[was] and (now < @landing_rows()) == (was < @landing_rows())
    }
  }

  // A row keeps its pad and its side of the divide, so each pad's column is ranked by itself.
  columns = parallel.filled_by(pad_count, pad => @ranked_column(Pad(pad), visits))
  var new_blocks = List.filled(@states.size, Block(0))
  var states = List.filled(@states.size, automaton.start)
  for pad, column in columns {
    for now, was in column {
      new_blocks[row_in(was, Pad(pad))] = Block(now)
      states[row_in(Block(now), Pad(pad))] = @states[row_in(was, Pad(pad))]
    }
  }

  Table {
    cells: Cells.of(@states.size, @cells is :narrow(_), (row, pad) => {
      was = row_in(columns[row % pad_count][row / pad_count], Pad(row % pad_count))
      new_blocks[@next(was, pad)]
    }),
    states,
    landing_blocks: @landing_blocks,
    start: row_in(new_blocks[@start], Pad(@start % pad_count)),
    longest_move: @longest_move,
  }
}

// Returns the blocks in the order that their rows for this pad should take.
fn Table.ranked_column(self, pad: Pad, visits: [u32]) -> List<Block> {
  require visits.size == @states.size

  // Every block is listed, on its own side of the divide.
  claim result.size == @states.size / pad_count and @landing_blocks <= result.size
  claim every block in result { block < result.size }
  claim every was in 0..result.size {
    any now in 0..result.size {
      result[now] == was and (now < @landing_blocks) == (was < @landing_blocks)
    }
  }

  // The rows get busier toward the divide, from both sides.
  claim every now in 1..@landing_blocks {
    visits[row_in(result[now - 1], pad)] <= visits[row_in(result[now], pad)]
  }

  claim every now in @landing_blocks + 1..result.size {
    visits[row_in(result[now - 1], pad)] >= visits[row_in(result[now], pad)]
  }

  var blocks = List.filled_by(@states.size / pad_count, block => Block(block))
  blocks[..@landing_blocks].sort_by_int(block => visits[row_in(block, pad)])
  blocks[@landing_blocks..].sort_by_int(block => -Int(visits[row_in(block, pad)]))
  blocks
}

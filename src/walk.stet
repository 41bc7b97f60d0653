// Walks a dance through a table. Each function takes the row that the earlier steps led to, and
// returns the one that its own lead to, so a dance can come in any pieces.
//
// Walking never looks at a move, so a step costs the same however many moves it lands.
import masks
import ./layout { RowNumber, Table }
import ./mat { Pad, pad_count }

// 32 lanes measured slower, and 128 no faster.
const lane_count = 64

// A lane loads this many steps at once.
const word_size = 4

// Adds each step to the count for the row that it leads to. Rows past the end of `visits` aren't
// counted, so a list of the table's `landing_rows` counts only the steps that land a move.
pub simd fn count_visits(
  table: Table,
  from: RowNumber,
  steps: [Pad],
  edit visits: [u32],
) -> RowNumber {
  claim never allocates

  each_visit(table, from, steps, visits.size, (_, row) => { visits[row] += 1 })
}

// Returns the position and the row of each step that lands a move, in no particular order.
pub simd fn find_landings(table: Table, from: RowNumber, steps: [Pad]) -> List<(Size, RowNumber)> {
  var found = List<(Size, RowNumber)>()
  found.reserve(steps.size / 4)
  _ = each_visit(table, from, steps, table.landing_rows(), (at, row) => found.push((at, row)))
  found
}

// Adds each step to the count for the cache line that it reads.
pub simd fn count_lines(
  table: Table,
  from: RowNumber,
  steps: [Pad],
  edit lines: [u32],
) -> RowNumber {
  shift = table.line_shift()
  if steps.first() is some(pad) { lines[(from * pad_count + pad) >> shift] += 1 }
  each_visit(table, from, steps, table.cell_count() / pad_count, (at, row) => {
    if steps.get(at + 1) is some(pad) { lines[(row * pad_count + pad) >> shift] += 1 }
  })
}

// Calls `visit` with the position and the row of each step that leads to one of the first
// `row_count` rows, in no particular order.
inline fn each_visit(
  table: Table,
  from: RowNumber,
  steps: [Pad],
  row_count: Size,
  visit: fn(Size, RowNumber),
) -> RowNumber {
  lead_in = table.longest_move
  lane_size = (steps.size - lead_in - word_size) / lane_count
  var row = from, at: Size = 0
  while at < steps.size {
    // Lanes are about 7 times as fast as single steps, less their lead-in. They number cells in 32
    // bits.
    if at == lead_in and lane_size > lead_in / 6 and table.cell_count() <= 1 << 32 {
      row = match table.cells {
        :narrow(cells) =>
          walk_lanes(table, steps, lane_size, i32(row_count), cell => cells[cell], visit)
        :wide(cells) =>
          walk_lanes(table, steps, lane_size, i32(row_count), cell => cells[cell], visit)
      }

      at += lane_size * lane_count
    }

    row = table.next(row, steps[at])
    if row < row_count { visit(at, row) }
    at += 1
  }

  row
}

// A single walk spends its time waiting for each cell to come from memory, so this cuts the steps
// into equal lanes whose waits overlap. A state depends on no more steps than the longest move has,
// so each lane finds its first row by a lead-in of that many, which it doesn't visit.
inline fn walk_lanes(
  table: Table,
  steps: [Pad],
  lane_size: Size,
  row_count: i32,
  read_cell: fn(u32) -> u32,
  visit: fn(Size, RowNumber),
) -> RowNumber {
  require table.longest_move + lane_size * lane_count + word_size <= steps.size

  var words = [u32(0); lane_count], cells = [u32(0); lane_count], rows = [u32(0); lane_count]
  var wanted: u64 = 0
  load_words(steps, lane_size, edit words)
  start = u32(table.start * pad_count)
  for lane in 0..lane_count { cells[lane] = start + (words[lane] & 0xff) }

  for at in 0..table.longest_move + lane_size {
    var found = [u32(0); lane_count]
    for lane in 0..lane_count { found[lane] = read_cell(cells[lane]) }

    // Visiting one step behind hides its mispredicted branch in the wait for those cells.
    each_lane(wanted, lane => visit(lane * lane_size + at - 1, rows[lane]))

    for lane in 0..lane_count { rows[lane] = found[lane] * pad_count + (words[lane] & 0xff) }
    if (at + 1) % word_size == 0 {
      load_words(steps[at + 1..], lane_size, edit words)
    } else {
      for lane in 0..lane_count { words[lane] >>= 8 }
    }

    for lane in 0..lane_count { cells[lane] = rows[lane] * pad_count + (words[lane] & 0xff) }

    // AVX2 only compares signed numbers in one instruction.
    if at >= table.longest_move {
      wanted = masks.bitmask_x64(lane => i32(rows[lane]) < row_count)
    }
  }

  each_lane(wanted, lane => visit(table.longest_move + (lane + 1) * lane_size - 1, rows[lane]))
  rows[lane_count - 1]
}

inline fn each_lane(lanes: u64, visit: fn(Size)) {
  var left = lanes
  while left != 0 {
    visit(masks.first_set_bit(left))
    left = masks.clear_first_set_bit(left)
  }
}

// Loads each lane's next few steps, with the first in the low byte.
inline fn load_words(steps: [u8], lane_size: Size, edit words: [u32; lane_count]) {
  require (lane_count - 1) * lane_size + word_size <= steps.size

  for lane in 0..lane_count { words[lane] = steps.load_le32(lane * lane_size) }
}

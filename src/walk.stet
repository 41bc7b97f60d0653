// Walks a dance through a table. Each function takes the row that the earlier steps led to, and
// returns the one that its own lead to, so a dance can come in any pieces.
//
// Walking never looks at a move, so a step costs the same however many moves it lands.
import ./layout { RowNumber, Table }
import ./mat { Pad, pad_count }

const lane_count = 16

// Adds each step to the count for the row that it leads to. Rows past the end of `visits` aren't
// counted, so a list of the table's `landing_rows` counts only the steps that land a move.
pub fn count_visits(table: Table, from: RowNumber, steps: [Pad], edit visits: [Int]) -> RowNumber {
  require visits.size % pad_count == 0
  claim never allocates

  each_visit(table, from, steps, visits.size / pad_count, (_, row) => { visits[row] += 1 })
}

// Adds each step to the count for the cache line that it reads.
pub fn count_lines(table: Table, from: RowNumber, steps: [Pad], edit lines: [Int]) -> RowNumber {
  per_line = table.cells_per_line()
  if steps.first() is some(pad) { lines[(from * pad_count + pad) / per_line] += 1 }
  each_visit(table, from, steps, table.states.size / pad_count, (at, row) => {
    if steps.get(at + 1) is some(pad) { lines[(row * pad_count + pad) / per_line] += 1 }
  })
}

// Calls `visit` with the position and the row of each step that leads into the first `blocks`
// blocks, in no particular order.
//
// A single walk spends its time waiting for each cell to come from memory, so this cuts the steps
// into equal lanes whose waits overlap. A state depends on no more steps than the longest move has,
// so a lane finds its first row by replaying that many.
inline fn each_visit(
  table: Table,
  from: RowNumber,
  steps: [Pad],
  blocks: Size,
  visit: fn(Size, RowNumber),
) -> RowNumber {
  lane_size = if steps.size / lane_count > table.longest_move { steps.size / lane_count } else { 0 }
  var rows = [from; lane_count]
  if lane_size > 0 {
    for lane in 1..lane_count {
      for pad in steps[..lane * lane_size].last_items(table.longest_move) {
        rows[lane] = table.next(rows[lane], pad)
      }
    }
  }

  for at in 0..lane_size {
    for lane, edit row in rows {
      row = table.next(row, steps[lane * lane_size + at])
      if row < blocks * pad_count { visit(lane * lane_size + at, row) }
    }
  }

  var row = rows[lane_count - 1]
  for at in lane_size * lane_count..steps.size {
    row = table.next(row, steps[at])
    if row < blocks * pad_count { visit(at, row) }
  }

  row
}

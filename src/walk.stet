// Walks a dance through a table. Each function takes the row that the earlier steps led to, and
// returns the one that its own lead to, so a dance can come in any pieces.
//
// Walking never looks at a move, so a step costs the same however many moves it lands.
part proofs/walk

import masks
import ./layout { RowNumber, Table }
import ./mat { Pad, pad_count }

// 32 lanes measured slower, and 128 no faster.
const lane_count = 64

// A lane loads this many steps at once.
const word_size = 4

// A step's position, and the row that it leads to.
pub type Visit = (Size, RowNumber)

// Adds each step to the count for the row that it leads to. Rows past the end of `visits` aren't
// counted, so a list of the table's `landing_rows` counts only the steps that land a move.
pub simd fn count_visits(
  table: Table,
  from: RowNumber,
  steps: [Pad],
  edit visits: [u32],
) -> RowNumber {
  require from < table.row_count()
  claim never allocates
  claim result == table.walked(from, steps)
  claim every row in 0..visits.size {
    visits[row] == (old visits)[row] + table.visits(from, steps, row)
  }

  var seen = no_visits()
  end = each_visit(table, from, steps, visits.size, edit seen, (_, row) => {
    invariant every other in 0..visits.size {
      visits[other] == (old visits)[other] + seen.count(visit => visit.1 == other)
    }

    visits[row] += 1
  })

  prove every row in 0..visits.size {
    seen.count(visit => visit.1 == row) == table.visits(from, steps, row)
  } by {
    counts_every_visit(Route { table, from, steps, row_count: visits.size }, seen, row)
  }

  end
}

// Returns the position and the row of each step that lands a move, in no particular order.
pub simd fn find_landings(table: Table, from: RowNumber, steps: [Pad]) -> List<Visit> {
  require from < table.row_count()
  claim every visit in result {
    visit.0 < steps.size
      and visit.1 == table.walked(from, steps[..visit.0 + 1])
      and visit.1 < table.divide()
  }

  claim every index in 0..result.size {
    every earlier in 0..index { result[earlier].0 != result[index].0 }
  }

  claim every at in 0..steps.size {
    if table.walked(from, steps[..at + 1]) < table.divide() {
      any index in 0..result.size { result[index].0 == at }
    }
  }

  var found = List<Visit>(), seen = no_visits()
  found.reserve(steps.size / 4)
  _ = each_visit(table, from, steps, table.landing_rows(), edit seen, (at, row) => {
    invariant found == seen

    found.push((at, row))
  })

  spec route = Route { table, from, steps, row_count: table.divide() }
  prove every at in 0..steps.size { table.walked(from, steps[..at + 1]) == route.row(at) }
  found
}

// Adds each step to the count for the cache line that it reads.
pub simd fn count_lines(
  table: Table,
  from: RowNumber,
  steps: [Pad],
  edit lines: [u32],
) -> RowNumber {
  require from < table.row_count()

  var seen = no_visits()
  shift = table.line_shift()
  if steps.first() is some(pad) { lines[(from * pad_count + pad) >> shift] += 1 }
  each_visit(table, from, steps, table.row_count(), edit seen, (at, row) => {
    if steps.get(at + 1) is some(pad) { lines[(row * pad_count + pad) >> shift] += 1 }
  })
}

inline fn no_visits() -> ProofOnly<List<Visit>> { proof_only([]) }

// Calls `visit` with the position and the row of each step that leads to one of the first
// `row_count` rows, in no particular order. `seen` lists the calls so far, for the proofs.
inline fn each_visit(
  table: Table,
  from: RowNumber,
  steps: [Pad],
  row_count: Size,
  edit seen: ProofOnly<List<Visit>>,
  visit: fn(Size, RowNumber),
) -> RowNumber {
  spec route = Route { table, from, steps, row_count }
  proved require table.has_row(from) and seen.size == 0
  claim route.is_visited(seen, steps.size) and result == table.walked(from, steps)

  lead_in = table.longest_move
  lane_size = (steps.size - lead_in - word_size) / lane_count
  var row = from, at: Size = 0
  lanes: ProofOnly<Lanes> = proof_only(Lanes { route, lead_in, size: lane_size })
  while at < steps.size {
    invariant at <= steps.size and row == route.row(at - 1) and route.is_visited(seen, at)

    // Lanes are about 7 times as fast as single steps, less their lead-in. They number cells in 32
    // bits.
    if at == lead_in and lane_size > lead_in / 6 and table.cell_count() <= 1 << 32 {
      row = match table.cells {
        :narrow(cells) => walk_lanes(
          table,
          steps,
          lane_size,
          i32(row_count),
          lanes,
          edit seen,
          cell => cells[cell],
          visit,
        )
        :wide(cells) => walk_lanes(
          table,
          steps,
          lane_size,
          i32(row_count),
          lanes,
          edit seen,
          cell => cells[cell],
          visit,
        )
      }

      at += lane_size * lane_count
    }

    row = table.next(row, steps[at])
    proof next_row(route, at)
    if row < row_count {
      visit(at, row)
      proof one_more(route, seen, (at, row))
      seen = proof_only(seen + [(at, row)])
    }

    at += 1
  }

  row
}

// A single walk spends its time waiting for each cell to come from memory, so this cuts the steps
// into equal lanes whose waits overlap. A state depends on no more steps than the longest move has,
// so each lane finds its first row by a lead-in of that many, which it doesn't visit.
inline fn walk_lanes(
  table: Table,
  steps: [Pad],
  lane_size: Size,
  row_count: i32,
  lanes: ProofOnly<Lanes>,
  edit seen: ProofOnly<List<Visit>>,
  read_cell: fn(u32) -> u32,
  visit: fn(Size, RowNumber),
) -> RowNumber {
  require table.longest_move + lane_size * lane_count + word_size <= steps.size
  proved require lanes.fit() and lanes.size == lane_size and lanes.route.row_count == row_count
  proved require identical(lanes.route.table, table) and lanes.route.steps == steps
  proved require every cell: u32 {
    if cell < table.cells.size() { read_cell(cell) == table.cells.block(cell) }
  }

  proved require lanes.route.is_visited(seen, lanes.lead_in)
  claim lanes.route.is_visited(seen, lanes.end()) and result == lanes.route.row(lanes.end() - 1)

  var words = [u32(0); lane_count], cells = [u32(0); lane_count], rows = [u32(0); lane_count]
  var wanted: u64 = 0
  load_words(steps, lane_size, edit words, lanes, proof_only(0))
  start = u32(table.start * pad_count)
  prove every lane in 0..lane_count {
    lanes.row(lane, 0) == table.start and (words[lane] & 0xff) == lanes.pad(lane, 0)
  } by {
    is_inside(lanes, lane, 0)
    shifts_word(lanes, lane, 0)
  }

  for lane in 0..lane_count { cells[lane] = start + (words[lane] & 0xff) }

  // Each step after the first lead-in belongs to one turn of one lane.
  proof has_lane(lanes)
  for at in 0..table.longest_move + lane_size {
    invariant every lane in 0..lane_count { words[lane] == lanes.word(lane, at) }
    invariant every lane in 0..lane_count {
      cells[lane] == lanes.row(lane, at) * pad_count + lanes.pad(lane, at)
    }

    invariant lanes.are_visited(seen, at - 1) and lanes.are_due(at - 1, wanted, rows)

    var found = [u32(0); lane_count]
    for lane in 0..lane_count { found[lane] = read_cell(cells[lane]) }
    prove every lane in 0..lane_count {
      found[lane] * pad_count + (words[lane] & 0xff) == lanes.row(lane, at + 1)
    } by {
      takes_step(lanes, lane, at)
      shifts_word(lanes, lane, at)
    }

    // Visiting one step behind hides its mispredicted branch in the wait for those cells.
    visit_lanes(wanted, rows, lane_size, at - 1, lanes, edit seen, visit)

    for lane in 0..lane_count { rows[lane] = found[lane] * pad_count + (words[lane] & 0xff) }
    prove every lane in 0..lane_count { rows[lane] == lanes.row(lane, at + 1) }
    if (at + 1) % word_size == 0 {
      load_words(steps[at + 1..], lane_size, edit words, lanes, proof_only(at + 1))
    } else {
      for lane in 0..lane_count { words[lane] >>= 8 }
    }

    prove every lane in 0..lane_count {
      words[lane] == lanes.word(lane, at + 1) and (words[lane] & 0xff) == lanes.pad(lane, at + 1)
    } by {
      shifts_word(lanes, lane, at)
      shifts_word(lanes, lane, at + 1)
    }

    for lane in 0..lane_count { cells[lane] = rows[lane] * pad_count + (words[lane] & 0xff) }

    // AVX2 only compares signed numbers in one instruction.
    if at >= table.longest_move {
      wanted = masks.bitmask_x64(lane => i32(rows[lane]) < row_count)
    }
  }

  last_turn = table.longest_move + lane_size - 1
  visit_lanes(wanted, rows, lane_size, last_turn, lanes, edit seen, visit)
  proof catches_up(lanes, lane_count - 1, last_turn)
  prove lanes.position(lane_count - 1, last_turn) == lanes.end() - 1
  rows[lane_count - 1]
}

// Visits the step that each of the wanted lanes took at this turn.
inline fn visit_lanes(
  wanted: u64,
  rows: [u32; lane_count],
  lane_size: Size,
  turn: Int,
  lanes: ProofOnly<Lanes>,
  edit seen: ProofOnly<List<Visit>>,
  visit: fn(Size, RowNumber),
) {
  proved require lanes.fit() and lanes.size == lane_size and turn < lanes.lead_in + lanes.size
  proved require lanes.are_visited(seen, turn) and lanes.are_due(turn, wanted, rows)
  claim lanes.are_visited(seen, turn + 1)

  spec route = lanes.route
  proof has_lane(lanes)
  prove every at in lanes.lead_in..lanes.end() {
    if lanes.turn_of(at) == turn {
      has_bit(wanted, lanes.lane_of(at)) == (route.row(at) < route.row_count)
    }
  } by {
    catches_up(lanes, lanes.lane_of(at), turn)
  }

  var left = wanted
  while left != 0 {
    invariant route.allows(seen) and (turn >= lanes.lead_in or left == 0)
    invariant every other in 0..lane_count {
      if has_bit(left, other) { has_bit(wanted, other) }
    }

    invariant every other in 0..route.steps.size {
      has_visit(seen, other)
        == if lanes.lead_in <= other < lanes.end() and lanes.turn_of(other) == turn {
          route.row(other) < route.row_count and not has_bit(left, lanes.lane_of(other))
        } else {
          has_visit(old seen, other)
        }
    }

    lane = masks.first_set_bit(left)
    at: Size = lane * lane_size + turn
    visit(at, rows[lane])
    proof catches_up(lanes, lane, turn)
    proof one_more(route, seen, (at, RowNumber(rows[lane])))
    seen = proof_only(seen + [(at, RowNumber(rows[lane]))])
    left = masks.clear_first_set_bit(left)
  }
}

// Loads each lane's next few steps, with the first in the low byte.
inline fn load_words(
  steps: [u8],
  lane_size: Size,
  edit words: [u32; lane_count],
  lanes: ProofOnly<Lanes>,
  turn: ProofOnly<Int>,
) {
  require (lane_count - 1) * lane_size + word_size <= steps.size
  proved require lanes.fit()
    and lanes.size == lane_size
    and 0 <= turn <= lanes.lead_in + lanes.size
    and turn % word_size == 0
  proved require steps.size == lanes.route.steps.size - turn
    and every at in 0..steps.size { steps[at] == lanes.route.steps[turn + at] }
  claim every lane in 0..lane_count { words[lane] == lanes.word(lane, turn) }

  for lane in 0..lane_count {
    prove every byte in 0..word_size {
      lanes.pad(lane, turn + byte) == steps[lane * lane_size + byte]
    }

    words[lane] = steps.load_le32(lane * lane_size)
  }
}

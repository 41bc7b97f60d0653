// Why 64 lanes visit just what single steps would.
part of walk

// A walk, and the rows that it visits.
spec data Route { table: Table, from: Int, steps: List<Pad>, row_count: Int }

// The row that single steps lead to, at this position.
spec fn Route.row(self, at: Int) -> Int {
  opaque

  if 0 <= at < @steps.size { @table.walked(@from, @steps[..at + 1]) } else { @from }
}

spec fn has_visit(seen: [Visit], at: Int) -> Bool {
  opaque

  any index in 0..seen.size { seen[index].0 == at }
}

// Whether each visit is to the right row, and no step has two.
spec fn Route.allows(self, seen: [Visit]) -> Bool {
  opaque

  (every index in 0..seen.size {
    seen[index].0 < @steps.size
      and seen[index].1 == @row(seen[index].0)
      and seen[index].1 < @row_count
  })
    and every index in 0..seen.size {
      every earlier in 0..index { seen[earlier].0 != seen[index].0 }
    }
}

// Whether the visits are just those of the first `count` steps.
spec fn Route.is_visited(self, seen: [Visit], count: Int) -> Bool {
  @allows(seen) and every at in 0..@steps.size {
    has_visit(seen, at) == (at < count and @row(at) < @row_count)
  }
}

proof fn one_more(route: Route, seen: [Visit], visit: Visit) {
  require route.allows(seen), not has_visit(seen, visit.0)
  require visit.0 < route.steps.size, visit.1 == route.row(visit.0), visit.1 < route.row_count
  claim route.allows(seen + [visit])
  claim every at in 0..route.steps.size {
    has_visit(seen + [visit], at) == (has_visit(seen, at) or at == visit.0)
  }
}

proof fn next_row(route: Route, at: Int) {
  require 0 <= at < route.steps.size
  claim route.row(at) == route.table.cells.row_after(route.row(at - 1), route.steps[at])
}

proof fn counts_by_position(route: Route, seen: [Visit], row: Int) {
  require route.allows(seen)
  decreases seen.size
  claim seen.count(visit => visit.1 == row)
    == range_list(0, route.steps.size).count(at => has_visit(seen, at) and route.row(at) == row)

  if seen.last() is some(last) {
    earlier = seen[..seen.size - 1]
    counts_by_position(route, earlier, row)
    count_differs_at(
      range_list(0, route.steps.size),
      last.0,
      at => has_visit(seen, at) and route.row(at) == row,
      at => has_visit(earlier, at) and route.row(at) == row,
    )
  }
}

proof fn visits_by_position(route: Route, count: Int, row: Int) {
  require 0 <= count <= route.steps.size
  decreases count
  claim route.table.visits(route.from, route.steps[..count], row)
    == range_list(0, count).count(at => route.row(at) == row)

  if count > 0 { visits_by_position(route, count - 1, row) }
}

proof fn counts_every_visit(route: Route, seen: [Visit], row: Int) {
  require route.is_visited(seen, route.steps.size), row < route.row_count
  claim seen.count(visit => visit.1 == row) == route.table.visits(route.from, route.steps, row)

  counts_by_position(route, seen, row)
  visits_by_position(route, route.steps.size, row)
}

// Each lane takes a step at each turn. It visits `size` of them, after its lead-in.
spec data Lanes { route: Route, lead_in: Int, size: Int }

spec fn Lanes.end(self) -> Int { @lead_in + @size * lane_count }

spec fn Lanes.fit(self) -> Bool {
  @size > 0
    and @lead_in == @route.table.longest_move
    and @end() + word_size <= @route.steps.size
    and @route.table.has_row(@route.from)
}

spec fn Lanes.position(self, lane: Int, turn: Int) -> Int {
  opaque

  lane * @size + turn
}

spec fn Lanes.lane_of(self, at: Int) -> Int {
  opaque

  if @size > 0 { (at - @lead_in) / @size } else { 0 }
}

spec fn Lanes.turn_of(self, at: Int) -> Int {
  opaque

  if @size > 0 { @lead_in + (at - @lead_in) % @size } else { 0 }
}

// A lane's row after this many turns.
spec fn Lanes.row(self, lane: Int, turns: Int) -> Int {
  opaque

  (table, first) = (@route.table, @position(lane, 0))
  if 0 <= first <= first + turns <= @route.steps.size {
    table.walked(table.start, @route.steps[first..first + turns])
  } else {
    0
  }
}

spec fn Lanes.pad(self, lane: Int, turn: Int) -> Int {
  opaque

  claim 0 <= result < pad_count

  at = @position(lane, turn)
  if 0 <= at < @route.steps.size { @route.steps[at] } else { 0 }
}

// A lane's steps from this turn to the end of their word, with the first in the low byte.
spec fn Lanes.word(self, lane: Int, turn: Int) -> Int {
  opaque

  left = word_size - turn % word_size
  @pad(lane, turn)
    + (if left > 1 { @pad(lane, turn + 1) * 0x100 } else { 0 })
    + (if left > 2 { @pad(lane, turn + 2) * 0x1_0000 } else { 0 })
    + (if left > 3 { @pad(lane, turn + 3) * 0x100_0000 } else { 0 })
}

// Whether the visits are just those of the first lead-in, and of this many turns.
spec fn Lanes.are_visited(self, seen: [Visit], turns: Int) -> Bool {
  @route.allows(seen) and every at in 0..@route.steps.size {
    has_visit(seen, at)
      == (@route.row(at) < @route.row_count
        and (at < @lead_in or (at < @end() and @turn_of(at) < turns)))
  }
}

// Whether `wanted` has the lanes that this turn has to visit, and `rows` has their rows.
spec fn Lanes.are_due(self, turn: Int, wanted: u64, rows: [u32; lane_count]) -> Bool {
  if turn < @lead_in { return wanted == 0 }
  every lane in 0..lane_count {
    rows[lane] == @row(lane, turn + 1) and has_bit(wanted, lane) == (rows[lane] < @route.row_count)
  }
}

proof fn has_lane(lanes: Lanes) {
  require lanes.fit()
  claim every at in lanes.lead_in..lanes.end() {
    0 <= lanes.lane_of(at) < lane_count
      and lanes.lead_in <= lanes.turn_of(at) < lanes.lead_in + lanes.size
      and lanes.position(lanes.lane_of(at), lanes.turn_of(at)) == at
  }
}

proof fn is_inside(lanes: Lanes, lane: Int, turn: Int) {
  require lanes.fit(), 0 <= lane < lane_count, 0 <= turn <= lanes.lead_in + lanes.size
  claim 0 <= lanes.position(lane, 0)
    and lanes.position(lane, turn) == lanes.position(lane, 0) + turn
  claim lanes.position(lane, 0) + lanes.lead_in + lanes.size <= lanes.end()
}

// After its lead-in, a lane is where single steps would be.
proof fn catches_up(lanes: Lanes, lane: Int, turn: Int) {
  require lanes.fit(), 0 <= lane < lane_count, lanes.lead_in <= turn < lanes.lead_in + lanes.size

  spec at = lanes.position(lane, turn)
  claim lanes.lead_in <= at < lanes.end()
    and lanes.lane_of(at) == lane
    and lanes.turn_of(at) == turn
  claim lanes.row(lane, turn + 1) == lanes.route.row(at)

  (route, first) = (lanes.route, lanes.position(lane, 0))
  layout.lead_in_is_enough(
    route.table,
    route.from,
    route.steps[..first],
    route.steps[first..at + 1],
  )
}

proof fn takes_step(lanes: Lanes, lane: Int, turn: Int) {
  require lanes.fit(), 0 <= lane < lane_count, 0 <= turn < lanes.lead_in + lanes.size

  spec (table, row, pad) = (lanes.route.table, lanes.row(lane, turn), lanes.pad(lane, turn))
  claim lanes.row(lane, turn + 1) == table.cells.block(row * pad_count + pad) * pad_count + pad
  claim 0 <= row * pad_count + pad < table.cells.size()
}

proof fn shifts_word(lanes: Lanes, lane: Int, turn: Int) {
  require turn >= 0
  claim lanes.word(lane, turn) % 0x100 == lanes.pad(lane, turn)
  claim (turn + 1) % word_size == 0 or lanes.word(lane, turn) / 0x100 == lanes.word(lane, turn + 1)
}

// Counts the visits to a table's rows during a rehearsal, and renumbers it for them.
import ./layout { RowNumber, Table }
import ./mat { Pad }
import ./walk

// No count is more than `most`.
pub type Rehearsal { table: read Table, row: RowNumber, visits: List<u32>, most: Size = 0 }

pub fn Rehearsal.new(table: Table) -> Rehearsal {
  Rehearsal { table, row: table.start, visits: List.filled(table.states.size, 0) }
}

pub fn Rehearsal.feed(edit self, steps: [Pad]) {
  require steps.size < 1 << 31

  // Only the counts' order matters, so a rehearsal of billions of steps halves them to make room.
  if @most + steps.size > u32.max_value() {
    for edit count in @visits { count /= 2 }
    @most /= 2
  }

  @row = walk.count_visits(@table, @row, steps, edit @visits)
  @most += steps.size
}

pub fn Rehearsal.renumbered(self) -> Table { @table.renumbered(@visits) }

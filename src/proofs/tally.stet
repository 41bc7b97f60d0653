// Why stretches that are walked apart count what one walk would.
part of tally

// The visits to a row that a stretch counts for itself, which are all but its first steps'.
spec fn own_visits(table: Table, steps: [Pad], row: Int) -> Int {
  opaque

  table.visits(table.start, steps, row) - table.visits(table.start, lead_in(table, steps), row)
}

spec fn lead_in(table: Table, steps: [Pad]) -> [Pad] {
  steps[..min(steps.size, table.longest_move)]
}

spec fn Seam.is_exact(self, table: Table) -> Bool {
  @first_steps == lead_in(table, @steps)
    and @size == @steps.size
    and @end == table.walked(table.start, @steps)
}

proof fn stretch_grows(table: Table, earlier: [Pad], steps: [Pad], kept: Int) {
  require kept == min(steps.size, table.longest_move - lead_in(table, earlier).size)

  spec from = table.walked(table.walked(table.start, earlier), steps[..kept])
  claim lead_in(table, earlier + steps) == lead_in(table, earlier) + steps[..kept]
  claim table.walked(table.start, earlier + steps) == table.walked(from, steps[kept..])
  claim every row in 0..table.divide() {
    own_visits(table, earlier + steps, row)
      == own_visits(table, earlier, row) + table.visits(from, steps[kept..], row)
  }

  layout.pieces_join(table, table.start, earlier, steps[..kept])
  layout.pieces_join(table, table.start, earlier + steps[..kept], steps[kept..])
}

proof fn seam_joins(table: Table, dance: [Pad], from: Int, seam: Seam) {
  require table.is_after(from, dance), seam.is_exact(table)
  claim table.is_after(
    if seam.size > seam.first_steps.size { seam.end } else { table.walked(from, seam.first_steps) },
    dance + seam.steps,
  )
  claim every row in 0..table.divide() {
    table.visits(table.start, dance + seam.steps, row)
      == table.visits(table.start, dance, row)
        + table.visits(from, seam.first_steps, row)
        + own_visits(table, seam.steps, row)
  }

  (first, rest) = (seam.first_steps, seam.steps[seam.first_steps.size..])
  layout.walk_resumes(table, dance, from, seam.steps)
  if rest.size > 0 {
    layout.pieces_join(table, from, first, rest)
    layout.pieces_join(table, table.start, first, rest)
    layout.walk_forgets(table, from, table.start, first)
    layout.copies_walk_alike(
      table,
      table.walked(from, first),
      table.walked(table.start, first),
      rest,
    )
  }
}

// Whether the counts are those of the joined stretches, and the own visits of those that are
// waiting.
spec fn Tally.adds_up(self, table: Table) -> Bool {
  @parts.size == @joined
    and @steps == all_at_once(@parts).size
    and table.is_after(@row, all_at_once(@parts))
    and (every number, seam in @early { number >= @joined and seam.is_exact(table) })
    and @visits.size == table.divide()
    and every row in 0..@visits.size {
      @visits[row]
        == table.visits(table.start, all_at_once(@parts), row)
          + @early.values().sum(seam => own_visits(table, seam.steps, row))
    }
}

// Counts a dance in stretches, which can be walked at the same time and added up in any order.
import ./layout { RowNumber, Table }
import ./mat { NotAPad, Pad }
import ./walk

// A run of fewer than 2^32 steps, which is walked without knowing the steps before it. Those only
// matter for as many steps as the longest move has, so that many are kept for later, uncounted.
pub type Stretch { seam: Seam, visits: List<u32> }

// What it takes to join a stretch to the ones before it.
data Seam { first_steps: List<Pad> = [], size: Int = 0, end: RowNumber, mistake: u8? = none }

pub fn Stretch.new(table: Table) -> Stretch {
  Stretch { seam: Seam { end: table.start }, visits: List.filled(table.landing_rows(), 0) }
}

pub fn Stretch.feed(edit self, table: Table, steps: [Pad]) {
  kept = steps.first_items(table.longest_move - @seam.first_steps.size)
  @seam.first_steps.extend(kept)
  for pad in kept { @seam.end = table.next(@seam.end, pad) }
  @seam.end = walk.count_visits(table, @seam.end, steps[kept.size..], edit @visits)
  @seam.size += steps.size
}

// Ends the stretch with a byte that isn't a step.
pub fn Stretch.stumble(edit self, byte: u8) { @seam.mistake = byte }

pub type Tally {
  pub readonly steps: Int = 0,
  pub readonly visits: List<Int>,  // for each row that lands a move
  row: RowNumber,
  joined: Size = 0,
  early: Map<Size, Seam> = Map(),  // These are waiting for an earlier stretch.
}

pub fn Tally.new(table: Table) -> Tally {
  Tally { visits: List.filled(table.landing_rows(), 0), row: table.start }
}

// Adds a stretch, given its place in the dance, from 0. Fails at the dance's first mistake, once
// all the stretches up to that have been added.
pub fn Tally.add(edit self, table: Table, number: Size, take stretch: Stretch) {
  for row, count in stretch.visits { @visits[row] += count }
  @early[number] = take stretch.seam
  while @early.swap_remove(@joined) is some(seam) {
    for pad in seam.first_steps {
      @row = table.next(@row, pad)
      if @row < @visits.size { @visits[@row] += 1 }
    }

    if seam.size > seam.first_steps.size { @row = seam.end }
    @steps += seam.size
    @joined += 1
    if seam.mistake is some(byte) { fail NotAPad { byte, steps_before: @steps } }
  }
}

// Counts a dance in stretches, which can be walked at the same time and added up in any order.
part proofs/tally

import ./automaton { Chains }
import ./layout { RowNumber, Table }
import ./mat { NotAPad, Pad }
import ./matching { all_at_once }
import ./walk

// A run of fewer than 2^32 steps, which is walked without knowing the steps before it. Those only
// matter for as many steps as the longest move has, so that many are kept for later, uncounted.
pub type Stretch { seam: Seam, visits: List<u32> }

// What it takes to join a stretch to the ones before it.
data Seam {
  first_steps: List<Pad> = [],
  size: Int = 0,
  end: RowNumber,
  mistake: u8? = none,
  steps: ProofOnly<List<Pad>> = proof_only([]),
}

// All the steps that it has been fed.
pub spec fn Stretch.steps(self) -> [Pad] { @seam.steps }

pub spec fn Stretch.has_mistake(self) -> Bool { @seam.mistake is not none }

pub spec fn Stretch.is_exact(self, table: Table) -> Bool {
  @seam.is_exact(table)
    and @visits.size == table.divide()
    and every row in 0..@visits.size { @visits[row] == own_visits(table, @seam.steps, row) }
}

pub fn Stretch.new(table: Table) -> Stretch {
  claim result.is_exact(table) and result.steps().size == 0

  Stretch { seam: Seam { end: table.start }, visits: List.filled(table.landing_rows(), 0) }
}

pub fn Stretch.feed(edit self, table: Table, steps: [Pad]) {
  proved require @is_exact(table)
  claim @is_exact(table) and @steps() == (old self).steps() + steps

  kept = steps.first_items(table.longest_move - @seam.first_steps.size)
  @seam.first_steps.extend(kept)
  @seam.end = table.after(@seam.end, kept)
  @seam.end = walk.count_visits(table, @seam.end, steps[kept.size..], edit @visits)
  @seam.size += steps.size
  proof stretch_grows(table, @seam.steps, steps, kept.size)
  @seam.steps = proof_only(@seam.steps + steps)
}

// Ends the stretch with a byte that isn't a step.
pub fn Stretch.stumble(edit self, byte: u8) { @seam.mistake = byte }

pub type Tally {
  pub readonly steps: Int = 0,
  pub readonly visits: List<Int>,  // for each row that lands a move
  row: RowNumber,
  joined: Size = 0,
  early: Map<Size, Seam> = Map(),                      // These are waiting for an earlier stretch.
  parts: ProofOnly<List<List<Pad>>> = proof_only([]),  // The steps of those that have been joined.
}

pub spec fn Tally.is_exact(self, table: Table) -> Bool {
  @adds_up(table) and not @early.has(@joined)
}

// Whether the stretch with this number has been added.
pub spec fn Tally.has(self, number: Size) -> Bool { number < @parts.size or @early.has(number) }

// Whether a stretch that's waiting for an earlier one has a mistake.
pub spec fn Tally.holds_mistake(self) -> Bool {
  any number: Size {
    @early.get(number) is some(seam) and seam.mistake is not none
  }
}

// That stretch's steps.
pub spec fn Tally.steps_of(self, number: Size) -> [Pad] {
  if number < @parts.size {
    @parts[number]
  } else if @early.get(number) is some(seam) {
    seam.steps
  } else {
    []
  }
}

// However a dance is cut up, and in whatever order its stretches are added, each move is counted as
// often as trying it at every position finds it. That holds for any table, renumbered or not.
pub proof fn counts_every_landing(
  table: Table,
  chains: Chains,
  tally: Tally,
  stretches: [List<Pad>],
  id: Size,
) {
  spec (moves, dance) = (table.machine.moves, all_at_once(stretches))

  require table.has_chains(chains), tally.is_exact(table), id < moves.size, stretches.size < 1 << 48
  require every number: Size { tally.has(number) == (number < stretches.size) }
  require every number in 0..stretches.size { tally.steps_of(Size(number)) == stretches[number] }

  claim not tally.holds_mistake()  // So if any stretch had one, `add` has failed.
  claim tally.steps == dance.size
  claim tally.visits.size == chains.first.size  // So `count_landings` accepts them.
  claim if chains.count_landings(tally.visits) returns landings {
    landings[id] == matching.times_landed(dance, moves[id])
  }

  prove tally.parts == stretches
  prove tally.early.size == 0
  layout.visits_are_landings(table, dance, chains.runs, tally.visits, id)
}

pub fn Tally.new(table: Table) -> Tally {
  claim result.is_exact(table) and every number: Size { not result.has(number) }
  claim not result.holds_mistake()

  Tally { visits: List.filled(table.landing_rows(), 0), row: table.start }
}

// Adds a stretch, given its place in the dance, from 0. Fails at the dance's first mistake, once
// all the stretches up to that have been added.
pub fn Tally.add(edit self, table: Table, number: Size, take stretch: Stretch) {
  spec is_new =
    (old self).is_exact(table) and (old stretch).is_exact(table) and not (old self).has(number)
  claim if is_new and succeeds {
    @is_exact(table) and @gained(old self, number, (old stretch).steps())
  }

  // It fails only for a stretch that has a mistake, and never forgets one.
  spec has_mistake = (old self).holds_mistake() or (old stretch).has_mistake()
  claim if is_new {
    if fails { has_mistake } else { @holds_mistake() == has_mistake }
  }

  spec added = stretch.steps()
  for row, count in stretch.visits {
    invariant every other in 0..min(@visits.size, stretch.visits.size) {
      @visits[other] == (old @visits)[other] + if other < row { stretch.visits[other] } else { 0 }
    }

    @visits[row] += count
  }

  @early[number] = take stretch.seam
  while @early.has(@joined) {
    invariant if is_new { @adds_up(table) and @gained(old self, number, added) }
    invariant if is_new { @holds_mistake() == has_mistake }

    @join_next(table)
  }
}

// Whether it has the same stretches as before, and one more.
pub spec fn Tally.gained(self, before: Tally, number: Size, steps: [Pad]) -> Bool {
  every other: Size {
    @has(other) == (other == number or before.has(other))
      and @steps_of(other) == if other == number { steps } else { before.steps_of(other) }
  }
}

fn Tally.join_next(edit self, table: Table) {
  claim if (old self).adds_up(table) {
    @adds_up(table) and every number: Size {
      @has(number) == (old self).has(number) and @steps_of(number) == (old self).steps_of(number)
    }
  }

  claim if fails {
    (old self).holds_mistake()
  } else {
    @holds_mistake() == (old self).holds_mistake()
  }

  seam = @early.swap_remove(@joined) else panic("the next stretch hasn't been added")
  spec was_exact = (old self).adds_up(table)
  proof if was_exact { seam_joins(table, all_at_once(@parts), @row, seam) }
  for at, pad in seam.first_steps {
    invariant @row == table.walked(old @row, seam.first_steps[..at])
    invariant every row in 0..@visits.size {
      @visits[row] == (old @visits)[row] + table.visits(old @row, seam.first_steps[..at], row)
    }

    @row = table.next(@row, pad)
    prove @row == table.walked(old @row, seam.first_steps[..at + 1])
    if @row < @visits.size { @visits[@row] += 1 }
  }

  if seam.size > seam.first_steps.size { @row = seam.end }
  @steps += seam.size
  @joined += 1
  @parts = proof_only(@parts + [seam.steps])
  if seam.mistake is some(byte) { fail NotAPad { byte, steps_before: @steps } }
}

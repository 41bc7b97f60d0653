// The automaton as a compact table, which a dance walks through while the table counts its visits.
// Walking never looks at a move. Landings are worked out from the counts afterward, so a step costs
// the same however many moves it lands.
import ./automaton { Automaton, State }
import ./mat { Pad, pad_count }

// How many stretches of a piece are walked side by side. More than 16 measured no faster.
const lane_count = 16
const rows_per_line = 2

type RowNumber = u32

// A row takes 32 bytes, or half a cache line. The count is in the row so that a step only touches
// that one place in memory.
data Row { next: [RowNumber; pad_count], departures: Size = 0 }

pub type Table {
  rows: List<Row>,
  states: List<State>,  // The automaton's state for each row.
  start: RowNumber,
  current: RowNumber,
  longest_move: Size,
}

// Whether each pad leads from each row to a row for the state that the automaton would go to.
spec fn Table.follows(self, machine: Automaton) -> Bool {
  @states.size == @rows.size and every number in 0..@rows.size {
    @states[number] < machine.next.size and every pad in 0..pad_count {
      @rows[number].next[pad] < @rows.size
        and @states[@rows[number].next[pad]] == machine.next[@states[number]][pad]
    }
  }
}

// The rows start in the order that the automaton made its states.
pub fn Table.new(machine: Automaton) -> Table {
  claim if every next in machine.next {
    every state in next { state < machine.next.size }
  } {
    result.follows(machine)
  }

  Table {
    rows: machine.next.map(next => Row { next }),
    states: List.filled_by(machine.next.size, state => State(state)),
    start: automaton.start,
    current: automaton.start,
    longest_move: machine.longest_move,
  }
}

// Returns the state that the steps so far have led to.
pub fn Table.state(self) -> State { @states[@current] }

pub fn Table.step(edit self, pad: Pad) {
  claim never allocates
  claim every machine: Automaton {
    if (old self).follows(machine) {
      @follows(machine) and @states[@current] == machine.next[old @states[@current]][pad]
    }
  }

  edit row = @rows[@current]
  row.departures += 1
  @current = row.next[pad]
}

// Takes the next piece of a dance.
pub fn Table.feed(edit self, steps: [Pad]) {
  claim never allocates

  // `walk_lanes` has to look back by the longest move, and that mustn't reach past the piece.
  lane_size = steps.size / lane_count
  in_lanes = if lane_size > @longest_move { lane_size * lane_count } else { 0 }
  if in_lanes > 0 { @walk_lanes(steps[..in_lanes]) }
  for pad in steps[in_lanes..] { @step(pad) }
}

// A single walk spends its time waiting for each row to come from memory, so this cuts the steps
// into equal lanes whose waits overlap. A state depends on no more steps than the longest move has,
// so a lane finds its first row by replaying that many, without counting them.
fn Table.walk_lanes(edit self, steps: [Pad]) {
  require steps.size % lane_count == 0, steps.size / lane_count > @longest_move

  lane_size = steps.size / lane_count
  var lanes = [@current; lane_count]
  for lane in 1..lane_count {
    lanes[lane] = @row_after(steps[..lane * lane_size].last_items(@longest_move))
  }

  for at in 0..lane_size {
    for lane in 0..lane_count {
      edit row = @rows[lanes[lane]]
      row.departures += 1
      lanes[lane] = row.next[steps[lane * lane_size + at]]
      @rows.prefetch(lanes[lane])
    }
  }

  @current = lanes[lane_count - 1]
}

fn Table.row_after(self, steps: [Pad]) -> RowNumber {
  var number = @start
  for pad in steps { number = @rows[number].next[pad] }
  number
}

// Returns how often the dance has been in each state, including where it began and where it is now.
pub fn Table.visits(self) -> List<Int> {
  var visits = List.filled(@rows.size, 0)
  for number, row in @rows { visits[@states[number]] = row.departures }
  visits[@state()] += 1
  visits
}

// Returns the fewest cache lines that hold the rows for this share of the steps so far.
pub fn Table.busy_lines(self, percent: Int) -> Size {
  require 0 <= percent <= 100

  var lines = @rows.chunks(rows_per_line).map(line => line.sum(row => row.departures))
  lines.sort_by_int(steps => -steps)
  wanted = (lines.sum() * percent).ceil_div(100)
  var count: Size = 0, covered = 0
  while covered < wanted {
    covered += lines[count]
    count += 1
  }

  count
}

// Lays the rows out for the steps so far, which then count for nothing.
pub fn Table.end_rehearsal(edit self) {
  @renumber()
  @restart()
}

// Forgets the dance so far, and keeps the order of the rows.
pub fn Table.restart(edit self) {
  for edit row in @rows { row.departures = 0 }
  @current = @start
}

// Puts the rows that the dance so far has used most at the front, side by side. Ties keep their
// order, so the states along a rarely danced move stay next to each other.
fn Table.renumber(edit self) {
  // The table follows the same automaton as before, from the same states.
  claim every machine: Automaton {
    if (old self).follows(machine) { @follows(machine) }
  }

  claim if old (@states.size == @rows.size) {
    @states[@current] == old @states[@current] and @states[@start] == old @states[@start]
  }

  // Every row is kept, with its own state and count.
  claim @rows.size == old @rows.size
  claim every was in 0..@rows.size {
    any now in 0..@rows.size {
      @states[now] == (old @states)[was] and @rows[now].departures == (old @rows)[was].departures
    }
  }

  // The busiest rows come first.
  claim every number in 1..@rows.size { @rows[number - 1].departures >= @rows[number].departures }

  order = busiest_first(@rows)
  new_numbers = positions_in(order)
  prove every number in 0..@rows.size {
    new_numbers[number] < order.size and order[new_numbers[number]] == number
  }

  @rows = order.map(number => @rows[number].renumbered(new_numbers))
  @states = order.map(number => @states[number])
  @start = new_numbers[@start]
  @current = new_numbers[@current]
  prove every was in 0..@rows.size {
    @states[new_numbers[was]] == (old @states)[was]
      and @rows[new_numbers[was]].departures == (old @rows)[was].departures
  }
}

fn busiest_first(rows: [Row]) -> List<RowNumber> {
  claim result.size == rows.size
  claim every number in result { number < rows.size }
  claim every number in 0..rows.size {
    any listed in result { listed == number }
  }

  claim every at in 1..result.size {
    rows[result[at - 1]].departures >= rows[result[at]].departures
  }

  var order = List.filled_by(rows.size, number => RowNumber(number))
  order.sort_by_int(number => -rows[number].departures)
  order
}

// Returns where each number is in the list.
fn positions_in(order: [RowNumber]) -> List<RowNumber> {
  claim result.size == order.size
  claim every number in order {
    number < order.size and result[number] < order.size and order[result[number]] == number
  }

  var positions = List.filled(order.size, RowNumber(0))
  for at, number in order { positions[number] = RowNumber(at) }

  positions
}

fn Row.renumbered(self, new_numbers: [RowNumber]) -> Row {
  claim result.departures == @departures
  claim every pad in 0..pad_count {
    @next[pad] < new_numbers.size and result.next[pad] == new_numbers[@next[pad]]
  }

  var next = @next
  for pad in 0..pad_count { next[pad] = new_numbers[@next[pad]] }
  Row { ..self, next }
}

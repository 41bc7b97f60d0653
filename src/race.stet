// Times the table before and after renumbering, on the same steps.
import unicode
import ./input
import ./layout { Table }
import ./mat { Pad }
import ./walk

// A shorter walk is over within a few ticks of the clock.
const fewest_steps = 10_000
const round_count = 11

// Chance alone gives one table or the other this many rounds about once in 85 races.
const convincing_wins = 10

// The share of the steps, in percent, whose cache lines are counted.
const busy_percent = 90

data Runner { times: List<Duration>, busy_lines: Size }
data Race { steps: Size, before: Runner, after: Runner }

pub fn report(before: Table, after: Table, steps: [Pad]) -> Text {
  if steps.size < fewest_steps { return "The dance is too short to time the table." }

  var race = Race {
    steps: steps.size,
    before: warm_up(before, steps),
    after: warm_up(after, steps),
  }

  for round in 0..round_count {
    // The tables take turns to go first, so that a machine that's speeding up favors neither.
    if round % 2 == 0 { race.before.times.push(time(before, steps)) }
    race.after.times.push(time(after, steps))
    if round % 2 == 1 { race.before.times.push(time(before, steps)) }
  }

  race.text()
}

fn warm_up(table: Table, steps: [Pad]) -> Runner {
  var lines = List.filled(table.cell_count().ceil_div(table.cells_per_line()), 0)
  var row = table.start
  for piece in steps.chunks(input.piece_size) {
    row = walk.count_lines(table, row, piece, edit lines)
  }

  Runner { times: [], busy_lines: fewest_lines(lines, busy_percent) }
}

// Returns the fewest cache lines that this share of the steps read, given each line's steps.
fn fewest_lines(take lines: List<Int>, percent: Int) -> Size {
  require 0 <= percent <= 100

  lines.sort_by_int(steps => -steps)
  wanted = (lines.sum() * percent).ceil_div(100)
  var count: Size = 0, covered = 0
  while covered < wanted {
    covered += lines[count]
    count += 1
  }

  count
}

// Each round walks a new copy, so that neither table keeps a lucky place in memory.
fn time(original: Table, steps: [Pad]) -> Duration {
  var table = copy original, visits = List.filled(table.landing_rows(), u32(0)), row = table.start
  started = Clock.monotonic()
  for piece in steps.chunks(input.piece_size) {
    row = walk.count_landings(table, row, piece, edit visits)
  }

  elapsed = Clock.monotonic() - started

  // Reading the counts stops the compiler from dropping the walk.
  if visits.sum() > steps.size { panic("a timed walk lost count of its steps") }
  elapsed
}

fn Runner.median(self) -> Duration { @times.sorted()[@times.size / 2] }

fn Runner.wins_over(self, other: Runner) -> Int {
  var wins = 0
  for round, time in @times { wins += Int(time < other.times[round]) }
  wins
}

fn Runner.cells(self, name: Str, steps: Size) -> List<Text> {
  nanoseconds = @median().float_seconds() * 1e9 / F64(steps)
  [name, nanoseconds.to_fixed(2), @busy_lines.with_commas()]
}

fn Race.text(self) -> Text {
  rows: List<List<Text>> = [
    ["Table", "ns a step", "Cache lines for {busy_percent}% of steps"],
    @before.cells("As built", @steps),
    @after.cells("Renumbered", @steps),
  ]

  "Timing of {@steps.with_commas()} steps, as the median of {round_count} rounds\n"
    + unicode.format_table(rows, [:left, :right, :right])
    + @verdict()
}

fn Race.verdict(self) -> Text {
  (before, after) = (@before.median().float_seconds(), @after.median().float_seconds())
  if before == 0.0 or after == 0.0 { return "The clock is too coarse to tell them apart." }

  (wins, losses) = (@after.wins_over(@before), @before.wins_over(@after))
  percent = ((after - before).abs() / before * 100.0).to_fixed(1)
  direction = if after <= before { "less" } else { "more" }
  conclusion = if after < before and wins >= convincing_wins {
    "Renumbering helped"
  } else if after > before and losses >= convincing_wins {
    "Renumbering hurt"
  } else {
    "No clear difference"
  }

  "{conclusion}: it took {percent}% {direction} time, and won {wins} of {round_count} rounds."
}

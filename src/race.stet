// Times the table before and after renumbering, on the same steps.
import unicode
import ./layout { Table }
import ./recording { Clip }
import ./walk

// A shorter walk is over within a few ticks of the clock.
const fewest_steps = 10_000
const round_count = 11

// Chance alone gives one table or the other this many rounds about once in 85 races.
const convincing_wins = 10

// The share of the steps, in percent, whose cache lines are counted.
const busy_percent = 90

data Runner { times: List<Duration>, busy_lines: Size }
data Race { steps: Size, before: Runner, after: Runner }

// Whether each of the runner's times was measured on this table.
spec fn Runner.was_timed_on(self, table: Table) -> Bool {
  every elapsed in @times {
    any time(table: timed) returned measured { timed.cells == table.cells and measured == elapsed }
  }
}

pub fn report(before: Table, after: Table, steps: Clip) -> Text {
  // Neither table is reported with the other's times.
  claim before Race.text(shown) {
    shown.before.was_timed_on(before) and shown.after.was_timed_on(after)
  }

  if steps.size < fewest_steps { return "The dance is too short to time the table." }

  var track = before.without_states()
  var race = Race {
    steps: steps.size,
    before: warm_up(before, steps, edit track),
    after: warm_up(after, steps, edit track),
  }

  for round in 0..round_count {
    // The tables take turns to go first, so that a machine that's speeding up favors neither.
    if round % 2 == 0 { race.before.times.push(time(before, steps, edit track)) }
    race.after.times.push(time(after, steps, edit track))
    if round % 2 == 1 { race.before.times.push(time(before, steps, edit track)) }
  }

  race.text()
}

fn warm_up(table: Table, steps: Clip, edit track: Table) -> Runner {
  track.copy_from(table)
  var lines = List.filled(track.line_count(), u32(0)), row = track.start
  steps.replay(piece => { row = walk.count_lines(track, row, piece, edit lines) })
  Runner { times: [], busy_lines: fewest_lines(lines, busy_percent) }
}

// Returns the fewest cache lines that this share of the steps read, given each line's steps.
fn fewest_lines(take lines: List<u32>, percent: Int) -> Size {
  require 0 <= percent <= 100

  lines.sort_by_int(steps => -Int(steps))
  wanted = (Int(lines.sum()) * percent).ceil_div(100)
  var count: Size = 0, covered = 0
  while covered < wanted {
    covered += lines[count]
    count += 1
  }

  count
}

// Both tables are copied to the same track, so that neither has a luckier place in memory.
fn time(table: Table, steps: Clip, edit track: Table) -> Duration {
  claim before walk.count_visits(walked, _, _, _) { walked.cells == table.cells }

  track.copy_from(table)
  var visits = List.filled(track.landing_rows(), u32(0)), row = track.start, elapsed = 0s
  steps.replay(piece => {
    claim walk.count_visits(steps: piece) called

    started = Clock.monotonic()
    row = walk.count_visits(track, row, piece, edit visits)
    elapsed += Clock.monotonic() - started
  })

  // Reading the counts stops the compiler from dropping the walk.
  if visits.sum() > steps.size { panic("a timed walk lost count of its steps") }
  elapsed
}

fn Runner.median(self) -> Duration { @times.sorted()[@times.size / 2] }

fn Runner.wins_over(self, other: Runner) -> Int {
  var wins = 0
  for round, time in @times { wins += Int(time < other.times[round]) }
  wins
}

fn Runner.cells(self, name: Str, steps: Size) -> List<Text> {
  nanoseconds = @median().float_seconds() * 1e9 / F64(steps)
  [name, nanoseconds.to_fixed(2), @busy_lines.with_commas()]
}

fn Race.text(self) -> Text {
  rows: List<List<Text>> = [
    ["Table", "ns a step", "Cache lines for {busy_percent}% of steps"],
    @before.cells("As built", @steps),
    @after.cells("Renumbered", @steps),
  ]

  "Timing of {@steps.with_commas()} steps, as the median of {round_count} rounds\n"
    + unicode.format_table(rows, [:left, :right, :right])
    + @verdict()
}

fn Race.verdict(self) -> Text {
  (before, after) = (@before.median().float_seconds(), @after.median().float_seconds())
  if before == 0.0 or after == 0.0 { return "The clock is too coarse to tell them apart." }

  (wins, losses) = (@after.wins_over(@before), @before.wins_over(@after))
  percent = ((after - before).abs() / before * 100.0).to_fixed(1)
  direction = if after <= before { "less" } else { "more" }
  conclusion = if after < before and wins >= convincing_wins {
    "Renumbering helped"
  } else if after > before and losses >= convincing_wins {
    "Renumbering hurt"
  } else {
    "No clear difference"
  }

  "{conclusion}: it took {percent}% {direction} time, and won {wins} of {round_count} rounds."
}

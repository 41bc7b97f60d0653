// Times the table before and after renumbering, on the same steps.
import unicode
import ./layout { Table }
import ./mat { Pad }

// A shorter walk is over within a few ticks of the clock.
const fewest_steps = 10_000
const round_count = 11

// Chance alone gives one table or the other this many rounds about once in 85 races.
const convincing_wins = 10

// The share of the steps, in percent, whose cache lines are counted.
const busy_percent = 90

data Runner { times: List<Duration>, busy_lines: Size }
data Race { steps: Size, before: Runner, after: Runner }

pub fn report(before: Table, after: Table, steps: [Pad]) -> Text {
  if steps.size < fewest_steps { return "The dance is too short to time the table." }

  var race = Race {
    steps: steps.size,
    before: warm_up(before, steps),
    after: warm_up(after, steps),
  }

  for round in 0..round_count {
    // The tables take turns to go first, so that a machine that's speeding up favors neither.
    if round % 2 == 0 { race.before.times.push(time(before, steps)) }
    race.after.times.push(time(after, steps))
    if round % 2 == 1 { race.before.times.push(time(before, steps)) }
  }

  race.text()
}

fn warm_up(original: Table, steps: [Pad]) -> Runner {
  var walk = copy original
  walk.restart()
  walk.feed(steps)
  Runner { times: [], busy_lines: walk.busy_lines(busy_percent) }
}

// Each round walks a new copy, so that neither table keeps a lucky place in memory.
fn time(original: Table, steps: [Pad]) -> Duration {
  var walk = copy original
  walk.restart()
  started = Clock.monotonic()
  walk.feed(steps)
  elapsed = Clock.monotonic() - started

  // Reading the counts stops the compiler from dropping the walk.
  if walk.visits().sum() != steps.size + 1 { panic("a timed walk lost count of its steps") }
  elapsed
}

fn Runner.median(self) -> Duration { @times.sorted()[@times.size / 2] }

fn Runner.wins_over(self, other: Runner) -> Int {
  var wins = 0
  for round, time in @times { wins += Int(time < other.times[round]) }
  wins
}

fn Runner.cells(self, name: Str, steps: Size) -> List<Text> {
  nanoseconds = @median().float_seconds() * 1e9 / F64(steps)
  [name, nanoseconds.to_fixed(2), @busy_lines.with_commas()]
}

fn Race.text(self) -> Text {
  rows: List<List<Text>> = [
    ["Table", "ns a step", "Cache lines for {busy_percent}% of steps"],
    @before.cells("As built", @steps),
    @after.cells("Renumbered", @steps),
  ]

  "Timing of {@steps.with_commas()} steps, as the median of {round_count} rounds\n"
    + unicode.format_table(rows, [:left, :right, :right])
    + @verdict()
}

fn Race.verdict(self) -> Text {
  (before, after) = (@before.median().float_seconds(), @after.median().float_seconds())
  if before == 0.0 or after == 0.0 { return "The clock is too coarse to tell them apart." }

  (wins, losses) = (@after.wins_over(@before), @before.wins_over(@after))
  percent = ((after - before).abs() / before * 100.0).to_fixed(1)
  direction = if after <= before { "less" } else { "more" }
  conclusion = if after < before and wins >= convincing_wins {
    "Renumbering helped"
  } else if after > before and losses >= convincing_wins {
    "Renumbering hurt"
  } else {
    "No clear difference"
  }

  "{conclusion}: it took {percent}% {direction} time, and won {wins} of {round_count} rounds."
}

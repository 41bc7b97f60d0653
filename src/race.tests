import ./book
import ./fixtures
import ./mat
import ./recording { recording_of }

fn runner(microseconds: [Int], busy_lines: Size = 1) -> Runner {
  Runner { times: microseconds.map(n => n * 1us), busy_lines }
}

fn verdict(before: [Int], after: [Int]) -> Text {
  Race { steps: 10_000, before: runner(before), after: runner(after) }.verdict()
}

test "the report gives each table's median, which one slow round doesn't move" {
  before = runner([40, 41, 39, 40, 40, 900, 40, 42, 38, 40, 40], 12_000)
  after = runner([30, 30, 31, 29, 30, 30, 30, 30, 500, 30, 30], 900)
  expect Race { steps: 10_000, before, after }.text() == """
    Timing of 10,000 steps, as the median of 11 rounds
    Table       ns a step  Cache lines for 90% of steps
    As built         4.00                        12,000
    Renumbered       3.00                           900
    Renumbering helped: it took 25.0% less time, and won 10 of 11 rounds.
    """
}

test "a loss, a tie and noise are reported as such" {
  expect verdict([40; 11], [50; 11])
    == "Renumbering hurt: it took 25.0% more time, and won 0 of 11 rounds."
  expect verdict([40; 11], [40; 11])
    == "No clear difference: it took 0.0% less time, and won 0 of 11 rounds."
  expect verdict([40; 11], [30, 30, 30, 30, 50, 30, 30, 30, 50, 30, 30])
    == "No clear difference: it took 25.0% less time, and won 9 of 11 rounds."
  expect verdict([40; 11], [0; 11]) == "The clock is too coarse to tell them apart."
}

test "busy lines are counted from the busiest" {
  expect fewest_lines([0, 0, 0], 90) == 0
  expect [80, 81, 100].map(percent => fewest_lines([2, 0, 8], percent)) == [1, 2, 2]
}

test "each table is raced on the same steps" {
  // As built, the two busy states are on different cache lines.
  before = fixtures.table_for(book.parse("A: eq\nB: qq\nC: ww"))
  steps = mat.decode("q".repeat(5000) + "w".repeat(5000))
  var visits = List.filled(before.states.size, u32(0))
  _ = walk.count_visits(before, before.start, steps, edit visits)
  after = before.renumbered(visits)

  recording = recording_of(steps)
  lines = report(before, after, recording.clip(0, steps.size)).lines().map(line => Text(line))
  expect lines[2].starts_with("As built") and lines[2].ends_with(" 2")
  expect lines[3].starts_with("Renumbered") and lines[3].ends_with(" 1")
  expect report(before, after, recording.clip(1, steps.size))
    == "The dance is too short to time the table."
}

test "each table is given its own walks' times, whichever went first" {
  table = fixtures.table_for(book.parse("A: q"))
  recording = recording_of(mat.decode("q".repeat(100_000)))

  // The tables take turns to go first, and each walk has two pieces.
  var now = MonotonicTime.distant_past()
  for round in 0..round_count {
    for piece in if round % 2 == 0 { [100, 300, 200, 300] } else { [200, 300, 100, 300] } {
      Clock.monotonic.answer_next(now)
      Clock.monotonic.answer_next(now + piece * 1us)
      now += 1s
    }
  }

  expect report(table, table, recording.clip(0, recording.size())) == """
    Timing of 100,000 steps, as the median of 11 rounds
    Table       ns a step  Cache lines for 90% of steps
    As built         4.00                             1
    Renumbered       5.00                             1
    Renumbering hurt: it took 25.0% more time, and won 0 of 11 rounds.
    """
}

test "renumbering only hurt if it lost 10 rounds, and a tie isn't a loss" {
  expect verdict([40; 11], [50].repeat(10) + [40]).starts_with("Renumbering hurt")
  expect verdict([40; 11], [50].repeat(9) + [40, 40]).starts_with("No clear difference")
}

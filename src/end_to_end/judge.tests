// What `judge` scores, and what it times.
import server/scenarios { run_command, write_file }
import ../fixtures { not_a_pad }
import ../main { dance_text, judged, refusal, scorecard, with_tool }

test "judge scores a dance from a file or standard input" with scenarios {
  with_tool(() => {
    expect run_command("judge book dance") == judged(scorecard)
    expect run_command("judge book", input: dance_text) == judged(scorecard)
    expect run_command("judge book dance --top 1").stdout.ends_with("1       9\n")
  })
}

test "only a move's first landings earn points, if repeats are limited" with scenarios {
  card = """
    Steps danced          14
    Moves landed          12
    Different moves   3 of 3
    Points for moves      16
    Variety bonus         30
    SCORE                 46

    Move        Steps  Worth  Landed  Points
    Box Step    qeda       9       1       9
    Double Tap  qq         2      10       4
    Slide       ed         3       1       3

    """

  with_tool(() => {
    expect run_command("judge book --repeats 2", input: "qqqqqqqqqq qeda\n") == judged(card)
  })
}

test "an empty dance or an empty book scores nothing" with scenarios {
  with_tool(() => {
    write_file("empty", "")
    expect run_command("judge book empty").stdout.ends_with(" 0\n")
    expect run_command("judge empty dance").stdout.ends_with(" 0\n")
  })
}

test "a mistake is reported with its place, and nothing is scored" with scenarios {
  with_tool(() => {
    write_file("bad", "q\n".repeat(50_000) + "x")
    expect run_command("judge book bad") == refusal(1, "bad: " + not_a_pad(50001, "'x'"))
    write_file("bad", "A: q\nB:\n")
    expect run_command("judge bad dance") == refusal(1, "bad: line 2: the move has no steps")
    write_file("bad", [0xff])
    expect run_command("judge bad dance") == refusal(1, "bad: line 1: the book isn't UTF-8")
    expect run_command("judge book lost") == refusal(2, "lost: no such file or folder")
    expect run_command("judge book --top -1").exit_code == 2
  })
}

test "a rehearsal earns nothing, and no move carries over from it" with scenarios {
  with_tool(() => {
    write_file("warmup", "qeda qq")
    expect run_command("judge book dance --rehearsal warmup") == judged(scorecard)
    write_file("warmup", "q?")
    expect run_command("judge book dance --rehearsal warmup")
      == refusal(1, "warmup: " + not_a_pad(2, "'?'"))
  })
}

test "the table is timed on steps that it wasn't rehearsed on" with scenarios {
  with_tool(() => {
    write_file("long", "qeda".repeat(5000))
    expect run_command("judge book long").stderr.contains("Timing of 16,000 steps")
    expect run_command("judge book long --rehearsal dance").stderr
      .contains("Timing of 20,000 steps")
  })
}

test "the timing compares the table as built with one renumbered for the rehearsal" with scenarios {
  options = each("", " --rehearsal long")
  with_tool(() => {
    // As built, the two busy states are on different cache lines.
    write_file("book", "A: eq\nB: qq\nC: ww")
    write_file("long", ("q".repeat(500) + "w".repeat(500)).repeat(20))
    report = run_command("judge book long{options}").stderr
    lines = report.lines()
    expect lines[3].starts_with("As built") and lines[3].ends_with(" 2")
    expect lines[4].starts_with("Renumbered") and lines[4].ends_with(" 1")
  })
}

test "the first fifth of a dance is only rehearsed, and the rest is only timed" with scenarios {
  with_tool(() => {
    write_file("book", "A: eq\nB: qq\nC: ww")

    // Timing the first fifth would take a second cache line.
    write_file("long", "w".repeat(4000) + "q".repeat(16_000))
    expect run_command("judge book long").stderr.lines()[3].ends_with(" 1")

    // Rehearsing the later steps would bring their two states together.
    write_file("long", "d".repeat(4000) + ("q".repeat(500) + "w".repeat(500)).repeat(16))
    expect run_command("judge book long").stderr.lines()[4].ends_with(" 2")
  })
}

test "a very long name doesn't widen its column, and ties keep the book's order" with scenarios {
  name = "N".repeat(61)
  card = """
    Steps danced           8
    Moves landed           6
    Different moves   4 of 4
    Points for moves      14
    Variety bonus         40
    SCORE                 54

    Move  Steps  Worth  Landed  Points
    {name}  qd         5       1       5
    Rare  ww         2       2       4
    Tap   qq         2       2       4

    """

  with_tool(() => {
    write_file("book", "Rare: ww\n{name}: qd\nTap: qq\nToe: s\n")
    expect run_command("judge book --top 3", input: "qq qd ww w s\n") == judged(card)
  })
}

// These tests run the real main on a simulated machine.
import sim
import tasks
import server/scenarios { CommandResult, becomes_true, run_command, start_command, write_file }
import ./book
import ./fixtures { not_a_pad }
import ./plain

// In this book and dance, one move is tucked inside another, and one overlaps itself.
const classics = "Box Step: qeda\nSlide: ed\nDouble Tap: qq\n"
const dance_text = "qq qe\nda\n"
const mark = "\u{feff}"

// These are what `judge` and `spot` print for them.
const scorecard = """
  Steps danced           6
  Moves landed           4
  Different moves   3 of 3
  Points for moves      16
  Variety bonus         30
  SCORE                 46

  Move        Steps  Worth  Landed  Points
  Box Step    qeda       9       1       9
  Double Tap  qq         2       2       4
  Slide       ed         3       1       3

  """

const landings = "1-2 Double Tap\n2-3 Double Tap\n4-5 Slide\n3-6 Box Step\n"

fn with_tool(scene: fn()) {
  scenarios.run(main, autostart: false, files: [("book", classics), ("dance", dance_text)], scene)
}

fn judged(card: Str) -> CommandResult {
  CommandResult { stdout: card, stderr: "\nThe dance is too short to time the table.\n" }
}

fn refusal(exit_code: u8, message: Str) -> CommandResult {
  CommandResult { exit_code, stderr: "dancemat: {message}\n" }
}

test "judge scores a dance from a file or standard input" with scenarios {
  with_tool(() => {
    expect run_command("judge book dance") == judged(scorecard)
    expect run_command("judge book", input: dance_text) == judged(scorecard)
    expect run_command("judge book dance --top 1").stdout.ends_with("1       9\n")
  })
}

test "only a move's first landings earn points, if repeats are limited" with scenarios {
  card = """
    Steps danced          14
    Moves landed          12
    Different moves   3 of 3
    Points for moves      16
    Variety bonus         30
    SCORE                 46

    Move        Steps  Worth  Landed  Points
    Box Step    qeda       9       1       9
    Double Tap  qq         2      10       4
    Slide       ed         3       1       3

    """

  with_tool(() => {
    expect run_command("judge book --repeats 2", input: "qqqqqqqqqq qeda\n") == judged(card)
  })
}

test "a limit must be at least 1" with scenarios {
  (command, option) = each(("judge", "--repeats"), ("contest", "--repeats"), ("contest", "--best"))
  limit = each("0", "-1", "1.5")
  with_tool(() => {
    result = run_command("{command} book {option} {limit}")
    expect result.exit_code == 2 and result.stdout == "" and result.stderr.contains(option)
  })
}

test "an empty dance or an empty book scores nothing" with scenarios {
  with_tool(() => {
    write_file("empty", "")
    expect run_command("judge book empty").stdout.ends_with(" 0\n")
    expect run_command("judge empty dance").stdout.ends_with(" 0\n")
  })
}

test "a mistake is reported with its place, and nothing is scored" with scenarios {
  with_tool(() => {
    write_file("bad", "q\n".repeat(50_000) + "x")
    expect run_command("judge book bad") == refusal(1, "bad: " + not_a_pad(50001, "'x'"))
    write_file("bad", "A: q\nB:\n")
    expect run_command("judge bad dance") == refusal(1, "bad: line 2: the move has no steps")
    write_file("bad", [0xff])
    expect run_command("judge bad dance") == refusal(1, "bad: line 1: the book isn't UTF-8")
    expect run_command("judge book lost") == refusal(2, "lost: no such file or folder")
    expect run_command("judge book --top -1").exit_code == 2
  })
}

test "a book's lines may end with a lone carriage return" with scenarios {
  with_tool(() => {
    write_file("book", "Box Step: qeda\rSlide: ed\rDouble Tap: qq\r")
    expect run_command("judge book", input: "qq qeda\n") == judged(scorecard)
    write_file("book", "# My book\rBox Step: qeda\rSlide: ed\rDouble Tap: qq")
    expect run_command("spot book", input: "qq qeda\n") == CommandResult { stdout: landings }
    write_file(
      "book",
      "\u{feff}# Note: saved at 10:30\r\n\rTap #1: qq\r  # was: qw: no\nSlide : e d\r\n",
    )
    expect run_command("spot book", input: "qq\rqed\n")
      == CommandResult { stdout: "1-2 Tap #1\n2-3 Tap #1\n4-5 Slide\n" }
    write_file("book", "Tap: qq\rqw\n")
    expect run_command("spot book", input: "qqqw\n")
      == refusal(1, "book: line 2: expected a name, a colon and steps, as in Box Step: qeda")
  })
}

fn extra_colon_on(line_number: Int) -> CommandResult {
  refusal(1, "book: line {line_number}: more than one colon, but a name can't hold one")
}

test "a move's line with a second colon is refused by every command" with scenarios {
  command = each("judge book", "spot book", "contest book", "dance book --steps 10")
  (text, line_number) = each(
    ("Box Step: qedaSlide: ed\nDouble Tap: qq\n", 1),
    ("Tap: qq # was: qw\n", 1),
    ("Slide: ed\nAct 2: Finale: s\n", 2),
    ("A: q\r\nB: w\r\rC: e\nAct 2: Finale: s\rD: x\n", 5),
  )

  with_tool(() => {
    write_file("book", text)
    expect run_command(command, input: "qq qeda\n") == extra_colon_on(line_number)
  })
}

test "a move that's in the book twice is refused by every command" with scenarios {
  command = each("judge book --repeats 1", "spot book", "contest book", "dance book --steps 10")
  (text, message) = each(
    (classics + classics, "line 4: the move repeats line 1"),
    (
      "# Mine\r\nTap: qq\r\nSlide: ed\r\n{mark}Tap : q q\nBad: x\n",
      "line 4: the move repeats line 2",
    ),
  )

  with_tool(() => {
    write_file("book", text)
    expect run_command(command, input: "qq qeda\n") == refusal(1, "book: {message}")
  })
}

test "lines that share only a name, or only steps, each get credit" with scenarios {
  with_tool(() => {
    write_file("book", "Tap: qq\nKnock: qq\nTap: ed\ntap: qq\n")
    expect run_command("spot book", input: "qq ed\n")
      == CommandResult { stdout: "1-2 Tap\n1-2 Knock\n1-2 tap\n3-4 Tap\n" }
  })
}

test "a byte that isn't UTF-8 doesn't hide the first bad line" with scenarios {
  with_tool(() => {
    write_file("book", concat(["A: q\rCaf", [0xe9], ": qq # was: qw"]))
    expect run_command("spot book dance") == extra_colon_on(2)
    write_file("book", concat(["A:\nCaf", [0xe9], ": qq"]))
    expect run_command("spot book dance") == refusal(1, "book: line 1: the move has no steps")
  })
}

test "a book that's damaged anywhere is refused with that line's number" with scenarios {
  lines = ["# a: b\r\n", "\r", "A: q\n", " \r", "B: w"]
  damage = each(u8(0xe9), 0xff)
  with_tool(() => {
    for index, line in lines {
      for at in 0..=line.trim_end_chars(ascii_set("\r\n")).size {
        (before, after) = (lines[..index].join(""), lines[index + 1..].join(""))
        write_file("book", concat([before, line[..at], [damage], line[at..], after]))
        expect run_command("spot book dance")
          == refusal(1, "book: line {index + 1}: the book isn't UTF-8")
      }
    }
  })
}

test "a comment isn't paid as a move, whatever blank comes before it" with scenarios {
  card = """
    Steps danced           4
    Moves landed           1
    Different moves   1 of 1
    Points for moves       2
    Variety bonus         10
    SCORE                 12

    Move  Steps  Worth  Landed  Points
    Tap   qq         2       1       2

    """

  blank = each(mark, "\u{a0}")
  with_tool(() => {
    write_file("book", "{mark}Tap: qq\n{blank}# Slide: ed\n")
    expect run_command("judge book", input: "qq ed\n") == judged(card)
  })
}

test "blanks around a move's name aren't part of it" with scenarios {
  with_tool(() => {
    write_file(
      "book",
      "Tap: qq\n{mark}# My book\n\u{a0} # was: qe: no\n\u{3000}#1 Hit: qe\n{mark}Slide\u{a0} : ed\n",
    )
    expect run_command("spot book", input: "qq ed\n")
      == CommandResult { stdout: "1-2 Tap\n3-4 Slide\n" }
  })
}

test "spot lists each landing as it ends, longest first" with scenarios {
  with_tool(() => {
    expect run_command("spot book dance") == CommandResult { stdout: landings }
  })
}

test "spot lists what was landed before a mistake" with scenarios {
  with_tool(() => {
    result = run_command("spot book", input: "qq!qq")
    expect result.exit_code == 1 and result.stdout == "1-2 Double Tap\n"
  })
}

test "both commands agree with trying every move at every position" (seed: Int) with scenarios {
  sample = plain.sample(seed)
  counts = plain.counts(sample.moves, sample.steps)
  card = Scorecard.new(sample.moves, counts, sample.steps.size)
  with_tool(() => {
    write_file("book", sample.moves.map(move => move.line()).join(""))
    write_file("dance", mat.spell(sample.steps))
    write_file("other", mat.spell(plain.sample(seed ^ 1).steps))
    for rehearsal in ["", " --rehearsal dance", " --rehearsal other"] {
      expect run_command("spot book dance{rehearsal}")
        == CommandResult { stdout: plain.listing(sample.moves, sample.steps) }
      expect run_command("judge book dance --top 99{rehearsal}") == judged(card.text(99))
    }
  })
}

test "a rehearsal earns nothing, and no move carries over from it" with scenarios {
  with_tool(() => {
    write_file("warmup", "qeda qq")
    expect run_command("judge book dance --rehearsal warmup") == judged(scorecard)
    write_file("warmup", "q?")
    expect run_command("judge book dance --rehearsal warmup")
      == refusal(1, "warmup: " + not_a_pad(2, "'?'"))
  })
}

test "the table is timed on steps that it wasn't rehearsed on" with scenarios {
  with_tool(() => {
    write_file("long", "qeda".repeat(5000))
    expect run_command("judge book long").stderr.contains("Timing of 16,000 steps")
    expect run_command("judge book long --rehearsal dance").stderr
      .contains("Timing of 20,000 steps")
  })
}

test "the timing compares the table as built with one renumbered for the rehearsal" with scenarios {
  options = each("", " --rehearsal long")
  with_tool(() => {
    // As built, the two busy states are on different cache lines.
    write_file("book", "A: eq\nB: qq\nC: ww")
    write_file("long", ("q".repeat(500) + "w".repeat(500)).repeat(20))
    report = run_command("judge book long{options}").stderr
    lines = report.lines()
    expect lines[3].starts_with("As built") and lines[3].ends_with(" 2")
    expect lines[4].starts_with("Renumbered") and lines[4].ends_with(" 1")
  })
}

test "the first fifth of a dance is only rehearsed, and the rest is only timed" with scenarios {
  with_tool(() => {
    write_file("book", "A: eq\nB: qq\nC: ww")

    // Timing the first fifth would take a second cache line.
    write_file("long", "w".repeat(4000) + "q".repeat(16_000))
    expect run_command("judge book long").stderr.lines()[3].ends_with(" 1")

    // Rehearsing the later steps would bring their two states together.
    write_file("long", "d".repeat(4000) + ("q".repeat(500) + "w".repeat(500)).repeat(16))
    expect run_command("judge book long").stderr.lines()[4].ends_with(" 2")
  })
}

fn ranked(lines: [Str]) -> CommandResult {
  CommandResult { stdout: "Place  Dancer  Total  Turns\n" + lines.map(line => "{line}\n").join("") }
}

test "contest ranks the dancers in a file or standard input" with scenarios {
  log = "@Ann\nqq qe\nda\n@Bob\ned\n@Ann\nqq\n@Ann\nqeda\n"
  expected = ranked(["    1  Ann        78  46 (12) 32", "    2  Bob        13  13"])
  with_tool(() => {
    write_file("log", log)
    expect run_command("contest book log --best 2") == expected
    expect run_command("contest book --best 2", input: log) == expected
    expect run_command("contest book", input: each("", " \n\n")) == ranked([])
  })
}

test "a tie goes to the best single turn, or else the place is shared" with scenarios {
  log = "\n@Dee\nqe\n@Dee\nda q\n@ ann \nq\n@Cy: #1\nqq\n@Cy: #1\nqq\n@Bob\nqqqqqqqq\n"
    + "@Abe\nqqqq qqqq\n@Ann\n"
    + "q".repeat(600)
    + "\n@Eve"
  with_tool(() => {
    expect run_command("contest book", input: log) == ranked([
      "    1  Ann     1,208  1,208",
      "    2  Bob        24  24",
      "    2  Abe        24  24",
      "    4  Cy: #1     24  12 12",
      "    5  Dee         0  0 0",
      "    5  ann         0  0",
      "    5  Eve         0  0",
    ])
  })
}

test "blanks around a name don't split a dancer, but those inside it tell two apart"
    with scenarios {
  with_tool(() => {
    expect run_command("contest book", input: "@Ann\nqq\n@Bob\nqqq\n@Ann\u{a0}\nqq\n")
      == ranked(["    1  Ann        24  12 12", "    2  Bob        14  14"])

    log = "@Ann Lee\nqq\n@Ann\u{a0}Lee\ned\n@{mark} Ann Lee\u{200b}\nqq\n@Eve@Bob qq\n"
    expect run_command("contest book", input: log).stdout.lines() == [
      "Place  Dancer      Total  Turns",
      "    1  Ann Lee        24  12 12",
      "    2  Ann\u{a0}Lee        13  13",
      "    3  Eve@Bob qq      0  0",
    ]
  })
}

test "a blank is still a mistake before an @ or among steps" with scenarios {
  reason = not_a_pad(1, "byte 0xc2")
  with_tool(() => {
    expect run_command("contest book", input: "@Ann\nqq\n\u{a0}@Bob\ned\n")
      == refusal(1, "standard input: line 3: {reason}")
    expect run_command("judge book", input: "\u{a0}qq") == refusal(1, "standard input: {reason}")
    write_file("book", "Tap:\u{a0}qq")
    expect run_command("judge book dance") == refusal(1, "book: line 1: {reason}")
  })
}

test "a contest's options work together, whatever ends its lines" with scenarios {
  log = "@Ann\r\nqqqqqqqq\r@Bob\rqq ed\r\n@Ann\nqq\n@Ann\rqqq\r"
  with_tool(() => {
    write_file("warmup", "qeda qeda q\n")
    expect run_command("contest book --repeats 1 --best 2 --rehearsal warmup", input: log)
      == ranked(["    1  Bob        25  25", "    2  Ann        24  12 12 (12)"])
  })
}

test "a log's first bad line is reported, and nobody is ranked" with scenarios {
  with_tool(() => {
    expect run_command("contest book", input: "\nqq\n@\nqeda\n") == refusal(
      1,
      "standard input: line 2: a step comes before the first turn, which starts with a line such as @Ann",
    )
    write_file("log", "@Ann\r\nqq\r\r@Bob\nqeda @Cy\n@\n")
    expect run_command("contest book log") == refusal(1, "log: line 5: " + not_a_pad(5, "'@'"))
    write_file("log", "@Ann\n" + "q\r\n".repeat(50_000) + "@ ")
    expect run_command("contest book log") == refusal(1, "log: line 50002: the dancer has no name")
    write_file("log", concat(["@Zo", [0xeb]]))
    expect run_command("contest book log")
      == refusal(1, "log: line 1: the dancer's name isn't UTF-8")
  })
}

test "contest refuses a file that fails, or a bad rehearsal, as judge does" with scenarios {
  files = each(
    "lost dance",
    "book lost",
    "book lost --rehearsal bad",
    "book . --rehearsal bad",
    "book .",
    "book dance --rehearsal lost",
    "book dance --rehearsal bad",
  )
  with_tool(() => {
    write_file("bad", "@Ann\nqq")
    result = run_command("contest {files}")
    expect result.exit_code != 0 and result == run_command("judge {files}")
  })
}

test "each turn scores what judge gives it alone, after any rehearsal" (seed: Int, repeats: u8?)
    with scenarios {
  sample = plain.sample(seed)
  limit = if repeats is some(number) { " --repeats {1 + number % 5}" } else { "" }
  turns = sample.steps.chunks(1 + sample.steps.size / 3).map(steps => mat.spell(steps))
  with_tool(() => {
    write_file("book", sample.moves.map(move => move.line()).join(""))
    write_file("log", "@Ann\n" + turns.join("\n@Ann\n"))
    write_file("like", mat.spell(sample.steps))
    write_file("unlike", mat.spell(plain.sample(seed ^ 1).steps))
    scores = turns.map(turn => {
      card = run_command("judge book --top 0{limit}", input: turn).stdout
      Text(card.words().last() else panic("there's no score"))
    })

    for rehearsal in ["", " --rehearsal like", " --rehearsal unlike"] {
      printed = run_command("contest book log{limit}{rehearsal}").stdout
      expect printed.lines()[1].words().list()[3..].join(" ")
        == if turns.is_empty() { "0" } else { scores.join(" ") }
    }
  })
}

test "a dance or a rehearsal may begin with a byte order mark" with scenarios {
  with_tool(() => {
    write_file("dance", "{mark}qq qeda\n")
    expect run_command("judge book dance") == judged(scorecard)
    expect run_command("spot book", input: "{mark}qq qeda\n") == CommandResult { stdout: landings }
    write_file("dance", "qeda\n")
    write_file("warmup", "{mark}qqqq\n")
    expect run_command("spot book dance --rehearsal warmup")
      == CommandResult { stdout: "2-3 Slide\n1-4 Box Step\n" }
  })
}

fn stray_mark(step: Int) -> Text { not_a_pad(step, "byte 0xef") }

test "a second mark, a later one or a part of one is a mistake in a dance" with scenarios {
  command = each("judge book bad", "spot book bad", "contest book --rehearsal bad")
  with_tool(() => {
    for start in ["{mark}{mark}", " {mark}", "\n{mark}", "\u{fefe}", "\u{ffff}"] {
      write_file("bad", "{start}qq\n")
      expect run_command(command) == refusal(1, "bad: {stray_mark(1)}")
    }

    for size in 1..mark.size {
      write_file("bad", concat([mark.bytes[..size], each("", "qq")]))
      expect run_command(command) == refusal(1, "bad: {stray_mark(1)}")
    }
  })
}

test "spot lists what was landed before a stray mark" with scenarios {
  with_tool(() => {
    write_file("dance", "{mark}qq{mark}ed\n")
    expect run_command("spot book dance")
      == CommandResult { ..refusal(1, "dance: {stray_mark(3)}"), stdout: "1-2 Double Tap\n" }
  })
}

// Gives the text to a command as its standard input, with a pause after each byte.
fn run_bytewise(command: Str, text: [u8]) -> CommandResult {
  process = start_command(command)
  for byte in text {
    if process.exit_code() is not none { break }
    process.type_bytes([byte])
    _ = tasks.sleep(1s)
  }

  process.close_input()
  exit_code = process.wait_for_exit(1m) else panic("the command didn't end")
  CommandResult { exit_code, stdout: process.stdout(), stderr: process.stderr() }
}

// Checks that a mark changes nothing, in a file or on standard input, whole or cut up.
fn check_mark_is_skipped(command: Str, text: Str) {
  write_file("text", text)
  (from_file, from_input) = (run_command("{command} text"), run_command(command, input: text))
  write_file("text", mark + text)
  expect run_command("{command} text") == from_file
  expect run_command(command, input: mark + text) == from_input
  expect run_bytewise(command, mark + text) == from_input
}

test "a mark never changes a dance's answer or its mistake" with scenarios {
  command = each("judge book", "spot book")
  text = each("", "q", "\n", dance_text, "x", "qq\nqx", " {mark}", "qq{mark}", "\u{fefe}")
  with_tool(() => check_mark_is_skipped(command, text))
}

test "a mark never changes a rehearsal's answer or its mistake" with scenarios {
  command = each("judge book dance", "spot book dance", "contest book")
  text = each("", "qeda", "q?")
  with_tool(() => {
    write_file("warmup", text)
    unmarked = run_command("{command} --rehearsal warmup", input: "@Ann\nqq")
    write_file("warmup", mark + text)
    expect run_command("{command} --rehearsal warmup", input: "@Ann\nqq") == unmarked
  })
}

test "a log may begin with a byte order mark, which isn't a line" with scenarios {
  with_tool(() => {
    write_file("log", "{mark}@Ann\r\nqq qe\r\nda\r\n@Bob\r\ned\r\n@Ann\r\nqq\r\n")
    expect run_command("contest book log")
      == ranked(["    1  Ann        58  46 12", "    2  Bob        13  13"])
    write_file("log", mark)
    expect run_command("contest book log") == ranked([])
    write_file("log", "{mark}@Ann\nqq\nqx\n")
    expect run_command("contest book log") == refusal(1, "log: line 3: " + not_a_pad(2, "'x'"))
  })
}

test "a second mark, a later one or a part of one is a mistake in a log" with scenarios {
  with_tool(() => {
    for (start, line_number) in [(mark, 1), (" ", 1), ("\n", 2), ("{mark}@Bob\r", 2)] {
      write_file("log", "{start}{mark}@Ann\n")
      expect run_command("contest book log")
        == refusal(1, "log: line {line_number}: {stray_mark(1)}")
    }

    for size in 1..mark.size {
      expect run_bytewise("contest book", concat([mark.bytes[..size], "@Ann\n"]))
        == refusal(1, "standard input: line 1: {stray_mark(1)}")
    }
  })
}

test "a mark is only part of a dancer's name in its middle" with scenarios {
  with_tool(() => {
    expect run_command("contest book", input: "{mark}@Ann\nqq\n@{mark}Ann\n@A{mark}nn")
      == ranked(["    1  Ann        12  12 0", "    2  A{mark}nn         0  0"])
  })
}

test "a mark never changes a log's ranking or its mistake" with scenarios {
  text = each("", "@", "@A", "@Ann\r\nqq\r@Bob", "\n@Ann\nqx", " @Ann", "q", "\r\n{mark}@Ann")
  with_tool(() => check_mark_is_skipped("contest book", text))
}

test "looking for a mark holds back no landing and no mistake" with scenarios {
  start = each("", mark)
  with_tool(() => {
    write_file("book", "Toe: q")
    dancing = start_command("spot book")
    dancing.type_text("{start}q")
    expect becomes_true(1s, () => dancing.stdout() == "1-1 Toe\n")
    dancing.close_input()

    stumbling = start_command("spot book")
    stumbling.type_bytes(concat([start, [0xef], "q"]))
    expect stumbling.wait_for_exit(1s) == 1
  })
}

test "a bad rehearsal is reported before any step arrives" with scenarios {
  command = each("judge", "spot", "contest")
  with_tool(() => {
    write_file("bad", "x")
    expect start_command("{command} book --rehearsal bad").wait_for_exit(1s) == 1
  })
}

// Two versions of a file. The gap makes it take several reads.
fn versions(file: Str, first: Str, second: Str) -> (Text, Text) {
  gap = " ".repeat(5000)
  start = match file {
    "book" => "A:"
    "log" => "@Ann\n"
    else => ""
  }

  (start + first.replace(" ", gap), start + second.replace(" ", gap))
}

test "a file that's saved over at any moment is read as one whole version, or refused"
    with scenarios {
  (command, file) = each(
    ("judge book dance", "dance"),
    ("spot book dance", "dance"),
    ("contest book log", "log"),
    ("judge book dance", "book"),
    ("dance book --steps 20 --style drill", "book"),
    ("spot book dance --rehearsal warmup", "warmup"),
  )

  // These keep the size, grow, shrink, mend a mistake, make one and move one.
  (first, second) = each(
    ("qq qe", "qe da"),
    ("qq qe", "qeda qe"),
    ("qq qe", "qq qeda"),
    ("qq qe", "da"),
    ("qq qx", "qe da"),
    ("qq qe", "qe xa"),
    ("qq qx", "xe da"),
  )

  (old_text, new_text) = versions(file, first, second)
  changed = refusal(2, "{file}: the file changed while it was being read")
  with_tool(() => {
    write_file(file, new_text)
    new_answer = run_command(command)
    write_file(file, old_text)
    old_answer = run_command(command)

    // A change comes before the file is opened, while it's read or after that.
    var answers = List<CommandResult>()
    for operation in 1..100 {
      write_file(file, old_text)
      _ = tasks.sleep(1s)
      (answer, saving) = sim.pause_at_file_operation(
        operation,
        1m,
        () => run_command(command),
        _ => write_file(file, new_text),
      )

      // What spot has printed by then is true of the version that it opened.
      is_cut_short = command.starts_with("spot")
        and answer.exit_code == 2
        and old_answer.stdout.starts_with(answer.stdout)
      answers.push(if is_cut_short { CommandResult { ..answer, stdout: "" } } else { answer })
      if saving is none { break }
    }

    answers.dedup()
    expect answers == [new_answer, changed, old_answer]
  })
}

test "a reader that goes away ends the tool with 141" with scenarios {
  with_tool(() => {
    process = start_command("spot book dance")
    process.close_output()
    expect process.wait_for_exit(1m) == 141
  })
}

test "book prints a book that can be read back" with scenarios {
  with_tool(() => {
    expect book.parse(run_command("book --moves 5 --seed 9").stdout)
      == choreographer.invent_book(5, 9)
  })
}

test "dance prints as many steps as were asked for" with scenarios {
  steps = each(0, 1, 80, 161)
  with_tool(() => {
    printed = run_command("dance book --steps {steps} --style drill --dancer 2 --seed 3").stdout
    var expected = Dancer.new(book.parse(classics), :drill, 2, 3)
    expect mat.decode(printed) == List.filled_by(steps, _ => expected.next_step())
  })
}

// A byte order mark is skipped at the start of a dance, a rehearsal or a log, and nowhere else.
import tasks
import server/scenarios { CommandResult, becomes_true, run_command, start_command, write_file }
import ../fixtures { not_a_pad }
import ../main { dance_text, judged, landings, mark, ranked, refusal, scorecard, with_tool }

fn stray_mark(step: Int) -> Text { not_a_pad(step, "byte 0xef") }

// Gives the text to a command as its standard input, with a pause after each byte.
fn run_bytewise(command: Str, text: [u8]) -> CommandResult {
  process = start_command(command)
  for byte in text {
    if process.exit_code() is not none { break }
    process.type_bytes([byte])
    _ = tasks.sleep(1s)
  }

  process.close_input()
  exit_code = process.wait_for_exit(1m) else panic("the command didn't end")
  CommandResult { exit_code, stdout: process.stdout(), stderr: process.stderr() }
}

// Checks that a mark changes nothing, in a file or on standard input, whole or cut up.
fn check_mark_is_skipped(command: Str, text: Str) {
  write_file("text", text)
  (from_file, from_input) = (run_command("{command} text"), run_command(command, input: text))
  write_file("text", mark + text)
  expect run_command("{command} text") == from_file
  expect run_command(command, input: mark + text) == from_input
  expect run_bytewise(command, mark + text) == from_input
}

test "a dance or a rehearsal may begin with a byte order mark" with scenarios {
  with_tool(() => {
    write_file("dance", "{mark}qq qeda\n")
    expect run_command("judge book dance") == judged(scorecard)
    expect run_command("spot book", input: "{mark}qq qeda\n") == CommandResult { stdout: landings }
    write_file("dance", "qeda\n")
    write_file("warmup", "{mark}qqqq\n")
    expect run_command("spot book dance --rehearsal warmup")
      == CommandResult { stdout: "2-3 Slide\n1-4 Box Step\n" }
  })
}

test "a second mark, a later one or a part of one is a mistake in a dance" with scenarios {
  command = each("judge book bad", "spot book bad", "contest book --rehearsal bad")
  with_tool(() => {
    for start in ["{mark}{mark}", " {mark}", "\n{mark}", "\u{fefe}", "\u{ffff}"] {
      write_file("bad", "{start}qq\n")
      expect run_command(command) == refusal(1, "bad: {stray_mark(1)}")
    }

    for size in 1..mark.size {
      write_file("bad", concat([mark.bytes[..size], each("", "qq")]))
      expect run_command(command) == refusal(1, "bad: {stray_mark(1)}")
    }
  })
}

test "spot lists what was landed before a stray mark" with scenarios {
  with_tool(() => {
    write_file("dance", "{mark}qq{mark}ed\n")
    expect run_command("spot book dance")
      == CommandResult { ..refusal(1, "dance: {stray_mark(3)}"), stdout: "1-2 Double Tap\n" }
  })
}

test "a mark never changes a dance's answer or its mistake" with scenarios {
  command = each("judge book", "spot book")
  text = each("", "q", "\n", dance_text, "x", "qq\nqx", " {mark}", "qq{mark}", "\u{fefe}")
  with_tool(() => check_mark_is_skipped(command, text))
}

test "a mark never changes a rehearsal's answer or its mistake" with scenarios {
  command = each("judge book dance", "spot book dance", "contest book")
  text = each("", "qeda", "q?")
  with_tool(() => {
    write_file("warmup", text)
    unmarked = run_command("{command} --rehearsal warmup", input: "@Ann\nqq")
    write_file("warmup", mark + text)
    expect run_command("{command} --rehearsal warmup", input: "@Ann\nqq") == unmarked
  })
}

test "a log may begin with a byte order mark, which isn't a line" with scenarios {
  with_tool(() => {
    write_file("log", "{mark}@Ann\r\nqq qe\r\nda\r\n@Bob\r\ned\r\n@Ann\r\nqq\r\n")
    expect run_command("contest book log")
      == ranked(["    1  Ann        58  46 12", "    2  Bob        13  13"])
    write_file("log", mark)
    expect run_command("contest book log") == ranked([])
    write_file("log", "{mark}@Ann\nqq\nqx\n")
    expect run_command("contest book log") == refusal(1, "log: line 3: " + not_a_pad(2, "'x'"))
  })
}

test "a second mark, a later one or a part of one is a mistake in a log" with scenarios {
  with_tool(() => {
    for (start, line_number) in [(mark, 1), (" ", 1), ("\n", 2), ("{mark}@Bob\r", 2)] {
      write_file("log", "{start}{mark}@Ann\n")
      expect run_command("contest book log")
        == refusal(1, "log: line {line_number}: {stray_mark(1)}")
    }

    for size in 1..mark.size {
      expect run_bytewise("contest book", concat([mark.bytes[..size], "@Ann\n"]))
        == refusal(1, "standard input: line 1: {stray_mark(1)}")
    }
  })
}

test "a mark is only part of a dancer's name in its middle" with scenarios {
  with_tool(() => {
    expect run_command("contest book", input: "{mark}@Ann\nqq\n@{mark}Ann\n@A{mark}nn")
      == ranked(["    1  Ann        12  12 0", "    2  A{mark}nn         0  0"])
  })
}

test "a mark never changes a log's ranking or its mistake" with scenarios {
  text = each("", "@", "@A", "@Ann\r\nqq\r@Bob", "\n@Ann\nqx", " @Ann", "q", "\r\n{mark}@Ann")
  with_tool(() => check_mark_is_skipped("contest book", text))
}

test "looking for a mark holds back no landing and no mistake" with scenarios {
  start = each("", mark)
  with_tool(() => {
    write_file("book", "Toe: q")
    dancing = start_command("spot book")
    dancing.type_text("{start}q")
    expect becomes_true(1s, () => dancing.stdout() == "1-1 Toe\n")
    dancing.close_input()

    stumbling = start_command("spot book")
    stumbling.type_bytes(concat([start, [0xef], "q"]))
    expect stumbling.wait_for_exit(1s) == 1
  })
}

// How the commands read a book's lines, and which they refuse.
import server/scenarios { CommandResult, run_command, write_file }
import ../main { classics, judged, landings, mark, refusal, scorecard, with_tool }

fn extra_colon_on(line_number: Int) -> CommandResult {
  refusal(1, "book: line {line_number}: more than one colon, but a name can't hold one")
}

test "a book's lines may end with a lone carriage return" with scenarios {
  with_tool(() => {
    write_file("book", "Box Step: qeda\rSlide: ed\rDouble Tap: qq\r")
    expect run_command("judge book", input: "qq qeda\n") == judged(scorecard)
    write_file("book", "# My book\rBox Step: qeda\rSlide: ed\rDouble Tap: qq")
    expect run_command("spot book", input: "qq qeda\n") == CommandResult { stdout: landings }
    write_file(
      "book",
      "\u{feff}# Note: saved at 10:30\r\n\rTap #1: qq\r  # was: qw: no\nSlide : e d\r\n",
    )
    expect run_command("spot book", input: "qq\rqed\n")
      == CommandResult { stdout: "1-2 Tap #1\n2-3 Tap #1\n4-5 Slide\n" }
    write_file("book", "Tap: qq\rqw\n")
    expect run_command("spot book", input: "qqqw\n")
      == refusal(1, "book: line 2: expected a name, a colon and steps, as in Box Step: qeda")
  })
}

test "a move's line with a second colon is refused by every command" with scenarios {
  command = each("judge book", "spot book", "contest book", "dance book --steps 10")
  (text, line_number) = each(
    ("Box Step: qedaSlide: ed\nDouble Tap: qq\n", 1),
    ("Tap: qq # was: qw\n", 1),
    ("Slide: ed\nAct 2: Finale: s\n", 2),
    ("A: q\r\nB: w\r\rC: e\nAct 2: Finale: s\rD: x\n", 5),
  )

  with_tool(() => {
    write_file("book", text)
    expect run_command(command, input: "qq qeda\n") == extra_colon_on(line_number)
  })
}

test "a move that's in the book twice is refused by every command" with scenarios {
  command = each("judge book --repeats 1", "spot book", "contest book", "dance book --steps 10")
  (text, message) = each(
    (classics + classics, "line 4: the move repeats line 1"),
    (
      "# Mine\r\nTap: qq\r\nSlide: ed\r\n{mark}Tap : q q\nBad: x\n",
      "line 4: the move repeats line 2",
    ),
  )

  with_tool(() => {
    write_file("book", text)
    expect run_command(command, input: "qq qeda\n") == refusal(1, "book: {message}")
  })
}

test "lines that share only a name, or only steps, each get credit" with scenarios {
  with_tool(() => {
    write_file("book", "Tap: qq\nKnock: qq\nTap: ed\ntap: qq\n")
    expect run_command("spot book", input: "qq ed\n")
      == CommandResult { stdout: "1-2 Tap\n1-2 Knock\n1-2 tap\n3-4 Tap\n" }
  })
}

test "a byte that isn't UTF-8 doesn't hide the first bad line" with scenarios {
  with_tool(() => {
    write_file("book", concat(["A: q\rCaf", [0xe9], ": qq # was: qw"]))
    expect run_command("spot book dance") == extra_colon_on(2)
    write_file("book", concat(["A:\nCaf", [0xe9], ": qq"]))
    expect run_command("spot book dance") == refusal(1, "book: line 1: the move has no steps")
  })
}

test "a book that's damaged anywhere is refused with that line's number" with scenarios {
  lines = ["# a: b\r\n", "\r", "A: q\n", " \r", "B: w"]
  damage = each(u8(0xe9), 0xff)
  with_tool(() => {
    for index, line in lines {
      for at in 0..=line.trim_end_chars(ascii_set("\r\n")).size {
        (before, after) = (lines[..index].join(""), lines[index + 1..].join(""))
        write_file("book", concat([before, line[..at], [damage], line[at..], after]))
        expect run_command("spot book dance")
          == refusal(1, "book: line {index + 1}: the book isn't UTF-8")
      }
    }
  })
}

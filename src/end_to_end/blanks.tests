// Where blanks are ignored in a book or a log, and where they aren't.
import server/scenarios { CommandResult, run_command, write_file }
import ../fixtures { not_a_pad }
import ../main { judged, mark, ranked, refusal, with_tool }

test "a comment isn't paid as a move, whatever blank comes before it" with scenarios {
  card = """
    Steps danced           4
    Moves landed           1
    Different moves   1 of 1
    Points for moves       2
    Variety bonus         10
    SCORE                 12

    Move  Steps  Worth  Landed  Points
    Tap   qq         2       1       2

    """

  blank = each(mark, "\u{a0}")
  with_tool(() => {
    write_file("book", "{mark}Tap: qq\n{blank}# Slide: ed\n")
    expect run_command("judge book", input: "qq ed\n") == judged(card)
  })
}

test "blanks around a move's name aren't part of it" with scenarios {
  with_tool(() => {
    write_file(
      "book",
      "Tap: qq\n{mark}# My book\n\u{a0} # was: qe: no\n\u{3000}#1 Hit: qe\n{mark}Slide\u{a0} : ed\n",
    )
    expect run_command("spot book", input: "qq ed\n")
      == CommandResult { stdout: "1-2 Tap\n3-4 Slide\n" }
  })
}

test "blanks around a name don't split a dancer, but those inside it tell two apart"
    with scenarios {
  with_tool(() => {
    expect run_command("contest book", input: "@Ann\nqq\n@Bob\nqqq\n@Ann\u{a0}\nqq\n")
      == ranked(["    1  Ann        24  12 12", "    2  Bob        14  14"])

    log = "@Ann Lee\nqq\n@Ann\u{a0}Lee\ned\n@{mark} Ann Lee\u{200b}\nqq\n@Eve@Bob qq\n"
    expect run_command("contest book", input: log).stdout.lines() == [
      "Place  Dancer      Total  Turns",
      "    1  Ann Lee        24  12 12",
      "    2  Ann\u{a0}Lee        13  13",
      "    3  Eve@Bob qq      0  0",
    ]
  })
}

test "a blank is still a mistake before an @ or among steps" with scenarios {
  reason = not_a_pad(1, "byte 0xc2")
  with_tool(() => {
    expect run_command("contest book", input: "@Ann\nqq\n\u{a0}@Bob\ned\n")
      == refusal(1, "standard input: line 3: {reason}")
    expect run_command("judge book", input: "\u{a0}qq") == refusal(1, "standard input: {reason}")
    write_file("book", "Tap:\u{a0}qq")
    expect run_command("judge book dance") == refusal(1, "book: line 1: {reason}")
  })
}

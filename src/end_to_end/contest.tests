// How `contest` ranks a log, or refuses it.
import server/scenarios { run_command, write_file }
import ../fixtures { not_a_pad }
import ../main { ranked, refusal, with_tool }
import ../mat
import ../plain

test "contest ranks the dancers in a file or standard input" with scenarios {
  log = "@Ann\nqq qe\nda\n@Bob\ned\n@Ann\nqq\n@Ann\nqeda\n"
  expected = ranked(["    1  Ann        78  46 (12) 32", "    2  Bob        13  13"])
  with_tool(() => {
    write_file("log", log)
    expect run_command("contest book log --best 2") == expected
    expect run_command("contest book --best 2", input: log) == expected
    expect run_command("contest book", input: each("", " \n\n")) == ranked([])
  })
}

test "a tie goes to the best single turn, or else the place is shared" with scenarios {
  log = "\n@Dee\nqe\n@Dee\nda q\n@ ann \nq\n@Cy: #1\nqq\n@Cy: #1\nqq\n@Bob\nqqqqqqqq\n"
    + "@Abe\nqqqq qqqq\n@Ann\n"
    + "q".repeat(600)
    + "\n@Eve"
  with_tool(() => {
    expect run_command("contest book", input: log) == ranked([
      "    1  Ann     1,208  1,208",
      "    2  Bob        24  24",
      "    2  Abe        24  24",
      "    4  Cy: #1     24  12 12",
      "    5  Dee         0  0 0",
      "    5  ann         0  0",
      "    5  Eve         0  0",
    ])
  })
}

test "a contest's options work together, whatever ends its lines" with scenarios {
  log = "@Ann\r\nqqqqqqqq\r@Bob\rqq ed\r\n@Ann\nqq\n@Ann\rqqq\r"
  with_tool(() => {
    write_file("warmup", "qeda qeda q\n")
    expect run_command("contest book --repeats 1 --best 2 --rehearsal warmup", input: log)
      == ranked(["    1  Bob        25  25", "    2  Ann        24  12 12 (12)"])
  })
}

test "a log's first bad line is reported, and nobody is ranked" with scenarios {
  with_tool(() => {
    expect run_command("contest book", input: "\nqq\n@\nqeda\n") == refusal(
      1,
      "standard input: line 2: a step comes before the first turn, which starts with a line such as @Ann",
    )
    write_file("log", "@Ann\r\nqq\r\r@Bob\nqeda @Cy\n@\n")
    expect run_command("contest book log") == refusal(1, "log: line 5: " + not_a_pad(5, "'@'"))
    write_file("log", "@Ann\n" + "q\r\n".repeat(50_000) + "@ ")
    expect run_command("contest book log") == refusal(1, "log: line 50002: the dancer has no name")
    write_file("log", concat(["@Zo", [0xeb]]))
    expect run_command("contest book log")
      == refusal(1, "log: line 1: the dancer's name isn't UTF-8")
  })
}

test "each turn scores what judge gives it alone, after any rehearsal" (seed: Int, repeats: u8?)
    with scenarios {
  sample = plain.sample(seed)
  limit = if repeats is some(number) { " --repeats {1 + number % 5}" } else { "" }
  turns = sample.steps.chunks(1 + sample.steps.size / 3).map(steps => mat.spell(steps))
  with_tool(() => {
    write_file("book", sample.moves.map(move => move.line()).join(""))
    write_file("log", "@Ann\n" + turns.join("\n@Ann\n"))
    write_file("like", mat.spell(sample.steps))
    write_file("unlike", mat.spell(plain.sample(seed ^ 1).steps))
    scores = turns.map(turn => {
      card = run_command("judge book --top 0{limit}", input: turn).stdout
      Text(card.words().last() else panic("there's no score"))
    })

    for rehearsal in ["", " --rehearsal like", " --rehearsal unlike"] {
      printed = run_command("contest book log{limit}{rehearsal}").stdout
      expect printed.lines()[1].words().list()[3..].join(" ")
        == if turns.is_empty() { "0" } else { scores.join(" ") }
    }
  })
}

test "names that differ in a control character look alike, but are two dancers" with scenarios {
  with_tool(() => {
    expect run_command("contest book", input: "@A\u{1b}n\nqq\n@A\u{7}n\ned\n@A\u{1b}n\nqq\n")
      == ranked(["    1  A\u{fffd}n        24  12 12", "    2  A\u{fffd}n        13  13"])
  })
}

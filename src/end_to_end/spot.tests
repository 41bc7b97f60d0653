// What `spot` lists, and that it and `judge` find just what's there.
import server/scenarios { CommandResult, run_command, start_command, write_file }
import ../fixtures { not_a_pad }
import ../main { judged, landings, refusal, with_tool }
import ../mat
import ../plain
import ../scoring { Scorecard }

test "spot lists each landing as it ends, longest first" with scenarios {
  with_tool(() => {
    expect run_command("spot book dance") == CommandResult { stdout: landings }
  })
}

test "spot lists what was landed before a mistake" with scenarios {
  with_tool(() => {
    result = run_command("spot book", input: "qq!qq")
    expect result.exit_code == 1 and result.stdout == "1-2 Double Tap\n"
  })
}

test "both commands agree with trying every move at every position" (seed: Int) with scenarios {
  sample = plain.sample(seed)
  counts = plain.counts(sample.moves, sample.steps)
  card = Scorecard.new(sample.moves, counts, sample.steps.size)
  with_tool(() => {
    write_file("book", sample.moves.map(move => move.line()).join(""))
    write_file("dance", mat.spell(sample.steps))
    write_file("other", mat.spell(plain.sample(seed ^ 1).steps))
    for rehearsal in ["", " --rehearsal dance", " --rehearsal other"] {
      expect run_command("spot book dance{rehearsal}")
        == CommandResult { stdout: plain.listing(sample.moves, sample.steps) }
      expect run_command("judge book dance --top 99{rehearsal}") == judged(card.text(99))
    }
  })
}

test "a reader that goes away ends the tool with 141" with scenarios {
  with_tool(() => {
    process = start_command("spot book dance")
    process.close_output()
    expect process.wait_for_exit(1m) == 141
  })
}

test "a form feed or a tab is white space, but a capital letter is a mistake" with scenarios {
  with_tool(() => {
    refused = refusal(1, "standard input: " + not_a_pad(5, "'Q'"))
    expect run_command("spot book", input: "q\u{c}q\te\r\ndQq\n")
      == CommandResult { ..refused, stdout: "1-2 Double Tap\n3-4 Slide\n" }
  })
}

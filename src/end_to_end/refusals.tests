// What the commands that score refuse alike, and which mistake they report first.
import server/scenarios { run_command, start_command, write_file }
import ../fixtures { not_a_pad }
import ../main { refusal, with_tool }

test "a limit must be at least 1" with scenarios {
  (command, option) = each(("judge", "--repeats"), ("contest", "--repeats"), ("contest", "--best"))
  limit = each("0", "-1", "1.5")
  with_tool(() => {
    result = run_command("{command} book {option} {limit}")
    expect result.exit_code == 2 and result.stdout == "" and result.stderr.contains(option)
  })
}

test "contest refuses a file that fails, or a bad rehearsal, as judge does" with scenarios {
  files = each(
    "lost dance",
    "book lost",
    "book lost --rehearsal bad",
    "book . --rehearsal bad",
    "book .",
    "book dance --rehearsal lost",
    "book dance --rehearsal bad",
  )
  with_tool(() => {
    write_file("bad", "@Ann\nqq")
    result = run_command("contest {files}")
    expect result.exit_code != 0 and result == run_command("judge {files}")
  })
}

test "a bad rehearsal is reported before any step arrives" with scenarios {
  command = each("judge", "spot", "contest")
  with_tool(() => {
    write_file("bad", "x")
    expect start_command("{command} book --rehearsal bad").wait_for_exit(1s) == 1
  })
}

test "a bad book comes first, then missing steps, then a bad rehearsal, then bad steps"
    with scenarios {
  command = each("judge", "spot", "contest")
  with_tool(() => {
    write_file("bad_book", "Tap: qq\nSlide:\n")
    write_file("bad_steps", "qq\n@\n")
    write_file("warmup", "qx\n")
    expect run_command("{command} bad_book lost --rehearsal warmup")
      == refusal(1, "bad_book: line 2: the move has no steps")
    expect run_command("{command} book lost --rehearsal warmup")
      == refusal(2, "lost: no such file or folder")
    expect run_command("{command} book bad_steps --rehearsal warmup")
      == refusal(1, "warmup: " + not_a_pad(2, "'x'"))
  })
}

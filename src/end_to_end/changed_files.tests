// A file that changes while it's read. test/changed_files.py changes real ones.
import sim
import tasks
import server/scenarios { CommandResult, run_command, write_file }
import ../main { refusal, with_tool }

// Two versions of a file. The gap makes it take several reads.
fn versions(file: Str, first: Str, second: Str) -> (Text, Text) {
  gap = " ".repeat(5000)
  start = match file {
    "book" => "A:"
    "log" => "@Ann\n"
    else => ""
  }

  (start + first.replace(" ", gap), start + second.replace(" ", gap))
}

test "a file that's saved over at any moment is read as one whole version, or refused"
    with scenarios {
  (command, file) = each(
    ("judge book dance", "dance"),
    ("spot book dance", "dance"),
    ("contest book log", "log"),
    ("judge book dance", "book"),
    ("dance book --steps 20 --style drill", "book"),
    ("spot book dance --rehearsal warmup", "warmup"),
  )

  // These keep the size, grow, shrink, mend a mistake, make one and move one.
  (first, second) = each(
    ("qq qe", "qe da"),
    ("qq qe", "qeda qe"),
    ("qq qe", "qq qeda"),
    ("qq qe", "da"),
    ("qq qx", "qe da"),
    ("qq qe", "qe xa"),
    ("qq qx", "xe da"),
  )

  (old_text, new_text) = versions(file, first, second)
  changed = refusal(2, "{file}: the file changed while it was being read")
  with_tool(() => {
    write_file(file, new_text)
    new_answer = run_command(command)
    write_file(file, old_text)
    old_answer = run_command(command)

    // A change comes before the file is opened, while it's read or after that.
    var answers = List<CommandResult>()
    for operation in 1..100 {
      write_file(file, old_text)
      _ = tasks.sleep(1s)
      (answer, saving) = sim.pause_at_file_operation(
        operation,
        1m,
        () => run_command(command),
        _ => write_file(file, new_text),
      )

      // What spot has printed by then is true of the version that it opened.
      is_cut_short = command.starts_with("spot")
        and answer.exit_code == 2
        and old_answer.stdout.starts_with(answer.stdout)
      answers.push(if is_cut_short { CommandResult { ..answer, stdout: "" } } else { answer })
      if saving is none { break }
    }

    answers.dedup()
    expect answers == [new_answer, changed, old_answer]
  })
}

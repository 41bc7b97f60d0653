import ./plain { padding }

test "a book has a move on each line" {
  expect parse("\u{feff}# Basics\r\n\r\n Box Step : qe da\r\nAct #2:s")
    == [Move { name: "Box Step", steps: [0, 2, 5, 3] }, Move { name: "Act #2", steps: [4] }]
  expect parse("").is_empty()
}

test "byte order marks are blanks, so several may come before a comment" {
  expect parse("\u{feff}\u{feff}# Basics\nA: q") == [Move { name: "A", steps: [0] }]
}

test "any blank may come before a comment, even one that isn't UTF-8" {
  for blank in plain.blanks.chars {
    expect parse("\n{blank}#1 Hit: qq\n {blank} # was: qe: no\n{blank}#").is_empty()
    expect parse(concat(["\n{blank}# a: b: ", [0xe9]])) fails BadLine {
      line_number: 2,
      problem: :not_utf8,
    }
  }
}

test "other characters that can't be seen don't come before a comment" {
  unseen = each("\u{0}", "\u{1f}", "\u{ad}", "\u{180e}", "\u{200e}", "\u{2061}", "\u{2800}")
  expect parse("{unseen}# Slide: ed").size == 1
}

test "a bad line is refused with its number" {
  expect parse("A: q\n\nB q") fails BadLine { line_number: 3, problem: :no_colon }
  expect parse(" : q") fails BadLine { line_number: 1, problem: :no_name }
  expect parse("A: ") fails BadLine { line_number: 1, problem: :no_steps }
  expect parse("A: qx") fails BadLine { line_number: 1, problem: :bad_step(_) }
  expect parse("Tap: qq # easy") fails BadLine { line_number: 1, problem: :bad_step(_) }
}

test "a second colon is reported, whatever else is wrong with its line" {
  line = each("Act 2: Finale: s", "::", " : q: w", "A: x:", "A:: q", "A: q: w: e")
  expect parse("# a: b: c\n{line}\nB") fails BadLine { line_number: 2, problem: :extra_colon }
}

test "a name can't hold a control code" { expect parse("A\u{1b}[2J: q")[0].name == "A\u{fffd}[2J" }

test "a move's line reads back the same" (steps: Steps) {
  move = Move { name: "Moon Walk", steps }
  expect parse(move.line()) == [move]
}

// What a line is meant to be. The tests write it out, and know what has to be read back.
type Line =
  | move(before: u16, after: u16, Steps)
  | empty
  | blanks(u16)
  | comment(indent: u16)
  | steps_alone
  | name_alone
  | joined(Steps)

table Ending | text: Str {
  lf         | "\n"
  cr_lf      | "\r\n"
  cr         | "\r"
}

fn Line.text(self, name: Str) -> Text {
  match self {
    :move(before, after, steps) => "{padding(before)}{name}{padding(after)}: {mat.spell(steps)}"
    :empty => ""
    :blanks(seed) => " \t{padding(seed)}"
    :comment(indent) => "{padding(indent)}# {name}: qq: w"
    :steps_alone => "qw"
    :name_alone => "{name}:"
    :joined(steps) => "{name}: {mat.spell(steps)}Slide: ed"
  }
}

fn name_on(index: Int) -> Text { "Pas\u{a0}chassé #{index}" }

fn saved(lines: [(Line, Ending)], has_last_ending: Bool) -> Text {
  var book = ""
  for index, (line, ending) in lines {
    book.add(line.text(name_on(index)))
    if index == lines.size - 1 and not has_last_ending { break }

    // An LF straight after a CR would be part of the line ending before it.
    book.add(if ending is :lf and book.ends_with("\r") { "\r\n" } else { ending.text })
  }

  book
}

fn expect_read_as(book: Str, lines: [Line]) {
  var moves = List<Move>()
  for index, line in lines {
    problem: Problem = match line {
      :move(_, _, steps) => {
        moves.push(Move { name: name_on(index), steps })
        continue
      }
      :empty | :blanks(_) | :comment(_) => continue
      :steps_alone => :no_colon
      :name_alone => :no_steps
      :joined(_) => :extra_colon
    }

    expect parse(book) fails BadLine(bad) and bad == BadLine { line_number: index + 1, problem }
    return
  }

  expect parse(book) == moves
}

test "a book is read as it was written, whatever ends its lines" (
  lines: List<(Line, Ending)>,
  has_last_ending: Bool,
  has_byte_order_mark: Bool,
) {
  start = if has_byte_order_mark { "\u{feff}" } else { "" }
  meant = lines.map(((line, _)) => line)
  expect_read_as(start + saved(lines, has_last_ending), meant)
  for ending in Ending.all {
    expect_read_as(start + saved(meant.map(line => (line, ending)), has_last_ending), meant)
  }
}

// A few names and runs of steps, so that lines often share one or both.
table Name | written: Str   | shown: Str {
  plain    | "Tap"          | "Tap"
  padded   | "\u{feff}Tap " | "Tap"
  lower    | "tap"          | "tap"
  tab      | "T\tp"         | "T\u{fffd}p"
  escape   | "T\u{1b}p"     | "T\u{fffd}p"
  accent   | "\u{e9}"       | "\u{e9}"
  combined | "e\u{301}"     | "e\u{301}"
}

table Run | written: Str | pads: List<Pad> {
  short   | "q"          | [0]
  long    | "qq"         | [0, 0]
  spaced  | " q q "      | [0, 0]
}

type Entry = move(Name, Run) | commented(Name, Run) | no_steps(Name)

test "a book is refused for its first duplicate or other bad line" (entries: List<Entry>) {
  var book = "", expected = List<Move?>()
  for entry in entries {
    book.add(match entry {
      :move(name, run) => "{name.written}:{run.written}\n"
      :commented(name, run) => "#{name.written}:{run.written}\n"
      :no_steps(name) => "{name.written}:\n"
    })
  }

  for index, entry in entries {
    move: Move? = if entry is :move(name, run) {
      Move { name: name.shown, steps: run.pads }
    } else {
      none
    }

    problem: Problem = if entry is :no_steps(_) {
      :no_steps
    } else if move is not none and expected.find(move) is some(earlier) {
      :duplicate_of(earlier + 1)
    } else {
      expected.push(move)
      continue
    }

    expect parse(book) fails BadLine(bad) and bad == BadLine { line_number: index + 1, problem }
    return
  }

  expect parse(book) == expected.filter_map(move => move)
}

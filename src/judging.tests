import system { FakeDisk, FakeStdin }
import tasks
import ./book { Move }
import ./fixtures { not_a_pad }
import ./mat
import ./plain
import ./recording { Recording }
import ./source { Waiting }

with Fs, Disk, FileInfo, FileControl = FakeDisk.new(), Stdin = FakeStdin.new([])

// A reader's first piece is 4 KB, so that's the opening unless it's to be empty.
fn judged(
  moves: [Move],
  text: Str,
  has_opening: Bool,
  is_stream: Bool,
  longest: Size,
) -> (Int, List<Int>) {
  (table, chains) = fixtures.table_and_chains(moves)
  Fs.files["dance"] = copy text.bytes
  Stdin.input = copy text.bytes
  var dance = Dance.new(Waiting.new(if is_stream { none } else { "dance" }).open())
  opening = Recording.read(edit dance, Int(has_opening))
  tally =
    judge(table, table, opening.clip(0, opening.size()), opening.clip(0, 0), dance, longest).tally
  (tally.steps, chains.count_landings(tally.visits))
}

test "cores that share a dance count what trying every move does" (
  seed: Int,
  has_opening: Bool,
  is_stream: Bool,
) {
  sample = plain.sample(seed)

  // The white space is enough for several pieces, and for stretches with no steps.
  text = mat.spell(sample.steps).replace("q", "q \n").replace("dd", "d" + " ".repeat(1500) + "d")
  expect judged(sample.moves, text, has_opening, is_stream, 300)
    == (sample.steps.size, plain.counts(sample.moves, sample.steps))
}

test "the first mistake is reported, whichever stretch it's in" {
  before = each(0, 1, 2047, 2048, 2500, 7000)
  text = "q\n".repeat(before) + "x" + "q\n".repeat(500) + "y"
  message = not_a_pad(before + 1, "'x'")
  _ = judged(
    book.parse("A: qqq"),
    text,
    each(true, false),
    each(true, false),
    500,
  ) catch Invalid(invalid) {
    expect invalid.message == message
    return
  }

  panic("the mistake was missed")
}

test "a byte order mark is only skipped at the start, and never at a stretch's" {
  (has_opening, is_stream) = (each(true, false), each(true, false))
  moves = book.parse("A: qq")
  expect judged(moves, "\u{feff}" + "q".repeat(5000), has_opening, is_stream, 500) == (5000, [4999])

  // These put a second mark at the start of a stretch or a piece, and across two.
  before = each(0, 499, 500, 4092, 4093, 4593)
  text = "\u{feff}" + "q".repeat(before) + "\u{feff}qq"
  message = not_a_pad(before + 1, "byte 0xef")
  expect judged(moves, text, has_opening, is_stream, 500) fails Invalid(invalid)
    and invalid.message == message
}

test "the cores may finish in any order" {
  moves = book.parse("A: qqw\nB: wq")
  simulate(() => {
    counts = judged(moves, "qqw\n".repeat(10), false, false, 7) catch io.Error(_) { return }
    expect counts == (30, [10, 9])
  })
}

test "a file that becomes shorter is refused" {
  Fs.files["dance"] = copy "qwe".bytes
  expect each_piece(io.open("dance"), Span { at: 1, size: 3 }, _ => {}) fails io.Error {
    reason: :busy,
    ..,
  }
}

test "a file that changes after its opening is refused, whatever its stretches then hold" {
  table = fixtures.table_for(book.parse("A: qq"))
  Fs.write_file("dance", "q".repeat(9000))
  var dance = Dance.new(Waiting.new("dance").open())
  opening = Recording.read(edit dance, 1)
  _ = tasks.sleep(1s)
  Fs.write_file("dance", each("w", "x").repeat(each(5000, 9000, 9001)))
  expect judge(
    table,
    table,
    opening.clip(0, opening.size()),
    opening.clip(0, 0),
    dance,
    500,
  ) fails Changed { name: "dance" }
}

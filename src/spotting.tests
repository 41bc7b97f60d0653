import system { FakeDisk, FakeStdout }
import ./book { Move }
import ./fixtures
import ./input { Invalid }
import ./mat
import ./plain
import ./source { Source }

with Fs, Disk, FileInfo, FileControl = FakeDisk.new(), Stdout, Console = FakeStdout.new()

fn spot_text(moves: [Move], text: Str, batch: Size) {
  (table, lister) = fixtures.table_and_lister(moves)
  Fs.files["dance"] = copy text.bytes
  spot(table, lister, Dance.new(Source.open("dance")), batch)
}

test "cores print the pieces in order, however many batches each takes" (seed: Int, batch: u16) {
  sample = plain.sample(seed)

  // The white space is enough for several pieces.
  spot_text(
    sample.moves,
    mat.spell(sample.steps).replace("q", "q" + " ".repeat(40)),
    1 + Int(batch),
  )
  expect Stdout.out.utf8_lossy() == plain.listing(sample.moves, sample.steps)
}

test "a move can span several pieces, and all before a mistake are printed" {
  moves = book.parse("A: qwe\nB: w")
  text = ["q", "w", "e", "w", "!", "w"].join(" ".repeat(9000))
  expect spot_text(moves, text, 1) fails Invalid { .. }
  expect Stdout.out.utf8_lossy() == "2-2 B\n1-3 A\n4-4 B\n"
}

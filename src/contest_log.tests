import unicode
import ./fixtures
import ./plain

const book_text = "Long: qwq\nInner: w\nTap: qq"

type Reading = turns(List<Turn>) | refused(BadLine)

fn read_in_pieces(text: [u8], piece_size: Size) -> Reading {
  moves = book.parse(book_text) catch _ { panic("the book is good") }
  referee = fixtures.referee_for(moves, 2) catch _ { panic("the book is small") }
  var reader = LogReader.new(referee)
  {
    for piece in text.chunks(piece_size) { reader.feed(piece) }
    Reading.turns(reader.finish())
  } catch bad {
    :refused(bad)
  }
}

// Reads a log in pieces of every size, which all have to agree.
fn read(text: [u8]) -> Reading {
  whole = read_in_pieces(text, text.size + 1)
  for size in 1..text.size { expect read_in_pieces(text, size) == whole }
  whole
}

fn turns(expected: [(Str, i128)]) -> Reading {
  :turns(expected.map(((dancer, score)) => Turn { dancer, score }))
}

fn refused(line_number: Int, problem: Problem) -> Reading {
  :refused(BadLine { line_number, problem })
}

fn stray(byte: u8, steps_before: Int) -> Problem { :bad_step(mat.NotAPad { byte, steps_before }) }

test "a turn's steps run up to the next turn or the end" {
  expect read(" \n@Ann\nq\r\n\r q\r@Bob\n@Ann\nq\n@Cy")
    == turns([("Ann", 12), ("Bob", 0), ("Ann", 0), ("Cy", 0)])
  expect read("") == turns([]) and read(" \n\t\r") == turns([])
}

test "a name is the rest of its line, trimmed" {
  expect read("@ \tZoë: #1 @home \nw\n@@\n@qq\n")
    == turns([("Zoë: #1 @home", 11), ("@", 0), ("qq", 0)])
}

test "any blanks are trimmed from a name's ends, and none from its middle" (
  before: u16,
  inside: u16,
  after: u16,
) {
  name = "Zoë{plain.padding(inside)}é"
  expect read("@{plain.padding(before)}{name}{plain.padding(after)}\nw") == turns([(name, 11)])
}

test "a name that's blank or isn't UTF-8 is refused" {
  expect read(each("@", "@ \t\nqq", "@\u{a0}\u{feff}\r")) == refused(1, :no_name)
  expect read(concat(["@A\n@Zo", [0xc3], each("", "\nx", " e")])) == refused(2, :not_utf8)
}

test "a line's first mistake is the one that's reported" {
  expect read("\n qx\n@\n") == refused(2, :no_turn)
  expect read("\n xq\n@\n") == refused(2, stray('x', 0))
  expect read("@Ann\r\nqq\r\r@Bob\nqeda @Cy\n@\n") == refused(5, stray('@', 4))
}

// The mark that a log may begin with is skipped by Source.read, so any that gets here is a stray.
test "a log has no comments, indented turns or stray byte order marks" {
  expect read("# Heats\n") == refused(1, stray('#', 0))
  expect read("@Ann\n @Bob\n") == refused(2, stray('@', 0))
  expect read("@Ann\n\u{c}@Bob\n") == refused(2, stray('@', 0))
  expect read("\u{feff}@Ann\n") == refused(1, stray(0xef, 0))
}

// Splits the whole log into lines, gathers each turn's steps, and then tries every move on them.
fn read_plainly(text: [u8]) -> Reading {
  var danced = List<(Text, List<Pad>)>()
  for index, line in text.replace("\r\n", "\n").replace("\r", "\n").split('\n').list() {
    if line.strip_prefix("@") is some(bytes) {
      name = bytes.utf8() else return refused(index + 1, :not_utf8)
      if name.is_blank() { return refused(index + 1, :no_name) }
      danced.push((unicode.trim_where(name, c => plain.blanks.contains("{c}")), []))
      continue
    }

    for at, byte in line.filter(byte => not byte.is_space()) {
      pad = "qweasd".find(byte) else return refused(index + 1, stray(byte, at))
      if danced.is_empty() { return refused(index + 1, :no_turn) }
      danced[danced.size - 1].1.push(Pad(pad))
    }
  }

  moves = book.parse(book_text) catch _ { panic("the book is good") }
  :turns(danced.map(((dancer, steps)) => Turn { dancer, score: plain.score(moves, steps, 2) }))
}

table Scrap | text: Str {
  turn      | "\n@Zoë "
  other     | "\r@w"
  padded    | "\n@\u{feff}Zoë\u{a0}"
  lf        | "\n"
  cr        | "\r"
  cr_lf     | "\r\n"
  space     | " "
  left      | "q"
  right     | "w"
  move      | "\nqwq"
}

test "any log is read as it is line by line, in pieces of any size" (
  scraps: List<Scrap>,
  has_first_turn: Bool,
  damage: (u8, u8)?,
) {
  var text = concat([if has_first_turn { "@A\n" } else { "" }, scraps.map(s => s.text).join("")])
  if damage is some((at, byte)) { text.insert(Int(at) % (text.size + 1), byte) }
  expect read(text) == read_plainly(text)
}

test "every short log is read as it is line by line" {
  bytes: [u8] = ['@', 'w', ' ', '\r', '\n', 0xc3]
  for number in 0..bytes.size.pow(5) {
    text = List.filled_by(5, at => bytes[number / bytes.size.pow(at) % bytes.size])
    expect read_in_pieces(text, 1 + number % 5) == read_plainly(text)
  }
}

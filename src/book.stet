// The book of moves. Each line of its text has a move's name, a colon and its steps:
//
//     # Blank lines, and lines that start with #, are skipped.
//     Box Step: qeda
import printf
import ./mat { Pad }
import ./notation

const line_breaks = ascii_set("\r\n")
const byte_order_mark = "\u{feff}"

pub type Steps = List<Pad> where it.size > 0
pub data Move { name: Text, steps: Steps }

pub type Problem = no_colon | extra_colon | no_name | no_steps | bad_step(mat.NotAPad)
pub data BadLine { line_number: Int, problem: Problem }

pub fn BadLine.message(self) -> Text {
  reason: Text = match @problem {
    :no_colon => "expected a name, a colon and steps, as in Box Step: qeda"
    :extra_colon => "more than one colon, but a name can't hold one"
    :no_name => "the move has no name"
    :no_steps => "the move has no steps"
    :bad_step(mistake) => mistake.message()
  }

  "line {@line_number}: {reason}"
}

pub fn parse(text: Str) -> List<Move> {
  var moves = List<Move>()
  for index, line in split_lines(skip_marks(text)) {
    if line.is_blank() or line.trim_start().starts_with("#") { continue }
    move = parse_move(line) catch problem { fail BadLine { line_number: index + 1, problem } }
    moves.push(move)
  }

  moves
}

// An editor may add a byte order mark to a book that already has one.
fn skip_marks(text: Str) -> Str {
  text.trim_prefix(byte_order_mark).trim_prefix(byte_order_mark)
}

// A line ends with LF, CR LF or a lone CR. The prelude's `lines` only knows the first two.
fn split_lines(text: Str) -> List<Str> {
  var lines = List<Str>(), rest = text
  while not rest.is_empty() {
    (line, after) = rest.cut_in(line_breaks)
    lines.push(line)
    rest = rest[line.size..].strip_prefix("\r\n") else after else break
  }

  lines
}

fn parse_move(line: Str) -> Move {
  claim succeeds == notation.is_move(line)
  claim if succeeds { notation.is_written_as(result, line) }

  (name, some(letters)) = line.cut(':') else fail Problem.no_colon
  if letters.has(':') { fail Problem.extra_colon }
  if name.is_blank() { fail Problem.no_name }
  steps = mat.decode(letters) catch mistake { fail Problem.bad_step(mistake) }
  if steps.is_empty() { fail Problem.no_steps }

  // Names are printed on a terminal, so a book mustn't be able to send it control codes.
  Move { name: printf.replace_control_chars(name.trim()), steps }
}

// Returns the move as a line of a book.
pub fn Move.line(self) -> Text { "{@name}: {mat.spell(@steps)}\n" }

// The book of moves. Each line of its text has a move's name, a colon and its steps:
//
//     # Blank lines are skipped, and so are those with only blanks before a #.
//     Box Step: qeda
part proofs/book

import printf
import ./blanks
import ./mat { Pad }
import ./notation

pub const line_breaks = ascii_set("\r\n")

pub type Steps = List<Pad> where it.size > 0
pub data Move { name: Text, steps: Steps }

pub type Problem =
  | not_utf8
  | no_colon
  | extra_colon
  | no_name
  | no_steps
  | bad_step(mat.NotAPad)
  | duplicate_of(line_number: Int)

pub data BadLine { line_number: Int, problem: Problem }

pub fn BadLine.message(self) -> Text {
  reason: Text = match @problem {
    :not_utf8 => "the book isn't UTF-8"
    :no_colon => "expected a name, a colon and steps, as in Box Step: qeda"
    :extra_colon => "more than one colon, but a name can't hold one"
    :no_name => "the move has no name"
    :no_steps => "the move has no steps"
    :bad_step(mistake) => mistake.message()
    :duplicate_of(earlier) => "the move repeats line {earlier}"
  }

  "line {@line_number}: {reason}"
}

spec fn are_different(moves: [Move]) -> Bool {
  every at in 0..moves.size {
    every earlier in 0..at { moves[earlier] != moves[at] }
  }
}

pub fn parse(book: [u8]) -> List<Move> {
  spec lines = notation.lines_of(book)
  claim if succeeds {
    notation.is_book_of(result, lines) and notation.has_no_duplicates(lines)
  }

  claim if fails BadLine(bad) { notation.is_first_bad_line(bad, lines) }

  // No move is paid twice.
  claim if succeeds { are_different(result) }

  parse_lines(split_lines(book))
}

// A book that's saved with any line ending reads as its copy with LF does.
pub proof fn endings_make_no_difference(
  book: [u8],
  with_lf: [u8],
  lines: [[u8]],
  last: [u8],
  ending: [u8],
) {
  require notation.are_lines(lines, last), notation.is_ending(ending)
  require book == notation.saved(lines, last, ending), with_lf == notation.saved(lines, last, "\n")
  claim if parse(with_lf) returns moves { parse(book) == moves }
  claim if parse(with_lf) fails bad { parse(book) fails other and other == bad }

  keeps_lines(lines, last, ending)
  keeps_lines(lines, last, "\n")
}

fn parse_lines(lines: [[u8]]) -> List<Move> {
  claim if succeeds {
    notation.is_book_of(result, lines) and notation.has_no_duplicates(lines)
  }

  claim if fails BadLine(bad) { notation.is_first_bad_line(bad, lines) }
  claim if succeeds { are_different(result) }

  var moves = List<Move>(), line_numbers = Map<Move, Int>()
  for index, line in lines {
    // The lines so far are good, and each that isn't skipped has become a move of its own.
    invariant notation.is_book_of(moves, lines[..index])
    invariant notation.has_no_duplicates(lines[..index]) and are_different(moves)
    invariant every move in moves { line_numbers.has(move) }
    invariant are_numbered(line_numbers, lines[..index])

    parsed = parse_line(line) catch found {
      // A colon isn't a step, so a move with two always fails. That outranks any other problem.
      problem: Problem = if has_extra_colon(line) { :extra_colon } else { found }
      fail BadLine { line_number: index + 1, problem }
    }

    move = take parsed else continue
    proof gives_one_move(line, move)
    if line_numbers.put(move, index + 1) is some(earlier) {
      fail BadLine { line_number: index + 1, problem: :duplicate_of(earlier) }
    }

    moves.push(move)
  }

  moves
}

// A line ends with LF, CR LF or a lone CR. The prelude's `lines` only knows the first two.
fn split_lines(text: [u8]) -> List<[u8]> {
  claim result == notation.lines_of(text)

  var lines = List<[u8]>(), rest = text
  while not rest.is_empty() {
    invariant lines + notation.lines_of(rest) == notation.lines_of(text)

    (line, after) = rest.cut_in(line_breaks)
    lines.push(line)
    rest = rest[line.size..].strip_prefix("\r\n") else after else break
  }

  lines
}

// Returns none for a blank line or a comment.
fn parse_line(line: [u8]) -> Move? {
  claim succeeds == notation.is_good(line)
  claim if succeeds { (result is none) == notation.is_skipped(line) }
  claim if succeeds and result is some(move) { notation.is_written_as(move, line) }

  text = line.utf8() else fail Problem.not_utf8
  if text.is_blank() or is_comment(line) { none } else { parse_move(text) }
}

fn is_comment(line: [u8]) -> Bool {
  claim result == notation.is_comment(line)

  blanks.first_other(line) == '#'
}

fn has_extra_colon(line: [u8]) -> Bool {
  not is_comment(line) and line.count(byte => byte == ':') > 1
}

fn parse_move(line: Str) -> Move {
  claim succeeds == notation.is_move(line)
  claim if succeeds { notation.is_written_as(result, line) }

  (name, some(letters)) = line.cut(':') else fail Problem.no_colon
  if name.is_blank() { fail Problem.no_name }
  steps = mat.decode(letters) catch mistake { fail Problem.bad_step(mistake) }
  if steps.is_empty() { fail Problem.no_steps }

  // Names are printed on a terminal, so a book mustn't be able to send it control codes.
  Move { name: printf.replace_control_chars(blanks.trim(name)), steps }
}

// Returns the move as a line of a book.
pub fn Move.line(self) -> Text { "{@name}: {mat.spell(@steps)}\n" }

// Why a book has the same lines whichever line ending it's saved with, and no duplicate is missed.
part of book

proof fn ends_a_line(line: [u8], ending: [u8], rest: [u8]) {
  require notation.is_one_line(line), notation.is_ending(ending)
  require not (ending == "\r" and rest.first() == '\n')
  claim notation.lines_of(line + ending + rest) == [line] + notation.lines_of(rest)
}

proof fn keeps_lines(lines: [[u8]], last: [u8], ending: [u8]) {
  require notation.are_lines(lines, last), notation.is_ending(ending)
  claim notation.lines_of(notation.saved(lines, last, ending)) == lines + notation.lines_of(last)

  if lines.size > 0 {
    keeps_lines(lines[1..], last, ending)
    ends_a_line(lines[0], ending, notation.saved(lines[1..], last, ending))
  }
}

// Whether the map has just the moves of these lines, each with its line's number.
spec fn are_numbered(numbers: Map<Move, Int>, lines: [[u8]]) -> Bool {
  (every move, number in numbers {
    lines.get(number - 1) is some(line)
      and not notation.is_skipped(line)
      and notation.is_written_as(move, line)
  })
    and every line in lines {
      every move: Move {
        if not notation.is_skipped(line) and notation.is_written_as(move, line) {
          numbers.has(move)
        }
      }
    }
}

proof fn gives_one_move(line: [u8], move: Move) {
  require notation.is_written_as(move, line)
  claim every other: Move {
    if notation.is_written_as(other, line) { other == move }
  } by {
    same_chars_are_one_name(other.name, move.name)
  }
}

proof fn same_chars_are_one_name(name: Str, other: Str) {
  require name.chars.remaining() == other.chars.remaining()
  claim name == other

  utf8_back(name, other)
}

// Why a book has the same lines whichever line ending it's saved with.
part of book

proof fn ends_a_line(line: [u8], ending: [u8], rest: [u8]) {
  require notation.is_one_line(line), notation.is_ending(ending)
  require not (ending == "\r" and rest.first() == '\n')
  claim notation.lines_of(line + ending + rest) == [line] + notation.lines_of(rest)
}

proof fn keeps_lines(lines: [[u8]], last: [u8], ending: [u8]) {
  require notation.are_lines(lines, last), notation.is_ending(ending)
  claim notation.lines_of(notation.saved(lines, last, ending)) == lines + notation.lines_of(last)

  if lines.size > 0 {
    keeps_lines(lines[1..], last, ending)
    ends_a_line(lines[0], ending, notation.saved(lines[1..], last, ending))
  }
}

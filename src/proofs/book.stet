// Why a book has the same lines whichever line ending it's saved with.
part of book

proof fn ends_a_line(line: [u8], ending: [u8], rest: [u8]) {
  require notation.is_one_line(line), notation.is_ending(ending)
  require not (ending == "\r" and rest.first() == '\n')
  claim notation.lines_of(line + ending + rest) == [line] + notation.lines_of(rest)
}

proof fn keeps_lines(lines: [[u8]], last: [u8], ending: [u8]) {
  require notation.are_lines(lines, last), notation.is_ending(ending)
  claim notation.lines_of(notation.saved(lines, last, ending)) == lines + notation.lines_of(last)

  if lines.size > 0 {
    keeps_lines(lines[1..], last, ending)
    ends_a_line(lines[0], ending, notation.saved(lines[1..], last, ending))
  }
}

proof fn marks_are_on_the_first_line(line: [u8], ending: [u8], rest: [u8]) {
  require notation.is_ending(ending)
  claim notation.unmarked(line + ending + rest) == notation.unmarked(line) + ending + rest
}

proof fn keeps_unmarked_lines(lines: [[u8]], last: [u8], ending: [u8]) {
  require notation.are_lines(lines, last), notation.is_ending(ending), lines.size > 0
  claim notation.lines_of(notation.unmarked(notation.saved(lines, last, ending)))
    == [notation.unmarked(lines[0])] + lines[1..] + notation.lines_of(last)

  rest = notation.saved(lines[1..], last, ending)
  marks_are_on_the_first_line(lines[0], ending, rest)
  keeps_lines(lines[1..], last, ending)
  ends_a_line(notation.unmarked(lines[0]), ending, rest)
}

// What a book's text means, for the claims about reading one. None of this is built.
import unicode
import ./book { BadLine, Move }
import ./mat

// A line ends at its first LF or CR, and CR LF is one line ending.
pub spec fn lines_of(text: [u8]) -> [[u8]] {
  decreases text.size

  if text.size == 0 { return [] }
  end = text.find_where(byte => byte == '\n' or byte == '\r') else return [text]
  ending_size = if text[end] == '\r' and text.get(end + 1) == '\n' { 2 } else { 1 }
  [text[..end]] + lines_of(text[end + ending_size..])
}

pub spec fn is_ending(text: [u8]) -> Bool { text == "\n" or text == "\r\n" or text == "\r" }

pub spec fn is_one_line(text: [u8]) -> Bool {
  every byte in text { byte != '\n' and byte != '\r' }
}

pub spec fn are_lines(lines: [[u8]], last: [u8]) -> Bool {
  is_one_line(last) and every line in lines { is_one_line(line) }
}

// A file that has this ending after each of the lines, and then `last`, which may be empty.
pub spec fn saved(lines: [[u8]], last: [u8], ending: [u8]) -> [u8] {
  line = lines.first() else return last
  line + ending + saved(lines[1..], last, ending)
}

pub spec fn is_blank(text: [u8]) -> Bool {
  every c in utf8_chars(text) { is_blank_char(c) }
}

// The characters from the first that isn't a blank to the last.
pub spec fn without_blank_ends(chars: [Int]) -> [Int] {
  first = chars.find_where(c => not is_blank_char(c)) else return []
  last = chars.find_last_where(c => not is_blank_char(c)) else return []
  chars[first..last + 1]
}

// A move's or a dancer's name, given all that was written for it.
pub spec fn trimmed(name: [u8]) -> [u8] {
  opaque

  unicode.utf8_of_chars(without_blank_ends(utf8_chars(name)))
}

// Blanks around a move's or a dancer's name never make it another name.
pub proof fn blanks_make_no_difference(before: [u8], name: [u8], after: [u8]) {
  require is_utf8(before), is_utf8(name), is_blank(before), is_blank(after)
  claim trimmed(before + (name + after)) == trimmed(name)

  // The name's characters are followed by those of the blanks after it.
  utf8_chars_join(name, after)

  // The blanks before it come first. The prover can find this, but it's half of the argument.
  utf8_chars_join(before, name + after)
}

// Whether the line's first character that isn't a blank is #.
pub spec fn is_comment(line: [u8]) -> Bool {
  utf8_chars(line).first_where(c => not is_blank_char(c)) == '#'
}

pub spec fn is_skipped(line: [u8]) -> Bool {
  is_utf8(line) and (is_blank(line) or is_comment(line))
}

// Whether the line is a name, a colon and steps. Only steps and white space may follow the first
// colon, so nothing that was meant as steps can end up in the name.
pub spec fn is_move(line: [u8]) -> Bool {
  is_utf8(line)
    and line.cut(':') is (name, some(letters))
    and not is_blank(name)
    and (every byte in letters { not mat.is_mistake(byte) })
    and mat.spelled(letters).size > 0
}

// Whether the move has the line's name, trimmed and made safe to print, and the line's steps.
// Trimming never lengthens a name, so the test of its size rules nothing out. It's there because a
// proof's text can be any size, and `chars` is only defined for one that fits in memory.
pub spec fn is_written_as(move: Move, line: [u8]) -> Bool {
  line.cut(':') is (name, some(letters))
    and trimmed(name).utf8() is some(written)
    and written.size <= name.size
    and move.name.chars.remaining() == written.chars.remaining().map(shown)
    and move.steps == mat.spelled(letters)
}

spec fn shown(c: Char) -> Char {
  if c.is_unsafe_to_print() { '\u{fffd}' } else { c }
}

pub spec fn is_good(line: [u8]) -> Bool { is_skipped(line) or is_move(line) }

// Whether no line is bad, and those that aren't skipped are these moves, one each and in order.
pub spec fn is_book_of(moves: [Move], lines: [[u8]]) -> Bool {
  kept = lines.filter(line => not is_skipped(line))
  (every line in lines { is_good(line) })
    and moves.size == kept.size
    and every at in 0..moves.size { is_written_as(moves[at], kept[at]) }
}

// Whether both lines give a move with the same name, as it's shown, and the same steps.
pub spec fn is_same_move(line: [u8], other: [u8]) -> Bool {
  not is_skipped(line)
    and not is_skipped(other)
    and any move: Move { is_written_as(move, line) and is_written_as(move, other) }
}

pub spec fn has_no_duplicates(lines: [[u8]]) -> Bool {
  every at in 0..lines.size {
    every earlier in 0..at { not is_same_move(lines[earlier], lines[at]) }
  }
}

// Whether this is the first bad line. Its problem is a duplicate just if nothing else is wrong with
// it, and a second colon just if it has one.
pub spec fn is_first_bad_line(bad: BadLine, lines: [[u8]]) -> Bool {
  line = lines.get(bad.line_number - 1) else return false
  earlier = lines[..bad.line_number - 1]
  (every other in earlier { is_good(other) })
    and has_no_duplicates(earlier)
    and if bad.problem is :duplicate_of(number) {
      is_good(line) and earlier.get(number - 1) is some(first) and is_same_move(first, line)
    } else {
      not is_good(line)
        and (bad.problem is :extra_colon) == (not is_comment(line) and line.count_of(':') > 1)
    }
}

// What a book's text means, for the claims about reading one. None of this is built.
import ./book { Move }
import ./mat

pub spec fn is_blank(text: [u8]) -> Bool {
  every c in utf8_chars(text) { is_blank_char(c) }
}

// Whether the line is a name, a colon and steps. Only steps and white space may follow the first
// colon, so nothing that was meant as steps can end up in the name.
pub spec fn is_move(line: [u8]) -> Bool {
  is_utf8(line)
    and line.cut(':') is (name, some(letters))
    and not is_blank(name)
    and (every byte in letters { not mat.is_mistake(byte) })
    and mat.spelled(letters).size > 0
}

// Whether the move has the line's name, trimmed and made safe to print, and the line's steps.
pub spec fn is_written_as(move: Move, line: [u8]) -> Bool {
  line.cut(':') is (name, some(letters))
    and name.trim().utf8() is some(written)
    and move.name.chars.remaining() == written.chars.remaining().map(shown)
    and move.steps == mat.spelled(letters)
}

spec fn shown(c: Char) -> Char {
  if c.is_unsafe_to_print() { '\u{fffd}' } else { c }
}

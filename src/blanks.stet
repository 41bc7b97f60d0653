// Blanks are the characters that `Str.is_blank` allows: Unicode's white space, and five that have
// no width. The prelude's `trim` only knows ASCII's, so it won't do for what people write.
import unicode
import ./notation { without_blank_ends }

fn is_blank(c: Char) -> Bool {
  claim result == is_blank_char(Int(c))

  c.is_space() or c is '\u{200b}'..='\u{200d}' | '\u{2060}' | '\u{feff}'
}

// Returns the first character that isn't a blank. The bytes after it needn't be UTF-8.
pub fn first_other(text: [u8]) -> Char? {
  spec first = utf8_chars(text).first_where(c => not is_blank_char(c))
  claim if result is some(c) { first == Int(c) } else { first is none }

  var rest = text
  while rest.decode_char(0) is some((c, size)) {
    invariant utf8_chars(rest).first_where(n => not is_blank_char(n)) == first

    prove Int(c) == utf8_point(rest, 0)
    if not is_blank(c) { return c }
    rest = rest[size..]
  }

  none
}

pub fn trim(name: Str) -> Str {
  claim result.bytes == notation.trimmed(name) and result.size <= name.size

  spec kept = without_blank_ends(utf8_chars(name))
  var rest = name
  loop {
    invariant without_blank_ends(utf8_chars(rest)) == kept

    var (after_first, before_last) = (rest, rest)
    if after_first.next_char() is some(first) and is_blank(first) {
      rest = after_first
    } else if before_last.next_back() is some(last) and is_blank(last) {
      proof utf8_chars_cut(rest, before_last.size)
      rest = before_last
    } else {
      proof utf8_chars_cut(rest, before_last.size)
      proof unicode.utf8_round_trips_text(rest)
      return rest
    }
  }
}

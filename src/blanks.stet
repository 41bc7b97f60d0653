// Blanks are the characters that `Str.is_blank` allows: Unicode's white space, and five that have
// no width. The prelude's `trim` only knows ASCII's, so it won't do for what people write.

fn is_blank(c: Char) -> Bool {
  claim result == is_blank_char(Int(c))

  c.is_space() or c is '\u{200b}'..='\u{200d}' | '\u{2060}' | '\u{feff}'
}

// Returns the first character that isn't a blank. The bytes after it needn't be UTF-8.
pub fn first_other(text: [u8]) -> Char? {
  spec first = utf8_chars(text).first_where(c => not is_blank_char(c))
  claim if result is some(c) { first == Int(c) } else { first is none }

  var rest = text
  while rest.decode_char(0) is some((c, size)) {
    invariant utf8_chars(rest).first_where(n => not is_blank_char(n)) == first

    if not is_blank(c) { return c }
    rest = rest[size..]
  }

  none
}

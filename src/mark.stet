// The byte order mark, which some editors put at the start of a file.
import io

const byte_order_mark = "\u{feff}"

// Where the text of a dance or a log begins, which is after one byte order mark if it has any.
pub spec fn text_start(contents: [u8]) -> Int {
  if contents.starts_with([0xef, 0xbb, 0xbf]) { 3 } else { 0 }
}

// Skips one byte order mark, if the reader is at its very start. It only waits for another byte
// while those so far could begin a mark, so a live dancer's first steps aren't held back.
pub fn skip(edit reader: io.Reader) {
  claim never uses files except [files.read]
  claim if old reader.position() > 0 { succeeds and reader.position() == old reader.position() }
  claim every contents: List<u8> {
    if succeeds
        and old reader.position() == 0
        and contents.size <= reader.end
        and io.holds(reader.name, contents) {
      reader.position() == text_start(contents)
    }
  }

  if reader.position() > 0 { return }
  for at, byte in byte_order_mark.bytes {
    if reader.fill(at + 1) <= at or reader.buffered()[at] != byte { return }
  }

  reader.skip(byte_order_mark.size)
}

// Reads a whole book or log. A dance is read a piece at a time, by dance.stet.
import io
import system
import ./book { Move }
import ./contest_log { BadLine, LogReader, Turn }
import ./log_notation { are_good, are_scored, is_first_bad_line, turns_in }
import ./mark
import ./notation { lines_of }
import ./referee { Referee }
import ./source { Source }

// The input could be read, but it has a mistake.
pub data Invalid { source: Text, message: Text }

pub fn read_book(path: Path) -> List<Move> {
  bytes = source.read_all(path)
  book.parse(bytes) catch line {
    fail Invalid { source: path.display(), message: line.message() }
  }
}

// Returns a log's turns, with the scores that the referee gives them.
pub fn read_log(take from: Source, take referee: Referee) -> List<Turn> {
  spec name = old from.reader.name
  spec judged_by = old referee
  proved require referee.danced.size == 0
  proved require from.is_unread()
  claim never uses files except [files.read]

  // Whatever the log holds, these are the turns of its lines after any mark.
  claim every contents: List<u8> {
    lines = lines_of(contents[mark.text_start(contents)..])
    if succeeds and io.holds(name, contents) {
      are_good(lines) and are_scored(result, turns_in(lines), judged_by.moves, judged_by.repeats)
    }
  }

  // Or else it's refused for the first bad one of those lines.
  claim every contents: List<u8> {
    lines = lines_of(contents[mark.text_start(contents)..])
    if fails Invalid(invalid) and io.holds(name, contents) {
      any bad: BadLine {
        is_first_bad_line(bad, lines) and invalid.message == bad.message()
      }
    }
  }

  var log = LogReader.new(referee)
  {
    from.read((edit reader) => feed_rest(edit reader, edit log))
    log.finish()
  } catch BadLine(line) {
    fail Invalid { source: from.name(), message: line.message() }
  }
}

fn feed_rest(edit reader: io.Reader, edit log: LogReader) {
  spec name = old reader.name
  spec start = old reader.position()
  proved require log.is_exact() and log.log.size == 0 and reader.end == system.no_limit
  claim never uses files except [files.read]
  claim if succeeds { log.is_exact() }
  claim every referee: Referee {
    if succeeds and (old log).has_rules_of(referee) { log.has_rules_of(referee) }
  }

  // The log is fed all that's left, or else it stops at the first bad line of that.
  claim every contents: List<u8> {
    if start <= contents.size and io.holds(name, contents) {
      (if succeeds { log.log == contents[start..] })
        and (if fails BadLine(bad) { is_first_bad_line(bad, lines_of(contents[start..])) })
    }
  }

  while reader.fill(1) > 0 {
    invariant reader.name == name and reader.end == system.no_limit and log.is_exact()
    invariant every referee: Referee {
      if (old log).has_rules_of(referee) { log.has_rules_of(referee) }
    }

    invariant every contents: List<u8> {
      if start <= contents.size and io.holds(name, contents) {
        start <= reader.position() <= contents.size
          and log.log == contents[start..reader.position()]
      }
    }

    proof log_notation.stays_first(log.log + reader.buffered())
    log.feed(reader.buffered())
    reader.skip(reader.buffered().size)
  }
}

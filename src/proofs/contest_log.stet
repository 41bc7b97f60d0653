// Why a log that's read in pieces has the lines and the turns that it has as a whole.
part of contest_log

// Whether the turns of the ended lines are scored, but for the last, which has these steps too.
spec fn LogReader.has_turns(self, steps: [Pad]) -> Bool {
  danced = turns_in(@ended)
  some(dancer) = @dancer
    else return danced.size == 0
      and @turns.size == 0
      and steps.size == 0
      and @referee.danced.size == 0

  danced.last() is some(last)
    and are_scored(@turns, danced[..danced.size - 1], @referee.moves, @referee.repeats)
    and dancer.bytes == last.dancer
    and @referee.danced == last.steps + steps
}

spec fn LogReader.follows_lines(self) -> Bool {
  are_good(@ended) and @line_number == @ended.size + 1 and match @line {
    :empty => @open.size == 0 and @has_turns([])
    :name(name) => @open == ['@'] + name and @has_turns([])
    :steps(count) => @open.size > 0
      and is_dance(@open)
      and count == mat.spelled(@open).size
      and @has_turns(mat.spelled(@open))
  }
}

spec fn is_bad_next(bad: BadLine, ended: [[u8]], line: [u8]) -> Bool {
  are_good(ended)
    and bad.line_number == ended.size + 1
    and has_problem(line, turns_in(ended).size > 0, bad.problem)
}

// An LF straight after a CR is part of the same line ending.
spec fn unpaired(text: [u8], is_after_cr: Bool) -> [u8] {
  if is_after_cr and text.first() == '\n' { text[1..] } else { text }
}

spec fn is_whole_lines(text: [u8]) -> Bool {
  text.size == 0 or text.last() == '\n' or text.last() == '\r'
}

// Whether the log is these lines with their endings, and then the start of another.
spec fn is_split(log: [u8], ended: [[u8]], open: [u8], is_after_cr: Bool) -> Bool {
  opaque

  if open.size > log.size { return false }
  closed = log[..log.size - open.size]
  log == closed + open
    and is_whole_lines(closed)
    and lines_of(closed) == ended
    and notation.is_one_line(open)
    and is_after_cr == (log.last() == '\r')
}

proof fn lines_join(closed: [u8], later: [u8]) {
  require is_whole_lines(closed)
  decreases closed.size
  claim lines_of(closed + later)
    == lines_of(closed) + lines_of(unpaired(later, closed.last() == '\r'))

  if closed.find_where(byte => byte == '\n' or byte == '\r') is some(end) {
    after = end + if closed[end] == '\r' and closed.get(end + 1) == '\n' { 2 } else { 1 }
    lines_join(closed[after..], later)
  }
}

// The lines that have ended stay as they are, whatever comes later.
proof fn goes_on(log: [u8], ended: [[u8]], open: [u8], is_after_cr: Bool, later: [u8]) {
  require is_split(log, ended, open, is_after_cr)
  claim lines_of(log + later) == ended + lines_of(open + unpaired(later, is_after_cr))
  claim notation.is_one_line(open) and (open.size == 0 or not is_after_cr)

  closed = log[..log.size - open.size]
  lines_join(closed, open + later)
}

proof fn line_ends(log: [u8], ended: [[u8]], open: [u8], is_after_cr: Bool, byte: u8) {
  require is_split(log, ended, open, is_after_cr),
    byte == '\r' or (byte == '\n' and not is_after_cr)
  claim is_split(log + [byte], ended + [open], [], byte == '\r')

  goes_on(log, ended, open, is_after_cr, [byte])
}

proof fn skips_lf(log: [u8], ended: [[u8]], open: [u8]) {
  require is_split(log, ended, open, true)
  claim is_split(log + ['\n'], ended, open, false)

  goes_on(log, ended, open, true, ['\n'])
}

// The last line needs no ending, and an empty one means nothing.
proof fn log_ends(log: [u8], ended: [[u8]], open: [u8], is_after_cr: Bool) {
  require is_split(log, ended, open, is_after_cr)
  claim lines_of(log) == if open.size == 0 { ended } else { ended + [open] }
  claim turns_in(lines_of(log)) == turns_in(ended + [open])

  goes_on(log, ended, open, is_after_cr, [])
}

proof fn one_more_line(ended: [[u8]], line: [u8]) {
  spec (before, after) = (turns_in(ended), turns_in(ended + [line]))
  claim are_good(ended + [line])
    == (are_good(ended) and log_notation.is_good(line, before.size > 0))
  claim if starts_turn(line) {
    after == before + [log_notation.Danced { dancer: notation.trimmed(line[1..]), steps: [] }]
  } else if before.last() is some(turn) {
    after
      == before[..before.size - 1]
        + [log_notation.Danced { dancer: turn.dancer, steps: turn.steps + mat.spelled(line) }]
  } else {
    after.size == 0
  }
}

proof fn keeps_problem(start: [u8], line: [u8], follows_turn: Bool, problem: Problem) {
  require has_problem(start, follows_turn, problem),
    not starts_turn(start),
    start.is_prefix_of(line)
  claim has_problem(line, follows_turn, problem)
}

proof fn stays_bad(log: [u8], ended: [[u8]], open: [u8], longer: [u8]) {
  require is_split(log, ended, open, false), open.size > 0, log.is_prefix_of(longer)
  claim every bad: BadLine {
    if is_bad_next(bad, ended, open) and not starts_turn(open) { is_bound_to_be_first(bad, longer) }
  } by {
    prove every later: List<u8> { is_first_bad_line(bad, lines_of(longer + later)) } by {
      rest = longer[log.size..] + later
      goes_on(log, ended, open, false, rest)
      keeps_problem(open, lines_of(open + rest)[0], turns_in(ended).size > 0, bad.problem)
    }
  }
}

proof fn has_ended_bad(log: [u8], ended: [[u8]], line: [u8], is_after_cr: Bool, longer: [u8]) {
  require is_split(log, ended + [line], [], is_after_cr), log.is_prefix_of(longer)
  claim every bad: BadLine {
    if is_bad_next(bad, ended, line) { is_bound_to_be_first(bad, longer) }
  } by {
    prove every later: List<u8> { is_first_bad_line(bad, lines_of(longer + later)) } by {
      rest = longer[log.size..] + later
      goes_on(log, ended + [line], [], is_after_cr, rest)
    }
  }
}

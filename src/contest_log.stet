// A contest's log. A line that starts with @ names a dancer, and that turn's steps follow it:
//
//     @Ann
//     qq qe
//     da
//
// A line may hold any number of steps, so they're scored as they arrive, and only names are kept.
part proofs/contest_log

import ./blanks
import ./book { line_breaks }
import ./log_notation {
  are_good, are_scored, has_problem, is_bound_to_be_first, is_dance, is_first_bad_line, starts_turn,
  turns_in,
}
import ./mat { Pad }
import ./notation { lines_of }
import ./referee { Referee }

// The name is trimmed, but may still hold control characters.
pub data Turn { dancer: Text, score: i128 }

pub type Problem = no_turn | not_utf8 | no_name | bad_step(mat.NotAPad)
pub data BadLine { line_number: Int, problem: Problem }

pub fn BadLine.message(self) -> Text {
  reason: Text = match @problem {
    :no_turn => "a step comes before the first turn, which starts with a line such as @Ann"
    :not_utf8 => "the dancer's name isn't UTF-8"
    :no_name => "the dancer has no name"
    :bad_step(mistake) => mistake.message()
  }

  "line {@line_number}: {reason}"
}

pub type LogReader {
  referee: Referee,
  turns: List<Turn> = [],  // These have ended.
  dancer: Text? = none,    // This one's turn hasn't.
  line_number: Int = 1,
  line: Line = :empty,
  is_after_cr: Bool = false,
  buffer: List<Pad> = [],
  ended: ProofOnly<List<List<u8>>> = proof_only([]),  // The lines that have ended.
  open: ProofOnly<List<u8>> = proof_only([]),  // The bytes that have arrived of the next.
  pub readonly log: ProofOnly<List<u8>> = proof_only([]),  // All that it has been fed.
}

// What has arrived of a line.
type Line = empty | name(List<u8>) | steps(count: Int)

// Whether it's up to date with all that it has been fed.
pub spec fn LogReader.is_exact(self) -> Bool {
  @follows_lines() and is_split(@log, @ended, @open, @is_after_cr)
}

pub spec fn LogReader.has_rules_of(self, referee: Referee) -> Bool {
  @referee.moves == referee.moves and @referee.repeats == referee.repeats
}

pub fn LogReader.new(take referee: Referee) -> LogReader {
  proved require referee.danced.size == 0
  claim result.is_exact() and result.log.size == 0 and result.has_rules_of(old referee)

  LogReader { referee }
}

// Reads the log's next bytes, which may be cut anywhere.
pub fn LogReader.feed(edit self, text: [u8]) {
  proved require @is_exact()
  claim if succeeds {
    @is_exact() and @log == old @log + text and @has_rules_of(old @referee)
  }

  // It only fails at the log's first mistake, whatever was still to come.
  claim if fails BadLine(bad) { is_bound_to_be_first(bad, old @log + text) }

  var rest = text
  while not rest.is_empty() {
    invariant @is_exact() and @log + rest == old @log + text and @has_rules_of(old @referee)

    end = rest.find_in(line_breaks) else rest.size
    if end > 0 {
      proof stays_bad(@log + rest[..end], @ended, @open + rest[..end], old @log + text)
      @extend_line(rest[..end])
    } else if not (@is_after_cr and rest[0] == '\n') {
      proof line_ends(@log, @ended, @open, @is_after_cr, rest[0])
      proof has_ended_bad(@log + [rest[0]], @ended, @open, rest[0] == '\r', old @log + text)
      @end_line()
    } else {
      proof skips_lf(@log, @ended, @open)
    }

    @is_after_cr = rest[0] == '\r'
    @log = proof_only(@log + rest[..max(end, 1)])
    rest = rest[max(end, 1)..]
  }
}

// Returns the turns in the order that they were danced.
pub fn LogReader.finish(take self) -> List<Turn> {
  spec lines = lines_of(old @log)
  spec judged_by = old @referee
  proved require @is_exact()
  claim if succeeds {
    are_good(lines) and are_scored(result, turns_in(lines), judged_by.moves, judged_by.repeats)
  }

  claim if fails BadLine(bad) { is_first_bad_line(bad, lines) }

  proof log_ends(@log, @ended, @open, @is_after_cr)
  @end_line()
  @end_turn()
  take @turns
}

fn LogReader.extend_line(edit self, part: [u8]) {
  proved require @follows_lines() and part.size > 0
  claim if succeeds {
    @follows_lines()
      and @ended == old @ended
      and @open == old @open + part
      and @has_rules_of(old @referee)
  }

  claim if fails BadLine(bad) {
    not starts_turn(old @open + part) and is_bad_next(bad, old @ended, old @open + part)
  }

  proof mat.pieces_spell_the_same(@open, part)
  match edit @line {
    :empty if part[0] == '@' => @line = :name(copy part[1..])
    :empty => @line = :steps(@take_steps(part, 0))
    :name(name) => name.extend(part)
    :steps(count) => @line = :steps(@take_steps(part, count))
  }

  @open = proof_only(@open + part)
}

// Returns how many steps the line has now, given how many it had.
fn LogReader.take_steps(edit self, part: [u8], earlier: Int) -> Int {
  spec line = old @open + part
  proved require is_dance(@open)
    and earlier == mat.spelled(@open).size
    and not starts_turn(@open + part)
  proved require @dancer is not none or earlier == 0
  claim if succeeds {
    is_dance(part)
      and result == earlier + mat.spelled(part).size
      and (@dancer is not none or result == 0)
      and @referee.danced == old @referee.danced + mat.spelled(part)
      and @has_rules_of(old @referee)
  }

  claim if fails BadLine(bad) {
    bad.line_number == @line_number and has_problem(line, @dancer is not none, bad.problem)
  }

  @buffer.grow_to(part.size, 0)
  var stray: u8? = none
  count = mat.decode_into(part, edit @buffer) catch mistake {
    stray = mistake.byte
    mistake.steps_before
  }

  spec end = part.find_where(byte => mat.is_mistake(byte)) else part.size
  proof mat.pieces_spell_the_same(@open, part[..end])
  prove line[..@open.size + end] == @open + part[..end]

  // Whichever mistake comes first is reported, so that it doesn't matter where the line was cut.
  if count > 0 and @dancer is none { fail @bad_line(:no_turn) }
  if stray is some(byte) {
    fail @bad_line(:bad_step(mat.NotAPad { byte, steps_before: earlier + count }))
  }

  @referee.feed(@buffer[..count])
  earlier + count
}

fn LogReader.end_line(edit self) {
  proved require @follows_lines()
  claim if succeeds {
    @follows_lines()
      and @ended == old @ended + [old @open]
      and @open.size == 0
      and @has_rules_of(old @referee)
  }

  claim if fails BadLine(bad) {
    old @open.size > 0 and is_bad_next(bad, old @ended, old @open)
  }

  proof one_more_line(@ended, @open)
  if replace(edit @line, :empty) is :name(bytes) {
    prove @open[1..] == bytes
    name = bytes.utf8() else fail @bad_line(:not_utf8)
    if name.is_blank() { fail @bad_line(:no_name) }
    @end_turn()
    @dancer = blanks.trim(name)
  }

  @line_number += 1
  @ended = proof_only(@ended + [@open])
  @open = proof_only([])
}

fn LogReader.end_turn(edit self) {
  proved require @has_turns([])
  claim are_scored(@turns, turns_in(@ended), @referee.moves, @referee.repeats)
  claim @referee.danced.size == 0 and @has_rules_of(old @referee)

  dancer = @dancer.take() else return
  @turns.push(Turn { dancer, score: @referee.end_turn() })
}

fn LogReader.bad_line(self, problem: Problem) -> BadLine {
  BadLine { line_number: @line_number, problem }
}

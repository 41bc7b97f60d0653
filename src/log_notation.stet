// What the lines of a contest's log mean, for the claims about reading one. None of this is built.
import ./book { Move }
import ./contest_log { BadLine, Problem, Turn }
import ./mat { Pad }
import ./notation
import ./scoring { Limit }

pub spec data Danced { dancer: List<u8>, steps: List<Pad> }

pub spec fn starts_turn(line: [u8]) -> Bool { line.first() == '@' }

// A line either starts a turn, or adds its steps to the latest one.
pub spec fn turns_in(lines: [[u8]]) -> [Danced] {
  line = lines.last() else return []
  earlier = turns_in(lines[..lines.size - 1])
  if starts_turn(line) {
    return earlier + [Danced { dancer: notation.trimmed(line[1..]), steps: [] }]
  }

  turn = earlier.last() else return []
  earlier[..earlier.size - 1]
    + [Danced { dancer: turn.dancer, steps: turn.steps + mat.spelled(line) }]
}

// Whether these are those turns, each with its dancer and the score of its own steps.
pub spec fn are_scored(turns: [Turn], danced: [Danced], moves: [Move], repeats: Limit?) -> Bool {
  turns.size == danced.size and every at in 0..turns.size {
    turns[at].dancer.bytes == danced[at].dancer
      and turns[at].score == scoring.score_of(moves, danced[at].steps, repeats)
  }
}

pub spec fn is_dance(text: [u8]) -> Bool {
  every byte in text { not mat.is_mistake(byte) }
}

pub spec fn is_good(line: [u8], follows_turn: Bool) -> Bool {
  if starts_turn(line) {
    is_utf8(line[1..]) and not notation.is_blank(line[1..])
  } else {
    is_dance(line) and (follows_turn or mat.spelled(line).size == 0)
  }
}

pub spec fn are_good(lines: [[u8]]) -> Bool {
  line = lines.last() else return true
  earlier = lines[..lines.size - 1]
  are_good(earlier) and is_good(line, turns_in(earlier).size > 0)
}

// Whether this is the first thing that's wrong with the line.
pub spec fn has_problem(line: [u8], follows_turn: Bool, problem: Problem) -> Bool {
  opaque

  match problem {
    :not_utf8 => starts_turn(line) and not is_utf8(line[1..])
    :no_name => starts_turn(line) and is_utf8(line[1..]) and notation.is_blank(line[1..])
    :no_turn => not follows_turn and any end in 1..line.size + 1 {
      is_dance(line[..end]) and mat.spelled(line[..end]).size > 0
    }
    :bad_step(mistake) => not starts_turn(line)
      and (follows_turn or mistake.steps_before == 0)
      and any at in 0..line.size {
        line[at] == mistake.byte
          and mat.is_mistake(line[at])
          and is_dance(line[..at])
          and mat.spelled(line[..at]).size == mistake.steps_before
      }
  }
}

pub spec fn is_first_bad_line(bad: BadLine, lines: [[u8]]) -> Bool {
  line = lines.get(bad.line_number - 1) else return false
  earlier = lines[..bad.line_number - 1]
  are_good(earlier) and has_problem(line, turns_in(earlier).size > 0, bad.problem)
}

// Whether it's the first bad line of any log that starts this way.
pub spec fn is_bound_to_be_first(bad: BadLine, start: [u8]) -> Bool {
  opaque

  every later: List<u8> { is_first_bad_line(bad, notation.lines_of(start + later)) }
}

// A line that's bound to be the first bad one is so in the whole log.
pub proof fn stays_first(start: [u8]) {
  claim every bad: BadLine, whole: List<u8> {
    if is_bound_to_be_first(bad, start) and start.is_prefix_of(whole) {
      is_first_bad_line(bad, notation.lines_of(whole))
    }
  } by {
    spec later = whole[start.size..]
    prove is_first_bad_line(bad, notation.lines_of(start + later))
  }
}

// A line that has a problem isn't a good one, so a log with no bad line is never refused.
pub proof fn good_lines_have_no_problem(line: [u8], follows_turn: Bool, problem: Problem) {
  require is_good(line, follows_turn)
  claim not has_problem(line, follows_turn, problem)
}

// A contest's log. A line that starts with @ names a dancer, and that turn's steps follow it:
//
//     @Ann
//     qq qe
//     da
//
// A line may hold any number of steps, so they're scored as they arrive, and only names are kept.
import ./book { line_breaks }
import ./mat { Pad }
import ./referee { Referee }

// The name is trimmed, but may still hold control characters.
pub data Turn { dancer: Text, score: i128 }

pub type Problem = no_turn | not_utf8 | no_name | bad_step(mat.NotAPad)
pub data BadLine { line_number: Int, problem: Problem }

pub fn BadLine.message(self) -> Text {
  reason: Text = match @problem {
    :no_turn => "a step comes before the first turn, which starts with a line such as @Ann"
    :not_utf8 => "the dancer's name isn't UTF-8"
    :no_name => "the dancer has no name"
    :bad_step(mistake) => mistake.message()
  }

  "line {@line_number}: {reason}"
}

pub type LogReader {
  referee: Referee,
  turns: List<Turn> = [],  // These have ended.
  dancer: Text? = none,    // This one's turn hasn't.
  line_number: Int = 1,
  line: Line = :empty,
  is_after_cr: Bool = false,
  buffer: List<Pad> = [],
}

// What has arrived of a line.
type Line = empty | name(List<u8>) | steps(count: Int)

pub fn LogReader.new(take referee: Referee) -> LogReader { LogReader { referee } }

// Reads the log's next bytes, which may be cut anywhere.
pub fn LogReader.feed(edit self, text: [u8]) {
  var rest = text
  while not rest.is_empty() {
    end = rest.find_in(line_breaks) else rest.size
    if end > 0 {
      @extend_line(rest[..end])
    } else if not (@is_after_cr and rest[0] == '\n') {
      @end_line()
    }

    @is_after_cr = rest[0] == '\r'
    rest = rest[max(end, 1)..]
  }
}

// Returns the turns in the order that they were danced.
pub fn LogReader.finish(take self) -> List<Turn> {
  @end_line()
  @end_turn()
  take @turns
}

fn LogReader.extend_line(edit self, part: [u8]) {
  match edit @line {
    :empty if part[0] == '@' => @line = :name(copy part[1..])
    :empty => @line = :steps(@take_steps(part, 0))
    :name(name) => name.extend(part)
    :steps(count) => @line = :steps(@take_steps(part, count))
  }
}

// Returns how many steps the line has now, given how many it had.
fn LogReader.take_steps(edit self, part: [u8], earlier: Int) -> Int {
  @buffer.grow_to(part.size, 0)
  var stray: u8? = none
  count = mat.decode_into(part, edit @buffer) catch mistake {
    stray = mistake.byte
    mistake.steps_before
  }

  // Whichever mistake comes first is reported, so that it doesn't matter where the line was cut.
  if count > 0 and @dancer is none { fail @bad_line(:no_turn) }
  if stray is some(byte) {
    fail @bad_line(:bad_step(mat.NotAPad { byte, steps_before: earlier + count }))
  }

  @referee.feed(@buffer[..count])
  earlier + count
}

fn LogReader.end_line(edit self) {
  if replace(edit @line, :empty) is :name(bytes) {
    name = bytes.utf8() else fail @bad_line(:not_utf8)
    if name.is_blank() { fail @bad_line(:no_name) }
    @end_turn()
    @dancer = name.trim()
  }

  @line_number += 1
}

fn LogReader.end_turn(edit self) {
  dancer = @dancer.take() else return
  @turns.push(Turn { dancer, score: @referee.end_turn() })
}

fn LogReader.bad_line(self, problem: Problem) -> BadLine {
  BadLine { line_number: @line_number, problem }
}

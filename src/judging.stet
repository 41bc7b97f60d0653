// Shares the work of `judge` among the cores. One times the table, while the others walk the dance.
import cores
import io
import ./dance { Dance, each_piece, piece_size }
import ./input { Invalid }
import ./layout { Table }
import ./mat { NotAPad, Pad }
import ./race
import ./recording { Clip }
import ./source { Changed, Span }
import ./tally { Stretch, Tally }

// A file's stretches get shorter toward its end, so that the cores finish together.
const longest_stretch = 1 << 24
const shortest_stretch = 1 << 18
const stretches_per_core = 4

pub data Verdict { tally: Tally, timing: Text = "" }

// What all the cores need. The dance is counted on the renumbered table.
type Work {
  built: read Table,
  renumbered: read Table,
  opening: Clip,
  timed: Clip,
  dance_name: Text,
  longest: Size,
}

// A Part is a stream's steps or a file's span. The opening is stretch 0, and the parts follow it.
type Job<Part> = time_tables | count_opening | count_part(number: Size, Part)
type Outcome = timed(Text) | counted(number: Size, Stretch)

// The timing is one long job, so it starts first.
type Upcoming = timing | opening | part(number: Size)
type Jobs<Unread> { unread: Unread, upcoming: Upcoming = :timing }

// Counts the opening, which has been read from the dance, and then the rest of it. Only tests pass
// `longest`, to cut a short dance into many stretches.
pub fn judge(
  built: Table,
  renumbered: Table,
  opening: Clip,
  timed: Clip,
  take dance: Dance,
  longest: Size = longest_stretch,
) -> Verdict {
  work = Work { built, renumbered, opening, timed, dance_name: dance.name(), longest }
  dance.read_rest(rest => match take rest {
    // A stream has to be read in order, so its stretches are handed over in memory.
    :stream(stream) => work.share_out(
      stream,
      (edit unread) => work.next_steps(edit unread),
      steps => count_steps(renumbered, steps),
    )
    // The cores read a regular file for themselves.
    :file(file, whole) => work.share_out(
      whole,
      (edit unread) => work.next_span(edit unread),
      span => count_span(renumbered, file, span),
    )
  })
}

fn Work.share_out<Unread: Owned, Part: Owned>(
  self,
  take unread: Unread,
  next_part: concurrent fn(edit Unread) -> Part? fails io.Error | Changed | Invalid,
  count_part: concurrent fn(Part) -> Stretch fails io.Error,
) -> Verdict {
  (verdict, _) = cores.fold_stream(
    Jobs { unread },
    (edit jobs) => jobs.next(next_part),
    :any_order,
    Verdict { tally: Tally.new(@renumbered) },
    job => match job {
      :time_tables => Outcome.timed(race.report(@built, @renumbered, @timed))
      :count_opening => Outcome.counted(0, count_clip(@renumbered, @opening))
      :count_part(number, part) => Outcome.counted(number, count_part(part))
    },
    (edit verdict, take outcome) => match take outcome {
      :timed(report) => verdict.timing = report
      :counted(number, stretch) => verdict.tally.add(@renumbered, number, stretch) catch mistake {
        fail Invalid { source: @dance_name, message: mistake.message() }
      }
    },
  )

  verdict
}

fn Jobs.next<Unread, Part, E>(
  edit self,
  next_part: fn(edit Unread) -> Part? fails E,
) -> Job<Part>? {
  (job, upcoming): (Job<Part>, Upcoming) = match @upcoming {
    :timing => (:time_tables, :opening)
    :opening => (:count_opening, :part(1))
    :part(number) => (:count_part(number, try next_part(edit @unread)), :part(number + 1))
  }

  @upcoming = upcoming
  job
}

// Each stretch has a count for each landing row, so it has to be long enough to repay those.
fn Work.shortest(self) -> Size { max(shortest_stretch, 4 * @renumbered.landing_rows()) }

fn Work.next_steps(self, edit dance: Dance) -> List<Pad>? {
  steps = dance.read_ahead(min(2 * @shortest(), @longest))
  if steps.is_empty() { none } else { steps }
}

fn Work.next_span(self, edit unread: Span) -> Span? {
  Span { at, size: left } = unread
  if left == 0 { return none }

  share = left / (cores.count() * stretches_per_core)
  size = min(max(share, @shortest()), min(left, @longest))
  unread = Span { at: at + size, size: left - size }
  Span { at, size }
}

fn count_clip(table: Table, clip: Clip) -> Stretch {
  claim result.is_exact(table)

  var stretch = Stretch.new(table)
  clip.replay(piece => stretch.feed(table, piece))
  stretch
}

fn count_steps(table: Table, steps: [Pad]) -> Stretch {
  claim result.is_exact(table)

  var stretch = Stretch.new(table)
  for piece in steps.chunks(piece_size) { stretch.feed(table, piece) }
  stretch
}

fn count_span(table: Table, file: io.File, span: Span) -> Stretch {
  claim if succeeds { result.is_exact(table) }

  var stretch = Stretch.new(table)
  each_piece(file, span, piece => stretch.feed(table, piece)) catch NotAPad(mistake) {
    stretch.stumble(mistake.byte)
  }

  stretch
}

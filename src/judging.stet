// Shares the work of `judge` among the cores. One times the table, while the others walk the dance.
import cores
import io
import ./dance { Dance, each_piece, piece_size }
import ./input { Invalid }
import ./layout { Table }
import ./mat { NotAPad, Pad }
import ./race
import ./recording { Clip }
import ./source { Changed }
import ./tally { Stretch, Tally }

// A file's stretches get shorter toward its end, so that the cores finish together.
const longest_stretch = 1 << 24
const shortest_stretch = 1 << 18
const stretches_per_core = 4

pub data Verdict { tally: Tally, timing: Text = "" }

type Job = time_tables | count(number: Size, Source)
type Source = opening | bytes(at: Size, size: Size) | steps(List<Pad>)
type Outcome = timed(Text) | counted(number: Size, Stretch)

type Unread = stream(Dance) | bytes(at: Size, end: Size)
type Jobs { unread: Unread, shortest: Size, longest: Size, given: Size = 0 }

// Counts the opening, which has been read from the dance, and then the rest of it. Only tests pass
// `longest`, to cut a short dance into many stretches.
pub fn judge(
  built: Table,
  table: Table,
  opening: Clip,
  timed: Clip,
  take dance: Dance,
  longest: Size = longest_stretch,
) -> Verdict {
  name = copy dance.name()
  (at, end) = dance.unread_bytes()
    else return share_out(built, table, opening, timed, name, :stream(dance), none, longest)

  // The cores read the rest of a regular file for themselves. It's checked once they've all
  // stopped, so that a change outranks a mistake that any of them found.
  from = dance.into_source()
  from.checked(
    () => share_out(built, table, opening, timed, name, :bytes(at, end), from.file, longest)
  )
}

fn share_out(
  built: Table,
  table: Table,
  opening: Clip,
  timed: Clip,
  name: Str,
  take unread: Unread,
  file: io.File?,
  longest: Size,
) -> Verdict {
  // Each stretch has a count for each landing row, so it has to be long enough to repay those.
  shortest = max(shortest_stretch, 4 * table.landing_rows())
  (verdict, _) = cores.fold_stream(
    Jobs { unread, shortest, longest },
    Jobs.next,
    :any_order,
    Verdict { tally: Tally.new(table) },
    job => match job {
      :time_tables => Outcome.timed(race.report(built, table, timed))
      :count(number, source) => Outcome.counted(number, count(table, source, opening, file))
    },
    (edit verdict, take outcome) => match take outcome {
      :timed(report) => verdict.timing = report
      :counted(number, stretch) => verdict.tally.add(table, number, stretch) catch mistake {
        fail Invalid { source: name, message: mistake.message() }
      }
    },
  )

  verdict
}

fn Jobs.next(edit self) -> Job? fails io.Error | Changed | Invalid {
  @given += 1
  if @given == 1 { return :time_tables }
  :count(@given - 2, if @given == 2 { :opening } else { try @next_source() })
}

fn Jobs.next_source(edit self) -> Source? {
  match edit @unread {
    // A stream has to be read in order, so its stretches are handed over in memory.
    :stream(dance) => {
      steps = dance.read_ahead(min(2 * @shortest, @longest))
      if steps.is_empty() { none } else { :steps(steps) }
    }
    :bytes(at, end) => {
      left = end - at
      if left == 0 { return none }

      share = left / (cores.count() * stretches_per_core)
      size = min(max(share, @shortest), min(left, @longest))
      at += size
      :bytes(at - size, size)
    }
  }
}

fn count(table: Table, source: Source, opening: Clip, file: io.File?) -> Stretch {
  claim if succeeds { result.is_exact(table) }

  var stretch = Stretch.new(table)
  match source {
    :opening => opening.replay(piece => stretch.feed(table, piece))
    :steps(steps) => for piece in steps.chunks(piece_size) { stretch.feed(table, piece) }
    :bytes(at, size) => {
      opened = file else panic("only a file's stretches are given as bytes")
      each_piece(opened, at, size, piece => stretch.feed(table, piece)) catch NotAPad(mistake) {
        stretch.stumble(mistake.byte)
      }
    }
  }

  stretch
}

// The command line of dancemat. It exits with 1 for a mistake in a book, a dance or a log, and with
// 2 for a wrong option, a file or stream that fails, or a file that changes while it's read.
import cli
import io
import system
import ./automaton { Chains }
import ./choreographer
import ./dance { Dance }
import ./dancer { Dancer }
import ./input
import ./judging { Verdict }
import ./layout { Table }
import ./listing { Lister }
import ./mat
import ./pipes
import ./ranking
import ./recording { Clip, Recording }
import ./referee { Referee }
import ./rehearsal { Rehearsal }
import ./scoring { Limit, Scorecard }
import ./setup { Setup }
import ./source
import ./spotting

const steps_per_line = 80

// This much of a dance is held in memory, so that it can be walked more than once.
const opening_size = 5_000_000

// Spots and scores named moves in the steps from a dance mat.
type Command =
  | judge(Judge)      // print a dance's scorecard, and time the table
  | spot(Spot)        // list each move that's landed, with its first and last step
  | contest(Contest)  // rank the dancers in a log of turns
  | book(Invent)      // make up a book of moves
  | dance(Perform)    // print the steps of a simulated dancer

data Judge {
  book: cli.File,        // the moves, one on each line, as in "Box Step: qeda"
  dance: cli.File?,      // the steps, which otherwise come from standard input
  rehearsal: cli.File?,  // the steps to lay the table out for, instead of the dance's opening
  top: Size = 10,        // how many of the best moves to list
  repeats: Limit?,       // how many of each move's landings earn points, instead of all
}

data Spot {
  book: cli.File,        // the moves, one on each line, as in "Box Step: qeda"
  dance: cli.File?,      // the steps, which otherwise come from standard input
  rehearsal: cli.File?,  // the steps to lay the table out for
}

data Contest {
  book: cli.File,  // the moves, one on each line, as in "Box Step: qeda"
  // the turns, each a line such as "@Ann" and then its steps, which otherwise come from standard
  // input
  log: cli.File?,
  rehearsal: cli.File?,  // the steps to lay the table out for
  repeats: Limit?,       // how many of each move's landings earn points in a turn, instead of all
  best: Limit?,          // how many of each dancer's highest turns count, instead of all
}

data Invent {
  moves: Size = 20_000,  // how many moves to make up
  seed: Int = 1,         // the same seed gives the same book
}

data Perform {
  book: cli.File,                    // the moves that the dancer knows
  steps: Size = 1_000_000,           // how many steps to dance
  style: dancer.Style = :freestyle,  // favorite moves, all the moves, or none
  dancer: Int = 1,                   // each dancer has different favorites
  seed: Int = 1,                     // the same seed gives the same performance
}

Command is cli.Cli
Judge is cli.Cli { book as "BOOK", dance as "DANCE" }
Spot is cli.Cli { book as "BOOK", dance as "DANCE" }
Contest is cli.Cli { book as "BOOK", log as "LOG", best as "--best K" }
Perform is cli.Cli { book as "BOOK", style as "--style" }

fn rehearse_on(built: Table, steps: Clip) -> Table {
  claim result.machine == built.machine

  var rehearsal = Rehearsal.new(built)
  steps.replay(piece => rehearsal.feed(piece))
  rehearsal.renumbered()
}

fn judge(options: Judge) {
  // The visits are read with the chains of the table that was walked, and not of its rival.
  claim before Chains.count_landings(counted, visits) {
    any judging.judge(renumbered: walked) returned verdict {
      walked.has_chains(counted) and visits == verdict.tally.visits
    }
  }

  Setup { moves, built, renumbered: from_file, chains, steps } =
    Setup.new(options.book.path(), options.rehearsal?.path(), options.dance?.path(), :dance)
  var dance = Dance.new(steps)

  // With no rehearsal, the first fifth of the opening serves as one. Those steps aren't timed,
  // since they would flatter the renumbered table.
  opening = Recording.read(edit dance, opening_size)
  sample_size = min(opening.size(), opening_size)
  rehearsed = if from_file is none { sample_size / 5 } else { 0 }
  renumbered = take from_file else rehearse_on(built, opening.clip(0, rehearsed))

  by_row = renumbered.chains(chains)
  (whole, timed) = (opening.clip(0, opening.size()), opening.clip(rehearsed, sample_size))
  Verdict { tally, timing } =
    judging.judge(built.without_states(), renumbered.without_states(), whole, timed, dance)
  landings = by_row.count_landings(tally.visits)
  card = Scorecard.new(moves, landings, tally.steps, options.repeats)
  io.with_stdout(add => add(card.text(options.top)))
  io.print_error("\n" + timing)
}

fn spot(options: Spot) {
  Setup { moves, built, renumbered, chains, steps } =
    Setup.new(options.book.path(), options.rehearsal?.path(), options.dance?.path(), :dance)
  table = take renumbered else built
  spotting.spot(table, Lister.new(moves, table.chains(chains)), Dance.new(steps))
}

fn contest(options: Contest) {
  Setup { moves, built, renumbered, chains, steps } =
    Setup.new(options.book.path(), options.rehearsal?.path(), options.log?.path(), :log)
  table = take renumbered else built
  by_row = table.chains(chains)
  turns = input.read_log(steps, Referee.new(moves, table, by_row, options.repeats))
  io.with_stdout(add => add(ranking.text(ranking.rank(turns, options.best))))
}

fn invent(options: Invent) {
  io.with_stdout(add => {
    for move in choreographer.invent_book(options.moves, options.seed) { add(move.line()) }
  })
}

fn perform(options: Perform) {
  moves = input.read_book(options.book.path())
  var performer = Dancer.new(moves, options.style, options.dancer, options.seed), line = List<u8>()
  io.with_stdout(add => {
    for danced in 0..options.steps by steps_per_line {
      line.clear()
      for _ in 0..min(steps_per_line, options.steps - danced) {
        line.push(mat.letter(performer.next_step()))
      }

      line.push('\n')
      add(line)
    }
  })
}

fn run(command: Command) {
  match command {
    :judge(options) => judge(options)
    :spot(options) => spot(options)
    :contest(options) => contest(options)
    :book(options) => invent(options)
    :dance(options) => perform(options)
  }
}

fn report(exit_code: u8, message: Str) -> u8 {
  io.report(exit_code, "dancemat: {system.unquoted_line(message)}")
}

fn main() -> u8 {
  command = cli.read<Command>("dancemat") catch e { return cli.report(e) }
  run(command) catch e {
    return match e {
      input.Invalid(invalid) => report(1, "{invalid.source}: {invalid.message}")
      automaton.TooManyStates(_) => report(1, "the book needs more than 2^32 states")
      pipes.SharedPipe(pipe) => report(2, pipe.message())
      source.Changed(file) => report(2, file.message())
      io.Error(failure) => report(2, failure.unquoted())
    }
  }

  0
}

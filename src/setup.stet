// What `judge`, `spot` and `contest` all do before they read their first step.
import ./automaton { Automaton, Chains }
import ./book { Move }
import ./dance { Dance }
import ./input
import ./layout { Table }
import ./pipes { Role }
import ./referee
import ./rehearsal { Rehearsal }
import ./source { Source, Waiting }

pub data Setup {
  moves: List<Move>,
  built: Table,
  renumbered: Table?,  // This is none if there's no rehearsal.
  chains: Chains,      // These are by state, since each table has its own row numbers.
  steps: Source,       // The dance or the log, which is open but unread.
}

// With no path, the steps come from standard input. For a log, the moves are in the order that a
// Referee needs.
//
// The first failure here is the one that a user sees, so this order is part of the program's rules.
pub fn Setup.new(book_path: Path, rehearsal_path: Path?, steps_path: Path?, role: Role) -> Setup {
  claim if succeeds {
    result.built.machine.moves == result.moves
      and result.chains == result.built.machine.chains
      and (if result.renumbered is some(table) { table.machine == result.built.machine })
      and (if role is :log { referee.is_in_chain_order(result.moves) })
      and result.steps.is_unread()
  }

  // These two come before anything is read, which could use up a pipe or wait for a long time.
  pipes.refuse_shared_pipe(book_path, rehearsal_path, steps_path, role)
  waiting = Waiting.new(steps_path)

  written = input.read_book(book_path)
  moves = if role is :log { referee.in_chain_order(written) } else { written }
  (built, chains) = build(moves)

  // A missing dance or log outranks a bad rehearsal, but a mistake in one doesn't.
  steps = waiting.open()
  renumbered = rehearsal_path.map(path => rehearse(built, path))
  Setup { moves, built, renumbered, chains, steps }
}

// Once there's a table, the automaton's own transitions aren't needed.
fn build(moves: [Move]) -> (Table, Chains) {
  claim if succeeds {
    result.0.machine.moves == moves and result.1 == result.0.machine.chains
  }

  machine = Automaton.new(moves)
  table = Table.new(machine)
  (table, machine.into_chains())
}

// Returns the table renumbered for the steps in a file.
fn rehearse(built: Table, path: Path) -> Table {
  claim if succeeds { result.machine == built.machine }

  var dance = Dance.new(Source.open(path)), rehearsal = Rehearsal.new(built)
  while dance.next_piece() is some(piece) { rehearsal.feed(piece) }
  rehearsal.renumbered()
}

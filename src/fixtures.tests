// What the tests of several modules share. The plain versions that they compare with are in
// plain.tests.
import ./automaton { Automaton, Chains }
import ./book { Move }
import ./layout { Table }
import ./listing { Lister }
import ./referee { Referee }
import ./scoring { Limit }

// Returns the table as it's built, and the chains of its rows.
pub fn table_and_chains(moves: [Move]) -> (Table, Chains) {
  machine = Automaton.new(moves)
  table = Table.new(machine)
  chains = table.chains(machine.chains)
  (table, chains)
}

pub fn table_for(moves: [Move]) -> Table { table_and_chains(moves).0 }

pub fn table_and_lister(moves: [Move]) -> (Table, Lister) {
  (table, chains) = table_and_chains(moves)
  (table, Lister.new(moves, chains))
}

pub fn referee_for(unsorted: [Move], repeats: Limit?) -> Referee {
  moves = referee.in_chain_order(unsorted)
  (table, chains) = table_and_chains(moves)
  Referee.new(moves, table, chains, repeats)
}

// The message for a character that isn't a pad, which is shown as 'x' or as byte 0xef.
pub fn not_a_pad(step: Int, shown: Str) -> Text {
  "step {step} is {shown}, but the pads are q, w, e, a, s and d"
}

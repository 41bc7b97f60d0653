// What it means to land a move, in the terms that the other modules' claims use. Nothing here runs,
// and nothing here knows of states, rows or lanes.
import ./book { Move }
import ./mat { Pad }

// Whether the last of these steps lands the move.
pub spec fn lands(steps: [Pad], move: Move) -> Bool {
  opaque

  move.steps.size <= steps.size and steps[steps.size - move.steps.size..] == move.steps
}

pub spec fn lands_any(moves: [Move], steps: [Pad]) -> Bool {
  any id in 0..moves.size { lands(steps, moves[id]) }
}

// Tries the move at every position.
pub spec fn times_landed(dance: [Pad], move: Move) -> Int {
  range_list(0, dance.size).count(at => lands(dance[..at + 1], move))
}

pub spec fn begins_move(moves: [Move], run: [Pad]) -> Bool {
  opaque

  run.size == 0 or any id in 0..moves.size { run.is_prefix_of(moves[id].steps) }
}

// The longest run of the latest steps that begins some move.
pub spec fn recent(moves: [Move], steps: [Pad]) -> [Pad] {
  decreases steps.size
  claim result.size <= steps.size

  if steps.size == 0 or begins_move(moves, steps) { steps } else { recent(moves, steps[1..]) }
}

pub spec fn none_longer(moves: [Move], limit: Int) -> Bool {
  every id in 0..moves.size { moves[id].steps.size <= limit }
}

// The recent steps land just the moves that the whole dance does.
pub proof fn recent_lands_the_same(moves: [Move], steps: [Pad], id: Int) {
  require 0 <= id < moves.size
  decreases steps.size
  claim lands(recent(moves, steps), moves[id]) == lands(steps, moves[id])

  if steps.size > 0 and not begins_move(moves, steps) {
    recent_lands_the_same(moves, steps[1..], id)
    prove not steps.is_prefix_of(moves[id].steps)
    prove lands(steps[1..], moves[id]) == lands(steps, moves[id])
  }
}

// They're also enough to tell which steps are recent after one more.
pub proof fn recent_is_enough(moves: [Move], steps: [Pad], pad: Pad) {
  decreases steps.size
  claim recent(moves, recent(moves, steps) + [pad]) == recent(moves, steps + [pad])

  if steps.size > 0 and not begins_move(moves, steps) {
    recent_is_enough(moves, steps[1..], pad)
    prove not begins_move(moves, steps + [pad])
    prove (steps + [pad])[1..] == steps[1..] + [pad]
  }
}

// They depend on no more steps than the longest move has.
pub proof fn recent_forgets(moves: [Move], earlier: [Pad], steps: [Pad]) {
  require none_longer(moves, steps.size)
  decreases earlier.size
  claim recent(moves, earlier + steps) == recent(moves, steps)

  if earlier.size > 0 {
    recent_forgets(moves, earlier[1..], steps)
    prove not begins_move(moves, earlier + steps)
    prove (earlier + steps)[1..] == earlier[1..] + steps
  }
}

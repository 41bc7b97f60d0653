// What it means to land a move, in the terms that the other modules' claims use. Nothing here runs,
// and nothing here knows of states, rows or lanes.
import ./book { Move }
import ./mat { Pad }

// Whether the last of these steps lands the move.
pub spec fn lands(steps: [Pad], move: Move) -> Bool {
  opaque

  move.steps.size <= steps.size and steps[steps.size - move.steps.size..] == move.steps
}

pub spec fn lands_any(moves: [Move], steps: [Pad]) -> Bool {
  any id in 0..moves.size { lands(steps, moves[id]) }
}

// Tries the move at every position.
pub spec fn times_landed(dance: [Pad], move: Move) -> Int {
  range_list(0, dance.size).count(at => lands(dance[..at + 1], move))
}

pub spec fn all_at_once(pieces: [List<Pad>]) -> [Pad] {
  if pieces.size == 0 {
    []
  } else {
    all_at_once(pieces[..pieces.size - 1]) + pieces[pieces.size - 1]
  }
}

// How many of the visits were to runs that land the move.
pub spec fn visits_that_land(runs: [List<Pad>], visits: [Int], move: Move) -> Int {
  range_list(0, min(runs.size, visits.size))
    .sum(at => if lands(runs[at], move) { visits[at] } else { 0 })
}

// Moves that end together are listed longest first, and then in the book's order.
pub spec fn precedes(moves: [Move], a: Int, b: Int) -> Bool {
  0 <= a < moves.size
    and 0 <= b < moves.size
    and (moves[a].steps.size > moves[b].steps.size
      or (moves[a].steps.size == moves[b].steps.size and a < b))
}

// Whether `link` is the first move that the last of these steps lands, or none if it lands none.
pub spec fn is_first_landed(moves: [Move], steps: [Pad], link: Size?) -> Bool {
  opaque

  (if link is some(first) { first < moves.size and lands(steps, moves[first]) })
    and every id in 0..moves.size {
      if lands(steps, moves[id]) { link is some(first) and not precedes(moves, id, first) }
    }
}

// Whether `link` is the next move that's landed along with this one, or none if it's the last.
pub spec fn is_next_landed(moves: [Move], move: Int, link: Size?) -> Bool {
  opaque

  0 <= move < moves.size
    and (if link is some(next) {
      precedes(moves, move, next) and lands(moves[move].steps, moves[next])
    })
    and every id in 0..moves.size {
      if precedes(moves, move, id) and lands(moves[move].steps, moves[id]) {
        link is some(next) and not precedes(moves, id, next)
      }
    }
}

pub spec fn begins_move(moves: [Move], run: [Pad]) -> Bool {
  opaque

  run.size == 0 or any id in 0..moves.size { run.is_prefix_of(moves[id].steps) }
}

// The longest run of the latest steps that begins some move.
pub spec fn recent(moves: [Move], steps: [Pad]) -> [Pad] {
  decreases steps.size
  claim result.size <= steps.size

  if steps.size == 0 or begins_move(moves, steps) { steps } else { recent(moves, steps[1..]) }
}

pub spec fn none_longer(moves: [Move], limit: Int) -> Bool {
  every id in 0..moves.size { moves[id].steps.size <= limit }
}

// The recent steps land just the moves that the whole dance does.
pub proof fn recent_lands_the_same(moves: [Move], steps: [Pad], id: Int) {
  require 0 <= id < moves.size
  decreases steps.size
  claim lands(recent(moves, steps), moves[id]) == lands(steps, moves[id])

  if steps.size > 0 and not begins_move(moves, steps) {
    recent_lands_the_same(moves, steps[1..], id)
  }
}

// They're also enough to tell which steps are recent after one more.
pub proof fn recent_is_enough(moves: [Move], steps: [Pad], pad: Pad) {
  decreases steps.size
  claim recent(moves, recent(moves, steps) + [pad]) == recent(moves, steps + [pad])

  if steps.size > 0 and not begins_move(moves, steps) { recent_is_enough(moves, steps[1..], pad) }
}

// They depend on no more steps than the longest move has.
pub proof fn recent_forgets(moves: [Move], earlier: [Pad], steps: [Pad]) {
  require none_longer(moves, steps.size)
  decreases earlier.size
  claim recent(moves, earlier + steps) == recent(moves, steps)

  if earlier.size > 0 { recent_forgets(moves, earlier[1..], steps) }
}

pub proof fn one_more_step(dance: [Pad], move: Move) {
  require dance.size > 0
  claim times_landed(dance, move)
    == times_landed(dance[..dance.size - 1], move) + Int(lands(dance, move))
}

pub proof fn one_more_visit(runs: [List<Pad>], visits: [Int], at: Int, move: Move) {
  require 0 <= at < runs.size, visits.size == runs.size
  claim visits_that_land(runs, visits, move)
    == visits_that_land(runs, visits.with_item_at(at, visits[at] - 1), move)
      + Int(lands(runs[at], move))
}

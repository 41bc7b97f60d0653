// Shares the work of `spot` among the cores, which list the pieces of a dance and print them in
// order.
import cores
import io
import ./dance { Dance }
import ./layout { RowNumber, Table }
import ./listing { Landings, Lister }
import ./mat { Pad }

// A piece's lines are made this many bytes at a time.
const batch_bytes = 1 << 20

data Piece { steps: List<Pad>, from: RowNumber, steps_before: Int }
data Pieces { dance: Dance, row: RowNumber, danced: ProofOnly<List<Pad>> = proof_only([]) }

// A piece's first lines, and its landings if they take more.
data Listing { text: List<u8>, rest: Landings? }

// Only tests pass `batch`, to have a short dance take several.
pub fn spot(table: Table, lister: Lister, take dance: Dance, batch: Size = batch_bytes) {
  proved require lister.suits(table)

  _ = cores.fold_stream(
    Pieces { dance, row: table.start },
    (edit pieces) => pieces.next(table),
    :in_order,
    (),
    piece => {
      var landings = lister.find(table, piece.from, piece.steps, piece.steps_before)
      text = lister.list(edit landings, batch)
      Listing { text, rest: if landings.are_listed() { none } else { landings } }
    },
    // The output is flushed after each piece, so a live dancer sees a move as it's landed.
    (edit _, take listing) => io.with_stdout(add => {
      add(listing.text)
      var landings = listing.rest.take() else return
      while not landings.are_listed() { add(lister.list(edit landings, batch)) }
    }),
  )
}

fn Pieces.next(edit self, table: Table) -> Piece? {
  // Each piece starts as if all the earlier ones had been walked.
  claim if succeeds and table.is_after(old @row, old @danced) and result is some(piece) {
    table.is_after(piece.from, old @danced)
      and @danced == old @danced + piece.steps
      and table.is_after(@row, @danced)
  }

  steps_before = @dance.steps_read
  piece = Piece { steps: try @dance.next_piece(), from: @row, steps_before }

  // No steps but these can affect the state.
  @row = table.after(@row, piece.steps.last_items(table.longest_move))
  proof if table.is_after(piece.from, @danced) {
    last_steps_are_enough(table, @danced, piece.from, piece.steps)
  }

  @danced = proof_only(@danced + piece.steps)
  piece
}

proof fn last_steps_are_enough(table: Table, dance: [Pad], from: Int, steps: [Pad]) {
  require table.is_after(from, dance)

  spec skipped = max(steps.size - table.longest_move, 0)
  claim table.is_after(table.walked(from, steps[skipped..]), dance + steps)

  layout.walk_resumes(table, dance, from, steps)
  layout.pieces_join(table, from, steps[..skipped], steps[skipped..])
  if skipped > 0 {
    layout.walk_forgets(table, from, table.walked(from, steps[..skipped]), steps[skipped..])
  }
}

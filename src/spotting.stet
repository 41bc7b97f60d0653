// Shares the work of `spot` among the cores, which list the pieces of a dance and print them in
// order.
import cores
import io
import ./input { Dance }
import ./layout { RowNumber, Table }
import ./listing { Landings, Lister }
import ./mat { Pad }

// A piece's lines are made this many bytes at a time.
const batch_bytes = 1 << 20

data Piece { steps: List<Pad>, from: RowNumber, steps_before: Int }
data Pieces { dance: Dance, row: RowNumber }

// A piece's first lines, and its landings if they take more.
data Listing { text: List<u8>, rest: Landings? }

// Only tests pass `batch`, to have a short dance take several.
pub fn spot(table: Table, lister: Lister, take dance: Dance, batch: Size = batch_bytes) {
  _ = cores.fold_stream(
    Pieces { dance, row: table.start },
    (edit pieces) => pieces.next(table),
    :in_order,
    (),
    piece => {
      var landings = lister.find(table, piece.from, piece.steps, piece.steps_before)
      text = lister.list(edit landings, batch)
      Listing { text, rest: if landings.are_listed() { none } else { landings } }
    },
    // The output is flushed after each piece, so a live dancer sees a move as it's landed.
    (edit _, take listing) => io.with_stdout(add => {
      add(listing.text)
      var landings = listing.rest.take() else return
      while not landings.are_listed() { add(lister.list(edit landings, batch)) }
    }),
  )
}

fn Pieces.next(edit self, table: Table) -> Piece? {
  steps_before = @dance.steps_read
  piece = Piece { steps: try @dance.next_piece(), from: @row, steps_before }

  // No steps but these can affect the state.
  for pad in piece.steps.last_items(table.longest_move) { @row = table.next(@row, pad) }
  piece
}

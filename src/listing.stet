// Lists landings as `spot` prints them: the first step, a dash, the last step and the move's name.
import ./automaton { Chains }
import ./book { Move }
import ./layout { RowNumber, Table }
import ./mat { Pad }
import ./walk

// This much of a line's ending is kept in its label, and copied whole however little is used.
const head_size = 32

// A label is fetched this many landings before it's needed.
const fetch_ahead = 16

// Two Ints and a dash fit in this many bytes.
const most_number_bytes = 40
const growth_bytes = 8192

// Steps that are close together share all but their last four digits. Those come from a table.
const low_size = 4
const low_limit = 10_000

const low_digits: List<u32> =
  List.filled_by(low_limit, low => low.zero_pad(low_size).bytes.load_le32(0))

// All that it takes to list a move, in one cache line. Its lines end with `size` bytes, from the
// space on, and any that don't fit in `head` are in `Lister.tails`.
data Label { head: [u8; head_size], size: Size, tail_at: Size, steps: Size, next_in_chain: Size? }

pub type Lister { chains: Chains, labels: List<Label>, tails: List<u8> }

// The chains are those of a table's rows.
pub fn Lister.new(moves: [Move], take chains: Chains) -> Lister {
  var tails = List<u8>(), ending = ""
  labels = List.filled_by(moves.size, move => {
    ending.clear()
    ending.add(" {moves[move].name}\n")
    (kept, tail_at) = (ending.bytes.first_items(head_size), tails.size)
    var head = [u8(0); head_size]
    head[..kept.size].copy_from(kept)
    tails.extend(ending.bytes[kept.size..])
    Label {
      head,
      size: ending.size,
      tail_at,
      steps: moves[move].steps.size,
      next_in_chain: chains.next[move],
    }
  })

  Lister { chains, labels, tails }
}

// A step of a piece, and the longest move that it lands.
data Landing { at: Size, move: Size }

// The steps that land a move in a piece of a dance, in order.
pub type Landings { steps_before: Int, all: List<Landing>, listed: Size = 0 }

pub fn Landings.are_listed(self) -> Bool { @listed == @all.size }

pub simd fn Lister.find(
  self,
  table: Table,
  from: RowNumber,
  steps: [Pad],
  steps_before: Int,
) -> Landings {
  // The walk finds them out of order. With a bit for each, counting the earlier bits sorts them.
  found = walk.find_landings(table, from, steps)
  var marks = List.filled(steps.size.ceil_div(64), u64(0)), count = 0
  for (at, _) in found { marks[at / 64] |= u64(1) << (at % 64) }
  earlier = marks.map(word => replace(edit count, count + word.count_ones()))

  var all = List.filled(found.size, Landing { at: 0, move: 0 })
  for (at, row) in found {
    place = earlier[at / 64] + (marks[at / 64] & ((u64(1) << (at % 64)) - 1)).count_ones()
    all[place] = Landing { at, move: @chains.first[row] else panic("a landing row has no move") }
  }

  Landings { steps_before, all }
}

// Returns the next lines. It stops after the step that takes them to `enough` bytes, since a piece
// may land any number of moves.
pub simd fn Lister.list(self, edit landings: Landings, enough: Size) -> List<u8> {
  (all, labels) = (landings.all[..], @labels[..])
  var text = List<u8>(), size: Size = 0, high = High.of(0), listed = landings.listed
  text.reserve(enough + growth_bytes)
  while listed < all.size and size < enough {
    if listed + fetch_ahead < all.size {
      labels.prefetch(all[listed + fetch_ahead].move)
      labels.prefetch(labels[all[listed + fetch_ahead / 2].move].next_in_chain else 0)
    }

    last = landings.steps_before + all[listed].at + 1
    if last - high.value >= low_limit { high = High.of(last) }
    var move = all[listed].move
    loop {
      label = labels[move]
      room = most_number_bytes + head_size + label.size
      if size + room > text.size { text.grow_by(room + growth_bytes, 0) }
      size += high.write_span(
        last - label.steps + 1,
        last,
        edit text[size..size + most_number_bytes],
      )
      text[size..size + head_size].copy_from(label.head)
      if label.size > head_size {
        text[size + head_size..size + label.size].copy_from(
          @tails[label.tail_at..].first_items(label.size - head_size)
        )
      }

      size += label.size
      move = label.next_in_chain else break
    }

    listed += 1
  }

  landings.listed = listed
  text.truncate(size)
  text
}

// A step's number without its last four digits. `size` is 0 unless it has from one to eight others.
data High { value: Int, digits: u64, size: Size where it <= 8 }

fn High.of(step: Int) -> High {
  (value, text) = (step - step % low_limit, "{step / low_limit}")
  if value == 0 or text.size > 8 { return High { value, digits: 0, size: 0 } }
  High { value, digits: text.bytes.load_le64_padded(), size: text.size }
}

// Writes two steps' numbers with a dash between them, and returns how many bytes those take.
inline fn High.write_span(self, first: Int, last: Int, edit out: [u8]) -> Size {
  require out.size == most_number_bytes

  if @size == 0 or first < @value { return write_any_span(first, last, edit out) }
  width = @size + low_size
  out.store_le64(0, @digits)
  out.store_le32(@size, low_digits[first - @value])
  out[width] = '-'
  out.store_le64(width + 1, @digits)
  out.store_le32(width + 1 + @size, low_digits[last - @value])
  2 * width + 1
}

fn write_any_span(first: Int, last: Int, edit out: [u8]) -> Size {
  text = "{first}-{last}"
  out[..text.size].copy_from(text)
  text.size
}

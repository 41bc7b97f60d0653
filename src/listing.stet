// Lists landings as `spot` prints them: the first step, a dash, the last step and the move's name.
part proofs/listing

import ./automaton { Chains }
import ./book { Move }
import ./layout { RowNumber, Table }
import ./mat { Pad }
import ./matching { is_first_landed, is_next_landed, lands_any }
import ./walk { Visit }

// This much of a line's ending is kept in its label, and copied whole however little is used.
const head_size = 32

// A label is fetched this many landings before it's needed.
const fetch_ahead = 16

// Two Ints and a dash fit in this many bytes.
const most_number_bytes = 40
const growth_bytes = 8192

// Steps that are close together share all but their last four digits. Those come from a table.
const low_size = 4
const low_limit = 10_000

const low_digits: List<u32> =
  List.filled_by(low_limit, low => low.zero_pad(low_size).bytes.load_le32(0))

// All that it takes to list a move, in one cache line. Its lines end with `size` bytes, from the
// space on, and any that don't fit in `head` are in `Lister.tails`.
data Label { head: [u8; head_size], size: Size, tail_at: Size, steps: Size, next_in_chain: Size? }

pub type Lister { chains: Chains, labels: List<Label>, tails: List<u8> }

// Whether it has the chain of each of the table's landing rows, and its labels follow those chains.
pub spec fn Lister.suits(self, table: Table) -> Bool {
  moves = table.machine.moves
  table.has_chains(@chains) and @labels.size == moves.size and every move in 0..moves.size {
    @labels[move].steps == moves[move].steps.size
      and is_next_landed(moves, move, @labels[move].next_in_chain)
  }
}

// The chains are those of a table's rows.
pub fn Lister.new(moves: [Move], take chains: Chains) -> Lister {
  claim every table: Table {
    if table.has_chains(old chains) and table.machine.moves == moves { result.suits(table) }
  }

  var tails = List<u8>(), ending = ""
  labels = List.filled_by(moves.size, move => {
    ending.clear()
    ending.add(" {moves[move].name}\n")
    (kept, tail_at) = (ending.bytes.first_items(head_size), tails.size)
    var head = [u8(0); head_size]
    head[..kept.size].copy_from(kept)
    tails.extend(ending.bytes[kept.size..])
    Label {
      head,
      size: ending.size,
      tail_at,
      steps: moves[move].steps.size,
      next_in_chain: chains.next[move],
    }
  })

  Lister { chains, labels, tails }
}

// A step of a piece, and the longest move that it lands.
data Landing { at: Size, move: Size }

// The steps that land a move in a piece of a dance, in order.
pub type Landings { steps_before: Int, all: List<Landing>, listed: Size = 0 }

pub fn Landings.are_listed(self) -> Bool { @listed == @all.size }

// Whether these are just the steps that land a move, when a piece follows this much of a dance.
pub spec fn Landings.are_exact(self, moves: [Move], dance: [Pad], steps: [Pad]) -> Bool {
  (every landing in @all {
    landing.at < steps.size
      and is_first_landed(moves, dance + steps[..landing.at + 1], landing.move)
  })
    and (every place in 1..@all.size { @all[place - 1].at < @all[place].at })
    and every at in 0..steps.size {
      if lands_any(moves, dance + steps[..at + 1]) {
        any landing in @all { landing.at == at }
      }
    }
}

pub simd fn Lister.find(
  self,
  table: Table,
  from: RowNumber,
  steps: [Pad],
  steps_before: Int,
) -> Landings {
  claim result.steps_before == steps_before and result.listed == 0
  claim every dance: List<Pad> {
    if @suits(table) and table.is_after(from, dance) {
      result.are_exact(table.machine.moves, dance, steps)
    }
  }

  found = walk.find_landings(table, from, steps)
  landings = Landings { steps_before, all: in_order(found, steps.size, @chains.first) }
  prove every dance: List<Pad> {
    if @suits(table) and table.is_after(from, dance) {
      landings.are_exact(table.machine.moves, dance, steps)
    }
  } by {
    prove every landing in landings.all {
      landing.at < steps.size
        and is_first_landed(table.machine.moves, dance + steps[..landing.at + 1], landing.move)
    } by {
      landings_are_exact(self, table, dance, from, steps, landing.at)
    }

    prove every at in 0..steps.size {
      if lands_any(table.machine.moves, dance + steps[..at + 1]) {
        any landing in landings.all { landing.at == at }
      }
    } by {
      landings_are_exact(self, table, dance, from, steps, at)
    }
  }

  landings
}

// The walk finds landings out of order. With a bit for each, counting the earlier bits sorts them.
inline fn in_order(found: [Visit], size: Size, first_moves: [Size?]) -> List<Landing> {
  proved require are_different_steps(found, size)
  claim every landing in result {
    any visit in found {
      visit.0 == landing.at and visit.1 < first_moves.size and first_moves[visit.1] == landing.move
    }
  }

  claim every visit in found {
    any landing in result { landing.at == visit.0 }
  }

  claim every place in 1..result.size { result[place - 1].at < result[place].at }

  marks = marks_for(found, size)
  earlier = marks_before(marks)
  prove every index in 0..found.size {
    is_marked(marks, found[index].0) and rank(marks, found[index].0) < found.size
  } by {
    rank_grows(marks, found[index].0, size)
  }

  var all = List.filled(found.size, Landing { at: 0, move: 0 })
  for index, (at, row) in found {
    invariant every done in 0..index {
      landing = all[rank(marks, found[done].0)]
      landing.at == found[done].0
        and found[done].1 < first_moves.size
        and first_moves[found[done].1] == landing.move
    }

    place = earlier[at / 64] + (marks[at / 64] & ((u64(1) << (at % 64)) - 1)).count_ones()
    prove place == rank(marks, at) by {
      rank_in_word(marks, at / 64, at % 64)
      low_bits_count(marks[at / 64], at % 64, 64)
    }

    all[place] = Landing { at, move: first_moves[row] else panic("a landing row has no move") }
  }

  prove every place in 0..all.size {
    is_marked(marks, all[place].at) and rank(marks, all[place].at) == place and any visit in found {
      visit.0 == all[place].at
        and visit.1 < first_moves.size
        and first_moves[visit.1] == all[place].move
    }
  } by {
    prove is_found(found, found.size, mark_at(marks, place, size))
  }

  all
}

inline fn marks_for(found: [Visit], size: Size) -> List<u64> {
  proved require are_different_steps(found, size)
  claim every at in 0..size { is_marked(result, at) == is_found(found, found.size, at) }
  claim rank(result, size) == found.size

  var marks = List.filled(size.ceil_div(64), u64(0))
  for index, (at, _) in found {
    invariant every other in 0..size { is_marked(marks, other) == is_found(found, index, other) }

    // No two visits share a step, so each adds a mark.
    invariant rank(marks, size) == index

    spec before = marks
    marks[at / 64] |= u64(1) << (at % 64)

    proof one_more_mark(before, marks, at, size)
  }

  marks
}

// Returns how many marks come before each word.
inline fn marks_before(marks: [u64]) -> List<Int> {
  claim result.size == marks.size
    and every word in 0..marks.size { result[word] == rank(marks, 64 * word) }

  var earlier = List.filled(marks.size, 0), count = 0
  for word, bits in marks {
    invariant count == rank(marks, 64 * word)
      and every done in 0..word { earlier[done] == rank(marks, 64 * done) }

    proof rank_in_word(marks, word, 64)
    earlier[word] = count
    count += bits.count_ones()
  }

  earlier
}

// Returns the next lines. It stops after the step that takes them to `enough` bytes, since a piece
// may land any number of moves.
pub simd fn Lister.list(self, edit landings: Landings, enough: Size) -> List<u8> {
  (all, labels) = (landings.all[..], @labels[..])
  var text = List<u8>(), size: Size = 0, high = High.of(0), listed = landings.listed
  text.reserve(enough + growth_bytes)
  while listed < all.size and size < enough {
    if listed + fetch_ahead < all.size {
      labels.prefetch(all[listed + fetch_ahead].move)
      labels.prefetch(labels[all[listed + fetch_ahead / 2].move].next_in_chain else 0)
    }

    last = landings.steps_before + all[listed].at + 1
    if last - high.value >= low_limit { high = High.of(last) }
    var move = all[listed].move
    loop {
      label = labels[move]
      room = most_number_bytes + head_size + label.size
      if size + room > text.size { text.grow_by(room + growth_bytes, 0) }
      size += @write_line(label, last, high, edit text[size..size + room])
      move = label.next_in_chain else break
    }

    listed += 1
  }

  landings.listed = listed
  text.truncate(size)
  text
}

// Writes the line for a move that ends at step `last`, and returns how many bytes that takes.
inline fn Lister.write_line(self, label: Label, last: Int, high: High, edit out: [u8]) -> Size {
  require out.size == most_number_bytes + head_size + label.size
  claim never allocates

  at = high.write_span(last - label.steps + 1, last, edit out[..most_number_bytes])
  out[at..at + head_size].copy_from(label.head)
  if label.size > head_size {
    tail = @tails[label.tail_at..].first_items(label.size - head_size)
    out[at + head_size..at + label.size].copy_from(tail)
  }

  at + label.size
}

// A step's number without its last four digits. `size` is 0 unless it has from one to eight others.
data High { value: Int, digits: u64, size: Size where it <= 8 }

fn High.of(step: Int) -> High {
  (value, text) = (step - step % low_limit, "{step / low_limit}")
  if value == 0 or text.size > 8 { return High { value, digits: 0, size: 0 } }
  High { value, digits: text.bytes.load_le64_padded(), size: text.size }
}

// Writes two steps' numbers with a dash between them, and returns how many bytes those take.
inline fn High.write_span(self, first: Int, last: Int, edit out: [u8]) -> Size {
  require out.size == most_number_bytes

  if @size == 0 or first < @value { return write_any_span(first, last, edit out) }
  width = @size + low_size
  out.store_le64(0, @digits)
  out.store_le32(@size, low_digits[first - @value])
  out[width] = '-'
  out.store_le64(width + 1, @digits)
  out.store_le32(width + 1 + @size, low_digits[last - @value])
  2 * width + 1
}

fn write_any_span(first: Int, last: Int, edit out: [u8]) -> Size {
  dash = write_number(first, edit out)
  out[dash] = '-'
  dash + 1 + write_number(last, edit out[dash + 1..])
}

// Returns how many digits it wrote. With `Int.write_digits` here, `spot` measured 16% slower.
fn write_number(step: Int, edit out: [u8]) -> Size {
  require step > 0

  size = step.ilog10() + 1
  var left = step
  for at in reverse 0..size {
    out[at] = '0' + u8(left % 10)
    left /= 10
  }

  size
}

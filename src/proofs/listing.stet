// Why counting the earlier marks puts a piece's landings in order.
part of listing

spec fn is_marked(marks: [u64], at: Int) -> Bool {
  opaque

  0 <= at < 64 * marks.size and has_bit(marks[at / 64], at % 64)
}

// The number of marks before this position.
spec fn rank(marks: [u64], at: Int) -> Int {
  claim result >= 0

  if at <= 0 { 0 } else { rank(marks, at - 1) + Int(is_marked(marks, at - 1)) }
}

// The position, before `end`, of the mark with this rank.
spec fn mark_at(marks: [u64], place: Int, end: Int) -> Int {
  claim if 0 <= place < rank(marks, end) {
    0 <= result < end and is_marked(marks, result) and rank(marks, result) == place
  }

  if end <= 0 or rank(marks, end - 1) <= place { end - 1 } else { mark_at(marks, place, end - 1) }
}

spec fn is_found(found: [Visit], count: Int, at: Int) -> Bool {
  any index in 0..min(count, found.size) { found[index].0 == at }
}

spec fn are_different_steps(found: [Visit], size: Int) -> Bool {
  every index in 0..found.size {
    found[index].0 < size and every earlier in 0..index { found[earlier].0 != found[index].0 }
  }
}

proof fn rank_grows(marks: [u64], a: Int, b: Int) {
  decreases max(b, 0)
  claim if 0 <= a < b { rank(marks, a) + Int(is_marked(marks, a)) <= rank(marks, b) }

  if 0 <= a < b { rank_grows(marks, a, b - 1) }
}

proof fn one_more_mark(before: [u64], marks: [u64], added: Int, end: Int) {
  require added >= 0, end >= 0, not is_marked(before, added)
  require every at in 0..end {
    is_marked(marks, at) == (is_marked(before, at) or at == added)
  }

  decreases end
  claim rank(marks, end) == rank(before, end) + Int(added < end)

  if end > 0 { one_more_mark(before, marks, added, end - 1) }
}

proof fn low_bits_count(word: u64, bit: Int, count: Int) {
  require 0 <= bit < 64, 0 <= count <= 64
  decreases count

  spec low = word & ((u64(1) <<% bit) -% 1)
  claim count_ones(low, count) == count_ones(word, min(bit, count))

  if count > 0 { low_bits_count(word, bit, count - 1) }
}

proof fn rank_in_word(marks: [u64], word: Int, bits: Int) {
  require 0 <= word < marks.size, 0 <= bits <= 64
  decreases bits
  claim rank(marks, 64 * word + bits) == rank(marks, 64 * word) + count_ones(marks[word], bits)

  if bits > 0 { rank_in_word(marks, word, bits - 1) }
}

proof fn landings_are_exact(
  lister: Lister,
  table: Table,
  dance: [Pad],
  from: Int,
  steps: [Pad],
  at: Int,
) {
  require lister.suits(table), table.is_after(from, dance), 0 <= at < steps.size

  spec (moves, row) = (table.machine.moves, table.walked(from, steps[..at + 1]))
  claim row >= 0 and (row < table.divide()) == lands_any(moves, dance + steps[..at + 1])
  claim if row < table.divide() {
    is_first_landed(moves, dance + steps[..at + 1], lister.chains.first[row])
  }

  layout.walk_resumes(table, dance, from, steps[..at + 1])
  layout.walk_lands(table, dance + steps[..at + 1])
}

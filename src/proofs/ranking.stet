// Why a position in a sorted list tells how many others come first.
part of ranking

proof fn place_is_turns_before(scores: [i128], order: [Int], place: Int) {
  require is_permutation(order, range_list(0, scores.size)), 0 <= place < order.size
  require every at in 0..order.size {
    every earlier in 0..at { not counts_before(scores, order[at], order[earlier]) }
  }

  claim 0 <= order[place] < scores.size and turns_before(scores, order[place]) == place
}

spec fn is_in_order(cards: [Card]) -> Bool {
  every at in 0..cards.size {
    every above in 0..at { not did_better(cards[at], cards[above]) }
  }
}

spec fn beaten_by(cards: [Card], card: Card) -> Int {
  cards.count(other => did_better(other, card))
}

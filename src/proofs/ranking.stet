// Why a position in a sorted list tells how many others come first.
part of ranking

proof fn place_is_turns_before(scores: [i128], order: [Int], place: Int) {
  require is_permutation(order, range_list(0, scores.size)), 0 <= place < order.size
  require every at in 0..order.size {
    every earlier in 0..at { not counts_before(scores, order[at], order[earlier]) }
  }

  claim 0 <= order[place] < scores.size and turns_before(scores, order[place]) == place

  prove every at in order { 0 <= at < scores.size }
  prove every at in 0..order.size {
    every earlier in 0..at { order[earlier] != order[at] }
  }

  prove order[..place].count(other => counts_before(scores, other, order[place])) == place
  prove order[place..].count(other => counts_before(scores, other, order[place])) == 0
  prove order.count(other => counts_before(scores, other, order[place])) == place
}

spec fn is_in_order(cards: [Card]) -> Bool {
  every at in 0..cards.size {
    every above in 0..at { not did_better(cards[at], cards[above]) }
  }
}

spec fn beaten_by(cards: [Card], card: Card) -> Int {
  cards.count(other => did_better(other, card))
}

proof fn follows_the_card_above(cards: [Card], at: Int) {
  require is_in_order(cards), 0 <= at < cards.size
  claim beaten_by(cards, cards[at])
    == if at > 0 and not did_better(cards[at - 1], cards[at]) {
      beaten_by(cards, cards[at - 1])
    } else {
      at
    }

  prove cards[at..].count(other => did_better(other, cards[at])) == 0

  if at == 0 or did_better(cards[at - 1], cards[at]) {
    prove cards[..at].count(other => did_better(other, cards[at])) == at
  }
}

fn ranked(turns: [(Str, i128)], best: Limit? = none) -> Text {
  text(rank(turns.map(((dancer, score)) => Turn { dancer, score }), best))
}

test "dancers who are level share a place, in the order of their first turns" {
  expect ranked([
    ("Dee", 6),
    ("Cy", 2),
    ("Bob", 10),
    ("Dee", 6),
    ("Bob", 2),
    ("Cy", 10),
    ("Al", 12),
  ]) == """
    Place  Dancer  Total  Turns
        1  Al         12  12
        2  Cy         12  2 10
        2  Bob        12  10 2
        4  Dee        12  6 6

    """
}

test "only the best turns count, and the earlier of equal ones first" {
  expect ranked([("Al", 1000), ("Al", 1000), ("al", 7), ("Al", 2000), ("Al", 1000)], 2) == """
    Place  Dancer  Total  Turns
        1  Al      3,000  1,000 (1,000) 2,000 (1,000)
        2  al          7  7

    """
}

test "a very wide name doesn't widen its column" {
  wide = "n".repeat(61)
  expect ranked([(wide, 3), ("踊踊踊踊", 2), ("Al", 1)]) == """
    Place  Dancer    Total  Turns
        1  {wide}      3  3
        2  踊踊踊踊      2  2
        3  Al            1  1

    """
}

test "names that differ in their control codes are different dancers, and those aren't printed" {
  expect ranked([("A\u{1b}", 2), ("A\u{7}", 1)]) == """
    Place  Dancer  Total  Turns
        1  A\u{fffd}          2  2
        2  A\u{fffd}          1  1

    """
}

test "a place has commas, and a total can be larger than an Int" {
  turns = List.filled_by(1000, at => Turn { dancer: "{at}", score: i128(Int.max_value()) * at })
  table = text(rank(turns, none))
  expect table.lines()[1].contains(" 9,214,148,664,817,921,031,193  ")
  expect table.lines()[1000].starts_with("1,000  0 ")
}

// Picks the highest turn that's left, as many times as count.
fn plain_card(turns: [Turn], dancer: Str, best: Limit?) -> Card {
  scores = turns.filter(turn => turn.dancer == dancer).map(turn => turn.score)
  var is_counted = scores.map(_ => false), picked = List<i128>()
  while picked.size < min(best else scores.size, scores.size) {
    left = List.filled_by(scores.size, at => at).filter(at => not is_counted[at])
    at = left.min_by(turn => (-scores[turn], turn)) else panic("a turn is left")
    is_counted[at] = true
    picked.push(scores[at])
  }

  Card { dancer, scores, is_counted, total: picked.sum(), top_score: picked[0] }
}

test "each place is one more than the number of dancers who did better" (
  danced: List<(u8, u8)>,
  limit: u8?,
) {
  // With so few names and scores, there are many ties.
  turns = danced.map(((name, score)) => Turn { dancer: "d{name % 7}", score: score % 4 })
  best = limit.map(number => Limit(1 + number % 4))
  var names = List<Text>()
  for turn in turns { names.push_unique(turn.dancer) }
  cards = names.map(name => plain_card(turns, name, best))
  expected = cards.map(card => Standing {
    place: 1 + cards.count(other => (other.total, other.top_score) > (card.total, card.top_score)),
    card,
  })

  expect rank(turns, best) == expected.sorted_by(standing => standing.place)
  expect text(expected).lines().all(line => not line.ends_with(" "))
}

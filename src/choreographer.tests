test "a seed always gives the same book, and another seed gives another" {
  expect invent_book(20, 1) == invent_book(20, 1)
  expect invent_book(20, 1) != invent_book(20, 2)
  expect invent_book(0, 1).is_empty()
}

test "moves are all different, even after the names run out" {
  size = moods.size * animals.size * dances.size + 100
  moves = invent_book(size, 3)
  expect Set.of(moves.map(move => move.name)).size == size
  expect Set.of(moves.map(move => mat.spell(move.steps))).size == size
}

test "many moves have another tucked inside" {
  spelled = invent_book(100, 4).map(move => mat.spell(move.steps))
  expect spelled.count(outer => spelled.count(inner => outer.contains(inner)) > 1) >= 30
}

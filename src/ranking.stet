// Ranks a contest's dancers by the scores of their turns.
part proofs/ranking

import printf
import ./columns { grouped, lined_up }
import ./contest_log { Turn }
import ./scoring { Limit }

// A dancer's turns, in the order danced, and whether each of them counts.
pub data Card {
  dancer: Text,
  scores: List<i128>,
  is_counted: List<Bool>,
  total: i128,
  top_score: i128,
}

pub data Standing { place: Int, card: Card }

// Whether a turn counts before another, because it's higher, or equal and earlier.
pub spec fn counts_before(scores: [i128], a: Int, b: Int) -> Bool {
  0 <= a < scores.size
    and 0 <= b < scores.size
    and (scores[a] > scores[b] or (scores[a] == scores[b] and a < b))
}

pub spec fn turns_before(scores: [i128], at: Int) -> Int {
  range_list(0, scores.size).count(other => counts_before(scores, other, at))
}

// Whether the card counts just its best turns, and has their total and the highest.
pub spec fn Card.adds_up(self, best: Limit?) -> Bool {
  opaque

  @is_counted.size == @scores.size
    and (every at in 0..@scores.size {
      @is_counted[at] == (turns_before(@scores, at) < (best else @scores.size))
    })
    and @total
      == range_list(0, @scores.size).sum(at => if @is_counted[at] { @scores[at] } else { 0 })
    and @scores.has(@top_score)
    and every score in @scores { score <= @top_score }
}

pub spec fn scores_of(turns: [Turn], dancer: Str) -> [i128] {
  turns.filter(turn => turn.dancer == dancer).map(turn => turn.score)
}

pub spec fn did_better(a: Card, b: Card) -> Bool {
  if a.total == b.total { a.top_score > b.top_score } else { a.total > b.total }
}

// Returns the dancers from first place to last. Only each one's `best` highest turns count.
pub fn rank(turns: [Turn], best: Limit?) -> List<Standing> {
  // Each dancer is listed once, with all of their own turns and nobody else's.
  claim every turn in turns {
    any standing in result { standing.card.dancer == turn.dancer }
  }

  claim every at in 0..result.size {
    every above in 0..at {
      result[above].card.dancer != result[at].card.dancer
        and result[above].place <= result[at].place
    }
  }

  claim every standing in result {
    standing.card.scores == scores_of(turns, standing.card.dancer) and standing.card.adds_up(best)
  }

  claim every standing in result {
    standing.place == 1 + result.count(other => did_better(other.card, standing.card))
  }

  var cards = make_cards(turns, best)

  // The sort is stable, so dancers who are level stay in the order of their first turns.
  cards.sort_with(Card.beats)
  give_places(cards)
}

// The cards are in the order of their dancers' first turns.
fn make_cards(turns: [Turn], best: Limit?) -> List<Card> {
  claim every turn in turns {
    any card in result { card.dancer == turn.dancer }
  }

  claim every at in 0..result.size {
    every earlier in 0..at { result[earlier].dancer != result[at].dancer }
  }

  claim every card in result {
    card.scores == scores_of(turns, card.dancer) and card.adds_up(best)
  }

  by_dancer = turns.group_by(turn => turn.dancer)
  by_dancer.map((dancer, own) => Card.new(dancer, own.map(turn => turn.score), best))
}

fn Card.new(dancer: Str, take scores: List<i128>, best: Limit?) -> Card {
  claim result.dancer == dancer and result.scores == old scores and result.adds_up(best)

  is_counted = choose_best(scores, best else scores.size)
  var total: i128 = 0
  for at, score in scores {
    if is_counted[at] { total += score }
  }

  top_score = scores.max() else panic("a dancer has at least one turn")
  Card { dancer, scores, is_counted, total, top_score }
}

// Marks the `count` highest scores. Of equal ones, the earlier is marked first.
fn choose_best(scores: [i128], count: Int) -> List<Bool> {
  claim result.size == scores.size
  claim every at in 0..scores.size { result[at] == (turns_before(scores, at) < count) }

  var order = List.filled_by(scores.size, at => at), is_chosen = List.filled(scores.size, false)
  order.sort_by(at => (-scores[at], at))
  prove every place in 0..order.size {
    0 <= order[place] < scores.size and turns_before(scores, order[place]) == place
  } by {
    place_is_turns_before(scores, order, place)
  }

  for place, at in order {
    invariant is_chosen.size == scores.size
      and every done in 0..place { is_chosen[order[done]] == (done < count) }

    is_chosen[at] = place < count
  }

  is_chosen
}

fn Card.beats(self, other: Card) -> Bool {
  @total > other.total or (@total == other.total and @top_score > other.top_score)
}

// The cards are in order. Those that are level share a place.
fn give_places(take cards: List<Card>) -> List<Standing> {
  spec given = old cards
  proved require is_in_order(cards)
  claim result.map(standing => standing.card) == old cards
  claim every at in 0..result.size {
    result[at].place == 1 + beaten_by(old cards, result[at].card)
  }

  var standings = List<Standing>()
  for at, card in take cards {
    invariant standings.size == at and every done in 0..at {
      standings[done].card == given[done]
        and standings[done].place == 1 + beaten_by(given, given[done])
    }

    place = if standings.last() is some(above) and not above.card.beats(card) {
      above.place
    } else {
      standings.size + 1
    }

    standings.push(Standing { place, card })
  }

  standings
}

pub fn text(standings: [Standing]) -> Text {
  var rows: List<List<Text>> = [["Place", "Dancer", "Total", "Turns"]]
  for Standing { place, card } in standings {
    // Names are printed on a terminal, so a log mustn't be able to send it control codes.
    name = printf.replace_control_chars(card.dancer)
    rows.push([grouped(place), name, grouped(card.total), card.turns_text()])
  }

  lined_up(rows, [:right, :left, :right, :left])
}

fn Card.turns_text(self) -> Text {
  List
    .filled_by(@scores.size, at => {
      if @is_counted[at] { grouped(@scores[at]) } else { "({grouped(@scores[at])})" }
    })
    .join(" ")
}

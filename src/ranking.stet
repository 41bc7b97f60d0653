// Ranks a contest's dancers by the scores of their turns.
import printf
import ./columns { grouped, lined_up }
import ./contest_log { Turn }
import ./scoring { Limit }

// A dancer's turns, in the order danced, and whether each of them counts.
pub data Card {
  dancer: Text,
  scores: List<i128>,
  is_counted: List<Bool>,
  total: i128,
  top_score: i128,
}

pub data Standing { place: Int, card: Card }

// Returns the dancers from first place to last. Only each one's `best` highest turns count.
pub fn rank(turns: [Turn], best: Limit?) -> List<Standing> {
  var cards = turns
    .group_by(turn => turn.dancer)
    .map((dancer, own) => { Card.new(dancer, own.map(turn => turn.score), best) })

  // The sort is stable, so dancers who are level stay in the order of their first turns.
  cards.sort_with(Card.beats)
  give_places(cards)
}

fn Card.new(dancer: Str, take scores: List<i128>, best: Limit?) -> Card {
  is_counted = choose_best(scores, best else scores.size)
  var total: i128 = 0
  for at, score in scores {
    if is_counted[at] { total += score }
  }

  top_score = scores.max() else panic("a dancer has at least one turn")
  Card { dancer, scores, is_counted, total, top_score }
}

// Marks the `count` highest scores. Of equal ones, the earlier is marked first.
fn choose_best(scores: [i128], count: Int) -> List<Bool> {
  var order = List.filled_by(scores.size, at => at), is_chosen = List.filled(scores.size, false)
  order.sort_with((a, b) => scores[a] > scores[b])
  for at in order.first_items(count) { is_chosen[at] = true }
  is_chosen
}

fn Card.beats(self, other: Card) -> Bool {
  @total > other.total or (@total == other.total and @top_score > other.top_score)
}

// The cards are in order. Those that are level share a place.
fn give_places(take cards: List<Card>) -> List<Standing> {
  var standings = List<Standing>()
  for card in take cards {
    place = if standings.last() is some(above) and not above.card.beats(card) {
      above.place
    } else {
      standings.size + 1
    }

    standings.push(Standing { place, card })
  }

  standings
}

pub fn text(standings: [Standing]) -> Text {
  var rows: List<List<Text>> = [["Place", "Dancer", "Total", "Turns"]]
  for Standing { place, card } in standings {
    // Names are printed on a terminal, so a log mustn't be able to send it control codes.
    name = printf.replace_control_chars(card.dancer)
    rows.push([grouped(place), name, grouped(card.total), card.turns_text()])
  }

  lined_up(rows, [:right, :left, :right, :left])
}

fn Card.turns_text(self) -> Text {
  List
    .filled_by(@scores.size, at => {
      if @is_counted[at] { grouped(@scores[at]) } else { "({grouped(@scores[at])})" }
    })
    .join(" ")
}

import ./desk { Change }
import ./helpers { Gap, Term, board_after }

type Token { term: Term, is_retyped: Bool, gap: Gap }
type Tokens = List<Token> where 1 <= it.size <= 5
type Position = Int where 0 <= it <= 4

fn text_of(tokens: [Token]) -> Text {
  tokens.map(it => "{it.term.text(it.is_retyped)}{it.gap.text}").join("")
}

fn positions_with(tokens: [Token], term: Term) -> List<Int> {
  List.filled_by(tokens.size, at => Int(at)).filter(at => tokens[at].term == term)
}

// Pairs the old and new places of each word that's still there.
fn pairs(was: [Token], now: [Token]) -> List<(Int, Int)> {
  Term.all.flat_map(term => {
    (before, after) = (positions_with(was, term), positions_with(now, term))
    if before.size == after.size {
      List.filled_by(before.size, k => (before[k], after[k]))
    } else {
      before.filter(at => was.size == now.size and after.has(at)).map(at => (at, at))
    }
  })
}

// Each place is confirmed as a word of its own, so that none can pass for another.
test "after any correction, each confirmation is with its own word, or she's told if that's there" (
  was: Tokens,
  now: Tokens,
  confirmed: List<Position>,
) {
  var expected = now.map(token => Text(token.term.typed))
  for (from, to) in pairs(was, now) {
    if confirmed.has(from) { expected[to] = "word {from}" }
  }

  confirming = confirmed.map(at => Change.confirm_here(1, at, "word {at}"))
  card = board_after(text_of(was), confirming + [:correct(1, text_of(now), "")]).cards[0]
  expect card.words.map(word => word.spelling) == expected

  dropped =
    confirmed.filter_map(at => if expected.has("word {at}") { none } else { was.get(at)?.term })
  told = Term.all.filter(term => dropped.has(term) and now.any(it => it.term == term))
  here = Map.of(confirmed, at => (Int(at), Text("word {at}")))
  expect unconfirmed_words(spellings_in(text_of(was)), here, spellings_in(text_of(now))).sorted()
    == told.map(term => Text(term.typed)).sorted()
}

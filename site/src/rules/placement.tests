import ./copies { wording_of }
import ./coverage { Coverage }
import ./helpers { board_after }
import ./pieces { pieces_of, words_of }
import ./word_lists { read_word_lists }

const lists = """
  Lesson 1
  ʻo ā mai ʻoe, le, tama, fale
  Lesson 2
  maʻi, aso, sā, mai
  Lesson 3
  tamā
  Lesson 4
  fale maʻi, aso sā
  Lesson 5
  le fale maʻi tele, maʻi suka
  """

fn reading(text: Str) -> Reading {
  read_sentence(read_word_lists(lists).course, words_of(pieces_of(text)))
}

test "the last word to be taught decides" {
  expect reading("Le tama.").earliest == 1
  expect reading("Le tamā, le aso.").earliest == 3
}

test "a set phrase holds a sentence back though its words are known" {
  expect reading("le maʻi fale").earliest == 2
  expect reading("le fale maʻi").earliest == 4
}

test "a set phrase teaches its words only as that phrase" {
  expect reading("'O ā mai 'oe?").earliest == 1
  expect reading("'O ā mai 'oe? Mai.").earliest == 2
  expect reading("ʻO le tama").untaught == [0]
}

test "a set phrase runs on past a comma, but not past a full stop" {
  expect reading("le aso, sā").earliest == 4
  expect reading("le aso. Sā").earliest == 2
}

test "set phrases that overlap all count" {
  expect reading("fale maʻi suka").earliest == 5
  expect reading("fale maʻi suka").uses.map(use => use.entry.written) == ["fale maʻi", "maʻi suka"]
}

test "a missing mark leaves a word untaught" {
  expect reading("le fāle, le sa").untaught == [1, 3]
  expect reading("le fāle, le sa").earliest is none
}

expect reading("?").earliest is none

table Term | lower: Str | capital: Str {
  le       | "le"       | "LE"
  fale     | "fale"     | "\u{200B}Fale"
  eat      | "ʻaI"      | "‘Ai"
}

type Token { term: Term, follows_stop: Bool, is_capital: Bool }
type Tokens = List<Token> where 1 <= it.size <= 6
type Small = Int where 1 <= it <= 4

// What's listed is cut from the sentence itself, so that entries often overlap or hold each other.
type Listing { start: Small, size: Small, lesson: Small, is_name: Bool }
type Listings = List<Listing> where it.size <= 8

fn Listing.terms(self, tokens: [Token]) -> List<Term> {
  tokens[(@start - 1) % tokens.size..].first_items(@size).map(token => token.term)
}

fn Listing.written(self, tokens: [Token]) -> Text {
  @terms(tokens).map(term => term.lower).join(" ")
}

fn lists_of(tokens: [Token], listings: [Listing]) -> Text {
  lessons = listings.group_by(it => it.lesson).map((lesson, listed) => {
    lines = listed.map(it => "{if it.is_name { "Names: " } else { "" }}{it.written(tokens)}")
    "Lesson {lesson}\n{lines.join("\n")}"
  })

  lessons.join("\n")
}

fn text_of(tokens: [Token]) -> Text {
  words = tokens.map(it => {
    "{if it.follows_stop { "." } else { "" }} {if it.is_capital { it.term.capital } else { it.term.lower }}"
  })

  words.join("")
}

data Span { start: Int, end: Int, lesson: Int, is_name: Bool }

// Every stretch of the sentence that's listed, whether it's one word or several.
fn listed_spans(tokens: [Token], listings: [Listing]) -> List<Span> {
  var spans = List<Span>()
  for start in 0..tokens.size {
    for end in start + 1..=tokens.size {
      if tokens[start + 1..end].any(token => token.follows_stop) { continue }
      alike = listings.filter(it => it.terms(tokens) == tokens[start..end].map(token => token.term))
      is_name =
        alike.all(it => it.is_name) or (tokens[start].is_capital and alike.any(it => it.is_name))
      lessons = alike.filter(it => is_name or not it.is_name).map(it => Int(it.lesson))
      spans.push(Span { start, end, lesson: lessons.min() else continue, is_name })
    }
  }

  spans
}

fn used_spans(tokens: [Token], listings: [Listing]) -> List<Span> {
  spans = listed_spans(tokens, listings)
  spans.filter(span => spans.count(it => it.start <= span.start and span.end <= it.end) == 1)
}

test "a sentence uses just the listed stretches that no other holds, and waits for those alone" (
  tokens: Tokens,
  listings: Listings,
) {
  used = used_spans(tokens, listings)
  var is_taught = true
  for at in 0..tokens.size {
    if not used.any(span => span.start <= at < span.end) { is_taught = false }
  }

  course = read_word_lists(lists_of(tokens, listings)).course
  read = read_sentence(course, words_of(pieces_of(text_of(tokens))))
  expect read.earliest == if is_taught { used.map(span => span.lesson).max() } else { none }
  spans = read.uses.sorted_by(use => use.start).map(use => {
    Span {
      start: use.start,
      end: use.start + use.entry.spellings.size,
      lesson: use.entry.lesson,
      is_name: use.entry.is_name(),
    }
  })

  expect spans == used
}

test "whatever names are listed, each word is wanted, from its own first lesson" (
  tokens: Tokens,
  listings: Listings,
) {
  board = board_after("", [:set_word_lists(lists_of(tokens, listings))])
  words = listings.filter(it => not it.is_name).group_by(it => it.written(tokens))
  wanted = Coverage(board, 1).tallies(board).filter(tally => tally.status(board) == :short)
  expect wanted.map(tally => (tally.entry.written, tally.entry.lesson)).sorted()
    == words
      .map((written, listed) => (written, Int(listed.sorted_by(it => it.lesson)[0].lesson)))
      .sorted()
}

test "a capital makes another sentence only where it makes a name of a word" (
  tokens: Tokens,
  listings: Listings,
) {
  retyped = tokens.map(token => Token { ..token, is_capital: not token.is_capital })
  board = board_after("{text_of(tokens)}\n{text_of(retyped)}", [
    :set_word_lists(lists_of(tokens, listings)),
  ])
  expect (wording_of(board.cards[0]) == wording_of(board.cards[1]))
    == (used_spans(tokens, listings) == used_spans(retyped, listings))
}

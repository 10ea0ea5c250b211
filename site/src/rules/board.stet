// Reads every sentence against the word lists, and works out what's in each lesson. Nothing here is
// saved, so a sentence leaves its lesson as soon as the word lists stop supporting it.
import ./course { Course }
import ./desk { Desk, Sentence, Target }
import ./pieces { Piece, Word, pieces_of, words_of }
import ./placement { Reading, Use, is_ready, is_used, read_sentence }
import ./word_lists { read_word_lists }

// A sentence has slipped if it was accepted for a lesson that can no longer support it.
pub type Standing = waiting | placed(lesson: Int) | slipped(lesson: Int) | returned(note: Text)

pub data Card {
  key id: Int,
  sentence: Sentence,
  pieces: List<Piece>,
  written: List<Word>,
  // These are the written words, but with the spellings that the reviewer has confirmed.
  words: List<Word>,
  reading: Reading,
  standing: Standing,
}

pub fn Card.is_in_queue(self) -> Bool {
  claim result == (@standing is not :placed(_) and @standing is not :returned(_))

  @standing is :waiting | :slipped(_)
}

pub type Board {
  pub readonly course: Course,
  pub readonly cards: List<Card>,
  pub readonly sentences_per_lesson: Target,
}
  claim every card in @cards { is_sound(@course, card) and stands_as_decided(@course, card) }

spec fn is_sound(course: Course, card: Card) -> Bool {
  shows_earliest = every lesson: Int {
    is_ready(course, card.words, lesson) == card.reading.allows(lesson)
  }

  shows_uses = every use: Use {
    card.reading.uses.has(use) == is_used(course, card.words, use)
  }

  shows_earliest
    and shows_uses
    and if card.standing is :placed(lesson) { is_ready(course, card.words, lesson) }
}

// A word is read as another exactly where the reviewer has said so, and only its spelling changes.
// What she said about this sentence comes first. What she said about every sentence lapses if the
// course comes to teach that spelling.
spec fn is_read_fairly(
  course: Course,
  everywhere: Map<Text, Text>,
  here: Map<Int, Text>,
  written: [Word],
  words: [Word],
) -> Bool {
  words.size == written.size and every at, word in written {
    words[at].follows_stop == word.follows_stop
      and words[at].has_capital == word.has_capital
      and if here.has(at) {
        here.get(at) == words[at].spelling
      } else if everywhere.has(word.spelling) and not course.spells(word.spelling) {
        everywhere.get(word.spelling) == words[at].spelling
      } else {
        words[at].spelling == word.spelling
      }
  }
}

// The words that a sentence is placed by come from its own text.
spec fn is_read_from_text(course: Course, everywhere: Map<Text, Text>, card: Card) -> Bool {
  card.pieces == pieces_of(card.sentence.samoan)
    and card.written == words_of(card.pieces)
    and card.reading == read_sentence(course, card.words)
    and is_read_fairly(course, everywhere, card.sentence.confirmed, card.written, card.words)
}

// A sentence is where she put it, unless the course doesn't support it there.
spec fn stands_as_decided(course: Course, card: Card) -> Bool {
  card.standing == match card.sentence.decision {
    :waiting => Standing.waiting
    :returned(note) => Standing.returned(note)
    :accepted(lesson) => if course.has_lesson(lesson) and is_ready(course, card.words, lesson) {
      Standing.placed(lesson)
    } else {
      Standing.slipped(lesson)
    }
  }
}

pub fn Board.new(course: Course, desk: Desk) -> Board {
  claim identical(result.course, course)
  claim result.sentences_per_lesson == desk.sentences_per_lesson
  claim every lesson: Int { result.places_taken(lesson) == desk.places_taken(lesson) }
  claim result.cards.size == desk.sentences.size
  claim every at, card in result.cards {
    card.id == desk.sentences.key_at(at)
      and card.sentence == desk.sentences.value_at(at)
      and is_read_from_text(course, desk.confirmed, card)
  }

  // This seems to repeat the claim above. The proofs about swaps and moves need it, since those
  // read their sentences one at a time.
  claim every at, card in result.cards {
    card_for(course, desk.confirmed, card.id, desk.sentences.value_at(at)) returns _
      and identical(card, card_for(course, desk.confirmed, card.id, desk.sentences.value_at(at)))
  }

  cards = desk.sentences.map((id, sentence) => card_for(course, desk.confirmed, id, sentence))
  Board { course, cards, sentences_per_lesson: desk.sentences_per_lesson }
}

// Whether this is the board that the page works out from a desk.
pub spec fn is_board_of(desk: Desk, board: Board) -> Bool {
  read_word_lists(desk.word_lists) returns _
    and Board(read_word_lists(desk.word_lists).course, desk) returns _
    and identical(board, Board(read_word_lists(desk.word_lists).course, desk))
}

// Reads one sentence, without the rest of the board.
pub fn card_in(course: Course, desk: Desk, id: Int) -> Card? {
  card_for(course, desk.confirmed, id, try desk.sentences.get(id))
}

fn card_for(course: Course, everywhere: Map<Text, Text>, id: Int, sentence: Sentence) -> Card {
  claim result.id == id and result.sentence == sentence
  claim is_sound(course, result) and stands_as_decided(course, result)
  claim is_read_from_text(course, everywhere, result)
  claim result.pieces.flat_map(piece => piece.text.bytes) == sentence.samoan.bytes

  // Until the reviewer confirms a spelling, every word is read as it's written.
  claim if everywhere.is_empty() and sentence.confirmed.is_empty() {
    result.words == result.written
  }

  claim every lesson: Int {
    (result.standing == :placed(lesson))
      == (sentence.decision == :accepted(lesson)
        and course.has_lesson(lesson)
        and is_ready(course, result.words, lesson))
  }

  pieces = pieces_of(sentence.samoan)
  written = words_of(pieces)
  words = as_confirmed(course, everywhere, sentence.confirmed, written)
  reading = read_sentence(course, words)
  standing: Standing = match sentence.decision {
    :waiting => :waiting
    :returned(note) => :returned(note)
    :accepted(lesson) if course.has_lesson(lesson) and reading.allows(lesson) => :placed(lesson)
    :accepted(lesson) => :slipped(lesson)
  }

  Card { id, sentence, pieces, written, words, reading, standing }
}

fn as_confirmed(
  course: Course,
  everywhere: Map<Text, Text>,
  here: Map<Int, Text>,
  written: [Word],
) -> List<Word> {
  claim is_read_fairly(course, everywhere, here, written, result)

  var words = List<Word>()
  for at, word in written {
    if here.get(at) is some(spelling) {
      words.push(Word { ..word, spelling })
    } else if everywhere.get(word.spelling) is some(spelling) and not course.spells(word.spelling) {
      words.push(Word { ..word, spelling })
    } else {
      words.push(word)
    }
  }

  words
}

pub fn Board.set_for(self, lesson: Int) -> List<Card> {
  claim result.size <= @places_taken(lesson)
  claim every card in result { is_ready(@course, card.words, lesson) }
  claim every card in result {
    @cards.has(card) and card.sentence.decision == :accepted(lesson)
  }

  claim every card in @cards {
    if card.standing == :placed(lesson) { result.has(card) }
  }

  @cards.filter(card => card.standing == :placed(lesson))
}

// `kept` counts the places of the sentences that have slipped from this lesson.
pub data Shelf { key lesson: Int, filled: Int, kept: Int, free: Int }

pub spec fn Board.places_taken(self, lesson: Int) -> Int {
  @cards.count(card => card.sentence.decision == :accepted(lesson))
}

pub fn Board.shelves(self) -> List<Shelf> {
  claim result.size == @course.lessons.size
  claim every at, shelf in result {
    shelf.lesson == @course.lessons[at].number
      and shelf.filled + shelf.kept == @places_taken(shelf.lesson)
      and shelf.free == max(@sentences_per_lesson - @places_taken(shelf.lesson), 0)
  }

  @course.lessons.map(lesson => {
    filled = @cards.count(card => card.standing == :placed(lesson.number))
    kept = @cards.count(card => card.standing == :slipped(lesson.number))
    Shelf {
      lesson: lesson.number,
      filled,
      kept,
      free: max(@sentences_per_lesson - filled - kept, 0),
    }
  })
}

pub fn Shelf.can_take(self, card: Card) -> Bool { @free > 0 and card.reading.allows(@lesson) }

pub fn Shelf.can_swap_in(self, card: Card) -> Bool {
  @free == 0 and card.standing == :waiting and card.reading.allows(@lesson)
}

// The lesson that a sentence is offered is the earliest that supports it and isn't full.
pub fn first_open_lesson(shelves: [Shelf], card: Card) -> Int? {
  claim every shelf in shelves {
    if shelf.can_take(card) { result is some(lesson) and lesson <= shelf.lesson }
  }

  claim if result is some(lesson) {
    any shelf in shelves { shelf.lesson == lesson and shelf.can_take(card) }
  }

  shelves.filter(shelf => shelf.can_take(card)).map(shelf => shelf.lesson).min()
}

// The saved desk, and all that's worked out from it.
import storage
import ./rules/board { Board }
import ./rules/coverage { Coverage }
import ./rules/queue { rank }
import ./rules/word_lists { read_word_lists }
import ./sample/sample { sample_desk }

live saved = storage.slot("desk", sample_desk(), area: :unsent)

pub live desk = @saved.value
live lists_text = @desk.word_lists
pub live lists = read_word_lists(@lists_text)
pub live course = @lists.course
pub live board = Board(@course, @desk)
pub live shelves = @board.shelves()
pub live coverage = Coverage(@board, @desk.examples_per_word)
pub live offers = rank(@board, @coverage)

// A small course, partly reviewed, for a first visit.
import ../rules/desk { Desk }
import ../rules/submissions { read_paste }

pub const sample_word_lists: Str = embed "word_lists.txt"
const sentences: Str = embed "sentences.txt"

// The first sentences have been accepted for these lessons.
const accepted_for = [1, 1, 1, 1, 2, 2, 3, 3, 4, 5]

pub fn sample_desk() -> Desk {
  var desk = Desk()
  desk.apply(:set_word_lists(sample_word_lists))
  desk.apply(:set_sentences_per_lesson(4))
  desk.apply(:add(read_paste(sentences, "").submissions))
  for index, lesson in accepted_for { desk.apply(:decide(index + 1, :accepted(lesson))) }
  desk
}

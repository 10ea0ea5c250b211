// What Desk.apply promises of every change, given the desk before and after it.
import ./confirmations { are_carried_over, spellings_in }
import ./desk { Change, Decision, Desk, fresh }
import ./moves { is_moved }
import ./repeats { has_text, is_here }
import ./swaps { is_swapped }
import ./word_lists { leaves_out_a_line }

// Only her own correction changes a sentence's Samoan or English, and it's made as she wrote it.
// Nothing changes the original, or gives a sentence to another volunteer.
pub spec fn keeps_what_was_written(before: Desk, after: Desk, change: Change) -> Bool {
  every id, was in before.sentences {
    if after.sentences.get(id) is some(now) {
      now.original == was.original and now.volunteer == was.volunteer and match change {
        :correct(corrected, samoan, english) if corrected == id =>
          now.samoan == samoan and now.english == english
        else => now.samoan == was.samoan and now.english == was.english
      }
    }
  }
}

// A sentence goes exactly if she deletes it. What she pastes is added unless it's here already, and
// a new sentence is just as it was pasted, with nothing decided or confirmed.
pub spec fn adds_and_removes_as_asked(before: Desk, after: Desk, change: Change) -> Bool {
  loses_none = every id, _ in before.sentences { after.sentences.has(id) or change == :remove(id) }
  invents_none = every id, sentence in after.sentences {
    before.sentences.has(id)
      or (change is :add(pasted) and any submission in pasted { sentence == fresh(submission) })
  }

  loses_none and invents_none and match change {
    :add(pasted) => every it in pasted { is_here(after, it.samoan, it.english) }
    :remove(id) => not after.sentences.has(id)
    else => true
  }
}

// A line stays here until its sentence is deleted, and pasting what's here adds nothing. Nothing is
// remembered of a sentence but how it has read.
pub spec fn remembers_pasted_lines(before: Desk, after: Desk, change: Change) -> Bool {
  forgets_none = every id, was in before.sentences {
    if after.sentences.get(id) is some(now) {
      every samoan: Text {
        every english: Text {
          if has_text(was, samoan, english) { has_text(now, samoan, english) }
        }
      }
    }
  }

  invents_none = every id, was in before.sentences {
    if after.sentences.get(id) is some(now) {
      now.earlier == was.earlier or now.earlier == was.earlier + [(was.samoan, was.english)]
    }
  }

  is_repeat = change is :add(pasted) and pasted.all(it => is_here(before, it.samoan, it.english))
  forgets_none and invents_none and if is_repeat { identical(after, before) }
}

// The word lists and the two numbers change only when she sets them.
pub spec fn sets_as_asked(before: Desk, after: Desk, change: Change) -> Bool {
  word_lists = if change is :set_word_lists(text) { text } else { before.word_lists }
  per_lesson = if change is :set_sentences_per_lesson(count) {
    count
  } else {
    before.sentences_per_lesson
  }

  per_word = if change is :set_examples_per_word(count) { count } else { before.examples_per_word }
  after.word_lists == word_lists
    and after.sentences_per_lesson == per_lesson
    and after.examples_per_word == per_word
}

// A confirmation is recorded or withdrawn as she says, so no two spellings are joined otherwise.
// Only a correction moves or drops any other.
pub spec fn confirms_as_asked(before: Desk, after: Desk, change: Change) -> Bool {
  everywhere = every written: Text {
    after.confirmed.get(written) == match change {
      :confirm_everywhere(spelling, taught) if spelling == written => taught
      else => before.confirmed.get(written)
    }
  }

  everywhere and every id, was in before.sentences {
    is_corrected = change is :correct(corrected, _, _) and corrected == id
    if after.sentences.get(id) is some(now) and not is_corrected {
      every position: Int {
        now.confirmed.get(position) == match change {
          :confirm_here(its_id, at, taught) if its_id == id and at == position => taught
          else => was.confirmed.get(position)
        }
      }
    }
  }
}

// When a sentence is corrected, each confirmation stays with its own word, and passes to no other.
pub spec fn carries_confirmations_over(before: Desk, after: Desk, change: Change) -> Bool {
  if change is :correct(id, samoan, _)
      and before.sentences.get(id) is some(was)
      and after.sentences.get(id) is some(now) {
    are_carried_over(spellings_in(was.samoan), was.confirmed, spellings_in(samoan), now.confirmed)
  }
}

// Her decision is taken unless its lesson is full or a line is left out, and then stands until she
// changes it.
pub spec fn decides_as_asked(before: Desk, after: Desk, change: Change) -> Bool {
  every id, was in before.sentences {
    if after.sentences.get(id) is some(now) {
      now.decision == match change {
        :decide(_, :accepted(lesson))
          if before.places_taken(lesson) >= after.sentences_per_lesson => was.decision
        :decide(_, :accepted(_)) if leaves_out_a_line(before.word_lists) => was.decision
        :decide(decided, decision) if decided == id => decision
        :correct(corrected, _, _) if corrected == id => Decision.waiting
        :swap(swap) if swap.is_allowed(before) => swap.decision_after(before, id)
        :move(move) if move.is_allowed(before) => move.decision_after(before, id)
        else => was.decision
      }
    }
  }
}

// Only she pins or unpins an accepted sentence, and its pin lasts as long as that acceptance.
pub spec fn pins_as_asked(before: Desk, after: Desk, change: Change) -> Bool {
  every id, was in before.sentences {
    if after.sentences.get(id) is some(now) {
      now.is_pinned == match change {
        :pin(pinned, is_pinned) if pinned == id => is_pinned and was.decision is :accepted(_)
        else => was.is_pinned and now.decision == was.decision
      }
    }
  }
}

// A swap or a move happens whole or not at all, and changes nothing but its sentences' decisions.
pub spec fn swaps_and_moves_whole(before: Desk, after: Desk, change: Change) -> Bool {
  match change {
    :swap(swap) if swap.is_allowed(before) => is_swapped(before, after, swap)
    :move(move) if move.is_allowed(before) => is_moved(before, after, move)
    :swap(_) | :move(_) => identical(after, before)
    else => true
  }
}

// A full lesson takes no more, and a swap never changes how many places are taken.
pub spec fn overfills_no_lesson(before: Desk, after: Desk, change: Change) -> Bool {
  every lesson: Int {
    after.places_taken(lesson) <= max(before.places_taken(lesson), after.sentences_per_lesson)
      and if change is :swap(_) { after.places_taken(lesson) == before.places_taken(lesson) }
  }
}

// Nothing is accepted while a line of the word lists is left out, whatever the change.
pub spec fn accepts_nothing_past_a_left_out_line(before: Desk, after: Desk) -> Bool {
  if leaves_out_a_line(before.word_lists) {
    every id, now in after.sentences {
      if now.decision is :accepted(_) { before.sentences.get(id)?.decision == now.decision }
    }
  }
}

// A swap or a move leaves every pinned sentence just as it was.
pub spec fn shifts_no_pinned_sentence(before: Desk, after: Desk, change: Change) -> Bool {
  if change is :swap(_) | :move(_) {
    every id, was in before.sentences {
      if was.is_pinned { after.sentences.get(id) == was }
    }
  }
}

// All that the reviewer has pasted and decided. This is what's saved, and the rest is worked out
// from it.
import json { Json }
import ./confirmations { are_carried_over, carried_over, spellings_in }
import ./moves { Move, is_moved }
import ./repeats { has_text, is_here, is_here_or_in, without_repeats }
import ./submissions { Submission }
import ./swaps { Swap, is_swapped }
import ./word_lists { leaves_out_a_line, read_word_lists }

pub type Decision is Json = waiting | accepted(lesson: Int) | returned(note: Text)

pub data Sentence is Json {
  // This is what the volunteer wrote, and `samoan` differs only if the reviewer has corrected it.
  original: Text,
  samoan: Text,
  english: Text = "",
  volunteer: Text = "",
  decision: Decision = :waiting,
  // The reviewer has said that the word at each of these positions is the course's word given here.
  confirmed: Map<Int, Text> = Map(),
  // The Samoan and the English before each correction. A pasted line may have matched any of them.
  earlier: List<(Text, Text)> = [],
  // It's already printed or recorded, so no swap or move may shift it.
  is_pinned: Bool = false,
}

pub type Target = Int where 1 <= it <= 999, "Choose a number from 1 to 999."

pub type Desk {
  pub readonly word_lists: Text,
  pub readonly sentences: Map<Int, Sentence>,
  // The reviewer has said that each of these spellings is the course's word, in every sentence.
  pub readonly confirmed: Map<Text, Text> = Map(),
  pub readonly sentences_per_lesson: Target = 10,
  pub readonly examples_per_word: Target = 2,
  next_id: Int = 1,
}
  claim every id, _ in @sentences { id < @next_id }
  claim every _, it in @sentences { not it.is_pinned or it.decision is :accepted(_) }

pub Desk is Json

pub fn Desk.new() -> Desk { Desk { word_lists: "", sentences: Map() } }

// A sentence holds its place in a lesson even while the word lists don't support it there, since it
// goes back as soon as they do.
pub fn Desk.places_taken(self, lesson: Int) -> Int {
  claim result == @sentences.values().count(sentence => sentence.decision == :accepted(lesson))

  @sentences.count((_, sentence) => sentence.decision == :accepted(lesson))
}

// Each of these is something that the reviewer does. The page makes none of them by itself.
pub type Change =
  | add(List<Submission>)
  | remove(id: Int)
  | decide(id: Int, decision: Decision)
  | swap(Swap)
  | move(Move)
  | pin(id: Int, is_pinned: Bool)
  | correct(id: Int, samoan: Text, english: Text)
  | confirm_here(id: Int, position: Int, taught: Text?)
  | confirm_everywhere(written: Text, taught: Text?)
  | set_word_lists(Text)
  | set_sentences_per_lesson(Target)
  | set_examples_per_word(Target)

pub fn Desk.apply(edit self, change: Change) {
  // Only her own correction changes a sentence's Samoan, and nothing changes the original.
  claim every id, before in old @sentences {
    if @sentences.get(id) is some(after) {
      after.original == before.original
        and (after.samoan == before.samoan
          or (change is :correct(corrected, samoan, _)
            and corrected == id
            and after.samoan == samoan))
    } else {
      change == :remove(id)
    }
  }

  // Nothing gives a sentence to another volunteer, and only her correction changes its English.
  claim every id, before in old @sentences {
    if @sentences.get(id) is some(after) {
      after.volunteer == before.volunteer
        and (after.english == before.english
          or (change is :correct(corrected, _, _) and corrected == id))
    }
  }

  // A new sentence is just as it was pasted, and has nothing decided or confirmed.
  claim every id, sentence in @sentences {
    (old @sentences).has(id)
      or (change is :add(pasted) and any submission in pasted { sentence == fresh(submission) })
  }

  // Her correction is made, and what she pastes is added unless it's here already.
  claim if change is :correct(id, samoan, english) and @sentences.get(id) is some(after) {
    after.samoan == samoan and after.english == english
  }

  claim if change is :add(pasted) {
    every it in pasted { is_here(self, it.samoan, it.english) }
  }

  // A line stays here until its sentence is deleted, and pasting what's here adds nothing.
  claim every id, before in old @sentences {
    if @sentences.get(id) is some(after) {
      every line: Submission {
        if has_text(before, line.samoan, line.english) {
          has_text(after, line.samoan, line.english)
        }
      }
    }
  }

  claim if change is :add(pasted) and pasted.all(it => is_here(old self, it.samoan, it.english)) {
    identical(self, old self)
  }

  // Nothing is remembered of a sentence but how it has read.
  claim every id, before in old @sentences {
    if @sentences.get(id) is some(after) {
      after.earlier == before.earlier
        or after.earlier == before.earlier + [(before.samoan, before.english)]
    }
  }

  claim if change is :remove(id) { not @sentences.has(id) }
  claim @word_lists == if change is :set_word_lists(text) { text } else { old @word_lists }

  // No two spellings are joined unless she says so.
  claim every written, taught in @confirmed {
    (old @confirmed).get(written) == taught or change == :confirm_everywhere(written, taught)
  }

  claim every id, before in old @sentences {
    if @sentences.get(id) is some(after)
        and not (change is :correct(corrected, _, _) and corrected == id) {
      every position, taught in after.confirmed {
        before.confirmed.get(position) == taught or change == :confirm_here(id, position, taught)
      }
    }
  }

  // When a sentence is corrected, each confirmation stays with its own word, and passes to no
  // other.
  claim if change is :correct(id, samoan, _)
      and (old @sentences).get(id) is some(before)
      and @sentences.get(id) is some(after) {
    (was, now) = (spellings_in(before.samoan), spellings_in(samoan))
    are_carried_over(was, before.confirmed, now, after.confirmed)
  }

  // A confirmation is recorded or withdrawn as she says. Only a correction moves or drops any
  // other.
  claim every written: Text {
    @confirmed.get(written) == match change {
      :confirm_everywhere(spelling, taught) if spelling == written => taught
      else => (old @confirmed).get(written)
    }
  }

  claim every id, before in old @sentences {
    if @sentences.get(id) is some(after)
        and not (change is :correct(corrected, _, _) and corrected == id) {
      every position: Int {
        after.confirmed.get(position) == match change {
          :confirm_here(its_id, at, taught) if its_id == id and at == position => taught
          else => before.confirmed.get(position)
        }
      }
    }
  }

  claim @sentences_per_lesson
    == if change is :set_sentences_per_lesson(count) { count } else { old @sentences_per_lesson }
  claim @examples_per_word
    == if change is :set_examples_per_word(count) { count } else { old @examples_per_word }

  // A full lesson takes no more, whatever the change.
  claim every lesson: Int {
    @places_taken(lesson) <= max((old self).places_taken(lesson), @sentences_per_lesson)
  }

  // Nothing is accepted while a line of the word lists is left out, whatever the change.
  claim if leaves_out_a_line(old @word_lists) {
    every id, after in @sentences {
      if after.decision is :accepted(_) { (old @sentences).get(id)?.decision == after.decision }
    }
  }

  // Her decision is taken unless its lesson is full or a line is left out, and then stands until
  // she changes it.
  claim every id, before in old @sentences {
    if @sentences.get(id) is some(after) {
      after.decision == match change {
        :decide(_, :accepted(lesson)) if (old self).places_taken(lesson) >= @sentences_per_lesson =>
          before.decision
        :decide(_, :accepted(_)) if leaves_out_a_line(old @word_lists) => before.decision
        :decide(decided, decision) if decided == id => decision
        :correct(corrected, _, _) if corrected == id => Decision.waiting
        :swap(swap) if swap.is_allowed(old self) => swap.decision_after(old self, id)
        :move(move) if move.is_allowed(old self) => move.decision_after(old self, id)
        else => before.decision
      }
    }
  }

  // A swap happens whole or not at all, and changes nothing but its two sentences' decisions.
  claim if change is :swap(swap) {
    if swap.is_allowed(old self) {
      is_swapped(old self, self, swap)
    } else {
      identical(self, old self)
    }
  }

  // So does a move.
  claim if change is :move(move) {
    if move.is_allowed(old self) {
      is_moved(old self, self, move)
    } else {
      identical(self, old self)
    }
  }

  // Neither shifts a pinned sentence, and a swap never changes how many places are taken.
  claim if change is :swap(_) | :move(_) {
    every id, before in old @sentences {
      if before.is_pinned { @sentences.get(id) == before }
    }
  }

  claim if change is :swap(_) {
    every lesson: Int { @places_taken(lesson) == (old self).places_taken(lesson) }
  }

  // Only she pins or unpins an accepted sentence, and its pin lasts as long as that acceptance.
  claim every id, before in old @sentences {
    if @sentences.get(id) is some(after) {
      after.is_pinned == match change {
        :pin(pinned, is_pinned) if pinned == id => is_pinned and before.decision is :accepted(_)
        else => before.is_pinned and after.decision == before.decision
      }
    }
  }

  match change {
    :add(pasted) => @add(pasted)
    :remove(id) => @sentences.retain((other, _) => other != id)
    :decide(_, :accepted(lesson)) if @places_taken(lesson) >= @sentences_per_lesson => {}
    // A line that's left out may have a set phrase that the sentence would come before.
    :decide(_, :accepted(_)) if not read_word_lists(@word_lists).left_out.is_empty() => {}
    :decide(id, decision) => if edit @sentences.get(id) is some(sentence) {
      sentence.decide(decision)
    }
    :swap(swap) => if swap.is_allowed(self) { @swap(swap) }
    :move(move) => if move.is_allowed(self) { @move(move) }
    :pin(id, is_pinned) => if edit @sentences.get(id) is some(sentence) {
      sentence.is_pinned = is_pinned and sentence.decision is :accepted(_)
    }
    :correct(id, samoan, english) => if edit @sentences.get(id) is some(sentence) {
      sentence.correct(samoan, english)
    }
    :confirm_here(id, position, taught) => if edit @sentences.get(id) is some(sentence) {
      set_or_remove(edit sentence.confirmed, position, taught)
    }
    :confirm_everywhere(written, taught) => set_or_remove(edit @confirmed, written, taught)
    :set_word_lists(text) => @word_lists = text
    :set_sentences_per_lesson(count) => @sentences_per_lesson = count
    :set_examples_per_word(count) => @examples_per_word = count
  }
}

// Whether nothing differs but where the sentences stand, as after a swap or a move.
pub spec fn differ_only_in_decisions(before: Desk, after: Desk) -> Bool {
  identical(after, Desk { ..before, sentences: after.sentences })
    and after.sentences.size == before.sentences.size
    and every at in 0..before.sentences.size {
      sentence = after.sentences.value_at(at)
      after.sentences.key_at(at) == before.sentences.key_at(at) and identical(sentence, Sentence {
        ..before.sentences.value_at(at),
        decision: sentence.decision,
      })
    }
}

fn Desk.swap(edit self, swap: Swap) {
  proved require swap.is_allowed(self)
  claim is_swapped(old self, self, swap)
  claim every lesson: Int { @places_taken(lesson) == (old self).places_taken(lesson) }

  @sentences[swap.incoming].decision = @sentences[swap.outgoing].decision
  @sentences[swap.outgoing].decision = :waiting
}

fn Desk.move(edit self, move: Move) {
  proved require @sentences.get(move.id) is some(moving) and moving.decision is :accepted(_)
  proved require if move.partner is some(partner) {
    @sentences.get(partner)?.decision == :accepted(move.lesson)
  } else {
    @places_taken(move.lesson) < @sentences_per_lesson
  }

  claim is_moved(old self, self, move)
  claim every lesson: Int {
    @places_taken(lesson) <= max((old self).places_taken(lesson), @sentences_per_lesson)
  }

  if move.partner is some(partner) { @sentences[partner].decision = @sentences[move.id].decision }
  @sentences[move.id].decision = :accepted(move.lesson)
}

fn set_or_remove<K: Key + Copy + Owned>(edit confirmed: Map<K, Text>, key: K, taught: Text?) {
  if taught is some(spelling) { confirmed[key] = spelling } else { confirmed.swap_remove(key) }
}

fn fresh(submission: Submission) -> Sentence {
  claim result.samoan == submission.samoan and result.original == submission.samoan
  claim result.english == submission.english and result.volunteer == submission.volunteer
  claim result.decision == :waiting and result.confirmed.is_empty() and result.earlier.is_empty()
  claim not result.is_pinned

  Submission { samoan, english, volunteer } = submission
  Sentence { original: samoan, samoan, english, volunteer }
}

fn Desk.add(edit self, pasted: [Submission]) {
  claim identical(self, Desk { ..old self, sentences: @sentences, next_id: @next_id })
  claim every id, before in old @sentences {
    @sentences.get(id) is some(after) and identical(after, before)
  }

  claim every id, sentence in @sentences {
    (old @sentences).has(id) or any submission in pasted { sentence == fresh(submission) }
  }

  claim every it in pasted { is_here(self, it.samoan, it.english) }
  claim every lesson: Int { @places_taken(lesson) == (old self).places_taken(lesson) }

  unseen = without_repeats(self, pasted)
  for done, submission in unseen {
    invariant every it in pasted { is_here_or_in(self, unseen[done..], it.samoan, it.english) }

    spec id = @next_id
    @sentences[@next_id] = fresh(submission)
    @next_id += 1
    prove @sentences.get(id) == fresh(submission)
  }
}

fn Sentence.decide(edit self, decision: Decision) {
  if decision != @decision { @is_pinned = false }
  @decision = decision
}

// A corrected sentence has to be accepted afresh.
fn Sentence.correct(edit self, samoan: Str, english: Str) {
  @confirmed = carried_over(spellings_in(@samoan), @confirmed, spellings_in(samoan))
  if samoan != @samoan or english != @english { @earlier.push((@samoan, @english)) }
  @samoan = samoan
  @english = english
  @decide(:waiting)
}

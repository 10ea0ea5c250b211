// All that the reviewer has pasted and decided. This is what's saved, and the rest is worked out
// from it.
import json { Json }
import ./confirmations { carried_over, spellings_in }
import ./moves { Move, is_moved }
import ./promises
import ./repeats { is_here, is_here_or_in, without_repeats }
import ./submissions { Submission }
import ./swaps { Swap, is_swapped }
import ./word_lists { read_word_lists }

pub type Decision is Json = waiting | accepted(lesson: Int) | returned(note: Text)

pub data Sentence is Json {
  // This is what the volunteer wrote, and `samoan` differs only if the reviewer has corrected it.
  original: Text,
  samoan: Text,
  english: Text = "",
  volunteer: Text = "",
  decision: Decision = :waiting,
  // The reviewer has said that the word at each of these positions is the course's word given here.
  confirmed: Map<Int, Text> = Map(),
  // The Samoan and the English before each correction. A pasted line may have matched any of them.
  earlier: List<(Text, Text)> = [],
  // It's already printed or recorded, so no swap or move may shift it.
  is_pinned: Bool = false,
}

pub type Target = Int where 1 <= it <= 999, "Choose a number from 1 to 999."

pub type Desk {
  pub readonly word_lists: Text,
  pub readonly sentences: Map<Int, Sentence>,
  // The reviewer has said that each of these spellings is the course's word, in every sentence.
  pub readonly confirmed: Map<Text, Text> = Map(),
  pub readonly sentences_per_lesson: Target = 10,
  pub readonly examples_per_word: Target = 2,
  next_id: Int = 1,
}
  claim every id, _ in @sentences { id < @next_id }
  claim every _, it in @sentences { not it.is_pinned or it.decision is :accepted(_) }

pub Desk is Json

pub fn Desk.new() -> Desk { Desk { word_lists: "", sentences: Map() } }

// A sentence holds its place in a lesson even while the word lists don't support it there, since it
// goes back as soon as they do.
pub fn Desk.places_taken(self, lesson: Int) -> Int {
  claim result == @sentences.values().count(sentence => sentence.decision == :accepted(lesson))

  @sentences.count((_, sentence) => sentence.decision == :accepted(lesson))
}

// Each of these is something that the reviewer does. The page makes none of them by itself.
pub type Change =
  | add(List<Submission>)
  | remove(id: Int)
  | decide(id: Int, decision: Decision)
  | swap(Swap)
  | move(Move)
  | pin(id: Int, is_pinned: Bool)
  | correct(id: Int, samoan: Text, english: Text)
  | confirm_here(id: Int, position: Int, taught: Text?)
  | confirm_everywhere(written: Text, taught: Text?)
  | set_word_lists(Text)
  | set_sentences_per_lesson(Target)
  | set_examples_per_word(Target)

pub fn Desk.apply(edit self, change: Change) {
  claim promises.keeps_what_was_written(old self, self, change)
  claim promises.adds_and_removes_as_asked(old self, self, change)
  claim promises.remembers_pasted_lines(old self, self, change)
  claim promises.sets_as_asked(old self, self, change)
  claim promises.confirms_as_asked(old self, self, change)
  claim promises.carries_confirmations_over(old self, self, change)
  claim promises.decides_as_asked(old self, self, change)
  claim promises.pins_as_asked(old self, self, change)
  claim promises.swaps_and_moves_whole(old self, self, change)

  // These overlap the rules above on purpose. Each rules out a harm, in case a rule is wrong.
  claim promises.overfills_no_lesson(old self, self, change)
  claim promises.accepts_nothing_past_a_left_out_line(old self, self)
  claim promises.shifts_no_pinned_sentence(old self, self, change)

  match change {
    :add(pasted) => @add(pasted)
    :remove(id) => @sentences.retain((other, _) => other != id)
    :decide(_, :accepted(lesson)) if @places_taken(lesson) >= @sentences_per_lesson => {}
    // A line that's left out may have a set phrase that the sentence would come before.
    :decide(_, :accepted(_)) if not read_word_lists(@word_lists).left_out.is_empty() => {}
    :decide(id, decision) => if edit @sentences.get(id) is some(sentence) {
      sentence.decide(decision)
    }
    :swap(swap) => if swap.is_allowed(self) { @swap(swap) }
    :move(move) => if move.is_allowed(self) { @move(move) }
    :pin(id, is_pinned) => if edit @sentences.get(id) is some(sentence) {
      sentence.is_pinned = is_pinned and sentence.decision is :accepted(_)
    }
    :correct(id, samoan, english) => if edit @sentences.get(id) is some(sentence) {
      sentence.correct(samoan, english)
    }
    :confirm_here(id, position, taught) => if edit @sentences.get(id) is some(sentence) {
      set_or_remove(edit sentence.confirmed, position, taught)
    }
    :confirm_everywhere(written, taught) => set_or_remove(edit @confirmed, written, taught)
    :set_word_lists(text) => @word_lists = text
    :set_sentences_per_lesson(count) => @sentences_per_lesson = count
    :set_examples_per_word(count) => @examples_per_word = count
  }
}

// Whether each sentence has the decision that's given for its id, and nothing else has changed.
pub spec fn is_redecided(before: Desk, after: Desk, decision_of: fn(Int) -> Decision) -> Bool {
  identical(after, Desk { ..before, sentences: after.sentences })
    and after.sentences.size == before.sentences.size
    and every at in 0..before.sentences.size {
      id = before.sentences.key_at(at)
      sentence = Sentence { ..before.sentences.value_at(at), decision: decision_of(id) }
      after.sentences.key_at(at) == id and identical(after.sentences.value_at(at), sentence)
    }
}

// The claims of `swap`, `move` and `add` only seem to repeat those of `apply`, whose proof is built
// on them.
fn Desk.swap(edit self, swap: Swap) {
  proved require swap.is_allowed(self)
  claim is_swapped(old self, self, swap)
  claim every lesson: Int { @places_taken(lesson) == (old self).places_taken(lesson) }

  @sentences[swap.incoming].decision = @sentences[swap.outgoing].decision
  @sentences[swap.outgoing].decision = :waiting
}

fn Desk.move(edit self, move: Move) {
  proved require @sentences.get(move.id) is some(moving) and moving.decision is :accepted(_)
  proved require if move.partner is some(partner) {
    @sentences.get(partner)?.decision == :accepted(move.lesson)
  } else {
    @places_taken(move.lesson) < @sentences_per_lesson
  }

  claim is_moved(old self, self, move)
  claim every lesson: Int {
    @places_taken(lesson) <= max((old self).places_taken(lesson), @sentences_per_lesson)
  }

  if move.partner is some(partner) { @sentences[partner].decision = @sentences[move.id].decision }
  @sentences[move.id].decision = :accepted(move.lesson)
}

fn set_or_remove<K: Key + Copy + Owned>(edit confirmed: Map<K, Text>, key: K, taught: Text?) {
  if taught is some(spelling) { confirmed[key] = spelling } else { confirmed.swap_remove(key) }
}

pub fn fresh(submission: Submission) -> Sentence {
  claim result.samoan == submission.samoan and result.original == submission.samoan
  claim result.english == submission.english and result.volunteer == submission.volunteer
  claim result.decision == :waiting and result.confirmed.is_empty() and result.earlier.is_empty()
  claim not result.is_pinned

  Submission { samoan, english, volunteer } = submission
  Sentence { original: samoan, samoan, english, volunteer }
}

fn Desk.add(edit self, pasted: [Submission]) {
  claim identical(self, Desk { ..old self, sentences: @sentences, next_id: @next_id })
  claim every id, before in old @sentences {
    @sentences.get(id) is some(after) and identical(after, before)
  }

  claim every id, sentence in @sentences {
    (old @sentences).has(id) or any submission in pasted { sentence == fresh(submission) }
  }

  claim every it in pasted { is_here(self, it.samoan, it.english) }
  claim if pasted.all(it => is_here(old self, it.samoan, it.english)) { identical(self, old self) }
  claim every lesson: Int { @places_taken(lesson) == (old self).places_taken(lesson) }

  unseen = without_repeats(self, pasted)
  for done, submission in unseen {
    invariant every it in pasted { is_here_or_in(self, unseen[done..], it.samoan, it.english) }

    spec id = @next_id
    @sentences[@next_id] = fresh(submission)
    @next_id += 1
    prove @sentences.get(id) == fresh(submission)
  }
}

fn Sentence.decide(edit self, decision: Decision) {
  if decision != @decision { @is_pinned = false }
  @decision = decision
}

// A corrected sentence has to be accepted afresh.
fn Sentence.correct(edit self, samoan: Str, english: Str) {
  @confirmed = carried_over(spellings_in(@samoan), @confirmed, spellings_in(samoan))
  if samoan != @samoan or english != @english { @earlier.push((@samoan, @english)) }
  @samoan = samoan
  @english = english
  @decide(:waiting)
}

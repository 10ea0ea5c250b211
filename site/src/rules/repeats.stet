// Finds the pasted lines that are here already, so that a growing list can be pasted again.
import ./desk { Desk, Sentence }
import ./submissions { Submission }

pub spec fn is_here(desk: Desk, samoan: Text, english: Text) -> Bool {
  any _, sentence in desk.sentences { has_text(sentence, samoan, english) }
}

// Whether a sentence came from this line, or has ever read this way.
pub spec fn has_text(sentence: Sentence, samoan: Text, english: Text) -> Bool {
  (sentence.english == english and (sentence.original == samoan or sentence.samoan == samoan))
    or any version in sentence.earlier {
      version.1 == english and (sentence.original == samoan or version.0 == samoan)
    }
}

// Leaves out what's already here, letter for letter.
pub fn without_repeats(desk: Desk, pasted: [Submission]) -> List<Submission> {
  claim every submission in result { pasted.has(submission) }
  claim every submission in result { not is_here(desk, submission.samoan, submission.english) }
  claim every submission in pasted {
    is_here_or_in(desk, result, submission.samoan, submission.english)
  }

  var seen = Set<(Text, Text)>(), unseen = List<Submission>()
  for _, sentence in desk.sentences {
    invariant every text in seen { is_here(desk, text.0, text.1) }
    invariant every id, it in desk.sentences { _rest.has(id) or is_seen(seen, it) }

    add_texts(edit seen, sentence)
  }

  for submission in pasted {
    invariant every text in seen { is_here_or_in(desk, unseen, text.0, text.1) }
    invariant every it in unseen { not is_here(desk, it.samoan, it.english) }
    invariant every _, it in desk.sentences { is_seen(seen, it) }

    if seen.add((submission.samoan, submission.english)) { unseen.push(submission) }
  }

  unseen
}

fn add_texts(edit seen: Set<(Text, Text)>, sentence: Sentence) {
  claim every text: (Text, Text) {
    seen.has(text) == ((old seen).has(text) or has_text(sentence, text.0, text.1))
  }

  for (samoan, english) in sentence.earlier + [(sentence.samoan, sentence.english)] {
    seen.add((sentence.original, english))
    seen.add((samoan, english))
  }
}

spec fn is_seen(seen: Set<(Text, Text)>, sentence: Sentence) -> Bool {
  every text: (Text, Text) {
    if has_text(sentence, text.0, text.1) { seen.has(text) }
  }
}

pub spec fn is_here_or_in(desk: Desk, others: [Submission], samoan: Text, english: Text) -> Bool {
  is_here(desk, samoan, english)
    or any it in others { it.samoan == samoan and it.english == english }
}

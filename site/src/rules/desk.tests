import ./helpers { desk_after, desk_with, small_course }

test "a confirmation doesn't pass to another word when the sentence is corrected" {
  var desk = desk_with("le tama ma le tama")
  desk.apply(:confirm_here(1, 1, "tamā"))
  desk.apply(:confirm_here(1, 4, "tamā"))
  desk.apply(:correct(1, "le teine ma le tama", ""))
  expect desk.sentences[1].confirmed.keys() == [4]
  desk.apply(:correct(1, "le tama ma se tama ma le tama", ""))
  expect desk.sentences[1].confirmed.is_empty()
}

test "whatever she does can be saved and read back" (changes: List<Change>) {
  var desk = desk_with("Tālofa.\nTōfā.")
  for change in changes { desk.apply(change) }
  expect json.try_decode<Desk>(json.encode(desk)) == desk
}

fn pinned_desk() -> Desk {
  var desk = desk_with("Le fale.\nLe sami.")
  desk.apply(:set_sentences_per_lesson(1))
  for id in [1, 2] { desk.apply(:decide(id, :accepted(id))) }
  desk.apply(:pin(1, true))
  desk
}

test "a pin ends when its sentence is unpinned, taken out, corrected, returned or accepted elsewhere" {
  var desk = pinned_desk()
  desk.apply(
    each(
      Change.pin(1, false),
      Change.decide(1, :waiting),
      Change.correct(1, "Le fale.", "The house."),
      Change.decide(1, :returned("")),
      Change.decide(1, :accepted(3)),
    )
  )
  desk.apply(:decide(1, :accepted(1)))
  expect not desk.sentences[1].is_pinned
}

test "a pin outlasts new word lists, a confirmed spelling and an acceptance that's refused" {
  var desk = pinned_desk()
  desk.apply(
    each(
      Change.set_word_lists("Lesson 1\nle"),
      Change.confirm_here(1, 1, "fāle"),
      Change.decide(1, :accepted(2)),
    )
  )
  expect desk.sentences.values().map(it => it.is_pinned) == [true, false]
}

test "a waiting sentence can't be pinned" {
  var desk = desk_with("Le fale.")
  desk.apply(:pin(1, true))
  expect not desk.sentences[1].is_pinned
}

test "a course that was saved before there were pins opens with none" {
  backup = """
    \{"word_lists":"","sentences":[[1,\{"original":"Le fale.","samoan":"Le fale.","english":"",
    "volunteer":"","decision":\{"accepted":1},"confirmed":[],"earlier":[]}]],"confirmed":\{},
    "sentences_per_lesson":10,"examples_per_word":2,"next_id":2}
    """
  expect json.decode<Desk>(backup).sentences.values()
    == [Sentence { original: "Le fale.", samoan: "Le fale.", decision: :accepted(1) }]
}

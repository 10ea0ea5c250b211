import json
import ./helpers { desk_with }
import ./submissions { read_paste }

test "a sentence that's pasted again is left out, unless a mark or its English differs" {
  var desk = desk_with("Le tama. | The boy.\nLe tama. | The boy.")
  desk.apply(
    :add(read_paste("Le tama. | The boy.\nLe tamā. | The boy.\nLe tama. | A boy.", "").submissions)
  )
  expect desk.sentences.values().map(it => "{it.samoan} {it.english}")
    == ["Le tama. The boy.", "Le tamā. The boy.", "Le tama. A boy."]
}

test "a correction keeps the original, which isn't added again" {
  var desk = desk_with("Talofa.")
  desk.apply(:decide(1, :accepted(1)))
  desk.apply(:correct(1, "Tālofa.", ""))
  desk.apply(:add(read_paste("Talofa.", "").submissions))
  expect desk.sentences.values()
    == [Sentence { original: "Talofa.", samoan: "Tālofa.", earlier: [("Talofa.", "")] }]
}

// There are few texts, so that pasted lines often match corrections as well as each other.
type Small = Int where 1 <= it <= 3
type Step = paste(Small, Small) | correct(id: Small, samoan: Small, english: Small) | reload

test "whatever she has corrected since, pasting the same lines again adds nothing" (
  steps: List<Step>,
) {
  var lines = "Samoan 1 | English 1"
  var desk = desk_with(lines)
  for step in steps {
    match step {
      :paste(samoan, english) => {
        lines.add("\nSamoan {samoan} | English {english}")
        desk.apply(:add(read_paste(lines, "").submissions))
      }
      :correct(id, samoan, english) =>
        desk.apply(:correct(id, "Samoan {samoan}", "English {english}"))
      :reload => desk = json.decode<Desk>(json.encode(desk))
    }

    expect without_repeats(desk, read_paste(lines, "").submissions) == []
  }
}

test "a line that was left out for matching a correction stays out after another" {
  var desk = desk_with("Le fale. | The hose.")
  desk.apply(:correct(1, "Le fale.", "The house."))
  pasted = read_paste("Le fale. | The hose.\nLe fale. | The house.", "").submissions
  expect without_repeats(desk, pasted) == []
  desk.apply(:correct(1, "Le fale!", "A house."))
  expect without_repeats(desk, pasted) == []
  desk.apply(:remove(1))
  expect without_repeats(desk, pasted) == pasted
}

test "in a backup that kept no earlier English, its English counts as what was pasted" {
  backup = """
    \{"word_lists":"","sentences":[[1,\{"original":"Le fāle.","samoan":"Le fale.","english":"The hose.",
    "volunteer":"Mele","decision":\{"accepted":1},"confirmed":[]}]],"confirmed":\{},
    "sentences_per_lesson":10,"examples_per_word":2,"next_id":2}
    """
  var desk = json.decode<Desk>(backup)
  pasted = read_paste("Le fāle. | The hose.\nLe fāle. | A house.", "").submissions
  expect without_repeats(desk, pasted) == pasted[1..]
  desk.apply(:correct(1, "Le fale.", "The house."))
  expect without_repeats(desk, pasted) == pasted[1..]
}

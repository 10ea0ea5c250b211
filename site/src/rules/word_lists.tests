import ./helpers { board_after }
import ./word_lists/problems { Trouble }

fn listing(text: Str) -> List<Text> {
  read_word_lists(text).course
    .entries_in_order()
    .map(it => "{it.lesson} {it.kind.name} {it.written}={it.meaning}")
}

fn troubles(text: Str) -> List<(Int, Trouble)> {
  read_word_lists(text).problems.map(problem => (problem.line, problem.trouble))
}

fn flagged(text: Str) -> List<Int> { troubles(text).map(trouble => trouble.0) }

fn headings(text: Str) -> List<Text> {
  read_word_lists(text).course.lessons.map(it => it.heading())
}

fn ready_from(text: Str, sentence: Str) -> Int? {
  board_after(sentence, [:set_word_lists(text)]).cards[0].reading.earliest
}

test "words, names and set phrases are read with their lessons and meanings" {
  text =
    "Lesson 1: Greetings\r\nʻO ā mai ʻoe? = how are you, friend\r\nʻioe, leai\n\n---\nNames: Sina\n"
      + "## LESONA 2\ntamā\tfather\ntinā - mother\nfale (house)"
  expect listing(text) == [
    "1 word ʻioe=",
    "1 word leai=",
    "1 name Sina=",
    "1 phrase ʻO ā mai ʻoe=how are you, friend",
    "2 word tamā=father",
    "2 word tinā=mother",
    "2 word fale=(house)",
  ]
  expect read_word_lists(text).course.lessons.map(it => it.heading())
    == ["Lesson 1: Greetings", "Lesson 2"]
  expect troubles(text) == []
}

test "lessons go by their numbers, and a repeated word belongs to the earlier one" {
  text = "Lesson 10\nfale = building\ntamā\nLesson 9\nFale = house\ntama"
  expect listing(text) == ["9 word Fale=house", "9 word tama=", "10 word tamā="]
  expect read_word_lists(text).course.lessons.map(it => it.number) == [9, 10]
  expect troubles(text) == [(2, :repeated("fale", 9))]
}

test "a set phrase that's listed twice counts from the earlier lesson too" {
  text = "Lesson 3\nfale maʻi = clinic\nLesson 2\nFale  ma'i = hospital\nfalemaʻi"
  expect listing(text) == ["2 word falemaʻi=", "2 phrase Fale  ma'i=hospital"]
  expect troubles(text) == [(2, :repeated("fale maʻi", 2))]
  expect ready_from(text, "Fale maʻi.") == 2
}

test "words under a heading that can't be read don't join the lesson above" {
  heading = each(
    "Lesson Two",
    "Lesona Lua",
    "Lesson 1b",
    "Lesson 2 = Food",
    "Lesson 2 = Food = Meaʻai",
    "Lesson Two = Food",
    "Lesona Lua = Lesson Two",
    "== Lesson Two ==",
    "Lesson #2 = Food",
    "Lesson\u{A0}2 = Food",
    "Lesson 2–3",
    "Lesson 1.2",
    "Part 2",
    "2. Food",
    "== Lesson 2 ==",
    "- Lesson 2",
    "•\tLesona Lua",
    "1) Lesson 2 = Food",
    "# Food",
    "Lesson 99999999999999999999",
  )
  text = "Lesson 1\nfale\n{heading}\ntalo"
  expect listing(text) == ["1 word fale="]
  expect troubles(text) == [(3, :unclear_heading), (4, :no_lesson)]
}

test "a line with a soft break in it is flagged, and ends the lesson" {
  text = "Lesson 1\nfale\u{2028}\nle: the\u{2028}Lesson 2\ntalo"
  expect listing(text) == ["1 word fale="]
  expect troubles(text) == [(3, :soft_break), (4, :no_lesson)]
}

expect listing("Lesson 1\nLesona (n.) = lesson\nlesona muamua = first lesson")
  == ["1 word Lesona=(n.) = lesson", "1 phrase lesona muamua=first lesson"]

test "lesson numbers that start again in each unit are flagged, with their words" {
  text = "Unit 1\nLesson 1\nle\nLesson 2\nfale\nUnit 2\nLesson 1\ntalo\nLesson 2\nfaʻi"
  expect listing(text) == ["1 word le=", "2 word fale="]
  expect flagged(text) == [7, 8, 9, 10]
  expect read_word_lists(text).problems[0].message("Lesson")
    == "The heading on line 2 already has this number. Number the lessons straight through."
  expect ready_from(text, "Le fale.") == 2 and ready_from(text, "Le talo.") is none
}

test "a unit is no lesson if the lists have lessons, and it ends the one above" {
  text = "Unit 1\nLesson 1\nle\nLesson 2\nfale\nUnit 2: Food\ntalo\nLesson 3\nfaʻi"
  expect headings(text) == ["Lesson 1", "Lesson 2", "Lesson 3"]
  expect listing(text) == ["1 word le=", "2 word fale=", "3 word faʻi="]
  expect flagged(text) == [7]
  expect ready_from(text, "Le faʻi.") == 3 and ready_from(text, "Le talo.") is none
}

test "weeks head the lessons if nothing else does" {
  text = "Week 2\nfale\nWeek 1\nle"
  expect flagged(text) == [] and ready_from(text, "Le fale.") == 2
}

test "a label isn't taught as a word, and its words don't join the lesson above" {
  text = """
    Lesson 1
    le, fale, maʻi
    Lesson 2
    Phrases: fale maʻi
    Lesson 3
    Food
    talo
    Lesson 4
    sami: sea
    DVD = disc
    Names: John
    """
  expect troubles(text) == [(4, :unclear_heading), (6, :unclear_heading), (7, :no_lesson)]
  expect headings(text) == ["Lesson 1", "Lesson 2", "Lesson 3", "Lesson 4"]
  expect listing(text) == [
    "1 word le=",
    "1 word fale=",
    "1 word maʻi=",
    "4 word sami=sea",
    "4 word DVD=disc",
    "4 name John=",
  ]
}

test "the word for a lesson, and a numeral, can still be taught" {
  expect listing("Lesson 1\nlesona, tusi\n5 = lima\nlima: 5")
    == ["1 word lesona=", "1 word tusi=", "1 word 5=lima", "1 word lima=5"]
}

test "a line goes on after a meaning in brackets and a comma" {
  text = """
    Lesson 1
    tama (boy), teine (girl, daughter), fale
    Names: Pita (a boy), Mele
    alu (pl. ō) = go, leave
    """
  expect flagged(text) == []
  expect listing(text) == [
    "1 word tama=(boy)",
    "1 word teine=(girl, daughter)",
    "1 word fale=",
    "1 name Pita=(a boy)",
    "1 name Mele=",
    "1 word alu=(pl. ō) = go, leave",
  ]
}

test "a set phrase isn't swallowed by the meaning of what's before it" {
  top = "Lesson 1\nle, fale, maʻi\nLesson 2\n"
  expect ready_from("{top}tama (boy); fale maʻi (hospital)", "Le fale maʻi.") == 2
  expect troubles("{top}Phrases: fale maʻi = hospital") == [(4, :unclear_heading)]
}

test "a line with more than one = is left out, and the lesson goes on" {
  text = "Lesson 1\nsami = sea, vai = water\nle = the"
  expect flagged(text) == [2] and listing(text) == ["1 word le=the"]
  expect read_word_lists(text).problems[0].message("Lesson")
    == "This has more than one “=”, so it’s left out. Give each word a line of its own."
}

test "a line with = whose set phrase can't be Samoan is left out whole, and the lesson goes on" {
  text = "Lesson 1\nPart 2 = Food\nsami, le DVD = disc\nNames: John Smith = a man\nle = the"
  expect troubles(text) == [(2, :odd_phrase("Part 2")), (3, :odd_phrase("le DVD"))]
  expect listing(text) == ["1 word le=the", "1 name John Smith=a man"]
}

test "a list's bullets and numbers are no part of its entries" {
  text = "Lesson 1\n1. tālofa = hello\n2) leai = no\n• fale = house\n5 = lima"
  expect listing(text)
    == ["1 word tālofa=hello", "1 word leai=no", "1 word fale=house", "1 word 5=lima"]
  expect flagged(text) == [] and ready_from(text, "Leai.") == 1
}

test "the letters of a lettered list aren't taught, nor is a second list mark" {
  text = "Lesson 1\ne. fale = house\no) tama = boy\n- 1. le = the\nLesson 2\ne = by"
  expect listing(text) == ["1 word fale=house", "1 word tama=boy", "1 word le=the", "2 word e=by"]
  expect flagged(text) == [] and ready_from(text, "E le tama.") == 2
}

test "a list's number needs no space before its word" {
  text = "Lesson 1\n1.fale = house\n2)ʻai = eat\n5 = lima"
  expect listing(text) == ["1 word fale=house", "1 word ʻai=eat", "1 word 5=lima"]
  expect flagged(text) == [] and ready_from(text, "ʻAi.") == 1
}

expect listing("Lesson 1\n-ga = ending\n2)leai = no") == ["1 word -ga=ending", "1 word leai=no"]

expect listing("Lesson 1\nʻioe, ia (yes), leai (no),")
  == ["1 word ʻioe=(yes)", "1 word ia=(yes)", "1 word leai=(no)"]

test "lines that only may hide a heading or more entries aren't flagged" {
  text = "Lesson 1\nHome\nMataupu Lua\nMataupu Tolu = Food\ntama (boy) teine (girl)"
  expect flagged(text) == []
    and listing(text) == [
      "1 word Home=",
      "1 word tama=(boy) teine (girl)",
      "1 phrase Mataupu Lua=",
      "1 phrase Mataupu Tolu=Food",
    ]
}

expect listing("Lesson 1\nalu/ō = go") == ["1 word alu=go", "1 word ō=go"]

expect troubles("fale\nLesson 1\n= house") == [(1, :no_lesson), (3, :no_word)]

test "any text can be read, and every entry is in a lesson" (parts: List<Text>) {
  course = read_word_lists("Lesson 1\n" + parts.join("\nLesson ")).course
  expect course.entries_in_order().all(entry => course.has_lesson(entry.lesson))
}

test "a name and a word with one spelling are warned of once, and leave no line out" {
  text = "Lesson 1\nmanu\nNames: Aso Sā\nLesson 2\nNames: Manu\naso sā\nLesson 3\nNames: Manu\nmanu"
  expect listing(text) == ["1 word manu=", "1 name Aso Sā=", "1 name Manu=", "2 phrase aso sā="]
  expect flagged(text) == [5, 6, 8, 9] and read_word_lists(text).left_out == []
  expect troubles(text)[2..] == [(8, :repeated("Manu", 1)), (9, :repeated("manu", 1))]
  expect read_word_lists(text).problems[1].message("Lesson")
    == "“aso sā” is listed both as a name and as a set phrase. "
      + "Where it begins with a capital, it’s the name, which counts from Lesson 1 and is no example. "
      + "Otherwise it’s the set phrase, from Lesson 2. Sentences that differ in this way aren’t copies."
}

test "a fraction or a wide digit is no sign of a heading, but an = doesn't vouch for its phrase" {
  phrase = each("le ½", "le ２")
  bare = "Lesson 1\n{phrase}\nfale"
  expect flagged(bare) == [] and listing(bare) == ["1 word fale=", "1 phrase {phrase}="]
  with_meaning = "Lesson 1\n{phrase} = some\nfale"
  expect flagged(with_meaning) == [2] and listing(with_meaning) == ["1 word fale="]
}

test "a plain digit is a sign of a heading" {
  text = "Lesson 1\nle 2\nfale"
  expect flagged(text) == [2, 3] and listing(text) == []
}

test "a dash, a bracket, a slash or a heading's title can hide a set phrase, with no flag" {
  text = """
    Lesson 1
    sami - sea, fale maʻi - hospital
    faʻafetai (tele) lava
    manuia le aso/pō
    Lesson 2\ttalo\ttaro
    """
  expect flagged(text) == [] and headings(text) == ["Lesson 1", "Lesson 2: talo\ttaro"]
  expect listing(text) == [
    "1 word sami=sea, fale maʻi - hospital",
    "1 word faʻafetai=(tele) lava",
    "1 word pō=",
    "1 phrase manuia le aso=",
  ]
}

test "a lesson lists what's one word, then names that are spelled like words, and then the rest" {
  text = "Lesson 1\nNames: Aso Sā, Mata Afa, Manu, Sina\naso sā, manu, le, fale maʻi"
  expect listing(text) == [
    "1 name Sina=",
    "1 word manu=",
    "1 word le=",
    "1 name Aso Sā=",
    "1 name Manu=",
    "1 name Mata Afa=",
    "1 phrase aso sā=",
    "1 phrase fale maʻi=",
  ]
}

test "a long vowel mark or a glottal stop makes another word" {
  expect spelling_of("tama") != spelling_of("tamā")
  expect spelling_of("ai") != spelling_of("ʻai")
  expect spelling_of("lou") != spelling_of("lo'u")
  expect spelling_of("ʻaiga") != spelling_of("ʻāiga")
  expect spelling_of("tamâ") != spelling_of("tamā")
}

test "the way that a word was typed doesn't" {
  expect spelling_of(each("LOʻU", "lo'u", "Lo’u", "lo‘u", "lo`u")) == "loʻu"
}

expect spelling_of("TAMA\u{304}") == "tamā"
expect spelling_of("ta\u{AD}mā\u{200B}") == "tamā"
expect bare_letters("ʻāiga") == "aiga"
expect capitalized_like("Aiga", "ʻāiga") == "ʻĀiga"
expect capitalized_like("'O", "o") == "O"
expect capitalized_like("Fa'aSa\u{304}\u{AD}mOa", "faʻasāmoa") == "FaʻaSāmOa"
expect capitalized_like("talofa", "tālofa") == "tālofa"

type Sound =
  | short_a
  | long_a
  | short_e
  | long_e
  | short_i
  | long_i
  | short_o
  | long_o
  | short_u
  | long_u
  | glottal
  | t

table ways_to_type(sound: Sound) -> List<Text> {
  :short_a => ["a", "A"]
  :long_a  => ["ā", "Ā", "a\u{304}", "A\u{304}"]
  :short_e => ["e", "E"]
  :long_e  => ["ē", "Ē", "e\u{304}"]
  :short_i => ["i", "I"]
  :long_i  => ["ī", "Ī", "I\u{304}"]
  :short_o => ["o", "O"]
  :long_o  => ["ō", "Ō", "o\u{304}"]
  :short_u => ["u", "U"]
  :long_u  => ["ū", "Ū", "u\u{AD}\u{304}"]
  :glottal => ["ʻ", "'", "’", "‘", "ʼ", "ʽ", "`", "´", "‛", "′", "＇"]
  :t       => ["t", "T"]
}

fn typed(keys: [(Sound, u8)]) -> Text {
  keys.map(((sound, way)) => ways_to_type(sound)[Int(way) % ways_to_type(sound).size]).join("")
}

test "changing one sound changes the spelling, and retyping it doesn't" (
  before: List<(Sound, u8)>,
  one: (Sound, u8),
  other: (Sound, u8),
  after: List<(Sound, u8)>,
) {
  first = spelling_of(typed(before + [one] + after))
  second = spelling_of(typed(before + [other] + after))
  expect (first == second) == (one.0 == other.0)
  expect first != spelling_of(typed(before + after))
}

// This tells apart words whose marks are only in different places, such as "tāma" and "tamā".
test "every word of three sounds is spelled as those sounds, however it's typed" {
  for first in Sound.all {
    for second in Sound.all {
      for third in Sound.all {
        sounds = [first, second, third]
        spelled = sounds.map(sound => ways_to_type(sound)[0]).join("")
        for way in u8(0)..11 {
          expect spelling_of(typed(sounds.map(sound => (sound, way)))) == spelled
        }
      }
    }
  }
}

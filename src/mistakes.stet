// What can be wrong with a formula or a name, whether it's a question or a student's answer.

pub type Topic =
  | ion
  | charge
  | subscript
  | brackets
  | water
  | element
  | prefix
  | symbol
  | notation
  | acid

// Small letters and spaces, which can't spell a formula or a numeral.
pub spec fn is_words(text: [u8]) -> Bool {
  every b in text { b is 'a'..='z' | ' ' }
}

// A message never repeats a whole formula or a numeral that the user typed. If it did, the program
// would be printing an unbalanced formula, or a numeral on a metal that takes none.
pub type Mistake { pub readonly topic: Topic, pub readonly message: Text }

// The bracket in iron(III) or Ca(OH)2 comes straight after a letter. In prose it never does.
pub spec fn is_prose(text: [u8]) -> Bool {
  every at, b in text {
    if b == '(' { at > 0 and text[at - 1] is ' ' | '"' }
  }
}

pub fn Mistake.new(topic: Topic, take message: Text) -> Mistake {
  proved require is_prose(message.bytes)

  Mistake { topic, message }
}

// Ends in the names of the compounds that the table can't tell apart, which keep their numerals.
pub fn unsettled(lead: Str, names: [Text]) -> Mistake {
  proved require is_prose(lead.bytes)

  Mistake { topic: :ion, message: "{lead} {names.join(" or ")}" }
}

// Refuses a formula or a name that several compounds share.
pub fn tie(readings: [Text]) -> Mistake {
  unsettled("the table doesn't settle whether this is", readings)
}

pub Mistake is Shown {
  fn text(self) -> Text { "{@topic.name}: {@message}" }
}

pub fn unlisted_cation(word: Str) -> Mistake {
  proved require is_words(word.bytes)

  Mistake(:ion, "{word} isn't a positive ion in the table")
}

// Describes a character that has no place in the input, in a way that's safe for a terminal.
pub fn stray(character: Char, place: Str) -> Mistake {
  proved require is_words(place.bytes)

  shown = if character.is_unsafe_to_print() { "a control character" } else { "\"{character}\"" }
  Mistake(:notation, "{shown} doesn't belong in {place}")
}

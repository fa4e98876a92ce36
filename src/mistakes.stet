// What can be wrong with a formula or a name, whether it's a question or a student's answer.

pub type Topic = ion | charge | subscript | brackets | water | element | prefix | symbol | notation

// Small letters and spaces, which can't spell a formula or a numeral.
pub spec fn is_words(text: [u8]) -> Bool {
  every b in text { b is 'a'..='z' | ' ' }
}

// A message never repeats a whole formula or a numeral that the user typed. If it did, the program
// would be printing an unbalanced formula, or a numeral on a metal that takes none.
pub data Mistake { topic: Topic, message: Text }

pub fn Mistake.new(topic: Topic, take message: Text) -> Mistake { Mistake { topic, message } }

pub Mistake is Shown {
  fn text(self) -> Text { "{@topic.name}: {@message}" }
}

// Describes a character that has no place in the input, in a way that's safe for a terminal.
pub fn stray(character: Char, place: Str) -> Mistake {
  shown = if character.is_unsafe_to_print() { "a control character" } else { "\"{character}\"" }
  Mistake(:notation, "{shown} doesn't belong in {place}")
}

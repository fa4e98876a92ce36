// Any name may begin with the word anhydrous, which says that there's no water.
import ./acids
import ./hydrates
import ./ions { Table }
import ./mistakes { Mistake }

// Returns the words after an opening anhydrous, or all of them if there's none.
pub fn skip(words: [Text]) -> [Text] {
  if words.first() == "anhydrous" { words[1..] } else { words }
}

// Removes anhydrous from a whole name's words, unless it's a part of the name itself.
pub fn take_off(ion_table: Table, edit words: List<Text>) {
  claim every word in words { (old words).has(word) }

  rest = skip(words)
  if rest.size == words.size or rest.is_empty() or is_table_name(ion_table, words) { return }
  if rest.any(word => hydrates.counts_water(word)) {
    fail Mistake(:water, "anhydrous says that there's no water, but another word counts some")
  }

  _ = words.remove(0)
}

// Whether the words, apart from their water, name one of the table's salts or acids. An acid's name
// that's made by rule counts, since an ion named anhydrite gives anhydrous acid.
fn is_table_name(ion_table: Table, words: [Text]) -> Bool {
  require words.size > 1

  dry = if hydrates.counts_water(words[words.size - 1]) { words[..words.size - 1] } else { words }
  ion_table.has_ions_named(dry[0], dry[1..].join(" "))
    or not acids.with_name(ion_table, dry.join(" ")).is_empty()
}

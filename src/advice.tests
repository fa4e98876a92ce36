// Checks that the marks agree with the right answer that's shown below them, whatever the compound.
import sim
import ./compounds { Compound }
import ./draw_helpers { draw_compounds }
import ./helpers { built_in }
import ./hydrates { Water }
import ./name_marking

// A name's words, without its numeral.
fn words_of(name: Str) -> List<Text> { name.words().map(word => "{word.cut('(').0}") }

// The ways that a student gets one word of a name wrong.
type Slip = prefix | ending | other_word

fn Slip.spoil(self, word: Str) -> Text {
  match self {
    :prefix => "{sim.one_of(["mono", "di", "tri", "deca"])}{word}"
    :ending => "{word}{sim.one_of(["ate", "ium", "s"])}"
    :other_word => sim.one_of(["gas", "acid", "rust"].filter(other => other != word))
  }
}

// Returns the words that a message tells the student to write.
fn advised_words(message: Str) -> List<Text> {
  for lead in ["write ", "written ", "usual name, "] {
    (_, some(advice)) = message.cut_text(lead) else continue
    return words_of(advice.cut_text(" and not ").0.trim_suffix(" here"))
  }

  []
}

test advised_words {
  "for 2 atoms of nitrogen, write dinitrogen"                       => ["dinitrogen"]
  "the second element is oxygen, written dioxide here"              => ["dioxide"]
  "prefixes don't count ions, so write chloride and not dichloride" => ["chloride"]
  "this compound goes by its usual name, ammonia"                   => ["ammonia"]
  "SO4 is sulfate, but sulfite is SO3"                              => []
}

test "a word that I'm told to write is in the name that I'm shown" (water: Water) {
  ion_table = built_in()
  for wanted in draw_compounds(ion_table, sim.one_of([Water.dry, water])) {
    shown = words_of(wanted.name(ion_table))
    var words = shown.map(word => sim.one_of([word, sim.one_of(Slip.all).spoil(word)]))
    words[0].add(sim.one_of(["", "", "(II)"]))
    answer = words.first_items(1 + Sim.below(words.size)).join(" ")
    for mistake in name_marking.mark(ion_table, wanted, answer) {
      expect advised_words(mistake.message).all(word => shown.has(word))
    }
  }
}

test "if I get one word wrong, only that word is blamed" (slip: Slip, water: Water) {
  ion_table = built_in()
  for wanted in draw_compounds(ion_table, sim.one_of([Water.dry, water])) {
    shown = Compound { ..wanted, water: :dry }.name(ion_table)
    var words = shown.words().map(word => "{word}")
    at = Sim.below(words.size)
    words[at] = slip.spoil(words[at])
    answer = words.join(" ")
    found = name_marking.mark(ion_table, wanted, answer + wanted.water.name_ending())

    // A prefix can make the full name, as in hydrogen monochloride.
    if wanted.substance is :molecular(molecule) and answer == molecule.prefix_name() {
      expect found == []
      continue
    }

    expect found.size == 1
    advised = advised_words(found[0].message)
    expect advised.is_empty() or advised.has(words_of(shown)[at])
  }
}

// The names that a negative ion gives its acid.
import ./elements { Element }
import ./ions { Ion, Name }
import ./notation { Term }

pub table Rule | ending: Str | before: Str | after: Str | reason: Str {
  ate          | "ate"       | ""          | "ic"       | "-ate becomes -ic"
  ite          | "ite"       | ""          | "ous"      | "-ite becomes -ous"
  ide          | "ide"       | "hydro"     | "ic"       | "-ide becomes hydro- and -ic"
}

// Hydroxide, oxide and nitride also end in -ide, but have no acids.
const hydro_elements: List<Element> = [
  :fluorine,
  :chlorine,
  :bromine,
  :iodine,
  :sulfur,
  :selenium,
  :tellurium,
]

pub const cyanide_spelling: List<Term> = [Term { element: :carbon }, Term { element: :nitrogen }]

// There's no rule if the table gave the name.
pub data AcidName { words: Name, rule: Rule? }

pub fn ends_in_acid(words: Str) -> Bool { words == "acid" or words.ends_with(" acid") }

// Returns every name that's accepted. The first is the one that's written.
pub fn of(anion: Ion) -> List<AcidName> {
  if not anion.acid_names.is_empty() {
    return anion.acid_names.map(words => AcidName { words, rule: none })
  }

  // What the other names give is never written, so they're no use without the first.
  written = by_rule(anion, anion.name) else return []
  [written] + anion.other_names.filter_map(name => by_rule(anion, name))
}

fn by_rule(anion: Ion, name: Name) -> AcidName? {
  if name.has(' ') { return none }
  rule = try Rule.all.first_where(rule => name.ends_with(rule.ending))
  if rule is :ide and not takes_hydro(anion) { return none }
  stem = name.trim_suffix(rule.ending)
  AcidName { words: "{rule.before}{stem}{added_syllable(stem)}{rule.after} acid", rule }
}

fn takes_hydro(anion: Ion) -> Bool {
  anion.spellings().any(
    spelling => spelling == cyanide_spelling
      or hydro_elements.any(element => spelling == [Term { element }])
  )
}

fn added_syllable(stem: Str) -> Str {
  if stem.ends_with("sulf") or stem.ends_with("sulph") { return "ur" }
  if stem.ends_with("phosph") { "or" } else { "" }
}

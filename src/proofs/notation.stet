// Shows that a formula's text can be read in only one way.
part of notation

spec fn begins_outside(text: [u8], low: u8, high: u8) -> Bool {
  text.size == 0 or not low <= text[0] <= high
}

// Whether the text is empty, or begins with a capital or a bracket.
spec fn begins_afresh(text: [u8]) -> Bool {
  begins_outside(text, 'a', 'z') and begins_outside(text, '0', '9')
}

proof fn symbol_has_one_capital(element: Element) {
  claim element.symbol.size > 0 and element.symbol.bytes[0] is 'A'..='Z'
  claim every c in element.symbol.bytes[1..] { 'a' <= c <= 'z' }
}

proof fn same_symbol(a: Element, b: Element) {
  require a.symbol == b.symbol
  claim a == b
}

proof fn same_term(a: Term, after_a: [u8], b: Term, after_b: [u8]) {
  require term_text(a) + after_a == term_text(b) + after_b
  require begins_afresh(after_a), begins_afresh(after_b)
  claim a == b and after_a == after_b

  symbol_has_one_capital(a.element)
  symbol_has_one_capital(b.element)
  same_symbol(a.element, b.element)
}

proof fn first_term(terms: [Term]) {
  claim if terms.size > 0 {
    terms_text(terms) == term_text(terms[0]) + terms_text(terms[1..])
      and terms_text(terms).size > 0
      and terms_text(terms)[0] is 'A'..='Z'
  }

  if terms.size > 0 { symbol_has_one_capital(terms[0].element) }
}

proof fn same_terms(a: [Term], b: [Term]) {
  require terms_text(a) == terms_text(b)
  claim a == b
  decreases a.size

  first_term(a)
  first_term(b)
  if a.size > 0 and b.size > 0 {
    same_term(a[0], terms_text(a[1..]), b[0], terms_text(b[1..]))
    same_terms(a[1..], b[1..])
  }
}

proof fn part_begins(part: Part) {
  claim part_text(part).size > 0
  claim if part is :bare(_) { part_text(part)[0] is 'A'..='Z' } else { part_text(part)[0] == '(' }
}

proof fn same_part(a: Part, after_a: [u8], b: Part, after_b: [u8]) {
  require part_text(a) + after_a == part_text(b) + after_b
  require begins_afresh(after_a), begins_afresh(after_b)
  claim a == b and after_a == after_b

  part_begins(a)
  part_begins(b)
  if a is :bare(one) and b is :bare(other) { same_term(one, after_a, other, after_b) }
  if a is :bracketed(one, _) and b is :bracketed(other, _) { same_terms(one, other) }
}

proof fn first_part(parts: [Part]) {
  claim begins_afresh(parts_text(parts)) and (parts_text(parts).size == 0) == (parts.size == 0)
  claim if parts.size > 0 {
    parts_text(parts) == part_text(parts[0]) + parts_text(parts[1..])
  }

  if parts.size > 0 {
    part_begins(parts[0])
    prove parts_text(parts) == part_text(parts[0]) + parts_text(parts[1..])
  }
}

// Two formulas with the same text have the same symbols, subscripts and brackets.
pub proof fn text_has_one_reading(a: [Part], b: [Part]) {
  require parts_text(a) == parts_text(b)
  claim a == b
  decreases a.size

  first_part(a)
  first_part(b)
  if a.size > 0 and b.size > 0 {
    first_part(a[1..])
    first_part(b[1..])
    same_part(a[0], parts_text(a[1..]), b[0], parts_text(b[1..]))
    text_has_one_reading(a[1..], b[1..])
  }
}

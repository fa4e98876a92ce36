// Shows that a formula's text can be read in only one way.
part of notation

spec fn begins_outside(text: [u8], low: u8, high: u8) -> Bool {
  text.size == 0 or not low <= text[0] <= high
}

// Whether the text is empty, or begins with a capital or a bracket.
spec fn begins_afresh(text: [u8]) -> Bool {
  begins_outside(text, 'a', 'z') and begins_outside(text, '0', '9')
}

// A run of digits or of small letters ends at the first byte that's neither.
proof fn same_run(a: [u8], after_a: [u8], b: [u8], after_b: [u8], low: u8, high: u8) {
  require a + after_a == b + after_b
  require every c in a { low <= c <= high }, every c in b { low <= c <= high }
  require begins_outside(after_a, low, high), begins_outside(after_b, low, high)
  claim a == b and after_a == after_b

  if a.size < b.size { prove (a + after_a)[a.size] == b[a.size] }
  if b.size < a.size { prove (b + after_b)[b.size] == a[b.size] }
  prove a == (a + after_a)[..a.size] and after_a == (a + after_a)[a.size..]
}

proof fn subscript_is_digits(count: Count) {
  claim every c in subscript_text(count) { '0' <= c <= '9' }
}

proof fn same_subscript(a: Count, after_a: [u8], b: Count, after_b: [u8]) {
  require subscript_text(a) + after_a == subscript_text(b) + after_b
  require begins_afresh(after_a), begins_afresh(after_b)
  claim a == b and after_a == after_b

  subscript_is_digits(a)
  subscript_is_digits(b)
  same_run(subscript_text(a), after_a, subscript_text(b), after_b, '0', '9')
  distinct_ints_print_differently(a, b)
}

proof fn symbol_has_one_capital(element: Element) {
  claim element.symbol.size > 0 and element.symbol.bytes[0] is 'A'..='Z'
  claim every c in element.symbol.bytes[1..] { 'a' <= c <= 'z' }
}

proof fn same_symbol(a: Element, b: Element) {
  require a.symbol == b.symbol
  claim a == b
}

proof fn same_term(a: Term, after_a: [u8], b: Term, after_b: [u8]) {
  require term_text(a) + after_a == term_text(b) + after_b
  require begins_afresh(after_a), begins_afresh(after_b)
  claim a == b and after_a == after_b

  symbol_has_one_capital(a.element)
  symbol_has_one_capital(b.element)
  subscript_is_digits(a.count)
  subscript_is_digits(b.count)
  (one, other) = (a.element.symbol.bytes, b.element.symbol.bytes)
  (rest_a, rest_b) = (subscript_text(a.count) + after_a, subscript_text(b.count) + after_b)
  prove one + rest_a == other + rest_b
  prove one[0] == (one + rest_a)[0] and one[1..] + rest_a == (one + rest_a)[1..]
  prove other[0] == (other + rest_b)[0] and other[1..] + rest_b == (other + rest_b)[1..]
  same_run(one[1..], rest_a, other[1..], rest_b, 'a', 'z')
  prove one == [one[0]] + one[1..] and other == [other[0]] + other[1..]
  same_symbol(a.element, b.element)
  same_subscript(a.count, after_a, b.count, after_b)
}

proof fn first_term(terms: [Term]) {
  claim if terms.size > 0 {
    terms_text(terms) == term_text(terms[0]) + terms_text(terms[1..])
      and terms_text(terms).size > 0
      and terms_text(terms)[0] is 'A'..='Z'
  }

  if terms.size > 0 { symbol_has_one_capital(terms[0].element) }
}

proof fn same_terms(a: [Term], b: [Term]) {
  require terms_text(a) == terms_text(b)
  claim a == b
  decreases a.size

  first_term(a)
  first_term(b)
  if a.size > 0 and b.size > 0 {
    first_term(a[1..])
    first_term(b[1..])
    same_term(a[0], terms_text(a[1..]), b[0], terms_text(b[1..]))
    same_terms(a[1..], b[1..])
    prove a == [a[0]] + a[1..] and b == [b[0]] + b[1..]
  }
}

proof fn part_begins(part: Part) {
  claim part_text(part).size > 0
  claim if part is :bare(_) { part_text(part)[0] is 'A'..='Z' } else { part_text(part)[0] == '(' }

  if part is :bare(term) { symbol_has_one_capital(term.element) }
}

proof fn same_part(a: Part, after_a: [u8], b: Part, after_b: [u8]) {
  require part_text(a) + after_a == part_text(b) + after_b
  require begins_afresh(after_a), begins_afresh(after_b)
  claim a == b and after_a == after_b

  part_begins(a)
  part_begins(b)
  prove part_text(a)[0] == (part_text(a) + after_a)[0] and part_text(a)[0] == part_text(b)[0]
  if a is :bare(one) and b is :bare(other) { same_term(one, after_a, other, after_b) }
  if a is :bracketed(one, count_a) and b is :bracketed(other, count_b) {
    (rest_a, rest_b) = (subscript_text(count_a) + after_a, subscript_text(count_b) + after_b)
    prove terms_text(one) + ([')'] + rest_a) == (part_text(a) + after_a)[1..]
    prove terms_text(other) + ([')'] + rest_b) == (part_text(b) + after_b)[1..]
    same_run(terms_text(one), [')'] + rest_a, terms_text(other), [')'] + rest_b, '0', 'z')
    same_terms(one, other)
    prove rest_a == ([')'] + rest_a)[1..] and rest_b == ([')'] + rest_b)[1..]
    same_subscript(count_a, after_a, count_b, after_b)
  }
}

proof fn first_part(parts: [Part]) {
  claim begins_afresh(parts_text(parts)) and (parts_text(parts).size == 0) == (parts.size == 0)
  claim if parts.size > 0 {
    parts_text(parts) == part_text(parts[0]) + parts_text(parts[1..])
  }

  if parts.size > 0 {
    part_begins(parts[0])
    prove parts_text(parts) == part_text(parts[0]) + parts_text(parts[1..])
  }
}

// Two formulas with the same text have the same symbols, subscripts and brackets.
pub proof fn text_has_one_reading(a: [Part], b: [Part]) {
  require parts_text(a) == parts_text(b)
  claim a == b
  decreases a.size

  first_part(a)
  first_part(b)
  if a.size > 0 and b.size > 0 {
    first_part(a[1..])
    first_part(b[1..])
    same_part(a[0], parts_text(a[1..]), b[0], parts_text(b[1..]))
    text_has_one_reading(a[1..], b[1..])
    prove a == [a[0]] + a[1..] and b == [b[0]] + b[1..]
  }
}

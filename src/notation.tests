import ./mistakes { Topic }

fn topic_of(text: Str) -> Topic? {
  _ = parse(text) catch mistake { return mistake.topic }
  none
}

test "a formula is read into its parts" {
  sulfate: List<Term> = [Term { element: :sulfur }, Term { element: :oxygen, count: 4 }]
  expect parse("Fe2(SO4)3") == [:bare(Term { element: :iron, count: 2 }), :bracketed(sulfate, 3)]
  expect parse(" Fe₂(SO₄)₃ ") == parse("Fe2(SO4)3")
}

test "Co and CO stay different" {
  expect parse("Co") == [:bare(Term { element: :cobalt })]
  expect parse("CO") == [:bare(Term { element: :carbon }), :bare(Term { element: :oxygen })]
}

test topic_of {
  "co"                       => :symbol
  "cO"                       => :symbol
  "NACL"                     => :symbol
  "Nacl"                     => :symbol
  "C02"                      => :subscript
  "Na1Cl"                    => :subscript
  "2NaCl"                    => :subscript
  "H999999999"               => none
  "H1000000000"              => :subscript
  "H99999999999999999999999" => :subscript
  "Ca(OH"                    => :brackets
  "CaOH)2"                   => :brackets
  "Ca()2"                    => :brackets
  "Ca((OH))2"                => :brackets
  "Ca[OH]2"                  => :brackets
  "Na+Cl-"                   => :charge
  ""                         => :notation
  "Na Cl"                    => :notation
  "NaCl(aq)"                 => :notation
}

test "what's written reads back the same" (first: Term, rest: List<Part>) {
  parts = [Part.bare(first)] + rest.filter(part => part is not :bracketed([], _))
  expect parse(write(parts)) == parts
}

table Piece | text: Str {
  c         | "C"
  o         | "O"
  small_o   | "o"
  small_c   | "c"
  open      | "("
  close     | ")"
  zero      | "0"
  one       | "1"
  two       | "2"
}

test "text that's accepted is written back letter for letter" (pieces: List<Piece>) {
  text = pieces.first_items(5).map(piece => piece.text).join("")
  parts = parse(text) catch _ { return }
  expect write(parts) == text
}

import ./mistakes { Mistake }

test "a formula is taken apart into its symbols, its water and its (aq)" {
  (text, is_aqueous) = each((" H₂C₂O₄ . 2H2O ", false), ("H2C2O4·2H2O (aq) ", true))
  expect parse(text) == TypedFormula {
    text: "H2C2O4",
    parts: notation.parse("H2C2O4"),
    water: :whole(2),
    is_aqueous,
  }
}

test "any other state is refused" {
  text = each("HCl(g)", "HCl(aq)(aq)", "HCl(aq).H2O", "HCl.H2O(aq)(aq)")
  expect parse(text) fails Mistake { message, .. } and message.starts_with("leave out the state")
}

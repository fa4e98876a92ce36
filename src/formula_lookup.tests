import ./ion_file

test "a formula is refused if its name would mean another compound" {
  (text, formula, name) = each(
    ("H + hydrogen\nS2 2- disulfide", "HS2", "hydrogen disulfide"),
    ("H3O + hydrogen\nCl - chloride", "H3OCl", "hydrogen chloride"),
  )
  expect find(ion_file.parse(text), formula) fails Mistake { topic: :ion, message }
    and message == "with this table, another compound is also named {name}"
}

import ./ion_file
import ./mistakes { Mistake }

test "a table with the hydrogen ion blames the negative ion that it lacks" {
  ion_table = ion_file.parse("H + hydrogen\nSO4 2- sulfate")
  (name, expected) = each(
    ("hydrogen bromite", "bromite isn't a negative ion in the table"),
    ("hydrogen", "the negative ion is missing"),
  )
  expect find(ion_table, name) fails Mistake { topic: :ion, message } and message == expected
}

// Gives names with a word, a numeral or a state too many, by running the real main.
import server/scenarios
import ./acid_commands { marks_wrong, refuses, run }

test "a name that ends in a state is told to leave it out" with scenarios {
  line = "notation: leave out the state, such as (aq)"
  expect run("check-name 'HCl(aq)' 'hydrochloric acid (aq)'")
    == marks_wrong([line], "The name is hydrochloric acid")
  expect run(each("formula 'copper(II) sulfate (s)'", "check-formula 'water(l)' H2O"))
    == refuses(line)
}

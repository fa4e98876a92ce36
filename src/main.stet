// The command line. This is the only module that reads or prints anything.
import cli
import io
import ./compounds
import ./formula_marking
import ./ion_file
import ./ions { Table }
import ./mistakes { Mistake }
import ./name_marking
import ./working

// Translates between inorganic formulas and their names.
data Options {
  ions: cli.File?,  // use this table of ions in place of the built-in one
  command: Command,
}

type Command =
  | name(formula: Text, Detail)               // write the name for a formula
  | formula(name: Words, Detail)              // write the formula for a name
  | check_name(formula: Text, answer: Words)  // mark a student's name for a formula
  | check_formula(name: Text, answer: Text)   // mark a student's formula for a name
  | ions                                      // print the table of ions

data Detail {
  explain: Bool,  // show the working
}

type Words = List<Text> where it.size > 0

Options is cli.Cli { ions as "--ions FILE", command as "COMMAND" }
Detail is cli.Cli { explain as "-e --explain" }

// The table's text is kept so that it can be printed with its comments.
data LoadedTable { text: Text, ion_table: Table }
data BadTable { message: Text }

fn load_table(file: cli.File?) -> LoadedTable {
  text: Text = if file is some(named) {
    io.read_text(named.path()) catch e { fail BadTable { message: "{e}" } }
  } else {
    ion_file.built_in_text()
  }

  ion_table = ion_file.parse(text) catch e {
    fail BadTable { message: "line {e.line_number} of the table: {e.message}" }
  }

  LoadedTable { text, ion_table }
}

fn run(command: Command, loaded: LoadedTable) -> u8 {
  ion_table = loaded.ion_table
  match command {
    :name(formula, detail) => {
      compound = compounds.from_formula(ion_table, formula)
      Console.print(compound.name(ion_table))
      if detail.explain { print_steps(working.toward_name(ion_table, compound)) }
    }
    :formula(words, detail) => {
      compound = compounds.from_name(ion_table, words.join(" "))
      Console.print(compound.formula())
      if detail.explain { print_steps(working.toward_formula(ion_table, compound)) }
    }
    :check_name(formula, answer) => {
      wanted = compounds.from_formula(ion_table, formula)
      found = name_marking.mark(ion_table, wanted, answer.join(" "))
      return print_marks(found, "The name is {wanted.name(ion_table)}")
    }
    :check_formula(name, answer) => {
      wanted = compounds.from_name(ion_table, name)
      found = formula_marking.mark(ion_table, wanted, answer)
      return print_marks(found, "The formula is {wanted.formula()}")
    }
    :ions => for line in loaded.text.lines() { Console.print(line) }
  }

  0
}

fn print_steps(steps: [Text]) {
  for step in steps { Console.print("  {step}") }
}

fn print_marks(found: [Mistake], correction: Str) -> u8 {
  if found.is_empty() {
    Console.print("Correct")
    return 0
  }

  Console.print("Wrong")
  for mistake in found { Console.print("  {mistake}") }
  Console.print(correction)
  1
}

fn refuse(message: Str) -> u8 {
  io.print_error("formulas: {message}")
  2
}

fn main() -> u8 {
  options = cli.read<Options>("formulas") catch e { return cli.report(e) }
  loaded = load_table(options.ions) catch e { return refuse(e.message) }
  run(options.command, loaded) catch mistake { refuse(mistake.text()) }
}

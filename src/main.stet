// The command line. This is the only module that reads or prints anything.
import cli
import io
import ./acids
import ./capitals
import ./deduction
import ./formula_lookup
import ./formula_marking
import ./ion_file
import ./ions { Table }
import ./mistakes { Mistake }
import ./molecules
import ./name_lookup
import ./name_marking
import ./notation
import ./roman
import ./salt_names
import ./salts
import ./splitting
import ./typed_formulas
import ./working

// Formulas and numerals are only written by the functions whose text is proved.
claim never uses notation.write except [
  salts.Salt.formula,
  salts.Salt.formulas,
  molecules.Molecule.formula,
]

claim never uses notation.write_terms except [
  notation.write,
  ions.Ion.formula,
  acids.Acid.formulas,
  splitting.run_together,
]

claim never uses roman.write except [salt_names.cation_name, roman.parse]

claim never uses mistakes.unsettled except [
  deduction.identify,
  acids.from_formula,
  acids.from_name,
  formula_lookup.check_name_comes_back,
]

// Translates between inorganic formulas and their names.
data Options {
  ions: cli.File?,  // use this table of ions in place of the built-in one
  command: Command,
}

type Command =
  | name(formula: Text, Detail)               // write the name for a formula
  | formula(name: Words, Detail)              // write the formula for a name
  | check_name(formula: Text, answer: Words)  // mark a student's name for a formula
  | check_formula(name: Text, answer: Text)   // mark a student's formula for a name
  | ions                                      // print the table of ions
  | acids                                     // list the acids that the table gives

data Detail {
  explain: Bool,  // show the working
}

type Words = List<Text> where it.size > 0

Options is cli.Cli { ions as "--ions FILE", command as "COMMAND" }
Detail is cli.Cli { explain as "-e --explain" }

// The table's text is kept so that it can be printed with its comments.
data LoadedTable { text: Text, ion_table: Table }
data BadTable { message: Text }

fn load_table(file: cli.File?) -> LoadedTable {
  text: Text = if file is some(named) {
    io.read_text(named.path()) catch e { fail BadTable { message: "{e}" } }
  } else {
    ion_file.built_in_text()
  }

  ion_table = ion_file.parse(text) catch e {
    fail BadTable { message: "line {e.line_number} of the table: {e.message}" }
  }

  LoadedTable { text, ion_table }
}

fn run(command: Command, loaded: LoadedTable) -> u8 {
  // The first line that's printed is the translation.
  claim if succeeds and command is :name(typed, _) {
    formula = capitals.put_in(loaded.ion_table, typed)
    io.printed() is some(out)
      and out.starts_with(
        "{formula_lookup.find(loaded.ion_table, formula).name(loaded.ion_table)}\n"
      )
  }

  claim if succeeds and command is :formula(words, _) {
    io.printed() is some(out)
      and out.starts_with("{name_lookup.find(loaded.ion_table, words.join(" ")).formula()}\n")
  }

  // The exit code is 0 exactly when the answer has no mistakes. If not, the right one comes last.
  claim if succeeds and command is :check_name(typed, answer) {
    formula = capitals.put_in(loaded.ion_table, typed)
    (wanted, found) = name_marking.mark_for_formula(loaded.ion_table, formula, answer.join(" "))
    (result == 0) == found.is_empty()
      and (result == 0
        or io.printed() is some(out)
          and out.ends_with("The name is {wanted.name(loaded.ion_table)}\n"))
  }

  claim if succeeds and command is :check_formula(name, answer) {
    wanted = name_lookup.find(loaded.ion_table, name)
    (result == 0) == formula_marking.mark(loaded.ion_table, wanted, answer).is_empty()
      and (result == 0
        or io.printed() is some(out) and out.ends_with("The formula is {wanted.formula()}\n"))
  }

  // The formula that I'm told of is the one that's named or marked.
  claim before say_how_read(_, told) {
    (command is :name(typed, _) and told == capitals.put_in(loaded.ion_table, typed))
      or (command is :check_name(typed, _) and told == capitals.put_in(loaded.ion_table, typed))
  }

  ion_table = loaded.ion_table
  match command {
    :name(typed, detail) => {
      formula = capitals.put_in(ion_table, typed)
      question = typed_formulas.parse(formula)
      compound = formula_lookup.identify(ion_table, question)
      say_how_read(typed, formula)
      Console.print(compound.name(ion_table))
      if detail.explain { print_steps(working.toward_name(ion_table, compound)) }

      // An acid that's refused for a tie isn't mentioned.
      in_water = formula_lookup.with_aqueous(ion_table, question) catch _ { none }
      if in_water is some(acid) and acid != compound {
        remark("in water, that would be {acid.name(ion_table)}")
      }

      for ion in formula_lookup.lone_ions(ion_table, question) {
        remark("with a charge of {ions.write_charge(ion.charge)}, that would be the {ion.name} ion")
      }
    }
    :formula(words, detail) => {
      compound = name_lookup.find(ion_table, words.join(" "))
      Console.print(compound.formula())
      if detail.explain { print_steps(working.toward_formula(ion_table, compound)) }
    }
    :check_name(typed, answer) => {
      formula = capitals.put_in(ion_table, typed)
      (wanted, found) = name_marking.mark_for_formula(ion_table, formula, answer.join(" "))
      say_how_read(typed, formula)
      return print_marks(found, "The name is {wanted.name(ion_table)}")
    }
    :check_formula(name, answer) => {
      wanted = name_lookup.find(ion_table, name)
      found = formula_marking.mark(ion_table, wanted, answer)
      return print_marks(found, "The formula is {wanted.formula()}")
    }
    :ions => for line in ion_file.lines(loaded.text) { Console.print(line) }
    :acids => for acid in name_lookup.settled_acids(ion_table) {
      Console.print("{acid.formula()} {acid.name(ion_table)}")
    }
  }

  0
}

// This waits until the formula is accepted, since a faulty one is never repeated.
fn say_how_read(typed: Str, formula: Str) {
  if formula != typed { remark("read as {formula}") }
}

fn print_steps(steps: [Text]) {
  for step in steps { Console.print("  {step}") }
}

fn print_marks(found: [Mistake], correction: Str) -> u8 {
  claim if found.is_empty() {
    result == 0 and io.printed() == "Correct\n"
  } else {
    result == 1
      and io.printed() is some(out)
      and out.starts_with("Wrong\n")
      and out.ends_with("{correction}\n")
  }

  if found.is_empty() {
    Console.print("Correct")
    return 0
  }

  Console.print("Wrong")
  for mistake in found { Console.print("  {mistake}") }
  Console.print(correction)
  1
}

fn remark(message: Str) { io.print_error("formulas: {message}") }

fn refuse(message: Str) -> u8 {
  remark(message)
  2
}

fn main() -> u8 {
  options = cli.read<Options>("formulas") catch e { return cli.report(e) }
  loaded = load_table(options.ions) catch e { return refuse(e.message) }
  run(options.command, loaded) catch mistake { refuse(mistake.text()) }
}

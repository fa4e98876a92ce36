// Helpers for the tests that run the real main, on a simulated machine.
import server/scenarios { CommandResult, run_command }
import ./main

// Runs a command with the built-in table, or with the given lines in its place.
pub fn run(command: Str, lines: Str? = none) -> CommandResult {
  if lines is some(text) { return run_with_file("--ions table {command}", text) }
  run_with_file(command, "")
}

// Runs a command just as it's given, beside a file named table that holds the text.
pub fn run_with_file(command: Str, text: Str) -> CommandResult {
  var result = CommandResult {}
  scenarios.run(main.main, autostart: false, files: [("table", text.bytes)], () => {
    result = run_command(command)
  })

  result
}

pub fn prints(line: Str) -> CommandResult { CommandResult { stdout: "{line}\n" } }

pub fn refuses(message: Str) -> CommandResult {
  CommandResult { exit_code: 2, stderr: "formulas: {message}\n" }
}

pub fn marks_wrong(lines: [Str], correction: Str) -> CommandResult {
  marks = lines.map(line => "  {line}\n").join("")
  CommandResult { exit_code: 1, stdout: "Wrong\n{marks}{correction}\n" }
}

pub fn prints_with_remarks(line: Str, remarks: [Text]) -> CommandResult {
  stderr = remarks.map(remark => "formulas: {remark}\n").join("")
  CommandResult { ..prints(line), stderr }
}

pub fn prints_with_acid(name: Str, acid: Str) -> CommandResult {
  prints_with_remarks(name, ["in water, that would be {acid}"])
}

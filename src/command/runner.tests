// Runs the real main on a simulated machine, for the tests of the whole command.
import server/scenarios { CommandResult, run_command, write_file }
import ../main

// Each listing is a spreadsheet. An option that's none is left off the command line.
pub fn run_on(
  old_sheet: Str,
  new_sheet: Str,
  manual_lines: Str? = none,
  format: Str? = none,
) -> CommandResult {
  var outcome = CommandResult {}
  scenarios.run(main.main, autostart: false, () => {
    write_file("old.csv", old_sheet)
    write_file("new.csv", new_sheet)
    var arguments = "old.csv new.csv"
    if manual_lines is some(lines) {
      write_file("manual.txt", lines)
      arguments += " -m manual.txt"
    }

    outcome = run_command(arguments)
    if format is some(name) {
      // No format accepts what the report refuses, or the reverse.
      report_code = outcome.exit_code
      outcome = run_command("{arguments} -f {name}")
      expect outcome.exit_code == report_code
    }
  })

  outcome
}

pub fn refused(exit_code: u8, message: Str) -> CommandResult {
  CommandResult { exit_code, stderr: "redirects: {message}\n" }
}

// What's printed for nginx, given its rules.
pub fn nginx_config(rules: [Str]) -> Text {
  "# For nginx. Include this in the server block, after its own rewrite and set lines.\n"
    + "{rules.join("\n")}\n"
}

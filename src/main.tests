// Runs the real main on a simulated machine, and tests its command line. The tests of its answers
// are in command_tests/, by subject.
import server/scenarios { CommandResult, run_command, start_command }
import ./cases { Case, sample_text }
import ./samples { rows_under }

pub fn with_tool(scene: fn()) {
  scenarios.run(main, autostart: false, files: [("case.json", sample_text)], scene)
}

// Gives a command the file, which is a Case or its text, on standard input.
pub fn run(command: Str, file: any Shown) -> CommandResult {
  run_command("{command} -", input: "{file}")
}

pub fn expect_all_to_refuse(file: any Shown, message: Str) {
  for command in ["revise", "standings", "statement", "statement --poet Noura"] {
    expect run(command, file) == CommandResult { exit_code: 1, stderr: "reaward: {message}\n" }
  }
}

pub fn cost_rows(report: Str) -> List<Text> { rows_under(report, "Cost to the academy") }

pub fn statement_of(file: Case) -> Text { run("statement", file).stdout }

pub fn totals_of(file: Case) -> List<Text> {
  rows_under(statement_of(file), "The academy's totals")
}

test "an option can follow the dash for standard input" with scenarios {
  (command, options) =
    each(("revise", "--json"), ("standings", "--json"), ("statement", "--poet Shamma --json"))
  with_tool(() => {
    expect run_command("{command} - {options}", input: sample_text)
      == CommandResult { stdout: run_command("{command} {options} case.json").stdout }
  })
}

test "a missing file or command exits with 2" with scenarios {
  with_tool(() => {
    expect run_command("standings x")
      == CommandResult { exit_code: 2, stderr: "reaward: \"x\": no such file or folder\n" }
    expect run_command("").exit_code == 2
  })
}

test "a reader that goes away ends the tool with 141" with scenarios {
  with_tool(() => {
    process = start_command("standings case.json")
    process.close_output()
    expect process.wait_for_exit(1m) == 141
  })
}

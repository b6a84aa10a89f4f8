// Runs the whole command on a description, and spells out the results that a test can expect.
import server/scenarios { CommandResult, run_command }
import /src/main { with_file }

// Runs it on a new machine, where the description is in a.align.
pub fn run_on(source: Str, options: Str = "") -> CommandResult {
  var result = CommandResult {}
  with_file(source, name: "a.align", () => { result = run_command("{options} a.align") })
  result
}

// Each of these takes the text without its last line break.
pub fn success(output: Str) -> CommandResult { CommandResult { stdout: "{output}\n" } }

pub fn problems(report: Str) -> CommandResult {
  CommandResult { exit_code: 1, stdout: "{report}\n" }
}

pub fn refusal(message: Str) -> CommandResult {
  CommandResult { exit_code: 2, stderr: "{message}\n" }
}

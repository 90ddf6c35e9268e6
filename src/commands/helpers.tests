// What the tests of whole commands share. They run the real main on a simulated machine.
import server/scenarios { CommandResult, run_command, write_file }
import ../main

pub const example: [u8] = embed "../../examples/journeys.csv"
pub const header = "customer,time,channel,campaign,order,value\n"

// Runs a scene on a machine that has the tool, and the example as example.csv.
pub fn with_tool(scene: fn()) {
  scenarios.run(main.main, autostart: false, files: [("example.csv", example)], scene)
}

// Runs a command that reads `-`, with the header and these rows on standard input. A policy, even
// an empty one, is saved in a file that --policy names.
pub fn run_on(command: Str, rows: Str, policy: Str? = none) -> CommandResult {
  var result = CommandResult {}
  with_tool(() => {
    if policy is some(text) { write_file("team.txt", text) }
    option = if policy is none { "" } else { " --policy team.txt" }
    result = run_command("{command}{option}", input: header + rows)
  })

  result
}

// A report's lines, with one space in place of the padding between columns.
pub fn squeezed(lines: [Str]) -> List<Text> { lines.map(line => line.words().list().join(" ")) }

pub fn printed(lines: Str) -> CommandResult { CommandResult { stdout: "{lines}\n" } }

pub fn refused(exit_code: u8, message: Str) -> CommandResult {
  CommandResult { exit_code, stderr: "credit: {message}\n" }
}

// Helpers for the tests that run the real main on a simulated machine.
import server/scenarios { CommandResult, run_command }
import ./main

// The machine starts with one file, a small snapshot named `good`.
pub fn with_tool(scene: fn()) {
  scenarios.run(main.main, autostart: false, files: [("good", "roots 8\n8 1: 0\nend\n")], scene)
}

// It starts with just this snapshot, named a.heap.
pub fn with_snapshot(text: Str, scene: fn()) {
  scenarios.run(main.main, autostart: false, files: [("a.heap", text)], scene)
}

// The run has to succeed, with no warning.
pub fn report_of(arguments: Str) -> Text {
  run = run_command(arguments)
  expect run.exit_code == 0 and run.stderr == ""
  run.stdout
}

pub fn refusal(message: Str) -> CommandResult {
  CommandResult { exit_code: 1, stderr: "heapsift: {message}\n" }
}

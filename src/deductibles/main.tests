// The tests in this folder run the real main on a simulated machine. Each subject has a file, and
// setup.tests has the helpers that they share. This one has the command's exit codes.
import server/scenarios { CommandResult, run_command, write_file }
import ./setup { Files, bill, error, household, status_command }

with scenarios

// Tests reach this through `Files.run`. It's here because no other file can see `main`.
pub fn run_on_files(plan: Str, home: Str, command: Str) -> CommandResult {
  var result = CommandResult {}
  scenarios.run(main, autostart: false, () => {
    write_file("plan", plan)
    write_file("home", home)
    result = run_command(command)
  })

  result
}

test "a refused file exits with 1, and a missing one with 2" {
  files = Files { home: household(claims: [bill("Ann", "1"), bill("Zoe", "1")]) }
  expect files.run(status_command) == error(1, "home: claims[1]: the household has no such member")
  expect files.run("status plan x") == error(2, "x: no such file or folder")
  expect files.run("status plan").exit_code == 2
}

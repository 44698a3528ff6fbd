// The tests in this folder run the real main on a simulated machine. Each subject has a file, and
// setup.tests has the helpers that they share. This one has the command's exit codes.
import server/scenarios { CommandResult, run_command, write_file }
import ./setup { Files, bill, error, example_plan, household, status_command }

with scenarios

// Tests reach this through `Files.run`. It's here because no other file can see `main`.
pub fn run_on_files(plan: Str, home: Str, command: Str) -> CommandResult {
  var result = CommandResult {}
  scenarios.run(main, autostart: false, () => {
    write_file("plan", plan)
    write_file("home", home)
    result = run_command(command)
  })

  result
}

test "a refused file exits with 1, and a missing one with 2" {
  files = Files { home: household(claims: [bill("Ann", "1"), bill("Zoe", "1")]) }
  expect files.run(status_command) == error(1, "home: claims[1]: the household has no such member")
  expect files.run("status plan x") == error(2, "x: no such file or folder")
  expect files.run("status plan").exit_code == 2
}

test "the plan is read first" {
  backward = Files { plan: example_plan.replace("2027-12-31", "2026-01-01") }
  expect backward.run("status plan x") == error(1, "plan: the plan year ends before it starts")

  refused = Files { home: household(claims: [bill("Zoe", "1")]) }
  expect refused.run("status x home") == error(2, "x: no such file or folder")
}

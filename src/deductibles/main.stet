// The command that drives the library. It exits with 1 if a plan, a household or a claim is
// refused, and with 2 for a wrong command line or a file that can't be read.
import cli
import io
import system
import ../household { Claim, Household }
import ../input
import ../report

// Tracks a household's progress toward its deductibles and spending ceilings.
type Command =
  | status(plan: cli.File, household: cli.File)  // show what has been paid, and what remains
  | claims(plan: cli.File, household: cli.File)  // show how each claim was split
  // split one more claim, without counting it
  | preview(plan: cli.File, household: cli.File, Claim)

Command is cli.Cli

data Failure { exit_code: u8, message: Text }

fn read_file<T: Owned>(file: cli.File, parse: fn([u8]) -> T fails input.InvalidInput) -> T {
  source = io.read(file.path()) catch e { fail Failure { exit_code: 2, message: "{e.unquoted()}" } }
  parse(source) catch e { fail Failure { exit_code: 1, message: "{file.text()}: {e}" } }
}

fn load(plan_file: cli.File, household_file: cli.File) -> Household {
  plan = read_file(plan_file, input.read_plan)
  read_file(household_file, source => input.read_household(plan, source))
}

fn answer(command: Command) -> Text {
  match command {
    :status(plan, home) => report.status(load(plan, home))
    :claims(plan, home) => report.claims(load(plan, home))
    :preview(plan, home, next) => {
      loaded = load(plan, home)
      report.preview(loaded, next) catch refusal {
        fail Failure { exit_code: 1, message: "can't preview that claim: {refusal.message}" }
      }
    }
  }
}

fn main() -> u8 {
  command = cli.read<Command>("deductibles", reject_repeats: true) catch e { return cli.report(e) }
  text = answer(command) catch failure {
    return io.report(failure.exit_code, "deductibles: {system.unquoted_line(failure.message)}")
  }

  Console.print(text.trim_suffix("\n"))
  0
}

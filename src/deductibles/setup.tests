// The one way to set up a test of the command: make a `Files`, and run commands on it.
import server/scenarios { CommandResult }
import ../command_model { single_spaced }
import ./main { run_on_files }

pub const example_plan: Str = embed "../../example/plan.json"
pub const example_home: Str = embed "../../example/household.json"
pub const services_plan: Str = embed "../../example/services_plan.json"
pub const services_home: Str = embed "../../example/services_household.json"
pub const credits_home: Str = embed "../../example/credits_household.json"

// The JSON in the command's two files. `household` writes a new `home`.
pub data Files { plan: Text = example_plan, home: Text = example_home }

pub const since_2024 = `{"from": "2024-03-01"}`
pub const left_last_year = `{"from": "2024-03-01", "through": "2026-12-31"}`
pub const joins_next_year = `{"from": "2028-01-01"}`

pub const example_members: List<Text> = [
  member("Ann"),
  member("Bob", `{"from": "2024-03-01", "through": "2027-06-30"}`),
  member("Cal", `{"from": "2027-02-10"}`),
]

// Each list's items come from `member`, `credit` or `bill`. A list that isn't given is left out of
// the JSON, and `credits_for` goes with `credits`.
pub fn household(
  members: [Text] = example_members,
  credits: [Text]? = none,
  claims: [Text]? = none,
  credits_for: Str = "2027-01-01",
) -> Text {
  var fields = "\"members\": \{{members.join(", ")}}"
  if credits is some(listed) {
    fields.add(", \"credits_for\": \"{credits_for}\", \"credits\": [{listed.join(", ")}]")
  }

  if claims is some(listed) { fields.add(", \"claims\": [{listed.join(", ")}]") }
  "\{{fields}}"
}

pub fn member(name: Str, periods: Str = since_2024) -> Text { "\"{name}\": [{periods}]" }

pub fn credit(name: Str, amount: Str, network: Str = "in") -> Text {
  "\{\"member\": \"{name}\", \"network\": \"{network}\", \"amount\": {amount}}"
}

// A claim in the household's file.
pub fn bill(
  name: Str,
  amount: Str,
  service: Str? = none,
  network: Str = "in",
  date: Str = "2027-03-02",
) -> Text {
  var fields = "\"member\": \"{name}\", \"date\": \"{date}\", \"network\": \"{network}\""
  if service is some(named) { fields.add(", \"service\": \"{named}\"") }
  "\{{fields}, \"amount\": {amount}}"
}

pub const status_command = "status plan home"
pub const claims_command = "claims plan home"

// The command line that previews a claim, which is given as it is to `bill`.
pub fn preview_of(
  name: Str,
  amount: Str,
  service: Str? = none,
  network: Str = "in",
  date: Str = "2027-03-02",
) -> Text {
  var options = "--member '{name}' --date {date} --network '{network}' --amount {amount}"
  if service is some(named) { options.add(" --service '{named}'") }
  "preview plan home {options}"
}

pub const every_command: List<Text> = [
  status_command,
  claims_command,
  preview_of("Cal", "9000", date: "2027-09-01"),
]

pub fn Files.run(self, command: Str) -> CommandResult { run_on_files(@plan, @home, command) }

// What a command prints. It has to succeed.
pub fn Files.output(self, command: Str) -> Text {
  result = @run(command)
  expect result.exit_code == 0 and result.stderr == ""
  result.stdout
}

// The same as lines, with one space between words.
pub fn Files.lines(self, command: Str) -> List<Text> { single_spaced(@output(command)) }

// The lines below the headings of `claims` or a preview.
pub fn Files.rows(self, command: Str) -> List<Text> { copy @lines(command)[1..] }

// What `status` says about one network, with one space between words.
pub data Section {
  family_deductible: Text,
  family_ceiling: Text,
  headings: Text,
  rows: List<Text>,
  credits: List<Text>,
  services: List<Text>,
}

pub fn Section.family_lines(self) -> List<Text> { [@family_deductible, @family_ceiling] }

// This also checks that the section's lines come in the order of Section's fields.
pub fn Files.section(self, network: Str = "in") -> Section {
  paragraph = @output(status_command)
      .split_text("\n\n")
      .first_where(text => text.starts_with("Network {network}, "))
    else panic("status has no section for {network}")

  lines = single_spaced(paragraph)
  [_title, family_deductible, family_ceiling, headings, ..] =
    lines else panic("a section has a title, two family lines and a table")

  rest = lines[4..]
  credits = rest.filter(line => line.starts_with("Credit for "))
  services = rest.filter(line => line.starts_with("Service "))
  rows = rest.filter(line => not credits.has(line) and not services.has(line))
  expect rest == rows + credits + services
  Section { family_deductible, family_ceiling, headings, rows, credits, services }
}

// How a command ends that prints nothing but this error.
pub fn error(exit_code: Int, message: Str) -> CommandResult {
  CommandResult { exit_code, stderr: "deductibles: {message}\n" }
}

// Every command refuses these files, with this message.
pub fn Files.expect_refused(self, message: Str) {
  for command in every_command { expect @run(command) == error(1, message) }
}

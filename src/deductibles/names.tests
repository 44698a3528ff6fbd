// Names that look alike, and names that hold control characters.
import server/scenarios
import ./setup {
  Files, bill, claims_command, credit, error, example_home, example_plan, household, member,
  preview_of, services_home, services_plan, status_command,
}

with scenarios

test "every command refuses two members whose names look alike" {
  members = [member("Ann"), member("Ann ")]
  files = Files { home: household(members, claims: [bill("Ann", "500"), bill("Ann ", "500")]) }
  files.expect_refused(`home: members: two names look alike: "Ann "`)

  // The name can't send control characters to the terminal.
  escaped = Files { home: household([member(`A\u001b`), member(`A\u001b `)]) }
  escaped.expect_refused(`home: members: two names look alike: "A\x1b "`)
}

test "a name that's accepted still has to be matched exactly" {
  matched = Files { home: household([member("Ann ")], claims: [bill("Ann ", "500")]) }
  expect matched.section().rows == ["Ann 500.00 met 500.00 1,500.00"]
  expect matched.run(preview_of("Ann", "100"))
    == error(1, "can't preview that claim: the household has no such member")

  claimed = Files { home: household([member("Ann ")], claims: [bill("Ann", "500")]) }
  claimed.expect_refused("home: claims[0]: the household has no such member")

  credited = Files { home: household(credits: [credit("Ann ", "100")]) }
  credited.expect_refused("home: credits[0]: the household has no such member")
}

const escape = 0x1b

test "a name can't send control characters to the terminal" {
  files = Files {
    plan: example_plan.replace(`"out"`, `"o\u001b[2J"`),
    home: example_home.replace(`"out"`, `"o\u001b[2J"`).replace("Cal", `C\u001b[2J`),
  }

  expect not files.output(each(status_command, claims_command)).bytes.has(escape)
}

test "a service's name can't send control characters to the terminal" {
  files = Files {
    plan: services_plan.replace("office", `o\u001b[2J`),
    home: services_home.replace("office", `o\u001b[2J`),
  }

  expect not files.output(each(status_command, claims_command)).bytes.has(escape)
}

test "a name in a credit's line can't send control characters to the terminal" {
  name = `C\u001b[2J`
  files = Files { home: household([member("Ann"), member(name)], credits: [credit(name, "1")]) }
  printed = files.output(status_command)
  expect printed.contains("Credit for C") and not printed.bytes.has(escape)
}

fn with_escapes(source: Str) -> Text {
  source.replace("office", `o\u001b`).replace("Ann", `A\u001b`).replace(`"out"`, `"u\u001b"`)
}

test "a name in a preview's note can't send control characters to the terminal" {
  (network, reason) = each(
    ("in", "A\u{fffd} has no o\u{fffd} visits left"),
    ("u\u{1b}", "network u\u{fffd} doesn't list o\u{fffd}"),
  )

  files = Files { plan: with_escapes(services_plan), home: with_escapes(services_home) }
  expect files.rows(preview_of("A\u{1b}", "1", "o\u{1b}", network)).last()
    == "Ordinary terms: {reason}"
}

const plan_json: [u8] = embed "../example/plan.json"
const household_json: [u8] = embed "../example/household.json"
const services_plan_json: [u8] = embed "../example/services_plan.json"

// Says why the example is refused once `from` is replaced with `to` in both files.
fn problem_after(from: Str, to: Str) -> Text {
  plan = read_plan(plan_json.replace(from, to)) catch e { return e.text() }
  _ = read_household(plan, household_json.replace(from, to)) catch e { return e.text() }
  "accepted"
}

test "claims are posted in the order that they're listed" {
  home = read_household(read_plan(plan_json), household_json)
  expect home.entries.map(entry => entry.split.member_pays) == [450, 2000, 320.50, 200, 100]
}

test "a claim that's listed late counts late, and one that's listed twice counts twice" {
  source = """
    \{
      "members": \{"Ann": [\{"from": "2027-01-01"}]},
      "claims": [
        \{"member": "Ann", "date": "2027-09-01", "network": "in", "amount": 400},
        \{"member": "Ann", "date": "2027-02-01", "network": "in", "amount": 300},
        \{"member": "Ann", "date": "2027-02-01", "network": "in", "amount": 300},
        \{"member": "Ann", "date": "2027-01-01", "network": "in", "amount": 0}
      ]
    }
    """

  home = read_household(read_plan(plan_json), source)
  expect home.entries.map(entry => entry.split.member_pays) == [400, 140, 60, 0]
}

test "a plan that makes no sense is refused" {
  low_ceiling = "networks.in: the ceiling is below the deductible, which it includes"
  expect problem_after(`"family": 1200`, `"family": 4000.01`) == low_ceiling
  expect problem_after(`"individual": 2000`, `"individual": 499.99`) == low_ceiling
  expect problem_after(`"family": 1200`, `"family": 499.99`)
    == "networks.in.deductible: the individual amount is above the family's"
  expect problem_after(`_percent": 20`, `_percent": 101`)
    == "networks.in.coinsurance_percent: must be 0 to 100"
  expect problem_after("2027-12-31", "2026-12-31") == "the plan year ends before it starts"
}

test "a ceiling may equal the deductible, and a family's threshold a member's" {
  expect problem_after(`"individual": 2000`, `"individual": 500`) == "accepted"
  expect problem_after(`"family": 1200`, `"family": 500`) == "accepted"
}

test "a plan is accepted exactly when its four thresholds make sense together" {
  (own, family) = (each(0..4), each(0..4))
  (own_ceiling, family_ceiling) = (each(0..4), each(0..4))
  source = plan_json
    .replace(`500, "family": 1200`, "{own}, \"family\": {family}")
    .replace(`2000, "family": 4000`, "{own_ceiling}, \"family\": {family_ceiling}")

  is_swapped = own > family or own_ceiling > family_ceiling
  has_own_deductible = own < family
  is_ceiling_low = family_ceiling < family or has_own_deductible and own_ceiling < own
  if is_swapped or is_ceiling_low {
    expect read_plan(source) fails InvalidInput { .. }
  } else {
    expect read_plan(source).networks["in"].ceiling?.individual.units == own_ceiling * 100
  }
}

test "a plan year or a membership may last one day, and a household may have no claims" {
  plan = read_plan(plan_json.replace("2027-12-31", "2027-01-01"))
  source = `{"members": {"Ann": [{"from": "2027-01-01", "through": "2027-01-01"}]}}`
  home = read_household(plan, source)
  expect home.covers("Ann", plan.through) and home.entries.is_empty()
}

fn problem_with_year(from: Str, through: Str) -> Text {
  source = "\{\"from\": \"{from}\", \"through\": \"{through}\", \"networks\": \{}}"
  _ = read_plan(source) catch e { return e.text() }
  "accepted"
}

test "a plan year may last until the day before its anniversary" {
  (from, through) = each(
    ("2027-07-01", "2028-06-30"),
    ("2027-03-01", "2028-02-29"),
    ("2028-02-29", "2029-02-28"),
    ("2027-05-05", "2027-05-05"),
    ("2027-01-31", "2028-01-30"),
    ("0000-01-01", "0000-12-31"),
    ("9999-01-01", "9999-12-31"),  // Its anniversary is past the last date that can be written.
  )

  expect problem_with_year(from, through) == "accepted"
}

test "a plan year that reaches its anniversary is refused" {
  (from, through) = each(
    ("2027-01-01", "2028-01-01"),
    ("2027-02-28", "2028-02-28"),
    ("2028-02-29", "2029-03-01"),
    ("2027-12-31", "2029-01-01"),
    ("0000-01-01", "9999-12-31"),
  )

  expect problem_with_year(from, through) == "the plan year is longer than a year"
}

test "a plan year that ends years before it starts isn't called too long" {
  expect problem_with_year("2027-12-31", "2024-01-01") == "the plan year ends before it starts"
}

test "a misspelled or repeated name is refused" {
  expect problem_after(`"ceiling"`, `"cieling"`).starts_with("networks.in.cieling: ")
  expect problem_after(`"through": "2027-06`, `"thru": "2027-06`)
    .starts_with("members.Bob[0].thru: ")
  expect problem_after(`"out": {`, `"in": {`) == "networks.in: appears twice"
  expect problem_after(`"Cal": [`, `"Ann": [`) == "members.Ann: appears twice"
}

// The claims on reading would all hold if one of these were given a default.
test "a field that decides what's owed can't be left out" {
  (field, path) = each(
    (`"from": "2027-01-01",`, "from"),
    (`"through": "2027-12-31",`, "through"),
    (`"deductible": {"individual": 500, "family": 1200},`, "networks.in.deductible"),
    (`"individual": 500, `, "networks.in.deductible.individual"),
    (`, "family": 4000`, "networks.in.ceiling.family"),
    (`"coinsurance_percent": 20,`, "networks.in.coinsurance_percent"),
    (`"from": "2027-02-10"`, "members.Cal[0].from"),
    (`"member": "Ann", `, "claims[1].member"),
    (`"date": "2027-03-02", `, "claims[1].date"),
    (`"network": "out", `, "claims[2].network"),
    (`, "amount": 450`, "claims[0].amount"),
  )

  expect problem_after(field, "") == "{path}: is needed"
}

// Says why the plan with services is refused once `office` has these fields.
fn problem_with_office(fields: Str) -> Text {
  listed = `"skips_deductible": true, "copay": 30, "coinsurance_percent": 0, "visits": 2`
  _ = read_plan(services_plan_json.replace(listed, fields)) catch e {
    return e.text().trim_prefix("networks.in.services.office.")
  }

  "accepted"
}

test problem_with_office {
  `"skips_deductible": true, "copay": 30, "coinsurance_percent": 0`     => "accepted"
  `"skips_deductible": true, "copay": 5000, "coinsurance_percent": 100` => "accepted"
  `"copay": 30, "coinsurance_percent": 0`                               => "skips_deductible: is needed"
  `"skips_deductible": true, "coinsurance_percent": 0`                  => "copay: is needed"
  `"skips_deductible": true, "copay": 30`                               => "coinsurance_percent: is needed"
  `"skips_deductible": true, "copay": -1, "coinsurance_percent": 0`     => "copay: can't be negative"
  `"skips_deductible": true, "copay": 30, "coinsurance_percent": 101`   => "coinsurance_percent: must be 0 to 100"
}

test "a service's visits are a whole number from 1" {
  others = `"skips_deductible": true, "copay": 30, "coinsurance_percent": 0, `
  expect problem_with_office(others + `"visits": ` + each("1", "9223372036854775807")) == "accepted"
  expect problem_with_office(others + `"visits": ` + each("0", "-1"))
    == "visits: must be at least 1"
  expect problem_with_office(others + `"visits": 1.5`).starts_with("visits: ")
  expect problem_with_office(others + `"visit": 2`).starts_with("visit: ")
}

test "a network's services keep the plan's order, and none is listed twice" {
  plan = read_plan(services_plan_json)
  expect plan.networks["in"].services.keys() == ["preventive", "office", "emergency", "drug"]
  expect plan.networks["out"].services.is_empty()
  expect read_plan(services_plan_json.replace("drug", "office")) fails InvalidInput {
    path: "networks.in.services.office",
    reason: "appears twice",
  }
}

test "an amount is whole cents, and isn't negative" {
  expect problem_after("320.50", "-320.50") == "claims[2].amount: can't be negative"
  expect problem_after("320.50", "320.505")
    == "claims[2].amount: must have at most 2 digits after the point"
  expect problem_after("320.50", "1e30") == "claims[2].amount: is out of range"
}

test "a bad date is refused" {
  expect problem_after("2027-04-20", "2027-02-30").starts_with("claims[2].date: must be a date")
  expect problem_after("2027-06-30", "2024-02-29")
    == "members.Bob[0]: the membership ends before it starts"
}

test "a refused claim is named" {
  expect problem_after(`"Cal": [`, `"Cy": [`) == "claims[2]: the household has no such member"
  expect problem_after(`"out": {`, `"far": {`) == "claims[2]: the plan has no such network"
  expect problem_after("2027-08-11", "2028-01-01") == "claims[4]: its date is outside the plan year"
}

test "a file whose total can't be counted is refused" {
  plan = read_plan(plan_json.replace(`_percent": 40`, `_percent": 100`))
  source = household_json.replace(`"in"`, `"out"`).replace("10000", "92233720368547758.07")

  expect read_household(plan, source) fails InvalidInput {
    path: "claims[1]",
    reason: "the family's total would be too large to count",
  }
}

test "a damaged household is read or refused, and never panics" (position: u16, new_byte: u8?) {
  var source = copy household_json
  index = Int(position) % source.size
  if new_byte is some(byte) { source[index] = byte } else { source.truncate(index) }
  plan = read_plan(plan_json)
  _ = read_household(plan, source) catch e { expect not e.reason.is_empty() }
}

// Says why the example is refused once it has a second credit with these fields.
fn problem_with_credit(fields: Str) -> Text {
  credits = `"credits": [{"member": "Bob", "network": "in", "amount": 100}, {` + fields + "}], "
  problem_after(`"claims"`, credits + `"credits_for": "2027-01-01", "claims"`)
    .trim_prefix("credits[1]")
}

test problem_with_credit {
  `"member": "Ann", "network": "in", "amount": 0`     => "accepted"
  `"member": "Anne", "network": "in", "amount": 1`    => ": the household has no such member"
  `"member": "Ann", "network": "inn", "amount": 1`    => ": the plan has no such network"
  `"network": "in", "amount": 1`                      => ".member: is needed"
  `"member": "Ann", "amount": 1`                      => ".network: is needed"
  `"member": "Ann", "network": "in"`                  => ".amount: is needed"
  `"member": "Ann", "network": "in", "amount": -1`    => ".amount: can't be negative"
  `"member": "Ann", "network": "in", "amount": 0.001` => ".amount: must have at most 2 digits after the point"
}

test "credits count before the claims and are refused before them, wherever they are in the file" {
  plan = read_plan(plan_json)
  source = """
    \{
      "members": \{"Ann": [\{"from": "2027-01-01"}]},
      "claims": [\{"member": "Ann", "date": "2027-01-01", "network": "in", "amount": 1000}],
      "credits": [\{"member": "Ann", "network": "in", "amount": 300}],
      "credits_for": "2027-01-01"
    }
    """

  expect read_household(plan, source).entries.map(entry => entry.split.member_pays) == [360]
  expect read_household(plan, source.replace(`"in"`, `"inn"`)) fails InvalidInput {
    path: "credits[0]",
    reason: "the plan has no such network",
  }
}

// Says why the example is refused once it has these fields too.
fn problem_with_fields(fields: Str) -> Text { problem_after(`"claims"`, fields + `, "claims"`) }

test "any credit needs the first day of its plan year, which is checked before the credit" {
  credits = each(
    `"credits": [{"member": "Ann", "network": "in", "amount": 300}]`,
    `"credits": [{"member": "Ann", "network": "in", "amount": 0}]`,
    `"credits": [{"member": "Anne", "network": "in", "amount": 300}]`,
  )

  expect problem_with_fields(credits + each("", `, "credits_for": null`))
    == "credits_for: is needed when credits are listed"

  other_day = each("2026-01-01", "2026-12-31", "2027-01-02", "2027-12-31", "2028-01-01")
  expect problem_with_fields("{credits}, \"credits_for\": \"{other_day}\"")
    == "credits_for: the credits are for another plan year"
}

test "with no credits, credits_for may be any date" {
  credits = each("", `"credits": [], `)
  expect problem_with_fields(credits + `"credits_for": "1999-05-05"`) == "accepted"
  expect problem_with_fields(credits + `"credits_for": "2027"`)
    .starts_with("credits_for: must be a date")
}

// Names that a reader can tell apart. Each has one or two ways to encode it.
table Name    | composed: Str | decomposed: Str {
  ann         | "Ann"         | "Ann"
  lower_ann   | "ann"         | "ann"
  spaced_ann  | "An n"        | "An n"
  zoe         | "Zoe"         | "Zoe"
  acute_zoe   | "Zo\u{e9}"    | "Zoe\u{301}"
  grave_zoe   | "Zo\u{e8}"    | "Zoe\u{300}"
  two_accents | "L\u{1ec7}"   | "Le\u{302}\u{323}"
  blank       | ""            | ""
}

table Invisible | text: Str {
  soft_hyphen   | "\u{ad}"
  joiner        | "\u{34f}"
  zero_width    | "\u{200b}"
  left_to_right | "\u{200e}"
  filler        | "\u{3164}"
  order_mark    | "\u{feff}"
  tag           | "\u{e0041}"
}

table Edge    | text: Str {
  space       | " "
  tab         | "\t"
  no_break    | "\u{a0}"
  ideographic | "\u{3000}"
  invisible   | "\u{200e}"
}

// One way to write a name. `between` follows each of its characters.
data Spelling {
  name: Name,
  is_composed: Bool,
  between: Invisible?,
  before: List<Edge>,
  after: List<Edge>,
}

fn Spelling.written(self) -> Text {
  var text = @before.map(edge => edge.text).join("")
  letters = if @is_composed { @name.composed } else { @name.decomposed }
  for letter in letters.chars { text.add("{letter}{@between?.text else ""}") }
  text + @after.map(edge => edge.text).join("")
}

// Says why a household is refused that has these members, and then these other fields.
fn problem_with_members(names: [Text], others: Str = "") -> Text {
  members = names.map(name => "{json.encode(name)}: []").join(", ")
  _ = read_household(read_plan(plan_json), "\{\"members\": \{{members}}{others}}") catch e {
    return e.text()
  }

  "accepted"
}

test "members are refused exactly when two are spellings of one name" (drawn: [Spelling; 3]) {
  var spellings = List<Spelling>()
  for spelling in drawn {
    // A name that's repeated exactly is refused as JSON.
    if not spellings.any(other => other.written() == spelling.written()) {
      spellings.push(spelling)
    }
  }

  problem = problem_with_members(spellings.map(spelling => spelling.written()))
  doubled = spellings.filter(one => spellings.count(other => other.name == one.name) > 1)
  if doubled.is_empty() {
    expect problem == "accepted"
  } else {
    expect doubled.any(one => problem == "members: two names look alike: \"{one.written()}\"")
  }
}

test problem_with_members {
  ["Ann", "Ann "]                    => `members: two names look alike: "Ann "`
  ["Ann", "Bob", "Ann\u{a0}"]        => "members: two names look alike: \"Ann\u{a0}\""
  ["Ann \u{200e}", "Ann"]            => `members: two names look alike: "Ann"`
  ["Zo\u{e9}", "Zoe\u{301}"]         => "members: two names look alike: \"Zoe\u{301}\""
  ["Ann", "ann", "Zoe", "Zo\u{e9}"]  => "accepted"
  ["Ann "]                           => "accepted"
  ["Ann", "\u{410}nn", "\u{ff21}nn"] => "accepted"  // A Cyrillic or a wide A isn't caught.
}

test "names are checked before credits_for" {
  credits = `, "credits": [{"member": "Ann", "network": "in", "amount": 300}]`
  expect problem_with_members(["Ann", "Ann "], credits) == `members: two names look alike: "Ann "`
}

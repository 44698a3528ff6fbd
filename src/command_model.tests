// A plan and a household as JSON, and what each command should print for them, worked out from
// cent_model.tests. The expected lines have one space between words, since main.tests has examples
// that check how columns line up.
import ./cent_model { Bill, Charge, Draw, Label, Model, Month, Person }

// A period can also start or end in the month before the plan year, or in the one after it.
pub type PeriodMonth = Int where 0 <= it <= 5
pub data Period { from: PeriodMonth, through: PeriodMonth? } where from <= (through else from)
pub type Periods = List<Period> where it.size <= 3

// Most claims would be uncovered if everyone's periods were drawn.
pub type Tenure = all_year | during(Periods)

pub data Case {
  inside: Draw,
  outside: Draw,
  is_outside_first: Bool = false,
  tenures: [Tenure; 3] = [:all_year, :all_year, :all_year],
  bills: List<Bill>,
}

pub fn single_spaced(text: Str) -> List<Text> {
  text.lines().map(line => line.words().list().join(" "))
}

fn date(month: PeriodMonth) -> Text {
  if month == 0 { "2026-12-01" } else { "2027-0{month}-01" }
}

fn dollars(cents: Int) -> Text { "{cents / 100}.{(cents % 100).zero_pad(2)}" }
fn quoted(text: Str) -> Text { "\"{text}\"" }

fn object(fields: [(Str, Text)]) -> Text {
  "\{" + fields.map(((name, value)) => "{quoted(name)}: {value}").join(", ") + "}"
}

fn Case.labels(self) -> List<Label> {
  if @is_outside_first { [:outside, :inside] } else { [:inside, :outside] }
}

fn Case.model(self, label: Label) -> Model {
  if label is :inside { @inside.model() } else { @outside.model() }
}

fn Case.periods(self, person: Person) -> List<Period> {
  match @tenures[Int(person)] {
    :all_year => [Period { from: 1, through: none }]
    :during(periods) => periods
  }
}

fn limit_json(own: Int, family: Int) -> Text {
  object([("individual", dollars(own)), ("family", dollars(family))])
}

fn terms_json(model: Model) -> Text {
  var fields: List<(Str, Text)> = [
    ("deductible", limit_json(model.own_deductible, model.family_deductible)),
    ("coinsurance_percent", "{model.percent}"),
  ]

  if model.ceilings is some((own, family)) { fields.push(("ceiling", limit_json(own, family))) }
  object(fields)
}

pub fn Case.plan_json(self) -> Text {
  networks = object(@labels().map(label => (label.name, terms_json(@model(label)))))
  object([("from", quoted(date(1))), ("through", quoted(date(4))), ("networks", networks)])
}

fn period_json(period: Period) -> Text {
  from = quoted(date(period.from))
  last = period.through else return object([("from", from)])
  object([("from", from), ("through", quoted(date(last)))])
}

fn bill_json(bill: Bill) -> Text {
  object([
    ("member", quoted(bill.person.name)),
    ("date", quoted(date(bill.month))),
    ("network", quoted(bill.label.name)),
    ("amount", dollars(bill.cents)),
  ])
}

pub fn Case.household_json(self) -> Text {
  members =
    Person.all.map(person => (person.name, "[{@periods(person).map(period_json).join(", ")}]"))
  object([("members", object(members)), ("claims", "[{@bills.map(bill_json).join(", ")}]")])
}

fn Case.covers(self, person: Person, month: Month) -> Bool {
  @periods(person).any(period => period.from <= month <= (period.through else 4))
}

// This is none if the bill isn't covered.
fn Case.charge(self, history: [Charge], bill: Bill) -> Charge? {
  if not @covers(bill.person, bill.month) { return none }
  (deductible, total) = @model(bill.label).charge(history, bill.label, bill.person, bill.cents)
  Charge { bill, deductible, total }
}

// What the first `count` bills were charged, leaving out those that aren't covered.
fn Case.history(self, count: Int) -> List<Charge> {
  var history = List<Charge>()
  for bill in @bills[..count] {
    if @charge(history, bill) is some(charge) { history.push(charge) }
  }

  history
}

pub fn Case.status(self) -> List<Text> {
  noun = if @bills.size == 1 { "claim" } else { "claims" }
  var lines: List<Text> = [
    "Plan year {date(1)} to {date(4)}, {@bills.size} {noun}",
    "",
    "Member Covered",
  ]
  for person in Person.all {
    spans = @periods(person).map(period => {
      if period.through is some(last) {
        "{date(period.from)} to {date(last)}"
      } else {
        "from {date(period.from)}"
      }
    })

    lines.push(if spans.is_empty() { "{person} never" } else { "{person} {spans.join(", ")}" })
  }

  months: List<Month> = [1, 2, 3, 4]
  counted = Person.all.filter(person => months.any(month => @covers(person, month)))
  for label in @labels() {
    model = @model(label)
    charges = @history(@bills.size).filter(charge => charge.bill.label == label)
    lines.append(["", "Network {label}, {model.percent}% coinsurance"])
    lines.append(family_lines(model, charges, label, counted))
    lines.push("Member Deductible paid Left Total paid Left to ceiling")
    for person in Person.all { lines.push(member_line(model, charges, label, person)) }
  }

  lines
}

// What a family line ends with, given each counted member's payments and their threshold.
fn ending(payments: [Int], own: Int) -> Str {
  lowest = payments.min() else return ""
  if lowest >= own { ", but every member has met their own" } else { "" }
}

fn family_lines(model: Model, charges: [Charge], label: Label, counted: [Person]) -> List<Text> {
  by_member = counted.map(person => charges.filter(charge => charge.bill.person == person))
  deductible = charges.sum(charge => charge.deductible)
  total = charges.sum(charge => charge.total)
  left = model.remaining(charges, label, none).deductible.units
  progress = "({dollars(deductible)} of {dollars(model.family_deductible)} paid)"
  state = if deductible == model.family_deductible {
    "met {progress}"
  } else if model.ceilings?.1 == total {
    "not met, but the ceiling is {progress}"
  } else {
    payments = by_member.map(own => own.sum(charge => charge.deductible))
    "{dollars(left)} left {progress}{ending(payments, model.own_deductible)}"
  }

  ceiling = match model.ceilings {
    none => "none ({dollars(total)} paid)"
    some((_, most)) if total == most => "met ({dollars(most)} of {dollars(most)} paid)"
    some((own_ceiling, most)) => {
      payments = by_member.map(own => own.sum(charge => charge.total))
      "{dollars(most - total)} left ({dollars(total)} of {dollars(most)} paid)"
        + ending(payments, own_ceiling)
    }
  }

  ["Family deductible: {state}", "Family ceiling: {ceiling}"]
}

fn member_line(model: Model, charges: [Charge], label: Label, person: Person) -> Text {
  own = charges.filter(charge => charge.bill.person == person)
  deductible = own.sum(charge => charge.deductible)
  total = own.sum(charge => charge.total)
  left = model.remaining(charges, label, person)
  is_family_ceiling_met = model.ceilings?.1 == charges.sum(charge => charge.total)
  to_deductible: Text = if deductible == model.own_deductible {
    "met"
  } else if charges.sum(charge => charge.deductible) == model.family_deductible {
    "family met"
  } else if is_family_ceiling_met {
    "ceiling met"
  } else {
    dollars(left.deductible.units)
  }

  to_ceiling: Text = match left.ceiling {
    none => "no ceiling"
    some(_) if model.ceilings?.0 == total => "met"
    some(_) if is_family_ceiling_met => "family met"
    some(amount) => dollars(amount.units)
  }

  "{person} {dollars(deductible)} {to_deductible} {dollars(total)} {to_ceiling}"
}

pub fn Case.claims(self) -> List<Text> {
  var lines: List<Text> = ["Date Member Network Amount Deductible Coinsurance Uncovered Insurer"]
  for index, bill in @bills {
    shares: List<Int> = match @charge(@history(index), bill) {
      some(paid) => [paid.deductible, paid.total - paid.deductible, 0, bill.cents - paid.total]
      none => [0, 0, bill.cents, 0]
    }

    amounts = shares.map(dollars).join(" ")
    lines.push("{date(bill.month)} {bill.person} {bill.label} {dollars(bill.cents)} {amounts}")
  }

  lines
}

pub fn preview_options(next: Bill) -> Text {
  "--member {next.person} --date {date(next.month)} --network {next.label} --amount {dollars(next.cents)}"
}

fn part_line(name: Str, cents: Int, member_pays: Int) -> Text {
  "{name} {dollars(cents)} {dollars(member_pays)} {dollars(cents - member_pays)}"
}

pub fn Case.preview(self, next: Bill) -> List<Text> {
  history = @history(@bills.size)
  var parts = List<(Text, Int, Int)>()
  if @charge(history, next) is some(paid) {
    model = @model(next.label)
    rest = next.cents - paid.deductible
    room = model.remaining(history, next.label, next.person).ceiling
      .map(left => left.units - paid.deductible)
    shared = shared_part(rest, room, model.percent)
    parts.push(("Deductible", paid.deductible, paid.deductible))
    parts.push(("Shared at {model.percent}%", shared, paid.total - paid.deductible))
    parts.push(("Beyond the ceiling", rest - shared, 0))
  } else {
    parts.push(("Not a member on {date(next.month)}", next.cents, next.cents))
  }

  var lines: List<Text> = ["Part Amount Member pays Insurer pays"]
  for (name, cents, member_pays) in parts {
    if cents > 0 { lines.push(part_line(name, cents, member_pays)) }
  }

  lines + [part_line("Total", next.cents, parts.sum(part => part.2))]
}

// If the ceiling cuts the coinsurance short, this searches for the amount whose exact percentage
// is nearest to the room that's left, and takes the larger of two that tie.
fn shared_part(rest: Int, room: Int?, percent: Int) -> Int {
  most = room else return rest
  if most == 0 { return 0 }
  if (rest * percent + 50) / 100 <= most { return rest }
  var best = 0
  for cents in 0..=rest {
    if (cents * percent - most * 100).abs() <= (best * percent - most * 100).abs() { best = cents }
  }

  best
}

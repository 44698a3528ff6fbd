// A plan and a household as JSON, and what each command should print for them, worked out from
// cent_model.tests. The expected lines have one space between words, since the examples in
// deductibles/ check how columns line up.
import ./cent_model { Bill, Care, Carried, Charge, Draw, Label, Model, Month, Offer, Person }

// A period can also start or end in the month before the plan year, or in the one after it.
pub type PeriodMonth = Int where 0 <= it <= 5
pub data Period { from: PeriodMonth, through: PeriodMonth? } where from <= (through else from)
pub type Periods = List<Period> where it.size <= 3

// Most claims would be uncovered if everyone's periods were drawn.
pub type Tenure = all_year | during(Periods)

pub data Case {
  inside: Draw,
  outside: Draw,
  is_outside_first: Bool = false,
  tenures: [Tenure; 3] = [:all_year, :all_year, :all_year],
  credits: List<Carried> = [],
  bills: List<Bill>,
}

pub fn single_spaced(text: Str) -> List<Text> {
  text.lines().map(line => line.words().list().join(" "))
}

fn date(month: PeriodMonth) -> Text {
  if month == 0 { "2026-12-01" } else { "2027-0{month}-01" }
}

fn dollars(cents: Int) -> Text { "{cents / 100}.{(cents % 100).zero_pad(2)}" }
fn quoted(text: Str) -> Text { "\"{text}\"" }

fn object(fields: [(Str, Text)]) -> Text {
  "\{" + fields.map(((name, value)) => "{quoted(name)}: {value}").join(", ") + "}"
}

fn Case.labels(self) -> List<Label> {
  if @is_outside_first { [:outside, :inside] } else { [:inside, :outside] }
}

fn Case.model(self, label: Label) -> Model {
  if label is :inside { @inside.model() } else { @outside.model() }
}

fn Case.lists(self, care: Care) -> Bool {
  Label.all.any(label => @model(label).offer(care) is not none)
}

// A bill names its care only if some network lists it, since the whole file would be refused.
fn Case.service(self, bill: Bill) -> Care? {
  care = try bill.care
  if @lists(care) { care } else { none }
}

pub fn Case.without_services(self) -> Case {
  Case {
    ..self,
    inside: Draw { ..@inside, offers: [none, none] },
    outside: Draw { ..@outside, offers: [none, none] },
  }
}

fn Case.periods(self, person: Person) -> List<Period> {
  match @tenures[Int(person)] {
    :all_year => [Period { from: 1, through: none }]
    :during(periods) => periods
  }
}

fn limit_json(own: Int, family: Int) -> Text {
  object([("individual", dollars(own)), ("family", dollars(family))])
}

fn offer_json(offer: Offer) -> Text {
  var fields: List<(Str, Text)> = [
    ("skips_deductible", "{offer.skips}"),
    ("copay", dollars(offer.copay)),
    ("coinsurance_percent", "{offer.percent}"),
  ]

  if offer.visits is some(visits) { fields.push(("visits", "{visits}")) }
  object(fields)
}

fn terms_json(model: Model) -> Text {
  var fields: List<(Str, Text)> = [
    ("deductible", limit_json(model.own_deductible, model.family_deductible)),
    ("coinsurance_percent", "{model.percent}"),
  ]

  if model.ceilings is some((own, family)) { fields.push(("ceiling", limit_json(own, family))) }
  var services = List<(Str, Text)>()
  for care in Care.all {
    if model.offer(care) is some(offer) { services.push((care.name, offer_json(offer))) }
  }

  if not services.is_empty() { fields.push(("services", object(services))) }
  object(fields)
}

pub fn Case.plan_json(self) -> Text {
  networks = object(@labels().map(label => (label.name, terms_json(@model(label)))))
  object([("from", quoted(date(1))), ("through", quoted(date(4))), ("networks", networks)])
}

fn period_json(period: Period) -> Text {
  from = quoted(date(period.from))
  last = period.through else return object([("from", from)])
  object([("from", from), ("through", quoted(date(last)))])
}

fn Case.bill_json(self, bill: Bill) -> Text {
  var fields: List<(Str, Text)> = [
    ("member", quoted(bill.person.name)),
    ("date", quoted(date(bill.month))),
    ("network", quoted(bill.label.name)),
    ("amount", dollars(bill.cents)),
  ]

  if @service(bill) is some(care) { fields.push(("service", quoted(care.name))) }
  object(fields)
}

fn credit_json(credit: Carried) -> Text {
  object([
    ("member", quoted(credit.person.name)),
    ("network", quoted(credit.label.name)),
    ("amount", dollars(credit.cents)),
  ])
}

pub fn Case.household_json(self) -> Text {
  members =
    Person.all.map(person => (person.name, "[{@periods(person).map(period_json).join(", ")}]"))
  var fields: List<(Str, Text)> = [
    ("members", object(members)),
    ("claims", "[{@bills.map(bill => @bill_json(bill)).join(", ")}]"),
  ]

  if not @credits.is_empty() {
    fields.push(("credits_for", quoted(date(1))))
    fields.push(("credits", "[{@credits.map(credit_json).join(", ")}]"))
  }

  object(fields)
}

fn Case.covers(self, person: Person, month: Month) -> Bool {
  @periods(person).any(period => period.from <= month <= (period.through else 4))
}

// This is none if the bill isn't covered.
fn Case.charge(self, history: [Charge], bill: Bill) -> Charge? {
  if not @covers(bill.person, bill.month) { return none }
  (deductible, copay, total) =
    @model(bill.label).charge(history, bill.label, bill.person, bill.cents, bill.care)
  Charge { bill, deductible, copay, total }
}

// The credits, and what the first `count` bills were charged, leaving out those that aren't
// covered.
fn Case.history(self, count: Int) -> List<Charge> {
  var history = List<Charge>()
  for credit in @credits { history.push(@model(credit.label).credit(history, credit)) }
  for bill in @bills[..count] {
    if @charge(history, bill) is some(charge) { history.push(charge) }
  }

  history
}

pub fn Case.status(self) -> List<Text> {
  noun = if @bills.size == 1 { "claim" } else { "claims" }
  var lines: List<Text> = [
    "Plan year {date(1)} to {date(4)}, {@bills.size} {noun}",
    "",
    "Member Covered",
  ]
  for person in Person.all {
    spans = @periods(person).map(period => {
      if period.through is some(last) {
        "{date(period.from)} to {date(last)}"
      } else {
        "from {date(period.from)}"
      }
    })

    lines.push(if spans.is_empty() { "{person} never" } else { "{person} {spans.join(", ")}" })
  }

  months: List<Month> = [1, 2, 3, 4]
  counted = Person.all.filter(person => months.any(month => @covers(person, month)))
  for label in @labels() {
    model = @model(label)
    charges = @history(@bills.size).filter(charge => charge.bill.label == label)
    lines.append(["", "Network {label}, {model.percent}% coinsurance"])
    lines.append(family_lines(model, charges, label, counted))
    limited = Care.all.filter(care => model.offer(care) is some(offer) and offer.visits is not none)
    visits_headings = limited.map(care => " {care} visits left").join("")
    lines.push("Member Deductible paid Left Total paid Left to ceiling{visits_headings}")
    for person in Person.all {
      visits = limited.filter_map(care => model.visits_left(charges, label, person, care))
      lines.push(
        member_line(model, charges, label, person) + visits.map(left => " {left}").join("")
      )
    }

    for person in Person.all {
      own = @credits.filter(credit => credit.person == person and credit.label == label)
      cents = own.sum(credit => Int(credit.cents))
      paid =
        @history(0).filter(charge => charge.bill.person == person and charge.bill.label == label)
      counts = paid.sum(charge => charge.deductible)
      cut: Text = if counts < cents { ", of which {dollars(counts)} counts" } else { "" }
      if cents > 0 {
        lines.push("Credit for {person}: {dollars(cents)} from an earlier plan{cut}")
      }
    }

    for care in Care.all {
      if model.offer(care) is some(offer) { lines.push(service_line(care, offer)) }
    }
  }

  lines
}

fn service_line(care: Care, offer: Offer) -> Text {
  order = if offer.skips { "skips" } else { "after" }
  visits: Text = match offer.visits {
    none => ""
    some(1) => ", 1 visit each"
    some(count) => ", {count} visits each"
  }

  "Service {care}: {order} the deductible, {dollars(offer.copay)} copay, {offer.percent}% coinsurance{visits}"
}

// What a family line ends with, given each counted member's payments and their threshold.
fn ending(payments: [Int], own: Int) -> Str {
  lowest = payments.min() else return ""
  if lowest >= own { ", but every member has met their own" } else { "" }
}

fn family_lines(model: Model, charges: [Charge], label: Label, counted: [Person]) -> List<Text> {
  by_member = counted.map(person => charges.filter(charge => charge.bill.person == person))
  deductible = charges.sum(charge => charge.deductible)
  total = charges.sum(charge => charge.total)
  left = model.remaining(charges, label, none).deductible.units
  progress = "({dollars(deductible)} of {dollars(model.family_deductible)} paid)"
  state = if deductible == model.family_deductible {
    "met {progress}"
  } else if model.ceilings?.1 == total {
    "not met, but the ceiling is {progress}"
  } else {
    payments = by_member.map(own => own.sum(charge => charge.deductible))
    all_met = ending(payments, model.own_deductible)
    can_be_charged = counted.any(person => model.charge(charges, label, person, 1).0 > 0)
    if all_met == "" and counted.size > 0 and not can_be_charged {
      "{dollars(left)} left {progress}, but no member can be charged it"
    } else {
      "{dollars(left)} left {progress}{all_met}"
    }
  }

  ceiling = match model.ceilings {
    none => "none ({dollars(total)} paid)"
    some((_, most)) if total == most => "met ({dollars(most)} of {dollars(most)} paid)"
    some((own_ceiling, most)) => {
      payments = by_member.map(own => own.sum(charge => charge.total))
      "{dollars(most - total)} left ({dollars(total)} of {dollars(most)} paid)"
        + ending(payments, own_ceiling)
    }
  }

  ["Family deductible: {state}", "Family ceiling: {ceiling}"]
}

fn member_line(model: Model, charges: [Charge], label: Label, person: Person) -> Text {
  own = charges.filter(charge => charge.bill.person == person)
  deductible = own.sum(charge => charge.deductible)
  total = own.sum(charge => charge.total)
  left = model.remaining(charges, label, person)
  is_family_ceiling_met = model.ceilings?.1 == charges.sum(charge => charge.total)
  to_deductible: Text = if deductible == model.own_deductible {
    "met"
  } else if charges.sum(charge => charge.deductible) == model.family_deductible {
    "family met"
  } else if is_family_ceiling_met or model.ceilings?.0 == total {
    "ceiling met"
  } else {
    dollars(left.deductible.units)
  }

  to_ceiling: Text = match left.ceiling {
    none => "no ceiling"
    some(_) if model.ceilings?.0 == total => "met"
    some(_) if is_family_ceiling_met => "family met"
    some(amount) => dollars(amount.units)
  }

  "{person} {dollars(deductible)} {to_deductible} {dollars(total)} {to_ceiling}"
}

pub fn Case.claims(self) -> List<Text> {
  has_services = Care.all.any(care => @lists(care))
  var lines: List<Text> = if has_services {
    ["Date Member Network Service Amount Deductible Copay Coinsurance Uncovered Insurer"]
  } else {
    ["Date Member Network Amount Deductible Coinsurance Uncovered Insurer"]
  }

  for index, bill in @bills {
    var shares: List<Int> = match @charge(@history(index), bill) {
      some(paid) => {
        coinsurance = paid.total - paid.deductible - paid.copay
        [paid.deductible, paid.copay, coinsurance, 0, bill.cents - paid.total]
      }
      none => [0, 0, 0, bill.cents, 0]
    }

    var start = "{date(bill.month)} {bill.person} {bill.label}"
    if has_services {
      start.add(if @service(bill) is some(care) { " {care}" } else { " -" })
    } else {
      _ = shares.remove(1)
    }

    lines.push("{start} {dollars(bill.cents)} {shares.map(dollars).join(" ")}")
  }

  lines
}

pub fn Case.preview_options(self, next: Bill) -> Text {
  service: Text = if @service(next) is some(care) { " --service {care}" } else { "" }
  "--member {next.person} --date {date(next.month)} --network {next.label} --amount {dollars(next.cents)}"
    + service
}

fn part_line(name: Str, cents: Int, member_pays: Int) -> Text {
  "{name} {dollars(cents)} {dollars(member_pays)} {dollars(cents - member_pays)}"
}

pub fn Case.preview(self, next: Bill) -> List<Text> {
  history = @history(@bills.size)
  var parts = List<(Text, Int, Int)>()
  if @charge(history, next) is some(paid) {
    model = @model(next.label)
    percent = model.terms(history, next.label, next.person, next.care).percent
    in_full = paid.deductible + paid.copay
    rest = next.cents - in_full
    room =
      model.remaining(history, next.label, next.person).ceiling.map(left => left.units - in_full)
    shared = shared_part(rest, room, percent)
    parts.push(("Deductible", paid.deductible, paid.deductible))
    parts.push(("Copay", paid.copay, paid.copay))
    parts.push(("Shared at {percent}%", shared, paid.total - in_full))
    parts.push(("Beyond the ceiling", rest - shared, 0))
  } else {
    parts.push(("Not a member on {date(next.month)}", next.cents, next.cents))
  }

  var lines: List<Text> = ["Part Amount Member pays Insurer pays"]
  for (name, cents, member_pays) in parts {
    if cents > 0 { lines.push(part_line(name, cents, member_pays)) }
  }

  lines.push(part_line("Total", next.cents, parts.sum(part => part.2)))
  if @covers(next.person, next.month) and @service(next) is some(care) {
    model = @model(next.label)
    if model.offer(care) is none {
      lines.push("Ordinary terms: network {next.label} doesn't list {care}")
    } else if model.visits_left(history, next.label, next.person, care) == 0 {
      lines.push("Ordinary terms: {next.person} has no {care} visits left")
    }
  }

  lines
}

// If the ceiling cuts the coinsurance short, this searches for the amount whose exact percentage
// is nearest to the room that's left, and takes the larger of two that tie.
fn shared_part(rest: Int, room: Int?, percent: Int) -> Int {
  most = room else return rest
  if most == 0 { return 0 }
  if (rest * percent + 50) / 100 <= most { return rest }
  var best = 0
  for cents in 0..=rest {
    if (cents * percent - most * 100).abs() <= (best * percent - most * 100).abs() { best = cents }
  }

  best
}

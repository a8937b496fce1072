import ./samples { date, motion_facts }

fn date_or_flag(outcome: Outcome) -> Text {
  match outcome {
    :due(count) => "{time.Date.from_day_number(count.due)}"
    :flagged(flag) => "{flag.name}"
    :extended(it) => "{time.Date.from_day_number(it.due)} by {it.authority}"
    :met(day) => "met {time.Date.from_day_number(day)}"
  }
}

fn outcomes(facts: Facts) -> List<Text> {
  work_out(facts).deadlines.map(deadline => date_or_flag(deadline.outcome))
}

fn owing(facts: Facts, owed_by: OwedBy) -> Text {
  rule = Rule { ..samples.motion_rules()[0], owed_by }
  [deadline] = work_out(Facts { ..facts, rules: [rule] }).deadlines else panic("it has one entry")
  deadline.parties.join(" ")
}

test "chains run forward from the notice and backward from the hearing" {
  // The exhibits roll back off a holiday, and the conference counts from where they end up.
  expect outcomes(motion_facts()) == ["2027-01-22", "2027-01-29", "2027-02-12", "2027-02-10"]
}

test "each rule goes to its own parties" {
  expect OwedBy.all.map(owed_by => owing(motion_facts(), owed_by))
    == ["acme", "bolt cole", "acme", "bolt", "cole", "acme bolt cole"]
}

test "a filing against one party leaves the others with nothing to do" {
  var facts = motion_facts()
  facts.notice.against = ["bolt"]
  expect owing(facts, :opponents) == "bolt"
}

test "a stranger to the case owes nothing" {
  var facts = motion_facts()
  facts.notice.by = "dale"
  facts.notice.against = ["erin", "bolt"]
  expect owing(facts, :filer) == "" and owing(facts, :opponents) == "bolt"
}

test "a party on the filer's side isn't an opponent" {
  var facts = motion_facts()
  facts.parties["cole"] = :plaintiff
  expect owing(facts, :opponents) == "bolt"
}

test "missing rules are flagged, unlike rules that start no deadlines" {
  missing = work_out(Facts { ..motion_facts(), rules: none })
  expect missing == Schedule { status: :missing_rule, deadlines: [] }
  expect work_out(Facts { ..motion_facts(), rules: [] }).status == :active
}

test "a missing calendar or hearing date flags only the deadlines that need it" {
  expect outcomes(Facts { ..motion_facts(), hearing_date: none })
    == ["2027-01-22", "2027-01-29", "no_hearing_date", "depends_on_flagged"]
  expect outcomes(Facts { ..motion_facts(), hearing_date: date("2028-03-01") })
    == ["2027-01-22", "2027-01-29", "outside_calendar", "depends_on_flagged"]
  expect outcomes(Facts { ..motion_facts(), calendar: none })
    == ["no_calendar", "depends_on_flagged", "no_calendar", "depends_on_flagged"]
}

test "a deadline that would roll past its start says so, and so does its chain" {
  var rules = samples.motion_rules()
  rules[2].period = counting.Period { ..rules[2].period, days: 1, if_closed: :later }
  expect outcomes(Facts { ..motion_facts(), rules, hearing_date: date("2027-02-14") })
    == ["2027-01-22", "2027-01-29", "rolls_past_start", "depends_on_flagged"]
}

test "if nobody filed it, a rule for the filer or its opponents is flagged for everyone" {
  var facts = motion_facts()
  facts.notice.by = none
  expect outcomes(facts).all(outcome => outcome == "no_filer")
  expect owing(facts, each(OwedBy.filer, OwedBy.opponents)) == "acme bolt cole"
}

// ## Records

fn extend(edit facts: Facts, deadline: Name, party: Name, due: Str, authority: Text = "order") {
  facts.records.get_or_insert((deadline, party), Record {}).extension = Extension {
    due: samples.day(due),
    authority,
  }
}

// Returns one rule's entries.
fn entries(facts: Facts, name: Name) -> List<Text> {
  work_out(facts).deadlines
    .filter(it => it.rule.name == name)
    .map(it => "{it.parties.join(" ")}: {date_or_flag(it.outcome)}")
}

// Everyone owes the reply, and only bolt and cole the response that it counts from.
fn facts_with_a_shared_reply() -> Facts {
  var rules = samples.motion_rules()
  rules[1].owed_by = :everyone
  Facts { ..motion_facts(), rules }
}

test "a party continues from its own day, and one that doesn't owe it from the earliest" {
  var facts = facts_with_a_shared_reply()
  extend(edit facts, "response", "bolt", "2027-02-01")
  expect entries(facts, "response") == ["bolt: 2027-02-01 by order", "cole: 2027-01-22"]
  expect entries(facts, "reply") == ["acme cole: 2027-01-29", "bolt: 2027-02-08"]

  extend(edit facts, "response", "cole", "2027-02-02")
  expect entries(facts, "reply") == ["acme bolt: 2027-02-08", "cole: 2027-02-09"]
}

test "an extension never rolls, and needs no calendar, hearing or filer" {
  var facts = Facts { ..motion_facts(), calendar: none, hearing_date: none }
  facts.notice.by = none
  extend(edit facts, "exhibits", "bolt", "2027-01-09")
  expect entries(facts, "exhibits") == ["acme cole: no_filer", "bolt: 2027-01-09 by order"]
}

test "there's no earliest day while one of those who owe it has none" {
  var facts = facts_with_a_shared_reply()
  facts.notice.date = date("2026-12-01")
  extend(edit facts, "response", "bolt", "2027-02-01")
  expect entries(facts, "reply") == ["acme cole: depends_on_flagged", "bolt: 2027-02-08"]
}

test "parties share an entry just if it would read the same for them" {
  var facts = facts_with_a_shared_reply()
  extend(edit facts, "response", "bolt", "2028-02-01")
  extend(edit facts, "response", "cole", "2028-02-01")
  expect entries(facts, "response") == ["bolt cole: 2028-02-01 by order"]

  extend(edit facts, "response", "cole", each("2028-02-01", "2028-02-02"), "stipulation")
  expect entries(facts, "response").size == 2
  expect entries(facts, "reply") == ["acme bolt cole: outside_calendar"]
}

test "entries are ordered by their first parties, and list them in the notice's order" {
  var facts = motion_facts()
  facts.parties["dale"] = :defendant
  facts.notice.against = ["dale", "cole", "bolt"]
  extend(edit facts, "response", "cole", "2027-02-01")
  expect entries(facts, "response") == ["cole: 2027-02-01 by order", "dale bolt: 2027-01-22"]
}

test "a deadline that nobody owes keeps its entry, and a chain continues from its count" {
  var facts = motion_facts()
  facts.parties["bolt"] = :plaintiff
  facts.parties["cole"] = :plaintiff
  extend(edit facts, "response", "bolt", "2027-02-01")
  expect entries(facts, "response") == [": 2027-01-22"]
  expect entries(facts, "reply") == ["acme: 2027-01-29"]
}

fn meet(edit facts: Facts, deadline: Name, party: Name, day: Str) {
  facts.records.get_or_insert((deadline, party), Record {}).met = samples.day(day)
}

test "parties that met a deadline together share an entry, and continue from their own due dates" {
  var facts = facts_with_a_shared_reply()
  extend(edit facts, "response", "bolt", "2027-02-01")
  for party in ["bolt", "cole"] { meet(edit facts, "response", party, "2027-01-11") }
  expect entries(facts, "response") == ["bolt cole: met 2027-01-11"]
  expect entries(facts, "reply") == ["acme cole: 2027-01-29", "bolt: 2027-02-08"]
}

test "a rule can count from the day that a deadline was met, early or late, or else its due date" {
  var facts = motion_facts(), rules = samples.motion_rules()
  rules[1] = Rule { ..rules[1], owed_by: :everyone, from: :met("response") }
  facts.rules = rules
  meet(edit facts, "response", "bolt", "2027-01-11")
  expect entries(facts, "reply") == ["acme bolt: 2027-01-19", "cole: 2027-01-29"]

  meet(edit facts, "response", "bolt", "2027-02-01")
  expect entries(facts, "reply") == ["acme cole: 2027-01-29", "bolt: 2027-02-08"]
}

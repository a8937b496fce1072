import ./samples { date, motion_facts }

// Returns each deadline's date or flag.
fn outcomes(facts: Facts) -> List<Text> {
  work_out(facts).deadlines.map(deadline => match deadline.outcome {
    :due(count) => "{time.Date.from_day_number(count.due)}"
    :flagged(flag) => "{flag.name}"
  })
}

fn owing(facts: Facts, owed_by: OwedBy) -> Text {
  rule = Rule { ..samples.motion_rules()[0], owed_by }
  apply_rule(facts, rule, []).parties.join(" ")
}

test "chains run forward from the notice and backward from the hearing" {
  // The exhibits roll back off a holiday, and the conference counts from where they end up.
  expect outcomes(motion_facts()) == ["2027-01-22", "2027-01-29", "2027-02-12", "2027-02-10"]
}

test "each rule goes to its own parties" {
  expect OwedBy.all.map(owed_by => owing(motion_facts(), owed_by))
    == ["acme", "bolt cole", "acme", "bolt", "cole", "acme bolt cole"]
}

test "a filing against one party leaves the others with nothing to do" {
  var facts = motion_facts()
  facts.notice.against = ["bolt"]
  expect owing(facts, :opponents) == "bolt"
}

test "a stranger to the case owes nothing" {
  var facts = motion_facts()
  facts.notice.by = "dale"
  facts.notice.against = ["erin", "bolt"]
  expect owing(facts, :filer) == "" and owing(facts, :opponents) == "bolt"
}

test "a party on the filer's side isn't an opponent" {
  var facts = motion_facts()
  facts.parties["cole"] = :plaintiff
  expect owing(facts, :opponents) == "bolt"
}

test "missing rules are flagged, unlike rules that start no deadlines" {
  missing = work_out(Facts { ..motion_facts(), rules: none })
  expect missing == Schedule { status: :missing_rule, deadlines: [] }
  expect work_out(Facts { ..motion_facts(), rules: [] }).status == :active
}

test "a missing calendar or hearing date flags only the deadlines that need it" {
  expect outcomes(Facts { ..motion_facts(), hearing_date: none })
    == ["2027-01-22", "2027-01-29", "no_hearing_date", "depends_on_flagged"]
  expect outcomes(Facts { ..motion_facts(), hearing_date: date("2028-03-01") })
    == ["2027-01-22", "2027-01-29", "outside_calendar", "depends_on_flagged"]
  expect outcomes(Facts { ..motion_facts(), calendar: none })
    == ["no_calendar", "depends_on_flagged", "no_calendar", "depends_on_flagged"]
}

test "a deadline that would roll past its start says so, and so does its chain" {
  var rules = samples.motion_rules()
  rules[2].period = counting.Period { ..rules[2].period, days: 1, if_closed: :later }
  expect outcomes(Facts { ..motion_facts(), rules, hearing_date: date("2027-02-14") })
    == ["2027-01-22", "2027-01-29", "rolls_past_start", "depends_on_flagged"]
}

test "if nobody filed it, a rule for the filer or its opponents is flagged for everyone" {
  var facts = motion_facts()
  facts.notice.by = none
  expect outcomes(facts).all(outcome => outcome == "no_filer")
  expect owing(facts, each(OwedBy.filer, OwedBy.opponents)) == "acme bolt cole"
}

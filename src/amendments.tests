import ./docket { publish }
import ./samples { day, motion, supplied_state }

fn record(edit state: State, id: Name, amendment: Amendment) {
  expect amend(edit state, "cv-1", id, amendment) is :done(_)
}

fn extension(deadline: Name, party: Name, due: Str) -> Amendment {
  Amendment { deadline, party, part: :extension(Extension { due: day(due), authority: "Order" }) }
}

// The motion has 101 opponents, and the first 100 have an extension of their response.
fn state_at_the_quota() -> State {
  var state = supplied_state(), case = samples.case(), rules = samples.motion_rules()
  for i in 0..=100 { case.parties["{i}"] = :defendant }
  rules[1].owed_by = :everyone
  state.cases.put("cv-1", case)
  state.rule_sets.put(("district", "motion"), rules)
  _ = publish(edit state, motion())
  for i in 0..100 {
    record(edit state, "12", extension("response", "{i}", "2027-02-01"))
  }

  state
}

test "a notice has records for 100 parties at most, which is the last thing checked" {
  var state = state_at_the_quota()
  for (amendment, code) in [
    (extension("exhibits", "100", "2027-01-07"), "not_found"),
    (extension("response", "100", "2027-01-07"), "bad_request"),
    (extension("response", "100", "2027-01-08"), "over_quota"),
  ] {
    expect amend(edit state, "cv-1", "12", amendment) fails Refusal(it) and it.code.name == code
  }

  for name in ["response", "reply"] { record(edit state, "12", extension(name, "0", "2027-01-08")) }

  _ = publish(edit state, Notice { ..motion(), id: "13" })
  record(edit state, "13", extension("response", "100", "2027-02-01"))
}

test "an extension for all counts the records that a notice has, even of parties that it leaves out" {
  var state = state_at_the_quota()
  order = Extension { due: day("2027-02-01"), authority: "Order" }
  expect extend_for_all(edit state, "cv-1", "12", "exhibits", order) fails Refusal {
    code: :over_quota,
    ..,
  }

  record(edit state, "12", Amendment { deadline: "response", party: "0", part: :extension(none) })

  expect extend_for_all(edit state, "cv-1", "12", "exhibits", order) is :done(reach)
    and reach.parties == ["acme"]
}

test "a notice with no filer can be extended for all if `against` says who owes" {
  var state = supplied_state()
  _ = publish(edit state, Notice { ..motion(), by: none, against: ["cole", "bolt"] })
  order = Extension { due: day("2027-01-08"), authority: "Order" }
  expect extend_for_all(edit state, "cv-1", "12", "response", order) is :done(reach)
    and reach.parties == ["bolt", "cole"]
  expect extend_for_all(edit state, "cv-1", "12", "reply", order) fails Refusal {
    code: :not_found,
    ..,
  }
}

test "a party keeps its place in the quota until its last record is undone" {
  var state = state_at_the_quota()
  newcomer = extension("response", "100", "2027-02-01")
  record(edit state, "12", Amendment { ..newcomer, part: :met(none) })

  met = Amendment { deadline: "reply", party: "0", part: :met(day("2027-01-08")) }
  record(edit state, "12", met)
  record(edit state, "12", Amendment { ..met, deadline: "response", part: :extension(none) })

  expect amend(edit state, "cv-1", "12", newcomer) fails Refusal { code: :over_quota, .. }

  record(edit state, "12", Amendment { ..met, part: :met(none) })
  record(edit state, "12", newcomer)
}

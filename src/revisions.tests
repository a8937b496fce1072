import ./samples { date, motion_facts }
import ./schedules { Facts }

fn changed_by(facts: Facts, party: Name) -> Text {
  changed_deadlines(schedules.work_out(motion_facts()), schedules.work_out(facts), party).join(" ")
}

test "a moved hearing changes its whole chain, and nothing else" {
  moved = Facts { ..motion_facts(), hearing_date: date("2027-03-04") }
  expect changed_by(moved, "acme") == "exhibits confer"
  expect changed_by(moved, "bolt") == ""
}

test "a deadline that rolls to the same day as before hasn't changed" {
  expect changed_by(Facts { ..motion_facts(), hearing_date: date("2027-02-16") }, "acme") == ""
}

test "a date that turns into a flag has changed" {
  expect changed_by(Facts { ..motion_facts(), calendar: none }, "bolt") == "response"
}

test "a deadline that passes to another party has changed for both" {
  var facts = motion_facts()
  facts.notice.by = "bolt"
  expect changed_by(facts, each("acme", "bolt")) == "response reply exhibits confer"
  expect changed_by(facts, "cole") == ""
}

test "a deadline whose rule was removed has changed" {
  facts = Facts { ..motion_facts(), rules: copy samples.motion_rules()[..3] }
  expect changed_by(facts, "acme") == "confer"
}

test "rules that start nothing still clear the flag for a missing rule" {
  missing = Schedule { status: :missing_rule, deadlines: [] }
  expect concerns(missing, Schedule { status: :active, deadlines: [] }, "cole")
  expect not concerns(missing, missing, "cole")
}

import ./cases { Case }
import ./samples { motion, supplied_state }

test "a repeated notice is kept once, and its id can't be used for another" {
  var state = supplied_state()
  schedule = publish(edit state, motion())
  expect publish(edit state, motion()) == schedule
  expect state.schedules.size() == 1

  other = Notice { ..motion(), by: "bolt" }
  expect publish(edit state, other) fails Refusal { code: :conflict, .. }
}

test "a notice is refused if it names an unknown case or party, or makes no sense" {
  (notice, code) = each(
    (Notice { ..motion(), case: "cv-2" }, "not_found"),
    (Notice { ..motion(), by: "Acme" }, "not_found"),
    (Notice { ..motion(), against: ["bolt", "dale"] }, "not_found"),
    (Notice { ..motion(), against: ["bolt", "acme"] }, "bad_request"),
    (Notice { ..motion(), against: [] }, "bad_request"),
  )
  var state = supplied_state()
  expect publish(edit state, notice) fails Refusal(refusal) and refusal.code.name == code
}

test "another court's rules are never borrowed" {
  var state = supplied_state()
  state.cases.put("ap-1", Case { ..samples.case(), court: "appeals" })
  expect publish(edit state, Notice { ..motion(), case: "ap-1" }).status == :missing_rule
}

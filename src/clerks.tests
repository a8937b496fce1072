import ./samples

test "a case can gain a party, but can't lose one or change its court" {
  var state = State.new(), larger = samples.case()
  larger.parties["dale"] = :defendant
  set_case(edit state, "cv-1", samples.case())
  set_case(edit state, "cv-1", larger)
  expect state.case("cv-1") == larger

  changed = each(samples.case(), Case { ..larger, court: "appeals" })
  expect set_case(edit state, "cv-1", changed) fails Refusal { code: :conflict, .. }
}

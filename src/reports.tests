import ./clerks
import ./docket
import ./notices { Notice }
import ./samples { date, motion, supplied_state }

test "a notice is listed as flagged until all that it lacks is supplied" {
  var state = supplied_state()
  _ = docket.publish(edit state, Notice { ..motion(), kind: "appeal" })
  expect flagged(state, none).notices == [("cv-1", "12")]

  _ = clerks.set_rules(edit state, "district", "appeal", samples.motion_rules())
  expect flagged(state, none).notices == [("cv-1", "12")]

  clerks.set_hearing(edit state, "cv-1", "dismissal", none, date("2027-02-18"))
  expect flagged(state, none).notices.is_empty()
}

test "a long list of flagged notices comes in pages" {
  var state = supplied_state()
  for i in 0..=page_size {
    _ = docket.publish(edit state, Notice { ..motion(), id: i.zero_pad(4) })
  }

  first = flagged(state, none)
  expect first.notices.size == page_size and first.has_more
  second = flagged(state, first.notices.last())
  expect second.notices == [("cv-1", "1000")] and not second.has_more
}

import ./docket
import ./notices { Notice }
import ./samples { motion, news_for, supplied_state }

const red = Follower { team: "red", party: "acme" }
const blue = Follower { team: "blue", party: "bolt" }

test "a notice goes to the followers of its own case, once each" {
  var state = supplied_state()
  state.cases.put("cv-10", samples.case())
  for _ in 0..2 {
    follow(edit state, "cv-1", red, Moment.epoch())
    follow(edit state, "cv-10", blue, Moment.epoch())
    _ = docket.publish(edit state, motion())
  }

  expect news_for(state, "red") == [:notice("12", 1)]
  expect news_for(state, "blue").is_empty()
}

test "a late follower gets the earlier notices, in the order that they were published" {
  var state = supplied_state()
  for id in ["9", "10"] { _ = docket.publish(edit state, Notice { ..motion(), id }) }
  follow(edit state, "cv-1", red, Moment.epoch())
  expect news_for(state, "red") == [:notice("9", 1), :notice("10", 1)]
}

test "a team that stops following one party still hears for another" {
  var state = supplied_state()
  follow(edit state, "cv-1", red, Moment.epoch())
  follow(edit state, "cv-1", Follower { team: "red", party: "cole" }, Moment.epoch())
  unfollow(edit state, "cv-1", red)
  _ = docket.publish(edit state, motion())
  expect state.inboxes.all().values().map(delivery => delivery.party) == ["cole"]
}

test "a misspelled case or party is refused, so that a team doesn't wait in vain" {
  var state = supplied_state()
  (case, follower) = each(("CV-1", red), ("cv-1", Follower { team: "red", party: "acne" }))
  expect follow(edit state, case, follower, Moment.epoch()) fails Refusal { code: :not_found, .. }
}

// These tests break each of the State's rules on purpose, which the real commands never do.
import ./docket
import ./samples
import ./teams

const red = Follower { team: "red", party: "acme" }

// Returns whether the rules allow this edit, after the red team has been sent one notice.
fn is_allowed(make_edit: fn(edit State)) -> Bool {
  var before = samples.supplied_state()
  teams.follow(edit before, "cv-1", red)
  _ = docket.publish(edit before, samples.motion())

  var after = copy before, tx = saved_state.fake_tx("", Moment.epoch())
  make_edit(edit after)
  saved_state.run_rules(before, after, edit tx)
  tx.broken_rule is none
}

test "only a follower can be sent anything" {
  expect is_allowed(state => teams.deliver(edit state, "cv-1", red, :notice("12", 1)))
  (case, follower) = each(
    ("cv-2", red),
    ("cv-1", Follower { team: "blue", party: "acme" }),
    ("cv-1", Follower { team: "red", party: "bolt" }),
  )
  expect not is_allowed(state => teams.deliver(edit state, case, follower, :notice("12", 1)))
}

test "what was published or sent can't be taken back" {
  expect not is_allowed(state => state.inboxes.remove(("red", 1)))
  expect not is_allowed(state => state.notices.remove(("cv-1", "12")))
  expect not is_allowed(state => state.schedules.remove(("cv-1", "12", 1)))
}

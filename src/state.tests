// These tests break each of the State's rules on purpose, which the real commands never do.
import ./docket
import ./samples
import ./teams

const red = Follower { team: "red", party: "acme" }

// Returns whether the rules allow this edit, after the red team has been sent one notice.
fn is_allowed(make_edit: fn(edit State)) -> Bool {
  var before = samples.supplied_state()
  teams.follow(edit before, "cv-1", red, Moment.epoch())
  _ = docket.publish(edit before, samples.motion())

  var after = copy before, tx = saved_state.fake_tx("", Moment.epoch())
  make_edit(edit after)
  saved_state.run_rules(before, after, edit tx)
  tx.broken_rule is none
}

test "only a follower can be sent anything" {
  expect is_allowed(state => teams.deliver(edit state, "cv-1", red, :notice("12", 1)))
  (case, follower) = each(
    ("cv-2", red),
    ("cv-1", Follower { team: "blue", party: "acme" }),
    ("cv-1", Follower { team: "red", party: "bolt" }),
  )
  expect not is_allowed(state => teams.deliver(edit state, case, follower, :notice("12", 1)))
}

test "what was published or sent can't be taken back" {
  expect not is_allowed(state => state.inboxes.remove(("red", 1)))
  expect not is_allowed(state => state.notices.remove(("cv-1", "12")))
  expect not is_allowed(state => state.docket.remove(("cv-1", "12")))
  expect not is_allowed(state => state.schedules.remove(("cv-1", "12", 1)))
}

test "what was published or sent can't be altered" {
  expect not is_allowed(state => state.inboxes.put(("red", 1), delivery(:notice("13", 1))))
  altered = Notice { ..samples.motion(), text: "amended" }
  expect not is_allowed(state => state.notices.put(("cv-1", "12"), altered))
  withdrawn = Schedule { status: :withdrawn, deadlines: [] }
  expect not is_allowed(state => state.schedules.put(("cv-1", "12", 1), withdrawn))
}

fn delivery(news: News) -> Delivery { Delivery { case: "cv-1", party: "acme", news } }

// Adds messages to the red team's inbox under these numbers, and sets its latest.
fn can_number(seqs: [Int], latest: Int) -> Bool {
  is_allowed(state => {
    for seq in seqs {
      state.inboxes.insert(("red", seq), delivery(:notice("12", 1)))
    }

    state.latest_seqs.put("red", latest)
  })
}

test "a team's messages are numbered with no gaps, and its numbers never go back" {
  expect can_number([2, 3], latest: 3)
  expect not can_number([3], latest: 3)
  expect not can_number([2], latest: 3)
  expect not can_number([2], latest: 1)
  expect not can_number([0], latest: 1)
  expect not can_number([], latest: 0)
  expect not is_allowed(state => state.latest_seqs.remove("red"))
}

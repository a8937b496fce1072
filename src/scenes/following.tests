// Following a case, and listening to an inbox.
import server/scenarios { close, move_clock }
import ../main { with_server }
import ./clients {
  ask, expect_news, is_error, join, join_every_team, listen, ok, ok_for_both, ok_replaced, receive,
  reconnect, restart, send, sign_in, summary,
}
import ./requests {
  days_before, extend_for_all, follow, listen_after, move_hearing, publish, Rule, set_hearing,
  set_rules, unfollow, vacate,
}
import ./setups {
  brief_the_motion, file_in_the_county, open_cv_1, postpone, red_hears_of_the_postponement,
  the_motion,
}

with scenarios

// ## Listening

test "a team that was offline resumes where it left off, even after a power failure" {
  with_server(() => {
    open_cv_1()
    _ = join("blue", "cv-1", "bolt")
    _ = ask(the_motion)
    expect receive("blue").size == 1
    close("blue")
    _ = ask(publish("cv-1", "13", "appeal", "2027-01-08", by: "acme"))

    restart(after: :power_loss)
    sign_in("team", "blue")
    expect is_error(send("blue", listen_after(3)), "conflict")
    expect listen("blue", 1) == ["2. notice 13, missing_rule: "]
  })
}

test "a listening team that makes a request is sent nothing twice, unless it asks" {
  with_server(() => {
    brief_the_motion()
    expect ask(postpone) == ok
    expect receive("red") == red_hears_of_the_postponement
    expect send("red", follow("cv-1", "acme")) == ok
    expect receive("red").is_empty()
    expect listen("red", 2) == red_hears_of_the_postponement
  })
}

// The other tests read messages with the broker's own types, so they'd miss a renamed field.
test "each kind of message is written with the very fields that clients expect" {
  with_server(() => {
    open_cv_1()
    response = Rule {
      name: "response",
      cite: "Local Rule 7(b)",
      owed_by: "opponents",
      from: :hearing,
      period: days_before(1, "calendar_days"),
    }

    expect ask(set_rules("district", "motion", [response], drop: ["reply", "exhibits", "confer"]))
      == ok_replaced
    _ = ask(the_motion)
    expect ask(set_hearing("cv-1", "dismissal", "2027-02-18")) == ok
    sign_in("team", "blue")
    expect send("blue", follow("cv-1", "bolt")) == ok
    expect ask(move_hearing("cv-1", "dismissal", "2027-02-18", "2027-02-15")) == ok

    rule = `{"name":"response","cite":"Local Rule 7(b)","owed_by":"opponents","from":"hearing",`
      + `"period":{"days":1,"unit":"calendar_days","direction":"before","if_closed":"earlier"}}`
    to_bolt = `"case":"cv-1","party":"bolt",`
    expect send("blue", listen_after(1)).lines() == [
      `{"type":"listening","latest":4}`,
      `{"type":"notice","seq":2,`
        + to_bolt
        + `"notice":{"case":"cv-1","id":"12","kind":"motion","date":"2027-01-08","by":"acme",`
        + `"hearing":"dismissal","text":""},"status":"active","deadlines":[{"name":"response",`
        + `"due":"2027-02-17","parties":["bolt","cole"],"rule":`
        + rule
        + `,"days":{"start":"2027-02-18","counted":["2027-02-17"],"skipped":[],"rolled_past":[]}}]}`,
      `{"type":"hearing","seq":3,`
        + to_bolt
        + `"hearing":"dismissal","was":"2027-02-18","date":"2027-02-15"}`,
      `{"type":"revision","seq":4,`
        + to_bolt
        + `"id":"12","cause":"hearing","status":"active","changes":[{"name":"response",`
        + `"was":{"due":"2027-02-17"},"now":{"name":"response","due":"2027-02-12",`
        + `"parties":["bolt","cole"],"rule":`
        + rule
        + `,"days":{"start":"2027-02-15","counted":["2027-02-14"],"skipped":[],"rolled_past":[`
        + `{"date":"2027-02-14","reason":"sunday"},{"date":"2027-02-13","reason":"saturday"}]}}}]}`,
    ]
  })
}

// ## Following again

test "a team that follows a case, or follows it again, hears of its vacated hearings" {
  with_server(() => {
    file_in_the_county()
    expect ask(extend_for_all("cv-4", "40", "response", "2027-03-30", "Order, ECF 51"))
      == ok_for_both
    join_every_team("cv-4", expected_messages: 2)
    expect ask(set_hearing("cv-4", "trial", "2027-04-08")) == ok
    expect ask(set_hearing("cv-4", "conference", "2027-05-03")) == ok
    both: [Str] = ["3. trial none -> 2027-04-08", "4. conference none -> 2027-05-03"]
    expect_news(bolt: both, cogs: both, acme: both)

    for team in ["red", "gold"] { expect send(team, unfollow("cv-4", "bolt")) == ok }
    expect ask(vacate("cv-4", "trial", "2027-04-08")) == ok
    expect_news(cogs: ["5. trial 2027-04-08 -> none"], acme: ["5. trial 2027-04-08 -> none"])

    sign_in("team", "gray")
    expect listen("gray", 0).is_empty()
    for (team, seq) in [("red", 4), ("gray", 0)] {
      lines = send(team, follow("cv-4", "bolt")).lines().map(line => Text(line))
      expect lines[0] == ok
      expect lines[1..].map(line => summary(line)) == [
        "{seq + 1}. conference none -> 2027-05-03",
        "{seq + 2}. trial none -> none",
        "{seq + 3}. notice 40, active: response 2027-03-30",
        "{seq + 4}. notice 41, active: response 2027-03-15",
      ]
      expect lines[2].ends_with(`"case":"cv-4","party":"bolt","hearing":"trial"}`)
    }
  })
}

test "a team that keeps leaving a case and joining it again is sent it only ten times a day" {
  with_server(() => {
    open_cv_1()
    _ = ask(the_motion)
    sign_in("team", "blue")
    for _ in 0..30 {
      _ = send("blue", follow("cv-1", "bolt"))
      expect send("blue", unfollow("cv-1", "bolt")) == ok
    }

    expect listen("blue", 0).size == 10
  })
}

type Repeats = Int where 1 <= it <= 12
type Move = follow | unfollow | rejoin(Repeats) | next_day | restart
type Subscription = red_for_acme | red_for_bolt | blue_for_bolt

// The case has one notice, so that's what a follow adds to an inbox.
test "whatever teams ask for, each subscription is caught up ten times a day and no more" (
  moves: List<(Subscription, Move)>,
) {
  set_time_limit(120s)
  with_server(() => {
    open_cv_1()
    _ = ask(the_motion)
    for team in ["red", "blue"] { sign_in("team", team) }

    var following = Set<Text>(), joins_today = Map<Text, Int>(), sent = Map<Text, Int>()
    for (subscription, move) in moves.first_items(8) {
      (team, party) = match subscription {
        :red_for_acme => ("red", "acme")
        :red_for_bolt => ("red", "bolt")
        :blue_for_bolt => ("blue", "bolt")
      }

      var ops = List<Text>()
      match move {
        :follow | :unfollow => ops.push(if move is :follow { "follow" } else { "unfollow" })
        :rejoin(times) => for _ in 0..times { ops += ["unfollow", "follow"] }
        :next_day => {
          move_clock(24h)
          joins_today.clear()
        }
        :restart => {
          restart(after: :power_loss)
          for name in ["red", "blue"] { reconnect("team", name) }
        }
      }

      for op in ops {
        request = if op == "follow" { follow("cv-1", party) } else { unfollow("cv-1", party) }
        reply = send(team, request)
        if op == "unfollow" {
          expect reply == ok
          _ = following.swap_remove(subscription.name)
        } else if following.has(subscription.name) {
          expect reply == ok
        } else if joins_today.get(subscription.name) == 10 {
          expect is_error(reply, "over_quota")
        } else {
          expect reply == ok
          following.add(subscription.name)
          joins_today.increment(subscription.name)
          sent.increment(team)
        }
      }
    }

    for team in ["red", "blue"] { expect listen(team, 0).size == (sent.get(team) else 0) }
  })
}

// These tests run the real main on a simulated network, disk and clock.
import json
import tasks
import time
import server/scenarios {
  checkpoint, close, kill, move_clock, power_loss, set_disk_fault, send_sigterm, start, wait,
  write_bytes,
}
import ./explanations { Explanation }
import ./replies { Reply }
import ./samples
import ./scenes/clients {
  is_conflict, is_error, listen, ok, ok_new, ok_replaced, receive, send, sign_in, summary,
}
import ./scenes/requests { greeting, token_of }
import ./schedules { Flag }

with scenarios

const set_calendar = `{"op":"calendar","court":"district","calendar":` + samples.calendar_json + "}"

const set_rules =
  `{"op":"rules","court":"district","kind":"motion","rules":` + samples.motion_rules_json + "}"

const open_case =
  `{"op":"case","case":"cv-1","court":"district","parties":` + samples.parties_json + "}"

fn tokens_of(names: [Str]) -> Text { names.map(name => "{name}:{token_of(name)}").join(",") }

// Starts the broker, with a clerk signed in on the connection "clerk".
pub fn with_server(scenario: fn()) {
  clerks = "CLERK_TOKENS={tokens_of(["clerk", "deputy"])}"
  teams = "TEAM_TOKENS={tokens_of(["red", "blue", "green", "gold", "gray"])}"
  scenarios.run(main, settings: ["--listen", "127.0.0.1:8090", clerks, teams], () => {
    sign_in("clerk", "clerk")
    scenario()
  })
}

test "the broker won't start if a team's token is also a clerk's" {
  with_server(() => {
    send_sigterm()
    since = checkpoint()
    start(["TEAM_TOKENS=red:{token_of("clerk")}"])
    expect since.exit_codes() == [2]
  })
}

test "a clerk is told when a change can't be saved" {
  with_server(() => {
    set_disk_fault(:full)
    expect is_error(send("clerk", set_calendar), "unavailable")
    set_disk_fault(:ok)
    expect send("clerk", set_calendar) == ok_new
  })
}

fn supply_everything() {
  for request in [set_calendar, set_rules] { expect send("clerk", request) == ok_new }
  expect send("clerk", open_case) == ok
}

const publish_motion = `{"op":"publish","case":"cv-1","id":"12","kind":"motion",`
  + `"date":"2027-01-08","by":"acme","hearing":"dismissal"}`

// ## Teams

fn follow_request(case: Str, party: Str) -> Text {
  json.object().put("op", "follow").put("case", case).put("party", party).finish()
}

fn join(team: Str, case: Str, party: Str) {
  sign_in("team", team)
  expect send(team, follow_request(case, party)) == ok
  _ = listen(team, 0)
}

fn receive_lines(team: Str) -> List<Text> {
  write_bytes(team, "", 1s).bytes().utf8_lossy().lines().map(line => Text(line))
}

fn standing(it: Explanation) -> Text {
  if it.met is some(date) { "met {date}" } else { due_or_flag(it.due, it.flag) }
}

fn due_or_flag(due: time.Date?, flag: Flag?) -> Text {
  if due is some(date) { "{date}" } else { flag?.name else "none" }
}

test "a team that only listens stays connected, and doesn't hold up a shutdown" {
  with_server(() => {
    supply_everything()
    join("blue", "cv-1", "bolt")
    wait(20m, jumps: 10)
    sign_in("clerk", "deputy")
    _ = send("deputy", publish_motion)
    expect receive("blue").size == 1

    since = checkpoint()
    send_sigterm()
    expect since.exit_codes() == [0] and checkpoint().at - since.at < 1000
  })
}

// ## Revisions

fn set_hearing(date: Str) -> Text {
  `{"op":"hearing","case":"cv-1","hearing":"dismissal","date":"` + date + `"}`
}

fn vacate(was: Str) -> Text {
  `{"op":"vacate","case":"cv-1","hearing":"dismissal","was":"` + was + `"}`
}

// ## A clerk's mistakes

fn calendar_with(holidays: [Str]) -> Text {
  listed = holidays.map(date => "{json.quote(date)}:\"a holiday\"").join(",")
  `{"op":"calendar","court":"district","calendar":{"from":"2027-01-01","through":"2027-12-31",`
    + `"weekend":["saturday","sunday"],"holidays":{`
    + listed
    + "}}}"
}

// ## Extensions, and deadlines that were met

const open_second_case = `{"op":"case","case":"cv-2","court":"district",`
  + `"parties":{"acme":"plaintiff","bolt":"defendant","cogs":"defendant"}}`

fn record_request(op: Str, deadline: Str, party: Str, fields: [(Str, Str)]) -> Text {
  var request = json.object().put("op", op).put("case", "cv-2").put("id", "20")
  request = request.put("deadline", deadline).put("party", party)
  for (name, value) in fields { request = request.put(name, value) }
  request.finish()
}

fn extend(deadline: Str, party: Str, due: Str, authority: Str) -> Text {
  record_request("extend", deadline, party, [("due", due), ("authority", authority)])
}

fn undo(deadline: Str, party: Str, what: Str) -> Text {
  record_request("undo", deadline, party, [("what", what)])
}

fn shown(case: Str, id: Str) -> Text {
  send("clerk", json.object().put("op", "show").put("case", case).put("id", id).finish())
}

fn entries(case: Str = "cv-2", id: Str = "20") -> List<Text> {
  :schedule(schedule) = json.decode_strict<Reply>(shown(case, id)) else panic("it wasn't shown")
  schedule.deadlines.map(it => "{it.name} {it.parties.join("+")} {standing(it)}")
}

fn expect_silence(teams: [Str]) {
  for team in teams { expect receive(team).is_empty() }
}

// ## Extensions for all

const every_team: [Str] = ["red", "gold", "blue", "green"]

const ok_for_both = `{"type":"ok","parties":["bolt","cogs"]}`
const ok_but_for_bolt = `{"type":"ok","parties":["cogs"],"left_out":["bolt"]}`

fn about(id: Str, request: Str) -> Text {
  request.replace(`"20"`, json.quote(id)).replace(`"22"`, json.quote(id))
}

// ## What an "ok" mustn't hide

fn county_calendar_with(closures: [Str]) -> Text {
  calendar_with(["2027-01-18", "2027-02-15"] + closures).replace("district", "county")
}

const county_rules = `{"op":"rules","court":"county","kind":"motion","rules":[`
  + `{"name":"response","cite":"Local Rule 7(b)","owed_by":"opponents","from":"notice",`
  + `"period":{"days":14,"unit":"calendar_days","direction":"after","if_closed":"later"}},`
  + `{"name":"reply","cite":"Local Rule 7(c)","owed_by":"filer","from":{"deadline":"response"},`
  + `"period":{"days":7,"unit":"calendar_days","direction":"after","if_closed":"later"}}`
  + "]}"

// Leaves the motions 40 and 41, each with a response on March 15 and a reply on March 22. Red
// follows bolt, blue follows cogs and green follows acme. Each has read its two messages.
fn file_in_the_county() {
  for request in [county_calendar_with([]), county_rules] {
    expect send("clerk", request) == ok_new
  }

  expect send("clerk", open_second_case.replace("cv-2", "cv-4").replace("district", "county")) == ok
  motion =
    `{"op":"publish","case":"cv-4","id":"40","kind":"motion","date":"2027-03-01","by":"acme"}`
  for id in ["40", "41"] {
    _ = send("clerk", motion.replace("40", id))
    expect entries("cv-4", id) == ["response bolt+cogs 2027-03-15", "reply acme 2027-03-22"]
  }

  join("red", "cv-4", "bolt")
  join("blue", "cv-4", "cogs")
  join("green", "cv-4", "acme")
}

fn about_40(request: Str) -> Text { about("40", request).replace("cv-2", "cv-4") }

fn order_for(party: Str, due: Str, authority: Str) -> Text {
  about_40(extend("response", party, due, authority))
}

fn order_for_all(due: Str, authority: Str) -> Text {
  order_for("bolt", due, authority).replace(`"party":"bolt"`, `"for_all":true`)
}

// These are all that the teams have been sent since they last read, without their numbers.
fn expect_news(red: [Str] = [], blue: [Str] = [], green: [Str] = []) {
  for (team, news) in [("red", red), ("blue", blue), ("green", green)] {
    expect receive(team).map(it => Text(it.cut(' ').1 else "")) == news.map(it => Text(it))
  }
}

const first_order = order_for_all("2027-04-30", "Order, ECF 50")
const second_order = order_for_all("2027-03-30", "Order, ECF 51")

// Each of these goes on from the one before, and leaves no message unread.
fn order_twice_for_all() {
  file_in_the_county()
  expect send("clerk", first_order) == ok_for_both
  extended = "extension revised 40, active: response 2027-03-15 -> 2027-04-30"
  expect_news(red: [extended], blue: [extended], green: [
    "extension revised 40, active: reply 2027-03-22 -> 2027-05-07",
  ])

  for order in [second_order, order_for_all("2027-04-30", "Order, ECF 51")] {
    expect is_conflict(send("clerk", order), "name each party")
  }

  expect is_error(send("clerk", order_for_all("2027-02-26", "Order, ECF 51")), "bad_request")
  expect send("clerk", first_order) == ok_for_both
  expect_news()
}

fn enter_the_second_order() {
  order_twice_for_all()
  expect send("clerk", about_40(undo("response", "cogs", "extension"))) == ok
  expect_news(blue: ["extension revised 40, active: response 2027-04-30 -> 2027-03-15"], green: [
    "extension revised 40, active: reply 2027-05-07 -> 2027-03-22",
  ])

  expect send("clerk", second_order) == ok_but_for_bolt
  expect_news(blue: ["extension revised 40, active: response 2027-03-15 -> 2027-03-30"], green: [
    "extension revised 40, active: reply 2027-03-22 -> 2027-04-06",
  ])

  expect send("clerk", order_for("bolt", "2027-03-30", "Order, ECF 51")) == ok
  expect send("clerk", second_order) == ok_for_both
  expect_news(red: ["extension revised 40, active: response 2027-04-30 -> 2027-03-30"])
}

fn dropping(entries: [Str], request: Str) -> Text {
  drop = entries.map(entry => json.quote(entry)).join(",")
  request.replace(`"court":`, `"drop":[` + drop + `],"court":`)
}

fn county_rules_with(name: Str) -> Text {
  rule = `{"name":`
    + json.quote(name)
    + `,"cite":"Local Rule 7(d)","owed_by":"filer","from":"notice",`
    + `"period":{"days":1,"unit":"calendar_days","direction":"after","if_closed":"later"}}`
  county_rules.replace("]}", ",{rule}]}")
}

const renamed_rules = county_rules.replace("response", "opposition")

// Each of these goes on from `enter_the_second_order`, and leaves no message unread.
fn rename_a_rule_without_dropping_it() {
  enter_the_second_order()
  before = shown("cv-4", "40")
  for request in [renamed_rules, dropping(["respnse"], renamed_rules)] {
    reply = send("clerk", request)
    expect is_conflict(reply, "response") and not reply.contains("reply")
    expect reply.contains("extensions and `met` days would stop applying")
  }

  expect is_error(send("clerk", dropping(["response", "reply"], renamed_rules)), "bad_request")
  no_rules = `{"op":"rules","court":"county","kind":"motion","rules":[]}`
  expect is_conflict(send("clerk", no_rules), "response, reply")
  expect shown("cv-4", "40") == before
  expect_news()
}

fn rename_a_rule_and_back() {
  rename_a_rule_without_dropping_it()
  for _ in 0..2 {
    expect send("clerk", dropping(["response"], renamed_rules)) == ok_replaced
  }

  renamed: [Str] = [
    "rules revised 40, active: opposition none -> 2027-03-15, response 2027-03-30 -> none",
    "rules revised 41, active: opposition none -> 2027-03-15, response 2027-03-15 -> none",
  ]
  expect_news(red: renamed, blue: renamed, green: [
    "rules revised 40, active: reply 2027-04-06 -> 2027-03-22",
  ])

  expect send("clerk", dropping(["opposition"], county_rules)) == ok_replaced
  for team in ["red", "blue"] {
    [first, second] = receive_lines(team) else panic("there weren't two messages")
    expect summary(first).ends_with(
      "rules revised 40, active: response none -> 2027-03-30, opposition 2027-03-15 -> none"
    )
    expect first.contains(`"authority":"Order, ECF 51"`)
    expect summary(second).ends_with(
      "rules revised 41, active: response none -> 2027-03-15, opposition 2027-03-15 -> none"
    )
  }

  expect_news(green: ["rules revised 40, active: reply 2027-03-22 -> 2027-04-06"])
}

const older_copy = county_calendar_with(["2027-07-05"])

// Each of these goes on from `rename_a_rule_and_back`, and leaves no message unread.
fn close_the_court_and_send_an_older_copy() {
  rename_a_rule_and_back()
  expect send("clerk", county_calendar_with(["2027-03-15"])) == ok_replaced
  moved = "calendar revised 41, active: response 2027-03-15 -> 2027-03-16"
  expect_news(red: [moved], blue: [moved], green: [
    "calendar revised 41, active: reply 2027-03-22 -> 2027-03-23",
  ])

  kill()
  start([])
  for name in ["clerk", "red", "blue", "green"] { close(name) }
  sign_in("clerk", "clerk")
  for (team, seq) in [("red", 9), ("blue", 10), ("green", 8)] {
    sign_in("team", team)
    expect listen(team, seq).is_empty()
  }

  reply = send("clerk", older_copy)
  expect is_conflict(reply, "2027-03-15") and not reply.contains("2027-02-15")
  next_year = calendar_with([]).replace("district", "county").replace("2027", "2028")
  expect is_conflict(send("clerk", next_year), "2027-01-18, 2027-02-15, 2027-03-15")
  expect entries("cv-4", "41")[0] == "response bolt+cogs 2027-03-16"
  expect_news()
}

fn drop_the_closure() {
  close_the_court_and_send_an_older_copy()
  expect is_error(send("clerk", dropping(["2027-03-15", "2027-02-15"], older_copy)), "bad_request")
  for _ in 0..2 {
    expect send("clerk", dropping(["2027-03-15"], older_copy)) == ok_replaced
  }

  renamed = older_copy.replace(`"2027-07-05":"a holiday"`, `"2027-07-05":"Independence Day"`)
  expect send("clerk", renamed) == ok_replaced

  moved = "calendar revised 41, active: response 2027-03-16 -> 2027-03-15"
  expect_news(red: [moved], blue: [moved], green: [
    "calendar revised 41, active: reply 2027-03-23 -> 2027-03-22",
  ])
}

fn about_hearing(name: Str, request: Str) -> Text {
  request.replace("cv-1", "cv-4").replace("dismissal", name)
}

// This goes on from `drop_the_closure`, and leaves no message unread.
fn vacate_the_trial_while_red_is_away() {
  drop_the_closure()
  expect send("clerk", about_hearing("trial", set_hearing("2027-04-08"))) == ok
  expect send("clerk", about_hearing("conference", set_hearing("2027-05-03"))) == ok
  both: [Str] = ["trial none -> 2027-04-08", "conference none -> 2027-05-03"]
  expect_news(red: both, blue: both, green: both)

  expect send("red", unfollow_request("cv-4", "bolt")) == ok
  expect send("clerk", about_hearing("trial", vacate("2027-04-08"))) == ok
  expect_news(blue: ["trial 2027-04-08 -> none"], green: ["trial 2027-04-08 -> none"])

  sign_in("team", "gold")
  expect listen("gold", 0).is_empty()
  for (team, seq) in [("red", 12), ("gold", 0)] {
    lines = send(team, follow_request("cv-4", "bolt")).lines().map(line => Text(line))
    expect lines[0] == ok
    expect lines[1..].map(line => summary(line)) == [
      "{seq + 1}. conference none -> 2027-05-03",
      "{seq + 2}. trial none -> none",
      "{seq + 3}. notice 40, active: response 2027-03-30",
      "{seq + 4}. notice 41, active: response 2027-03-15",
    ]
    expect lines[2].ends_with(`"case":"cv-4","party":"bolt","hearing":"trial"}`)
  }
}

fn county_rules_citing(cite: Str) -> Text { county_rules.replace("Local Rule 7(b)", cite) }

test "a cite or an authority that says nothing is refused, as is a rule's name that ends in a space" {
  with_server(() => {
    vacate_the_trial_while_red_is_away()
    for cite in [" ", `\u200b`, "§"] {
      expect is_error(send("clerk", county_rules_citing(cite)), "bad_request")
    }

    expect is_error(send("clerk", county_rules_with("copies\u{a0}")), "bad_request")
    expect send("clerk", county_rules_citing("§ 7")) == ok_replaced
    expect is_error(send("clerk", order_for("bolt", "2027-03-30", "\u{200b}")), "bad_request")
    expect send("clerk", order_for("bolt", "2027-03-30", "命令")) == ok
    expect_silence(every_team)
  })
}

table Mark       | text: Str {
  space          | " "
  no_break_space | "\u{a0}"
  control        | "\u{85}"
  zero_width     | "\u{200b}\u{feff}"
  direction      | "\u{202e}"
  accent         | "\u{301}"
  hangul_filler  | "\u{3164}"
  blank_braille  | "\u{2800}"
  punctuation    | "§¶-_.?"
  symbol         | "$⚖"
  private_use    | "\u{e000}"
}

table Writing  | text: Str {
  latin        | "R"
  digit        | "7"
  greek        | "λ"
  hebrew       | "צ"
  han          | "命"
  hangul       | "령"
  arabic_digit | "٧"
  adlam        | "\u{1e900}"
}

test "a cite or an authority is accepted just if there's a letter or a digit somewhere in it" (
  before: List<Mark>,
  writing: Writing?,
  after: List<Mark>,
) {
  set_time_limit(120s)
  (start, end) = (before.first_items(20), after.first_items(20))
  text =
    start.map(it => it.text).join("") + (writing?.text else "") + end.map(it => it.text).join("")
  with_server(() => {
    file_in_the_county()
    for (request, answer) in [
      (county_rules_citing(text), ok_replaced),
      (county_rules.replace("Local Rule 7(c)", text), ok_replaced),
      (order_for("bolt", "2027-03-30", text), ok),
      (order_for_all("2027-03-30", text), ok_for_both),
    ] {
      reply = send("clerk", request)
      expect if writing is none { is_error(reply, "bad_request") } else { reply == answer }
    }
  })
}

// ## What one team can cost

fn unfollow_request(case: Str, party: Str) -> Text {
  follow_request(case, party).replace("follow", "unfollow")
}

// Plays the clerks and the teams in a scene. Each has a connection that's named after it.
import json
import time
import server/scenarios { close, kill, power_loss, set_disk_fault, start, write_bytes }
import ../explanations { Explanation }
import ../messages { Change, Message }
import ../replies { Reply }
import ../schedules { Flag }
import ./requests { follow, greeting, list_flagged, listen_after, show }

// ## Requests and their answers

pub const ok = `{"type":"ok"}`
pub const ok_new = `{"type":"ok","is_new":true}`
pub const ok_replaced = `{"type":"ok","is_new":false}`

// Sends a line on the named connection, which stays open, and returns what comes back.
pub fn send(connection: Str, request: Str) -> Text {
  write_bytes(connection, "{request}\n", 10s).bytes().utf8_lossy().trim_end()
}

// Sends a line as the clerk that every scene starts with.
pub fn ask(request: Str) -> Text { send("clerk", request) }

pub fn is_error(reply: Str, code: Str) -> Bool {
  reply.starts_with(`{"type":"error","code":"` + code + `"`)
}

pub fn is_conflict(reply: Str, detail: Str) -> Bool {
  is_error(reply, "conflict") and reply.contains(detail)
}

pub fn is_schedule(reply: Str) -> Bool { reply.starts_with(`{"type":"schedule"`) }

pub fn deadlines(case: Str, id: Str) -> List<Explanation> {
  :schedule(it) = json.decode_strict<Reply>(ask(show(case, id))) else panic("it wasn't shown")
  it.deadlines
}

// Returns a notice's deadlines, each in the form "response bolt+cogs 2027-03-15".
pub fn entries(case: Str, id: Str) -> List<Text> {
  deadlines(case, id).map(it => "{it.name} {it.parties.join("+")} {standing(it)}")
}

// Returns the flagged notices, each in the form "cv-1 12".
pub fn flagged_notices() -> List<Text> {
  :flagged(page) = json.decode_strict<Reply>(ask(list_flagged)) else panic("they weren't listed")
  page.notices.map(((case, id)) => "{case} {id}")
}

// ## Connecting

pub fn sign_in(role: Str, name: Str) {
  expect send(name, greeting(role, name)) == `{"type":"welcome","name":"` + name + `"}`
}

pub fn reconnect(role: Str, name: Str) {
  close(name)
  sign_in(role, name)
}

pub type Crash = kill | power_loss

// Starts the broker again on a sound disk, and signs the clerk back in. A team has to `resume`.
pub fn restart(after: Crash) {
  match after {
    :kill => kill()
    :power_loss => power_loss()
  }

  set_disk_fault(:ok)
  start([])
  reconnect("clerk", "clerk")
}

// Reconnects and listens. Returns the messages that were waiting.
pub fn resume(team: Str, after: Int) -> List<Text> {
  reconnect("team", team)
  listen(team, after)
}

// Follows a party on a new connection, and listens. Returns the team's messages so far.
pub fn join(team: Str, case: Str, party: Str) -> List<Text> {
  sign_in("team", team)
  expect send(team, follow(case, party)) == ok
  listen(team, 0)
}

// ## A team's messages

// Returns the messages that were waiting.
pub fn listen(team: Str, after: Int) -> List<Text> {
  lines = send(team, listen_after(after)).lines()
  expect lines[0].starts_with(`{"type":"listening"`)
  lines[1..].map(line => summary(line))
}

// Returns the messages that have come since the team last read.
pub fn receive(team: Str) -> List<Text> {
  write_bytes(team, "", 1s).bytes().utf8_lossy().lines().map(line => summary(line))
}

// Has a message sent again, and returns its JSON, for what a summary leaves out.
pub fn message(team: Str, seq: Int) -> Text { send(team, listen_after(seq - 1)).lines()[1] }

// Tests read each message as a short line that begins with its `seq`.
pub fn summary(line: Str) -> Text {
  match json.decode_strict<Message>(line) {
    :notice(it) => {
      owed = it.deadlines.map(deadline => "{deadline.name} {standing(deadline)}")
      "{it.seq}. notice {it.notice.id}, {it.status.name}: {owed.join(", ")}"
    }
    :revision(it) => {
      changes = it.changes.map(change => change_summary(change))
      "{it.seq}. {it.cause.name} revised {it.id}, {it.status.name}: {changes.join(", ")}"
    }
    :hearing(it) =>
      "{it.seq}. {it.hearing} {due_or_flag(it.was, none)} -> {due_or_flag(it.date, none)}"
  }
}

fn change_summary(it: Change) -> Text {
  was = if it.was?.met is some(date) {
    "met {date}"
  } else {
    due_or_flag(it.was?.due, it.was?.flag)
  }

  "{it.name} {was} -> {it.now.map(now => standing(now)) else "none"}"
}

fn standing(it: Explanation) -> Text {
  if it.met is some(date) { "met {date}" } else { due_or_flag(it.due, it.flag) }
}

fn due_or_flag(due: time.Date?, flag: Flag?) -> Text {
  if due is some(date) { "{date}" } else { flag?.name else "none" }
}

// ## Four teams, in a case of acme against bolt and cogs

pub const ok_for_both = `{"type":"ok","parties":["bolt","cogs"]}`

// Red and gold follow bolt, blue follows cogs and green follows acme.
pub fn join_every_team(case: Str, expected_messages: Int) {
  for (team, party) in [("red", "bolt"), ("gold", "bolt"), ("blue", "cogs"), ("green", "acme")] {
    expect join(team, case, party).size == expected_messages
  }
}

// These are all that each party's teams have been sent since they last read.
pub fn expect_news(bolt: [Str] = [], cogs: [Str] = [], acme: [Str] = []) {
  for (team, news) in [("red", bolt), ("gold", bolt), ("blue", cogs), ("green", acme)] {
    expect receive(team) == news.map(it => Text(it))
  }
}

pub fn expect_no_news() { expect_news() }

// Each party's teams resume after that `seq`, and expect to have missed nothing.
pub fn resume_every_team(bolt: Int, cogs: Int, acme: Int) {
  for (team, seq) in [("red", bolt), ("gold", bolt), ("blue", cogs), ("green", acme)] {
    expect resume(team, after: seq).is_empty()
  }
}

// Writes the lines that clients send. It uses none of the broker's types, so that a test can send
// what they'd refuse, and notices if one of their fields is renamed.
import json { Json }

fn line(op: Str) -> json.Writer { json.object().put("op", op) }

pub fn token_of(name: Str) -> Text { "the-secret-token-of-{name}" }

pub fn greeting(role: Str, name: Str) -> Text {
  line("sign_in").put("role", role).put("token", token_of(name)).finish()
}

// ## Calendars, rules and cases

pub fn set_calendar(
  court: Str,
  holidays: [Str],
  drop: [Str] = [],
  from: Str = "2027-01-01",
  through: Str = "2027-12-31",
) -> Text {
  var closed = json.object()
  for date in holidays { closed = closed.put(date, "a holiday") }
  calendar = json.object()
    .put("from", from)
    .put("through", through)
    .raw("weekend", `["saturday","sunday"]`)
    .object("holidays", closed)
  with_drop(line("calendar").put("court", court).object("calendar", calendar), drop)
}

pub data Rule is Json { name: Text, cite: Text, owed_by: Text, from: Anchor, period: Period }
pub type Anchor = notice | hearing | deadline(Text) | met(Text)
pub data Period { days: Int, unit: Text, direction: Text, if_closed: Text }

pub fn days_after(days: Int, unit: Str) -> Period {
  Period { days, unit, direction: "after", if_closed: "later" }
}

pub fn days_before(days: Int, unit: Str) -> Period {
  Period { days, unit, direction: "before", if_closed: "earlier" }
}

pub fn set_rules(court: Str, kind: Str, rules: [Rule], drop: [Str] = []) -> Text {
  with_drop(line("rules").put("court", court).put("kind", kind).put("rules", rules), drop)
}

fn with_drop(take request: json.Writer, drop: [Str]) -> Text {
  if drop.is_empty() { request.finish() } else { request.put("drop", drop).finish() }
}

pub fn set_case(
  case: Str,
  court: Str,
  plaintiffs: [Str],
  defendants: [Str],
  third_parties: [Str] = [],
) -> Text {
  var parties = json.object()
  for party in plaintiffs { parties = parties.put(party, "plaintiff") }
  for party in defendants { parties = parties.put(party, "defendant") }
  for party in third_parties { parties = parties.put(party, "third_party") }
  line("case").put("case", case).put("court", court).object("parties", parties).finish()
}

// ## Hearings

fn hearing_line(op: Str, case: Str, hearing: Str) -> json.Writer {
  line(op).put("case", case).put("hearing", hearing)
}

pub fn set_hearing(case: Str, hearing: Str, date: Str) -> Text {
  hearing_line("hearing", case, hearing).put("date", date).finish()
}

pub fn move_hearing(case: Str, hearing: Str, was: Str, date: Str) -> Text {
  hearing_line("hearing", case, hearing).put("was", was).put("date", date).finish()
}

pub fn vacate(case: Str, hearing: Str, was: Str) -> Text {
  hearing_line("vacate", case, hearing).put("was", was).finish()
}

// ## Notices

fn notice_line(op: Str, case: Str, id: Str) -> json.Writer {
  line(op).put("case", case).put("id", id)
}

// The fields that are empty are left out.
pub fn publish(
  case: Str,
  id: Str,
  kind: Str,
  date: Str,
  by: Str = "",
  against: [Str] = [],
  hearing: Str = "",
  text: Str = "",
) -> Text {
  var request = notice_line("publish", case, id).put("kind", kind).put("date", date)
  if not by.is_empty() { request = request.put("by", by) }
  if not against.is_empty() { request = request.put("against", against) }
  if not hearing.is_empty() { request = request.put("hearing", hearing) }
  if not text.is_empty() { request = request.put("text", text) }
  request.finish()
}

pub fn withdraw(case: Str, id: Str) -> Text { notice_line("withdraw", case, id).finish() }

pub fn show(case: Str, id: Str) -> Text { notice_line("show", case, id).finish() }

pub const list_flagged = `{"op":"flagged"}`

// ## Records

pub fn extend(case: Str, id: Str, deadline: Str, party: Str, due: Str, authority: Str) -> Text {
  record_line("extend", case, id, deadline, party)
    .put("due", due)
    .put("authority", authority)
    .finish()
}

pub fn extend_for_all(case: Str, id: Str, deadline: Str, due: Str, authority: Str) -> Text {
  request = notice_line("extend", case, id).put("deadline", deadline).put("for_all", true)
  request.put("due", due).put("authority", authority).finish()
}

pub fn met(case: Str, id: Str, deadline: Str, party: Str, date: Str) -> Text {
  record_line("met", case, id, deadline, party).put("date", date).finish()
}

pub fn undo(case: Str, id: Str, deadline: Str, party: Str, what: Str) -> Text {
  record_line("undo", case, id, deadline, party).put("what", what).finish()
}

fn record_line(op: Str, case: Str, id: Str, deadline: Str, party: Str) -> json.Writer {
  notice_line(op, case, id).put("deadline", deadline).put("party", party)
}

// ## Teams

pub fn follow(case: Str, party: Str) -> Text {
  line("follow").put("case", case).put("party", party).finish()
}

pub fn unfollow(case: Str, party: Str) -> Text {
  line("unfollow").put("case", case).put("party", party).finish()
}

pub fn listen_after(seq: Int) -> Text { line("listen").put("after", seq).finish() }

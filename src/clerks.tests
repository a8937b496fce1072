import ./cases { Side }
import ./docket
import ./notices { Notice }
import ./refusals { Refusal }
import ./rulebook { Rule }
import ./samples

test "a case can gain a party, but can't lose one or change its court" {
  var state = State.new(), larger = samples.case()
  larger.parties["dale"] = :defendant
  set_case(edit state, "cv-1", samples.case())
  set_case(edit state, "cv-1", larger)
  expect state.case("cv-1") == larger

  changed = each(samples.case(), Case { ..larger, court: "appeals" })
  expect set_case(edit state, "cv-1", changed) fails Refusal { code: :conflict, .. }
}

type Offset = Int where 0 <= it <= 12

fn nth_day(offset: Int) -> time.Date {
  time.Date.from_day_number(samples.day("2026-12-26") + offset)
}

// An earlier build may have saved the very same calendar.
test "a calendar is accepted just if it covers its holidays, or else the earliest is named" (
  ends: (Offset, Offset),
  holidays: List<Offset>,
  is_saved: Bool,
) {
  (first, last) = (min(ends.0, ends.1), max(ends.0, ends.1))
  var calendar = Calendar {
    from: nth_day(first),
    through: nth_day(last),
    weekend: [],
    holidays: Map(),
  }

  for offset in holidays { calendar.holidays[nth_day(offset)] = "a holiday" }
  var state = samples.supplied_state()
  if is_saved { state.calendars.put("district", calendar) }

  if holidays.sorted().first_where(offset => offset < first or offset > last) is some(earliest) {
    expect set_calendar(edit state, "district", calendar) fails Refusal(refusal)
      and refusal.code == :bad_request
      and refusal.message.contains("{nth_day(earliest)}")
  } else {
    _ = set_calendar(edit state, "district", calendar, drop: samples.calendar().holidays.keys())
    expect state.calendars.get("district") == calendar
  }
}

test "a calendar that was saved with a holiday that it doesn't cover counts as before" {
  var state = samples.supplied_state(), mistyped = samples.calendar()
  mistyped.holidays[samples.date("2026-01-22")] = "snow"
  state.calendars.put("district", mistyped)

  var plain = samples.supplied_state()
  expect docket.publish(edit state, samples.motion())
    == docket.publish(edit plain, samples.motion())
}

test "a holiday that was saved outside its calendar's range has to be dropped too" {
  var state = samples.supplied_state(), mistyped = samples.calendar()
  mistake = samples.date("2026-01-22")
  mistyped.holidays[mistake] = "snow"
  state.calendars.put("district", mistyped)
  expect set_calendar(edit state, "district", samples.calendar()) fails Refusal(refusal)
    and refusal.code == :conflict
    and refusal.message.contains("2026-01-22")

  _ = set_calendar(edit state, "district", samples.calendar(), drop: [mistake])
  expect state.calendars.get("district") == samples.calendar()
}

test "a vacated hearing still counts toward a case's limit, and can be set again at it" {
  var state = samples.supplied_state()
  date = samples.date("2027-02-18")
  for i in 0..1_000 {
    set_hearing(edit state, "cv-1", "{i}", was: none, date: date)
  }

  set_hearing(edit state, "cv-1", "0", was: date, date: none)
  expect set_hearing(edit state, "cv-1", "extra", was: none, date: date) fails Refusal {
    code: :over_quota,
    ..,
  }

  set_hearing(edit state, "cv-1", "0", was: none, date: date)
  expect state.hearings.get(("cv-1", "0")) == Hearing { date }
}

type Place =
  | calendar_court
  | rules_court
  | rules_kind
  | rule
  | added_rule
  | case
  | case_court
  | party
  | added_party
  | hearing
  | notice_id
  | notice_kind
  | notice_hearing

fn rule_named(name: Name) -> Rule { Rule { ..samples.motion_rules()[0], name } }

// Makes a change that's valid, if the name is.
fn use_name(edit state: State, place: Place, name: Name) {
  var case = samples.case()
  match place {
    :calendar_court => _ = set_calendar(edit state, name, samples.calendar())
    :rules_court => _ = set_rules(edit state, name, "motion", [])
    :rules_kind => _ = set_rules(edit state, "district", name, [])
    :rule => _ = set_rules(edit state, "district", "order", [rule_named(name)])
    :added_rule =>
      _ = set_rules(edit state, "district", "motion", samples.motion_rules() + [rule_named(name)])
    :case => set_case(edit state, name, case)
    :case_court => set_case(edit state, "cv-2", Case { ..case, court: name })
    :party | :added_party => {
      case.parties[name] = :defendant
      set_case(edit state, if place is :party { "cv-2" } else { "cv-1" }, case)
    }
    :hearing => set_hearing(edit state, "cv-1", name, none, samples.date("2027-02-18"))
    :notice_id => _ = docket.publish(edit state, Notice { ..samples.motion(), id: name })
    :notice_kind => _ = docket.publish(edit state, Notice { ..samples.motion(), kind: name })
    :notice_hearing => _ = docket.publish(edit state, Notice { ..samples.motion(), hearing: name })
  }
}

// These are all of Unicode's, beyond ASCII and the control characters.
const spaces = "\u{a0}\u{1680}\u{2000}\u{2001}\u{2002}\u{2003}\u{2004}\u{2005}\u{2006}\u{2007}"
  + "\u{2008}\u{2009}\u{200a}\u{2028}\u{2029}\u{202f}\u{205f}\u{3000}"

test "no new name has a space at either end or a control character, in any script" {
  place = each(Place.all)
  var state = samples.supplied_state(), mistakes = List<Name>()
  for space in spaces.chars { mistakes += ["{space}x", "x{space}"] }
  for code in 0x80..=0x9f { mistakes.push("x{Char(u8(code))}y") }
  for name in mistakes {
    expect use_name(edit state, place, name) fails Refusal { code: :bad_request, .. }
  }

  use_name(edit state, place, each("Müller\u{a0}GmbH", "東京\u{3000}地裁", "§ 7 à"))
}

test "what's already saved under such a name can still be used and changed" {
  name: Name = "x\u{a0}"
  var state = State.new()
  var case = Case { court: name, parties: Map.of_pairs([(name, Side.plaintiff)]) }
  state.calendars.put(name, samples.calendar())
  state.rule_sets.put((name, name), [rule_named(name)])
  state.cases.put(name, case)
  state.hearings.put((name, name), Hearing { date: samples.date("2027-02-18") })

  case.parties["bolt"] = :defendant
  set_case(edit state, name, case)
  _ = set_calendar(edit state, name, Calendar { ..samples.calendar(), weekend: [] })
  _ = set_rules(edit state, name, name, samples.motion_rules() + [rule_named(name)])
  set_hearing(edit state, name, name, samples.date("2027-02-18"), samples.date("2027-03-04"))
  set_hearing(edit state, name, name, samples.date("2027-03-04"), none)
  set_hearing(edit state, name, name, none, samples.date("2027-03-11"))
  notice = Notice { ..samples.motion(), case: name, kind: name, by: name, hearing: name }
  expect not docket.publish(edit state, notice).is_flagged()
}

test "a court that has no calendar is only saved for its own rules and its own cases" {
  court: Name = "x\u{a0}"
  var state = State.new(), case = Case { ..samples.case(), court }
  state.rule_sets.put((court, "motion"), [])
  state.cases.put("cv-1", case)

  case.parties["dale"] = :defendant
  set_case(edit state, "cv-1", case)
  _ = set_rules(edit state, court, "motion", samples.motion_rules())

  expect set_case(edit state, "cv-2", case) fails Refusal { code: :bad_request, .. }
  expect set_rules(edit state, court, "order", []) fails Refusal { code: :bad_request, .. }
  expect set_calendar(edit state, court, samples.calendar()) fails Refusal {
    code: :bad_request,
    ..,
  }
}

test "a rule's saved name is new to any other kind, and can be dropped from its own" {
  name: Name = "x\u{a0}"
  var state = samples.supplied_state()
  state.rule_sets.put(("district", "order"), [rule_named(name)])

  // This would be a conflict too, since it leaves out all of a motion's rules.
  expect set_rules(edit state, "district", "motion", [rule_named(name)]) fails Refusal {
    code: :bad_request,
    ..,
  }

  _ = set_rules(edit state, "district", "order", [rule_named("x")], drop: [name])
  expect state.rule_sets.get(("district", "order")) == [rule_named("x")]
}

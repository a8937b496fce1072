// Works out the deadlines that a notice starts, and which parties owe each one.
import time
import ./calendars { Calendar, Day }
import ./cases { Parties }
import ./chains { Link, Starts }
import ./counting { Count }
import ./names { Name }
import ./notices { Notice }
import ./records { Extension, Record, Records }
import ./rulebook { Anchor, OwedBy, Rule, RuleSet }

// Why a deadline has no date.
pub type Flag =
  | no_calendar         // The court has no calendar.
  | outside_calendar    // The count needs a day that the calendar doesn't cover.
  | no_hearing_date     // The notice names no hearing, or one that isn't set or was vacated.
  | no_filer            // The rule is for the filer or its opponents, and the notice names none.
  | rolls_past_start    // Rolling off a closed day would put it on the wrong side of its start.
  | depends_on_flagged  // It counts from a deadline that has no date.

pub type Outcome = due(Count) | flagged(Flag) | extended(Extension) | met(Day)

// A rule has one of these for each group of parties with the same outcome.
pub data Deadline { rule: Rule, parties: List<Name>, outcome: Outcome }

pub type Status = active | missing_rule | withdrawn
pub data Schedule { status: Status, deadlines: List<Deadline> }

pub fn Schedule.owed_by(self, party: Name) -> List<Deadline> {
  claim every deadline in @deadlines { result.has(deadline) == deadline.parties.has(party) }
  claim every deadline in result { @deadlines.has(deadline) }

  @deadlines.filter(deadline => deadline.parties.has(party))
}

pub fn Schedule.is_flagged(self) -> Bool {
  spec has_every_date = every deadline in @deadlines { deadline.outcome is not :flagged(_) }
  claim result == (@status is :missing_rule or not has_every_date)

  @status is :missing_rule or @deadlines.any(deadline => deadline.outcome is :flagged(_))
}

// The number of parties and days that it lists.
pub fn Schedule.size(self) -> Int {
  @deadlines.sum(
    deadline => deadline.parties.size + match deadline.outcome {
      :due(count) => count.counted.size + count.skipped.size + count.rolled_past.size
      :flagged(_) | :extended(_) | :met(_) => 0
    }
  )
}

// A count lists none of its days if it ends in a flag, or if the deadline was met. This is the most
// that those went through. Once a notice has records, each party may need a count of its own.
pub fn Schedule.unlisted_days(self, calendar: Calendar, has_records: Bool) -> Int {
  span = calendar.through.day_number() - calendar.from.day_number() + 1
  @deadlines.sum(deadline => match deadline.outcome {
    :flagged(:outside_calendar | :rolls_past_start) | :met(_) => {
      counts = if has_records { max(deadline.parties.size, 1) } else { 1 }

      // Each week has an open day, unless it's a holiday.
      counts * min(span, 7 * (deadline.rule.period.days + calendar.holidays.size + 1))
    }
    else => 0
  })
}

// All that a schedule depends on. Clerks may not have supplied the optional parts yet.
pub data Facts {
  notice: Notice,
  parties: Parties,
  rules: RuleSet?,
  calendar: Calendar?,
  hearing_date: time.Date?,
  records: Records = Map(),
}

pub fn work_out(facts: Facts) -> Schedule {
  claim is_right(facts, result)
  claim result.status is not :withdrawn

  rules = facts.rules else return Schedule { status: :missing_rule, deadlines: [] }
  var deadlines = List<Deadline>(), links = List<Link>()
  for rule in rules {
    (entries, link) = apply_rule(facts, rule, chains.starts(facts, rule.from, links))
    deadlines.append(entries)
    links.push(link)
  }

  Schedule { status: :active, deadlines }
}

// Returns whether the schedule that these facts give has that deadline for that party.
pub fn lists(facts: Facts, deadline: Name, party: Name) -> Bool {
  rules = facts.rules else return false
  rule = rules.first_where(it => it.name == deadline) else return false
  (parties_owing(facts, rule.owed_by) else facts.parties.keys()).has(party)
}

fn apply_rule(facts: Facts, rule: Rule, starts: Starts) -> (List<Deadline>, Link) {
  // If there's no telling who owes it, everyone gets the flag.
  owing = parties_owing(facts, rule.owed_by)
  parties = owing else facts.parties.keys()
  if parties.is_empty() {
    outcome = count_rule(facts, rule, starts.others)
    link = Link { name: rule.name, dues: Map(), unowed: outcome.due_day() }
    return ([Deadline { rule, parties, outcome }], link)
  }

  // A count can be long, so parties that start on the same day share one.
  duties = parties.map(party => Duty {
    party,
    start: starts.of(party),
    record: records.find(facts.records, rule.name, party),
  })

  days = Set.of(duties.filter(it => it.record.extension is none).map(it => it.start)).keys()
  counts = Map.of(
    days,
    start => (
      start,
      if owing is none { Outcome.flagged(:no_filer) } else { count_rule(facts, rule, start) },
    ),
  )

  groups = duties.group_by(it => it.basis(counts)).values().sorted_by(group => group[0].party[..])
  entries = groups.map(group => Deadline {
    rule,
    parties: group.map(it => it.party),
    outcome: group[0].outcome(counts),
  })

  (entries, Link { name: rule.name, dues: Map.of(duties, it => (it.party, it.due_day(counts))) })
}

// One party's part in one rule.
data Duty { party: Name, start: Day?, record: Record }

// A rule's outcome from each day that a party with no extension starts on.
type Counts = Map<Day?, Outcome>

fn Duty.outcome(self, counts: Counts) -> Outcome {
  if @record.met is some(day) { return :met(day) }
  if @record.extension is some(extension) { :extended(extension) } else { counts[@start] }
}

fn Duty.basis(self, counts: Counts) -> Basis {
  if @record.met is some(day) { return :met(day) }
  if @record.extension is some(extension) { :extended(extension) } else { counts[@start].basis() }
}

// A chain can continue from this even once the deadline is met.
fn Duty.due_day(self, counts: Counts) -> Day? {
  if @record.extension is some(extension) { extension.due } else { counts[@start].due_day() }
}

// An outcome without its days, which is enough to tell it from the same rule's others.
type Basis = counted_from(Day) | flagged(Flag) | extended(Extension) | met(Day)

fn Outcome.basis(self) -> Basis {
  match self {
    :due(count) => :counted_from(count.start)
    :flagged(flag) => :flagged(flag)
    :extended(extension) => :extended(extension)
    :met(day) => :met(day)
  }
}

fn Outcome.due_day(self) -> Day? {
  match self {
    :due(count) => count.due
    :flagged(_) | :met(_) => none
    :extended(extension) => extension.due
  }
}

fn count_rule(facts: Facts, rule: Rule, start: Day?) -> Outcome {
  day = start
    else return :flagged(if rule.from is :hearing { :no_hearing_date } else { :depends_on_flagged })
  calendar = facts.calendar else return :flagged(:no_calendar)
  Outcome.due(counting.count(calendar, day, rule.period)) catch reason {
    match reason {
      :outside_calendar => Outcome.flagged(:outside_calendar)
      :rolls_past_start => Outcome.flagged(:rolls_past_start)
    }
  }
}

// Returns none if the notice doesn't say enough to tell.
fn parties_owing(facts: Facts, owed_by: OwedBy) -> List<Name>? {
  everyone = facts.parties.keys()
  match owed_by {
    :filer => {
      filer = try facts.notice.by
      everyone.filter(party => party == filer)
    }
    :opponents => {
      if facts.notice.against is some(named) {
        return Set.of(named).keys().filter(party => facts.parties.has(party))
      }

      filer_side = facts.parties.get(try facts.notice.by)
      everyone.filter(party => facts.parties.get(party) != filer_side)
    }
    :plaintiffs => everyone.filter(party => facts.parties.get(party) == :plaintiff)
    :defendants => everyone.filter(party => facts.parties.get(party) == :defendant)
    :third_parties => everyone.filter(party => facts.parties.get(party) == :third_party)
    :everyone => everyone
  }
}

// ## What a right schedule is

// Each supplied rule gives one deadline, and without rules there's only a flag.
pub spec fn is_right(facts: Facts, it: Schedule) -> Bool {
  opaque
  match facts.rules {
    none => it.status is :missing_rule and it.deadlines.size == 0
    some(rules) => it.status is :active
      and it.deadlines.size == rules.size
      and every i in 0..rules.size {
        applies_rule(facts, rules[i], it.deadlines[..i], it.deadlines[i])
      }
  }
}

// Its rule counts from the hearing, or from a deadline that rests on the hearing.
pub spec fn rests_on_hearing(deadlines: [Deadline], at: Int) -> Bool {
  decreases at

  0 <= at < deadlines.size and match deadlines[at].rule.from {
    :notice => false
    :hearing => true
    :deadline(name) | :met(name) => deadlines[..at].find_where(earlier => earlier.rule.name == name)
        is some(link)
      and rests_on_hearing(deadlines, link)
  }
}

// It carries its rule and lists the right parties of the case, once each. If it has a date, that
// was counted by the rule, on the supplied calendar, from the day that the rule names. If it has a
// flag, what the flag says is true.
spec fn applies_rule(facts: Facts, rule: Rule, earlier: [Deadline], it: Deadline) -> Bool {
  it.rule == rule
    and it.parties.all_distinct(party => party)
    and (every party in it.parties { facts.parties.has(party) })
    and (every party, _ in facts.parties {
      match owes(facts, rule.owed_by, party) {
        some(is_owed) => it.parties.has(party) == is_owed
        none => it.parties.has(party) and it.outcome == :flagged(:no_filer)
      }
    })
    and match it.outcome {
      :due(count) => facts.calendar is some(calendar)
        and anchor_day(facts, rule.from, earlier) == count.start
        and counting.follows_period(calendar, rule.period, count)
        and counting.due_day(calendar, count.start, rule.period) == count.due
        and counting.distance(count.start, count.due, rule.period.direction) >= 0
      :flagged(flag) => is_true_flag(facts, rule, earlier, flag)
      :extended(_) | :met(_) => false
    }
}

// Each of these rules out a date, so no flag can stand in for one.
spec fn is_true_flag(facts: Facts, rule: Rule, earlier: [Deadline], flag: Flag) -> Bool {
  start = anchor_day(facts, rule.from, earlier)
  match flag {
    :no_filer => every party, _ in facts.parties { owes(facts, rule.owed_by, party) is none }
    :no_calendar => facts.calendar is none
    :no_hearing_date => rule.from is :hearing and start is none
    :depends_on_flagged => rule.from is :deadline(_) and start is none
    :outside_calendar => facts.calendar is some(calendar)
      and start is some(day)
      and counting.due_day(calendar, day, rule.period) is none
    :rolls_past_start => facts.calendar is some(calendar)
      and start is some(day)
      and counting.due_day(calendar, day, rule.period) is some(due)
      and counting.distance(day, due, rule.period.direction) < 0
  }
}

// This is none if there's no telling.
spec fn owes(facts: Facts, owed_by: OwedBy, party: Name) -> Bool? {
  side = facts.parties.get(party)
  match (owed_by, facts.notice.by, facts.notice.against) {
    (:filer, some(filer), _) => party == filer
    (:opponents, _, some(named)) => named.has(party)
    (:opponents, some(filer), none) => side != facts.parties.get(filer)
    (:filer, none, _) | (:opponents, none, none) => none
    (:plaintiffs, _, _) => side == :plaintiff
    (:defendants, _, _) => side == :defendant
    (:third_parties, _, _) => side == :third_party
    (:everyone, _, _) => true
  }
}

// This is none if the hearing or the earlier deadline has no date.
spec fn anchor_day(facts: Facts, anchor: Anchor, earlier: [Deadline]) -> Int? {
  match anchor {
    :notice => facts.notice.date.day_number()
    :hearing => (try facts.hearing_date).day_number()
    :deadline(name) | :met(name) => {
      link = earlier[try earlier.find_where(it => it.rule.name == name)]
      if link.outcome is :due(count) { count.due } else { none }
    }
  }
}

// Works out the deadlines that a notice starts, and which parties owe each one.
import time
import ./assurances
import ./calendars { Calendar, Day }
import ./cases { Parties }
import ./chains { Link, start_for, Starts }
import ./counting { Count }
import ./names { Name }
import ./notices { Notice }
import ./records { Extension, Record, Records }
import ./rulebook { OwedBy, Rule, RuleSet }

// Why a deadline has no date.
pub type Flag =
  | no_calendar         // The court has no calendar.
  | outside_calendar    // The count needs a day that the calendar doesn't cover.
  | no_hearing_date     // The notice names no hearing, or one that isn't set or was vacated.
  | no_filer            // The rule is for the filer or its opponents, and the notice names none.
  | rolls_past_start    // Rolling off a closed day would put it on the wrong side of its start.
  | depends_on_flagged  // It counts from a deadline that has no date.

pub type Outcome = due(Count) | flagged(Flag) | extended(Extension) | met(Day)

// A rule has one of these for each group of parties with the same outcome.
pub data Deadline { rule: Rule, parties: List<Name>, outcome: Outcome }

pub type Status = active | missing_rule | withdrawn
pub data Schedule { status: Status, deadlines: List<Deadline> }

pub fn Schedule.owed_by(self, party: Name) -> List<Deadline> {
  claim every deadline in @deadlines { result.has(deadline) == deadline.parties.has(party) }
  claim every deadline in result { @deadlines.has(deadline) }

  @deadlines.filter(deadline => deadline.parties.has(party))
}

pub fn Schedule.is_flagged(self) -> Bool {
  spec has_every_date = every deadline in @deadlines { deadline.outcome is not :flagged(_) }
  claim result == (@status is :missing_rule or not has_every_date)

  @status is :missing_rule or @deadlines.any(deadline => deadline.outcome is :flagged(_))
}

// All that a schedule depends on. Clerks may not have supplied the optional parts yet.
pub data Facts {
  notice: Notice,
  parties: Parties,
  rules: RuleSet?,
  calendar: Calendar?,
  hearing_date: time.Date?,
  records: Records = Map(),
}

pub fn work_out(facts: Facts) -> Schedule {
  claim is_right(facts, result)
  claim result.status is not :withdrawn

  rules = facts.rules else return Schedule { status: :missing_rule, deadlines: [] }
  var deadlines = List<Deadline>(), links = List<Link>()
  for at in 0..rules.size {
    // Each rule so far has given a link for later rules to continue from.
    invariant links.size == at and chains.are_links(facts, rules, links)

    // It has also given its entries.
    invariant applies_rules(facts, rules, at, deadlines)

    spec before = deadlines
    (entries, link) = apply_rule(facts, rules, at, chains.starts(facts, rules, at, links))
    spec added = entries
    deadlines.append(entries)
    links.push(link)
    prove identical(deadlines[..before.size], before) and identical(deadlines[before.size..], added)
  }

  Schedule { status: :active, deadlines }
}

// Returns whether the schedule that these facts give has that deadline for that party.
pub fn lists(facts: Facts, deadline: Name, party: Name) -> Bool {
  claim result
    == (facts.rules is some(all)
      and any it in all { it.name == deadline and is_listed(facts, it, party) })

  rules = facts.rules else return false
  rules.any(rule => rule.name == deadline and listed_parties(facts, rule).has(party))
}

// Returns the parties that owe that deadline, or none of them if there's no telling who does.
pub fn known_to_owe(facts: Facts, deadline: Name) -> List<Name> {
  claim result.all_distinct(party => party)
  claim every party: Name { result.has(party) == is_known_to_owe(facts, deadline, party) }

  rules = facts.rules else return []
  rule = rules.first_where(it => it.name == deadline) else return []
  if lacks_filer(facts.notice, rule.owed_by) { [] } else { listed_parties(facts, rule) }
}

fn apply_rule(facts: Facts, rules: [Rule], at: Int, starts: Starts) -> (List<Deadline>, Link) {
  proved require 0 <= at < rules.size and chains.are_starts(facts, rules, at, starts)
  claim applies_rule(facts, rules, at, result.0)
  claim chains.is_link(facts, rules, at, result.1)

  rule = rules[at]
  parties = listed_parties(facts, rule)

  // Only records can set one party apart from another, so without any, one count serves them all.
  // That's just for speed: going party by party takes twice as long for 500 parties and 32 rules.
  // A rule that nobody owes has to come this way, since it still gets an entry and a date.
  if parties.is_empty() or facts.records.is_empty() {
    proof if facts.records.size == 0 {
      assurances.without_records_all_start_together(facts, rules, at)
    }

    outcome = count_rule(facts, rule, starts.others)
    link = Link { name: rule.name, dues: :common(outcome.counted_day()) }
    return ([Deadline { rule, parties, outcome }], link)
  }

  counts = count_each(facts, rule, parties, starts)
  duties = parties.map(party => duty_of(facts, rule, party, starts.of(party), counts))
  entries = in_groups(duties)
    .map(group => Deadline { rule, parties: group.parties, outcome: group.basis.outcome(counts) })

  (entries, Link { name: rule.name, dues: :by_party(Map.of(duties, it => (it.party, it.due))) })
}

// A rule's outcome from each day. A count can be long, so parties that start together share one.
type Counts = Map<Day?, Outcome>

fn count_each(facts: Facts, rule: Rule, parties: [Name], starts: Starts) -> Counts {
  claim are_counts(facts, rule, result)
  claim every party in parties {
    records.find(facts.records, rule.name, party).extension is not none
      or result.has(starts.of(party))
  }

  var counts: Counts = Map()
  for party in parties {
    start = starts.of(party)
    if records.find(facts.records, rule.name, party).extension is none and not counts.has(start) {
      counts[start] = count_rule(facts, rule, start)
    }
  }

  counts
}

fn count_rule(facts: Facts, rule: Rule, start: Day?) -> Outcome {
  claim is_counted(facts, rule, start, result)
  claim result.counted_day() == counted_day(facts, rule, start)

  if lacks_filer(facts.notice, rule.owed_by) { return :flagged(:no_filer) }
  day = start
    else return :flagged(if rule.from is :hearing { :no_hearing_date } else { :depends_on_flagged })
  calendar = facts.calendar else return :flagged(:no_calendar)
  Outcome.due(counting.count(calendar, day, rule.period)) catch reason {
    match reason {
      :outside_calendar => Outcome.flagged(:outside_calendar)
      :rolls_past_start => Outcome.flagged(:rolls_past_start)
    }
  }
}

fn Outcome.counted_day(self) -> Day? {
  if self is :due(count) { count.due } else { none }
}

// An outcome without its days, which is enough to tell it from the same rule's others.
type Basis = counted_from(Day) | flagged(Flag) | extended(Extension) | met(Day)

fn Basis.outcome(self, counts: Counts) -> Outcome {
  claim stands_for(self, counts, result)

  match self {
    :counted_from(start) => counts[start]
    :flagged(flag) => :flagged(flag)
    :extended(extension) => :extended(extension)
    :met(day) => :met(day)
  }
}

// One party's deadline. It keeps its due date even once it's met, since a chain may continue from
// that.
data Duty { party: Name, basis: Basis, due: Day? }

fn duty_of(facts: Facts, rule: Rule, party: Name, start: Day?, counts: Counts) -> Duty {
  claim result.party == party
  claim if are_counts(facts, rule, counts) {
    result.due == due_day(facts, rule, party, start)
      and is_basis_for(facts, rule, party, start, counts, result.basis)
  }

  record = records.find(facts.records, rule.name, party)
  (basis, due): (Basis, Day?) = if record.extension is some(extension) {
    (:extended(extension), extension.due)
  } else {
    match counts[start] {
      :due(count) => (:counted_from(count.start), count.due)
      :flagged(flag) => (:flagged(flag), none)
      :extended(_) | :met(_) => panic("a count ends in a date or a flag")
    }
  }

  Duty { party, basis: if record.met is some(day) { :met(day) } else { basis }, due }
}

data Group { basis: Basis, parties: List<Name> }

fn in_groups(duties: [Duty]) -> List<Group> {
  proved require duties.all_distinct(it => it.party)
  claim every group in result {
    group.parties.size > 0
      and group.parties.all_distinct(party => party)
      and every party in group.parties {
        any it in duties { it.party == party and it.basis == group.basis }
      }
  }

  claim every it in duties {
    any group in result { group.parties.has(it.party) }
  }

  claim every i in 0..result.size {
    every j in 0..i {
      result[j].basis != result[i].basis and result[j].parties[0] < result[i].parties[0]
    }
  }

  bases = Set.of(duties.map(it => it.basis)).keys()
  groups = bases.map(basis => Group { basis, parties: parties_with(duties, basis) })
  groups.sorted_by(group => group.parties[0][..])
}

fn parties_with(duties: [Duty], basis: Basis) -> List<Name> {
  proved require duties.all_distinct(it => it.party)
  claim result.all_distinct(party => party)
  claim every party in result {
    any it in duties { it.party == party and it.basis == basis }
  }

  claim every it in duties { result.has(it.party) == (it.basis == basis) }

  duties.filter(it => it.basis == basis).map(it => it.party)
}

// If there's no telling who owes it, everyone is listed, to be given the flag.
fn listed_parties(facts: Facts, rule: Rule) -> List<Name> {
  claim result.all_distinct(party => party)
  claim every party: Name { result.has(party) == is_listed(facts, rule, party) }

  everyone = facts.parties.keys()
  match rule.owed_by {
    :filer => {
      filer = facts.notice.by else return everyone
      everyone.filter(party => party == filer)
    }
    :opponents => {
      if facts.notice.against is some(named) {
        return Set.of(named).keys().filter(party => facts.parties.has(party))
      }

      filer_side = facts.parties.get(facts.notice.by else return everyone)
      everyone.filter(party => facts.parties.get(party) != filer_side)
    }
    :plaintiffs => everyone.filter(party => facts.parties.get(party) == :plaintiff)
    :defendants => everyone.filter(party => facts.parties.get(party) == :defendant)
    :third_parties => everyone.filter(party => facts.parties.get(party) == :third_party)
    :everyone => everyone
  }
}

fn lacks_filer(notice: Notice, owed_by: OwedBy) -> Bool {
  notice.by is none and (owed_by is :filer or (owed_by is :opponents and notice.against is none))
}

// ## What a right schedule is

// Each supplied rule gives its entries, in the rules' order, and without rules there's only a flag.
pub spec fn is_right(facts: Facts, it: Schedule) -> Bool {
  opaque
  match facts.rules {
    none => it.status is :missing_rule and it.deadlines.size == 0
    some(rules) => it.status is :active and applies_rules(facts, rules, rules.size, it.deadlines)
  }
}

// These are the entries of the first `count` rules.
pub spec fn applies_rules(facts: Facts, rules: [Rule], count: Int, deadlines: [Deadline]) -> Bool {
  decreases count

  if count <= 0 { return deadlines.size == 0 }
  any split in 0..=deadlines.size {
    applies_rules(facts, rules, count - 1, deadlines[..split])
      and applies_rule(facts, rules, count - 1, deadlines[split..])
  }
}

// Each party that owes the deadline is in just one entry. No two entries could have been one, and
// they're in the order of their first parties.
pub spec fn applies_rule(facts: Facts, rules: [Rule], at: Int, entries: [Deadline]) -> Bool {
  opaque
  0 <= at < rules.size
    and entries.size > 0
    and (every it in entries { is_entry(facts, rules, at, it) })
    and (every party, _ in facts.parties {
      if is_listed(facts, rules[at], party) {
        any it in entries { it.parties.has(party) }
      }
    })
    and every i in 0..entries.size {
      every j in 0..i { comes_before(entries[j], entries[i]) }
    }
}

pub spec fn comes_before(first: Deadline, second: Deadline) -> Bool {
  is_alike = match (first.outcome, second.outcome) {
    (:due(one), :due(other)) => one.start == other.start
    else => first.outcome == second.outcome
  }

  not is_alike
    and first.parties.size > 0
    and second.parties.size > 0
    and first.parties[0] < second.parties[0]
    and every party in first.parties { not second.parties.has(party) }
}

// It carries its rule, and lists only parties that owe it, once each. Its outcome is right for each
// of them. If nobody owes it, it's counted all the same.
pub spec fn is_entry(facts: Facts, rules: [Rule], at: Int, it: Deadline) -> Bool {
  0 <= at < rules.size
    and it.rule == rules[at]
    and it.parties.all_distinct(party => party)
    and (every party in it.parties {
      is_listed(facts, rules[at], party)
        and is_outcome_for(facts, rules[at], party, start_for(facts, rules, at, party), it.outcome)
    })
    and if it.parties.size == 0 {
      (every party, _ in facts.parties { not is_listed(facts, rules[at], party) })
        and is_counted(facts, rules[at], start_for(facts, rules, at, none), it.outcome)
    }
}

// A party sees the day that it met the deadline, or else its extension, or else the count.
spec fn is_outcome_for(facts: Facts, rule: Rule, party: Name, start: Int?, it: Outcome) -> Bool {
  record = facts.records.get((rule.name, party))
  if record?.met is some(day) { return it == :met(day) }
  if record?.extension is some(extension) { return it == :extended(extension) }
  is_counted(facts, rule, start, it)
}

// If it has a date, that was counted by the rule, on the supplied calendar, from that start. If it
// has a flag, what the flag says is true.
spec fn is_counted(facts: Facts, rule: Rule, start: Int?, it: Outcome) -> Bool {
  if is_unknown(facts, rule) { return it == :flagged(:no_filer) }
  match it {
    :due(count) => facts.calendar is some(calendar)
      and start == count.start
      and counting.follows_period(calendar, rule.period, count)
      and counting.due_day(calendar, count.start, rule.period) == count.due
      and counting.distance(count.start, count.due, rule.period.direction) >= 0
    :flagged(flag) => is_true_flag(facts, rule, start, flag)
    :extended(_) | :met(_) => false
  }
}

// Each of these rules out a date, so no flag can stand in for one.
spec fn is_true_flag(facts: Facts, rule: Rule, start: Int?, flag: Flag) -> Bool {
  match flag {
    :no_filer => is_unknown(facts, rule)
    :no_calendar => facts.calendar is none and start is not none
    :no_hearing_date => rule.from is :hearing and start is none
    :depends_on_flagged => rule.from is not :hearing and start is none
    :outside_calendar => facts.calendar is some(calendar)
      and start is some(day)
      and counting.due_day(calendar, day, rule.period) is none
    :rolls_past_start => facts.calendar is some(calendar)
      and start is some(day)
      and counting.due_day(calendar, day, rule.period) is some(due)
      and counting.distance(day, due, rule.period.direction) < 0
  }
}

// A party's due date, extended or counted, whether or not it has been met.
pub spec fn due_day(facts: Facts, rule: Rule, party: Name, start: Int?) -> Int? {
  if facts.records.get((rule.name, party))?.extension is some(extension) { return extension.due }
  counted_day(facts, rule, start)
}

pub spec fn counted_day(facts: Facts, rule: Rule, start: Int?) -> Int? {
  day = try start
  due = try counting.due_day(try facts.calendar, day, rule.period)
  if is_unknown(facts, rule) or counting.distance(day, due, rule.period.direction) < 0 {
    return none
  }

  due
}

// If there's no telling who owes a deadline, each party is taken to.
pub spec fn is_listed(facts: Facts, rule: Rule, party: Name) -> Bool {
  facts.parties.has(party) and owes(facts, rule.owed_by, party) != false
}

pub spec fn is_known_to_owe(facts: Facts, deadline: Name, party: Name) -> Bool {
  facts.parties.has(party) and facts.rules is some(rules) and any rule in rules {
    rule.name == deadline and owes(facts, rule.owed_by, party) == true
  }
}

spec fn is_unknown(facts: Facts, rule: Rule) -> Bool {
  any party, _ in facts.parties { owes(facts, rule.owed_by, party) is none }
}

// This is none if there's no telling.
spec fn owes(facts: Facts, owed_by: OwedBy, party: Name) -> Bool? {
  side = facts.parties.get(party)
  match (owed_by, facts.notice.by, facts.notice.against) {
    (:filer, some(filer), _) => party == filer
    (:opponents, _, some(named)) => named.has(party)
    (:opponents, some(filer), none) => side != facts.parties.get(filer)
    (:filer, none, _) | (:opponents, none, none) => none
    (:plaintiffs, _, _) => side == :plaintiff
    (:defendants, _, _) => side == :defendant
    (:third_parties, _, _) => side == :third_party
    (:everyone, _, _) => true
  }
}

// ## Steps of the proof

spec fn are_counts(facts: Facts, rule: Rule, counts: Counts) -> Bool {
  every start, it in counts {
    is_counted(facts, rule, start, it) and it.counted_day() == counted_day(facts, rule, start)
  }
}

spec fn stands_for(basis: Basis, counts: Counts, it: Outcome) -> Bool {
  match basis {
    :counted_from(start) => identical(counts.get(start), some(it))
    :flagged(flag) => it == :flagged(flag)
    :extended(extension) => it == :extended(extension)
    :met(day) => it == :met(day)
  }
}

spec fn is_basis_for(
  facts: Facts,
  rule: Rule,
  party: Name,
  start: Int?,
  counts: Counts,
  basis: Basis,
) -> Bool {
  match basis {
    :counted_from(day) => counts.get(day) is some(:due(count))
      and count.start == day
      and is_outcome_for(facts, rule, party, start, :due(count))
    :flagged(flag) => is_outcome_for(facts, rule, party, start, :flagged(flag))
    :extended(extension) => is_outcome_for(facts, rule, party, start, :extended(extension))
    :met(day) => is_outcome_for(facts, rule, party, start, :met(day))
  }
}

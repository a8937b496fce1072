// What follows from the meaning of a right schedule, in src/schedules.stet. Only proofs use this.
import ./chains { day_for, is_earliest, start_for }
import ./names { Name }
import ./records { Records }
import ./rulebook { Rule }
import ./schedules { Deadline, Facts, is_entry, is_listed, Schedule }

// ## Other parties' records

// Whatever is recorded for other parties, this one has the same date or flag, unless the chain that
// leads to it has a deadline that it doesn't owe.
pub proof fn others_records_move_no_date(
  facts: Facts,
  others: Records,
  rules: [Rule],
  at: Int,
  party: Name,
  one: Deadline,
  other: Deadline,
) {
  require every name: Name {
    others.get((name, party)) == facts.records.get((name, party))
  }

  require owes_whole_chain(facts, rules, at, party)
  require is_entry(facts, rules, at, one) and one.parties.has(party)
  require is_entry(Facts { ..facts, records: others }, rules, at, other)
    and other.parties.has(party)
  claim match (one.outcome, other.outcome) {
    (:due(first), :due(second)) => first.due == second.due
    else => one.outcome == other.outcome
  }

  others_records_move_no_start(facts, others, rules, at, party)
}

// The party owes each deadline that the rule continues from, all the way up.
pub spec fn owes_whole_chain(facts: Facts, rules: [Rule], at: Int, party: Name) -> Bool {
  decreases at

  0 <= at < rules.size and match rules[at].from {
    :notice | :hearing => true
    :deadline(name) | :met(name) => rules[..at].find_where(it => it.name == name) is some(link)
      and is_listed(facts, rules[link], party)
      and owes_whole_chain(facts, rules, link, party)
  }
}

proof fn others_records_move_no_start(
  facts: Facts,
  others: Records,
  rules: [Rule],
  at: Int,
  party: Name,
) {
  require every name: Name {
    others.get((name, party)) == facts.records.get((name, party))
  }

  require owes_whole_chain(facts, rules, at, party)
  decreases at
  claim start_for(Facts { ..facts, records: others }, rules, at, party)
    == start_for(facts, rules, at, party)

  if rules[at].from is :deadline(name) | :met(name)
      and rules[..at].find_where(it => it.name == name) is some(link) {
    others_records_move_no_start(facts, others, rules, link, party)
  }
}

// ## A notice with no records

pub proof fn without_records_a_rule_has_one_entry(
  facts: Facts,
  rules: [Rule],
  at: Int,
  entries: [Deadline],
) {
  require facts.records.size == 0, schedules.applies_rule(facts, rules, at, entries)
  claim entries.size == 1

  without_records_all_start_together(facts, rules, at)
  if entries.size > 1 { prove schedules.comes_before(entries[0], entries[1]) }
}

pub proof fn without_records_all_start_together(facts: Facts, rules: [Rule], at: Int) {
  require facts.records.size == 0, 0 <= at < rules.size
  decreases at
  claim every party: Name {
    start_for(facts, rules, at, party) == start_for(facts, rules, at, none)
  }

  claim if rules[at].from is :deadline(earlier) | :met(earlier)
      and rules[..at].find_where(it => it.name == earlier) is some(from) {
    start_for(facts, rules, at, none)
      == schedules.counted_day(facts, rules[from], start_for(facts, rules, from, none))
  }

  if rules[at].from is :deadline(name) | :met(name)
      and rules[..at].find_where(it => it.name == name) is some(link) {
    without_records_all_start_together(facts, rules, link)
    owing = facts.parties.keys().filter(it => is_listed(facts, rules[link], it))
    day = schedules.counted_day(facts, rules[link], start_for(facts, rules, link, none))
    prove every party: Name {
      day_for(facts, rules, link, party, rules[at].from is :met(_)) == day
    }

    if owing.size > 0 {
      is_earliest(facts, rules, link, owing, rules[at].from is :met(_))
    }
  }
}

// ## A hearing with no date

pub proof fn nothing_is_counted_from_a_missing_hearing(
  facts: Facts,
  schedule: Schedule,
  at: Int,
  party: Name?,
  entry: Deadline,
) {
  claim if schedules.is_right(facts, schedule)
      and facts.hearing_date is none
      and facts.rules is some(rules)
      and rests_on_hearing(facts, rules, at, party)
      and schedule.deadlines.has(entry)
      and entry.rule == rules[at]
      and (if party is some(own) { entry.parties.has(own) } else { entry.parties.size == 0 }) {
    entry.outcome is not :due(_)
  }

  if schedules.is_right(facts, schedule)
      and facts.hearing_date is none
      and facts.rules is some(rules)
      and 0 <= at < rules.size {
    each_is_an_entry(facts, rules, rules.size, schedule.deadlines)
    nothing_starts_from_a_missing_hearing(facts, rules, at)
  }
}

// The party's count starts from the hearing, or from a day that rests on it and that no record has
// replaced.
pub spec fn rests_on_hearing(facts: Facts, rules: [Rule], at: Int, party: Name?) -> Bool {
  decreases (at, 0)

  if not 0 <= at < rules.size { return false }
  match rules[at].from {
    :notice => false
    :hearing => true
    :deadline(name) | :met(name) => {
      link = rules[..at].find_where(it => it.name == name) else return false
      is_from_met = rules[at].from is :met(_)
      if party is some(own) and is_listed(facts, rules[link], own) {
        return day_rests_on_hearing(facts, rules, link, own, is_from_met)
      }

      owing = facts.parties.keys().filter(it => is_listed(facts, rules[link], it))
      if owing.size == 0 { return rests_on_hearing(facts, rules, link, none) }
      any other in owing { day_rests_on_hearing(facts, rules, link, other, is_from_met) }
    }
  }
}

spec fn day_rests_on_hearing(
  facts: Facts,
  rules: [Rule],
  at: Int,
  party: Name,
  is_from_met: Bool,
) -> Bool {
  decreases (at, 1)

  rule = rules.get(at) else return false
  record = facts.records.get((rule.name, party))
  record?.extension is none
    and not (is_from_met and record?.met is not none)
    and rests_on_hearing(facts, rules, at, party)
}

proof fn nothing_starts_from_a_missing_hearing(facts: Facts, rules: [Rule], at: Int) {
  require facts.hearing_date is none, 0 <= at < rules.size
  decreases at
  claim every party: Name? {
    if rests_on_hearing(facts, rules, at, party) { start_for(facts, rules, at, party) is none }
  }

  if rules[at].from is :deadline(name) | :met(name)
      and rules[..at].find_where(it => it.name == name) is some(link) {
    nothing_starts_from_a_missing_hearing(facts, rules, link)
    is_from_met = rules[at].from is :met(_)
    owing = facts.parties.keys().filter(it => is_listed(facts, rules[link], it))
    prove every party: Name {
      if day_rests_on_hearing(facts, rules, link, party, is_from_met) {
        day_for(facts, rules, link, party, is_from_met) is none
      }
    }

    if owing.size > 0 { is_earliest(facts, rules, link, owing, is_from_met) }
  }
}

proof fn each_is_an_entry(facts: Facts, rules: [Rule], count: Int, deadlines: [Deadline]) {
  require schedules.applies_rules(facts, rules, count, deadlines)
  claim every it in deadlines {
    any at in 0..rules.size { is_entry(facts, rules, at, it) }
  }

  if count > 0 {
    prove every split in 0..=deadlines.size {
      if schedules.applies_rules(facts, rules, count - 1, deadlines[..split])
          and schedules.applies_rule(facts, rules, count - 1, deadlines[split..]) {
        every it in deadlines {
          any at in 0..rules.size { is_entry(facts, rules, at, it) }
        }
      }
    } by {
      each_is_an_entry(facts, rules, count - 1, deadlines[..split])
    }
  }
}

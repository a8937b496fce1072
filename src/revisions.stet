// Compares two versions of a notice's schedule, as one party sees them.
import ./calendars { Day }
import ./names { Name }
import ./schedules { Deadline, Flag, Schedule }

// A deadline without its working. One that's counted anew or extended to the same day hasn't
// changed.
pub type Verdict = due(Day) | flagged(Flag) | met(Day)

// Returns the party's deadlines that have a new date, flag or `met`, or that it gained or lost.
pub fn changed_deadlines(before: Schedule, after: Schedule, party: Name) -> List<Name> {
  claim every name: Name {
    result.has(name) == (verdict(before, party, name) != verdict(after, party, name))
  }

  claim result.all_distinct(name => name)

  names = Set.of(rule_names(after) + rule_names(before)).keys()
  names.filter(name => verdict(before, party, name) != verdict(after, party, name))
}

fn rule_names(schedule: Schedule) -> List<Name> {
  claim every deadline in schedule.deadlines { result.has(deadline.rule.name) }

  schedule.deadlines.map(deadline => deadline.rule.name)
}

// A new status is news even to a party with no deadlines, since it clears a flag.
pub fn concerns(before: Schedule, after: Schedule, party: Name) -> Bool {
  claim result == is_news(before, after, party)

  before.status != after.status or not changed_deadlines(before, after, party).is_empty()
}

pub spec fn is_news(before: Schedule, after: Schedule, party: Name) -> Bool {
  before.status != after.status
    or any name: Name { verdict(before, party, name) != verdict(after, party, name) }
}

// This is none if the party has no such deadline.
pub fn verdict(schedule: Schedule, party: Name, name: Name) -> Verdict? {
  claim (result is not none)
    == schedule.deadlines.any(it => it.rule.name == name and it.parties.has(party))
  claim if result is some(found) {
    any it in schedule.deadlines {
      it.rule.name == name and it.parties.has(party) and match it.outcome {
        :due(count) => found is :due(day) and day == count.due
        :flagged(flag) => found == :flagged(flag)
        :extended(extension) => found == :due(extension.due)
        :met(day) => found == :met(day)
      }
    }
  }

  match (try find_deadline(schedule, party, name)).outcome {
    :due(count) => :due(count.due)
    :flagged(flag) => :flagged(flag)
    :extended(extension) => :due(extension.due)
    :met(day) => :met(day)
  }
}

pub fn find_deadline(schedule: Schedule, party: Name, name: Name) -> read Deadline? {
  schedule.deadlines.first_where(it => it.rule.name == name and it.parties.has(party))
}

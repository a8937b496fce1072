// Compares two versions of a notice's schedule, as one party sees them.
import ./calendars { Day }
import ./names { Name }
import ./schedules { Deadline, Flag, Outcome, Schedule }

// A deadline without its working. One that's counted anew or extended to the same day hasn't
// changed.
pub type Verdict = due(Day) | flagged(Flag) | met(Day)

// Returns the party's deadlines that have a new date, flag or `met`, or that it gained or lost.
pub fn changed_deadlines(before: Schedule, after: Schedule, party: Name) -> List<Name> {
  claim every name: Name {
    result.has(name) == (verdict(before, party, name) != verdict(after, party, name))
  }

  claim result.all_distinct(name => name)

  names = Set.of(rule_names(after) + rule_names(before)).keys()
  names.filter(name => verdict(before, party, name) != verdict(after, party, name))
}

fn rule_names(schedule: Schedule) -> List<Name> {
  claim every deadline in schedule.deadlines { result.has(deadline.rule.name) }

  schedule.deadlines.map(deadline => deadline.rule.name)
}

// A new status is news even to a party with no deadlines, since it clears a flag.
pub fn concerns(before: Schedule, after: Schedule, party: Name) -> Bool {
  claim result == is_news(before, after, party)

  before.status != after.status or verdicts(before, party) != verdicts(after, party)
}

// This takes one pass, since it's done for each follower and a schedule can have 3,000 entries.
fn verdicts(schedule: Schedule, party: Name) -> Map<Name, Verdict> {
  claim every name: Name { result.get(name) == verdict(schedule, party, name) }

  var found = Map<Name, Verdict>()
  for it in schedule.deadlines {
    if it.parties.has(party) {
      _ = found.get_or_insert(it.rule.name, verdict_of(it.outcome))
    }
  }

  found
}

pub spec fn is_news(before: Schedule, after: Schedule, party: Name) -> Bool {
  before.status != after.status
    or any name: Name { verdict(before, party, name) != verdict(after, party, name) }
}

// This is none if the party has no such deadline.
pub fn verdict(schedule: Schedule, party: Name, name: Name) -> Verdict? {
  claim (result is not none)
    == schedule.deadlines.any(it => it.rule.name == name and it.parties.has(party))
  claim if result is some(found) {
    any it in schedule.deadlines {
      it.rule.name == name and it.parties.has(party) and match it.outcome {
        :due(count) => found is :due(day) and day == count.due
        :flagged(flag) => found == :flagged(flag)
        :extended(extension) => found == :due(extension.due)
        :met(day) => found == :met(day)
      }
    }
  }

  verdict_of((try find_deadline(schedule, party, name)).outcome)
}

fn verdict_of(outcome: Outcome) -> Verdict {
  match outcome {
    :due(count) => :due(count.due)
    :flagged(flag) => :flagged(flag)
    :extended(extension) => :due(extension.due)
    :met(day) => :met(day)
  }
}

pub fn find_deadline(schedule: Schedule, party: Name, name: Name) -> read Deadline? {
  schedule.deadlines.first_where(it => it.rule.name == name and it.parties.has(party))
}

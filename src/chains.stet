// Finds the day that each party counts a rule from, which may be its own day for an earlier one.
import ./calendars { Day }
import ./names { Name }
import ./records
import ./rulebook { Anchor }
import ./schedules { Facts }

// A deadline's due dates, for later rules to continue from. One that's flagged is none.
pub data Link {
  name: Name,
  dues: Map<Name, Day?>,  // by each party that owes it
  unowed: Day? = none,    // its counted date, if nobody does
}

pub data Starts { own: Map<Name, Day?> = Map(), others: Day? }

pub fn Starts.of(self, party: Name) -> Day? {
  if @own.get(party) is some(day) { day } else { @others }
}

pub fn starts(facts: Facts, anchor: Anchor, earlier: [Link]) -> Starts {
  match anchor {
    :notice => Starts { others: facts.notice.date.day_number() }
    :hearing => Starts { others: facts.hearing_date?.day_number() }
    :deadline(name) | :met(name) => {
      link = earlier.first_where(it => it.name == name)
        else panic("a rule set's chains only lead to earlier rules")
      own = Map.of(link.dues.keys(), party => {
        met = records.find(facts.records, name, party).met
        (party, if anchor is :met(_) and met is not none { met } else { link.dues[party] })
      })

      Starts { own, others: if own.is_empty() { link.unowed } else { earliest(own.values()) } }
    }
  }
}

// There's no telling which is first if one is missing.
fn earliest(days: [Day?]) -> Day? {
  if days.any(day => day is none) { return none }
  days.filter_map(day => day).min()
}

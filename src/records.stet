// What clerks have recorded about one party's deadline, which no count can tell.
import unicode
import ./calendars { Day }
import ./inputs { Cause }
import ./names { Name }
import ./refusals { Refusal }

const max_parties_with_records = 100

// It names the order or the stipulation that set a date.
pub type Authority = Text
  where it.size <= 1_000, "can be 1,000 bytes at most",
    not unicode.trim(it).is_empty(), "can't be blank"

pub data Extension { due: Day, authority: Authority }

pub data Record { extension: Extension? = none, met: Day? = none }

// A notice's records, by a deadline's name and a party. They outlast that party's owing it.
pub type Records = Map<(Name, Name), Record>

pub fn find(records: Records, deadline: Name, party: Name) -> Record {
  records.get((deadline, party)) else Record {}
}

// A clerk's change to one of them.
pub data Amendment { deadline: Name, party: Name, part: Part }
pub type Part = extension(Extension?) | met(Day?)  // With none, it's undone.

pub fn Amendment.cause(self) -> Cause {
  match @part {
    :extension(_) => :extension
    :met(_) => :met
  }
}

pub fn Amendment.day(self) -> Day? {
  match @part {
    :extension(extension) => extension?.due
    :met(day) => day
  }
}

pub fn amended(take records: Records, amendment: Amendment) -> Records {
  spec named = (amendment.deadline, amendment.party)
  claim every key: (Name, Name) { key == named or result.get(key) == (old records).get(key) }
  claim is_amended(
    (old records).get(named) else Record {},
    result.get(named) else Record {},
    amendment.part,
  )

  Amendment { deadline, party, part } = amendment
  var record = find(records, deadline, party)
  match part {
    :extension(extension) => record.extension = extension
    :met(day) => record.met = day
  }

  // An empty record would count toward the quota.
  if record == Record {} {
    _ = records.swap_remove((deadline, party))
  } else {
    records[(deadline, party)] = record
  }

  records
}

// A party that already has an extension keeps it, since only naming that party can change it.
pub fn extended_for_all(
  take records: Records,
  deadline: Name,
  parties: [Name],
  extension: Extension,
) -> Records {
  claim every key: (Name, Name) {
    (its_deadline, its_party) = key
    before = (old records).get(key) else Record {}
    after = result.get(key) else Record {}
    if its_deadline == deadline and parties.has(its_party) and before.extension is none {
      is_amended(before, after, :extension(extension))
    } else {
      after == before
    }
  }

  for party in parties {
    record = find(records, deadline, party)
    if record.extension is none { records[(deadline, party)] = Record { ..record, extension } }
  }

  records
}

pub fn check_quota(records: Records) {
  if Set.of(records.map((key, _) => key.1)).size > max_parties_with_records {
    fail Refusal {
      code: :over_quota,
      message: "a notice can have records for {max_parties_with_records} parties at most",
    }
  }
}

// The record has the new part, and its other part is as it was.
pub spec fn is_amended(before: Record, after: Record, part: Part) -> Bool {
  match part {
    :extension(extension) => after.extension == extension and after.met == before.met
    :met(day) => after.met == day and after.extension == before.extension
  }
}

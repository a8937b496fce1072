// What clerks have recorded about one party's deadline, which no count can tell.
import unicode
import ./calendars { Day }
import ./names { Name }

// It names the order or the stipulation that set a date.
pub type Authority = Text
  where it.size <= 1_000, "can be 1,000 bytes at most",
    not unicode.trim(it).is_empty(), "can't be blank"

pub data Extension { due: Day, authority: Authority }

pub data Record { extension: Extension? = none }

// A notice's records, by a deadline's name and a party. They outlast that party's owing it.
pub type Records = Map<(Name, Name), Record>

pub fn find(records: Records, deadline: Name, party: Name) -> Record {
  records.get((deadline, party)) else Record {}
}

// What clients send. Each request is a line of JSON, whose "op" says which kind it is.
import json { Json }
import ./calendars { Calendar }
import ./names { Name }
import ./refusals { Refusal }

pub type ClerkRequest = calendar(SetCalendar)
pub ClerkRequest is Json { tag = :member("op") }

pub data SetCalendar { court: Name, calendar: Calendar }

// An unknown field is refused, since ignoring a misspelled one could lose a deadline.
pub fn parse<T: Json + Owned>(line: [u8]) -> T {
  json.decode_strict<T>(line) catch e { fail Refusal { code: :bad_request, message: "{e}" } }
}

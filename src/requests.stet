// What clients send. Each request is a line of JSON, whose "op" says which kind it is.
import json { Json }
import time
import unicode
import ./access { Role }
import ./calendars { Calendar }
import ./cases { Parties }
import ./names { Name }
import ./notices { Notice }
import ./records { Authority }
import ./refusals { Refusal }
import ./rulebook { RuleSet }

// A connection's first line. The role decides which requests it can send after that.
pub type Greeting = sign_in(SignIn)
pub Greeting is Json { tag = :member("op") }

pub data SignIn { role: Role, token: Text }

pub type ClerkRequest =
  | calendar(SetCalendar)
  | rules(SetRules)
  | case(SetCase)
  | publish(Notice)
  | withdraw(NoticeId)
  | hearing(SetHearing)
  | vacate(VacateHearing)
  | extend(Extend)
  | met(Met)
  | undo(Undo)
  | show(NoticeId)
  | flagged(ListFlagged)

pub ClerkRequest is Json { tag = :member("op") }

pub data SetCalendar { court: Name, calendar: Calendar, drop: List<time.Date> = [] }

pub data SetRules { court: Name, kind: Name, rules: RuleSet, drop: List<Name> = [] }
  where rules.all(rule => has_letter_or_digit(rule.cite)), "each cite needs a letter or a digit"

pub data SetCase { case: Name, court: Name, parties: Parties }
pub data SetHearing { case: Name, hearing: Name, was: time.Date?, date: time.Date }
pub data VacateHearing { case: Name, hearing: Name, was: time.Date }

pub data Extend {
  case: Name,
  id: Name,
  deadline: Name,
  party: Name?,
  for_all: Bool?,
  due: time.Date,
  authority: Authority,
} where has_letter_or_digit(authority), "the authority needs a letter or a digit"

pub Extend is Json { null_is_none = false }

pub data Met { case: Name, id: Name, deadline: Name, party: Name, date: time.Date }
pub data Undo { case: Name, id: Name, deadline: Name, party: Name, what: Undone }
pub type Undone = extension | met
pub data NoticeId { case: Name, id: Name }
pub data ListFlagged { after: (Name, Name)? }

pub type TeamRequest = follow(Interest) | unfollow(Interest) | listen(Listen) | show(NoticeId)
pub TeamRequest is Json { tag = :member("op") }

pub data Interest { case: Name, party: Name }
pub data Listen { after: Size }

// An unknown field is refused, since ignoring a misspelled one could lose a deadline.
pub fn parse<T: Json + Owned>(line: [u8]) -> T {
  json.decode_strict<T>(line) catch e { fail Refusal { code: :bad_request, message: "{e}" } }
}

// A Citation or an Authority can't ask for this itself, since any that's saved still has to open.
// Hangul's fillers are letters to Unicode, but can't be seen.
fn has_letter_or_digit(text: Str) -> Bool {
  text.chars.any(
    c => (unicode.is_letter(c) or unicode.is_digit(c)) and not unicode.is_default_ignorable(c)
  )
}

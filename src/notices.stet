// A filing, or a notice from the court itself, as a clerk publishes it.
import json { Json }
import time
import ./names { Name }

pub type Body = Text where it.size <= 16 << 10

pub data Notice is Json {
  case: Name,
  id: Name,              // The clerk chooses this, and it's unique in its case.
  kind: Name,            // This picks the rules.
  date: time.Date,       // The day that rules count from, such as the day of filing or of service.
  by: Name?,             // The party that filed it, unless the court did.
  against: List<Name>?,  // Its opponents, if they aren't simply the parties on the other sides.
  hearing: Name?,
  text: Body = "",
}

// What a clerk can do. Each function edits a draft of the State, which is discarded if it fails.
import ./calendars { Calendar }
import ./names { Name }
import ./state { State }

pub fn set_calendar(edit state: State, court: Name, calendar: Calendar) {
  state.calendars.put(court, calendar)
}

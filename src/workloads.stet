// Measures the work of recounting a notice, so that a batch of large ones can end early. No date
// depends on this.
import ./calendars { Calendar }
import ./schedules { Facts, Schedule }

// A rough count of the days, parties, records and followers that were gone through.
pub type Work = Int

// This leaves out what the schedule lists, since comparing it counts that.
pub fn of_working_out(facts: Facts, schedule: Schedule) -> Work {
  calendar = facts.calendar else return facts.records.size
  facts.records.size + unlisted_days(schedule, calendar, has_records: not facts.records.is_empty())
}

pub fn of_comparing(before: Schedule, after: Schedule) -> Work {
  listed_parties_and_days(before) + listed_parties_and_days(after)
}

fn listed_parties_and_days(schedule: Schedule) -> Int {
  schedule.deadlines.sum(
    deadline => deadline.parties.size + match deadline.outcome {
      :due(count) => count.counted.size + count.skipped.size + count.rolled_past.size
      :flagged(_) | :extended(_) | :met(_) => 0
    }
  )
}

// A count lists none of its days if it ends in a flag, or if the deadline was met. This is the most
// that those went through. Once a notice has records, each party may need a count of its own.
fn unlisted_days(schedule: Schedule, calendar: Calendar, has_records: Bool) -> Int {
  span = calendar.through.day_number() - calendar.from.day_number() + 1
  schedule.deadlines.sum(deadline => match deadline.outcome {
    :flagged(:outside_calendar | :rolls_past_start) | :met(_) => {
      counts = if has_records { max(deadline.parties.size, 1) } else { 1 }

      // Each week has an open day, unless it's a holiday.
      counts * min(span, 7 * (deadline.rule.period.days + calendar.holidays.size + 1))
    }
    else => 0
  })
}

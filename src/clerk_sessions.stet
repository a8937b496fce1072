// Serves a clerk who has signed in. A write gets its reply only once it's safely on disk.
import server/listener
import server/marks
import ./amendments { Attempt, Reach }
import ./cases { Case }
import ./clerks
import ./docket
import ./names { Name }
import ./records { Amendment, Extension, Part }
import ./refusals { Refusal }
import ./replies { Done, Reply }
import ./reports
import ./requests { ClerkRequest }
import ./saving { change, read }
import ./state { State }

const max_line_size = 128 << 10

pub fn serve(edit connection: listener.Connection) {
  loop {
    connection.mark_idle()
    line = connection.read_line(max_line_size)
    reply = answer(line) catch refusal { Reply.error(refusal) }
    replies.send(edit connection, reply)
  }
}

fn answer(line: [u8]) -> Reply {
  // allow(mass-assignment): A clerk supplies every field of what's stored from a request.
  match requests.parse<ClerkRequest>(line) {
    :calendar(it) => {
      is_new = change(state => {
        claim clerks.keeps_other_holidays(old state, state, it.court, it.drop)

        clerks.set_calendar(edit state, it.court, it.calendar, it.drop)
      })

      return :ok(Done { is_new })
    }
    :rules(it) => {
      is_new = change(state => {
        claim clerks.keeps_other_rules(old state, state, (it.court, it.kind), it.drop)

        clerks.set_rules(edit state, it.court, it.kind, it.rules, it.drop)
      })

      return :ok(Done { is_new })
    }
    :case(it) => {
      case = Case { court: it.court, parties: it.parties }
      change(state => clerks.set_case(edit state, it.case, case))
    }
    :hearing(it) => change(state => {
      claim clerks.keeps_other_dates(old state, state, (it.case, it.hearing), it.was)

      clerks.set_hearing(edit state, it.case, it.hearing, it.was, it.date)
    })
    :vacate(it) => change(state => {
      claim clerks.keeps_other_dates(old state, state, (it.case, it.hearing), it.was)

      clerks.set_hearing(edit state, it.case, it.hearing, it.was, none)
    })
    :publish(notice) =>
      return Reply.of_schedule(change(state => docket.publish(edit state, notice)))
    :withdraw(it) => change(state => docket.withdraw(edit state, it.case, it.id))
    :extend(it) => {
      extension = Extension { due: it.due.day_number(), authority: it.authority }
      match (it.party, it.for_all) {
        (some(party), none) => amend(it.case, it.id, it.deadline, party, :extension(extension))
        (none, some(true)) => return :ok(extend_for_all(it.case, it.id, it.deadline, extension))
        else => fail Refusal {
          code: :bad_request,
          message: "`extend` needs either a `party`, or `for_all` set to true",
        }
      }
    }
    :met(it) => amend(it.case, it.id, it.deadline, it.party, :met(it.date.day_number()))
    :undo(it) => amend(it.case, it.id, it.deadline, it.party, match it.what {
      :extension => :extension(none)
      :met => :met(none)
    })
    :show(it) => return Reply.of_schedule(read(state => state.current_schedule(it.case, it.id)))
    :flagged(it) => return :flagged(read(state => reports.flagged(state, it.after)))
  }

  :ok(Done {})
}

fn amend(case: Name, id: Name, deadline: Name, party: Name, part: Part) {
  amendment = Amendment { deadline, party, part }
  change_records(state => amendments.amend(edit state, case, id, amendment))
}

fn extend_for_all(case: Name, id: Name, deadline: Name, extension: Extension) -> Done {
  Reach { parties, left_out } =
    change_records(state => amendments.extend_for_all(edit state, case, id, deadline, extension))
  Done { parties, left_out: if left_out.is_empty() { none } else { left_out } }
}

// An attempt may only send a revision that a recount owed the notice. That brings the notice up to
// date, so the next attempt is the last, unless another clerk starts a recount between the two.
fn change_records<T: Copy + Owned>(
  attempt: pure fn(edit State) -> Attempt<T> fails Refusal allowing marks.Rows,
) -> T {
  loop {
    if change(state => attempt(edit state)) is :done(outcome) { return outcome }
  }
}

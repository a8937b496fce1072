// A team keeps a diary from its messages alone, and checks each one against the model as it
// arrives.
import time
import ../messages { message, NoticeMessage, RevisionMessage }
import ../names { Name }
import ../state { State }
import ./model { Diary, Model, shown }

// It has a diary for each case and party that it follows. It also keeps the last date that it heard
// for each hearing, even in a case that it has left.
pub data Reader {
  team: Text,
  seq: Int = 0,
  diaries: Map<(Name, Name), Diary> = Map(),
  hearings: Map<(Name, Name), time.Date> = Map(),
}

pub fn Reader.catch_up(edit self, state: State, model: Model) {
  while @seq < state.latest_seq(@team) {
    @seq += 1
    news = message(state, @team, @seq)
    (seq, case, party) = match news {
      :notice(it) => (it.seq, it.case, it.party)
      :revision(it) => (it.seq, it.case, it.party)
      :hearing(it) => (it.seq, it.case, it.party)
    }

    expect seq == @seq
    edit diary = @diaries.get((case, party)) else panic("the team doesn't follow that")
    match news {
      :notice(it) => {
        // While a recount is under way, a new follower gets the dates that the others last heard.
        if state.recounts.size() == 0 {
          expect it.deadlines == model.deadlines_of(it.notice, party)
        }

        enter_notice(edit diary, it, model)
      }
      :revision(it) => enter_revision(edit diary, it, model)
      :hearing(it) => {
        (earlier, now) = (diary.get(("", it.hearing)), it.date?.text() else "vacated")
        expect earlier != now and (it.was?.text() else "vacated") == (earlier else "vacated")
        diary[("", it.hearing)] = now
        _ = @hearings.swap_remove((case, it.hearing))
        if it.date is some(date) { @hearings[(case, it.hearing)] = date }
      }
    }
  }
}

fn enter_notice(edit diary: Diary, news: NoticeMessage, model: Model) {
  NoticeMessage { case, notice, status, deadlines, .. } = news
  expect notice == model.notice(case, notice.id) and not diary.has((notice.id, ""))
  diary[(notice.id, "")] = status.name
  for it in deadlines { diary[(notice.id, it.name)] = shown(it.due, it.met, it.flag) }
}

fn enter_revision(edit diary: Diary, revision: RevisionMessage, model: Model) {
  RevisionMessage { case, party, id, status, changes, .. } = revision
  expect diary.has((id, "")) and (not changes.is_empty() or diary.get((id, "")) != status.name)
  diary[(id, "")] = status.name

  deadlines = model.deadlines_of(model.notice(case, id), party)
  for change in changes {
    expect change.was.map(was => shown(was.due, was.met, was.flag)) == diary.get((id, change.name))
    expect change.now == deadlines.first_where(it => it.name == change.name)
    expect (change.was?.due, change.was?.met, change.was?.flag)
      != (change.now?.due, change.now?.met, change.now?.flag)
    _ = diary.swap_remove((id, change.name))
    if change.now is some(now) { diary[(id, change.name)] = shown(now.due, now.met, now.flag) }
  }
}

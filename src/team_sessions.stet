// Serves a team that has signed in. Once it listens, its inbox is sent to it between replies.
import server/listener
import ./messages
import ./names { Name }
import ./refusals { Refusal }
import ./replies { Done, Listening, Reply }
import ./reports
import ./requests { TeamRequest }
import ./saving
import ./state { database, Follower, State }
import ./teams

const max_line_size = 2 << 10

// `sent` is the number of the last message that the client has, or none until it listens.
type Session { team: Text, sent: Int? = none }

pub fn serve(edit connection: listener.Connection, team: Str) {
  // It only ever acts and reads as the team that signed in.
  claim before follow(_, follower) { follower.team == team }
  claim before unfollow(_, follower) { follower.team == team }
  claim before messages.batch_after(_, whose, _) { whose == team }
  claim before reports.schedule_for_team(_, whose, _, _) { whose == team }

  // It reaches a schedule or a notice only by those last two.
  claim never uses State.schedule except [messages.batch_after, reports.schedule_for_team]
  claim never uses State.notice except [messages.batch_after]

  var session = Session { team }
  loop {
    // If the inbox can't be read, hang up, so that the team doesn't take silence for no news.
    line = session.next_request(edit connection) catch Refusal(refusal) {
      return replies.send(edit connection, :error(refusal))
    }

    reply = session.answer(line) catch refusal { Reply.error(refusal) }
    replies.send(edit connection, reply)
  }
}

// Sends the team its messages until it has something to say.
fn Session.next_request(edit self, edit connection: listener.Connection) -> List<u8> {
  connection.mark_idle()
  var sent = @sent else return connection.read_line(max_line_size)

  connection.idle_timeout = forever  // A team may only listen. TCP keepalive drops a dead one.
  team = @team
  loop {
    batch = saving.read(state => messages.batch_after(state, team, sent))
    connection.send(batch.lines)
    sent = batch.last_seq
    @sent = sent

    news = database.watch(state => state.latest_seq(team) > sent) catch _ {
      fail Refusal { code: :unavailable, message: "the store can't be read" }
    }

    connection.mark_idle()
    return connection.read_line_or(max_line_size, news.key, () => news.is_due()) else continue
  }
}

fn Session.answer(edit self, line: [u8]) -> Reply {
  team = @team
  match requests.parse<TeamRequest>(line) {
    :follow(it) => follow(it.case, Follower { team, party: it.party })
    :unfollow(it) => unfollow(it.case, Follower { team, party: it.party })
    :listen(it) => return @listen(it.after)
    :show(it) => {
      schedule = saving.read(state => reports.schedule_for_team(state, team, it.case, it.id))
      return Reply.of_schedule(schedule)
    }
  }

  :ok(Done {})
}

// These two are the only changes that a team can make.
fn follow(case: Name, follower: Follower) {
  claim saving.change.calls.size <= 1

  now = Clock.now()
  saving.change(state => {
    claim teams.changes_only_subscription(old state, state, (case, follower))

    teams.follow(edit state, case, follower, now)
  })
}

fn unfollow(case: Name, follower: Follower) {
  claim saving.change.calls.size <= 1

  saving.change(state => {
    claim teams.changes_only_subscription(old state, state, (case, follower))

    teams.unfollow(edit state, case, follower)
  })
}

fn Session.listen(edit self, after: Size) -> Reply {
  // A client that's ahead of its inbox, as after a restore from a backup, would miss messages.
  latest = database.state().latest_seq(@team)
  if after > latest {
    fail Refusal { code: :conflict, message: "the latest seq is {latest}" }
  }

  @sent = after
  :listening(Listening { latest })
}

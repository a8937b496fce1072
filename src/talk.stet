// Handles one connection. A write gets its reply only once it's safely on disk.
import error
import json
import net
import server/listener
import server/marks
import server/rules
import ./access { Keyring, Role }
import ./cases { Case }
import ./clerks
import ./docket
import ./refusals { Refusal }
import ./replies { Reply, Welcome }
import ./requests { ClerkRequest, Greeting }
import ./state { database, State }

const max_greeting_size = 1 << 10
const max_line_size = 128 << 10

pub const options: listener.Options = listener.Options {
  idle_timeout: 5m,
  request_read_timeout: 30s,
  shutdown_timeout: 4s,
}

pub fn handle_connection(edit connection: listener.Connection, keyring: Keyring) {
  connection.mark_idle()
  line = connection.read_line(max_greeting_size)

  // A refusal closes the connection, since the client may be speaking some other protocol.
  (role, name) = sign_in(connection.socket, line, keyring) catch refusal {
    return send_reply(edit connection, :error(refusal))
  }

  send_reply(edit connection, :welcome(Welcome { name }))
  match role {
    :clerk => serve_clerk(edit connection)
    :team => {}
  }
}

fn sign_in(socket: net.Conn, line: [u8], keyring: Keyring) -> (Role, Text) {
  match requests.parse<Greeting>(line) {
    :sign_in(it) => (it.role, keyring.identify(socket, it.role, it.token))
  }
}

fn send_reply(edit connection: listener.Connection, reply: Reply) {
  connection.send("{json.encode(reply)}\n")
}

fn serve_clerk(edit connection: listener.Connection) {
  loop {
    connection.mark_idle()
    line = connection.read_line(max_line_size)
    reply = answer_clerk(line) catch refusal { Reply.error(refusal) }
    send_reply(edit connection, reply)
  }
}

fn answer_clerk(line: [u8]) -> Reply {
  // allow(mass-assignment): A clerk supplies every field of what's stored from a request.
  match requests.parse<ClerkRequest>(line) {
    :calendar(it) => change(state => clerks.set_calendar(edit state, it.court, it.calendar))
    :rules(it) => change(state => clerks.set_rules(edit state, it.court, it.kind, it.rules))
    :case(it) => {
      case = Case { court: it.court, parties: it.parties }
      change(state => clerks.set_case(edit state, it.case, case))
    }
    :publish(notice) =>
      return Reply.of_schedule(change(state => docket.publish(edit state, notice)))
  }

  :ok
}

// Runs `apply` on a draft of the State, and waits until its edits are on disk.
fn change<T: Copy + Owned>(apply: pure fn(edit State) -> T fails Refusal allowing marks.Rows) -> T {
  database.change(rules.no_caller(), (state, _) => apply(edit state)) catch error.Error(failure) {
    Log.line("can't save a change: {failure}")
    if failure.had_no_effect() {
      fail Refusal { code: :unavailable, message: "nothing was saved" }
    }

    fail Refusal { code: :unconfirmed, message: "it may have been saved, so send it again" }
  }
}

pub fn send_goodbye(socket: net.Conn, reason: listener.EndReason) {
  refusal = match reason {
    :full => Refusal { code: :unavailable, message: "the broker is full" }
    :too_long => Refusal { code: :bad_request, message: "the line is too long" }
    :draining | :idle | :stopped(_) | :closed | :aborted => return
  }

  _ = Net.write(socket, "{json.encode(Reply.error(refusal))}\n")
}

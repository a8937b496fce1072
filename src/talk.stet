// Signs a new connection in, and hands it to the session for its role.
import json
import net
import server/listener
import ./access { Keyring, Role }
import ./clerk_sessions
import ./refusals { Refusal }
import ./replies { Reply, Welcome }
import ./requests { Greeting }
import ./seats
import ./team_sessions

const max_greeting_size = 1 << 10

pub const options: listener.Options = listener.Options {
  idle_timeout: 5m,
  request_read_timeout: 30s,
  shutdown_timeout: 4s,
}

pub fn handle_connection(edit connection: listener.Connection, keyring: Keyring) {
  claim before clerk_sessions.serve(_) { Keyring.identify(role: :clerk) returned _ }
  claim before team_sessions.serve(_, team) { Keyring.identify(role: :team) returned team }

  connection.mark_idle()
  line = connection.read_line(max_greeting_size)

  // A refusal closes the connection, since the client may be speaking some other protocol.
  (role, name) = sign_in(connection.socket, line, keyring) catch refusal {
    return replies.send(edit connection, :error(refusal))
  }

  welcome = Reply.welcome(Welcome { name })
  match role {
    :clerk => {
      replies.send(edit connection, welcome)
      clerk_sessions.serve(edit connection)
    }
    :team => {
      _seat = seats.take_seat(name) catch refusal {
        return replies.send(edit connection, :error(refusal))
      }

      replies.send(edit connection, welcome)
      team_sessions.serve(edit connection, name)
    }
  }
}

fn sign_in(socket: net.Conn, line: [u8], keyring: Keyring) -> (Role, Text) {
  match requests.parse<Greeting>(line) {
    :sign_in(it) => (it.role, keyring.identify(socket, it.role, it.token))
  }
}

pub fn send_goodbye(socket: net.Conn, reason: listener.EndReason) {
  refusal = match reason {
    :full => Refusal { code: :unavailable, message: "the broker is full" }
    :too_long => Refusal { code: :bad_request, message: "the line is too long" }
    :draining | :idle | :stopped(_) | :closed | :aborted => return
  }

  _ = Net.write(socket, "{json.encode(Reply.error(refusal))}\n")
}

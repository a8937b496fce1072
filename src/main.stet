// broker --listen HOST:PORT
//
// Copies court notices to the legal teams that follow a case, with their side's deadlines.
// README.md describes the protocol and the settings.
import cli
import net
import system
import tasks
import server/listener
import server/saved_state
import server/saved_state_disk
import ./access { Keyring }
import ./clerk_sessions
import ./recounts
import ./seats { Seating, Seats }
import ./state { database }
import ./talk
import ./team_sessions

// Nothing is saved but by a clerk's session, a team's following or a recount.
claim never uses saved_state.Database.change except [
  clerk_sessions.serve,
  team_sessions.follow,
  team_sessions.unfollow,
  recounts.run_in_background,
]

claim never uses clerk_sessions.serve except [talk.handle_connection]

data Options is cli.Cli {
  listen: net.Address,  // where clerks and teams connect
}

fn serve(address: net.Address, keyring: Keyring) {
  has_listened = listener.serve(
    address.host,
    address.port,
    talk.options,
    port => Console.line("listening on {address.line_with_port(port)}"),
    connection => talk.handle_connection(edit connection, keyring),
    talk.send_goodbye,
    background: recounts.run_in_background,
  )
  if not has_listened { tasks.quit(1) }
}

// The exit code is 2 for a bad setting, 3 if the data is in use, 4 if it's damaged, and 1 for any
// other failure.
fn main() {
  system.private_file_modes()  // so that this machine's other users can't read what it saves
  options = cli.read<Options>("broker")
  keyring = Keyring.from_env()
  with saved_state.Store = saved_state_disk.open(database), Seats = Seating.new() {
    database.upkeep().run(() => serve(options.listen, keyring))
  }
}

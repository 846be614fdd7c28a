// Handles one connection. A write gets its reply only once it's on disk.
import error
import net
import tasks
import server/listener
import server/rules
import server/saved_state
import ./access { Role }
import ./commands
import ./listings { Listing }
import ./protocol { Command }
import ./rejection { Rejection }
import ./state { database, State }

// This is room for a text of twenty parts.
const max_line_size = 4_096

pub const options: listener.Options = listener.Options {
  idle_timeout: 10m,
  request_read_timeout: 30s,
  shutdown_timeout: 4s,
}

pub fn handle_connection(edit connection: listener.Connection, tokens: access.Tokens) {
  role = log_in(edit connection, tokens) catch Rejection(reason) {
    return connection.send("ERR {reason.name}\n")
  }

  connection.send("OK\n")
  loop {
    connection.mark_idle()  // A shutdown doesn't wait for a connection that is between requests.
    respond(edit connection, role) catch e {
      match e {
        // The client may be speaking another protocol, so its later lines mustn't run as commands.
        Rejection(:unknown_command) => return connection.send("ERR unknown_command\n")
        Rejection(reason) => connection.send("ERR {reason.name}\n")
        error.Error(failure) => {
          Log.line("can't save a change: {failure}")
          connection.send("ERR retry\n")
        }
        listener.EndReason(reason) => fail reason
      }
    }
  }
}

pub fn send_goodbye(socket: net.Conn, reason: listener.EndReason) {
  match reason {
    :full => _ = Net.write(socket, "ERR retry\n")
    :too_long => _ = Net.write(socket, "ERR too_long\n")
    :draining | :idle | :stopped(_) | :closed | :aborted => {}
  }
}

fn log_in(edit connection: listener.Connection, tokens: access.Tokens) -> Role {
  connection.mark_idle()
  (role, token) = protocol.parse_login(connection.read_line(max_line_size).utf8_lossy())
  tokens.verify(connection.socket, role, token)
  role
}

// Anyone with a phone can send a long or garbled text, so that mustn't end the gateway's
// connection.
fn read_line(edit connection: listener.Connection) -> Text {
  line = connection.read_line(max_line_size) catch :too_long {
    connection.skip_line()
    fail Rejection.too_long
  }

  line.utf8_lossy()
}

fn respond(edit connection: listener.Connection, role: Role) {
  // Only a coordinator is sent a list.
  claim before send_listing(_, _) { role is :coordinator }

  // A line is read in the connection's own role.
  claim before protocol.parse(_, as_role, _) { as_role == role }

  // A write is exactly the one that the parser allowed that role.
  claim before carry_out(_, command) {
    any protocol.parse(_, _, _) returned :command(parsed) { parsed == command }
  }

  line = read_line(edit connection)
  match protocol.parse(line, role, Clock.now()) {
    :command(command) => carry_out(edit connection, command)
    :list(listing) => send_listing(edit connection, listing)
  }
}

fn carry_out(edit connection: listener.Connection, command: Command) {
  // **Confirmed means saved.** The reply is that of a change which the store has synced.
  claim before listener.Connection.send(_, bytes) {
    any saved_state.Database<State>.change<Text>(_, _) returned saved { bytes == "{saved}\n" }
  }

  reply = database.change(rules.no_caller(), (state, _) => commands.run(edit state, command))
  connection.send("{reply}\n")
}

// Sends one worker's lines at a time, so that a long list or a slow reader doesn't hold up the
// texts.
fn send_listing(edit connection: listener.Connection, listing: Listing) {
  phones = listings.workers_in(database.state(), listing)
  for phone in phones {
    lines = listings.lines(database.state(), listing, phone)
    for line in lines { connection.send("{line}\n") }
    if not tasks.yield_now() { fail listener.EndReason.aborted }
  }

  connection.send("END\n")
}

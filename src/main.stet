// supplies --listen HOST:PORT [--data DIR]
//
// Collects community health workers' weekly stock reports. README.md has the protocol.
import cli
import net
import system
import tasks
import server/listener
import server/saved_state
import ./access
import ./state { database }
import ./talk

// **Logins.** A request is only answered in a role whose token its own connection has given, and
// nothing else calls the database's `change` or `state`.
claim before talk.respond(_, role) inside talk.handle_connection {
  access.Tokens.verify(role: role) returned _
}

claim never uses talk.carry_out except [talk.respond]
claim never uses talk.send_listing except [talk.respond]
claim never uses saved_state.Database.change except [talk.carry_out]
claim never uses saved_state.Database.state except [talk.send_listing]

data Options is cli.Cli {
  listen: net.Address,  // where the gateway and the coordinators connect
  data: cli.File?,      // the folder that holds the reports (data by default)
}

fn serve(address: net.Address, tokens: access.Tokens) {
  has_listened = listener.serve(
    address.host,
    address.port,
    talk.options,
    port => Console.line("listening on {address.line_with_port(port)}"),
    connection => talk.handle_connection(edit connection, tokens),
    talk.send_goodbye,
  )
  if not has_listened { tasks.quit(1) }
}

fn main() {
  system.private_file_modes()  // The data has people's names and phone numbers.
  options = cli.read<Options>("supplies")
  tokens = access.read_tokens()
  folder: Path = options.data?.path() else "data"
  with saved_state.Store = database.open_in(folder) {
    database.upkeep().run(() => serve(options.listen, tokens))
  }
}

// grants --listen HOST:PORT --finance NAME...
//
// A budgeting server for grant proposals. TOKENS lists who may sign in, as name:token pairs, and
// DATA names the folder that holds the data. README.md describes the protocol.
import cli
import net
import system
import tasks
import server/config
import server/listener
import server/saved_state
import ./privacy
import ./quota { Ledger, Quota }
import ./session
import ./state { database }
import ./talk { Users }
import ./units { Name }

// The claims on Session.respond would miss any other way to the data.
claim never uses saved_state.Database.change except [session.Session.respond]
claim never uses saved_state.Database.state except [session.Session.respond]

data Options {
  listen: net.Address,  // where clients connect
  finance: List<Name>,  // a user who may set pay and funders' terms, and record awards
}

Options is cli.Cli { finance as "--finance" }

fn read_users(finance: List<Name>) -> Users {
  tokens = config.tokens_from_env("TOKENS")
  if tokens.names().any(name => Name.of(name) is none) {
    fail config.exit_error(
      2,
      "a name in TOKENS can have up to 32 of a-z, 0-9, dot, dash and underscore",
    )
  }

  if finance.is_empty() or not finance.all(name => tokens.has(name)) {
    fail config.exit_error(2, "--finance has to name a user in TOKENS")
  }

  Users { tokens, finance }
}

fn serve(address: net.Address, users: Users) {
  has_listened = listener.serve(
    address.host,
    address.port,
    talk.options,
    port => Console.line("listening on {address.line_with_port(port)}"),
    connection => talk.handle_connection(edit connection, users),
    talk.send_goodbye,
  )
  if not has_listened { tasks.quit(1) }
}

// The exit code is 2 for a bad setting, 3 if the data is in use, 4 if it's damaged, and 1 for any
// other failure.
fn main() {
  system.private_file_modes()  // so that this machine's other users can't read what it saves
  options = cli.read<Options>("grants")
  users = read_users(options.finance)
  with saved_state.Store = database.open(), Quota = Ledger() {
    database.upkeep().run(() => serve(options.listen, users))
  }
}

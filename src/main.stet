// relay --listen HOST:PORT --control HOST:PORT
//
// Carries callers' traffic across an imaginary cable map. README.md has the protocol.
import cli
import net
import tasks
import server/config
import server/listener
import ./cable_map
import ./caller
import ./exchange { Exchange, Shared }
import ./operator
import ./places { Places }
import ./session

// Operators have a port of their own, so that callers can't take all the connections from them.
data Options is cli.Cli {
  listen: net.Address,   // where callers dial in, with a token from MEMBERS
  control: net.Address,  // where operators connect, with a token from OPERATORS
}

// Each port checks its own list of tokens.
claim before caller.handle_connection(_, tokens) { are_from("MEMBERS", tokens) }
claim before operator.handle_connection(_, tokens) { are_from("OPERATORS", tokens) }

spec fn are_from(variable: Str, tokens: config.Tokens) -> Bool {
  any config.tokens_from_env(name) returned list { name == variable and identical(list, tokens) }
}

// There's no way round those checks.
claim never uses Exchange.load except [operator.handle_connection]
claim never uses Exchange.set_cut except [operator.handle_connection]
claim never uses Exchange.set_flow except [operator.handle_connection]
claim never uses Exchange.stop_flow except [operator.handle_connection]
claim never uses Exchange.drop_call except [operator.handle_connection]
claim never uses Exchange.join except [caller.handle_connection]

// The exit code is 2 for a bad setting, and 1 for any other failure.
fn main() {
  Options { listen, control } = cli.read<Options>("relay")
  members = config.tokens_from_env("MEMBERS")
  operators = config.tokens_from_env("OPERATORS")
  if members.overlaps(operators) {
    fail config.exit_error(2, "MEMBERS and OPERATORS can't have a token in common")
  }

  if not members.names().all(name => cable_map.Name.of(name) is not none) {
    fail config.exit_error(2, "MEMBERS has a name that a map couldn't give a share to")
  }

  places = Places.new(caller.place_count(), members.names())
  Log.line("{places.total} places for callers, with {places.kept} kept for each member")
  with Shared = exchange.new(places) {
    _ = tasks.all(() => serve_callers(listen, members), () => serve_operators(control, operators))
  }
}

fn serve_callers(address: net.Address, tokens: config.Tokens) {
  has_listened = listener.serve(
    address.host,
    address.port,
    caller.options,
    port => Console.line("listening for callers on {address.line_with_port(port)}"),
    connection => caller.handle_connection(edit connection, tokens),
    session.send_goodbye,
  )
  if not has_listened { tasks.quit(1) }
}

fn serve_operators(address: net.Address, tokens: config.Tokens) {
  has_listened = listener.serve(
    address.host,
    address.port,
    operator.options,
    port => Console.line("listening for operators on {address.line_with_port(port)}"),
    connection => operator.handle_connection(edit connection, tokens),
    session.send_goodbye,
  )
  if not has_listened { tasks.quit(1) }
}

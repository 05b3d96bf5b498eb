// relay --control HOST:PORT
//
// Carries callers' traffic across an imaginary cable map. README.md has the protocol.
import cli
import net
import tasks
import server/config
import server/listener
import ./exchange { Shared }
import ./operator
import ./session

data Options is cli.Cli {
  control: net.Address,  // where operators connect, with a token from OPERATORS
}

// The exit code is 2 for a bad setting, and 1 for any other failure.
fn main() {
  Options { control } = cli.read<Options>("relay")
  operators = config.tokens_from_env("OPERATORS")
  with Shared = exchange.new() { serve_operators(control, operators) }
}

fn serve_operators(address: net.Address, tokens: config.Tokens) {
  has_listened = listener.serve(
    address.host,
    address.port,
    operator.options,
    port => Console.line("listening for operators on {address.line_with_port(port)}"),
    connection => operator.handle_connection(edit connection, tokens),
    session.send_goodbye,
  )
  if not has_listened { tasks.quit(1) }
}

// What the operators' connections and the callers' have in common.
import net
import tasks
import server/auth_throttle
import server/config
import server/listener

pub const max_greeting_size = 512

// SIGTERM doesn't end a caller's waits, so it looks for a shutdown at least this often.
pub const longest_wait = 500ms

// Returns the name of the token's owner. If there's none, it tells the client so.
pub fn sign_in(edit connection: listener.Connection, token: Str, tokens: config.Tokens) -> Text? {
  claim if succeeds and result is some(name) {
    any auth_throttle.verify_token_text(_, checked, list) returned :valid(owner) {
      checked == token and identical(list, tokens) and owner == name
    }
  }

  match auth_throttle.verify_token_text(connection.socket, token, tokens) {
    :valid(name) => return name
    :invalid => connection.send("error wrong token\n")
    :try_later => connection.send("error too many wrong tokens, try later\n")
  }

  none
}

pub fn is_ending() -> Bool { listener.is_draining() or tasks.is_canceled() }

pub fn send_goodbye(socket: net.Conn, reason: listener.EndReason) {
  match reason {
    :full => _ = Net.write(socket, "error the relay is full\n")
    :too_long => _ = Net.write(socket, "error that line is too long\n")
    :draining | :idle | :stopped(_) | :closed | :aborted => {}
  }
}

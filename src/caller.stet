// A caller's connection: it dials in, and waits for a partner.
import shared_state
import tasks
import server/config
import server/listener
import ./exchange { CallerId, Dial, Partner, Shared, changed }
import ./map_text { parse_name }
import ./session

pub const options: listener.Options = listener.Options {
  max_connections: 1000,
  files_per_connection: 0,
  shutdown_timeout: 4s,
}

// However the connection ends, even in a panic, its place and its pair's rate are given up.
unique type Place { id: CallerId } cleanup leave(id)

fn leave(id: CallerId) {
  shared_state.change(Shared, (state, tx) => state.leave(edit tx, id))
}

pub fn handle_connection(edit connection: listener.Connection, tokens: config.Tokens) {
  connection.mark_idle()
  greeting = connection.read_line(session.max_greeting_size).utf8_lossy()
  ["dial", token, station, call] =
    greeting.words().list() else return connection.send("error expected dial TOKEN STATION CALL\n")

  member = session.sign_in(edit connection, token, tokens) else return
  socket = connection.socket
  id = {
    dial = Dial { member: parse_name(member), station: parse_name(station), call: parse_name(call) }
    shared_state.change(Shared, (state, tx) => state.join(edit tx, dial, socket))
  } catch e {
    return connection.send("error {e}\n")
  }

  place = Place { id }
  partner = wait_for_partner(edit connection, place.id)
    else return connection.send("error the map no longer has {station}\n")

  connection.send("paired {partner.station}\n")
  while shared_state.read(Shared, state => state.has_pair(partner.pair_id)) {
    if listener.is_draining() { fail listener.EndReason.draining }
    if connection.wait_for(changed, session.longest_wait, () => false) is :peer_closed { return }
  }
}

// Returns none if the caller was dropped.
fn wait_for_partner(edit connection: listener.Connection, id: CallerId) -> Partner? {
  while is_waiting(id) {
    if listener.is_draining() { fail listener.EndReason.draining }
    event = connection.wait_for(changed, session.longest_wait, () => not is_waiting(id))

    // There's no telling whether it would still listen, and nobody wants a dead caller as a
    // partner.
    if event is :peer_closed and is_waiting(id) { fail listener.EndReason.closed }
  }

  shared_state.read(Shared, state => state.partner(id))
}

fn is_waiting(id: CallerId) -> Bool { shared_state.read(Shared, state => state.is_waiting(id)) }

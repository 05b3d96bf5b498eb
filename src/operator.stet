// An operator's connection. Each reply ends with a line that begins with `ok` or `error`.
import shared_state { Tx }
import tasks
import server/config
import server/listener
import ./cable_map { CableMap }
import ./exchange { Exchange, Shared }
import ./map_text { parse_name, parse_want, words_of }
import ./report
import ./session
import ./traffic { Flow }

pub const max_operators = 32
const max_line_size = 8192

const commands = "load, cut SEGMENT, repair SEGMENT, flow NAME MEMBER FROM TO WANT, stop NAME, drop MEMBER CALL or status"

const unfinished_line = "error you closed before the command ended\n"

pub const options: listener.Options = listener.Options {
  max_connections: max_operators,
  files_per_connection: 0,
  shutdown_timeout: 4s,
  limits: tasks.Limits { cpu: :per_slice(10s), memory: 256 << 20 },
}

pub fn handle_connection(edit connection: listener.Connection, tokens: config.Tokens) {
  // Until a connection has signed in, it can't change the map or the flows, drop a call, or see who
  // is calling.
  claim before Exchange.load(_, _, _) { has_signed_in(tokens) }
  claim before Exchange.set_cut(_, _, _, _) { has_signed_in(tokens) }
  claim before Exchange.set_flow(_, _, _) { has_signed_in(tokens) }
  claim before Exchange.stop_flow(_, _, _) { has_signed_in(tokens) }
  claim before Exchange.drop_call(_, _, _, _) { has_signed_in(tokens) }
  claim before status() { has_signed_in(tokens) }

  connection.mark_idle()
  greeting = connection.read_line(session.max_greeting_size).utf8_lossy()
  ["login", token] =
    greeting.words().list() else return connection.send("error expected login TOKEN\n")

  if session.sign_in(edit connection, token, tokens) is none { return }
  connection.send("ok\n")

  // An operator may watch a rehearsal for hours between commands.
  connection.idle_timeout = forever
  loop {
    connection.mark_idle()
    line = connection.read_line(max_line_size) catch :closed {
      if connection.buffered_size() > 0 { connection.send(unfinished_line) }
      return
    }

    reply = match words_of(line) {
      [] => continue
      ["load"] => load(edit connection) catch :closed { return connection.send(unfinished_line) }
      ["cut", segment] => set_cut(segment, true)
      ["repair", segment] => set_cut(segment, false)
      ["flow", name, member, from, to, want] => set_flow(name, member, from, to, want)
      ["stop", name] => stop_flow(name)
      ["drop", member, call] => drop_call(member, call)
      ["status"] => status()
      else => "error expected {commands}\n"
    }

    connection.send(reply)
  }
}

spec fn has_signed_in(tokens: config.Tokens) -> Bool {
  any session.sign_in(_, _, list) returned some(_) { identical(list, tokens) }
}

// Reads up to `end` even after a mistake, so that the rest of the map isn't taken for commands.
fn load(edit connection: listener.Connection) -> Text {
  var map = CableMap.new(), first_error: Text? = none, line_number = 0
  loop {
    words = words_of(connection.read_line(max_line_size))
    line_number += 1
    if words is ["end"] { break }
    if first_error is not none { continue }
    map_text.add_line(edit map, words) catch e { first_error = "error line {line_number}: {e}\n" }
  }

  if first_error is some(reply) { return reply }
  change_and_report((state, tx) => {
    state.load(edit tx, map)
    "stations={map.stations.size} segments={map.segments.size}"
  })
}

fn set_cut(segment: Str, is_cut: Bool) -> Text {
  change_and_report((state, tx) => {
    state.set_cut(edit tx, parse_name(segment), is_cut)
    none
  })
}

fn set_flow(name: Str, member: Str, from: Str, to: Str, want: Str) -> Text {
  change_and_report((state, tx) => {
    state.set_flow(edit tx, Flow {
      name: parse_name(name),
      member: parse_name(member),
      from: parse_name(from),
      to: parse_name(to),
      want: parse_want(want),
    })

    none
  })
}

fn stop_flow(name: Str) -> Text {
  change_and_report((state, tx) => {
    state.stop_flow(edit tx, parse_name(name))
    none
  })
}

fn drop_call(member: Str, call: Str) -> Text {
  change_and_report((state, tx) => {
    dropped = state.drop_call(edit tx, parse_name(member), parse_name(call))
    "pairs={dropped.pairs} waiting={dropped.waiting}"
  })
}

// Returns the reply to a change: the pairs as it left them, and then `ok` with any counts that it
// returned. A change that fails is undone, and gets just its error.
fn change_and_report<E: Shown>(change: pure fn(edit Exchange, edit Tx) -> Text? fails E) -> Text {
  shared_state.change(Shared, (state, tx) => {
    counts = change(edit state, edit tx).map(text => " {text}") else ""
    report.pair_lines(state.traffic) + "ok{counts}\n"
  }) catch e {
    "error {e}\n"
  }
}

fn status() -> Text {
  shared_state.read(Shared, state => {
    report.segment_lines(state.traffic)
      + report.pair_lines(state.traffic)
      + report.waiter_lines(state.waiters())
      + "ok\n"
  })
}

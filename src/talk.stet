// Handles one connection. An edit is answered only once it's on disk, and a client is shown only
// what's on disk.
import error
import net
import server/auth_throttle
import server/config
import server/listener
import server/rules
import ./protocol { Farewell, Request }
import ./redaction { Clearance }
import ./refusal { Refusal }
import ./roster { Roster }
import ./state { database }

const max_hello_size = 1_024
const max_request_size = 1 << 20

pub const options: listener.Options = listener.Options {
  idle_timeout: 30s,  // This is for signing in. After that, a client may just listen.
  read_timeout: 30s,
  request_read_timeout: 2m,
  shutdown_timeout: 4s,
  memory_per_connection: max_request_size,
}

pub fn handle_connection(
  edit connection: listener.Connection,
  tokens: config.Tokens,
  roster: Roster,
) {
  converse(edit connection, tokens, roster) catch Farewell(reason) {
    connection.send(protocol.goodbye(reason))
  }
}

// The listener calls this whenever a connection ends, unless handle_connection returned normally.
pub fn send_goodbye(socket: net.Conn, reason: listener.EndReason) {
  match reason {
    :full => _ = Net.write(socket, protocol.goodbye(:try_later))
    :too_long => _ = Net.write(socket, protocol.goodbye(:too_long))
    :draining | :idle | :stopped(_) | :closed | :aborted => {}
  }
}

fn converse(edit connection: listener.Connection, tokens: config.Tokens, roster: Roster) {
  name = sign_in(edit connection, tokens)
  clearance = roster.clearances.get(name) else panic("main checks that everyone has a clearance")
  connection.idle_timeout = forever  // TCP keepalive drops a client that has vanished.
  connection.send(protocol.welcome(name, clearance, roster.labels))
  connection.send(protocol.view(database.state().view(clearance)))
  loop {
    connection.mark_idle()
    line = connection.read_line(max_request_size)
    request = protocol.parse_request(line) catch _ { fail Farewell.bad_request }
    connection.send(answer(request, clearance))
  }
}

// Returns the name of the token's owner.
fn sign_in(edit connection: listener.Connection, tokens: config.Tokens) -> Text {
  connection.mark_idle()
  line = connection.read_line(max_hello_size)
  token = protocol.parse_hello(line) catch _ { fail Farewell.bad_request }
  match auth_throttle.verify_token_text(connection.socket, token, tokens) {
    :valid(name) => name
    :invalid => fail Farewell.bad_token
    :try_later => fail Farewell.try_later
  }
}

fn answer(request: Request, writer: Clearance) -> Text {
  database.change(rules.no_caller(), (state, _) => match request {
    :insert(insert) => state.apply(writer, :insert(insert.at, insert.text.char_list()))
  }) catch e {
    match e {
      Refusal(reason) => return protocol.refused(reason)
      error.Error(failure) => {
        Log.line("can't save an edit: {failure}")
        if not failure.had_no_effect() { fail Farewell.outcome_unknown }
        return protocol.refused(:unavailable)
      }
    }
  }

  protocol.done()
}

// The start and the end of a connection.
import net
import server/auth_throttle
import server/config
import server/listener
import ./protocol { Farewell }
import ./seats { Seat, Seats }
import ./session

const max_hello_size = 1_024

pub const options: listener.Options = listener.Options {
  idle_timeout: 30s,  // This is for signing in. After that, a client may just listen.
  read_timeout: 30s,
  request_read_timeout: 2m,
  shutdown_timeout: 4s,
  memory_per_connection: session.max_request_size,
}

pub fn handle_connection(
  edit connection: listener.Connection,
  tokens: config.Tokens,
  stewards: [Text],
) {
  // The seat is held until the goodbye has gone, since a slow reader can make that last.
  var seat: Seat? = none
  converse(edit connection, edit seat, tokens, stewards) catch Farewell(reason) {
    connection.send(protocol.goodbye(reason))
    connection.flush()
    if reason is :too_many_connections { hang_up(connection.socket) }
  }
}

// The listener gives a closing connection up to 8 s if its client goes on sending, so without this,
// those that were turned away could still fill the server.
fn hang_up(socket: net.Conn) {
  // Closing with input unread would reset the connection, which can lose the goodbye.
  var unread = List<u8>()
  _ = Net.read_some(socket, edit unread, session.max_request_size)
  Net.close(socket)
}

// The listener calls this whenever a connection ends, unless handle_connection returned normally.
pub fn send_goodbye(socket: net.Conn, reason: listener.EndReason) {
  match reason {
    :full => _ = Net.write(socket, protocol.goodbye(:try_later))
    :too_long => _ = Net.write(socket, protocol.goodbye(:too_long))
    :draining | :idle | :stopped(_) | :closed | :aborted => {}
  }
}

fn converse(
  edit connection: listener.Connection,
  edit seat: Seat?,
  tokens: config.Tokens,
  stewards: [Text],
) {
  // A session is for the person whose token was accepted, who is a steward just if they were named
  // one.
  claim before session.run(_, given, is_steward) {
    last auth_throttle.verify_token_text returned :valid(owner)
      and owner == given
      and is_steward == stewards.has(owner)
  }

  // **Rule 16.** It takes one of that person's seats.
  claim before session.run(_, given, _) {
    any Seats.take_for(owner) returned taken { owner == given and taken is not none }
  }

  name = sign_in(edit connection, tokens)
  seat = Seats.take_for(name) else fail Farewell.too_many_connections
  connection.idle_timeout = forever  // TCP keepalive drops a client that has vanished.
  session.run(edit connection, name, stewards.has(name))
}

// Returns the name of the token's owner.
fn sign_in(edit connection: listener.Connection, tokens: config.Tokens) -> Text {
  connection.mark_idle()
  line = connection.read_line(max_hello_size)
  token = protocol.parse_hello(line) catch _ { fail Farewell.bad_request }
  match auth_throttle.verify_token_text(connection.socket, token, tokens) {
    :valid(name) => name
    :invalid => fail Farewell.bad_token
    :try_later => fail Farewell.try_later
  }
}

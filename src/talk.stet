// Handles one kiosk's connection: it reads each line, parses it, and sends the reply.
import net
import server/listener
import ./protocol { Request }
import ./replies
import ./state { database }

const max_line_size = 256

pub const options: listener.Options = listener.Options {
  idle_timeout: 1h,  // A kiosk may wait a long time for its next visitor.
  request_read_timeout: 30s,
  shutdown_timeout: 4s,
  memory_per_connection: 64 << 10,
}

pub fn handle_connection(edit connection: listener.Connection) {
  loop {
    connection.mark_idle()  // A shutdown doesn't wait for a connection that is between requests.
    line = connection.read_line(max_line_size)

    // A bad line closes the connection, since the client may be speaking some other protocol.
    request = protocol.parse(line) else return connection.send("BYE bad_request\n")
    connection.send("{respond(request)}\n")
  }
}

fn respond(request: Request) -> Text {
  match request {
    :gallery => replies.statistics(database.state().gallery())
  }
}

// The listener calls this whenever a connection ends, unless handle_connection returned normally.
pub fn send_goodbye(socket: net.Conn, reason: listener.EndReason) {
  word = match reason {
    :full => "full"
    :idle => "idle"
    :draining => "shutdown"
    :too_long => "bad_request"
    :stopped(_) | :closed | :aborted => return
  }

  _ = Net.write(socket, "BYE {word}\n")
}

// Handles one kiosk's connection: it reads each line, parses it, and sends the reply.
import net
import server/listener
import server/saved_state
import ./kiosk { Kiosk }
import ./protocol
import ./refusal { Refusal }
import ./replies
import ./requests { respond }
import ./stalls { read_clock }

const max_line_size = 256

pub const options: listener.Options = listener.Options {
  idle_timeout: 1h,  // A kiosk may wait a long time for its next visitor.
  request_read_timeout: 30s,
  shutdown_timeout: 4s,
  memory_per_connection: 64 << 10,
}

pub fn handle_connection(edit connection: listener.Connection) {
  // Every request is handled at a time that was read after its line arrived.
  claim before respond(asked, _) {
    last read_clock returned now
      and asked.turn_began == now
      and after listener.Connection.read_line(_, _) returned _ { read_clock called }
  }

  // The visitor's time starts again from a reading that was taken after the last reply was ready,
  // so however long that took, none of it is theirs.
  claim before Kiosk.end_visitor_turn(_, _) {
    (after respond(_, _) returned _ { Kiosk.end_server_turn called })
      and after respond(_, _) failed _ { Kiosk.end_server_turn called }
  }

  claim before Kiosk.end_server_turn(_, resumed) {
    last read_clock returned now
      and resumed == now
      and (after respond(_, _) returned _ { read_clock called })
      and (after respond(_, _) failed _ { read_clock called })
      and after listener.Connection.read_line(_, _) returned _ { respond called }
  }

  // Apart from a goodbye, it sends only respond's reply, or the name of a refusal.
  claim before listener.Connection.send(_, sent) {
    sent == "BYE bad_request\n".bytes
      or (last respond returned reply and sent == "{reply}\n".bytes)
      or any reason: Refusal { sent == "ERR {reason.name}\n".bytes }
  }

  // Every request gets its reply, and none is still held back when the next line is read.
  claim before listener.Connection.read_line(_, _) {
    after respond(_, _) returned reply { listener.Connection.send(_, "{reply}\n".bytes) called }
  }

  claim before listener.Connection.read_line(_, _) {
    after respond(_, _) failed reason {
      listener.Connection.send(_, "ERR {reason.name}\n".bytes) called
    }
  }

  claim before listener.Connection.read_line(_, _) {
    after listener.Connection.send(_, _) returned _ { listener.Connection.flush returned _ }
  }

  claim never uses network except [
    listener.Connection.read_line,
    listener.Connection.send,
    listener.Connection.flush,
  ]

  // A store that waits for the disk can block whichever thread calls it, even just to read. So
  // nothing that a kiosk asks for uses the store, or a file, on the thread that all kiosks share.
  claim never uses saved_state.Store
  claim never uses files

  // When the connection ends, an unfinished visit goes with it.
  var kiosk = Kiosk(read_clock())
  loop {
    connection.mark_idle()  // A shutdown doesn't wait for a connection that is between requests.
    line = connection.read_line(max_line_size)

    // A bad line closes the connection, since the client may be speaking some other protocol.
    request = protocol.parse(line) else return connection.send("BYE bad_request\n")
    kiosk.end_visitor_turn(read_clock())
    reply = respond(edit kiosk, request) catch reason { replies.refused(reason) }
    kiosk.end_server_turn(read_clock())
    connection.send("{reply}\n")

    // `send` holds a reply back if another request has arrived, and that one may wait for the disk.
    connection.flush()
  }
}

// The listener calls this whenever a connection ends, unless handle_connection returned normally.
pub fn send_goodbye(socket: net.Conn, reason: listener.EndReason) {
  word = match reason {
    :full => "full"
    :idle => "idle"
    :draining => "shutdown"
    :too_long => "bad_request"
    :stopped(_) | :closed | :aborted => return
  }

  _ = Net.write(socket, "BYE {word}\n")
}

// Handles one kiosk's connection: it reads each line, parses it, and sends the reply.
import net
import server/listener
import server/saved_state
import ./kiosk { Kiosk }
import ./protocol { Request }
import ./refusal { Refusal }
import ./replies
import ./report
import ./saver { close_group, enter_gallery, latest_saved, open_group }
import ./stalls { read_clock }
import ./visit { Visit }

const max_line_size = 256

pub const options: listener.Options = listener.Options {
  idle_timeout: 1h,  // A kiosk may wait a long time for its next visitor.
  request_read_timeout: 30s,
  shutdown_timeout: 4s,
  memory_per_connection: 64 << 10,
}

pub fn handle_connection(edit connection: listener.Connection) {
  // Every request is handled at a time that was read after its line arrived.
  claim before respond(asked, _) {
    last read_clock returned now
      and asked.turn_began == now
      and after listener.Connection.read_line(_, _) returned _ { read_clock called }
  }

  // The visitor's time starts again from a reading that was taken after the last reply was ready,
  // so however long that took, none of it is theirs.
  claim before Kiosk.end_visitor_turn(_, _) {
    (after respond(_, _) returned _ { Kiosk.end_server_turn called })
      and after respond(_, _) failed _ { Kiosk.end_server_turn called }
  }

  claim before Kiosk.end_server_turn(_, resumed) {
    last read_clock returned now
      and resumed == now
      and (after respond(_, _) returned _ { read_clock called })
      and (after respond(_, _) failed _ { read_clock called })
      and after listener.Connection.read_line(_, _) returned _ { respond called }
  }

  // Apart from a goodbye, it sends only respond's reply, or the name of a refusal.
  claim before listener.Connection.send(_, sent) {
    sent == "BYE bad_request\n".bytes
      or (last respond returned reply and sent == "{reply}\n".bytes)
      or any reason: Refusal { sent == "ERR {reason.name}\n".bytes }
  }

  // Every request gets its reply, and none is still held back when the next line is read.
  claim before listener.Connection.read_line(_, _) {
    after respond(_, _) returned reply { listener.Connection.send(_, "{reply}\n".bytes) called }
  }

  claim before listener.Connection.read_line(_, _) {
    after respond(_, _) failed reason {
      listener.Connection.send(_, "ERR {reason.name}\n".bytes) called
    }
  }

  claim before listener.Connection.read_line(_, _) {
    after listener.Connection.send(_, _) returned _ { listener.Connection.flush returned _ }
  }

  claim never uses network except [
    listener.Connection.read_line,
    listener.Connection.send,
    listener.Connection.flush,
  ]

  // A store that waits for the disk can block whichever thread calls it, even just to read. So
  // nothing that a kiosk asks for uses the store, or a file, on the thread that all kiosks share.
  claim never uses saved_state.Store
  claim never uses files

  // When the connection ends, an unfinished visit goes with it.
  var kiosk = Kiosk(read_clock())
  loop {
    connection.mark_idle()  // A shutdown doesn't wait for a connection that is between requests.
    line = connection.read_line(max_line_size)

    // A bad line closes the connection, since the client may be speaking some other protocol.
    request = protocol.parse(line) else return connection.send("BYE bad_request\n")
    kiosk.end_visitor_turn(read_clock())
    reply = respond(edit kiosk, request) catch reason { replies.refused(reason) }
    kiosk.end_server_turn(read_clock())
    connection.send("{reply}\n")

    // `send` holds a reply back if another request has arrived, and that one may wait for the disk.
    connection.flush()
  }
}

fn respond(edit kiosk: Kiosk, request: Request) -> Text {
  // A refused request changes nothing, and nor does one that only asks or is about a group.
  claim if fails or request is :next | :gallery | :chart(_) | :groups | :open(_) | :close(_) {
    identical(kiosk, old kiosk)
  }

  // ABANDON ends the visit, and START puts one with no answers and no misses in its place.
  claim if request is :abandon { succeeds and kiosk.visitor is none }
  claim if request is :start(none) { succeeds }
  claim if succeeds and request is :start(_) {
    kiosk.visitor?.visit is some(fresh)
      and fresh.answered == 0
      and fresh.responses.is_empty()
      and not fresh.has_missed
  }

  // A visit is in the group that its own START named, as that was then, and otherwise in none.
  claim if request is :start(none) { kiosk.visitor is some(fresh) and fresh.membership is none }
  claim if request is not :start(_) and kiosk.visitor is some(held) {
    old kiosk.visitor is some(was) and held.membership == was.membership
  }

  claim if succeeds and request is :start(some(name)) {
    any latest_saved() returned saved {
      kiosk.visitor is some(fresh) and fresh.membership == saved.join(name)
    }
  }

  // A group can be joined or charted just when it's open.
  claim if request is :start(some(name)) | :chart(some(name)) {
    any latest_saved() returned saved {
      if saved.is_open(name) { succeeds } else { fails Refusal.no_group }
    }
  }

  // Only OPEN opens a group and only CLOSE closes one, and it's the one that they name.
  claim before open_group(name) { request == :open(name) }
  claim before close_group(name) { request == :close(name) }

  // Each is always tried, and is refused only if its change is.
  claim if request is :open(name) {
    open_group(name) called and succeeds == (open_group returned _)
  }

  claim if request is :close(name) {
    close_group(name) called and succeeds == (close_group returned _)
  }

  // Each visit is shuffled by 64 random bits that were drawn for it.
  claim if succeeds and request is :start(_) {
    any Random.bytes(size) returned drawn {
      size == 8 and kiosk.visitor?.visit == Visit(drawn.load_le64(0))
    }
  }

  // A request that needs a visit is refused without one.
  claim if old kiosk.visitor is none and request is :next | :answer(_, _) | :reveal_result {
    fails Refusal.no_visit
  }

  // A visit can always be carried on, and the gallery can always be read.
  claim if request is :gallery | :chart(none) | :groups
      or (request is :next and old kiosk.visitor is not none) {
    succeeds
  }

  // An answer to the current trial is always accepted, and reaches the visit as it was given.
  claim if request is :answer(number, place) and (old kiosk).visitor?.visit is some(played) {
    if played.trial()?.number == number {
      succeeds
        and kiosk.visitor?.visit == played.after_answer(number, place).0
        and result == replies.feedback(played.after_answer(number, place).1)
    } else {
      fails Refusal.wrong_trial
    }
  }

  // A visit that has ended doesn't come back.
  claim if old kiosk.visitor is none and request is not :start(_) { kiosk.visitor is none }

  // START and an accepted answer restart the two minutes, and nothing else does.
  claim if kiosk.visitor is some(held) {
    if succeeds and request is :start(_) | :answer(_, _) {
      held.idle == 0s
    } else {
      (old kiosk).visitor?.idle == held.idle
    }
  }

  // Only REVEAL enters a visitor, and only with the result of the visit that the kiosk still held.
  claim before enter_gallery(measurement, membership) {
    request is :reveal_result
      and old kiosk.visitor is some(was)
      and was.visit.outcome() == :measured(measurement)
      and membership == was.membership
  }

  // A finished visit's REVEAL is always accepted. It ends the visit, enters any bias, and reports
  // that same bias with what the gallery said.
  claim if request is :reveal_result
      and (old kiosk).visitor?.visit is some(played)
      and played.outcome() is some(outcome) {
    succeeds and kiosk.visitor is none and match outcome {
      :inconclusive(doubt) => result == report.inconclusive(played, doubt)
      :measured(measurement) => any enter_gallery(_, _) returned entry {
        result == report.measured(played, measurement.bias, entry)
      }
    }
  }

  // Only two replies have a visit's lengths: a trial to draw, and the reveal of a finished visit.
  claim if succeeds {
    match request {
      :start(_) => result == replies.started()
      :next => if kiosk.visitor?.visit.trial() is some(trial) {
        result == replies.drawing(trial)
      } else {
        result == "DONE"
      }
      :answer(_, _) => true
      :reveal_result => (old kiosk).visitor?.visit is some(played) and played.trial() is none
      :abandon => result == "ABANDONED"
      :gallery => any latest_saved() returned saved {
        result == replies.statistics(saved.gallery())
      }
      :chart(none) => any latest_saved() returned saved {
        result == replies.gallery_chart(saved.gallery())
      }
      :chart(some(name)) => any latest_saved() returned saved {
        result == replies.group_chart(name, saved.group(name).members)
      }
      :groups => any latest_saved() returned saved {
        result == replies.group_list(saved.open_groups())
      }
      :open(name) => any open_group(_) returned outcome { result == replies.opened(name, outcome) }
      :close(name) => any close_group(_) returned outcome {
        result == replies.closed(name, outcome)
      }
      :misnamed => false
    }
  }

  match request {
    :start(group) => {
      membership = if group is some(name) { some(latest_saved().join(name)) } else { none }
      kiosk.start(Random.bytes(8).load_le64(0), membership)
      replies.started()
    }
    :next => if kiosk.trial() is some(trial) { replies.drawing(trial) } else { "DONE" }
    :answer(number, place) => replies.feedback(kiosk.answer(number, place))
    :reveal_result => reveal_result(edit kiosk)
    :abandon => {
      kiosk.abandon()
      "ABANDONED"
    }
    :gallery => replies.statistics(latest_saved().gallery())
    :chart(none) => replies.gallery_chart(latest_saved().gallery())
    :chart(some(name)) => replies.group_chart(name, latest_saved().group(name).members)
    :groups => replies.group_list(latest_saved().open_groups())
    :open(name) => replies.opened(name, open_group(name))
    :close(name) => replies.closed(name, close_group(name))
    :misnamed => fail Refusal.bad_name
  }
}

fn reveal_result(edit kiosk: Kiosk) -> Text {
  (visitor, outcome) = kiosk.finish()
  match outcome {
    :measured(measurement) => {
      entry = enter_gallery(measurement, visitor.membership)
      report.measured(visitor.visit, measurement.bias, entry)
    }
    :inconclusive(doubt) => report.inconclusive(visitor.visit, doubt)
  }
}

// The listener calls this whenever a connection ends, unless handle_connection returned normally.
pub fn send_goodbye(socket: net.Conn, reason: listener.EndReason) {
  word = match reason {
    :full => "full"
    :idle => "idle"
    :draining => "shutdown"
    :too_long => "bad_request"
    :stopped(_) | :closed | :aborted => return
  }

  _ = Net.write(socket, "BYE {word}\n")
}

// Runs on the kiosks' thread, and is their only way to the store. See store_link.stet.
import server/mailbox
import ./group { Membership, Name }
import ./receipt { Entry, Saved }
import ./stalls
import ./state { State }
import ./store_link { Change, Changes, Latest, Reply }
import ./visit { Measurement }

// What has been synced to disk. This never waits.
pub fn latest_saved() -> Frozen<State> {
  claim last Latest.get returned saved and identical(result, saved)

  Latest.get()
}

// Waits for the disk, however slow it is, unless the server is stopping.
fn ask_for(change: Change) -> Reply {
  claim mailbox.call.calls.size == 1
  claim before mailbox.call<Change, Reply>(_, sent, _) { sent == change }
  claim result is :failed(_)
    or any mailbox.call<Change, Reply>(_, _, _) returned reply { identical(result, reply) }
  claim every mailbox.call<Change, Reply>(_, _, _) returned reply { identical(result, reply) }

  stalls.watch_during(() => mailbox.call(Changes, change) catch e { Reply.failed(e) })
}

fn how_saved(reply: Reply) -> Saved {
  match reply {
    :saved(_) => :yes
    :refused(_) => :no
    :failed(e) => if e.had_no_effect() { :no } else { :unknown }
  }
}

// If a visitor can't be saved, they still get a comparison. It isn't tried again, since that could
// count them twice.
pub fn ask_to_count(measurement: Measurement, membership: Membership?) -> Entry {
  claim ask_for.calls.size == 1 and ask_for(:count(measurement, membership)) called

  // The visitor is told "yes" just when the change was saved, and then gets its comparison.
  claim every ask_for(_) returned reply {
    (result.counted is :yes) == (reply is :saved(_))
      and if reply is :saved(some(standing)) { result.standing == standing }
  }

  // Otherwise they're compared with a state that was read before the change, so can't include them.
  claim before latest_saved() { ask_for never called }
  claim (any ask_for(_) returned reply { reply is :saved(some(_)) })
    or any latest_saved() returned saved {
      result.standing == saved.standing(measurement.bias, membership)
    }

  on_arrival = latest_saved()
  reply = ask_for(:count(measurement, membership))
  if reply is :saved(some(standing)) { return Entry { standing, counted: :yes } }

  if reply is :failed(e) { Log.line("can't save a visitor's result: {e}") }
  Entry { standing: on_arrival.standing(measurement.bias, membership), counted: how_saved(reply) }
}

pub fn ask_to_open(name: Name) -> Saved {
  claim ask_for.calls.size == 1 and ask_for(:open(name)) called
  claim every ask_for(_) returned reply { (succeeds and result is :yes) == (reply is :saved(_)) }

  how_group_saved(name, ask_for(:open(name)))
}

pub fn ask_to_close(name: Name) -> Saved {
  claim ask_for.calls.size == 1 and ask_for(:close(name)) called
  claim every ask_for(_) returned reply { (succeeds and result is :yes) == (reply is :saved(_)) }

  how_group_saved(name, ask_for(:close(name)))
}

// Fails if the change was refused.
fn how_group_saved(name: Name, reply: Reply) -> Saved {
  if reply is :refused(reason) { fail reason }
  if reply is :failed(e) { Log.line("can't save a change to the group {name}: {e}") }
  how_saved(reply)
}

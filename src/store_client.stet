// Runs on the kiosks' thread, and is their only way to the store. See store_link.stet.
import server/mailbox
import ./group { Membership, Name }
import ./refusal { Refusal }
import ./stalls
import ./state { Standing, State }
import ./store_link { Change, Changes, Latest, Reply }
import ./visit { Measurement }

// What has been synced to disk. This never waits.
pub fn latest_saved() -> Frozen<State> {
  claim last Latest.get returned saved and identical(result, saved)

  Latest.get()
}

// Waits for the disk, however slow it is, unless the server is stopping.
fn ask_for(change: Change) -> Reply {
  claim mailbox.call.calls.size == 1
  claim before mailbox.call<Change, Reply>(_, sent, _) { sent == change }
  claim result is :failed(_)
    or any mailbox.call<Change, Reply>(_, _, _) returned reply { identical(result, reply) }
  claim every mailbox.call<Change, Reply>(_, _, _) returned reply { identical(result, reply) }

  stalls.watch_during(() => mailbox.call(Changes, change) catch e { Reply.failed(e) })
}

// Whether a visitor is now in the gallery. A save that fails may still have reached the disk.
pub type Counted = yes | no | unknown

pub data Entry { standing: Standing, counted: Counted }

// If a visitor can't be saved, they still get a comparison. It isn't tried again, since that could
// count them twice.
pub fn ask_to_count(measurement: Measurement, membership: Membership?) -> Entry {
  claim ask_for.calls.size == 1 and ask_for(:count(measurement, membership)) called

  // The visitor is told "yes" just when the change was saved, and then gets its comparison.
  claim every ask_for(_) returned reply {
    if reply is :entered(standing) {
      result == Entry { standing, counted: :yes }
    } else {
      result.counted is not :yes
    }
  }

  // Otherwise they're compared with a state that was read before the change, so can't include them.
  claim before latest_saved() { ask_for never called }
  claim result.counted is :yes or any latest_saved() returned saved {
    result.standing == saved.standing(measurement.bias, membership)
  }

  on_arrival = latest_saved()
  match ask_for(:count(measurement, membership)) {
    :entered(standing) => Entry { standing, counted: :yes }
    :failed(e) => {
      Log.line("can't save a visitor's result: {e}")
      counted: Counted = if e.had_no_effect() { :no } else { :unknown }
      Entry { standing: on_arrival.standing(measurement.bias, membership), counted }
    }
    :group_changed | :refused(_) => panic("a visitor got a group's reply")
  }
}

// How a change to a group ended, if it wasn't refused.
pub type Saved = yes | unknown

pub fn ask_to_open(name: Name) -> Saved {
  claim ask_for.calls.size == 1 and ask_for(:open(name)) called
  claim (succeeds and result is :yes) == (ask_for returned :group_changed)

  how_saved(name, ask_for(:open(name)))
}

pub fn ask_to_close(name: Name) -> Saved {
  claim ask_for.calls.size == 1 and ask_for(:close(name)) called
  claim (succeeds and result is :yes) == (ask_for returned :group_changed)

  how_saved(name, ask_for(:close(name)))
}

fn how_saved(name: Name, reply: Reply) -> Saved {
  match reply {
    :group_changed => :yes
    :refused(reason) => fail reason
    :failed(e) => {
      Log.line("can't save a change to the group {name}: {e}")
      if e.had_no_effect() { fail Refusal.not_saved }
      :unknown
    }
    :entered(_) => panic("a group got a visitor's reply")
  }
}

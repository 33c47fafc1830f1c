// Stands between the kiosks and the store. On a slow disk, the store can block its thread for
// minutes, and any other thread that calls it. So it has a thread to itself. The kiosks send their
// changes there, and read a snapshot of what it has saved.
import error
import tasks
import server/mailbox
import server/saved_state
import server/store
import ./group { Membership, Name }
import ./refusal { Refusal }
import ./stalls
import ./state { database, save_closing, save_opening, save_visitor, Standing, State }
import ./visit { Measurement }

pub type Change = enter(Measurement, Membership?) | open(Name) | close(Name)
pub type Reply = entered(Standing) | group_changed | refused(Refusal) | failed(error.Error)

pub locked port Changes = mailbox.Mailbox<Change, Reply>
pub locked port Latest = Snapshot { get, set }

pub type Snapshot { saved: Frozen<State> }

pub fn Snapshot.new(take saved: Frozen<State>) -> Snapshot { Snapshot { saved } }

fn Snapshot.get(self) -> Frozen<State> {
  claim identical(result, @saved)

  @saved
}

fn Snapshot.set(edit self, take saved: Frozen<State>) {
  claim identical(@saved, old saved)

  @saved = saved
}

// ## On the store's thread

// Returns once `Changes` is closed.
pub fn run() {
  // A change can reach the disk after its kiosk has stopped waiting, so every sync is followed.
  tasks.cancel_when(make_changes, () => {
    while store.on_sync.wait() is :woke { publish() }
  })
}

pub fn publish() {
  claim Latest.set called
  claim before Latest.set(published) {
    last saved_state.Database<State>.state(_) returned saved and identical(published, saved)
  }

  Latest.set(database.state())
}

// Each change has its own task, so those that arrive together can share a sync.
pub fn make_changes() {
  mailbox.serve_each(Changes, change => {
    // It tries the change that was asked for, once, and no other.
    claim before save_visitor(measurement, membership) { change == :enter(measurement, membership) }
    claim before save_opening(name) { change == :open(name) }
    claim before save_closing(name) { change == :close(name) }
    claim save_visitor.calls.size + save_opening.calls.size + save_closing.calls.size == 1

    // The reply says that it was saved just when it was, and the kiosks can see it by then.
    claim (result is :entered(_)) == (save_visitor returned _)
    claim every save_visitor(_, _) returned standing {
      result is :entered(told) and told == standing
    }

    claim (result is :group_changed) == (save_opening returned _ or save_closing returned _)
    claim after saved_state.Database.change(_, _) returned _ { publish called }

    reply = make(change)
    publish()
    reply
  })
}

fn make(change: Change) -> Reply {
  {
    match change {
      :enter(measurement, membership) => return :entered(save_visitor(measurement, membership))
      :open(name) => save_opening(name)
      :close(name) => save_closing(name)
    }
  } catch e {
    return match e {
      Refusal(reason) => :refused(reason)
      error.Error(cause) => :failed(cause)
    }
  }

  :group_changed
}

// ## On the kiosks' thread

// What has been synced to disk. This never waits.
pub fn latest_saved() -> Frozen<State> {
  claim last Latest.get returned saved and identical(result, saved)

  Latest.get()
}

// Waits for the disk, however slow it is, unless the server is stopping.
fn ask_for(change: Change) -> Reply {
  claim mailbox.call.calls.size == 1
  claim before mailbox.call<Change, Reply>(_, sent, _) { sent == change }
  claim result is :failed(_)
    or any mailbox.call<Change, Reply>(_, _, _) returned reply { identical(result, reply) }
  claim every mailbox.call<Change, Reply>(_, _, _) returned reply { identical(result, reply) }

  stalls.watch_during(() => mailbox.call(Changes, change) catch e { Reply.failed(e) })
}

// Whether a visitor is now in the gallery. A save that fails may still have reached the disk.
pub type Counted = yes | no | unknown

pub data Entry { standing: Standing, counted: Counted }

// If a visitor can't be saved, they still get a comparison. It isn't tried again, since that could
// count them twice.
pub fn enter_gallery(measurement: Measurement, membership: Membership?) -> Entry {
  claim ask_for.calls.size == 1 and ask_for(:enter(measurement, membership)) called

  // The visitor is told "yes" just when the change was saved, and then gets its comparison.
  claim every ask_for(_) returned reply {
    if reply is :entered(standing) {
      result == Entry { standing, counted: :yes }
    } else {
      result.counted is not :yes
    }
  }

  // Otherwise they're compared with a state that was read before the change, so can't include them.
  claim before latest_saved() { ask_for never called }
  claim result.counted is :yes or any latest_saved() returned saved {
    result.standing == saved.standing(measurement.bias, membership)
  }

  on_arrival = latest_saved()
  match ask_for(:enter(measurement, membership)) {
    :entered(standing) => Entry { standing, counted: :yes }
    :failed(e) => {
      Log.line("can't save a visitor's result: {e}")
      counted: Counted = if e.had_no_effect() { :no } else { :unknown }
      Entry { standing: on_arrival.standing(measurement.bias, membership), counted }
    }
    :group_changed | :refused(_) => panic("a visitor got a group's reply")
  }
}

// How a change to a group ended, if it wasn't refused.
pub type Saved = yes | unknown

pub fn open_group(name: Name) -> Saved {
  claim ask_for.calls.size == 1 and ask_for(:open(name)) called
  claim (succeeds and result is :yes) == (ask_for returned :group_changed)

  how_saved(name, ask_for(:open(name)))
}

pub fn close_group(name: Name) -> Saved {
  claim ask_for.calls.size == 1 and ask_for(:close(name)) called
  claim (succeeds and result is :yes) == (ask_for returned :group_changed)

  how_saved(name, ask_for(:close(name)))
}

fn how_saved(name: Name, reply: Reply) -> Saved {
  match reply {
    :group_changed => :yes
    :refused(reason) => fail reason
    :failed(e) => {
      Log.line("can't save a change to the group {name}: {e}")
      if e.had_no_effect() { fail Refusal.not_saved }
      :unknown
    }
    :entered(_) => panic("a group got a visitor's reply")
  }
}

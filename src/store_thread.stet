// Runs on the store's thread, and makes the changes that kiosks ask for. See store_link.stet.
import error
import tasks
import server/mailbox
import server/saved_state
import server/store
import ./refusal { Refusal }
import ./state { commit_closing, commit_opening, commit_visitor, database, State }
import ./store_link { Change, Changes, Latest, Reply }

// Returns once `Changes` is closed.
pub fn run() {
  // A change can reach the disk after its kiosk has stopped waiting, so every sync is followed.
  tasks.cancel_when(make_changes, () => {
    while store.on_sync.wait() is :woke { publish() }
  })
}

pub fn publish() {
  claim Latest.set called
  claim before Latest.set(published) {
    last saved_state.Database<State>.state(_) returned saved and identical(published, saved)
  }

  Latest.set(database.state())
}

// Each change has its own task, so those that arrive together can share a sync.
pub fn make_changes() {
  mailbox.serve_each(Changes, change => {
    // It tries the change that was asked for, once, and no other.
    claim before commit_visitor(measurement, membership) {
      change == :count(measurement, membership)
    }

    claim before commit_opening(name) { change == :open(name) }
    claim before commit_closing(name) { change == :close(name) }
    claim commit_visitor.calls.size + commit_opening.calls.size + commit_closing.calls.size == 1

    // The reply says that it was saved just when it was, and the kiosks can see it by then.
    claim (result is :saved(_))
      == (commit_visitor returned _ or commit_opening returned _ or commit_closing returned _)
    claim every commit_visitor(_, _) returned standing {
      result is :saved(some(told)) and told == standing
    }

    claim (result is :saved(some(_))) == (commit_visitor returned _)
    claim after saved_state.Database.change(_, _) returned _ { publish called }

    reply = make(change)
    publish()
    reply
  })
}

fn make(change: Change) -> Reply {
  {
    match change {
      :count(measurement, membership) => return :saved(commit_visitor(measurement, membership))
      :open(name) => commit_opening(name)
      :close(name) => commit_closing(name)
    }
  } catch e {
    return match e {
      Refusal(reason) => :refused(reason)
      error.Error(cause) => :failed(cause)
    }
  }

  :saved(none)
}

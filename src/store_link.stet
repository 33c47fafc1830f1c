// All that passes between the kiosks' thread and the store's. On a slow disk, the store can block
// its thread for minutes, and any other thread that calls it, so it has a thread to itself.
//
// Every save goes the same way. For OPEN:
// 1. On the kiosks' thread, `store_client.ask_to_open` sends a Change, and waits.
// 2. On the store's, `store_thread.make_changes` calls `state.commit_opening`. That edits a draft
//    with `State.add_group`, and returns once it's on disk.
// 3. `store_thread.publish` renews the snapshot that the kiosks read, and the Reply goes back.
import error
import server/mailbox
import ./group { Membership, Name }
import ./receipt { Standing }
import ./refusal { Refusal }
import ./state { State }
import ./visit { Measurement }

pub type Change = count(Measurement, Membership?) | open(Name) | close(Name)

// Every kind of change ends in one of the same three ways.
pub type Reply =
  | saved(Standing?)     // If it counted a visitor, this is where they stood just before.
  | refused(Refusal)     // The state didn't allow it.
  | failed(error.Error)  // The disk failed, or the server is stopping.

// All kinds share one mailbox, so that a REVEAL and a CLOSE are made in the order that they came.
pub locked port Changes = mailbox.Mailbox<Change, Reply>

pub locked port Latest = Snapshot { get, set }

pub type Snapshot { saved: Frozen<State> }

pub fn Snapshot.new(take saved: Frozen<State>) -> Snapshot { Snapshot { saved } }

fn Snapshot.get(self) -> Frozen<State> {
  claim identical(result, @saved)

  @saved
}

fn Snapshot.set(edit self, take saved: Frozen<State>) {
  claim identical(@saved, old saved)

  @saved = saved
}

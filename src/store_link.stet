// All that passes between the kiosks' thread and the store's. On a slow disk, the store can block
// its thread for minutes, and any other thread that calls it, so it has a thread to itself.
//
// Every save goes the same way. For OPEN:
// 1. On the kiosks' thread, `store_client.ask_to_open` sends a Change, and waits.
// 2. On the store's, `store_thread.make_changes` calls `state.commit_opening`. That edits a draft
//    with `State.add_group`, and returns once it's on disk.
// 3. `store_thread.publish` renews the snapshot that the kiosks read, and the Reply goes back.
import error
import server/mailbox
import ./group { Membership, Name }
import ./refusal { Refusal }
import ./state { Standing, State }
import ./visit { Measurement }

pub type Change = count(Measurement, Membership?) | open(Name) | close(Name)
pub type Reply = entered(Standing) | group_changed | refused(Refusal) | failed(error.Error)

pub locked port Changes = mailbox.Mailbox<Change, Reply>
pub locked port Latest = Snapshot { get, set }

pub type Snapshot { saved: Frozen<State> }

pub fn Snapshot.new(take saved: Frozen<State>) -> Snapshot { Snapshot { saved } }

fn Snapshot.get(self) -> Frozen<State> {
  claim identical(result, @saved)

  @saved
}

fn Snapshot.set(edit self, take saved: Frozen<State>) {
  claim identical(@saved, old saved)

  @saved = saved
}

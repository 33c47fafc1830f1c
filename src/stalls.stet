// A disk that hangs can stop the whole server, as when the program or its log is on that disk too.
// Nothing then says when a kiosk's request arrived, so any kiosk may have been waiting. This finds
// such stalls while a save waits, by looking at the clock often and seeing whether it jumped.
import tasks

const check_interval = 250ms

// A longer gap between two checks means that the kiosks' thread wasn't running.
const max_gap = 1s

pub locked port Stalls = Watch { check, begin_save, end_save }

pub type Watch { checked: MonotonicTime, waiting_saves: Int = 0, time_in_stalls: Duration = 0s }

pub fn Watch.new(now: MonotonicTime) -> Watch { Watch { checked: now } }

// Returns how long all of the stalls so far have taken.
fn Watch.check(edit self, now: MonotonicTime) -> Duration {
  claim result == @time_in_stalls and @checked == now and @waiting_saves == old @waiting_saves
  claim if @waiting_saves > 0 and now - old @checked > 1s {
    @time_in_stalls == old @time_in_stalls + (now - old @checked)
  } else {
    @time_in_stalls == old @time_in_stalls
  }

  gap = now - @checked
  if @waiting_saves > 0 and gap > max_gap { @time_in_stalls += gap }
  @checked = now
  @time_in_stalls
}

fn Watch.begin_save(edit self, now: MonotonicTime) {
  _ = @check(now)
  @waiting_saves += 1
}

fn Watch.end_save(edit self, now: MonotonicTime) {
  _ = @check(now)
  @waiting_saves -= 1
}

// The time by a clock that stands still during a stall.
pub fn read_clock() -> MonotonicTime {
  claim last Clock.monotonic returned now
    and last Stalls.check(now) returned time_in_stalls
    and result == now - time_in_stalls

  now = Clock.monotonic()
  now - Stalls.check(now)
}

// This has a cleanup, or a connection that was stopped in a save would leave it waiting forever.
unique type WaitingSave {} cleanup stop_waiting()

fn stop_waiting() { Stalls.end_save(Clock.monotonic()) }

pub fn watch_during<R>(save: fn() -> R) -> R {
  Stalls.begin_save(Clock.monotonic())
  _waiting = WaitingSave {}
  tasks.cancel_when(save, () => {
    while tasks.sleep(check_interval) is :woke { _ = Stalls.check(Clock.monotonic()) }
  })
}

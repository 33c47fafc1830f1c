// A check of the built server while one save hangs for minutes. It takes about four, so the gate
// doesn't run it. It needs strace, three ports, and an empty folder to leave its data in:
//
//     stet build && top=$PWD && cd "$(mktemp -d)"
//     PROGRAM=$top/tmp/main PORT=7000 stet run $top/slow/hung_disk.stet
import exec
import net
import settings
import tasks
import ../test/client { connect, inject_faults, Kiosk, start_server }

// Sends a request whose save hangs for `delay`, and runs `meanwhile` from then on.
fn send_slowly<E>(
  server: exec.Child,
  edit kiosk: Kiosk,
  request: Str,
  delay: Duration,
  meanwhile: concurrent fn() fails E,
) {
  tracer = inject_faults(server, ["fdatasync,fsync:delay_enter=1000s"]) else panic("no strace")
  kiosk.send(request)
  _ = tasks.all(() => {
    pause(delay)
    _ = exec.stop(tracer, :term, 10s)
  }, meanwhile)
}

fn pause(time: Duration) { _ = tasks.sleep(time) }

fn require_start(reply: Str, start: Str) {
  if not reply.starts_with(start) { panic("expected {start}, and got: {reply}") }
}

fn require_counted(reply: Str, percent: Str) {
  require_start(reply, "RESULT measured bias={percent}\n")
  if not reply.contains("\nCOUNTED yes\n") { panic("not counted: {reply}") }
}

// Starts a visit, and thinks about each trial for `pace`. Every reply has to come at once.
fn take_trials(edit kiosk: Kiosk, bias: Int, pace: Duration = 0s, stop_after: Int = 44) {
  require_start(kiosk.ask("START"), "STARTED ")
  for _ in 0..stop_after {
    began = Clock.monotonic()
    answer = kiosk.next_answer(bias) else panic("no trial")
    pause(pace)
    reply = kiosk.ask(answer)
    waited = Clock.monotonic() - began - pace
    if waited > 1s { panic("{answer} waited {waited}, and got: {reply}") }
    require_start(reply, "FEEDBACK ")
  }
}

// A visitor gets every reply at once while another's reveal waits. One who walks away meanwhile
// loses their visit, after no more than the usual two minutes.
fn check_slow_reveal(port: net.Port) {
  server = start_server(port)
  var east = connect(port), north = connect(port)
  take_trials(edit east, 205)
  require_start(north.ask("START"), "STARTED ")
  send_slowly(server, edit east, "REVEAL", 200s, () => {
    var west = connect(port)
    take_trials(edit west, 305, pace: 5s)
    require_counted(west.ask_to_end("REVEAL"), "30.9")
  })

  require_counted(east.receive_to_end(), "21.0")
  require_start(east.ask("GALLERY"), "GALLERY visitors=2 median=21.0")
  require_start(north.ask("NEXT"), "ERR no_visit")
}

// A slow OPEN ends neither its own kiosk's visit nor one whose reveal waits behind it.
fn check_slow_open(port: net.Port) {
  server = start_server(port)
  var east = connect(port)
  take_trials(edit east, 205, stop_after: 10)
  send_slowly(server, edit east, "OPEN ash", 200s, () => {
    var west = connect(port)
    take_trials(edit west, 305, pace: 1_250ms)
    pause(10s)
    require_counted(west.ask_to_end("REVEAL"), "30.9")
  })

  require_start(east.receive(), "OPENED ash")
  require_start(east.ask("NEXT"), "TRIAL 11 ")
}

// If the whole server is stopped while a save waits, a visitor who is waiting on it keeps their
// visit.
fn check_stopped_server(port: net.Port) {
  server = start_server(port)
  var east = connect(port)
  send_slowly(server, edit east, "OPEN ash", 200s, () => {
    var west = connect(port)
    take_trials(edit west, 305)
    pause(5s)
    _ = Exec.signal(server, :stop, false)
    pause(5s)
    west.send("REVEAL")
    pause(130s)
    _ = Exec.signal(server, :cont, false)
    require_counted(west.receive_to_end(), "30.9")
  })

  require_start(east.receive(), "OPENED ash")
}

fn main() {
  port = settings.port("PORT") else panic("PORT isn't set")
  _ = tasks.all(
    () => check_slow_reveal(port),
    () => check_slow_open(port + 1),
    () => check_stopped_server(port + 2),
  )
}

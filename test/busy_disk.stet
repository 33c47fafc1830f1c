// A check that kiosks don't wait for the disk, unless they're saving. It needs the built server,
// since a sync that blocks one thread stops a whole scene. Here a sync fails, so the store repairs
// its log, with calls that block and that take two seconds each.
import exec
import io
import settings
import tasks
import ./client { connect, inject_faults, start_server }

const requests_that_save_nothing: List<Text> = [
  "START", "NEXT", "ANSWER 1 top", "REVEAL", "ABANDON", "START elm", "START ash", "GALLERY",
  "GROUPS", "CHART", "CHART elm", "OPEN Ash",
]

fn main() {
  port = settings.port("PORT") else panic("PORT isn't set")
  server = start_server(port)
  var teacher = connect(port)
  if teacher.ask("OPEN elm") != "OPENED elm" { panic("elm wasn't opened") }

  faults = ["fdatasync:error=EIO:when=1", "fsync,ftruncate,pwrite64:delay_enter=2s"]
  tracer = inject_faults(server, faults)
    else return io.save("{Env.get("SKIP_FILE") else panic("no strace")}", "it needs strace")

  teacher.send("OPEN ash")
  until = Clock.monotonic() + 8s
  tasks.each_index(requests_that_save_nothing.size, at => {
    request = requests_that_save_nothing[at]
    while Clock.monotonic() < until and tasks.sleep(200ms) is :woke {
      began = Clock.monotonic()
      var kiosk = connect(port)
      _ = kiosk.ask("START")
      _ = kiosk.ask(request)
      waited = Clock.monotonic() - began
      if waited > 1500ms { panic("{request} waited {waited}") }
    }
  })

  _ = exec.stop(tracer, :term, 10s)
  if teacher.receive() != "UNSURE ash" { panic("the sync didn't fail") }
}

// A check of what README.md tells the staff who run the built server: its exit codes, and the steps
// to back up and restore its data.
import exec
import io
import net
import settings
import ./client { connect, Kiosk, start_server }

// Runs a shell command, in which $PROGRAM is the server.
fn require_exit_code(code: Int, command: Str) {
  ended = exec.run(exec.any_shell("sh", command), timeout: 60s)
  if ended.code() != code {
    panic("{command} exited with {ended.code()}, and not {code}")
  }
}

fn require_reply(reply: Str, expected: Str) {
  if reply != expected { panic("expected {expected}, and got: {reply}") }
}

fn stop_cleanly(server: exec.Child) {
  if exec.stop(server, :term, 10s) is not :exited(0) { panic("the server didn't stop cleanly") }
}

fn count_visitor(edit kiosk: Kiosk, start: Str, bias: Int) {
  _ = kiosk.ask(start)
  while kiosk.next_answer(bias) is some(answer) { _ = kiosk.ask(answer) }
  if not kiosk.ask_to_end("REVEAL").contains("\nCOUNTED yes\n") { panic("not counted") }
}

// A second server that can't start says why by its exit code, and doesn't disturb the first.
fn check_second_server(port: net.Port) {
  server = start_server(port)
  var kiosk = connect(port)
  _ = kiosk.ask("START")
  for number in 1..=10 { _ = kiosk.ask("ANSWER {number} top") }

  require_exit_code(3, "$PROGRAM --listen 127.0.0.1:{port + 1} --data data-{port}")
  require_exit_code(1, "$PROGRAM --listen 127.0.0.1:{port} --data other")
  require_exit_code(2, "$PROGRAM --data other")
  if not kiosk.ask("NEXT").starts_with("TRIAL 11 ") { panic("the visit was lost") }
  stop_cleanly(server)
}

// Leaves a backup in the folder BACKUP.
fn check_backup_and_restore(port: net.Port) {
  data = "data-{port}"
  first = start_server(port)
  var kiosk = connect(port)
  require_reply(kiosk.ask("OPEN oak-5"), "OPENED oak-5")
  count_visitor(edit kiosk, "START oak-5", 205)
  count_visitor(edit kiosk, "START", 305)
  stop_cleanly(first)
  require_exit_code(0, "cp -Rp {data} BACKUP && diff -r {data} BACKUP")

  second = start_server(port)
  kiosk = connect(port)
  count_visitor(edit kiosk, "START", 105)
  require_reply(kiosk.ask("CLOSE oak-5"), "CLOSED oak-5")
  stop_cleanly(second)
  require_exit_code(0, "mv {data} aside && cp -Rp BACKUP {data} && diff -r BACKUP {data}")

  restored = start_server(port, is_data_there: true)
  kiosk = connect(port)
  require_reply(kiosk.ask("GALLERY"), "GALLERY visitors=2 median=21.0")
  require_reply(kiosk.ask_to_end("GROUPS"), "GROUP oak-5 visitors=1 median=21.0\nEND")
  stop_cleanly(restored)
}

fn check_bad_data(port: net.Port) {
  start = "DATA_THERE=1 $PROGRAM --listen 127.0.0.1:{port}"
  require_exit_code(2, "{start} --data missing")
  require_exit_code(0, "test ! -e missing")

  // The log is padded with zeros, so its size isn't how much was written.
  log = io.read("BACKUP/state.1")
  written = (log.find_last_where(byte => byte != 0) else panic("the log is empty")) + 1
  io.save("BACKUP/state.1", log[..written / 2])
  require_exit_code(4, "{start} --data BACKUP")
}

fn main() {
  port = settings.port("PORT") else panic("PORT isn't set")
  check_second_server(port)
  check_backup_and_restore(port + 1)
  check_bad_data(port + 1)
}

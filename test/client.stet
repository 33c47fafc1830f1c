// Starts the built server and plays its kiosks, for the scripts.
import exec
import net
import streams

// Each port's server has its own data.
pub fn start_server(
  port: net.Port,
  max_files: Int? = none,
  is_data_there: Bool = false,
) -> exec.Child {
  program = Env.get("PROGRAM") else panic("PROGRAM isn't set")
  address = "127.0.0.1:{port}"
  folder = "data-{port}"
  command = if max_files is some(limit) {
    exec.any_program("sh", [
      "-c",
      `ulimit -n "$1" && exec "$0" --listen "$2" --data "$3"`,
      copy Str(program),
      "{limit}",
      address,
      folder,
    ])
  } else {
    exec.any_program(program, ["--listen", address, "--data", folder])
  }

  var options = exec.Start { output: :pipe, error: :inherit }
  if is_data_there {
    options.settings.push(exec.EnvVar { name: "DATA_THERE", value: "1" })
  }

  :started(server) = exec.start(command, options) else panic("the server didn't start")
  if Exec.stream(server, :output)?.next() is none { panic("the server didn't start") }
  server
}

// Has strace delay or fail the server's system calls, until it's stopped. Each fault is an `inject`
// expression. Returns none if this machine has no strace, or doesn't let it attach.
pub fn inject_faults(server: exec.Child, faults: [Str]) -> exec.Child? {
  var words: List<Text> = ["-f", "-o", "/dev/null", "-p", "{Exec.pid(server)}"]
  for fault in faults { words.push("--inject={fault}") }

  :started(tracer) =
    exec.start(exec.any_program("strace", words), exec.Start { error: :pipe }) else return none
  said = try Exec.stream(tracer, :error)?.next()
  if said.contains(" attached") { tracer } else { none }
}

pub unique type Kiosk { socket: net.Conn, lines: streams.LineReader }

pub fn connect(port: net.Port) -> Kiosk {
  Kiosk { socket: net.connect("127.0.0.1", port), lines: streams.LineReader(1_000) }
}

pub fn Kiosk.receive(edit self) -> Text {
  if not @socket.next_line(edit @lines) { panic("the server hung up") }
  @lines.line().utf8_lossy()
}

pub fn Kiosk.send(edit self, request: Str) { @socket.add("{request}\n".bytes) }

pub fn Kiosk.ask(edit self, request: Str) -> Text {
  @send(request)
  @receive()
}

// For a reply that has several lines.
pub fn Kiosk.ask_to_end(edit self, request: Str) -> Text {
  @send(request)
  @receive_to_end()
}

pub fn Kiosk.receive_to_end(edit self) -> Text {
  var reply = @receive()
  if reply.starts_with("ERR ") { return reply }
  while not reply.ends_with("\nEND") { reply.add("\n{@receive()}") }
  reply
}

// Gets the next trial, and returns the ANSWER that a visitor who is steady at this bias would send.
pub fn Kiosk.next_answer(edit self, bias: Int) -> Text? {
  reply = @ask("NEXT")
  if reply == "DONE" { return none }

  ["TRIAL", number, _, top, bottom] = reply.words().list() else panic("not a trial: {reply}")
  lead = apparent_length(top, bias) - apparent_length(bottom, bias)
  is_top = lead > 0 or (lead == 0 and top.contains("tails"))
  "ANSWER {number} {if is_top { "top" } else { "bottom" }}"
}

// How long a line such as "top=tails:1000" looks to a visitor with this bias.
fn apparent_length(line: Str, bias: Int) -> Int {
  length = line.split(':').last()?.to_int() else panic("no length in {line}")
  if line.contains("arrowheads") { length - bias } else { length }
}

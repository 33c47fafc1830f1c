// A check of the built server, with real sockets and a real disk. A hundred kiosks take visitors at
// once, until every bias has been through, and then the server is killed and started again. Each
// kiosk opens a group, which all but its first visitor join. Most visitors miss some of practice.
// Last, it's run with too little room for all of the kiosks.
import exec
import net
import settings
import streams
import tasks
import unix

const kiosks = 100
const visitors_per_kiosk = 12

unique type Kiosk { socket: net.Conn, lines: streams.LineReader }

fn connect(port: net.Port) -> Kiosk {
  Kiosk { socket: net.connect("127.0.0.1", port), lines: streams.LineReader(1_000) }
}

fn Kiosk.receive(edit self) -> Text {
  if not @socket.next_line(edit @lines) { panic("the server hung up") }
  @lines.line().utf8_lossy()
}

fn Kiosk.ask(edit self, request: Str) -> Text {
  @socket.add("{request}\n".bytes)
  @receive()
}

// For a reply that has several lines.
fn Kiosk.ask_to_end(edit self, request: Str) -> Text {
  var reply = @ask(request)
  while not reply.ends_with("\nEND") { reply.add("\n{@receive()}") }
  reply
}

// How long a line such as "top=tails:1000" looks to a visitor with this bias.
fn apparent_length(line: Str, bias: Int) -> Int {
  length = line.split(':').last()?.to_int() else panic("no length in {line}")
  if line.contains("arrowheads") { length - bias } else { length }
}

// Taps the shorter line, for a visitor who has missed every trial before this one.
fn Kiosk.miss_practice(edit self, number: Int) {
  place = if @ask("NEXT").ends_with(":600") { "bottom" } else { "top" }
  reply = @ask("ANSWER {number} {place}")
  advice = if number == 1 { "Not quite." } else { "That was the shorter line." }
  if not reply.starts_with("FEEDBACK wrong {advice} ") { panic("miss {number} got: {reply}") }
}

// Plays one visit, and returns the number of earlier visitors that its reveal gives.
fn Kiosk.visit(edit self, bias: Int, start: Str, to_miss: Int) -> Int {
  _ = @ask(start)
  for number in 1..=to_miss { @miss_practice(number) }
  loop {
    reply = @ask("NEXT")
    ["TRIAL", number, _, top, bottom] = reply.words().list() else break
    lead = apparent_length(top, bias) - apparent_length(bottom, bias)
    is_top = lead > 0 or (lead == 0 and top.contains("tails"))
    _ = @ask("ANSWER {number} {if is_top { "top" } else { "bottom" }}")
  }

  report = @ask_to_end("REVEAL")
  measured = 10.0 * number_after(report, "RESULT measured bias=")
  if (measured - F64(bias)).abs() > 20.5 { panic("wrong result for a bias of {bias}: {report}") }
  number_after(report, "EARLIER visitors=").to_int() else panic("wrong count")
}

fn number_after(report: Str, label: Str) -> F64 {
  (_, rest) = report.cut_text(label)
  rest?.words().first()?.to_float() else panic("no {label} in {report}")
}

fn start_server(port: net.Port, max_files: Int? = none) -> exec.Child {
  program = Env.get("PROGRAM") else panic("PROGRAM isn't set")
  address = "127.0.0.1:{port}"
  command = if max_files is some(limit) {
    exec.any_program("sh", [
      "-c",
      `ulimit -n "$1" && exec "$0" --listen "$2"`,
      copy Str(program),
      "{limit}",
      address,
    ])
  } else {
    exec.any_program(program, ["--listen", address])
  }

  :started(server) = exec.start(command, exec.Start { output: :pipe, error: :inherit })
    else panic("the server didn't start")
  if Exec.stream(server, :output)?.next() is none { panic("the server didn't start") }
  server
}

fn read_gallery(port: net.Port) -> Text {
  var kiosk = connect(port)
  kiosk.ask("GALLERY")
}

// Names are as long as they can be.
fn group_name(number: Int) -> Text { "class-{number.zero_pad(14)}" }

// Checks the totals of the gallery's chart and of each group's, and returns all of those charts.
fn read_charts(port: net.Port) -> List<Text> {
  var kiosk = connect(port)
  listed = kiosk.ask_to_end("GROUPS")
  groups = listed.lines()
  if groups.size != kiosks + 1 { panic("wrong groups: {listed}") }

  var charts: List<Text> = [checked_chart(edit kiosk, "CHART", kiosks * visitors_per_kiosk)]
  for i in 0..kiosks {
    chart = checked_chart(edit kiosk, "CHART {group_name(i)}", visitors_per_kiosk - 1)
    if not chart.starts_with("{groups[i]}\n") { panic("{groups[i]} has the wrong chart: {chart}") }
    charts.push(chart)
  }

  charts
}

fn checked_chart(edit kiosk: Kiosk, request: Str, visitors: Int) -> Text {
  chart = kiosk.ask_to_end(request)
  counts =
    chart.lines()[..25].map(line => number_after(line, "visitors=").to_int() else panic("{line}"))
  if counts[0] != visitors or counts[1..].sum() != visitors { panic("wrong chart: {chart}") }
  chart
}

// A full server turns the next kiosk away, and a visit that's under way carries on.
fn check_full_server(port: net.Port) {
  server = start_server(port, max_files: 64)
  var admitted = List<Kiosk>()
  loop {
    var kiosk = connect(port)
    reply = kiosk.ask("START")
    if reply == "BYE full" { break }
    if not reply.starts_with("STARTED ") { panic("wrong reply to a new kiosk: {reply}") }
    admitted.push(kiosk)
    if admitted.size > 64 { panic("the server never filled up") }
  }

  if admitted.is_empty() { panic("the server had room for nobody") }
  for edit kiosk in admitted {
    if not kiosk.ask("NEXT").starts_with("TRIAL 1 ") { panic("a visit was lost") }
  }

  _ = exec.stop(server, :kill, 10s)
}

fn main() {
  port = settings.port("PORT") else panic("PORT isn't set")
  server = start_server(port)

  earlier = tasks.map_index(kiosks, i => {
    var kiosk = connect(port), counts = List<Int>()
    name = group_name(i)
    if kiosk.ask("OPEN {name}") != "OPENED {name}" { panic("{name} wasn't opened") }
    for turn in 0..visitors_per_kiosk {
      start: Text = if turn == 0 { "START" } else { "START {name}" }
      counts.push(kiosk.visit(-400 + turn * kiosks + i, start, to_miss: (turn + i) % 5))
    }

    counts
  })

  total = kiosks * visitors_per_kiosk
  if earlier.flat_map(counts => counts).sorted() != List.filled_by(total, i => i) {
    panic("the visitors weren't counted one after another")
  }

  gallery = read_gallery(port)
  if not gallery.starts_with("GALLERY visitors={total} ") { panic("wrong gallery: {gallery}") }
  charts = read_charts(port)

  _ = exec.stop(server, :kill, 10s)
  restarted = start_server(port)
  if read_gallery(port) != gallery { panic("the gallery was lost") }
  if read_charts(port) != charts { panic("a chart changed") }

  // On Windows, :term is a kill.
  stopped = exec.stop(restarted, :term, 10s)
  if stopped is not :exited(0) and Process.system() is not :windows {
    panic("the server didn't stop cleanly")
  }

  if Process.system() is not :windows { check_full_server(port) }
}

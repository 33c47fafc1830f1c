// A check of the built server, with real sockets and a real disk. A hundred kiosks take visitors at
// once, until every bias has been through, and then the server is killed and started again. Each
// kiosk opens a group, which all but its first visitor join. Most visitors miss some of practice.
// Last, it's run with too little room for all of the kiosks.
import exec
import net
import settings
import tasks
import unix
import ./client { connect, Kiosk, start_server }

const kiosks = 100
const visitors_per_kiosk = 12

// Taps the shorter line, for a visitor who has missed every trial before this one.
fn miss_practice(edit kiosk: Kiosk, number: Int) {
  place = if kiosk.ask("NEXT").ends_with(":600") { "bottom" } else { "top" }
  reply = kiosk.ask("ANSWER {number} {place}")
  advice = if number == 1 { "Not quite." } else { "That was the shorter line." }
  if not reply.starts_with("FEEDBACK wrong {advice} ") { panic("miss {number} got: {reply}") }
}

// Plays one visit, and returns the number of earlier visitors that its reveal gives.
fn visit(edit kiosk: Kiosk, bias: Int, start: Str, to_miss: Int) -> Int {
  _ = kiosk.ask(start)
  for number in 1..=to_miss { miss_practice(edit kiosk, number) }
  while kiosk.next_answer(bias) is some(answer) { _ = kiosk.ask(answer) }

  report = kiosk.ask_to_end("REVEAL")
  measured = 10.0 * number_after(report, "RESULT measured bias=")
  if (measured - F64(bias)).abs() > 20.5 { panic("wrong result for a bias of {bias}: {report}") }
  number_after(report, "EARLIER visitors=").to_int() else panic("wrong count")
}

fn number_after(report: Str, label: Str) -> F64 {
  (_, rest) = report.cut_text(label)
  rest?.words().first()?.to_float() else panic("no {label} in {report}")
}

fn read_gallery(port: net.Port) -> Text {
  var kiosk = connect(port)
  kiosk.ask("GALLERY")
}

// Names are as long as they can be.
fn group_name(number: Int) -> Text { "class-{number.zero_pad(14)}" }

// Checks the totals of the gallery's chart and of each group's, and returns all of those charts.
fn read_charts(port: net.Port) -> List<Text> {
  var kiosk = connect(port)
  listed = kiosk.ask_to_end("GROUPS")
  groups = listed.lines()
  if groups.size != kiosks + 1 { panic("wrong groups: {listed}") }

  var charts: List<Text> = [checked_chart(edit kiosk, "CHART", kiosks * visitors_per_kiosk)]
  for i in 0..kiosks {
    chart = checked_chart(edit kiosk, "CHART {group_name(i)}", visitors_per_kiosk - 1)
    if not chart.starts_with("{groups[i]}\n") { panic("{groups[i]} has the wrong chart: {chart}") }
    charts.push(chart)
  }

  charts
}

fn checked_chart(edit kiosk: Kiosk, request: Str, visitors: Int) -> Text {
  chart = kiosk.ask_to_end(request)
  counts =
    chart.lines()[..25].map(line => number_after(line, "visitors=").to_int() else panic("{line}"))
  if counts[0] != visitors or counts[1..].sum() != visitors { panic("wrong chart: {chart}") }
  chart
}

// A full server turns the next kiosk away, and a visit that's under way carries on.
fn check_full_server(port: net.Port) {
  server = start_server(port, max_files: 64)
  var admitted = List<Kiosk>()
  loop {
    var kiosk = connect(port)
    reply = kiosk.ask("START")
    if reply == "BYE full" { break }
    if not reply.starts_with("STARTED ") { panic("wrong reply to a new kiosk: {reply}") }
    admitted.push(kiosk)
    if admitted.size > 64 { panic("the server never filled up") }
  }

  if admitted.is_empty() { panic("the server had room for nobody") }
  for edit kiosk in admitted {
    if not kiosk.ask("NEXT").starts_with("TRIAL 1 ") { panic("a visit was lost") }
  }

  _ = exec.stop(server, :kill, 10s)
}

fn main() {
  port = settings.port("PORT") else panic("PORT isn't set")
  server = start_server(port)

  earlier = tasks.map_index(kiosks, i => {
    var kiosk = connect(port), counts = List<Int>()
    name = group_name(i)
    if kiosk.ask("OPEN {name}") != "OPENED {name}" { panic("{name} wasn't opened") }
    for turn in 0..visitors_per_kiosk {
      start: Text = if turn == 0 { "START" } else { "START {name}" }
      counts.push(visit(edit kiosk, -400 + turn * kiosks + i, start, to_miss: (turn + i) % 5))
    }

    counts
  })

  total = kiosks * visitors_per_kiosk
  if earlier.flat_map(counts => counts).sorted() != List.filled_by(total, i => i) {
    panic("the visitors weren't counted one after another")
  }

  gallery = read_gallery(port)
  if not gallery.starts_with("GALLERY visitors={total} ") { panic("wrong gallery: {gallery}") }
  charts = read_charts(port)

  _ = exec.stop(server, :kill, 10s)
  restarted = start_server(port)
  if read_gallery(port) != gallery { panic("the gallery was lost") }
  if read_charts(port) != charts { panic("a chart changed") }

  // On Windows, :term is a kill.
  stopped = exec.stop(restarted, :term, 10s)
  if stopped is not :exited(0) and Process.system() is not :windows {
    panic("the server didn't stop cleanly")
  }

  if Process.system() is not :windows { check_full_server(port) }
}

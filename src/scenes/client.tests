// What the scenes in this folder share. Each runs the real main on a simulated network, disk and
// clock, and talks to it as kiosks would.
import tasks
import server/scenarios { close, kill, start, write_bytes }
import ../lengths { Figure, Pair }
import ../main
import ../trial { Place }
import ../visitors { Careless, Drawing }

// ## The server and its connections

pub fn with_server(scenario: fn()) {
  scenarios.run(main.main, settings: ["--listen", "127.0.0.1:8090"], scenario)
}

// Kills the server and starts it again, with new connections for these kiosks.
pub fn restart(kiosks: [Str]) {
  kill()
  for kiosk in kiosks { close(kiosk) }
  start([])
}

// Sends a request on the named kiosk's connection, which stays open. Returns the reply, which is
// empty if there wasn't one.
pub fn send(kiosk: Str, request: Str, timeout: Duration = 10s) -> Text {
  write_bytes(kiosk, "{request}\n", timeout).bytes().utf8_lossy().trim_end()
}

pub fn receive(kiosk: Str) -> Text { write_bytes(kiosk, "", 1s).bytes().utf8_lossy().trim_end() }

// Each request comes from its own kiosk, starting with kiosk-0.
pub fn send_at_once(requests: [Str]) -> List<Text> {
  tasks.map_index(requests.size, i => send("kiosk-{i}", requests[i]))
}

// ## Replies

// These are written out, and not taken from the code that they check.
pub const started = "STARTED practice=4 min_trials=44 max_trials=60"
pub const yes = "FEEDBACK right Yes, that line is longer."
pub const not_quite = "FEEDBACK wrong Not quite. Compare just the lines, and ignore their ends."

pub const reminder =
  "FEEDBACK wrong That was the shorter line. Take your time, and tap the longer one."

pub const got_it = "FEEDBACK recorded Got it."
pub const empty_gallery = "GALLERY visitors=0 median=none"

pub fn empty_group(name: Str) -> Text { "GROUP {name} visitors=0 median=none" }

// A whole chart, in which each of `starts` adds one visitor to the bar that starts there.
pub fn chart_of(heading: Str, starts: [Int]) -> Text {
  bars = List.filled_by(24, at => {
    from = -40 + 5 * at
    "BAR from={from}.0 visitors={starts.count(start => start == from)}\n"
  })

  "{heading}\n{bars.join("")}END"
}

// The lines of a reveal, apart from its list of trials.
pub fn summary(reply: Str) -> List<Text> {
  reply.lines().filter(line => not line.starts_with("SAW ")).map(line => "{line}")
}

pub fn is_counted_at(reply: Str, percent: Str) -> Bool {
  reply.starts_with("RESULT measured bias={percent}\n") and reply.contains("\nCOUNTED yes\n")
}

// The lines of a reveal that are about the visitor's group.
pub fn about_group(reply: Str) -> List<Text> {
  expect reply.ends_with("\nEND")
  summary(reply).filter(line => line.contains("group"))
}

// How TRIAL and SAW give a trial's two lines.
pub fn lines_of(drawing: Drawing) -> Text {
  (arrowheads, tails) = ("arrowheads:{drawing.pair.arrowheads}", "tails:{drawing.pair.tails}")
  (top, bottom) = if drawing.top is :tails { (tails, arrowheads) } else { (arrowheads, tails) }
  "top={top} bottom={bottom}"
}

fn parse_trial(reply: Str) -> Drawing {
  ["TRIAL", number, phase, top, bottom] = reply.words().list() else panic("not a trial: {reply}")
  figure: Figure = if top.starts_with("top=tails:") { :tails } else { :arrowheads }
  (tails, arrowheads) = if figure is :tails { (top, bottom) } else { (bottom, top) }
  drawing = Drawing {
    number: last_number(number),
    is_practice: phase == "practice",
    top: figure,
    pair: Pair { arrowheads: last_number(arrowheads), tails: last_number(tails) },
  }

  expect phase == if drawing.number <= 4 { "practice" } else { "test" }
  expect reply == "TRIAL {drawing.number} {phase} {lines_of(drawing)}"
  drawing
}

fn last_number(word: Str) -> Int { word.split(':').last()?.to_int() else panic("no number") }

// ## Groups and visits

pub fn open(names: [Str]) {
  for name in names { expect send("teacher", "OPEN {name}") == "OPENED {name}" }
}

pub fn start_visit(kiosk: Str, group: Str? = none) {
  request: Text = if group is some(name) { "START {name}" } else { "START" }
  expect send(kiosk, request) == started
}

pub fn next_drawing(kiosk: Str) -> Drawing? {
  reply = send(kiosk, "NEXT")
  if reply == "DONE" { none } else { parse_trial(reply) }
}

// Answers the trials that are left, or just the next few. Returns the feedback.
pub fn answer_each(kiosk: Str, stop_after: Int = 60, pick: fn(Drawing) -> Place) -> List<Text> {
  var feedback = List<Text>()
  while feedback.size < stop_after and next_drawing(kiosk) is some(drawing) {
    feedback.push(send(kiosk, "ANSWER {drawing.number} {pick(drawing).name}"))
  }

  feedback
}

// Answers as someone who is steady at this bias would.
pub fn answer_trials(kiosk: Str, bias: Int, stop_after: Int = 60) -> List<Text> {
  answer_each(kiosk, stop_after, drawing => drawing.looks_longer(bias))
}

// Answers a whole visit, for a `pick` that gets the obvious pairs right. The first few checks are
// failed anyway, which the feedback mustn't show. Returns how many trials there were.
pub fn answer_carelessly(kiosk: Str, checks_to_fail: Int, pick: fn(Drawing) -> Place) -> Int {
  var visitor = Careless { checks_to_fail }
  feedback = answer_each(kiosk, drawing => visitor.pick(drawing, pick(drawing)))
  expect feedback[..4].all(line => line == yes) and feedback[4..].all(line => line == got_it)
  expect send(kiosk, "NEXT") == "DONE"
  feedback.size
}

// Starts a visit, and answers its trials steadily. Returns the feedback.
pub fn take_trials(kiosk: Str, bias: Int, stop_after: Int = 60, group: Str? = none) -> List<Text> {
  start_visit(kiosk, group)
  answer_trials(kiosk, bias, stop_after)
}

// Plays a steady visitor's whole visit, and returns the reveal.
pub fn play_visit(kiosk: Str, bias: Int, group: Str? = none) -> Text {
  _ = take_trials(kiosk, bias, group: group)
  send(kiosk, "REVEAL")
}

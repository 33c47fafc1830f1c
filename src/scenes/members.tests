// Visitors who start in a group.
import server/scenarios { wait }
import ../visitors { guess_top, Habit, play_staircases }
import ./client {
  about_group, answer_carelessly, answer_each, answer_trials, chart_of, empty_gallery, empty_group,
  is_counted_at, next_drawing, open, play_visit, restart, send, send_at_once, start_visit, summary,
  take_trials, with_server,
}

with scenarios

test "a member is compared with everyone, and with their own group" {
  with_server(() => {
    open(["oak-5", "elm"])
    expect about_group(play_visit("east", 305)).is_empty()
    expect about_group(play_visit("east", 105, "oak-5")) == [
      "PEERS group=oak-5 visitors=0 median=none lower=0 same=0 higher=0",
      "SAY You're the first in your group to be measured.",
    ]
    expect about_group(play_visit("west", 305, "oak-5")) == [
      "PEERS group=oak-5 visitors=1 median=10.8 lower=1 same=0 higher=0",
      "SAY Of 1 earlier visitor in your group, 1 had a lower bias than yours and 0 a higher one.",
    ]

    lines = play_visit("west", 205, "oak-5").lines().map(line => "{line}")
    expect lines[..9] == [
      "RESULT measured bias=21.0",
      "CHECKS taken=8 failed=0",
      "MATCH top=arrowheads:1210 bottom=tails:1000",
      "EARLIER visitors=3 median=30.9 lower=1 same=0 higher=2",
      "PEERS group=oak-5 visitors=2 median=10.8 lower=1 same=0 higher=1",
      "COUNTED yes",
      "SAY The lines looked equal to you when the one with arrowheads was really 21.0% longer.",
      "SAY Of 3 earlier visitors, 1 had a lower bias than yours and 2 a higher one."
        + " The typical bias is 30.9%.",
      "SAY Of 2 earlier visitors in your group, 1 had a lower bias than yours and 1 a higher one.",
    ]
    expect lines[9..49].all(line => line.starts_with("SAW ")) and lines[49..] == ["END"]
    expect send("east", "GROUPS").lines()
      == [empty_group("elm"), "GROUP oak-5 visitors=3 median=21.0", "END"]
  })
}

test "a kiosk's next visitor is in just the group that they start in" {
  with_server(() => {
    open(["oak-5", "elm"])
    _ = take_trials("kiosk", 305, group: "oak-5")
    expect about_group(play_visit("kiosk", 105, "elm"))[0].starts_with("PEERS group=elm ")
    expect about_group(play_visit("kiosk", 205)).is_empty()
    expect send("kiosk", "GROUPS").lines()
      == ["GROUP elm visitors=1 median=10.8", empty_group("oak-5"), "END"]
  })
}

test "a member who abandons or walks away leaves no group behind for the next visitor" {
  with_server(() => {
    open(["oak-5"])
    for kiosk in ["east", "west"] { _ = take_trials(kiosk, 305, group: "oak-5") }
    expect send("east", "ABANDON") == "ABANDONED"
    wait(121s)
    expect send("west", "REVEAL") == "ERR no_visit"

    for kiosk in ["east", "west"] {
      reply = play_visit(kiosk, 205)
      expect is_counted_at(reply, "21.0") and about_group(reply).is_empty()
    }

    expect send("east", "GALLERY") == "GALLERY visitors=2 median=21.0"
    expect send("east", "GROUPS").lines() == [empty_group("oak-5"), "END"]
  })
}

test "a member whose group was closed gets the plain reveal, even if the name is open again" {
  with_server(() => {
    open(["oak-5"])
    _ = play_visit("kiosk", 205, "oak-5")
    _ = take_trials("kiosk", 105, group: "oak-5")
    expect send("teacher", "CLOSE oak-5") == "CLOSED oak-5"
    is_reopened = each(true, false)
    if is_reopened { open(["oak-5"]) }

    lines = summary(send("kiosk", "REVEAL"))
    expect lines[3..5] == ["EARLIER visitors=1 median=21.0 lower=0 same=0 higher=1", "COUNTED yes"]
    expect lines.size == 8
    expect send("kiosk", "GALLERY") == "GALLERY visitors=2 median=10.8"
    expect send("kiosk", "GROUPS")
      == if is_reopened { "{empty_group("oak-5")}\nEND" } else { "END" }
  })
}

test "members who finish at once are counted in their group one after another" {
  with_server(() => {
    open(["yew"])
    for i in 0..2 { _ = take_trials("kiosk-{i}", 205, group: "yew") }
    reveals = simulate(only: [], () => send_at_once(["REVEAL", "REVEAL"]))
    expect reveals.map(reply => about_group(reply)[0]).sorted() == [
      "PEERS group=yew visitors=0 median=none lower=0 same=0 higher=0",
      "PEERS group=yew visitors=1 median=21.0 lower=0 same=1 higher=0",
    ]
    expect send("teacher", "GROUPS") == "GROUP yew visitors=2 median=21.0\nEND"
  })
}

test "a reveal that races a close and an open never lands in the new group" {
  with_server(() => {
    open(["yew"])
    _ = take_trials("kiosk-0", 205, group: "yew")
    replies = simulate(only: [], () => send_at_once(["REVEAL", "CLOSE yew\nOPEN yew", "CHART"]))
    expect replies[0].contains("\nCOUNTED yes\n") and replies[1] == "CLOSED yew\nOPENED yew"

    counted = chart_of("GALLERY visitors=1 median=21.0", [20])
    expect replies[2] == counted or replies[2] == chart_of(empty_gallery, [])
    expect send("teacher", "CHART") == counted
    expect send("teacher", "CHART yew") == chart_of(empty_group("yew"), [])
  })
}

// ## A whole day

// Plays in elm, steadily at 18.5% on the staircase that starts at -20% and at 20.5% on the other.
// A kiosk isn't told which is which, so this repeats the answers of a twin with the same seed.
fn visit_unevenly(kiosk: Str, falling_mis_taps: List<Int>) -> Text {
  start_visit(kiosk, "elm")
  drawn = Random.bytes.calls.last()?.result else panic("no seed was drawn")
  falling = Habit { bias: 205, mis_taps: falling_mis_taps }
  twin = play_staircases(drawn.load_le64(0), Habit { bias: 185 }, falling)
  _ = answer_each(kiosk, drawing => {
    if drawing.is_practice { return drawing.longer() }
    if twin.responses[drawing.number - 5].looked_longer == drawing.top { :top } else { :bottom }
  })

  send(kiosk, "REVEAL")
}

test "a day of classes, on one server" {
  with_server(() => {
    open(["oak-5", "elm"])
    _ = play_visit("east", 305)
    for bias in [105, 305, 205] { _ = play_visit("east", bias, "oak-5") }

    // Inconclusive and abandoned visits aren't counted, and the rest survive a crash.
    start_visit("east", "oak-5")
    expect answer_carelessly("east", 2, guess_top) == 44
    expect summary(send("east", "REVEAL")) == [
      "RESULT inconclusive reason=failed_checks",
      "CHECKS taken=8 failed=2",
      "COUNTED no",
      "SAY We couldn't measure your illusion, as some easy pairs were missed. Try again!",
      "END",
    ]
    _ = take_trials("east", 205, group: "oak-5")
    expect send("east", "ABANDON") == "ABANDONED"
    restart(["east", "teacher"])
    expect send("east", "CHART oak-5")
      == chart_of("GROUP oak-5 visitors=3 median=21.0", [10, 20, 30])
    expect send("east", "CHART") == chart_of("GALLERY visitors=4 median=21.0", [10, 20, 30, 30])
    expect send("east", "CHART elm") == chart_of(empty_group("elm"), [])

    // A refused START leaves the visit as it was, in its group.
    _ = take_trials("east", 205, stop_after: 10, group: "oak-5")
    expect send("east", "START ash") == "ERR no_group"
    expect send("east", "START Ash") == "ERR bad_name"
    for request in ["GROUPS", "CHART oak-5"] { expect send("east", request).ends_with("\nEND") }
    expect next_drawing("east")?.number == 11
    _ = answer_trials("east", 205)
    expect about_group(send("east", "REVEAL"))[0]
      == "PEERS group=oak-5 visitors=3 median=21.0 lower=1 same=1 higher=1"

    // The next class takes the name while one of the last is still at a kiosk.
    _ = take_trials("east", 105, group: "oak-5")
    expect send("teacher", "CLOSE oak-5") == "CLOSED oak-5"
    open(["oak-5"])
    lines = summary(send("east", "REVEAL"))
    expect lines[3..5] == ["EARLIER visitors=5 median=21.0 lower=0 same=1 higher=4", "COUNTED yes"]
    expect lines.count(line => line.starts_with("SAY ")) == 2
    expect send("east", "GROUPS").lines() == [empty_group("elm"), empty_group("oak-5"), "END"]
    expect send("east", "GALLERY") == "GALLERY visitors=6 median=21.0"

    // Biases on either side of a bar's start go in different bars.
    expect summary(visit_unevenly("east", []))[0] == "RESULT measured bias=19.9"
    expect summary(visit_unevenly("east", [2]))[0] == "RESULT measured bias=20.0"
    expect summary(play_visit("east", -5, "elm"))[0] == "RESULT measured bias=-1.0"
    expect summary(play_visit("east", -55, "elm"))[0] == "RESULT measured bias=-5.2"
    expect send("east", "CHART elm")
      == chart_of("GROUP elm visitors=4 median=-1.0", [-10, -5, 15, 20])

    // A closed group's visitors stay in the gallery.
    expect send("teacher", "CLOSE elm") == "CLOSED elm"
    restart(["east"])
    expect send("east", "GROUPS").lines() == [empty_group("oak-5"), "END"]
    expect send("east", "GALLERY") == "GALLERY visitors=10 median=19.9"
  })
}

// These tests run the real main on a simulated network, disk and clock.
import tasks
import server/scenarios {
  checkpoint, close, kill, power_loss, send_sigterm, set_disk_fault, start, wait, write_bytes,
}
import ./visitors { guess_top, Habit, play_staircases }
import ./scenes/client {
  about_group, answer_carelessly, answer_each, answer_trials, chart_of, empty_gallery, empty_group,
  got_it, next_drawing, open, play_visit, receive, restart, send, send_at_once, start_visit,
  summary, take_trials, with_server,
}

with scenarios

test "a new gallery is empty" {
  with_server(() => {
    expect send("kiosk", "GALLERY") == empty_gallery
    expect send("kiosk", "GALLERY\r") == empty_gallery
  })
}

test "a line that isn't a request closes the connection, and the lines after it aren't run" {
  with_server(() => {
    line = each<Text>("HELLO", "", "GALLERY now", "G".repeat(300))
    reply = write_bytes("stranger", "{line}\nGALLERY\n", 1s)
    expect reply.bytes() == "BYE bad_request\n"
    expect reply.is_closed()
  })
}

test "a request may be 256 bytes long, and no longer" {
  with_server(() => {
    expect send("kiosk", "GALLERY".pad_end(256)) == empty_gallery
    expect send("kiosk", "GALLERY".pad_end(257)) == "BYE bad_request"
  })
}

test "a kiosk that's silent for an hour is disconnected" {
  with_server(() => {
    expect send("kiosk", "GALLERY") == empty_gallery
    wait(59m, jumps: 5)
    expect receive("kiosk") == ""
    wait(2m, jumps: 5)
    expect receive("kiosk") == "BYE idle"
  })
}

test "a kiosk that takes 30 seconds over one line is disconnected" {
  with_server(() => {
    expect write_bytes("kiosk", "GALL", 28s).bytes().is_empty()
    wait(2s)
    expect receive("kiosk") == "BYE idle"
  })
}

test "a web page's request is hung up on, and its body isn't run" {
  with_server(() => {
    reply = write_bytes("browser", "POST / HTTP/1.1\r\n\r\nGALLERY\n", 1s)
    expect reply.bytes().is_empty() and reply.is_closed()
  })
}

test "a shutdown doesn't wait for an idle kiosk" {
  with_server(() => {
    expect send("kiosk", "GALLERY") == empty_gallery
    since = checkpoint()
    send_sigterm()
    expect since.exit_codes() == [0]
    expect checkpoint().at - since.at < 1000
    expect receive("kiosk") == "BYE shutdown"
  })
}

// ## Groups

test "a group is opened once, for every kiosk, until any of them closes it" {
  with_server(() => {
    expect send("east", "GROUPS") == "END"
    expect send("east", "OPEN oak-5") == "OPENED oak-5"
    expect send("west", "OPEN oak-5") == "ERR group_exists"
    for word in ["START", "CLOSE", "CHART"] { expect send("east", "{word} elm") == "ERR no_group" }

    expect send("east", "OPEN elm") == "OPENED elm"
    expect send("west", "GROUPS").lines() == [empty_group("elm"), empty_group("oak-5"), "END"]
    expect send("west", "CHART elm") == chart_of(empty_group("elm"), [])

    expect send("west", "CLOSE elm") == "CLOSED elm"
    expect send("east", "CHART elm") == "ERR no_group"
    expect send("east", "GROUPS").lines() == [empty_group("oak-5"), "END"]
  })
}

test "groups are listed in byte order of names" {
  with_server(() => {
    longest = "z".repeat(20)
    for name in ["b", longest, "9", "aa", "a-", "10", "a", "-"] {
      expect send("kiosk", "OPEN {name}") == "OPENED {name}"
    }

    sorted: List<Text> = ["-", "10", "9", "a", "a-", "aa", "b", longest]
    expect send("kiosk", "GROUPS") == (sorted.map(name => empty_group(name)) + ["END"]).join("\n")
  })
}

test "a word that isn't a name is refused, and the kiosk stays connected" {
  with_server(() => {
    for request in ["OPEN", "START", "CLOSE", "CHART"] {
      for word in ["Oak", "oak_5", "a".repeat(21), "é", "/", ":", "`", "\{", ",", "."] {
        expect send("kiosk", "{request} {word}") == "ERR bad_name"
      }
    }

    expect send("kiosk", "GROUPS") == "END"
  })
}

test "too many words or too few is a bad request, even with a bad name" {
  with_server(() => {
    line =
      each("OPEN", "CLOSE", "OPEN oak 5", "START oak 5", "CLOSE Oak 5", "CHART oak 5", "GROUPS oak")
    expect send("kiosk", line) == "BYE bad_request"
  })
}

test "a hundred groups can be open, and they survive a crash" {
  with_server(() => {
    names = List.filled_by(98, i => "class-{i.zero_pad(2)}")
    for name in names + ["elm", "oak-5"] { expect send("kiosk", "OPEN {name}") == "OPENED {name}" }
    expect send("kiosk", "OPEN ash") == "ERR too_many_groups"
    expect send("kiosk", "OPEN elm") == "ERR group_exists"
    expect send("kiosk", "CLOSE elm") == "CLOSED elm"
    expect send("kiosk", "OPEN ash") == "OPENED ash"

    if each(true, false) { kill() } else { power_loss() }
    start([])
    listed = (["ash"] + names + ["oak-5"]).map(name => empty_group(name))
    expect send("kiosk again", "GROUPS") == (listed + ["END"]).join("\n")
    expect send("kiosk again", "OPEN elm") == "ERR too_many_groups"
  })
}

test "requests about groups neither end a visit nor restart its two minutes" {
  with_server(() => {
    _ = take_trials("kiosk", 205, stop_after: 10)
    wait(110s)
    for request in ["OPEN elm", "GROUPS", "CHART", "CHART elm", "CLOSE elm"] {
      expect not send("kiosk", request).starts_with("ERR ")
    }

    expect next_drawing("kiosk")?.number == 11
    wait(10s)
    expect send("kiosk", "NEXT") == "ERR no_visit"
  })
}

// ## Members

test "a member is compared with everyone, and with their own group" {
  with_server(() => {
    open(["oak-5", "elm"])
    expect about_group(play_visit("east", 305)).is_empty()
    expect about_group(play_visit("east", 105, "oak-5")) == [
      "PEERS group=oak-5 visitors=0 median=none lower=0 same=0 higher=0",
      "SAY You're the first in your group to be measured.",
    ]
    expect about_group(play_visit("west", 305, "oak-5")) == [
      "PEERS group=oak-5 visitors=1 median=10.8 lower=1 same=0 higher=0",
      "SAY Of 1 earlier visitor in your group, 1 had a lower bias than yours and 0 a higher one.",
    ]

    lines = play_visit("west", 205, "oak-5").lines().map(line => "{line}")
    expect lines[..9] == [
      "RESULT measured bias=21.0",
      "CHECKS taken=8 failed=0",
      "MATCH top=arrowheads:1210 bottom=tails:1000",
      "EARLIER visitors=3 median=30.9 lower=1 same=0 higher=2",
      "PEERS group=oak-5 visitors=2 median=10.8 lower=1 same=0 higher=1",
      "COUNTED yes",
      "SAY The lines looked equal to you when the one with arrowheads was really 21.0% longer.",
      "SAY Of 3 earlier visitors, 1 had a lower bias than yours and 2 a higher one."
        + " The typical bias is 30.9%.",
      "SAY Of 2 earlier visitors in your group, 1 had a lower bias than yours and 1 a higher one.",
    ]
    expect lines[9..49].all(line => line.starts_with("SAW ")) and lines[49..] == ["END"]
    expect send("east", "GROUPS").lines()
      == [empty_group("elm"), "GROUP oak-5 visitors=3 median=21.0", "END"]
  })
}

test "a kiosk's next visitor is in just the group that they start in" {
  with_server(() => {
    open(["oak-5", "elm"])
    _ = take_trials("kiosk", 305, group: "oak-5")
    expect about_group(play_visit("kiosk", 105, "elm"))[0].starts_with("PEERS group=elm ")
    expect about_group(play_visit("kiosk", 205)).is_empty()
    expect send("kiosk", "GROUPS").lines()
      == ["GROUP elm visitors=1 median=10.8", empty_group("oak-5"), "END"]
  })
}

test "a member whose group was closed gets the plain reveal, even if the name is open again" {
  with_server(() => {
    open(["oak-5"])
    _ = play_visit("kiosk", 205, "oak-5")
    _ = take_trials("kiosk", 105, group: "oak-5")
    expect send("teacher", "CLOSE oak-5") == "CLOSED oak-5"
    is_reopened = each(true, false)
    if is_reopened { open(["oak-5"]) }

    lines = summary(send("kiosk", "REVEAL"))
    expect lines[3..5] == ["EARLIER visitors=1 median=21.0 lower=0 same=0 higher=1", "COUNTED yes"]
    expect lines.size == 8
    expect send("kiosk", "GALLERY") == "GALLERY visitors=2 median=10.8"
    expect send("kiosk", "GROUPS")
      == if is_reopened { "{empty_group("oak-5")}\nEND" } else { "END" }
  })
}

// Plays in elm, steadily at 18.5% on the staircase that starts at -20% and at 20.5% on the other.
// A kiosk isn't told which is which, so this repeats the answers of a twin with the same seed.
fn visit_unevenly(kiosk: Str, falling_mis_taps: List<Int>) -> Text {
  start_visit(kiosk, "elm")
  drawn = Random.bytes.calls.last()?.result else panic("no seed was drawn")
  falling = Habit { bias: 205, mis_taps: falling_mis_taps }
  twin = play_staircases(drawn.load_le64(0), Habit { bias: 185 }, falling)
  _ = answer_each(kiosk, drawing => {
    if drawing.is_practice { return drawing.longer() }
    if twin.responses[drawing.number - 5].looked_longer == drawing.top { :top } else { :bottom }
  })

  send(kiosk, "REVEAL")
}

test "a day of classes, on one server" {
  with_server(() => {
    open(["oak-5", "elm"])
    _ = play_visit("east", 305)
    for bias in [105, 305, 205] { _ = play_visit("east", bias, "oak-5") }

    // Inconclusive and abandoned visits aren't counted, and the rest survive a crash.
    start_visit("east", "oak-5")
    expect answer_carelessly("east", 2, guess_top) == 44
    expect summary(send("east", "REVEAL")) == [
      "RESULT inconclusive reason=failed_checks",
      "CHECKS taken=8 failed=2",
      "COUNTED no",
      "SAY We couldn't measure your illusion, as some easy pairs were missed. Try again!",
      "END",
    ]
    _ = take_trials("east", 205, group: "oak-5")
    expect send("east", "ABANDON") == "ABANDONED"
    restart(["east", "teacher"])
    expect send("east", "CHART oak-5")
      == chart_of("GROUP oak-5 visitors=3 median=21.0", [10, 20, 30])
    expect send("east", "CHART") == chart_of("GALLERY visitors=4 median=21.0", [10, 20, 30, 30])
    expect send("east", "CHART elm") == chart_of(empty_group("elm"), [])

    // A refused START leaves the visit as it was, in its group.
    _ = take_trials("east", 205, stop_after: 10, group: "oak-5")
    expect send("east", "START ash") == "ERR no_group"
    expect send("east", "START Ash") == "ERR bad_name"
    for request in ["GROUPS", "CHART oak-5"] { expect send("east", request).ends_with("\nEND") }
    expect next_drawing("east")?.number == 11
    _ = answer_trials("east", 205)
    expect about_group(send("east", "REVEAL"))[0]
      == "PEERS group=oak-5 visitors=3 median=21.0 lower=1 same=1 higher=1"

    // The next class takes the name while one of the last is still at a kiosk.
    _ = take_trials("east", 105, group: "oak-5")
    expect send("teacher", "CLOSE oak-5") == "CLOSED oak-5"
    open(["oak-5"])
    lines = summary(send("east", "REVEAL"))
    expect lines[3..5] == ["EARLIER visitors=5 median=21.0 lower=0 same=1 higher=4", "COUNTED yes"]
    expect lines.count(line => line.starts_with("SAY ")) == 2
    expect send("east", "GROUPS").lines() == [empty_group("elm"), empty_group("oak-5"), "END"]
    expect send("east", "GALLERY") == "GALLERY visitors=6 median=21.0"

    // Biases on either side of a bar's start go in different bars.
    expect summary(visit_unevenly("east", []))[0] == "RESULT measured bias=19.9"
    expect summary(visit_unevenly("east", [2]))[0] == "RESULT measured bias=20.0"
    expect summary(play_visit("east", -5, "elm"))[0] == "RESULT measured bias=-1.0"
    expect summary(play_visit("east", -55, "elm"))[0] == "RESULT measured bias=-5.2"
    expect send("east", "CHART elm")
      == chart_of("GROUP elm visitors=4 median=-1.0", [-10, -5, 15, 20])

    // A closed group's visitors stay in the gallery.
    expect send("teacher", "CLOSE elm") == "CLOSED elm"
    restart(["east"])
    expect send("east", "GROUPS").lines() == [empty_group("oak-5"), "END"]
    expect send("east", "GALLERY") == "GALLERY visitors=10 median=19.9"
  })
}

// ## Kiosks that act at once

test "of two kiosks that want the last free place at once, just one gets it" {
  with_server(() => {
    names = List.filled_by(99, i => "class-{i}")
    _ = send("teacher", names.map(name => "OPEN {name}").join("\n"))
    (second, refusal) = each(("yew", "ERR group_exists"), ("ash", "ERR too_many_groups"))
    replies = simulate(only: [], () => send_at_once(["OPEN yew", "OPEN {second}"]))
    expect replies == ["OPENED yew", refusal] or replies == [refusal, "OPENED {second}"]
    expect send("teacher", "GROUPS").lines().size == 101
  })
}

test "members who finish at once are counted in their group one after another" {
  with_server(() => {
    open(["yew"])
    for i in 0..2 { _ = take_trials("kiosk-{i}", 205, group: "yew") }
    reveals = simulate(only: [], () => send_at_once(["REVEAL", "REVEAL"]))
    expect reveals.map(reply => about_group(reply)[0]).sorted() == [
      "PEERS group=yew visitors=0 median=none lower=0 same=0 higher=0",
      "PEERS group=yew visitors=1 median=21.0 lower=0 same=1 higher=0",
    ]
    expect send("teacher", "GROUPS") == "GROUP yew visitors=2 median=21.0\nEND"
  })
}

test "a reveal that races a close and an open never lands in the new group" {
  with_server(() => {
    open(["yew"])
    _ = take_trials("kiosk-0", 205, group: "yew")
    replies = simulate(only: [], () => send_at_once(["REVEAL", "CLOSE yew\nOPEN yew", "CHART"]))
    expect replies[0].contains("\nCOUNTED yes\n") and replies[1] == "CLOSED yew\nOPENED yew"

    counted = chart_of("GALLERY visitors=1 median=21.0", [20])
    expect replies[2] == counted or replies[2] == chart_of(empty_gallery, [])
    expect send("teacher", "CHART") == counted
    expect send("teacher", "CHART yew") == chart_of(empty_group("yew"), [])
  })
}

// ## Failures

test "the gallery survives a power failure, and a visit that was under way doesn't" {
  with_server(() => {
    expect play_visit("east", 205).contains("\nCOUNTED yes\n")
    _ = take_trials("west", 305)

    power_loss()
    start([])
    expect send("west again", "REVEAL") == "ERR no_visit"
    expect send("west again", "GALLERY") == "GALLERY visitors=1 median=21.0"
  })
}

test "a visitor still gets their reveal when the disk is full" {
  with_server(() => {
    _ = play_visit("kiosk", 205)
    set_disk_fault(:full)
    expect summary(play_visit("kiosk", 205))[3..5]
      == ["EARLIER visitors=1 median=21.0 lower=0 same=1 higher=0", "COUNTED no"]

    set_disk_fault(:ok)
    expect send("kiosk", "REVEAL") == "ERR no_visit"
    expect play_visit("kiosk", 205).contains("\nCOUNTED yes\n")
    expect send("kiosk", "GALLERY") == "GALLERY visitors=2 median=21.0"
  })
}

test "a visitor whose save couldn't be synced isn't told that they weren't counted" {
  with_server(() => {
    _ = play_visit("kiosk", 205)
    _ = take_trials("kiosk", 305)
    set_disk_fault(:error)
    expect summary(send("kiosk", "REVEAL"))[3..5]
      == ["EARLIER visitors=1 median=21.0 lower=1 same=0 higher=0", "COUNTED unknown"]
  })
}

test "a reveal waits for a slow disk, and other kiosks carry on meanwhile" {
  with_server(() => {
    _ = take_trials("east", 205)
    set_disk_fault(:slow(30s))
    expect send("east", "REVEAL") == ""
    expect take_trials("west", 205, stop_after: 5).size == 5
    expect send("west", "GALLERY") == empty_gallery

    set_disk_fault(:ok)
    wait(30s)
    expect receive("east").contains("\nCOUNTED yes\n")
  })
}

test "a visitor whose kiosk hangs up during their save is seen in the gallery once it ends" {
  with_server(() => {
    _ = take_trials("east", 205)
    set_disk_fault(:slow(30s))
    expect send("east", "REVEAL") == ""
    close("east")
    expect send("west", "GALLERY") == empty_gallery

    set_disk_fault(:ok)
    wait(30s)
    expect send("west", "GALLERY") == "GALLERY visitors=1 median=21.0"
  })
}

test "a reveal that waits for the disk doesn't hold up the replies before it" {
  with_server(() => {
    _ = take_trials("kiosk", 205, stop_after: 43)
    last = next_drawing("kiosk") else panic("no trial")
    set_disk_fault(:slow(30s))
    expect send("kiosk", "ANSWER 44 {last.looks_longer(205).name}\nNEXT\nREVEAL").lines()
      == [got_it, "DONE"]

    set_disk_fault(:ok)
    wait(30s)
    expect receive("kiosk").contains("\nCOUNTED yes\n")
  })
}

test "a visitor whose save is cut short by a shutdown still gets their reveal" {
  with_server(() => {
    _ = take_trials("kiosk", 205)
    set_disk_fault(:slow(30s))
    expect send("kiosk", "REVEAL") == ""

    send_sigterm()
    lines = summary(receive("kiosk"))
    expect lines[0] == "RESULT measured bias=21.0" and lines[4] == "COUNTED unknown"
    expect lines.last_items(2) == ["END", "BYE shutdown"]
  })
}

// This runs many times, each with a different fault inside `simulate`: a crash, a power loss, a
// full disk or a failed sync, at each write and sync in turn.
test "whatever fails, a visitor is counted once at most, and COUNTED tells the truth" {
  with_server(() => {
    _ = take_trials("kiosk", 205)
    reply = simulate(() => send("kiosk", "REVEAL"))

    gallery = send("other", "GALLERY")
    was_counted = gallery == "GALLERY visitors=1 median=21.0"
    expect was_counted or gallery == empty_gallery
    expect not reply.contains(if was_counted { "COUNTED no" } else { "COUNTED yes" })
  })
}

test "whatever fails as two visitors finish at once, each one's COUNTED tells the truth" {
  with_server(() => {
    for i, bias in [205, 305] { _ = take_trials("kiosk-{i}", bias) }
    reveals = simulate(() => send_at_once(["REVEAL", "REVEAL"]))

    were_counted = match send("other", "GALLERY") {
      client.empty_gallery => [false, false]
      "GALLERY visitors=1 median=21.0" => [true, false]
      "GALLERY visitors=1 median=30.9" => [false, true]
      "GALLERY visitors=2 median=21.0" => [true, true]
      other => panic("wrong gallery: {other}")
    }

    for i, reply in reveals {
      expect not reply.contains(if were_counted[i] { "COUNTED no" } else { "COUNTED yes" })
    }
  })
}

// ## Failures, with groups

test "a full disk refuses OPEN and CLOSE, and changes nothing" {
  with_server(() => {
    open(["elm"])
    set_disk_fault(:full)
    for request in ["OPEN ash", "CLOSE elm"] { expect send("kiosk", request) == "ERR not_saved" }
    expect send("kiosk", "OPEN elm") == "ERR group_exists"

    set_disk_fault(:ok)
    expect send("kiosk", "GROUPS") == "{empty_group("elm")}\nEND"
    expect send("kiosk", "OPEN ash") == "OPENED ash"
  })
}

test "an OPEN or a CLOSE that couldn't be synced is UNSURE, and the visit carries on" {
  with_server(() => {
    open(["elm"])
    _ = take_trials("kiosk", 205, stop_after: 10)
    set_disk_fault(:error)
    (request, name) = each(("OPEN", "ash"), ("CLOSE", "elm"))
    expect send("kiosk", "{request} {name}") == "UNSURE {name}"
    expect next_drawing("kiosk")?.number == 11

    // Nobody can join a group that may not exist, and the next change isn't even tried.
    expect send("kiosk", "START ash") == "ERR no_group"
    expect send("kiosk", "OPEN elm") == "ERR not_saved"
  })
}

test "OPEN and CLOSE wait for a slow disk, and other kiosks carry on meanwhile" {
  with_server(() => {
    open(["elm"])
    set_disk_fault(:slow(30s))
    (request, reply) = each(("OPEN ash", "OPENED ash"), ("CLOSE elm", "CLOSED elm"))
    expect send("east", request) == ""
    expect take_trials("west", 205, stop_after: 5, group: "elm").size == 5
    expect send("west", "GROUPS") == "{empty_group("elm")}\nEND"

    set_disk_fault(:ok)
    wait(30s)
    expect receive("east") == reply
  })
}

test "a member whose save fails is still compared with their group, if it's open" {
  with_server(() => {
    open(["elm"])
    _ = play_visit("kiosk", 105)
    _ = play_visit("kiosk", 205, "elm")
    _ = take_trials("kiosk", 305, group: "elm")
    is_replaced = each(false, true)
    if is_replaced {
      expect send("teacher", "CLOSE elm\nOPEN elm") == "CLOSED elm\nOPENED elm"
    }

    is_full = each(true, false)
    set_disk_fault(if is_full { :full } else { :error })
    reply = send("kiosk", "REVEAL")
    expect reply.contains("\nEARLIER visitors=2 median=10.8 lower=2 same=0 higher=0\n")
    expect reply.contains(if is_full { "\nCOUNTED no\n" } else { "\nCOUNTED unknown\n" })
    peers: List<Text> = [
      "PEERS group=elm visitors=1 median=21.0 lower=1 same=0 higher=0",
      "SAY Of 1 earlier visitor in your group, 1 had a lower bias than yours and 0 a higher one.",
    ]
    expect about_group(reply) == if is_replaced { [] } else { peers }
  })
}

test "whatever fails, a member is in both the gallery and their group, or in neither" {
  with_server(() => {
    open(["elm"])
    _ = take_trials("kiosk", 205, group: "elm")
    reply = simulate(() => send("kiosk", "REVEAL"))

    figures = send("other", "GALLERY\nGROUPS")
    was_counted = figures == "GALLERY visitors=1 median=21.0\nGROUP elm visitors=1 median=21.0\nEND"
    expect was_counted or figures == "{empty_gallery}\n{empty_group("elm")}\nEND"
    expect not reply.contains(if was_counted { "COUNTED no" } else { "COUNTED yes" })
  })
}

test "whatever fails as one group opens and another closes, both replies tell the truth" {
  with_server(() => {
    open(["elm", "oak"])
    _ = play_visit("kiosk", 205, "elm")
    replies = simulate(() => send_at_once(["OPEN ash", "CLOSE elm"]))

    listed = send("other", "GROUPS").lines().map(line => "{line}")
    is_ash_open = listed.has(empty_group("ash"))
    is_elm_open = listed.has("GROUP elm visitors=1 median=21.0")
    expect listed[Int(is_ash_open) + Int(is_elm_open)..] == [empty_group("oak"), "END"]
    expect not replies[0].contains(if is_ash_open { "ERR" } else { "OPENED" })
    expect not replies[1].contains(if is_elm_open { "CLOSED" } else { "ERR" })
    expect send("other", "GALLERY") == "GALLERY visitors=1 median=21.0"
  })
}

// ## The two minutes, on a slow disk

// Sends a request that saves, and makes each sync that begins in the next `delay` take that long.
// Returns the reply, once it has come and `meanwhile` has ended. After a minute the store syncs
// again with a call that blocks, which stops the whole scene. So the save may take longer than
// `delay`, and here it holds up every kiosk, as a disk that stopped the whole server would.
fn send_slowly(kiosk: Str, request: Str, delay: Duration, meanwhile: fn()) -> Text {
  set_disk_fault(:slow(delay))
  expect write_bytes(kiosk, "{request}\n", 100ms).bytes().is_empty()
  _ = tasks.all(meanwhile, () => {
    wait(delay - 1s)
    set_disk_fault(:ok)
  })

  write_bytes(kiosk, "", 1h).bytes().utf8_lossy().trim_end()
}

// Starts a visit, and thinks about each trial for `pace`.
fn take_trials_at_pace(kiosk: Str, bias: Int, pace: Duration) {
  start_visit(kiosk)
  feedback = answer_each(kiosk, drawing => {
    wait(pace)
    drawing.looks_longer(bias)
  })

  expect feedback.all(line => line.starts_with("FEEDBACK "))
}

fn is_counted_at(reply: Str, percent: Str) -> Bool {
  reply.starts_with("RESULT measured bias={percent}\n") and reply.contains("\nCOUNTED yes\n")
}

test "a visitor who keeps answering keeps their visit, however long another's reveal takes" {
  with_server(() => {
    _ = take_trials("east", 205)
    reply = send_slowly("east", "REVEAL", 200s, () => take_trials_at_pace("west", 305, 5s))
    expect is_counted_at(reply, "21.0")
    expect is_counted_at(send("west", "REVEAL"), "30.9")
    expect send("west", "GALLERY") == "GALLERY visitors=2 median=21.0"
  })
}

test "a slow OPEN ends neither its own kiosk's visit nor one that's ready for its reveal" {
  with_server(() => {
    _ = take_trials("west", 305, stop_after: 43)
    _ = take_trials("east", 205, stop_after: 10)
    reply = send_slowly("east", "OPEN ash", 200s, () => {
      wait(55s)
      expect answer_trials("west", 305).size == 1
      wait(10s)
      expect is_counted_at(write_bytes("west", "REVEAL\n", 1h).bytes().utf8_lossy(), "30.9")
    })

    expect reply == "OPENED ash"
    expect next_drawing("east")?.number == 11
  })
}

test "a visitor who walks away during a slow save still loses their visit" {
  with_server(() => {
    _ = take_trials("east", 205)
    start_visit("north")
    expect is_counted_at(send_slowly("east", "REVEAL", 200s, () => {}), "21.0")
    wait(125s)
    expect send("north", "NEXT") == "ERR no_visit"
  })
}

test "a slow OPEN pauses its kiosk's two minutes, and doesn't restart them" {
  with_server(() => {
    _ = take_trials("kiosk", 205, stop_after: 10)
    wait(100s)
    expect send_slowly("kiosk", "OPEN ash", 30s, () => {}) == "OPENED ash"
    wait(10s)
    expect next_drawing("kiosk")?.number == 11
    wait(15s)
    expect send("kiosk", "NEXT") == "ERR no_visit"
  })
}

test "a visitor who walks away loses their visit on time, while another kiosk saves" {
  with_server(() => {
    start_visit("north")
    wait(80s)
    expect send_slowly("east", "OPEN ash", 25s, () => {}) == "OPENED ash"
    wait(10s)
    expect next_drawing("north")?.number == 1
    wait(5s)
    expect send("north", "NEXT") == "ERR no_visit"
  })
}

type Seconds = Int where 1 <= it <= 200

type Happening =
  | thinks(Seconds)
  | answers
  | own_save(Seconds)    // The visitor's kiosk waits for a disk that's this slow.
  | other_save(Seconds)  // Another kiosk does, and the visitor thinks unless they're held up too.

// Returns how long the scene ran for meanwhile, which leaves out any time that it was stopped.
fn time_slow_save(kiosk: Str, name: Str, delay: Duration) -> Duration {
  set_disk_fault(:slow(delay))
  (ran, _) = tasks.all(
    () => {
      var waited = 0s, reply = write_bytes(kiosk, "OPEN {name}\n", 1s).bytes()
      while reply.is_empty() {
        waited += 1s
        reply = write_bytes(kiosk, "", 1s).bytes()
      }

      expect reply == "OPENED {name}\n"
      waited
    },
    () => {
      wait(delay - 500ms)
      set_disk_fault(:ok)
    },
  )

  ran
}

test "however saves fall, a visit is lost just when its visitor has had two minutes to answer" (
  happenings: [Happening; 6],
) {
  set_time_limit(120s)
  with_server(() => {
    start_visit("east")

    // Each step's time is only known to within two seconds.
    var had = 0s, margin = 0s
    for at, happening in happenings {
      margin += 2s
      match happening {
        :thinks(seconds) => {
          wait(1s * seconds)
          had += 1s * seconds
        }
        :answers => {
          expect answer_trials("east", 205, stop_after: 1)[0].starts_with("FEEDBACK ")
          had = 0s
          margin = 2s
        }
        :own_save(seconds) => _ = time_slow_save("east", "class-{at}", 1s * seconds)
        :other_save(seconds) => had += time_slow_save("west", "class-{at}", 1s * seconds)
      }

      if send("east", "NEXT") == "ERR no_visit" {
        expect had + margin >= 2m
        return
      }

      expect had - margin < 2m
    }
  })
}

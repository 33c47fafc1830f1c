// These tests run the real main on a simulated network, disk and clock.
import tasks
import server/scenarios {
  checkpoint, close, power_loss, send_sigterm, set_disk_fault, start, wait, write_bytes,
}
import ./scenes/client {
  about_group, answer_each, answer_trials, empty_gallery, empty_group, got_it, next_drawing, open,
  play_visit, receive, send, send_at_once, start_visit, summary, take_trials, with_server,
}

with scenarios

test "a new gallery is empty" {
  with_server(() => {
    expect send("kiosk", "GALLERY") == empty_gallery
    expect send("kiosk", "GALLERY\r") == empty_gallery
  })
}

test "a line that isn't a request closes the connection, and the lines after it aren't run" {
  with_server(() => {
    line = each<Text>("HELLO", "", "GALLERY now", "G".repeat(300))
    reply = write_bytes("stranger", "{line}\nGALLERY\n", 1s)
    expect reply.bytes() == "BYE bad_request\n"
    expect reply.is_closed()
  })
}

test "a request may be 256 bytes long, and no longer" {
  with_server(() => {
    expect send("kiosk", "GALLERY".pad_end(256)) == empty_gallery
    expect send("kiosk", "GALLERY".pad_end(257)) == "BYE bad_request"
  })
}

test "a kiosk that's silent for an hour is disconnected" {
  with_server(() => {
    expect send("kiosk", "GALLERY") == empty_gallery
    wait(59m, jumps: 5)
    expect receive("kiosk") == ""
    wait(2m, jumps: 5)
    expect receive("kiosk") == "BYE idle"
  })
}

test "a kiosk that takes 30 seconds over one line is disconnected" {
  with_server(() => {
    expect write_bytes("kiosk", "GALL", 28s).bytes().is_empty()
    wait(2s)
    expect receive("kiosk") == "BYE idle"
  })
}

test "a web page's request is hung up on, and its body isn't run" {
  with_server(() => {
    reply = write_bytes("browser", "POST / HTTP/1.1\r\n\r\nGALLERY\n", 1s)
    expect reply.bytes().is_empty() and reply.is_closed()
  })
}

test "a shutdown doesn't wait for an idle kiosk" {
  with_server(() => {
    expect send("kiosk", "GALLERY") == empty_gallery
    since = checkpoint()
    send_sigterm()
    expect since.exit_codes() == [0]
    expect checkpoint().at - since.at < 1000
    expect receive("kiosk") == "BYE shutdown"
  })
}

// ## Failures

test "the gallery survives a power failure, and a visit that was under way doesn't" {
  with_server(() => {
    expect play_visit("east", 205).contains("\nCOUNTED yes\n")
    _ = take_trials("west", 305)

    power_loss()
    start([])
    expect send("west again", "REVEAL") == "ERR no_visit"
    expect send("west again", "GALLERY") == "GALLERY visitors=1 median=21.0"
  })
}

test "a visitor still gets their reveal when the disk is full" {
  with_server(() => {
    _ = play_visit("kiosk", 205)
    set_disk_fault(:full)
    expect summary(play_visit("kiosk", 205))[3..5]
      == ["EARLIER visitors=1 median=21.0 lower=0 same=1 higher=0", "COUNTED no"]

    set_disk_fault(:ok)
    expect send("kiosk", "REVEAL") == "ERR no_visit"
    expect play_visit("kiosk", 205).contains("\nCOUNTED yes\n")
    expect send("kiosk", "GALLERY") == "GALLERY visitors=2 median=21.0"
  })
}

test "a visitor whose save couldn't be synced isn't told that they weren't counted" {
  with_server(() => {
    _ = play_visit("kiosk", 205)
    _ = take_trials("kiosk", 305)
    set_disk_fault(:error)
    expect summary(send("kiosk", "REVEAL"))[3..5]
      == ["EARLIER visitors=1 median=21.0 lower=1 same=0 higher=0", "COUNTED unknown"]
  })
}

test "a reveal waits for a slow disk, and other kiosks carry on meanwhile" {
  with_server(() => {
    _ = take_trials("east", 205)
    set_disk_fault(:slow(30s))
    expect send("east", "REVEAL") == ""
    expect take_trials("west", 205, stop_after: 5).size == 5
    expect send("west", "GALLERY") == empty_gallery

    set_disk_fault(:ok)
    wait(30s)
    expect receive("east").contains("\nCOUNTED yes\n")
  })
}

test "a visitor whose kiosk hangs up during their save is seen in the gallery once it ends" {
  with_server(() => {
    _ = take_trials("east", 205)
    set_disk_fault(:slow(30s))
    expect send("east", "REVEAL") == ""
    close("east")
    expect send("west", "GALLERY") == empty_gallery

    set_disk_fault(:ok)
    wait(30s)
    expect send("west", "GALLERY") == "GALLERY visitors=1 median=21.0"
  })
}

test "a reveal that waits for the disk doesn't hold up the replies before it" {
  with_server(() => {
    _ = take_trials("kiosk", 205, stop_after: 43)
    last = next_drawing("kiosk") else panic("no trial")
    set_disk_fault(:slow(30s))
    expect send("kiosk", "ANSWER 44 {last.looks_longer(205).name}\nNEXT\nREVEAL").lines()
      == [got_it, "DONE"]

    set_disk_fault(:ok)
    wait(30s)
    expect receive("kiosk").contains("\nCOUNTED yes\n")
  })
}

test "a visitor whose save is cut short by a shutdown still gets their reveal" {
  with_server(() => {
    _ = take_trials("kiosk", 205)
    set_disk_fault(:slow(30s))
    expect send("kiosk", "REVEAL") == ""

    send_sigterm()
    lines = summary(receive("kiosk"))
    expect lines[0] == "RESULT measured bias=21.0" and lines[4] == "COUNTED unknown"
    expect lines.last_items(2) == ["END", "BYE shutdown"]
  })
}

// This runs many times, each with a different fault inside `simulate`: a crash, a power loss, a
// full disk or a failed sync, at each write and sync in turn.
test "whatever fails, a visitor is counted once at most, and COUNTED tells the truth" {
  with_server(() => {
    _ = take_trials("kiosk", 205)
    reply = simulate(() => send("kiosk", "REVEAL"))

    gallery = send("other", "GALLERY")
    was_counted = gallery == "GALLERY visitors=1 median=21.0"
    expect was_counted or gallery == empty_gallery
    expect not reply.contains(if was_counted { "COUNTED no" } else { "COUNTED yes" })
  })
}

test "whatever fails as two visitors finish at once, each one's COUNTED tells the truth" {
  with_server(() => {
    for i, bias in [205, 305] { _ = take_trials("kiosk-{i}", bias) }
    reveals = simulate(() => send_at_once(["REVEAL", "REVEAL"]))

    were_counted = match send("other", "GALLERY") {
      client.empty_gallery => [false, false]
      "GALLERY visitors=1 median=21.0" => [true, false]
      "GALLERY visitors=1 median=30.9" => [false, true]
      "GALLERY visitors=2 median=21.0" => [true, true]
      other => panic("wrong gallery: {other}")
    }

    for i, reply in reveals {
      expect not reply.contains(if were_counted[i] { "COUNTED no" } else { "COUNTED yes" })
    }
  })
}

// ## Failures, with groups

test "a full disk refuses OPEN and CLOSE, and changes nothing" {
  with_server(() => {
    open(["elm"])
    set_disk_fault(:full)
    for request in ["OPEN ash", "CLOSE elm"] { expect send("kiosk", request) == "ERR not_saved" }
    expect send("kiosk", "OPEN elm") == "ERR group_exists"

    set_disk_fault(:ok)
    expect send("kiosk", "GROUPS") == "{empty_group("elm")}\nEND"
    expect send("kiosk", "OPEN ash") == "OPENED ash"
  })
}

test "an OPEN or a CLOSE that couldn't be synced is UNSURE, and the visit carries on" {
  with_server(() => {
    open(["elm"])
    _ = take_trials("kiosk", 205, stop_after: 10)
    set_disk_fault(:error)
    (request, name) = each(("OPEN", "ash"), ("CLOSE", "elm"))
    expect send("kiosk", "{request} {name}") == "UNSURE {name}"
    expect next_drawing("kiosk")?.number == 11

    // Nobody can join a group that may not exist, and the next change isn't even tried.
    expect send("kiosk", "START ash") == "ERR no_group"
    expect send("kiosk", "OPEN elm") == "ERR not_saved"
  })
}

test "OPEN and CLOSE wait for a slow disk, and other kiosks carry on meanwhile" {
  with_server(() => {
    open(["elm"])
    set_disk_fault(:slow(30s))
    (request, reply) = each(("OPEN ash", "OPENED ash"), ("CLOSE elm", "CLOSED elm"))
    expect send("east", request) == ""
    expect take_trials("west", 205, stop_after: 5, group: "elm").size == 5
    expect send("west", "GROUPS") == "{empty_group("elm")}\nEND"

    set_disk_fault(:ok)
    wait(30s)
    expect receive("east") == reply
  })
}

test "a member whose save fails is still compared with their group, if it's open" {
  with_server(() => {
    open(["elm"])
    _ = play_visit("kiosk", 105)
    _ = play_visit("kiosk", 205, "elm")
    _ = take_trials("kiosk", 305, group: "elm")
    is_replaced = each(false, true)
    if is_replaced {
      expect send("teacher", "CLOSE elm\nOPEN elm") == "CLOSED elm\nOPENED elm"
    }

    is_full = each(true, false)
    set_disk_fault(if is_full { :full } else { :error })
    reply = send("kiosk", "REVEAL")
    expect reply.contains("\nEARLIER visitors=2 median=10.8 lower=2 same=0 higher=0\n")
    expect reply.contains(if is_full { "\nCOUNTED no\n" } else { "\nCOUNTED unknown\n" })
    peers: List<Text> = [
      "PEERS group=elm visitors=1 median=21.0 lower=1 same=0 higher=0",
      "SAY Of 1 earlier visitor in your group, 1 had a lower bias than yours and 0 a higher one.",
    ]
    expect about_group(reply) == if is_replaced { [] } else { peers }
  })
}

test "whatever fails, a member is in both the gallery and their group, or in neither" {
  with_server(() => {
    open(["elm"])
    _ = take_trials("kiosk", 205, group: "elm")
    reply = simulate(() => send("kiosk", "REVEAL"))

    figures = send("other", "GALLERY\nGROUPS")
    was_counted = figures == "GALLERY visitors=1 median=21.0\nGROUP elm visitors=1 median=21.0\nEND"
    expect was_counted or figures == "{empty_gallery}\n{empty_group("elm")}\nEND"
    expect not reply.contains(if was_counted { "COUNTED no" } else { "COUNTED yes" })
  })
}

test "whatever fails as one group opens and another closes, both replies tell the truth" {
  with_server(() => {
    open(["elm", "oak"])
    _ = play_visit("kiosk", 205, "elm")
    replies = simulate(() => send_at_once(["OPEN ash", "CLOSE elm"]))

    listed = send("other", "GROUPS").lines().map(line => "{line}")
    is_ash_open = listed.has(empty_group("ash"))
    is_elm_open = listed.has("GROUP elm visitors=1 median=21.0")
    expect listed[Int(is_ash_open) + Int(is_elm_open)..] == [empty_group("oak"), "END"]
    expect not replies[0].contains(if is_ash_open { "ERR" } else { "OPENED" })
    expect not replies[1].contains(if is_elm_open { "CLOSED" } else { "ERR" })
    expect send("other", "GALLERY") == "GALLERY visitors=1 median=21.0"
  })
}

// ## The two minutes, on a slow disk

// Sends a request that saves, and makes each sync that begins in the next `delay` take that long.
// Returns the reply, once it has come and `meanwhile` has ended. After a minute the store syncs
// again with a call that blocks, which stops the whole scene. So the save may take longer than
// `delay`, and here it holds up every kiosk, as a disk that stopped the whole server would.
fn send_slowly(kiosk: Str, request: Str, delay: Duration, meanwhile: fn()) -> Text {
  set_disk_fault(:slow(delay))
  expect write_bytes(kiosk, "{request}\n", 100ms).bytes().is_empty()
  _ = tasks.all(meanwhile, () => {
    wait(delay - 1s)
    set_disk_fault(:ok)
  })

  write_bytes(kiosk, "", 1h).bytes().utf8_lossy().trim_end()
}

// Starts a visit, and thinks about each trial for `pace`.
fn take_trials_at_pace(kiosk: Str, bias: Int, pace: Duration) {
  start_visit(kiosk)
  feedback = answer_each(kiosk, drawing => {
    wait(pace)
    drawing.looks_longer(bias)
  })

  expect feedback.all(line => line.starts_with("FEEDBACK "))
}

fn is_counted_at(reply: Str, percent: Str) -> Bool {
  reply.starts_with("RESULT measured bias={percent}\n") and reply.contains("\nCOUNTED yes\n")
}

test "a visitor who keeps answering keeps their visit, however long another's reveal takes" {
  with_server(() => {
    _ = take_trials("east", 205)
    reply = send_slowly("east", "REVEAL", 200s, () => take_trials_at_pace("west", 305, 5s))
    expect is_counted_at(reply, "21.0")
    expect is_counted_at(send("west", "REVEAL"), "30.9")
    expect send("west", "GALLERY") == "GALLERY visitors=2 median=21.0"
  })
}

test "a slow OPEN ends neither its own kiosk's visit nor one that's ready for its reveal" {
  with_server(() => {
    _ = take_trials("west", 305, stop_after: 43)
    _ = take_trials("east", 205, stop_after: 10)
    reply = send_slowly("east", "OPEN ash", 200s, () => {
      wait(55s)
      expect answer_trials("west", 305).size == 1
      wait(10s)
      expect is_counted_at(write_bytes("west", "REVEAL\n", 1h).bytes().utf8_lossy(), "30.9")
    })

    expect reply == "OPENED ash"
    expect next_drawing("east")?.number == 11
  })
}

test "a visitor who walks away during a slow save still loses their visit" {
  with_server(() => {
    _ = take_trials("east", 205)
    start_visit("north")
    expect is_counted_at(send_slowly("east", "REVEAL", 200s, () => {}), "21.0")
    wait(125s)
    expect send("north", "NEXT") == "ERR no_visit"
  })
}

test "a slow OPEN pauses its kiosk's two minutes, and doesn't restart them" {
  with_server(() => {
    _ = take_trials("kiosk", 205, stop_after: 10)
    wait(100s)
    expect send_slowly("kiosk", "OPEN ash", 30s, () => {}) == "OPENED ash"
    wait(10s)
    expect next_drawing("kiosk")?.number == 11
    wait(15s)
    expect send("kiosk", "NEXT") == "ERR no_visit"
  })
}

test "a visitor who walks away loses their visit on time, while another kiosk saves" {
  with_server(() => {
    start_visit("north")
    wait(80s)
    expect send_slowly("east", "OPEN ash", 25s, () => {}) == "OPENED ash"
    wait(10s)
    expect next_drawing("north")?.number == 1
    wait(5s)
    expect send("north", "NEXT") == "ERR no_visit"
  })
}

type Seconds = Int where 1 <= it <= 200

type Happening =
  | thinks(Seconds)
  | answers
  | own_save(Seconds)    // The visitor's kiosk waits for a disk that's this slow.
  | other_save(Seconds)  // Another kiosk does, and the visitor thinks unless they're held up too.

// Returns how long the scene ran for meanwhile, which leaves out any time that it was stopped.
fn time_slow_save(kiosk: Str, name: Str, delay: Duration) -> Duration {
  set_disk_fault(:slow(delay))
  (ran, _) = tasks.all(
    () => {
      var waited = 0s, reply = write_bytes(kiosk, "OPEN {name}\n", 1s).bytes()
      while reply.is_empty() {
        waited += 1s
        reply = write_bytes(kiosk, "", 1s).bytes()
      }

      expect reply == "OPENED {name}\n"
      waited
    },
    () => {
      wait(delay - 500ms)
      set_disk_fault(:ok)
    },
  )

  ran
}

test "however saves fall, a visit is lost just when its visitor has had two minutes to answer" (
  happenings: [Happening; 6],
) {
  set_time_limit(120s)
  with_server(() => {
    start_visit("east")

    // Each step's time is only known to within two seconds.
    var had = 0s, margin = 0s
    for at, happening in happenings {
      margin += 2s
      match happening {
        :thinks(seconds) => {
          wait(1s * seconds)
          had += 1s * seconds
        }
        :answers => {
          expect answer_trials("east", 205, stop_after: 1)[0].starts_with("FEEDBACK ")
          had = 0s
          margin = 2s
        }
        :own_save(seconds) => _ = time_slow_save("east", "class-{at}", 1s * seconds)
        :other_save(seconds) => had += time_slow_save("west", "class-{at}", 1s * seconds)
      }

      if send("east", "NEXT") == "ERR no_visit" {
        expect had + margin >= 2m
        return
      }

      expect had - margin < 2m
    }
  })
}

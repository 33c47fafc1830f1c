// These tests run the real main on a simulated network, disk and clock.
import tasks
import server/scenarios { checkpoint, close, send_sigterm, set_disk_fault, wait, write_bytes }
import ./scenes/client {
  answer_each, answer_trials, empty_gallery, empty_group, got_it, next_drawing, open, receive, send,
  start_visit, summary, take_trials, with_server,
}

with scenarios

test "a new gallery is empty" {
  with_server(() => {
    expect send("kiosk", "GALLERY") == empty_gallery
    expect send("kiosk", "GALLERY\r") == empty_gallery
  })
}

test "a line that isn't a request closes the connection, and the lines after it aren't run" {
  with_server(() => {
    line = each<Text>("HELLO", "", "GALLERY now", "G".repeat(300))
    reply = write_bytes("stranger", "{line}\nGALLERY\n", 1s)
    expect reply.bytes() == "BYE bad_request\n"
    expect reply.is_closed()
  })
}

test "a request may be 256 bytes long, and no longer" {
  with_server(() => {
    expect send("kiosk", "GALLERY".pad_end(256)) == empty_gallery
    expect send("kiosk", "GALLERY".pad_end(257)) == "BYE bad_request"
  })
}

test "a kiosk that's silent for an hour is disconnected" {
  with_server(() => {
    expect send("kiosk", "GALLERY") == empty_gallery
    wait(59m, jumps: 5)
    expect receive("kiosk") == ""
    wait(2m, jumps: 5)
    expect receive("kiosk") == "BYE idle"
  })
}

test "a kiosk that takes 30 seconds over one line is disconnected" {
  with_server(() => {
    expect write_bytes("kiosk", "GALL", 28s).bytes().is_empty()
    wait(2s)
    expect receive("kiosk") == "BYE idle"
  })
}

test "a web page's request is hung up on, and its body isn't run" {
  with_server(() => {
    reply = write_bytes("browser", "POST / HTTP/1.1\r\n\r\nGALLERY\n", 1s)
    expect reply.bytes().is_empty() and reply.is_closed()
  })
}

test "a shutdown doesn't wait for an idle kiosk" {
  with_server(() => {
    expect send("kiosk", "GALLERY") == empty_gallery
    since = checkpoint()
    send_sigterm()
    expect since.exit_codes() == [0]
    expect checkpoint().at - since.at < 1000
    expect receive("kiosk") == "BYE shutdown"
  })
}

// ## Failures

test "a reveal waits for a slow disk, and other kiosks carry on meanwhile" {
  with_server(() => {
    _ = take_trials("east", 205)
    set_disk_fault(:slow(30s))
    expect send("east", "REVEAL") == ""
    expect take_trials("west", 205, stop_after: 5).size == 5
    expect send("west", "GALLERY") == empty_gallery

    set_disk_fault(:ok)
    wait(30s)
    expect receive("east").contains("\nCOUNTED yes\n")
  })
}

test "a visitor whose kiosk hangs up during their save is seen in the gallery once it ends" {
  with_server(() => {
    _ = take_trials("east", 205)
    set_disk_fault(:slow(30s))
    expect send("east", "REVEAL") == ""
    close("east")
    expect send("west", "GALLERY") == empty_gallery

    set_disk_fault(:ok)
    wait(30s)
    expect send("west", "GALLERY") == "GALLERY visitors=1 median=21.0"
  })
}

test "a reveal that waits for the disk doesn't hold up the replies before it" {
  with_server(() => {
    _ = take_trials("kiosk", 205, stop_after: 43)
    last = next_drawing("kiosk") else panic("no trial")
    set_disk_fault(:slow(30s))
    expect send("kiosk", "ANSWER 44 {last.looks_longer(205).name}\nNEXT\nREVEAL").lines()
      == [got_it, "DONE"]

    set_disk_fault(:ok)
    wait(30s)
    expect receive("kiosk").contains("\nCOUNTED yes\n")
  })
}

test "a visitor whose save is cut short by a shutdown still gets their reveal" {
  with_server(() => {
    _ = take_trials("kiosk", 205)
    set_disk_fault(:slow(30s))
    expect send("kiosk", "REVEAL") == ""

    send_sigterm()
    lines = summary(receive("kiosk"))
    expect lines[0] == "RESULT measured bias=21.0" and lines[4] == "COUNTED unknown"
    expect lines.last_items(2) == ["END", "BYE shutdown"]
  })
}

// ## Failures, with groups

test "OPEN and CLOSE wait for a slow disk, and other kiosks carry on meanwhile" {
  with_server(() => {
    open(["elm"])
    set_disk_fault(:slow(30s))
    (request, reply) = each(("OPEN ash", "OPENED ash"), ("CLOSE elm", "CLOSED elm"))
    expect send("east", request) == ""
    expect take_trials("west", 205, stop_after: 5, group: "elm").size == 5
    expect send("west", "GROUPS") == "{empty_group("elm")}\nEND"

    set_disk_fault(:ok)
    wait(30s)
    expect receive("east") == reply
  })
}

// ## The two minutes, on a slow disk

// Sends a request that saves, and makes each sync that begins in the next `delay` take that long.
// Returns the reply, once it has come and `meanwhile` has ended. After a minute the store syncs
// again with a call that blocks, which stops the whole scene. So the save may take longer than
// `delay`, and here it holds up every kiosk, as a disk that stopped the whole server would.
fn send_slowly(kiosk: Str, request: Str, delay: Duration, meanwhile: fn()) -> Text {
  set_disk_fault(:slow(delay))
  expect write_bytes(kiosk, "{request}\n", 100ms).bytes().is_empty()
  _ = tasks.all(meanwhile, () => {
    wait(delay - 1s)
    set_disk_fault(:ok)
  })

  write_bytes(kiosk, "", 1h).bytes().utf8_lossy().trim_end()
}

// Starts a visit, and thinks about each trial for `pace`.
fn take_trials_at_pace(kiosk: Str, bias: Int, pace: Duration) {
  start_visit(kiosk)
  feedback = answer_each(kiosk, drawing => {
    wait(pace)
    drawing.looks_longer(bias)
  })

  expect feedback.all(line => line.starts_with("FEEDBACK "))
}

fn is_counted_at(reply: Str, percent: Str) -> Bool {
  reply.starts_with("RESULT measured bias={percent}\n") and reply.contains("\nCOUNTED yes\n")
}

test "a visitor who keeps answering keeps their visit, however long another's reveal takes" {
  with_server(() => {
    _ = take_trials("east", 205)
    reply = send_slowly("east", "REVEAL", 200s, () => take_trials_at_pace("west", 305, 5s))
    expect is_counted_at(reply, "21.0")
    expect is_counted_at(send("west", "REVEAL"), "30.9")
    expect send("west", "GALLERY") == "GALLERY visitors=2 median=21.0"
  })
}

test "a slow OPEN ends neither its own kiosk's visit nor one that's ready for its reveal" {
  with_server(() => {
    _ = take_trials("west", 305, stop_after: 43)
    _ = take_trials("east", 205, stop_after: 10)
    reply = send_slowly("east", "OPEN ash", 200s, () => {
      wait(55s)
      expect answer_trials("west", 305).size == 1
      wait(10s)
      expect is_counted_at(write_bytes("west", "REVEAL\n", 1h).bytes().utf8_lossy(), "30.9")
    })

    expect reply == "OPENED ash"
    expect next_drawing("east")?.number == 11
  })
}

test "a visitor who walks away during a slow save still loses their visit" {
  with_server(() => {
    _ = take_trials("east", 205)
    start_visit("north")
    expect is_counted_at(send_slowly("east", "REVEAL", 200s, () => {}), "21.0")
    wait(125s)
    expect send("north", "NEXT") == "ERR no_visit"
  })
}

test "a slow OPEN pauses its kiosk's two minutes, and doesn't restart them" {
  with_server(() => {
    _ = take_trials("kiosk", 205, stop_after: 10)
    wait(100s)
    expect send_slowly("kiosk", "OPEN ash", 30s, () => {}) == "OPENED ash"
    wait(10s)
    expect next_drawing("kiosk")?.number == 11
    wait(15s)
    expect send("kiosk", "NEXT") == "ERR no_visit"
  })
}

test "a visitor who walks away loses their visit on time, while another kiosk saves" {
  with_server(() => {
    start_visit("north")
    wait(80s)
    expect send_slowly("east", "OPEN ash", 25s, () => {}) == "OPENED ash"
    wait(10s)
    expect next_drawing("north")?.number == 1
    wait(5s)
    expect send("north", "NEXT") == "ERR no_visit"
  })
}

type Seconds = Int where 1 <= it <= 200

type Happening =
  | thinks(Seconds)
  | answers
  | own_save(Seconds)    // The visitor's kiosk waits for a disk that's this slow.
  | other_save(Seconds)  // Another kiosk does, and the visitor thinks unless they're held up too.

// Returns how long the scene ran for meanwhile, which leaves out any time that it was stopped.
fn time_slow_save(kiosk: Str, name: Str, delay: Duration) -> Duration {
  set_disk_fault(:slow(delay))
  (ran, _) = tasks.all(
    () => {
      var waited = 0s, reply = write_bytes(kiosk, "OPEN {name}\n", 1s).bytes()
      while reply.is_empty() {
        waited += 1s
        reply = write_bytes(kiosk, "", 1s).bytes()
      }

      expect reply == "OPENED {name}\n"
      waited
    },
    () => {
      wait(delay - 500ms)
      set_disk_fault(:ok)
    },
  )

  ran
}

test "however saves fall, a visit is lost just when its visitor has had two minutes to answer" (
  happenings: [Happening; 6],
) {
  set_time_limit(120s)
  with_server(() => {
    start_visit("east")

    // Each step's time is only known to within two seconds.
    var had = 0s, margin = 0s
    for at, happening in happenings {
      margin += 2s
      match happening {
        :thinks(seconds) => {
          wait(1s * seconds)
          had += 1s * seconds
        }
        :answers => {
          expect answer_trials("east", 205, stop_after: 1)[0].starts_with("FEEDBACK ")
          had = 0s
          margin = 2s
        }
        :own_save(seconds) => _ = time_slow_save("east", "class-{at}", 1s * seconds)
        :other_save(seconds) => had += time_slow_save("west", "class-{at}", 1s * seconds)
      }

      if send("east", "NEXT") == "ERR no_visit" {
        expect had + margin >= 2m
        return
      }

      expect had - margin < 2m
    }
  })
}

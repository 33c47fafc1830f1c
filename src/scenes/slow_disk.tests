// A disk that is slow. A sync that blocks stops a whole scene, so test/busy_disk.stet and
// slow/hung_disk.stet try that on the built server.
import tasks
import server/scenarios { close, send_sigterm, set_disk_fault, wait }
import ./client {
  answer_each, answer_trials, empty_gallery, empty_group, got_it, is_counted_at, next_drawing, open,
  receive, send, start_visit, summary, take_trials, with_server,
}

with scenarios

// ## Who waits

test "a reveal waits for a slow disk, and other kiosks carry on meanwhile" {
  with_server(() => {
    _ = take_trials("east", 205)
    set_disk_fault(:slow(30s))
    expect send("east", "REVEAL") == ""
    expect take_trials("west", 205, stop_after: 5).size == 5
    expect send("west", "GALLERY") == empty_gallery

    set_disk_fault(:ok)
    wait(30s)
    expect receive("east").contains("\nCOUNTED yes\n")
  })
}

test "OPEN and CLOSE wait for a slow disk, and other kiosks carry on meanwhile" {
  with_server(() => {
    open(["elm"])
    set_disk_fault(:slow(30s))
    (request, reply) = each(("OPEN ash", "OPENED ash"), ("CLOSE elm", "CLOSED elm"))
    expect send("east", request) == ""
    expect take_trials("west", 205, stop_after: 5, group: "elm").size == 5
    expect send("west", "GROUPS") == "{empty_group("elm")}\nEND"

    set_disk_fault(:ok)
    wait(30s)
    expect receive("east") == reply
  })
}

test "a reveal that waits for the disk doesn't hold up the replies before it" {
  with_server(() => {
    _ = take_trials("kiosk", 205, stop_after: 43)
    last = next_drawing("kiosk") else panic("no trial")
    set_disk_fault(:slow(30s))
    expect send("kiosk", "ANSWER 44 {last.looks_longer(205).name}\nNEXT\nREVEAL").lines()
      == [got_it, "DONE"]

    set_disk_fault(:ok)
    wait(30s)
    expect receive("kiosk").contains("\nCOUNTED yes\n")
  })
}

test "a visitor whose kiosk hangs up during their save is seen in the gallery once it ends" {
  with_server(() => {
    _ = take_trials("east", 205)
    set_disk_fault(:slow(30s))
    expect send("east", "REVEAL") == ""
    close("east")
    expect send("west", "GALLERY") == empty_gallery

    set_disk_fault(:ok)
    wait(30s)
    expect send("west", "GALLERY") == "GALLERY visitors=1 median=21.0"
  })
}

test "a visitor whose save is cut short by a shutdown still gets their reveal" {
  with_server(() => {
    _ = take_trials("kiosk", 205)
    set_disk_fault(:slow(30s))
    expect send("kiosk", "REVEAL") == ""

    send_sigterm()
    lines = summary(receive("kiosk"))
    expect lines[0] == "RESULT measured bias=21.0" and lines[4] == "COUNTED unknown"
    expect lines.last_items(2) == ["END", "BYE shutdown"]
  })
}

test "an OPEN or a CLOSE that is cut short by a shutdown is UNSURE" {
  with_server(() => {
    open(["elm"])
    set_disk_fault(:slow(30s))
    (request, name) = each(("OPEN", "ash"), ("CLOSE", "elm"))
    expect send("kiosk", "{request} {name}", timeout: 5s) == ""

    send_sigterm()
    expect receive("kiosk").lines() == ["UNSURE {name}", "BYE shutdown"]
  })
}

// ## The two minutes

data SlowSave {
  reply: Text,
  ran_for: Duration,  // How long it waited, leaving out any time that the scene was stopped.
}

fn do_nothing() {}

fn wait_for_reply(kiosk: Str) -> SlowSave {
  for seconds in 0..3_600 {
    reply = receive(kiosk)
    if reply != "" { return SlowSave { reply, ran_for: 1s * seconds } }
  }

  panic("no reply came in an hour")
}

// Sends a request that saves, and makes each sync that begins in the next `delay` take that long.
// Returns once the reply has come and `meanwhile` has ended. After a minute the store syncs again
// with a call that blocks, which stops the whole scene. So the save may take longer than `delay`,
// and here it holds up every kiosk, as a disk that stopped the whole server would.
fn send_slowly(
  kiosk: Str,
  request: Str,
  delay: Duration,
  meanwhile: fn() = do_nothing,
) -> SlowSave {
  set_disk_fault(:slow(delay))
  expect send(kiosk, request, timeout: 100ms) == ""
  (save, _, _) = tasks.all(() => wait_for_reply(kiosk), meanwhile, () => {
    wait(delay - 600ms)
    set_disk_fault(:ok)
  })

  save
}

// Starts a visit, and thinks about each trial for `pace`.
fn take_trials_at_pace(kiosk: Str, bias: Int, pace: Duration) {
  start_visit(kiosk)
  feedback = answer_each(kiosk, drawing => {
    wait(pace)
    drawing.looks_longer(bias)
  })

  expect feedback.all(line => line.starts_with("FEEDBACK "))
}

test "a visitor who keeps answering keeps their visit, however long another's reveal takes" {
  with_server(() => {
    _ = take_trials("east", 205)
    save = send_slowly("east", "REVEAL", 200s, () => take_trials_at_pace("west", 305, 5s))
    expect is_counted_at(save.reply, "21.0")
    expect is_counted_at(send("west", "REVEAL"), "30.9")
    expect send("west", "GALLERY") == "GALLERY visitors=2 median=21.0"
  })
}

test "a slow OPEN ends neither its own kiosk's visit nor one that's ready for its reveal" {
  with_server(() => {
    _ = take_trials("west", 305, stop_after: 43)
    _ = take_trials("east", 205, stop_after: 10)
    save = send_slowly("east", "OPEN ash", 200s, () => {
      wait(55s)
      expect answer_trials("west", 305).size == 1
      wait(10s)
      expect is_counted_at(send("west", "REVEAL", timeout: 1h), "30.9")
    })

    expect save.reply == "OPENED ash"
    expect next_drawing("east")?.number == 11
  })
}

test "a visitor who walks away during a slow save still loses their visit" {
  with_server(() => {
    _ = take_trials("east", 205)
    start_visit("north")
    expect is_counted_at(send_slowly("east", "REVEAL", 200s).reply, "21.0")
    wait(125s)
    expect send("north", "NEXT") == "ERR no_visit"
  })
}

test "a slow OPEN pauses its kiosk's two minutes, and doesn't restart them" {
  with_server(() => {
    _ = take_trials("kiosk", 205, stop_after: 10)
    wait(100s)
    expect send_slowly("kiosk", "OPEN ash", 30s).reply == "OPENED ash"
    wait(10s)
    expect next_drawing("kiosk")?.number == 11
    wait(15s)
    expect send("kiosk", "NEXT") == "ERR no_visit"
  })
}

test "a visitor who walks away loses their visit on time, while another kiosk saves" {
  with_server(() => {
    start_visit("north")
    wait(80s)
    expect send_slowly("east", "OPEN ash", 25s).reply == "OPENED ash"
    wait(10s)
    expect next_drawing("north")?.number == 1
    wait(5s)
    expect send("north", "NEXT") == "ERR no_visit"
  })
}

type Seconds = Int where 1 <= it <= 200

type Happening =
  | thinks(Seconds)
  | answers
  | own_save(Seconds)    // The visitor's kiosk waits for a disk that's this slow.
  | other_save(Seconds)  // Another kiosk does, and the visitor thinks unless they're held up too.

fn open_slowly(kiosk: Str, name: Str, seconds: Seconds) -> Duration {
  save = send_slowly(kiosk, "OPEN {name}", 1s * seconds)
  expect save.reply == "OPENED {name}"
  save.ran_for
}

test "however saves fall, a visit is lost just when its visitor has had two minutes to answer" (
  happenings: [Happening; 6],
) {
  set_time_limit(120s)
  with_server(() => {
    start_visit("east")

    // Each step's time is only known to within two seconds.
    var had = 0s, margin = 0s
    for at, happening in happenings {
      margin += 2s
      match happening {
        :thinks(seconds) => {
          wait(1s * seconds)
          had += 1s * seconds
        }
        :answers => {
          expect answer_trials("east", 205, stop_after: 1)[0].starts_with("FEEDBACK ")
          had = 0s
          margin = 2s
        }
        :own_save(seconds) => _ = open_slowly("east", "class-{at}", seconds)
        :other_save(seconds) => had += open_slowly("west", "class-{at}", seconds)
      }

      if send("east", "NEXT") == "ERR no_visit" {
        expect had + margin >= 2m
        return
      }

      expect had - margin < 2m
    }
  })
}

// Crashes, power failures, and a disk that is full or fails. slow_disk.tests has one that is slow.
import server/scenarios { power_loss, set_disk_fault, start }
import ./client {
  about_group, empty_gallery, empty_group, next_drawing, open, play_visit, send, send_at_once,
  summary, take_trials, with_server,
}

with scenarios

// ## Counting a visitor

test "the gallery survives a power failure, and a visit that was under way doesn't" {
  with_server(() => {
    expect play_visit("east", 205).contains("\nCOUNTED yes\n")
    _ = take_trials("west", 305)

    power_loss()
    start([])
    expect send("west again", "REVEAL") == "ERR no_visit"
    expect send("west again", "GALLERY") == "GALLERY visitors=1 median=21.0"
  })
}

test "a visitor still gets their reveal when the disk is full" {
  with_server(() => {
    _ = play_visit("kiosk", 205)
    set_disk_fault(:full)
    expect summary(play_visit("kiosk", 205))[3..5]
      == ["EARLIER visitors=1 median=21.0 lower=0 same=1 higher=0", "COUNTED no"]

    set_disk_fault(:ok)
    expect send("kiosk", "REVEAL") == "ERR no_visit"
    expect play_visit("kiosk", 205).contains("\nCOUNTED yes\n")
    expect send("kiosk", "GALLERY") == "GALLERY visitors=2 median=21.0"
  })
}

test "a visitor whose save couldn't be synced isn't told that they weren't counted" {
  with_server(() => {
    _ = play_visit("kiosk", 205)
    _ = take_trials("kiosk", 305)
    set_disk_fault(:error)
    expect summary(send("kiosk", "REVEAL"))[3..5]
      == ["EARLIER visitors=1 median=21.0 lower=1 same=0 higher=0", "COUNTED unknown"]
  })
}

test "a member whose save fails is still compared with their group, if it's open" {
  with_server(() => {
    open(["elm"])
    _ = play_visit("kiosk", 105)
    _ = play_visit("kiosk", 205, "elm")
    _ = take_trials("kiosk", 305, group: "elm")
    is_replaced = each(false, true)
    if is_replaced {
      expect send("teacher", "CLOSE elm\nOPEN elm") == "CLOSED elm\nOPENED elm"
    }

    is_full = each(true, false)
    set_disk_fault(if is_full { :full } else { :error })
    reply = send("kiosk", "REVEAL")
    expect reply.contains("\nEARLIER visitors=2 median=10.8 lower=2 same=0 higher=0\n")
    expect reply.contains(if is_full { "\nCOUNTED no\n" } else { "\nCOUNTED unknown\n" })
    peers: List<Text> = [
      "PEERS group=elm visitors=1 median=21.0 lower=1 same=0 higher=0",
      "SAY Of 1 earlier visitor in your group, 1 had a lower bias than yours and 0 a higher one.",
    ]
    expect about_group(reply) == if is_replaced { [] } else { peers }
  })
}

// This runs many times, each with a different fault inside `simulate`: a crash, a power loss, a
// full disk or a failed sync, at each write and sync in turn.
test "whatever fails, a visitor is counted once at most, and COUNTED tells the truth" {
  with_server(() => {
    _ = take_trials("kiosk", 205)
    reply = simulate(() => send("kiosk", "REVEAL"))

    gallery = send("other", "GALLERY")
    was_counted = gallery == "GALLERY visitors=1 median=21.0"
    expect was_counted or gallery == empty_gallery
    expect not reply.contains(if was_counted { "COUNTED no" } else { "COUNTED yes" })
  })
}

test "whatever fails as two visitors finish at once, each one's COUNTED tells the truth" {
  with_server(() => {
    for i, bias in [205, 305] { _ = take_trials("kiosk-{i}", bias) }
    reveals = simulate(() => send_at_once(["REVEAL", "REVEAL"]))

    were_counted = match send("other", "GALLERY") {
      client.empty_gallery => [false, false]
      "GALLERY visitors=1 median=21.0" => [true, false]
      "GALLERY visitors=1 median=30.9" => [false, true]
      "GALLERY visitors=2 median=21.0" => [true, true]
      other => panic("wrong gallery: {other}")
    }

    for i, reply in reveals {
      expect not reply.contains(if were_counted[i] { "COUNTED no" } else { "COUNTED yes" })
    }
  })
}

test "whatever fails, a member is in both the gallery and their group, or in neither" {
  with_server(() => {
    open(["elm"])
    _ = take_trials("kiosk", 205, group: "elm")
    reply = simulate(() => send("kiosk", "REVEAL"))

    figures = send("other", "GALLERY\nGROUPS")
    was_counted = figures == "GALLERY visitors=1 median=21.0\nGROUP elm visitors=1 median=21.0\nEND"
    expect was_counted or figures == "{empty_gallery}\n{empty_group("elm")}\nEND"
    expect not reply.contains(if was_counted { "COUNTED no" } else { "COUNTED yes" })
  })
}

// ## Opening and closing a group

test "a full disk refuses OPEN and CLOSE, and changes nothing" {
  with_server(() => {
    open(["elm"])
    set_disk_fault(:full)
    for request in ["OPEN ash", "CLOSE elm"] { expect send("kiosk", request) == "ERR not_saved" }
    expect send("kiosk", "OPEN elm") == "ERR group_exists"

    set_disk_fault(:ok)
    expect send("kiosk", "GROUPS") == "{empty_group("elm")}\nEND"
    expect send("kiosk", "OPEN ash") == "OPENED ash"
  })
}

test "an OPEN or a CLOSE that couldn't be synced is UNSURE, and the visit carries on" {
  with_server(() => {
    open(["elm"])
    _ = take_trials("kiosk", 205, stop_after: 10)
    set_disk_fault(:error)
    (request, name) = each(("OPEN", "ash"), ("CLOSE", "elm"))
    expect send("kiosk", "{request} {name}") == "UNSURE {name}"
    expect next_drawing("kiosk")?.number == 11

    // Nobody can join a group that may not exist, and the next change isn't even tried.
    expect send("kiosk", "START ash") == "ERR no_group"
    expect send("kiosk", "OPEN elm") == "ERR not_saved"
  })
}

test "whatever fails as one group opens and another closes, both replies tell the truth" {
  with_server(() => {
    open(["elm", "oak"])
    _ = play_visit("kiosk", 205, "elm")
    replies = simulate(() => send_at_once(["OPEN ash", "CLOSE elm"]))

    listed = send("other", "GROUPS").lines().map(line => "{line}")
    is_ash_open = listed.has(empty_group("ash"))
    is_elm_open = listed.has("GROUP elm visitors=1 median=21.0")
    expect listed[Int(is_ash_open) + Int(is_elm_open)..] == [empty_group("oak"), "END"]
    expect not replies[0].contains(if is_ash_open { "ERR" } else { "OPENED" })
    expect not replies[1].contains(if is_elm_open { "CLOSED" } else { "ERR" })
    expect send("other", "GALLERY") == "GALLERY visitors=1 median=21.0"
  })
}

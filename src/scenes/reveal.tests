// What a visitor is told at the end.
import server/scenarios { send_sigterm, start }
import ../lengths { Figure }
import ../trial { Place }
import ../visitors { guess_top, Pusher }
import ./client {
  answer_carelessly, answer_each, empty_gallery, empty_group, lines_of, next_drawing, open,
  play_visit, send, start_visit, summary, take_trials, with_server,
}

with scenarios

test "the reveal gives the bias, and the lengths that looked equal" {
  with_server(() => {
    _ = take_trials("kiosk", 205)
    expect summary(send("kiosk", "REVEAL")) == [
      "RESULT measured bias=21.0",
      "CHECKS taken=8 failed=0",
      "MATCH top=arrowheads:1210 bottom=tails:1000",
      "EARLIER visitors=0 median=none lower=0 same=0 higher=0",
      "COUNTED yes",
      "SAY The lines looked equal to you when the one with arrowheads was really 21.0% longer.",
      "SAY You're the first visitor to be measured here.",
      "END",
    ]
    expect send("kiosk", "REVEAL") == "ERR no_visit"
    expect send("kiosk", "GALLERY") == "GALLERY visitors=1 median=21.0"
  })
}

test "a visitor who is fooled the opposite way is told so on every line" {
  with_server(() => {
    _ = play_visit("kiosk", -395)
    expect summary(play_visit("kiosk", -45)) == [
      "RESULT measured bias=-5.2",
      "CHECKS taken=8 failed=0",
      "MATCH top=arrowheads:948 bottom=tails:1000",
      "EARLIER visitors=1 median=-39.0 lower=1 same=0 higher=0",
      "COUNTED yes",
      "SAY The lines looked equal to you when the one with arrowheads was really 5.2% shorter.",
      "SAY Of 1 earlier visitor, 1 had a lower bias than yours and 0 a higher one."
        + " The typical bias is -39.0%.",
      "END",
    ]
  })
}

test "there's no reveal before the last answer, and asking doesn't spoil the visit" {
  with_server(() => {
    expect send("kiosk", "REVEAL") == "ERR no_visit"
    answered = each(0, 4, 43)
    _ = take_trials("kiosk", 205, stop_after: answered)
    expect send("kiosk", "REVEAL") == "ERR unfinished"
    expect next_drawing("kiosk")?.number == answered + 1
  })
}

test "each SAW line repeats what was drawn and what was picked" {
  with_server(() => {
    start_visit("kiosk")
    var expected = List<Text>()
    _ = answer_each("kiosk", drawing => {
      picked: Place = if drawing.number % 3 == 0 { :top } else { :bottom }
      kind = if drawing.is_obvious() { "check" } else { "staircase" }
      if not drawing.is_practice {
        expected.push("SAW {drawing.number} {kind} {lines_of(drawing)} picked={picked.name}")
      }

      picked
    })

    expect expected.size >= 40
    reply = send("kiosk", "REVEAL")
    expect reply.lines().filter(line => line.starts_with("SAW ")).join("\n") == expected.join("\n")
  })
}

// ## Inconclusive visits

test "a visitor who always taps the top line is shown every test trial, but gets no bias" {
  with_server(() => {
    start_visit("kiosk")
    var drawn = List<Text>()
    _ = answer_each("kiosk", drawing => {
      if not drawing.is_practice {
        drawn.push("{drawing.number} {lines_of(drawing)} picked=top")
      }

      :top
    })

    reply = send("kiosk", "REVEAL")
    expect summary(reply) == [
      "RESULT inconclusive reason=failed_checks",
      "CHECKS taken=8 failed=4",
      "COUNTED no",
      "SAY We couldn't measure your illusion, as some easy pairs were missed. Try again!",
      "END",
    ]
    expect send("kiosk", "GALLERY") == empty_gallery

    seen = reply.lines().filter_map(line => line.strip_prefix("SAW "))
    expect seen.count(line => line.contains(" check ")) == 8
    expect seen.map(line => line.replace(" check ", " ").replace(" staircase ", " ")) == drawn
  })
}

test "a visitor who fails two checks is told so, even if their staircases disagree" {
  with_server(() => {
    start_visit("kiosk")
    expect answer_carelessly("kiosk", 2, guess_top) == 44
    expect summary(send("kiosk", "REVEAL"))[..3]
      == ["RESULT inconclusive reason=failed_checks", "CHECKS taken=8 failed=2", "COUNTED no"]
  })
}

test "a visitor whose answers never settle isn't counted" {
  with_server(() => {
    expect summary(play_visit("kiosk", 900)) == [
      "RESULT inconclusive reason=unsettled",
      "CHECKS taken=8 failed=0",
      "COUNTED no",
      "SAY We couldn't measure your illusion, as your answers didn't settle on one length."
        + " Try again!",
      "END",
    ]
    expect send("kiosk", "GALLERY") == empty_gallery
  })
}

test "a member who keeps pushing past an end of the range gets no bias, and isn't counted" {
  with_server(() => {
    open(["oak-5"])
    start_visit("kiosk", "oak-5")
    (failed, reason, why) = each(
      (0, "unsettled", "your answers didn't settle on one length"),
      (2, "failed_checks", "some easy pairs were missed"),
    )
    var visitor = Pusher { figure: each(Figure.all) }
    _ = answer_carelessly("kiosk", failed, drawing => visitor.pick(drawing))

    expect summary(send("kiosk", "REVEAL")) == [
      "RESULT inconclusive reason={reason}",
      "CHECKS taken=8 failed={failed}",
      "COUNTED no",
      "SAY We couldn't measure your illusion, as {why}. Try again!",
      "END",
    ]
    expect send("kiosk", "GALLERY\nGROUPS").lines() == [empty_gallery, empty_group("oak-5"), "END"]
  })
}

test "a visitor whose staircases disagree gets no bias, and isn't counted" {
  with_server(() => {
    _ = play_visit("kiosk", 205)
    failed = each(0, 1)
    start_visit("kiosk")
    expect answer_carelessly("kiosk", failed, guess_top) == 44

    reply = send("kiosk", "REVEAL")
    lines = reply.lines()
    expect lines[..4] == [
      "RESULT inconclusive reason=inconsistent",
      "CHECKS taken=8 failed={failed}",
      "COUNTED no",
      "SAY We couldn't measure your illusion, as your answers pointed to two different lengths."
        + " Try again!",
    ]
    expect lines[4..44].all(line => line.starts_with("SAW ")) and lines[44..] == ["END"]
    expect send("kiosk", "REVEAL") == "ERR no_visit"
    expect send("kiosk", "GALLERY") == "GALLERY visitors=1 median=21.0"

    send_sigterm()
    start([])
    expect send("kiosk again", "GALLERY") == "GALLERY visitors=1 median=21.0"
  })
}

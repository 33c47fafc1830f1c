// The reminder to tap the longer line.
import tasks
import server/scenarios { wait }
import ./client {
  answer_each, answer_trials, chart_of, empty_gallery, got_it, next_drawing, not_quite, open,
  reminder, send, start_visit, summary, take_trials, with_server, yes,
}

with scenarios

fn tap_shorter(kiosk: Str) -> Text { answer_each(kiosk, 1, drawing => drawing.shorter())[0] }

fn tap_longer(kiosk: Str) -> Text { answer_each(kiosk, 1, drawing => drawing.longer())[0] }

test "the second miss and each later one get the reminder" {
  with_server(() => {
    start_visit("kiosk")
    expect tap_shorter("kiosk") == not_quite
    expect tap_shorter("kiosk") == reminder
    expect tap_longer("kiosk") == yes
    expect tap_shorter("kiosk") == reminder
  })
}

test "the misses needn't be in a row" {
  with_server(() => {
    start_visit("kiosk")
    expect tap_shorter("kiosk") == not_quite
    expect tap_longer("kiosk") == yes
    expect tap_longer("kiosk") == yes
    expect tap_shorter("kiosk") == reminder
  })
}

test "a second tap isn't a miss, and requests that leave the visit leave its misses" {
  with_server(() => {
    start_visit("kiosk")
    first = next_drawing("kiosk") else panic("no trial")
    expect tap_longer("kiosk") == yes
    expect send("kiosk", "ANSWER 1 {first.shorter().name}") == "ERR wrong_trial"
    expect tap_shorter("kiosk") == not_quite

    expect send("kiosk", "GALLERY") == empty_gallery
    expect send("kiosk", "CHART") == chart_of(empty_gallery, [])
    expect send("kiosk", "REVEAL") == "ERR unfinished"
    expect send("kiosk", "START ash") == "ERR no_group"
    expect send("kiosk", "START Ash") == "ERR bad_name"
    expect send("kiosk", "OPEN elm\nCLOSE elm\nGROUPS") == "OPENED elm\nCLOSED elm\nEND"
    expect tap_shorter("kiosk") == reminder
  })
}

test "a kiosk's next visitor begins with no misses, however the last one left" {
  with_server(() => {
    open(["oak-5"])
    start_visit("kiosk")
    expect tap_shorter("kiosk") == not_quite
    expect tap_shorter("kiosk") == reminder
    match each("replaced", "abandoned", "walked away") {
      "abandoned" => expect send("kiosk", "ABANDON") == "ABANDONED"
      "walked away" => wait(2m)
      else => {}
    }

    start_visit("kiosk", each<Str?>(none, "oak-5"))
    expect tap_shorter("kiosk") == not_quite
    expect tap_shorter("kiosk") == reminder
  })
}

test "a miss at another kiosk doesn't bring the reminder, even in the same group" {
  with_server(() => {
    open(["oak-5"])
    for kiosk in ["east", "west"] { start_visit(kiosk, "oak-5") }
    expect tap_shorter("east") == not_quite
    expect tap_shorter("west") == not_quite
    expect tap_shorter("east") == reminder
    expect tap_longer("west") == yes
  })
}

test "visitors who miss at once are each reminded at their own second miss" {
  with_server(() => {
    for i in 0..2 { start_visit("kiosk-{i}") }
    replies = simulate(only: [], () => tasks.map_index(2, i => {
      [tap_shorter("kiosk-{i}"), tap_shorter("kiosk-{i}")]
    }))

    expect replies == [[not_quite, reminder], [not_quite, reminder]]
  })
}

test "a visitor who misses all of practice is still measured and counted" {
  with_server(() => {
    start_visit("kiosk")
    expect tap_shorter("kiosk") == not_quite
    for _ in 2..=4 { expect tap_shorter("kiosk") == reminder }
    expect answer_trials("kiosk", 205) == List<Text>.filled(40, got_it)

    lines = summary(send("kiosk", "REVEAL"))
    expect lines[..2] == ["RESULT measured bias=21.0", "CHECKS taken=8 failed=0"]
    expect lines.has("COUNTED yes")

    start_visit("kiosk")
    expect tap_shorter("kiosk") == not_quite
  })
}

test "a missed check gets no reminder, since nothing after practice gets a verdict" {
  with_server(() => {
    _ = take_trials("kiosk", 205, stop_after: each(0, 3, 4))
    while next_drawing("kiosk") is some(drawing) {
      feedback = tap_shorter("kiosk")
      expect (feedback == got_it) == (drawing.number > 4)
    }

    expect summary(send("kiosk", "REVEAL"))[..2]
      == ["RESULT inconclusive reason=failed_checks", "CHECKS taken=8 failed=8"]
  })
}

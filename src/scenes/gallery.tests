// Who the gallery counts, and what it says of them.
import server/scenarios { close, wait }
import ./client {
  chart_of, empty_gallery, play_visit, send, send_at_once, summary, take_trials, with_server,
}

with scenarios

test "a visitor is compared with the earlier ones, and not with themselves" {
  with_server(() => {
    for bias in [305, -45, 205, 105] { _ = play_visit("east", bias) }
    lines = summary(play_visit("west", 205))
    expect lines.has("EARLIER visitors=4 median=10.8 lower=2 same=1 higher=1")
    expect lines.has(
      "SAY Of 4 earlier visitors, 2 had a lower bias than yours and 1 a higher one."
        + " The typical bias is 10.8%."
    )
    expect send("east", "GALLERY") == "GALLERY visitors=5 median=21.0"
  })
}

test "the gallery keeps the bias that was revealed, even if it's negative or extreme" {
  with_server(() => {
    (bias, percent) = each((-395, "-39.0"), (-45, "-5.2"), (795, "79.0"))
    expect summary(play_visit("kiosk", bias))[0] == "RESULT measured bias={percent}"
    expect send("kiosk", "GALLERY") == "GALLERY visitors=1 median={percent}"
  })
}

test "visitors who finish at once are each counted, one after another" {
  with_server(() => {
    for i in 0..3 { _ = take_trials("kiosk-{i}", 205) }
    reveals = simulate(only: [], () => send_at_once(["REVEAL"; 3]))
    expect reveals.map(reply => summary(reply)[3]).sorted() == [
      "EARLIER visitors=0 median=none lower=0 same=0 higher=0",
      "EARLIER visitors=1 median=21.0 lower=0 same=1 higher=0",
      "EARLIER visitors=2 median=21.0 lower=0 same=2 higher=0",
    ]
    expect send("other", "GALLERY") == "GALLERY visitors=3 median=21.0"
  })
}

test "a chart lists every bar, with each visitor in the one that holds their bias" {
  with_server(() => {
    expect send("kiosk", "CHART") == chart_of(empty_gallery, [])
    for bias in [-395, -45, 205, 205, 795] { _ = play_visit("kiosk", bias) }
    expect send("kiosk", "CHART")
      == chart_of("GALLERY visitors=5 median=21.0", [-40, -10, 20, 20, 75])
  })
}

// ## Visitors who leave

test "an abandoned visit isn't counted, even if every trial was answered" {
  with_server(() => {
    _ = take_trials("kiosk", 205, stop_after: each(4, 20, 60))
    match each("ABANDON", "START", "nonsense", "hang up") {
      "hang up" => close("kiosk")
      request => _ = send("kiosk", request)
    }

    expect not send("kiosk", "REVEAL").contains("RESULT")
    expect send("other", "GALLERY") == empty_gallery
  })
}

test "a visit is abandoned after two minutes with no answer, however busy its kiosk is" {
  with_server(() => {
    _ = take_trials("kiosk", 205, stop_after: each(0, 20, 60))
    wait(110s)
    expect send("kiosk", "NEXT") != "ERR no_visit"
    expect send("kiosk", "ANSWER 99 top") == "ERR wrong_trial"

    wait(10s)
    for request in ["NEXT", "ANSWER 21 top", "REVEAL"] {
      expect send("kiosk", request) == "ERR no_visit"
    }

    expect send("kiosk", "GALLERY") == empty_gallery
    expect play_visit("kiosk", 205).contains("\nCOUNTED yes\n")
  })
}

test "a slow visitor gets two more minutes with each answer" {
  with_server(() => {
    _ = send("kiosk", "START")
    for number in 1..=3 {
      wait(110s)
      expect send("kiosk", "ANSWER {number} top").starts_with("FEEDBACK ")
    }
  })
}

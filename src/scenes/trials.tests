// Taking the trials, one at a time.
import server/scenarios { power_loss, start }
import ./client {
  answer_each, got_it, next_drawing, not_quite, send, start_visit, take_trials, with_server, yes,
}

with scenarios

test "practice gets a verdict, and every later answer gets the same words" {
  with_server(() => {
    feedback = take_trials("kiosk", 205)
    expect feedback.size == 44
    expect feedback[..4].all(line => line == yes)
    expect feedback[4..].all(line => line == got_it)
    expect send("kiosk", "ANSWER 45 top") == "ERR wrong_trial"
  })
}

test "a trial is repeated until it's answered, and a second tap is refused" {
  with_server(() => {
    _ = send("kiosk", "START")
    first = next_drawing("kiosk") else panic("no trial")
    expect next_drawing("kiosk") == first

    answer = "ANSWER 1 {first.shorter().name}"
    expect send("kiosk", "{answer}\n{answer}").lines() == [not_quite, "ERR wrong_trial"]
    expect next_drawing("kiosk")?.number == 2
  })
}

test "each kiosk has its own visit, which START replaces and ABANDON ends" {
  with_server(() => {
    _ = take_trials("east", 205, stop_after: 6)
    expect send("west", "NEXT") == "ERR no_visit"
    expect send("west", "ANSWER 7 top") == "ERR no_visit"
    expect send("west", "ABANDON") == "ABANDONED"
    expect next_drawing("east")?.number == 7

    _ = send("east", "START")
    expect next_drawing("east")?.number == 1
    expect send("east", "ABANDON") == "ABANDONED"
    expect send("east", "NEXT") == "ERR no_visit"
  })
}

// Plays a visit, and returns the numbers of its checks.
fn check_numbers(kiosk: Str) -> List<Int> {
  start_visit(kiosk)
  var numbers = List<Int>()
  _ = answer_each(kiosk, drawing => {
    if drawing.is_check() { numbers.push(drawing.number) }
    drawing.looks_longer(205)
  })

  numbers
}

test "the checks move for the next visitor, at another kiosk, and after a restart" {
  with_server(() => {
    var orders = ["east", "east", "west"].map(kiosk => check_numbers(kiosk))
    power_loss()
    start([])
    orders.push(check_numbers("east again"))
    expect orders.all(numbers => numbers.size == 8)
    expect Set.of(orders).size == 4
  })
}

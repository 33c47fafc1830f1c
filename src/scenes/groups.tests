// Opening, listing and closing groups.
import server/scenarios { kill, power_loss, start, wait }
import ./client {
  chart_of, empty_group, next_drawing, send, send_at_once, take_trials, with_server,
}

with scenarios

test "a group is opened once, for every kiosk, until any of them closes it" {
  with_server(() => {
    expect send("east", "GROUPS") == "END"
    expect send("east", "OPEN oak-5") == "OPENED oak-5"
    expect send("west", "OPEN oak-5") == "ERR group_exists"
    for word in ["START", "CLOSE", "CHART"] { expect send("east", "{word} elm") == "ERR no_group" }

    expect send("east", "OPEN elm") == "OPENED elm"
    expect send("west", "GROUPS").lines() == [empty_group("elm"), empty_group("oak-5"), "END"]
    expect send("west", "CHART elm") == chart_of(empty_group("elm"), [])

    expect send("west", "CLOSE elm") == "CLOSED elm"
    expect send("east", "CHART elm") == "ERR no_group"
    expect send("east", "GROUPS").lines() == [empty_group("oak-5"), "END"]
  })
}

test "groups are listed in byte order of names" {
  with_server(() => {
    longest = "z".repeat(20)
    for name in ["b", longest, "9", "aa", "a-", "10", "a", "-"] {
      expect send("kiosk", "OPEN {name}") == "OPENED {name}"
    }

    sorted: List<Text> = ["-", "10", "9", "a", "a-", "aa", "b", longest]
    expect send("kiosk", "GROUPS") == (sorted.map(name => empty_group(name)) + ["END"]).join("\n")
  })
}

test "a word that isn't a name is refused, and the kiosk stays connected" {
  with_server(() => {
    for request in ["OPEN", "START", "CLOSE", "CHART"] {
      for word in ["Oak", "oak_5", "a".repeat(21), "é", "/", ":", "`", "\{", ",", "."] {
        expect send("kiosk", "{request} {word}") == "ERR bad_name"
      }
    }

    expect send("kiosk", "GROUPS") == "END"
  })
}

test "too many words or too few is a bad request, even with a bad name" {
  with_server(() => {
    line =
      each("OPEN", "CLOSE", "OPEN oak 5", "START oak 5", "CLOSE Oak 5", "CHART oak 5", "GROUPS oak")
    expect send("kiosk", line) == "BYE bad_request"
  })
}

test "a hundred groups can be open, and they survive a crash" {
  with_server(() => {
    names = List.filled_by(98, i => "class-{i.zero_pad(2)}")
    for name in names + ["elm", "oak-5"] { expect send("kiosk", "OPEN {name}") == "OPENED {name}" }
    expect send("kiosk", "OPEN ash") == "ERR too_many_groups"
    expect send("kiosk", "OPEN elm") == "ERR group_exists"
    expect send("kiosk", "CLOSE elm") == "CLOSED elm"
    expect send("kiosk", "OPEN ash") == "OPENED ash"

    if each(true, false) { kill() } else { power_loss() }
    start([])
    listed = (["ash"] + names + ["oak-5"]).map(name => empty_group(name))
    expect send("kiosk again", "GROUPS") == (listed + ["END"]).join("\n")
    expect send("kiosk again", "OPEN elm") == "ERR too_many_groups"
  })
}

test "of two kiosks that want the last free place at once, just one gets it" {
  with_server(() => {
    names = List.filled_by(99, i => "class-{i}")
    _ = send("teacher", names.map(name => "OPEN {name}").join("\n"))
    (second, refusal) = each(("yew", "ERR group_exists"), ("ash", "ERR too_many_groups"))
    replies = simulate(only: [], () => send_at_once(["OPEN yew", "OPEN {second}"]))
    expect replies == ["OPENED yew", refusal] or replies == [refusal, "OPENED {second}"]
    expect send("teacher", "GROUPS").lines().size == 101
  })
}

test "requests about groups neither end a visit nor restart its two minutes" {
  with_server(() => {
    _ = take_trials("kiosk", 205, stop_after: 10)
    wait(110s)
    for request in ["OPEN elm", "GROUPS", "CHART", "CHART elm", "CLOSE elm"] {
      expect not send("kiosk", request).starts_with("ERR ")
    }

    expect next_drawing("kiosk")?.number == 11
    wait(10s)
    expect send("kiosk", "NEXT") == "ERR no_visit"
  })
}

// These tests run the real main on a simulated network, disk and clock.
import server/scenarios { checkpoint, send_sigterm, wait, write_bytes }

with scenarios

const empty_gallery = "GALLERY visitors=0 median=none"

fn with_server(scenario: fn()) {
  scenarios.run(main, settings: ["--listen", "127.0.0.1:8090"], scenario)
}

// Sends a request on the named kiosk's connection, which stays open. Returns the reply, which is
// empty if there wasn't one.
fn send(kiosk: Str, request: Str) -> Text {
  write_bytes(kiosk, "{request}\n", 10s).bytes().utf8_lossy().trim_end()
}

fn receive(kiosk: Str) -> Text { write_bytes(kiosk, "", 1s).bytes().utf8_lossy().trim_end() }

test "a new gallery is empty" {
  with_server(() => {
    expect send("kiosk", "GALLERY") == empty_gallery
    expect send("kiosk", "GALLERY\r") == empty_gallery
  })
}

test "a line that isn't a request closes the connection, and the lines after it aren't run" {
  with_server(() => {
    line = each<Text>("HELLO", "", "GALLERY now", "G".repeat(300))
    reply = write_bytes("stranger", "{line}\nGALLERY\n", 1s)
    expect reply.bytes() == "BYE bad_request\n"
    expect reply.is_closed()
  })
}

test "a kiosk that's silent for an hour is disconnected" {
  with_server(() => {
    expect send("kiosk", "GALLERY") == empty_gallery
    wait(59m, jumps: 5)
    expect receive("kiosk") == ""
    wait(2m, jumps: 5)
    expect receive("kiosk") == "BYE idle"
  })
}

test "a shutdown doesn't wait for an idle kiosk" {
  with_server(() => {
    expect send("kiosk", "GALLERY") == empty_gallery
    since = checkpoint()
    send_sigterm()
    expect since.exit_codes() == [0]
    expect checkpoint().at - since.at < 1000
    expect receive("kiosk") == "BYE shutdown"
  })
}

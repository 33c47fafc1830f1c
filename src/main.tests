// How the server reads lines and ends connections. These run the real main on a simulated network,
// disk and clock, as do the other scenes, which are in scenes/ by subject.
import server/scenarios { checkpoint, close, send_sigterm, wait, write_bytes }
import ./scenes/client { empty_gallery, empty_group, open, receive, send, started, with_server }

with scenarios

test "a new gallery is empty" {
  with_server(() => {
    expect send("kiosk", "GALLERY") == empty_gallery
    expect send("kiosk", "GALLERY\r") == empty_gallery
  })
}

test "a line that isn't a request closes the connection, and the lines after it aren't run" {
  with_server(() => {
    line = each<Text>("HELLO", "", "GALLERY now", "G".repeat(300))
    reply = write_bytes("stranger", "{line}\nGALLERY\n", 1s)
    expect reply.bytes() == "BYE bad_request\n"
    expect reply.is_closed()
  })
}

test "a request may be 256 bytes long, and no longer" {
  with_server(() => {
    expect send("kiosk", "GALLERY".pad_end(256)) == empty_gallery
    expect send("kiosk", "GALLERY".pad_end(257)) == "BYE bad_request"
  })
}

test "a line that's cut off by a hang-up isn't run" {
  with_server(() => {
    open(["oak", "oak-5"])
    expect write_bytes("east", "CLOSE oak", 1s).bytes().is_empty()
    close("east")
    wait(1s)
    expect send("west", "GROUPS").lines() == [empty_group("oak"), empty_group("oak-5"), "END"]
  })
}

test "white space and leading zeros are ignored, but capitals matter" {
  with_server(() => {
    open(["oak-5"])
    expect send("kiosk", " START\t oak-5 ") == started
    expect send("kiosk", "ANSWER 01 top").starts_with("FEEDBACK ")
    reply = write_bytes("kiosk", "next\n", 1s)
    expect reply.bytes() == "BYE bad_request\n" and reply.is_closed()
  })
}

test "a kiosk that's silent for an hour is disconnected" {
  with_server(() => {
    expect send("kiosk", "GALLERY") == empty_gallery
    wait(59m, jumps: 5)
    expect receive("kiosk") == ""
    wait(2m, jumps: 5)
    expect receive("kiosk") == "BYE idle"
  })
}

test "a kiosk that takes 30 seconds over one line is disconnected" {
  with_server(() => {
    expect write_bytes("kiosk", "GALL", 28s).bytes().is_empty()
    wait(2s)
    expect receive("kiosk") == "BYE idle"
  })
}

test "a web page's request is hung up on, and its body isn't run" {
  with_server(() => {
    reply = write_bytes("browser", "POST / HTTP/1.1\r\n\r\nGALLERY\n", 1s)
    expect reply.bytes().is_empty() and reply.is_closed()
  })
}

test "a shutdown doesn't wait for an idle kiosk" {
  with_server(() => {
    expect send("kiosk", "GALLERY") == empty_gallery
    since = checkpoint()
    send_sigterm()
    expect since.exit_codes() == [0]
    expect checkpoint().at - since.at < 1000
    expect receive("kiosk") == "BYE shutdown"
  })
}

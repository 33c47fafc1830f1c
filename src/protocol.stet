// Parses a kiosk's line into a request. README.md describes the protocol.

pub type Request = gallery

pub fn parse(line: [u8]) -> Request? {
  match (try line.utf8()).words().list() {
    ["GALLERY"] => :gallery
    else => none
  }
}

// Parses a kiosk's line into a request. README.md describes the protocol.
import ./visit { Place }

pub type Request =
  | start
  | next
  | answer(number: Int, place: Place)
  | reveal_result
  | abandon
  | gallery
  | chart

pub fn parse(line: [u8]) -> Request? {
  match (try line.utf8()).words().list() {
    ["START"] => :start
    ["NEXT"] => :next
    ["ANSWER", number, place] => :answer(try number.parse_digits(10), try Place.from_name(place))
    ["REVEAL"] => :reveal_result
    ["ABANDON"] => :abandon
    ["GALLERY"] => :gallery
    ["CHART"] => :chart
    else => none
  }
}

expect parse("ANSWER 12 bottom") == :answer(12, :bottom)
expect parse("ANSWER 12 left") is none
expect parse("ANSWER -1 top") is none
expect parse("ANSWER 99999999999999999999 top") is none
expect parse([0xff]) is none

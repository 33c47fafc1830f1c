// Parses a kiosk's line into a request. README.md describes the protocol.
import ./group { Name }
import ./trial { Place }

pub type Request =
  | start(Name?)
  | next
  | answer(number: Int, place: Place)
  | reveal_result
  | abandon
  | gallery
  | chart(Name?)
  | groups
  | open(Name)
  | close(Name)
  | misnamed  // It would be a request about a group, but its word isn't a name.

pub fn parse(line: [u8]) -> Request? {
  match line.utf8_lossy().words().list() {
    ["START"] => :start(none)
    ["START", word] => :start(some(Name.of(word) else return :misnamed))
    ["NEXT"] => :next
    ["ANSWER", number, place] => :answer(try number.parse_digits(10), try Place.from_name(place))
    ["REVEAL"] => :reveal_result
    ["ABANDON"] => :abandon
    ["GALLERY"] => :gallery
    ["CHART"] => :chart(none)
    ["CHART", word] => :chart(some(Name.of(word) else return :misnamed))
    ["GROUPS"] => :groups
    ["OPEN", word] => :open(Name.of(word) else return :misnamed)
    ["CLOSE", word] => :close(Name.of(word) else return :misnamed)
    else => none
  }
}

expect parse("ANSWER 12 bottom") == :answer(12, :bottom)
expect parse("ANSWER 12 left") is none
expect parse("ANSWER -1 top") is none
expect parse("ANSWER 99999999999999999999 top") is none
expect parse([0xff]) is none
expect parse("OPEN az-09") == :open("az-09")
expect parse(concat(["OPEN ", [0xff]])) == :misnamed

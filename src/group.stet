// A named group of visitors, such as a school class.
import ./gallery { Gallery }

pub type Name = Text
  where 1 <= it.size <= 20 and it.bytes.all(byte => byte is 'a'..='z' | '0'..='9' | '-')

pub data Group {
  serial: Int,       // A name can be used again, but no two groups ever have the same serial.
  members: Gallery,  // It has the same figures as the whole gallery, for just its own visitors.
}

// Which group a visitor started in.
pub data Membership { name: Name, serial: Int }

// Lengths are in thousandths of the reference line, and a kiosk scales them to its screen.

// The two lines of the Müller-Lyer illusion. To most people, the one with tails looks longer.
pub type Figure =
  | arrowheads  // <--->
  | tails       // >---<

pub fn Figure.other(self) -> Figure {
  if self is :tails { :arrowheads } else { :tails }
}

// The reference line is the one with tails.
pub const reference_length = 1_000

pub const min_difference = -400
pub const max_difference = 800

// How much longer the line with arrowheads is than the reference line.
pub type Difference = Int where min_difference <= it <= max_difference

// The difference at which the two lines look equal to a visitor. It's usually positive.
pub type Bias = Difference

// Writes a difference as a percentage of the reference line, without the percent sign.
pub fn as_percent(difference: Difference) -> Text {
  sign = if difference < 0 { "-" } else { "" }
  "{sign}{difference.abs() / 10}.{difference.abs() % 10}"
}

expect as_percent(214) == "21.4"
expect as_percent(0) == "0.0"
expect as_percent(-5) == "-0.5"
expect as_percent(-400) == "-40.0"

// ## Pairs of lines

// The true lengths of two lines.
pub data Pair { arrowheads: Int, tails: Int }

pub fn Pair.length(self, figure: Figure) -> Int {
  claim result == match figure {
    :arrowheads => @arrowheads
    :tails => @tails
  }

  if figure is :arrowheads { @arrowheads } else { @tails }
}

pub fn pair_differing_by(difference: Difference) -> Pair {
  Pair { arrowheads: reference_length + difference, tails: reference_length }
}

// An obvious pair differs by far more than any bias that a staircase can reach.
const obviously_long = 1_800
const obviously_short = 600

pub fn obvious_pair(longer: Figure) -> Pair {
  match longer {
    :arrowheads => Pair { arrowheads: obviously_long, tails: obviously_short }
    :tails => Pair { arrowheads: obviously_short, tails: obviously_long }
  }
}

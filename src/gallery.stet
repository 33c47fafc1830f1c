// The gallery's statistics: how many visitors were measured at each bias.
import ./lengths { Bias, max_difference, min_difference }

const bias_count = max_difference - min_difference + 1

// There's a count for every possible bias, starting with the lowest.
pub type Gallery { counts: List<Size> = List.filled(bias_count, 0) } where counts.size == bias_count

pub fn Gallery.new() -> Gallery { Gallery {} }

pub fn Gallery.set_count(edit self, bias: Bias, visitors: Size) {
  @counts[bias - min_difference] = visitors
}

pub fn Gallery.visitors(self) -> Int { @counts.sum() }

// Of two visitors in the middle, this gives the lower one's bias.
pub fn Gallery.median(self) -> Bias? {
  claim (result is none) == (@counts.sum() == 0)

  // Fewer than half of the visitors are below the median, and at most half are above it.
  claim if result is some(bias) {
    2 * @counts[..bias - min_difference].sum() < @counts.sum()
      and 2 * @counts[bias - min_difference + 1..].sum() <= @counts.sum()
  }

  total = @visitors()
  if total == 0 { return none }

  var seen = 0
  for at, count in @counts {
    seen += count
    if 2 * seen >= total { return min_difference + at }
  }

  panic("the counts add up to their total")
}

// Where one bias stands among the gallery's visitors.
pub data Comparison { lower: Int, same: Int, higher: Int, median: Bias? }

pub fn Comparison.visitors(self) -> Int { @lower + @same + @higher }

pub fn Gallery.compare(self, bias: Bias) -> Comparison {
  // Every visitor is in exactly one of the three groups.
  claim result.lower + result.same + result.higher == @counts.sum()

  at = bias - min_difference
  Comparison {
    lower: @counts[..at].sum(),
    same: @counts[at],
    higher: @counts[at + 1..].sum(),
    median: @median(),
  }
}

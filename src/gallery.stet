// The gallery's statistics: how many visitors were measured at each bias.
import ./lengths { Bias, max_difference, min_difference }

const bias_count = max_difference - min_difference + 1

// There's a count for every possible bias, starting with the lowest.
pub type Gallery { counts: List<Size> = List.filled(bias_count, 0) } where counts.size == bias_count

pub fn Gallery.new() -> Gallery { Gallery {} }

pub fn Gallery.set_count(edit self, bias: Bias, visitors: Size) {
  @counts[bias - min_difference] = visitors
}

pub fn Gallery.visitors(self) -> Int { @counts.sum() }

// Of two visitors in the middle, this gives the lower one's bias.
pub fn Gallery.median(self) -> Bias? {
  claim (result is none) == (@counts.sum() == 0)

  // Fewer than half of the visitors are below the median, and at most half are above it.
  claim if result is some(bias) {
    2 * @counts[..bias - min_difference].sum() < @counts.sum()
      and 2 * @counts[bias - min_difference + 1..].sum() <= @counts.sum()
  }

  total = @visitors()
  if total == 0 { return none }

  var seen = 0
  for at, count in @counts {
    invariant seen == @counts[..at].sum() and 2 * seen < total

    seen += count
    if 2 * seen >= total { return min_difference + at }
  }

  panic("the counts add up to their total")
}

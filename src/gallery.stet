// The gallery's statistics: how many visitors were measured at each bias.
import server/store
import ./lengths { Bias, max_difference, min_difference }

const bias_count = max_difference - min_difference + 1

// There's a count for every possible bias, starting with the lowest.
pub type Gallery { counts: List<Size> = List.filled(bias_count, 0) } where counts.size == bias_count
pub Gallery is store.Row

pub spec fn Gallery.visitors_at(self, bias: Int) -> Int {
  @counts.get(bias - min_difference) else 0
}

// How many visitors have a bias from `low` to `high`, including both.
pub spec fn Gallery.visitors_between(self, low: Int, high: Int) -> Int {
  range_list(low, high + 1).sum(bias => @visitors_at(bias))
}

pub fn Gallery.new() -> Gallery {
  claim every bias: Bias { result.visitors_at(bias) == 0 }

  Gallery {}
}

pub fn Gallery.set_count(edit self, bias: Bias, visitors: Size) {
  claim every other: Bias {
    @visitors_at(other) == if other == bias { visitors } else { (old self).visitors_at(other) }
  }

  @counts[bias - min_difference] = visitors
}

pub fn Gallery.add_visitor(edit self, bias: Bias) {
  claim every other: Bias {
    @visitors_at(other) == (old self).visitors_at(other) + Int(other == bias)
  }

  @counts[bias - min_difference] += 1
}

pub fn Gallery.visitors(self) -> Int {
  claim result == @visitors_between(min_difference, max_difference)

  @counts.sum()
}

pub fn Gallery.count_between(self, low: Bias, high: Bias) -> Int {
  require low <= high
  claim result == @visitors_between(low, high)

  @counts[low - min_difference..high - min_difference + 1].sum()
}

// Of two visitors in the middle, this gives the lower one's bias.
pub fn Gallery.median(self) -> Bias? {
  claim (result is none) == (@counts.sum() == 0)

  // Fewer than half of the visitors are below the median, and at most half are above it.
  claim if result is some(bias) {
    2 * @counts[..bias - min_difference].sum() < @counts.sum()
      and 2 * @counts[bias - min_difference + 1..].sum() <= @counts.sum()
  }

  total = @visitors()
  if total == 0 { return none }

  var seen = 0
  for at, count in @counts {
    seen += count
    if 2 * seen >= total { return min_difference + at }
  }

  panic("the counts add up to their total")
}

// Where one bias stands among the gallery's visitors.
pub data Comparison { lower: Int, same: Int, higher: Int, median: Bias? }

pub fn Comparison.visitors(self) -> Int { @lower + @same + @higher }

pub fn Gallery.compare(self, bias: Bias) -> Comparison {
  // Every visitor is in exactly one of the three groups.
  claim result.lower + result.same + result.higher == @counts.sum()

  claim result.lower == @visitors_between(min_difference, bias - 1)
  claim result.same == @visitors_at(bias)
  claim result.higher == @visitors_between(bias + 1, max_difference)
  claim result.median == @median()

  at = bias - min_difference
  Comparison {
    lower: @counts[..at].sum(),
    same: @counts[at],
    higher: @counts[at + 1..].sum(),
    median: @median(),
  }
}

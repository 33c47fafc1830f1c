// A staircase homes in on the difference at which two lines look equal. It shortens the line with
// arrowheads whenever that looked longer, and lengthens it otherwise.
import ./lengths { Bias, Difference, Figure, max_difference, min_difference }

// The first reversals come with large steps, so they say little about the bias.
const coarse_reversals = 2
const reversals_to_settle = 6

table step_after(reversals: Size) -> Int {
  0    => 160
  1    => 80
  2    => 40
  else => 20
}

// Each of the first three reversals halves the step, and no step is zero.
claim every reversals in 0..3 { 2 * step_after(reversals + 1) == step_after(reversals) }

claim every a: Size, b: Size {
  if a <= b { step_after(a) >= step_after(b) > 0 }
}

pub type Staircase {
  pub readonly difference: Difference,  // What its next trial shows.
  pub readonly last_answer: Figure? = none,

  // The difference that was showing each time that the answer changed.
  pub readonly reversals: List<Difference> = [],
}

// Whether a steady visitor with this bias could give this answer. At a tie they may pick either.
pub spec fn is_steady(bias: Int, difference: Int, looked_longer: Figure) -> Bool {
  if looked_longer is :arrowheads { difference >= bias } else { difference <= bias }
}

// What stays true of a staircase while a steady visitor with this bias answers it.
pub spec fn Staircase.closes_in_on(self, bias: Int) -> Bool {
  last = @last_answer else return @reversals.is_empty()
  count = @reversals.size
  side = if last is :arrowheads { 1 } else { -1 }

  // It has passed the bias by one step at most.
  if side * (bias - @difference) > step_after(count) { return false }
  if count < 3 { return true }

  // The third reversal may be 4 points out, but the fourth is on the other side and offsets it.
  error = @reversals[2..].sum() - (count - 2) * bias
  if count == 3 { 0 <= side * error <= 40 } else { error.abs() <= 20 * (count - 2) }
}

pub fn Staircase.new(difference: Difference) -> Staircase { Staircase { difference } }

pub fn Staircase.record(edit self, looked_longer: Figure) {
  spec is_reversal = old @last_answer is some(last) and last != looked_longer
  spec step = step_after(old @reversals.size + if is_reversal { 1 } else { 0 })

  claim @last_answer == looked_longer
  claim @reversals == if is_reversal { old @reversals + [old @difference] } else { old @reversals }
  claim @difference == match looked_longer {
    :arrowheads => max(old @difference - step, min_difference)
    :tails => min(old @difference + step, max_difference)
  }

  // The line that looked longer never gains on the other one, and only the ends of the range stop
  // it from losing.
  claim if looked_longer is :arrowheads {
    @difference < old @difference or @difference == min_difference
  } else {
    @difference > old @difference or @difference == max_difference
  }

  claim every bias: Int {
    if (old self).closes_in_on(bias) and is_steady(bias, old @difference, looked_longer) {
      @closes_in_on(bias)
    }
  }

  if @last_answer == looked_longer.other() { @reversals.push(@difference) }
  @last_answer = looked_longer

  size = step_after(@reversals.size)
  change = if looked_longer is :arrowheads { -size } else { size }
  @difference = (@difference + change).clamp(min_difference, max_difference)
}

pub fn Staircase.is_settled(self) -> Bool { @reversals.size >= reversals_to_settle }

// The mean of the reversals after the coarse ones, once there are enough of them.
pub fn Staircase.estimate(self) -> Bias? {
  claim (result is none) == (@reversals.size < 6)
  claim if result is some(bias) { bias == @reversals[2..].sum() / (@reversals.size - 2) }
  claim every bias: Int {
    if @closes_in_on(bias) and result is some(found) { (found - bias).abs() <= 20 }
  }

  if not @is_settled() { return none }
  fine = @reversals[coarse_reversals..]
  fine.sum() / fine.size
}

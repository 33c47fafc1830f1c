// The order of one visit's trials. It's shuffled, so that the visitor can't tell which staircase a
// trial belongs to, or when a check is coming.
import random
import ./lengths { Figure }

const rounds = 8
const spare_rounds = 4  // These are only for a visitor whose staircases haven't settled yet.

pub const practice_trials = 4
pub const min_trials = practice_trials + 5 * rounds
pub const max_trials = min_trials + 4 * spare_rounds

// The two staircases approach the bias from opposite sides.
pub type Track = rising | falling

// In practice and in a check, one line is obviously longer.
pub type Purpose = practice(longer: Figure) | check(longer: Figure) | staircase(Track)

pub data Slot { purpose: Purpose, top: Figure }

// Practice comes first. Then each round has two trials of each staircase and, unless it's a spare
// one, a check.
pub fn shuffled(seed: u64) -> List<Slot> {
  var rng = random.new(seed)
  var plan = balanced([:practice(:arrowheads), :practice(:tails)])
  rng.shuffle(edit plan)

  var checks = balanced([:check(:arrowheads), :check(:arrowheads), :check(:tails), :check(:tails)])
  rng.shuffle(edit checks)

  for _ in 0..rounds + spare_rounds {
    var round = balanced([:staircase(:rising), :staircase(:falling)])
    if checks.pop() is some(slot) { round.push(slot) }
    rng.shuffle(edit round)
    plan.append(round)
  }

  plan
}

// Shows each purpose both ways up, so that a habit of picking one place favors neither figure.
fn balanced(purposes: [Purpose]) -> List<Slot> {
  purposes.flat_map(purpose => Figure.all.map(top => Slot { purpose, top }))
}

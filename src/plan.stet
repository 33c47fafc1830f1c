// The order of one visit's trials. It's shuffled, so that the visitor can't tell which staircase a
// trial belongs to, or when a check is coming.
import random
import ./lengths { Figure }

const rounds = 8
const spare_rounds = 4  // These are only for a visitor whose staircases haven't settled yet.

pub const practice_trials = 4
pub const min_trials = practice_trials + 5 * rounds
pub const max_trials = min_trials + 4 * spare_rounds

// The two staircases approach the bias from opposite sides.
pub type Track = rising | falling

// In practice and in a check, one line is obviously longer.
pub type Purpose = practice(longer: Figure) | check(longer: Figure) | staircase(Track)

pub data Slot { purpose: Purpose, top: Figure }

pub spec fn checks_in(slots: [Slot]) -> Int { slots.count(slot => slot.purpose is :check(_)) }

// Just the first four trials are practice, and even the shortest visit has all eight checks.
pub spec fn is_complete(plan: [Slot]) -> Bool {
  plan.size == 60
    and (every at, slot in plan { (slot.purpose is :practice(_)) == (at < 4) })
    and checks_in(plan) == 8
    and every at in 44..60 { plan[at].purpose is :staircase(_) }
}

// Practice comes first. Then each round has two trials of each staircase and, unless it's a spare
// one, a check.
pub fn shuffled(seed: u64) -> List<Slot> {
  claim is_complete(result)

  var rng = random.new(seed)
  var plan = balanced([:practice(:arrowheads), :practice(:tails)])
  rng.shuffle(edit plan)

  var checks = balanced([:check(:arrowheads), :check(:arrowheads), :check(:tails), :check(:tails)])
  rng.shuffle(edit checks)

  for done in 0..rounds + spare_rounds {
    invariant checks.size == max(8 - done, 0) and plan.size == 4 + 4 * done + min(done, 8)
    invariant every slot in checks { slot.purpose is :check(_) }
    invariant every at, slot in plan { (slot.purpose is :practice(_)) == (at < 4) }
    invariant checks_in(plan) == min(done, 8)
    invariant every at in 44..plan.size { plan[at].purpose is :staircase(_) }

    var round = balanced([:staircase(:rising), :staircase(:falling)])
    prove checks_in(round) == 0
    if checks.pop() is some(slot) { round.push(slot) }
    prove checks_in(round) == Int(done < 8)
    rng.shuffle(edit round)
    prove checks_in(round) == Int(done < 8)
    plan.append(round)
  }

  plan
}

// Shows each purpose both ways up, so that a habit of picking one place favors neither figure.
fn balanced(purposes: [Purpose]) -> List<Slot> {
  claim result.size == 2 * purposes.size
  claim every slot in result { purposes.has(slot.purpose) }

  purposes.flat_map(purpose => Figure.all.map(top => Slot { purpose, top }))
}

test "practice comes first, and even the shortest visit has all eight checks" (seed: u64) {
  plan = shuffled(seed)
  expect plan.size == 60 and max_trials == 60 and min_trials == 44
  for at, slot in plan { expect (slot.purpose is :practice(_)) == (at < 4) }

  expect plan[44..].all(slot => slot.purpose is :staircase(_))
  for longer in Figure.all {
    for top in Figure.all {
      expect plan.count(slot => slot == Slot { purpose: :practice(longer), top }) == 1
      expect plan.count(slot => slot == Slot { purpose: :check(longer), top }) == 2
    }
  }
}

test "neither staircase gets more than two trials ahead of the other" (seed: u64) {
  var lead = 0
  for slot in shuffled(seed) {
    if slot.purpose is :staircase(track) {
      lead += if track is :rising { 1 } else { -1 }
    }

    expect lead.abs() <= 2
  }

  expect lead == 0
}

test "each staircase is shown both ways up equally often" (seed: u64) {
  slot = Slot { purpose: :staircase(each(Track.all)), top: each(Figure.all) }
  expect shuffled(seed).count(other => other == slot) == 12
}

test "visitors get different orders" { expect shuffled(1) != shuffled(2) }

test "any trial of a phase may come at any position in it" {
  plans = List.filled_by(500, seed => shuffled(u64(seed)))
  for at in 0..60 {
    // Practice, the checks and the staircases each have four kinds of trial.
    kinds = Set.of(plans.map(plan => plan[at]))
    expect kinds.size == if 4 <= at < 44 { 8 } else { 4 }
  }
}

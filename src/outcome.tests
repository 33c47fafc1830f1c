import random
import ./visitors {
  guess_top, Habit, looks_longer, opposite, play, play_attentively, play_carelessly, play_slipping,
  play_staircases, unsteady, very_unsteady,
}

fn bias_of(visit: Visit) -> Int? {
  :measured(measurement) = try visit.outcome() else return none
  measurement.bias
}

test "there's no outcome before the last answer" (seed: u64) {
  var visit = Visit(seed)
  while visit.trial() is some(trial) {
    expect visit.outcome() is none
    _ = visit.answer(trial.number, looks_longer(trial, 205))
  }

  expect visit.outcome() is some(:measured(_))
}

test "a steady visitor is measured to within two points, whatever their bias" {
  for bias in -400..800 {
    expect bias_of(play(u64(bias + 400), trial => looks_longer(trial, bias))) is some(found)
      and (found - bias).abs() <= 20
  }
}

test "nine in ten unsteady visitors are measured to within four points, and none are favored" {
  var rng = random.new(7), errors = List<Int>()
  for seed in 0..1_000 {
    bias = rng.between(0, 400)
    visit = play(u64(seed), trial => unsteady.pick(edit rng, trial, bias))
    if bias_of(visit) is some(found) { errors.push(found - bias) }
  }

  expect errors.count(error => error.abs() <= 40) >= 900
  expect (errors.sum() / errors.size).abs() <= 3
}

test "one mis-tap leaves a usual bias within two points, wherever it comes" {
  for bias in 0..=400 {
    for slip in 5..=44 {
      visit = play(u64(bias), trial => {
        place = looks_longer(trial, bias)
        if trial.number == slip { opposite(place) } else { place }
      })

      expect bias_of(visit) is some(found) and (found - bias).abs() <= 20
    }
  }
}

test "practice answers don't change the result" (seed: u64, practice: [Place; 4]) {
  careful = play(seed, trial => looks_longer(trial, 205))
  other = play(seed, trial => practice.get(trial.number - 1) else looks_longer(trial, 205))
  expect other.outcome() == careful.outcome() and other.responses == careful.responses
}

test "one failed check is forgiven, and two aren't" (seed: u64) {
  to_fail = each(0..=8)
  visit = play_carelessly(seed, to_fail, drawing => drawing.looks_longer(205))
  expect visit.checks_taken() == 8 and visit.checks_failed() == to_fail
  if to_fail <= 1 {
    expect bias_of(visit) == 210
  } else {
    expect visit.outcome() == :inconclusive(:failed_checks)
  }
}

test "always picking the same place or the same figure fails the checks" (seed: u64) {
  place = each(Place.top, Place.bottom)
  by_place = play(seed, _ => place)
  by_figure = play(seed, trial => if trial.top is :tails { place } else { opposite(place) })
  for visit in [by_place, by_figure] {
    expect visit.checks_failed() == 4 and visit.outcome() == :inconclusive(:failed_checks)
  }
}

test "fewer than one in twenty visitors who tap at random get a result" {
  var rng = random.new(7), measured = 0
  for seed in 0..1_000 {
    visit = play(u64(seed), _ => if rng.chance(0.5) { :top } else { :bottom })
    if bias_of(visit) is not none { measured += 1 }
  }

  expect measured < 50
}

test "a bias beyond the staircases' range is inconclusive, and isn't reported as its edge" {
  bias = each(-401, 800)
  expect play(1, trial => looks_longer(trial, bias)).outcome() == :inconclusive(:unsettled)
}

// ## Staircases that disagree

test "staircases that agree give the mean of their estimates" (seed: u64) {
  visit = play_staircases(seed, Habit { bias: 205 }, Habit { bias: 205 })
  expect visit.rising.estimate() == 212 and visit.falling.estimate() == 208
  expect bias_of(visit) == 210
}

test "two early mis-taps on either staircase make the visit inconsistent" (seed: u64) {
  steady = Habit { bias: 205 }
  clumsy = Habit { bias: 205, mis_taps: [2, 4] }
  expect play_staircases(seed, clumsy, steady).outcome() == :inconclusive(:inconsistent)
  expect play_staircases(seed, steady, clumsy).outcome() == :inconclusive(:inconsistent)
}

test "estimates that are exactly 12 points apart, either way, are measured" (seed: u64) {
  (bias, mis_tap, estimate, found) = each((325, 6, 332, 272), (85, 15, 92, 152))
  visit = play_staircases(seed, Habit { bias: 205 }, Habit { bias, mis_taps: [mis_tap] })
  expect visit.rising.estimate() == 212 and visit.falling.estimate() == estimate
  expect bias_of(visit) == found
}

test "estimates that are 12.1 points apart, either way, are inconsistent" (seed: u64) {
  (bias, mis_tap, estimate) = each((325, 1, 333), (85, 9, 91))
  visit = play_staircases(seed, Habit { bias: 205 }, Habit { bias, mis_taps: [mis_tap] })
  expect visit.rising.estimate() == 212 and visit.falling.estimate() == estimate
  expect visit.outcome() == :inconclusive(:inconsistent)
}

test "tapping the top line on the staircases is inconsistent, unless two checks fail" (seed: u64) {
  to_fail = each(0..=8)
  visit = play_carelessly(seed, to_fail, guess_top)
  expect visit.answered == 44 and visit.checks_failed() == to_fail
  expect visit.outcome() == :inconclusive(if to_fail <= 1 { :inconsistent } else { :failed_checks })
}

test "one staircase that never settles makes the visit unsettled, not inconsistent" (seed: u64) {
  steady = Habit { bias: 205 }
  always_tails = Habit { bias: 900 }
  (rising, falling) = each((steady, always_tails), (always_tails, steady))
  visit = play_staircases(seed, rising, falling)
  expect visit.answered == 60 and visit.outcome() == :inconclusive(:unsettled)
}

// The next three tests record what the limit costs and what it misses, as README.md gives them.

// Of the visits that passed their checks and settled, how many in a thousand were inconsistent.
fn inconsistent_per_thousand(play_one: fn(u64) -> Visit) -> Int {
  outcomes = List.filled_by(4_000, seed => play_one(u64(seed)).outcome())
  inconsistent = outcomes.count(outcome => outcome is some(:inconclusive(:inconsistent)))
  measured = outcomes.count(outcome => outcome is some(:measured(_)))
  1_000 * inconsistent / (inconsistent + measured)
}

test "the limit stops about 95 in 100 who guess on all but the obvious pairs" {
  var rng = random.new(7)
  stopped = inconsistent_per_thousand(seed => {
    play_attentively(seed, _ => if rng.chance(0.5) { :top } else { :bottom })
  })

  expect 935 <= stopped <= 965
}

test "the limit stops under 1 in 100 unsteady visitors, and about 1 in 5 very unsteady ones" {
  (visitor, low, high) = each((unsteady, 1, 9), (very_unsteady, 175, 225))
  var rng = random.new(7)
  stopped = inconsistent_per_thousand(seed => {
    bias = rng.between(0, 400)
    play(seed, trial => visitor.pick(edit rng, trial, bias))
  })

  expect low <= stopped <= high
}

test "two mis-taps that stay within the limit can still put the result over six points out" {
  visit = play_staircases(1, Habit { bias: 155, mis_taps: [2, 4] }, Habit { bias: 155 })
  expect bias_of(visit) == 88
}

// ## Pushing past the ends of the range

test "one push past an end still gives a bias" (seed: u64) {
  expect bias_of(play_slipping(seed, 205, [600, 760, 800])) == 213
  expect bias_of(play_slipping(seed, 205, [-200, -360, -400])) == 209
}

test "two pushes, past one end or both, make the visit unsettled" (seed: u64) {
  slips = each<List<Int>>(
    [600, 760, 800, 800],
    [-200, -360, -400, -400],
    [600, 760, 800, -200, -360, -400],
  )
  expect play_slipping(seed, 205, slips).outcome() == :inconclusive(:unsettled)
}

test "a steady visitor just inside the range is measured" (seed: u64) {
  expect bias_of(play(seed, trial => looks_longer(trial, 799))) == 790
  expect bias_of(play(seed, trial => looks_longer(trial, -395))) == -390
}

// Of a thousand visitors at this bias, who are very unsteady on the staircases, how many are given
// one.
fn measured_per_thousand(bias: Int) -> Int {
  var rng = random.new(7), measured = 0
  for seed in 0..1_000 {
    visit = play_attentively(u64(seed), trial => very_unsteady.pick(edit rng, trial, bias))
    if bias_of(visit) is not none { measured += 1 }
  }

  measured
}

test "few very unsteady visitors get a bias, if theirs is ten points or more out of range" {
  expect measured_per_thousand(each(-900, -600, -500, 900, 1_000, 1_300)) < 10
}

// This records what the rule misses and what it costs, as README.md gives them.
test "near an end, a few just outside the range get a bias, and many just inside it don't" {
  expect 15 <= measured_per_thousand(each(-450, 850)) <= 35
  expect 470 <= measured_per_thousand(each(-350, 750)) <= 530
  expect 720 <= measured_per_thousand(200) <= 790
}

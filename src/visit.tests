import ./visitors { looks_longer, opposite, play }

test "only practice says whether an answer was right" (seed: u64) {
  is_careful = each(true, false)
  var visit = Visit(seed)
  while visit.trial() is some(trial) {
    truth = looks_longer(trial, 0)
    miss: Feedback = if trial.number == 1 { :wrong } else { :wrong_again }
    verdict: Feedback = if is_careful { :right } else { miss }
    feedback = visit.answer(trial.number, if is_careful { truth } else { opposite(truth) })
    expect feedback == if trial.number <= 4 { verdict } else { :recorded }
  }
}

test "every practice miss but the first brings the reminder, in a row or not" (seed: u64) {
  var visit = Visit(seed), misses = 0
  while visit.trial() is some(trial) and trial.number <= 4 {
    longer = looks_longer(trial, 0)
    if each(true, false) {
      expect visit.answer(trial.number, longer) == :right
    } else {
      misses += 1
      verdict: Feedback = if misses == 1 { :wrong } else { :wrong_again }
      expect visit.answer(trial.number, opposite(longer)) == verdict
    }
  }
}

test "a second tap doesn't answer the next trial" {
  var visit = Visit(1)
  _ = visit.answer(1, :top)
  expect visit.answer(each(-1, 0, 1, 3), :top) fails :wrong_trial
  expect visit.trial()?.number == 2
}

test "a steady visitor answers 44 trials, and no more can be answered" (seed: u64) {
  var visit = play(seed, trial => looks_longer(trial, 205))
  expect visit.answered == 44 and visit.responses.size == 40
  expect visit.answer(45, :top) fails :wrong_trial
}

test "a visitor whose staircases never settle is let go after 60 trials" (seed: u64) {
  expect play(seed, trial => looks_longer(trial, 900)).answered == 60
}

test "the staircases start on opposite sides, and each follows its own answers" (seed: u64) {
  visit = play(seed, trial => looks_longer(trial, 205))
  lengths = Track.all.map(
    track => visit.responses
      .filter(response => response.trial.purpose == :staircase(track))
      .map(response => response.trial.pair.arrowheads)
  )
  expect lengths[0][..6] == [800, 960, 1120, 1280, 1200, 1240]
  expect lengths[1][..6] == [1600, 1440, 1280, 1120, 1200, 1280]
}

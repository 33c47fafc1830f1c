// Simulated visitors, for the other tests.
import random
import ./lengths { Figure, Pair }
import ./trial { Place, Trial }
import ./visit { Visit }

// ## What a visitor sees

// A trial as a kiosk draws it. A visitor who goes by this alone can play either a `Visit` or the
// server.
pub data Drawing { number: Int, is_practice: Bool, top: Figure, pair: Pair }

pub fn drawing_of(trial: Trial) -> Drawing {
  is_practice = trial.purpose is :practice(_)
  Drawing { number: trial.number, is_practice, top: trial.top, pair: trial.pair }
}

pub fn Drawing.difference(self) -> Int { @pair.arrowheads - @pair.tails }

pub fn Drawing.is_obvious(self) -> Bool { @difference().abs() == 1_200 }

pub fn Drawing.is_check(self) -> Bool { @is_obvious() and not @is_practice }

// Where the longer line is, to someone who sees the arrowheads' line as `bias` shorter than it is.
pub fn Drawing.looks_longer(self, bias: Int) -> Place {
  picks_arrowheads = @difference() > bias
  if picks_arrowheads == (@top is :arrowheads) { :top } else { :bottom }
}

pub fn Drawing.longer(self) -> Place { @looks_longer(0) }

pub fn Drawing.shorter(self) -> Place { opposite(@longer()) }

pub fn looks_longer(trial: Trial, bias: Int) -> Place { drawing_of(trial).looks_longer(bias) }

pub fn opposite(place: Place) -> Place {
  if place is :top { :bottom } else { :top }
}

// ## Ways to pick a line

// Gets the obvious pairs right, and taps the top line on the staircases.
pub fn guess_top(drawing: Drawing) -> Place {
  if drawing.is_obvious() { drawing.longer() } else { :top }
}

// Fails the first few checks, and otherwise picks what they meant to.
pub data Careless { checks_to_fail: Int }

pub fn Careless.pick(edit self, drawing: Drawing, meant: Place) -> Place {
  if not drawing.is_check() or @checks_to_fail == 0 { return meant }
  @checks_to_fail -= 1
  drawing.shorter()
}

// Gets the obvious pairs right. On the staircases they keep picking one figure, apart from every
// second time that they're at the end of the range that it leads to.
pub data Pusher { figure: Figure, times_at_end: Int = 0 }

pub fn Pusher.pick(edit self, drawing: Drawing) -> Place {
  if drawing.is_obvious() { return drawing.longer() }

  (end, beyond) = if @figure is :tails { (800, 900) } else { (-400, -500) }
  place = drawing.looks_longer(beyond)
  if drawing.difference() != end { return place }
  @times_at_end += 1
  if @times_at_end % 2 == 0 { opposite(place) } else { place }
}

// Their sight varies from trial to trial, with `spread` as its standard deviation.
pub data Unsteady { spread: F64, mis_tap_rate: F64 }

// Sight varies by about 5% of the line, and one tap in fifty is a slip.
pub const unsteady = Unsteady { spread: 50.0, mis_tap_rate: 0.02 }

// Sight varies by about 10% of the line, and one tap in twelve is a slip.
pub const very_unsteady = Unsteady { spread: 100.0, mis_tap_rate: 1.0 / 12.0 }

pub fn Unsteady.pick(self, edit rng: random.Rng, trial: Trial, bias: Int) -> Place {
  noise = (@spread * rng.normal()).to_int() else panic("the noise is finite")
  place = looks_longer(trial, bias + noise)
  if rng.chance(@mis_tap_rate) { opposite(place) } else { place }
}

// ## Whole visits

// Answers every trial of a new visit.
pub fn play(seed: u64, pick: fn(Trial) -> Place) -> Visit {
  var played = Visit(seed)
  while played.trial() is some(trial) {
    _ = played.answer(trial.number, pick(trial)) catch _ { panic("the answer was refused") }
  }

  played
}

pub fn play_carelessly(seed: u64, checks_to_fail: Int, pick: fn(Drawing) -> Place) -> Visit {
  var visitor = Careless { checks_to_fail }
  play(seed, trial => visitor.pick(drawing_of(trial), pick(drawing_of(trial))))
}

// Gets the obvious pairs right, and leaves the staircases to `pick`.
pub fn play_attentively(seed: u64, pick: fn(Trial) -> Place) -> Visit {
  play(seed, trial => {
    if trial.purpose is :staircase(_) { pick(trial) } else { drawing_of(trial).longer() }
  })
}

// How a visitor answers one staircase. `mis_taps` counts that staircase's own trials, from 1.
pub data Habit { bias: Int, mis_taps: List<Int> = [] }

pub fn play_staircases(seed: u64, rising: Habit, falling: Habit) -> Visit {
  var trials_taken = [0, 0]
  play(seed, trial => {
    :staircase(track) = trial.purpose else return drawing_of(trial).longer()
    habit = if track is :rising { rising } else { falling }
    trials_taken[Int(track)] += 1
    place = looks_longer(trial, habit.bias)
    if habit.mis_taps.has(trials_taken[Int(track)]) { opposite(place) } else { place }
  })
}

// Plays a visitor who is steady at this bias, but answers the other way the first time that each of
// `slips` is shown. A difference that's listed twice also gets that the second time.
pub fn play_slipping(seed: u64, bias: Int, slips: [Int]) -> Visit {
  var left = copy slips
  play_attentively(seed, trial => {
    place = looks_longer(trial, bias)
    at = left.find(drawing_of(trial).difference()) else return place
    _ = left.remove(at)
    opposite(place)
  })
}

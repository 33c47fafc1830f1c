// Simulated visitors, for the other tests.
import ./visit { Place, Trial, Visit }

// Where the longer line is, to someone who sees the arrowheads' line as `bias` shorter than it is.
pub fn looks_longer(trial: Trial, bias: Int) -> Place {
  picks_arrowheads = trial.pair.arrowheads - bias > trial.pair.tails
  if picks_arrowheads == (trial.top is :arrowheads) { :top } else { :bottom }
}

pub fn opposite(place: Place) -> Place {
  if place is :top { :bottom } else { :top }
}

// Answers every trial of a new visit.
pub fn play(seed: u64, pick: fn(Trial) -> Place) -> Visit {
  var played = Visit(seed)
  while played.trial() is some(trial) {
    _ = played.answer(trial.number, pick(trial)) catch _ { panic("the answer was refused") }
  }

  played
}

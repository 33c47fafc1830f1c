// Words each reply, without its last newline.
import ./gallery { Gallery }
import ./lengths { as_percent, Bias }
import ./plan { max_trials, min_trials, practice_trials }
import ./refusal { Refusal }
import ./visit { Feedback, Place, Trial }

pub fn started() -> Text {
  "STARTED practice={practice_trials} min_trials={min_trials} max_trials={max_trials}"
}

// Tells the kiosk what to draw. It isn't told which trials are checks.
pub fn drawing(trial: Trial) -> Text {
  phase = if trial.purpose is :practice(_) { "practice" } else { "test" }
  "TRIAL {trial.number} {phase} {both_lines(trial)}"
}

pub fn both_lines(trial: Trial) -> Text {
  "top={line_at(trial, :top)} bottom={line_at(trial, :bottom)}"
}

fn line_at(trial: Trial, place: Place) -> Text {
  figure = trial.figure_at(place)
  "{figure.name}:{trial.pair.length(figure)}"
}

pub table feedback(kind: Feedback) -> Str {
  :right    => "FEEDBACK right Yes, that line is longer."
  :wrong    => "FEEDBACK wrong Not quite. Compare just the lines, and ignore their ends."
  :recorded => "FEEDBACK recorded Got it."
}

pub fn refused(reason: Refusal) -> Text { "ERR {reason.name}" }

pub fn statistics(gallery: Gallery) -> Text {
  "GALLERY visitors={gallery.visitors()} median={percent_or_none(gallery.median())}"
}

pub fn percent_or_none(bias: Bias?) -> Text { as_percent(bias else return "none") }

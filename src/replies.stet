// Words each reply, without its last newline.
import ./chart
import ./gallery { Gallery }
import ./group { Group, Name }
import ./lengths { as_percent, Bias }
import ./plan { max_trials, min_trials, practice_trials, Purpose }
import ./receipt { Saved }
import ./refusal { Refusal }
import ./trial { Place, Trial }
import ./visit { Feedback, Visit }

pub fn started() -> Text {
  "STARTED practice={practice_trials} min_trials={min_trials} max_trials={max_trials}"
}

// Tells the kiosk what to draw. It isn't told which trials are checks.
pub fn drawing(trial: Trial) -> Text {
  // It's a single TRIAL line, so it has no sentence for the visitor to read.
  claim result.starts_with("TRIAL ") and not result.has('\n')

  // What's drawn is the trial that the answer will be scored against.
  claim result.starts_with("TRIAL {trial.number} ") and result.ends_with(" {both_lines(trial)}")

  phase = if trial.purpose is :practice(_) { "practice" } else { "test" }
  "TRIAL {trial.number} {phase} {both_lines(trial)}"
}

// A trial after practice is worded in the same way whatever it's for.
pub proof fn purpose_is_hidden(trial: Trial, other: Purpose) {
  require trial.purpose is not :practice(_) and other is not :practice(_)
  claim drawing(trial) == drawing(Trial { ..trial, purpose: other })
}

pub fn both_lines(trial: Trial) -> Text {
  // Each figure is given its own place and its own length.
  claim result == match trial.top {
    :arrowheads => "top=arrowheads:{trial.pair.arrowheads} bottom=tails:{trial.pair.tails}"
    :tails => "top=tails:{trial.pair.tails} bottom=arrowheads:{trial.pair.arrowheads}"
  }

  "top={line_at(trial, :top)} bottom={line_at(trial, :bottom)}"
}

fn line_at(trial: Trial, place: Place) -> Text {
  figure = trial.figure_at(place)
  "{figure.name}:{trial.pair.length(figure)}"
}

pub table feedback(kind: Feedback) -> Str {
  :right       => "FEEDBACK right Yes, that line is longer."
  :wrong       => "FEEDBACK wrong Not quite. Compare just the lines, and ignore their ends."
  :wrong_again => "FEEDBACK wrong That was the shorter line. Take your time, and tap the longer one."
  :recorded    => "FEEDBACK recorded Got it."
}

// What the reply to an accepted answer may say. `respond` claims that this is the reply it gives.
pub proof fn feedback_gives_nothing_away(played: Visit, asked: Trial, place: Place) {
  require played.trial() == asked

  spec reply = feedback(played.after_answer(asked.number, place).1)

  // It has no digit, so it can't give a length.
  claim not reply.bytes.any(byte => byte.is_digit())

  // After practice it's always the same, so it doesn't say whether the answer was right.
  claim asked.purpose is :practice(_) or reply == "FEEDBACK recorded Got it."

  // The reminder goes just to someone who picks the shorter line in practice, and has done so
  // before in this visit.
  spec picked = asked.figure_at(place)
  spec is_shorter = asked.pair.length(picked) < asked.pair.length(picked.other())
  claim (reply
      == "FEEDBACK wrong That was the shorter line. Take your time, and tap the longer one.")
    == (asked.number <= 4 and is_shorter and played.has_missed)
}

pub fn refused(reason: Refusal) -> Text { "ERR {reason.name}" }

pub fn statistics(gallery: Gallery) -> Text { "GALLERY {figures(gallery)}" }

fn group_statistics(name: Name, members: Gallery) -> Text { "GROUP {name} {figures(members)}" }

fn figures(gallery: Gallery) -> Text {
  "visitors={gallery.visitors()} median={percent_or_none(gallery.median())}"
}

pub fn group_list(groups: [(Name, Group)]) -> Text {
  (groups.map(((name, group)) => group_statistics(name, group.members)) + ["END"]).join("\n")
}

pub fn gallery_chart(gallery: Gallery) -> Text { with_bars(statistics(gallery), gallery) }

pub fn group_chart(name: Name, members: Gallery) -> Text {
  with_bars(group_statistics(name, members), members)
}

fn with_bars(heading: Str, gallery: Gallery) -> Text {
  bars = chart.bars(gallery).map(bar => "BAR from={as_percent(bar.from)} visitors={bar.visitors}")
  "{heading}\n{bars.join("\n")}\nEND"
}

pub fn opened(name: Name, saved: Saved) -> Text { group_change("OPENED", name, saved) }

pub fn closed(name: Name, saved: Saved) -> Text { group_change("CLOSED", name, saved) }

fn group_change(done: Str, name: Name, saved: Saved) -> Text {
  match saved {
    :yes => "{done} {name}"
    :no => refused(:not_saved)
    :unknown => "UNSURE {name}"
  }
}

pub fn percent_or_none(bias: Bias?) -> Text { as_percent(bias else return "none") }

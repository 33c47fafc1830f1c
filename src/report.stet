// Words the reveal. Its SAY lines are for the visitor to read, and the rest are for the kiosk.
import ./gallery { Comparison }
import ./lengths { as_percent, Bias }
import ./replies
import ./state { Entry }
import ./visit { Doubt, pair_differing_by, Place, Response, Visit }

pub fn measured(played: Visit, bias: Bias, entry: Entry) -> Text {
  pair = pair_differing_by(bias)
  ending_with_trials(played, [
    "RESULT measured bias={as_percent(bias)}",
    checks(played),
    "MATCH top=arrowheads:{pair.arrowheads} bottom=tails:{pair.tails}",
    standing(entry.earlier),
    "COUNTED {entry.counted.name}",
    "SAY {explain_bias(bias)}",
    "SAY {explain_standing(entry.earlier)}",
  ])
}

pub fn inconclusive(played: Visit, doubt: Doubt) -> Text {
  ending_with_trials(played, [
    "RESULT inconclusive reason={doubt.name}",
    checks(played),
    "COUNTED no",
    "SAY We couldn't measure your illusion, as {explain_doubt(doubt)}. Try again!",
  ])
}

fn ending_with_trials(played: Visit, summary: List<Text>) -> Text {
  (summary + played.responses.map(response => seen(response)) + ["END"]).join("\n")
}

fn checks(played: Visit) -> Text {
  "CHECKS taken={played.checks_taken()} failed={played.checks_failed()}"
}

fn standing(earlier: Comparison) -> Text {
  "EARLIER visitors={earlier.visitors()} median={replies.percent_or_none(earlier.median)}"
    + " lower={earlier.lower} same={earlier.same} higher={earlier.higher}"
}

fn seen(response: Response) -> Text {
  // It ends with the two lines as they were drawn, and the place of the one that was picked.
  claim every place: Place {
    if response.trial.figure_at(place) == response.looked_longer {
      result.ends_with(" {replies.both_lines(response.trial)} picked={place.name}")
    }
  }

  trial = response.trial
  kind = if trial.purpose is :check(_) { "check" } else { "staircase" }
  picked: Place = if response.looked_longer == trial.top { :top } else { :bottom }
  "SAW {trial.number} {kind} {replies.both_lines(trial)} picked={picked.name}"
}

fn explain_bias(bias: Bias) -> Text {
  if bias == 0 {
    return "The lines looked equal to you just when they really were."
  }

  gap = "{as_percent(bias.abs())}% {if bias > 0 { "longer" } else { "shorter" }}"
  "The lines looked equal to you when the one with arrowheads was really {gap}."
}

expect explain_bias(-35).ends_with("really 3.5% shorter.")
expect explain_bias(0).ends_with("really were.")

fn explain_standing(earlier: Comparison) -> Text {
  median = earlier.median else return "You're the first visitor to be measured here."
  visitors = earlier.visitors().with_noun("earlier visitor", "earlier visitors")
  (lower, higher) = (earlier.lower.with_commas(), earlier.higher.with_commas())
  "Of {visitors}, {lower} had a lower bias than yours and {higher} a higher one."
    + " The typical bias is {as_percent(median)}%."
}

expect explain_standing(Comparison { lower: 1_839, same: 17, higher: 1_092, median: 198 })
  .starts_with("Of 2,948 earlier visitors, 1,839 had a lower bias than yours and 1,092 a higher")

table explain_doubt(doubt: Doubt) -> Str {
  :failed_checks => "some easy pairs were missed"
  :unsettled     => "your answers didn't settle on one length"
  :inconsistent  => "your answers pointed to two different lengths"
}

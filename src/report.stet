// Words the reveal. Its SAY lines are for the visitor to read, and the rest are for the kiosk.
import ./gallery { Comparison }
import ./lengths { as_percent, Bias, pair_differing_by }
import ./receipt { Entry, Standing }
import ./replies
import ./trial { Place }
import ./visit { Doubt, Response, Visit }

pub fn measured(played: Visit, bias: Bias, entry: Entry) -> Text {
  pair = pair_differing_by(bias)
  Standing { earlier, peers } = entry.standing
  var summary: List<Text> = [
    "RESULT measured bias={as_percent(bias)}",
    checks(played),
    "MATCH top=arrowheads:{pair.arrowheads} bottom=tails:{pair.tails}",
    "EARLIER {standing(earlier)}",
  ]
  if peers is some(own) {
    summary.push("PEERS group={own.group} {standing(own.earlier)}")
  }

  summary.push("COUNTED {entry.counted.name}")
  summary.push("SAY {explain_bias(bias)}")
  summary.push("SAY {explain_standing(earlier)}")
  if peers is some(own) { summary.push("SAY {explain_peers(own.earlier)}") }
  ending_with_trials(played, summary)
}

pub fn inconclusive(played: Visit, doubt: Doubt) -> Text {
  ending_with_trials(played, [
    "RESULT inconclusive reason={doubt.name}",
    checks(played),
    "COUNTED no",
    "SAY We couldn't measure your illusion, as {explain_doubt(doubt)}. Try again!",
  ])
}

// Being reminded never changes a visitor's reveal.
pub proof fn reminders_are_not_reported(one: Visit, other: Visit) {
  require one.is_alike(other)
  claim every doubt: Doubt { inconclusive(one, doubt) == inconclusive(other, doubt) }
  claim every bias: Bias, entry: Entry {
    measured(one, bias, entry) == measured(other, bias, entry)
  }
}

fn ending_with_trials(played: Visit, summary: List<Text>) -> Text {
  (summary + played.responses.map(response => seen(response)) + ["END"]).join("\n")
}

fn checks(played: Visit) -> Text {
  "CHECKS taken={played.checks_taken()} failed={played.checks_failed()}"
}

fn standing(earlier: Comparison) -> Text {
  "visitors={earlier.visitors()} median={replies.percent_or_none(earlier.median)}"
    + " lower={earlier.lower} same={earlier.same} higher={earlier.higher}"
}

fn seen(response: Response) -> Text {
  // It ends with the two lines as they were drawn, and the place of the one that was picked.
  claim every place: Place {
    if response.trial.figure_at(place) == response.looked_longer {
      result.ends_with(" {replies.both_lines(response.trial)} picked={place.name}")
    }
  }

  trial = response.trial
  kind = if trial.purpose is :check(_) { "check" } else { "staircase" }
  picked: Place = if response.looked_longer == trial.top { :top } else { :bottom }
  "SAW {trial.number} {kind} {replies.both_lines(trial)} picked={picked.name}"
}

fn explain_bias(bias: Bias) -> Text {
  if bias == 0 {
    return "The lines looked equal to you just when they really were."
  }

  gap = "{as_percent(bias.abs())}% {if bias > 0 { "longer" } else { "shorter" }}"
  "The lines looked equal to you when the one with arrowheads was really {gap}."
}

expect explain_bias(-35).ends_with("really 3.5% shorter.")
expect explain_bias(0).ends_with("really were.")

fn explain_standing(earlier: Comparison) -> Text {
  median = earlier.median else return "You're the first visitor to be measured here."
  "{explain_rank(earlier, "")} The typical bias is {as_percent(median)}%."
}

fn explain_peers(earlier: Comparison) -> Text {
  if earlier.visitors() == 0 { return "You're the first in your group to be measured." }
  explain_rank(earlier, " in your group")
}

fn explain_rank(earlier: Comparison, among: Str) -> Text {
  visitors = earlier.visitors().with_noun("earlier visitor", "earlier visitors")
  (lower, higher) = (earlier.lower.with_commas(), earlier.higher.with_commas())
  "Of {visitors}{among}, {lower} had a lower bias than yours and {higher} a higher one."
}

expect explain_standing(Comparison { lower: 1_839, same: 17, higher: 1_092, median: 198 })
  .starts_with("Of 2,948 earlier visitors, 1,839 had a lower bias than yours and 1,092 a higher")

expect explain_peers(Comparison { lower: 1_839, same: 17, higher: 1_092, median: 198 }).starts_with(
  "Of 2,948 earlier visitors in your group, 1,839 had a lower bias than yours and 1,092"
)

table explain_doubt(doubt: Doubt) -> Str {
  :failed_checks => "some easy pairs were missed"
  :unsettled     => "your answers didn't settle on one length"
  :inconsistent  => "your answers pointed to two different lengths"
}

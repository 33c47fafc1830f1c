// Judges a finished visit. It's a part of visit.stet, since it reads the private staircases.
part of visit

const max_failed_checks = 1

// One push past an end of the range may be a slip. More say that the visitor's bias is beyond it.
const max_pushes = 1

// The two staircases' estimates may be 12 points apart, and no more.
const max_disagreement = 120

// Only a finished visit can make one of these, and the gallery accepts nothing else.
pub type Measurement { pub readonly bias: Bias }

pub type Doubt =
  | failed_checks  // The visitor picked the obviously shorter line too often.
  | unsettled      // A staircase didn't reverse often enough, or the bias seems out of range.
  | inconsistent   // The staircases' estimates are too far apart.

pub type Outcome = measured(Measurement) | inconclusive(Doubt)

pub fn Visit.checks_taken(self) -> Int {
  @responses.count(response => response.trial.purpose is :check(_))
}

pub fn Visit.checks_failed(self) -> Int { @responses.count(response => response.fails_check()) }

fn Response.fails_check(self) -> Bool {
  @trial.purpose is :check(_)
    and @trial.pair.length(@looked_longer) < @trial.pair.length(@looked_longer.other())
}

// Whether the answer asks for a difference beyond the range, which its staircase can't show.
fn Response.pushes_past_end(self) -> Bool {
  end = if @looked_longer is :tails { max_difference } else { min_difference }
  @trial.purpose is :staircase(_) and @trial.pair.arrowheads - @trial.pair.tails == end
}

// ## Terms for the claims on `outcome`

// Whether a steady visitor with this bias could have given both staircases' answers so far.
spec fn Visit.is_steady_at(self, bias: Int) -> Bool {
  @is_steady_on(:rising, bias) and @is_steady_on(:falling, bias)
}

// The next two restate `fails_check` and `pushes_past_end` on purpose, in the lengths that were
// drawn. Keep them apart, or one slip would change both the code and the claim that checks it.

spec fn picked_shorter_in_check(response: Response) -> Bool {
  pair = response.trial.pair
  response.trial.purpose is :check(_) and match response.looked_longer {
    :arrowheads => pair.arrowheads < pair.tails
    :tails => pair.tails < pair.arrowheads
  }
}

// Whether the answer says that the lines would look equal only beyond +80% or -40%.
spec fn points_out_of_range(response: Response) -> Bool {
  pair = response.trial.pair
  response.trial.purpose is :staircase(_) and match response.looked_longer {
    :tails => pair.arrowheads - pair.tails == 800
    :arrowheads => pair.arrowheads - pair.tails == -400
  }
}

// ## The outcome

// This is none until the last trial has been answered.
pub fn Visit.outcome(self) -> Outcome? {
  claim (result is none) == (@trial() is not none)

  // Nobody gets an outcome without having had all eight checks.
  claim result is none or @responses.count(response => response.trial.purpose is :check(_)) == 8

  spec is_careless = @responses.count(response => picked_shorter_in_check(response)) >= 2
  spec is_out_of_range = @responses.count(response => points_out_of_range(response)) >= 2

  claim if result is some(outcome) {
    match outcome {
      :inconclusive(:failed_checks) => is_careless
      :inconclusive(:unsettled) => not is_careless
        and (is_out_of_range or @rising.reversals.size < 6 or @falling.reversals.size < 6)
      :inconclusive(:inconsistent) => not is_careless
        and not is_out_of_range
        and @rising.estimate() is some(one)
        and @falling.estimate() is some(other)
        and (one - other).abs() > 120
      :measured(measurement) => not is_careless
        and not is_out_of_range
        and @rising.estimate() is some(one)
        and @falling.estimate() is some(other)
        and (one - other).abs() <= 120
        and measurement.bias == (one + other) / 2
    }
  }

  // A steady visitor is never given a bias that's more than 2 points from their real one.
  claim every bias: Bias {
    if @is_steady_at(bias) and result is some(:measured(found)) { (found.bias - bias).abs() <= 20 }
  }

  // The rule about pushes never costs a steady visitor from -39.9% to +79.9% their result.
  claim every bias in -399..=799 {
    if @is_steady_at(bias) and result is some(:inconclusive(:unsettled)) {
      @rising.reversals.size < 6 or @falling.reversals.size < 6
    }
  }

  // A steady visitor is never called inconsistent, even if their bias is out of range.
  claim every bias: Int {
    if @is_steady_at(bias) { result is not some(:inconclusive(:inconsistent)) }
  }

  // However badly one staircase goes, it can't drag the result over 8 points from a bias that the
  // other was answered steadily at.
  claim every bias: Bias {
    if result is some(:measured(found))
        and (@is_steady_on(:rising, bias) or @is_steady_on(:falling, bias)) {
      (found.bias - bias).abs() <= 80
    }
  }

  if @trial() is not none { return none }
  if @checks_failed() > max_failed_checks { return :inconclusive(:failed_checks) }

  pushes = @responses.count(response => response.pushes_past_end())
  if pushes > max_pushes { return :inconclusive(:unsettled) }

  rising = @rising.estimate() else return :inconclusive(:unsettled)
  falling = @falling.estimate() else return :inconclusive(:unsettled)
  if (rising - falling).abs() > max_disagreement { return :inconclusive(:inconsistent) }

  :measured(Measurement { bias: (rising + falling) / 2 })
}

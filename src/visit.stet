// One visitor's way through the trials, which outcome.stet then judges. Nothing here waits or saves
// anything.
part outcome

import ./lengths { Bias, Figure, max_difference, min_difference, obvious_pair, pair_differing_by }
import ./plan { min_trials, Slot, Track }
import ./refusal { Refusal }
import ./staircase { Staircase }
import ./trial { Place, Trial }

pub data Response { trial: Trial, looked_longer: Figure }

// All that a visitor is told about an answer. It has no room for a length.
pub type Feedback = right | wrong | wrong_again | recorded

pub type Visit {
  plan: List<Slot>,
  pub readonly answered: Size = 0,
  pub readonly has_missed: Bool = false,  // Whether they've picked a shorter line in practice.

  // The result depends on these alone, and practice changes none of them.
  rising: Staircase = Staircase(-200),
  falling: Staircase = Staircase(600),
  pub readonly responses: List<Response> = [],
}
  claim plan.is_complete(@plan) and @answered <= @plan.size

  // The record has every trial since practice, and none of practice.
  claim @responses.size == max(@answered - 4, 0)
  claim every response in @responses { response.trial.purpose is not :practice(_) }
  claim @answered <= @plan.size
    and @responses.count(response => response.trial.purpose is :check(_))
      == plan.checks_in(@plan[..@answered])

  claim every bias: Int {
    if @is_steady_on(:rising, bias) { @rising.closes_in_on(bias) }
  }
  claim every bias: Int {
    if @is_steady_on(:falling, bias) { @falling.closes_in_on(bias) }
  }

// Whether a steady visitor with this bias could have given this staircase's answers so far.
spec fn Visit.is_steady_on(self, track: Track, bias: Int) -> Bool {
  every response in @responses {
    pair = response.trial.pair
    if response.trial.purpose == :staircase(track) {
      staircase.is_steady(bias, pair.arrowheads - pair.tails, response.looked_longer)
    }
  }
}

pub fn Visit.new(seed: u64) -> Visit {
  // It begins with no answers and no misses.
  claim result.answered == 0 and result.responses.is_empty() and not result.has_missed

  Visit { plan: plan.shuffled(seed) }
}

// The trial that's waiting for an answer, or none once they're over.
pub fn Visit.trial(self) -> Trial? {
  // The trials end once both staircases have settled, but never before 44 or after 60.
  claim (result is none)
    == (@answered == 60
      or (@answered >= 44 and @rising.reversals.size >= 6 and @falling.reversals.size >= 6))

  claim if result is some(trial) {
    trial.number == @answered + 1 and (trial.purpose is :practice(_)) == (trial.number <= 4)
  }

  // An obvious pair is three to one, and a staircase's trial shows that staircase's difference.
  claim if result is some(trial) {
    spec pair = trial.pair
    match trial.purpose {
      :practice(:arrowheads) | :check(:arrowheads) => pair.arrowheads == 1_800 and pair.tails == 600
      :practice(:tails) | :check(:tails) => pair.tails == 1_800 and pair.arrowheads == 600
      :staircase(:rising) => pair.tails == 1_000 and pair.arrowheads == 1_000 + @rising.difference
      :staircase(:falling) => pair.tails == 1_000 and pair.arrowheads == 1_000 + @falling.difference
    }
  }

  if @answered >= min_trials and @rising.is_settled() and @falling.is_settled() { return none }

  slot = try @plan.get(@answered)
  pair = match slot.purpose {
    :practice(longer) | :check(longer) => obvious_pair(longer)
    :staircase(:rising) => pair_differing_by(@rising.difference)
    :staircase(:falling) => pair_differing_by(@falling.difference)
  }

  Trial { number: @answered + 1, purpose: slot.purpose, top: slot.top, pair }
}

// Takes the place of the line that looked longer in the trial with this number.
pub fn Visit.answer(edit self, number: Int, place: Place) -> Feedback {
  spec before = old self

  // Only the current trial can be answered, and only once.
  claim succeeds == (before.trial() is some(asked) and asked.number == number)
  claim if succeeds { @answered == number } else { identical(self, before) }

  claim if succeeds and before.trial() is some(asked) {
    spec picked = asked.figure_at(place)
    spec is_longer = asked.pair.length(picked) > asked.pair.length(picked.other())

    if asked.purpose is :practice(_) {
      // Practice leaves no trace but whether there has been a miss. It says whether the line that
      // was picked is really longer, and tells the first miss from the later ones.
      identical(self, Visit { ..before, answered: @answered, has_missed: @has_missed })
        and @has_missed == (before.has_missed or not is_longer)
        and match result {
          :right => is_longer
          :wrong => not is_longer and not before.has_missed
          :wrong_again => not is_longer and before.has_missed
          :recorded => false
        }
    } else {
      // Every other answer is kept, and gets the same feedback whatever was shown or picked.
      @responses == before.responses + [Response { trial: asked, looked_longer: picked }]
        and result is :recorded
    }
  }

  // An answer goes to the staircase that asked for it, and to no other.
  claim if succeeds and before.trial() is some(asked) {
    if asked.purpose is :staircase(:rising) {
      @rising.last_answer == asked.figure_at(place)
        and @rising == recorded(before.rising, asked.figure_at(place))
    } else {
      @rising == before.rising
    }
  }

  claim if succeeds and before.trial() is some(asked) {
    if asked.purpose is :staircase(:falling) {
      @falling.last_answer == asked.figure_at(place)
        and @falling == recorded(before.falling, asked.figure_at(place))
    } else {
      @falling == before.falling
    }
  }

  trial = @trial() else fail Refusal.wrong_trial
  if number != trial.number { fail Refusal.wrong_trial }

  looked_longer = trial.figure_at(place)
  @answered += 1
  match trial.purpose {
    :practice(longer) => {
      if looked_longer == longer { return :right }
      if @has_missed { return :wrong_again }
      @has_missed = true
      return :wrong
    }
    :check(_) => {}  // A reminder here would be a verdict after practice.
    :staircase(:rising) => @rising.record(looked_longer)
    :staircase(:falling) => @falling.record(looked_longer)
  }

  @responses.push(Response { trial, looked_longer })
  :recorded
}

// A claim can't call `record` itself, since that edits the staircase.
fn recorded(staircase: Staircase, looked_longer: Figure) -> Staircase {
  var next = copy staircase
  next.record(looked_longer)
  next
}

// The same goes for `answer`.
pub fn Visit.after_answer(self, number: Int, place: Place) -> (Visit, Feedback) {
  var next = copy self
  feedback = next.answer(number, place)
  (next, feedback)
}

// ## The reminder

// Whether two visits differ in nothing but whether there was a miss in practice.
pub spec fn Visit.is_alike(self, other: Visit) -> Bool {
  identical(self, Visit { ..other, has_missed: @has_missed })
}

// Being reminded never changes a visitor's trials or result. report.stet says so of their reveal.
pub proof fn reminders_change_nothing(one: Visit, other: Visit, place: Place, other_place: Place) {
  require one.is_alike(other)

  // Visits that are alike get the same trial and the same result.
  claim one.trial() == other.trial() and one.outcome() == other.outcome()

  // They stay alike whatever each picks in practice, so long as they pick the same after it.
  claim if one.trial() is some(asked) and (asked.number <= 4 or place == other_place) {
    one.after_answer(asked.number, place).0
      .is_alike(other.after_answer(asked.number, other_place).0)
  }
}

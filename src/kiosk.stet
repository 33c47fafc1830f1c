// One kiosk, which has one visitor at a time. A visit is only ever in memory, so abandoning it is
// just forgetting it.
import ./refusal { Refusal }
import ./visit { Feedback, Outcome, Place, Trial, Visit }

pub type Kiosk { visit: Visit? = none }

pub fn Kiosk.new() -> Kiosk { Kiosk {} }

// This abandons any visit that was under way.
pub fn Kiosk.start(edit self, seed: u64) { @visit = Visit(seed) }

pub fn Kiosk.abandon(edit self) { @visit = none }

pub fn Kiosk.trial(self) -> Trial? {
  current = @visit else fail Refusal.no_visit
  current.trial()
}

pub fn Kiosk.answer(edit self, number: Int, place: Place) -> Feedback {
  edit current = @visit else fail Refusal.no_visit
  current.answer(number, place)
}

pub data Finished { visit: Visit, outcome: Outcome }

// Hands over the visit for its reveal.
pub fn Kiosk.finish(edit self) -> Finished {
  // It's handed over exactly when all of its trials are answered, and can't be handed over again.
  claim succeeds == (old @visit is some(played) and played.trial() is none)
  claim if succeeds {
    old @visit == result.visit and result.visit.outcome() == result.outcome and @visit is none
  } else {
    identical(self, old self)
  }

  current = @visit else fail Refusal.no_visit
  outcome = current.outcome() else fail Refusal.unfinished
  @visit = none
  Finished { visit: current, outcome }
}

// One kiosk, which has one visitor at a time. A visit is only ever in memory, so abandoning it is
// just forgetting it.
import ./group { Membership }
import ./refusal { Refusal }
import ./visit { Feedback, Outcome, Place, Trial, Visit }

// A visitor who gives no answer for this long has walked away, and whoever comes next mustn't
// finish their visit.
const patience = 2m

pub type Kiosk {
  pub readonly visit: Visit? = none,
  pub readonly membership: Membership? = none,  // The group that the latest visit started in.
  pub readonly now: MonotonicTime,
  pub readonly last_active: MonotonicTime,  // When the visit began, or got its latest answer.
}
  // No kiosk holds a visit that has gone two minutes without an answer.
  claim @visit is none or @now - @last_active < 2m

pub fn Kiosk.new(now: MonotonicTime) -> Kiosk {
  claim result.visit is none

  Kiosk { now, last_active: now }
}

// Call this before each request.
pub fn Kiosk.advance_to(edit self, now: MonotonicTime) {
  claim @now == now and @last_active == old @last_active and @membership == old @membership
  claim if now - @last_active < 2m { @visit == old @visit } else { @visit is none }

  if now - @last_active >= patience { @abandon() }
  @now = now
}

// This abandons any visit that was under way.
pub fn Kiosk.start(edit self, seed: u64, take membership: Membership?) {
  @visit = Visit(seed)
  @membership = membership
  @last_active = @now
}

pub fn Kiosk.abandon(edit self) { @visit = none }

pub fn Kiosk.trial(self) -> Trial? {
  current = @visit else fail Refusal.no_visit
  current.trial()
}

pub fn Kiosk.answer(edit self, number: Int, place: Place) -> Feedback {
  edit current = @visit else fail Refusal.no_visit
  feedback = current.answer(number, place)
  @last_active = @now
  feedback
}

pub data Finished { visit: Visit, outcome: Outcome, membership: Membership? }

// Hands over the visit for its reveal.
pub fn Kiosk.finish(edit self) -> Finished {
  // It's handed over exactly when all of its trials are answered, and can't be handed over again.
  claim succeeds == (old @visit is some(played) and played.trial() is none)
  claim if succeeds {
    old @visit == result.visit
      and result.visit.outcome() == result.outcome
      and @visit is none
      and result.membership == old @membership
  } else {
    identical(self, old self)
  }

  current = @visit else fail Refusal.no_visit
  outcome = current.outcome() else fail Refusal.unfinished
  @visit = none
  Finished { visit: current, outcome, membership: @membership }
}

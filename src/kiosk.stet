// One kiosk, which has one visitor at a time. A visit is only ever in memory, so abandoning it is
// just forgetting it.
import ./group { Membership }
import ./refusal { Refusal }
import ./trial { Place, Trial }
import ./visit { Feedback, Outcome, Visit }

// A visitor who gives no answer for this long has walked away, and whoever comes next mustn't
// finish their visit.
const patience = 2m

pub type Kiosk {
  pub readonly visit: Visit? = none,
  pub readonly membership: Membership? = none,  // The group that the latest visit started in.
  pub readonly now: MonotonicTime,

  // How long the visitor has had since START or their latest answer, not counting the time that the
  // kiosk spent waiting for replies.
  pub readonly idle: Duration = 0s,
}
  // No kiosk holds a visit whose visitor has had two minutes to answer.
  claim @visit is none or @idle < 2m

pub fn Kiosk.new(now: MonotonicTime) -> Kiosk {
  claim result.visit is none

  Kiosk { now }
}

// Call this before each request. The time since the last reply was the visitor's.
pub fn Kiosk.advance_to(edit self, now: MonotonicTime) {
  claim @now == now and @idle == old @idle + (now - old @now) and @membership == old @membership
  claim if @idle < 2m { @visit == old @visit } else { @visit is none }

  idle = @idle + (now - @now)
  if idle >= patience { @abandon() }
  @idle = idle
  @now = now
}

// Call this once the reply is ready. The time since the request was the server's.
pub fn Kiosk.skip_to(edit self, now: MonotonicTime) {
  claim identical(self, Kiosk { ..old self, now })

  @now = now
}

// This abandons any visit that was under way.
pub fn Kiosk.start(edit self, seed: u64, take membership: Membership?) {
  @visit = Visit(seed)
  @membership = membership
  @idle = 0s
}

pub fn Kiosk.abandon(edit self) { @visit = none }

pub fn Kiosk.trial(self) -> Trial? {
  current = @visit else fail Refusal.no_visit
  current.trial()
}

pub fn Kiosk.answer(edit self, number: Int, place: Place) -> Feedback {
  edit current = @visit else fail Refusal.no_visit
  feedback = current.answer(number, place)
  @idle = 0s
  feedback
}

pub data Finished { visit: Visit, outcome: Outcome, membership: Membership? }

// Hands over the visit for its reveal.
pub fn Kiosk.finish(edit self) -> Finished {
  // It's handed over exactly when all of its trials are answered, and can't be handed over again.
  claim succeeds == (old @visit is some(played) and played.trial() is none)
  claim if succeeds {
    old @visit == result.visit
      and result.visit.outcome() == result.outcome
      and @visit is none
      and result.membership == old @membership
  } else {
    identical(self, old self)
  }

  current = @visit else fail Refusal.no_visit
  outcome = current.outcome() else fail Refusal.unfinished
  @visit = none
  Finished { visit: current, outcome, membership: @membership }
}

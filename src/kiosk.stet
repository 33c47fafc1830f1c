// One kiosk, which has one visitor at a time. A visit is only ever in memory, so abandoning it is
// just forgetting it.
import ./group { Membership }
import ./refusal { Refusal }
import ./trial { Place, Trial }
import ./visit { Feedback, Outcome, Visit }

// A visitor who gives no answer for this long has walked away, and whoever comes next mustn't
// finish their visit.
const patience = 2m

// All that a kiosk knows of whoever is at it. It ends with their visit.
pub data Visitor {
  visit: Visit,
  membership: Membership?,  // The group that they started in.
  idle: Duration = 0s,      // How long their turns have taken since START or their latest answer.
}

// The visitor and the server take turns. It's the visitor's turn until a request arrives, and then
// the server's until the reply is ready. Every time here is from `stalls.read_clock`, which stands
// still while the whole server does, so don't compare one with `Clock.monotonic`.
pub type Kiosk { pub readonly visitor: Visitor? = none, pub readonly turn_began: MonotonicTime }
  // No kiosk holds a visitor who has had two minutes to answer.
  claim if @visitor is some(held) { held.idle < 2m }

pub fn Kiosk.new(now: MonotonicTime) -> Kiosk {
  claim result.visitor is none

  Kiosk { turn_began: now }
}

// Call this before each request.
pub fn Kiosk.end_visitor_turn(edit self, now: MonotonicTime) {
  spec turn = now - old @turn_began

  claim @turn_began == now
  claim if old @visitor is some(was) and was.idle + turn < 2m {
    @visitor == Visitor { ..was, idle: was.idle + turn }
  } else {
    @visitor is none
  }

  if edit @visitor is some(visitor) {
    visitor.idle += now - @turn_began
    if visitor.idle >= patience { @visitor = none }
  }

  @turn_began = now
}

// Call this once the reply is ready. However long that took, none of it was the visitor's time.
pub fn Kiosk.end_server_turn(edit self, now: MonotonicTime) {
  claim identical(self, Kiosk { ..old self, turn_began: now })

  @turn_began = now
}

// This abandons any visit that was under way.
pub fn Kiosk.start(edit self, seed: u64, take membership: Membership?) {
  @visitor = Visitor { visit: Visit(seed), membership }
}

pub fn Kiosk.abandon(edit self) { @visitor = none }

pub fn Kiosk.trial(self) -> Trial? {
  visitor = @visitor else fail Refusal.no_visit
  visitor.visit.trial()
}

pub fn Kiosk.answer(edit self, number: Int, place: Place) -> Feedback {
  edit visitor = @visitor else fail Refusal.no_visit
  feedback = visitor.visit.answer(number, place)
  visitor.idle = 0s
  feedback
}

// Hands over the visitor for their reveal.
pub fn Kiosk.finish(edit self) -> (Visitor, Outcome) {
  // They're handed over exactly when all of their trials are answered, and only once.
  claim succeeds == (old @visitor is some(was) and was.visit.trial() is none)
  claim if succeeds {
    old @visitor == result.0 and result.0.visit.outcome() == result.1 and @visitor is none
  } else {
    identical(self, old self)
  }

  visitor = @visitor else fail Refusal.no_visit
  outcome = visitor.visit.outcome() else fail Refusal.unfinished
  @visitor = none
  (visitor, outcome)
}

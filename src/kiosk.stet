// One kiosk, which has one visitor at a time. A visit is only ever in memory, so abandoning it is
// just forgetting it.
import ./refusal { Refusal }
import ./visit { Feedback, Place, Trial, Visit }

pub type Kiosk { visit: Visit? = none }

pub fn Kiosk.new() -> Kiosk { Kiosk {} }

// This abandons any visit that was under way.
pub fn Kiosk.start(edit self, seed: u64) { @visit = Visit(seed) }

pub fn Kiosk.abandon(edit self) { @visit = none }

pub fn Kiosk.trial(self) -> Trial? {
  current = @visit else fail Refusal.no_visit
  current.trial()
}

pub fn Kiosk.answer(edit self, number: Int, place: Place) -> Feedback {
  edit current = @visit else fail Refusal.no_visit
  current.answer(number, place)
}

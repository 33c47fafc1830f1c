// Why a request was refused. The kiosk gets "ERR" and the case's name.
pub type Refusal =
  | no_visit     // No visit is under way at this kiosk.
  | wrong_trial  // The answer isn't to the current trial. It may be a second tap.
  | unfinished   // The reveal has to wait until the last trial is answered.

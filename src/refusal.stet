// Why a request was refused. The kiosk gets "ERR" and the case's name.
pub type Refusal =
  | no_visit         // No visit is under way at this kiosk.
  | wrong_trial      // The answer isn't to the current trial. It may be a second tap.
  | unfinished       // The reveal has to wait until the last trial is answered.
  | bad_name         // A word in a name's place isn't a name.
  | no_group         // No group of that name is open.
  | group_exists     // A group of that name is open already.
  | too_many_groups  // One has to be closed before another can be opened.
  | not_saved        // The disk failed, and nothing changed.

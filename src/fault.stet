// Faults, and when one goes out by itself.

import ./timer { Time }

pub type Persistence =
  // It stays until it's repaired, like a fallen conductor.
  | permanent
  // It's an arc, which goes out once its section has been dead for this long without a break.
  | transient(Duration)

// A balanced three-phase fault, at the far end of a section.
pub data Fault { resistance_milliohms: u32, persistence: Persistence = :permanent }

// One fault among all those of a lesson. Its number is how many its section had had before it.
pub data NumberedFault { section: Int, number: Int, persistence: Persistence }

pub data ActiveFault { fault: Fault, goes_out_at: Duration? = none }

// Tells the fault whether its section has a supply from now on.
pub fn ActiveFault.sense(edit self, now: Time, is_live: Bool) {
  :transient(dead_time) = @fault.persistence else return
  @goes_out_at = if is_live { none } else { @goes_out_at else (now + dead_time) }
}

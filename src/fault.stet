// Faults, and when one goes out by itself.

import ./timer { Time }

pub type Persistence =
  // It stays until it's repaired, like a fallen conductor.
  | permanent
  // It's an arc, which goes out once its section has been dead for this long without a break.
  | transient(Duration)

pub type FaultKind =
  // It has its resistance in each phase, and doesn't touch earth.
  | three_phase
  // It joins one phase to earth through its resistance. That's always the same phase, so a lesson
  // can't have earth faults on two different ones.
  | earth

// A fault at the far end of a section.
pub data Fault {
  // It can't be negative.
  resistance_milliohms: Int,
  persistence: Persistence = :permanent,
  kind: FaultKind = :three_phase,
}

// What a fault adds to the circuit.
pub data Shunt { kind: FaultKind, milliohms: Int }

pub fn Fault.shunt(self) -> Shunt { Shunt { kind: @kind, milliohms: @resistance_milliohms } }

// One fault among all those of a lesson. Its number is how many its section had had before it.
pub data NumberedFault { section: Int, number: Int, fault: Fault }

pub data ActiveFault { fault: Fault, goes_out_at: Duration? = none }

// Tells the fault whether its section has a supply from now on.
pub fn ActiveFault.sense(edit self, now: Time, is_live: Bool) {
  :transient(dead_time) = @fault.persistence else return
  @goes_out_at = if is_live { none } else { @goes_out_at else (now + dead_time) }
}

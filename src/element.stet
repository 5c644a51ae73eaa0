// The parts of a device that each time on a curve of their own.

import ./currents { Current }

// One device's pickups and dropouts are recorded in this order, and the later one wins a tie.
pub type Element =
  // It times on the largest of the three phases' currents. Every device has one.
  | phase
  // It times on the earth current.
  | earth
  // It times on the earth current too, and is meant for the few amps of a fallen conductor. Its
  // trip locks a recloser out.
  | sensitive

// The current that this element times on.
pub fn Element.amps_in(self, current: Current) -> Int {
  claim result == if self is :phase { current.amps } else { current.earth_amps }

  match self {
    :phase => current.amps
    :earth | :sensitive => current.earth_amps
  }
}

// The least current at which each element would open a device in the end.
pub data Threshold { amps: Int? = none, earth_amps: Int? = none, sensitive_amps: Int? = none }

pub fn Threshold.is_reached_by(self, current: Current) -> Bool {
  reaches(current.amps, @amps)
    or reaches(current.earth_amps, @earth_amps)
    or @is_reached_on_sensitive(current)
}

pub fn Threshold.is_reached_on_sensitive(self, current: Current) -> Bool {
  reaches(current.earth_amps, @sensitive_amps)
}

fn reaches(amps: Int, least: Int?) -> Bool { amps > 0 and least is some(needed) and amps >= needed }

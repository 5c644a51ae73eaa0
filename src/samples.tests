// Small devices and faults for tests, with round numbers that can be checked by hand.

import ./curve { Curve, Point }
import ./device { Attempt, Device, Fuse, Recloser, Relay }
import ./fault { Fault, Shunt }
import ./network { Impedance }

// Takes this long at any current from these amps up.
pub fn flat(amps: u32, time: Duration) -> Curve { :points([Point { amps, time }]) }

pub fn definite(time: Duration) -> Curve { flat(100, time) }

pub fn fuse(section: Int, time: Duration) -> Device {
  Device {
    section,
    mechanism: :fuse(Fuse { cooling_time: 10s }),
    curve: definite(time),
    clearing_time: 10ms,
  }
}

pub fn relay(section: Int, time: Duration, reset_time: Duration = 0s) -> Device {
  Device {
    section,
    mechanism: :relay(Relay { reset_time }),
    curve: definite(time),
    clearing_time: 50ms,
  }
}

// Takes each of `times` in turn to trip, so it has one attempt fewer than that.
pub fn recloser(
  section: Int,
  times: [Duration],
  dead_time: Duration = 1s,
  reclaim_time: Duration = 30s,
) -> Device {
  attempts = times[1..].map(time => Attempt { dead_time, curve: definite(time) })
  Device {
    ..relay(section, times[0]),
    mechanism: :recloser(Recloser { reset_time: 0s, attempts, reclaim_time }),
  }
}

pub fn resistance(milliohms: Int) -> Impedance {
  Impedance { resistance_milliohms: milliohms, reactance_milliohms: 0 }
}

pub fn reactance(milliohms: Int) -> Impedance {
  Impedance { resistance_milliohms: 0, reactance_milliohms: milliohms }
}

// The first three sections of each network in tests/kit/.
pub const busbar = 0
pub const feeder = 1
pub const spur = 2

pub const dead_short = Fault { resistance_milliohms: 0 }

// A flashover that goes out once it has been dead for this long.
pub fn arc(dead_time: Duration) -> Fault {
  Fault { ..dead_short, persistence: :transient(dead_time) }
}

pub fn earth_fault(ohms: Int = 0) -> Fault {
  Fault { resistance_milliohms: ohms * 1000, kind: :earth }
}

pub fn earth_arc(dead_time: Duration, ohms: Int = 0) -> Fault {
  Fault { ..earth_fault(ohms), persistence: :transient(dead_time) }
}

pub fn three_phase(milliohms: Int) -> Shunt { Shunt { kind: :three_phase, milliohms } }
pub fn to_earth(milliohms: Int) -> Shunt { Shunt { kind: :earth, milliohms } }

// Small devices and networks for tests, with round numbers that can be checked by hand.

import ./curve { Curve, Point }
import ./device { Device, Fuse, Relay }

// Takes this long at any current from 100 A up.
pub fn definite(time: Duration) -> Curve { :points([Point { amps: 100, time }]) }

pub fn fuse(section: Int, time: Duration) -> Device {
  Device {
    section,
    mechanism: :fuse(Fuse { cooling_time: 10s }),
    curve: definite(time),
    clearing_time: 10ms,
  }
}

pub fn relay(section: Int, time: Duration, reset_time: Duration = 0s) -> Device {
  Device {
    section,
    mechanism: :relay(Relay { reset_time }),
    curve: definite(time),
    clearing_time: 50ms,
  }
}

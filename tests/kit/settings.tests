// Makes a network's usual devices, and changes one setting of them at a time.

import /src/curve { Curve, Point }
import /src/device { Attempt, Device, Mechanism }
import /src/timer { end_of_time }

pub fn fitted(section: Int, mechanism: Mechanism, curve: Curve) -> Device {
  Device { section, mechanism, curve, clearing_time: 50ms }
}

// Its first phase curve takes this long, from the same pickup.
pub fn timed(device: Device, time: Duration) -> Device {
  :points([point]) = device.curve else panic("the curve is flat")
  Device { ..device, curve: :points([Point { ..point, time }]) }
}

// It trips, but never opens.
pub fn stuck(device: Device) -> Device { Device { ..device, clearing_time: end_of_time } }

pub fn with_earth(take device: Device, curve: Curve?) -> Device {
  match edit device.mechanism {
    :fuse(_) => panic("a fuse has no earth element")
    :relay(relay) => relay.earth_curve = curve
    :recloser(recloser) => recloser.earth_curve = curve
  }

  device
}

pub fn with_sensitive(take device: Device, curve: Curve?) -> Device {
  match edit device.mechanism {
    :fuse(_) => panic("a fuse has no sensitive element")
    :relay(relay) => relay.sensitive_curve = curve
    :recloser(recloser) => recloser.sensitive_curve = curve
  }

  device
}

pub fn with_reset_time(take device: Device, time: Duration) -> Device {
  match edit device.mechanism {
    :fuse(_) => panic("a fuse doesn't unwind")
    :relay(relay) => relay.reset_time = time
    :recloser(recloser) => recloser.reset_time = time
  }

  device
}

// One for each dead time, all on the same curve.
pub fn attempts(dead_times: [Duration], curve: Curve) -> List<Attempt> {
  dead_times.map(dead_time => Attempt { dead_time, curve })
}

pub fn with_attempts(take device: Device, tries: [Attempt]) -> Device {
  if edit device.mechanism is :recloser(recloser) {
    recloser.attempts = tries
  } else {
    panic("only a recloser has attempts")
  }

  device
}

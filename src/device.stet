// The settings of protective devices, as the trainer supplies them.

import ./curve { Curve }
import ./problem { Problem }
import ./timer { Fading }

pub data Fuse {
  // The time constant with which it loses heat, once the current is too low to melt it.
  cooling_time: Duration,
}

// A relay, and a breaker that stays open until it's closed by hand.
pub data Relay {
  // How long it takes to unwind from fully timed. Zero means that it forgets at once.
  reset_time: Duration,
}

pub type Mechanism = fuse(Fuse) | relay(Relay)

pub data Device {
  // The section at whose near end it sits. The device is known by this number too.
  section: Int,
  mechanism: Mechanism,
  // When it trips, or for a fuse, when it melts.
  curve: Curve,
  // How long the current flows on after that, while the breaker opens or the fuse arcs.
  clearing_time: Duration,
}

pub fn Device.check(self) fails Problem {
  if not @curve.is_valid() { fail :bad_curve(@section) }
  (:unwinds(fading_time) | :cools(fading_time)) = @fading()
  if @clearing_time < 0s or fading_time < 0s { fail :bad_delay(@section) }
}

pub fn Device.fading(self) -> Fading {
  match @mechanism {
    :fuse(fuse) => :cools(fuse.cooling_time)
    :relay(relay) => :unwinds(relay.reset_time)
  }
}

// The entries of the event record.

import ./timer { Progress, Time, Timer }

// Why a device tripped: the current in it, and the timer that ran out.
pub data Trip { amps: Int, timer: Timer }

pub type Happening =
  | fault_applied
  | fault_repaired
  // The device began timing, at this many amps.
  | picked_up(Int)
  // Its current fell below pickup, when it had come this far.
  | dropped_out(Progress)
  // Its curve is satisfied. It will open after its clearing time, even if the current stops first.
  | tripped(Trip)
  // The fuse has cleared.
  | blown
  // The breaker has opened, and won't close by itself.
  | locked_out

pub data Event { at: Time, section: Int, what: Happening }

// The entries of the event record.

import ./timer { Progress, Time, Timer }

// Why a device tripped: the current in it, which of its curves it was on, and the timer that ran
// out.
pub data Trip { amps: Int, attempts_used: Size, timer: Timer }

pub type Happening =
  | fault_applied
  | fault_repaired
  // A transient fault's arc has gone out.
  | fault_went_out
  // The device began timing, at this many amps.
  | picked_up(Int)
  // Its current fell below pickup, when it had come this far.
  | dropped_out(Progress)
  // Its curve is satisfied. It will open after its clearing time, even if the current stops first.
  | tripped(Trip)
  // That trip was too soon, since the device on this section, nearer the fault, could have dealt
  // with it. There's one of these for each such device.
  | too_soon(Int)
  // The fuse has cleared.
  | blown
  // The breaker has opened, and won't close by itself.
  | locked_out
  // The recloser has opened, and will try again.
  | opened
  // The recloser has closed for this attempt, counting from 1.
  | reclosed(Size)
  // The recloser has held for its reclaim time, and has all of its attempts back.
  | reclaimed
  | opened_by_hand
  | closed_by_hand
  | fuse_replaced

pub data Event { at: Time, section: Int, what: Happening }

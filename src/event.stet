// The entries of the event record.

import ./element { Element }
import ./timer { Progress, Time, Timer }

// An element, and the current that it began timing on.
pub data Pickup { element: Element, amps: Int }

// An element, and how far it had come.
pub data Dropout { element: Element, progress: Progress }

// Why a device tripped: the element that ran out, its current, which of its curves it was on, and
// its timer.
pub data Trip { amps: Int, attempts_used: Size, timer: Timer, element: Element }

pub type Happening =
  | fault_applied
  | fault_repaired
  // A transient fault's arc has gone out.
  | fault_went_out
  // One of the device's elements began timing.
  | picked_up(Pickup)
  // An element's current fell below its pickup.
  | dropped_out(Dropout)
  // An element's curve is satisfied. The device will open after its clearing time, even if the
  // current stops first.
  | tripped(Trip)
  // That trip was too soon, since the device on this section, nearer the fault, could have dealt
  // with it. There's one of these for each such device.
  | too_soon(Int)
  // The fuse has cleared.
  | blown
  // The breaker has opened, and won't close by itself.
  | locked_out
  // The recloser has opened, and will try again.
  | opened
  // The recloser has closed for this attempt, counting from 1.
  | reclosed(Size)
  // The recloser has held for its reclaim time, and has all of its attempts back.
  | reclaimed
  | opened_by_hand
  | closed_by_hand
  | fuse_replaced
  // The recloser has been blocked. If it was waiting to try again, `locked_out` comes next.
  | blocked
  | unblocked

pub data Event { at: Time, section: Int, what: Happening }

// The network at one instant, which is all that the forecasts are given.

import ./element { Threshold }
import ./fault { NumberedFault, Shunt }
import ./gear { Outlook }

// What each section holds at one instant.
pub data Scene {
  is_closed: List<Bool> = [],
  // The least currents that would open its device in the end. Grading only counts a device as
  // timing from there up, since it's no use waiting for one that will never open.
  thresholds: List<Threshold> = [],
  // What its device will do next.
  outlooks: List<Outlook> = [],
  faults: List<NumberedFault> = [],
}
  where thresholds.size == is_closed.size,
    outlooks.size == is_closed.size,
    every fault in faults { 0 <= fault.section < is_closed.size }

// What each section's fault adds to the circuit, if it has one.
pub fn Scene.shunts(self) -> List<Shunt?> {
  claim result.size == @is_closed.size
  claim every numbered in @faults { result[numbered.section] is not none }
  claim every at, found in result {
    if found is some(shunt) {
      any numbered in @faults { numbered.section == at and numbered.fault.shunt() == shunt }
    }
  }

  var shunts = List<Shunt?>.filled(@is_closed.size, none)
  for numbered in @faults { shunts[numbered.section] = numbered.fault.shunt() }
  shunts
}

// Judges whether a trip came too soon, by trying out what the devices below it would have done.

import ./currents { fault_currents }
import ./network { Network }

// Returns the devices that the one on `tripped` should have waited for, or none of them if it had
// to trip. `picks_up(section, amps)` says whether a section has a device that times at that
// current.
//
// It opens the devices nearest the faults, and sees whether this one would still be timing. That
// can take several rounds, since clearing one fault raises the current in the others.
pub fn devices_beaten(
  network: Network,
  tripped: Size,
  take is_closed: List<Bool>,
  fault_milliohms: [u32?],
  picks_up: fn(Int, Int) -> Bool,
) -> List<Int> {
  require is_closed.size == network.sections.size, fault_milliohms.size == network.sections.size
  require tripped < network.sections.size

  is_below = sections_below(network, tripped)
  var beaten = List<Int>()
  loop {
    amps = fault_currents(network, is_closed, fault_milliohms)
    if not picks_up(tripped, amps[tripped]) { return beaten }

    can_act =
      List.filled_by(amps.size, at => is_below[at] and is_closed[at] and picks_up(at, amps[at]))
    if not can_act.has(true) { return [] }
    for at, is_nearest in furthest_out(network, can_act) {
      if is_nearest {
        is_closed[at] = false
        beaten.push(at)
      }
    }
  }
}

// Flags the sections that are fed through `top`, apart from itself.
fn sections_below(network: Network, top: Int) -> List<Bool> {
  claim result.size == network.sections.size

  var is_below = List<Bool>()
  for section in network.sections {
    is_below.push(section.feed is :section(above) and (above == top or is_below[above]))
  }

  is_below
}

// Keeps just the flags that have no other flag below them.
fn furthest_out(network: Network, is_flagged: [Bool]) -> List<Bool> {
  require is_flagged.size == network.sections.size
  claim result.size == is_flagged.size

  var has_flag_below = List.filled(is_flagged.size, false)
  for at, section in reverse network.sections {
    :section(above) = section.feed else continue
    if is_flagged[at] or has_flag_below[at] { has_flag_below[above] = true }
  }

  List.filled_by(is_flagged.size, at => is_flagged[at] and not has_flag_below[at])
}

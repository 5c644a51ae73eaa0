// Judges whether a trip came too soon, by working out what perfectly graded devices would have
// done.

import ./currents { fault_currents }
import ./network { Network }

pub data Verdict {
  // The devices that it should have waited for. There are none if its section would have gone dark
  // anyway.
  beaten: List<Int> = [],
  // If it was too soon, the first open device on each branch below it. The verdict says nothing of
  // the customers beyond those, who were dark already.
  already_open: List<Int> = [],
}

// Judges the trip of the device on `tripped`. `picks_up(section, amps)` says whether a section has
// a device that times at that current.
pub fn judge(
  network: Network,
  tripped: Size,
  is_live: [Bool],
  fault_milliohms: [u32?],
  picks_up: fn(Int, Int) -> Bool,
) -> Verdict {
  require is_live.size == network.sections.size, fault_milliohms.size == network.sections.size
  require tripped < network.sections.size

  stays_closed = closed_if_graded(network, is_live, fault_milliohms, picks_up)
  if not network.live_sections(stays_closed)[tripped] { return Verdict {} }

  var beaten = List<Int>(), already_open = List<Int>()
  for at, is_below in sections_below(network, tripped) {
    if not is_below or stays_closed[at] { continue }
    if is_live[at] {
      beaten.push(at)
    } else if network.sections[at].feed is :section(above) and is_live[above] {
      already_open.push(at)
    }
  }

  Verdict { beaten, already_open }
}

// Opens the timing devices that are nearest the faults, until none is timing. That can take several
// rounds, since clearing one fault raises the current in the others, even on other branches.
pub fn closed_if_graded(
  network: Network,
  take is_closed: List<Bool>,
  fault_milliohms: [u32?],
  picks_up: fn(Int, Int) -> Bool,
) -> List<Bool> {
  require is_closed.size == network.sections.size, fault_milliohms.size == network.sections.size
  claim result.size == network.sections.size

  loop {
    amps = fault_currents(network, is_closed, fault_milliohms)
    is_timing = List.filled_by(amps.size, at => amps[at] > 0 and picks_up(at, amps[at]))
    if not is_timing.has(true) { return is_closed }
    for at, is_nearest in furthest_out(network, is_timing) {
      if is_nearest { is_closed[at] = false }
    }
  }
}

// Flags the sections that are fed through `top`, apart from itself.
fn sections_below(network: Network, top: Int) -> List<Bool> {
  claim result.size == network.sections.size

  var is_below = List<Bool>()
  for section in network.sections {
    is_below.push(section.feed is :section(above) and (above == top or is_below[above]))
  }

  is_below
}

// Keeps just the flags that have no other flag below them.
fn furthest_out(network: Network, is_flagged: [Bool]) -> List<Bool> {
  require is_flagged.size == network.sections.size
  claim result.size == is_flagged.size

  var has_flag_below = List.filled(is_flagged.size, false)
  for at, section in reverse network.sections {
    :section(above) = section.feed else continue
    if is_flagged[at] or has_flag_below[at] { has_flag_below[above] = true }
  }

  List.filled_by(is_flagged.size, at => is_flagged[at] and not has_flag_below[at])
}

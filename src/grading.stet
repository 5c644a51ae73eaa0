// Judges whether a trip came too soon, by working out what perfectly graded devices would have
// done.

import ./currents { fault_currents }
import ./network { Network, Section, feeding_is_transitive, has_closed_path, is_fed_through }

// What each section holds at one instant.
pub data Scene {
  is_closed: List<Bool>,
  fault_milliohms: List<u32?>,
  // The least current at which its device would time, if it has one.
  pickup_amps: List<Int?>,
} where fault_milliohms.size == is_closed.size, pickup_amps.size == is_closed.size

pub data Verdict {
  // The devices that it should have waited for. There are none if its section would have gone dark
  // anyway.
  beaten: List<Int> = [],
  // If it was too soon, the first open device on each branch below it. The verdict says nothing of
  // the customers beyond those, who were dark already.
  already_open: List<Int> = [],
}

// Judges the trip of the device on `tripped`.
pub fn judge(network: Network, tripped: Size, scene: Scene) -> Verdict {
  require scene.is_closed.size == network.sections.size, tripped < network.sections.size

  stays_closed = closed_if_graded(network, scene)
  if not network.live_sections(stays_closed)[tripped] { return Verdict {} }

  var beaten = List<Int>(), already_open = List<Int>()
  for at, is_below in sections_below(network, tripped) {
    if not is_below or stays_closed[at] { continue }
    if scene.is_closed[at] {
      beaten.push(at)
    } else if network.sections[at].feed is :section(above) and scene.is_closed[above] {
      already_open.push(at)
    }
  }

  Verdict { beaten, already_open }
}

// Opens the timing devices that are nearest the faults, until none is timing. That can take several
// rounds, since clearing one fault raises the current in the others, even on other branches.
pub fn closed_if_graded(network: Network, scene: Scene) -> List<Bool> {
  require scene.is_closed.size == network.sections.size
  claim result.size == network.sections.size

  // It only opens devices, and leaves none timing.
  claim every at, stays_closed in result {
    stays_closed == scene.is_closed[at]
      or (scene.is_closed[at] and scene.pickup_amps[at] is not none)
  }

  claim every at, amps in fault_currents(network, result, scene.fault_milliohms) {
    if scene.pickup_amps[at] is some(least) { amps <= 0 or amps < least }
  }

  var is_closed = copy scene.is_closed
  loop {
    amps = fault_currents(network, is_closed, scene.fault_milliohms)
    is_timing = List.filled_by(amps.size, at => {
      amps[at] > 0 and scene.pickup_amps[at] is some(least) and amps[at] >= least
    })

    if not is_timing.has(true) { return is_closed }
    for at, is_nearest in furthest_out(network, is_timing) {
      if is_nearest { is_closed[at] = false }
    }
  }
}

// Flags the sections that are fed through `top`, apart from itself.
fn sections_below(network: Network, top: Int) -> List<Bool> {
  claim result.size == network.sections.size
  claim every at, is_below in result {
    is_below == (at != top and is_fed_through(network.sections, top, at))
  }

  var is_below = List<Bool>()
  for section in network.sections {
    is_below.push(section.feed is :section(above) and (above == top or is_below[above]))
  }

  is_below
}

// Keeps just the flags that have no other flag below them.
fn furthest_out(network: Network, is_flagged: [Bool]) -> List<Bool> {
  require is_flagged.size == network.sections.size
  claim result.size == is_flagged.size
  claim every top, is_kept in result {
    is_kept == (is_flagged[top] and not has_flag_beyond(network.sections, is_flagged, top))
  }

  var has_flag_below = List.filled(is_flagged.size, false)
  for at, section in reverse network.sections {
    invariant has_flag_below.size == is_flagged.size
    invariant passes_flags_up(network.sections, is_flagged, has_flag_below, at)
    invariant every top, has_one in has_flag_below {
      if has_one { has_flag_beyond(network.sections, is_flagged, top) }
    }

    :section(above) = section.feed else continue
    prove is_fed_through(network.sections, above, at)
    prove every below in 0..is_flagged.size {
      if is_fed_through(network.sections, at, below) {
        is_fed_through(network.sections, above, below)
      }
    } by {
      feeding_is_transitive(network.sections, above, at, below)
    }

    if is_flagged[at] or has_flag_below[at] { has_flag_below[above] = true }
  }

  prove every top in 0..is_flagged.size {
    every at, flag in is_flagged {
      if flag and at != top and is_fed_through(network.sections, top, at) { has_flag_below[top] }
    }
  } by {
    flags_reach_the_top(network.sections, is_flagged, has_flag_below, top)
  }

  List.filled_by(is_flagged.size, at => is_flagged[at] and not has_flag_below[at])
}

// ## Proofs

spec fn has_flag_beyond(sections: [Section], is_flagged: [Bool], top: Int) -> Bool {
  any at, flag in is_flagged { flag and at != top and is_fed_through(sections, top, at) }
}

// Whether each section from `first` on has passed its flags to the one that feeds it.
spec fn passes_flags_up(
  sections: [Section],
  is_flagged: [Bool],
  has_flag_below: [Bool],
  first: Int,
) -> Bool {
  is_flagged.size == sections.size
    and has_flag_below.size == sections.size
    and every at, section in sections {
      if at >= first and section.feed is :section(above) and 0 <= above < at {
        if is_flagged[at] or has_flag_below[at] { has_flag_below[above] }
      }
    }
}

proof fn flags_reach_the_top(
  sections: [Section],
  is_flagged: [Bool],
  has_flag_below: [Bool],
  top: Int,
) {
  require passes_flags_up(sections, is_flagged, has_flag_below, 0)
  claim every at in 0..sections.size {
    if at != top and is_fed_through(sections, top, at) and (is_flagged[at] or has_flag_below[at]) {
      has_flag_below[top]
    }
  }
}

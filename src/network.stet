// The shape of a radial network, and which parts of it have a supply.

import ./problem { Problem }

// The impedance of one phase, or of the earth return. Only an earth return's may be negative.
pub data Impedance { resistance_milliohms: Int, reactance_milliohms: Int }

// Where a section's power comes from.
pub type Feed =
  // A source, with its voltage between phases.
  | source_volts(u32)
  // The far end of an earlier section.
  | section(Int)

// A stretch of line, which is known by its position in the network's list. A device sits at its
// near end. Its faults, its customers and the sections that it feeds are at its far end. If a
// source feeds it, its impedance includes the source's own.
pub data Section {
  feed: Feed,
  impedance: Impedance,
  // (Z0 - Z1) / 3, which may be negative, so long as neither part of Z0 is. A source's includes
  // its earthing resistor, and its Z0 can't be zero.
  earth_return: Impedance = Impedance { resistance_milliohms: 0, reactance_milliohms: 0 },
}

// The resistance and reactance of its Z0. They're exact, since a small Z0 may be what's left of a
// large Z1.
pub fn Section.z0_milliohms(self) -> (i128, i128) {
  (
    i128(@impedance.resistance_milliohms) + 3 * i128(@earth_return.resistance_milliohms),
    i128(@impedance.reactance_milliohms) + 3 * i128(@earth_return.reactance_milliohms),
  )
}

// Each section comes after the one that feeds it, so there are no rings.
pub type Network { pub readonly sections: List<Section> }
  claim every at, section in @sections {
    if section.feed is :section(above) { 0 <= above < at }
  }

// Whether each section is fed by an earlier one, or by a source with a voltage, a Z1 and a Z0, and
// no part of any Z1 or Z0 is negative.
pub spec fn is_radial_network(sections: [Section]) -> Bool {
  every at, section in sections {
    (r1, x1) = (section.impedance.resistance_milliohms, section.impedance.reactance_milliohms)
    r0 = r1 + 3 * section.earth_return.resistance_milliohms
    x0 = x1 + 3 * section.earth_return.reactance_milliohms
    r1 >= 0 and x1 >= 0 and r0 >= 0 and x0 >= 0 and match section.feed {
      :section(above) => 0 <= above < at
      :source_volts(volts) => volts > 0 and r1 + x1 > 0 and r0 + x0 > 0
    }
  }
}

pub fn Network.new(sections: [Section]) -> Network fails Problem {
  claim succeeds == is_radial_network(sections)
  claim if succeeds { result.sections == sections }

  for at, section in sections {
    match section.feed {
      :section(above) => if not 0 <= above < at { fail :bad_feed(at) }
      // With no impedance, a short at the source would draw an infinite current.
      :source_volts(volts) => if volts == 0 or section.impedance.is_zero() { fail :bad_source(at) }
    }

    // A negative impedance could cancel another, and give any current at all.
    if section.impedance.is_negative() { fail :negative_impedance(at) }
    (r0, x0) = section.z0_milliohms()
    if r0 < 0 or x0 < 0 { fail :negative_z0(at) }
    if section.feed is :source_volts(_) and r0 == 0 and x0 == 0 { fail :source_without_z0(at) }
  }

  Network { sections }
}

fn Impedance.is_zero(self) -> Bool { @resistance_milliohms == 0 and @reactance_milliohms == 0 }
fn Impedance.is_negative(self) -> Bool { @resistance_milliohms < 0 or @reactance_milliohms < 0 }

pub fn Network.has(self, section: Int) -> Bool { 0 <= section < @sections.size }

// Whether this section, and every one between it and its source, is closed.
pub spec fn has_closed_path(sections: [Section], is_closed: [Bool], at: Int) -> Bool {
  decreases at

  if not 0 <= at < min(sections.size, is_closed.size) { return false }
  match sections[at].feed {
    :source_volts(_) => is_closed[at]
    :section(above) =>
      is_closed[at] and 0 <= above < at and has_closed_path(sections, is_closed, above)
  }
}

// Whether `top` is this section, or one between it and its source.
pub spec fn is_fed_through(sections: [Section], top: Int, at: Int) -> Bool {
  claim if result { 0 <= top <= at < sections.size }
  decreases at

  if not 0 <= at < sections.size { return false }
  if at == top { return true }
  sections[at].feed is :section(above) and 0 <= above < at and is_fed_through(sections, top, above)
}

// Whether this section is fed through `top`, and isn't `top` itself.
pub spec fn is_beyond(sections: [Section], top: Int, at: Int) -> Bool {
  at != top and is_fed_through(sections, top, at)
}

// Says for each section whether it has a supply.
pub fn Network.live_sections(self, is_closed: [Bool]) -> List<Bool> {
  require is_closed.size == @sections.size
  claim result.size == @sections.size
  claim every at, is_live in result { is_live == has_closed_path(@sections, is_closed, at) }

  var is_live = List<Bool>()
  for at, section in @sections {
    is_fed = if section.feed is :section(above) { is_live[above] } else { true }
    is_live.push(is_fed and is_closed[at])
  }

  is_live
}

pub proof fn feeding_is_transitive(sections: [Section], top: Int, middle: Int, at: Int) {
  require is_fed_through(sections, top, middle), is_fed_through(sections, middle, at)
  claim is_fed_through(sections, top, at)
}

pub proof fn opening_lights_nothing(sections: [Section], before: [Bool], after: [Bool], at: Int) {
  require before.size == after.size,
    every section, is_closed in after {
      if is_closed { before[section] }
    }

  claim if has_closed_path(sections, after, at) { has_closed_path(sections, before, at) }
}

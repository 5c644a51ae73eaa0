// Works out the currents in each section, for any number of faults at once.

import ./complex { Complex, ohms, zero }
import ./fault { FaultKind, Shunt }
import ./network { Impedance, Network }
import ./unbalanced { unbalanced_amps }

// The largest of a section's three phase currents, and the current in its earth return.
pub data Current { amps: Int = 0, earth_amps: Int = 0 }

// Returns each section's currents, to the nearest amp. `shunts` has the fault on each section, if
// there is one.
pub fn fault_currents(network: Network, is_closed: [Bool], shunts: [Shunt?]) -> List<Current> {
  require is_closed.size == network.sections.size, shunts.size == network.sections.size
  claim result.size == network.sections.size

  // Only an earth fault puts a current in an earth return.
  claim if every shunt in shunts { shunt?.kind != FaultKind.earth } {
    every current in result { current.earth_amps == 0 }
  }

  if not shunts.any(shunt => shunt is some(found) and found.kind is :earth) {
    return balanced_amps(network, is_closed, shunts).map(amps => Current { amps: rounded(amps) })
  }

  unbalanced_amps(network, is_closed, shunts)
    .map(((amps, earth_amps)) => Current { amps: rounded(amps), earth_amps: rounded(earth_amps) })
}

fn rounded(amps: F64) -> Int {
  amps.round().to_int() else panic("a source's impedance limits its current")
}

// With only three-phase faults, one phase stands for all, which is much quicker. This reduces each
// branch to one impedance on the way up to its source, and shares the current out on the way down.
fn balanced_amps(network: Network, is_closed: [Bool], shunts: [Shunt?]) -> List<F64> {
  require is_closed.size == network.sections.size, shunts.size == network.sections.size
  claim result.size == network.sections.size

  sections = network.sections
  var ends = List.filled(sections.size, Junction {})

  // The impedance looking into each section. It's none if no closed path leads on to a fault.
  var branch_ohms = List<Complex?>.filled(sections.size, none)
  for at, section in reverse sections {
    if shunts[at]?.milliohms is some(resistance_milliohms) {
      fault_ohms = ohms(Impedance { resistance_milliohms, reactance_milliohms: 0 })
      ends[at].connect(fault_ohms, dead_shorts: 1.0)
    }

    if not is_closed[at] { continue }
    beyond = ends[at].impedance() else continue
    branch = ohms(section.impedance).plus(beyond)
    branch_ohms[at] = branch
    if section.feed is :section(above) { ends[above].connect(branch, ends[at].dead_shorts) }
  }

  var amps = List.filled(sections.size, 0.0)
  for at, section in sections {
    branch = branch_ohms[at] else continue
    amps[at] = match section.feed {
      :source_volts(volts) => F64(volts) / 3.0.sqrt() / branch.magnitude()
      :section(above) => amps[above] * ends[above].share_of(branch, ends[at].dead_shorts)
    }
  }

  amps
}

// The paths to faults that leave the far end of a section, in parallel. One with no impedance at
// all has infinite admittance, so the dead shorts that it leads to are counted instead.
type Junction { admittance: Complex = zero, dead_shorts: F64 = 0.0 }

fn Junction.connect(edit self, path: Complex, dead_shorts: F64) {
  if path == zero {
    @dead_shorts += dead_shorts
  } else {
    @admittance = @admittance.plus(path.inverse())
  }
}

fn Junction.impedance(self) -> Complex? {
  if @dead_shorts > 0.0 { return zero }
  if @admittance == zero { none } else { @admittance.inverse() }
}

// The size of the current in one of the paths, relative to the current that comes in.
fn Junction.share_of(self, path: Complex, dead_shorts: F64) -> F64 {
  if @dead_shorts == 0.0 { return path.inverse().magnitude() / @admittance.magnitude() }
  if path == zero { dead_shorts / @dead_shorts } else { 0.0 }
}

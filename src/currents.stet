// Works out the current in each section, for any number of balanced three-phase faults at once.
// It reduces each branch to one impedance on the way up to its source, and shares the current out
// on the way back down.

import ./network { Impedance, Network }

// Returns the amps in each section, to the nearest one. `fault_milliohms` has the resistance of the
// fault on each section, if there is one.
pub fn fault_currents(network: Network, is_closed: [Bool], fault_milliohms: [u32?]) -> List<Int> {
  require is_closed.size == network.sections.size, fault_milliohms.size == network.sections.size
  claim result.size == network.sections.size

  sections = network.sections
  var ends = List.filled(sections.size, Junction {})

  // The impedance looking into each section. It's none if no closed path leads on to a fault.
  var branch_ohms = List<Complex?>.filled(sections.size, none)
  for at, section in reverse sections {
    if fault_milliohms[at] is some(resistance_milliohms) {
      fault_ohms = ohms(Impedance { resistance_milliohms, reactance_milliohms: 0 })
      ends[at].connect(fault_ohms, dead_shorts: 1.0)
    }

    if not is_closed[at] { continue }
    beyond = ends[at].impedance() else continue
    branch = ohms(section.impedance).plus(beyond)
    branch_ohms[at] = branch
    if section.feed is :section(above) { ends[above].connect(branch, ends[at].dead_shorts) }
  }

  var amps = List.filled(sections.size, 0.0)
  for at, section in sections {
    branch = branch_ohms[at] else continue
    amps[at] = match section.feed {
      :source_volts(volts) => F64(volts) / 3.0.sqrt() / branch.magnitude()
      :section(above) => amps[above] * ends[above].share_of(branch, ends[at].dead_shorts)
    }
  }

  amps.map(exact => exact.round().to_int() else panic("a source's impedance limits its current"))
}

// The paths to faults that leave the far end of a section, in parallel. One with no impedance at
// all has infinite admittance, so the dead shorts that it leads to are counted instead.
type Junction { admittance: Complex = zero, dead_shorts: F64 = 0.0 }

fn Junction.connect(edit self, path: Complex, dead_shorts: F64) {
  if path == zero {
    @dead_shorts += dead_shorts
  } else {
    @admittance = @admittance.plus(path.inverse())
  }
}

fn Junction.impedance(self) -> Complex? {
  if @dead_shorts > 0.0 { return zero }
  if @admittance == zero { none } else { @admittance.inverse() }
}

// The size of the current in one of the paths, relative to the current that comes in.
fn Junction.share_of(self, path: Complex, dead_shorts: F64) -> F64 {
  if @dead_shorts == 0.0 { return path.inverse().magnitude() / @admittance.magnitude() }
  if path == zero { dead_shorts / @dead_shorts } else { 0.0 }
}

type Complex { real: F64, imaginary: F64 }

const zero = Complex { real: 0.0, imaginary: 0.0 }

fn ohms(impedance: Impedance) -> Complex {
  Complex {
    real: F64(impedance.resistance_milliohms) / 1000.0,
    imaginary: F64(impedance.reactance_milliohms) / 1000.0,
  }
}

fn Complex.plus(self, other: Complex) -> Complex {
  Complex { real: @real + other.real, imaginary: @imaginary + other.imaginary }
}

fn Complex.inverse(self) -> Complex {
  square = @real * @real + @imaginary * @imaginary
  Complex { real: @real / square, imaginary: -@imaginary / square }
}

fn Complex.magnitude(self) -> F64 { @real.hypot(@imaginary) }

// Works out the currents when some faults are to earth, so that the phases differ.
//
// Call the phase that earth faults strike A. The circuit then splits into three loops:
// - the phase loop, out along A and back along B and C, half in each
// - the earth loop, out along A and back through the earth return
// - the side loop, out along B and back along C.
// A three-phase fault closes the first and last, and an earth fault closes the second. The first
// two share wire A, and are solved together. The side loop affects neither of them.

import ./complex { Complex, ohms, zero }
import ./fault { FaultKind, Shunt }
import ./network { Network, Section }

// Returns the amps in each section's largest phase, and in its earth return.
pub fn unbalanced_amps(network: Network, is_closed: [Bool], shunts: [Shunt?]) -> List<(F64, F64)> {
  require is_closed.size == network.sections.size, shunts.size == network.sections.size
  claim result.size == network.sections.size

  currents = loop_currents(network, is_closed, shunts)

  // The side loop carries what it would with no earth faults, when the phases are balanced.
  three_phase = shunts.map(shunt => if shunt?.kind == FaultKind.earth { none } else { shunt })
  balanced = loop_currents(network, is_closed, three_phase)

  List.filled_by(currents.size, at => {
    Loops { phase, earth } = currents[at] else return (0.0, 0.0)
    side = (balanced[at]?.phase else zero).times(Complex { real: 0.0, imaginary: -(0.75.sqrt()) })
    back = phase.scaled(-0.5)
    (a, b, c) = (phase.plus(earth), back.plus(side), back.minus(side))
    (max(a.magnitude(), max(b.magnitude(), c.magnitude())), earth.magnitude())
  })
}

// Reduces each branch to one admittance on the way up to its source, and finds the voltages on the
// way back down. A section has no currents if no closed path leads through it to a fault.
fn loop_currents(network: Network, is_closed: [Bool], shunts: [Shunt?]) -> List<Loops?> {
  require is_closed.size == network.sections.size, shunts.size == network.sections.size
  claim result.size == network.sections.size

  sections = network.sections

  // The admittance of all that's at each section's far end.
  var loads = shunts.map(shunt => shunt.map(found => admittance_of(found)))
  for at, section in reverse sections {
    if not is_closed[at] { loads[at] = none }
    load = loads[at] else continue
    :section(above) = section.feed else continue
    branch = load.times(voltage_ratio(section, load))
    loads[above] = if loads[above] is some(others) { others.plus(branch) } else { branch }
  }

  var far_volts = List<Loops?>.filled(sections.size, none)
  for at, section in sections {
    load = loads[at] else continue
    near_volts = match section.feed {
      :source_volts(volts) => source_voltages(volts)
      :section(above) => far_volts[above] else continue
    }

    far_volts[at] = voltage_ratio(section, load).applied_to(near_volts)
  }

  List.filled_by(sections.size, at => (try loads[at]).applied_to(try far_volts[at]))
}

// The phase loop is driven by A less the mean of B and C, which is one and a half times A.
fn source_voltages(volts: u32) -> Loops {
  a = Complex { real: F64(volts) / 3.0.sqrt(), imaginary: 0.0 }
  Loops { phase: a.scaled(1.5), earth: a }
}

// A dead short's resistance. It only decides how dead shorts share a current, since it's lost in
// rounding beside a single milliohm.
const tiny_ohms = 1e-24

fn admittance_of(shunt: Shunt) -> Matrix {
  resistance = if shunt.milliohms == 0 { tiny_ohms } else { F64(shunt.milliohms) / 1000.0 }
  siemens = Complex { real: 1.0 / resistance, imaginary: 0.0 }
  match shunt.kind {
    :three_phase => symmetric(phase: siemens.scaled(1.0 / 1.5), shared: zero, earth: zero)
    :earth => symmetric(phase: zero, shared: zero, earth: siemens)
  }
}

// Turns the voltages at a section's near end into those at its far end. Subtracting the drop along
// the section instead would lose the tiny voltage across a dead short.
fn voltage_ratio(section: Section, load: Matrix) -> Matrix {
  wire = ohms(section.impedance)
  line =
    symmetric(phase: wire.scaled(1.5), shared: wire, earth: wire.plus(ohms(section.earth_return)))
  identity.plus(line.times(load)).inverse()
}

// A voltage or a current in each of the two loops that share wire A.
type Loops { phase: Complex, earth: Complex }

fn Loops.plus(self, other: Loops) -> Loops {
  Loops { phase: @phase.plus(other.phase), earth: @earth.plus(other.earth) }
}

fn Loops.times(self, factor: Complex) -> Loops {
  Loops { phase: @phase.times(factor), earth: @earth.times(factor) }
}

// A 2 by 2 matrix, by columns: what one unit in each loop gives rise to in both.
type Matrix { phase: Loops, earth: Loops }

const one = Complex { real: 1.0, imaginary: 0.0 }
const identity = symmetric(phase: one, shared: zero, earth: one)

fn symmetric(phase: Complex, shared: Complex, earth: Complex) -> Matrix {
  Matrix { phase: Loops { phase, earth: shared }, earth: Loops { phase: shared, earth } }
}

fn Matrix.applied_to(self, loops: Loops) -> Loops {
  @phase.times(loops.phase).plus(@earth.times(loops.earth))
}

fn Matrix.plus(self, other: Matrix) -> Matrix {
  Matrix { phase: @phase.plus(other.phase), earth: @earth.plus(other.earth) }
}

fn Matrix.times(self, other: Matrix) -> Matrix {
  Matrix { phase: @applied_to(other.phase), earth: @applied_to(other.earth) }
}

fn Matrix.inverse(self) -> Matrix {
  factor = @phase.phase.times(@earth.earth).minus(@earth.phase.times(@phase.earth)).inverse()
  Matrix {
    phase: Loops { phase: @earth.earth, earth: @phase.earth.scaled(-1.0) }.times(factor),
    earth: Loops { phase: @earth.phase.scaled(-1.0), earth: @phase.phase }.times(factor),
  }
}

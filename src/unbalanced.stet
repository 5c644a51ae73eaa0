// Works out the currents when some faults are to earth, so that the phases differ.
//
// Call the phase that earth faults strike A. By Clarke's components, a section then acts as:
// - a wire out, with two thirds of its Z1, which the source drives with A's voltage
// - a wire back, with a third of its Z0, which carries the earth current
// - a neutral, with no impedance
// - a side loop, out along B and back along C, which affects none of those.
// An earth fault joins the wire out to the wire back. A three-phase fault joins it to the neutral,
// through two thirds of its resistance, and closes the side loop.
//
// An earth return may be negative, but none of these impedances is. So no large terms have to
// cancel, which would lose the tiny voltage across a dead short.

import ./complex { Complex, ohms, zero }
import ./fault { FaultKind, Shunt }
import ./network { Network, Section }

// Returns the amps in each section's largest phase, and in its earth return.
pub fn unbalanced_amps(network: Network, is_closed: [Bool], shunts: [Shunt?]) -> List<(F64, F64)> {
  require is_closed.size == network.sections.size, shunts.size == network.sections.size
  claim result.size == network.sections.size

  currents = wire_currents(network, is_closed, shunts)

  // The side loop carries what it would with no earth faults, when the phases are balanced.
  three_phase = shunts.map(shunt => if shunt?.kind == FaultKind.earth { none } else { shunt })
  balanced = wire_currents(network, is_closed, three_phase)

  List.filled_by(currents.size, at => {
    Wires { out, back } = currents[at] else return (0.0, 0.0)
    side = (balanced[at]?.out else zero).times(Complex { real: 0.0, imaginary: -1.0 / 3.0.sqrt() })
    shared = back.minus(out).scaled(1.0 / 3.0)
    (a, b, c) = (out.plus(shared), shared.plus(side), shared.minus(side))
    (max(a.magnitude(), max(b.magnitude(), c.magnitude())), back.magnitude())
  })
}

// A current or an impedance in each of a section's two wires.
type Wires { out: Complex, back: Complex }

// An admittance or a voltage between each two of the wires and the neutral.
type Delta { out_neutral: Complex = zero, out_back: Complex = zero, back_neutral: Complex = zero }

// Reduces each branch to three admittances on the way up to its source, and finds the voltages on
// the way back down. A section has no currents if no closed path leads through it to a fault.
fn wire_currents(network: Network, is_closed: [Bool], shunts: [Shunt?]) -> List<Wires?> {
  require is_closed.size == network.sections.size, shunts.size == network.sections.size
  claim result.size == network.sections.size

  sections = network.sections

  // The admittances of all that's at each section's far end.
  var loads = shunts.map(shunt => shunt.map(found => admittance_of(found)))
  for at, section in reverse sections {
    if not is_closed[at] { loads[at] = none }
    load = loads[at] else continue
    :section(above) = section.feed else continue
    wires = impedances_of(section)
    branch = load.through_wire_out(wires.out).through_wire_back(wires.back)
    loads[above] = if loads[above] is some(others) { others.plus(branch) } else { branch }
  }

  var far_volts = List<Delta?>.filled(sections.size, none)
  for at, section in sections {
    load = loads[at] else continue
    near_volts = match section.feed {
      :source_volts(volts) => source_voltages(volts)
      :section(above) => far_volts[above] else continue
    }

    far_volts[at] = far_voltages(near_volts, impedances_of(section), load)
  }

  List.filled_by(sections.size, at => (try loads[at]).currents_at(try far_volts[at]))
}

fn impedances_of(section: Section) -> Wires {
  (resistance, reactance) = section.z0_milliohms()
  z0 = Complex { real: F64(resistance), imaginary: F64(reactance) }
  Wires { out: ohms(section.impedance).scaled(2.0 / 3.0), back: z0.scaled(1.0 / 3000.0) }
}

fn source_voltages(volts: u32) -> Delta {
  a = Complex { real: F64(volts) / 3.0.sqrt(), imaginary: 0.0 }
  Delta { out_neutral: a, out_back: a }
}

// A dead short's resistance. It only decides how dead shorts share a current, since it's lost in
// rounding beside a single milliohm.
const tiny_ohms = 1e-24

fn admittance_of(shunt: Shunt) -> Delta {
  resistance = if shunt.milliohms == 0 { tiny_ohms } else { F64(shunt.milliohms) / 1000.0 }
  siemens = Complex { real: 1.0 / resistance, imaginary: 0.0 }
  match shunt.kind {
    :three_phase => Delta { out_neutral: siemens.scaled(1.5) }
    :earth => Delta { out_back: siemens }
  }
}

fn Delta.plus(self, other: Delta) -> Delta {
  Delta {
    out_neutral: @out_neutral.plus(other.out_neutral),
    out_back: @out_back.plus(other.out_back),
    back_neutral: @back_neutral.plus(other.back_neutral),
  }
}

// The share of a voltage that gets through a wire, to two admittances at its far end.
fn divider(wire: Complex, one: Complex, other: Complex) -> Complex {
  Complex { real: 1.0, imaginary: 0.0 }.plus(wire.times(one.plus(other))).inverse()
}

// What these admittances come to from the other end of the wire out, by a star-delta transform.
fn Delta.through_wire_out(self, wire: Complex) -> Delta {
  share = divider(wire, @out_neutral, @out_back)
  out_back = @out_back.times(share)
  back_neutral = @back_neutral.plus(wire.times(@out_neutral).times(out_back))
  Delta { out_neutral: @out_neutral.times(share), out_back, back_neutral }
}

fn Delta.through_wire_back(self, wire: Complex) -> Delta {
  share = divider(wire, @back_neutral, @out_back)
  out_back = @out_back.times(share)
  out_neutral = @out_neutral.plus(wire.times(@back_neutral).times(out_back))
  Delta { out_neutral, out_back, back_neutral: @back_neutral.times(share) }
}

// Takes the voltages at a section's near end along the wire back, and then along the wire out. Each
// is worked out by itself, since the difference of the other two would lose a dead short's.
fn far_voltages(near: Delta, wires: Wires, load: Delta) -> Delta {
  midway = load.through_wire_out(wires.out)
  back_share = divider(wires.back, midway.back_neutral, midway.out_back)
  pull = wires.back.times(near.out_neutral)
  back_neutral = near.back_neutral.plus(pull.times(midway.out_back)).times(back_share)
  out_back = near.out_back.plus(pull.times(midway.back_neutral)).times(back_share)

  out_share = divider(wires.out, load.out_neutral, load.out_back)
  push = wires.out.times(back_neutral)
  Delta {
    out_neutral: near.out_neutral.plus(push.times(load.out_back)).times(out_share),
    out_back: out_back.minus(push.times(load.out_neutral)).times(out_share),
    back_neutral,
  }
}

// The currents that these admittances draw along the two wires.
fn Delta.currents_at(self, volts: Delta) -> Wires {
  across = @out_back.times(volts.out_back)
  Wires {
    out: across.plus(@out_neutral.times(volts.out_neutral)),
    back: across.minus(@back_neutral.times(volts.back_neutral)),
  }
}

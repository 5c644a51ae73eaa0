// A slow reference for fault currents, by another method. Each fault draws loop currents from its
// source along the actual wires, and Kirchhoff's voltage law gives one equation for each loop.

import ./fault { FaultKind, Shunt }
import ./network { Impedance, Section }

type Phasor = (F64, F64)

fn add(a: Phasor, b: Phasor) -> Phasor { (a.0 + b.0, a.1 + b.1) }
fn times(a: Phasor, b: Phasor) -> Phasor { (a.0 * b.0 - a.1 * b.1, a.0 * b.1 + a.1 * b.0) }

fn over(a: Phasor, b: Phasor) -> Phasor {
  square = b.0 * b.0 + b.1 * b.1
  times(a, (b.0 / square, -b.1 / square))
}

// The sections from this one up to its source.
pub fn path_up(sections: [Section], from: Int) -> List<Int> {
  var path: List<Int> = [from]
  while sections[path[path.size - 1]].feed is :section(above) { path.push(above) }
  path
}

// Which way a loop runs in each of the three phases. What doesn't come back along one of them comes
// back through the earth.
type Wires = [F64; 3]

fn wires_of(kind: FaultKind) -> List<Wires> {
  match kind {
    :three_phase => [[1.0, -1.0, 0.0], [0.0, 1.0, -1.0]]
    :earth => [[1.0, 0.0, 0.0]]
  }
}

fn through_earth(wires: Wires) -> F64 { wires[0] + wires[1] + wires[2] }

data Loop { path: List<Int>, wires: Wires, fault_milliohms: Int }

// The current in a section's largest phase, and in its earth return.
pub data Exact { amps: F64, earth_amps: F64 }

// It can't solve two dead shorts with no impedance between them.
pub fn mesh_currents(sections: [Section], is_closed: [Bool], shunts: [Shunt?]) -> List<Exact> {
  var loops = List<Loop>()
  for at, found in shunts {
    shunt = found else continue
    path = path_up(sections, at)
    if not path.all(section => is_closed[section]) { continue }
    loops += wires_of(shunt.kind)
      .map(wires => Loop { path, wires, fault_milliohms: shunt.milliohms })
  }

  // Each row ends with the voltage that drives its loop.
  rows = loops.map(one => {
    var row = loops.map(other => shared_ohms(sections, one, other))
    row.push(driving_volts(sections, one))
    row
  })

  var phases = List.filled(sections.size, [(0.0, 0.0); 3])
  for index, current in solve(rows) {
    for at in loops[index].path {
      for wire, way in loops[index].wires {
        phases[at][wire] = add(phases[at][wire], times(current, (way, 0.0)))
      }
    }
  }

  phases.map(([a, b, c]) => Exact {
    amps: max(size_of(a), max(size_of(b), size_of(c))),
    earth_amps: size_of(add(add(a, b), c)),
  })
}

fn size_of(phasor: Phasor) -> F64 { phasor.0.hypot(phasor.1) }

// Each phase is a third of a turn behind the one before.
const turns: [Phasor; 3] = [(1.0, 0.0), (-0.5, -(0.75.sqrt())), (-0.5, 0.75.sqrt())]

fn driving_volts(sections: [Section], driven: Loop) -> Phasor {
  top = sections[driven.path[driven.path.size - 1]]
  :source_volts(volts) = top.feed else panic("a path ends at a source")
  var total = (0.0, 0.0)
  for wire, way in driven.wires {
    total = add(total, times(turns[wire], (way * F64(volts) / 3.0.sqrt(), 0.0)))
  }

  total
}

fn milliohms(impedance: Impedance, factor: F64) -> Phasor {
  (F64(impedance.resistance_milliohms) * factor, F64(impedance.reactance_milliohms) * factor)
}

fn shared_ohms(sections: [Section], a: Loop, b: Loop) -> Phasor {
  in_phases = a.wires[0] * b.wires[0] + a.wires[1] * b.wires[1] + a.wires[2] * b.wires[2]
  in_earth = through_earth(a.wires) * through_earth(b.wires)
  var total = (if a.path[0] == b.path[0] { F64(a.fault_milliohms) * in_phases } else { 0.0 }, 0.0)
  for at in a.path {
    if not b.path.has(at) { continue }
    total = add(total, milliohms(sections[at].impedance, in_phases))
    total = add(total, milliohms(sections[at].earth_return, in_earth))
  }

  over(total, (1000.0, 0.0))
}

// Gauss-Jordan elimination.
fn solve(take rows: List<List<Phasor>>) -> List<Phasor> {
  size = rows.size
  for pivot in 0..size {
    for row in 0..size {
      if row == pivot { continue }
      factor = times(over(rows[row][pivot], rows[pivot][pivot]), (-1.0, 0.0))
      for column in 0..=size {
        rows[row][column] = add(rows[row][column], times(factor, rows[pivot][column]))
      }
    }
  }

  List.filled_by(size, row => over(rows[row][size], rows[row][row]))
}

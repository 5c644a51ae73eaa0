// A slow reference for fault currents, by another method. Each fault draws a loop current from its
// source, and Kirchhoff's voltage law gives one equation for each loop.

import ./network { Section }

type Phasor = (F64, F64)

fn add(a: Phasor, b: Phasor) -> Phasor { (a.0 + b.0, a.1 + b.1) }
fn times(a: Phasor, b: Phasor) -> Phasor { (a.0 * b.0 - a.1 * b.1, a.0 * b.1 + a.1 * b.0) }

fn over(a: Phasor, b: Phasor) -> Phasor {
  square = b.0 * b.0 + b.1 * b.1
  times(a, (b.0 / square, -b.1 / square))
}

// The sections from this one up to its source.
pub fn path_up(sections: [Section], from: Int) -> List<Int> {
  var path: List<Int> = [from]
  while sections[path[path.size - 1]].feed is :section(above) { path.push(above) }
  path
}

// It can't solve two dead shorts with no impedance between them.
pub fn mesh_currents(sections: [Section], is_closed: [Bool], fault_milliohms: [u32?]) -> List<F64> {
  var loops = List<List<Int>>()
  for at, fault in fault_milliohms {
    path = path_up(sections, at)
    if fault is not none and path.all(section => is_closed[section]) { loops.push(path) }
  }

  // Each row ends with the voltage that drives its loop.
  var rows = List<List<Phasor>>()
  for path in loops {
    var row = loops.map(other => shared_ohms(sections, fault_milliohms, path, other))
    :source_volts(volts) = sections[path[path.size - 1]].feed else panic("a path ends at a source")
    row.push((F64(volts) / 3.0.sqrt(), 0.0))
    rows.push(row)
  }

  var totals = List.filled(sections.size, (0.0, 0.0))
  for index, current in solve(rows) {
    for at in loops[index] { totals[at] = add(totals[at], current) }
  }

  totals.map(total => total.0.hypot(total.1))
}

fn shared_ohms(sections: [Section], fault_milliohms: [u32?], a: [Int], b: [Int]) -> Phasor {
  var total = (0.0, 0.0)
  if a == b and fault_milliohms[a[0]] is some(resistance) { total = (F64(resistance), 0.0) }
  for at in a.filter(section => b.has(section)) {
    line = sections[at].impedance
    total = add(total, (F64(line.resistance_milliohms), F64(line.reactance_milliohms)))
  }

  over(total, (1000.0, 0.0))
}

// Gauss-Jordan elimination.
fn solve(take rows: List<List<Phasor>>) -> List<Phasor> {
  size = rows.size
  for pivot in 0..size {
    for row in 0..size {
      if row == pivot { continue }
      factor = times(over(rows[row][pivot], rows[pivot][pivot]), (-1.0, 0.0))
      for column in 0..=size {
        rows[row][column] = add(rows[row][column], times(factor, rows[pivot][column]))
      }
    }
  }

  List.filled_by(size, row => over(rows[row][size], rows[row][row]))
}

// Checks the verdicts on generated networks, with currents from mesh analysis.

import random
import ../breakers { Simulation }
import ../src/curve { Point }
import ../src/device { Device }
import ../src/fault { Fault }
import ../src/mesh { mesh_currents, path_up }
import ../src/network { Feed, Impedance, Section }
import ../src/samples { relay }

const size = 8

data Lesson { sections: List<Section>, curves: List<Point?>, faults: List<u32?> }

fn draw_lesson(seed: u64, fault_count: Int) -> Lesson {
  var rng = random.new(seed)
  var lesson = Lesson { sections: [], curves: [], faults: List.filled(size, none) }
  for at in 0..size {
    feed: Feed = if at == 0 { :source_volts(11_000) } else { :section(rng.below(at)) }
    impedance = Impedance { resistance_milliohms: 500, reactance_milliohms: u32(rng.below(2000)) }
    lesson.sections.push(Section { feed, impedance })
    point = Point { amps: u32(100 + rng.below(900)), time: (1 + rng.below(20)) * 10ms }
    lesson.curves.push(if rng.below(4) == 0 { none } else { point })
  }

  for _ in 0..fault_count {
    at = rng.below(size)
    lesson.faults[at] = u32(rng.below(4).pow(3) * 1000)
  }

  lesson
}

// Plays the lesson to its end, with one customer on each section.
fn Lesson.played(self) -> Simulation {
  var devices = List<Device>()
  for at, curve in @curves {
    if curve is some(point) {
      devices.push(Device { ..relay(at, 1s), curve: :points([point]) })
    }
  }

  var simulation = Simulation.new(@sections, devices, List.filled_by(size, at => at))
  for at, fault in @faults {
    if fault is some(resistance_milliohms) {
      simulation.apply_fault(at, Fault { resistance_milliohms })
    }
  }

  simulation.advance(1h)
  simulation
}

// The devices that would be timing, with just these sections closed.
fn Lesson.timing(self, is_closed: [Bool]) -> List<Int> {
  amps = mesh_currents(@sections, is_closed, @faults)
  List
    .filled_by(size, at => at)
    .filter(at => @curves[at] is some(point) and amps[at].round() >= F64(point.amps))
}

test "with one fault, everyone dark above the nearest device that sees it was cut off too soon" {
  seed = each(0..2000)
  lesson = draw_lesson(u64(seed), 1)
  nearest = lesson.timing([true; size]).last() else return
  for outage in lesson.played().outages() {
    is_beyond = path_up(lesson.sections, outage.customer).has(nearest)
    expect outage.cut.cause == if is_beyond { :fault } else { :too_soon }
  }
}

// Whether opening some or all of these sections leaves no device timing.
fn Lesson.can_settle_by_opening(self, sections: [Int]) -> Bool {
  for choice in reverse 0..(1 << sections.size) {
    var is_closed = [true; size]
    for bit, at in sections { is_closed[at] = ((choice >> bit) & 1) == 0 }
    if @timing(is_closed).is_empty() { return true }
  }

  false
}

fn expect_fair_blame(seed: Int) {
  lesson = draw_lesson(u64(seed), 2 + seed % 3)
  unavoidable = lesson.played().outages().filter(outage => outage.cut.cause is not :too_soon)
  expect lesson.can_settle_by_opening(unavoidable.map(outage => outage.customer))
}

test "with several faults, everyone who was cut off too soon could have stayed lit" {
  expect_fair_blame(each(0..5000))
}

// Here a hasty trip raises another fault's current above pickup, and so opens a device that would
// otherwise have stayed closed.
test "that holds when one trip leads to another" { expect_fair_blame(30_217) }

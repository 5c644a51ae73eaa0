// Negative impedances: which are accepted, and the currents that they give.

import /breakers { Simulation }
import /src/fault { Fault }
import /src/network { Impedance, Section }
import /src/problem { Problem }
import /src/samples { busbar, dead_short, earth_fault, feeder, reactance, resistance, spur }
import /tests/kit/line
import /tests/kit/play { play_to, start, trips }

fn lesson_with(section: Int, impedance: Impedance, earth_return: Impedance) -> Simulation {
  var network = copy line.sections
  network[section] = Section { ..network[section], impedance, earth_return }
  start(network, line.devices)
}

test "a source whose Z0 is below its Z1 feeds more into an earth fault than a three-phase one" {
  (earth_return, fault, amps) =
    each((-50, earth_fault(), 3257), (-50, dead_short, 3175), (-333, earth_fault(), 3810))
  var simulation = lesson_with(busbar, reactance(1000), reactance(earth_return))
  simulation.apply_fault(feeder, fault)
  expect simulation.reading(feeder).amps == amps
  expect simulation.reading(feeder).earth_amps == if fault.kind is :earth { amps } else { 0 }
  play_to(edit simulation, 1s)
  expect trips(simulation) == [(100ms, feeder, :phase)]
}

test "any section's earth return may be negative, and a line's Z0 may be zero" {
  (section, impedance, earth_return, amps) =
    each((spur, 2000, -500, 1815), (feeder, 900, -300, 1764))
  var simulation = lesson_with(section, reactance(impedance), reactance(earth_return))
  simulation.apply_fault(spur, earth_fault())
  expect simulation.reading(spur).earth_amps == amps
}

test "a negative Z0 or Z1 is refused, and so is a source with no Z0" {
  least = Int.min_value()
  expect lesson_with(busbar, reactance(1000), reactance(each(-334, least))) fails :negative_z0(0)
  expect lesson_with(feeder, reactance(1000), resistance(-1)) fails :negative_z0(1)
  expect lesson_with(busbar, reactance(900), reactance(-300)) fails :source_without_z0(0)
  expect lesson_with(spur, resistance(-1), resistance(each(0, 1))) fails :negative_impedance(2)
  expect lesson_with(busbar, reactance(-1), reactance(1)) fails :negative_impedance(0)
}

test "a fault with a negative resistance is refused, and changes nothing" {
  var simulation = line.lesson()
  fault = Fault { ..each(dead_short, earth_fault()), resistance_milliohms: -1 }
  expect simulation.apply_fault(spur, fault) fails :negative_fault_resistance(2)
  expect simulation == line.lesson()
}

test "each refusal of an impedance says why" {
  expect Problem.negative_impedance(2).message() == "section 2 has a negative phase impedance"
  expect Problem.negative_z0(1).message() == "the earth return of section 1 makes its Z0 negative"
  expect Problem.source_without_z0(0).message()
    == "the source of section 0 needs a Z0 that isn't zero"
  expect Problem.negative_fault_resistance(2).message()
    == "a fault on section 2 can't have a negative resistance"
}

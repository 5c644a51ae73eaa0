// Lessons on one solidly earthed feeder.

import /breakers { Simulation }
import /src/fault { Fault }
import /src/network { Impedance, Section }
import /src/problem { Problem }
import /src/samples { busbar, dead_short, earth_fault, feeder, flat, reactance, resistance, spur }
import /src/timer { end_of_time }
import /tests/kit/line
import /tests/kit/play { play_to, start, trips }
import /tests/kit/settings { attempts, timed, with_attempts, with_reset_time }

// ## Negative impedances

fn lesson_with(section: Int, impedance: Impedance, earth_return: Impedance) -> Simulation {
  var network = copy line.sections
  network[section] = Section { ..network[section], impedance, earth_return }
  start(network, line.devices)
}

test "a source whose Z0 is below its Z1 feeds more into an earth fault than a three-phase one" {
  (earth_return, fault, amps) =
    each((-50, earth_fault(), 3257), (-50, dead_short, 3175), (-333, earth_fault(), 3810))
  var simulation = lesson_with(busbar, reactance(1000), reactance(earth_return))
  simulation.apply_fault(feeder, fault)
  expect simulation.reading(feeder).amps == amps
  expect simulation.reading(feeder).earth_amps == if fault.kind is :earth { amps } else { 0 }
  play_to(edit simulation, 1s)
  expect trips(simulation) == [(100ms, feeder, :phase)]
}

test "any section's earth return may be negative, and a line's Z0 may be zero" {
  (section, impedance, earth_return, amps) =
    each((spur, 2000, -500, 1815), (feeder, 900, -300, 1764))
  var simulation = lesson_with(section, reactance(impedance), reactance(earth_return))
  simulation.apply_fault(spur, earth_fault())
  expect simulation.reading(spur).earth_amps == amps
}

test "a negative Z0 or Z1 is refused, and so is a source with no Z0" {
  least = Int.min_value()
  expect lesson_with(busbar, reactance(1000), reactance(each(-334, least))) fails :negative_z0(0)
  expect lesson_with(feeder, reactance(1000), resistance(-1)) fails :negative_z0(1)
  expect lesson_with(busbar, reactance(900), reactance(-300)) fails :source_without_z0(0)
  expect lesson_with(spur, resistance(-1), resistance(each(0, 1))) fails :negative_impedance(2)
  expect lesson_with(busbar, reactance(-1), reactance(1)) fails :negative_impedance(0)
}

test "a fault with a negative resistance is refused, and changes nothing" {
  var simulation = line.lesson()
  fault = Fault { ..each(dead_short, earth_fault()), resistance_milliohms: -1 }
  expect simulation.apply_fault(spur, fault) fails :negative_fault_resistance(2)
  expect simulation == line.lesson()
}

test "each of those refusals says why" {
  expect Problem.negative_impedance(2).message() == "section 2 has a negative phase impedance"
  expect Problem.negative_z0(1).message() == "the earth return of section 1 makes its Z0 negative"
  expect Problem.source_without_z0(0).message()
    == "the source of section 0 needs a Z0 that isn't zero"
  expect Problem.negative_fault_resistance(2).message()
    == "a fault on section 2 can't have a negative resistance"
}

// ## Curves whose time is "never"

test "a recloser that remembers its trip stays closed on a curve of never" {
  remembering = with_reset_time(line.recloser, each(end_of_time, 10s))
  recloser = with_attempts(remembering, attempts([1s], flat(400, end_of_time)))
  var simulation = line.struck(feeder, dead_short, [timed(line.incomer, end_of_time), recloser])
  play_to(edit simulation, 1150ms)
  last = simulation.events().last() else panic("it has reclosed")
  expect last.at == 1150ms and last.section == feeder and last.what is :picked_up(_)
  reclosed = simulation.reading(feeder)
  expect reclosed.device is some(device) and device.position is :closed and device.progress > 0

  play_to(edit simulation, each(1h, end_of_time - 1us))
  expect trips(simulation) == [(100ms, feeder, :phase)]
  expect simulation.reading(feeder) == reclosed
  expect simulation.dark_customers() == [] and simulation.next_event_at() is none
}

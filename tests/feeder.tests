// Lessons on one solidly earthed feeder, with customer N on section N.
//
// source -[relay]- busbar -[recloser]- feeder -[fuse]- spur

import ../breakers { Cause, Simulation }
import ../src/curve { Curve, Point }
import ../src/device { Attempt, Device, Fuse, Mechanism, Recloser, Relay }
import ../src/fault { Fault }
import ../src/network { Impedance, Section }
import ../src/problem { Problem }
import ../src/samples { arc, busbar, dead_short, feeder, spur }
import ../src/timer { end_of_time }

fn reactance(milliohms: Int) -> Impedance {
  Impedance { resistance_milliohms: 0, reactance_milliohms: milliohms }
}

fn resistance(milliohms: Int) -> Impedance {
  Impedance { resistance_milliohms: milliohms, reactance_milliohms: 0 }
}

const sections: List<Section> = [
  Section { feed: :source_volts(11_000), impedance: reactance(1000) },
  Section { feed: :section(busbar), impedance: reactance(1000) },
  Section { feed: :section(feeder), impedance: reactance(2000) },
]

fn flat(amps: u32, time: Duration) -> Curve { :points([Point { amps, time }]) }

fn fitted(section: Int, mechanism: Mechanism, curve: Curve) -> Device {
  Device { section, mechanism, curve, clearing_time: 50ms }
}

fn relay(time: Duration = 1s, sensitive_curve: Curve? = none) -> Device {
  fitted(busbar, :relay(Relay { reset_time: 0s, sensitive_curve }), flat(800, time))
}

fn recloser(time: Duration = 100ms, sensitive_curve: Curve? = none) -> Device {
  attempts = [1s, 5s].map(dead_time => Attempt { dead_time, curve: flat(400, 400ms) })
  settings = Recloser { reset_time: 0s, attempts, reclaim_time: 30s, sensitive_curve }
  fitted(feeder, :recloser(settings), flat(400, time))
}

fn fuse(curve: Curve = flat(100, 200ms)) -> Device {
  fitted(spur, :fuse(Fuse { cooling_time: 0s }), curve)
}

// Each of `changes` takes the place of the usual device on its section.
fn lesson(changes: [Device] = [], network: [Section] = sections) -> Simulation {
  var devices = [relay(), recloser(), fuse()]
  for device in changes { devices[device.section] = device }
  Simulation.new(network, devices, [busbar, feeder, spur])
}

fn earth_fault(ohms: Int = 0) -> Fault { Fault { resistance_milliohms: ohms * 1000, kind: :earth } }

fn play_to(edit simulation: Simulation, time: Duration) {
  simulation.advance(time - simulation.clock())
}

fn trips(simulation: Simulation) -> List<(Duration, Int)> {
  simulation.events()
    .filter(event => event.what is :tripped(_))
    .map(event => (event.at, event.section))
}

// Each device that tripped too soon, with one that it should have waited for.
fn hasty_trips(simulation: Simulation) -> List<(Int, Int)> {
  simulation.events().filter_map(event => {
    :too_soon(below) = event.what else return none
    (event.section, below)
  })
}

// Plays on to this time, and returns each customer's cause, or none if they're lit.
fn causes_at(edit simulation: Simulation, time: Duration) -> List<Cause?> {
  play_to(edit simulation, time)
  var causes = List<Cause?>.filled(sections.size, none)
  for outage in simulation.outages() { causes[outage.customer] = outage.cut.cause }
  causes
}

// ## Negative impedances

fn lesson_with(section: Int, impedance: Impedance, earth_return: Impedance) -> Simulation {
  var network = copy sections
  network[section] = Section { ..network[section], impedance, earth_return }
  lesson(network: network)
}

test "a source whose Z0 is below its Z1 feeds more into an earth fault than a three-phase one" {
  (earth_return, fault, amps) =
    each((-50, earth_fault(), 3257), (-50, dead_short, 3175), (-333, earth_fault(), 3810))
  var simulation = lesson_with(busbar, reactance(1000), reactance(earth_return))
  simulation.apply_fault(feeder, fault)
  expect simulation.reading(feeder).amps == amps
  expect simulation.reading(feeder).earth_amps == if fault.kind is :earth { amps } else { 0 }
  play_to(edit simulation, 1s)
  expect trips(simulation) == [(100ms, feeder)]
}

test "any section's earth return may be negative, and a line's Z0 may be zero" {
  (section, impedance, earth_return, amps) =
    each((spur, 2000, -500, 1815), (feeder, 900, -300, 1764))
  var simulation = lesson_with(section, reactance(impedance), reactance(earth_return))
  simulation.apply_fault(spur, earth_fault())
  expect simulation.reading(spur).earth_amps == amps
}

test "a negative Z0 or Z1 is refused, and so is a source with no Z0" {
  least = Int.min_value()
  expect lesson_with(busbar, reactance(1000), reactance(each(-334, least))) fails :negative_z0(0)
  expect lesson_with(feeder, reactance(1000), resistance(-1)) fails :negative_z0(1)
  expect lesson_with(busbar, reactance(900), reactance(-300)) fails :source_without_z0(0)
  expect lesson_with(spur, resistance(-1), resistance(each(0, 1))) fails :negative_impedance(2)
  expect lesson_with(busbar, reactance(-1), reactance(1)) fails :negative_impedance(0)
}

test "a fault with a negative resistance is refused, and changes nothing" {
  var simulation = lesson()
  fault = Fault { ..each(dead_short, earth_fault()), resistance_milliohms: -1 }
  expect simulation.apply_fault(spur, fault) fails :negative_fault_resistance(2)
  expect simulation == lesson()
}

test "each of those refusals says why" {
  expect Problem.negative_impedance(2).message() == "section 2 has a negative phase impedance"
  expect Problem.negative_z0(1).message() == "the earth return of section 1 makes its Z0 negative"
  expect Problem.source_without_z0(0).message()
    == "the source of section 0 needs a Z0 that isn't zero"
  expect Problem.negative_fault_resistance(2).message()
    == "a fault on section 2 can't have a negative resistance"
}

// ## Curves whose time is "never"

test "a recloser that remembers its trip stays closed on a curve of never" {
  attempt = Attempt { dead_time: 1s, curve: flat(400, end_of_time) }
  settings = Recloser { reset_time: each(end_of_time, 10s), attempts: [attempt], reclaim_time: 30s }
  var simulation =
    lesson([relay(end_of_time), Device { ..recloser(), mechanism: :recloser(settings) }])
  simulation.apply_fault(feeder, dead_short)
  play_to(edit simulation, 1150ms)
  last = simulation.events().last() else panic("it has reclosed")
  expect last.at == 1150ms and last.section == feeder and last.what is :picked_up(_)
  reclosed = simulation.reading(feeder)
  expect reclosed.device is some(device) and device.position is :closed and device.progress > 0

  play_to(edit simulation, each(1h, end_of_time - 1us))
  expect trips(simulation) == [(100ms, feeder)]
  expect simulation.reading(feeder) == reclosed
  expect simulation.dark_customers() == [] and simulation.next_event_at() is none
}

// ## Fuses that are too slow to wait for

// It takes 45 minutes at 21 A.
fn slow_fuse() -> Device {
  fuse(:points([Point { amps: 20, time: 1h }, Point { amps: 100, time: 200ms }]))
}

// The spur has a conductor on the ground, and the recloser has a sensitive element.
fn fallen_conductor(changes: [Device]) -> Simulation {
  var simulation = lesson([recloser(sensitive_curve: flat(5, 5s))] + changes)
  simulation.apply_fault(spur, earth_fault(300))
  expect simulation.reading(spur).amps == 21
  simulation
}

test "a sensitive trip needn't wait for a fuse that takes more than a minute" {
  var simulation = fallen_conductor([each(slow_fuse(), fuse(flat(20, 60s + 1us)))])
  expect causes_at(edit simulation, 5050ms) == [none, :fault, :fault]
  expect simulation.reading(feeder).device?.position == :locked_out
  expect trips(simulation) == [(5s, feeder)] and hasty_trips(simulation) == []
}

test "it should wait for one that takes just a minute" {
  var simulation = fallen_conductor([fuse(flat(20, 60s))])
  expect causes_at(edit simulation, 5050ms) == [none, :too_soon, :fault]
  expect hasty_trips(simulation) == [(feeder, spur)]
}

test "a sensitive relay upstream is too soon for the recloser, and not for the slow fuse" {
  var simulation = fallen_conductor([slow_fuse(), relay(sensitive_curve: flat(5, 3s))])
  expect causes_at(edit simulation, 60s) == [:too_soon, :fault, :fault]
  expect trips(simulation) == [(3s, busbar)] and hasty_trips(simulation) == [(busbar, feeder)]
}

test "a backup still waits for the slow fuse if no sensitive element would open anything" {
  stuck = Device { ..recloser(sensitive_curve: flat(5, 5s)), clearing_time: end_of_time }
  blind = recloser(sensitive_curve: each(flat(22, 5s), flat(5, end_of_time)))
  backup = Device { ..relay(), curve: flat(5, 3s) }
  var simulation = fallen_conductor([slow_fuse(), each(stuck, blind, recloser()), backup])
  expect causes_at(edit simulation, 60s) == [:too_soon, :too_soon, :fault]
  expect hasty_trips(simulation) == [(busbar, spur)]
}

// ## Reclosers whose first trip would have been sensitive

// The feeder has an earth arc that only the sensitive element sees, and the spur has an arc too.
fn two_arcs(changes: [Device]) -> Simulation {
  var simulation = lesson(changes)
  simulation.apply_fault(feeder, Fault { ..earth_fault(200), persistence: :transient(200ms) })
  simulation.apply_fault(spur, arc(200ms))
  simulation
}

test "a recloser isn't due to trip first if the fuse would have blown by then" {
  // The fuse would blow at 250 ms.
  (time, cause) = each((400ms, Cause.fault), (250ms + 1us, Cause.fault), (250ms, Cause.too_soon))
  sensitive = recloser(time, sensitive_curve: flat(5, 5s))
  var hasty = two_arcs([relay(30ms), sensitive]), slowed = two_arcs([sensitive])
  expect causes_at(edit hasty, 60s) == [:too_soon, cause, :fault]
  expect causes_at(edit slowed, 60s)[feeder] == if cause is :fault { cause } else { none }
}

test "a fuse that has melted counts for that, and one that would never clear doesn't" {
  stuck = Device { ..fuse(), clearing_time: each(end_of_time, end_of_time - 1us) }
  (changed, cause) = each((fuse(), Cause.fault), (stuck, Cause.too_soon))
  var simulation = two_arcs([relay(210ms), recloser(400ms, sensitive_curve: flat(5, 5s)), changed])
  expect causes_at(edit simulation, 60s)[feeder] == cause
}

test "a recloser that had already tripped is still judged by the element that tripped it" {
  slow_to_open = Device { ..recloser(220ms, sensitive_curve: flat(5, 5s)), clearing_time: 100ms }
  var simulation = two_arcs([relay(230ms), slow_to_open])
  expect causes_at(edit simulation, 60s) == [:too_soon, :too_soon, :fault]
}

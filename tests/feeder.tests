// Lessons on one solidly earthed feeder, with customer N on section N.
//
// source -[relay]- busbar -[recloser]- feeder -[fuse]- spur

import ../breakers { Cause, Simulation }
import ../src/curve { Curve, Point }
import ../src/device { Attempt, Device, Fuse, Mechanism, Recloser, Relay }
import ../src/fault { Fault }
import ../src/network { Impedance, Section }
import ../src/problem { Problem }
import ../src/samples { arc, busbar, dead_short, feeder, spur }
import ../src/timer { end_of_time }

fn reactance(milliohms: Int) -> Impedance {
  Impedance { resistance_milliohms: 0, reactance_milliohms: milliohms }
}

fn resistance(milliohms: Int) -> Impedance {
  Impedance { resistance_milliohms: milliohms, reactance_milliohms: 0 }
}

const sections: List<Section> = [
  Section { feed: :source_volts(11_000), impedance: reactance(1000) },
  Section { feed: :section(busbar), impedance: reactance(1000) },
  Section { feed: :section(feeder), impedance: reactance(2000) },
]

fn flat(amps: u32, time: Duration) -> Curve { :points([Point { amps, time }]) }

fn fitted(section: Int, mechanism: Mechanism, curve: Curve) -> Device {
  Device { section, mechanism, curve, clearing_time: 50ms }
}

fn relay(time: Duration = 1s, sensitive_curve: Curve? = none) -> Device {
  fitted(busbar, :relay(Relay { reset_time: 0s, sensitive_curve }), flat(800, time))
}

fn recloser(time: Duration = 100ms, sensitive_curve: Curve? = none) -> Device {
  attempts = [1s, 5s].map(dead_time => Attempt { dead_time, curve: flat(400, 400ms) })
  settings = Recloser { reset_time: 0s, attempts, reclaim_time: 30s, sensitive_curve }
  fitted(feeder, :recloser(settings), flat(400, time))
}

fn fuse(curve: Curve = flat(100, 200ms)) -> Device {
  fitted(spur, :fuse(Fuse { cooling_time: 0s }), curve)
}

// Each of `changes` takes the place of the usual device on its section.
fn lesson(changes: [Device] = [], network: [Section] = sections) -> Simulation {
  var devices = [relay(), recloser(), fuse()]
  for device in changes { devices[device.section] = device }
  Simulation.new(network, devices, [busbar, feeder, spur])
}

fn earth_fault(ohms: Int = 0) -> Fault { Fault { resistance_milliohms: ohms * 1000, kind: :earth } }

fn play_to(edit simulation: Simulation, time: Duration) {
  simulation.advance(time - simulation.clock())
}

fn trips(simulation: Simulation) -> List<(Duration, Int)> {
  simulation.events()
    .filter(event => event.what is :tripped(_))
    .map(event => (event.at, event.section))
}

// Each device that tripped too soon, with one that it should have waited for.
fn hasty_trips(simulation: Simulation) -> List<(Int, Int)> {
  simulation.events().filter_map(event => {
    :too_soon(below) = event.what else return none
    (event.section, below)
  })
}

// Plays on to this time, and returns each customer's cause, or none if they're lit.
fn causes_at(edit simulation: Simulation, time: Duration) -> List<Cause?> {
  play_to(edit simulation, time)
  var causes = List<Cause?>.filled(sections.size, none)
  for outage in simulation.outages() { causes[outage.customer] = outage.cut.cause }
  causes
}

// ## Negative impedances

fn lesson_with(section: Int, impedance: Impedance, earth_return: Impedance) -> Simulation {
  var network = copy sections
  network[section] = Section { ..network[section], impedance, earth_return }
  lesson(network: network)
}

test "a source whose Z0 is below its Z1 feeds more into an earth fault than a three-phase one" {
  (earth_return, fault, amps) =
    each((-50, earth_fault(), 3257), (-50, dead_short, 3175), (-333, earth_fault(), 3810))
  var simulation = lesson_with(busbar, reactance(1000), reactance(earth_return))
  simulation.apply_fault(feeder, fault)
  expect simulation.reading(feeder).amps == amps
  expect simulation.reading(feeder).earth_amps == if fault.kind is :earth { amps } else { 0 }
  play_to(edit simulation, 1s)
  expect trips(simulation) == [(100ms, feeder)]
}

test "any section's earth return may be negative, and a line's Z0 may be zero" {
  (section, impedance, earth_return, amps) =
    each((spur, 2000, -500, 1815), (feeder, 900, -300, 1764))
  var simulation = lesson_with(section, reactance(impedance), reactance(earth_return))
  simulation.apply_fault(spur, earth_fault())
  expect simulation.reading(spur).earth_amps == amps
}

test "a negative Z0 or Z1 is refused, and so is a source with no Z0" {
  least = Int.min_value()
  expect lesson_with(busbar, reactance(1000), reactance(each(-334, least))) fails :negative_z0(0)
  expect lesson_with(feeder, reactance(1000), resistance(-1)) fails :negative_z0(1)
  expect lesson_with(busbar, reactance(900), reactance(-300)) fails :source_without_z0(0)
  expect lesson_with(spur, resistance(-1), resistance(each(0, 1))) fails :negative_impedance(2)
  expect lesson_with(busbar, reactance(-1), reactance(1)) fails :negative_impedance(0)
}

test "a fault with a negative resistance is refused, and changes nothing" {
  var simulation = lesson()
  fault = Fault { ..each(dead_short, earth_fault()), resistance_milliohms: -1 }
  expect simulation.apply_fault(spur, fault) fails :negative_fault_resistance(2)
  expect simulation == lesson()
}

test "each of those refusals says why" {
  expect Problem.negative_impedance(2).message() == "section 2 has a negative phase impedance"
  expect Problem.negative_z0(1).message() == "the earth return of section 1 makes its Z0 negative"
  expect Problem.source_without_z0(0).message()
    == "the source of section 0 needs a Z0 that isn't zero"
  expect Problem.negative_fault_resistance(2).message()
    == "a fault on section 2 can't have a negative resistance"
}

// ## Curves whose time is "never"

test "a recloser that remembers its trip stays closed on a curve of never" {
  attempt = Attempt { dead_time: 1s, curve: flat(400, end_of_time) }
  settings = Recloser { reset_time: each(end_of_time, 10s), attempts: [attempt], reclaim_time: 30s }
  var simulation =
    lesson([relay(end_of_time), Device { ..recloser(), mechanism: :recloser(settings) }])
  simulation.apply_fault(feeder, dead_short)
  play_to(edit simulation, 1150ms)
  last = simulation.events().last() else panic("it has reclosed")
  expect last.at == 1150ms and last.section == feeder and last.what is :picked_up(_)
  reclosed = simulation.reading(feeder)
  expect reclosed.device is some(device) and device.position is :closed and device.progress > 0

  play_to(edit simulation, each(1h, end_of_time - 1us))
  expect trips(simulation) == [(100ms, feeder)]
  expect simulation.reading(feeder) == reclosed
  expect simulation.dark_customers() == [] and simulation.next_event_at() is none
}

// ## Fuses that are too slow to wait for

// It takes 45 minutes at 21 A.
fn slow_fuse() -> Device {
  fuse(:points([Point { amps: 20, time: 1h }, Point { amps: 100, time: 200ms }]))
}

// The spur has a conductor on the ground, and the recloser has a sensitive element.
fn fallen_conductor(changes: [Device]) -> Simulation {
  var simulation = lesson([recloser(sensitive_curve: flat(5, 5s))] + changes)
  simulation.apply_fault(spur, earth_fault(300))
  expect simulation.reading(spur).amps == 21
  simulation
}

test "a sensitive trip needn't wait for a fuse that takes more than a minute" {
  var simulation = fallen_conductor([each(slow_fuse(), fuse(flat(20, 60s + 1us)))])
  expect causes_at(edit simulation, 5050ms) == [none, :fault, :fault]
  expect simulation.reading(feeder).device?.position == :locked_out
  expect trips(simulation) == [(5s, feeder)] and hasty_trips(simulation) == []
}

test "it should wait for one that takes just a minute" {
  var simulation = fallen_conductor([fuse(flat(20, 60s))])
  expect causes_at(edit simulation, 5050ms) == [none, :too_soon, :fault]
  expect hasty_trips(simulation) == [(feeder, spur)]
}

test "a sensitive relay upstream is too soon for the recloser, and not for the slow fuse" {
  var simulation = fallen_conductor([slow_fuse(), relay(sensitive_curve: flat(5, 3s))])
  expect causes_at(edit simulation, 60s) == [:too_soon, :fault, :fault]
  expect trips(simulation) == [(3s, busbar)] and hasty_trips(simulation) == [(busbar, feeder)]
}

test "a backup still waits for the slow fuse if no sensitive element would open anything" {
  stuck = Device { ..recloser(sensitive_curve: flat(5, 5s)), clearing_time: end_of_time }
  blind = recloser(sensitive_curve: each(flat(22, 5s), flat(5, end_of_time)))
  backup = Device { ..relay(), curve: flat(5, 3s) }
  var simulation = fallen_conductor([slow_fuse(), each(stuck, blind, recloser()), backup])
  expect causes_at(edit simulation, 60s) == [:too_soon, :too_soon, :fault]
  expect hasty_trips(simulation) == [(busbar, spur)]
}

// ## Reclosers whose first trip would have been sensitive

// The feeder has an earth arc that only the sensitive element sees, and the spur has an arc too.
fn two_arcs(changes: [Device]) -> Simulation {
  var simulation = lesson(changes)
  simulation.apply_fault(feeder, Fault { ..earth_fault(200), persistence: :transient(200ms) })
  simulation.apply_fault(spur, arc(200ms))
  simulation
}

test "a recloser isn't due to trip first if the fuse would have blown by then" {
  // The fuse would blow at 250 ms.
  (time, cause) = each((400ms, Cause.fault), (250ms + 1us, Cause.fault), (250ms, Cause.too_soon))
  sensitive = recloser(time, sensitive_curve: flat(5, 5s))
  var hasty = two_arcs([relay(30ms), sensitive]), slowed = two_arcs([sensitive])
  expect causes_at(edit hasty, 60s) == [:too_soon, cause, :fault]
  expect causes_at(edit slowed, 60s)[feeder] == if cause is :fault { cause } else { none }
}

test "a fuse that has melted counts for that, and one that would never clear doesn't" {
  stuck = Device { ..fuse(), clearing_time: each(end_of_time, end_of_time - 1us) }
  (changed, cause) = each((fuse(), Cause.fault), (stuck, Cause.too_soon))
  var simulation = two_arcs([relay(210ms), recloser(400ms, sensitive_curve: flat(5, 5s)), changed])
  expect causes_at(edit simulation, 60s)[feeder] == cause
}

test "a recloser that had already tripped is still judged by the element that tripped it" {
  slow_to_open = Device { ..recloser(220ms, sensitive_curve: flat(5, 5s)), clearing_time: 100ms }
  var simulation = two_arcs([relay(230ms), slow_to_open])
  expect causes_at(edit simulation, 60s) == [:too_soon, :too_soon, :fault]
}

// ## Fuses that the recloser would have saved

const spur_at_fault: List<Cause?> = [:too_soon, :too_soon, :fault]
const all_too_soon: List<Cause?> = [:too_soon, :too_soon, :too_soon]

fn struck(changes: [Device], fault: Fault = arc(200ms)) -> Simulation {
  var simulation = lesson(changes)
  simulation.apply_fault(spur, fault)
  simulation
}

test "a customer whose fuse was saved is cut off too soon, once the recloser has closed again" {
  var simulation = struck([relay(120ms)])
  expect causes_at(edit simulation, 349ms) == spur_at_fault and simulation.reading(spur).has_fault
  expect causes_at(edit simulation, 350ms) == spur_at_fault
  expect not simulation.reading(spur).has_fault
  expect causes_at(edit simulation, 1150ms - 1us) == spur_at_fault
  expect causes_at(edit simulation, each(1150ms, 1h)) == all_too_soon
  expect trips(simulation) == [(100ms, feeder), (120ms, busbar)]
  expect hasty_trips(simulation) == [(feeder, spur), (busbar, spur)]
}

test "so is one whose fuse would have been saved, once the arc is out" {
  var simulation = struck([relay(30ms)])
  expect causes_at(edit simulation, 280ms - 1us) == spur_at_fault
  expect causes_at(edit simulation, 280ms) == all_too_soon
  expect trips(simulation) == [(30ms, busbar)] and hasty_trips(simulation) == [(busbar, spur)]

  // They're judged on the faults as they are now.
  simulation.apply_fault(spur, dead_short)
  expect causes_at(edit simulation, 1s) == spur_at_fault
  simulation.repair_fault(spur)
  expect causes_at(edit simulation, 1s) == all_too_soon
}

test "the recloser has to be due to be open strictly before the fuse would melt" {
  (time, causes) = each((150ms, spur_at_fault), (150ms + 1us, all_too_soon))
  var simulation = struck([relay(30ms), fuse(flat(100, time))])
  expect causes_at(edit simulation, 60s) == causes
}

test "its very next dead time has to put the fault out" {
  (fault, causes) = each(
    (arc(1s), all_too_soon),
    (arc(1s + 1us), spur_at_fault),
    (arc(2s), spur_at_fault),
    (dead_short, spur_at_fault),
  )

  var simulation = struck([relay(30ms)], fault)
  expect causes_at(edit simulation, 60s) == causes
}

test "a recloser that was blocked, stuck or bound for a sensitive trip saves no fuse" {
  var blocked = lesson([relay(30ms)])
  blocked.block_recloser(feeder)
  blocked.apply_fault(spur, arc(200ms))
  stuck = struck([relay(30ms), Device { ..recloser(), clearing_time: end_of_time }])
  earth_arc = Fault { ..arc(200ms), kind: :earth }
  sensitive = struck([relay(30ms), recloser(sensitive_curve: flat(5, 100ms))], earth_arc)
  var simulation = each(blocked, stuck, sensitive)
  expect causes_at(edit simulation, 60s) == spur_at_fault
}

test "a recloser doesn't save a relay, or a fuse from an arc that was repaired" {
  var behind_relay = struck([relay(30ms), Device { ..relay(200ms), section: spur }])
  expect causes_at(edit behind_relay, 60s) == spur_at_fault

  var repaired = struck([relay(30ms)])
  play_to(edit repaired, 200ms)
  repaired.repair_fault(spur)
  expect causes_at(edit repaired, 60s) == spur_at_fault
}

test "a fuse that blew earlier, on another spur, doesn't stop the recloser from saving this one" {
  other = Device { ..fuse(flat(100, 10ms)), section: 3 }
  network = sections + [sections[spur]]
  var simulation = Simulation.new(network, [relay(80ms), recloser(), fuse(), other], [spur])
  simulation.apply_fault(other.section, dead_short)
  play_to(edit simulation, 1h)
  simulation.apply_fault(spur, arc(200ms))
  expect causes_at(edit simulation, 2h)[0] == :too_soon
}

// README.md gives this limit.
test "only the last hasty trip is looked at, though an earlier one gave the recloser its lead" {
  attempts = [Attempt { dead_time: 100ms, curve: flat(800, 30ms) }]
  settings = Recloser { reset_time: 0s, attempts, reclaim_time: 30s }
  hasty = Device { ..relay(30ms), mechanism: :recloser(settings) }
  var remembering = recloser(200ms)
  if edit remembering.mechanism is :recloser(own) { own.reset_time = 1h }
  others = [remembering, fuse(flat(100, 230ms))]

  var simulation = struck(others + [hasty]), slowed_throughout = struck(others)
  expect causes_at(edit simulation, 60s) == all_too_soon
  expect causes_at(edit slowed_throughout, 60s) == [none, none, :fault]
}

// Lessons with earth faults, on a substation with a 20-ohm earthing resistor.
//
// source -[incomer]- busbar -+-[recloser]- feeder -[fuse]- spur
//                            +-[relay]---- town

import ../breakers { Cause, DeviceReading, Simulation }
import ../src/curve { Curve, IecCurve, Point }
import ../src/device { Attempt, Device, Fuse, Mechanism, Recloser, Relay }
import ../src/element { Element }
import ../src/event { Dropout, Event, Happening }
import ../src/fault { Fault }
import ../src/network { Feed, Impedance, Section }
import ../src/samples { arc, busbar, dead_short, feeder, spur }
import ../src/timer { Progress, Time, end_of_time, full_progress }

const town = 3

fn ohms(resistance: u16, reactance: u16) -> Impedance {
  Impedance {
    resistance_milliohms: u32(resistance) * 1000,
    reactance_milliohms: u32(reactance) * 1000,
  }
}

const sections: List<Section> = [
  Section { feed: :source_volts(11_000), impedance: ohms(0, 1), earth_return: ohms(20, 0) },
  Section { feed: :section(busbar), impedance: ohms(0, 1), earth_return: ohms(0, 1) },
  Section { feed: :section(feeder), impedance: ohms(0, 2), earth_return: ohms(0, 2) },
  Section { feed: :section(busbar), impedance: ohms(0, 1), earth_return: ohms(0, 1) },
]

fn flat(amps: u32, time: Duration) -> Curve { :points([Point { amps, time }]) }

fn fitted(section: Int, mechanism: Mechanism, curve: Curve) -> Device {
  Device { section, mechanism, curve, clearing_time: 50ms }
}

fn incomer(earth_curve: Curve = flat(100, 1s), sensitive_curve: Curve? = none) -> Device {
  fitted(busbar, :relay(Relay { reset_time: 0s, earth_curve, sensitive_curve }), flat(800, 1s))
}

fn recloser_settings() -> Recloser {
  curve = flat(400, 300ms)
  Recloser {
    reset_time: 0s,
    earth_curve: flat(40, 100ms),
    sensitive_curve: flat(5, 5s),
    attempts: [
      Attempt { dead_time: 1s, curve, earth_curve: flat(40, 400ms) },
      Attempt { dead_time: 5s, curve },
    ],
    reclaim_time: 30s,
  }
}

fn recloser(settings: Recloser = recloser_settings()) -> Device {
  fitted(feeder, :recloser(settings), flat(400, 300ms))
}

fn fuse() -> Device {
  fitted(spur, :fuse(Fuse { cooling_time: 0s }), flat(100, 200ms))
}

fn town_relay(reset_time: Duration = 0s) -> Device {
  fitted(town, :relay(Relay { reset_time, earth_curve: flat(40, 400ms) }), flat(400, 300ms))
}

fn earth_fault(resistance: u16 = 0) -> Fault {
  Fault { resistance_milliohms: u32(resistance) * 1000, kind: :earth }
}

fn earth_arc(dead_time: Duration, resistance: u16 = 0) -> Fault {
  Fault { ..earth_fault(resistance), persistence: :transient(dead_time) }
}

// Each of `changes` takes the place of the usual device on its section.
fn struck(section: Int, fault: Fault, changes: [Device] = []) -> Simulation {
  var devices = [incomer(), recloser(), fuse(), town_relay()]
  for device in changes { devices[device.section] = device }
  var simulation = Simulation.new(sections, devices, [busbar, feeder, spur, town])
  simulation.apply_fault(section, fault)
  simulation
}

// Each section's current and earth current.
fn currents(simulation: Simulation) -> List<(Int, Int)> {
  List.filled_by(sections.size, at => {
    reading = simulation.reading(at)
    (reading.amps, reading.earth_amps)
  })
}

fn play_to(edit simulation: Simulation, time: Duration) {
  simulation.advance(time - simulation.clock())
}

// Plays on to this time, and returns the cause for each dark customer.
fn causes_at(edit simulation: Simulation, time: Duration) -> List<(Int, Cause)> {
  play_to(edit simulation, time)
  simulation.outages().map(outage => (outage.customer, outage.cut.cause))
}

fn pickups(simulation: Simulation) -> List<(Int, Element, Int)> {
  simulation.events().filter_map(event => {
    :picked_up(pickup) = event.what else return none
    (event.section, pickup.element, pickup.amps)
  })
}

fn trips(simulation: Simulation) -> List<(Duration, Int, Element)> {
  simulation.events().filter_map(event => {
    :tripped(trip) = event.what else return none
    (event.at, event.section, trip.element)
  })
}

// The verdicts, and the events in which a device opened, closed or reclaimed by itself.
fn operations(simulation: Simulation) -> List<(Duration, Int, Happening)> {
  simulation.events()
    .filter(event => {
      event.what is :too_soon(_) | :blown | :locked_out | :opened | :reclosed(_) | :reclaimed
    })
    .map(event => (event.at, event.section, event.what))
}

fn device_on(simulation: Simulation, section: Int) -> DeviceReading {
  simulation.reading(section).device else panic("every section has a device")
}

const percent = full_progress / 100

// ## Currents

test "the earthing resistor holds an earth fault to about 300 A" {
  expect currents(struck(spur, earth_fault())) == [(300, 300), (300, 300), (300, 300), (0, 0)]
}

test "a three-phase fault elsewhere halves the voltage that drives an earth fault" {
  var simulation = struck(town, dead_short)
  simulation.apply_fault(feeder, earth_fault())
  expect currents(simulation) == [(3196, 157), (157, 157), (0, 0), (3196, 0)]
}

test "a three-phase dead short starves an earth fault beyond it" {
  var simulation = struck(busbar, dead_short)
  simulation.apply_fault(feeder, earth_fault())
  expect currents(simulation) == [(6351, 0), (0, 0), (0, 0), (0, 0)]
}

test "a section holds one fault, of either kind" {
  var simulation = struck(town, dead_short)
  expect simulation.apply_fault(town, earth_fault()) fails :already_faulted(3)
}

// ## Earth elements

test "the elements share one count of attempts, and an attempt may have its own earth curve" {
  var simulation = struck(feeder, arc(200ms))
  expect currents(simulation)[feeder] == (3175, 0)
  play_to(edit simulation, 2s)
  simulation.apply_fault(feeder, earth_fault())
  expect currents(simulation)[feeder] == (314, 314)
  play_to(edit simulation, 1h)
  expect trips(simulation)
    == [(300ms, feeder, :phase), (2400ms, feeder, :earth), (7550ms, feeder, :earth)]
  expect operations(simulation) == [
    (350ms, feeder, :opened),
    (1350ms, feeder, :reclosed(1)),
    (2450ms, feeder, :opened),
    (7450ms, feeder, :reclosed(2)),
    (7600ms, feeder, :locked_out),
  ]
}

test "two earth faults add up in a hasty incomer that can't see either alone" {
  var simulation = struck(feeder, earth_fault(20), [incomer(flat(200, 50ms))])
  expect currents(simulation) == [(158, 158), (158, 158), (0, 0), (0, 0)]
  expect pickups(simulation).all(pickup => pickup.0 != busbar)
  simulation.apply_fault(town, earth_fault(20))
  expect currents(simulation) == [(211, 211), (106, 106), (0, 0), (106, 106)]
  expect causes_at(edit simulation, 1s)
    == [(busbar, :too_soon), (feeder, :fault), (spur, :fault), (town, :fault)]

  // The recloser runs out just as the incomer opens, so it trips too.
  expect trips(simulation) == [(50ms, busbar, :earth), (100ms, feeder, :earth)]
  expect operations(simulation) == [
    (50ms, busbar, :too_soon(feeder)),
    (50ms, busbar, :too_soon(town)),
    (100ms, busbar, :locked_out),
    (150ms, feeder, :opened),
  ]
}

test "one element unwinds while another times" {
  var simulation = struck(town, dead_short, [town_relay(reset_time: 1s)])
  play_to(edit simulation, 150ms)
  simulation.repair_fault(town)
  simulation.apply_fault(town, earth_fault())
  play_to(edit simulation, 350ms)
  relay = device_on(simulation, town)
  expect relay.progress == 30 * percent and relay.earth_progress == 50 * percent
  play_to(edit simulation, 1h)
  expect trips(simulation) == [(550ms, town, :earth)]
}

test "the first element to run out trips the device once, and earth comes before phase in a tie" {
  (time, element) =
    each((400ms - 1us, Element.phase), (400ms, Element.earth), (420ms, Element.earth))
  var simulation = struck(town, earth_fault(), [Device { ..town_relay(), curve: flat(100, time) }])
  play_to(edit simulation, 1h)
  expect pickups(simulation) == [(busbar, :earth, 314), (town, :phase, 314), (town, :earth, 314)]
  expect trips(simulation) == [(min(time, 400ms), town, element)]
}

test "an earth curve that only an attempt has is used on that attempt alone" {
  var simulation =
    struck(feeder, arc(0s), [recloser(Recloser { ..recloser_settings(), earth_curve: none })])
  play_to(edit simulation, 2s)
  simulation.apply_fault(feeder, earth_fault())
  play_to(edit simulation, 10s)
  expect trips(simulation)
    == [(300ms, feeder, :phase), (2400ms, feeder, :earth), (8450ms, busbar, :earth)]
}

test "backing up an earth element that would never trip isn't too soon" {
  (time, count) = each((end_of_time, 0), (100h, 1))
  relay = fitted(town, :relay(Relay { reset_time: 0s, earth_curve: flat(40, time) }), flat(400, 1s))
  var simulation = struck(town, earth_fault(), [relay])
  play_to(edit simulation, 1h)
  expect operations(simulation).count(operation => operation.2 is :too_soon(_)) == count
}

test "each earth curve is checked" {
  bad = each(flat(0, 1s), flat(40, 0s), Curve.points([]))
  var in_attempt = recloser_settings()
  in_attempt.attempts[1].earth_curve = bad
  settings = each(in_attempt, Recloser { ..recloser_settings(), earth_curve: bad })
  expect struck(town, dead_short, [recloser(settings)]) fails :bad_curve(1)
  expect struck(town, dead_short, [incomer(bad)]) fails :bad_curve(0)
}

// ## Sensitive elements

fn recloser_with(sensitive_curve: Curve?) -> Device {
  recloser(Recloser { ..recloser_settings(), sensitive_curve })
}

fn dropout(at: Time, section: Int, element: Element, progress: Progress) -> Event {
  Event { at, section, what: :dropped_out(Dropout { element, progress }) }
}

test "each element picks up and drops out by itself, as a fuse clears an earth fault" {
  var simulation = struck(spur, earth_fault())
  expect pickups(simulation) == [
    (busbar, :earth, 300),
    (feeder, :earth, 300),
    (feeder, :sensitive, 300),
    (spur, :phase, 300),
  ]

  expect causes_at(edit simulation, 2s) == [(spur, :fault)]
  expect trips(simulation) == [(100ms, feeder, :earth), (1350ms, spur, :phase)]
  expect operations(simulation) == [
    (100ms, feeder, :too_soon(spur)),
    (150ms, feeder, :opened),
    (1150ms, feeder, :reclosed(1)),
    (1400ms, spur, :blown),
  ]

  expect simulation.events().last_items(2) == [
    dropout(1400ms, feeder, :earth, 625_000_000),
    dropout(1400ms, feeder, :sensitive, 5 * percent),
  ]
}

test "only the sensitive element sees a fallen conductor, and it locks the recloser out" {
  var simulation = struck(spur, earth_fault(500))
  expect pickups(simulation) == [(feeder, :sensitive, 12)]
  play_to(edit simulation, 1s)
  expect device_on(simulation, feeder).sensitive_progress == 20 * percent
  expect causes_at(edit simulation, 10s) == [(feeder, :fault), (spur, :fault)]
  expect simulation.outages().all(outage => not outage.cut.will_reclose)
  expect device_on(simulation, feeder).attempts_used == 0

  simulation.close_device(feeder)
  play_to(edit simulation, 1h)
  expect trips(simulation) == [(5s, feeder, :sensitive), (15s, feeder, :sensitive)]
  expect operations(simulation) == [(5050ms, feeder, :locked_out), (15_050ms, feeder, :locked_out)]
}

test "a sensitive trip leaves the count as it was, so the attempts that were left still are" {
  var simulation = struck(feeder, earth_arc(200ms))
  play_to(edit simulation, 2s)
  simulation.apply_fault(feeder, earth_arc(0s, resistance: 500))
  play_to(edit simulation, 1h)
  expect operations(simulation).last() == (7050ms, feeder, :locked_out)
  expect device_on(simulation, feeder).attempts_used == 1

  simulation.close_device(feeder)
  simulation.apply_fault(feeder, earth_arc(200ms))
  play_to(edit simulation, 1h + 10s)
  expect operations(simulation).last() == (1h + 5450ms, feeder, :reclosed(2))
}

test "a sensitive element that runs out while the breaker is opening trips nothing" {
  var simulation = struck(feeder, earth_arc(200ms), [recloser_with(flat(5, 120ms))])
  play_to(edit simulation, 2s)
  expect trips(simulation) == [(100ms, feeder, :earth)]
  expect operations(simulation) == [(150ms, feeder, :opened), (1150ms, feeder, :reclosed(1))]
}

test "sensitive comes before earth in a tie" {
  var simulation = struck(feeder, earth_arc(200ms), [recloser_with(flat(5, 100ms))])
  play_to(edit simulation, 1h)
  expect trips(simulation) == [(100ms, feeder, :sensitive)]
  expect operations(simulation) == [(150ms, feeder, :locked_out)]
}

test "the reclaim time doesn't run while the sensitive element sees a fault" {
  var simulation = struck(feeder, earth_arc(200ms))
  play_to(edit simulation, 30s)
  simulation.apply_fault(feeder, earth_fault(500))
  play_to(edit simulation, 32s)
  simulation.repair_fault(feeder)
  play_to(edit simulation, 1h)
  expect operations(simulation)
    == [(150ms, feeder, :opened), (1150ms, feeder, :reclosed(1)), (62s, feeder, :reclaimed)]
}

test "nor while the earth curve of another attempt would see one" {
  (pickup, attempts_used) = each((u32(12), 1), (u32(13), 0))
  var settings = Recloser { ..recloser_settings(), sensitive_curve: none }
  settings.attempts[1].earth_curve = flat(pickup, 1s)
  var simulation = struck(feeder, earth_arc(200ms), [recloser(settings)])
  play_to(edit simulation, 2s)
  simulation.apply_fault(feeder, earth_fault(500))
  play_to(edit simulation, 1h)
  expect device_on(simulation, feeder).attempts_used == attempts_used
}

test "an earth element and a sensitive one may have IEC curves" {
  // At ten times its pickup, this takes 1.5 s. The fault draws 300 A.
  curve = Curve.iec(IecCurve { shape: :very_inverse, pickup_amps: 30, multiplier: 1.0 })
  (relay, element) = each(
    (Relay { reset_time: 0s, earth_curve: curve }, Element.earth),
    (Relay { reset_time: 0s, sensitive_curve: curve }, Element.sensitive),
  )

  var simulation = Simulation.new(sections, [fitted(feeder, :relay(relay), flat(400, 1s))], [])
  simulation.apply_fault(spur, earth_fault())
  play_to(edit simulation, 1h)
  expect trips(simulation) == [(1500ms, feeder, element)]
}

test "each sensitive curve is checked" {
  bad = each(flat(0, 1s), flat(5, 0s), Curve.points([]))
  expect struck(town, dead_short, [recloser_with(bad)]) fails :bad_curve(1)
  expect struck(town, dead_short, [incomer(sensitive_curve: bad)]) fails :bad_curve(0)
}

// ## Reclosers that would have locked out

const feeder_at_fault: List<(Int, Cause)> = [
  (busbar, :too_soon),
  (feeder, :fault),
  (spur, :fault),
  (town, :too_soon),
]

const all_too_soon: List<(Int, Cause)> = [
  (busbar, :too_soon),
  (feeder, :too_soon),
  (spur, :too_soon),
  (town, :too_soon),
]

fn hasty_incomer(time: Duration = 30ms) -> Device { incomer(sensitive_curve: flat(5, time)) }

test "a recloser whose earth element was due first would have brought its customers back" {
  var simulation = struck(feeder, earth_arc(200ms), [hasty_incomer()])
  expect causes_at(edit simulation, 279ms) == feeder_at_fault
  expect causes_at(edit simulation, 280ms) == all_too_soon
  expect operations(simulation) == [(30ms, busbar, :too_soon(feeder)), (80ms, busbar, :locked_out)]
  expect simulation.events().last() == Event { at: 280ms, section: feeder, what: :fault_went_out }
}

test "one that only its sensitive element would have tripped brings nobody back" {
  var simulation = struck(feeder, earth_arc(200ms, resistance: 500), [hasty_incomer()])
  expect causes_at(edit simulation, 60s) == feeder_at_fault
  expect not simulation.reading(feeder).has_fault
}

test "nor does one whose sensitive element would have won, if only in a tie" {
  (time, causes) = each((100ms, feeder_at_fault), (100ms + 1us, all_too_soon))
  var simulation = struck(feeder, earth_arc(200ms), [hasty_incomer(), recloser_with(flat(5, time))])
  expect causes_at(edit simulation, 60s) == causes
}

test "one that had already tripped is judged by the element that tripped it" {
  // Both elements have run out by the hasty trip.
  (time, causes) = each((90ms, feeder_at_fault), (110ms, all_too_soon))
  changes = [hasty_incomer(120ms), recloser_with(flat(5, time))]
  var simulation = struck(feeder, earth_arc(200ms), changes)
  play_to(edit simulation, 60s)
  if device_on(simulation, feeder).position is :locked_out { simulation.close_device(feeder) }
  expect causes_at(edit simulation, 60s) == causes
}

test "a sensitive element is no bar if the only earth fault is on another branch" {
  changes = [Device { ..incomer(), curve: flat(800, 30ms) }, recloser_with(flat(5, 100ms))]
  var simulation = struck(feeder, arc(200ms), changes)
  simulation.apply_fault(town, earth_arc(200ms))
  expect causes_at(edit simulation, 60s)[feeder] == (feeder, :too_soon)
}

test "if no element was due yet, an earth fault only counts against one with a sensitive element" {
  // The town's short starves the arc, which the recloser would see once the town's relay had
  // opened.
  (is_sensitive, cause) = each((true, Cause.fault), (false, Cause.too_soon))
  sensitive_curve = if is_sensitive { flat(200, 5s) } else { none }
  settings = Recloser { ..recloser_settings(), earth_curve: flat(200, 100ms), sensitive_curve }
  var simulation = struck(feeder, earth_arc(200ms), [hasty_incomer(), recloser(settings)])
  simulation.apply_fault(town, dead_short)
  expect causes_at(edit simulation, 60s)[feeder] == (feeder, cause)
}

test "a sensitive trip that's under way brings nobody back, even if its earth fault has gone" {
  quick_incomer = Device { ..incomer(), curve: flat(800, 20ms) }
  var simulation = struck(spur, earth_fault(500), [quick_incomer])
  play_to(edit simulation, 5010ms)
  simulation.repair_fault(spur)
  simulation.apply_fault(feeder, arc(200ms))
  play_to(edit simulation, 60s)
  expect operations(simulation) == [
    (5030ms, busbar, :too_soon(feeder)),
    (5050ms, feeder, :locked_out),
    (5080ms, busbar, :locked_out),
  ]

  simulation.close_device(feeder)
  expect causes_at(edit simulation, 60s) == feeder_at_fault
}

// Later attempts' curves aren't forecast. README.md gives this limit.
test "only the hasty trip is looked at, though a later attempt would have ended in a lockout" {
  quick = recloser_with(flat(5, 120ms))
  var graded = struck(feeder, earth_arc(3s), [quick])
  expect causes_at(edit graded, 60s) == [(feeder, :fault), (spur, :fault)]
  expect trips(graded) == [(100ms, feeder, :earth), (1270ms, feeder, :sensitive)]

  var hasty = struck(feeder, earth_arc(3s), [hasty_incomer(), quick])
  expect causes_at(edit hasty, 60s) == all_too_soon
}

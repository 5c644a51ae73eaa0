// Lessons in which a recloser is blocked, as it is while a crew works on the live line.
//
// source -[incomer]- busbar -[recloser]- feeder -[fuse]- spur

import ../breakers { Cause, DeviceReading, Simulation }
import ../src/curve { Curve, Point }
import ../src/device { Attempt, Device, Fuse, Mechanism, Recloser, Relay }
import ../src/event { Happening }
import ../src/network { Impedance, Section }
import ../src/problem { Problem }
import ../src/samples { arc, busbar, dead_short, feeder, spur }

fn reactance(milliohms: u32) -> Impedance {
  Impedance { resistance_milliohms: 0, reactance_milliohms: milliohms }
}

const sections: List<Section> = [
  Section { feed: :source_volts(11_000), impedance: reactance(1000) },
  Section { feed: :section(busbar), impedance: reactance(1000) },
  Section { feed: :section(feeder), impedance: reactance(2000) },
]

fn flat(amps: u32, time: Duration) -> Curve { :points([Point { amps, time }]) }

fn fitted(section: Int, mechanism: Mechanism, curve: Curve) -> Device {
  Device { section, mechanism, curve, clearing_time: 50ms }
}

fn recloser(dead_times: [Duration] = [1s, 5s]) -> Device {
  attempts = dead_times.map(dead_time => Attempt { dead_time, curve: flat(400, 400ms) })
  settings = Recloser { reset_time: 0s, attempts, reclaim_time: 30s }
  fitted(feeder, :recloser(settings), flat(400, 100ms))
}

fn lesson(incomer_time: Duration = 1s) -> Simulation {
  incomer = fitted(busbar, :relay(Relay { reset_time: 0s }), flat(800, incomer_time))
  fuse = fitted(spur, :fuse(Fuse { cooling_time: 0s }), flat(100, 200ms))
  Simulation.new(sections, [incomer, recloser(), fuse], [busbar, feeder, spur])
}

fn play_to(edit simulation: Simulation, time: Duration) {
  simulation.advance(time - simulation.clock())
}

fn device_on(simulation: Simulation, section: Int) -> DeviceReading {
  simulation.reading(section).device else panic("the section has a device")
}

// Each trip's time and current.
fn trips(simulation: Simulation) -> List<(Duration, Int)> {
  simulation.events().filter_map(event => {
    :tripped(trip) = event.what else return none
    (event.at, trip.amps)
  })
}

// What the record has of the recloser, apart from its timing and its trips.
fn operations(simulation: Simulation) -> List<(Duration, Happening)> {
  simulation.events().filter_map(event => match event.what {
    :fault_applied | :fault_went_out | :picked_up(_) | :dropped_out(_) | :tripped(_) => none
    else => if event.section == feeder { (event.at, event.what) } else { none }
  })
}

// Each dark customer, their cause, and whether they'll be reclosed.
fn outages(simulation: Simulation) -> List<(Int, Cause, Bool)> {
  simulation.outages().map(outage => (outage.customer, outage.cut.cause, outage.cut.will_reclose))
}

const dead_feeder: List<(Int, Cause, Bool)> = [(feeder, :fault, false), (spur, :fault, false)]

test "one trip locks a blocked recloser out, until it's unblocked and closed by hand" {
  var simulation = lesson()
  expect not device_on(simulation, feeder).is_blocked
  simulation.block_recloser(feeder)
  simulation.apply_fault(feeder, dead_short)
  play_to(edit simulation, 10s)
  expect trips(simulation) == [(100ms, 3175)]
  expect device_on(simulation, feeder).attempts_used == 0
  expect outages(simulation) == dead_feeder

  simulation.close_device(feeder)
  expect device_on(simulation, feeder).is_blocked
  play_to(edit simulation, 20s)
  simulation.unblock_recloser(feeder)
  play_to(edit simulation, 30s)
  device = device_on(simulation, feeder)
  expect device.position is :locked_out and not device.is_blocked

  simulation.close_device(feeder)
  play_to(edit simulation, 31_150ms)
  expect operations(simulation) == [
    (0s, :blocked),
    (150ms, :locked_out),
    (10s, :closed_by_hand),
    (10_150ms, :locked_out),
    (20s, :unblocked),
    (30s, :closed_by_hand),
    (30_150ms, :opened),
    (31_150ms, :reclosed(1)),
  ]
}

test "a block in the dead time locks it out at once, and unblocking doesn't undo that" {
  var simulation = lesson()
  simulation.apply_fault(feeder, dead_short)
  play_to(edit simulation, 500ms)
  expect outages(simulation) == [(feeder, :fault, true), (spur, :fault, true)]
  simulation.block_recloser(feeder)
  expect outages(simulation) == dead_feeder and simulation.next_event_at() is none

  play_to(edit simulation, 600ms)
  simulation.unblock_recloser(feeder)
  play_to(edit simulation, 60s)
  device = device_on(simulation, feeder)
  expect device.position is :locked_out and device.attempts_used == 0
  expect outages(simulation) == dead_feeder
  expect operations(simulation)
    == [(150ms, :opened), (500ms, :blocked), (500ms, :locked_out), (600ms, :unblocked)]
}

test "a block in the dead time's last microsecond is in time, and one at its end isn't" {
  (time, attempts_used) = each((1150ms - 1us, 0), (1150ms, 1))
  var simulation = lesson()
  simulation.apply_fault(feeder, dead_short)
  play_to(edit simulation, time)
  simulation.block_recloser(feeder)
  play_to(edit simulation, 60s)
  device = device_on(simulation, feeder)
  expect device.position is :locked_out and device.attempts_used == attempts_used
}

test "one that's blocked while it's opening locks out" {
  var simulation = lesson()
  simulation.apply_fault(feeder, dead_short)
  play_to(edit simulation, 120ms)
  simulation.block_recloser(feeder)
  play_to(edit simulation, 60s)
  expect operations(simulation) == [(120ms, :blocked), (150ms, :locked_out)]
}

test "one that's unblocked while it's opening tries again" {
  var simulation = lesson()
  simulation.block_recloser(feeder)
  simulation.apply_fault(feeder, dead_short)
  play_to(edit simulation, 120ms)
  simulation.unblock_recloser(feeder)
  play_to(edit simulation, 1150ms)
  expect operations(simulation)
    == [(0s, :blocked), (120ms, :unblocked), (150ms, :opened), (1150ms, :reclosed(1))]
}

// It makes its first attempt at an arc, is blocked at 2 s, and meets a dead short at this time.
fn blocked_after_an_attempt(time: Duration) -> Simulation {
  var simulation = lesson()
  simulation.apply_fault(feeder, arc(200ms))
  play_to(edit simulation, 2s)
  expect operations(simulation) == [(150ms, :opened), (1150ms, :reclosed(1))]
  simulation.block_recloser(feeder)
  play_to(edit simulation, time)
  simulation.apply_fault(feeder, dead_short)
  play_to(edit simulation, 1h)
  simulation
}

test "a blocked recloser is on the curve for the attempts that it has used, and keeps its count" {
  simulation = blocked_after_an_attempt(3s)
  expect trips(simulation) == [(100ms, 3175), (3400ms, 3175)]
  expect operations(simulation)[2..] == [(2s, :blocked), (3450ms, :locked_out)]
  expect device_on(simulation, feeder).attempts_used == 1
}

test "it reclaims on time, and is still blocked" {
  simulation = blocked_after_an_attempt(40s)
  expect trips(simulation) == [(100ms, 3175), (40_100ms, 3175)]
  expect operations(simulation)[2..]
    == [(2s, :blocked), (31_150ms, :reclaimed), (40_150ms, :locked_out)]
  expect device_on(simulation, feeder).is_blocked
}

test "a blocked recloser's fuse-saving trip is too soon, and it won't try again" {
  var simulation = lesson()
  simulation.block_recloser(feeder)
  simulation.apply_fault(spur, dead_short)
  play_to(edit simulation, 60s)
  expect trips(simulation) == [(100ms, 1588)]
  expect operations(simulation) == [(0s, :blocked), (100ms, :too_soon(spur)), (150ms, :locked_out)]
  expect device_on(simulation, spur).position is :closed
  expect outages(simulation) == [(feeder, :too_soon, false), (spur, :fault, false)]
}

// README.md warns of this.
test "a recloser upstream still closes onto the crew, unless it's blocked too" {
  is_blocked_too = each(false, true)
  upstream = Device { ..recloser([1s]), section: busbar, curve: flat(800, 30ms) }
  var simulation = Simulation.new(sections, [upstream, recloser()], [feeder])
  simulation.block_recloser(feeder)
  if is_blocked_too { simulation.block_recloser(busbar) }
  simulation.apply_fault(feeder, dead_short)
  play_to(edit simulation, 1080ms - 1us)
  expect not simulation.reading(feeder).is_live
  play_to(edit simulation, 1080ms)
  expect simulation.reading(feeder).is_live == not is_blocked_too
}

test "a blocked recloser is opened and closed by hand, and stays blocked" {
  var simulation = lesson()
  simulation.open_device(feeder)
  simulation.block_recloser(feeder)
  opened = device_on(simulation, feeder)
  expect opened.position is :switched_off and opened.is_blocked
  expect simulation.block_recloser(feeder) fails :already_blocked(1)

  simulation.close_device(feeder)
  closed = device_on(simulation, feeder)
  expect closed.position is :closed and closed.is_blocked
  simulation.open_device(feeder)
  expect device_on(simulation, feeder) == opened
  expect operations(simulation)
    == [(0s, :opened_by_hand), (0s, :blocked), (0s, :closed_by_hand), (0s, :opened_by_hand)]
}

test "only a recloser can be blocked, and only a blocked one unblocked" {
  var simulation = lesson()
  expect simulation.block_recloser(busbar) fails :no_recloser(0)
  expect simulation.block_recloser(spur) fails :no_recloser(2)
  expect simulation.block_recloser(3) fails :no_such_section(3)
  expect simulation.unblock_recloser(feeder) fails :not_blocked(1)
  expect simulation.unblock_recloser(spur) fails :no_recloser(2)
  expect simulation.unblock_recloser(-1) fails :no_such_section(-1)
  expect simulation == lesson()
  expect not device_on(simulation, busbar).is_blocked and not device_on(simulation, spur).is_blocked
}

test "a section with no device has no recloser, but a recloser with no attempts is one" {
  var simulation = Simulation.new(sections, [recloser([])], [])
  expect simulation.block_recloser(spur) fails :no_recloser(2)
  simulation.block_recloser(feeder)
  expect device_on(simulation, feeder).is_blocked
}

test "each refusal says why" {
  expect Problem.no_recloser(2).message() == "section 2 has no recloser"
  expect Problem.already_blocked(1).message() == "the recloser on section 1 is already blocked"
  expect Problem.not_blocked(1).message() == "the recloser on section 1 isn't blocked"
}

// ## Reclosers that would have locked out
// The incomer trips too soon at 30 ms, and locks out at 80 ms. The arc goes out at 280 ms.

const feeder_at_fault: List<(Int, Cause, Bool)> = [(busbar, :too_soon, false)] + dead_feeder

const all_too_soon: List<(Int, Cause, Bool)> = [
  (busbar, :too_soon, false),
  (feeder, :too_soon, false),
  (spur, :too_soon, false),
]

test "a recloser that was blocked at a hasty trip wouldn't have brought its customers back" {
  var simulation = lesson(incomer_time: 30ms)
  simulation.apply_fault(feeder, arc(200ms))
  play_to(edit simulation, each(0s, 30ms - 1us))
  simulation.block_recloser(feeder)
  play_to(edit simulation, 60s)
  expect not simulation.reading(feeder).has_fault
  expect outages(simulation) == feeder_at_fault

  simulation.unblock_recloser(feeder)
  expect outages(simulation) == feeder_at_fault
}

test "one that was unblocked by then would have, though it's blocked in the blackout" {
  var simulation = lesson(incomer_time: 30ms)
  simulation.block_recloser(feeder)
  simulation.apply_fault(feeder, arc(200ms))
  play_to(edit simulation, 30ms - 1us)
  simulation.unblock_recloser(feeder)
  play_to(edit simulation, 60s)
  expect outages(simulation) == all_too_soon

  simulation.block_recloser(feeder)
  expect outages(simulation) == all_too_soon
}

// A trip is judged on its own instant.
test "only the hasty trip is looked at, though a block just after it would have meant a lockout" {
  (incomer_time, dark) = each((1s, dead_feeder), (30ms, all_too_soon))
  var simulation = lesson(incomer_time)
  simulation.apply_fault(feeder, arc(200ms))
  play_to(edit simulation, 500ms)
  simulation.block_recloser(feeder)
  play_to(edit simulation, 60s)
  expect outages(simulation) == dark
}

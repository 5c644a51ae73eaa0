import ./src/curve { Curve, Point }
import ./src/device { Attempt, Fuse, Recloser }
import ./src/event { Dropout }
import ./src/samples { arc, busbar, dead_short, feeder, flat, fuse, recloser, relay, spur }
import ./tests/kit/play { causes, causes_at, hasty_trips, operations, start }
import ./tests/kit/rural { town }
import ./tests/kit/settings { stuck, timed }
import ./tests/kit/substation { everyone, lesson, neighbor, played, tail }

test "a well-graded fuse darkens only its own spur" {
  simulation = played([relay(busbar, 900ms), relay(feeder, 500ms), fuse(spur, 100ms)])
  expect operations(simulation) == [(110ms, spur, :blown)]
  expect simulation.dark_customers() == [spur]
  expect simulation.events().last() == Event {
    at: 110ms,
    section: feeder,
    what: :dropped_out(Dropout { element: :phase, progress: 220_000_000 }),
  }

  expect simulation.next_event_at() is none
}

test "a hasty incomer blacks out the whole substation" {
  simulation = played([relay(busbar, 20ms), relay(feeder, 500ms), fuse(spur, 100ms)])
  expect operations(simulation) == [(20ms, busbar, :too_soon(spur)), (70ms, busbar, :locked_out)]
  expect simulation.dark_customers() == everyone
}

test "a relay that trips while the fuse is arcing still opens its breaker" {
  relay_time = each(105ms, 110ms)
  simulation = played([relay(feeder, relay_time), fuse(spur, 100ms)])
  expect operations(simulation) == [
    (relay_time, feeder, :too_soon(spur)),
    (110ms, spur, :blown),
    (relay_time + 50ms, feeder, :locked_out),
  ]
  expect simulation.dark_customers() == [feeder, spur, tail]
}

test "a definite-time relay trips on time, though its current changes on the way" {
  // The neighbor clears a third of the way through the incomer's time, and the fuse at its very
  // end.
  var simulation = lesson([relay(busbar, 300ms), relay(neighbor, 50ms), fuse(spur, 200ms)])
  simulation.apply_fault(neighbor, dead_short)
  simulation.advance(90ms)
  simulation.apply_fault(spur, dead_short)
  simulation.advance(1h)
  expect operations(simulation) == [
    (100ms, neighbor, :locked_out),
    (300ms, busbar, :too_soon(spur)),
    (300ms, spur, :blown),
    (350ms, busbar, :locked_out),
  ]
}

test "two overlapping faults run out an incomer that would outlast either" {
  var simulation = lesson([relay(busbar, 900ms), relay(feeder, 500ms), relay(neighbor, 500ms)])
  simulation.apply_fault(feeder, dead_short)
  simulation.advance(400ms)
  simulation.apply_fault(neighbor, dead_short)
  expect simulation.reading(busbar).amps == 4234 and simulation.reading(feeder).amps == 2117
  simulation.advance(1s)
  expect simulation.dark_customers() == everyone
}

test "a reading shows a fuse heating up" {
  var simulation = lesson([fuse(spur, 100ms)])
  simulation.apply_fault(spur, dead_short)
  simulation.advance(25ms)
  device = DeviceReading { position: :closed, progress: full_progress / 4, attempts_used: 0 }
  expect simulation.reading(spur) == Reading { is_live: true, amps: 2117, has_fault: true, device }
  expect simulation.clock() == 25ms and simulation.next_event_at() == 100ms
}

test "repairing the fault doesn't mend the fuse" {
  var simulation = played([fuse(spur, 100ms)])
  simulation.repair_fault(spur)
  simulation.advance(1000h)
  expect simulation.dark_customers() == [spur]
}

test "devices and customers have to be on sections that are there" {
  stray = each(-1, 5)
  expect lesson([fuse(stray, 1s)]) fails :no_such_section(_)
  expect Simulation.new(
    substation.sections,
    [fuse(spur, 1s), relay(spur, 1s)],
    [],
  ) fails :two_devices(2)
  expect Simulation.new(substation.sections, [], [0, stray]) fails :stray_customer(1)
}

test "a section has at most one fault" {
  var simulation = played([])
  expect simulation.apply_fault(spur, dead_short) fails :already_faulted(2)
  expect simulation.repair_fault(tail) fails :no_fault(3)
  expect simulation.apply_fault(5, dead_short) fails :no_such_section(5)
  expect simulation.reading(-1) fails :no_such_section(-1)
}

test "the clock goes neither backward nor past its end" {
  var simulation = played([])
  expect simulation.advance(each(-1us, end_of_time - 1h)) fails :bad_span
  simulation.advance(end_of_time - 1h - 1us)
}

// ## Reclosers

fn count_reclosings(simulation: Simulation, section: Int) -> Int {
  simulation.events().count(event => event.section == section and event.what is :reclosed(_))
}

test "a recloser uses each attempt on its own curve, and then locks out" {
  expect operations(played([recloser(feeder, [50ms, 50ms, 450ms])])) == [
    (100ms, feeder, :opened),
    (1100ms, feeder, :reclosed(1)),
    (1200ms, feeder, :opened),
    (2200ms, feeder, :reclosed(2)),
    (2700ms, feeder, :locked_out),
  ]
  expect operations(played([recloser(feeder, [50ms])])) == [(100ms, feeder, :locked_out)]
}

test "a fuse that outlasts one fast trip melts from the heat of two, unless it has time to cool" {
  hurried = played([recloser(feeder, [50ms, 50ms]), fuse(spur, 150ms)])
  patient = played([recloser(feeder, [50ms, 50ms], dead_time: 20s), fuse(spur, 150ms)])

  // It has 150 - 100 * exp(-0.1) = 59.517 ms left at the reclose, and then arcs for 10 ms.
  expect operations(hurried).has((1_169_517us, spur, :blown))
  expect patient.reading(spur).device?.position == :closed
}

test "a relay that unwinds slowly creeps up on each attempt, and blacks out the substation" {
  below = recloser(feeder, [350ms; 3])
  expect played([relay(busbar, 900ms), below]).dark_customers() == [feeder, spur, tail]
  expect played([relay(busbar, 900ms, reset_time: 10s), below]).dark_customers() == everyone
}

test "a recloser gets its attempts back once it has held for its reclaim time" {
  var simulation = lesson([recloser(feeder, [50ms, 50ms])])
  simulation.apply_fault(spur, dead_short)
  simulation.advance(1s)
  simulation.repair_fault(spur)

  (pause, reclosings) = each((30_100ms - 1us, 1), (30_100ms, 2))
  simulation.advance(pause)
  simulation.apply_fault(spur, dead_short)
  simulation.advance(1h)
  expect count_reclosings(simulation, feeder) == reclosings
}

test "a curve that's slower than the reclaim time doesn't earn more attempts" {
  expect count_reclosings(played([recloser(feeder, [5s; 3], reclaim_time: 1s)]), feeder) == 2
}

test "a later curve that can't see the fault doesn't earn more attempts" {
  blind = Attempt { dead_time: 1s, curve: :points([Point { amps: 3000, time: 1s }]) }
  settings = Recloser { reset_time: 0s, attempts: [blind], reclaim_time: 30s }
  simulation = played([Device { ..relay(feeder, 50ms), mechanism: :recloser(settings) }])
  expect count_reclosings(simulation, feeder) == 1
}

test "a long outage upstream doesn't earn more attempts" {
  above = recloser(feeder, [500ms, 9s], dead_time: 1m)
  simulation = played([above, recloser(spur, [50ms, 2s])])
  expect count_reclosings(simulation, feeder) == 1 and count_reclosings(simulation, spur) == 1
  expect simulation.dark_customers() == [spur]
}

// It has one attempt, and only sees a dead short on its spur while the other feeder's is cut off.
fn spur_recloser(section: Int, time: Duration, dead_time: Duration) -> Device {
  curve = Curve.points([Point { amps: 2000, time }])
  settings = Recloser { reset_time: 0s, attempts: [Attempt { dead_time, curve }], reclaim_time: 2s }
  Device { ..relay(section, time), mechanism: :recloser(settings), curve }
}

test "reclosers whose faults hide each other can earn fresh attempts for ever" {
  other_spur = substation.sections.size
  sections =
    substation.sections + [Section { ..substation.sections[spur], feed: :section(neighbor) }]
  devices = [
    recloser(feeder, [8s, 8s], dead_time: 2s, reclaim_time: 1s),
    spur_recloser(spur, 3s, dead_time: 8s),
    recloser(neighbor, [5s, 5s], dead_time: 8s, reclaim_time: 2s),
    spur_recloser(other_spur, 2s, dead_time: 3s),
  ]

  var simulation = Simulation.new(sections, devices, everyone)
  simulation.apply_fault(spur, dead_short)
  simulation.apply_fault(other_spur, dead_short)
  simulation.advance(1h)
  expect count_reclosings(simulation, spur) > 100 and simulation.next_event_at() is not none
}

// ## Transient faults

test "a fast trip lets an arc go out, and saves the fuse" {
  dead_time = each(0s, 300ms, 1s)
  simulation = played([recloser(feeder, [50ms, 1s]), fuse(spur, 150ms)], arc(dead_time))
  expect operations(simulation) == [
    (50ms, feeder, :too_soon(spur)),
    (100ms, feeder, :opened),
    (1100ms, feeder, :reclosed(1)),
    (31_100ms, feeder, :reclaimed),
  ]
  expect simulation.events()
    .has(Event { at: 100ms + dead_time, section: spur, what: :fault_went_out })
  expect simulation.dark_customers() == []
}

test "an arc strikes again after a short dead time, and dead times don't add up" {
  simulation = played([recloser(feeder, [50ms; 3])], arc(1500ms))
  expect operations(simulation).last() == (2300ms, feeder, :locked_out)
  expect simulation.events().last() == Event { at: 3800ms, section: spur, what: :fault_went_out }
}

test "an arc burns on if nothing cuts it off" {
  expect played([], arc(0s)).reading(spur).has_fault
  expect played([], arc(-1us)) fails :bad_delay(2)
}

// ## Working devices by hand

test "only replacing a blown fuse brings its spur back" {
  var simulation = played([fuse(spur, 100ms)], arc(1s))
  expect simulation.open_device(spur) fails :already_open(2)
  expect simulation.close_device(spur) fails :fuse_is_blown(2)
  expect simulation.dark_customers() == [spur]
  simulation.replace_fuse(spur)
  expect simulation.dark_customers() == []
}

test "a fuse that's pulled keeps its heat, but a new one is cold" {
  var simulation = lesson([fuse(spur, 100ms)])
  simulation.apply_fault(spur, dead_short)
  simulation.advance(60ms)
  simulation.open_device(spur)
  simulation.close_device(spur)
  simulation.advance(40ms)
  expect simulation.open_device(spur) fails :still_clearing(2)
  simulation.advance(10ms)
  simulation.replace_fuse(spur)
  simulation.advance(1s)
  expect operations(simulation) == [
    (60ms, spur, :opened_by_hand),
    (60ms, spur, :closed_by_hand),
    (110ms, spur, :blown),
    (110ms, spur, :fuse_replaced),
    (220ms, spur, :blown),
  ]
}

test "a recloser that's closed by hand onto its fault trips once, and locks out again" {
  var simulation = played([recloser(feeder, [50ms, 450ms])])
  simulation.close_device(feeder)
  simulation.advance(1h)
  expect operations(simulation).last() == (1h + 500ms, feeder, :locked_out)
  expect count_reclosings(simulation, feeder) == 1
}

test "a recloser that's switched off in its dead time doesn't close on the crew" {
  var simulation = lesson([recloser(feeder, [50ms; 3])])
  simulation.apply_fault(spur, arc(0s))
  simulation.advance(500ms)
  simulation.open_device(feeder)
  simulation.advance(1h)
  expect simulation.dark_customers() == [feeder, spur, tail]
}

test "an operation that makes no sense is refused" {
  var simulation = lesson([relay(feeder, 1s), fuse(spur, 1s)])
  expect simulation.open_device(5) fails :no_such_section(5)
  expect simulation.open_device(tail) fails :no_device(3)
  expect simulation.close_device(feeder) fails :already_closed(1)
  expect simulation.replace_fuse(each(feeder, spur)) fails :no_blown_fuse(_)
}

// ## Trips that come too soon

fn large_fuse(section: Int, pickup: u32) -> Device {
  Device { ..fuse(section, 1s), curve: :points([Point { amps: pickup, time: 1s }]) }
}

test "a trip is too soon for the device nearest the fault" {
  simulation = played([relay(busbar, 20ms), relay(feeder, 40ms), fuse(spur, 100ms)])
  expect hasty_trips(simulation) == [(busbar, spur), (feeder, spur)]
}

test "a trip is too soon if the fuse has melted but not yet cleared" {
  simulation = played([relay(feeder, each(100ms, 105ms, 110ms)), fuse(spur, 100ms)])
  expect hasty_trips(simulation) == [(feeder, spur)]
}

test "the nearest device is never too soon, whatever lies beside or beyond the fault" {
  var simulation = lesson([relay(feeder, 20ms), fuse(spur, 100ms), fuse(neighbor, 100ms)])
  simulation.apply_fault(each(feeder, tail), dead_short)
  simulation.advance(1h)
  expect operations(simulation) == [(70ms, feeder, :locked_out)] and hasty_trips(simulation) == []
}

test "backing up a fuse that's too large to see the fault isn't too soon" {
  (pickup, count) = each((2117, 1), (2118, 0))
  expect hasty_trips(played([relay(feeder, 20ms), large_fuse(spur, u32(pickup))])).size == count
}

test "nor is backing up a breaker that's stuck, or a relay that never trips" {
  simulation =
    played([relay(busbar, 900ms), each(stuck(relay(feeder, 100ms)), relay(feeder, end_of_time))])
  expect operations(simulation) == [(950ms, busbar, :locked_out)]
  expect hasty_trips(simulation) == []
  expect causes(simulation) == [:fault, :fault, :fault, :fault, :fault]
}

test "a recloser is waited for only if the curve that it's on now sees the fault" {
  // The first fault draws 2,117 A and uses the recloser's attempt. The second draws 1,058 A.
  (first, later, count) = each((2000, 1000, 1), (1000, 2000, 0))
  attempt = Attempt { dead_time: 1s, curve: large_fuse(spur, u32(later)).curve }
  settings = Recloser { reset_time: 0s, attempts: [attempt], reclaim_time: 1h }
  below = Device {
    ..relay(spur, 1s),
    mechanism: :recloser(settings),
    curve: :points([Point { amps: u32(first), time: 100ms }]),
  }

  var simulation = lesson([relay(feeder, 500ms), below])
  simulation.apply_fault(spur, arc(0s))
  simulation.advance(5s)
  simulation.apply_fault(spur, Fault { resistance_milliohms: 3000 })
  simulation.advance(5s)
  expect operations(simulation).last() == (5550ms, feeder, :locked_out)
  expect hasty_trips(simulation).size == count
}

test "a device that has a fault of its own to clear isn't too soon" {
  (resistance_milliohms, count) = each((0, 0), (100_000, 1))  // The second draws 62 A.
  var simulation = lesson([relay(feeder, 20ms), fuse(spur, 100ms)])
  simulation.apply_fault(spur, dead_short)
  simulation.apply_fault(tail, Fault { resistance_milliohms })
  simulation.advance(1h)
  expect hasty_trips(simulation).size == count
}

test "a fuse that would see its fault once another had cleared is waited for too" {
  // Each fault draws 1,270 A beside the other, and 2,117 A alone.
  var simulation = lesson([relay(feeder, 20ms), fuse(spur, 100ms), large_fuse(tail, 2000)])
  simulation.apply_fault(spur, dead_short)
  simulation.apply_fault(tail, dead_short)
  simulation.advance(1h)
  expect hasty_trips(simulation) == [(feeder, spur), (feeder, tail)]
}

test "a device isn't too soon if a short on another branch is hiding a fault of its own" {
  // The tail's fault draws 103 A alone, and about half of that beside the neighbor's.
  var simulation = lesson([relay(feeder, 20ms), fuse(spur, 100ms), fuse(neighbor, 100ms)])
  simulation.apply_fault(spur, dead_short)
  simulation.apply_fault(neighbor, dead_short)
  simulation.apply_fault(tail, Fault { resistance_milliohms: 58_500 })
  simulation.advance(1h)
  expect operations(simulation)[0] == (70ms, feeder, :locked_out) and hasty_trips(simulation) == []
}

// ## Outages

test "in a blackout, all but the faulted spur were cut off too soon" {
  simulation = played([relay(busbar, 20ms), relay(feeder, each(40ms, 500ms)), fuse(spur, 100ms)])
  expect causes(simulation) == [:too_soon, :too_soon, :fault, :too_soon, :too_soon]
}

test "a hasty incomer isn't blamed for a feeder that had to trip" {
  simulation = played([relay(busbar, 520ms), relay(feeder, 500ms)])
  expect simulation.outages().map(outage => (outage.cut.device, outage.cut.cause)) == [
    (busbar, :too_soon),
    (feeder, :fault),
    (feeder, :fault),
    (feeder, :fault),
    (busbar, :too_soon),
  ]
}

test "nor is a hasty device blamed for customers who are switched off" {
  var simulation =
    played([relay(feeder, 20ms), fuse(spur, 100ms), fuse(tail, 1s), relay(busbar, 1s)])
  simulation.open_device(tail)
  expect causes(simulation) == [none, :too_soon, :fault, :switched_off, none]
  simulation.open_device(busbar)
  expect simulation.outages().all(outage => outage.cut.cause is :switched_off)
}

test "of a device that had to trip and one that's switched off, the nearer gives the cause" {
  var simulation = played([relay(busbar, 1s), relay(feeder, 20ms), fuse(tail, 1s)])
  simulation.open_device(busbar)
  simulation.open_device(tail)
  expect causes(simulation) == [:switched_off, :fault, :fault, :switched_off, :switched_off]
}

test "a fuse-saving trip is too soon, but the recloser will try again" {
  var simulation = lesson([recloser(feeder, [50ms, 1s]), fuse(spur, 150ms), relay(busbar, 9s)])
  simulation.apply_fault(spur, dead_short)
  simulation.advance(500ms)
  expect simulation.outages()[0].cut == Cut { device: feeder, cause: :too_soon, will_reclose: true }
  simulation.open_device(busbar)
  expect simulation.outages().all(outage => not outage.cut.will_reclose)
}

test "a recloser whose dead time never ends doesn't promise to try again" {
  simulation = played([recloser(feeder, [50ms, 50ms], dead_time: end_of_time)])
  expect simulation.outages()[0].cut == Cut { device: feeder, cause: :fault, will_reclose: false }
  expect operations(simulation) == [(100ms, feeder, :locked_out)]
}

test "a verdict stands though a fault strikes the customer's own section afterward" {
  var simulation = played([relay(busbar, 20ms), fuse(spur, 100ms), fuse(neighbor, 100ms)])
  simulation.apply_fault(neighbor, dead_short)
  expect causes(simulation)[neighbor] == :too_soon
}

test "those beyond the recloser that should have tripped are too soon once its arc has gone out" {
  simulation = played([relay(busbar, 80ms), recloser(feeder, [50ms, 50ms])], arc(100ms))
  expect not simulation.reading(spur).has_fault
  expect simulation.outages()[feeder].cut
    == Cut { device: busbar, cause: :too_soon, will_reclose: false }
}

test "each trip is judged afresh" {
  var simulation = played([relay(feeder, 20ms), fuse(spur, 100ms)], arc(0s))
  simulation.close_device(feeder)
  expect simulation.outages() == []
  simulation.apply_fault(tail, dead_short)
  simulation.advance(1s)
  expect causes(simulation) == [none, :fault, :fault, :fault, none]
}

// The tail's recloser opens for its own fault, and the incomer trips too soon for the neighbor's
// during its dead time.
fn reclosed_in_a_blackout(fault: Fault) -> Simulation {
  var simulation = lesson([relay(busbar, 80ms), recloser(tail, [5ms, 5ms]), fuse(neighbor, 1s)])
  simulation.apply_fault(tail, fault)
  simulation.advance(100ms)
  simulation.apply_fault(neighbor, dead_short)
  simulation.advance(1h)
  expect operations(simulation) == [
    (55ms, tail, :opened),
    (180ms, busbar, :too_soon(neighbor)),
    (230ms, busbar, :locked_out),
    (1055ms, tail, :reclosed(1)),
  ]
  simulation
}

test "closing onto a dead line doesn't pass the blame for a fault to a hasty incomer" {
  expect causes(reclosed_in_a_blackout(dead_short))[tail] == :fault
}

test "but once that fault has gone, only the hasty incomer keeps its customers dark" {
  expect causes(reclosed_in_a_blackout(arc(100ms)))[tail] == :too_soon
}

test "nor is a hasty incomer blamed for a fault that was switched off when it tripped" {
  var simulation =
    lesson([relay(busbar, 80ms), relay(feeder, 1s), fuse(spur, 1s), fuse(neighbor, 1s)])
  simulation.open_device(feeder)
  simulation.apply_fault(spur, dead_short)
  simulation.apply_fault(neighbor, dead_short)

  // The incomer opens at 130 ms, so the feeder closes either just before that or on a dead line.
  simulation.advance(each(129ms, 1h))
  simulation.close_device(feeder)
  simulation.advance(1h)
  expect causes(simulation) == [:too_soon, :too_soon, :fault, :too_soon, :fault]
}

test "nor a hasty feeder for customers whose incomer has had to trip, and is still opening" {
  var simulation = played([relay(busbar, 1s), relay(feeder, 20ms), fuse(spur, 100ms)])
  simulation.apply_fault(busbar, dead_short)
  simulation.advance(1s - 1us)
  expect causes(simulation) == [none, :too_soon, :fault, :too_soon, none]
  simulation.advance(1us)
  expect causes(simulation) == [none, :fault, :fault, :fault, none]
}

// ## Breakers that never open

test "a stuck breaker that once tripped doesn't hide its customers in a later blackout" {
  var simulation = rural.struck(town, dead_short, [stuck(timed(rural.town_relay, 50ms))])
  expect causes_at(edit simulation, 1s) == [:fault, :fault, :fault, :fault]
  simulation.repair_fault(town)
  simulation.close_device(busbar)
  simulation.apply_fault(feeder, dead_short)
  expect causes_at(edit simulation, 2s) == [:too_soon, :fault, :fault, :too_soon]
}

test "nor does one that tripped too soon hide those beyond the device that it beat" {
  // The second would run past the end of the clock, so it never opens either.
  clearing_time = each(end_of_time, end_of_time - 1us)
  var simulation =
    rural.struck(spur, dead_short, [Device { ..rural.recloser(time: 50ms), clearing_time }])
  expect causes_at(edit simulation, 1s) == [:too_soon, :too_soon, :fault, :too_soon]
  expect hasty_trips(simulation) == [(feeder, spur), (busbar, spur)]
  simulation.repair_fault(spur)
  simulation.close_device(busbar)
  simulation.apply_fault(town, dead_short)
  expect causes_at(edit simulation, 2s) == [:too_soon, :too_soon, :too_soon, :fault]
}

// ## Arcs that the recloser would have cleared

test "once the arc is out, the recloser's customers are judged on the faults as they are now" {
  var simulation = rural.struck(feeder, arc(200ms))
  expect causes_at(edit simulation, 349ms) == rural.feeder_at_fault
  expect causes_at(edit simulation, 350ms) == rural.all_too_soon
  expect causes_at(edit simulation, 1s) == rural.all_too_soon
  simulation.apply_fault(spur, dead_short)
  expect causes_at(edit simulation, 1s) == rural.spur_at_fault
  expect simulation.outages().all(outage => outage.cut.device == busbar)
  expect operations(simulation)
    == [(100ms, busbar, :too_soon(feeder)), (150ms, busbar, :locked_out)]
}

test "the recloser needs an attempt whose dead time is as long as the arc needs" {
  var long = rural.struck(feeder, arc(5s)), too_long = rural.struck(feeder, arc(5001ms))
  expect causes_at(edit long, 5149ms) == rural.feeder_at_fault
  expect causes_at(edit long, 5150ms) == rural.all_too_soon
  expect causes_at(edit too_long, 60s) == rural.feeder_at_fault
  expect too_long.events().last() == Event { at: 5151ms, section: feeder, what: :fault_went_out }
}

test "a recloser that tripped too counts against its customers until it has closed again" {
  var simulation = rural.struck(feeder, arc(200ms), [rural.recloser(time: 120ms)])
  expect causes_at(edit simulation, 1169ms) == rural.feeder_at_fault
  expect simulation.outages().map(outage => outage.cut.device) == [busbar, feeder, feeder, busbar]
  expect causes_at(edit simulation, 1170ms) == rural.all_too_soon
  expect operations(simulation) == [
    (100ms, busbar, :too_soon(feeder)),
    (150ms, busbar, :locked_out),
    (170ms, feeder, :opened),
    (1170ms, feeder, :reclosed(1)),
  ]
}

test "a fault that's repaired isn't one that the recloser would have cleared" {
  var simulation = rural.struck(feeder, each(dead_short, arc(2s)))
  expect causes_at(edit simulation, 1s) == rural.feeder_at_fault
  simulation.repair_fault(feeder)
  expect causes_at(edit simulation, 1s) == rural.feeder_at_fault

  // Nor does another arc in its place make up for it.
  simulation.apply_fault(feeder, arc(200ms))
  expect causes_at(edit simulation, 60s) == rural.feeder_at_fault
}

test "a fuse or a relay that should have tripped wouldn't have come back by itself" {
  var on_spur = rural.struck(spur, arc(200ms)), on_town = rural.struck(town, arc(200ms))
  expect causes_at(edit on_spur, 1s) == rural.spur_at_fault
  expect causes_at(edit on_town, 1s) == [:too_soon, :too_soon, :too_soon, :fault]
}

test "an arc that has gone out stays so, whatever comes and goes there before or after it" {
  var simulation = rural.struck(feeder, dead_short)
  simulation.repair_fault(feeder)
  simulation.apply_fault(feeder, arc(200ms))
  expect causes_at(edit simulation, 1s) == rural.all_too_soon
  simulation.apply_fault(feeder, dead_short)
  expect causes_at(edit simulation, 2s) == rural.feeder_at_fault
  simulation.repair_fault(feeder)
  expect causes_at(edit simulation, 2s) == rural.all_too_soon
}

test "every fault that was live beyond the recloser has to be an arc that it would have cleared" {
  (other, later) = each(
    (arc(2s), rural.spur_at_fault),
    (arc(6s), rural.feeder_at_fault),
    (dead_short, rural.feeder_at_fault),
  )

  var simulation = rural.struck(feeder, Fault { ..arc(200ms), resistance_milliohms: 2000 })
  simulation.apply_fault(spur, other)
  expect causes_at(edit simulation, 2149ms) == rural.feeder_at_fault
  expect causes_at(edit simulation, 60s) == later
}

test "a fault that was switched off, or is on another branch, doesn't hold the recloser back" {
  var simulation = rural.struck(feeder, arc(200ms))
  simulation.open_device(spur)
  simulation.apply_fault(spur, dead_short)
  simulation.apply_fault(town, dead_short)
  expect causes_at(edit simulation, 1s) == [:too_soon, :too_soon, :switched_off, :fault]
}

test "attempts from a dead time of never onward don't count" {
  never_ends = each(end_of_time, end_of_time - 1us)
  (needed, causes) = each((1s, rural.all_too_soon), (2s, rural.feeder_at_fault))
  var simulation = rural.struck(feeder, arc(needed), [rural.recloser([1s, never_ends, 5s])])
  expect causes_at(edit simulation, 60s) == causes
}

test "nor do attempts that it had used at the hasty trip" {
  // A weak arc, which the incomer can't see, uses the long attempt.
  weak_arc = Fault { ..arc(0s), resistance_milliohms: 20_000 }
  var simulation = rural.struck(feeder, weak_arc, [rural.recloser([5s, 1s])])
  expect causes_at(edit simulation, 10s) == [none, none, none, none]

  (needed, causes) = each((1s, rural.all_too_soon), (2s, rural.feeder_at_fault))
  simulation.apply_fault(feeder, arc(needed))
  expect causes_at(edit simulation, 60s) == causes
}

test "a recloser that has tripped and is still opening isn't closed" {
  slow_to_open = Device { ..rural.recloser(time: 120ms), clearing_time: 1s }
  var simulation = rural.struck(feeder, arc(200ms), [slow_to_open])
  expect causes_at(edit simulation, 1s) == rural.feeder_at_fault
  expect causes_at(edit simulation, 2120ms) == rural.all_too_soon
}

test "a recloser that's switched off keeps its customers dark for that" {
  var simulation = rural.struck(feeder, arc(200ms))
  expect causes_at(edit simulation, 1s) == rural.all_too_soon
  simulation.open_device(feeder)
  expect causes_at(edit simulation, 1s) == [:too_soon, :switched_off, :switched_off, :too_soon]
  simulation.close_device(feeder)
  expect causes_at(edit simulation, 1s) == rural.all_too_soon
}

// ## Large settings

test "a fuse with thirty points and a recloser with six attempts are accepted, and work" {
  points = List.filled_by(30, at => Point { amps: u32(100 * (at + 1)), time: (30 - at) * 10ms })
  makers_fuse = Device {
    section: town,
    mechanism: :fuse(Fuse { cooling_time: 0s }),
    curve: :points(points),
    clearing_time: 1s,
  }

  var simulation = start(rural.sections, [makers_fuse, rural.recloser([1s; 6])])
  simulation.apply_fault(town, dead_short)
  simulation.advance(2s)
  expect simulation.events().first_where(event => event.what is :tripped(_))?.at == 10ms
  expect operations(simulation) == [(1010ms, town, :blown)]

  simulation.apply_fault(feeder, dead_short)
  simulation.advance(1h)
  expect count_reclosings(simulation, feeder) == 6
  expect operations(simulation).last() == (10_450ms, feeder, :locked_out)
}

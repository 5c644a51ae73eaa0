// Why each dark customer is dark.

import /breakers { Cut, Simulation }
import /src/device { Device }
import /src/fault { Fault }
import /src/samples { arc, busbar, dead_short, feeder, fuse, recloser, relay, spur }
import /src/timer { end_of_time }
import /tests/kit/play { causes, causes_at, hasty_trips, operations }
import /tests/kit/rural { town }
import /tests/kit/settings { stuck, timed }
import /tests/kit/substation { lesson, neighbor, played, tail }

test "in a blackout, all but the faulted spur were cut off too soon" {
  simulation = played([relay(busbar, 20ms), relay(feeder, each(40ms, 500ms)), fuse(spur, 100ms)])
  expect causes(simulation) == [:too_soon, :too_soon, :fault, :too_soon, :too_soon]
}

test "a hasty incomer isn't blamed for a feeder that had to trip" {
  simulation = played([relay(busbar, 520ms), relay(feeder, 500ms)])
  expect simulation.outages().map(outage => (outage.cut.device, outage.cut.cause)) == [
    (busbar, :too_soon),
    (feeder, :fault),
    (feeder, :fault),
    (feeder, :fault),
    (busbar, :too_soon),
  ]
}

test "a hasty device isn't blamed for customers who are switched off" {
  var simulation =
    played([relay(feeder, 20ms), fuse(spur, 100ms), fuse(tail, 1s), relay(busbar, 1s)])
  simulation.open_device(tail)
  expect causes(simulation) == [none, :too_soon, :fault, :switched_off, none]
  simulation.open_device(busbar)
  expect simulation.outages().all(outage => outage.cut.cause is :switched_off)
}

test "of a device that had to trip and one that's switched off, the nearer gives the cause" {
  var simulation = played([relay(busbar, 1s), relay(feeder, 20ms), fuse(tail, 1s)])
  simulation.open_device(busbar)
  simulation.open_device(tail)
  expect causes(simulation) == [:switched_off, :fault, :fault, :switched_off, :switched_off]
}

test "a fuse-saving trip is too soon, but the recloser will try again" {
  var simulation = lesson([recloser(feeder, [50ms, 1s]), fuse(spur, 150ms), relay(busbar, 9s)])
  simulation.apply_fault(spur, dead_short)
  simulation.advance(500ms)
  expect simulation.outages()[0].cut == Cut { device: feeder, cause: :too_soon, will_reclose: true }
  simulation.open_device(busbar)
  expect simulation.outages().all(outage => not outage.cut.will_reclose)
}

test "a recloser whose dead time never ends doesn't promise to try again" {
  simulation = played([recloser(feeder, [50ms, 50ms], dead_time: end_of_time)])
  expect simulation.outages()[0].cut == Cut { device: feeder, cause: :fault, will_reclose: false }
  expect operations(simulation) == [(100ms, feeder, :locked_out)]
}

test "a verdict stands though a fault strikes the customer's own section afterward" {
  var simulation = played([relay(busbar, 20ms), fuse(spur, 100ms), fuse(neighbor, 100ms)])
  simulation.apply_fault(neighbor, dead_short)
  expect causes(simulation)[neighbor] == :too_soon
}

test "those beyond the recloser that should have tripped are too soon once its arc has gone out" {
  simulation = played([relay(busbar, 80ms), recloser(feeder, [50ms, 50ms])], arc(100ms))
  expect not simulation.reading(spur).has_fault
  expect simulation.outages()[feeder].cut
    == Cut { device: busbar, cause: :too_soon, will_reclose: false }
}

test "each trip is judged afresh" {
  var simulation = played([relay(feeder, 20ms), fuse(spur, 100ms)], arc(0s))
  simulation.close_device(feeder)
  expect simulation.outages() == []
  simulation.apply_fault(tail, dead_short)
  simulation.advance(1s)
  expect causes(simulation) == [none, :fault, :fault, :fault, none]
}

// The tail's recloser opens for its own fault, and the incomer trips too soon for the neighbor's
// during its dead time.
fn reclosed_in_a_blackout(fault: Fault) -> Simulation {
  var simulation = lesson([relay(busbar, 80ms), recloser(tail, [5ms, 5ms]), fuse(neighbor, 1s)])
  simulation.apply_fault(tail, fault)
  simulation.advance(100ms)
  simulation.apply_fault(neighbor, dead_short)
  simulation.advance(1h)
  expect operations(simulation) == [
    (55ms, tail, :opened),
    (180ms, busbar, :too_soon(neighbor)),
    (230ms, busbar, :locked_out),
    (1055ms, tail, :reclosed(1)),
  ]
  simulation
}

test "closing onto a dead line doesn't pass the blame for a fault to a hasty incomer" {
  expect causes(reclosed_in_a_blackout(dead_short))[tail] == :fault
}

test "a hasty incomer is blamed for a recloser's customers once their own arc has gone out" {
  expect causes(reclosed_in_a_blackout(arc(100ms)))[tail] == :too_soon
}

test "a hasty incomer isn't blamed for a fault that was switched off when it tripped" {
  var simulation =
    lesson([relay(busbar, 80ms), relay(feeder, 1s), fuse(spur, 1s), fuse(neighbor, 1s)])
  simulation.open_device(feeder)
  simulation.apply_fault(spur, dead_short)
  simulation.apply_fault(neighbor, dead_short)

  // The incomer opens at 130 ms, so the feeder closes either just before that or on a dead line.
  simulation.advance(each(129ms, 1h))
  simulation.close_device(feeder)
  simulation.advance(1h)
  expect causes(simulation) == [:too_soon, :too_soon, :fault, :too_soon, :fault]
}

test "a hasty feeder isn't blamed once the incomer has had to trip, though it's still opening" {
  var simulation = played([relay(busbar, 1s), relay(feeder, 20ms), fuse(spur, 100ms)])
  simulation.apply_fault(busbar, dead_short)
  simulation.advance(1s - 1us)
  expect causes(simulation) == [none, :too_soon, :fault, :too_soon, none]
  simulation.advance(1us)
  expect causes(simulation) == [none, :fault, :fault, :fault, none]
}

// ## Breakers that never open

test "a stuck breaker that once tripped doesn't hide its customers in a later blackout" {
  var simulation = rural.struck(town, dead_short, [stuck(timed(rural.town_relay, 50ms))])
  expect causes_at(edit simulation, 1s) == [:fault, :fault, :fault, :fault]
  simulation.repair_fault(town)
  simulation.close_device(busbar)
  simulation.apply_fault(feeder, dead_short)
  expect causes_at(edit simulation, 2s) == [:too_soon, :fault, :fault, :too_soon]
}

test "a stuck breaker that tripped too soon doesn't hide those beyond the device that it beat" {
  // The second would run past the end of the clock, so it never opens either.
  clearing_time = each(end_of_time, end_of_time - 1us)
  var simulation =
    rural.struck(spur, dead_short, [Device { ..rural.recloser(time: 50ms), clearing_time }])
  expect causes_at(edit simulation, 1s) == [:too_soon, :too_soon, :fault, :too_soon]
  expect hasty_trips(simulation) == [(feeder, spur), (busbar, spur)]
  simulation.repair_fault(spur)
  simulation.close_device(busbar)
  simulation.apply_fault(town, dead_short)
  expect causes_at(edit simulation, 2s) == [:too_soon, :too_soon, :too_soon, :fault]
}

// When a recloser that should have tripped would have locked out, and brought nobody back.

import /breakers { Cause, Simulation }
import /src/device { Device }
import /src/event { Event }
import /src/samples { arc, busbar, dead_short, earth_arc, earth_fault, feeder, flat, spur }
import /src/timer { end_of_time }
import /tests/kit/earthed
import /tests/kit/line
import /tests/kit/play { awaiting_reclose, causes, causes_at, device_on, operations, play_to }
import /tests/kit/rural { town }
import /tests/kit/settings { timed, with_earth, with_sensitive }

// ## On its sensitive element

test "a recloser whose earth element was due first would have brought its customers back" {
  var simulation = earthed.struck(feeder, earth_arc(200ms), [earthed.hasty_incomer])
  expect causes_at(edit simulation, 279ms) == rural.feeder_at_fault
  expect causes_at(edit simulation, 280ms) == rural.all_too_soon
  expect operations(simulation) == [(30ms, busbar, :too_soon(feeder)), (80ms, busbar, :locked_out)]
  expect simulation.events().last() == Event { at: 280ms, section: feeder, what: :fault_went_out }
}

test "a recloser that only its sensitive element would have tripped brings nobody back" {
  var simulation = earthed.struck(feeder, earth_arc(200ms, ohms: 500), [earthed.hasty_incomer])
  expect causes_at(edit simulation, 60s) == rural.feeder_at_fault
  expect not simulation.reading(feeder).has_fault
}

test "a recloser whose sensitive element would have won, if only in a tie, brings nobody back" {
  (time, causes) = each((100ms, rural.feeder_at_fault), (100ms + 1us, rural.all_too_soon))
  var simulation = earthed.struck(feeder, earth_arc(200ms), [
    earthed.hasty_incomer,
    with_sensitive(earthed.recloser, flat(5, time)),
  ])
  expect causes_at(edit simulation, 60s) == causes
}

test "a recloser that had already tripped is judged by the element that tripped it" {
  // Both elements have run out by the hasty trip.
  (time, causes) = each((90ms, rural.feeder_at_fault), (110ms, rural.all_too_soon))
  changes = [
    with_sensitive(earthed.incomer, flat(5, 120ms)),
    with_sensitive(earthed.recloser, flat(5, time)),
  ]
  var simulation = earthed.struck(feeder, earth_arc(200ms), changes)
  play_to(edit simulation, 60s)
  if device_on(simulation, feeder).position is :locked_out { simulation.close_device(feeder) }
  expect causes_at(edit simulation, 60s) == causes
}

test "a sensitive element is no bar if the only earth fault is on another branch" {
  changes = [timed(earthed.incomer, 30ms), with_sensitive(earthed.recloser, flat(5, 100ms))]
  var simulation = earthed.struck(feeder, arc(200ms), changes)
  simulation.apply_fault(town, earth_arc(200ms))
  expect causes_at(edit simulation, 60s)[feeder] == :too_soon
}

test "if no element was due, an earth fault only counts against a recloser with a sensitive one" {
  // The town's short starves the arc, which the recloser would see once the town's relay had
  // opened.
  (is_sensitive, cause) = each((true, Cause.fault), (false, Cause.too_soon))
  sensitive_curve = if is_sensitive { flat(200, 5s) } else { none }
  recloser = with_sensitive(with_earth(earthed.recloser, flat(200, 100ms)), sensitive_curve)
  var simulation = earthed.struck(feeder, earth_arc(200ms), [earthed.hasty_incomer, recloser])
  simulation.apply_fault(town, dead_short)
  expect causes_at(edit simulation, 60s)[feeder] == cause
}

test "a sensitive trip that's under way brings nobody back, even if its earth fault has gone" {
  quick_incomer = timed(earthed.incomer, 20ms)
  var simulation = earthed.struck(spur, earth_fault(500), [quick_incomer])
  play_to(edit simulation, 5010ms)
  simulation.repair_fault(spur)
  simulation.apply_fault(feeder, arc(200ms))
  play_to(edit simulation, 60s)
  expect operations(simulation) == [
    (5030ms, busbar, :too_soon(feeder)),
    (5050ms, feeder, :locked_out),
    (5080ms, busbar, :locked_out),
  ]

  simulation.close_device(feeder)
  expect causes_at(edit simulation, 60s) == rural.feeder_at_fault
}

// ## On its sensitive element, once a fuse had taken its current away

// The feeder has an earth arc that only the sensitive element sees, and the spur has an arc too.
fn two_arcs(changes: [Device]) -> Simulation {
  var simulation = line.struck(feeder, earth_arc(200ms, ohms: 200), changes)
  simulation.apply_fault(spur, arc(200ms))
  simulation
}

test "a recloser isn't due to trip first if the fuse would have blown by then" {
  // The fuse would blow at 250 ms.
  (time, cause) = each((400ms, Cause.fault), (250ms + 1us, Cause.fault), (250ms, Cause.too_soon))
  sensitive = timed(line.sensitive_recloser, time)
  var hasty = two_arcs([line.hasty_incomer, sensitive]), slowed = two_arcs([sensitive])
  expect causes_at(edit hasty, 60s) == [:too_soon, cause, :fault]
  expect causes_at(edit slowed, 60s)[feeder] == if cause is :fault { cause } else { none }
}

test "a melted fuse forestalls a recloser's trip, and one that would never clear doesn't" {
  never_clears = Device { ..line.fuse, clearing_time: each(end_of_time, end_of_time - 1us) }
  (changed, cause) = each((line.fuse, Cause.fault), (never_clears, Cause.too_soon))
  var simulation =
    two_arcs([timed(line.incomer, 210ms), timed(line.sensitive_recloser, 400ms), changed])
  expect causes_at(edit simulation, 60s)[feeder] == cause
}

test "a fuse can't forestall a trip that the recloser had already made" {
  slow_to_open = Device { ..timed(line.sensitive_recloser, 220ms), clearing_time: 100ms }
  var simulation = two_arcs([timed(line.incomer, 230ms), slow_to_open])
  expect causes_at(edit simulation, 60s) == [:too_soon, :too_soon, :fault]
}

// ## For a block

test "a recloser that was blocked at a hasty trip wouldn't have brought its customers back" {
  var simulation = line.struck(feeder, arc(200ms), [line.hasty_incomer])
  play_to(edit simulation, each(0s, 30ms - 1us))
  simulation.block_recloser(feeder)
  play_to(edit simulation, 60s)
  expect not simulation.reading(feeder).has_fault
  expect causes(simulation) == line.feeder_at_fault and awaiting_reclose(simulation) == []

  simulation.unblock_recloser(feeder)
  expect causes(simulation) == line.feeder_at_fault and awaiting_reclose(simulation) == []
}

test "a recloser that was unblocked before a hasty trip is counted on, though it's blocked later" {
  var simulation = line.lesson([line.hasty_incomer])
  simulation.block_recloser(feeder)
  simulation.apply_fault(feeder, arc(200ms))
  play_to(edit simulation, 30ms - 1us)
  simulation.unblock_recloser(feeder)
  play_to(edit simulation, 60s)
  expect causes(simulation) == line.all_too_soon and awaiting_reclose(simulation) == []

  simulation.block_recloser(feeder)
  expect causes(simulation) == line.all_too_soon and awaiting_reclose(simulation) == []
}

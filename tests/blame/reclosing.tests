// When a recloser that should have tripped would have cleared its arcs, and brought its customers
// back.

import /src/device { Device }
import /src/event { Event }
import /src/fault { Fault }
import /src/samples { arc, busbar, dead_short, feeder, spur }
import /src/timer { end_of_time }
import /tests/kit/play { causes_at, operations }
import /tests/kit/rural { town }

test "once the arc is out, the recloser's customers are judged on the faults as they are now" {
  var simulation = rural.struck(feeder, arc(200ms))
  expect causes_at(edit simulation, 349ms) == rural.feeder_at_fault
  expect causes_at(edit simulation, 350ms) == rural.all_too_soon
  expect causes_at(edit simulation, 1s) == rural.all_too_soon
  simulation.apply_fault(spur, dead_short)
  expect causes_at(edit simulation, 1s) == rural.spur_at_fault
  expect simulation.outages().all(outage => outage.cut.device == busbar)
  expect operations(simulation)
    == [(100ms, busbar, :too_soon(feeder)), (150ms, busbar, :locked_out)]
}

test "the recloser needs an attempt whose dead time is as long as the arc needs" {
  var long = rural.struck(feeder, arc(5s)), too_long = rural.struck(feeder, arc(5001ms))
  expect causes_at(edit long, 5149ms) == rural.feeder_at_fault
  expect causes_at(edit long, 5150ms) == rural.all_too_soon
  expect causes_at(edit too_long, 60s) == rural.feeder_at_fault
  expect too_long.events().last() == Event { at: 5151ms, section: feeder, what: :fault_went_out }
}

test "a recloser that tripped too counts against its customers until it has closed again" {
  var simulation = rural.struck(feeder, arc(200ms), [rural.recloser(time: 120ms)])
  expect causes_at(edit simulation, 1169ms) == rural.feeder_at_fault
  expect simulation.outages().map(outage => outage.cut.device) == [busbar, feeder, feeder, busbar]
  expect causes_at(edit simulation, 1170ms) == rural.all_too_soon
  expect operations(simulation) == [
    (100ms, busbar, :too_soon(feeder)),
    (150ms, busbar, :locked_out),
    (170ms, feeder, :opened),
    (1170ms, feeder, :reclosed(1)),
  ]
}

test "a fault that's repaired isn't one that the recloser would have cleared" {
  var simulation = rural.struck(feeder, each(dead_short, arc(2s)))
  expect causes_at(edit simulation, 1s) == rural.feeder_at_fault
  simulation.repair_fault(feeder)
  expect causes_at(edit simulation, 1s) == rural.feeder_at_fault

  // Nor does another arc in its place make up for it.
  simulation.apply_fault(feeder, arc(200ms))
  expect causes_at(edit simulation, 60s) == rural.feeder_at_fault
}

test "a fuse or a relay that should have tripped wouldn't have come back by itself" {
  var on_spur = rural.struck(spur, arc(200ms)), on_town = rural.struck(town, arc(200ms))
  expect causes_at(edit on_spur, 1s) == rural.spur_at_fault
  expect causes_at(edit on_town, 1s) == [:too_soon, :too_soon, :too_soon, :fault]
}

test "an arc that has gone out stays so, whatever comes and goes there before or after it" {
  var simulation = rural.struck(feeder, dead_short)
  simulation.repair_fault(feeder)
  simulation.apply_fault(feeder, arc(200ms))
  expect causes_at(edit simulation, 1s) == rural.all_too_soon
  simulation.apply_fault(feeder, dead_short)
  expect causes_at(edit simulation, 2s) == rural.feeder_at_fault
  simulation.repair_fault(feeder)
  expect causes_at(edit simulation, 2s) == rural.all_too_soon
}

test "every fault that was live beyond the recloser has to be an arc that it would have cleared" {
  (other, later) = each(
    (arc(2s), rural.spur_at_fault),
    (arc(6s), rural.feeder_at_fault),
    (dead_short, rural.feeder_at_fault),
  )

  var simulation = rural.struck(feeder, Fault { ..arc(200ms), resistance_milliohms: 2000 })
  simulation.apply_fault(spur, other)
  expect causes_at(edit simulation, 2149ms) == rural.feeder_at_fault
  expect causes_at(edit simulation, 60s) == later
}

test "a fault that was switched off, or is on another branch, doesn't hold the recloser back" {
  var simulation = rural.struck(feeder, arc(200ms))
  simulation.open_device(spur)
  simulation.apply_fault(spur, dead_short)
  simulation.apply_fault(town, dead_short)
  expect causes_at(edit simulation, 1s) == [:too_soon, :too_soon, :switched_off, :fault]
}

test "a recloser isn't counted on for attempts from a dead time of never onward" {
  never_ends = each(end_of_time, end_of_time - 1us)
  (needed, causes) = each((1s, rural.all_too_soon), (2s, rural.feeder_at_fault))
  var simulation = rural.struck(feeder, arc(needed), [rural.recloser([1s, never_ends, 5s])])
  expect causes_at(edit simulation, 60s) == causes
}

test "a recloser isn't counted on for attempts that it had used at the hasty trip" {
  // A weak arc, which the incomer can't see, uses the long attempt.
  weak_arc = Fault { ..arc(0s), resistance_milliohms: 20_000 }
  var simulation = rural.struck(feeder, weak_arc, [rural.recloser([5s, 1s])])
  expect causes_at(edit simulation, 10s) == [none, none, none, none]

  (needed, causes) = each((1s, rural.all_too_soon), (2s, rural.feeder_at_fault))
  simulation.apply_fault(feeder, arc(needed))
  expect causes_at(edit simulation, 60s) == causes
}

test "a recloser that has tripped and is still opening counts against its customers" {
  slow_to_open = Device { ..rural.recloser(time: 120ms), clearing_time: 1s }
  var simulation = rural.struck(feeder, arc(200ms), [slow_to_open])
  expect causes_at(edit simulation, 1s) == rural.feeder_at_fault
  expect causes_at(edit simulation, 2120ms) == rural.all_too_soon
}

test "a recloser that's switched off keeps its customers dark for that" {
  var simulation = rural.struck(feeder, arc(200ms))
  expect causes_at(edit simulation, 1s) == rural.all_too_soon
  simulation.open_device(feeder)
  expect causes_at(edit simulation, 1s) == [:too_soon, :switched_off, :switched_off, :too_soon]
  simulation.close_device(feeder)
  expect causes_at(edit simulation, 1s) == rural.all_too_soon
}

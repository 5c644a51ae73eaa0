// The limits of blame that README.md gives. Each is an answer that the owner has accepted.

import /breakers { Simulation }
import /src/device { Device }
import /src/samples { arc, busbar, dead_short, earth_arc, feeder, flat, spur }
import /tests/kit/earthed
import /tests/kit/line
import /tests/kit/play {
  awaiting_reclose, causes, causes_at, device_on, operations, play_to, start, trips,
}
import /tests/kit/rural
import /tests/kit/settings { attempts, timed, with_attempts, with_reset_time, with_sensitive }

test "only the hasty trip is looked at, though a later attempt would have ended in a lockout" {
  quick = with_sensitive(earthed.recloser, flat(5, 120ms))
  var graded = earthed.struck(feeder, earth_arc(3s), [quick])
  expect causes_at(edit graded, 60s) == rural.dead_feeder
  expect trips(graded) == [(100ms, feeder, :earth), (1270ms, feeder, :sensitive)]

  var hasty = earthed.struck(feeder, earth_arc(3s), [earthed.hasty_incomer, quick])
  expect causes_at(edit hasty, 60s) == rural.all_too_soon
}

test "only the hasty trip is looked at, though a block just after it would have meant a lockout" {
  (incomer_time, dark) = each((1s, line.dead_feeder), (30ms, line.all_too_soon))
  var simulation = line.struck(feeder, arc(200ms), [timed(line.incomer, incomer_time)])
  play_to(edit simulation, 500ms)
  simulation.block_recloser(feeder)
  play_to(edit simulation, 60s)
  expect causes(simulation) == dark and awaiting_reclose(simulation) == []
}

test "only the last hasty trip is looked at, though an earlier one gave the recloser its lead" {
  hasty = with_attempts(
    Device { ..line.recloser, section: busbar, curve: flat(800, 30ms) },
    attempts([100ms], flat(800, 30ms)),
  )

  remembering = with_reset_time(timed(line.recloser, 200ms), 1h)
  others = [remembering, timed(line.fuse, 230ms)]

  var simulation = line.struck(spur, arc(200ms), others + [hasty])
  var slowed_throughout = line.struck(spur, arc(200ms), others)
  expect causes_at(edit simulation, 60s) == line.all_too_soon
  expect causes_at(edit slowed_throughout, 60s) == [none, none, :fault]
}

test "an unblock just after a hasty trip changes no verdict" {
  var simulation = line.lesson([timed(line.incomer, 120ms)])
  simulation.block_recloser(feeder)
  simulation.apply_fault(feeder, arc(200ms))
  play_to(edit simulation, 130ms)
  expect device_on(simulation, feeder).position is :clearing(_)
  simulation.unblock_recloser(feeder)
  expect causes_at(edit simulation, 60s) == line.feeder_at_fault
  expect operations(simulation).has((1150ms, feeder, :reclosed(1)))
}

// The recloser sees the arc on the feeder, but not the permanent fault on the unfused spur.
fn hidden_fault(incomer: Device) -> Simulation {
  recloser = with_attempts(
    Device { ..line.recloser, curve: flat(2000, 100ms) },
    attempts([1s, 5s], flat(2000, 400ms)),
  )

  var simulation = start(line.sections, [incomer, recloser])
  simulation.apply_fault(feeder, arc(200ms))
  simulation.apply_fault(spur, dead_short)
  simulation
}

test "blame doesn't follow a recloser that would close onto a fault that it can't see" {
  var hasty = hidden_fault(line.hasty_incomer), graded = hidden_fault(line.incomer)
  expect causes_at(edit hasty, 60s)[busbar] == :too_soon
  expect causes_at(edit graded, 60s) == [:fault, :fault, :fault]
  expect trips(graded).last() == (2150ms, busbar, :phase)
}

// A recloser's attempts, when it gets them back, and the arcs that it puts out.

import /breakers { Simulation }
import /src/curve { Curve, Point }
import /src/device { Attempt, Device, Recloser }
import /src/event { Event }
import /src/network { Section }
import /src/samples { arc, busbar, dead_short, feeder, flat, fuse, recloser, relay, spur }
import /src/timer { end_of_time }
import /tests/kit/line
import /tests/kit/play { count_reclosings, operations, play_to, trips }
import /tests/kit/settings { attempts, timed, with_attempts, with_reset_time }
import /tests/kit/substation { everyone, lesson, neighbor, played, tail }

test "a recloser uses each attempt on its own curve, and then locks out" {
  expect operations(played([recloser(feeder, [50ms, 50ms, 450ms])])) == [
    (100ms, feeder, :opened),
    (1100ms, feeder, :reclosed(1)),
    (1200ms, feeder, :opened),
    (2200ms, feeder, :reclosed(2)),
    (2700ms, feeder, :locked_out),
  ]
  expect operations(played([recloser(feeder, [50ms])])) == [(100ms, feeder, :locked_out)]
}

test "a fuse that outlasts one fast trip melts from the heat of two, unless it has time to cool" {
  hurried = played([recloser(feeder, [50ms, 50ms]), fuse(spur, 150ms)])
  patient = played([recloser(feeder, [50ms, 50ms], dead_time: 20s), fuse(spur, 150ms)])

  // It has 150 - 100 * exp(-0.1) = 59.517 ms left at the reclose, and then arcs for 10 ms.
  expect operations(hurried).has((1_169_517us, spur, :blown))
  expect patient.reading(spur).device?.position == :closed
}

test "a relay that unwinds slowly creeps up on each attempt, and blacks out the substation" {
  below = recloser(feeder, [350ms; 3])
  expect played([relay(busbar, 900ms), below]).dark_customers() == [feeder, spur, tail]
  expect played([relay(busbar, 900ms, reset_time: 10s), below]).dark_customers() == everyone
}

test "a recloser gets its attempts back once it has held for its reclaim time" {
  var simulation = lesson([recloser(feeder, [50ms, 50ms])])
  simulation.apply_fault(spur, dead_short)
  simulation.advance(1s)
  simulation.repair_fault(spur)

  (pause, reclosings) = each((30_100ms - 1us, 1), (30_100ms, 2))
  simulation.advance(pause)
  simulation.apply_fault(spur, dead_short)
  simulation.advance(1h)
  expect count_reclosings(simulation, feeder) == reclosings
}

test "a curve that's slower than the reclaim time doesn't earn more attempts" {
  expect count_reclosings(played([recloser(feeder, [5s; 3], reclaim_time: 1s)]), feeder) == 2
}

test "a later curve that can't see the fault doesn't earn more attempts" {
  blind = Attempt { dead_time: 1s, curve: :points([Point { amps: 3000, time: 1s }]) }
  settings = Recloser { reset_time: 0s, attempts: [blind], reclaim_time: 30s }
  simulation = played([Device { ..relay(feeder, 50ms), mechanism: :recloser(settings) }])
  expect count_reclosings(simulation, feeder) == 1
}

test "a long outage upstream doesn't earn more attempts" {
  above = recloser(feeder, [500ms, 9s], dead_time: 1m)
  simulation = played([above, recloser(spur, [50ms, 2s])])
  expect count_reclosings(simulation, feeder) == 1 and count_reclosings(simulation, spur) == 1
  expect simulation.dark_customers() == [spur]
}

// It has one attempt, and only sees a dead short on its spur while the other feeder's is cut off.
fn spur_recloser(section: Int, time: Duration, dead_time: Duration) -> Device {
  curve = Curve.points([Point { amps: 2000, time }])
  settings = Recloser { reset_time: 0s, attempts: [Attempt { dead_time, curve }], reclaim_time: 2s }
  Device { ..relay(section, time), mechanism: :recloser(settings), curve }
}

test "reclosers whose faults hide each other can earn fresh attempts for ever" {
  other_spur = substation.sections.size
  sections =
    substation.sections + [Section { ..substation.sections[spur], feed: :section(neighbor) }]
  devices = [
    recloser(feeder, [8s, 8s], dead_time: 2s, reclaim_time: 1s),
    spur_recloser(spur, 3s, dead_time: 8s),
    recloser(neighbor, [5s, 5s], dead_time: 8s, reclaim_time: 2s),
    spur_recloser(other_spur, 2s, dead_time: 3s),
  ]

  var simulation = Simulation.new(sections, devices, everyone)
  simulation.apply_fault(spur, dead_short)
  simulation.apply_fault(other_spur, dead_short)
  simulation.advance(1h)
  expect count_reclosings(simulation, spur) > 100 and simulation.next_event_at() is not none
}

test "a recloser that remembers its trip stays closed on a curve of never" {
  remembering = with_reset_time(line.recloser, each(end_of_time, 10s))
  recloser = with_attempts(remembering, attempts([1s], flat(400, end_of_time)))
  var simulation = line.struck(feeder, dead_short, [timed(line.incomer, end_of_time), recloser])
  play_to(edit simulation, 1150ms)
  last = simulation.events().last() else panic("it has reclosed")
  expect last.at == 1150ms and last.section == feeder and last.what is :picked_up(_)
  reclosed = simulation.reading(feeder)
  expect reclosed.device is some(device) and device.position is :closed and device.progress > 0

  play_to(edit simulation, each(1h, end_of_time - 1us))
  expect trips(simulation) == [(100ms, feeder, :phase)]
  expect simulation.reading(feeder) == reclosed
  expect simulation.dark_customers() == [] and simulation.next_event_at() is none
}

// ## Transient faults

test "a fast trip lets an arc go out, and saves the fuse" {
  dead_time = each(0s, 300ms, 1s)
  simulation = played([recloser(feeder, [50ms, 1s]), fuse(spur, 150ms)], arc(dead_time))
  expect operations(simulation) == [
    (50ms, feeder, :too_soon(spur)),
    (100ms, feeder, :opened),
    (1100ms, feeder, :reclosed(1)),
    (31_100ms, feeder, :reclaimed),
  ]
  expect simulation.events()
    .has(Event { at: 100ms + dead_time, section: spur, what: :fault_went_out })
  expect simulation.dark_customers() == []
}

test "an arc strikes again after a short dead time, and dead times don't add up" {
  simulation = played([recloser(feeder, [50ms; 3])], arc(1500ms))
  expect operations(simulation).last() == (2300ms, feeder, :locked_out)
  expect simulation.events().last() == Event { at: 3800ms, section: spur, what: :fault_went_out }
}

test "an arc burns on if nothing cuts it off" {
  expect played([], arc(0s)).reading(spur).has_fault
  expect played([], arc(-1us)) fails :bad_delay(2)
}

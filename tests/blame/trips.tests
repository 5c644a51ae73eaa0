// Which trips are too soon, and which devices they should have waited for.

import /breakers { Simulation }
import /src/curve { Point }
import /src/device { Attempt, Device, Recloser }
import /src/fault { Fault }
import /src/samples { arc, busbar, dead_short, earth_fault, feeder, flat, fuse, relay, spur }
import /src/timer { end_of_time, full_progress }
import /tests/kit/earthed
import /tests/kit/line
import /tests/kit/play {
  awaiting_reclose, causes, causes_at, device_on, hasty_trips, operations, play_to, trip_amps,
  trips,
}
import /tests/kit/rural { town }
import /tests/kit/settings { stuck, timed, with_earth, with_sensitive }
import /tests/kit/substation { lesson, neighbor, played, tail }

fn large_fuse(section: Int, pickup: u32) -> Device {
  Device { ..fuse(section, 1s), curve: :points([Point { amps: pickup, time: 1s }]) }
}

test "a trip is too soon for the device nearest the fault" {
  simulation = played([relay(busbar, 20ms), relay(feeder, 40ms), fuse(spur, 100ms)])
  expect hasty_trips(simulation) == [(busbar, spur), (feeder, spur)]
}

test "a trip is too soon if the fuse has melted but not yet cleared" {
  simulation = played([relay(feeder, each(100ms, 105ms, 110ms)), fuse(spur, 100ms)])
  expect hasty_trips(simulation) == [(feeder, spur)]
}

test "the nearest device is never too soon, whatever lies beside or beyond the fault" {
  var simulation = lesson([relay(feeder, 20ms), fuse(spur, 100ms), fuse(neighbor, 100ms)])
  simulation.apply_fault(each(feeder, tail), dead_short)
  simulation.advance(1h)
  expect operations(simulation) == [(70ms, feeder, :locked_out)] and hasty_trips(simulation) == []
}

test "backing up a fuse that's too large to see the fault isn't too soon" {
  (pickup, count) = each((2117, 1), (2118, 0))
  expect hasty_trips(played([relay(feeder, 20ms), large_fuse(spur, u32(pickup))])).size == count
}

test "backing up a breaker that's stuck, or a relay that never trips, isn't too soon" {
  simulation =
    played([relay(busbar, 900ms), each(stuck(relay(feeder, 100ms)), relay(feeder, end_of_time))])
  expect operations(simulation) == [(950ms, busbar, :locked_out)]
  expect hasty_trips(simulation) == []
  expect causes(simulation) == [:fault, :fault, :fault, :fault, :fault]
}

test "a recloser is waited for only if the curve that it's on now sees the fault" {
  // The first fault draws 2,117 A and uses the recloser's attempt. The second draws 1,058 A.
  (first, later, count) = each((2000, 1000, 1), (1000, 2000, 0))
  attempt = Attempt { dead_time: 1s, curve: large_fuse(spur, u32(later)).curve }
  settings = Recloser { reset_time: 0s, attempts: [attempt], reclaim_time: 1h }
  below = Device {
    ..relay(spur, 1s),
    mechanism: :recloser(settings),
    curve: :points([Point { amps: u32(first), time: 100ms }]),
  }

  var simulation = lesson([relay(feeder, 500ms), below])
  simulation.apply_fault(spur, arc(0s))
  simulation.advance(5s)
  simulation.apply_fault(spur, Fault { resistance_milliohms: 3000 })
  simulation.advance(5s)
  expect operations(simulation).last() == (5550ms, feeder, :locked_out)
  expect hasty_trips(simulation).size == count
}

test "a device that has a fault of its own to clear isn't too soon" {
  (resistance_milliohms, count) = each((0, 0), (100_000, 1))  // The second draws 62 A.
  var simulation = lesson([relay(feeder, 20ms), fuse(spur, 100ms)])
  simulation.apply_fault(spur, dead_short)
  simulation.apply_fault(tail, Fault { resistance_milliohms })
  simulation.advance(1h)
  expect hasty_trips(simulation).size == count
}

test "a fuse that would see its fault once another had cleared is waited for too" {
  // Each fault draws 1,270 A beside the other, and 2,117 A alone.
  var simulation = lesson([relay(feeder, 20ms), fuse(spur, 100ms), large_fuse(tail, 2000)])
  simulation.apply_fault(spur, dead_short)
  simulation.apply_fault(tail, dead_short)
  simulation.advance(1h)
  expect hasty_trips(simulation) == [(feeder, spur), (feeder, tail)]
}

test "a device isn't too soon if a short on another branch is hiding a fault of its own" {
  // The tail's fault draws 103 A alone, and about half of that beside the neighbor's.
  var simulation = lesson([relay(feeder, 20ms), fuse(spur, 100ms), fuse(neighbor, 100ms)])
  simulation.apply_fault(spur, dead_short)
  simulation.apply_fault(neighbor, dead_short)
  simulation.apply_fault(tail, Fault { resistance_milliohms: 58_500 })
  simulation.advance(1h)
  expect operations(simulation)[0] == (70ms, feeder, :locked_out) and hasty_trips(simulation) == []
}

test "backing up an earth element that would never trip isn't too soon" {
  (time, count) = each((end_of_time, 0), (100h, 1))
  relay = with_earth(timed(earthed.town_relay, 1s), flat(40, time))
  var simulation = earthed.struck(town, earth_fault(), [relay])
  play_to(edit simulation, 1h)
  expect hasty_trips(simulation).size == count
}

test "a blocked recloser's fuse-saving trip is too soon, and it won't try again" {
  var simulation = line.lesson()
  simulation.block_recloser(feeder)
  simulation.apply_fault(spur, dead_short)
  play_to(edit simulation, 60s)
  expect trips(simulation) == [(100ms, feeder, :phase)] and trip_amps(simulation) == [1588]
  expect operations(simulation)
    == [(0s, feeder, :blocked), (100ms, feeder, :too_soon(spur)), (150ms, feeder, :locked_out)]
  expect device_on(simulation, spur).position is :closed
  expect causes(simulation) == [none, :too_soon, :fault] and awaiting_reclose(simulation) == []
}

// ## Fuses that are too slow to wait for

// It takes 45 minutes at 21 A.
const slow_fuse = Device {
  ..line.fuse,
  curve: :points([Point { amps: 20, time: 1h }, Point { amps: 100, time: 200ms }]),
}

// The spur has a conductor on the ground, and the recloser has a sensitive element.
fn fallen_conductor(changes: [Device]) -> Simulation {
  var simulation = line.struck(spur, earth_fault(300), [line.sensitive_recloser] + changes)
  expect simulation.reading(spur).amps == 21
  simulation
}

test "a sensitive trip needn't wait for a fuse that takes more than a minute" {
  var simulation =
    fallen_conductor([each(slow_fuse, Device { ..line.fuse, curve: flat(20, 60s + 1us) })])
  expect causes_at(edit simulation, 5050ms) == line.dead_feeder
  expect simulation.reading(feeder).device?.position == :locked_out
  expect trips(simulation) == [(5s, feeder, :sensitive)] and hasty_trips(simulation) == []
}

test "a sensitive trip should wait for a fuse that takes just a minute" {
  var simulation = fallen_conductor([Device { ..line.fuse, curve: flat(20, 60s) }])
  expect causes_at(edit simulation, 5050ms) == [none, :too_soon, :fault]
  expect hasty_trips(simulation) == [(feeder, spur)]
}

test "a fuse is slow by its curve, however hot it is" {
  fuse_61s = Device { ..line.fuse, curve: flat(20, 61s) }
  var simulation = fallen_conductor([fuse_61s, with_sensitive(line.recloser, flat(5, 60s))])
  expect causes_at(edit simulation, 1h) == line.dead_feeder
  expect trips(simulation) == [(60s, feeder, :sensitive)]
  expect operations(simulation) == [(60_050ms, feeder, :locked_out)]
  expect simulation.events().last() is some(last)
    and last.section == spur
    and last.what is :dropped_out(dropout)
    and dropout.progress * 100 / full_progress == 98
}

test "a sensitive relay upstream is too soon for the recloser, and not for the slow fuse" {
  var simulation = fallen_conductor([slow_fuse, with_sensitive(line.incomer, flat(5, 3s))])
  expect causes_at(edit simulation, 60s) == [:too_soon, :fault, :fault]
  expect trips(simulation) == [(3s, busbar, :sensitive)]
    and hasty_trips(simulation) == [(busbar, feeder)]
}

test "a backup still waits for the slow fuse if no sensitive element would open anything" {
  blind = with_sensitive(line.recloser, each(flat(22, 5s), flat(5, end_of_time)))
  backup = Device { ..line.incomer, curve: flat(5, 3s) }
  var simulation = fallen_conductor([
    slow_fuse,
    each(stuck(line.sensitive_recloser), blind, line.recloser),
    backup,
  ])
  expect causes_at(edit simulation, 60s) == [:too_soon, :too_soon, :fault]
  expect hasty_trips(simulation) == [(busbar, spur)]
}

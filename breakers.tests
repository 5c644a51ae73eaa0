// Relays and fuses, working devices by hand, and the requests that are refused.

import ./src/curve { Point }
import ./src/device { Fuse }
import ./src/element { Element }
import ./src/event { Dropout, Pickup }
import ./src/samples { arc, busbar, dead_short, earth_fault, feeder, fuse, recloser, relay, spur }
import ./src/timer { full_progress }
import ./tests/kit/line
import ./tests/kit/play { count_reclosings, operations, play_to, start, trips }
import ./tests/kit/rural { town }
import ./tests/kit/settings { timed }
import ./tests/kit/substation { everyone, lesson, neighbor, played, tail }

test "a well-graded fuse darkens only its own spur" {
  simulation = played([relay(busbar, 900ms), relay(feeder, 500ms), fuse(spur, 100ms)])
  expect operations(simulation) == [(110ms, spur, :blown)]
  expect simulation.dark_customers() == [spur]
  expect simulation.events().last() == Event {
    at: 110ms,
    section: feeder,
    what: :dropped_out(Dropout { element: :phase, progress: 220_000_000 }),
  }

  expect simulation.next_event_at() is none
}

test "a hasty incomer blacks out the whole substation" {
  simulation = played([relay(busbar, 20ms), relay(feeder, 500ms), fuse(spur, 100ms)])
  expect operations(simulation) == [(20ms, busbar, :too_soon(spur)), (70ms, busbar, :locked_out)]
  expect simulation.dark_customers() == everyone
}

test "a relay that trips while the fuse is arcing still opens its breaker" {
  relay_time = each(105ms, 110ms)
  simulation = played([relay(feeder, relay_time), fuse(spur, 100ms)])
  expect operations(simulation) == [
    (relay_time, feeder, :too_soon(spur)),
    (110ms, spur, :blown),
    (relay_time + 50ms, feeder, :locked_out),
  ]
  expect simulation.dark_customers() == [feeder, spur, tail]
}

test "a definite-time relay trips on time, though its current changes on the way" {
  // The neighbor clears a third of the way through the incomer's time, and the fuse at its very
  // end.
  var simulation = lesson([relay(busbar, 300ms), relay(neighbor, 50ms), fuse(spur, 200ms)])
  simulation.apply_fault(neighbor, dead_short)
  simulation.advance(90ms)
  simulation.apply_fault(spur, dead_short)
  simulation.advance(1h)
  expect operations(simulation) == [
    (100ms, neighbor, :locked_out),
    (300ms, busbar, :too_soon(spur)),
    (300ms, spur, :blown),
    (350ms, busbar, :locked_out),
  ]
}

test "two overlapping faults run out an incomer that would outlast either" {
  var simulation = lesson([relay(busbar, 900ms), relay(feeder, 500ms), relay(neighbor, 500ms)])
  simulation.apply_fault(feeder, dead_short)
  simulation.advance(400ms)
  simulation.apply_fault(neighbor, dead_short)
  expect simulation.reading(busbar).amps == 4234 and simulation.reading(feeder).amps == 2117
  simulation.advance(1s)
  expect simulation.dark_customers() == everyone
}

test "a reading shows a fuse heating up" {
  var simulation = lesson([fuse(spur, 100ms)])
  simulation.apply_fault(spur, dead_short)
  simulation.advance(25ms)
  device = DeviceReading { position: :closed, progress: full_progress / 4, attempts_used: 0 }
  expect simulation.reading(spur) == Reading { is_live: true, amps: 2117, has_fault: true, device }
  expect simulation.clock() == 25ms and simulation.next_event_at() == 100ms
}

test "repairing the fault doesn't mend the fuse" {
  var simulation = played([fuse(spur, 100ms)])
  simulation.repair_fault(spur)
  simulation.advance(1000h)
  expect simulation.dark_customers() == [spur]
}

// README.md gives this limit.
test "repairing a fault in order to change it lets the relays drop out" {
  var simulation = line.struck(feeder, earth_fault(), [timed(line.recloser, 400ms)])
  play_to(edit simulation, 390ms)
  simulation.repair_fault(feeder)
  simulation.apply_fault(feeder, dead_short)
  expect simulation.events()
      .filter(event => event.at == 390ms and event.section == feeder)
      .map(event => event.what)
    == [
      :fault_repaired,
      :dropped_out(Dropout { element: :phase, progress: 975_000_000 }),
      :fault_applied,
      :picked_up(Pickup { element: :phase, amps: 3175 }),
    ]

  play_to(edit simulation, 1s)
  expect trips(simulation) == [(790ms, feeder, :phase)]
}

test "a lesson may have no sections, devices or customers" {
  var simulation = Simulation.new([], [], [])
  simulation.advance(1h)
  expect simulation.events().is_empty()
  expect simulation.dark_customers() == [] and simulation.outages() == []
  expect simulation.apply_fault(0, dead_short) fails :no_such_section(0)
  expect Simulation.new([], [], [0]) fails :stray_customer(0)
}

test "devices and customers have to be on sections that are there" {
  stray = each(-1, 5)
  expect lesson([fuse(stray, 1s)]) fails :no_such_section(_)
  expect Simulation.new(
    substation.sections,
    [fuse(spur, 1s), relay(spur, 1s)],
    [],
  ) fails :two_devices(2)
  expect Simulation.new(substation.sections, [], [0, stray]) fails :stray_customer(1)
}

test "a section has at most one fault" {
  var simulation = played([])
  expect simulation.apply_fault(spur, dead_short) fails :already_faulted(2)
  expect simulation.repair_fault(tail) fails :no_fault(3)
  expect simulation.apply_fault(5, dead_short) fails :no_such_section(5)
  expect simulation.reading(-1) fails :no_such_section(-1)
}

test "the clock goes neither backward nor past its end" {
  var simulation = played([])
  expect simulation.advance(each(-1us, end_of_time - 1h)) fails :bad_span
  simulation.advance(end_of_time - 1h - 1us)
}

// ## Working devices by hand

test "only replacing a blown fuse brings its spur back" {
  var simulation = played([fuse(spur, 100ms)], arc(1s))
  expect simulation.open_device(spur) fails :already_open(2)
  expect simulation.close_device(spur) fails :fuse_is_blown(2)
  expect simulation.dark_customers() == [spur]
  simulation.replace_fuse(spur)
  expect simulation.dark_customers() == []
}

test "a fuse that's pulled keeps its heat, but a new one is cold" {
  var simulation = lesson([fuse(spur, 100ms)])
  simulation.apply_fault(spur, dead_short)
  simulation.advance(60ms)
  simulation.open_device(spur)
  simulation.close_device(spur)
  simulation.advance(40ms)
  expect simulation.open_device(spur) fails :still_clearing(2)
  simulation.advance(10ms)
  simulation.replace_fuse(spur)
  simulation.advance(1s)
  expect operations(simulation) == [
    (60ms, spur, :opened_by_hand),
    (60ms, spur, :closed_by_hand),
    (110ms, spur, :blown),
    (110ms, spur, :fuse_replaced),
    (220ms, spur, :blown),
  ]
}

test "a recloser that's closed by hand onto its fault trips once, and locks out again" {
  var simulation = played([recloser(feeder, [50ms, 450ms])])
  simulation.close_device(feeder)
  simulation.advance(1h)
  expect operations(simulation).last() == (1h + 500ms, feeder, :locked_out)
  expect count_reclosings(simulation, feeder) == 1
}

test "closing a recloser by hand in its dead time uses no attempt" {
  var simulation = line.struck(feeder, dead_short)
  play_to(edit simulation, 500ms)
  simulation.close_device(feeder)
  play_to(edit simulation, 1h)
  expect trips(simulation) == [100ms, 600ms, 2050ms, 7500ms].map(at => (at, feeder, Element.phase))
  expect operations(simulation) == [
    (150ms, feeder, :opened),
    (500ms, feeder, :closed_by_hand),
    (650ms, feeder, :opened),
    (1650ms, feeder, :reclosed(1)),
    (2100ms, feeder, :opened),
    (7100ms, feeder, :reclosed(2)),
    (7550ms, feeder, :locked_out),
  ]
}

test "a recloser that's switched off in its dead time doesn't close on the crew" {
  var simulation = lesson([recloser(feeder, [50ms; 3])])
  simulation.apply_fault(spur, arc(0s))
  simulation.advance(500ms)
  simulation.open_device(feeder)
  simulation.advance(1h)
  expect simulation.dark_customers() == [feeder, spur, tail]
}

test "an operation that makes no sense is refused" {
  var simulation = lesson([relay(feeder, 1s), fuse(spur, 1s)])
  expect simulation.open_device(5) fails :no_such_section(5)
  expect simulation.open_device(tail) fails :no_device(3)
  expect simulation.close_device(feeder) fails :already_closed(1)
  expect simulation.replace_fuse(each(feeder, spur)) fails :no_blown_fuse(_)
}

// ## Large settings

test "a fuse with thirty points and a recloser with six attempts are accepted, and work" {
  points = List.filled_by(30, at => Point { amps: u32(100 * (at + 1)), time: (30 - at) * 10ms })
  makers_fuse = Device {
    section: town,
    mechanism: :fuse(Fuse { cooling_time: 0s }),
    curve: :points(points),
    clearing_time: 1s,
  }

  var simulation = start(rural.sections, [makers_fuse, rural.recloser([1s; 6])])
  simulation.apply_fault(town, dead_short)
  simulation.advance(2s)
  expect simulation.events().first_where(event => event.what is :tripped(_))?.at == 10ms
  expect operations(simulation) == [(1010ms, town, :blown)]

  simulation.apply_fault(feeder, dead_short)
  simulation.advance(1h)
  expect count_reclosings(simulation, feeder) == 6
  expect operations(simulation).last() == (10_450ms, feeder, :locked_out)
}

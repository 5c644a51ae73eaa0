// Lessons on one solidly earthed feeder.

import /breakers { Cause, Simulation }
import /src/curve { Point }
import /src/device { Device }
import /src/fault { Fault }
import /src/network { Impedance, Section }
import /src/problem { Problem }
import /src/samples {
  arc, busbar, dead_short, earth_arc, earth_fault, feeder, flat, reactance, resistance, spur,
}
import /src/timer { end_of_time }
import ./kit/line
import ./kit/play { causes_at, hasty_trips, play_to, start, trips }
import ./kit/settings { attempts, stuck, timed, with_attempts, with_reset_time, with_sensitive }

// ## Negative impedances

fn lesson_with(section: Int, impedance: Impedance, earth_return: Impedance) -> Simulation {
  var network = copy line.sections
  network[section] = Section { ..network[section], impedance, earth_return }
  start(network, line.devices)
}

test "a source whose Z0 is below its Z1 feeds more into an earth fault than a three-phase one" {
  (earth_return, fault, amps) =
    each((-50, earth_fault(), 3257), (-50, dead_short, 3175), (-333, earth_fault(), 3810))
  var simulation = lesson_with(busbar, reactance(1000), reactance(earth_return))
  simulation.apply_fault(feeder, fault)
  expect simulation.reading(feeder).amps == amps
  expect simulation.reading(feeder).earth_amps == if fault.kind is :earth { amps } else { 0 }
  play_to(edit simulation, 1s)
  expect trips(simulation) == [(100ms, feeder, :phase)]
}

test "any section's earth return may be negative, and a line's Z0 may be zero" {
  (section, impedance, earth_return, amps) =
    each((spur, 2000, -500, 1815), (feeder, 900, -300, 1764))
  var simulation = lesson_with(section, reactance(impedance), reactance(earth_return))
  simulation.apply_fault(spur, earth_fault())
  expect simulation.reading(spur).earth_amps == amps
}

test "a negative Z0 or Z1 is refused, and so is a source with no Z0" {
  least = Int.min_value()
  expect lesson_with(busbar, reactance(1000), reactance(each(-334, least))) fails :negative_z0(0)
  expect lesson_with(feeder, reactance(1000), resistance(-1)) fails :negative_z0(1)
  expect lesson_with(busbar, reactance(900), reactance(-300)) fails :source_without_z0(0)
  expect lesson_with(spur, resistance(-1), resistance(each(0, 1))) fails :negative_impedance(2)
  expect lesson_with(busbar, reactance(-1), reactance(1)) fails :negative_impedance(0)
}

test "a fault with a negative resistance is refused, and changes nothing" {
  var simulation = line.lesson()
  fault = Fault { ..each(dead_short, earth_fault()), resistance_milliohms: -1 }
  expect simulation.apply_fault(spur, fault) fails :negative_fault_resistance(2)
  expect simulation == line.lesson()
}

test "each of those refusals says why" {
  expect Problem.negative_impedance(2).message() == "section 2 has a negative phase impedance"
  expect Problem.negative_z0(1).message() == "the earth return of section 1 makes its Z0 negative"
  expect Problem.source_without_z0(0).message()
    == "the source of section 0 needs a Z0 that isn't zero"
  expect Problem.negative_fault_resistance(2).message()
    == "a fault on section 2 can't have a negative resistance"
}

// ## Curves whose time is "never"

test "a recloser that remembers its trip stays closed on a curve of never" {
  remembering = with_reset_time(line.recloser, each(end_of_time, 10s))
  recloser = with_attempts(remembering, attempts([1s], flat(400, end_of_time)))
  var simulation = line.struck(feeder, dead_short, [timed(line.incomer, end_of_time), recloser])
  play_to(edit simulation, 1150ms)
  last = simulation.events().last() else panic("it has reclosed")
  expect last.at == 1150ms and last.section == feeder and last.what is :picked_up(_)
  reclosed = simulation.reading(feeder)
  expect reclosed.device is some(device) and device.position is :closed and device.progress > 0

  play_to(edit simulation, each(1h, end_of_time - 1us))
  expect trips(simulation) == [(100ms, feeder, :phase)]
  expect simulation.reading(feeder) == reclosed
  expect simulation.dark_customers() == [] and simulation.next_event_at() is none
}

// ## Fuses that are too slow to wait for

// It takes 45 minutes at 21 A.
const slow_fuse = Device {
  ..line.fuse,
  curve: :points([Point { amps: 20, time: 1h }, Point { amps: 100, time: 200ms }]),
}

const sensitive_recloser = with_sensitive(line.recloser, flat(5, 5s))

// The spur has a conductor on the ground, and the recloser has a sensitive element.
fn fallen_conductor(changes: [Device]) -> Simulation {
  var simulation = line.struck(spur, earth_fault(300), [sensitive_recloser] + changes)
  expect simulation.reading(spur).amps == 21
  simulation
}

test "a sensitive trip needn't wait for a fuse that takes more than a minute" {
  var simulation =
    fallen_conductor([each(slow_fuse, Device { ..line.fuse, curve: flat(20, 60s + 1us) })])
  expect causes_at(edit simulation, 5050ms) == line.dead_feeder
  expect simulation.reading(feeder).device?.position == :locked_out
  expect trips(simulation) == [(5s, feeder, :sensitive)] and hasty_trips(simulation) == []
}

test "it should wait for one that takes just a minute" {
  var simulation = fallen_conductor([Device { ..line.fuse, curve: flat(20, 60s) }])
  expect causes_at(edit simulation, 5050ms) == [none, :too_soon, :fault]
  expect hasty_trips(simulation) == [(feeder, spur)]
}

test "a sensitive relay upstream is too soon for the recloser, and not for the slow fuse" {
  var simulation = fallen_conductor([slow_fuse, with_sensitive(line.incomer, flat(5, 3s))])
  expect causes_at(edit simulation, 60s) == [:too_soon, :fault, :fault]
  expect trips(simulation) == [(3s, busbar, :sensitive)]
    and hasty_trips(simulation) == [(busbar, feeder)]
}

test "a backup still waits for the slow fuse if no sensitive element would open anything" {
  blind = with_sensitive(line.recloser, each(flat(22, 5s), flat(5, end_of_time)))
  backup = Device { ..line.incomer, curve: flat(5, 3s) }
  var simulation =
    fallen_conductor([slow_fuse, each(stuck(sensitive_recloser), blind, line.recloser), backup])
  expect causes_at(edit simulation, 60s) == [:too_soon, :too_soon, :fault]
  expect hasty_trips(simulation) == [(busbar, spur)]
}

// ## Reclosers whose first trip would have been sensitive

// The feeder has an earth arc that only the sensitive element sees, and the spur has an arc too.
fn two_arcs(changes: [Device]) -> Simulation {
  var simulation = line.struck(feeder, earth_arc(200ms, ohms: 200), changes)
  simulation.apply_fault(spur, arc(200ms))
  simulation
}

test "a recloser isn't due to trip first if the fuse would have blown by then" {
  // The fuse would blow at 250 ms.
  (time, cause) = each((400ms, Cause.fault), (250ms + 1us, Cause.fault), (250ms, Cause.too_soon))
  sensitive = timed(sensitive_recloser, time)
  var hasty = two_arcs([timed(line.incomer, 30ms), sensitive]), slowed = two_arcs([sensitive])
  expect causes_at(edit hasty, 60s) == [:too_soon, cause, :fault]
  expect causes_at(edit slowed, 60s)[feeder] == if cause is :fault { cause } else { none }
}

test "a fuse that has melted counts for that, and one that would never clear doesn't" {
  never_clears = Device { ..line.fuse, clearing_time: each(end_of_time, end_of_time - 1us) }
  (changed, cause) = each((line.fuse, Cause.fault), (never_clears, Cause.too_soon))
  var simulation = two_arcs([timed(line.incomer, 210ms), timed(sensitive_recloser, 400ms), changed])
  expect causes_at(edit simulation, 60s)[feeder] == cause
}

test "a recloser that had already tripped is still judged by the element that tripped it" {
  slow_to_open = Device { ..timed(sensitive_recloser, 220ms), clearing_time: 100ms }
  var simulation = two_arcs([timed(line.incomer, 230ms), slow_to_open])
  expect causes_at(edit simulation, 60s) == [:too_soon, :too_soon, :fault]
}

// ## Fuses that the recloser would have saved

test "a customer whose fuse was saved is cut off too soon, once the recloser has closed again" {
  var simulation = line.struck(spur, arc(200ms), [timed(line.incomer, 120ms)])
  expect causes_at(edit simulation, 349ms) == line.spur_at_fault
    and simulation.reading(spur).has_fault
  expect causes_at(edit simulation, 350ms) == line.spur_at_fault
  expect not simulation.reading(spur).has_fault
  expect causes_at(edit simulation, 1150ms - 1us) == line.spur_at_fault
  expect causes_at(edit simulation, each(1150ms, 1h)) == line.all_too_soon
  expect trips(simulation) == [(100ms, feeder, :phase), (120ms, busbar, :phase)]
  expect hasty_trips(simulation) == [(feeder, spur), (busbar, spur)]
}

test "so is one whose fuse would have been saved, once the arc is out" {
  var simulation = line.struck(spur, arc(200ms), [timed(line.incomer, 30ms)])
  expect causes_at(edit simulation, 280ms - 1us) == line.spur_at_fault
  expect causes_at(edit simulation, 280ms) == line.all_too_soon
  expect trips(simulation) == [(30ms, busbar, :phase)]
    and hasty_trips(simulation) == [(busbar, spur)]

  // They're judged on the faults as they are now.
  simulation.apply_fault(spur, dead_short)
  expect causes_at(edit simulation, 1s) == line.spur_at_fault
  simulation.repair_fault(spur)
  expect causes_at(edit simulation, 1s) == line.all_too_soon
}

test "the recloser has to be due to be open strictly before the fuse would melt" {
  (time, causes) = each((150ms, line.spur_at_fault), (150ms + 1us, line.all_too_soon))
  var simulation =
    line.struck(spur, arc(200ms), [timed(line.incomer, 30ms), timed(line.fuse, time)])
  expect causes_at(edit simulation, 60s) == causes
}

test "its very next dead time has to put the fault out" {
  (fault, causes) = each(
    (arc(1s), line.all_too_soon),
    (arc(1s + 1us), line.spur_at_fault),
    (arc(2s), line.spur_at_fault),
    (dead_short, line.spur_at_fault),
  )

  var simulation = line.struck(spur, fault, [timed(line.incomer, 30ms)])
  expect causes_at(edit simulation, 60s) == causes
}

test "a recloser that was blocked, stuck or bound for a sensitive trip saves no fuse" {
  var blocked = line.lesson([timed(line.incomer, 30ms)])
  blocked.block_recloser(feeder)
  blocked.apply_fault(spur, arc(200ms))
  never_opens = line.struck(spur, arc(200ms), [timed(line.incomer, 30ms), stuck(line.recloser)])
  sensitive = line.struck(spur, earth_arc(200ms), [
    timed(line.incomer, 30ms),
    with_sensitive(line.recloser, flat(5, 100ms)),
  ])
  var simulation = each(blocked, never_opens, sensitive)
  expect causes_at(edit simulation, 60s) == line.spur_at_fault
}

test "a recloser doesn't save a relay, or a fuse from an arc that was repaired" {
  var behind_relay = line.struck(spur, arc(200ms), [
    timed(line.incomer, 30ms),
    Device { ..timed(line.incomer, 200ms), section: spur },
  ])
  expect causes_at(edit behind_relay, 60s) == line.spur_at_fault

  var repaired = line.struck(spur, arc(200ms), [timed(line.incomer, 30ms)])
  play_to(edit repaired, 200ms)
  repaired.repair_fault(spur)
  expect causes_at(edit repaired, 60s) == line.spur_at_fault
}

test "a fuse that blew earlier, on another spur, doesn't stop the recloser from saving this one" {
  other = Device { ..timed(line.fuse, 10ms), section: 3 }
  network = line.sections + [line.sections[spur]]
  var simulation = start(network, line.devices + [timed(line.incomer, 80ms), other])
  simulation.apply_fault(other.section, dead_short)
  play_to(edit simulation, 1h)
  simulation.apply_fault(spur, arc(200ms))
  expect causes_at(edit simulation, 2h)[spur] == :too_soon
}

// README.md gives this limit.
test "only the last hasty trip is looked at, though an earlier one gave the recloser its lead" {
  hasty = with_attempts(
    Device { ..line.recloser, section: busbar, curve: flat(800, 30ms) },
    attempts([100ms], flat(800, 30ms)),
  )

  remembering = with_reset_time(timed(line.recloser, 200ms), 1h)
  others = [remembering, timed(line.fuse, 230ms)]

  var simulation = line.struck(spur, arc(200ms), others + [hasty])
  var slowed_throughout = line.struck(spur, arc(200ms), others)
  expect causes_at(edit simulation, 60s) == line.all_too_soon
  expect causes_at(edit slowed_throughout, 60s) == [none, none, :fault]
}

// When a recloser would have saved a fuse that should have blown.

import /src/device { Device }
import /src/fault { Fault }
import /src/samples { arc, busbar, dead_short, earth_arc, feeder, flat, spur }
import /tests/kit/line
import /tests/kit/play { causes_at, hasty_trips, operations, play_to, start, trips }
import /tests/kit/settings { stuck, timed, with_earth, with_sensitive }

test "a customer whose fuse was saved is cut off too soon, once the recloser has closed again" {
  var simulation = line.struck(spur, arc(200ms), [timed(line.incomer, 120ms)])
  expect causes_at(edit simulation, 349ms) == line.spur_at_fault
    and simulation.reading(spur).has_fault
  expect causes_at(edit simulation, 350ms) == line.spur_at_fault
  expect not simulation.reading(spur).has_fault
  expect causes_at(edit simulation, 1150ms - 1us) == line.spur_at_fault
  expect causes_at(edit simulation, each(1150ms, 1h)) == line.all_too_soon
  expect trips(simulation) == [(100ms, feeder, :phase), (120ms, busbar, :phase)]
  expect hasty_trips(simulation) == [(feeder, spur), (busbar, spur)]
}

test "a customer whose fuse would have been saved is cut off too soon, once the arc is out" {
  var simulation = line.struck(spur, arc(200ms), [line.hasty_incomer])
  expect causes_at(edit simulation, 280ms - 1us) == line.spur_at_fault
  expect causes_at(edit simulation, 280ms) == line.all_too_soon
  expect trips(simulation) == [(30ms, busbar, :phase)]
    and hasty_trips(simulation) == [(busbar, spur)]

  // They're judged on the faults as they are now.
  simulation.apply_fault(spur, dead_short)
  expect causes_at(edit simulation, 1s) == line.spur_at_fault
  simulation.repair_fault(spur)
  expect causes_at(edit simulation, 1s) == line.all_too_soon
}

test "a recloser only saves a fuse if it's due to be open strictly before that would melt" {
  (time, causes) = each((150ms, line.spur_at_fault), (150ms + 1us, line.all_too_soon))
  var simulation = line.struck(spur, arc(200ms), [line.hasty_incomer, timed(line.fuse, time)])
  expect causes_at(edit simulation, 60s) == causes
}

test "a recloser only saves a fuse if its very next dead time would put the fault out" {
  (fault, causes) = each(
    (arc(1s), line.all_too_soon),
    (arc(1s + 1us), line.spur_at_fault),
    (arc(2s), line.spur_at_fault),
    (dead_short, line.spur_at_fault),
  )

  var simulation = line.struck(spur, fault, [line.hasty_incomer])
  expect causes_at(edit simulation, 60s) == causes
}

test "a recloser that was blocked, stuck or bound for a sensitive trip saves no fuse" {
  var blocked = line.lesson([line.hasty_incomer])
  blocked.block_recloser(feeder)
  blocked.apply_fault(spur, arc(200ms))
  never_opens = line.struck(spur, arc(200ms), [line.hasty_incomer, stuck(line.recloser)])
  sensitive = line.struck(spur, earth_arc(200ms), [
    line.hasty_incomer,
    with_sensitive(line.recloser, flat(5, 100ms)),
  ])
  var simulation = each(blocked, never_opens, sensitive)
  expect causes_at(edit simulation, 60s) == line.spur_at_fault
}

test "a recloser doesn't save a relay, or a fuse from an arc that was repaired" {
  var behind_relay = line.struck(spur, arc(200ms), [
    line.hasty_incomer,
    Device { ..timed(line.incomer, 200ms), section: spur },
  ])
  expect causes_at(edit behind_relay, 60s) == line.spur_at_fault

  var repaired = line.struck(spur, arc(200ms), [line.hasty_incomer])
  play_to(edit repaired, 200ms)
  repaired.repair_fault(spur)
  expect causes_at(edit repaired, 60s) == line.spur_at_fault
}

test "a fuse that blew earlier, on another spur, doesn't stop the recloser from saving this one" {
  other = Device { ..timed(line.fuse, 10ms), section: 3 }
  network = line.sections + [line.sections[spur]]
  var simulation = start(network, line.devices + [timed(line.incomer, 80ms), other])
  simulation.apply_fault(other.section, dead_short)
  play_to(edit simulation, 1h)
  simulation.apply_fault(spur, arc(200ms))
  expect causes_at(edit simulation, 2h)[spur] == :too_soon
}

test "a recloser's earth element can save a fuse that its phase element wouldn't" {
  without_earth = timed(line.sensitive_recloser, 400ms)
  recloser = with_earth(without_earth, flat(40, 100ms))
  var saved = line.struck(spur, earth_arc(200ms), [line.hasty_incomer, recloser])
  expect causes_at(edit saved, 279ms) == line.spur_at_fault
  expect causes_at(edit saved, 280ms) == line.all_too_soon

  var unsaved = line.struck(spur, earth_arc(200ms), [line.hasty_incomer, without_earth])
  expect causes_at(edit unsaved, 60s) == line.spur_at_fault
}

test "the dead time that would save a fuse depends on the attempts that have been used" {
  changes = [line.hasty_incomer, timed(line.fuse, 500ms)]
  var used_one = line.struck(feeder, Fault { ..arc(200ms), resistance_milliohms: 10_000 }, changes)
  expect used_one.reading(feeder).amps == 623
  play_to(edit used_one, 2s)
  expect operations(used_one).last() == (1150ms, feeder, :reclosed(1))
  used_one.apply_fault(spur, arc(2s))
  expect causes_at(edit used_one, 4079ms) == line.spur_at_fault
  expect causes_at(edit used_one, 4080ms) == line.all_too_soon
  expect trips(used_one).last() == (2030ms, busbar, :phase)

  var used_none = line.lesson(changes)
  play_to(edit used_none, 2s)
  used_none.apply_fault(spur, arc(2s))
  expect causes_at(edit used_none, 60s) == line.spur_at_fault
}

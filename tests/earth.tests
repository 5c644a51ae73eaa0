// Lessons with earth faults.

import /breakers { Simulation }
import /src/curve { Curve, IecCurve }
import /src/device { Device, Relay }
import /src/element { Element }
import /src/event { Dropout, Event }
import /src/samples { arc, busbar, dead_short, earth_arc, earth_fault, feeder, flat, spur }
import /src/timer { Progress, Time, full_progress }
import /tests/kit/earthed
import /tests/kit/play { awaiting_reclose, causes_at, device_on, operations, play_to, trips }
import /tests/kit/rural { town }
import /tests/kit/settings { fitted, with_attempts, with_earth, with_reset_time, with_sensitive }

// Each section's current and earth current.
fn currents(simulation: Simulation) -> List<(Int, Int)> {
  List.filled_by(rural.sections.size, at => {
    reading = simulation.reading(at)
    (reading.amps, reading.earth_amps)
  })
}

fn pickups(simulation: Simulation) -> List<(Int, Element, Int)> {
  simulation.events().filter_map(event => {
    :picked_up(pickup) = event.what else return none
    (event.section, pickup.element, pickup.amps)
  })
}

const percent = full_progress / 100

// ## Currents

test "the earthing resistor holds an earth fault to about 300 A" {
  expect currents(earthed.struck(spur, earth_fault()))
    == [(300, 300), (300, 300), (300, 300), (0, 0)]
}

test "a three-phase fault elsewhere halves the voltage that drives an earth fault" {
  var simulation = earthed.struck(town, dead_short)
  simulation.apply_fault(feeder, earth_fault())
  expect currents(simulation) == [(3196, 157), (157, 157), (0, 0), (3196, 0)]
}

test "a three-phase dead short starves an earth fault beyond it" {
  var simulation = earthed.struck(busbar, dead_short)
  simulation.apply_fault(feeder, earth_fault())
  expect currents(simulation) == [(6351, 0), (0, 0), (0, 0), (0, 0)]
}

test "a section holds one fault, of either kind" {
  var simulation = earthed.struck(town, dead_short)
  expect simulation.apply_fault(town, earth_fault()) fails :already_faulted(3)
}

// ## Earth elements

test "the elements share one count of attempts, and an attempt may have its own earth curve" {
  var simulation = earthed.struck(feeder, arc(200ms))
  expect currents(simulation)[feeder] == (3175, 0)
  play_to(edit simulation, 2s)
  simulation.apply_fault(feeder, earth_fault())
  expect currents(simulation)[feeder] == (314, 314)
  play_to(edit simulation, 1h)
  expect trips(simulation)
    == [(300ms, feeder, :phase), (2400ms, feeder, :earth), (7550ms, feeder, :earth)]
  expect operations(simulation) == [
    (350ms, feeder, :opened),
    (1350ms, feeder, :reclosed(1)),
    (2450ms, feeder, :opened),
    (7450ms, feeder, :reclosed(2)),
    (7600ms, feeder, :locked_out),
  ]
}

test "two earth faults add up in a hasty incomer that can't see either alone" {
  var simulation =
    earthed.struck(feeder, earth_fault(20), [with_earth(earthed.incomer, flat(200, 50ms))])
  expect currents(simulation) == [(158, 158), (158, 158), (0, 0), (0, 0)]
  expect pickups(simulation).all(pickup => pickup.0 != busbar)
  simulation.apply_fault(town, earth_fault(20))
  expect currents(simulation) == [(211, 211), (106, 106), (0, 0), (106, 106)]
  expect causes_at(edit simulation, 1s) == [:too_soon, :fault, :fault, :fault]

  // The recloser runs out just as the incomer opens, so it trips too.
  expect trips(simulation) == [(50ms, busbar, :earth), (100ms, feeder, :earth)]
  expect operations(simulation) == [
    (50ms, busbar, :too_soon(feeder)),
    (50ms, busbar, :too_soon(town)),
    (100ms, busbar, :locked_out),
    (150ms, feeder, :opened),
  ]
}

test "one element unwinds while another times" {
  var simulation = earthed.struck(town, dead_short, [with_reset_time(earthed.town_relay, 1s)])
  play_to(edit simulation, 150ms)
  simulation.repair_fault(town)
  simulation.apply_fault(town, earth_fault())
  play_to(edit simulation, 350ms)
  relay = device_on(simulation, town)
  expect relay.progress == 30 * percent and relay.earth_progress == 50 * percent
  play_to(edit simulation, 1h)
  expect trips(simulation) == [(550ms, town, :earth)]
}

test "the first element to run out trips the device once, and earth comes before phase in a tie" {
  (time, element) =
    each((400ms - 1us, Element.phase), (400ms, Element.earth), (420ms, Element.earth))
  var simulation =
    earthed.struck(town, earth_fault(), [Device { ..earthed.town_relay, curve: flat(100, time) }])
  play_to(edit simulation, 1h)
  expect pickups(simulation) == [(busbar, :earth, 314), (town, :phase, 314), (town, :earth, 314)]
  expect trips(simulation) == [(min(time, 400ms), town, element)]
}

test "an earth curve that only an attempt has is used on that attempt alone" {
  var simulation = earthed.struck(feeder, arc(0s), [with_earth(earthed.recloser, none)])
  play_to(edit simulation, 2s)
  simulation.apply_fault(feeder, earth_fault())
  play_to(edit simulation, 10s)
  expect trips(simulation)
    == [(300ms, feeder, :phase), (2400ms, feeder, :earth), (8450ms, busbar, :earth)]
}

test "each earth curve is checked" {
  bad = each(flat(0, 1s), flat(40, 0s), Curve.points([]))
  var attempts = copy earthed.attempts
  attempts[1].earth_curve = bad
  recloser = each(with_attempts(earthed.recloser, attempts), with_earth(earthed.recloser, bad))
  expect earthed.struck(town, dead_short, [recloser]) fails :bad_curve(1)
  expect earthed.struck(town, dead_short, [with_earth(earthed.incomer, bad)]) fails :bad_curve(0)
}

// ## Sensitive elements

fn dropout(at: Time, section: Int, element: Element, progress: Progress) -> Event {
  Event { at, section, what: :dropped_out(Dropout { element, progress }) }
}

test "each element picks up and drops out by itself, as a fuse clears an earth fault" {
  var simulation = earthed.struck(spur, earth_fault())
  expect pickups(simulation) == [
    (busbar, :earth, 300),
    (feeder, :earth, 300),
    (feeder, :sensitive, 300),
    (spur, :phase, 300),
  ]

  expect causes_at(edit simulation, 2s) == [none, none, :fault, none]
  expect trips(simulation) == [(100ms, feeder, :earth), (1350ms, spur, :phase)]
  expect operations(simulation) == [
    (100ms, feeder, :too_soon(spur)),
    (150ms, feeder, :opened),
    (1150ms, feeder, :reclosed(1)),
    (1400ms, spur, :blown),
  ]

  expect simulation.events().last_items(2) == [
    dropout(1400ms, feeder, :earth, 625_000_000),
    dropout(1400ms, feeder, :sensitive, 5 * percent),
  ]
}

test "only the sensitive element sees a fallen conductor, and it locks the recloser out" {
  var simulation = earthed.struck(spur, earth_fault(500))
  expect pickups(simulation) == [(feeder, :sensitive, 12)]
  play_to(edit simulation, 1s)
  expect device_on(simulation, feeder).sensitive_progress == 20 * percent
  expect causes_at(edit simulation, 10s) == rural.dead_feeder
  expect awaiting_reclose(simulation) == []
  expect device_on(simulation, feeder).attempts_used == 0

  simulation.close_device(feeder)
  play_to(edit simulation, 1h)
  expect trips(simulation) == [(5s, feeder, :sensitive), (15s, feeder, :sensitive)]
  expect operations(simulation) == [
    (5050ms, feeder, :locked_out),
    (10s, feeder, :closed_by_hand),
    (15_050ms, feeder, :locked_out),
  ]
}

test "a sensitive trip leaves the count as it was, so the attempts that were left still are" {
  var simulation = earthed.struck(feeder, earth_arc(200ms))
  play_to(edit simulation, 2s)
  simulation.apply_fault(feeder, earth_arc(0s, ohms: 500))
  play_to(edit simulation, 1h)
  expect operations(simulation).last() == (7050ms, feeder, :locked_out)
  expect device_on(simulation, feeder).attempts_used == 1

  simulation.close_device(feeder)
  simulation.apply_fault(feeder, earth_arc(200ms))
  play_to(edit simulation, 1h + 10s)
  expect operations(simulation).last() == (1h + 5450ms, feeder, :reclosed(2))
}

test "a sensitive element that runs out while the breaker is opening trips nothing" {
  var simulation =
    earthed.struck(feeder, earth_arc(200ms), [with_sensitive(earthed.recloser, flat(5, 120ms))])
  play_to(edit simulation, 2s)
  expect trips(simulation) == [(100ms, feeder, :earth)]
  expect operations(simulation) == [(150ms, feeder, :opened), (1150ms, feeder, :reclosed(1))]
}

test "sensitive comes before earth in a tie" {
  var simulation =
    earthed.struck(feeder, earth_arc(200ms), [with_sensitive(earthed.recloser, flat(5, 100ms))])
  play_to(edit simulation, 1h)
  expect trips(simulation) == [(100ms, feeder, :sensitive)]
  expect operations(simulation) == [(150ms, feeder, :locked_out)]
}

test "the reclaim time doesn't run while the sensitive element sees a fault" {
  var simulation = earthed.struck(feeder, earth_arc(200ms))
  play_to(edit simulation, 30s)
  simulation.apply_fault(feeder, earth_fault(500))
  play_to(edit simulation, 32s)
  simulation.repair_fault(feeder)
  play_to(edit simulation, 1h)
  expect operations(simulation)
    == [(150ms, feeder, :opened), (1150ms, feeder, :reclosed(1)), (62s, feeder, :reclaimed)]
}

test "the reclaim time doesn't run while the earth curve of another attempt would see a fault" {
  (pickup, attempts_used) = each((u32(12), 1), (u32(13), 0))
  var attempts = copy earthed.attempts
  attempts[1].earth_curve = flat(pickup, 1s)
  recloser = with_attempts(with_sensitive(earthed.recloser, none), attempts)
  var simulation = earthed.struck(feeder, earth_arc(200ms), [recloser])
  play_to(edit simulation, 2s)
  simulation.apply_fault(feeder, earth_fault(500))
  play_to(edit simulation, 1h)
  expect device_on(simulation, feeder).attempts_used == attempts_used
}

test "an earth element and a sensitive one may have IEC curves" {
  // At ten times its pickup, this takes 1.5 s. The fault draws 300 A.
  curve = Curve.iec(IecCurve { shape: :very_inverse, pickup_amps: 30, multiplier: 1.0 })
  (relay, element) = each(
    (Relay { reset_time: 0s, earth_curve: curve }, Element.earth),
    (Relay { reset_time: 0s, sensitive_curve: curve }, Element.sensitive),
  )

  var simulation =
    Simulation.new(rural.sections, [fitted(feeder, :relay(relay), flat(400, 1s))], [])
  simulation.apply_fault(spur, earth_fault())
  play_to(edit simulation, 1h)
  expect trips(simulation) == [(1500ms, feeder, element)]
}

test "each sensitive curve is checked" {
  bad = each(flat(0, 1s), flat(5, 0s), Curve.points([]))
  expect earthed.struck(town, dead_short, [with_sensitive(earthed.recloser, bad)]) fails :bad_curve(
    1
  )
  expect earthed.struck(town, dead_short, [with_sensitive(earthed.incomer, bad)]) fails :bad_curve(
    0
  )
}

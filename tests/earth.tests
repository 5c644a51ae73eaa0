// Lessons with earth faults, on a substation with a 20-ohm earthing resistor.
//
// source -[incomer]- busbar -+-[recloser]- feeder -[fuse]- spur
//                            +-[relay]---- town

import ../breakers { Simulation }
import ../src/curve { Curve, Point }
import ../src/device { Attempt, Device, Fuse, Mechanism, Recloser, Relay }
import ../src/fault { Fault }
import ../src/network { Feed, Impedance, Section }
import ../src/samples { busbar, dead_short, feeder, spur }

const town = 3

fn ohms(resistance: u16, reactance: u16) -> Impedance {
  Impedance {
    resistance_milliohms: u32(resistance) * 1000,
    reactance_milliohms: u32(reactance) * 1000,
  }
}

const sections: List<Section> = [
  Section { feed: :source_volts(11_000), impedance: ohms(0, 1), earth_return: ohms(20, 0) },
  Section { feed: :section(busbar), impedance: ohms(0, 1), earth_return: ohms(0, 1) },
  Section { feed: :section(feeder), impedance: ohms(0, 2), earth_return: ohms(0, 2) },
  Section { feed: :section(busbar), impedance: ohms(0, 1), earth_return: ohms(0, 1) },
]

fn flat(amps: u32, time: Duration) -> Curve { :points([Point { amps, time }]) }

fn fitted(section: Int, mechanism: Mechanism, curve: Curve) -> Device {
  Device { section, mechanism, curve, clearing_time: 50ms }
}

fn incomer() -> Device {
  fitted(busbar, :relay(Relay { reset_time: 0s }), flat(800, 1s))
}

fn recloser() -> Device {
  curve = flat(400, 300ms)
  attempts: List<Attempt> = [Attempt { dead_time: 1s, curve }, Attempt { dead_time: 5s, curve }]
  fitted(feeder, :recloser(Recloser { reset_time: 0s, attempts, reclaim_time: 30s }), curve)
}

fn fuse() -> Device {
  fitted(spur, :fuse(Fuse { cooling_time: 0s }), flat(100, 200ms))
}

fn town_relay() -> Device {
  fitted(town, :relay(Relay { reset_time: 0s }), flat(400, 300ms))
}

fn earth_fault(resistance: u16 = 0) -> Fault {
  Fault { resistance_milliohms: u32(resistance) * 1000, kind: :earth }
}

// Each of `changes` takes the place of the usual device on its section.
fn struck(section: Int, fault: Fault, changes: [Device] = []) -> Simulation {
  var devices = [incomer(), recloser(), fuse(), town_relay()]
  for device in changes { devices[device.section] = device }
  var simulation = Simulation.new(sections, devices, [busbar, feeder, spur, town])
  simulation.apply_fault(section, fault)
  simulation
}

// Each section's current and earth current.
fn currents(simulation: Simulation) -> List<(Int, Int)> {
  List.filled_by(sections.size, at => {
    reading = simulation.reading(at)
    (reading.amps, reading.earth_amps)
  })
}

// ## Currents

test "the earthing resistor holds an earth fault to about 300 A" {
  expect currents(struck(spur, earth_fault())) == [(300, 300), (300, 300), (300, 300), (0, 0)]
}

test "a three-phase fault elsewhere halves the voltage that drives an earth fault" {
  var simulation = struck(town, dead_short)
  simulation.apply_fault(feeder, earth_fault())
  expect currents(simulation) == [(3196, 157), (157, 157), (0, 0), (3196, 0)]
}

test "a three-phase dead short starves an earth fault beyond it" {
  var simulation = struck(busbar, dead_short)
  simulation.apply_fault(feeder, earth_fault())
  expect currents(simulation) == [(6351, 0), (0, 0), (0, 0), (0, 0)]
}

test "a section holds one fault, of either kind" {
  var simulation = struck(town, dead_short)
  expect simulation.apply_fault(town, earth_fault()) fails :already_faulted(3)
}

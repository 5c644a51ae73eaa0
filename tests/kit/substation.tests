// A substation with one ohm in each section, and no devices until a test fits them.
//
// source -- busbar -+- feeder -+- spur
//                   |          +- tail
//                   +- neighbor

import /breakers { Simulation }
import /src/device { Device }
import /src/fault { Fault }
import /src/network { Section }
import /src/samples { busbar, dead_short, feeder, resistance, spur }
import ./play { start }

pub const tail = 3
pub const neighbor = 4
pub const everyone = [busbar, feeder, spur, tail, neighbor]

pub const sections: List<Section> = [
  Section { feed: :source_volts(11_000), impedance: resistance(1000) },
  Section { feed: :section(busbar), impedance: resistance(1000) },
  Section { feed: :section(feeder), impedance: resistance(1000) },
  Section { feed: :section(feeder), impedance: resistance(1000) },
  Section { feed: :section(busbar), impedance: resistance(1000) },
]

pub fn lesson(devices: [Device]) -> Simulation { start(sections, devices) }

// Puts a fault on the spur, and plays for an hour.
pub fn played(devices: [Device], fault: Fault = dead_short) -> Simulation {
  var simulation = lesson(devices)
  simulation.apply_fault(spur, fault)
  simulation.advance(1h)
  simulation
}

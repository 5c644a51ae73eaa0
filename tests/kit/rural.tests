// A substation with a 20-ohm earthing resistor, whose incomer is too quick. It trips at 100 ms, and
// locks out at 150 ms.
//
// source -[incomer]- busbar -+-[recloser]- feeder -[fuse]- spur
//                            +-[relay]---- town

import /breakers { Simulation }
import /src/device { Device, Recloser, Relay }
import /src/fault { Fault }
import /src/network { Section }
import /src/samples { busbar, feeder, flat, reactance, resistance, spur }
import ./line
import ./play { Causes, start }
import ./settings { attempts, fitted }

pub const town = 3

pub const sections: List<Section> = [
  Section { ..line.sections[busbar], earth_return: resistance(20_000) },
  Section { ..line.sections[feeder], earth_return: reactance(1000) },
  Section { ..line.sections[spur], earth_return: reactance(2000) },
  Section { feed: :section(busbar), impedance: reactance(1000), earth_return: reactance(1000) },
]

const incomer = fitted(busbar, :relay(Relay { reset_time: 0s }), flat(400, 100ms))

// It takes this long on every attempt.
pub fn recloser(dead_times: [Duration] = [1s, 5s], time: Duration = 300ms) -> Device {
  curve = flat(200, time)
  settings = Recloser { reset_time: 0s, attempts: attempts(dead_times, curve), reclaim_time: 30s }
  fitted(feeder, :recloser(settings), curve)
}

pub const town_relay = fitted(town, :relay(Relay { reset_time: 0s }), flat(200, 300ms))

// Each of `changes` takes the place of the usual device on its section.
pub fn struck(section: Int, fault: Fault, changes: [Device] = []) -> Simulation {
  var simulation = start(sections, [incomer, recloser(), line.fuse, town_relay] + changes)
  simulation.apply_fault(section, fault)
  simulation
}

// The recloser has opened for a fault, and the incomer hasn't.
pub const dead_feeder: Causes = [none, :fault, :fault, none]

// The incomer has tripped too soon.
pub const feeder_at_fault: Causes = [:too_soon, :fault, :fault, :too_soon]
pub const spur_at_fault: Causes = [:too_soon, :too_soon, :fault, :too_soon]
pub const all_too_soon: Causes = [:too_soon, :too_soon, :too_soon, :too_soon]

// A well-graded substation with a 20-ohm earthing resistor, and earth protection.
//
// source -[incomer]- busbar -+-[recloser]- feeder -[fuse]- spur
//                            +-[relay]---- town

import /breakers { Simulation }
import /src/device { Attempt, Device, Recloser, Relay }
import /src/fault { Fault }
import /src/network { Section }
import /src/samples { busbar, feeder, flat, reactance, resistance, spur }
import ./line
import ./play { Causes, start }
import ./settings { fitted, with_earth }

pub const town = 3

pub const sections: List<Section> = [
  Section { ..line.sections[busbar], earth_return: resistance(20_000) },
  Section { ..line.sections[feeder], earth_return: reactance(1000) },
  Section { ..line.sections[spur], earth_return: reactance(2000) },
  Section { feed: :section(busbar), impedance: reactance(1000), earth_return: reactance(1000) },
]

pub const incomer = with_earth(line.incomer, flat(100, 1s))

pub const attempts: List<Attempt> = [
  Attempt { dead_time: 1s, curve: flat(400, 300ms), earth_curve: flat(40, 400ms) },
  Attempt { dead_time: 5s, curve: flat(400, 300ms) },
]

pub const recloser = fitted(
  feeder,
  :recloser(Recloser {
    reset_time: 0s,
    earth_curve: flat(40, 100ms),
    sensitive_curve: flat(5, 5s),
    attempts,
    reclaim_time: 30s,
  }),
  flat(400, 300ms),
)

pub const town_relay =
  fitted(town, :relay(Relay { reset_time: 0s, earth_curve: flat(40, 400ms) }), flat(400, 300ms))

// Each of `changes` takes the place of the usual device on its section.
pub fn struck(section: Int, fault: Fault, changes: [Device] = []) -> Simulation {
  var simulation = start(sections, [incomer, recloser, line.fuse, town_relay] + changes)
  simulation.apply_fault(section, fault)
  simulation
}

// The recloser has opened for a fault, and the incomer hasn't.
pub const dead_feeder: Causes = [none, :fault, :fault, none]

// The incomer has tripped too soon.
pub const feeder_at_fault: Causes = [:too_soon, :fault, :fault, :too_soon]
pub const all_too_soon: Causes = [:too_soon, :too_soon, :too_soon, :too_soon]

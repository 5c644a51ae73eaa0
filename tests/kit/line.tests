// One solidly earthed feeder, whose recloser is quick enough to save the fuse.
//
// source -[incomer]- busbar -[recloser]- feeder -[fuse]- spur

import /breakers { Simulation }
import /src/device { Device, Fuse, Recloser, Relay }
import /src/fault { Fault }
import /src/network { Section }
import /src/samples { busbar, feeder, flat, reactance, spur }
import ./play { Causes, start }
import ./settings { attempts, fitted, timed, with_sensitive }

pub const sections: List<Section> = [
  Section { feed: :source_volts(11_000), impedance: reactance(1000) },
  Section { feed: :section(busbar), impedance: reactance(1000) },
  Section { feed: :section(feeder), impedance: reactance(2000) },
]

pub const incomer = fitted(busbar, :relay(Relay { reset_time: 0s }), flat(800, 1s))

pub const recloser = fitted(
  feeder,
  :recloser(Recloser {
    reset_time: 0s,
    attempts: attempts([1s, 5s], flat(400, 400ms)),
    reclaim_time: 30s,
  }),
  flat(400, 100ms),
)

pub const fuse = fitted(spur, :fuse(Fuse { cooling_time: 0s }), flat(100, 200ms))

pub const devices: List<Device> = [incomer, recloser, fuse]

// It trips at 30 ms, before any of those, and locks out at 80 ms.
pub const hasty_incomer = timed(incomer, 30ms)

pub const sensitive_recloser = with_sensitive(recloser, flat(5, 5s))

// Each of `changes` takes the place of the usual device on its section.
pub fn lesson(changes: [Device] = []) -> Simulation { start(sections, devices + changes) }

pub fn struck(section: Int, fault: Fault, changes: [Device] = []) -> Simulation {
  var simulation = lesson(changes)
  simulation.apply_fault(section, fault)
  simulation
}

// The recloser has opened for a fault, and the incomer hasn't.
pub const dead_feeder: Causes = [none, :fault, :fault]

// The incomer has tripped too soon.
pub const feeder_at_fault: Causes = [:too_soon, :fault, :fault]
pub const spur_at_fault: Causes = [:too_soon, :too_soon, :fault]
pub const all_too_soon: Causes = [:too_soon, :too_soon, :too_soon]

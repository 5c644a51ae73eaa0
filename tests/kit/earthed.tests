// The rural substation, well graded and with earth protection.

import /breakers { Simulation }
import /src/device { Attempt, Device, Recloser, Relay }
import /src/fault { Fault }
import /src/samples { feeder, flat }
import ./line
import ./play { start }
import ./rural { sections, town }
import ./settings { fitted, with_earth, with_sensitive }

pub const incomer = with_earth(line.incomer, flat(100, 1s))

pub const attempts: List<Attempt> = [
  Attempt { dead_time: 1s, curve: flat(400, 300ms), earth_curve: flat(40, 400ms) },
  Attempt { dead_time: 5s, curve: flat(400, 300ms) },
]

pub const recloser = fitted(
  feeder,
  :recloser(Recloser {
    reset_time: 0s,
    earth_curve: flat(40, 100ms),
    sensitive_curve: flat(5, 5s),
    attempts,
    reclaim_time: 30s,
  }),
  flat(400, 300ms),
)

pub const town_relay =
  fitted(town, :relay(Relay { reset_time: 0s, earth_curve: flat(40, 400ms) }), flat(400, 300ms))

// Its sensitive element trips it at 30 ms, before any of those, and it locks out at 80 ms.
pub const hasty_incomer = with_sensitive(incomer, flat(5, 30ms))

// Each of `changes` takes the place of the usual device on its section.
pub fn struck(section: Int, fault: Fault, changes: [Device] = []) -> Simulation {
  var simulation = start(sections, [incomer, recloser, line.fuse, town_relay] + changes)
  simulation.apply_fault(section, fault)
  simulation
}

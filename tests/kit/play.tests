// Starts a lesson, plays it and reads what happened, in the same shapes for every test.

import /breakers { Cause, DeviceReading, Simulation }
import /src/device { Device }
import /src/element { Element }
import /src/event { Happening }
import /src/network { Section }

// Customer N is on section N. A later device takes the place of an earlier one on its section.
pub fn start(sections: [Section], devices: [Device]) -> Simulation {
  var latest = Map<Int, Device>()
  for device in devices { latest[device.section] = device }
  Simulation.new(sections, latest.values(), List.filled_by(sections.size, at => at))
}

pub fn play_to(edit simulation: Simulation, time: Duration) {
  simulation.advance(time - simulation.clock())
}

// Each customer's cause, or none if they're lit.
pub type Causes = List<Cause?>

pub fn causes(simulation: Simulation) -> Causes {
  var found = Causes.filled(count_sections(simulation), none)
  for outage in simulation.outages() { found[outage.customer] = outage.cut.cause }
  found
}

pub fn causes_at(edit simulation: Simulation, time: Duration) -> Causes {
  play_to(edit simulation, time)
  causes(simulation)
}

fn count_sections(simulation: Simulation) -> Int {
  var count = 0
  loop {
    _ = simulation.reading(count) catch :no_such_section(_) { return count }
    count += 1
  }
}

// The dark customers who are only waiting for reclosers to try again.
pub fn awaiting_reclose(simulation: Simulation) -> List<Int> {
  simulation.outages().filter(outage => outage.cut.will_reclose).map(outage => outage.customer)
}

pub fn device_on(simulation: Simulation, section: Int) -> DeviceReading {
  simulation.reading(section).device else panic("the section has a device")
}

// Each trip's time, device and element.
pub fn trips(simulation: Simulation) -> List<(Duration, Int, Element)> {
  simulation.events().filter_map(event => {
    :tripped(trip) = event.what else return none
    (event.at, event.section, trip.element)
  })
}

// The current that each of those tripped on.
pub fn trip_amps(simulation: Simulation) -> List<Int> {
  simulation.events().filter_map(event => {
    :tripped(trip) = event.what else return none
    trip.amps
  })
}

// Each device that tripped too soon, with one that it should have waited for.
pub fn hasty_trips(simulation: Simulation) -> List<(Int, Int)> {
  simulation.events().filter_map(event => {
    :too_soon(below) = event.what else return none
    (event.section, below)
  })
}

// All that the record has of the devices, apart from their timing and the trips themselves.
pub fn operations(simulation: Simulation) -> List<(Duration, Int, Happening)> {
  simulation.events().filter_map(event => match event.what {
    :fault_applied | :fault_repaired | :fault_went_out => none
    :picked_up(_) | :dropped_out(_) | :tripped(_) => none
    else => (event.at, event.section, event.what)
  })
}

pub fn count_reclosings(simulation: Simulation, section: Int) -> Int {
  simulation.events().count(event => event.section == section and event.what is :reclosed(_))
}

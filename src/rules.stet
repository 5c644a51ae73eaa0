// The terms that Simulation's claims use.

part of breakers

spec fn device_on(sites: [Site], section: Int) -> Device? { sites.get(section)?.gear?.device }

spec fn Simulation.is_blown(self, section: Int) -> Bool {
  @sites.get(section) is some(site) and site.gear is some(gear) and gear.position is :blown
}

spec fn Simulation.is_switched_off(self, section: Int) -> Bool {
  @sites.get(section) is some(site) and site.gear is some(gear) and gear.position is :switched_off
}

spec fn Site.is_open(self) -> Bool {
  @gear is some(gear) and gear.position is :waiting(_) | :blown | :locked_out | :switched_off
}

spec fn Simulation.has_supply(self, customer: Int) -> Bool {
  section = @customers.get(customer) else return false
  has_closed_path(@network.sections, @sites.map(site => not site.is_open()), section)
}

// Whether a trip's timer was running on this device's curve, and had reached the end of it.
spec fn satisfies_curve(device: Device, trip: Trip, at: Time) -> Bool {
  trip.attempts_used <= device.attempts().size
    and trip.timer.curve_time == device.curve_after(trip.attempts_used).time_at(trip.amps)
    and trip.timer.has_earned(full_progress, at)
}

// How often the record shows a device reclosing, since it last got its attempts back.
spec fn reclosings(record: [Event], section: Int) -> Int {
  last = record.last() else return 0
  earlier = reclosings(record[..record.size - 1], section)
  if last.section != section { return earlier }
  match last.what {
    :reclosed(_) => earlier + 1
    :reclaimed => 0
    else => earlier
  }
}

// The terms that Simulation's claims use.

part of breakers

// Whether each device has good settings, and a section of its own.
spec fn can_be_fitted(devices: [Device], section_count: Int) -> Bool {
  every at, device in devices {
    device.is_allowed()
      and 0 <= device.section < section_count
      and every earlier in 0..at { devices[earlier].section != device.section }
  }
}

spec fn device_on(sites: [Site], section: Int) -> Device? { sites.get(section)?.gear?.device }

spec fn Simulation.position_at(self, section: Int) -> Position? {
  @sites.get(section)?.gear?.position
}

spec fn Simulation.has_fault(self, section: Int) -> Bool {
  @sites.get(section) is some(site) and site.fault is not none
}

spec fn Simulation.is_blown(self, section: Int) -> Bool {
  @sites.get(section) is some(site) and site.gear is some(gear) and gear.position is :blown
}

spec fn Simulation.is_switched_off(self, section: Int) -> Bool {
  @sites.get(section) is some(site) and site.gear is some(gear) and gear.position is :switched_off
}

spec fn Simulation.is_locked_out(self, section: Int) -> Bool {
  @sites.get(section) is some(site) and site.gear is some(gear) and gear.position is :locked_out
}

spec fn Simulation.has_recloser(self, section: Int) -> Bool {
  device_on(@sites, section) is some(device) and device.mechanism is :recloser(_)
}

spec fn Simulation.is_blocked(self, section: Int) -> Bool {
  @sites.get(section) is some(site) and site.gear is some(gear) and gear.is_blocked
}

spec fn Site.is_open(self) -> Bool {
  @gear is some(gear) and gear.position is :waiting(_) | :blown | :locked_out | :switched_off
}

spec fn Simulation.is_supplied(self, section: Int) -> Bool {
  has_closed_path(@network.sections, @sites.map(site => not site.is_open()), section)
}

spec fn Simulation.has_supply(self, customer: Int) -> Bool {
  @customers.get(customer) is some(section) and @is_supplied(section)
}

spec fn Simulation.knows_what_is_live(self) -> Bool {
  every section, site in @sites {
    is_fed = if @network.sections[section].feed is :section(above) {
      @sites[above].is_live
    } else {
      true
    }

    site.is_live == (is_fed and not site.is_open())
  }
}

proof fn live_means_supplied(simulation: Simulation, section: Int) {
  require 0 <= section < simulation.sites.size
  claim if simulation.knows_what_is_live() {
    simulation.sites[section].is_live == simulation.is_supplied(section)
  }

  decreases section

  if simulation.network.sections[section].feed is :section(above) {
    live_means_supplied(simulation, above)
  }
}

// Whether a trip's timer was running on the curve of the element that it names, and had reached the
// end of it.
spec fn satisfies_curve(device: Device, trip: Trip, at: Time) -> Bool {
  trip.attempts_used <= device.attempts().size
    and trip.timer.curve_time == device.time_at(trip.element, trip.attempts_used, trip.amps)
    and trip.timer.has_run_out(at)
}

// How often the record shows a device reclosing, since it last got its attempts back.
spec fn attempts_shown(record: [Event], section: Int) -> Int {
  last = record.last() else return 0
  earlier = attempts_shown(record[..record.size - 1], section)
  if last.section != section { return earlier }
  match last.what {
    :reclosed(_) => earlier + 1
    :reclaimed => 0
    else => earlier
  }
}

// Whether the record shows a sensitive trip of a device, and no closing by hand since.
spec fn awaits_a_hand(record: [Event], section: Int) -> Bool {
  last = record.last() else return false
  earlier = awaits_a_hand(record[..record.size - 1], section)
  if last.section != section { return earlier }
  match last.what {
    :tripped(trip) => earlier or trip.element is :sensitive
    :closed_by_hand => false
    else => earlier
  }
}

// Whether the record shows a device being blocked, and not unblocked since.
spec fn shows_blocked(record: [Event], section: Int) -> Bool {
  last = record.last() else return false
  earlier = shows_blocked(record[..record.size - 1], section)
  if last.section != section { return earlier }
  match last.what {
    :blocked => true
    :unblocked => false
    else => earlier
  }
}

// Whether the record ever shows a device reclosing between a block and the next unblock.
spec fn recloses_while_blocked(record: [Event]) -> Bool {
  last = record.last() else return false
  earlier = record[..record.size - 1]
  recloses_while_blocked(earlier)
    or (last.what is :reclosed(_) and shows_blocked(earlier, last.section))
}

// For each fault that the record shows ending on a section, whether it went out by itself.
spec fn fault_endings(record: [Event], section: Int) -> [Bool] {
  last = record.last() else return []
  earlier = fault_endings(record[..record.size - 1], section)
  if last.section != section { return earlier }
  match last.what {
    :fault_went_out => earlier + [true]
    :fault_repaired => earlier + [false]
    else => earlier
  }
}

// ## Blame

spec fn Simulation.feeds(self, top: Int, at: Int) -> Bool {
  is_fed_through(@network.sections, top, at)
}

spec fn Simulation.is_open(self, section: Int) -> Bool {
  @sites.get(section) is some(site) and site.is_open()
}

spec fn Simulation.has_tripped(self, section: Int) -> Bool {
  @sites.get(section) is some(site)
    and site.gear is some(gear)
    and gear.position is :clearing(_) | :waiting(_) | :blown | :locked_out
}

// Whether its device has tripped, and has opened or is going to. No other trip bears on a cause.
spec fn Simulation.trip_opens(self, section: Int) -> Bool {
  @has_tripped(section) and @position_at(section) != :clearing(end_of_time)
}

spec fn Simulation.tripped_too_soon(self, section: Int) -> Bool {
  @trip_opens(section) and not @sites[section].verdict.beaten.is_empty()
}

// Whether a scene has each fault that's here now, and each device on the curve that it's using.
spec fn Simulation.has_faults_and_curves_of(self, scene: Scene) -> Bool {
  has_no_others = every fault in scene.faults { @is_here(fault) }
  has_no_others and scene.is_closed.size == @sites.size and every at, site in @sites {
    scene.thresholds[at] == (site.gear?.threshold() else Threshold {})
      and scene.outlooks[at] == (site.gear?.outlook(@now) else Outlook {})
      and (site.fault is none or any fault in scene.faults { fault.section == at })
  }
}

spec fn Simulation.is_here(self, numbered: NumberedFault) -> Bool {
  @sites.get(numbered.section) is some(site)
    and site.fault?.fault == numbered.fault
    and site.went_out.size == numbered.number
}

// Whether the record shows that this very fault went out by itself.
spec fn Simulation.shows_going_out(self, fault: NumberedFault) -> Bool {
  @network.has(fault.section) and fault_endings(@record, fault.section).get(fault.number) == true
}

// Whether a device that this one beat no longer counts against its customers, because a recloser
// would have brought them back. That's the device itself, or a recloser that saves it if it's a
// fuse.
spec fn Simulation.has_stopped_counting(self, tripped: Int, device: Int) -> Bool {
  verdict = @sites.get(tripped)?.verdict else return false
  then = verdict.instant()
  verdict.beaten.has(device) and any recloser in 0..@sites.size {
    is_beyond(@network.sections, tripped, recloser)
      and would_bring_back(@network, then, recloser, device)
      and @has_outlasted_arcs(then, recloser)
  }
}

// Whether a recloser is closed, and the record shows that each fault which was live beyond it at
// that instant has gone out by itself.
spec fn Simulation.has_outlasted_arcs(self, then: Scene, recloser: Int) -> Bool {
  not @is_open(recloser) and not @trip_opens(recloser) and every fault in then.faults {
    if is_live_beyond(@network, then, recloser, fault) { @shows_going_out(fault) }
  }
}

spec fn Simulation.would_be_lit_now(self, section: Int) -> Bool {
  @scene_without_haste() returns _ and would_stay_lit(@network, @scene_without_haste(), section)
}

// Whether this device tripped too soon, and the devices nearer the faults would have left the
// section lit, or brought it back by reclosing. In that case, or if it was already dark when the
// device tripped, they'd have to leave it lit now.
spec fn Simulation.is_to_blame(self, device: Int, section: Int) -> Bool {
  if not (@tripped_too_soon(device) and @feeds(device, section)) { return false }
  then = @sites[device].verdict.instant()
  if not has_closed_path(@network.sections, then.is_closed, section) {
    return @would_be_lit_now(section)
  }

  none_counts = every below in @sites[device].verdict.beaten {
    if @feeds(below, section) { @has_stopped_counting(device, below) }
  }

  would_stay_lit(@network, then, section) or (none_counts and @would_be_lit_now(section))
}

// Whether the verdict on a trip says that this device had to open, or should have.
spec fn Simulation.needs_open(self, tripped: Int, device: Int) -> Bool {
  @trip_opens(tripped)
    and if @tripped_too_soon(tripped) {
      @sites[tripped].verdict.beaten.has(device) and not @has_stopped_counting(tripped, device)
    } else {
      device == tripped
    }
}

// Whether the customers beyond this device are judged on the faults as they are now. That's so if
// it was already open at a hasty trip and has closed since, or if it has stopped counting.
spec fn Simulation.is_judged_afresh(self, tripped: Int, device: Int) -> Bool {
  if not @trip_opens(tripped) { return false }
  was_open = @sites[tripped].verdict.already_open.has(device) and 0 <= device < @sites.size
  (was_open and not @is_open(device)) or @has_stopped_counting(tripped, device)
}

spec fn Simulation.is_spared(self, section: Int) -> Bool {
  is_clear = every device in 0..@sites.size {
    if @feeds(device, section) {
      not any tripped in 0..@sites.size { @needs_open(tripped, device) }
    }
  }

  was_judged = every device in 0..@sites.size {
    if @feeds(device, section) {
      not any tripped in 0..@sites.size { @is_judged_afresh(tripped, device) }
    }
  }

  is_clear and (was_judged or @would_be_lit_now(section))
}

// Whether no device below `top`, on the way down to this section, is open.
spec fn Simulation.is_all_closed_between(self, top: Int, section: Int) -> Bool {
  every device in 0..@sites.size {
    if device > top and @feeds(device, section) { not @is_open(device) }
  }
}

spec fn Simulation.is_beyond_switch(self, section: Int) -> Bool {
  any device in 0..@sites.size { @feeds(device, section) and @is_switched_off(device) }
}

// Whether a cut names the section's nearest open device, and gives the right cause.
spec fn Simulation.explains(self, cut: Cut, section: Int) -> Bool {
  is_nearest = @feeds(cut.device, section)
    and @is_open(cut.device)
    and @is_all_closed_between(cut.device, section)
  is_nearest
    and (cut.cause is :too_soon) == (@is_spared(section) and not @is_beyond_switch(section))
    and (cut.cause is not :switched_off or @is_beyond_switch(section))
    and (@tripped_too_soon(cut.device)
      or (cut.cause is :switched_off) == @is_switched_off(cut.device))
}

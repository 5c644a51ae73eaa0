// Explains why each dark customer is dark.

part of breakers

pub type Cause =
  // They're beyond a device that had to clear a fault, or should have, so better grading would have
  // cut them off too, and no recloser would have brought them back or saved their fuse. The fault
  // may have gone since.
  | fault
  // They're beyond a device that was opened by hand.
  | switched_off
  // They'd have a supply, but for devices that tripped too soon. The curves of a recloser's later
  // attempts aren't forecast, so it's counted on even if one of those would have locked it out.
  // Which device would have acted first is forecast from one instant's currents, so with several
  // faults, this cause or `fault` may be wrong.
  | too_soon

pub data Cut {
  // The nearest open device, going toward the source.
  device: Int,
  cause: Cause,
  // Whether every open device on the way is a recloser that's waiting to try again.
  will_reclose: Bool,
}

pub data Outage { customer: Int, cut: Cut }

// The customers who have no supply now, in order, each with the reason.
export fn Simulation.outages(self) -> List<Outage> {
  // They're exactly those with no closed path to a source.
  claim result.map(outage => outage.customer)
    == range_list(0, @customers.size).filter(customer => not @has_supply(customer))

  // Each has their nearest open device. They're cut off too soon just if no device on the way had
  // to trip, should have tripped (unless it has stopped counting) or is switched off. Beyond one
  // that has stopped counting or has closed since, the faults as they are now must leave them lit.
  claim every outage in result {
    @customers.get(outage.customer) is some(section) and @explains(outage.cut, section)
  }

  // Whoever is cut off too soon would have been left lit by the devices nearer the faults, or
  // brought back by their reclosing.
  claim every outage in result {
    if outage.cut.cause is :too_soon {
      @customers.get(outage.customer) is some(section) and @is_to_blame(outage.cut.device, section)
    }
  }

  cuts = @cuts()
  @dark_customers().map(customer => {
    cut = cuts[@customers[customer]] else panic("a dark section has an open device above it")
    Outage { customer, cut }
  })
}

// Says for each section what has cut it off, if anything has.
fn Simulation.cuts(self) -> List<Cut?> {
  claim result.size == @sites.size
  claim every at, found in result {
    if found is some(cut) { @explains(cut, at) }
  }

  is_spared = @spared_sections()
  var cuts = List<Cut?>()
  for at, site in @sites {
    invariant cuts.size == at
    invariant every done, found in cuts {
      if found is some(cut) { @explains(cut, done) } else { @is_all_closed_between(-1, done) }
    }

    upstream = if @network.sections[at].feed is :section(above) { cuts[above] } else { none }
    cuts.push(site.cut(at, upstream, is_spared[at]))
  }

  cuts
}

// What has cut this section off, given what has cut off the one that feeds it.
fn Site.cut(self, at: Int, upstream: Cut?, is_spared: Bool) -> Cut? {
  if @gear is some(gear) and not gear.position.conducts() {
    return Cut {
      device: at,
      cause: cause_of(gear.position, @verdict.beaten, upstream?.cause, is_spared),
      will_reclose: gear.position is :waiting(_) and (upstream?.will_reclose else true),
    }
  }

  upstream.map(cut => Cut { ..cut, cause: cause_of(:closed, [], cut.cause, is_spared) })
}

// The nearest open device that's switched off or had to trip gives the cause. If only hasty ones
// are open, they're blamed unless the section would be dark anyway.
fn cause_of(position: Position, beaten: [Int], upstream: Cause?, is_spared: Bool) -> Cause {
  if position is :switched_off { return :switched_off }
  if not position.conducts() and beaten.is_empty() { return :fault }
  if upstream is some(cause) and cause is not :too_soon { return cause }
  if is_spared { :too_soon } else { :fault }
}

// Says for each section whether it's clear of every device that had to trip, or should have.
fn Simulation.spared_sections(self) -> List<Bool> {
  claim result.size == @sites.size
  claim every at, is_spared in result { is_spared == @is_spared(at) }

  var has_to_open = Set<Int>(), judged_afresh = Set<Int>()
  for at, site in @sites {
    invariant every device: Int {
      has_to_open.has(device) == any tripped in 0..at { @needs_open(tripped, device) }
    }

    invariant every device: Int {
      judged_afresh.has(device) == any tripped in 0..at { @is_judged_afresh(tripped, device) }
    }

    if not site.trip_opens() { continue }
    if site.verdict.beaten.is_empty() { has_to_open.add(at) }
    stopped = @devices_that_stopped_counting(at)
    has_to_open.extend(site.verdict.beaten.filter(below => not stopped.has(below)))
    judged_afresh.add_all(stopped)
    judged_afresh.extend(site.verdict.already_open.filter(below => @conducts(below)))
  }

  is_spared = @clear_of(has_to_open)
  if judged_afresh.is_empty() { return is_spared }

  // The verdicts took those devices to be open, so they didn't weigh the faults beyond them.
  was_judged = @clear_of(judged_afresh)
  would_be_lit = @network.live_sections(closed_if_graded(@network, @scene_without_haste()))
  List.filled_by(@sites.size, at => is_spared[at] and (was_judged[at] or would_be_lit[at]))
}

// Of the devices that this one beat, those that no longer count against their customers.
fn Simulation.devices_that_stopped_counting(self, tripped: Int) -> Set<Int> {
  require 0 <= tripped < @sites.size
  claim every device: Int { result.has(device) == @has_stopped_counting(tripped, device) }

  var devices = Set<Int>()
  reclosings = @sites[tripped].verdict.reclosings
  for at, found in reclosings {
    invariant every device: Int {
      if devices.has(device) { @has_stopped_counting(tripped, device) }
    }

    invariant every done in 0..at {
      if @has_outlasted_arcs(@sites[tripped].verdict.instant(), reclosings[done].recloser) {
        every device in reclosings[done].brings_back { devices.has(device) }
      }
    }

    site = @sites[found.recloser]
    if site.conducts() and not site.trip_opens() and found.arcs.all(arc => @has_gone_out(arc)) {
      devices.extend(found.brings_back)
    }
  }

  devices
}

fn Simulation.has_gone_out(self, fault: NumberedFault) -> Bool {
  claim result == @shows_going_out(fault)

  @sites.get(fault.section)?.went_out.get(fault.number) == true
}

fn Simulation.conducts(self, section: Int) -> Bool {
  @sites.get(section) is some(site) and site.conducts()
}

// Says for each section whether none of these is on its way to the source.
fn Simulation.clear_of(self, sections: Set<Int>) -> List<Bool> {
  claim result.size == @sites.size
  claim every at, is_clear in result {
    is_clear == every top in 0..@sites.size { not (sections.has(top) and @feeds(top, at)) }
  }

  var is_clear = List<Bool>()
  for at, section in @network.sections {
    is_fed = if section.feed is :section(above) { is_clear[above] } else { true }
    is_clear.push(is_fed and not sections.has(at))
  }

  is_clear
}

// The network as it is now, but with the devices that tripped too soon closed again.
fn Simulation.scene_without_haste(self) -> Scene {
  claim @has_faults_and_curves_of(result)
  claim every at, is_closed in result.is_closed {
    is_closed == (not @sites[at].is_open() or @tripped_too_soon(at))
  }

  @scene(@sites.map(site => site.conducts() or site.tripped_too_soon()))
}

fn Site.trip_opens(self) -> Bool { @gear is some(gear) and gear.position.trip_opens() }
fn Site.tripped_too_soon(self) -> Bool { @trip_opens() and not @verdict.beaten.is_empty() }

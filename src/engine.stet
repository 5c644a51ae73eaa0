// The clock jumps from one deadline to the next, since the currents are steady in between.

part of breakers

// Returns when something will next happen by itself, or none if the network has settled.
export fn Simulation.next_event_at(self) -> Time? {
  claim if result is some(time) { time >= @now }
  claim every site in @sites {
    if site.gear is some(gear) and gear.due() is some(due) { (result else end_of_time) <= due }
  }

  var first = end_of_time
  for at, site in @sites {
    invariant every done in 0..at {
      if @sites[done].gear is some(gear) and gear.due() is some(due) { first <= due }
    }

    if site.gear is some(gear) and gear.due() is some(due) { first = min(first, due) }
    if site.fault?.goes_out_at is some(due) { first = min(first, due) }
  }

  if first < @now { panic("no deadline is set in the past") }
  Time.of(first)
}

fn Simulation.play_until(edit self, until: Time) {
  require @now <= until
  claim @now == until
  claim if (old self).knows_what_is_live() { @knows_what_is_live() }
  claim every site in @sites {
    if site.gear is some(gear) and gear.due() is some(due) { until < due }
  }

  while @next_event_at() is some(due) and due <= until {
    @now = due
    @play_instant()
  }

  @now = until
}

// All that's due acts before any current changes, so in a tie both devices trip.
fn Simulation.play_instant(edit self) {
  claim @knows_what_is_live()

  for section in 0..@sites.size { @act(section) }
  @update_currents()
}

fn Simulation.operate(edit self, section: Int, operation: Operation) fails Problem {
  claim if succeeds { @knows_what_is_live() }

  // Every other device that's open for good stays so.
  claim every other in 0..@sites.size {
    if other != section
        and (old self).position_at(other) is some(:blown | :locked_out | :switched_off) {
      @position_at(other) == (old self).position_at(other)
    }
  }

  if not @network.has(section) { fail :no_such_section(section) }
  edit gear = @sites[section].gear else fail :no_device(section)
  what = gear.operate(@now, operation)
  @record.push(Event { at: @now, section, what })
  @play_what_follows()
}

// Nothing opens or closes, so the currents stay as they are.
fn Simulation.set_blocked(edit self, section: Int, is_blocked: Bool) fails Problem {
  if not @network.has(section) { fail :no_such_section(section) }
  edit gear = @sites[section].gear else fail :no_recloser(section)
  has_locked_out = gear.set_blocked(is_blocked)
  @record.push(Event { at: @now, section, what: if is_blocked { :blocked } else { :unblocked } })
  if has_locked_out { @record.push(Event { at: @now, section, what: :locked_out }) }
}

// Plays whatever follows at once from what the trainer just did.
fn Simulation.play_what_follows(edit self) {
  claim @knows_what_is_live()

  @update_currents()
  @play_until(@now)
}

fn Simulation.end_fault(edit self, section: Int, went_out: Bool) {
  require 0 <= section < @sites.size

  edit site = @sites[section]
  site.fault = none
  site.went_out.push(went_out)
  @record.push(Event {
    at: @now,
    section,
    what: if went_out { :fault_went_out } else { :fault_repaired },
  })
}

fn Simulation.act(edit self, section: Int) {
  require 0 <= section < @sites.size

  // Every trip is judged, on the supply, the faults and the curves of its own instant.
  claim if @has_tripped(section) and not (old self).has_tripped(section) {
    scene = @sites[section].verdict.instant()
    @has_faults_and_curves_of(scene) and scene.is_closed == @sites.map(site => site.is_live)
  }

  if @sites[section].fault?.goes_out_at is some(due) and due <= @now {
    @end_fault(section, went_out: true)
  }

  edit gear = @sites[section].gear else return
  what = gear.act(@now) else return
  @record.push(Event { at: @now, section, what })
  if what is :tripped(_) { @judge_trip(section) }
}

fn Simulation.judge_trip(edit self, section: Int) {
  require 0 <= section < @sites.size

  // `act` claims this too, and is much quicker to prove with it.
  claim @has_faults_and_curves_of(@sites[section].verdict.instant())
    and @sites[section].verdict.instant().is_closed == @sites.map(site => site.is_live)

  // The record names each device that it should have waited for, and no other.
  claim @record
    == old @record + @sites[section].verdict.beaten.map(below => Event {
      at: @now,
      section,
      what: :too_soon(below),
    })

  // Another device may have opened in this same instant, but `is_live` still has the network that
  // caused the trip.
  verdict = judge(@network, section, @scene(@sites.map(site => site.is_live)))
  for below in verdict.beaten {
    @record.push(Event { at: @now, section, what: :too_soon(below) })
  }

  @sites[section].verdict = verdict
}

fn Simulation.update_currents(edit self) {
  claim @knows_what_is_live()

  is_closed = @closed_sections()
  is_live = @network.live_sections(is_closed)
  for section, current in fault_currents(@network, is_closed, @shunts()) {
    invariant every at, site in @sites {
      site.is_open() != is_closed[at] and (at >= section or site.is_live == is_live[at])
    }

    @sense(section, current, is_live[section])
  }
}

fn Simulation.sense(edit self, section: Int, current: Current, is_live: Bool) {
  require 0 <= section < @sites.size
  claim @sites.size == (old @sites).size
  claim every at, site in @sites {
    site.is_open() == (old @sites)[at].is_open()
      and site.is_live == if at == section { is_live } else { (old @sites)[at].is_live }
  }

  edit site = @sites[section]
  (site.current, site.is_live) = (current, is_live)
  if edit site.fault is some(fault) { fault.sense(@now, is_live) }
  edit gear = site.gear else return
  changes = gear.sense(@now, current, is_live)
  @record_timing(section, changes)
}

fn Simulation.record_timing(edit self, section: Int, changes: [Happening]) {
  proved require every what in changes { what is :picked_up(_) | :dropped_out(_) }
  claim identical(@sites, old @sites)

  for what in changes { @record.push(Event { at: @now, section, what }) }
}

// The faults and curves as they are now, with just these sections closed.
fn Simulation.scene(self, take is_closed: List<Bool>) -> Scene {
  require is_closed.size == @sites.size
  claim result.is_closed == is_closed and @has_faults_and_curves_of(result)

  // One pass fills all the lists, since a large network's sites don't fit in the cache.
  var thresholds = List.filled(@sites.size, Threshold {})
  var outlooks = List.filled(@sites.size, Outlook {})
  var faults = List<NumberedFault>()
  for at, site in @sites {
    if site.fault is some(active) {
      faults.push(NumberedFault { section: at, number: site.went_out.size, fault: active.fault })
    }

    if site.gear is some(gear) {
      thresholds[at] = gear.threshold()
      outlooks[at] = gear.outlook(@now)
    }
  }

  Scene { is_closed, thresholds, outlooks, faults }
}

fn Simulation.closed_sections(self) -> List<Bool> { @sites.map(site => site.conducts()) }

fn Simulation.shunts(self) -> List<Shunt?> { @sites.map(site => site.fault?.fault.shunt()) }

// Plays electrical faults against the relays, fuses and reclosers of a branching network.

// A panic would end the trainer, so every index and sum has to be proved.
must only panic explicitly

part src/engine, src/outages, src/rules

import ./src/currents { Current, fault_currents }
import ./src/device { Device }
import ./src/element { Threshold }
import ./src/event { Event, Happening, Trip }
import ./src/fault { ActiveFault, Fault, NumberedFault, Shunt }
import ./src/gear { Gear, Operation, Outlook, Position }
import ./src/grading { closed_if_graded, would_stay_lit }
import ./src/network {
  Network, Section, has_closed_path, is_beyond, is_fed_through, is_radial_network,
}
import ./src/problem { Problem }
import ./src/reclosing { is_live_beyond, lists_reclosings, would_bring_back }
import ./src/scene { Scene }
import ./src/timer { Progress, Time, end_of_time }
import ./src/verdict { Verdict, judge }

// One lesson's network, and all that has happened to it.
//
// The C header lists the `every method` claims below as "not proved". They are proved, but method
// by method, and a release is refused if any method breaks one. README.md says how to check that.
pub type Simulation {
  network: Network,
  // Each customer's section.
  customers: List<Int>,
  // What each section holds.
  sites: List<Site>,
  now: Time = 0s,
  record: List<Event> = [],
}
  claim @sites.size == @network.sections.size
  claim every section in @customers { 0 <= section < @sites.size }
  claim every site in @sites {
    if site.gear is some(gear) { gear.was_set_by(@now) }
  }
  // The record is in order of time, and has nothing from the future.
  claim every at, event in @record {
    event.at <= @now and (at == 0 or @record[at - 1].at <= event.at)
  }
  // Each trip in the record satisfied the curve of the element that made it, so none was at a
  // current whose curve time is "never".
  claim every event in @record {
    if event.what is :tripped(trip) {
      device_on(@sites, event.section) is some(device) and satisfies_curve(device, trip, event.at)
    }
  }
  // The record never shows a recloser using more attempts than it's allowed.
  claim every section, site in @sites {
    if site.gear is some(gear) {
      attempts_shown(@record, section) == gear.attempts_used
        and gear.attempts_used <= gear.device.attempts().size
    }
  }
  // From a sensitive trip until the record shows it closed by hand, a device is opening or locked
  // out.
  claim every section, site in @sites {
    if site.gear is some(gear) and awaits_a_hand(@record, section) {
      gear.is_locking_out() and gear.position is :clearing(_) | :locked_out
    }
  }
  // A device is blocked from when the record shows it blocked until it shows it unblocked.
  claim every section, site in @sites {
    shows_blocked(@record, section) == (site.gear is some(gear) and gear.is_blocked)
  }
  // The record never shows a recloser closing by itself while it's blocked.
  claim not recloses_while_blocked(@record)
  // Each site knows how its faults ended, as the record has it.
  claim every section, site in @sites { site.went_out == fault_endings(@record, section) }
  // Each verdict is true of the instant that it judged.
  claim every section, site in @sites { site.verdict.is_fair(@network, section) }
  claim every section, site in @sites {
    verdict = site.verdict
    lists_reclosings(verdict.reclosings, @network, verdict.instant(), section, verdict.beaten)
  }
  // The network and the settings never change, and the record only grows.
  claim every method {
    @network.sections == old @network.sections
      and @customers == old @customers
      and (old @record).is_prefix_of(@record)
  }
  claim every method {
    every section in 0..@sites.size {
      identical(device_on(@sites, section), device_on(old @sites, section))
    }
  }
  // Between calls, the sections marked live are exactly those with a closed path to a source.
  claim every pub method {
    if (old self).knows_what_is_live() { @knows_what_is_live() }
  }
  // A request that's refused changes nothing.
  claim every method {
    if fails { identical(self, old self) }
  }
  // A blown fuse stays blown until it's replaced.
  claim every method except [replace_fuse, operate] {
    every section in 0..@sites.size {
      if (old self).is_blown(section) { @is_blown(section) }
    }
  }
  // A device that was opened by hand never closes by itself.
  claim every method except [close_device, operate] {
    every section in 0..@sites.size {
      if (old self).is_switched_off(section) { @is_switched_off(section) }
    }
  }
  // Nor does one that has locked out.
  claim every method except [close_device, operate] {
    every section in 0..@sites.size {
      if (old self).is_locked_out(section) { @is_locked_out(section) }
    }
  }
  // Nothing but a request blocks or unblocks a recloser.
  claim every method except [block_recloser, unblock_recloser, set_blocked] {
    every section in 0..@sites.size { @is_blocked(section) == (old self).is_blocked(section) }
  }

type Site {
  gear: Gear? = none,
  fault: ActiveFault? = none,
  // For each fault that has ended here, true if it went out by itself and false if it was repaired.
  went_out: List<Bool> = [],
  current: Current = Current {},
  is_live: Bool = true,
  // How its device's last trip was judged.
  verdict: Verdict = Verdict.blank(),
}

fn Site.conducts(self) -> Bool {
  if @gear is some(gear) { gear.position.conducts() } else { true }
}

// Starts a lesson at time zero, with no faults and every device closed and at rest. `customers` has
// the section of each customer, who is known by their position in that list.
export fn Simulation.new(sections: [Section], devices: [Device], customers: [Int]) -> Simulation
    fails Problem {
  // Every valid network and setting is accepted, and no other.
  claim succeeds
    == (is_radial_network(sections)
      and can_be_fitted(devices, sections.size)
      and every section in customers { 0 <= section < sections.size })

  claim if succeeds {
    result.network.sections == sections and result.customers == customers
  }

  claim if succeeds {
    every device in devices {
      identical(device_on(result.sites, device.section), some(device))
    }
  }

  claim if succeeds { result.knows_what_is_live() }
  claim if succeeds {
    every section in 0..sections.size { not result.is_blocked(section) }
  }

  network = Network.new(sections)
  if customers.find_where(section => not network.has(section)) is some(customer) {
    fail :stray_customer(customer)
  }

  var sites = List.filled(sections.size, Site {})
  for at, device in devices {
    invariant every section, site in sites {
      (site.gear is not none) == any earlier in 0..at { devices[earlier].section == section }
    }

    if not network.has(device.section) { fail :no_such_section(device.section) }
    if sites[device.section].gear is not none { fail :two_devices(device.section) }
    sites[device.section].gear = Gear.new(device)
  }

  Simulation { network, customers, sites }
}

// ## Playing

// Moves the clock on, and plays all that happens up to and including the new time.
export fn Simulation.advance(edit self, span: Duration) fails Problem {
  claim succeeds == (span >= 0s and old @now + span < end_of_time)
  claim if succeeds { @now == old @now + span }

  // No device is left untripped once the curve of any of its elements is satisfied.
  claim every site in @sites {
    if succeeds and site.gear is some(gear) and gear.position is :closed {
      not gear.has_run_out(@now)
    }
  }

  if span < 0s { fail :bad_span }
  @play_until(Time.of(@now + span) else fail :bad_span)
}

// Puts a fault on a section that has none.
export fn Simulation.apply_fault(edit self, section: Int, fault: Fault) fails Problem {
  spec has_bad_delay = fault.persistence is :transient(time) and time < 0s
  spec is_valid = fault.resistance_milliohms >= 0 and not has_bad_delay
  claim succeeds == (@network.has(section) and not (old self).has_fault(section) and is_valid)

  if not @network.has(section) { fail :no_such_section(section) }
  if @sites[section].fault is not none { fail :already_faulted(section) }
  if fault.persistence is :transient(time) and time < 0s { fail :bad_delay(section) }
  if fault.resistance_milliohms < 0 { fail :negative_fault_resistance(section) }
  @sites[section].fault = ActiveFault { fault }
  @record.push(Event { at: @now, section, what: :fault_applied })
  @play_what_follows()
}

// Removes a fault. Any device that it opened stays open.
export fn Simulation.repair_fault(edit self, section: Int) fails Problem {
  claim succeeds == (old self).has_fault(section)

  // A repair is never taken for an arc going out.
  claim if succeeds {
    @record.get((old @record).size) == Event { at: old @now, section, what: :fault_repaired }
  }

  if not @network.has(section) { fail :no_such_section(section) }
  if @sites[section].fault is none { fail :no_fault(section) }
  @end_fault(section, went_out: false)
  @play_what_follows()
}

// Opens a breaker or pulls a fuse. A recloser that was waiting to try again no longer will.
export fn Simulation.open_device(edit self, section: Int) fails Problem {
  claim succeeds == ((old self).position_at(section) is some(:closed | :waiting(_)))
  claim if succeeds { @is_switched_off(section) }

  @operate(section, :open)
}

// Closes any open device but a blown fuse. It keeps its heat or timing, and its count of attempts.
export fn Simulation.close_device(edit self, section: Int) fails Problem {
  claim succeeds
    == ((old self).position_at(section) is some(:waiting(_) | :locked_out | :switched_off))

  // No other device that was opened by hand is closed.
  claim every other in 0..@sites.size {
    if other != section and (old self).is_switched_off(other) { @is_switched_off(other) }
  }

  // Nor is any other that has locked out.
  claim every other in 0..@sites.size {
    if other != section and (old self).is_locked_out(other) { @is_locked_out(other) }
  }

  @operate(section, :close)
}

// Puts a cold fuse in place of a blown one, and closes it.
export fn Simulation.replace_fuse(edit self, section: Int) fails Problem {
  claim succeeds == (old self).is_blown(section)

  // No other fuse is mended.
  claim every other in 0..@sites.size {
    if other != section and (old self).is_blown(other) { @is_blown(other) }
  }

  @operate(section, :replace_fuse)
}

// Blocks a recloser, so that it locks out when it next opens after a trip, whatever attempts it has
// left. If it's waiting to try again, it locks out at once. It can still be worked by hand.
//
// A recloser upstream can still trip first, and close onto the crew. Block each one on the way to
// the source.
export fn Simulation.block_recloser(edit self, section: Int) fails Problem {
  spec was_waiting = (old self).position_at(section) is some(:waiting(_))
  claim succeeds == (@has_recloser(section) and not (old self).is_blocked(section))

  // It cuts a dead time short, and moves no other device.
  claim every at in 0..@sites.size {
    if succeeds and at == section {
      @is_blocked(at)
        and if was_waiting {
          @is_locked_out(at)
        } else {
          @position_at(at) == (old self).position_at(at)
        }
    } else {
      @is_blocked(at) == (old self).is_blocked(at)
        and @position_at(at) == (old self).position_at(at)
    }
  }

  // The record shows the block, and then any lockout.
  claim if succeeds {
    block = Event { at: @now, section, what: :blocked }
    lockout = Event { at: @now, section, what: :locked_out }
    @record == if was_waiting { old @record + [block, lockout] } else { old @record + [block] }
  }

  @set_blocked(section, is_blocked: true)
}

// Ends a recloser's block. That closes nothing, so one that has locked out stays so.
export fn Simulation.unblock_recloser(edit self, section: Int) fails Problem {
  claim succeeds == (old self).is_blocked(section)

  // It ends just that block, and moves no device.
  claim every at in 0..@sites.size {
    @is_blocked(at) == (at != section and (old self).is_blocked(at))
      and @position_at(at) == (old self).position_at(at)
  }

  claim if succeeds {
    @record == old @record + [Event { at: @now, section, what: :unblocked }]
  }

  @set_blocked(section, is_blocked: false)
}

// ## Looking

export fn Simulation.clock(self) -> Time { @now }

// All that has happened so far, in order. It's borrowed until the simulation next changes.
export fn Simulation.events(self) -> [Event] { @record }

// The customers who have no supply now, in order.
export fn Simulation.dark_customers(self) -> List<Int> {
  // They're exactly those with no closed path to a source.
  claim result == range_list(0, @customers.size).filter(customer => not @has_supply(customer))

  is_live = @network.live_sections(@closed_sections())
  var dark = List<Int>()
  for customer, section in @customers {
    if not is_live[section] { dark.push(customer) }
  }

  dark
}

// What the diagram shows for a section.
pub data Reading {
  is_live: Bool,
  // The largest of its three phases' currents.
  amps: Int,
  has_fault: Bool,
  device: DeviceReading?,
  // The current in its earth return.
  earth_amps: Int = 0,
}

pub data DeviceReading {
  position: Position,
  // Its phase element's progress, or a fuse's heat.
  progress: Progress,
  attempts_used: Size,
  // Each of these is zero if it has no such element.
  earth_progress: Progress = 0,
  sensitive_progress: Progress = 0,
  // Only a recloser is ever blocked.
  is_blocked: Bool = false,
}

export fn Simulation.reading(self, section: Int) -> Reading fails Problem {
  claim succeeds == @network.has(section)
  claim if succeeds and @knows_what_is_live() { result.is_live == @is_supplied(section) }
  claim if succeeds {
    (result.device?.is_blocked else false) == @is_blocked(section)
  }

  site = @sites.get(section) else fail :no_such_section(section)
  proof live_means_supplied(self, section)
  device = site.gear.map(gear => DeviceReading {
    position: gear.position,
    progress: gear.progress_at(:phase, @now),
    earth_progress: gear.progress_at(:earth, @now),
    sensitive_progress: gear.progress_at(:sensitive, @now),
    attempts_used: gear.attempts_used,
    is_blocked: gear.is_blocked,
  })

  Current { amps, earth_amps } = site.current
  Reading { is_live: site.is_live, amps, earth_amps, has_fault: site.fault is not none, device }
}

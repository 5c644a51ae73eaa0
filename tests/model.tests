// A slow model of the rules, which counts off every microsecond and keeps no deadlines. It shares
// only types with the library, and only reads curves that are made of steps.

import /breakers { Cause, Cut }
import /src/currents { Current }
import /src/curve { Curve }
import /src/device { Device, Mechanism }
import /src/element { Element }
import /src/event { Dropout, Event, Happening, Pickup, Trip }
import /src/fault { Fault, Shunt }
import /src/mesh { mesh_currents, path_up }
import /src/network { Section }
import /src/timer { Progress, Timer, end_of_time }

pub type State = closed | clearing | waiting | blown | locked_out | switched_off

// What one element remembers.
pub data Disc {
  heat: F64 = 0.0,
  is_timing: Bool = false,
  // Its current, the tick at which its time to trip last changed, and the heat that it had then.
  amps: Int = 0,
  steady_since: Int = 0,
  earlier_heat: F64 = 0.0,
}

const elements: List<Element> = [:phase, :earth, :sensitive]
const never_ticks = end_of_time.micros()

// A device's trip, and how many ticks away that and its opening are.
pub data Plan { element: Element, has_tripped: Bool, trips_in: Int, opens_in: Int }

pub data Unit {
  device: Device,
  state: State = :closed,
  ticks_left: Int = 0,
  discs: [Disc; 3] = [Disc {}; 3],
  tripped_by: Element? = none,
  used: Int = 0,
  is_blocked: Bool = false,
  healthy_ticks: Int = 0,
  // The devices that its last trip should have waited for, and the sections that were live then.
  beaten: List<Int> = [],
  was_live: List<Bool> = [],
  // The faults that were live then, each device's remaining dead times, the trip that each had made
  // or was due to, and the record's length.
  live_faults: Map<Int, Fault> = Map(),
  dead_times: List<List<Duration>> = [],
  plans: List<Plan?> = [],
  recorded: Int = 0,
}

pub data Burning { fault: Fault, dead_ticks: Int = 0 }

pub data Model {
  sections: List<Section>,
  units: Map<Int, Unit>,
  faults: Map<Int, Burning> = Map(),
  is_live: List<Bool> = [],
  currents: List<Current> = [],
  now: Int = 0,
  record: List<Event> = [],
}

pub fn Model.note(edit self, section: Int, what: Happening) {
  @record.push(Event { at: @now * 1us, section, what })
}

fn Model.currents_with(self, is_closed: [Bool]) -> List<Current> {
  shunts = List.filled_by(@sections.size, at => @faults.get(at).map(burning => {
    Shunt { kind: burning.fault.kind, milliohms: burning.fault.resistance_milliohms }
  }))

  mesh_currents(@sections, is_closed, shunts)
    .map(exact => Current { amps: nearest(exact.amps), earth_amps: nearest(exact.earth_amps) })
}

fn nearest(amps: F64) -> Int { amps.round().to_int() else panic("a current is finite") }

fn progress_of(heat: F64) -> Progress { (heat * 1e9).round().to_int_clamped(0, 1_000_000_000) }

fn Model.state_of(self, section: Int) -> State { @units.get(section)?.state else :closed }
fn Model.conducts(self, section: Int) -> Bool { @state_of(section) is :closed | :clearing }

fn Model.has_closed_path(self, section: Int) -> Bool {
  path_up(@sections, section).all(at => @conducts(at))
}

pub fn Unit.disc(self, element: Element) -> Disc { @discs[Int(element)] }

fn amps_for(element: Element, current: Current) -> Int {
  if element is :phase { current.amps } else { current.earth_amps }
}

fn Unit.curve(self, element: Element, used: Int) -> read Curve? {
  if @device.mechanism is :recloser(recloser) and used > 0 {
    attempt = recloser.attempts[used - 1]
    if element is :phase { return attempt.curve }
    if element is :earth and attempt.earth_curve is not none { return attempt.earth_curve }
  }

  match (element, @device.mechanism) {
    (:phase, _) => @device.curve
    (:earth, :relay(relay)) => relay.earth_curve
    (:earth, :recloser(recloser)) => recloser.earth_curve
    (:sensitive, :relay(relay)) => relay.sensitive_curve
    (:sensitive, :recloser(recloser)) => recloser.sensitive_curve
    (_, :fuse(_)) => none
  }
}

fn ticks_on(curve: Curve, amps: Int) -> Int? {
  :points(points) = curve else panic("the model only reads steps")
  points.filter(point => amps >= point.amps).map(point => point.time.micros()).min()
}

fn Unit.ticks_to_trip(self, element: Element, amps: Int) -> Int? {
  ticks_on(try @curve(element, @used), amps)
}

fn Unit.is_below_every_pickup(self) -> Bool {
  attempts = if @device.mechanism is :recloser(recloser) { recloser.attempts.size } else { 0 }
  for used in 0..=attempts {
    for element in elements {
      curve = @curve(element, used) else continue
      if ticks_on(curve, @disc(element).amps) is not none { return false }
    }
  }

  true
}

// The dead times of the attempts that it has left, short of any that's "never". A sensitive trip
// leaves it none, and so does a block.
fn Unit.dead_times_left(self) -> List<Duration> {
  :recloser(recloser) = @device.mechanism else return []
  if @is_blocked or (@state is :clearing and @tripped_by == :sensitive) { return [] }
  times = recloser.attempts[@used..].map(attempt => attempt.dead_time)
  times[..times.find(end_of_time) else times.size]
}

fn Disc.rest(edit self, ticks: F64, mechanism: Mechanism) {
  match mechanism {
    :fuse(fuse) => @heat *= (-ticks / F64(fuse.cooling_time.micros())).exp()
    :relay(relay) => @unwind(ticks, relay.reset_time)
    :recloser(recloser) => @unwind(ticks, recloser.reset_time)
  }
}

fn Disc.unwind(edit self, ticks: F64, reset_time: Duration) {
  @heat = if reset_time == 0s { 0.0 } else { max(@heat - ticks / F64(reset_time.micros()), 0.0) }
}

// Lets one tick pass, or with 0, just restarts the counts that a change has interrupted.
fn Model.count(edit self, ticks: Int) {
  @now += ticks
  for at, edit burning in @faults {
    burning.dead_ticks = if @is_live[at] { 0 } else { burning.dead_ticks + ticks }
  }

  for at, edit unit in @units {
    for element in elements {
      needed = unit.ticks_to_trip(element, unit.disc(element).amps)
      edit disc = unit.discs[Int(element)]
      if needed is some(all) {
        if all < never_ticks { disc.heat = min(disc.heat + F64(ticks) / F64(all), 1.0) }
      } else {
        disc.rest(F64(ticks), unit.device.mechanism)
      }
    }

    is_healthy = unit.state is :closed and @is_live[at] and unit.is_below_every_pickup()
    unit.healthy_ticks = if is_healthy { unit.healthy_ticks + ticks } else { 0 }
    unit.ticks_left -= ticks
  }
}

fn Unit.trip(edit self, element: Element, ticks: Int) -> Happening {
  (@state, @ticks_left, @tripped_by) = (:clearing, @device.clearing_time.micros(), element)
  disc = @disc(element)
  timer = Timer {
    since: disc.steady_since * 1us,
    head_start: progress_of(disc.earlier_heat),
    curve_time: ticks * 1us,
  }

  :tripped(Trip { element, amps: disc.amps, attempts_used: @used, timer })
}

fn Unit.react(edit self) -> Happening? {
  for element in [Element.sensitive, Element.earth, Element.phase] {
    disc = @disc(element)
    ticks = @ticks_to_trip(element, disc.amps) else continue
    has_run_out = ticks < never_ticks and disc.heat > 1.0 - 1e-12
    if @state is :closed and has_run_out { return @trip(element, ticks) }
  }

  match (@state, @device.mechanism) {
    (:closed, :recloser(recloser)) if @used > 0 => {
      if @healthy_ticks < recloser.reclaim_time.micros() { return none }
      @used = 0
      :reclaimed
    }
    (_, _) if @ticks_left > 0 => none
    (:clearing, :fuse(_)) => {
      @state = :blown
      :blown
    }
    (:clearing, :recloser(recloser)) if @dead_times_left() != [] => {
      (@state, @ticks_left) = (:waiting, recloser.attempts[@used].dead_time.micros())
      :opened
    }
    (:clearing, _) => {
      @state = :locked_out
      :locked_out
    }
    (:waiting, _) => {
      (@state, @used) = (:closed, @used + 1)
      :reclosed(@used)
    }
    else => none
  }
}

fn Burning.has_gone_out(self, is_live: Bool) -> Bool {
  @fault.persistence is :transient(time) and not is_live and @dead_ticks >= time.micros()
}

// Returns whether anything happened.
fn Model.react(edit self) -> Bool {
  recorded = @record.size
  for at in 0..@sections.size {
    if @faults.get(at) is some(burning) and burning.has_gone_out(@is_live[at]) {
      _ = @faults.swap_remove(at)
      @note(at, :fault_went_out)
    }

    edit unit = @units.get(at) else continue
    what = unit.react() else continue
    @note(at, what)
    if what is :tripped(_) { @judge(at) }
  }

  @record.size > recorded
}

fn Unit.carry(edit self, element: Element, amps: Int, now: Int) -> Happening? {
  ticks = @ticks_to_trip(element, amps)
  has_changed = ticks != @ticks_to_trip(element, @disc(element).amps)
  edit disc = @discs[Int(element)]
  if has_changed { (disc.steady_since, disc.earlier_heat) = (now, disc.heat) }
  disc.amps = amps
  was_timing = replace(edit disc.is_timing, ticks is not none)
  if @state is not :closed or disc.is_timing == was_timing { return none }
  if disc.is_timing { return :picked_up(Pickup { element, amps }) }
  :dropped_out(Dropout { element, progress: progress_of(disc.heat) })
}

// Plays all that follows at once from a change.
pub fn Model.settle(edit self) {
  loop {
    @is_live = List.filled_by(@sections.size, at => @has_closed_path(at))
    @currents = @currents_with(@is_live)
    for at in 0..@sections.size {
      for element in elements {
        edit unit = @units.get(at) else continue
        amps = amps_for(element, @currents[at])
        if unit.carry(element, amps, @now) is some(what) { @note(at, what) }
      }
    }

    @count(0)
    if not @react() { return }
  }
}

pub fn Model.tick(edit self) {
  @count(1)
  if @react() { @settle() }
}

// ## Blame

fn Model.is_beyond(self, section: Int, device: Int) -> Bool {
  section != device and path_up(@sections, section).has(device)
}

fn Unit.is_stuck(self) -> Bool { @device.clearing_time == end_of_time }

fn Unit.would_open(self, current: Current) -> Bool {
  not @is_stuck() and elements.any(element => {
    @ticks_to_trip(element, amps_for(element, current)) is some(ticks) and ticks < never_ticks
  })
}

fn Unit.is_timing_on_sensitive(self, current: Current) -> Bool {
  ticks = @ticks_to_trip(:sensitive, current.earth_amps) else return false
  ticks < never_ticks and not @is_stuck()
}

fn Model.counts_as_timing(self, section: Int, currents: [Current]) -> Bool {
  unit = @units.get(section) else return false
  is_slow_fuse = unit.device.mechanism is :fuse(_)
    and unit.ticks_to_trip(:phase, currents[section].amps) is some(ticks)
    and ticks > 60_000_000
  is_watched = path_up(@sections, section)
    .any(at => @units.get(at) is some(above) and above.is_timing_on_sensitive(currents[at]))
  unit.would_open(currents[section]) and not (is_slow_fuse and is_watched)
}

// The trip that's opening it, or else the one that's due first, unless it would never open.
fn Unit.plan(self) -> Plan? {
  if @is_stuck() or @state is not :closed | :clearing { return none }
  clearing = @device.clearing_time.micros()
  if @state is :clearing {
    element = try @tripped_by
    return Plan {
      element,
      has_tripped: true,
      trips_in: @ticks_left - clearing,
      opens_in: @ticks_left,
    }
  }

  due = [Element.sensitive, Element.earth, Element.phase].filter_map(element => {
    disc = @disc(element)
    ticks = try @ticks_to_trip(element, disc.amps)
    if ticks == never_ticks { return none }
    trips_in = nearest((F64(ticks) * (1.0 - F64(progress_of(disc.heat)) / 1e9) - 1e-6).ceil())
    Plan { element, has_tripped: false, trips_in, opens_in: trips_in + clearing }
  })

  due.min_by(plan => plan.trips_in)
}

// The devices that would open if each one waited for all those beyond it.
fn Model.opened_if_graded(self, is_closed: [Bool]) -> List<Int> {
  var opened = List<Int>()
  loop {
    currents =
      @currents_with(List.filled_by(@sections.size, at => is_closed[at] and not opened.has(at)))
    timing = @units.keys().filter(at => @counts_as_timing(at, currents))
    if timing.is_empty() { return opened.sorted() }
    opened += timing.filter(at => not timing.any(other => @is_beyond(other, at)))
  }
}

fn Model.judge(edit self, tripped: Int) {
  opened = @opened_if_graded(@is_live)
  goes_dark = path_up(@sections, tripped).any(at => opened.has(at))
  beaten = opened.filter(at => not goes_dark and @is_beyond(at, tripped))
  for at in beaten { @note(tripped, :too_soon(at)) }
  dead_times = List.filled_by(@sections.size, at => @units.get(at)?.dead_times_left() else [])
  plans = List.filled_by(@sections.size, at => @units.get(at)?.plan())
  live_faults =
    @faults.filter_map((at, burning) => if @is_live[at] { (at, burning.fault) } else { none })
  edit unit = @units.get(tripped) else panic("only a device trips")
  (unit.beaten, unit.was_live) = (beaten, @is_live)
  (unit.live_faults, unit.dead_times) = (Map.of_pairs(live_faults), dead_times)
  (unit.plans, unit.recorded) = (plans, @record.size)
}

fn Unit.has_tripped(self) -> Bool { @state is :clearing | :waiting | :blown | :locked_out }

fn Model.would_be_lit_now(self, path: [Int]) -> Bool {
  is_closed = List.filled_by(@sections.size, at => {
    @conducts(at) or (@units.get(at) is some(unit) and unit.has_tripped() and unit.beaten != [])
  })

  opened = @opened_if_graded(is_closed)
  path.all(at => is_closed[at] and not opened.has(at))
}

// Whether the fault that a section had after this many events has gone out by itself.
fn Model.has_gone_out(self, section: Int, recorded: Int) -> Bool {
  ending = @record[recorded..].first_where(event => {
    event.section == section and event.what is :fault_went_out | :fault_repaired
  })

  ending?.what == :fault_went_out
}

fn Model.plans_beyond(self, hasty: Unit, device: Int) -> List<Plan> {
  @units.keys().filter(at => @is_beyond(at, device)).filter_map(at => hasty.plans[at])
}

// Whether a device would have brought its customers back, after one of these dead times.
fn Model.would_have_reclosed(self, hasty: Unit, device: Int, dead_times: [Duration]) -> Bool {
  faults = hasty.live_faults.entry_list().filter(fault => path_up(@sections, fault.key).has(device))
  has_attempt = dead_times.any(dead_time => {
    faults.all(fault => fault.value.persistence is :transient(needed) and needed <= dead_time)
  })

  is_sensitive = @units.get(device) is some(unit) and unit.curve(:sensitive, 0) is not none
  if is_sensitive and faults.any(fault => fault.value.kind is :earth) {
    plan = hasty.plans[device] else return false
    is_overtaken = @plans_beyond(hasty, device).any(other => other.opens_in < plan.trips_in)
    if plan.element is :sensitive or (is_overtaken and not plan.has_tripped) { return false }
  }

  has_attempt
    and faults.all(fault => @has_gone_out(fault.key, hasty.recorded))
    and @state_of(device) is :closed
}

fn Model.would_have_saved_fuses(self, hasty: Unit, device: Int) -> Bool {
  plan = hasty.plans[device] else return false
  @plans_beyond(hasty, device).all(other => plan.opens_in < other.trips_in)
    and @would_have_reclosed(hasty, device, hasty.dead_times[device].first_items(1))
}

// Whether a device that a hasty one beat has stopped counting against the customers beyond it.
fn Model.has_stopped_counting(self, hasty: Unit, beaten: Int) -> Bool {
  if @units.get(beaten)?.device.mechanism is not some(:fuse(_)) {
    return @would_have_reclosed(hasty, beaten, hasty.dead_times[beaten])
  }

  path_up(@sections, beaten)
    .any(at => @is_beyond(at, hasty.device.section) and @would_have_saved_fuses(hasty, at))
}

// Whether a trip is to blame for the customer at the end of this path.
fn Model.is_to_blame(self, unit: Unit, path: [Int]) -> Bool {
  if unit.beaten.is_empty() { return false }
  beaten = unit.beaten.filter(at => path.has(at))
  if beaten != [] {
    return beaten.all(at => @has_stopped_counting(unit, at)) and @would_be_lit_now(path)
  }

  was_open = path.last_where(at => not unit.was_live[at]) else return true
  not @conducts(was_open) or @would_be_lit_now(path)
}

// Walks from a section toward its source, and says what has cut it off, if anything has.
pub fn Model.cut(self, section: Int) -> Cut? {
  path = path_up(@sections, section)
  units = path.filter_map(at => @units.get(at))
  trips = units.filter(unit => unit.has_tripped() and not unit.is_stuck())
  open = units.filter(unit => not @conducts(unit.device.section))
  nearest = try open.first()
  decider = open.first_where(unit => unit.state is :switched_off or unit.beaten.is_empty())
  cause: Cause = if decider?.state == :switched_off {
    :switched_off
  } else if trips.all(unit => @is_to_blame(unit, path)) {
    :too_soon
  } else {
    :fault
  }

  will_reclose = open.all(unit => unit.state is :waiting)
  Cut { device: nearest.device.section, cause, will_reclose }
}

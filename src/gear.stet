// One device in service. It sees only its own currents, and knows nothing of the network.

import ./currents { Current }
import ./device { Device }
import ./element { Element, Threshold }
import ./event { Dropout, Happening, Pickup, Trip }
import ./problem { Problem }
import ./timer { Progress, Time, Timer, end_of_time, full_progress }

pub type Position =
  | closed
  // It has tripped, and conducts until this time.
  | clearing(Duration)
  // A recloser that's open, and will try again at this time.
  | waiting(Duration)
  | blown
  | locked_out
  | switched_off

pub fn Position.conducts(self) -> Bool { self is :closed | :clearing(_) }

// Whether it has tripped, and has opened or is going to. A stuck breaker never does.
pub fn Position.trip_opens(self) -> Bool {
  match self {
    :closed | :switched_off => false
    :clearing(until) => until < end_of_time
    :waiting(_) | :blown | :locked_out => true
  }
}

pub type Gear {
  // The settings are large and seldom read. In a Box, they don't slow each pass over the network.
  pub readonly device: Box<Device>,
  // A recloser that's blocked locks out instead of trying again. The order of these fields matters:
  // when this one was declared further down, cache misses made a large storm about 10% slower.
  pub readonly is_blocked: Bool = false,
  pub readonly position: Position = :closed,
  pub readonly current: Current = Current {},
  // The first of `timers` to run out. It's kept because every event asks every device for it.
  next_trip: Deadline? = none,
  pub readonly attempts_used: Size = 0,
  // When a recloser will get its attempts back, if it stays healthy.
  reclaims_at: Duration? = none,
  // The element that made its last trip.
  tripped_by: Element = :phase,
  // One for each element. That of an element which the device lacks stays at rest.
  timers: [Timer; 3] = [Timer {}; 3],
  // It's kept because it takes a search of the curve, and every trip asks every device for it.
  slow_fuse_amps: Int?,
}
  // A recloser never uses more attempts than it's allowed.
  claim @attempts_used <= @device.attempts().size
  claim if @position is :waiting(_) { @attempts_used < @device.attempts().size }
  // A fuse that has cleared is blown, and so can't just be closed again.
  claim if @device.mechanism is :fuse(_) { @position is not :waiting(_) | :locked_out }
  // A fuse only has a phase element.
  claim if @device.mechanism is :fuse(_) { @tripped_by is :phase }
  // Only a recloser is blocked, and one that's blocked is never waiting to try again.
  claim if @is_blocked {
    @device.mechanism is :recloser(_) and @position is not :waiting(_)
  }
  // It's only said to be waiting if it really will try again.
  claim if @position is :waiting(until) { until < end_of_time }
  // Each element is always timing on its own curve, at its own present current.
  claim every element: Element {
    @timer(element).curve_time
      == @device.time_at(element, @attempts_used, element.amps_in(@current))
  }
  claim @device.clearing_time >= 0s
  claim @next_trip == first_due(@timers)
  claim @slow_fuse_amps == @device.slow_fuse_amps()

pub fn Gear.new(device: Device) -> Gear fails Problem {
  claim succeeds == device.is_allowed()
  claim if succeeds {
    result.position is :closed and every element: Element { result.timer(element).head_start == 0 }
  }

  device.check()
  Gear { device: Box.of(device), slow_fuse_amps: device.slow_fuse_amps() }
}

pub fn Gear.timer(self, element: Element) -> Timer { @timers[Int(element)] }

// Whether none of its timers was set later than this.
pub spec fn Gear.was_set_by(self, now: Time) -> Bool {
  every element: Element { @timer(element).since <= now }
}

// Whether some element has satisfied its curve.
pub spec fn Gear.has_run_out(self, now: Time) -> Bool {
  any element: Element { @timer(element).has_run_out(now) }
}

// Whether each element has the progress that it had earned, and no more.
spec fn Gear.carries_over(self, earlier: Gear, now: Time) -> Bool {
  every element: Element {
    @timer(element).carries_on(earlier.timer(element), now)
      and @timer(element).keeps_up_with(earlier.timer(element), now)
  }
}

// The least currents that would open it in the end, on the curves that it's using now. There are
// none if its breaker is stuck.
pub fn Gear.threshold(self) -> Threshold {
  claim every current: Current {
    result.is_reached_by(current) == any element: Element { @would_open_on(element, current) }
  }

  claim every current: Current {
    result.is_reached_on_sensitive(current) == @would_open_on(:sensitive, current)
  }

  if @device.clearing_time == end_of_time { return Threshold {} }
  Threshold {
    amps: @tripping_amps(:phase),
    earth_amps: @tripping_amps(:earth),
    sensitive_amps: @tripping_amps(:sensitive),
  }
}

spec fn Gear.would_open_on(self, element: Element, current: Current) -> Bool {
  amps = element.amps_in(current)
  @device.clearing_time < end_of_time
    and amps > 0
    and @device.curve_of(element, @attempts_used) is some(curve)
    and curve.ever_trips(amps)
}

fn Gear.tripping_amps(self, element: Element) -> Int? {
  (try @device.curve_of(element, @attempts_used)).tripping_amps()
}

// Whether a sensitive trip is opening it, or has locked it out.
pub fn Gear.is_locking_out(self) -> Bool {
  @tripped_by is :sensitive and @position is :clearing(_) | :locked_out
}

// How a device's sensitive element stands in the race to trip it.
pub type SensitivePlace =
  | absent
  // Another element has tripped it, or is due to first.
  | behind
  // No other is ahead, so an earth fault can't be counted on to make it reclose.
  | may_be_first

fn Gear.sensitive_place(self) -> SensitivePlace {
  claim (result is :absent) == (@device.curve_of(:sensitive, 0) is none)
  claim if result is not :absent {
    (result is :behind)
      == (@would_trip_before_sensitive(:phase) or @would_trip_before_sensitive(:earth))
  }

  if @device.curve_of(:sensitive, 0) is none { return :absent }
  is_behind = if @position is :clearing(_) {
    @tripped_by is not :sensitive
  } else {
    @next_trip is some(first) and first.element is not :sensitive and first.due < end_of_time
  }

  if is_behind { :behind } else { :may_be_first }
}

spec fn Gear.would_trip_before_sensitive(self, element: Element) -> Bool {
  if @position is :clearing(_) { return @tripped_by == element }
  @timer(element).due() is some(due) and due < (@timer(:sensitive).due() else end_of_time)
}

// What a device will do next, if its currents stay as they are.
pub data Outlook {
  // When it tripped or is due to, and when it's due to be open. Both are `end_of_time` if it's open
  // already, or would never open.
  trips_at: Duration = end_of_time,
  opens_at: Duration = end_of_time,
  // The dead time of its next attempt, if it has one left.
  next_dead_time: Duration? = none,
  // The longest dead time that it has left to try. Only an unblocked recloser has one.
  longest_dead_time: Duration? = none,
  sensitive_place: SensitivePlace = :absent,
  is_fuse: Bool = false,
  // If it's a fuse, the greatest current at which it's too slow for a sensitive element to wait
  // for.
  slow_fuse_amps: Int? = none,
}

pub fn Outlook.is_slow_fuse_at(self, current: Current) -> Bool {
  @slow_fuse_amps is some(most) and current.amps <= most
}

pub fn Gear.outlook(self, now: Time) -> Outlook {
  claim if @position is :clearing(until) { result.opens_at == until }
  claim if not @position.conducts() { result.opens_at == end_of_time }
  claim every time: Time {
    if @position is :closed and time + @device.clearing_time < end_of_time {
      (result.trips_at <= time) == @has_run_out(time)
    }
  }

  claim if result.opens_at == end_of_time {
    result.trips_at == end_of_time
  } else {
    result.trips_at == result.opens_at - @device.clearing_time
  }

  claim result.longest_dead_time == @longest_dead_time(now)
  claim result.sensitive_place == @sensitive_place()
  claim result.slow_fuse_amps == @device.slow_fuse_amps()

  opens_at = match @position {
    :closed => (@next_trip?.due else end_of_time) + @device.clearing_time
    :clearing(until) => until
    :waiting(_) | :blown | :locked_out | :switched_off => end_of_time
  }

  Outlook {
    trips_at: if opens_at == end_of_time { end_of_time } else { opens_at - @device.clearing_time },
    opens_at,
    next_dead_time: @device.attempts().get(@attempts_used)?.dead_time,
    longest_dead_time: @longest_dead_time(now),
    sensitive_place: @sensitive_place(),
    is_fuse: @device.mechanism is :fuse(_),
    slow_fuse_amps: @slow_fuse_amps,
  }
}

// The longest dead time among the attempts that it has left. It would lock out at a dead time that
// never ends, so that attempt and those after it don't count. After a sensitive trip, or while
// it's blocked, none does.
fn Gear.longest_dead_time(self, now: Time) -> Duration? {
  claim every needed: Duration {
    (result is some(longest) and needed <= longest) == any at, attempt in @device.attempts() {
      @would_reach(at, now) and needed <= attempt.dead_time
    }
  }

  if @is_blocked or @is_locking_out() { return none }
  var longest: Duration? = none
  for attempt in @device.attempts()[@attempts_used..] {
    if now + attempt.dead_time == end_of_time { break }
    longest = max(longest else attempt.dead_time, attempt.dead_time)
  }

  longest
}

// Whether this attempt is still to come, and its dead time and those before it would all end.
spec fn Gear.would_reach(self, last: Int, now: Time) -> Bool {
  if @is_blocked { return false }
  if @position is :clearing(_) | :locked_out and @tripped_by is :sensitive { return false }
  @attempts_used <= last and every at, attempt in @device.attempts() {
    if @attempts_used <= at <= last { now + attempt.dead_time < end_of_time }
  }
}

pub fn Gear.progress_at(self, element: Element, now: Time) -> Progress {
  require @timer(element).since <= now

  @timer(element).progress_at(now, @device.fading())
}

// Tells the device what currents it carries from now on, and whether its section has a supply.
// Returns its elements' pickups and dropouts.
pub fn Gear.sense(edit self, now: Time, current: Current, is_live: Bool) -> List<Happening> {
  proved require @was_set_by(now)
  claim @current == current and @position == old @position
  claim @carries_over(old self, now)
  claim every what in result { what is :picked_up(_) | :dropped_out(_) }

  var changes = List<Happening>()
  if current != @current {
    earlier = @timers
    @retime(now, current, @attempts_used)
    if @position is :closed {
      changes = Element.all.filter_map(each => @change_since(earlier[Int(each)], each))
    }
  }

  @reclaims_at = @reclaim_deadline(now, is_live)
  changes
}

fn Gear.change_since(self, earlier: Timer, element: Element) -> Happening? {
  timer = @timer(element)
  match (earlier.curve_time, timer.curve_time) {
    (none, some(_)) => :picked_up(Pickup { element, amps: element.amps_in(@current) })
    (some(_), none) => :dropped_out(Dropout { element, progress: timer.head_start })
    else => none
  }
}

// The reclaim time doesn't run on a dead line, or at a current that any of its curves would time.
// Otherwise a long outage upstream, or a later curve that's slow or less sensitive, would give it
// fresh attempts at a fault that's still there.
fn Gear.reclaim_deadline(self, now: Time, is_live: Bool) -> Duration? {
  :recloser(recloser) = @device.mechanism else return none
  if @attempts_used == 0 or @position is not :closed or not is_live { return none }
  if @device.any_curve_picks_up(@current) { return none }
  @reclaims_at else (now + recloser.reclaim_time)
}

data Deadline { element: Element, due: Duration }

// Returns which element will run out first and when, if the currents stay as they are.
fn first_due(timers: [Timer; 3]) -> Deadline? {
  var first: Deadline? = none
  for element in Element.all {
    due = timers[Int(element)].due() else continue
    if due <= (first?.due else due) { first = Deadline { element, due } }
  }

  first
}

// Returns when it will next act, if its currents stay as they are.
pub fn Gear.due(self) -> Duration? {
  match @position {
    :closed => @next_trip?.due else @reclaims_at
    :clearing(until) | :waiting(until) => until
    :blown | :locked_out | :switched_off => none
  }
}

// Takes its next step, if that's due.
pub fn Gear.act(edit self, now: Time) -> Happening? {
  proved require @was_set_by(now)

  // A closed device trips exactly when an element's curve is satisfied, and otherwise stays closed.
  claim (result is some(:tripped(_))) == (old @position is :closed and (old self).has_run_out(now))
  claim if result is some(:tripped(trip)) {
    trip.attempts_used == old @attempts_used
      and trip.timer.has_run_out(now)
      and trip.timer == (old self).timer(trip.element)
      and trip.amps == trip.element.amps_in(old @current)
  }

  claim @tripped_by == if result is some(:tripped(trip)) { trip.element } else { old @tripped_by }

  // No other element ran out sooner. Sensitive wins any tie, and phase loses any.
  claim every other: Element {
    if result is some(:tripped(trip))
        and other != trip.element
        and (old self).timer(other).due() is some(due) {
      wins_a_tie = trip.element is :sensitive or other is :phase
      trip.timer.due() is some(first) and (first < due or (first == due and wins_a_tie))
    }
  }

  claim if old @position is :closed and result is not some(:tripped(_)) { @position is :closed }
  claim if old @position is :blown | :locked_out | :switched_off { @position == old @position }
  claim @carries_over(old self, now)

  // A trip can't be taken back, and the device opens once its clearing time is up.
  claim if old @position is :clearing(until) {
    if now < until {
      @position == old @position
    } else {
      @position is :waiting(_) | :blown | :locked_out
    }
  }

  // A sensitive trip can only end in a lockout.
  claim if (old self).is_locking_out()
      or (result is some(:tripped(trip)) and trip.element is :sensitive) {
    @is_locking_out()
  }

  // One that's blocked never closes by itself, and locks out when it opens.
  claim if old @is_blocked and not (old @position).conducts() { @position == old @position }
  claim if old @is_blocked and old @position is :clearing(until) and until <= now {
    @position is :locked_out and result is some(:locked_out)
  }

  // It only closes by using an attempt, and only gets attempts back when it isn't timing.
  claim (result is some(:reclosed(_))) == (@position.conducts() and not (old @position).conducts())
  claim if result is some(:reclaimed) {
    old @position is :closed
      and every element: Element { (old self).timer(element).curve_time is none }
  }

  claim @attempts_used == match result {
    some(:reclosed(_)) => old @attempts_used + 1
    some(:reclaimed) => 0
    else => old @attempts_used
  }

  if now < (try @due()) { return none }
  match @position {
    :closed => if @next_trip is some(first) { @trip(now, first.element) } else { @reclaim(now) }
    :clearing(_) => @open(now)
    :waiting(_) => @reclose(now)
    :blown | :locked_out | :switched_off => none
  }
}

fn Gear.trip(edit self, now: Time, element: Element) -> Happening {
  proved require @timer(element).curve_time is not none

  (@position, @tripped_by) = (:clearing(now + @device.clearing_time), element)
  amps = element.amps_in(@current)
  :tripped(Trip { element, amps, attempts_used: @attempts_used, timer: @timer(element) })
}

fn Gear.open(edit self, now: Time) -> Happening {
  proved require @was_set_by(now)

  @retime(now, Current {}, @attempts_used)
  if @device.mechanism is :fuse(_) {
    @position = :blown
    return :blown
  }

  // After a sensitive trip, a conductor may be lying on the ground. While it's blocked, a crew may
  // be on the line.
  if @tripped_by is not :sensitive
      and not @is_blocked
      and @device.attempts().get(@attempts_used) is some(attempt)
      and now + attempt.dead_time < end_of_time {
    @position = :waiting(now + attempt.dead_time)
    return :opened
  }

  @position = :locked_out
  :locked_out
}

fn Gear.reclose(edit self, now: Time) -> Happening {
  proved require @was_set_by(now)
  require @position is :waiting(_)

  @position = :closed
  @retime(now, @current, @attempts_used + 1)
  :reclosed(@attempts_used)
}

fn Gear.reclaim(edit self, now: Time) -> Happening {
  proved require @was_set_by(now)

  @retime(now, @current, attempts_used: 0)
  @reclaims_at = none
  :reclaimed
}

// Carries each element's progress over to another current or curve.
fn Gear.retime(edit self, now: Time, current: Current, attempts_used: Size) {
  proved require @was_set_by(now)
  require attempts_used <= @device.attempts().size
  require attempts_used <= @attempts_used or @position is :closed

  var timers = @timers
  for element in Element.all {
    amps = element.amps_in(current)
    if amps == element.amps_in(@current) and attempts_used == @attempts_used { continue }
    curve_time = @device.time_at(element, attempts_used, amps)

    // A new timer rounds the progress down, which could put off the trip by a microsecond.
    if curve_time != @timer(element).curve_time {
      timers[Int(element)] = Timer {
        since: now,
        head_start: @progress_at(element, now),
        curve_time,
      }
    }
  }

  (@timers, @next_trip) = (timers, first_due(timers))
  (@current, @attempts_used) = (current, attempts_used)
}

// ## Working it by hand

pub type Operation = open | close | replace_fuse

pub fn Gear.operate(edit self, now: Time, operation: Operation) -> Happening fails Problem {
  claim if old @position is :blown { succeeds == (operation is :replace_fuse) }
  claim if fails { identical(self, old self) }
  claim @attempts_used == old @attempts_used
  claim every element: Element { @timer(element).carries_on((old self).timer(element), now) }

  section = @device.section
  match (operation, @position) {
    (_, :clearing(_)) => fail :still_clearing(section)
    (:open, :closed | :waiting(_)) => {
      @position = :switched_off
      :opened_by_hand
    }
    (:open, _) => fail :already_open(section)
    (:close, :closed) => fail :already_closed(section)
    (:close, :blown) => fail :fuse_is_blown(section)
    (:close, _) => {
      @position = :closed
      :closed_by_hand
    }
    (:replace_fuse, :blown) => {
      @position = :closed
      @timers[Int(Element.phase)] = Timer { ..@timer(:phase), since: now, head_start: 0 }
      @next_trip = first_due(@timers)
      :fuse_replaced
    }
    (:replace_fuse, _) => fail :no_blown_fuse(section)
  }
}

// Blocks or unblocks a recloser, in any position. Returns whether that locked it out, by cutting a
// dead time short.
pub fn Gear.set_blocked(edit self, is_blocked: Bool) -> Bool fails Problem {
  section = @device.section
  if @device.mechanism is not :recloser(_) { fail :no_recloser(section) }
  if is_blocked and @is_blocked { fail :already_blocked(section) }
  if not is_blocked and not @is_blocked { fail :not_blocked(section) }

  locks_out = is_blocked and @position is :waiting(_)
  if locks_out { @position = :locked_out }
  @is_blocked = is_blocked
  locks_out
}

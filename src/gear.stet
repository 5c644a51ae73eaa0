// One device in service. It sees only its own current, and knows nothing of the network.

import ./device { Device }
import ./event { Happening, Trip }
import ./problem { Problem }
import ./timer { Progress, Time, Timer, end_of_time, full_progress }

pub type Position =
  | closed
  // It has tripped, and conducts until this time.
  | clearing(Duration)
  // A recloser that's open, and will try again at this time.
  | waiting(Duration)
  | blown
  | locked_out
  | switched_off

pub fn Position.conducts(self) -> Bool { self is :closed | :clearing(_) }

// Whether it has tripped, and has opened or is going to. A stuck breaker never does.
pub fn Position.trip_opens(self) -> Bool {
  match self {
    :closed | :switched_off => false
    :clearing(until) => until < end_of_time
    :waiting(_) | :blown | :locked_out => true
  }
}

pub type Gear {
  pub readonly device: Device,
  pub readonly position: Position = :closed,
  pub readonly amps: Int = 0,
  pub readonly timer: Timer,
  pub readonly attempts_used: Size = 0,
  // When a recloser will get its attempts back, if it stays healthy.
  reclaims_at: Duration? = none,
}
  // A recloser never uses more attempts than it's allowed.
  claim @attempts_used <= @device.attempts().size
  claim if @position is :waiting(_) { @attempts_used < @device.attempts().size }
  // A fuse that has cleared is blown, and so can't just be closed again.
  claim if @device.mechanism is :fuse(_) { @position is not :waiting(_) | :locked_out }
  // It's only said to be waiting if it really will try again.
  claim if @position is :waiting(until) { until < end_of_time }
  // It's always timing on its own curve, at its present current.
  claim @timer.curve_time == @device.curve_after(@attempts_used).time_at(@amps)

pub fn Gear.new(device: Device) -> Gear fails Problem {
  claim succeeds == device.is_allowed()
  claim if succeeds { result.position is :closed and result.timer.head_start == 0 }

  device.check()
  Gear { device, timer: Timer { curve_time: device.curve.time_at(0) } }
}

pub fn Gear.is_picked_up(self) -> Bool { @timer.curve_time is not none }

// The least current that would open it in the end, on the curve that it's using now. There's none
// if its breaker is stuck.
pub fn Gear.opening_amps(self) -> Int? {
  claim every amps: Int {
    (result is some(least) and amps >= least)
      == (@device.curve_after(@attempts_used).ever_trips(amps)
        and @device.clearing_time < end_of_time)
  }

  if @device.clearing_time == end_of_time { return none }
  @device.curve_after(@attempts_used).tripping_amps()
}

// The longest dead time among the attempts that it has left. It would lock out at a dead time that
// never ends, so that attempt and those after it don't count.
pub fn Gear.longest_dead_time(self, now: Time) -> Duration? {
  claim every needed: Duration {
    (result is some(longest) and needed <= longest) == any at, attempt in @device.attempts() {
      @would_reach(at, now) and needed <= attempt.dead_time
    }
  }

  var longest: Duration? = none
  for attempt in @device.attempts()[@attempts_used..] {
    if now + attempt.dead_time == end_of_time { break }
    longest = max(longest else attempt.dead_time, attempt.dead_time)
  }

  longest
}

// Whether this attempt is still to come, and its dead time and those before it would all end.
spec fn Gear.would_reach(self, last: Int, now: Time) -> Bool {
  @attempts_used <= last and every at, attempt in @device.attempts() {
    if @attempts_used <= at <= last { now + attempt.dead_time < end_of_time }
  }
}

pub fn Gear.progress_at(self, now: Time) -> Progress {
  require @timer.since <= now

  @timer.progress_at(now, @device.fading())
}

// Tells the device what current it carries from now on, and whether its section has a supply.
pub fn Gear.sense(edit self, now: Time, amps: Int, is_live: Bool) -> Happening? {
  require @timer.since <= now
  claim @amps == amps and @position == old @position
  claim @timer.carries_on(old @timer, now) and @timer.keeps_up_with(old @timer, now)

  was_picked_up = @is_picked_up()
  if amps != @amps { @retime(now, amps, @attempts_used) }
  @reclaims_at = @reclaim_deadline(now, is_live)
  if @position is not :closed or @is_picked_up() == was_picked_up { return none }
  if was_picked_up { :dropped_out(@timer.head_start) } else { :picked_up(amps) }
}

// The reclaim time doesn't run on a dead line, or at a current that any of its curves would time.
// Otherwise a long outage upstream, or a later curve that's slow or less sensitive, would give it
// fresh attempts at a fault that's still there.
fn Gear.reclaim_deadline(self, now: Time, is_live: Bool) -> Duration? {
  :recloser(recloser) = @device.mechanism else return none
  is_healthy = @position is :closed and is_live and not @device.any_curve_picks_up(@amps)
  if @attempts_used == 0 or not is_healthy { return none }
  @reclaims_at else (now + recloser.reclaim_time)
}

// Returns when it will next act, if its current stays as it is.
pub fn Gear.due(self) -> Duration? {
  match @position {
    :closed => @timer.due() else @reclaims_at
    :clearing(until) | :waiting(until) => until
    :blown | :locked_out | :switched_off => none
  }
}

// Takes its next step, if that's due.
pub fn Gear.act(edit self, now: Time) -> Happening? {
  require @timer.since <= now

  // A closed device trips exactly when its curve is satisfied, and otherwise stays closed.
  claim (result is some(:tripped(_)))
    == (old @position is :closed and (old @timer).has_earned(full_progress, now))
  claim if old @position is :closed and result is not some(:tripped(_)) { @position is :closed }
  claim if old @position is :blown | :locked_out | :switched_off { @position == old @position }
  claim @timer.carries_on(old @timer, now) and @timer.keeps_up_with(old @timer, now)

  // A trip can't be taken back, and the device opens once its clearing time is up.
  claim if old @position is :clearing(until) {
    if now < until {
      @position == old @position
    } else {
      @position is :waiting(_) | :blown | :locked_out
    }
  }

  // It only closes by using an attempt, and only gets attempts back when it isn't timing.
  claim (result is some(:reclosed(_))) == (@position.conducts() and not (old @position).conducts())
  claim if result is some(:reclaimed) { old @position is :closed and old @timer.curve_time is none }
  claim @attempts_used == match result {
    some(:reclosed(_)) => old @attempts_used + 1
    some(:reclaimed) => 0
    else => old @attempts_used
  }

  if now < (try @due()) { return none }
  match @position {
    :closed => if @is_picked_up() { @trip(now) } else { @reclaim(now) }
    :clearing(_) => @open(now)
    :waiting(_) => @reclose(now)
    :blown | :locked_out | :switched_off => none
  }
}

fn Gear.trip(edit self, now: Time) -> Happening {
  @position = :clearing(now + @device.clearing_time)
  :tripped(Trip { amps: @amps, attempts_used: @attempts_used, timer: @timer })
}

fn Gear.open(edit self, now: Time) -> Happening {
  require @timer.since <= now

  @retime(now, 0, @attempts_used)
  if @device.mechanism is :fuse(_) {
    @position = :blown
    return :blown
  }

  if @device.attempts().get(@attempts_used) is some(attempt)
      and now + attempt.dead_time < end_of_time {
    @position = :waiting(now + attempt.dead_time)
    return :opened
  }

  @position = :locked_out
  :locked_out
}

fn Gear.reclose(edit self, now: Time) -> Happening {
  require @timer.since <= now, @position is :waiting(_)

  @position = :closed
  @retime(now, @amps, @attempts_used + 1)
  :reclosed(@attempts_used)
}

fn Gear.reclaim(edit self, now: Time) -> Happening {
  require @timer.since <= now

  @retime(now, @amps, attempts_used: 0)
  @reclaims_at = none
  :reclaimed
}

// Carries its progress over to another current or curve.
fn Gear.retime(edit self, now: Time, amps: Int, attempts_used: Size) {
  require @timer.since <= now, attempts_used <= @device.attempts().size
  require attempts_used <= @attempts_used or @position is :closed

  curve_time = @device.curve_after(attempts_used).time_at(amps)

  // A new timer rounds the progress down, which could put off the trip by a microsecond.
  if curve_time != @timer.curve_time {
    @timer = Timer { since: now, head_start: @progress_at(now), curve_time }
  }

  (@amps, @attempts_used) = (amps, attempts_used)
}

// ## Working it by hand

pub type Operation = open | close | replace_fuse

pub fn Gear.operate(edit self, now: Time, operation: Operation) -> Happening fails Problem {
  claim if old @position is :blown { succeeds == (operation is :replace_fuse) }
  claim if fails { identical(self, old self) }
  claim @attempts_used == old @attempts_used
  claim @timer.carries_on(old @timer, now)

  section = @device.section
  match (operation, @position) {
    (_, :clearing(_)) => fail :still_clearing(section)
    (:open, :closed | :waiting(_)) => {
      @position = :switched_off
      :opened_by_hand
    }
    (:open, _) => fail :already_open(section)
    (:close, :closed) => fail :already_closed(section)
    (:close, :blown) => fail :fuse_is_blown(section)
    (:close, _) => {
      @position = :closed
      :closed_by_hand
    }
    (:replace_fuse, :blown) => {
      @position = :closed
      @timer = Timer { ..@timer, since: now, head_start: 0 }
      :fuse_replaced
    }
    (:replace_fuse, _) => fail :no_blown_fuse(section)
  }
}

// One device in service. It sees only its own current, and knows nothing of the network.

import ./device { Device }
import ./event { Happening, Trip }
import ./problem { Problem }
import ./timer { Progress, Time, Timer, full_progress }

pub type Position =
  | closed
  // It has tripped, and conducts until this time.
  | clearing(Duration)
  | blown
  | locked_out

pub fn Position.conducts(self) -> Bool { self is :closed | :clearing(_) }

pub type Gear {
  pub readonly device: Device,
  pub readonly position: Position = :closed,
  pub readonly amps: Int = 0,
  pub readonly timer: Timer,
}
  // It's always timing on its own curve, at its present current.
  claim @timer.curve_time == @device.curve.time_at(@amps)

pub fn Gear.new(device: Device) -> Gear fails Problem {
  claim if succeeds { result.position is :closed and result.timer.head_start == 0 }

  device.check()
  Gear { device, timer: Timer { curve_time: device.curve.time_at(0) } }
}

pub fn Gear.is_picked_up(self) -> Bool { @timer.curve_time is not none }

pub fn Gear.progress_at(self, now: Time) -> Progress {
  require @timer.since <= now

  @timer.progress_at(now, @device.fading())
}

// Tells the device what current it carries from now on.
pub fn Gear.sense(edit self, now: Time, amps: Int) -> Happening? {
  require @timer.since <= now
  claim @amps == amps and @position == old @position
  claim @timer.carries_on(old @timer, now)

  if amps == @amps { return none }
  was_picked_up = @is_picked_up()
  @retime(now, amps)
  if @position is not :closed or @is_picked_up() == was_picked_up { return none }
  if was_picked_up { :dropped_out(@timer.head_start) } else { :picked_up(amps) }
}

// Returns when it will next act, if its current stays as it is.
pub fn Gear.due(self) -> Duration? {
  match @position {
    :closed => @timer.due()
    :clearing(until) => until
    :blown | :locked_out => none
  }
}

// Takes its next step, if that's due.
pub fn Gear.act(edit self, now: Time) -> Happening? {
  require @timer.since <= now

  // A closed device trips exactly when its curve is satisfied, and otherwise stays closed.
  claim (result is some(:tripped(_)))
    == (old @position is :closed and (old @timer).has_earned(full_progress, now))
  claim if old @position is :closed and result is not some(:tripped(_)) { @position is :closed }
  claim if old @position is :blown { @position is :blown }
  claim @timer.carries_on(old @timer, now)

  if now < (try @due()) { return none }
  match @position {
    :closed => @trip(now)
    :clearing(_) => @open(now)
    :blown | :locked_out => none
  }
}

fn Gear.trip(edit self, now: Time) -> Happening {
  @position = :clearing(now + @device.clearing_time)
  :tripped(Trip { amps: @amps, timer: @timer })
}

fn Gear.open(edit self, now: Time) -> Happening {
  require @timer.since <= now

  @retime(now, 0)
  if @device.mechanism is :fuse(_) {
    @position = :blown
    return :blown
  }

  @position = :locked_out
  :locked_out
}

fn Gear.retime(edit self, now: Time, amps: Int) {
  require @timer.since <= now

  curve_time = @device.curve.time_at(amps)
  @timer = Timer { since: now, head_start: @progress_at(now), curve_time }
  @amps = amps
}

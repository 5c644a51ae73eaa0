// A slow model of the rules, which counts off every microsecond and keeps no deadlines. It shares
// only the types of the settings with the library, and only reads curves that are made of steps.

import ../src/curve { Curve }
import ../src/device { Device }
import ../src/fault { Fault }
import ../src/mesh { mesh_currents, path_up }
import ../src/network { Section }

pub type State = closed | clearing | waiting | blown | locked_out | switched_off

pub data Unit {
  device: Device,
  state: State = :closed,
  ticks_left: Int = 0,
  heat: F64 = 0.0,
  used: Int = 0,
  healthy_ticks: Int = 0,
}

pub data Burning { fault: Fault, dead_ticks: Int = 0 }

pub data Model {
  sections: List<Section>,
  units: Map<Int, Unit>,
  faults: Map<Int, Burning> = Map(),
  is_live: List<Bool> = [],
  amps: List<F64> = [],
  now: Int = 0,
  // The time and section of each trip.
  trips: List<(Int, Int)> = [],
}

fn Model.has_closed_path(self, section: Int) -> Bool {
  path_up(@sections, section).all(at => (@units.get(at)?.state else :closed) is :closed | :clearing)
}

fn Unit.curve(self) -> Curve {
  if @device.mechanism is :recloser(recloser) and @used > 0 {
    return recloser.attempts[@used - 1].curve
  }

  @device.curve
}

fn Unit.ticks_to_trip(self, amps: F64) -> F64? {
  :points(points) = @curve() else panic("the model only reads steps")
  times = points.filter(point => amps.round() >= F64(point.amps)).map(point => point.time.micros())
  F64(try times.min())
}

fn Unit.lowest_pickup(self) -> F64 {
  var curves: List<Curve> = [@device.curve], lowest = F64.infinity()
  if @device.mechanism is :recloser(recloser) {
    curves += recloser.attempts.map(each => each.curve)
  }

  for curve in curves {
    if curve is :points(points) { lowest = min(lowest, F64(points[0].amps)) }
  }

  lowest
}

fn Unit.rest(edit self, ticks: F64) {
  match @device.mechanism {
    :fuse(fuse) => @heat *= (-ticks / F64(fuse.cooling_time.micros())).exp()
    :relay(relay) => @unwind(ticks, relay.reset_time)
    :recloser(recloser) => @unwind(ticks, recloser.reset_time)
  }
}

fn Unit.unwind(edit self, ticks: F64, reset_time: Duration) {
  @heat = if reset_time == 0s { 0.0 } else { max(@heat - ticks / F64(reset_time.micros()), 0.0) }
}

// Lets one tick pass, or with 0, just restarts the counts that a change has interrupted.
fn Model.count(edit self, ticks: Int) {
  @now += ticks
  for at, edit burning in @faults {
    burning.dead_ticks = if @is_live[at] { 0 } else { burning.dead_ticks + ticks }
  }

  for at, edit unit in @units {
    needed = unit.ticks_to_trip(@amps[at])
    if needed is some(all) {
      unit.heat = min(unit.heat + F64(ticks) / all, 1.0)
    } else {
      unit.rest(F64(ticks))
    }

    is_healthy = unit.state is :closed and @is_live[at] and @amps[at].round() < unit.lowest_pickup()
    unit.healthy_ticks = if is_healthy { unit.healthy_ticks + ticks } else { 0 }
    unit.ticks_left -= ticks
  }
}

// Returns whether it tripped.
fn Unit.react(edit self, amps: F64) -> Bool {
  if @state is :closed and @ticks_to_trip(amps) is not none and @heat > 1.0 - 1e-12 {
    (@state, @ticks_left) = (:clearing, @device.clearing_time.micros())
    return true
  }

  match (@state, @device.mechanism) {
    (:closed, :recloser(recloser)) => if @healthy_ticks >= recloser.reclaim_time.micros() {
      @used = 0
    }
    (_, _) if @ticks_left > 0 => {}
    (:clearing, :fuse(_)) => @state = :blown
    (:clearing, :recloser(recloser)) if @used < recloser.attempts.size => {
      (@state, @ticks_left) = (:waiting, recloser.attempts[@used].dead_time.micros())
    }
    (:clearing, _) => @state = :locked_out
    (:waiting, _) => (@state, @used) = (:closed, @used + 1)
    else => {}
  }

  false
}

// Returns whether anything changed.
fn Model.react(edit self) -> Bool {
  before = (@units, @faults)
  @faults.retain((at, burning) => {
    :transient(time) = burning.fault.persistence else return true
    @is_live[at] or burning.dead_ticks < time.micros()
  })

  for at, edit unit in @units {
    if unit.react(@amps[at]) { @trips.push((@now, at)) }
  }

  before != (@units, @faults)
}

// Plays all that follows at once from a change.
pub fn Model.settle(edit self) {
  loop {
    @is_live = List.filled_by(@sections.size, at => @has_closed_path(at))
    resistances = List.filled_by(@sections.size, at => @faults.get(at)?.fault.resistance_milliohms)
    @amps = mesh_currents(@sections, @is_live, resistances)
    @count(0)
    if not @react() { return }
  }
}

pub fn Model.tick(edit self) {
  @count(1)
  if @react() { @settle() }
}

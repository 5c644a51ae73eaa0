// The settings of protective devices, as the trainer supplies them.

import ./curve { Curve }
import ./problem { Problem }
import ./timer { Fading }

pub data Fuse {
  // The time constant with which it loses heat, once the current is too low to melt it.
  cooling_time: Duration,
}

// A relay, and a breaker that stays open until it's closed by hand.
pub data Relay {
  // How long it takes to unwind from fully timed. Zero means that it forgets at once.
  reset_time: Duration,
}

// One try at restoring supply.
pub data Attempt {
  // How long the recloser stays open first.
  dead_time: Duration,
  // The curve that it uses once it has closed again.
  curve: Curve,
}

// A breaker that closes again by itself, once for each attempt, and then locks out.
pub data Recloser {
  // How long its relay takes to unwind from fully timed. Zero means that it forgets at once.
  reset_time: Duration,
  attempts: List<Attempt>,
  // How long it has to be closed, live and below all of its curves to get its attempts back.
  reclaim_time: Duration,
}

pub type Mechanism = fuse(Fuse) | relay(Relay) | recloser(Recloser)

pub data Device {
  // The section at whose near end it sits. The device is known by this number too.
  section: Int,
  mechanism: Mechanism,
  // When it trips, or for a fuse, when it melts. A recloser uses this until its first attempt.
  curve: Curve,
  // How long the current flows on after that, while the breaker opens or the fuse arcs.
  clearing_time: Duration,
}

// Whether a trainer may supply these settings. No delay is too long, and a recloser may have any
// number of attempts.
pub spec fn Device.is_allowed(self) -> Bool {
  @curve.is_allowed() and @clearing_time >= 0s and match @mechanism {
    :fuse(fuse) => fuse.cooling_time >= 0s
    :relay(relay) => relay.reset_time >= 0s
    :recloser(recloser) => recloser.reset_time >= 0s
      and recloser.reclaim_time > 0s
      and every attempt in recloser.attempts {
        attempt.curve.is_allowed() and attempt.dead_time > 0s
      }
  }
}

pub fn Device.check(self) fails Problem {
  claim succeeds == @is_allowed()

  if not @curve.is_valid() { fail :bad_curve(@section) }
  (:unwinds(fading_time) | :cools(fading_time)) = @fading()
  if @clearing_time < 0s or fading_time < 0s { fail :bad_delay(@section) }

  :recloser(recloser) = @mechanism else return
  if recloser.reclaim_time <= 0s { fail :bad_delay(@section) }
  for attempt in recloser.attempts {
    if not attempt.curve.is_valid() { fail :bad_curve(@section) }
    if attempt.dead_time <= 0s { fail :bad_delay(@section) }
  }
}

pub fn Device.fading(self) -> Fading {
  match @mechanism {
    :fuse(fuse) => :cools(fuse.cooling_time)
    :relay(relay) => :unwinds(relay.reset_time)
    :recloser(recloser) => :unwinds(recloser.reset_time)
  }
}

// The attempts that it's allowed. A fuse or a relay has none.
pub fn Device.attempts(self) -> [Attempt] {
  claim result.size == if @mechanism is :recloser(recloser) { recloser.attempts.size } else { 0 }

  if @mechanism is :recloser(recloser) { recloser.attempts } else { [] }
}

pub fn Device.curve_after(self, attempts_used: Size) -> read Curve {
  require attempts_used <= @attempts().size
  claim if attempts_used == 0 { identical(result, @curve) }
  claim if @mechanism is :recloser(recloser) {
    every at, attempt in recloser.attempts {
      if attempts_used == at + 1 { identical(result, attempt.curve) }
    }
  }

  if attempts_used == 0 { @curve } else { @attempts()[attempts_used - 1].curve }
}

pub fn Device.any_curve_picks_up(self, amps: Int) -> Bool {
  @curve.time_at(amps) is not none
    or @attempts().any(attempt => attempt.curve.time_at(amps) is not none)
}

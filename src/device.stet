// The settings of protective devices, as the trainer supplies them.

import ./currents { Current }
import ./curve { Curve, CurveTime }
import ./element { Element }
import ./problem { Problem }
import ./timer { Fading }

pub data Fuse {
  // The time constant with which it loses heat, once the current is too low to melt it.
  cooling_time: Duration,
}

// A relay, and a breaker that stays open until it's closed by hand.
pub data Relay {
  // How long each element takes to unwind from fully timed. Zero means that it forgets at once.
  reset_time: Duration,
  // The curve of its earth element, if it has one.
  earth_curve: Curve? = none,
  // The curve of its sensitive element, if it has one.
  sensitive_curve: Curve? = none,
}

// One try at restoring supply.
pub data Attempt {
  // How long the recloser stays open first.
  dead_time: Duration,
  // The phase curve that it uses once it has closed again.
  curve: Curve,
  // The earth curve that it uses then, in place of the recloser's.
  earth_curve: Curve? = none,
}

// A breaker that closes again by itself, once for each attempt, and then locks out. A sensitive
// trip locks it out at once.
pub data Recloser {
  // How long each element takes to unwind from fully timed. Zero means that it forgets at once.
  reset_time: Duration,
  attempts: List<Attempt>,
  // How long it has to be closed, live and below all of its curves to get its attempts back.
  reclaim_time: Duration,
  // The curve of its earth element, if it has one, unless an attempt gives its own.
  earth_curve: Curve? = none,
  // The curve of its sensitive element, if it has one. It's the same on every attempt.
  sensitive_curve: Curve? = none,
}

pub type Mechanism = fuse(Fuse) | relay(Relay) | recloser(Recloser)

pub data Device {
  // The section at whose near end it sits. The device is known by this number too.
  section: Int,
  mechanism: Mechanism,
  // When its phase element trips it, or for a fuse, when it melts. A recloser uses this until its
  // first attempt.
  curve: Curve,
  // How long the current flows on after that, while the breaker opens or the fuse arcs.
  clearing_time: Duration,
}

// Whether a trainer may supply these settings. No delay is too long, and a recloser may have any
// number of attempts.
pub spec fn Device.is_allowed(self) -> Bool {
  @curve.is_allowed() and @clearing_time >= 0s and match @mechanism {
    :fuse(fuse) => fuse.cooling_time >= 0s
    :relay(relay) => relay.reset_time >= 0s
      and is_allowed_if_given(relay.earth_curve)
      and is_allowed_if_given(relay.sensitive_curve)
    :recloser(recloser) => recloser.reset_time >= 0s
      and recloser.reclaim_time > 0s
      and is_allowed_if_given(recloser.earth_curve)
      and is_allowed_if_given(recloser.sensitive_curve)
      and every attempt in recloser.attempts {
        attempt.curve.is_allowed()
          and is_allowed_if_given(attempt.earth_curve)
          and attempt.dead_time > 0s
      }
  }
}

spec fn is_allowed_if_given(given: Curve?) -> Bool {
  if given is some(curve) { curve.is_allowed() } else { true }
}

pub fn Device.check(self) fails Problem {
  claim succeeds == @is_allowed()

  for element in Element.all {
    if @curve_of(element, 0) is some(curve) and not curve.is_valid() { fail :bad_curve(@section) }
  }

  (:unwinds(fading_time) | :cools(fading_time)) = @fading()
  if @clearing_time < 0s or fading_time < 0s { fail :bad_delay(@section) }

  :recloser(recloser) = @mechanism else return
  if recloser.reclaim_time <= 0s { fail :bad_delay(@section) }
  for attempt in recloser.attempts {
    if not attempt.curve.is_valid() { fail :bad_curve(@section) }
    if attempt.earth_curve is some(curve) and not curve.is_valid() { fail :bad_curve(@section) }
    if attempt.dead_time <= 0s { fail :bad_delay(@section) }
  }
}

pub fn Device.fading(self) -> Fading {
  match @mechanism {
    :fuse(fuse) => :cools(fuse.cooling_time)
    :relay(relay) => :unwinds(relay.reset_time)
    :recloser(recloser) => :unwinds(recloser.reset_time)
  }
}

// A sensitive element needn't wait longer than this for a fuse, with a conductor on the ground.
const longest_wait_for_a_fuse = 60s

// The greatest current at which a fuse is too slow for a sensitive element to wait for. Any other
// device has none.
pub fn Device.slow_fuse_amps(self) -> Int? {
  if @mechanism is :fuse(_) { @curve.amps_slower_than(longest_wait_for_a_fuse) } else { none }
}

// The attempts that it's allowed. A fuse or a relay has none.
pub fn Device.attempts(self) -> [Attempt] {
  claim result.size == if @mechanism is :recloser(recloser) { recloser.attempts.size } else { 0 }

  if @mechanism is :recloser(recloser) { recloser.attempts } else { [] }
}

fn Device.phase_curve(self, attempts_used: Size) -> read Curve {
  require attempts_used <= @attempts().size
  claim if attempts_used == 0 { identical(result, @curve) }
  claim if @mechanism is :recloser(recloser) {
    every at, attempt in recloser.attempts {
      if attempts_used == at + 1 { identical(result, attempt.curve) }
    }
  }

  if attempts_used == 0 { @curve } else { @attempts()[attempts_used - 1].curve }
}

// The curve that an element is on after this many attempts, if the device has that element.
pub fn Device.curve_of(self, element: Element, attempts_used: Size) -> read Curve? {
  require attempts_used <= @attempts().size

  claim if element is :phase { identical(result, some(@phase_curve(attempts_used))) }
  claim if element is not :phase and @mechanism is :fuse(_) { result is none }
  claim if element is not :phase and @mechanism is :relay(relay) {
    identical(result, if element is :earth { relay.earth_curve } else { relay.sensitive_curve })
  }

  claim if element is not :phase and @mechanism is :recloser(recloser) {
    own = recloser.attempts.get(attempts_used - 1)?.earth_curve
    identical(
      result,
      if element is :earth { own else recloser.earth_curve } else { recloser.sensitive_curve },
    )
  }

  match (element, @mechanism) {
    (:phase, _) => @phase_curve(attempts_used)
    (_, :fuse(_)) => none
    (:earth, :relay(relay)) => relay.earth_curve
    (:earth, :recloser(recloser)) => {
      if attempts_used > 0 and recloser.attempts[attempts_used - 1].earth_curve is some(own) {
        return own
      }

      recloser.earth_curve
    }
    (:sensitive, :relay(relay)) => relay.sensitive_curve
    (:sensitive, :recloser(recloser)) => recloser.sensitive_curve
  }
}

// Returns none if these amps are below the element's pickup, or the device has no such element.
pub fn Device.time_at(self, element: Element, attempts_used: Size, amps: Int) -> CurveTime? {
  require attempts_used <= @attempts().size

  claim result == @curve_of(element, attempts_used)?.time_at(amps)

  (try @curve_of(element, attempts_used)).time_at(amps)
}

pub fn Device.any_curve_picks_up(self, current: Current) -> Bool {
  for attempts_used in 0..=@attempts().size {
    for element in Element.all {
      if @time_at(element, attempts_used, element.amps_in(current)) is not none { return true }
    }
  }

  false
}

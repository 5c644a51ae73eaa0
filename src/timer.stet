// What a device remembers: a fuse's heat, or how far a relay has timed.
//
// A current whose curve time is T uses up 1/T of the curve in each unit of time. A timer is only
// touched when that time changes, so the size of the trainer's time steps can't affect it.

import ./curve { CurveTime }

// The longest Duration, about 36,000 years. Sums stop at it, and the clock never reaches it, so a
// delay this long means "never".
export const end_of_time = (1 << 60) * 1us

// The time since the lesson began.
pub type Time = Duration where 0s <= it < end_of_time

// The progress at which a relay trips or a fuse melts.
export const full_progress = 1_000_000_000

// How much of its curve a device has used up, from 0 at rest to `full_progress`.
pub type Progress = Int where 0 <= it <= full_progress

// How progress is lost while the current is below pickup.
pub type Fading =
  // At a steady rate, which takes this long from full to nothing.
  | unwinds(Duration)
  // Exponentially, with this time constant.
  | cools(Duration)

pub data Timer {
  // When the curve time last changed. Another current with the same time doesn't restart it.
  since: Time = 0s,
  // The progress that was left from earlier currents at that time.
  head_start: Progress = 0,
  // What the curve gives for the present current. It's none below pickup.
  curve_time: CurveTime? = none,
}

// Whether the head start, plus the share of the curve time that has passed, comes to `progress`.
// No share of "never" passes.
pub spec fn Timer.has_earned(self, progress: Int, now: Duration) -> Bool {
  time = @curve_time else return false
  if time == end_of_time { return @head_start >= progress }
  elapsed = now.micros() - @since.micros()
  @head_start * time.micros() + elapsed * full_progress >= progress * time.micros()
}

// Whether its curve is satisfied. Even a full head start doesn't satisfy "never".
pub spec fn Timer.has_run_out(self, now: Duration) -> Bool {
  @curve_time != end_of_time and @has_earned(full_progress, now)
}

// Whether this timer is the earlier one, or takes over from it now with no more than it had earned.
pub spec fn Timer.carries_on(self, earlier: Timer, now: Duration) -> Bool {
  is_earned = @head_start <= earlier.head_start or earlier.has_earned(@head_start, now)
  self == earlier or (@since == now and is_earned)
}

// Whether this timer has lost nothing of the earlier one. If the curve time has changed, it may
// have lost less than one unit of progress.
pub spec fn Timer.keeps_up_with(self, earlier: Timer, now: Duration) -> Bool {
  if @curve_time == earlier.curve_time { return self == earlier }
  @since == now and (@head_start == full_progress or not earlier.has_earned(@head_start + 1, now))
}

// Returns the first microsecond at which the curve is satisfied, if the current stays as it is.
// That's `end_of_time` if it's timing, but will never run out.
pub fn Timer.due(self) -> Duration? {
  claim every now: Time { (result is some(due) and due <= now) == @has_run_out(now) }

  time = try @curve_time
  if time == end_of_time { return end_of_time }
  remaining = time.micros().mul_div(full_progress - @head_start, full_progress, :ceiling) else never
  @since + remaining * 1us
}

// Progress is rounded down, so that rounding can't trip a device early.
pub fn Timer.progress_at(self, now: Time, fading: Fading) -> Progress {
  require @since <= now
  claim if @curve_time is none { result <= @head_start } else { @has_earned(result, now) }
  claim result == full_progress or not @has_earned(result + 1, now)
  claim if @curve_time == end_of_time { result == @head_start }

  elapsed = now - @since
  time = @curve_time else return fading.left_of(@head_start, elapsed)
  if time == end_of_time { return @head_start }
  min(@head_start + share(elapsed, time, :floor), full_progress)
}

fn Fading.left_of(self, progress: Progress, elapsed: Duration) -> Progress {
  require elapsed >= 0s

  (:unwinds(time) | :cools(time)) = self
  if time <= 0s { return 0 }
  match self {
    :unwinds(_) => max(progress - share(elapsed, time, :ceiling), 0)
    :cools(_) => {
      left = F64(progress) * (-elapsed.float_seconds() / time.float_seconds()).exp()
      left.to_int(0, progress) else panic("cooling only loses heat")
    }
  }
}

fn share(part: Duration, whole: Duration, rounding: Round) -> Progress {
  require part >= 0s, whole > 0s

  if part >= whole { return full_progress }
  full_progress.mul_div(part.micros(), whole.micros(), rounding) else never
}

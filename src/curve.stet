// Current-versus-time curves: how long a steady current takes to trip a device that starts at rest.

import ./timer { end_of_time }

pub type CurveTime = Duration where it > 0s

pub data Point { amps: u32, time: Duration }

// The inverse curves of IEC 60255.
pub table Shape     | seconds: F64 | exponent: F64 {
  standard_inverse  | 0.14         | 0.02
  very_inverse      | 13.5         | 1.0
  extremely_inverse | 80.0         | 2.0
  long_time_inverse | 120.0        | 1.0
}

// A relay's settings. It times above `pickup_amps`, and gets no faster beyond 20 times that.
pub data IecCurve {
  shape: Shape,
  pickup_amps: u32,
  // The time multiplier setting, such as 0.1.
  multiplier: F64,
  // From this current up, the relay takes no longer than this time.
  high_set: Point? = none,
}

pub type Curve =
  // Points joined by straight lines on log-log paper, from the lowest current to the highest. The
  // device times from the first point's current up, and gets no faster beyond the last. One point
  // makes a definite-time curve, and two at the same current make a step.
  | points(List<Point>)
  | iec(IecCurve)

// Whether a trainer may supply this curve. It may have any number of points.
pub spec fn Curve.is_allowed(self) -> Bool {
  match self {
    :points(points) => points.size > 0
      and (every point in points { point.amps > 0 and point.time > 0s })
      and every at in 1..points.size {
        points[at - 1].amps <= points[at].amps and points[at - 1].time >= points[at].time
      }
    :iec(iec) => iec.pickup_amps > 0
      and (if iec.high_set is some(point) {
        point.amps > iec.pickup_amps and point.time > 0s
      } else {
        true
      })
      and iec.formula(Int(iec.pickup_amps) + 1) is not none
      and iec.formula(Int.max_value()) is some(fastest)
      and fastest > 0s
  }
}

// A curve that rises would have a worse fault take longer to clear, and so is taken for a typo.
pub fn Curve.is_valid(self) -> Bool {
  claim result == @is_allowed()

  match self {
    :points(points) => {
      for at, point in points {
        if point.amps == 0 or point.time <= 0s { return false }
        if at > 0 and (point.amps < points[at - 1].amps or point.time > points[at - 1].time) {
          return false
        }
      }

      not points.is_empty()
    }
    :iec(iec) => iec.is_valid()
  }
}

// Whether this current is enough to start the device timing.
pub spec fn Curve.picks_up(self, amps: Int) -> Bool {
  match self {
    :points(points) => any point in points { amps >= point.amps }
    :iec(iec) => amps > iec.pickup_amps
  }
}

// Whether the time at this current is short of "never". A line that slopes down from a point at
// "never" is below it from the next amp on.
pub spec fn Curve.ever_trips(self, amps: Int) -> Bool {
  :points(points) = self else return @picks_up(amps)
  any at, point in points {
    point.time < end_of_time and (amps >= point.amps or (at > 0 and amps > points[at - 1].amps))
  }
}

// The least current that would trip the device in the end, if any would.
pub fn Curve.tripping_amps(self) -> Int? {
  claim every amps: Int {
    @ever_trips(amps) == (result is some(least) and amps >= least)
  }

  match self {
    :points(points) => tripping_amps_on_points(points)
    :iec(iec) => Int(iec.pickup_amps) + 1
  }
}

fn tripping_amps_on_points(points: [Point]) -> Int? {
  var least: Int? = none
  for at, point in points {
    if point.time == end_of_time { continue }
    amps = if at == 0 { Int(point.amps) } else { min(Int(points[at - 1].amps) + 1, point.amps) }
    least = min(least else amps, amps)
  }

  least
}

// Returns none if this current is below pickup. The curve has to be valid.
pub fn Curve.time_at(self, amps: Int) -> CurveTime? {
  claim (result is not none) == @picks_up(amps)

  time = match self {
    :points(points) => try time_on_points(points, amps)
    :iec(iec) => try iec.time_at(amps)
  }

  CurveTime.of(time) else panic("a valid curve's times are positive")
}

// The greatest current at which the device would take longer than this, or wouldn't pick up. A
// valid curve never rises, so that's true of every lower current too.
pub fn Curve.amps_slower_than(self, time: Duration) -> Int {
  claim result >= 0 and not @trips_within(time, result)
  claim result == Int.max_value() or @trips_within(time, result + 1)

  if not @trips_within(time, Int.max_value()) { return Int.max_value() }
  var slow = 0, quick = Int.max_value()
  while quick - slow > 1 {
    // The curve crosses this time somewhere between the two.
    invariant not @trips_within(time, slow) and @trips_within(time, quick)

    middle = slow + (quick - slow) / 2
    if @trips_within(time, middle) { quick = middle } else { slow = middle }
  }

  slow
}

fn Curve.trips_within(self, time: Duration, amps: Int) -> Bool {
  amps > 0 and @time_at(amps) is some(needed) and needed <= time
}

fn time_on_points(points: [Point], amps: Int) -> Duration? {
  at = try points.find_last_where(point => point.amps <= amps)
  next = points.get(at + 1) else return points[at].time
  interpolate(points[at], next, amps)
}

fn interpolate(slow: Point, fast: Point, amps: Int) -> Duration {
  claim if amps == slow.amps { result == slow.time }
  claim if fast.time <= slow.time { fast.time <= result <= slow.time }

  if amps == slow.amps { return slow.time }
  along = (F64(amps) / F64(slow.amps)).ln() / (F64(fast.amps) / F64(slow.amps)).ln()
  ratio = F64(fast.time.micros()) / F64(slow.time.micros())
  exact = F64(slow.time.micros()) * ratio.pow(along)
  micros = exact.round().to_int() else panic("a valid curve's times are positive")

  // A float can't hold a very long time exactly, and may round it past either point.
  max(fast.time, min(micros * 1us, slow.time))
}

const flat_multiple = 20.0

fn IecCurve.is_valid(self) -> Bool {
  if @pickup_amps == 0 { return false }
  if @high_set is some(point) and (point.amps <= @pickup_amps or point.time <= 0s) { return false }

  slowest = @formula(Int(@pickup_amps) + 1)
  fastest = @formula(Int.max_value())
  slowest is not none and fastest is some(time) and time > 0s
}

fn IecCurve.time_at(self, amps: Int) -> Duration? {
  if amps <= @pickup_amps { return none }
  time = @formula(amps) else panic("is_valid tried both ends of the curve")
  if @high_set is some(point) and amps >= point.amps { min(time, point.time) } else { time }
}

// Returns none if the time doesn't fit in a Duration.
fn IecCurve.formula(self, amps: Int) -> Duration? {
  multiple = min(F64(amps) / F64(@pickup_amps), flat_multiple)
  Duration.from_float_seconds(@multiplier * @shape.seconds / (multiple.pow(@shape.exponent) - 1.0))
}

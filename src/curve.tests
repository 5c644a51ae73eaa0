fn through(points: [(u32, Duration)]) -> Curve {
  :points(points.map(((amps, time)) => Point { amps, time }))
}

const relay = IecCurve { shape: :standard_inverse, pickup_amps: 100, multiplier: 1.0 }

test "points are joined by straight lines on log-log paper" {
  curve = through([(100, 100s), (1000, 1s), (4000, 250ms)])
  expect curve.is_valid()
  expect curve.time_at(99) is none
  expect curve.time_at(100) == 100s
  expect curve.time_at(200) == 25s
  expect curve.time_at(1000) == 1s
  expect curve.time_at(2000) == 500ms
  expect curve.time_at(each(4000, Int.max_value())) == 250ms
}

test "a time between two points is rounded to the nearest microsecond" {
  curve = through([(100, 100us), (1000, 10us)])
  expect curve.time_at(300) == 33us and curve.time_at(600) == 17us
}

test "two points at one current make a step" {
  curve = through([(100, 1s), (500, 1s), (500, 20ms)])
  expect curve.is_valid() and curve.time_at(499) == 1s and curve.time_at(500) == 20ms
}

fn iec_ms(shape: Shape, amps: Int) -> Int? {
  Curve.iec(IecCurve { ..relay, shape }).time_at(amps).map(time => time.ms())
}

test iec_ms {
  :standard_inverse, 100   => none
  :standard_inverse, 200   => some(10_029)
  :standard_inverse, 1000  => some(2970)
  :standard_inverse, 2000  => some(2267)
  :standard_inverse, 9000  => some(2267)
  :very_inverse, 1000      => some(1500)
  :extremely_inverse, 1000 => some(808)
  :long_time_inverse, 1000 => some(13_333)
}

test "a high-set element cuts in at its current, and never slows the relay" {
  high_set = Point { amps: 1000, time: 100ms }
  curve = Curve.iec(IecCurve { shape: :very_inverse, pickup_amps: 100, multiplier: 0.1, high_set })
  expect curve.is_valid()
  expect curve.time_at(999) == 150_167us
  expect curve.time_at(1000) == 100ms
  expect curve.time_at(1900) == 75ms
}

test "points that are missing, zero or out of order aren't a curve" {
  expect not through([]).is_valid()
  expect not through([(0, 1s)]).is_valid()
  expect not through([(100, each(0s, -1s))]).is_valid()
  expect not through([(200, 2s), (100, 1s)]).is_valid()
  expect not through([(100, 1s), (200, 2s)]).is_valid()
}

test "a relay needs a pickup, a usable multiplier and a high set above its pickup" {
  multiplier = each(0.0, -0.1, 1e-9, 1e300, F64.infinity(), 0.0 / 0.0)
  high_set = each(Point { amps: 100, time: 20ms }, Point { amps: 900, time: 0s })
  expect not IecCurve { ..relay, pickup_amps: 0 }.is_valid()
  expect not IecCurve { ..relay, multiplier }.is_valid()
  expect not IecCurve { ..relay, high_set }.is_valid()
}

test "a relay is refused if even its slowest time is too long for the clock" {
  // At 2 A it takes about ten times its multiplier, and the clock ends at about 1.15e12 s.
  expect IecCurve { ..relay, pickup_amps: 1, multiplier: 1e11 }.is_valid()
  expect not IecCurve { ..relay, pickup_amps: 1, multiplier: 2e11 }.is_valid()
}

fn expect_no_slower(curve: Curve, a: Int, b: Int) {
  slow = curve.time_at(min(a, b)) else return
  expect curve.time_at(max(a, b)) is some(fast) and 0s < fast <= slow
}

test "more current never takes longer on points" (drawn: [Point; 3], a: u32, b: u32) {
  amps = drawn.map(point => max(point.amps, 1)).sorted()
  times = drawn.map(point => max(point.time.abs(), 1us)).sorted().reversed()
  curve = through(List.filled_by(3, at => (amps[at], times[at])))
  expect curve.is_valid()
  expect_no_slower(curve, a, b)
}

test "a device trips from the least current whose time isn't never" {
  curve = each(
    through([(100, 1s), (200, 1s)]),
    through([(100, end_of_time)]),
    through([(100, end_of_time), (200, 1s)]),
    through([(100, end_of_time), (200, end_of_time), (200, 1s)]),
    Curve.iec(relay),
  )

  expect curve.tripping_amps()
    == List
      .filled_by(300, amps => curve.time_at(amps) else end_of_time)
      .find_where(time => time < end_of_time)
}

test "more current never takes longer on an IEC curve" (iec: IecCurve, a: u32, b: u32) {
  if iec.is_valid() { expect_no_slower(:iec(iec), a, b) }
}

// The claim on `is_valid` shares the formula with it, so this checks that real settings get
// through.
test "a relay with any usual pickup and multiplier is accepted" (amps: u16, hundredths: u8) {
  pickup_amps = u32(amps) + 1
  multiplier = F64(Int(hundredths) + 1) / 100.0
  expect Curve.iec(IecCurve { shape: each(Shape.all), pickup_amps, multiplier }).is_valid()
}

test "a curve is slower than a minute at just the currents up to one that's found" {
  curve = each(
    through([(20, 1h), (100, 200ms)]),
    through([(20, 61s), (50, 60s), (70, 60s), (70, 1s)]),
    through([(20, end_of_time), (300, 1s)]),
    through([(1, each(60s, 60s + 1us))]),
    Curve.iec(IecCurve { ..relay, shape: each(Shape.all) }),
  )

  slow_amps = curve.amps_slower_than(60s)
  for amps in List.filled_by(2500, at => at) + [Int.max_value()] {
    expect (amps <= slow_amps) == ((curve.time_at(amps) else end_of_time) > 60s)
  }
}

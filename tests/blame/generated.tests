// Checks the verdicts on generated networks, with currents from mesh analysis.

import random
import /breakers { Simulation }
import /src/curve { Curve, IecCurve, Point }
import /src/device { Attempt, Device, Recloser, Relay }
import /src/fault { Fault, FaultKind, Persistence }
import /src/mesh { mesh_currents, path_up }
import /src/network { Feed, Impedance, Section }
import /src/samples { arc, dead_short, definite, fuse, relay, three_phase }
import /src/timer { end_of_time }

const size = 8

data Lesson { sections: List<Section>, curves: List<Point?>, faults: List<Int?> }

fn draw_lesson(seed: u64, fault_count: Int) -> Lesson {
  var rng = random.new(seed)
  var lesson = Lesson { sections: [], curves: [], faults: List.filled(size, none) }
  for at in 0..size {
    feed: Feed = if at == 0 { :source_volts(11_000) } else { :section(rng.below(at)) }
    impedance = Impedance { resistance_milliohms: 500, reactance_milliohms: rng.below(2000) }
    lesson.sections.push(Section { feed, impedance })
    point = Point { amps: u32(100 + rng.below(900)), time: (1 + rng.below(20)) * 10ms }
    lesson.curves.push(if rng.below(4) == 0 { none } else { point })
  }

  for _ in 0..fault_count {
    at = rng.below(size)
    lesson.faults[at] = rng.below(4).pow(3) * 1000
  }

  lesson
}

// Plays the lesson to its end, with one customer on each section.
fn Lesson.played(self) -> Simulation {
  var devices = List<Device>()
  for at, curve in @curves {
    if curve is some(point) {
      devices.push(Device { ..relay(at, 1s), curve: :points([point]) })
    }
  }

  var simulation = Simulation.new(@sections, devices, List.filled_by(size, at => at))
  for at, fault in @faults {
    if fault is some(resistance_milliohms) {
      simulation.apply_fault(at, Fault { resistance_milliohms })
    }
  }

  simulation.advance(1h)
  simulation
}

// The devices that would be timing, with just these sections closed.
fn Lesson.timing(self, is_closed: [Bool]) -> List<Int> {
  currents = mesh_currents(@sections, is_closed, @faults.map(fault => fault.map(three_phase)))
  List
    .filled_by(size, at => at)
    .filter(at => @curves[at] is some(point) and currents[at].amps.round() >= F64(point.amps))
}

test "with one fault, everyone dark above the nearest device that sees it was cut off too soon" {
  seed = each(0..2000)
  lesson = draw_lesson(u64(seed), 1)
  nearest = lesson.timing([true; size]).last() else return
  for outage in lesson.played().outages() {
    is_beyond = path_up(lesson.sections, outage.customer).has(nearest)
    expect outage.cut.cause == if is_beyond { :fault } else { :too_soon }
  }
}

// Whether opening some or all of these sections leaves no device timing.
fn Lesson.can_settle_by_opening(self, sections: [Int]) -> Bool {
  for choice in reverse 0..(1 << sections.size) {
    var is_closed = [true; size]
    for bit, at in sections { is_closed[at] = ((choice >> bit) & 1) == 0 }
    if @timing(is_closed).is_empty() { return true }
  }

  false
}

fn expect_fair_blame(seed: Int) {
  lesson = draw_lesson(u64(seed), 2 + seed % 3)
  unavoidable = lesson.played().outages().filter(outage => outage.cut.cause is not :too_soon)
  expect lesson.can_settle_by_opening(unavoidable.map(outage => outage.customer))
}

test "with several faults, everyone who was cut off too soon could have stayed lit" {
  expect_fair_blame(each(0..5000))
}

// Here a hasty trip raises another fault's current above pickup, and so opens a device that would
// otherwise have stayed closed.
test "those cut off too soon could have stayed lit, even when one trip leads to another" {
  expect_fair_blame(30_217)
}

// ## Storms
// These have every kind of device, a second source, faults that come and go, and a trainee who
// works the devices. They don't use the library's way of grading, which the model shares.

// A recloser keeps one pickup, so that what it can see doesn't depend on its attempt.
fn draw_device(edit rng: random.Rng, section: Int, point: Point) -> Device {
  curve = Curve.points([point])
  match rng.below(4) {
    0 => Device { ..fuse(section, 1s), curve }
    1 => Device { ..relay(section, 1s, reset_time: rng.below(3) * 1s), curve }
    else => {
      var attempts = List<Attempt>()
      for _ in 0..=rng.below(3) {
        later = Point { ..point, time: (1 + rng.below(20)) * 10ms }
        attempts.push(Attempt { dead_time: (1 + rng.below(5)) * 100ms, curve: :points([later]) })
      }

      recloser = Recloser { reset_time: 0s, attempts, reclaim_time: 2s }
      Device { ..relay(section, 1s), mechanism: :recloser(recloser), curve }
    }
  }
}

data Storm { lesson: Lesson, simulation: Simulation }

fn draw_storm(edit rng: random.Rng) -> Storm {
  var lesson = draw_lesson(u64(rng.below(1 << 40)), 0), devices = List<Device>()
  if rng.below(2) == 0 {
    lesson.sections[rng.below(size)].feed = :source_volts(22_000)
  }

  for at, curve in lesson.curves {
    if curve is some(point) { devices.push(draw_device(edit rng, at, point)) }
  }

  simulation = Simulation.new(lesson.sections, devices, List.filled_by(size, at => at))
  Storm { lesson, simulation }
}

// Where the record has this device's hasty trip, unless it has been closed or switched off since.
fn Storm.verdict_on(self, device: Int) -> Int? {
  position = try @simulation.reading(device).device?.position
  if position is :closed | :switched_off { return none }
  events = @simulation.events()
  last = try events.find_last_where(event => {
    event.section == device and event.what is :tripped(_) | :too_soon(_)
  })

  if events[last].what is :too_soon(_) { last } else { none }
}

fn Storm.has_verdict(self) -> Bool {
  List.filled_by(size, at => @verdict_on(at) is not none).has(true)
}

// A verdict stands whatever strikes afterward (README.md), so no new fault comes while one does.
fn Storm.meddle(edit self, edit rng: random.Rng) {
  at = rng.below(size)
  reading = @simulation.reading(at)
  match (rng.below(8), reading.device?.position) {
    (0..=3, _) => if not reading.has_fault and not @has_verdict() {
      resistance_milliohms = rng.below(4).pow(3) * 1000
      persistence = if rng.below(3) == 0 { Persistence.transient(150ms) } else { :permanent }
      @simulation.apply_fault(at, Fault { resistance_milliohms, persistence })
      @lesson.faults[at] = resistance_milliohms
    }
    (4, _) => if reading.has_fault and not reading.is_live { @simulation.repair_fault(at) }
    (5, some(:closed | :waiting(_))) => @simulation.open_device(at)
    (_, some(:blown)) => @simulation.replace_fuse(at)
    (_, some(:waiting(_) | :locked_out | :switched_off)) => @simulation.close_device(at)
    else => {}
  }
}

// The lesson with just the faults that were there after this many events.
fn Storm.lesson_after(self, count: Int) -> Lesson {
  var faults = List<Int?>.filled(size, none)
  for event in @simulation.events()[..count] {
    if event.what is :fault_applied { faults[event.section] = @lesson.faults[event.section] }
    if event.what is :fault_repaired | :fault_went_out { faults[event.section] = none }
  }

  Lesson { ..@lesson, faults }
}

// For each customer, there has to be a way to open other devices that leaves nothing timing. A
// verdict stands though faults go out, so it may be fair for the faults as they were then.
fn Storm.expect_fair_blame(self) {
  for outage in @simulation.outages() {
    if outage.cut.cause is not :too_soon { continue }
    path = path_up(@lesson.sections, outage.customer)
    others = List
      .filled_by(size, at => at)
      .filter(at => @lesson.curves[at] is not none and not path.has(at))
    then = @verdict_on(outage.cut.device) else panic("the trip that's blamed wasn't too soon")
    now = @simulation.events().size
    expect [then, now].any(count => @lesson_after(count).can_settle_by_opening(others))
  }
}

fn play_storm(seed: Int) {
  var rng = random.new(u64(seed))
  var storm = draw_storm(edit rng)
  for _ in 0..40 {
    storm.meddle(edit rng)
    storm.simulation.advance(rng.below(4).pow(2) * 20ms)
    storm.expect_fair_blame()
  }
}

test "all through a storm, everyone who was cut off too soon could have stayed lit" {
  play_storm(each(0..3000))
}

// ## Against a graded network
// This says what's right without any rule of blame, by playing the same fault with good settings.

// Each section's device is ten times as quick as the one before, so the nearest always acts first.
fn graded(device: Device, pickup: u32) -> Device {
  curve = Curve.points([Point { amps: pickup, time: 10.pow(size - device.section) * 1s }])
  var slowed = Device { ..device, curve }
  if edit slowed.mechanism is :recloser(recloser) {
    for edit attempt in recloser.attempts { attempt.curve = curve }
  }

  slowed
}

fn settled(
  sections: [Section],
  devices: [Device],
  at: Int,
  fault: Fault,
  blocked: [Int] = [],
) -> Simulation {
  var simulation = Simulation.new(sections, devices, List.filled_by(size, each => each))
  for section in blocked { simulation.block_recloser(section) }
  simulation.apply_fault(at, fault)
  simulation.advance(10.pow(size + 1) * 1s)
  simulation
}

// It no longer trips, once it has used this many attempts.
fn slowed(take device: Device, attempts_used: Int) -> Device {
  never_curve = definite(end_of_time)
  if attempts_used == 0 { device.curve = never_curve }
  match edit device.mechanism {
    :fuse(_) => {}
    :relay(settings) => (settings.earth_curve, settings.sensitive_curve) = (none, none)
    :recloser(settings) => {
      settings.sensitive_curve = none
      if attempts_used == 0 { settings.earth_curve = none }
      for edit attempt in settings.attempts[max(attempts_used - 1, 0)..] {
        (attempt.curve, attempt.earth_curve) = (never_curve, never_curve)
      }
    }
  }

  device
}

// One fault on one network, which can be played with different devices.
data Strike { sections: List<Section>, at: Int, fault: Fault, blocked: List<Int> = [] }

fn Strike.played(self, devices: [Device]) -> Simulation {
  settled(@sections, devices, @at, @fault, @blocked)
}

// Whether one trip of some recloser leaves everyone lit, once the devices upstream of it are
// slowed. A verdict is on its own trip, so what came before the last reclosing onto the fault is
// kept.
fn Strike.is_saved_by_slowing(self, devices: [Device]) -> Bool {
  played = @played(devices)
  events = played.events()
  last_trip = events.find_last_where(event => event.what is :tripped(_)) else return false
  start = events[..last_trip].find_last_where(event => event.what is :reclosed(_)) else 0
  path_up(@sections, @at).any(recloser => {
    upstream = path_up(@sections, recloser)[1..]
    again = @played(devices.map(device => {
      used = events[..=start].count(
        event => event.section == device.section and event.what is :reclosed(_)
      )
      if upstream.has(device.section) { slowed(device, used) } else { device }
    }))

    trips =
      again.events().filter(event => event.at >= events[start].at and event.what is :tripped(_))
    trips.map(event => event.section) == [recloser] and again.dark_customers().is_empty()
  })
}

// Those cut off too soon are the dark ones whom grading leaves lit, or whose fuse slowing saves.
fn Strike.expect_blame(self, devices: [Device], well_graded: Simulation) {
  dark_anyway = well_graded.dark_customers()
  is_saved =
    well_graded.events().any(event => event.what is :blown) and @is_saved_by_slowing(devices)
  for outage in @played(devices).outages() {
    is_at_fault = dark_anyway.has(outage.customer) and not is_saved
    expect outage.cut.cause == if is_at_fault { :fault } else { :too_soon }
  }
}

fn expect_blame_as_graded(seed: Int, blocks_some: Bool) {
  var rng = random.new(u64(seed))
  lesson = draw_lesson(u64(rng.below(1 << 40)), 0)
  var devices = List<Device>(), graded_devices = List<Device>()
  for at, curve in lesson.curves {
    point = curve else continue
    device = draw_device(edit rng, at, point)
    graded_devices.push(graded(device, point.amps))
    devices.push(device)
  }

  at = rng.below(size)
  fault = if rng.below(5) == 0 { dead_short } else { arc(rng.below(7) * 100ms) }
  var blocked = List<Int>()
  for device in devices {
    if blocks_some and device.mechanism is :recloser(_) and rng.below(2) == 0 {
      blocked.push(device.section)
    }
  }

  strike = Strike { sections: lesson.sections, at, fault, blocked }
  strike.expect_blame(devices, strike.played(graded_devices))
}

test "after one fault, those cut off too soon are the dark ones that grading or slowing lights" {
  expect_blame_as_graded(each(0..5000), blocks_some: false)
}

test "blame for one fault matches the replays where some reclosers were blocked beforehand" {
  expect_blame_as_graded(each(0..5000), blocks_some: true)
}

fn draw_earth_curve(edit rng: random.Rng, least_amps: Int, pace: Int) -> Curve {
  amps = u32(least_amps * (1 + rng.below(8)))
  :points([Point { amps, time: (1 + rng.below(5)) * pace * 10ms }])
}

// A recloser keeps its curves on every attempt, since blame only looks at the hasty trip
// (README.md). `pace` slows all of a device's curves alike, so it doesn't change which element is
// first.
fn draw_earth_device(seed: u64, section: Int, pace: Int) -> Device {
  var rng = random.new(seed)
  curve = draw_earth_curve(edit rng, 100, pace)
  earth_curve = if rng.below(4) == 0 { none } else { draw_earth_curve(edit rng, 20, pace) }
  sensitive_curve = if rng.below(3) == 0 { none } else { draw_earth_curve(edit rng, 2, pace) }
  match rng.below(4) {
    0 => Device { ..fuse(section, 1s), curve }
    1 => {
      settings = Relay { reset_time: 0s, earth_curve, sensitive_curve }
      Device { ..relay(section, 1s), mechanism: :relay(settings), curve }
    }
    else => {
      var attempts = List<Attempt>()
      for _ in 0..=rng.below(3) {
        attempts.push(Attempt { dead_time: (1 + rng.below(5)) * 100ms, curve })
      }

      settings = Recloser {
        reset_time: 0s,
        attempts,
        reclaim_time: 2s,
        earth_curve,
        sensitive_curve,
      }

      Device { ..relay(section, 1s), mechanism: :recloser(settings), curve }
    }
  }
}

test "blame for one earth fault matches the replays, where sensitive trips lock reclosers out" {
  var rng = random.new(u64(each(0..5000)))
  var sections = draw_lesson(u64(rng.below(1 << 40)), 0).sections
  sections[0].earth_return.resistance_milliohms = 20_000
  var devices = List<Device>(), graded_devices = List<Device>()
  for at in 0..size {
    if rng.below(4) == 0 { continue }
    seed = u64(rng.below(1 << 40))
    devices.push(draw_earth_device(seed, at, pace: 1))
    graded_devices.push(draw_earth_device(seed, at, pace: 20.pow(size - at)))
  }

  at = rng.below(size)
  fault = Fault {
    ..if rng.below(5) == 0 { dead_short } else { arc(rng.below(7) * 100ms) },
    kind: :earth,
    resistance_milliohms: [0, 0, 40_000, 500_000][rng.below(4)],
  }

  strike = Strike { sections, at, fault }
  var well_graded = strike.played(graded_devices)
  well_graded.advance(20.pow(size) * 1s)
  strike.expect_blame(devices, well_graded)
}

// Few of those networks have a relay, a recloser and a fuse in line, so these all do.
test "blame for one arc matches the replays on a line of breakers that ends in a fuse" {
  var rng = random.new(u64(each(0..5000)))
  var sections = draw_lesson(u64(rng.below(1 << 40)), 0).sections
  var devices = List<Device>(), graded_devices = List<Device>()
  last = 2 + rng.below(3)
  for at in 0..=last {
    if at > 0 { sections[at].feed = :section(at - 1) }
    point = Point { amps: 100, time: (1 + rng.below(10 + 5 * at)) * 10ms }
    var device = if at == last { fuse(at, point.time) } else { draw_device(edit rng, at, point) }
    if edit device.mechanism is :recloser(settings) and rng.below(2) == 0 {
      settings.earth_curve = draw_earth_curve(edit rng, 20, pace: 3)
      settings.sensitive_curve = draw_earth_curve(edit rng, 2, pace: 5)
    }

    devices.push(device)
    graded_devices.push(if at == last { device } else { slowed(device, attempts_used: 0) })
  }

  kind = if rng.below(2) == 0 { FaultKind.earth } else { FaultKind.three_phase }
  strike = Strike { sections, at: last, fault: Fault { ..arc(rng.below(7) * 100ms), kind } }
  strike.expect_blame(devices, strike.played(graded_devices))
}

// ## Against a slowed relay
// This plays the same arcs again, with the hasty relay out of the way.

test "a recloser isn't counted on if its first trip would have been a sensitive lockout" {
  var rng = random.new(u64(each(0..5000)))
  var sections = draw_lesson(u64(rng.below(1 << 40)), 0).sections
  for at in 2..size { sections[at].feed = :section(1 + rng.below(at - 1)) }
  curve = Curve.points([Point { amps: 400, time: (1 + rng.below(40)) * 10ms }])
  settings = Recloser {
    reset_time: 0s,
    attempts: [Attempt { dead_time: 1s, curve }],
    reclaim_time: 30s,
    sensitive_curve: draw_earth_curve(edit rng, 1, pace: 20),
  }

  var devices: List<Device> = [Device { ..relay(1, 1s), mechanism: :recloser(settings), curve }]
  for at in 2..size {
    time = (1 + rng.below(40)) * 10ms
    if rng.below(4) != 0 {
      devices.push(if rng.below(2) == 0 { fuse(at, time) } else { relay(at, time) })
    }
  }

  everyone = List.filled_by(size, at => at)
  var hasty = Simulation.new(sections, devices + [relay(0, (1 + rng.below(10)) * 10ms)], everyone)
  var slowed = Simulation.new(sections, devices, everyone)
  for kind in [FaultKind.earth, FaultKind.three_phase, FaultKind.three_phase] {
    at = 1 + rng.below(size - 1)
    if hasty.reading(at).has_fault { continue }
    fault = Fault {
      ..arc(200ms),
      kind,
      resistance_milliohms: if kind is :earth { 200_000 } else { 0 },
    }

    hasty.apply_fault(at, fault)
    slowed.apply_fault(at, fault)
  }

  hasty.advance(1h)
  slowed.advance(1h)
  if hasty.events().any(event => event.what == :too_soon(1))
      and hasty.outages()[1].cut.cause is :too_soon {
    first = slowed.events().first_where(event => event.section == 1 and event.what is :tripped(_))
    if first?.what is some(:tripped(trip)) { expect trip.element is :phase }
  }
}

// ## Against each device alone
// This says whom a trip should wait for, by timing each device with no other on the network.

fn time_alone(sections: [Section], device: Device, at: Int, fault: Fault) -> Duration? {
  settled(sections, [device], at, fault)
    .events()
    .first_where(event => event.what is :tripped(_))?.at
}

// A relay that has just this device's sensitive element.
fn sensitive_part(device: Device) -> Device {
  sensitive_curve = match device.mechanism {
    :fuse(_) => none
    :relay(settings) => settings.sensitive_curve
    :recloser(settings) => settings.sensitive_curve
  }

  Device {
    ..relay(device.section, end_of_time),
    mechanism: :relay(Relay { reset_time: 0s, sensitive_curve }),
  }
}

fn draw_melting_curve(edit rng: random.Rng) -> Curve {
  amps = u32(5 + rng.below(150))
  if rng.below(4) == 0 {
    return :iec(IecCurve { shape: :long_time_inverse, pickup_amps: amps, multiplier: 2.0 })
  }

  :points([Point { amps, time: 1h }, Point { amps: amps * 5, time: 200ms }])
}

test "a trip waits for the nearest device, but for no slow fuse if a sensitive element can act" {
  var rng = random.new(u64(each(0..3000)))
  var sections = draw_lesson(u64(rng.below(1 << 40)), 0).sections
  sections[0].earth_return.resistance_milliohms = 20_000
  devices = List.filled_by(size, at => if at > 0 and rng.below(2) == 0 {
    Device { ..fuse(at, 1s), curve: draw_melting_curve(edit rng) }
  } else {
    draw_earth_device(u64(rng.below(1 << 40)), at, pace: 1)
  })

  at = rng.below(size)
  fault = Fault { resistance_milliohms: rng.below(12).pow(2) * 3000, kind: :earth }
  var nearest = -1, is_watched = false
  for device in devices {
    time = time_alone(sections, device, at, fault) else continue
    if not (device.mechanism is :fuse(_) and time > 60s and is_watched) { nearest = device.section }
    if time_alone(sections, sensitive_part(device), at, fault) is not none { is_watched = true }
  }

  played = settled(sections, devices, at, fault)
  for index, event in played.events() {
    if event.what is :too_soon(below) { expect below == nearest }
    if event.what is :tripped(_) {
      is_too_soon = played.events().get(index + 1)?.what is some(:too_soon(_))
      expect is_too_soon == (event.section < nearest)
    }
  }
}

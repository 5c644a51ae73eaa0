// Plays generated lessons, whose times are a few microseconds so that events often tie.

import random
import /breakers { Outage, Simulation }
import /src/curve { Curve, Point }
import /src/device { Attempt, Device, Fuse, Mechanism, Recloser, Relay }
import /src/event { Dropout, Event, Happening, Trip }
import /src/fault { Fault }
import /src/gear { Position }
import /src/network { Feed, Impedance, Section }
import /src/samples { arc, definite, relay }
import /src/timer { Timer, end_of_time }
import ./model { Burning, Model, State, Unit }

const size = 6
const everyone = List.filled_by(size, at => at)

type Request = wait(Int) | apply(Fault) | repair | open | close | replace | block | unblock

data Step { section: Int, request: Request }
data Lesson { sections: List<Section> = [], devices: List<Device> = [], steps: List<Step> = [] }

fn draw_time(edit rng: random.Rng, micros: [Int]) -> Duration {
  micros[rng.below(micros.size)] * 1us
}

// These times divide a billion, so that the library's rounding can't decide a tie.
fn draw_curve(edit rng: random.Rng) -> Curve {
  slow = draw_time(edit rng, [8, 10, 20, 40])
  :points([
    Point { amps: u32(100 + rng.below(600)), time: slow },
    Point { amps: 1500, time: slow },
    Point { amps: 1500, time: draw_time(edit rng, [2, 4, 5, 8]) },
  ])
}

fn draw_mechanism(edit rng: random.Rng) -> Mechanism {
  reset_time = draw_time(edit rng, [0, 20, 100])
  match rng.below(4) {
    0 => :fuse(Fuse { cooling_time: draw_time(edit rng, [7, 60]) })
    1 => :relay(Relay { reset_time })
    else => {
      var attempts = List<Attempt>()
      for _ in 0..rng.below(4) {
        dead_time = draw_time(edit rng, [1, 5, 12])
        attempts.push(Attempt { dead_time, curve: draw_curve(edit rng) })
      }

      :recloser(Recloser { reset_time, attempts, reclaim_time: draw_time(edit rng, [3, 30]) })
    }
  }
}

fn draw_request(edit rng: random.Rng) -> Request {
  resistance_milliohms = rng.below(3) * 6000
  match rng.below(14) {
    0 => :apply(Fault { resistance_milliohms })
    1 | 2 => :apply(Fault { resistance_milliohms, persistence: :transient(rng.below(8) * 1us) })
    3 | 4 => :repair
    5 => :open
    6..=8 => :close
    9 | 10 => :replace
    else => :wait(rng.below(25))
  }
}

fn draw_lesson(seed: u64) -> Lesson {
  var rng = random.new(seed), lesson = Lesson {}
  for section in 0..size {
    is_root = section == 0 or rng.below(12) == 0
    volts = u32([6600, 11_000, 11_000, 22_000][rng.below(4)])
    feed: Feed = if is_root { :source_volts(volts) } else { :section(rng.below(section)) }
    impedance = Impedance { resistance_milliohms: 500, reactance_milliohms: rng.below(2000) }
    lesson.sections.push(Section { feed, impedance })
    if rng.below(5) == 0 { continue }

    mechanism = draw_mechanism(edit rng)
    curve = draw_curve(edit rng)
    lesson.devices.push(Device { section, mechanism, curve, clearing_time: rng.below(4) * 1us })
  }

  for _ in 0..80 {
    section = rng.below(size)
    lesson.steps.push(Step { section, request: draw_request(edit rng) })
  }

  lesson
}

// This and the next return whether the request was accepted.
fn ask_library(edit simulation: Simulation, step: Step) -> Bool {
  {
    match step.request {
      :wait(ticks) => simulation.advance(ticks * 1us)
      :apply(fault) => simulation.apply_fault(step.section, fault)
      :repair => simulation.repair_fault(step.section)
      :open => simulation.open_device(step.section)
      :close => simulation.close_device(step.section)
      :replace => simulation.replace_fuse(step.section)
      :block => simulation.block_recloser(step.section)
      :unblock => simulation.unblock_recloser(step.section)
    }
  } catch _ {
    return false
  }

  true
}

table happening_of(request: Request) -> Happening? {
  :wait(_)  => none
  :apply(_) => :fault_applied
  :repair   => :fault_repaired
  :open     => :opened_by_hand
  :close    => :closed_by_hand
  :replace  => :fuse_replaced
  :block    => :blocked
  :unblock  => :unblocked
}

fn ask_model(edit model: Model, step: Step) -> Bool {
  match step.request {
    :wait(ticks) => for _ in 0..ticks { model.tick() }
    :apply(_) if model.faults.has(step.section) => return false
    :apply(fault) => model.faults[step.section] = Burning { fault }
    :repair => if model.faults.swap_remove(step.section) is none { return false }
    else => {
      edit unit = model.units.get(step.section) else return false
      match (step.request, unit.state) {
        (:open, :closed | :waiting) => unit.state = :switched_off
        (:close, :waiting | :locked_out | :switched_off) => unit.state = :closed
        (:replace, :blown) => (unit.state, unit.discs[0].heat) = (:closed, 0.0)
        (:block, _) if unit.device.mechanism is :recloser(_) and not unit.is_blocked =>
          unit.is_blocked = true
        (:unblock, _) if unit.is_blocked => unit.is_blocked = false
        else => return false
      }
    }
  }

  if happening_of(step.request) is some(what) { model.note(step.section, what) }
  if step.request is :block
      and edit model.units.get(step.section) is some(unit)
      and unit.state is :waiting {
    unit.state = :locked_out
    model.note(step.section, :locked_out)
  }

  model.settle()
  true
}

table state_of(position: Position) -> State {
  :closed       => :closed
  :clearing(_)  => :clearing
  :waiting(_)   => :waiting
  :blown        => :blown
  :locked_out   => :locked_out
  :switched_off => :switched_off
}

// The model doesn't round its heat, so that's the one value in an event that may differ a little.
fn split_off_progress(event: Event) -> (Event, Int) {
  match event.what {
    :dropped_out(dropout) =>
      (Event { ..event, what: :dropped_out(Dropout { ..dropout, progress: 0 }) }, dropout.progress)
    :tripped(trip) => {
      rest = Trip { ..trip, timer: Timer { ..trip.timer, head_start: 0 } }
      (Event { ..event, what: :tripped(rest) }, trip.timer.head_start)
    }
    else => (event, 0)
  }
}

fn expect_same_record(actual: [Event], modeled: [Event]) {
  for at in 0..min(actual.size, modeled.size) {
    (event, progress) = split_off_progress(actual[at])
    (modeled_event, modeled_progress) = split_off_progress(modeled[at])
    expect event == modeled_event
    expect (progress - modeled_progress).abs() < 100
  }

  expect actual.size == modeled.size
}

fn expect_agreement(simulation: Simulation, model: Model) {
  expect_same_record(simulation.events(), model.record)
  expect simulation.clock() == model.now * 1us
  expect simulation.dark_customers() == everyone.filter(at => not model.is_live[at])
  expect simulation.outages()
    == everyone.filter_map(customer => model.cut(customer).map(cut => Outage { customer, cut }))
  for at in everyone {
    reading = simulation.reading(at)
    expect reading.is_live == model.is_live[at] and reading.has_fault == model.faults.has(at)
    expect (reading.amps, reading.earth_amps)
      == (model.currents[at].amps, model.currents[at].earth_amps)

    unit = model.units.get(at) else continue
    device = reading.device else panic("the library has lost a device")
    expect state_of(device.position) == unit.state and device.attempts_used == unit.used
    expect device.is_blocked == unit.is_blocked
    expect (F64(device.progress) / 1e9 - unit.disc(:phase).heat).abs() < 1e-7
    expect (F64(device.earth_progress) / 1e9 - unit.disc(:earth).heat).abs() < 1e-7
    expect (F64(device.sensitive_progress) / 1e9 - unit.disc(:sensitive).heat).abs() < 1e-7
  }
}

fn play_beside_model(lesson: Lesson) {
  var simulation = Simulation.new(lesson.sections, lesson.devices, everyone)
  units = Map.of(lesson.devices, device => (device.section, Unit { device }))
  var model = Model { sections: lesson.sections, units }
  model.settle()
  for step in lesson.steps {
    expect ask_library(edit simulation, step) == ask_model(edit model, step)
    expect_agreement(simulation, model)
  }
}

test "the library agrees with a model that counts every microsecond" (seed: u64) {
  play_beside_model(draw_lesson(seed))
}

// Some verdicts come up in only one lesson in a hundred, which a short run would miss.
test "the model agrees on a thousand fixed lessons" {
  play_beside_model(draw_lesson(u64(each(0..1000))))
}

// It has more arcs, and every device past the first section is a recloser with an attempt or more.
fn draw_lightning(seed: u64) -> Lesson {
  var lesson = draw_lesson(seed), rng = random.new(~seed)
  for edit device in lesson.devices {
    if device.section == 0 { continue }
    var attempts = List<Attempt>()
    for _ in 0..=rng.below(3) {
      dead_time = draw_time(edit rng, [1, 3, 5, 12, end_of_time.micros()])
      attempts.push(Attempt { dead_time, curve: draw_curve(edit rng) })
    }

    device.mechanism = :recloser(Recloser { reset_time: 0s, attempts, reclaim_time: 30us })
  }

  for edit step in lesson.steps {
    if step.request is :replace { step.request = :apply(arc(rng.below(8) * 1us)) }
  }

  lesson
}

test "the model agrees on a thousand lessons that are full of arcs and reclosers" {
  play_beside_model(draw_lightning(u64(each(0..1000))))
}

// Two in three are given. They pick up from 20 A, where no phase curve does, and may never trip.
fn draw_earth_curve(edit rng: random.Rng) -> Curve? {
  if rng.below(3) == 0 { return none }
  slow = draw_time(edit rng, [8, 10, 20, 40, end_of_time.micros()])
  Curve.points([
    Point { amps: u32(20 + rng.below(400)), time: slow },
    Point { amps: 700, time: slow },
    Point { amps: 700, time: draw_time(edit rng, [2, 4, 5, 8]) },
  ])
}

// Half are given. They pick up on the weakest faults, and are sometimes the quickest curve too.
fn draw_sensitive_curve(edit rng: random.Rng) -> Curve? {
  if rng.below(2) == 0 { return none }
  time = draw_time(edit rng, [4, 8, 10, 20, 40, 40, end_of_time.micros()])
  Curve.points([Point { amps: u32(5 + rng.below(100)), time }])
}

// Gives each section an earth return, and most relays and reclosers some earth protection.
fn with_earth_settings(take lesson: Lesson, seed: u64) -> Lesson {
  var rng = random.new(seed ^ 0x5e77)
  for edit section in lesson.sections {
    section.earth_return = Impedance {
      resistance_milliohms: rng.below(3) * 2000,
      reactance_milliohms: rng.below(2) * 1500,
    }
  }

  for edit device in lesson.devices {
    match edit device.mechanism {
      :fuse(_) => {}
      :relay(settings) => {
        settings.earth_curve = draw_earth_curve(edit rng)
        settings.sensitive_curve = draw_sensitive_curve(edit rng)
      }
      :recloser(settings) => {
        settings.earth_curve = draw_earth_curve(edit rng)
        settings.sensitive_curve = draw_sensitive_curve(edit rng)
        for edit attempt in settings.attempts { attempt.earth_curve = draw_earth_curve(edit rng) }
      }
    }
  }

  lesson
}

// It has those settings, and two faults in three are to earth, some through a high resistance.
fn earthed(take lesson: Lesson, seed: u64) -> Lesson {
  var rng = random.new(seed ^ 0xea47)
  for edit step in lesson.steps {
    if edit step.request is :apply(fault) and rng.below(3) != 0 {
      fault.kind = :earth
      if rng.below(3) == 0 { fault.resistance_milliohms = 60_000 }
    }
  }

  with_earth_settings(lesson, seed)
}

test "the model agrees where there are earth faults" (seed: u64) {
  play_beside_model(earthed(draw_lesson(seed), seed))
}

test "the model agrees on a thousand fixed lessons with earth faults" {
  seed = u64(each(0..1000))
  play_beside_model(earthed(draw_lesson(seed), seed))
}

test "the model agrees on two thousand lessons that are full of earth arcs and reclosers" {
  seed = u64(each(0..2000))
  play_beside_model(earthed(draw_lightning(seed), seed))
}

// A quick relay heads a line of slower reclosers and fuses, and several arcs strike at once.
fn draw_blackout(seed: u64) -> Lesson {
  var lesson = draw_lightning(seed), rng = random.new(seed ^ 0xb1ac)
  for at, edit section in lesson.sections {
    if at > 0 { section.feed = :section(max(at - 1 - rng.below(2), 0)) }
  }

  lesson.devices.retain(device => device.section > 0)
  for edit device in lesson.devices {
    device.curve = definite(draw_time(edit rng, [4, 5, 8, 10, 20]))
    if rng.below(size) < device.section { device.mechanism = :fuse(Fuse { cooling_time: 60us }) }
  }

  lesson.devices.push(Device { ..relay(0, draw_time(edit rng, [1, 2, 5, 8])), clearing_time: 1us })
  lesson.steps.truncate(10)
  for _ in 0..6 {
    for _ in 0..=rng.below(3) {
      fault = Fault { ..arc(rng.below(6) * 1us), resistance_milliohms: rng.below(3) * 6000 }
      lesson.steps.push(Step { section: 1 + rng.below(size - 1), request: :apply(fault) })
    }

    lesson.steps += [3, 5, 60].map(ticks => Step { section: 0, request: :wait(ticks) })
    for section in reverse 0..size {
      lesson.steps += [Request.replace, Request.close].map(request => Step { section, request })
    }
  }

  lesson
}

test "the model agrees on a thousand lessons where a hasty relay races the devices beyond it" {
  seed = u64(each(0..500))
  play_beside_model(each(draw_blackout(seed), earthed(draw_blackout(seed), seed)))
}

// Each wait is cut in two by a block or an unblock, which may catch a recloser in any position.
fn with_blocks(lesson: Lesson, seed: u64) -> Lesson {
  var rng = random.new(seed ^ 0xb10c), steps = List<Step>()
  for step in lesson.steps {
    if step.request is :wait(ticks) {
      first = rng.below(ticks + 1)
      request: Request = if rng.below(2) == 0 { :block } else { :unblock }
      steps.push(Step { ..step, request: :wait(first) })
      steps.push(Step { ..step, request })
      steps.push(Step { ..step, request: :wait(ticks - first) })
    } else {
      steps.push(step)
    }
  }

  Lesson { ..lesson, steps }
}

test "the model agrees where reclosers are blocked and unblocked" (seed: u64) {
  play_beside_model(with_blocks(each(draw_lesson(seed), earthed(draw_lesson(seed), seed)), seed))
}

test "the model agrees on a thousand lessons that are full of arcs, reclosers and blocks" {
  seed = u64(each(0..500))
  lesson = each(draw_lightning(seed), earthed(draw_lightning(seed), seed))
  play_beside_model(with_blocks(lesson, seed))
}

// Half of the devices past the first section are fuses that take about a minute at low currents.
fn with_slow_fuses(take lesson: Lesson, seed: u64) -> Lesson {
  var rng = random.new(seed ^ 0xf05e)
  for edit device in lesson.devices {
    if device.section == 0 or rng.below(2) == 0 { continue }
    slow = draw_time(edit rng, [60_000_000, 60_000_001, 60_000_001])
    step = u32(100 + rng.below(1000))
    device.mechanism = :fuse(Fuse { cooling_time: 60us })
    device.curve = :points([
      Point { amps: 20, time: slow },
      Point { amps: step, time: slow },
      Point { amps: step, time: draw_time(edit rng, [8, 20, 40]) },
    ])
  }

  lesson
}

test "the model agrees where slow fuses lie beyond sensitive elements" {
  seed = u64(each(0..500))
  play_beside_model(
    earthed(with_slow_fuses(each(draw_lesson(seed), draw_lightning(seed)), seed), seed)
  )
}

// Half of the phase curves give "never" below 1,500 A, and a third of the attempts' do throughout.
// The breakers are slow to forget, so they meet those currents with some or all of a curve used.
fn with_nevers(take lesson: Lesson, seed: u64) -> Lesson {
  var rng = random.new(seed ^ 0xe0e4)
  for edit device in lesson.devices {
    if rng.below(2) == 0 and edit device.curve is :points(points) {
      for edit point in points[..2] { point.time = end_of_time }
    }

    match edit device.mechanism {
      :fuse(_) => {}
      :relay(settings) => settings.reset_time = 100us
      :recloser(settings) => {
        settings.reset_time = 100us
        for edit attempt in settings.attempts {
          if rng.below(3) == 0 { attempt.curve = definite(end_of_time) }
        }
      }
    }
  }

  lesson
}

test "the model agrees where an element that remembers its timing meets a curve time of never" {
  seed = u64(each(0..500))
  play_beside_model(with_nevers(each(draw_lesson(seed), earthed(draw_lesson(seed), seed)), seed))
}

test "no element trips, or has a trip due, at a curve time of never" {
  seed = u64(each(0..500))
  lesson = with_nevers(earthed(draw_lesson(seed), seed), seed)
  var simulation = Simulation.new(lesson.sections, lesson.devices, everyone)
  for step in lesson.steps {
    _ = ask_library(edit simulation, step)
    if simulation.next_event_at() is some(next) { expect next - simulation.clock() < 1h }
  }

  for event in simulation.events() {
    if event.what is :tripped(trip) { expect trip.timer.curve_time != end_of_time }
  }
}

test "a block that's lifted at once changes nothing, outside a dead time" (seed: u64) {
  lesson = earthed(draw_lightning(seed), seed)
  var plain = Simulation.new(lesson.sections, lesson.devices, everyone)
  var meddled = copy plain
  for step in lesson.steps {
    for device in lesson.devices {
      is_waiting = plain.reading(device.section).device?.position is some(:waiting(_))
      if device.mechanism is not :recloser(_) or is_waiting { continue }
      meddled.block_recloser(device.section)
      meddled.unblock_recloser(device.section)
    }

    expect ask_library(edit meddled, step) == ask_library(edit plain, step)
    expect meddled.outages() == plain.outages()
  }

  expect meddled.events().filter(event => event.what is not :blocked | :unblocked) == plain.events()
}

test "a lesson with no earth fault plays the same way whatever its earth settings" {
  seed = u64(each(0..500))
  lesson = each(draw_lesson(seed), draw_lightning(seed))
  other = with_earth_settings(lesson, seed)
  var without = Simulation.new(lesson.sections, lesson.devices, everyone)
  var with_settings = Simulation.new(other.sections, other.devices, everyone)
  for step in lesson.steps {
    expect ask_library(edit with_settings, step) == ask_library(edit without, step)
    expect with_settings.outages() == without.outages()
    expect with_settings.next_event_at() == without.next_event_at()
    for at in everyone { expect with_settings.reading(at) == without.reading(at) }
  }

  expect with_settings.events() == without.events()
}

test "a lesson plays out the same way however its time is sliced" (seed: u64) {
  lesson =
    each(draw_lesson(seed), earthed(draw_lesson(seed), seed), with_blocks(draw_lesson(seed), seed))
  var whole = Simulation.new(lesson.sections, lesson.devices, everyone)
  var sliced = copy whole
  for step in lesson.steps {
    _ = ask_library(edit whole, step)
    if step.request is :wait(ticks) {
      for _ in 0..ticks { sliced.advance(1us) }
    } else {
      _ = ask_library(edit sliced, step)
      sliced.advance(0s)
    }

    expect sliced == whole
  }
}

// Not every lesson does. reclosers.tests has one whose reclosers keep one another trying.
test "left alone, the generated lessons settle" (seed: u64) {
  lesson = draw_lesson(seed)
  var simulation = Simulation.new(lesson.sections, lesson.devices, everyone)
  for step in lesson.steps {
    _ = ask_library(edit simulation, step)
    var left_alone = copy simulation
    left_alone.advance(100ms)
    expect left_alone.next_event_at() is none
  }
}

// A device that picks up, but never opens, as its breaker is stuck or its curve says "never".
fn draw_dud(edit rng: random.Rng, section: Int) -> Device {
  if rng.below(2) == 0 { return relay(section, end_of_time) }
  mechanism = draw_mechanism(edit rng)
  Device { section, mechanism, curve: draw_curve(edit rng), clearing_time: end_of_time }
}

test "the model agrees where a device never opens" (seed: u64) {
  var lesson = each(draw_lesson(seed), earthed(draw_lesson(seed), seed)), rng = random.new(~seed)
  dud = draw_dud(edit rng, rng.below(size))
  lesson.devices = lesson.devices.filter(device => device.section != dud.section) + [dud]
  play_beside_model(lesson)
}

fn play_with_and_without_dud(seed: u64) {
  lesson = each(draw_lesson(seed), earthed(draw_lesson(seed), seed))
  var rng = random.new(~seed)
  dud = draw_dud(edit rng, rng.below(size))
  others = lesson.devices.filter(device => device.section != dud.section)
  var with_dud = Simulation.new(lesson.sections, others + [dud], everyone)
  var without = Simulation.new(lesson.sections, others, everyone)
  for step in lesson.steps {
    if ask_library(edit without, step) { expect ask_library(edit with_dud, step) }
    expect with_dud.outages() == without.outages()
  }

  expect with_dud.events().filter(event => event.section != dud.section)
    == without.events().filter(event => event.section != dud.section)
}

test "a device that never opens changes no customer's outage" (seed: u64) {
  play_with_and_without_dud(seed)
}

// Few lessons have a hasty trip after the dud's, which a short run would miss.
test "a device that never opens changes no outage in a thousand fixed lessons" {
  play_with_and_without_dud(u64(each(0..1000)))
}

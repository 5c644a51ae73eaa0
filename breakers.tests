import ./src/samples {
  busbar, customers, dead_short, feeder, fuse, neighbor, relay, spur, substation, tail,
}
import ./src/timer { full_progress }

fn lesson(devices: [Device]) -> Simulation { Simulation.new(substation, devices, customers) }

// Puts a fault on the spur, and plays for an hour.
fn played(devices: [Device], fault: Fault = dead_short) -> Simulation {
  var simulation = lesson(devices)
  simulation.apply_fault(spur, fault)
  simulation.advance(1h)
  simulation
}

// The events in which a device opened or closed by itself.
fn Simulation.operations(self) -> List<(Duration, Int, Happening)> {
  @record
    .filter(event => event.what is :blown | :locked_out)
    .map(event => (event.at, event.section, event.what))
}

test "a well-graded fuse darkens only its own spur" {
  simulation = played([relay(busbar, 900ms), relay(feeder, 500ms), fuse(spur, 100ms)])
  expect simulation.operations() == [(110ms, spur, :blown)]
  expect simulation.dark_customers() == [spur]
  expect simulation.events().last()
    == Event { at: 110ms, section: feeder, what: :dropped_out(220_000_000) }
  expect simulation.next_event_at() is none
}

test "a hasty incomer blacks out the whole substation" {
  simulation = played([relay(busbar, 20ms), relay(feeder, 500ms), fuse(spur, 100ms)])
  expect simulation.operations() == [(70ms, busbar, :locked_out)]
  expect simulation.dark_customers() == customers
}

test "a relay that trips while the fuse is arcing still opens its breaker" {
  relay_time = each(105ms, 110ms)
  simulation = played([relay(feeder, relay_time), fuse(spur, 100ms)])
  expect simulation.operations()
    == [(110ms, spur, :blown), (relay_time + 50ms, feeder, :locked_out)]
  expect simulation.dark_customers() == [feeder, spur, tail]
}

test "two overlapping faults run out an incomer that would outlast either" {
  var simulation = lesson([relay(busbar, 900ms), relay(feeder, 500ms), relay(neighbor, 500ms)])
  simulation.apply_fault(feeder, dead_short)
  simulation.advance(400ms)
  simulation.apply_fault(neighbor, dead_short)
  expect simulation.reading(busbar).amps == 4234 and simulation.reading(feeder).amps == 2117
  simulation.advance(1s)
  expect simulation.dark_customers() == customers
}

test "a reading shows a fuse heating up" {
  var simulation = lesson([fuse(spur, 100ms)])
  simulation.apply_fault(spur, dead_short)
  simulation.advance(25ms)
  device = DeviceReading { position: :closed, progress: full_progress / 4 }
  expect simulation.reading(spur) == Reading { is_live: true, amps: 2117, has_fault: true, device }
  expect simulation.clock() == 25ms and simulation.next_event_at() == 100ms
}

test "repairing the fault doesn't mend the fuse" {
  var simulation = played([fuse(spur, 100ms)])
  simulation.repair_fault(spur)
  simulation.advance(1000h)
  expect simulation.dark_customers() == [spur]
}

test "devices and customers have to be on sections that are there" {
  stray = each(-1, 5)
  expect lesson([fuse(stray, 1s)]) fails :no_such_section(_)
  expect lesson([fuse(spur, 1s), relay(spur, 1s)]) fails :two_devices(2)
  expect Simulation.new(substation, [], [0, stray]) fails :stray_customer(1)
}

test "a section has at most one fault" {
  var simulation = played([])
  expect simulation.apply_fault(spur, dead_short) fails :already_faulted(2)
  expect simulation.repair_fault(tail) fails :no_fault(3)
  expect simulation.apply_fault(5, dead_short) fails :no_such_section(5)
  expect simulation.reading(-1) fails :no_such_section(-1)
}

test "the clock goes neither backward nor past its end" {
  var simulation = played([])
  expect simulation.advance(each(-1us, end_of_time - 1h)) fails :bad_span
  simulation.advance(end_of_time - 1h - 1us)
}

// Lessons in which a recloser is blocked, as it is while a crew works on the live line.

import /breakers { Simulation }
import /src/device { Device }
import /src/problem { Problem }
import /src/samples { arc, busbar, dead_short, feeder, flat, spur }
import /tests/kit/line
import /tests/kit/play {
  awaiting_reclose, causes, device_on, operations, play_to, trip_amps, trips,
}
import /tests/kit/settings { attempts, with_attempts }

test "one trip locks a blocked recloser out, until it's unblocked and closed by hand" {
  var simulation = line.lesson()
  expect not device_on(simulation, feeder).is_blocked
  simulation.block_recloser(feeder)
  simulation.apply_fault(feeder, dead_short)
  play_to(edit simulation, 10s)
  expect trips(simulation) == [(100ms, feeder, :phase)] and trip_amps(simulation) == [3175]
  expect device_on(simulation, feeder).attempts_used == 0
  expect causes(simulation) == line.dead_feeder and awaiting_reclose(simulation) == []

  simulation.close_device(feeder)
  expect device_on(simulation, feeder).is_blocked
  play_to(edit simulation, 20s)
  simulation.unblock_recloser(feeder)
  play_to(edit simulation, 30s)
  device = device_on(simulation, feeder)
  expect device.position is :locked_out and not device.is_blocked

  simulation.close_device(feeder)
  play_to(edit simulation, 31_150ms)
  expect operations(simulation) == [
    (0s, feeder, :blocked),
    (150ms, feeder, :locked_out),
    (10s, feeder, :closed_by_hand),
    (10_150ms, feeder, :locked_out),
    (20s, feeder, :unblocked),
    (30s, feeder, :closed_by_hand),
    (30_150ms, feeder, :opened),
    (31_150ms, feeder, :reclosed(1)),
  ]
}

test "a block in the dead time locks a recloser out at once, and unblocking doesn't undo that" {
  var simulation = line.struck(feeder, dead_short)
  play_to(edit simulation, 500ms)
  expect causes(simulation) == line.dead_feeder and awaiting_reclose(simulation) == [feeder, spur]
  simulation.block_recloser(feeder)
  expect causes(simulation) == line.dead_feeder and awaiting_reclose(simulation) == []
  expect simulation.next_event_at() is none

  play_to(edit simulation, 600ms)
  simulation.unblock_recloser(feeder)
  play_to(edit simulation, 60s)
  device = device_on(simulation, feeder)
  expect device.position is :locked_out and device.attempts_used == 0
  expect causes(simulation) == line.dead_feeder and awaiting_reclose(simulation) == []
  expect operations(simulation) == [
    (150ms, feeder, :opened),
    (500ms, feeder, :blocked),
    (500ms, feeder, :locked_out),
    (600ms, feeder, :unblocked),
  ]
}

test "a block in the dead time's last microsecond is in time, and one at its end isn't" {
  (time, attempts_used) = each((1150ms - 1us, 0), (1150ms, 1))
  var simulation = line.struck(feeder, dead_short)
  play_to(edit simulation, time)
  simulation.block_recloser(feeder)
  play_to(edit simulation, 60s)
  device = device_on(simulation, feeder)
  expect device.position is :locked_out and device.attempts_used == attempts_used
}

test "a recloser that's blocked while it's opening locks out" {
  var simulation = line.struck(feeder, dead_short)
  play_to(edit simulation, 120ms)
  simulation.block_recloser(feeder)
  play_to(edit simulation, 60s)
  expect operations(simulation) == [(120ms, feeder, :blocked), (150ms, feeder, :locked_out)]
}

test "a recloser that's unblocked while it's opening tries again" {
  var simulation = line.lesson()
  simulation.block_recloser(feeder)
  simulation.apply_fault(feeder, dead_short)
  play_to(edit simulation, 120ms)
  simulation.unblock_recloser(feeder)
  play_to(edit simulation, 1150ms)
  expect operations(simulation) == [
    (0s, feeder, :blocked),
    (120ms, feeder, :unblocked),
    (150ms, feeder, :opened),
    (1150ms, feeder, :reclosed(1)),
  ]
}

// It makes its first attempt at an arc, is blocked at 2 s, and meets a dead short at this time.
fn blocked_after_an_attempt(time: Duration) -> Simulation {
  var simulation = line.struck(feeder, arc(200ms))
  play_to(edit simulation, 2s)
  expect operations(simulation) == [(150ms, feeder, :opened), (1150ms, feeder, :reclosed(1))]
  simulation.block_recloser(feeder)
  play_to(edit simulation, time)
  simulation.apply_fault(feeder, dead_short)
  play_to(edit simulation, 1h)
  simulation
}

test "a blocked recloser is on the curve for the attempts that it has used, and keeps its count" {
  simulation = blocked_after_an_attempt(3s)
  expect trips(simulation) == [(100ms, feeder, :phase), (3400ms, feeder, :phase)]
  expect trip_amps(simulation) == [3175, 3175]
  expect operations(simulation)[2..] == [(2s, feeder, :blocked), (3450ms, feeder, :locked_out)]
  expect device_on(simulation, feeder).attempts_used == 1
}

test "a blocked recloser reclaims on time, and is still blocked" {
  simulation = blocked_after_an_attempt(40s)
  expect trips(simulation) == [(100ms, feeder, :phase), (40_100ms, feeder, :phase)]
  expect trip_amps(simulation) == [3175, 3175]
  expect operations(simulation)[2..]
    == [(2s, feeder, :blocked), (31_150ms, feeder, :reclaimed), (40_150ms, feeder, :locked_out)]
  expect device_on(simulation, feeder).is_blocked
}

// README.md warns of this.
test "a recloser upstream still closes onto the crew, unless it's blocked too" {
  is_blocked_too = each(false, true)
  one_attempt = with_attempts(line.recloser, attempts([1s], flat(400, 400ms)))
  upstream = Device { ..one_attempt, section: busbar, curve: flat(800, 30ms) }
  var simulation = Simulation.new(line.sections, [upstream, line.recloser], [feeder])
  simulation.block_recloser(feeder)
  if is_blocked_too { simulation.block_recloser(busbar) }
  simulation.apply_fault(feeder, dead_short)
  play_to(edit simulation, 1080ms - 1us)
  expect not simulation.reading(feeder).is_live
  play_to(edit simulation, 1080ms)
  expect simulation.reading(feeder).is_live == not is_blocked_too
}

test "a blocked recloser is opened and closed by hand, and stays blocked" {
  var simulation = line.lesson()
  simulation.open_device(feeder)
  simulation.block_recloser(feeder)
  opened = device_on(simulation, feeder)
  expect opened.position is :switched_off and opened.is_blocked
  expect simulation.block_recloser(feeder) fails :already_blocked(1)

  simulation.close_device(feeder)
  closed = device_on(simulation, feeder)
  expect closed.position is :closed and closed.is_blocked
  simulation.open_device(feeder)
  expect device_on(simulation, feeder) == opened
  expect operations(simulation) == [
    (0s, feeder, :opened_by_hand),
    (0s, feeder, :blocked),
    (0s, feeder, :closed_by_hand),
    (0s, feeder, :opened_by_hand),
  ]
}

test "only a recloser can be blocked, and only a blocked one unblocked" {
  var simulation = line.lesson()
  expect simulation.block_recloser(busbar) fails :no_recloser(0)
  expect simulation.block_recloser(spur) fails :no_recloser(2)
  expect simulation.block_recloser(3) fails :no_such_section(3)
  expect simulation.unblock_recloser(feeder) fails :not_blocked(1)
  expect simulation.unblock_recloser(spur) fails :no_recloser(2)
  expect simulation.unblock_recloser(-1) fails :no_such_section(-1)
  expect simulation == line.lesson()
  expect not device_on(simulation, busbar).is_blocked and not device_on(simulation, spur).is_blocked
}

test "a section with no device has no recloser, but a recloser with no attempts is one" {
  var simulation = Simulation.new(line.sections, [with_attempts(line.recloser, [])], [])
  expect simulation.block_recloser(spur) fails :no_recloser(2)
  simulation.block_recloser(feeder)
  expect device_on(simulation, feeder).is_blocked
}

test "each refusal to block or unblock says why" {
  expect Problem.no_recloser(2).message() == "section 2 has no recloser"
  expect Problem.already_blocked(1).message() == "the recloser on section 1 is already blocked"
  expect Problem.not_blocked(1).message() == "the recloser on section 1 isn't blocked"
}

import ./curve { Point }
import ./samples { definite, fuse, recloser, relay }

test "a relay trips on its curve, and its breaker opens after the clearing time" {
  var gear = Gear.new(relay(0, 300ms))
  expect gear.sense(1s, Current { amps: 500 }, is_live: true)
    == [:picked_up(Pickup { element: :phase, amps: 500 })]
  expect gear.act(1300ms - 1us) is none
  timer = Timer { since: 1s, curve_time: 300ms }
  expect gear.act(1300ms) == :tripped(Trip { element: :phase, amps: 500, attempts_used: 0, timer })
  expect gear.position.conducts() and gear.due() == 1350ms
  expect gear.act(1350ms) == :locked_out
  expect not gear.position.conducts() and gear.due() is none
}

test "a current below pickup never trips a relay" {
  var gear = Gear.new(relay(0, 300ms))
  expect gear.sense(0s, Current { amps: 99 }, is_live: true) == []
  expect gear.act(1000h) is none
}

test "a relay that's still fully wound doesn't trip again until it has a current" {
  var gear = Gear.new(relay(0, 300ms, reset_time: 10s))
  _ = gear.sense(0s, Current { amps: 500 }, is_live: true)
  _ = gear.act(300ms)
  expect gear.act(350ms) == :locked_out
  _ = gear.operate(350ms, :close)
  expect gear.due() is none
  _ = gear.sense(350ms, Current { amps: 500 }, is_live: true)
  expect gear.due() == 350ms
}

test "a relay that's fully wound doesn't trip at a current whose time is never" {
  points: List<Point> = [Point { amps: 100, time: end_of_time }, Point { amps: 500, time: 300ms }]
  var gear = Gear.new(Device { ..relay(0, 1s, reset_time: 10s), curve: :points(points) })
  _ = gear.sense(0s, Current { amps: 500 }, is_live: true)
  _ = gear.act(300ms)
  expect gear.act(350ms) == :locked_out
  _ = gear.operate(350ms, :close)
  _ = gear.sense(350ms, Current { amps: 100 }, is_live: true)
  expect gear.act(350ms) is none and gear.act(1h) is none
  _ = gear.sense(1h, Current { amps: 500 }, is_live: true)
  expect gear.due() == 1h
}

test "a trip can't be taken back" {
  var gear = Gear.new(fuse(0, 100ms))
  _ = gear.sense(0s, Current { amps: 500 }, is_live: true)
  _ = gear.act(100ms)
  expect gear.sense(105ms, Current { amps: 0 }, is_live: true) == []
  expect gear.act(110ms) == :blown
}

test "a change of current carries the progress over" {
  points: List<Point> = [Point { amps: 100, time: 4s }, Point { amps: 200, time: 1s }]
  var gear = Gear.new(Device { ..relay(0, 1s), curve: :points(points) })
  _ = gear.sense(0s, Current { amps: 100 }, is_live: true)
  expect gear.sense(1s, Current { amps: 200 }, is_live: true) == []
  expect gear.due() == 1750ms
}

// Takes a device half way along its curve, rests it for a second, and tries again.
fn second_trip_time(device: Device) -> Duration? {
  var gear = Gear.new(device)
  _ = gear.sense(0s, Current { amps: 500 }, is_live: true)
  expect gear.sense(500ms, Current { amps: 0 }, is_live: true)
    == [:dropped_out(Dropout { element: :phase, progress: full_progress / 2 })]
  _ = gear.sense(1500ms, Current { amps: 500 }, is_live: true)
  gear.due().map(due => due - 1500ms)
}

test "each kind of device remembers in its own way" {
  expect second_trip_time(relay(0, 1s)) == 1s
  expect second_trip_time(relay(0, 1s, reset_time: 10s)) == 600ms
  expect second_trip_time(fuse(0, 1s)) == 547_582us  // 1 - 0.5 * exp(-0.1)
}

test "bad settings are refused" {
  expect Gear.new(Device { ..fuse(3, 1s), curve: definite(0s) }) fails :bad_curve(3)
  expect Gear.new(Device { ..fuse(3, 1s), clearing_time: -1us }) fails :bad_delay(3)
  expect Gear.new(relay(3, 1s, reset_time: -1us)) fails :bad_delay(3)
}

test "a recloser's own settings are checked too" {
  expect Gear.new(recloser(3, [1s, 0s])) fails :bad_curve(3)
  expect Gear.new(recloser(3, [1s, 1s], dead_time: 0s)) fails :bad_delay(3)
  expect Gear.new(recloser(3, [1s, 1s], reclaim_time: 0s)) fails :bad_delay(3)
}

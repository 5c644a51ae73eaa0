const half = full_progress / 2

test "a timer at rest takes exactly its curve time" {
  time = each(1us, 300ms, 7h)
  expect Timer { since: 2s, curve_time: time }.due() == 2s + time
}

test "a head start shortens the time in proportion" {
  timer = Timer { since: 1s, head_start: half, curve_time: 400ms }
  expect timer.due() == 1200ms
  expect timer.progress_at(1100ms, :cools(1s)) == 750_000_000
  expect timer.progress_at(9s, :cools(1s)) == full_progress
}

test "a time between two microseconds is rounded up" {
  expect Timer { head_start: half, curve_time: 3us }.due() == 2us
}

test "a relay unwinds at a steady rate" {
  timer = Timer { head_start: half }
  expect timer.due() is none
  expect timer.progress_at(1s, :unwinds(10s)) == 400_000_000
  expect timer.progress_at(each(5s, 6s, 1h), :unwinds(10s)) == 0
}

test "what's left after unwinding is rounded down" {
  expect Timer { head_start: full_progress }.progress_at(1s, :unwinds(3s)) == 666_666_666
}

test "a fuse keeps 1/e of its heat after one time constant" {
  expect Timer { head_start: full_progress }.progress_at(20s, :cools(20s)) == 367_879_441
}

test "a fading time of zero forgets at once" {
  expect Timer { head_start: half }.progress_at(0s, each(Fading.unwinds(0s), Fading.cools(0s))) == 0
}

test "a trip beyond the end of the clock never falls due" {
  expect Timer { since: end_of_time - 1s, curve_time: 1h }.due() == end_of_time
}

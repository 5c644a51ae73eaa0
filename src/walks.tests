import ./samples { resistance }

// 0 -+- 1 -+- 2
//    |     +- 3
//    +- 4
fn tree() -> Network {
  source = Section { feed: :source_volts(11_000), impedance: resistance(1000) }
  Network.new([source] + [0, 1, 1, 0].map(above => Section { ..source, feed: :section(above) }))
}

test "a section isn't beyond itself, or beyond one on another branch" {
  expect sections_beyond(tree(), 1) == [false, false, true, true, false]
}

test "the least value beyond a section leaves out its own, and is at most the ceiling" {
  expect least_beyond(tree(), [1s, 2s, 5s, 4s, 20s], ceiling: 9s) == [2s, 4s, 9s, 9s, 9s]
}

test "the flags that are furthest out are kept on every branch" {
  expect furthest_out(tree(), [true, false, true, false, true]) == [false, false, true, false, true]
}

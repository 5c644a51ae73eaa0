const one_ohm = Impedance { resistance_milliohms: 1000, reactance_milliohms: 0 }
const source = Section { feed: :source_volts(11_000), impedance: one_ohm }

fn below(section: Int) -> Section { Section { feed: :section(section), impedance: one_ohm } }

test "an open section darkens what it feeds, and nothing else" {
  network = Network.new([source, below(0), below(1), below(0), source, below(4)])
  expect network.live_sections([true, false, true, true, true, true])
    == [true, false, false, true, true, true]
  expect network.live_sections([false, true, true, true, true, true])
    == [false, false, false, false, true, true]
}

test "a section can't be fed by itself, a later section or one that isn't there" {
  expect Network.new([source, below(each(-1, 1, 2, 3)), below(0)]) fails :bad_feed(1)
}

test "a source needs a voltage and an impedance" {
  ideal = Impedance { resistance_milliohms: 0, reactance_milliohms: 0 }
  expect Network.new([Section { ..source, impedance: ideal }]) fails :bad_source(0)
  expect Network.new([Section { ..source, feed: :source_volts(0) }]) fails :bad_source(0)
}

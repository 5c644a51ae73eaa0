import random
import ./currents { fault_currents }
import ./mesh { mesh_currents }
import ./network { Feed, Impedance }
import ./samples { three_phase, to_earth }

fn milliohms(resistance_milliohms: Int, reactance_milliohms: Int) -> Impedance {
  Impedance { resistance_milliohms, reactance_milliohms }
}

const nothing = milliohms(0, 0)

fn line(feed: Feed, impedance: Impedance, earth_return: Impedance) -> Section {
  Section { feed, impedance, earth_return }
}

// 11 kV is 6,351 V on each phase.
const source = line(:source_volts(11_000), milliohms(0, 1000), milliohms(20_000, 0))

// Each section's current and earth current, with every section closed.
fn amps_in(sections: [Section], shunts: [Shunt?]) -> List<(Int, Int)> {
  fault_currents(Network.new(sections), sections.map(_ => true), shunts)
    .map(current => (current.amps, current.earth_amps))
}

test "a lone earth fault draws the phase voltage over its resistance and both impedances" {
  sections = [source, line(:section(0), milliohms(3000, 9000), milliohms(2000, 30_000))]
  expect amps_in(sections, [none, to_earth(5000)]) == [(127, 127), (127, 127)]  // 30 + 40j ohms
  expect amps_in([Section { ..source, earth_return: nothing }], [to_earth(0)]) == [(6351, 6351)]
}

test "dead shorts to earth with nothing between them share the current equally" {
  bar = line(:section(0), nothing, nothing)
  sections = [source, bar, bar, line(:section(2), nothing, nothing)]
  expect amps_in(sections, [none, to_earth(0), to_earth(0), to_earth(0)])
    == [(317, 317), (106, 106), (211, 211), (106, 106)]
}

test "the largest and smallest earth currents fit" {
  most = u32.max_value()
  strong = line(:source_volts(most), milliohms(1, 0), nothing)
  weak = line(:source_volts(1), milliohms(most, most), milliohms(most, most))
  expect amps_in([strong], [to_earth(0)]) == [(2_479_700_523_929, 2_479_700_523_929)]
  expect amps_in([weak], [to_earth(most)]) == [(0, 0)]
}

data Drawn { sections: List<Section> = [], is_closed: List<Bool> = [], shunts: List<Shunt?> = [] }

// Each impedance or resistance is one of `sizes`, apart from a source's, which is never zero.
fn draw_network(seed: u64, sizes: [Int]) -> Drawn {
  var rng = random.new(seed), drawn = Drawn {}
  for at in 0..10 {
    [r, x, earth_r, earth_x, fault] =
      List.filled_by(5, _ => sizes[rng.below(sizes.size)]) else never
    drawn.sections.push(
      if at == 0 or rng.below(12) == 0 {
        feed = Feed.source_volts(u32(1 + rng.below(33_000)))
        line(feed, milliohms(r, max(x, 1)), milliohms(earth_r, earth_x))
      } else {
        line(:section(rng.below(at)), milliohms(r, x), milliohms(earth_r, earth_x))
      }
    )

    drawn.is_closed.push(rng.below(10) != 0)
    drawn.shunts.push(match rng.below(4) {
      0 => three_phase(fault)
      1 => to_earth(fault)
      else => none
    })
  }

  drawn
}

fn Drawn.expect_currents_of(self, reference: Drawn, scale: F64) {
  currents = fault_currents(Network.new(@sections), @is_closed, @shunts)
  for at, exact in mesh_currents(reference.sections, reference.is_closed, reference.shunts) {
    expect (F64(currents[at].amps) - exact.amps * scale).abs() < 0.501
    expect (F64(currents[at].earth_amps) - exact.earth_amps * scale).abs() < 0.501
  }
}

test "faults of both kinds agree with mesh analysis" {
  drawn = draw_network(u64(each(0..2000)), [1, 30, 500, 1200, 4000, 20_000, 500_000])
  drawn.expect_currents_of(drawn, 1.0)
}

fn times(impedance: Impedance, scale: Int) -> Impedance {
  milliohms(impedance.resistance_milliohms * scale, impedance.reactance_milliohms * scale)
}

// As in currents.tests, mesh analysis is given a milliohm in each dead short, in a network whose
// other impedances are far larger.
fn Drawn.expect_currents_with_dead_shorts(self) {
  scale = 2_000_000
  var scaled = copy self
  for edit section in scaled.sections {
    section.impedance = times(section.impedance, scale)
    section.earth_return = times(section.earth_return, scale)
  }

  for edit shunt in scaled.shunts {
    if edit shunt is some(found) { found.milliohms = max(found.milliohms * scale, 1) }
  }

  @expect_currents_of(scaled, F64(scale))
}

test "mixed faults agree with mesh analysis where most impedances and resistances are zero" {
  var drawn = draw_network(u64(each(0..2000)), [0, 0, 0, 0, 0, 1000, 2000])
  for edit section in drawn.sections {
    if section.feed is :source_volts(_) { section.impedance.reactance_milliohms = 2000 }
  }

  drawn.expect_currents_with_dead_shorts()
}

// Makes most earth returns negative, and half of them as negative as they may be. A source keeps a
// third of its reactance in its Z0.
fn with_low_z0(take drawn: Drawn, seed: u64) -> Drawn {
  var rng = random.new(~seed)
  for edit section in drawn.sections {
    if rng.below(4) == 0 { continue }
    Impedance { resistance_milliohms: r, reactance_milliohms: x } = section.impedance
    is_source = section.feed is :source_volts(_)
    section.earth_return = if is_source {
      milliohms(-(r / 3), -(x / 9 * 2))
    } else if rng.below(3) == 0 {
      milliohms(-rng.below(r / 3 + 1), -rng.below(x / 3 + 1))
    } else {
      milliohms(-(r / 3), -(x / 3))
    }
  }

  drawn
}

test "mixed faults agree with mesh analysis for negative earth returns, down to a Z0 of zero" {
  seed = u64(each(0..2000))
  drawn = with_low_z0(draw_network(seed, [1, 30, 500, 1200, 3000, 21_000, 500_000]), seed)
  drawn.expect_currents_of(drawn, 1.0)
}

test "dead shorts of both kinds agree with mesh analysis beyond a section that has no Z0" {
  seed = u64(each(0..5000))
  var drawn = draw_network(seed, [0, 0, 0, 0, 0, 900, 2100])
  for edit section in drawn.sections {
    if section.feed is :source_volts(_) { section.impedance.reactance_milliohms = 2100 }
  }

  with_low_z0(drawn, seed).expect_currents_with_dead_shorts()
}

// Its Z1 is about 9,000 teraohms, and a float can't tell that from three times its earth return.
fn vast_line(z0: Int) -> Section {
  third = Int.max_value() / 3 - 1000
  line(:section(0), milliohms(3 * third + z0, 0), milliohms(-third, 0))
}

test "the least Z0 counts in full beside the largest Z1" {
  // The source's earth fault drives a current through Z0 alone, into the two dead shorts beyond.
  bar = line(:section(1), nothing, nothing)
  shunts: List<Shunt?> = [to_earth(0), three_phase(0), to_earth(0)]
  z0 = each(0, 1, 2, 1000)
  earth_amps = amps_in([source, vast_line(z0), bar], shunts)[1].1

  // With no current in Z1, the source's Z0 and the line's are in parallel.
  in_parallel = Complex { real: 60.0, imaginary: 1.0 }.inverse()
    .plus(Complex { real: max(F64(z0) / 1000.0, 1e-12), imaginary: 0.0 }.inverse())
    .inverse()
  loop_ohms = in_parallel.plus(Complex { real: 0.0, imaginary: 2.0 }).magnitude()
  share = in_parallel.magnitude() / max(F64(z0) / 1000.0, 1e-12)
  expect (F64(earth_amps) - 11_000.0 * 3.0.sqrt() / loop_ohms * share).abs() < 0.501
}

test "an earth fault under another source changes no three-phase current" {
  drawn = draw_network(u64(each(0..2000)), [0, 0, 0, 1, 700, 20_000, u32.max_value()])
  shunts = drawn.shunts.map(shunt => shunt.map(found => three_phase(found.milliohms)))
  expect amps_in(drawn.sections + [source], shunts + [to_earth(0)])
    == amps_in(drawn.sections, shunts) + [(317, 317)]
}

test "any mixture of extremes gives currents that fit" {
  seed = u64(each(0..2000))
  plain = draw_network(seed, [0, 0, 1, each(Int(u32.max_value()), Int.max_value() - 1)])
  drawn = each(plain, with_low_z0(plain, seed))
  for (amps, earth_amps) in amps_in(drawn.sections, drawn.shunts) {
    expect 0 <= earth_amps <= 3 * amps + 2
  }
}

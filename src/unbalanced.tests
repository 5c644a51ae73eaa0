import random
import ./currents { fault_currents }
import ./mesh { mesh_currents }
import ./network { Feed, Impedance }
import ./samples { three_phase, to_earth }

fn milliohms(resistance_milliohms: u32, reactance_milliohms: u32) -> Impedance {
  Impedance { resistance_milliohms, reactance_milliohms }
}

const nothing = milliohms(0, 0)

fn line(feed: Feed, impedance: Impedance, earth_return: Impedance) -> Section {
  Section { feed, impedance, earth_return }
}

// 11 kV is 6,351 V on each phase.
const source = line(:source_volts(11_000), milliohms(0, 1000), milliohms(20_000, 0))

// Each section's current and earth current, with every section closed.
fn amps_in(sections: [Section], shunts: [Shunt?]) -> List<(Int, Int)> {
  fault_currents(Network.new(sections), sections.map(_ => true), shunts)
    .map(current => (current.amps, current.earth_amps))
}

test "a lone earth fault draws the phase voltage over its resistance and both impedances" {
  sections = [source, line(:section(0), milliohms(3000, 9000), milliohms(2000, 30_000))]
  expect amps_in(sections, [none, to_earth(5000)]) == [(127, 127), (127, 127)]  // 30 + 40j ohms
  expect amps_in([Section { ..source, earth_return: nothing }], [to_earth(0)]) == [(6351, 6351)]
}

test "dead shorts to earth with nothing between them share the current equally" {
  bar = line(:section(0), nothing, nothing)
  sections = [source, bar, bar, line(:section(2), nothing, nothing)]
  expect amps_in(sections, [none, to_earth(0), to_earth(0), to_earth(0)])
    == [(317, 317), (106, 106), (211, 211), (106, 106)]
}

test "the largest and smallest earth currents fit" {
  most = u32.max_value()
  strong = line(:source_volts(most), milliohms(1, 0), nothing)
  weak = line(:source_volts(1), milliohms(most, most), milliohms(most, most))
  expect amps_in([strong], [to_earth(0)]) == [(2_479_700_523_929, 2_479_700_523_929)]
  expect amps_in([weak], [to_earth(most)]) == [(0, 0)]
}

data Drawn { sections: List<Section> = [], is_closed: List<Bool> = [], shunts: List<Shunt?> = [] }

// Each impedance or resistance is one of `sizes`, apart from a source's, which is never zero.
fn draw_network(seed: u64, sizes: [u32]) -> Drawn {
  var rng = random.new(seed), drawn = Drawn {}
  for at in 0..10 {
    [r, x, earth_r, earth_x, fault] =
      List.filled_by(5, _ => sizes[rng.below(sizes.size)]) else never
    drawn.sections.push(
      if at == 0 or rng.below(12) == 0 {
        feed = Feed.source_volts(u32(1 + rng.below(33_000)))
        line(feed, milliohms(r, max(x, 1)), milliohms(earth_r, earth_x))
      } else {
        line(:section(rng.below(at)), milliohms(r, x), milliohms(earth_r, earth_x))
      }
    )

    drawn.is_closed.push(rng.below(10) != 0)
    drawn.shunts.push(match rng.below(4) {
      0 => three_phase(fault)
      1 => to_earth(fault)
      else => none
    })
  }

  drawn
}

fn Drawn.expect_currents_of(self, reference: Drawn, scale: F64) {
  currents = fault_currents(Network.new(@sections), @is_closed, @shunts)
  for at, exact in mesh_currents(reference.sections, reference.is_closed, reference.shunts) {
    expect (F64(currents[at].amps) - exact.amps * scale).abs() < 0.501
    expect (F64(currents[at].earth_amps) - exact.earth_amps * scale).abs() < 0.501
  }
}

test "faults of both kinds agree with mesh analysis" {
  drawn = draw_network(u64(each(0..2000)), [1, 30, 500, 1200, 4000, 20_000, 500_000])
  drawn.expect_currents_of(drawn, 1.0)
}

fn times(impedance: Impedance, scale: u32) -> Impedance {
  milliohms(impedance.resistance_milliohms * scale, impedance.reactance_milliohms * scale)
}

// As in currents.tests, mesh analysis is given a milliohm in each dead short, in a network whose
// other impedances are far larger.
test "they agree where most impedances are zero, and most faults are dead shorts" {
  scale: u32 = 2_000_000
  var drawn = draw_network(u64(each(0..2000)), [0, 0, 0, 0, 0, 1000, 2000])
  for edit section in drawn.sections {
    if section.feed is :source_volts(_) { section.impedance.reactance_milliohms = 2000 }
  }

  var scaled = copy drawn
  for edit section in scaled.sections {
    section.impedance = times(section.impedance, scale)
    section.earth_return = times(section.earth_return, scale)
  }

  for edit shunt in scaled.shunts {
    if edit shunt is some(found) { found.milliohms = max(found.milliohms * scale, 1) }
  }

  drawn.expect_currents_of(scaled, F64(scale))
}

test "an earth fault under another source changes no three-phase current" {
  drawn = draw_network(u64(each(0..2000)), [0, 0, 0, 1, 700, 20_000, u32.max_value()])
  shunts = drawn.shunts.map(shunt => shunt.map(found => three_phase(found.milliohms)))
  expect amps_in(drawn.sections + [source], shunts + [to_earth(0)])
    == amps_in(drawn.sections, shunts) + [(317, 317)]
}

test "any mixture of extremes gives currents that fit" {
  drawn = draw_network(u64(each(0..2000)), [0, 0, 1, u32.max_value()])
  for (amps, earth_amps) in amps_in(drawn.sections, drawn.shunts) {
    expect 0 <= earth_amps <= 3 * amps + 2
  }
}

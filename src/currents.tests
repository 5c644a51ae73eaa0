import random
import ./mesh { mesh_currents }
import ./network { Feed, Section }
import ./samples { three_phase }

fn line(feed: Feed, resistance_milliohms: Int, reactance_milliohms: Int) -> Section {
  Section { feed, impedance: Impedance { resistance_milliohms, reactance_milliohms } }
}

fn three_phase_amps(network: Network, is_closed: [Bool], milliohms: [Int?]) -> List<Int> {
  currents = fault_currents(network, is_closed, milliohms.map(fault => fault.map(three_phase)))
  expect currents.all(current => current.earth_amps == 0)
  currents.map(current => current.amps)
}

// 11 kV is 6,351 V on each phase.
const source = line(:source_volts(11_000), 0, 1000)

test "one fault draws the phase voltage over the impedance of its path" {
  network = Network.new([source, line(:section(0), 3000, 3000), line(:section(0), 1, 1)])
  closed = [true; 3]
  expect three_phase_amps(network, closed, [0, none, none]) == [6351, 0, 0]
  expect three_phase_amps(network, closed, [none, 0, none]) == [1270, 1270, 0]   // 3 + 4j ohms
  expect three_phase_amps(network, closed, [none, 4500, none]) == [747, 747, 0]  // 7.5 + 4j ohms
  expect three_phase_amps(network, [true, false, true], [none, 0, none]) == [0, 0, 0]
}

test "each source drives its faults at its own voltage" {
  network =
    Network.new([source, line(:source_volts(22_000), 0, 1000), line(:section(1), 3000, 3000)])
  expect three_phase_amps(network, [true; 3], [0, none, 0]) == [6351, 2540, 2540]
}

test "a dead short starves the faults beyond it" {
  network = Network.new([source, line(:section(0), 3000, 3000)])
  expect three_phase_amps(network, [true, true], [0, 0]) == [6351, 0]
}

test "dead shorts with nothing between them share the current equally" {
  network = Network.new([source, line(:section(0), 0, 0), line(:section(0), 0, 0)])
  expect three_phase_amps(network, [true; 3], [none, 0, 0]) == [6351, 3175, 3175]
}

test "dead shorts share the current equally, however the sections between them branch" {
  bar = line(:section(0), 0, 0)
  network = Network.new([source, bar, bar, line(:section(2), 0, 0), line(:section(2), 0, 0)])
  expect three_phase_amps(network, [true; 5], [none, 0, none, 0, 0])
    == [6351, 2117, 4234, 2117, 2117]
}

test "the largest and smallest currents fit" {
  most = u32.max_value()
  strong = Network.new([line(:source_volts(most), 1, 0)])
  weak = Network.new([line(:source_volts(1), most, most)])
  expect three_phase_amps(strong, [true], [0]) == [2_479_700_523_929]
  expect three_phase_amps(weak, [true], [most]) == [0]
}

data Drawn { above: u8, kilovolts: u8, resistance: u8, reactance: u8, fault: u8?, switch: u8 }

test "the currents agree with mesh analysis" (drawn: [Drawn; 10]) {
  var sections = List<Section>()
  for at, each in drawn {
    is_root = at == 0 or each.above % 8 == 7
    volts = (u32(each.kilovolts) + 1) * 1000
    feed: Feed = if is_root { :source_volts(volts) } else { :section(each.above % at) }
    sections.push(line(feed, Int(each.resistance) * 10 + 1, Int(each.reactance) * 10))
  }

  is_closed = drawn.map(each => each.switch % 8 != 7)
  faults = drawn.map(each => each.fault.map(tenths => Int(tenths) * 100))
  amps = three_phase_amps(Network.new(sections), is_closed, faults)
  for at, exact in mesh_currents(sections, is_closed, faults.map(fault => fault.map(three_phase))) {
    expect (F64(amps[at]) - exact.amps).abs() < 0.501
  }
}

// Mesh analysis can't solve dead shorts with nothing between them. So it's given a milliohm in
// each, in a network whose other impedances are a million times as large.
test "the currents agree with mesh analysis for dead shorts on sections of no impedance" (
  seed: u64,
) {
  scale = 1_000_000
  var rng = random.new(seed), sections = List<Section>(), scaled = List<Section>()
  var faults = List<Int?>()
  for at in 0..10 {
    feed: Feed = if at == 0 { source.feed } else { :section(rng.below(at)) }
    milliohms = if at == 0 or rng.below(3) == 0 { 500 + rng.below(2000) } else { 0 }
    sections.push(line(feed, milliohms / 2, milliohms))
    scaled.push(line(feed, milliohms / 2 * scale, milliohms * scale))
    faults.push(if rng.below(2) == 0 { none } else if rng.below(4) == 0 { 3000 } else { 0 })
  }

  is_closed = List.filled_by(10, _ => rng.below(8) != 0)
  amps = three_phase_amps(Network.new(sections), is_closed, faults)
  scaled_faults =
    faults.map(fault => fault.map(milliohms => three_phase(max(milliohms * scale, 1))))
  for at, exact in mesh_currents(scaled, is_closed, scaled_faults) {
    expect (F64(amps[at]) - exact.amps * F64(scale)).abs() < 0.501
  }
}

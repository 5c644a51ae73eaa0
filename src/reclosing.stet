// The forecast of reclosing: which reclosers would have put out the arcs beyond them, and which
// fuses they would have saved.

import ./fault { NumberedFault }
import ./network { Network, has_closed_path, is_beyond, is_fed_through }
import ./scene { Scene }
import ./timer { end_of_time }
import ./walks { least_beyond, sections_beyond }

// A recloser that would have put out every fault that was live beyond it.
pub data Reclosing {
  recloser: Int,
  arcs: List<NumberedFault>,
  // The beaten devices whose customers it would have brought back: itself, or fuses that it saves.
  brings_back: List<Int>,
}

// ## The rules

pub spec fn is_live_beyond(
  network: Network,
  scene: Scene,
  device: Int,
  fault: NumberedFault,
) -> Bool {
  is_fed_through(network.sections, device, fault.section)
    and has_closed_path(network.sections, scene.is_closed, fault.section)
}

// Whether a device has an attempt left that would put out every fault that's live beyond it, and
// none of those is an earth fault that might lock it out.
spec fn would_clear_by_reclosing(network: Network, scene: Scene, device: Int) -> Bool {
  longest = scene.outlooks.get(device)?.longest_dead_time else return false
  every arc in scene.faults {
    if is_live_beyond(network, scene, device, arc) {
      arc.fault.persistence is :transient(needed)
        and needed <= longest
        and not (arc.fault.kind is :earth and might_lock_out(network, scene, device))
    }
  }
}

// Whether an earth fault might trip a device on its sensitive element. Another element that's ahead
// is no help if a device beyond is due to be open earlier, since that takes its current away.
spec fn might_lock_out(network: Network, scene: Scene, device: Int) -> Bool {
  own = scene.outlooks.get(device) else return false
  is_overtaken = any at, other in scene.outlooks {
    is_beyond(network.sections, device, at) and other.opens_at < own.trips_at
  }

  own.sensitive_place is :may_be_first or (own.sensitive_place is :behind and is_overtaken)
}

// Whether a device is due to be open strictly before any beyond it has tripped or is due to.
spec fn is_open_before_any_trip(network: Network, scene: Scene, device: Int) -> Bool {
  own = scene.outlooks.get(device) else return false
  own.opens_at < end_of_time and every at, other in scene.outlooks {
    if is_beyond(network.sections, device, at) { own.opens_at < other.trips_at }
  }
}

// Whether a recloser would open first, and its very next dead time would put out every fault that's
// live beyond it.
spec fn would_save_fuses(network: Network, scene: Scene, recloser: Int) -> Bool {
  is_open_before_any_trip(network, scene, recloser)
    and scene.outlooks[recloser].next_dead_time is some(dead_time)
    and every arc in scene.faults {
      if is_live_beyond(network, scene, recloser, arc) {
        arc.fault.persistence is :transient(needed) and needed <= dead_time
      }
    }
}

// Whether a recloser would have brought back the customers of a device that should have tripped.
// That's the recloser itself, or a fuse beyond it that it would have saved.
pub spec fn would_bring_back(network: Network, scene: Scene, recloser: Int, device: Int) -> Bool {
  saves_it = scene.outlooks.get(device)?.is_fuse == true
    and is_fed_through(network.sections, recloser, device)
    and would_save_fuses(network, scene, recloser)
  would_clear_by_reclosing(network, scene, recloser) and (recloser == device or saves_it)
}

spec fn has_just_faults_beyond(
  faults: [NumberedFault],
  network: Network,
  scene: Scene,
  device: Int,
) -> Bool {
  has_no_others = every fault in faults {
    scene.faults.has(fault) and is_live_beyond(network, scene, device, fault)
  }

  has_no_others and every fault in scene.faults {
    if is_live_beyond(network, scene, device, fault) { faults.has(fault) }
  }
}

// Whether these are just the reclosers beyond `tripped` that would bring back the customers of
// devices in `beaten`, each with just those devices and its own faults.
pub spec fn lists_reclosings(
  reclosings: [Reclosing],
  network: Network,
  scene: Scene,
  tripped: Int,
  beaten: [Int],
) -> Bool {
  has_no_others = every found in reclosings { found.is_right(network, scene, tripped, beaten) }
  has_no_others and every device in beaten {
    every recloser in 0..network.sections.size {
      if is_beyond(network.sections, tripped, recloser)
          and would_bring_back(network, scene, recloser, device) {
        any found in reclosings { found.recloser == recloser and found.brings_back.has(device) }
      }
    }
  }
}

spec fn Reclosing.is_right(
  self,
  network: Network,
  scene: Scene,
  tripped: Int,
  beaten: [Int],
) -> Bool {
  is_beyond(network.sections, tripped, @recloser)
    and has_just_faults_beyond(@arcs, network, scene, @recloser)
    and every device in @brings_back {
      beaten.has(device) and would_bring_back(network, scene, @recloser, device)
    }
}

// ## Finding the reclosers

pub fn find_reclosings(
  network: Network,
  scene: Scene,
  tripped: Int,
  beaten: [Int],
) -> List<Reclosing> {
  require scene.is_closed.size == network.sections.size
  require every device in beaten { network.has(device) }
  claim lists_reclosings(result, network, scene, tripped, beaten)

  reclosers = reclosers_beyond(network, scene, tripped)
  if reclosers.is_empty() { return [] }
  is_live = network.live_sections(scene.is_closed)
  trip_times = scene.outlooks.map(outlook => outlook.trips_at)
  first_trips = least_beyond(network, trip_times, ceiling: end_of_time)
  var reclosings = List<Reclosing>()
  for at, recloser in reclosers {
    invariant every done in 0..at {
      every device in beaten {
        if would_bring_back(network, scene, reclosers[done], device) {
          any found in reclosings {
            found.recloser == reclosers[done] and found.brings_back.has(device)
          }
        }
      }
    }

    opens_first = scene.outlooks[recloser].opens_at < first_trips[recloser]
    if not (opens_first or beaten.has(recloser)) { continue }
    found = reclosing_by(network, scene, is_live, recloser, opens_first, beaten) else continue
    reclosings.push(found)
  }

  reclosings
}

// The devices beyond this one that have an attempt left.
fn reclosers_beyond(network: Network, scene: Scene, top: Int) -> List<Size> {
  require scene.is_closed.size == network.sections.size
  claim every at in result { is_beyond(network.sections, top, at) }
  claim every at, outlook in scene.outlooks {
    if is_beyond(network.sections, top, at) and outlook.longest_dead_time is not none {
      result.has(at)
    }
  }

  var reclosers = List<Size>()
  for at, is_below in sections_beyond(network, top) {
    if is_below and scene.outlooks[at].longest_dead_time is not none { reclosers.push(at) }
  }

  reclosers
}

// Returns none if this recloser would bring back the customers of no device in `beaten`.
fn reclosing_by(
  network: Network,
  scene: Scene,
  is_live: [Bool],
  recloser: Size,
  opens_first: Bool,
  beaten: [Int],
) -> Reclosing? {
  require is_live.size == network.sections.size == scene.is_closed.size, recloser < is_live.size
  require every device in beaten { network.has(device) }
  proved require opens_first == is_open_before_any_trip(network, scene, recloser)
  proved require every at, live in is_live {
    live == has_closed_path(network.sections, scene.is_closed, at)
  }

  claim if result is some(found) {
    found.recloser == recloser and has_just_faults_beyond(found.arcs, network, scene, recloser)
  }

  claim every device: Int {
    (result is some(found) and found.brings_back.has(device))
      == (beaten.has(device) and would_bring_back(network, scene, recloser, device))
  }

  is_below = sections_beyond(network, recloser)
  arcs = scene.faults.filter(
    fault => is_live[fault.section] and (fault.section == recloser or is_below[fault.section])
  )

  has_earth_fault = arcs.any(arc => arc.fault.kind is :earth)
  if has_earth_fault and risks_lockout(network, scene, recloser) { return none }
  if not all_go_out(arcs, scene.outlooks[recloser].longest_dead_time) { return none }

  saves_fuses = opens_first and all_go_out(arcs, scene.outlooks[recloser].next_dead_time)
  brings_back = beaten.filter(device => {
    device == recloser or (saves_fuses and is_below[device] and scene.outlooks[device].is_fuse)
  })

  if brings_back.is_empty() { none } else { Reclosing { recloser, arcs, brings_back } }
}

fn all_go_out(arcs: [NumberedFault], dead_time: Duration?) -> Bool {
  dead_time is some(time)
    and arcs.all(arc => arc.fault.persistence is :transient(needed) and needed <= time)
}

// Whether an earth fault might lock it out, given the devices beyond it as well as its own
// elements.
fn risks_lockout(network: Network, scene: Scene, device: Size) -> Bool {
  require device < network.sections.size == scene.is_closed.size
  claim result == might_lock_out(network, scene, device)

  own = scene.outlooks[device]
  if own.sensitive_place is not :behind { return own.sensitive_place is :may_be_first }
  for at, is_below in sections_beyond(network, device) {
    if is_below and scene.outlooks[at].opens_at < own.trips_at { return true }
  }

  false
}

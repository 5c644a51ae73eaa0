// Judges whether a trip came too soon, by working out what perfectly graded devices would have
// done.

import ./currents { Current, fault_currents }
import ./element { Threshold }
import ./fault { NumberedFault, Shunt }
import ./gear { Outlook }
import ./network {
  Network, Section, has_closed_path, is_beyond, is_fed_through, opening_lights_nothing,
}
import ./timer { end_of_time }
import ./walks { furthest_out, least_beyond, sections_beyond }

// What each section holds at one instant.
pub data Scene {
  is_closed: List<Bool> = [],
  // The least currents that would open its device in the end. Grading only counts a device as
  // timing from there up, since it's no use waiting for one that will never open.
  thresholds: List<Threshold> = [],
  // What its device will do next.
  outlooks: List<Outlook> = [],
  faults: List<NumberedFault> = [],
}
  where thresholds.size == is_closed.size,
    outlooks.size == is_closed.size,
    every fault in faults { 0 <= fault.section < is_closed.size }

// What each section's fault adds to the circuit, if it has one.
fn Scene.shunts(self) -> List<Shunt?> {
  claim result.size == @is_closed.size
  claim every numbered in @faults { result[numbered.section] is not none }
  claim every at, found in result {
    if found is some(shunt) {
      any numbered in @faults { numbered.section == at and numbered.fault.shunt() == shunt }
    }
  }

  var shunts = List<Shunt?>.filled(@is_closed.size, none)
  for numbered in @faults { shunts[numbered.section] = numbered.fault.shunt() }
  shunts
}

// A recloser that would have put out every fault that was live beyond it.
pub data Reclosing {
  recloser: Int,
  arcs: List<NumberedFault>,
  // The beaten devices whose customers it would have brought back: itself, or fuses that it saves.
  brings_back: List<Int>,
}

pub type Verdict {
  // The devices that it should have waited for. There are none if its section would have gone dark
  // anyway.
  pub readonly beaten: List<Int> = [],
  // If it was too soon, the first open device on each branch below it. The verdict says nothing of
  // the customers beyond those, who were dark already.
  pub readonly already_open: List<Int> = [],
  // The reclosers that would have brought back the customers of devices in `beaten`.
  pub readonly reclosings: List<Reclosing> = [],
  // The instant that was judged.
  scene: ProofOnly<Scene> = proof_only(Scene {}),
}

// The verdict of a device that has never tripped.
pub fn Verdict.blank() -> Verdict { Verdict {} }

// Code can't compare the scene, which isn't there when it runs.
pub Verdict is Equal {
  fn equals(self, other: Verdict) -> Bool {
    @beaten == other.beaten
      and @already_open == other.already_open
      and @reclosings == other.reclosings
  }
}

pub spec fn Verdict.instant(self) -> Scene { @scene }

// Whether a section would keep its supply, if the timing devices nearest the faults opened first.
pub spec fn would_stay_lit(network: Network, scene: Scene, at: Int) -> Bool {
  scene.is_closed.size == network.sections.size
    and closed_if_graded(network, scene) returns _
    and has_closed_path(network.sections, closed_if_graded(network, scene), at)
}

pub spec fn is_live_beyond(
  network: Network,
  scene: Scene,
  device: Int,
  fault: NumberedFault,
) -> Bool {
  is_fed_through(network.sections, device, fault.section)
    and has_closed_path(network.sections, scene.is_closed, fault.section)
}

// Whether a device has an attempt left that would put out every fault that's live beyond it, and
// none of those is an earth fault that might lock it out.
spec fn would_clear_by_reclosing(network: Network, scene: Scene, device: Int) -> Bool {
  longest = scene.outlooks.get(device)?.longest_dead_time else return false
  every arc in scene.faults {
    if is_live_beyond(network, scene, device, arc) {
      arc.fault.persistence is :transient(needed)
        and needed <= longest
        and not (arc.fault.kind is :earth and might_lock_out(network, scene, device))
    }
  }
}

// Whether an earth fault might trip a device on its sensitive element. Another element that's ahead
// is no help if a device beyond is due to be open earlier, since that takes its current away.
spec fn might_lock_out(network: Network, scene: Scene, device: Int) -> Bool {
  own = scene.outlooks.get(device) else return false
  is_overtaken = any at, other in scene.outlooks {
    is_beyond(network.sections, device, at) and other.opens_at < own.trips_at
  }

  own.sensitive_place is :may_be_first or (own.sensitive_place is :behind and is_overtaken)
}

// Whether a device is due to be open strictly before any beyond it has tripped or is due to.
spec fn is_open_before_any_trip(network: Network, scene: Scene, device: Int) -> Bool {
  own = scene.outlooks.get(device) else return false
  own.opens_at < end_of_time and every at, other in scene.outlooks {
    if is_beyond(network.sections, device, at) { own.opens_at < other.trips_at }
  }
}

// Whether a recloser would open first, and its very next dead time would put out every fault that's
// live beyond it.
spec fn would_save_fuses(network: Network, scene: Scene, recloser: Int) -> Bool {
  is_open_before_any_trip(network, scene, recloser)
    and scene.outlooks[recloser].next_dead_time is some(dead_time)
    and every arc in scene.faults {
      if is_live_beyond(network, scene, recloser, arc) {
        arc.fault.persistence is :transient(needed) and needed <= dead_time
      }
    }
}

// Whether a recloser would have brought back the customers of a device that should have tripped.
// That's the recloser itself, or a fuse beyond it that it would have saved.
pub spec fn would_bring_back(network: Network, scene: Scene, recloser: Int, device: Int) -> Bool {
  saves_it = scene.outlooks.get(device)?.is_fuse == true
    and is_fed_through(network.sections, recloser, device)
    and would_save_fuses(network, scene, recloser)
  would_clear_by_reclosing(network, scene, recloser) and (recloser == device or saves_it)
}

spec fn has_just_faults_beyond(
  faults: [NumberedFault],
  network: Network,
  scene: Scene,
  device: Int,
) -> Bool {
  has_no_others = every fault in faults {
    scene.faults.has(fault) and is_live_beyond(network, scene, device, fault)
  }

  has_no_others and every fault in scene.faults {
    if is_live_beyond(network, scene, device, fault) { faults.has(fault) }
  }
}

// Whether these are just the reclosers beyond `tripped` that would bring back the customers of
// devices in `beaten`, each with just those devices and its own faults.
pub spec fn lists_reclosings(
  reclosings: [Reclosing],
  network: Network,
  scene: Scene,
  tripped: Int,
  beaten: [Int],
) -> Bool {
  has_no_others = every found in reclosings { found.is_right(network, scene, tripped, beaten) }
  has_no_others and every device in beaten {
    every recloser in 0..network.sections.size {
      if is_beyond(network.sections, tripped, recloser)
          and would_bring_back(network, scene, recloser, device) {
        any found in reclosings { found.recloser == recloser and found.brings_back.has(device) }
      }
    }
  }
}

spec fn Reclosing.is_right(
  self,
  network: Network,
  scene: Scene,
  tripped: Int,
  beaten: [Int],
) -> Bool {
  is_beyond(network.sections, tripped, @recloser)
    and has_just_faults_beyond(@arcs, network, scene, @recloser)
    and every device in @brings_back {
      beaten.has(device) and would_bring_back(network, scene, @recloser, device)
    }
}

// Whether the verdict tells the truth about a section that's fed through the device that tripped.
pub spec fn Verdict.accounts_for(self, network: Network, tripped: Int, at: Int) -> Bool {
  if has_closed_path(network.sections, @scene.is_closed, at) {
    would_stay_lit(network, @scene, at)
      == not any device in @beaten { is_fed_through(network.sections, device, at) }
  } else {
    any device in @already_open {
      device > tripped and is_fed_through(network.sections, device, at)
    }
  }
}

pub spec fn Verdict.is_fair(self, network: Network, tripped: Int) -> Bool {
  @beaten.is_empty() or every at in 0..network.sections.size {
    if is_fed_through(network.sections, tripped, at) { @accounts_for(network, tripped, at) }
  }
}

// Judges the trip of the device on `tripped`.
pub fn judge(network: Network, tripped: Size, scene: Scene) -> Verdict {
  require scene.is_closed.size == network.sections.size, tripped < network.sections.size
  claim identical(result.scene, scene) and result.is_fair(network, tripped)
  claim lists_reclosings(result.reclosings, network, scene, tripped, result.beaten)

  // It was too soon just if its section would have stayed lit, and a device below would have
  // opened.
  claim every at in 0..network.sections.size {
    result.beaten.has(at)
      == (would_stay_lit(network, scene, tripped)
        and is_fed_through(network.sections, tripped, at)
        and scene.is_closed[at]
        and not closed_if_graded(network, scene)[at])
  }

  claim every at in result.already_open {
    is_fed_through(network.sections, tripped, at) and not scene.is_closed[at]
  }

  stays_closed = closed_if_graded(network, scene)
  var verdict = Verdict { scene: proof_only(scene) }
  if not network.live_sections(stays_closed)[tripped] { return verdict }

  for at, is_below in sections_beyond(network, tripped) {
    // The lemma below needs the full lists.
    invariant verdict.lists_what_opens(network.sections, stays_closed, tripped, at)

    if not is_below or stays_closed[at] { continue }
    if scene.is_closed[at] {
      verdict.beaten.push(at)
    } else if network.sections[at].feed is :section(above) and scene.is_closed[above] {
      verdict.already_open.push(at)
    }
  }

  verdict.reclosings = find_reclosings(network, scene, tripped, verdict.beaten)

  prove every at in 0..network.sections.size {
    if is_fed_through(network.sections, tripped, at) { verdict.accounts_for(network, tripped, at) }
  } by {
    a_full_list_accounts_for(verdict, network, stays_closed, tripped, at)
  }

  verdict
}

fn find_reclosings(network: Network, scene: Scene, tripped: Int, beaten: [Int]) -> List<Reclosing> {
  require scene.is_closed.size == network.sections.size
  require every device in beaten { network.has(device) }
  claim lists_reclosings(result, network, scene, tripped, beaten)

  reclosers = reclosers_beyond(network, scene, tripped)
  if reclosers.is_empty() { return [] }
  is_live = network.live_sections(scene.is_closed)
  trip_times = scene.outlooks.map(outlook => outlook.trips_at)
  first_trips = least_beyond(network, trip_times, ceiling: end_of_time)
  var reclosings = List<Reclosing>()
  for at, recloser in reclosers {
    invariant every done in 0..at {
      every device in beaten {
        if would_bring_back(network, scene, reclosers[done], device) {
          any found in reclosings {
            found.recloser == reclosers[done] and found.brings_back.has(device)
          }
        }
      }
    }

    opens_first = scene.outlooks[recloser].opens_at < first_trips[recloser]
    if not (opens_first or beaten.has(recloser)) { continue }
    found = reclosing_by(network, scene, is_live, recloser, opens_first, beaten) else continue
    reclosings.push(found)
  }

  reclosings
}

// The devices beyond this one that have an attempt left.
fn reclosers_beyond(network: Network, scene: Scene, top: Int) -> List<Size> {
  require scene.is_closed.size == network.sections.size
  claim every at in result { is_beyond(network.sections, top, at) }
  claim every at, outlook in scene.outlooks {
    if is_beyond(network.sections, top, at) and outlook.longest_dead_time is not none {
      result.has(at)
    }
  }

  var reclosers = List<Size>()
  for at, is_below in sections_beyond(network, top) {
    if is_below and scene.outlooks[at].longest_dead_time is not none { reclosers.push(at) }
  }

  reclosers
}

// Returns none if this recloser would bring back the customers of no device in `beaten`.
fn reclosing_by(
  network: Network,
  scene: Scene,
  is_live: [Bool],
  recloser: Size,
  opens_first: Bool,
  beaten: [Int],
) -> Reclosing? {
  require is_live.size == network.sections.size == scene.is_closed.size, recloser < is_live.size
  require every device in beaten { network.has(device) }
  proved require opens_first == is_open_before_any_trip(network, scene, recloser)
  proved require every at, live in is_live {
    live == has_closed_path(network.sections, scene.is_closed, at)
  }

  claim if result is some(found) {
    found.recloser == recloser and has_just_faults_beyond(found.arcs, network, scene, recloser)
  }

  claim every device: Int {
    (result is some(found) and found.brings_back.has(device))
      == (beaten.has(device) and would_bring_back(network, scene, recloser, device))
  }

  is_below = sections_beyond(network, recloser)
  arcs = scene.faults.filter(
    fault => is_live[fault.section] and (fault.section == recloser or is_below[fault.section])
  )

  has_earth_fault = arcs.any(arc => arc.fault.kind is :earth)
  if has_earth_fault and risks_lockout(network, scene, recloser) { return none }
  if not all_go_out(arcs, scene.outlooks[recloser].longest_dead_time) { return none }

  saves_fuses = opens_first and all_go_out(arcs, scene.outlooks[recloser].next_dead_time)
  brings_back = beaten.filter(device => {
    device == recloser or (saves_fuses and is_below[device] and scene.outlooks[device].is_fuse)
  })

  if brings_back.is_empty() { none } else { Reclosing { recloser, arcs, brings_back } }
}

fn all_go_out(arcs: [NumberedFault], dead_time: Duration?) -> Bool {
  dead_time is some(time)
    and arcs.all(arc => arc.fault.persistence is :transient(needed) and needed <= time)
}

fn risks_lockout(network: Network, scene: Scene, device: Size) -> Bool {
  require device < network.sections.size == scene.is_closed.size
  claim result == might_lock_out(network, scene, device)

  own = scene.outlooks[device]
  if own.sensitive_place is not :behind { return own.sensitive_place is :may_be_first }
  for at, is_below in sections_beyond(network, device) {
    if is_below and scene.outlooks[at].opens_at < own.trips_at { return true }
  }

  false
}

// Opens the timing devices that are nearest the faults, until none is timing. That can take several
// rounds, since clearing one fault raises the current in the others, even on other branches.
pub fn closed_if_graded(network: Network, scene: Scene) -> List<Bool> {
  require scene.is_closed.size == network.sections.size
  claim result.size == network.sections.size

  // It only opens devices, and leaves none timing.
  claim every at, stays_closed in result {
    stays_closed == scene.is_closed[at]
      or (scene.is_closed[at] and scene.thresholds[at] != Threshold {})
  }

  claim every at, current in fault_currents(network, result, scene.shunts()) {
    not scene.thresholds[at].is_reached_by(current)
  }

  // Each device that it opens was timing at some stage, when none beyond it was.
  claim opens_only_the_nearest(network, scene, result)

  shunts = scene.shunts()
  var is_closed = copy scene.is_closed
  loop {
    currents = fault_currents(network, is_closed, shunts)
    is_timing = timing_devices(network, scene, currents)
    if not is_timing.has(true) { return is_closed }
    is_nearest = furthest_out(network, is_timing)

    for at, opens in is_nearest {
      if opens { is_closed[at] = false }
    }
  }
}

// Whether a device would open in the end at these currents, and is worth waiting for. A slow fuse
// isn't, while a sensitive element upstream of it would open its own device.
spec fn counts_as_timing(network: Network, scene: Scene, currents: [Current], device: Int) -> Bool {
  if not 0 <= device < currents.size or currents.size != scene.thresholds.size { return false }
  threshold = scene.thresholds[device]
  threshold.is_reached_by(currents[device])
    and not (threshold.is_slow_fuse_at(currents[device])
      and network.sections.get(device)?.feed is some(:section(above))
      and is_watched(network, scene, currents, above))
}

// Whether a sensitive element is timing on this section, or upstream of it.
spec fn is_watched(network: Network, scene: Scene, currents: [Current], at: Int) -> Bool {
  currents.size == scene.thresholds.size and any above, current in currents {
    is_fed_through(network.sections, above, at)
      and scene.thresholds[above].is_reached_on_sensitive(current)
  }
}

fn timing_devices(network: Network, scene: Scene, currents: [Current]) -> List<Bool> {
  require currents.size == network.sections.size == scene.is_closed.size
  claim result.size == currents.size
  claim every at, is_timing in result {
    is_timing == counts_as_timing(network, scene, currents, at)
  }

  // A fuse is only passed over for a device that does count.
  claim result.has(true)
    or every at, current in currents { not scene.thresholds[at].is_reached_by(current) }

  var watched = List<Bool>(), timing = List<Bool>()
  for at, section in network.sections {
    invariant every done, is_set in watched { is_set == is_watched(network, scene, currents, done) }

    (threshold, current) = (scene.thresholds[at], currents[at])
    is_watched_above = section.feed is :section(above) and watched[above]
    is_excused = is_watched_above and threshold.is_slow_fuse_at(current)
    watched.push(is_watched_above or threshold.is_reached_on_sensitive(current))
    timing.push(threshold.is_reached_by(current) and not is_excused)
  }

  timing
}

// ## Proofs

// Whether all that's closed in one is closed in the other.
spec fn is_within(fewer: [Bool], more: [Bool]) -> Bool {
  fewer.size == more.size and every at, is_closed in fewer {
    if is_closed { more[at] }
  }
}

// Whether a device would be timing with just these sections closed, and none beyond it would.
spec fn is_nearest_timing(network: Network, scene: Scene, is_closed: [Bool], device: Int) -> Bool {
  if not 0 <= device < is_closed.size
      or not is_closed.size == network.sections.size == scene.is_closed.size {
    return false
  }

  fault_currents(network, is_closed, scene.shunts()) returns _ and every at in 0..is_closed.size {
    is_timing =
      counts_as_timing(network, scene, fault_currents(network, is_closed, scene.shunts()), at)
    if is_fed_through(network.sections, device, at) { is_timing == (at == device) }
  }
}

spec fn opens_only_the_nearest(network: Network, scene: Scene, is_closed: [Bool]) -> Bool {
  is_closed.size == scene.is_closed.size and every at, was_closed in scene.is_closed {
    if was_closed and not is_closed[at] {
      any stage: List<Bool> {
        is_within(is_closed, stage)
          and is_within(stage, scene.is_closed)
          and is_nearest_timing(network, scene, stage, at)
      }
    }
  }
}

// Whether the verdict has the sections below `tripped`, and before `end`, that don't stay closed.
spec fn Verdict.lists_what_opens(
  self,
  sections: [Section],
  stays_closed: [Bool],
  tripped: Int,
  end: Int,
) -> Bool {
  was_closed = @scene.is_closed
  if not (end <= sections.size and sections.size == stays_closed.size == was_closed.size) {
    return false
  }

  has_no_others = every at in @beaten {
    at < end and is_beyond(sections, tripped, at) and was_closed[at] and not stays_closed[at]
  }

  has_no_others and every at in 0..end {
    if is_beyond(sections, tripped, at) and not stays_closed[at] {
      if was_closed[at] {
        @beaten.has(at)
      } else if sections[at].feed is :section(above) and 0 <= above < at and was_closed[above] {
        @already_open.has(at)
      } else {
        true
      }
    }
  }
}

proof fn a_full_list_accounts_for(
  verdict: Verdict,
  network: Network,
  stays_closed: [Bool],
  tripped: Int,
  at: Int,
) {
  require verdict.lists_what_opens(network.sections, stays_closed, tripped, network.sections.size)
  require verdict.scene.is_closed.size == network.sections.size
  require closed_if_graded(network, verdict.scene) returns _
  require closed_if_graded(network, verdict.scene) == stays_closed
  require has_closed_path(network.sections, stays_closed, tripped),
    is_fed_through(network.sections, tripped, at)
  claim verdict.accounts_for(network, tripped, at)
  decreases at

  opening_lights_nothing(network.sections, verdict.scene.is_closed, stays_closed, at)
  if at != tripped and network.sections[at].feed is :section(above) {
    a_full_list_accounts_for(verdict, network, stays_closed, tripped, above)
  }
}

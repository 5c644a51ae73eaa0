// The graded forecast: which devices would open, if each waited for all those beyond it.

import ./currents { Current, fault_currents }
import ./element { Threshold }
import ./network { Network, has_closed_path, is_fed_through }
import ./scene { Scene }
import ./walks { furthest_out }

// Whether a section would keep its supply, if the timing devices nearest the faults opened first.
pub spec fn would_stay_lit(network: Network, scene: Scene, at: Int) -> Bool {
  scene.is_closed.size == network.sections.size
    and closed_if_graded(network, scene) returns _
    and has_closed_path(network.sections, closed_if_graded(network, scene), at)
}

// Opens the timing devices that are nearest the faults, until none is timing. That can take several
// rounds, since clearing one fault raises the current in the others, even on other branches.
pub fn closed_if_graded(network: Network, scene: Scene) -> List<Bool> {
  require scene.is_closed.size == network.sections.size
  claim result.size == network.sections.size

  // It only opens devices, and leaves none timing.
  claim every at, stays_closed in result {
    stays_closed == scene.is_closed[at]
      or (scene.is_closed[at] and scene.thresholds[at] != Threshold {})
  }

  claim every at, current in fault_currents(network, result, scene.shunts()) {
    not scene.thresholds[at].is_reached_by(current)
  }

  // Each device that it opens was timing at some stage, when none beyond it was.
  claim opens_only_the_nearest(network, scene, result)

  shunts = scene.shunts()
  var is_closed = copy scene.is_closed
  loop {
    currents = fault_currents(network, is_closed, shunts)
    is_timing = timing_devices(network, scene, currents)
    if not is_timing.has(true) { return is_closed }
    is_nearest = furthest_out(network, is_timing)

    for at, opens in is_nearest {
      if opens { is_closed[at] = false }
    }
  }
}

spec fn opens_only_the_nearest(network: Network, scene: Scene, is_closed: [Bool]) -> Bool {
  is_closed.size == scene.is_closed.size and every at, was_closed in scene.is_closed {
    if was_closed and not is_closed[at] {
      any stage: List<Bool> {
        is_within(is_closed, stage)
          and is_within(stage, scene.is_closed)
          and is_nearest_timing(network, scene, stage, at)
      }
    }
  }
}

// Whether all that's closed in one is closed in the other.
spec fn is_within(fewer: [Bool], more: [Bool]) -> Bool {
  fewer.size == more.size and every at, is_closed in fewer {
    if is_closed { more[at] }
  }
}

// Whether a device would be timing with just these sections closed, and none beyond it would.
spec fn is_nearest_timing(network: Network, scene: Scene, is_closed: [Bool], device: Int) -> Bool {
  if not 0 <= device < is_closed.size
      or not is_closed.size == network.sections.size == scene.is_closed.size {
    return false
  }

  fault_currents(network, is_closed, scene.shunts()) returns _ and every at in 0..is_closed.size {
    is_timing =
      counts_as_timing(network, scene, fault_currents(network, is_closed, scene.shunts()), at)
    if is_fed_through(network.sections, device, at) { is_timing == (at == device) }
  }
}

// Whether a device would open in the end at these currents, and is worth waiting for. A slow fuse
// isn't, while a sensitive element upstream of it would open its own device.
spec fn counts_as_timing(network: Network, scene: Scene, currents: [Current], device: Int) -> Bool {
  if not 0 <= device < currents.size or currents.size != scene.thresholds.size { return false }
  scene.thresholds[device].is_reached_by(currents[device])
    and not (scene.outlooks[device].is_slow_fuse_at(currents[device])
      and network.sections.get(device)?.feed is some(:section(above))
      and is_watched(network, scene, currents, above))
}

// Whether a sensitive element is timing on this section, or upstream of it.
spec fn is_watched(network: Network, scene: Scene, currents: [Current], at: Int) -> Bool {
  currents.size == scene.thresholds.size and any above, current in currents {
    is_fed_through(network.sections, above, at)
      and scene.thresholds[above].is_reached_on_sensitive(current)
  }
}

fn timing_devices(network: Network, scene: Scene, currents: [Current]) -> List<Bool> {
  require currents.size == network.sections.size == scene.is_closed.size
  claim result.size == currents.size
  claim every at, is_timing in result {
    is_timing == counts_as_timing(network, scene, currents, at)
  }

  // A fuse is only passed over for a device that does count.
  claim result.has(true)
    or every at, current in currents { not scene.thresholds[at].is_reached_by(current) }

  var watched = List<Bool>(), timing = List<Bool>()
  for at, section in network.sections {
    invariant every done, is_set in watched { is_set == is_watched(network, scene, currents, done) }

    (threshold, current) = (scene.thresholds[at], currents[at])
    is_watched_above = section.feed is :section(above) and watched[above]
    is_excused = is_watched_above and scene.outlooks[at].is_slow_fuse_at(current)
    watched.push(is_watched_above or threshold.is_reached_on_sensitive(current))
    timing.push(threshold.is_reached_by(current) and not is_excused)
  }

  timing
}

// Judges whether a trip came too soon, by the forecasts of grading and of reclosing.

import ./grading { closed_if_graded, would_stay_lit }
import ./network {
  Network, Section, has_closed_path, is_beyond, is_fed_through, opening_lights_nothing,
}
import ./reclosing { Reclosing, find_reclosings, lists_reclosings }
import ./scene { Scene }
import ./walks { sections_beyond }

pub type Verdict {
  // The devices that it should have waited for. There are none if its section would have gone dark
  // anyway.
  pub readonly beaten: List<Int> = [],
  // If it was too soon, the first open device on each branch below it. The verdict says nothing of
  // the customers beyond those, who were dark already.
  pub readonly already_open: List<Int> = [],
  // The reclosers that would have brought back the customers of devices in `beaten`.
  pub readonly reclosings: List<Reclosing> = [],
  // The instant that was judged.
  scene: ProofOnly<Scene> = proof_only(Scene {}),
}

// The verdict of a device that has never tripped.
pub fn Verdict.blank() -> Verdict { Verdict {} }

// Code can't compare the scene, which isn't there when it runs.
pub Verdict is Equal {
  fn equals(self, other: Verdict) -> Bool {
    @beaten == other.beaten
      and @already_open == other.already_open
      and @reclosings == other.reclosings
  }
}

pub spec fn Verdict.instant(self) -> Scene { @scene }

// Whether the verdict tells the truth about a section that's fed through the device that tripped.
pub spec fn Verdict.accounts_for(self, network: Network, tripped: Int, at: Int) -> Bool {
  if has_closed_path(network.sections, @scene.is_closed, at) {
    would_stay_lit(network, @scene, at)
      == not any device in @beaten { is_fed_through(network.sections, device, at) }
  } else {
    any device in @already_open {
      device > tripped and is_fed_through(network.sections, device, at)
    }
  }
}

pub spec fn Verdict.is_fair(self, network: Network, tripped: Int) -> Bool {
  @beaten.is_empty() or every at in 0..network.sections.size {
    if is_fed_through(network.sections, tripped, at) { @accounts_for(network, tripped, at) }
  }
}

// Judges the trip of the device on `tripped`.
pub fn judge(network: Network, tripped: Size, scene: Scene) -> Verdict {
  require scene.is_closed.size == network.sections.size, tripped < network.sections.size
  claim identical(result.scene, scene) and result.is_fair(network, tripped)
  claim lists_reclosings(result.reclosings, network, scene, tripped, result.beaten)

  // It was too soon just if its section would have stayed lit, and a device below would have
  // opened.
  claim every at in 0..network.sections.size {
    result.beaten.has(at)
      == (would_stay_lit(network, scene, tripped)
        and is_fed_through(network.sections, tripped, at)
        and scene.is_closed[at]
        and not closed_if_graded(network, scene)[at])
  }

  claim every at in result.already_open {
    is_fed_through(network.sections, tripped, at) and not scene.is_closed[at]
  }

  stays_closed = closed_if_graded(network, scene)
  var verdict = Verdict { scene: proof_only(scene) }
  if not network.live_sections(stays_closed)[tripped] { return verdict }

  for at, is_below in sections_beyond(network, tripped) {
    // The lemma below needs the full lists.
    invariant verdict.lists_what_opens(network.sections, stays_closed, tripped, at)

    if not is_below or stays_closed[at] { continue }
    if scene.is_closed[at] {
      verdict.beaten.push(at)
    } else if network.sections[at].feed is :section(above) and scene.is_closed[above] {
      verdict.already_open.push(at)
    }
  }

  verdict.reclosings = find_reclosings(network, scene, tripped, verdict.beaten)

  prove every at in 0..network.sections.size {
    if is_fed_through(network.sections, tripped, at) { verdict.accounts_for(network, tripped, at) }
  } by {
    a_full_list_accounts_for(verdict, network, stays_closed, tripped, at)
  }

  verdict
}

// Whether the verdict has the sections below `tripped`, and before `end`, that don't stay closed.
spec fn Verdict.lists_what_opens(
  self,
  sections: [Section],
  stays_closed: [Bool],
  tripped: Int,
  end: Int,
) -> Bool {
  was_closed = @scene.is_closed
  if not (end <= sections.size and sections.size == stays_closed.size == was_closed.size) {
    return false
  }

  has_no_others = every at in @beaten {
    at < end and is_beyond(sections, tripped, at) and was_closed[at] and not stays_closed[at]
  }

  has_no_others and every at in 0..end {
    if is_beyond(sections, tripped, at) and not stays_closed[at] {
      if was_closed[at] {
        @beaten.has(at)
      } else if sections[at].feed is :section(above) and 0 <= above < at and was_closed[above] {
        @already_open.has(at)
      } else {
        true
      }
    }
  }
}

proof fn a_full_list_accounts_for(
  verdict: Verdict,
  network: Network,
  stays_closed: [Bool],
  tripped: Int,
  at: Int,
) {
  require verdict.lists_what_opens(network.sections, stays_closed, tripped, network.sections.size)
  require verdict.scene.is_closed.size == network.sections.size
  require closed_if_graded(network, verdict.scene) returns _
  require closed_if_graded(network, verdict.scene) == stays_closed
  require has_closed_path(network.sections, stays_closed, tripped),
    is_fed_through(network.sections, tripped, at)
  claim verdict.accounts_for(network, tripped, at)
  decreases at

  opening_lights_nothing(network.sections, verdict.scene.is_closed, stays_closed, at)
  if at != tripped and network.sections[at].feed is :section(above) {
    a_full_list_accounts_for(verdict, network, stays_closed, tripped, above)
  }
}

// Walks over a whole network, each of which visits every section once.

import ./network { Network, Section, feeding_is_transitive, is_beyond, is_fed_through }

// Flags the sections that are beyond `top`.
pub fn sections_beyond(network: Network, top: Int) -> List<Bool> {
  claim result.size == network.sections.size
  claim every at, is_flagged in result { is_flagged == is_beyond(network.sections, top, at) }

  var flags = List<Bool>()
  for section in network.sections {
    flags.push(section.feed is :section(above) and (above == top or flags[above]))
  }

  flags
}

// Keeps just the flags that have no other flag beyond them.
pub fn furthest_out(network: Network, is_flagged: [Bool]) -> List<Bool> {
  require is_flagged.size == network.sections.size
  claim result.size == is_flagged.size
  claim every top, is_kept in result {
    is_kept
      == (is_flagged[top]
        and not any at, flag in is_flagged { flag and is_beyond(network.sections, top, at) })
  }

  // False is less than true, so the least of these is true only if they all are.
  is_clear_beyond = least_beyond(network, is_flagged.map(flag => not flag), ceiling: true)
  List.filled_by(is_flagged.size, at => is_flagged[at] and is_clear_beyond[at])
}

// Gives each section the least of the values beyond it, or `ceiling` if none is less than that.
pub fn least_beyond<T: Ordered + Plain>(network: Network, values: [T], ceiling: T) -> List<T> {
  require values.size == network.sections.size
  claim result.size == values.size
  claim every top, least in result {
    least <= ceiling and (least == ceiling or is_found_beyond(network.sections, values, top, least))
  }

  claim every top, least in result {
    every at, value in values {
      if is_beyond(network.sections, top, at) { least <= value }
    }
  }

  var leasts = List.filled(values.size, ceiling)
  for at, section in reverse network.sections {
    // No value is lost on the way up.
    invariant passes_up(network.sections, values, leasts, at)

    // None is made up.
    invariant every top, least in leasts {
      least <= ceiling
        and (least == ceiling or is_found_beyond(network.sections, values, top, least))
    }

    :section(above) = section.feed else continue
    prove every below in 0..values.size {
      if is_fed_through(network.sections, at, below) { is_beyond(network.sections, above, below) }
    } by {
      feeding_is_transitive(network.sections, above, at, below)
    }

    leasts[above] = min(leasts[above], min(leasts[at], values[at]))
  }

  prove every top, least in leasts {
    every at, value in values {
      if is_beyond(network.sections, top, at) { least <= value }
    }
  } by {
    values_reach_the_top(network.sections, values, leasts, top)
  }

  leasts
}

spec fn is_found_beyond<T: Exact>(sections: [Section], values: [T], top: Int, found: T) -> Bool {
  any at, value in values { is_beyond(sections, top, at) and value == found }
}

// Whether each section from `first` on has passed its least value to the one that feeds it.
spec fn passes_up<T: Ordered + Exact>(
  sections: [Section],
  values: [T],
  leasts: [T],
  first: Int,
) -> Bool {
  values.size == sections.size and leasts.size == sections.size and every at, section in sections {
    if at >= first and section.feed is :section(above) and 0 <= above < at {
      leasts[above] <= leasts[at] and leasts[above] <= values[at]
    }
  }
}

proof fn values_reach_the_top<T: Ordered + Exact>(
  sections: [Section],
  values: [T],
  leasts: [T],
  top: Int,
) {
  require passes_up(sections, values, leasts, 0)
  claim every at in 0..sections.size {
    if is_beyond(sections, top, at) { leasts[top] <= leasts[at] and leasts[top] <= values[at] }
  }
}

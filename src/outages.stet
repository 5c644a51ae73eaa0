// Explains why each dark customer is dark.

part of breakers

pub type Cause =
  // They're beyond the device that had to clear a fault, so better grading wouldn't have helped.
  | fault
  // They're beyond a device that was opened by hand.
  | switched_off
  // They'd have a supply, but for devices that tripped too soon.
  | too_soon

pub data Cut {
  // The nearest open device, going toward the source.
  device: Int,
  cause: Cause,
  // Whether every open device on the way is a recloser that's waiting to try again.
  will_reclose: Bool,
}

pub data Outage { customer: Int, cut: Cut }

// The customers who have no supply now, in order, each with the reason.
export fn Simulation.outages(self) -> List<Outage> {
  // They're exactly those with no closed path to a source.
  claim result.map(outage => outage.customer)
    == range_list(0, @customers.size).filter(customer => not @has_supply(customer))

  cuts = @cuts()
  @dark_customers().map(customer => {
    cut = cuts[@customers[customer]] else panic("a dark section has an open device above it")
    Outage { customer, cut }
  })
}

// Says for each section what has cut it off, if anything has.
fn Simulation.cuts(self) -> List<Cut?> {
  claim result.size == @sites.size

  var cuts = List<Cut?>(), should_have_opened = Set<Int>()
  for at, site in @sites {
    upstream = if @network.sections[at].feed is :section(above) { cuts[above] } else { none }
    var cut = upstream
    if site.gear is some(gear) and not gear.position.conducts() {
      should_have_opened.extend(site.beaten)
      cut = Cut {
        device: at,
        cause: cause_beyond(gear.position, site.beaten, upstream),
        will_reclose: gear.position is :waiting(_) and (upstream?.will_reclose else true),
      }
    }

    if edit cut is some(found) and found.cause is :too_soon and should_have_opened.has(at) {
      found.cause = :fault
    }

    cuts.push(cut)
  }

  cuts
}

// A device that tripped too soon isn't blamed for a section that would be dark anyway.
fn cause_beyond(position: Position, beaten: [Int], upstream: Cut?) -> Cause {
  if position is :switched_off { return :switched_off }
  if beaten.is_empty() { :fault } else { upstream?.cause else :too_soon }
}

# Which Breaker Trips First
A library for a C trainer. It plays electrical faults against the relays, fuses and reclosers of a branching network, including the heat and partial timing that they remember from earlier attempts. It keeps a record of events, and says which customers were cut off because a device upstream tripped too soon.

The network is radial. A fault is three-phase or to earth, and **every earth fault is on the same phase**, so a lesson can't show earth faults on two different phases. NOTES.md has those and the other decisions.

## Build it, and run the demo
```sh
stet release breakers.stet --lib c -o out
cc -O2 -iquote out hosts/c/trainer.c out/libbreakers.a -o out/trainer
out/trainer
```
It plays seven lessons. In the fourth, an old disc relay creeps up on each of a recloser's attempts, and blacks out the substation:
```text
   4.102 s  incomer    trips: its curve gives 0.958 s, and it remembered 51%
   4.102 s  incomer    TOO SOON: it should have waited for the recloser
   …
   The clinic is dark behind the incomer: CUT OFF TOO SOON.
```
The next two are earth faults: a fallen conductor that only a sensitive element sees, and two faults that add up in a badly graded incomer, which cuts off customers whom the recloser would have brought back. In the last, the recloser is blocked for a crew on the live line, so one trip locks it out.

## Call it
out/breakers.h documents each type and function. This example uses the macros in hosts/c/shorthand.h, so compile it as above, with `-iquote hosts/c` too.
```c
#include "shorthand.h"
#include <stdio.h>

int main(void) {
  enum { FEEDER, SPUR };
  breakers_Section sections[] = {
      {.feed = SOURCE(11000), .impedance = {100, 1000}},
      {.feed = FED_BY(FEEDER), .impedance = {3500, 1600}},
  };
  breakers_Point melting[] = {{200, 100 * SECONDS}, {4000, 100 * MS}};
  breakers_Device devices[] = {
      {FEEDER, RELAY(.reset_time = 0), IEC(very_inverse, 200, 0.1), .clearing_time = 60 * MS},
      {SPUR, FUSE(.cooling_time = 15 * SECONDS), POINTS(melting), .clearing_time = 10 * MS},
  };
  int64_t customers[] = {FEEDER, SPUR};

  breakers_SimulationOrProblem made = NEW_SIMULATION(sections, devices, customers);
  if (made.kind != breakers_SimulationOrProblem_ok) return 1;
  breakers_Simulation *lesson = &made.ok;

  breakers_Fault fault = DEAD_SHORT;
  const int ok = breakers_NothingOrProblem_ok;
  if (breakers_Simulation_apply_fault(lesson, SPUR, &fault).kind != ok) return 1;
  if (breakers_Simulation_advance(lesson, 5 * SECONDS).kind != ok) return 1;

  // Prints "customer 0: cut off too soon" and "customer 1: dark anyway".
  breakers_OutageList outages = breakers_Simulation_outages(lesson);
  for (size_t i = 0; i < outages.size; i++) {
    breakers_Outage outage = outages.data[i];
    bool too_soon = outage.cut.cause == breakers_Cause_too_soon;
    printf("customer %d: %s\n", (int)outage.customer, too_soon ? "cut off too soon" : "dark anyway");
  }

  breakers_drop_OutageList(&outages);
  breakers_drop_Simulation(lesson);
}
```

| To | Call `breakers_Simulation_…` |
|-|-|
| Start a lesson | `new`, which copies what it's given |
| Move time on, by a frame or to the next event | `advance`, `next_event_at`, `clock` |
| Place and remove faults, several at once if you like | `apply_fault`, `repair_fault` |
| Work devices by hand | `open_device`, `close_device`, `replace_fuse` |
| Keep a recloser from trying again, while a crew works on the live line | `block_recloser`, `unblock_recloser` |
| Draw a section's current and earth current, its device's position, whether that's blocked, and each element's heat or timing | `reading` |
| See what happened, and who is dark and why | `events`, `dark_customers`, `outages` |

- Units are microseconds, amps, volts between phases, and milliohms. Sections and customers are known by their positions in your arrays, and a section has to come after the one that feeds it.
- For earth faults, give each section an `earth_return` of (Z0 − Z1)/3, which for a source includes its earthing resistor and is usually negative if it's solidly earthed, and set the fault's `kind`, as `EARTH_FAULT(ohms)` does. A relay or a recloser takes an `earth_curve` and a `sensitive_curve`, as in `RELAY(.earth_curve = SOME(POINTS(earth)))`, and an attempt may have its own `earth_curve`. Left at zero, these fields mean a three-phase fault and no such element.
- Impedances and a fault's resistance are `int64_t`. An earth return may be negative so long as neither part of Z0 is, and a source's Z0 isn't zero. Any other negative one is refused. Volts and a curve's amps are unsigned, so C wraps a negative one into a very large one.
- A `picked_up`, `dropped_out` or `tripped` event names its `element`, and has that element's `amps` or `progress`.
- A blocked recloser locks out when it opens after a trip, or at once if it was in a dead time. The record has `blocked` and `unblocked` events, and a device's reading has `is_blocked`. One that was blocked at a hasty trip upstream wouldn't have brought its customers back, so they aren't reported as cut off too soon.
- **A recloser upstream can still close onto the crew.** A block holds only its own recloser. If one nearer the source trips first, it makes the line live again after its dead time, so block each one on the way to the source.
- A bad setting or request comes back as a `breakers_Problem`, which `breakers_Problem_message` puts into words. But a value that's outside its type aborts the program: an unknown `kind`, or a time beyond ±`breakers_end_of_time`. So use that constant for "never", and not `INT64_MAX`.
- Free lists, messages and the simulation with `breakers_drop_…`. The result of `events` is only borrowed, until the simulation next changes.
- **Blame doesn't forecast the curves of a recloser's later attempts.** Whether a recloser would have brought its customers back goes by its curves at the hasty trip, and the dead times that it had left. Suppose that its earth element was due first, the arc needs its second dead time, and its sensitive element would beat the first attempt's slower earth curve. It would really have locked out, but its customers are reported as cut off too soon once the arc is out.
- **With several faults, blame can be wrong either way.** Whether a recloser would have saved a fuse, and whether it would have tripped before a sensitive lockout, are forecasts from one instant's currents.
- A lesson may never settle, since reclosers with short reclaim times can keep one another trying (NOTES.md). So put a time limit on a loop over `next_event_at`.
- Each event takes time in proportion to the network's size, and judging a trip can take that long again for each fault, and for each recloser that would open before anything beyond it trips. Ten faults at once on 10,000 sections play out in about 0.1 s, and a hundred on 100,000 in about 14 s. While there's an earth fault, it takes two to three times as long. A hasty trip also keeps a list of the arcs beyond each recloser that would have brought customers back, and `outages` reads those while the verdict stands.

## What's proved
- **A device trips only when one element has satisfied its own curve, on its own current.** For each trip in the record, what that element remembered, plus the time since, comes to at least what its curve gives for its current. That's the earth current for an earth or sensitive element. A recloser is on the curves for the attempts that it has used. When a current changes, an element that was timing carries over what it had earned: no more, and at most a billionth of its curve less. The first element to run out makes the trip, and a tie goes to sensitive, then earth. `advance` leaves no device untripped once any of its elements has run out.
- **No element trips at a current whose curve time is "never",** which is `end_of_time`, whatever it remembers. At that current it keeps its progress, and gains none.
- **What a sensitive trip opens stays open until it's closed by hand.** From that trip until the record shows it closed by hand, the device is opening or locked out. A device that has locked out stays so until `close_device` is called on it.
- **A recloser never closes by itself while it's blocked.** The record never shows one reclosing between a block and the next unblock, and one that's blocked when it opens after a trip locks out. Blocking one in its dead time locks it out, with the block and then the lockout in the record. Otherwise neither request moves any device. Every recloser starts unblocked, only those two requests change that, and a `reading` says which it is. A fuse or a relay is never blocked.
- **A blown fuse stays blown** until that fuse is replaced, and a fuse that has melted can only end up blown. A device that's opened by hand stays open until a call of `close_device`.
- **A recloser never exceeds its allowed attempts** between one `reclaimed` event and the next, and doesn't reclaim while it's open or any element is timing.
- **The customers reported dark are exactly those with no closed path to a source,** in `dark_customers`, in `outages` and in a `reading`'s `is_live`.
- **A customer is reported as cut off too soon only if the devices nearer the faults would have left them lit, or brought them back by reclosing.** That's proved of a simple forecast, which can differ from what would really have happened (see the limits below).
  - The forecast opens the timing devices that are nearest the faults, until none is timing. A device counts as timing if any of its elements would open it in the end. But a fuse doesn't while it's slow, and a sensitive element upstream of it counts as timing. That "slow" means just the currents at which its curve gives more than 60 s is only tested.
  - It starts from the instant when the customer's nearest open device tripped. If they were already dark then, it starts from the network as it is now, with the hasty devices closed.
  - Every dark customer is reported that way, unless a device on their path had to trip, should have tripped, is switched off, or was already open at a hasty trip.
- **A recloser that should have tripped counts as bringing its customers back** exactly while all of these hold. They're then judged on the network as it is now, like those who were already dark.
  - Every fault that was live beyond it at the hasty trip was an arc, and the record shows each going out by itself. A repair doesn't count.
  - At that trip, it had an attempt left whose dead time was long enough for each arc, with no endless dead time up to then.
  - At that trip, it wasn't blocked, or opening on a sensitive trip.
  - If it has a sensitive element and one of the arcs was to earth, another element had tripped it, or was due to first at the currents of that instant, with no device beyond it due to be open earlier.
  - It's closed now.
- **A fuse that should have blown counts as saved** exactly while a recloser between it and the hasty device meets all of those conditions, and met these two at the hasty trip. Its customers are then judged on the network as it is now.
  - The recloser was due to be open strictly before any device beyond it had tripped or was due to. Devices that were open already, or would never open, are left out.
  - Its very next dead time was long enough for each arc beyond it.
- **A trip that never opens anything has no bearing on who is reported as cut off too soon.** Above, only a trip that has opened its device, or is going to, counts as one.
- **`new` accepts every valid network and setting, and nothing else.** Each section is fed by an earlier one, or by a source with a voltage, a Z1 and a Z0. No part of any Z1 or Z0 is negative. Devices and customers are on sections that are there, with at most one device on each. No delay is negative, and no dead time or reclaim time is zero. Each curve, of any element, has one or more points, with currents that don't fall and times that don't rise, all above zero. An IEC curve has a pickup, any high set is above that and takes some time, and its formula's times are above zero and fit on the clock.
- With no earth fault, the currents that are worked out have no earth current.
- A request that's refused changes nothing. The claims on moving the clock, placing or repairing a fault, working a device and blocking or unblocking a recloser say exactly when each is accepted.
- The settings never change. The record only grows, and is in order of time.
- No index is out of range, and no whole number overflows.

The proofs take the currents, and the time that a curve gives for one, as the library works them out. They cover calls that return.

**The limits of the forecast.** It isn't proved that a customer who's reported as cut off too soon would really have had a supply with better grading, or with the hasty devices slowed. The forecast leaves out these, and REVIEWS.md has examples of the last two:
- how the currents would have changed as devices cleared other faults. Whether a recloser would have saved a fuse, or tripped before its sensitive element, goes by one instant's currents
- what a hasty recloser's earlier trips had done to the devices beyond it. Only its last trip is judged
- what a recloser would have met on closing again, such as a fault that it can't see, or a sensitive trip on a later attempt
- a block or a new fault that came after the hasty trip.

It can err the other way too. With several faults, or an unblock just after the hasty trip, a customer whom a recloser would have brought back may be reported as dark for `fault`. So is one beyond a relay that a recloser would have outrun, or beyond a fuse that only a later dead time would have saved.

**The header disagrees.** A release's breakers.h puts the eight claims that begin `every method` or `every pub method` under "stated in the Stet source, and not proved". One is that a blown fuse stays blown. Stet proves those for each method in turn, and the header doesn't credit that to the type. `stet prove breakers.stet --list-claims` shows each one's verdict for each method, and `stet release` builds nothing if any fails.

## What's only tested
- Fault currents of both kinds, alone and mixed, against mesh analysis, with sources of different voltages, sections of no impedance, and negative earth returns down to a Z0 of zero.
- That a lesson with no earth fault plays the same way whatever its earth settings, by playing lessons with and without them.
- That a lesson in which nothing is blocked plays as it did before there were blocks, by the model's lessons that have none and the demo's first five. That a blocked recloser times and reclaims like any other, by the model's lessons that have blocks.
- Reading a time off a curve, the currents at which that's "never", how fast a device cools or unwinds, and that the IEC formula's times fit for usual pickups and multipliers.
- That each device is given the right current at the right time, that each verdict starts from what was live at that instant, the lengths of clearing, dead and reclaim times, which currents hold a reclaim off, each element's pickups and dropouts, and when an arc goes out. Generated lessons are compared with a model that counts every microsecond, on the order, time and values of every event, and on every reading and outage.
- That a verdict stands until its device next trips, which of `fault` and `switched_off` is given when both apply, and `will_reclose`.
- That grading is a fair way to lay blame. In generated storms of three-phase faults, a search has to find other devices to open that leave each blamed customer lit.
- That after a single fault of either kind, the customers reported as cut off too soon are just the dark ones who end up lit when it's played again with perfectly graded devices, or whose fuse is saved by one trip of a recloser when the devices upstream of that are slowed. For an earth fault, that's tried with reclosers that keep the same curves on every attempt. For a three-phase one, it's also tried with some reclosers blocked beforehand.
- That with several arcs, a recloser that's counted on wouldn't have made a sensitive trip first, by playing them again without the hasty relay.
- That after a single earth fault, a trip is too soon for just the nearest device that would trip on its own, leaving out a fuse that needs more than 60 s beyond a sensitive element that would trip.
- That a device which never opens changes nothing else in an outage, by playing lessons with and without it.
- That slicing time differently changes nothing.
- The C interface, by hosts/c/tests.c.

Seven checks of the library's own working, such as that a current is finite and that no deadline is in the past, are made at run time. If one failed, or memory ran out, the program would abort, unless the call was inside `breakers_TRY`.

# Which Breaker Trips First
This is a library for a training program that's written in C. It shows trainees why a fault on one branch sometimes blacks out a whole substation. You give it a branching network with its relays, fuses and reclosers, and you put faults on it. It works out the currents and plays each device against its curve, counting the heat or timing that's left from earlier attempts. It then gives you a record of events, and says who is dark and why.

## What "cut off too soon" means
When protection is well graded, the device nearest a fault clears it, and everyone else keeps their supply. A trip is *too soon* if a device further upstream gets there first, when waiting would have left its own section live. Such a device is called *hasty*.

A customer is *cut off too soon* if they're dark only because of hasty devices. The devices nearer the faults would have left them lit, or a recloser would have brought them back once an arc had gone out. Any other dark customer is dark for a `fault`, or is `switched_off`. NOTES.md has the exact rules.

## Build it and play a lesson
These commands build the library and run the demo, which plays seven lessons on a rural substation.
```sh
stet release breakers.stet --lib c -o out
cc -O2 -iquote out hosts/c/trainer.c out/libbreakers.a -o out/trainer
out/trainer
```
Here is a lesson of your own, in which a feeder's relay is quicker than the fuse on its spur. Save it as lesson.c.
```c
#include "shorthand.h"
#include <stdio.h>

int main(void) {
  enum { FEEDER, SPUR };
  breakers_Section sections[] = {
      [FEEDER] = {.feed = SOURCE(11000), .impedance = {100, 1000}},
      [SPUR] = {.feed = FED_BY(FEEDER), .impedance = {3500, 1600}},
  };
  breakers_Point melting[] = {{200, 100 * SECONDS}, {4000, 100 * MS}};
  breakers_Device devices[] = {
      {FEEDER, RELAY(.reset_time = 0), IEC(very_inverse, 200, 0.1), .clearing_time = 60 * MS},
      {SPUR, FUSE(.cooling_time = 15 * SECONDS), POINTS(melting), .clearing_time = 10 * MS},
  };
  int64_t customers[] = {FEEDER, SPUR};

  breakers_SimulationOrProblem made = NEW_SIMULATION(sections, devices, customers);
  if (made.kind != breakers_SimulationOrProblem_ok) return 1;
  breakers_Simulation *lesson = &made.ok;

  breakers_Fault fault = DEAD_SHORT;
  const int ok = breakers_NothingOrProblem_ok;
  if (breakers_Simulation_apply_fault(lesson, SPUR, &fault).kind != ok) return 1;
  if (breakers_Simulation_advance(lesson, 5 * SECONDS).kind != ok) return 1;

  breakers_OutageList outages = breakers_Simulation_outages(lesson);
  for (size_t i = 0; i < outages.size; i++) {
    breakers_Outage outage = outages.data[i];
    bool too_soon = outage.cut.cause == breakers_Cause_too_soon;
    printf("customer %d: %s\n", (int)outage.customer, too_soon ? "cut off too soon" : "dark anyway");
  }

  breakers_drop_OutageList(&outages);
  breakers_drop_Simulation(lesson);
}
```
```sh
cc -O2 -iquote out -iquote hosts/c lesson.c out/libbreakers.a -o out/lesson
out/lesson
```
It prints these two lines, since the fuse would have cut off only the spur.
```text
customer 0: cut off too soon
customer 1: dark anyway
```

## Call it from your trainer
The header out/breakers.h documents each type and function, and hosts/c/shorthand.h has the example's macros.

| To | Call `breakers_Simulation_…` |
|-|-|
| Start a lesson | `new`, which copies what it's given |
| Move time on, by a frame or to the next event | `advance`, `next_event_at`, `clock` |
| Place and remove faults, several at once if you like | `apply_fault`, `repair_fault` |
| Work devices by hand | `open_device`, `close_device`, `replace_fuse` |
| Keep a recloser from trying again, while a crew works on the live line | `block_recloser`, `unblock_recloser` |
| Draw a section's currents, and its device's position and progress | `reading` |
| See what happened, and who is dark and why | `events`, `dark_customers`, `outages` |

- The units are microseconds, amps, volts between phases, and milliohms. Sections and customers are known by their positions in your arrays, and a section has to come after the one that feeds it.
- For earth faults, give each section an `earth_return` of (Z0 − Z1)/3. A source's includes its earthing resistor, and is usually negative if it's solidly earthed. A relay or a recloser may have an `earth_curve`, and a `sensitive_curve` for the few amps of a fallen conductor. Fields that you leave at zero mean a three-phase fault and no such curve.
- A bad setting or request comes back as a `breakers_Problem`, which `breakers_Problem_message` puts into words.
- Free lists, messages and the simulation with `breakers_drop_…`. The result of `events` is only borrowed, until the simulation next changes.

**A recloser upstream can still close onto a crew.** A block holds only its own recloser. If one nearer the source trips first, it makes the line live again after its dead time, so block each one on the way to the source.

**A value that's outside its type aborts the program.** That means an unknown `kind`, or a time beyond ±`breakers_end_of_time`, so use that constant for "never", and not `INT64_MAX`. Volts and a curve's amps are unsigned, so C silently turns a negative one into a very large one.

## Limits
- The network is radial. It may have several sources, but each section has one feed, so a lesson can't back-feed a branch.
- A fault is three-phase or to earth, and every earth fault is on the same phase.
- A section holds one fault, so you have to repair it in order to change it. That lets the relays drop out, even if the new fault comes in the same instant, and one with no reset time starts its curve again.
- A lesson may never settle, so put a time limit on a loop over `next_event_at`. If two permanent faults each hide the other from a recloser for its whole reclaim time, the reclosers keep earning fresh attempts, as real ones would, and the record keeps growing.
- Each event takes time in proportion to the network's size. Judging a trip can take that long again for each fault, and for each recloser that would open before anything beyond it trips. Ten faults on 10,000 sections play out in about 0.1 s, and a hundred on 100,000 in 5 to 15 s, depending on the machine. Earth faults take two to three times as long.

Blame is a forecast from the instant of the hasty trip, so it can differ from what would really have happened.
- With several faults, it can be wrong either way. Whether a recloser would have saved a fuse, or tripped before its sensitive element, goes by that instant's currents, which would have changed as other faults were cleared.
- It doesn't follow what a recloser would have met on closing again, such as a fault that it can't see, or a sensitive trip on a later attempt. A customer may be reported as cut off too soon, though either would have left them dark.
- A block, an unblock or a new fault after the hasty trip doesn't change that trip's verdict. A new fault only counts for the customers whom NOTES.md says are judged on the faults as they are now, or once it trips a device.
- Only a hasty recloser's last trip is judged, whatever its earlier ones did to the devices beyond it.
- A customer is dark for a `fault` if they're beyond a relay that a recloser would have outrun, or a fuse that only a later dead time would have saved.

## What's proved
The compiler proves these for every call that returns. The proofs take the currents, and the time that a curve gives for one, as the library works them out.
- **A device trips only when one element has satisfied its own curve, on its own current,** and never at a curve time of "never". When a current changes, a timing element keeps what it had earned, to within a billionth of its curve, and gains nothing. The first element to run out makes the trip, and `advance` leaves no such device untripped.
- **A blown fuse stays blown** until it's replaced. A device that has locked out, or was opened by hand, stays open until it's closed by hand.
- **A recloser never exceeds its allowed attempts** between one reclaim and the next, and doesn't reclaim while it's open or timing.
- **A recloser never closes by itself while it's blocked, or after a sensitive trip.** It locks out instead. Only a request blocks or unblocks it, and that moves no device, except to lock out one that's blocked in its dead time.
- **The customers reported dark are exactly those with no closed path to a source,** in `dark_customers`, in `outages` and in a `reading`.
- **A customer is reported as cut off too soon only if the forecast leaves them lit, or brings them back by reclosing.** Every dark customer who meets the conditions in NOTES.md is reported that way, and a trip that never opens anything has no bearing on it. It isn't proved that they would really have had a supply.
- **`new` accepts every valid network and setting, and nothing else.** The claims also say exactly when each request is accepted, and one that's refused changes nothing.
- The settings never change, and the record only grows, in order of time.
- With no earth fault, the currents that are worked out have no earth current.
- No index is out of range, and no whole number overflows.

The header lists eight claims that begin `every method` or `every pub method` as "not proved", because they're proved for each method in turn. `stet prove breakers.stet --list-claims` shows each verdict, and `stet release` builds nothing if one fails.

## What's only tested
- Fault currents of both kinds are compared with a separate solver, which uses mesh analysis.
- Worked examples check the time that a curve gives, the currents at which that's "never" or a fuse takes over 60 s, and how fast a device cools or unwinds. Generated ones check that usual IEC settings are accepted.
- Generated lessons are compared with a slow model that counts every microsecond, on every event, reading and outage. That checks that each device gets the right current at the right time, and that each verdict starts from what was live at its instant and then stands. It also checks pickups and dropouts, every delay, when an arc goes out, the choice between `fault` and `switched_off`, and `will_reclose`.
- Replays check that the forecast is fair. A single fault is played again with perfect grading, or with the hasty devices slowed, and has to light just the customers who were cut off too soon. For an earth fault, that's mostly tried with reclosers that keep the same curves on every attempt. In storms of three-phase faults, a search has to find some way to leave each of those customers lit.
- Pairs of lessons check that slicing time differently changes nothing, and that nor do earth settings without an earth fault, or a device that never opens.
- The script test/hosts.sh checks the C interface, the demo's output and the example above.

The library also makes seven checks of its own working as it runs, such as that a current is finite. If one failed, or memory ran out, the program would abort, unless the call was inside `breakers_TRY`.

# Notes

## Rules that must always hold
1. A device trips only when one element has satisfied its own curve, on its own current, counting the heat or timing that it remembers. A curve time of "never" can't be satisfied.
2. A blown fuse stays blown until it's replaced.
3. A recloser never exceeds its allowed attempts.
4. The customers reported dark are exactly those with no closed path to a source.
5. A customer is reported as cut off too soon only if the devices nearer the faults would have left them lit, or brought them back by reclosing. After a single fault, they'd have been lit with perfect grading, or with just the hasty devices slowed. Those are slowed from the judged trip on, and include any that would have tripped too soon in their place. That's judged without forecasting the curves of a recloser's later attempts, or a later block.
6. A lesson plays out the same way however the trainer slices its time.
7. A request that's refused changes nothing.
8. A trip that never opens anything changes no customer's cause, whatever its verdict was.
9. Every valid network and setting is accepted, and gives the right currents. There's no limit on a curve's points, a recloser's attempts, the length of a delay or the size of an impedance.
10. What a sensitive trip opens stays open until it's closed by hand.
11. Earth settings have no effect on a lesson with no earth fault.
12. A recloser never closes by itself while it's blocked.

## Other rules

### Valid settings
- Each section is fed by an earlier one, or by a source whose voltage, Z1 and Z0 aren't zero. No part of any Z1 or Z0 is negative, and nor is a fault's resistance.
- Devices, customers and faults are on sections that are there. A section has at most one device.
- No delay is negative, and no dead time or reclaim time is zero.
- A curve of points has one or more, with currents that don't fall and times that don't rise, all above zero. An IEC curve has a pickup, any high set is above that and takes some time, and its formula's times are above zero and fit on the clock.

### Currents
- A three-phase fault has its resistance in each phase, and doesn't touch earth. An earth fault joins one phase to earth through its resistance. Dead shorts share current as if each had the same tiny resistance.
- Live faults of both kinds make one circuit, of three phase wires and the earth return. A section's current is the largest of its three phases', and its earth current is the one in its earth return. Customers' load current is left out, as is usual in a fault study.

### Timing and tripping
- Every device opens all three phases. Its phase element times on the section's current, and an earth element or a sensitive element times on the earth current.
- Each element has its own progress. The first to run out trips the device. In a tie, sensitive comes before earth, and earth before phase. One that runs out while the breaker is already opening trips nothing.
- Each element picks up and drops out by itself, and one device's are recorded in the order phase, earth, sensitive. None is recorded from when the device trips or is opened until it closes again. An element that a device lacks reads as at rest.
- A current whose curve time is T uses up 1/T of the curve in each unit of time. Currents are rounded to the nearest amp, T to the nearest microsecond, and trips up to the next one. When T changes, the share that's been used is rounded down to a billionth. That may cost a microsecond (or more, if T is many minutes), and so break an exact tie.
- At a current whose curve time is `end_of_time`, an element picks up and keeps its progress, without gaining any. It has no trip due, even if it's fully timed, and it holds a reclaim off.
- Below its pickup, a fuse cools exponentially, and any other element unwinds steadily by its device's reset time, whatever current still flows. A device that has tripped remembers that too, so it's quicker if it's closed again soon.
- Devices that fall due in the same microsecond all act, and are recorded in the order of their sections. So a relay that runs out just as the fuse below it clears still trips.

### Reclosers
- An attempt uses its own earth curve if it has one, and otherwise the device's. If only an attempt has one, the earth element times during that attempt alone. The sensitive curve is the same throughout, and all elements share one count of attempts.
- A recloser locks out when it opens if its trip was sensitive, it's blocked, or its next dead time would never end. That's so whatever attempts it has left, and its count stays as it was.
- It gets its attempts back only after it has been closed, live and below the pickup of every curve of every element for its whole reclaim time.
- Closing it by hand, even in a dead time, neither uses an attempt nor gives one back. So once they're all used, it trips once and locks out again.
- Every recloser starts unblocked, and only unblocking ends a block. Either request is accepted in any position, even while it's opening. A blocked recloser times, trips, reclaims and is worked by hand like any other.
- Blocking a recloser in its dead time locks it out at once, and the record has the block and then the lockout. Otherwise neither request moves any device, so unblocking doesn't bring that dead time back.
- Blocking a recloser that's blocked is refused, and so is unblocking one that isn't. A section with a fuse, a relay or no device is refused as having no recloser. A recloser with no attempts can still be blocked.

### Which trips are too soon
- The graded forecast opens the timing devices that are nearest the faults, until none is timing. A trip is too soon if that leaves its section live.
- A device counts as timing if any of its elements would open it in the end, however slowly. So backing up a device that can't see the fault isn't too soon. Nor is backing up one that will never open, because its clearing time, or its curve's time at that current, is `end_of_time`.
- But a fuse doesn't count as timing while its curve gives more than 60 s at its current, and a sensitive element upstream of it counts as timing. That goes by the curve, however hot the fuse is, and is decided again each time that the forecast opens a device.
- A fuse-saving trip is too soon, though a recloser's fast curve is meant to beat the fuse. Its healthy customers are reported that way, with `will_reclose`.
- A verdict stands while its device stays open.

### Each dark customer's cause
- A dark customer is cut off too soon unless they're beyond a device that had to trip (even if it's still opening), should have tripped, or was opened by hand.
- Of the open devices that had to trip or were opened by hand, the one nearest the customer gives the cause. So a customer behind a blown fuse is dark for `fault`, even if the incomer is switched off too. With no such device, a customer beyond one that should have tripped is dark for `fault`.
- A recloser that should have tripped stops counting against the customers beyond it while all of these hold.
  - Every fault that was live beyond it at the hasty trip was an arc, and has since gone out by itself. Repairing one doesn't count, and nor does a later arc in its place.
  - At that trip it had an attempt left whose dead time is at least as long as each of those arcs needs, whatever its curves. Attempts from a dead time that would never end onward don't count.
  - At that trip it wasn't bound to lock out, by being blocked, or by opening on a sensitive trip, even for an earth fault that had gone by then.
  - If it has a sensitive element, and an earth fault was live beyond it at that trip, then its phase or earth element had tripped it, or was due to trip it first at the currents of that instant, with no device beyond it due to be open earlier than that trip. If no element was due, neither was first. A device that's open already, or would never open, isn't due to be open.
  - It is closed. If it tripped too, that means once it has closed again.
- A fuse that should have blown is saved, and stops counting, while a recloser between it and the hasty device meets all of those conditions, and these as well.
  - At the hasty trip's instant and currents, the recloser was due to be open strictly before any device beyond it had tripped or was due to. That leaves out a device that was open already or would never open, but not a slow fuse.
  - Its very next dead time was at least as long as each arc beyond it needs.
- A customer beyond a device that has stopped counting is judged on the faults as they are now, including any that struck later. So is one who was already dark at a hasty trip, behind a device that has closed since. They're cut off too soon only if the graded forecast leaves them lit, with the hasty devices closed.

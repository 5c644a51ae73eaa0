# Notes

## Open questions
1. In rule 5, how much counts as "just the hasty devices slowed"? A saved fuse is forecast from the hasty trip's instant, as the ticket says, so for now the rule is read in these two ways.
   - They're slowed from that trip on. If a hasty recloser's earlier trips left the recloser below it partly timed, or on a quicker curve, then slowing it from the start might have let the fuse blow.
   - They include any device above the saving recloser that would have tripped too soon in their place, though it never had the chance.

## Rules that must always hold
1. A device trips only when one element has satisfied its own curve, on its own current, counting the heat or timing that it remembers.
2. A blown fuse stays blown until it's replaced.
3. A recloser never exceeds its allowed attempts.
4. The customers reported dark are exactly those with no closed path to a source.
5. A customer is reported as cut off too soon only if the devices nearer the faults would have left them lit, or brought them back by reclosing. After a single fault, they'd have been lit with perfect grading, or with just the hasty devices slowed. That's judged without forecasting the curves of a recloser's later attempts, or a later block.
6. A lesson plays out the same way however the trainer slices its time.
7. A request that's refused changes nothing.
8. A trip that never opens anything changes no customer's cause, whatever its verdict was.
9. Every valid network and setting is accepted. There's no limit on a curve's points, a recloser's attempts, the length of a delay or the size of an impedance.
10. What a sensitive trip opens stays open until it's closed by hand.
11. A lesson with no earth fault plays the same way whatever its earth settings.
12. A recloser never closes by itself while it's blocked.
13. A lesson in which nothing is blocked plays as it would if reclosers couldn't be blocked.
14. Every impedance that's accepted gives the right currents.
15. No element trips at a current whose curve time is "never".

## Other rules
- Networks are radial. There may be several sources, but each section has one feed, so a lesson can't back-feed a branch.
- A fault is three-phase or to earth. A three-phase fault has its resistance in each phase, and doesn't touch earth. An earth fault joins one phase to earth through its resistance, and it's always the same phase.
- Live faults of both kinds make one circuit, of three phase wires and the earth return. A section's current is the largest of its three phases', and its earth current is the one in its earth return. Customers' load current is left out, as is usual in a fault study.
- Every device opens all three phases. Its phase element times on the section's current. A relay or a recloser may also have an earth element and a sensitive element, which time on the earth current.
- Each element has its own progress, which unwinds by the device's reset time. The first to run out trips the device. In a tie, sensitive comes before earth, and earth before phase. One that runs out while the breaker is already opening trips nothing.
- Each element picks up and drops out by itself, and one device's are recorded in the order phase, earth, sensitive. None is recorded from when the device trips or is opened until it closes again. An element that a device lacks reads as at rest.
- An attempt uses its own earth curve if it has one, and otherwise the device's. If only an attempt has one, the earth element times during that attempt alone. The sensitive curve is the same throughout, and all elements share one count of attempts.
- A sensitive trip locks a recloser out, whatever attempts it has left, and its count stays as it was.
- A current whose curve time is T uses up 1/T of the curve in each unit of time. Currents are rounded to the nearest amp, T to the nearest microsecond, and trips up to the next one.
- At a current whose curve time is `end_of_time`, an element picks up and keeps its progress, without gaining any. It has no trip due, even if it's fully timed, and it holds a reclaim off.
- A change of curve time may cost a microsecond (or more, if T is many minutes), and so break an exact tie, since the share that's been used is rounded down to a billionth.
- Below its pickup, a fuse cools exponentially and a relay unwinds steadily, whatever current still flows. A device that has tripped remembers that too, so it's quicker if it's closed again soon.
- Devices that fall due in the same microsecond all act, and are recorded in the order of their sections. So a relay that runs out just as the fuse below it clears still trips.
- A trip is too soon if its section would have stayed live, had the timing devices nearest the faults opened first. A device counts as timing if any of its elements would open it in the end. Backing up a device that can't see the fault isn't too soon. Nor is backing up one that will never open, because its clearing time, or its curve's time at that current, is `end_of_time`.
- A fuse doesn't count as timing while its curve gives more than 60 s at its current, and a sensitive element upstream of it counts as timing. That goes by the curve, however hot the fuse is, and is decided again each time that the forecast opens a device. Otherwise a backup should wait for any device that would open in the end, however slowly.
- A fuse-saving trip is too soon, though a recloser's fast curve is meant to beat the fuse. Its healthy customers are reported that way, with `will_reclose`.
- A trip is judged on the network and the faults as they are at that instant, so a later block or unblock changes nothing. The verdict stands while the device stays open. A later fault doesn't change it, even one on the customer's own section, though it counts for the customers who are judged on the faults as they are now (below).
- A customer isn't counted as cut off too soon if they're also beyond a device that had to trip (even if it's still opening), should have tripped, or was opened by hand.
- A recloser that a hasty device should have waited for stops counting against the customers beyond it while all of these hold. A relay never stops counting, since it doesn't come back by itself.
  - Every fault that was live beyond it at the hasty trip was an arc, and has since gone out by itself. Repairing one doesn't count, and nor does a later arc in its place.
  - At that trip it had an attempt left whose dead time is at least as long as each of those arcs needs, whatever its curves. Attempts from a dead time that would never end onward don't count.
  - If it has a sensitive element, and an earth fault was live beyond it at that trip, then its phase or earth element had tripped it, or was due to trip it first at the currents of that instant, with no device beyond it due to be open earlier than that trip. If no element was due, neither was first. A device that's open already, or would never open, isn't due to be open.
  - It wasn't already opening on a sensitive trip, even for an earth fault that had gone by then. It was bound to lock out, so rule 5 forbids the blame.
  - It wasn't blocked at that trip, since it would have locked out, and rule 5 forbids that blame too. Blocking or unblocking it afterward makes no difference.
  - It is closed. If it tripped too, that means once it has closed again.
- A fuse that a hasty device should have waited for stops counting against its customers while a recloser between the two meets all of those conditions, and these as well. The record is the same either way, and a fuse-saving trip is still too soon.
  - At the hasty trip's instant and currents, the recloser was due to be open strictly before any device beyond it had tripped or was due to. That leaves out a device that was open already or would never open, but not a slow fuse.
  - Its very next dead time was at least as long as each arc beyond it needs.
- A customer beyond such a recloser or fuse is judged on the faults as they are now. So is one who was already dark at a hasty trip, behind a device that has closed since. They're cut off too soon only if they'd be lit with the hasty devices closed and the timing devices nearest the faults opening first.
- Of the open devices that had to trip or were opened by hand, the one nearest the customer gives the cause. So a customer behind a blown fuse is dark for `fault`, even if the incomer is switched off too. With no such device, a customer beyond one that should have tripped is dark for `fault`.
- A recloser gets its attempts back only after it has been closed, live and below the pickup of every curve of every element for its whole reclaim time. Closing it by hand gives none back, so once they're all used it trips once and locks out again.
- Reclosers may keep trying for ever, as real ones would. If two permanent faults each hold the other's current below a recloser's pickup for its whole reclaim time, the reclosers keep earning fresh attempts, and the record grows for as long as the lesson is played.
- A recloser may be closed by hand during its dead time, which uses no attempt. One whose next dead time would never end locks out instead.
- Every recloser starts unblocked, and only unblocking ends a block. Either request is accepted in any position, even while it's opening. A blocked recloser times, trips, reclaims and is worked by hand like any other.
- A recloser that's blocked when it opens after a trip locks out, whatever attempts it has left, and its count stays as it was.
- A block holds only its own recloser. One upstream that trips first still closes again, onto the crew.
- Blocking a recloser in its dead time locks it out at once, and the record has the block and then the lockout. Unblocking closes nothing, and doesn't bring that dead time back.
- Blocking a recloser that's blocked is refused, and so is unblocking one that isn't. A section with a fuse, a relay or no device is refused as having no recloser. A recloser with no attempts can still be blocked.
- Dead shorts share current as if each had the same tiny resistance.

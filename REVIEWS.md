# Reviews

## 2027-01-08, after blocking was added
Two bugs were found, neither in blocking. All of this was run on the C release, from a caller that isn't committed.

### What was tried
- The ticket's six cases, README.md's example and the demo. All are right.
- 130,000 networks with mixed faults, zero impedances and the largest ones, against a separate solver with 150 digits. Every current is right to the nearest amp.
- 27,000 lessons with IEC and sloping curves, remembered heat, hand operations and blocks, against a separate account of each timer, dead time, reclaim, arc and dark customer. Each was also played in other slices of time. All agree.
- 96,000 lessons with extreme settings and bad requests, with the caller's arrays wiped after `new`. None aborted.
- Over 700,000 lessons with one to three faults, each played again with perfectly graded devices. With one fault, the blame always agrees. With several it sometimes doesn't, as in bug 1 and questions 3 to 5.
- Speed on random trees: 1,000 faults on 10,000 sections take 0.4 s, and 100 on 100,000 take 2 s.

Each case below starts from this network, at 11,000 V, with customer N on section N. Clearing times are 50 ms, and nothing remembers heat or timing. Faults are three-phase dead shorts at 0 s, and arcs need 200 ms dead, unless it says otherwise. "Hasty" means that the relay's time is 30 ms.

| Section | Fed by | Reactance | Device |
|-|-|-|-|
| 0 | the source | 1 ohm | A relay: 800 A, 1 s |
| 1 | 0 | 1 ohm | A recloser: 400 A, 100 ms. Dead times of 1 s and 5 s, each with the curve 400 A, 400 ms. Reclaim time 30 s |
| 2 | 1 | 2 ohms | A fuse: 100 A, 200 ms |

### Bugs
**1. A customer is reported as cut off too soon, though their recloser's first trip would have been a sensitive lockout.**
- Input: the relay is hasty. The recloser's first curve is 400 A, 400 ms, and it has a sensitive curve of 5 A, 5 s. Put an earth arc of 200 ohms on section 1 and a three-phase arc on section 2, and advance 60 s.
- Right answer: customer 1 is dark for `fault`. With the relay at 1 s, the fuse blows at 250 ms, before the recloser's phase element runs out. Its sensitive element then trips at 5 s, and it locks out with no attempt used. So the nearer devices neither leave customer 1 lit nor bring them back, and NOTES.md's rule 5 forbids the blame. That rule only excuses later attempts' curves, and no later attempt or block comes into this.
- What it did: `outages` gives customer 1 `too_soon`. That does follow NOTES.md's narrower line on which element was due first "at the currents of that instant", so that line and rule 5 disagree.

**2. A curve whose time is "never" trips, if the element remembers any timing.**
- Input: the relay's time is `end_of_time`. The recloser has one attempt, with a dead time of 1 s and the curve 400 A, `end_of_time`. Its reset time is `end_of_time` too, so it never forgets. Put a permanent fault on section 1, and advance an hour.
- Right answer: it recloses at 1.15 s and stays closed, and `next_event_at` is then none, as it is with a reset time of zero. README.md and the header say that this constant means "never", and NOTES.md says that a device with that curve time "will never open".
- What it did: it tripped at 1,154.07 s and locked out, and customers 1 and 2 went dark. With an ordinary reset time of 10 s, `next_event_at` gives 115,292,150,461,834,698 µs, about 3,650 years. A trainer that steps to the next event jumps there, and the recloser trips.

### For the owner to decide
Each of these follows a rule or a limit in README.md or NOTES.md, but could teach a trainee the wrong thing.
1. **A block just after a hasty trip** (NOTES.md's open question). With a hasty relay, an arc on section 1 and a block at 500 ms, customers 1 and 2 are `too_soon`. With the relay at 1 s, the recloser locks out and they're dark anyway.
2. **An unblock just after one.** The relay is at 120 ms, the recloser is blocked, and there's an arc on section 1. Unblock it at 130 ms, while it's opening. The record shows it reclosing at 1.15 s with the arc out, and only the relay is open, yet customers 1 and 2 stay dark for `fault`.
3. **Blame doesn't follow a recloser that closes onto a fault that it can't see.** Take away the fuse, and give the recloser a pickup of 2,000 A on every curve. Put an arc on section 1 and a permanent fault on section 2. With a hasty relay, customer 0 is `too_soon`. With the relay at 1 s, it has to trip at 2.15 s, and customer 0 is dark anyway.
4. **Some customers who were cut off too soon are reported as dark for `fault`.** The recloser's first curve is 400 ms. Put an arc of 5 ohms on section 1 and a permanent fault on section 2. With the relay at 1 s, the fuse blows and the recloser brings customer 1 back. With a hasty relay, customer 1 is dark for `fault`, which the header describes as "better grading would have cut them off too, and not brought them back".
5. **A verdict only weighs the faults of its own instant.** After a hasty trip for a fault on section 2, put a permanent fault on section 0: customers 0 and 1 stay `too_soon`. In the replays, a hasty recloser's first trip also put out arcs that would have cut their customers off for good, and its last trip was then blamed for those customers.
6. **Lessons that never settle.** The one in breakers.tests is still reclosing after an hour, so its record grows with however far the trainer advances.
7. **`advance(INT64_MAX)` aborts the trainer,** where other bad spans are refused.

The limit on later attempts' curves behaves as README.md says, and the owner has already accepted it.

## 2027-01-09, a second look at the same code
No new bug was found, and the two above are still open. All of this was run on the C release, from callers that aren't committed.

### What was tried
- 400,000 lessons with faults of both kinds, repairs, hand operations, blocks and many ties. Each was played four more times: with its sections renumbered and its devices shuffled, with its sections cut in two, beside another substation that had a lesson of its own, and on a network that had been used and put right, up to 18,000 years earlier. The events, currents, positions and outages were the same after every step.
- 600 feeders of 500 to 5,000 sections, at 400 V to 132 kV, with up to 60 mixed faults, against a separate three-wire solver. Every current is right to the nearest amp.
- The C boundary: four threads with a lesson each, junk in unused fields, null empty arrays, NaN and infinite multipliers, and a host with other rounding modes and floating-point traps. `breakers_TRY` survives running out of memory at 130 limits, and valgrind finds no leak or bad read. The header compiles as C99 to C2x and as C++, and the archive links into a shared object.
- The two versions of the demo from just before blocking. Both still compile, and print what they did.
- A million sections in one line, a curve of 100,000 points, a recloser with 20,000 attempts, and 5,000 fuses that melt together. Each plays in under 2 s. A lesson doesn't slow down over 200,000 faults in turn.

### For the owner to decide
These go on from the list above, on the same network. Each follows a rule or a limit in README.md, NOTES.md or the header.

8. **A customer whose fuse was saved is dark for `fault`, with just one fault.** The relay is at 120 ms, and there's an arc on section 2. The recloser trips at 100 ms, the arc goes out with the fuse whole, and the recloser closes at 1.15 s. Only the relay is open, yet customer 2 stays dark for `fault`. With the relay at 1 s, they're lit from 1.15 s. NOTES.md says that a fuse never stops counting, but README.md only warns of this error "with several faults, or an unblock". Lightning on a fused spur is the demo's first lesson, so trainees are likely to meet it.
9. **A sensitive trip is blamed for not waiting 45 minutes for a fuse.** Give the recloser a sensitive curve of 5 A, 5 s, and the fuse the points 20 A, 1 hour and 100 A, 200 ms. Put a permanent earth fault of 300 ohms on section 2, which draws 21 A. The lockout at 5.05 s is recorded as too soon, and customer 1 is `too_soon`. The fuse would have taken 2,675 s, with a live conductor on the ground. That's NOTES.md's "however slowly". The demo's sixth lesson has it too: with the incomer's earth time put right at 1 s, the recloser gets the blame, for a fuse that needs about three minutes.
10. **A source whose Z0 is below its Z1 can't be described, and trying hides every earth fault.** That's usual for a solidly earthed delta-star transformer. With Z0 at 0.85 ohms, README.md's (Z0 − Z1)/3 gives section 0 an earth return of −50 milliohms. The field is unsigned, so C turns that into 4.3 megohms, with no warning under `-Wall -Wextra`, and `new` accepts it. A dead short to earth on section 1 then reads 0 A and trips nothing, where it should draw 3,257 A. Using zero gives 3,175 A, but nothing tells the trainer to.
11. **Changing a fault in one instant restarts the relays.** A section holds one fault, so an earth fault that spreads to three phases needs a repair and then a new fault. With the recloser's first curve at 400 ms, do that on section 1 at 390 ms. The recloser drops out for no time at all, forgets 97.5% of its curve, and trips at 790 ms instead of 400 ms. Moving a three-phase fault from section 1 to 2 at 390 ms depends on the order of the two calls. If the new fault comes first, the recloser trips and customer 1 is `too_soon`. If the repair does, only the fuse blows.
12. **A block doesn't keep a recloser upstream from closing onto the crew.** Make section 0's device a recloser, with 800 A, 30 ms, and one attempt after 1 s on 800 A, 1 s. Block section 1's recloser, and put a permanent fault on section 1. The upstream one trips first, and makes the crew's line live again at 1.08 s. Real ones would too, and the trip is recorded as too soon, but README.md's section on calling the library doesn't warn of it.
13. **Many faults along one feeder take far longer than on a random tree.** Put dead shorts on fused spurs along one trunk. On 10,000 sections, 100 take 2 s and 300 take 17 s, or 42 s if they're to earth. A thousand to earth on 2,000 sections take 66 s. That's within README.md's bound, and unlikely in a lesson.

## Since then
Both bugs are fixed. The owner changed the rules behind questions 8, 9 and 10, and README.md has the warning for question 12. The other questions are settled, and those answers stay as they are.

1. Lightning on the pump spur: a fast trip saves the fuse
   0.000 s  pump spur  a fault strikes
   0.000 s  incomer    picks up at 1016 A
   0.000 s  recloser   picks up at 1016 A
   0.000 s  pump fuse  picks up at 1016 A
   0.040 s  recloser   trips: its curve gives 0.040 s, and it remembered 0%
   0.040 s  recloser   TOO SOON: it should have waited for the pump fuse
   0.080 s  recloser   opens
   0.080 s  incomer    drops out at 4% of its curve
   0.080 s  pump fuse  drops out at 54% of its curve
   0.280 s  pump spur  the arc goes out
   1.080 s  recloser   makes attempt 1
  31.080 s  recloser   has its attempts back
   Nobody is left dark.

2. A tree on the pump spur: the fuse is still hot
   0.000 s  pump spur  a fault strikes
   0.000 s  incomer    picks up at 1016 A
   0.000 s  recloser   picks up at 1016 A
   0.000 s  pump fuse  picks up at 1016 A
   0.040 s  recloser   trips: its curve gives 0.040 s, and it remembered 0%
   0.040 s  recloser   TOO SOON: it should have waited for the pump fuse
   0.080 s  recloser   opens
   0.080 s  incomer    drops out at 4% of its curve
   0.080 s  pump fuse  drops out at 54% of its curve
   1.080 s  recloser   makes attempt 1
   1.080 s  incomer    picks up at 1016 A
   1.080 s  recloser   picks up at 1016 A
   1.080 s  pump fuse  picks up at 1016 A
   1.154 s  pump fuse  trips: its curve gives 0.149 s, and it remembered 50%
   1.164 s  pump fuse  is blown
   1.164 s  incomer    drops out at 4% of its curve
   1.164 s  recloser   drops out at 8% of its curve
  31.164 s  recloser   has its attempts back
   The borehole is dark behind the pump fuse: on the faulted branch.

3. A conductor down in the village: the recloser locks out
   0.000 s  village    a fault strikes
   0.000 s  incomer    picks up at 1774 A
   0.000 s  recloser   picks up at 1774 A
   0.040 s  recloser   trips: its curve gives 0.040 s, and it remembered 0%
   0.080 s  recloser   opens
   0.080 s  incomer    drops out at 8% of its curve
   1.080 s  recloser   makes attempt 1
   1.080 s  incomer    picks up at 1774 A
   1.080 s  recloser   picks up at 1774 A
   1.595 s  recloser   trips: its curve gives 0.515 s, and it remembered 0%
   1.635 s  recloser   opens
   1.635 s  incomer    drops out at 58% of its curve
   3.635 s  recloser   makes attempt 2
   3.635 s  incomer    picks up at 1774 A
   3.635 s  recloser   picks up at 1774 A
   4.149 s  recloser   trips: its curve gives 0.515 s, and it remembered 0%
   4.189 s  recloser   opens and locks out
   4.189 s  incomer    drops out at 58% of its curve
   The dairy is dark behind the recloser: on the faulted branch.
   The borehole is dark behind the recloser: on the faulted branch.
   The school is dark behind the recloser: on the faulted branch.

4. The same, but the incomer's disc takes 20 s to unwind
   0.000 s  village    a fault strikes
   0.000 s  incomer    picks up at 1774 A
   0.000 s  recloser   picks up at 1774 A
   0.040 s  recloser   trips: its curve gives 0.040 s, and it remembered 0%
   0.080 s  recloser   opens
   0.080 s  incomer    drops out at 8% of its curve
   1.080 s  recloser   makes attempt 1
   1.080 s  incomer    picks up at 1774 A
   1.080 s  recloser   picks up at 1774 A
   1.595 s  recloser   trips: its curve gives 0.515 s, and it remembered 0%
   1.635 s  recloser   opens
   1.635 s  incomer    drops out at 61% of its curve
   3.635 s  recloser   makes attempt 2
   3.635 s  incomer    picks up at 1774 A
   3.635 s  recloser   picks up at 1774 A
   4.102 s  incomer    trips: its curve gives 0.958 s, and it remembered 51%
   4.102 s  incomer    TOO SOON: it should have waited for the recloser
   4.149 s  recloser   trips: its curve gives 0.515 s, and it remembered 0%
   4.162 s  incomer    opens and locks out
   4.189 s  recloser   opens and locks out
   The clinic is dark behind the incomer: CUT OFF TOO SOON.
   The bakery is dark behind the incomer: CUT OFF TOO SOON.
   The dairy is dark behind the recloser: on the faulted branch.
   The borehole is dark behind the recloser: on the faulted branch.
   The school is dark behind the recloser: on the faulted branch.

5. A conductor on dry ground by the pump: only the sensitive element sees it
   0.000 s  pump spur  a fault strikes
   0.000 s  recloser   picks up on sensitive earth at 12 A
   5.000 s  recloser   trips on sensitive earth: its curve gives 5.000 s, and it remembered 0%
   5.040 s  recloser   opens and locks out
   The dairy is dark behind the recloser: on the faulted branch.
   The borehole is dark behind the recloser: on the faulted branch.
   The school is dark behind the recloser: on the faulted branch.

6. An earth fault in town and an arc by the pump add up in an incomer that's set too fast
   0.000 s  town       a fault strikes
   0.000 s  town relay picks up on earth at 138 A
   0.000 s  pump spur  a fault strikes
   0.000 s  incomer    picks up on earth at 216 A
   0.000 s  recloser   picks up on earth at 141 A
   0.000 s  recloser   picks up on sensitive earth at 141 A
   0.000 s  pump fuse  picks up at 141 A
   0.050 s  incomer    trips on earth: its curve gives 0.050 s, and it remembered 0%
   0.050 s  incomer    TOO SOON: it should have waited for the town relay
   0.050 s  incomer    TOO SOON: it should have waited for the recloser
   0.110 s  incomer    opens and locks out
   0.110 s  town relay drops out on earth at 28% of its curve
   0.110 s  recloser   drops out on earth at 28% of its curve
   0.110 s  recloser   drops out on sensitive earth at 2% of its curve
   0.110 s  pump fuse  drops out at 0% of its curve
   0.310 s  pump spur  the arc goes out
   The clinic is dark behind the incomer: on the faulted branch.
   The bakery is dark behind the incomer: on the faulted branch.
   The dairy is dark behind the incomer: CUT OFF TOO SOON.
   The borehole is dark behind the incomer: CUT OFF TOO SOON.
   The school is dark behind the incomer: CUT OFF TOO SOON.

7. A crew on the live farm line: the recloser is blocked, so one trip leaves it dead
   0.000 s  recloser   is blocked
   0.000 s  farm line  a fault strikes
   0.000 s  incomer    picks up at 2327 A
   0.000 s  recloser   picks up at 2327 A
   0.040 s  recloser   trips: its curve gives 0.040 s, and it remembered 0%
   0.080 s  recloser   opens and locks out
   0.080 s  incomer    drops out at 10% of its curve
  10.000 s  recloser   is closed by hand
  10.000 s  incomer    picks up at 2327 A
  10.000 s  recloser   picks up at 2327 A
  10.040 s  recloser   trips: its curve gives 0.040 s, and it remembered 0%
  10.080 s  recloser   opens and locks out
  10.080 s  incomer    drops out at 10% of its curve
  20.000 s  recloser   is unblocked
  30.000 s  recloser   is closed by hand
  30.000 s  incomer    picks up at 2327 A
  30.000 s  recloser   picks up at 2327 A
  30.040 s  recloser   trips: its curve gives 0.040 s, and it remembered 0%
  30.080 s  recloser   opens
  30.080 s  incomer    drops out at 10% of its curve
  31.080 s  recloser   makes attempt 1
  31.080 s  incomer    picks up at 2327 A
  31.080 s  recloser   picks up at 2327 A
  31.461 s  recloser   trips: its curve gives 0.381 s, and it remembered 0%
  31.501 s  recloser   opens
  31.501 s  incomer    drops out at 55% of its curve
  33.501 s  recloser   makes attempt 2
  33.501 s  incomer    picks up at 2327 A
  33.501 s  recloser   picks up at 2327 A
  33.882 s  recloser   trips: its curve gives 0.381 s, and it remembered 0%
  33.922 s  recloser   opens and locks out
  33.922 s  incomer    drops out at 55% of its curve
   The dairy is dark behind the recloser: on the faulted branch.
   The borehole is dark behind the recloser: on the faulted branch.
   The school is dark behind the recloser: on the faulted branch.

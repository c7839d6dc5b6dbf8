# Reviews

## 2027-01-08, at 342e0b8

I read the code and its claims, and drove the package from a throwaway caller through some 80,000 generated runs of up to ten moves. They mixed openings, parks, changes of gap, locks, stops, cranking by hand, restarts, slip, noise and blocked gap sensors, on many track lengths and tunings, in rows of 2 to 6 and a few of up to 120. Nothing panicked, and every move ended. With no slip and no blocked sensor, nothing was braked needlessly, and every aisle that was reported open was open.

Each case below has README.md's four carriages of jars and default tuning, on a track of 4,875 mm unless it gives another. They start closed up to the left, with aisle 4 confirmed clear. "Spread" is a park of all five aisles, and parks have a least width of 100. Widths are the real ones, in millimeters from aisle 0 on.

### Bugs

**1. Someone who briefly blocks a parked aisle's gap sensor leaves the driver wrong about where the shelves are, and a short aisle is then reported as opened.** No wheel slips, and every sensor works.
- **Input:** Spread, at 375 each. For 100 ticks, break aisle 1's beam and have its gap sensor read 240 mm, as when someone stands there. Put both back, so that the sensor reads `far` again. Run 100 ticks, confirm every aisle clear, and open aisle 4.
- **Right answer:** "opened" with at least 900 mm, or a stop that names an aisle or a sensor (NOTES.md, rule 5). No carriage moved during the visit. The documents say that a blocked sensor is believed while it's blocked, but not that the error outlasts it. They only allow a short "opened" for slip or bias.
- **What it did:** "opened", at 375, 375, 334, 23, **768**, with no doubt raised.
- **It also goes wrong in these ways,** from the same spread and with the same kind of visit:
  - After a visit to aisle 0, opening aisle 1 ends as "aisle 1 couldn't be opened fully", though it's 903 wide, and so does asking again.
  - Errors add up. After that, a second visit to aisle 0 that reads 100 mm makes aisle 2 "opened" at **628**.
  - Visit aisle 0, open it, visit aisle 3 with a reading of 100 mm, and open aisle 2. Everything is braked, for "the gap sensor of aisle 3 disagrees with the wheels", with nobody there and nothing wrong (rule 4).

**2. Restarting from `tracked_positions()`, as its comment advises, gets the next move braked with nothing wrong.**
- **Input:** Every wheel slips by 12%. Open aisle 1, and park aisles 0 and 1. Make a new driver from `layout()` and `tracked_positions()`, tick, confirm every aisle clear, and open aisle 2.
- **Right answer:** No emergency stop (rule 4). Without the restart, the same request ends as "opened", at 830, 23, 976, 23, 23, and nothing is braked.
- **What it did:** Braked at 830, 312, 687, 23, 23, for "the gap sensor of aisle 1 disagrees with the wheels". With up to 8% slip, 5 of 3,000 generated runs with restarts were braked, and none of 1,500 without.

**3. After an accepted change of gap, a little slip keeps an aisle from ever being reported open, even when it's far wider than the opening.**
- **Input:** Every wheel slips by 3%. Spread, set carriage 1's gap to 294, which the ticket accepts, and open aisle 0. Then park aisle 0 alone, and open it again.
- **Right answer:** "opened". The ticket and rule 14 say that every aisle can still be opened after any accepted change, and both requests end that way without it. NOTES.md lets slip leave a closing aisle out of range, but makes no exception to rule 14 for that.
- **What it did:** "aisle 0 couldn't be opened fully", at 885, 297, 305, 23, 365. Asking again, or spreading and asking again, ends the same way. The last request gives that answer too, with aisle 0 **1,207** wide. With 8% slip, the first request also falls short with a gap of 280.

### For the owner to decide

I tried each of these. The documents name the first four as gaps.
- **Should ordinary slip be able to leave an aisle short however often it's asked for?** On a track of 4,270 mm with 8% slip, opening aisle 0 falls short at 886, and asking again changes nothing. That ended about 4 in 100 generated runs that only opened aisles, on tracks with up to 1,800 mm to spare.
- **Is "opened" acceptable for an aisle that unseen slip has left short?** README.md's figure is up to 100 mm. After parks I saw 126 mm with up to 8% slip, and 150 mm with up to 11%.
- **Should a gap be accepted when the sensors show that the aisle is already narrower?** Spread, crank carriage 1 right by 330 mm, and set its gap to 120. That's accepted without a word, with aisle 2 measured at 45, which is where the tusk would go.
- **Should a sensor that failed a park be trusted again while it's still stuck?** With aisle 4's stuck at `far`, opening that aisle and confirming it clears the doubt, and the next park closes it blind again before it's named. With no slip, that did no harm.
- **Should a restart be rejected after a gap has taken an aisle's margin?** On a track of 4,195 mm, closed up, with 0.5 mm of sensor noise, set carriage 1's gap to 23. A new driver then rejected 81 of 100 samples of `tracked_positions()` as narrower than the minimum gap. Its comment only warns of a slide or a hand crank.
- **Should README.md say that its tests of 15% slip raise `max_slip` to 170 or more?** With the default of 150 and 15% slip, opening aisle 0 on the fitted track of 3,995 mm is braked, and a working sensor is blamed.

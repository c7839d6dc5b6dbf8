# Reviews

## 2027-01-08, at 342e0b8

I read the code and its claims, and drove the package from a throwaway caller through some 80,000 generated runs of up to ten moves. They mixed openings, parks, changes of gap, locks, stops, cranking by hand, restarts, slip, noise and blocked gap sensors, on many track lengths and tunings, in rows of 2 to 6 and a few of up to 120. Nothing panicked, and every move ended. With no slip and no blocked sensor, nothing was braked needlessly, and every aisle that was reported open was open.

Each case below has README.md's four carriages of jars and default tuning, on a track of 4,875 mm unless it gives another. They start closed up to the left, with aisle 4 confirmed clear. "Spread" is a park of all five aisles, and parks have a least width of 100. Widths are the real ones, in millimeters from aisle 0 on.

### Bugs

**1. Someone who briefly blocks a parked aisle's gap sensor leaves the driver wrong about where the shelves are, and a short aisle is then reported as opened.** No wheel slips, and every sensor works.
- **Input:** Spread, at 375 each. For 100 ticks, break aisle 1's beam and have its gap sensor read 240 mm, as when someone stands there. Put both back, so that the sensor reads `far` again. Run 100 ticks, confirm every aisle clear, and open aisle 4.
- **Right answer:** "opened" with at least 900 mm, or a stop that names an aisle or a sensor (NOTES.md, rule 5). No carriage moved during the visit. The documents say that a blocked sensor is believed while it's blocked, but not that the error outlasts it. They only allow a short "opened" for slip or bias.
- **What it did:** "opened", at 375, 375, 334, 23, **768**, with no doubt raised.
- **It also goes wrong in these ways,** from the same spread and with the same kind of visit:
  - After a visit to aisle 0, opening aisle 1 ends as "aisle 1 couldn't be opened fully", though it's 903 wide, and so does asking again.
  - Errors add up. After that, a second visit to aisle 0 that reads 100 mm makes aisle 2 "opened" at **628**.
  - Visit aisle 0, open it, visit aisle 3 with a reading of 100 mm, and open aisle 2. Everything is braked, for "the gap sensor of aisle 3 disagrees with the wheels", with nobody there and nothing wrong (rule 4).

**2. Restarting from `tracked_positions()`, as its comment advises, gets the next move braked with nothing wrong.**
- **Input:** Every wheel slips by 12%. Open aisle 1, and park aisles 0 and 1. Make a new driver from `layout()` and `tracked_positions()`, tick, confirm every aisle clear, and open aisle 2.
- **Right answer:** No emergency stop (rule 4). Without the restart, the same request ends as "opened", at 830, 23, 976, 23, 23, and nothing is braked.
- **What it did:** Braked at 830, 312, 687, 23, 23, for "the gap sensor of aisle 1 disagrees with the wheels". With up to 8% slip, 5 of 3,000 generated runs with restarts were braked, and none of 1,500 without.

**3. After an accepted change of gap, a little slip keeps an aisle from ever being reported open, even when it's far wider than the opening.**
- **Input:** Every wheel slips by 3%. Spread, set carriage 1's gap to 294, which the ticket accepts, and open aisle 0. Then park aisle 0 alone, and open it again.
- **Right answer:** "opened". The ticket and rule 14 say that every aisle can still be opened after any accepted change, and both requests end that way without it. NOTES.md lets slip leave a closing aisle out of range, but makes no exception to rule 14 for that.
- **What it did:** "aisle 0 couldn't be opened fully", at 885, 297, 305, 23, 365. Asking again, or spreading and asking again, ends the same way. The last request gives that answer too, with aisle 0 **1,207** wide. With 8% slip, the first request also falls short with a gap of 280.

### For the owner to decide

I tried each of these. The documents name the first four as gaps.
- **Should ordinary slip be able to leave an aisle short however often it's asked for?** On a track of 4,270 mm with 8% slip, opening aisle 0 falls short at 886, and asking again changes nothing. That ended about 4 in 100 generated runs that only opened aisles, on tracks with up to 1,800 mm to spare.
- **Is "opened" acceptable for an aisle that unseen slip has left short?** README.md's figure is up to 100 mm. After parks I saw 126 mm with up to 8% slip, and 150 mm with up to 11%.
- **Should a gap be accepted when the sensors show that the aisle is already narrower?** Spread, crank carriage 1 right by 330 mm, and set its gap to 120. That's accepted without a word, with aisle 2 measured at 45, which is where the tusk would go.
- **Should a sensor that failed a park be trusted again while it's still stuck?** With aisle 4's stuck at `far`, opening that aisle and confirming it clears the doubt, and the next park closes it blind again before it's named. With no slip, that did no harm.
- **Should a restart be rejected after a gap has taken an aisle's margin?** On a track of 4,195 mm, closed up, with 0.5 mm of sensor noise, set carriage 1's gap to 23. A new driver then rejected 81 of 100 samples of `tracked_positions()` as narrower than the minimum gap. Its comment only warns of a slide or a hand crank.
- **Should README.md say that its tests of 15% slip raise `max_slip` to 170 or more?** With the default of 150 and 15% slip, opening aisle 0 on the fitted track of 3,995 mm is braked, and a working sensor is blamed.

## 2027-01-08, at 4304717

I looked where the review above didn't, with a throwaway caller and some 90,000 generated runs: silent sensors and their return, stalls, frozen counters, motor lag, bias, mixed collections, fine and coarse pulses, and rows of up to 500. I checked refusals against the room that was really there, and compared the same requests with and without slip or noise. Nothing panicked, and every move ended. Eleven hours parked at the edge of the sensors' range caused no drift. The code hasn't changed, so the bugs above still stand.

The cases start as they do above, and no wheel slips unless one says so. Cranking is 1 mm a tick, with the driver running, and pushes along any carriage that's in the way.

### Bugs

**1. If a carriage moves while its wheel sensor is silent, the driver can be wrong about where it is once that sensor is back, and a short aisle is then reported as opened.** The counter loses no pulse, and every gap sensor works.
- **Input:** Crank carriage 3 right by 140 mm, and run 100 ticks. Silence its wheel sensor, run a tick, and crank it 145 mm further. Restore the sensor, run 100 ticks, and open aisle 3.
- **Right answer:** "opened" with at least 900 mm, or a stop that names an aisle or a sensor (NOTES.md, rule 5). With the sensor heard throughout, it ends at 903. The documents only allow a short "opened" for slip or bias, and README.md says that the shelves work again once faults are put right.
- **What it did:** "opened", at 23, 23, 23, **773**, 1,033, with no doubt raised. Before the request it tracked aisle 3 at 438, when it was 308.
- **It also goes wrong in these ways:**
  - From the start, crank carriage 3 right by 400 mm while its wheel is silent. Restore it, run 100 ticks, and confirm every aisle clear, which ends a doubt. Aisle 3 is then "opened" at **760**.
  - Spread, and do the same with carriage 1. Open aisle 0, and then aisle 1. Everything is braked, for "the gap sensor of aisle 0 disagrees with the wheels", though every sensor works by then (rule 4).
  - A braked carriage's slide is enough, with no cranking. With limits of 120, 80 and 160, open aisle 0, and silence carriage 1's wheel after 700 ticks. When the move has ended, restore it, run 100 ticks, and open aisle 1. That ends as "aisle 1 couldn't be opened fully", though it's 903 wide, and so does asking again. With `emergency_stop()` in place of the silence, it's "opened".

**2. With one slow carriage among quick ones, sensor noise alone gets a short aisle reported as opened.** The noise is within the tolerance, and there's no bias or lag.
- **Input:** Carriages 0 to 2 have limits of 200, 100 and 200, and carriage 3 has 10, 5 and 5. The track is 4,995 mm, `pulse_length` is 10,000, and every gap sensor has 1 mm of noise. Open aisle 0.
- **Right answer:** "opened" with at least 900 mm, as in bug 1. It's 903 without the noise, and never under 901 if all four carriages are quick.
- **What it did:** "opened" at **897** with the simulator's seed 1. It was short for 41 of seeds 1 to 50, and at worst 893. With a tolerance and noise of 5 mm, a `pulse_length` of 20,000 and a track of 5,055 mm, it was "opened" at **886**, and at worst 878. With the default tuning, only 1 of 1,364 mixed rows was short, by under a millimeter.

**3. An aisle that's already open can be refused, in the name of another aisle.**
- **Input:** Open aisle 3, and call `emergency_stop()` after 500 ticks. When that has ended, lock aisle 3, and open it again, which ends at 23, 23, 23, 904.5, 901.5. Then open aisle 4.
- **Right answer:** "opened", with no carriage moved (rule 5). The opening is 900, and aisle 4 is wider than that as it's commanded, as it's tracked and as it really is.
- **What it did:** Refused, with "aisle 3 is locked open". If aisle 3 was entered and not locked, it's refused with "aisle 3 is occupied".
- **Slip does it too.** Take eight such carriages, with room for two open aisles and 8% slip. Open aisle 2 and lock it, and open aisle 4 and lock it. Asking for aisle 2 again is refused with "aisle 4 is locked open", though it was reported as opened, hasn't moved since, and is 900.7 wide.

### For the owner to decide

- **Should a new driver take an aisle as occupied if its sensor measures 150 mm or more, whatever the saved positions say?** This one could hurt someone. Park eight carriages on their fitted track, at about 121 each, and save `tracked_positions()`. With the power off, crank carriage 3 right by 140 mm, so that aisle 3 is 261 wide and someone could step in unseen. A new driver from the saved positions measures that width, but raises no doubt and doesn't count it as occupied. Opening aisle 0 then closes it to 23, with no aisle confirmed clear. The positions were stale, but neither README.md nor the comment on `tracked_positions()` warns of that.
- **Should slip be able to cost the second aisle, on a track that's fitted for two?** With 16 carriages and up to 7% slip, unseen slip left the last aisle 6 mm too wide. Once it was locked, a later request for another aisle was refused for that lock. Without slip, the same requests all open.
- **Should asking for an aisle that was cranked wide open take 99 seconds, and narrow it?** Crank carriage 0 right by 1,700 mm, and open aisle 0. All four carriages are driven, and the aisle goes from 1,723 to 903. README.md only says that such an aisle "still takes a move".
- **Should setup refuse a `motor_lag_ticks` far beyond the 250 ms that's tested?** In 1,200 runs with extreme limits and up to 2.55 s of lag, which the tuning allowed for, 14 had an aisle fall short by up to 9 mm, and one was braked for a wheel that was working.

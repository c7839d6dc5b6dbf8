# Notes

README.md explains the terms.

## Rules that must always hold
1. A protected aisle is never narrowed, even one in doubt that's being opened. That's about commands: in the tick that an aisle becomes protected, the driver stops commanding it narrower, and brakes if it was closing.
2. Commanded positions always keep neighboring carriages apart by their minimum gap, and as far from the walls.
3. Except in an emergency stop, each carriage stays within its own collection's limits on acceleration, jerk and speed.
4. Specimens aren't jolted by an emergency stop when nothing is wrong.
5. A request opens its aisle by moving as few carriages as it can, even if wheels slip. Otherwise the driver names the aisle or the sensor that's responsible.
6. A tick does a small, fixed amount of work for each carriage, and never allocates.
7. An aisle's own doubt never makes the driver refuse to open it.
8. While a wheel is silent, an emergency stop never ends sooner than `brake_ticks` after the brakes came on.
9. A counter that only shakes, over half a tolerance or less, never keeps a move from ending.
10. A park never drives a carriage beside an aisle that was protected when the park was asked for.
11. The status never becomes "parked" while a listed aisle seems narrower than the least width.
12. A park never ends as "parked" while an aisle that it narrowed reads `far`, though the wheels place it more than plain `max_slip` inside its sensor's range. This is a park's last check. Each such sensor is put in doubt, and the park ends as stopped, with nothing braked. It names the lowest, ahead of any short aisle.
    - A park has narrowed an aisle if its motors were driven half a millimeter or more toward each other in all. The wheels place an aisle by its width at the start and their pulses since, with no correction for slip.
    - If the aisle is confirmed clear, the doubt comes back while it still reads `far` that deep inside its range, unless the latest request was to open that aisle. Opening it and then confirming it gives the sensor its usual allowance, even if it's still stuck.
13. Changing a minimum gap drives no motor, and leaves the status, locks, occupied aisles and doubts as they were. A refused change changes nothing.
14. After any accepted change of a minimum gap, every aisle can still be opened once nothing is protected.
15. A new driver takes an aisle as occupied, and so never narrows it until it's confirmed clear, if the starting positions make it 150 mm or more, or if its gap sensor's first reading does, or is `far`. If that sensor starts silent, its first reading still counts, even after the aisle was confirmed clear.
16. A past visit, in which someone blocked a gap sensor, never gets a short aisle reported as opened. Nor does a past silence of a wheel, within README.md's limits.
17. Asking for an aisle that's already open moves nothing, and is accepted whatever is protected. An aisle is already open if it seems at least as wide as the opening, with no margin, wherever its carriages are commanded to be.
    - The request ends as any move does, a quarter of a second later, and names a doubt that has arisen meanwhile. If no wheel has rolled by then, the aisle may seem up to the margin narrower and still be "opened", since that's noise.

## Other rules

### Setting up
- The track has to be long enough for every aisle's margin. A gap sensor has to see more than two tolerances beyond its closed aisle.
- A new driver rejects starting positions that are inside a minimum gap.

### Any move
- A move never resumes by itself, and requests aren't queued. One is refused until the last has ended, which is when nothing has rolled for a quarter of a second.
- A quarter of each limit is kept for correcting slip, so a carriage cruises at three quarters of its speed limit.
- A move stops gently if an aisle beside one of its carriages becomes protected, unless that's a lock on the aisle being opened. It also stops whenever that aisle's beam is newly broken, even if it was already occupied. If a carriage was moving toward that aisle, every carriage is braked. An aisle that isn't beside a carriage which the move still needs doesn't stop it.
- An emergency stop ends in its last braked tick. The brakes come off in the next, even if a wheel has just fallen silent.
- The shelves don't close on past where the wheels place them while a sensor reads `far`, since it may be blind. So asking again doesn't help if slip has left a closing aisle out of range.

### Opening
- An opening is planned from the commanded positions. If two plans move equally few carriages, the one that moves fewer to the left wins. If both sides move, they share the distance as evenly as they can.
- The left side starts before the right, and the outermost carriage first on each.
- A protected aisle may be opened wider, but it's never carried along between two moving carriages.
- A doubt that an aisle had when it was asked for doesn't brake or stop that move. If it still stands when the move has run its course, the move ends as stopped, naming that sensor. Confirming the aisle clear ends that doubt, so one that comes back is new, and brakes the move.
- An opening falls short if its aisle then seems narrower than the opening, as when a carriage that had arrived turns out to be off its place. It also does if the aisle that gave up the room still reads `far` when it should be in range, unless the aisle asked for seems to have plain `max_slip` to spare. It isn't tried again until it's asked for.
- A carriage that has slid, or been cranked by hand, keeps its commanded position. It's brought back, at a quarter of its speed limit, when a move needs it, and is otherwise left where it is. It can't be brought back toward a protected aisle that's being opened. If it's over five tolerances ahead, it and those beyond it then stop at their goals, with their commanded positions short.

### Parking
- No aisle in a park gets the exceptions of one that's being opened.
- A park is planned from where the carriages stand, so an aisle that was cranked open by hand counts as that wide.
- An aisle's closed width is its minimum gap plus the margin. Protected aisles divide the rest into stretches. A stretch with no listed aisle, or no room to spare, stays as it is.
- In any other stretch, unlisted aisles close, and listed ones are made equally wide, in whole millimeters. One whose closed width is more than that keeps its closed width. Odd millimeters go one each to the leftmost of the others.
- Only carriages that aren't in their places are driven, even if one was pushed there. Those going left start first, leftmost first, and then those going right, rightmost first.
- A carriage that a park doesn't drive keeps its commanded position, wherever it was pushed to. If that holds back the others' commanded positions, they go the rest of the way at a quarter of their speed limit.
- If the gap sensors on each side of a parking carriage keep sending it to and fro, it stays where it is after four swings.
- A park is refused for the first of these: an empty list, the first listed aisle that doesn't exist, a move that hasn't ended, and a listed aisle that would be narrower than the least width plus the margin.
- That last refusal names the lowest aisle that would be short even with nothing protected. If there's none, it names the lowest short aisle's own protection, or else that of the wider protected aisle at its stretch's ends, the left one on a tie.
- Until a park has ended, even one that's slowing or braking, parking and opening are refused with "parking hasn't ended".
- A park falls short if a listed aisle then seems narrower than the least width, and names the lowest. If an aisle that gave up the room still reads `far` when it should be in range, the whole difference counts against the listed one.

### Changing a minimum gap
- A change is refused for the first of these: a carriage that doesn't exist, a move that hasn't ended, a track that would be too short for an aisle to open, a gap sensor that couldn't see across its closed aisle, and an aisle that would be narrower than its minimum gap. The last two name the lowest such aisle.
- That last refusal asks for no margin, and an aisle that was cranked open by hand doesn't count as wider. One that was cranked inside the new gap stays that way until a move needs its carriages.

### Wheels
- One missing reading makes a wheel silent, or any other sensor. A host that wants to ride out a dropped reading has to do so itself.
- A wheel that strays from its commands by more than `max_wheel_error` in a move brakes everything, unless `motor_lag_ticks` at its highest speed in that move explains it.
- A counter that only shakes delays the end of a move by a second at most, and doesn't change how it ends. So a wheel that goes back by half a tolerance or less isn't tracked, unless it was driven that way. The second doesn't cover a last correction for slip that the shake adds. Nor, where half a tolerance is over five pulses, does it cover a shake that takes over half a second to repeat.
- While a wheel is silent, the gap sensors place its carriage. Once it's back, its pulses do, and nothing is counted twice.

### Gap sensors
- A gap sensor is in doubt if it disagrees with the wheels by more than its allowance in a move, or stays put while a wheel beside it rolls ten tolerances. A wheel that rolls up to half as far again as its neighbor's counts as keeping pace.
- The allowance is `max_slip`, and another `max_slip` for each carriage beside an unmeasured aisle that began the move out of sight of the walls. For a reading of `far`, that addition is no more than a third of what they had rolled toward the aisle unseen. That part grows no further after a doubt, until that sensor has measured something, unless the doubt came from a park's last check.
- Once a park has rolled further than the opening beside an aisle, that aisle's allowance grows in proportion, by at most a third of the further rolling. Later moves allow as much for what's still unseen of it.
- A doubt brakes everything if a carriage beside it is moving, unless that aisle was asked for with the doubt. Confirming the aisle clear doesn't make the driver believe its sensor, so the doubt comes back on the next tick if that still disagrees.
- A gap sensor that disagrees with the wheels while one beside it is silent isn't put in doubt yet, unless its beam is broken or silent. It's ignored until that wheel is back, and doubted if it still disagrees then. Meanwhile, opening its aisle ends as stopped, naming the wheel.
- A blocked gap sensor is believed while it's within its allowance. It has cleared once it no longer reads narrower than its earlier readings and the wheels allow. All that it did to the tracked positions is then undone, even in mid-move. The doubts that it raised stand until they're confirmed clear, and don't make later moves stricter.
- A reading that falls with no wheel to explain it is believed for good if any wheel then rolls while its aisle isn't occupied. So is a new driver's first reading, even in an occupied aisle.

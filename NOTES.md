# Notes

## Open questions
- **Does "never narrowed" allow for braking distance?** No rolling carriage stops in no time. The rule is taken to be about commands: in the tick that an aisle becomes protected, the driver stops commanding it narrower, and applies the brakes if it was closing. How far a carriage then slides is up to its brakes.
- **When is an aisle empty again?** A beam can't tell one person from two, or in from out. So an aisle stays occupied until someone confirms that it's clear.
- **Does "stops for anyone inside" mean anywhere on the track?** It's taken to mean beside a carriage that the move still needs. Someone who reads in a distant aisle doesn't stop a move, and someone who is caught in a narrow one can have it opened.

## Rules that must always hold
1. An aisle that is occupied, locked open or has a silent sensor is never narrowed.
2. Commanded positions always keep neighboring carriages apart by their minimum gap, and as far from the walls.
3. Except in an emergency stop, each carriage stays within its own collection's limits on acceleration, jerk and speed.
4. Specimens aren't jolted by an emergency stop when nothing is wrong.
5. A request opens its aisle by moving as few carriages as it can, even if wheels slip. Otherwise the driver names the aisle or the sensor that's responsible.
6. A tick does a small, fixed amount of work for each carriage, and never allocates.

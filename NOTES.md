# Notes

## Open questions for the owner
None.

## Rules that must always hold
1. From a new speed, a train can still slow for each restriction and stop at each station ahead. It's
   the highest speed of which that's true, and none is withheld for a gain that the train can't make.
   On slopes up to 40 per mille, it's at most 0.5 km/h below the lowest true highest speed within 2 m
   either side, for the cautious train that README.md describes.
2. The new calculation always rounds toward the lower speed. So a run time is never below the exact
   sum of its metres' times, and it's less than 0.11 s above that sum.
3. A restriction applies until the rear of the train has cleared it.
4. Tightening a restriction never raises a new speed, and never shortens or unblocks a new run. A
   steeper descent never shortens a new run either.
5. Both calculations use the same braking rates.
6. At each position, both speeds and what's named for them are as if the stations at or ahead of it
   were 0 km/h restrictions, listed before the others, and those behind it didn't exist. So a station
   changes no speed beyond its own position, and never raises a new one.
7. Giving the slope behind 0 m never raises a speed. Each new speed is then the one that the same line
   would get if it were surveyed from a train's length earlier, on that slope.
8. Every stretch is marked truly as allowing more, less or the same, and names what governs it. A
   position is marked and counted as the same exactly when its speeds differ by at most the tolerance,
   and both or neither are 0. Change and "By up to" give the real differences, and the first of any
   that are equally wide.
9. Every position where the new speed exceeds the old is listed for review, whatever the tolerance.
   Nor does the tolerance change a speed, what's named for one, a warning or a run time.
10. Each warning is printed exactly when its condition holds. A line that doesn't end at a station or
    in a 0 km/h restriction always gets its warning, even if the train's top speed is 0.

## Other rules
These are the rules that neither SPEC.md nor README.md gives.

### Speeds
- Speeds are compared at each whole metre, to 0.1 km/h. So where their difference is close to the
  tolerance, there may be a few very short stretches.
- A restriction includes both its ends, so it still applies when the rear is exactly at `to_m`.
- The train's top speed is a limit like any other. Downhill, the permitted speed is below a limit by
  what the train would gain before its delay ends or its rear clears that limit.
- A permitted speed of 0 means that the train has to stand with its brakes on.
- During the delay, a train gains speed only while a descent is under it, and holds its speed
  elsewhere. A limit counts only where it applies.
- If limits give the same speed, the one that's named is the first that a train 0.1 km/h faster would
  break during its delay, or else the one whose braking curve it would cross first. So of two that tie
  only once the speed is rounded, the farther may be named.
- Of equally low limits, the top speed is named first. Of others that a train would break together
  during its delay, it's the one that its front reaches first. At one place, it's a station, and then
  the first listed restriction. A limit wins an exact tie with the braking curve for a later one.
- A tolerance above 0 is printed under the counts, before any warnings.

### Run times
- The train's speed v at each next metre is the lower of the permitted speed and what it can reach
  from its speed u a metre earlier, by v² = u² + 2a. That metre takes 2/(u + v) seconds.
- A run ends at the first metre after its start where the permitted speed is 0. It's blocked unless
  the second station is named there, is at most 10 m on, and the train has moved. It hasn't if it
  stops at the very next metre, so a run between stations that are 1 m apart is always blocked.
- A run that ends up to 10 m short isn't marked, and each metre that it's short takes 3.6 s. The next
  run still starts at the station.
- The last 20 metres are counted back from the station, wherever the train stops. None takes over
  3.6 s, even in a restriction below 1 km/h.
- Change and Total go by the printed figures, so a blocked run has no change, and blocks its column's
  total. `--step` changes no time, and the acceleration changes no permitted speed.
- A run time whose exact sum is a whole number of tenths, or under 0.002 s short of one, may be
  printed as the next tenth.

### What's accepted
- A tolerance goes by its value, as a study's numbers do, so 0.50 and .5 are both taken as 0.5.
- A `permille_behind_start` or an `acceleration_ms2` of null is the same as leaving it out. `stations`
  may be empty, but not null.
- A study is refused for a number with too many decimal places, a field that isn't known, or a
  restriction that goes beyond the line. If it has both a misplaced station and a shared name, the
  complaint is about the misplaced one.
- Once a study has been read, it's refused for the first of these: a train that's faster than the
  rates go, and then brakes that can't hold on the slope behind 0 m, on a surveyed slope or on a
  section. The first such slope or section is named. All go by the new calculation's gravity and
  rounding.
- A complaint about a gap or an overlap names the first entry that starts in the wrong place, counting
  from 0. If both `slopes` and `sections` have one, it's about the list that comes first in the file.
- Two names are one if they differ only in spacing, in how an accent was typed, or in characters that
  the report doesn't show. Capitals count, and so do letters of different alphabets that look alike.

# Notes

## Open questions for the owner
None.

## Rules that must always hold
1. From the permitted speed, a train can still slow for each restriction ahead, and the permitted
   speed is the highest of which that's true, within the limit in rule 8.
2. Rounding always goes toward the lower speed.
3. A restriction applies until the rear of the train has cleared it.
4. Tightening a restriction never raises a new speed.
5. Every position where the new speed exceeds the old is listed for review, whatever the tolerance.
6. Every stretch is marked truly as allowing more, less or the same, and names what governs it. A
   position is marked and counted as the same exactly when its speeds differ by at most the tolerance,
   and both or neither are 0.
7. Both calculations use the same braking rates.
8. No speed is withheld for a gain that the train can't make. On slopes up to 40 per mille, the new
   speed is at most 0.5 km/h below the lowest true highest speed within 2 m either side. That's of a
   train that keeps the last metre's slope and limit past the end, and that no climb slows during its
   delay.
9. With the slope behind 0 m given, each new speed is the one that the same line would get if it were
   surveyed from a train's length earlier, on that slope.
10. Giving the slope behind 0 m never raises a speed.
11. Each warning is printed exactly when its condition holds. A line that doesn't end at a station or
    in a 0 km/h restriction always gets its warning.
12. At each position, both speeds and what's named for them are as if the stations at or ahead of it
    were 0 km/h restrictions, listed before the others, and those behind it didn't exist.
13. From any new permitted speed, a train can still stop at each station ahead.
14. A station changes no speed beyond its own position, and never raises a new one.
15. Neither a tighter restriction nor a steeper descent ever shortens a new run time, and tightening
    never unblocks one.
16. A run time is never below the exact sum of its metres' times, and is less than 0.11 s above it.
17. The tolerance changes no speed, nothing that's named for a speed, no warning and no run time.
18. Change and "By up to" give the real differences. Of equally wide ones, the first is given.

## Other rules
- The braking rates in legacy/speed_table.c are placeholders, and have to be replaced before a study
  means anything about a real train. Rates that grow with speed are refused.
- Speeds are compared at each whole metre, to 0.1 km/h. So where their difference is close to the
  tolerance, which is 0 unless it's given, there may be a few very short stretches.
- A tolerance goes by its value, as a study's numbers do, so 0.50 and .5 are both taken as 0.5.
- A restriction includes both its ends, so it still applies when the rear is exactly at `to_m`.
- During the delay, a train gains speed only while a descent is under it, and holds its speed
  elsewhere. A limit counts only where it applies.
- The train's top speed is a limit like any other. Downhill, the permitted speed is below a limit by
  what the train would gain before its delay ends or its rear clears that limit.
- A permitted speed of 0 means that the train has to stand with its brakes on.
- The end of the line isn't a stop unless a restriction or a station says so. A train that runs past
  it during the delay keeps the slope and the limit that it had there, and has nothing to brake for
  afterward.
- A top speed of 0 isn't a stop, so it doesn't silence the warning about the line's end.
- A `permille_behind_start` or an `acceleration_ms2` of null is the same as leaving it out. `stations`
  may be empty, but not null.
- A train hasn't moved if the permitted speed is 0 a metre after its start. So a run between stations
  that are 1 m apart is always blocked.
- A run that ends up to 10 m short of its station isn't marked. The next run still starts at the
  station.
- The last 20 metres are counted back from the station, wherever the train stops. So no metre of a run
  of 20 m or less takes over 3.6 s, and nor does one of them that's in a restriction below 1 km/h.
- A run time whose exact sum is a whole number of tenths, or under 0.002 s short of one, may be
  printed as the next tenth.
- If limits give the same speed, the one that's named is the first that a train 0.1 km/h faster would
  break during its delay, or else the one whose braking curve it would cross first. Of equal limits
  that it would break together during its delay, that's the one that its front reaches first. At one
  place, it's the lowest, then the top speed, then a station, and then the restriction that's listed
  first. So of two that tie only once the speed is rounded, the farther may be named.
- A study is refused if the train is faster than the rates go, or if the brakes can't hold a standing
  train on one of its surveyed slopes or on the slope behind 0 m. The first such slope is named.
- A study that passes every other test is refused if the brakes can't hold a standing train on one of
  its sections. That goes by the new calculation's gravity and rounding, and not the older module's.
- A study is also refused for a number with too many decimal places, a field that isn't known, two
  restrictions with one name, or a restriction that goes beyond the line. If it has both a misplaced
  station and a shared name, the complaint is about the misplaced one.
- A complaint numbers a list's entries from 0. If both `slopes` and `sections` have one that starts in
  the wrong place, it's about the list that comes first in the file.
- Two names are one if they differ only in spacing, in how an accent was typed, or in characters that
  the report doesn't show. Capitals count, and so do letters of different alphabets that look alike.
- Positions to review don't change the exit code.

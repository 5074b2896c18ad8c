# Braking Curve Comparison

An offline study for engineers who review a metro design. For each metre of a line, it finds the
highest speed from which a train can still slow for each restriction and station ahead, and marks
where that's more or less than an older C module allows. It can time the runs between stations too.

|                | The older module, in legacy/ | The new calculation               |
|----------------|------------------------------|-----------------------------------|
| Braking rates  | A table, by speed            | The same table, read from the C   |
| Slope          | One for each track section   | The most downhill under the train |
| Train length   | None                         | Limits hold until the rear clears |
| Reaction delay | None                         | Runs on, and gains speed downhill |
| Rounding       | To the nearest               | Toward the lower speed            |

During the delay, a train gains speed only while a descent is under it, and a limit counts only
where it applies. Nothing is allowed for motors that go on accelerating, or for rotating mass.

Rounding and whole metres cost a little. **On slopes up to 40 per mille, the new speed is at most
0.5 km/h below the lowest true highest speed within 2 m either side.** That's measured against a
cautious train, which differs from a real one in two ways. **Either can withhold several km/h.**

- Once it's past the end of the line, it keeps the last metre's slope and limit. On -30 per mille with
  a 1.5 s delay and a 40 km/h curve up to 100 m, a 90 m train gets 38.4 at 185 m if the line ends at
  190 m, and 39.5 if it ends at 191 m. Surveying further cures this.
- No climb slows it during its delay. On +40 with a 3 s delay, it gets 21.5 at 30 m before a station,
  where a train that the climb slowed could stop from 24.8.

Tightening a restriction never raises a new speed. **It can raise an old one,** since the older module
keeps its rounding. On the level, lowering a restriction from 7.0 to 6.9 km/h raises the old speed
34 m before it from 31.7 to 31.8.

**The braking rates are invented.** NOTES.md lists that and the other assumptions. Put the real
ones in `st_bands` in legacy/speed_table.c, and build again. Each band has a top speed in 0.1 km/h,
up to 10000, and a rate in mm/s², from 1 to 10000. The speeds must rise, and the rates must not.

## Running it

Build it with `stet build`, which needs a C compiler. Keep tmp/main.foreign beside the program.

    tmp/main examples/riverside.json
    tmp/main examples/riverside.json --step 1
    tmp/main examples/riverside.json --tolerance 0.5
    tmp/main examples/stations.json

It prints both speed profiles (every 100 m, or every `--step`), then the stretches, then any run
times, and then every position where the new speed exceeds the old. These are some of Riverside's
stretches, with the speeds at their two ends:

    From    To           Old           New  Allows  By up to  Old set by          New set by
     458   699  80.0 to 40.3  69.4 to 38.4  less       -10.6  before River curve  before River curve
     790   850  40.0 to 40.0  40.0 to 40.0  same         0.0  at River curve      at River curve
     851   940  80.0 to 80.0  40.0 to 40.0  less       -40.0  top speed           clearing River curve
    1536  1716  74.8 to 44.7  79.9 to 44.8  MORE        +5.1  before Hill stop    before Hill stop

It exits with 0 after a report, 1 for a study that it refuses, 2 for a wrong option, a file that it
can't read or braking rates that it can't use, and 3 if the report couldn't be written.

## A tolerance for small differences

With `--tolerance KMH`, a position is marked and counted as the same if its two printed speeds differ
by no more than that, in either direction. It's from 0 to 5, with up to one decimal place, and is 0
if it's left out. One above 0 is printed under the line of counts, above any warnings:

    The new calculation allows more at 208 positions, less at 888 and the same at 705.
    The tolerance is 0.5 km/h.

**Where just one of the two speeds is 0, the position is more or less, whatever the tolerance.**

Change and "By up to" still give the real differences, so a stretch may read "same" by up to -0.3. Of
equally wide differences, the first is given. The tolerance changes no speed, nothing that's named
for a speed, no warning and no run time.

**Every position where the new speed exceeds the old is still listed for review,** even one that
counts as the same. So that list may have more rows than the count of "more".

## A study

A study is a JSON file like examples/riverside.json, or `-` for standard input. Positions are whole
metres in the direction of travel, up to 1,000 km.

- `train` has `length_m`, `top_speed_kmh` and `reaction_s` (up to 60, with two decimal places).
  For run times, it needs `acceleration_ms2` too (0.01 to 5, with two decimal places).
- `slopes` are as surveyed. Each has `from_m`, `to_m` and `permille`, which is negative downhill.
  They run from 0 to the end of the line, with no gaps.
- `sections` cover the line in the same way, with the one slope that the older module has for each.
- `permille_behind_start` is optional, and goes beside `slopes`. It's the most downhill slope within a
  train's length behind 0 m. The new calculation counts it like a surveyed slope that ends at 0 m, and
  the older module doesn't use it.
- `restrictions` each have a `name`, `from_m`, `to_m` and `speed_kmh`. They may overlap, and come in
  any order. One with a speed of 0 holds until the rear clears it, like any other.
- `stations` are optional. Each has a `name` and `at_m`, where the train's front stops. Each must be
  on the line, and beyond the one listed before it. No two stations or restrictions may share a name.

Speeds and slopes may have one decimal place. A study is refused at the first entry of `slopes` or
`sections` that starts in the wrong place:

    braking: slopes[2] starts at 710 m, but should start at 700 m

It's also refused if the brakes can't hold a standing train on a slope or a section. With the
placeholder rates, -112.1 per mille passes and -112.2 doesn't. Every other refusal comes before a
section's, which gives the start of the first such section:

    braking: the brakes can't hold a standing train on the section at 400 m

## Stations and run times

The train calls at each station, and then leaves. In both calculations, a station at or ahead of the
front counts as a 0 km/h restriction that's listed before the others, and one behind it doesn't count.
So the report says "before Quay" and "at Quay", but never "clearing Quay". A restriction still holds
across a station, until the rear clears it.

With `acceleration_ms2` and at least two stations, the report times each run by both profiles:

    Run times at the permitted speeds, in seconds
    From   To    Metres    Old    New  Change
    Mill   Quay     900   73.8   85.6   +11.8
    Quay   Park     800   57.9   65.0    +7.1
    Total          1700  131.7  150.6   +18.9

**The times take acceleration as constant on any slope, and leave out time at platforms.** The
acceleration changes no permitted speed, and `--step` changes no time.

- The train starts at rest. Its speed v at each next metre is the lower of the permitted speed and
  what it can reach from its speed u a metre earlier, by v² = u² + 2a. That takes 2/(u + v) seconds.
- The run ends at the first metre after its start where the permitted speed is 0. Downhill, that may
  be short of the station. The train has arrived if it has moved, is at most 10 m short, and the
  second station is what's named there. Otherwise the time reads `blocked`.
- None of the last 20 metres before the second station takes more than 3.6 s, which is a crawl at
  1 km/h. Each metre by which a train that has arrived is short of the station takes 3.6 s too.
- Times are rounded up to 0.1 s. Change and Total go by the printed figures, so a blocked run has no
  change, and blocks its column's total.

## The line's two ends

The calculation knows only what the study gives, which limits it at each end. The report warns of
these two limits where they apply, in this order, under its line of counts. The exit code stays 0.

Without `permille_behind_start`, only the part of the train that's past 0 m is counted. So speeds may
be too high for the first train's length:

    Warning: no slope is given behind 0 m, so new speeds before 120 m may be too high.

The end of the line isn't a stop unless a restriction or a station makes it one, since a study may
cover part of a longer line. So a forgotten buffer stop permits the top speed there. Unless a station
is at the last metre, or a 0 km/h restriction applies there, the report warns of that, whatever the
last speed is. A restriction that the rear hasn't cleared still applies.

    Warning: the line doesn't end in a stop, and nothing beyond 1200 m is allowed for.

There's a third limit, which gets no warning. **A study can't give a restriction behind 0 m,** though
the rear may still be in one for the first train's length. To count it, start the survey earlier.

## What's proved

The proofs begin once a study has been read, and end before the report is put together. Reading the
study, and printing each answer in its right place with the right words, are only tested.

These hold for the new calculation, for any study and any rates that it accepts.

- Each speed is the highest, in steps of 0.1 km/h, from which a train can run for the reaction delay
  and then brake to keep every limit ahead. That's in a cautious model, which moves the train in steps
  of at most a metre (`can_react` in src/reaction.stet and `can_brake` in src/braking.stet).
- Each step follows the equations of motion, except that a climb doesn't slow the train during the
  delay. It's rounded toward the lower speed, by no more than a fixed amount, such as a microsecond.
  How much speed the rounding costs in all is only tested.
- No speed is above the train's top speed, or above a restriction that any part of the train is in.
- The speed at each station is 0. Up to a station, each speed is the one that a 0 km/h restriction
  there would give, so a train can still stop at it.
- Lowering, lengthening or adding restrictions never raises the speed anywhere.
- Nor does making any slopes more downhill.
- Adding a station never raises a speed, and changes none beyond its own position.
- Giving the slope behind 0 m never raises a speed, and changes none from a train's length onward.
- With that slope given, each speed is the one that the same line would get if it were surveyed from a
  train's length earlier, on that slope.
- The restriction or station that's named for a speed would give that speed with no others on the
  line. If the top speed is named, a line with neither would.
- If a train 0.1 km/h faster would break a limit during its delay, the first such limit is named,
  rather than one that it would have to brake for later.
- Of equally low limits at one place, the top speed is named first, then a station, and then the first
  listed restriction. But of stations and restrictions that a train would break together during its
  delay, the nearest is named. A limit also wins an exact tie with the braking curve for a later one.

These hold for the time of one run. Picking out each run and adding up the table are only tested.

- A run is blocked exactly when the rule above says so. Otherwise its time is the sum of its metres'
  times, with the crawl at its end, rounded up to 0.1 s. Each metre's speed is rounded down, by under
  0.00000000001 km/h, and its time up, by under a nanosecond.
- Lowering, lengthening or adding restrictions never shortens a new run time, or unblocks one.
- Making any slopes more downhill, or the one behind 0 m, never shortens a new run time. That compares
  two times, so it says nothing about a run that's blocked on either line.

These hold for the comparison, at any tolerance. That the marks and counts use the tolerance that you
gave is only tested.

- Both calculations get the same study, and the new one gets the rates that the C module reports.
  Their two profiles are compared the right way round.
- No report is made of a study with a surveyed slope or a section on which the brakes can't hold a
  standing train. Which one the complaint names, and the order of refusals, are only tested.
- The stretches cover the line with no gap or overlap. Each one's mark of more, less or same is true
  at every position in it, so a difference wider than the tolerance is never marked as the same. Nor
  is a position where just one speed is 0.
- A stretch names what each calculation named at every position in it, and rightly says whether the
  train is before, at or clearing that.
- The count of "same" is the number of positions whose speeds differ by no more than the tolerance,
  leaving out those where just one is 0. The counts of "more" and "less" are only tested.
- "By up to" is the widest difference among the positions that are searched, and the first if several
  are equally wide. That those are exactly the stretch's positions is only tested.
- The table for review has one row for each position where the new speed exceeds the old, in order
  and with both speeds, and has no others.

This holds for the warnings. That they reach the report is only tested.

- The warning about the line's end is given exactly when no station is at the last metre and no
  0 km/h restriction applies there.

## What's only tested or checked

- That the whole model matches the physics is tested, against exact curves and a train that's
  simulated in floating point. On random lines, with the placeholder rates and with random ones, that
  train has to keep every limit from the permitted speed.
- The limit of 0.5 km/h is tested with the same train, and with both kinds of rates. It's the cautious
  train that's described beside that limit.
- That the nearest of equal limits is named where they give the same speed is tested on random lines,
  with the placeholder rates and descents up to 30 per mille. On a descent that's stronger than the
  brakes, a farther one may be named.
- That both speeds and what's named for them are as if the stations ahead were 0 km/h restrictions,
  and those behind didn't exist, is tested on random lines. The simulated train has to stop at each.
- That a run time is less than 0.11 s above the exact sum, and never below it, is tested against a sum
  in floating point, on random runs and on runs of 1,000 km.
- That 1,000 stations take at most twice as long as 1,000 restrictions is tested on one 1,000 km line.
- Nothing is proved about the C module, or the C that passes it the study and reads its rates. Its
  speeds and the restrictions that it names are tested against a plain version that uses the rates it
  reports, on random lines with several sections.
- Every number and name in the printed tables and counts is tested against a plain version on random
  lines and tolerances, and so is which warnings are printed. The layout, and reading a study, are
  tested on fixed examples, and the complaints about a gap, an overlap or a misplaced station on
  random lists too.
- That the tolerance changes no printed speed, name, warning, run time or row for review is tested on
  random lines.
- The C module's rates are checked on every run. Which tables are refused is tested on random ones.

# Braking Curve Comparison

This command is for engineers who review a metro design. For each metre of a line, it finds the
highest speed from which a train can still slow for each restriction and station ahead. It prints
that new speed beside the one from an older C module, and marks where it allows more or less. It can
also time the runs between stations.

**The braking rates are invented.** A study says nothing about a real train until you [put in the
real ones](#putting-in-real-braking-rates).

## Running a study

A study is a JSON file that describes a train and a line. This one is examples/first.json:

```json
{
  "train": { "length_m": 90, "top_speed_kmh": 60, "reaction_s": 1.5, "acceleration_ms2": 1 },
  "permille_behind_start": 0,
  "slopes": [
    { "from_m": 0, "to_m": 200, "permille": -30 },
    { "from_m": 200, "to_m": 600, "permille": 0 }
  ],
  "sections": [{ "from_m": 0, "to_m": 600, "permille": -15.6 }],
  "restrictions": [{ "name": "Curve", "from_m": 100, "to_m": 150, "speed_kmh": 40 }],
  "stations": [{ "name": "Mill", "at_m": 0 }, { "name": "Quay", "at_m": 600 }]
}
```

Build the program, which needs a C compiler, and give it the study:

```sh
stet build
tmp/main examples/first.json --step 200
```

The second command prints this report:

```text
Positions are of the train's front, in metres. Speeds are in km/h.
The new calculation allows more at 2 positions, less at 447 and the same at 152.

Speed profiles, every 200 m
 At   Old   New  Change
  0   0.0   0.0     0.0
200  60.0  38.4   -21.6
400  60.0  60.0     0.0
600   0.0   0.0     0.0

Stretches
From   To           Old           New  Allows  By up to  Old set by    New set by
   0    0   0.0 to  0.0   0.0 to  0.0  same         0.0  at Mill       at Mill
   1    2  60.0 to 60.0  52.5 to 52.4  less        -7.6  top speed     before Curve
   3   99  59.9 to 40.3  52.2 to 38.4  less        -7.7  before Curve  before Curve
 100  150  40.0 to 40.0  38.4 to 38.4  less        -1.6  at Curve      at Curve
 151  240  60.0 to 60.0  38.4 to 40.0  less       -21.6  top speed     clearing Curve
 241  289  60.0 to 60.0  58.4 to 59.9  less        -1.6  top speed     top speed
 290  433  60.0 to 60.0  60.0 to 60.0  same         0.0  top speed     top speed
 434  434  60.0 to 60.0  60.0 to 60.0  same         0.0  before Quay   top speed
 435  436  59.8 to 59.6  59.9 to 59.7  MORE        +0.1  before Quay   before Quay
 437  441  59.5 to 58.8  59.5 to 58.8  same         0.0  before Quay   before Quay
 442  599  58.7 to  5.0  58.6 to  2.0  less        -3.8  before Quay   before Quay
 600  600   0.0 to  0.0   0.0 to  0.0  same         0.0  at Quay       at Quay

Run times at the permitted speeds, in seconds
From   To    Metres   Old   New  Change
Mill   Quay     600  55.9  64.8    +8.9
Total           600  55.9  64.8    +8.9

For review: every position where the new speed exceeds the old
 At   Old   New  Change  New set by
435  59.8  59.9    +0.1  before Quay
436  59.6  59.7    +0.1  before Quay
```

A stretch is a run of positions with the same mark and the same causes, and its row gives the speeds
at its two ends. Here the new calculation allows less after Curve, because the rear is still in it.
It allows a little more at 435 and 436 m, because the older module takes that level track for a
descent. examples/ has two longer studies.

- `--step METRES` sets the distance between the rows of the speed profiles. It's 100 by default.
- `--tolerance KMH` has [small differences](#small-differences) count as the same.
- Give `-` in place of the file to read standard input.
- If you move the program, keep tmp/main.foreign beside it.

The command exits with 0 after any report, even one with warnings or positions to review. It exits
with 1 for a study that it refuses, with 2 for a wrong option, a file that it can't read or braking
rates that it can't use, and with 3 if the report couldn't be written.

## Writing a study

Positions are whole metres in the direction of travel, up to 1,000 km. Speeds and slopes may have
one decimal place.

- `train` has `length_m`, `top_speed_kmh` and `reaction_s`, which is up to 60. Run times also need
  `acceleration_ms2`, which is from 0.01 to 5. Those last two may have two decimal places.
- `slopes` are as surveyed. Each has `from_m`, `to_m` and `permille`, which is negative downhill.
  They run from 0 to the end of the line, with no gaps.
- `sections` cover the line in the same way, with the one slope that the older module has for each.
- `permille_behind_start` is optional. It's the most downhill slope within a train's length behind
  0 m. The new calculation counts it like a surveyed slope, and the older module doesn't use it.
- `restrictions` each have a `name`, `from_m`, `to_m` and `speed_kmh`. They may overlap, and come in
  any order. One with a speed of 0 holds until the rear clears it, like any other.
- `stations` are optional. Each has a `name` and `at_m`, where the train's front stops. Each must be
  on the line, and beyond the one before it. No two stations or restrictions may share a name.

A study is refused at the first slope or section that starts in the wrong place. It's also refused
if the brakes can't hold a standing train on a slope or a section. With the invented rates, -112.1
per mille passes and -112.2 doesn't. A section's refusal comes after every other, and says where the
first such section starts.

## Putting in real braking rates

Edit `st_bands` in legacy/speed_table.c, and build again. Each band has a top speed in 0.1 km/h, up
to 10000, and a rate in mm/s², from 1 to 10000. The speeds must rise, and the rates must not. The
program checks this on every run.

## How the report is worked out

|                | The older module, in legacy/ | The new calculation               |
|----------------|------------------------------|-----------------------------------|
| Braking rates  | A table, by speed            | The same table, read from the C   |
| Slope          | One for each track section   | The most downhill under the train |
| Train length   | None                         | Limits hold until the rear clears |
| Reaction delay | None                         | Runs on, and gains speed downhill |
| Rounding       | To the nearest               | Toward the lower speed            |

During the delay, a train gains speed only while a descent is under it, and holds its speed
elsewhere. A limit counts only where it applies.

### Stations and run times

In both calculations, a station at or ahead of the front counts as a 0 km/h restriction that's
listed before the others, and one behind it doesn't count. So the report never says "clearing Quay".
A restriction still holds across a station, until the rear clears it.

Given `acceleration_ms2` and at least two stations, the report times each run by both profiles. The
acceleration changes no permitted speed, and `--step` changes no time.

- The train starts at rest. Its speed v at each next metre is the lower of the permitted speed and
  what it can reach from its speed u a metre earlier, by v² = u² + 2a. That metre takes 2/(u + v)
  seconds.
- The run ends at the first metre after its start where the permitted speed is 0, which downhill may
  be short of the station. The train has arrived if it has moved, is at most 10 m short, and the
  second station is what's named there. Otherwise the time reads `blocked`.
- None of the last 20 metres before the station takes more than 3.6 s, which is a crawl at 1 km/h.
  Each metre by which a train that has arrived is short of the station takes 3.6 s too.
- Times are rounded up to 0.1 s. Change and Total go by the printed figures, so a blocked run has no
  change, and blocks its column's total.

### Small differences

A position is marked and counted as the same if its two printed speeds differ by no more than
`--tolerance`. That's from 0 to 5, with up to one decimal place, and is 0 by default. A tolerance
above 0 is printed under the counts, before any warnings. Where just one of the speeds is 0, the
position is more or less, whatever the tolerance.

The tolerance changes only the marks and the counts, so a stretch may read "same" by up to -0.3.
**Every position where the new speed exceeds the old is still listed for review,** so that list may
have more rows than the count of "more".

## Limits

**A study knows nothing beyond the line's two ends.** The report warns of the first two of these, in
this order, under its counts.

- Without `permille_behind_start`, only the part of the train that's past 0 m is counted. So new
  speeds may be too high for the first train's length.
- The end of the line isn't a stop, since a study may cover part of a longer line. So a forgotten
  buffer stop permits the top speed there. The warning is given unless a station is at the last
  metre or a 0 km/h restriction applies there, as one does until the rear has cleared it.
- A study can't give a restriction behind 0 m, though the rear may still be in one for the first
  train's length. **This gets no warning.** To count such a restriction, start the survey earlier.

**Some of the physics is left out.** Nothing is allowed for motors that go on accelerating, or for
rotating mass. Run times take acceleration as constant on any slope, and leave out time at
platforms.

**Rounding and whole metres cost a little speed.** On slopes up to 40 per mille, the new speed is at
most 0.5 km/h below the lowest true highest speed within 2 m either side. That's measured against a
cautious train, which differs from a real one in two ways. **Either can withhold several km/h.**

- Past the end of the line, it keeps the last metre's slope and limit, and has nothing more to brake
  for. On -30 per mille with a 1.5 s delay and a 40 km/h curve up to 100 m, a 90 m train gets 38.4
  at 185 m if the line ends at 190 m, and 39.5 if it ends at 191 m. Surveying further cures this.
- No climb slows it during its delay. On +40 with a 3 s delay, it gets 21.5 at 30 m before a
  station, where a train that the climb slowed could stop from 24.8.

**Tightening a restriction can raise an old speed,** since the older module keeps its rounding. On
the level, lowering one from 7.0 to 6.9 km/h raises the old speed 34 m before it from 31.7 to 31.8.

NOTES.md has the finer rules.

## What's proved

Everything in this section is proved for every study and table of rates that the program accepts.
The proofs begin once a study has been read, and end before the report is put together.

### The new speeds

- Each speed is the highest, in steps of 0.1 km/h, from which a train can run for the reaction delay
  and then brake to keep every limit ahead. That's in a cautious model, which moves the train in
  steps of at most a metre (`can_react` in src/reaction.stet and `can_brake` in src/braking.stet).
- Each step follows the equations of motion, except that a climb doesn't slow the train during the
  delay. It's rounded toward the lower speed, by no more than a fixed amount, such as a microsecond.
- No speed is above the train's top speed, or above a restriction that any part of the train is in.
- The speed at each station is 0. Up to a station, each speed is the one that a 0 km/h restriction
  there would give. Adding a station never raises a speed, and changes none beyond its own position.
- Lowering, lengthening or adding restrictions never raises a speed, and nor do steeper descents.
- Giving the slope behind 0 m never raises a speed, and changes none from a train's length onward.
  Each speed is then the one that the line would get if it were surveyed from a train's length
  earlier.

### What's named for a new speed

- The restriction or station that's named would give that speed with no others on the line. If the
  top speed is named, a line with neither would.
- If a train 0.1 km/h faster would break a limit during its delay, the first such limit is named,
  rather than one that it would have to brake for later.
- Of equally low limits at one place, the top speed is named first, then a station, and then the
  first listed restriction. But of stations and restrictions that a train would break together
  during its delay, the nearest is named. A limit also wins an exact tie with the braking curve for
  a later one.

### The time of one run

- A run is blocked exactly when the rule above says so. Otherwise its time is the sum of its metres'
  times, with the crawl at its end, rounded up to 0.1 s. Each metre's speed is rounded down, by
  under 0.00000000001 km/h, and its time up, by under a nanosecond.
- Lowering, lengthening or adding restrictions never shortens a new run time, or unblocks one.
- Making any slopes more downhill, or the one behind 0 m, never shortens a new run time. That says
  nothing about a run that's blocked on either line.

### The comparison, at any tolerance

- Both calculations get the same study, and the new one gets the rates that the C module reports.
  Their two profiles are compared the right way round.
- No report is made of a study with a slope or a section on which the brakes can't hold a standing
  train.
- The stretches cover the line with no gap or overlap. Each one's mark is true at every position in
  it, so a difference wider than the tolerance is never marked as the same. Nor is a position where
  just one speed is 0.
- A stretch names what each calculation named at every position in it, and rightly says whether the
  train is before, at or clearing that.
- The count of "same" is the number of positions whose speeds differ by no more than the tolerance,
  leaving out those where just one is 0.
- "By up to" is the widest difference among the positions that are searched, and the first if
  several are equally wide.
- The table for review has one row for each position where the new speed exceeds the old, in order
  and with both speeds, and has no others.
- The warning about the line's end is made exactly when no station is at the last metre and no
  0 km/h restriction applies there.

## What's only tested

Nothing in this section is proved. Unless it says otherwise, each is tested on random studies.

- **The model matches the physics.** It's compared with exact curves, and with a cautious train
  that's simulated in floating point. From the permitted speed, that train has to keep every limit
  and stop at each station, with the invented rates and with random ones.
- **Rounding costs at most 0.5 km/h in all,** as measured against the same train.
- **The older module, and the C that calls it, are right.** Their speeds and causes are compared
  with a plain version's.
- **Stations act as 0 km/h restrictions up to themselves,** in both profiles and in what's named.
- **The nearest of equal limits that give the same speed is named.** That's tested with the invented
  rates and descents up to 30 per mille. On a descent that's stronger than the brakes, a farther one
  may be named.
- **A run time is never below the exact sum, and less than 0.11 s above it,** even over 1,000 km.
- **The report puts each answer in its place.** Every printed number, name and warning is compared
  with a plain version's. That covers the counts of "more" and "less", the positions that "By up to"
  searches, picking out each run and adding up the times. The layout is tested on fixed examples.
- **The marks and counts use the tolerance that you gave,** and it changes nothing else.
- **A study is read rightly, and each refusal comes in its order and names the right thing.** That's
  tested on fixed examples. Gaps, overlaps, misplaced stations, slopes that are too steep and bad
  tables of rates are tested on random ones too.
- **1,000 stations take at most twice as long as 1,000 restrictions,** on one line of 1,000 km.

## Working on it

Run `stet prove`, and then `stet test --scripts`. Start reading at src/main.stet and src/cause.stet.

- A proved rule about one call is a claim on that function. The rules that need several calls, as
  those that compare two studies do, are in src/rules/. src/proofs/ has only the lemmas behind them.
- Each module's tests are beside it. src/command/ has the tests of the whole command, by subject,
  and src/samples.tests builds the studies that they share.

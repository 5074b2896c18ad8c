# Braking Curve Comparison

This command is for engineers who review a metro design. For each metre of a line, it finds the
highest speed from which a train can still slow for each restriction and station ahead. It prints
that new speed beside the one from an older C module, and marks where it allows more or less. It can
also time the runs between stations.

**The braking rates are invented.** A study says nothing about a real train until you
[put in the real ones](#putting-in-real-braking-rates).

## Running a study

A study is a JSON file that describes a train and a line. This one is examples/first.json:

```json
{
  "train": { "length_m": 90, "top_speed_kmh": 60, "reaction_s": 1.5, "acceleration_ms2": 1 },
  "permille_behind_start": 0,
  "slopes": [
    { "from_m": 0, "to_m": 200, "permille": -30 },
    { "from_m": 200, "to_m": 600, "permille": 0 }
  ],
  "sections": [{ "from_m": 0, "to_m": 600, "permille": -15.6 }],
  "restrictions": [{ "name": "Curve", "from_m": 100, "to_m": 150, "speed_kmh": 40 }],
  "stations": [{ "name": "Mill", "at_m": 0 }, { "name": "Quay", "at_m": 600 }]
}
```

Build the program, which needs a C compiler, and give it the study:

```sh
stet build
tmp/main examples/first.json --step 200
```

The second command prints this report:

```text
Positions are of the train's front, in metres. Speeds are in km/h.
The new calculation allows more at 2 positions, less at 447 and the same at 152.

Speed profiles, every 200 m
 At   Old   New  Change
  0   0.0   0.0     0.0
200  60.0  38.4   -21.6
400  60.0  60.0     0.0
600   0.0   0.0     0.0

Stretches
From   To           Old           New  Allows  By up to  Old set by    New set by
   0    0   0.0 to  0.0   0.0 to  0.0  same         0.0  at Mill       at Mill
   1    2  60.0 to 60.0  52.5 to 52.4  less        -7.6  top speed     before Curve
   3   99  59.9 to 40.3  52.2 to 38.4  less        -7.7  before Curve  before Curve
 100  150  40.0 to 40.0  38.4 to 38.4  less        -1.6  at Curve      at Curve
 151  240  60.0 to 60.0  38.4 to 40.0  less       -21.6  top speed     clearing Curve
 241  289  60.0 to 60.0  58.4 to 59.9  less        -1.6  top speed     top speed
 290  433  60.0 to 60.0  60.0 to 60.0  same         0.0  top speed     top speed
 434  434  60.0 to 60.0  60.0 to 60.0  same         0.0  before Quay   top speed
 435  436  59.8 to 59.6  59.9 to 59.7  MORE        +0.1  before Quay   before Quay
 437  441  59.5 to 58.8  59.5 to 58.8  same         0.0  before Quay   before Quay
 442  599  58.7 to  5.0  58.6 to  2.0  less        -3.8  before Quay   before Quay
 600  600   0.0 to  0.0   0.0 to  0.0  same         0.0  at Quay       at Quay

Run times at the permitted speeds, in seconds
From   To    Metres   Old   New  Change
Mill   Quay     600  55.9  64.8    +8.9
Total           600  55.9  64.8    +8.9

For review: every position where the new speed exceeds the old
 At   Old   New  Change  New set by
435  59.8  59.9    +0.1  before Quay
436  59.6  59.7    +0.1  before Quay
```

A stretch's row gives the speeds at its two ends. Here the new calculation allows less after Curve,
while the rear is still in it. It allows more at 435 and 436 m, where the older module takes level
track for a descent. examples/ has two longer studies.

- `--step METRES` sets the distance between the rows of the speed profiles. It's 100 by default.
- `--tolerance KMH` marks and counts a difference up to that size as the same, unless just one of
  the speeds is 0. It's from 0 (the default) to 5, with up to one decimal place. **Every position
  where the new speed exceeds the old is still listed for review.**
- Give `-` in place of the file to read standard input.
- If you move the program, keep tmp/main.foreign beside it.

The command exits with 0 after any report, even one with warnings or positions to review. It exits
with 1 for a study that it refuses, with 2 for a wrong option, a file that it can't read or braking
rates that it can't use, and with 3 if the report couldn't be written.

## Writing a study

Positions are whole metres in the direction of travel, up to 1,000 km. Speeds and slopes may have
one decimal place.

- `train` has `length_m`, `top_speed_kmh` and `reaction_s`, which is up to 60. Run times also need
  `acceleration_ms2`, which is from 0.01 to 5. Those last two may have two decimal places.
- `slopes` are as surveyed. Each has `from_m`, `to_m` and `permille`, which is negative downhill.
  They run from 0 to the end of the line, with no gaps.
- `sections` cover the line in the same way, with the one slope that the older module has for each.
- `permille_behind_start` is optional. It's the most downhill slope within a train's length behind
  0 m. The new calculation counts it like a surveyed slope, and the older module doesn't use it.
- `restrictions` each have a `name`, `from_m`, `to_m` and `speed_kmh`. They may overlap, and come in
  any order. One with a speed of 0 holds until the rear clears it, like any other.
- `stations` are optional. Each has a `name` and `at_m`, where the train's front stops. Each must be
  on the line, and beyond the one before it. No two stations or restrictions may share a name.

A study is refused if the brakes can't hold a standing train on a slope or a section. With the
invented rates, -112.1 per mille passes and -112.2 doesn't.

## Putting in real braking rates

Edit `st_bands` in legacy/speed_table.c, and build again. Each band has a top speed in 0.1 km/h, up
to 10000, and a rate in mm/s², from 1 to 10000. The speeds must rise, and the rates must not. The
program checks this on every run.

## How the report is worked out

|                | The older module, in legacy/ | The new calculation               |
|----------------|------------------------------|-----------------------------------|
| Braking rates  | A table, by speed            | The same table, read from the C   |
| Slope          | One for each track section   | The most downhill under the train |
| Train length   | None                         | Limits hold until the rear clears |
| Reaction delay | None                         | Runs on, and gains speed downhill |
| Rounding       | To the nearest               | Toward the lower speed            |

A station counts as a 0 km/h restriction until the front has passed it. Given an acceleration and at
least two stations, the report times each run, from rest and within the permitted speeds. The last
20 m are timed at no less than 1 km/h. A run reads `blocked` if the train has to stop for anything
but the station, or more than 10 m short of it. NOTES.md has the exact rules.

## Limits

**A study knows nothing beyond the line's two ends.** The report warns of the first two of these, in
this order, under its counts.

- Without `permille_behind_start`, only the part of the train that's past 0 m is counted. So new
  speeds may be too high for the first train's length.
- The end of the line isn't a stop, since a study may cover part of a longer line. So a forgotten
  buffer stop permits the top speed there. The warning is given unless a station is at the last
  metre or a 0 km/h restriction applies there, as one does until the rear has cleared it.
- A study can't give a restriction behind 0 m, though the rear may still be in one for the first
  train's length. **This gets no warning.** To count such a restriction, start the survey earlier.

**Some of the physics is left out.** Nothing is allowed for motors that go on accelerating, or for
rotating mass. Run times take acceleration as constant on any slope, and leave out time at
platforms.

**Rounding and whole metres cost a little speed.** On slopes up to 40 per mille, the new speed is at
most 0.5 km/h below the lowest true highest speed within 2 m either side. That's measured against a
cautious train, which differs from a real one in two ways. **Either can withhold several km/h.**

- Past the end of the line, it keeps the last metre's slope and limit, and has nothing more to brake
  for. On -30 per mille with a 1.5 s delay and a 40 km/h curve up to 100 m, a 90 m train gets 38.4
  at 185 m if the line ends at 190 m, and 39.5 if it ends at 191 m. Surveying further cures this.
- No climb slows it during its delay. On +40 with a 3 s delay, it gets 21.5 at 30 m before a
  station, where a train that the climb slowed could stop from 24.8.

**Tightening a restriction can raise an old speed,** since the older module keeps its rounding. On
the level, lowering one from 7.0 to 6.9 km/h raises the old speed 34 m before it from 31.7 to 31.8.

## What's proved

These hold for every study and table of rates that the program accepts. The proofs begin once a
study has been read, and end before the report is put together.

### The new speeds

- Each is the highest, in steps of 0.1 km/h, from which a train can run for the reaction delay and
  then brake to keep every limit ahead. That's in a cautious model, which moves the train at most a
  metre at a time (`can_react` in src/reaction.stet and `can_brake` in src/braking.stet).
- Each step follows the equations of motion, except that a climb doesn't slow the train during the
  delay. It's rounded toward the lower speed, by no more than a fixed amount.
- None is above the train's top speed, or above a restriction that any part of the train is in.
- The speed at a station is 0, and those before it are what a 0 km/h restriction there would give. A
  station changes none beyond itself.
- Tighter or added restrictions, added stations and steeper descents never raise one.
- Giving the slope behind 0 m never raises one, and changes none from a train's length onward. Each
  is then what a survey from a train's length earlier would give.
- What's named for a speed would give that speed with nothing else on the line. A limit that's
  broken during the delay is named before one that's braked for, and ties go as NOTES.md says.

### The time of one run

- A run is blocked exactly when its rule says so. Otherwise its time is the sum of its metres'
  times, rounded up to 0.1 s. Each metre's speed is rounded down by under 0.00000000001 km/h, and
  its time up by under a nanosecond.
- Tighter or added restrictions never shorten or unblock a new run. Steeper descents never shorten
  one, if it's blocked on neither line.

### The comparison, at any tolerance

- Both calculations get the same study, the new one gets the rates that the C module reports, and
  the two are compared the right way round.
- No report is made if the brakes can't hold a standing train on a slope or a section.
- The stretches cover the line with no gap or overlap. Each one's mark, and what it names, are true
  at every position in it.
- The count of "same" is exact, and "By up to" is the first of the widest differences that are
  searched.
- The table for review has just the positions where the new speed exceeds the old, in order and with
  both speeds.
- The warning about the line's end is made exactly when no stop applies at the last metre.

## What's only tested

None of this is proved. It's tested on random studies, except where it says otherwise.

- The model matches the physics, and withholds at most 0.5 km/h in all. That's tested against exact
  curves and a simulation of the cautious train, with the invented rates and with random ones.
- The older module, and the C that passes it the study and reads its rates, agree with a plain
  version.
- Stations act as 0 km/h restrictions in the old speeds, and in what both calculations name.
- The nearest of equal limits that give the same speed is named, with the invented rates and
  descents up to 30 per mille. On a descent that's stronger than the brakes, a farther one may be
  named.
- A run time is never below the exact sum, and is less than 0.11 s above it, even over 1,000 km.
- Every printed number, name and warning agrees with a plain version of the report. That covers the
  counts of "more" and "less", the positions that "By up to" searches, and the table of run times.
- The marks and counts use the tolerance that you gave, and it changes no other answer.
- A study is read rightly, the refusals of a study or of the rates come in order and name the right
  thing, and the report is laid out as shown. Most of those tests are fixed examples.
- On one line of 1,000 km, 1,000 stations take at most twice as long as 1,000 restrictions.

## Working on it

Run `stet prove`, and then `stet test --scripts`. Start reading at src/main.stet and src/cause.stet.

- A proved rule about one call is a claim on that function. The rules that need several calls, as
  those that compare two studies do, are in src/rules/. src/proofs/ has only the lemmas behind them.
- Each module's tests are beside it. src/command/ has the tests of the whole command, by subject,
  and src/samples.tests builds the studies that they share.

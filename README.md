# Braking Curve Comparison

An offline study for engineers who review a metro design. For each metre of a line, it finds the
highest speed from which a train can still slow for each restriction ahead, and marks where that's
more or less than an older C module allows.

|                | The older module, in legacy/ | The new calculation               |
|----------------|------------------------------|-----------------------------------|
| Braking rates  | A table, by speed            | The same table, read from the C   |
| Slope          | One for each track section   | The most downhill under the train |
| Train length   | None                         | Limits hold until the rear clears |
| Reaction delay | None                         | Runs on, and gains speed downhill |
| Rounding       | To the nearest               | Toward the lower speed            |

During the delay, a train gains speed only while a descent is under it, and a limit counts only
where it applies. Nothing is allowed for motors that go on accelerating, or for rotating mass.

Rounding and whole metres cost a little. **On slopes up to 40 per mille, the new speed is at most
0.5 km/h below the lowest true highest speed within 2 m either side.**

**The braking rates are invented.** NOTES.md lists that and the other assumptions.

## Running it

Build it with `stet build`, which needs a C compiler. Keep tmp/main.foreign beside the program.

    tmp/main examples/riverside.json
    tmp/main examples/riverside.json --step 1

It prints both speed profiles (every 100 m, or every `--step`), then the stretches, and then every
position where the new speed exceeds the old. These are some of the example's stretches, with the
speeds at their two ends:

    From    To           Old           New  Allows  By up to  Old set by          New set by
     458   699  80.0 to 40.3  69.4 to 38.4  less       -10.6  before River curve  before River curve
     790   850  40.0 to 40.0  40.0 to 40.0  same         0.0  at River curve      at River curve
     851   940  80.0 to 80.0  40.0 to 40.0  less       -40.0  top speed           clearing River curve
    1536  1716  74.8 to 44.7  79.9 to 44.8  MORE        +5.1  before Hill stop    before Hill stop

It exits with 0 after a report, 1 for a study that it refuses, 2 for a wrong option or a file that
it can't read, and 3 if the report couldn't be written.

## A study

A study is a JSON file like examples/riverside.json, or `-` for standard input. Positions are whole
metres in the direction of travel, up to 1,000 km.

- `train` has `length_m`, `top_speed_kmh` and `reaction_s` (up to 60, with two decimal places).
- `slopes` are as surveyed. Each has `from_m`, `to_m` and `permille`, which is negative downhill.
  They run from 0 to the end of the line, with no gaps.
- `sections` cover the line in the same way, with the one slope that the older module has for each.
- `restrictions` each have a `name`, `from_m`, `to_m` and `speed_kmh`. They may overlap, and come in
  any order. A stopping point has a speed of 0.

Speeds and slopes may have one decimal place.

## What's proved

These hold for the new calculation, for any study and any rates that don't grow with speed.

- Each speed is the highest, in steps of 0.1 km/h, from which a train can run for the reaction delay
  and then brake to keep every limit ahead. That's in a cautious model that moves a metre at a time,
  and ends the delay to the millimetre (`can_react` in src/reaction.stet and `can_brake` in
  src/braking.stet).
- Speeds are rounded down, and gravity's forward pull is rounded up wherever it's rounded.
- No speed is above the train's top speed, or above a restriction that any part of the train is in.
- Lowering, lengthening or adding restrictions never raises the speed anywhere.
- The stretches cover the line with no gap or overlap, and more, less or same is true of every
  position in each.
- The positions chosen for review are exactly those where the new speed exceeds the old.

## What's only tested or checked

- That the model matches the physics is tested, against exact curves and a train that's simulated in
  floating point on random lines. That train has to keep every limit from the permitted speed.
- The limit of 0.5 km/h is tested with the same train, and only with the placeholder braking rates.
- That the restriction named for a new speed would give that speed by itself is tested on random
  lines.
- The C module, reading a study and printing the report are tested.
- That the C module's rates don't grow with speed is checked on every run.

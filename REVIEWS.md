# Reviews

The owner has since settled every case below. README.md and NOTES.md say what holds today.

## 2027-01-08, at 42a1d5b

**No bug found.** Five cases follow the written rules, but could mislead a user.

### For the owner to decide, most important first

1. **One metre before a downhill station can add 72 s to a run, with no warning.** Should it count?

       {"train": {"length_m": 90, "top_speed_kmh": 80, "reaction_s": 3, "acceleration_ms2": 1},
        "permille_behind_start": -17,
        "slopes": [{"from_m": 0, "to_m": 1000, "permille": -17}],
        "sections": [{"from_m": 0, "to_m": 1000, "permille": -17}],
        "restrictions": [],
        "stations": [{"name": "Mill", "at_m": 0}, {"name": "Quay", "at_m": 1000}]}

   The old time is 68.9 s, and the new is 159.5. With -18 for each -17, the new time is 88.5, so the
   steeper line looks 71 s quicker. At -17, the new speed at 999 m is 0.1 km/h, and 2/(u + v) gives
   72 s for the last metre. At -18 it's 0, and that metre isn't timed. Both times are what the rule
   asks for. With a 2 s delay, the same jump is between -33.0 (158.4 s) and -33.1 (86.9 s).
2. **A restriction behind 0 m gets no warning.** A 90 m train on the level is permitted 80.0 from 0 m,
   and with `permille_behind_start` given, the report has no warning about the start. Survey it from
   100 m earlier, with a 25 km/h restriction that ends 1 m before that start, and the same 90 m get
   25.0. README.md gives this limit, as you asked. Should the report, too?
3. **With a tolerance, the counts can say "more at 0 positions" above a long list for review.** Take a
   level line with one section of -5, a top speed of 80, no delay and a station at its end, at 600 m.
   At `--tolerance 5` every position counts as the same, and 283 are listed, by up to +1.8. This is
   the open question in NOTES.md.
4. **A tolerance can mark a stretch "same" where the train can't move at all.** Take a 300 m line on
   -40, a 4 s delay and a 5 km/h restriction over all of it. The old speed is 5.0 and the new is 0.0,
   so at `--tolerance 5` all 301 positions are the same. As the new speed at the last metre is 0, there's
   no warning that the line doesn't end in a stop, either. Should a speed of 0 always be marked?
5. **On a climb, more than 0.5 km/h is withheld from a train that coasts.** On +40 with a 3 s delay,
   30 m before a station, the new speed is 21.5. A train that the climb slows during the delay could
   stop from 24.8. NOTES.md has the train hold its speed, which is the safe side, and the 0.5 km/h
   limit is measured against that train. Is that the "true highest speed" that you meant?

### What was tried

- 4,000 random studies of 1 to 800 m, with slopes up to 112 per mille, delays up to 60 s, and
  overlapping restrictions and stations, against a model in floating point that was written for this
  review. No new speed was unsafe, and none broke the 0.5 km/h limit on slopes up to 40.
- On the same studies, at tolerances of 0, 0.1, 0.5 and 5: the counts, warnings, stretches, list for
  review and run times, and that stations act as 0 km/h restrictions only up to themselves.
- Odd numbers in studies and options. Names with line breaks, escapes and invisible characters.
  Repeated fields, and studies that were doubled, nested, cut short, empty or in UTF-16.
- Links, pipes, a full disk, and a report piped back in. Rebuilding with other rates, good and bad.
- Lines of 1,000 km with a million slopes, 20,000 restrictions, 100,000 stations or a train as long as
  the line. Each took under 4 s. A line of 100 km with a 60 s delay took 10 s.

## 2027-01-08, at adff60d

A second review of the same code, which looked where the first didn't. **No bug found.** Three more
cases follow the written rules, but could mislead a user.

### For the owner to decide, most important first

1. **Near the end of a downhill line, nearly 6 km/h can be withheld for a restriction that the rear
   has cleared.** This is your example from the ticket on descents, on a line that ends at 190 m:

       {"train": {"length_m": 90, "top_speed_kmh": 80, "reaction_s": 1.5},
        "permille_behind_start": -30,
        "slopes": [{"from_m": 0, "to_m": 190, "permille": -30}],
        "sections": [{"from_m": 0, "to_m": 190, "permille": -30}],
        "restrictions": [{"name": "Curve", "from_m": 0, "to_m": 100, "speed_kmh": 40}]}

   At 185 m it prints 38.4, which you called too low. End the line at 191 m, and it prints your 39.5.
   On -40 with a 4.5 s delay, the two are 33.6 and 39.3. NOTES.md has a train that runs past the end
   keep the limit that it had there. That's the safe side, but README.md's limit of 0.5 km/h holds
   only against that train, and README.md doesn't say so. Should a restriction be released past the
   end of the line, or should README.md give the exception?
2. **A forgotten buffer stop can go without its warning.** Take the same study on -40, with a 4 s delay
   and Curve at 5 km/h. It has no stop anywhere, and the old speed at the last metre is 80.0. But the
   new speed there is 0.0, so there's no warning. End the line at 191 m, and the last speed is 74.3,
   with the warning. That's the condition that you set, and NOTES.md names the gap. Should only a
   station or a 0 km/h restriction silence the warning?
3. **Tightening a restriction can raise an old speed.** Take a level line of 600 m, a top speed of 80
   and a restriction from 500 to 600 m. Lower it from 7.0 to 6.9, and the old speed at 466 m rises from
   31.7 to 31.8. On that line, 17 of the 400 steps of 0.1 from 40 down to 0 raise some old speed.
   README.md promises the rule for the new calculation alone, but SPEC.md and rule 4 in NOTES.md say
   "a permitted speed". Should they say "a new speed"?

### What was tried

- 3,000 random studies of 1 to 2,000 m, and 1,000 more in a copy built with rates from 1 to 10,000
  mm/s² and speeds up to 1,000 km/h. Every old speed, and what's named for it, matched a model in exact
  arithmetic that was written for this review from the older module's rules.
- Each of those studies against changed copies of itself. Shuffling the restrictions changed no speed
  or run time. Cutting the slopes and sections into single metres, or surveying from a train's length
  earlier, changed no speed, name or run time. Tightening raised no new speed, and shortened or
  unblocked no new run. What's named for each new speed gave that speed by itself.
- The given cases, through the built program. All pass but the five that the last ticket corrected.
  README.md's samples of reports are what the program prints.
- A misplaced station given as a string, a list or "NaN", under escaped field names, or after a
  byte-order mark, and a restriction that calls itself a station. Each was refused.
- A top speed of 0, climbs of 200 and 1,000 per mille, a long descent that's stronger than the brakes
  at speed, and buffers 0 to 10 m beyond a downhill station.
- Running the program through a link, from the PATH, without main.foreign, and with its input or
  output closed. Repeated options, and the largest `--step`.
- A 213 MB study with a million each of slopes, sections, restrictions and stations took 4 s and 1.3 GB.
- Many equal restrictions are slow if the train clears each before the next. On 1,000 km, with a 10 m
  train and a 3 s delay, one every 50 m took 21 s, and one every 20 m took 50 s. The first took 1.5 s
  with a 90 m train, and 0.4 s on 100 km, so no real metro would meet this.

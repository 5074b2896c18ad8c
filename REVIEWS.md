# Reviews

## 2027-01-08, at 42a1d5b

**No bug found.** Five cases follow the written rules, but could mislead a user.

### For the owner to decide, most important first

1. **One metre before a downhill station can add 72 s to a run, with no warning.** Should it count?

       {"train": {"length_m": 90, "top_speed_kmh": 80, "reaction_s": 3, "acceleration_ms2": 1},
        "permille_behind_start": -17,
        "slopes": [{"from_m": 0, "to_m": 1000, "permille": -17}],
        "sections": [{"from_m": 0, "to_m": 1000, "permille": -17}],
        "restrictions": [],
        "stations": [{"name": "Mill", "at_m": 0}, {"name": "Quay", "at_m": 1000}]}

   The old time is 68.9 s, and the new is 159.5. With -18 for each -17, the new time is 88.5, so the
   steeper line looks 71 s quicker. At -17, the new speed at 999 m is 0.1 km/h, and 2/(u + v) gives
   72 s for the last metre. At -18 it's 0, and that metre isn't timed. Both times are what the rule
   asks for. With a 2 s delay, the same jump is between -33.0 (158.4 s) and -33.1 (86.9 s).
2. **A restriction behind 0 m gets no warning.** A 90 m train on the level is permitted 80.0 from 0 m,
   and with `permille_behind_start` given, the report has no warning about the start. Survey it from
   100 m earlier, with a 25 km/h restriction that ends 1 m before that start, and the same 90 m get
   25.0. README.md gives this limit, as you asked. Should the report, too?
3. **With a tolerance, the counts can say "more at 0 positions" above a long list for review.** Take a
   level line with one section of -5, a top speed of 80, no delay and a station at its end, at 600 m.
   At `--tolerance 5` every position counts as the same, and 283 are listed, by up to +1.8. This is
   the open question in NOTES.md.
4. **A tolerance can mark a stretch "same" where the train can't move at all.** Take a 300 m line on
   -40, a 4 s delay and a 5 km/h restriction over all of it. The old speed is 5.0 and the new is 0.0,
   so at `--tolerance 5` all 301 positions are the same. As the new speed at the last metre is 0, there's
   no warning that the line doesn't end in a stop, either. Should a speed of 0 always be marked?
5. **On a climb, more than 0.5 km/h is withheld from a train that coasts.** On +40 with a 3 s delay,
   30 m before a station, the new speed is 21.5. A train that the climb slows during the delay could
   stop from 24.8. NOTES.md has the train hold its speed, which is the safe side, and the 0.5 km/h
   limit is measured against that train. Is that the "true highest speed" that you meant?

### What was tried

- 4,000 random studies of 1 to 800 m, with slopes up to 112 per mille, delays up to 60 s, and
  overlapping restrictions and stations, against a model in floating point that was written for this
  review. No new speed was unsafe, and none broke the 0.5 km/h limit on slopes up to 40.
- On the same studies, at tolerances of 0, 0.1, 0.5 and 5: the counts, warnings, stretches, list for
  review and run times, and that stations act as 0 km/h restrictions only up to themselves.
- Odd numbers in studies and options. Names with line breaks, escapes and invisible characters.
  Repeated fields, and studies that were doubled, nested, cut short, empty or in UTF-16.
- Links, pipes, a full disk, and a report piped back in. Rebuilding with other rates, good and bad.
- Lines of 1,000 km with a million slopes, 20,000 restrictions, 100,000 stations or a train as long as
  the line. Each took under 4 s. A line of 100 km with a 60 s delay took 10 s.

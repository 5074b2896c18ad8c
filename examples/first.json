{
  "train": { "length_m": 90, "top_speed_kmh": 60, "reaction_s": 1.5, "acceleration_ms2": 1 },
  "permille_behind_start": 0,
  "slopes": [
    { "from_m": 0, "to_m": 200, "permille": -30 },
    { "from_m": 200, "to_m": 600, "permille": 0 }
  ],
  "sections": [{ "from_m": 0, "to_m": 600, "permille": -15.6 }],
  "restrictions": [{ "name": "Curve", "from_m": 100, "to_m": 150, "speed_kmh": 40 }],
  "stations": [{ "name": "Mill", "at_m": 0 }, { "name": "Quay", "at_m": 600 }]
}

{
  "train": { "length_m": 90, "top_speed_kmh": 80, "reaction_s": 1.5, "acceleration_ms2": 1 },
  "permille_behind_start": 0,
  "slopes": [
    { "from_m": 0, "to_m": 100, "permille": 0 },
    { "from_m": 100, "to_m": 400, "permille": -30 },
    { "from_m": 400, "to_m": 1700, "permille": 0 }
  ],
  "sections": [
    { "from_m": 0, "to_m": 900, "permille": -10 },
    { "from_m": 900, "to_m": 1700, "permille": 0 }
  ],
  "restrictions": [
    { "name": "River curve", "from_m": 400, "to_m": 500, "speed_kmh": 40 },
    { "name": "Buffers", "from_m": 1700, "to_m": 1700, "speed_kmh": 0 }
  ],
  "stations": [
    { "name": "Mill", "at_m": 0 },
    { "name": "Quay", "at_m": 900 },
    { "name": "Park", "at_m": 1700 }
  ]
}

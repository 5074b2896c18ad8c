{
  "train": { "length_m": 90, "top_speed_kmh": 80, "reaction_s": 1.5 },
  "slopes": [
    { "from_m": 0, "to_m": 300, "permille": 0 },
    { "from_m": 300, "to_m": 700, "permille": -30 },
    { "from_m": 700, "to_m": 1000, "permille": 0 },
    { "from_m": 1000, "to_m": 1150, "permille": -12.5 },
    { "from_m": 1150, "to_m": 1800, "permille": 15 }
  ],
  "sections": [
    { "from_m": 0, "to_m": 1000, "permille": -12 },
    { "from_m": 1000, "to_m": 1800, "permille": -12.5 }
  ],
  "restrictions": [
    { "name": "River curve", "from_m": 700, "to_m": 850, "speed_kmh": 40 },
    { "name": "Hill stop", "from_m": 1800, "to_m": 1800, "speed_kmh": 0 }
  ]
}

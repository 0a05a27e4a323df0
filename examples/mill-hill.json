{
  "name": "Mill Hill",
  "speed_limit_kmh": 80,
  "road": [
    { "length_m": 900, "grade_percent": 8, "sight_m": 200 },
    { "length_m": 150, "grade_percent": 6, "turn_degrees": 150, "sight_m": 50 },
    { "length_m": 1200, "grade_percent": 9, "turn_degrees": -40, "sight_m": 150 }
  ],
  "traffic": {
    "minutes": 30,
    "days": 3,
    "periods": [
      {
        "name": "Morning",
        "hours_a_year": 400,
        "outbound": { "cars": 350, "campers": 24 },
        "inbound": { "cars": 60 }
      },
      {
        "name": "Evening",
        "hours_a_year": 400,
        "outbound": { "cars": 60 },
        "inbound": { "cars": 350, "campers": 20, "lorries": 10 }
      }
    ]
  },
  "sites": [
    { "name": "Barn", "at_m": 800, "direction": "outbound" },
    { "name": "Ford", "at_m": 1500, "direction": "outbound" },
    { "name": "Gate", "at_m": 1300, "direction": "inbound" }
  ]
}

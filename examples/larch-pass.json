{
  "name": "Larch Pass road",
  "from": "Village",
  "to": "Larch Pass",
  "speed_limit_kmh": 80,
  "road": [
    { "length_m": 350, "grade_percent": 2, "turn_degrees": -15, "sight_m": 250 },
    { "length_m": 200, "grade_percent": 5, "turn_degrees": 50, "sight_m": 110 },
    { "length_m": 220, "grade_percent": 7, "turn_degrees": -55, "sight_m": 100 },
    { "length_m": 380, "grade_percent": 8, "turn_degrees": 25, "sight_m": 170 },
    { "length_m": 200, "grade_percent": 7, "turn_degrees": 160, "sight_m": 50 },
    { "length_m": 300, "grade_percent": 9, "turn_degrees": -10, "sight_m": 160 },
    { "length_m": 200, "grade_percent": 9, "turn_degrees": 45, "sight_m": 90 },
    { "length_m": 300, "grade_percent": 8, "turn_degrees": -30, "sight_m": 140 },
    { "length_m": 200, "grade_percent": 7, "turn_degrees": -155, "sight_m": 50 },
    { "length_m": 700, "grade_percent": 6, "sight_m": 650 },
    { "length_m": 220, "grade_percent": 8, "turn_degrees": -55, "sight_m": 90 },
    { "length_m": 280, "grade_percent": 9, "turn_degrees": 80, "sight_m": 100 },
    { "length_m": 250, "grade_percent": 3, "turn_degrees": -30, "sight_m": 200 }
  ],
  "traffic": {
    "outbound": { "cars": 240, "campers": 16, "lorries": 4 },
    "inbound": { "cars": 140, "campers": 8, "lorries": 3, "tractors": 1 }
  },
  "sites": [
    { "name": "Sawmill", "at_m": 280, "direction": "outbound" },
    { "name": "Quarry gate", "at_m": 1000, "direction": "outbound", "spaces": 2 },
    { "name": "Chapel", "at_m": 1520, "direction": "outbound" },
    { "name": "Spring", "at_m": 2030, "direction": "outbound" },
    { "name": "High meadow", "at_m": 2800, "direction": "outbound", "spaces": 2 },
    { "name": "Viewpoint", "at_m": 3420, "direction": "outbound" },
    { "name": "Old toll house", "at_m": 1780, "direction": "inbound" }
  ]
}

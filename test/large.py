#!/usr/bin/env python3
"""Runs the built program, $PROGRAM, on a long and busy road, and checks the picture's animations."""
import csv
import json
import os
import subprocess
import xml.etree.ElementTree as tree

flow = {"cars": 400, "campers": 20, "lorries": 10, "tractors": 1}
road = {
    "name": "A long road over the top",
    "speed_limit_kmh": 90,
    "drive_on": "left",
    "road": [
        {
            "length_m": [150, 250, 700, 150][index % 4],
            "sight_m": [60, 150, 700, 80][index % 4],
            "turn_degrees": [80, 30, 0, -70, -90, -40, 0, 90][index % 8],
            "grade_percent": 7 if index < 40 else -9,
        }
        for index in range(64)
    ],
    "traffic": {"days": 1, "minutes": 40, "outbound": {"cars": 100}, "inbound": flow},
    "sites": [
        {
            "name": f"Site {index}",
            "at_m": 1100 * index,
            "direction": "inbound" if index % 4 else "outbound",
            "exists": index == 9,
        }
        for index in range(1, 17)
    ],
}

with open("road.json", "w") as file:
    json.dump(road, file)

report = subprocess.check_output([os.environ["PROGRAM"], "road.json", "road.svg"], text=True)
assert sum(line.startswith("Site") for line in report.splitlines()) == 15 + 15 * 14 // 2, report
assert "Best tried" in report, report

# A browser silently ignores an animation that breaks any of these rules.
animations = [element for element in tree.parse("road.svg").iter() if "keyTimes" in element.attrib]
for animation in animations:
    times = [float(time) for time in animation.get("keyTimes").split(";")]
    assert times[0] == 0 and times[-1] == 1 and times == sorted(times), animation.attrib
    assert len(times) == len(animation.get("values").split(";")), animation.attrib

# Both roads play to one clock.
assert len({animation.get("dur") for animation in animations}) == 1

# Every candidate can be asked about at once, far beyond what the search reaches.
names = [site["name"] for site in road["sites"] if not site["exists"]]
command = [os.environ["PROGRAM"], "road.json", "road.svg", "-n", "1", "--events", "log.csv"]
report = subprocess.check_output(command + [f"--show={name}" for name in names[::-1]], text=True)
answer = report.splitlines()[-1]
assert answer.startswith(f"You asked about: {' + '.join(names)}. It saves "), report
assert sum(line.startswith("Site") for line in report.splitlines()) == 15 + 1, report
assert answer in " ".join("".join(tree.parse("road.svg").getroot().itertext()).split())

with open("log.csv") as file:
    finishes = [row["road"] for row in csv.DictReader(file) if row["event"] == "finishes"]

assert finishes.count("present") == finishes.count("asked") == len(finishes) / 2 > 0

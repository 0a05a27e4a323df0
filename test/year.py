#!/usr/bin/env python3
"""Runs the built program, $PROGRAM, with a period for every hour of the year, the most allowed."""
import json
import os
import pathlib
import subprocess
import xml.etree.ElementTree as tree

road = json.loads((pathlib.Path(__file__).parent / "../examples/mill-hill.json").read_text())
patterns = road["traffic"]["periods"]
road["sites"] = [road["sites"][0], road["sites"][2]]


def yearly_findings(periods):
    """Returns the ranking and the verdict."""
    road["traffic"] = {"minutes": 2, "days": 1, "periods": periods}
    pathlib.Path("road.json").write_text(json.dumps(road))
    report = subprocess.check_output([os.environ["PROGRAM"], "road.json", "road.svg"], text=True)
    _, ranking, verdict, *tables = report.split("\n\n")
    names = [period["name"] for period in periods]
    assert [table.split(",")[0] for table in tables] == names
    assert {element.text for element in tree.parse("road.svg").iter()} >= set(names)
    return ranking, verdict.splitlines()[0]


# Cutting two periods into single hours doesn't change the year.
halves = yearly_findings([{**pattern, "hours_a_year": 4380} for pattern in patterns])
hours = [{**patterns[hour % 2], "name": f"Hour {hour}", "hours_a_year": 1} for hour in range(8760)]
assert yearly_findings(hours) == halves
assert halves[1].startswith("Best tried"), halves

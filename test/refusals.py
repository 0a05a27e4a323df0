#!/usr/bin/env python3
"""Gives the built program, $PROGRAM, every pair of names for one file, on a real disk."""
import itertools
import os
import pathlib
import subprocess

example = pathlib.Path(__file__).parent / "../examples/mill-hill.json"
pathlib.Path("road.json").write_text(example.read_text())
os.mkdir("sub")
links = {"here": ".", "link": "log.csv", "chain": "link", "sub/up": "../log.csv"}
for name, target in links.items():
    os.symlink(target, name)


def files():
    paths = [*pathlib.Path().iterdir(), *pathlib.Path("sub").iterdir()]
    return {path: path.is_file() and path.read_bytes() for path in paths}


def run(picture, events):
    command = [os.environ["PROGRAM"], "road.json", picture, "--events", events]
    return subprocess.run(command, capture_output=True, text=True)


def check_refused(picture, events):
    before = files()
    ran = run(picture, events)
    assert ran.returncode == 2 and "--events" in ran.stderr, (picture, events, ran.stderr)
    assert ran.stdout == "" and files() == before, (picture, events)


names = ["log.csv", "./log.csv", "sub/../log.csv", "here/log.csv", "link", "chain", "sub/up"]
names.append(os.path.abspath("log.csv"))
for exists in [False, True]:
    if exists:
        pathlib.Path("log.csv").write_text("my log")
    for picture, events in itertools.product(names, repeat=2):
        check_refused(picture, events)

check_refused("/dev/stdout", "/dev/fd/1")

# The same name in another folder is another file.
assert run("link", "sub/log.csv").returncode == 0
assert pathlib.Path("log.csv").read_text().startswith("<svg")
assert pathlib.Path("sub/log.csv").read_text().startswith("period,")

# So is a pipe, although it has no path to compare.
assert run("new.svg", "/dev/fd/1").stdout.startswith("period,")

# Only the name that's given is checked for .json, so a link to another description is followed.
pathlib.Path("other.json").write_text(example.read_text())
os.symlink("other.json", "other.svg")
assert run("other.svg", "log.csv").returncode == 0
assert pathlib.Path("other.json").read_text().startswith("<svg")

# A link to the description that's being read isn't.
os.symlink("road.json", "road.csv")
check_refused("new.svg", "road.csv")

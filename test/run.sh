#!/bin/sh
# Runs the built program, $PROGRAM, on the example. It starts in an empty folder.
set -eu

cp "$(dirname "$0")/../examples/larch-pass.json" road.json
"$PROGRAM" road.json > report.txt
grep -q '7 sites' report.txt

#!/bin/sh
# Runs the built program, $PROGRAM, on the example. It starts in an empty folder.
set -eu

cp "$(dirname "$0")/../examples/larch-pass.json" road.json
"$PROGRAM" road.json > report.txt
grep -q 'beats the present road on 10 of 10 days' report.txt

#!/bin/sh
# Runs the built program, $PROGRAM, on the example. It starts in an empty folder.
set -eu

cp "$(dirname "$0")/../examples/larch-pass.json" road.json
"$PROGRAM" road.json road.svg > report.txt
grep -q 'beats the present road on 10 of 10 days' report.txt
python3 -c 'import xml.etree.ElementTree as tree; tree.parse("road.svg")'

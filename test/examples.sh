#!/bin/sh
# Runs the built program, $PROGRAM, on the example race. It starts in an empty folder.
set -eu
examples=$(dirname "$0")/../examples

code=0
"$PROGRAM" "$examples/course.txt" "$examples"/*.csv > results.txt || code=$?
[ "$code" = 1 ] || { echo "expected exit code 1, but got $code"; exit 1; }
diff "$examples/results.txt" results.txt

# Each picture has to be well-formed XML, or a browser won't show it.
for boat in Albatross Cormorant Gannet Puffin Skua; do
  python3 -c 'import sys, xml.dom.minidom; xml.dom.minidom.parse(sys.argv[1])' "pictures/$boat.svg"
done

# README.md's four blocks are the course, a track's first rows, the commands and what they print.
"$PROGRAM" "$examples/course.txt" "$examples/Cormorant.csv" "$examples/Gannet.csv" > shown.txt || [ $? = 1 ]
python3 - "$examples" <<'END'
import sys
examples = sys.argv[1]
course, rows, commands, results = open(examples + "/../README.md").read().split("```\n")[1::2]
assert open(examples + "/course.txt").read().endswith(course)
assert open(examples + "/Gannet.csv").read().startswith(rows)
assert commands.endswith(" examples/course.txt examples/Cormorant.csv examples/Gannet.csv\n")
assert open("shown.txt").read() == results
END

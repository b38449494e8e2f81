#!/bin/sh
# Runs the demo and the whole day. Their figures are those that the heap gave before it had bands.
set -eu

work=$(mktemp -d)
trap 'rm -rf "$work"' EXIT

stet build demo/main.stet -o "$work/demo"
"$work/demo" > "$work/output"
tail -n 17 "$work/output" > "$work/report"
diff - "$work/report" <<'REPORT'
young collections                    285
full collections                       4
bytes copied to old memory     2,734,176
bytes placed straight there  105,280,576
  copying saved              104,548,888
  old space wasted               731,688
bytes compacted                        0
old bytes in use             108,014,752

site           placed  samples  survivors
text           young    94,036     47,139
  for load     old      47,135     47,135
  for letters  young    46,901          4
record         young    31,223     15,546
  for load     old      15,541     15,541
  for letters  young    15,682          5

REPORT

stet build bench/main.stet -o "$work/day"
"$work/day" > "$work/output"
grep -x 'The checksum is 477797746255204160\.' "$work/output"

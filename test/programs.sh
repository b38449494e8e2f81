#!/bin/sh
# Runs the demo and the whole day. Only a new rule for learning may change their figures, and
# nothing may change the checksum.
set -eu

work=$(mktemp -d)
trap 'rm -rf "$work"' EXIT

stet build demo/main.stet -o "$work/demo"
"$work/demo" > "$work/output"
tail -n 17 "$work/output" > "$work/report"
diff - "$work/report" <<'REPORT'
young collections                    285
full collections                       4
bytes copied to old memory     2,734,176
bytes placed straight there  105,280,576
  copying saved              104,548,888
  old space wasted               731,688
bytes compacted                        0
old bytes in use             108,014,752

site           placed  samples  survivors
text           young    94,036     47,139
  for load     old      47,135     47,135
  for letters  young    46,901          4
record         young    31,223     15,546
  for load     old      15,541     15,541
  for letters  young    15,682          5

REPORT

stet build bench/main.stet -o "$work/day"
"$work/day" > "$work/output"
head -n 10 "$work/output" > "$work/report"
diff - "$work/report" <<'REPORT'
The checksum is 477797746255204160.

young collections                   23,367
full collections                        60
bytes copied to old memory     241,594,144
bytes placed straight there  8,745,718,160
  copying saved              8,532,879,040
  old space wasted             211,828,000
bytes compacted              4,807,264,272
old bytes in use               348,038,000
REPORT

#!/bin/sh
# Arranges two million tiles, each with its own measured color, and checks the whole plan.
set -eu
here=$(dirname "$0")

python3 "$here/../demo/make_demo.py" . 2000 1000 2000000
"$PROGRAM" stock.csv sunset.ppm plan --pins pins.csv --panel 48x64 > summary
PYTHONPATH=$here python3 -B -c \
  'from check_plan import *; check_plan("plan", "stock.csv", 2000, 1000, "pins.csv")'

# Refining helps, and the picture is matched well.
awk 'NR == 2 { split_error = $NF } NR == 3 { exit !($NF < split_error && $NF < 6.5) }' summary

# The plan doesn't depend on the number of cores.
STET_CORES=1 "$PROGRAM" stock.csv sunset.ppm one_core --pins pins.csv --panel 48x64 | diff - summary
diff -rq plan one_core

# Nor does it depend on the version. This is the checksum of what the program wrote before tuning.
export LC_ALL=C
grep -q 'after 5,879,349 swaps' summary
[ "$(cat plan/preview.png plan/panels/* | cksum)" = "4160029205 72943989" ]

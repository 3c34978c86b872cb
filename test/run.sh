#!/bin/sh
# Tests the built program, $PROGRAM, on a real disk. It runs in an empty folder.
set -eu

printf 'tile,color,count\nslate,#202020,1\nstone,#808080,1\n' > stock.csv
printf 'P6 2 1 255\n~~~!!!' > picture.ppm

# The stock may come through a pipe, and the folder may be there already if it's empty.
mkdir plan
cat stock.csv | "$PROGRAM" /dev/stdin picture.ppm plan/ > summary
cut -d, -f1,2,5 plan/panels/r1-c1.csv > got
printf 'row,column,tile\n1,1,stone\n1,2,slate\n' | diff - got

# A refused stock leaves nothing behind.
echo 'extra,#000000,1' >> stock.csv
code=0
"$PROGRAM" stock.csv picture.ppm refused 2> message || code=$?
[ "$code" = 1 ]
grep -q '1 too many' message
[ ! -e refused ]

# Another reader accepts the preview, and finds the setting lists' tiles in it.
sed -i.old '$d' stock.csv
PYTHONPATH=$(dirname "$0") python3 -B -c \
  'from check_plan import *; check_plan("plan", "stock.csv", 2, 1)'

# If the summary can't be printed, the plan is still saved.
code=0
"$PROGRAM" stock.csv picture.ppm unprinted >&- 2> message || code=$?
[ "$code" = 101 ]
diff -r plan unprinted

# What blocks a save may be beside OUT.
ln -s plan .partial-tree-of-blocked
code=0
"$PROGRAM" stock.csv picture.ppm blocked 2> message || code=$?
[ "$code" = 3 ]
grep -q 'this is blocking a save' message
rm .partial-tree-of-blocked
"$PROGRAM" stock.csv picture.ppm blocked | diff - summary

# README.md's first example runs as shown.
python3 "$(dirname "$0")/../demo/make_demo.py" demo
"$PROGRAM" demo/stock.csv demo/sunset.ppm demo/plan --pins demo/pins.csv > got
head -n 3 demo/plan/panels/r2-c3.csv >> got
diff - got <<'END'
15,000 tiles on a 150x100 wall, in 20 panels
color error after splitting: 6.28
color error after 26,763 swaps: 5.94
row,column,panel_row,panel_column,tile,color,pinned
33,65,1,1,t329,#d07353,no
33,66,1,2,t329,#d07353,no
END

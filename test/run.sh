#!/bin/sh
# Tests the built program, $PROGRAM, on a real disk. It runs in an empty folder.
set -eu

printf 'tile,color,count\nslate,#202020,1\nstone,#808080,1\n' > stock.csv
printf 'P6 2 1 255\n~~~!!!' > picture.ppm

# The stock may come through a pipe, and the folder may be there already if it's empty.
mkdir plan
cat stock.csv | "$PROGRAM" /dev/stdin picture.ppm plan/ > summary
cut -d, -f1,2,5 plan/panels/r1-c1.csv > got
printf 'row,column,tile\n1,1,stone\n1,2,slate\n' | diff - got

# A refused stock leaves nothing behind.
echo 'extra,#000000,1' >> stock.csv
code=0
"$PROGRAM" stock.csv picture.ppm refused 2> message || code=$?
[ "$code" = 1 ]
grep -q '1 too many' message
[ ! -e refused ]

# Another reader accepts the preview, and finds the setting lists' tiles in it.
sed -i.old '$d' stock.csv
PYTHONPATH=$(dirname "$0") python3 -B -c \
  'from check_plan import *; check_plan("plan", "stock.csv", 2, 1)'

#!/bin/sh
# Runs the built program, $PROGRAM, on real files and pipes.
set -eu

printf 'id,residents,wkt\r\nhome,5,"POLYGON ((8 1,13 1,13 4,8 4,8 1))"\r\n' > homes.csv
"$PROGRAM" homes.csv --cell 10 --out maps/first > printed
cmp printed maps/first/totals.txt
diff - maps/first/cells.csv <<END
column,row,west,south,buildings,residents,roof_m2,roof_fraction
0,0,0,0,1,2,6,0.06
1,0,10,0,1,3,9,0.09
END

cat homes.csv | "$PROGRAM" - --cell 10 --out maps/second > printed
diff -r maps/first maps/second

# A run that can't save everything doesn't leave totals that vouch for the folder.
rm maps/second/left-out.csv
mkdir maps/second/left-out.csv
code=0
"$PROGRAM" homes.csv --cell 5 --out maps/second 2> errors || code=$?
test "$code" = 3
test ! -e maps/second/totals.txt

# The input is handled as it arrives, and isn't kept until it ends. This one never does.
code=0
{ printf 'id,residents,wkt\nhome,nonsense,\n'; while echo; do sleep 0.1; done; } 2> /dev/null |
  timeout 30 "$PROGRAM" - --cell 10 --out maps/third 2> errors || code=$?
test "$code" = 1

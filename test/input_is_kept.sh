#!/bin/sh
# No file that a run writes may replace its input, however the input is given.
set -eu

# The first line is blank, so that the outlines can be read with or without it.
printf '\nid,residents,wkt\nhome,5,"POLYGON ((8 1,13 1,13 4,8 4,8 1))"\n' > homes.csv
"$PROGRAM" homes.csv --cell 10 --out usual > printed

zone=
run() { "$PROGRAM" "$1" --cell 10 --out map $zone; }
by_name() { run "$1"; }
by_link() { ln -sf "$1" link && run link; }
by_descriptor() { run /dev/fd/3 3< "$1"; }
by_redirect() { run - < "$1"; }
by_redirect_of_link() { ln -sf "$1" link && run - < link; }
by_redirect_both_ways() { run - <> "$1"; }
partly_read() { { read -r blank; run -; } < "$1"; }
partly_read_both_ways() { { read -r blank; run -; } <> "$1"; }
by_second_name() { ln -f "$1" second && partly_read second; }
by_name_of_stdin() { { read -r blank; run /dev/stdin; } < "$1"; }

for way in by_name by_link by_descriptor by_redirect by_redirect_of_link by_redirect_both_ways \
  partly_read partly_read_both_ways by_second_name by_name_of_stdin; do
  for name in $(ls usual); do
    echo "$name $way"
    rm -rf map
    mkdir map
    cp homes.csv "map/$name"
    code=0
    "$way" "map/$name" > printed 2> errors || code=$?
    cmp homes.csv "map/$name"
    test "$code" = 2
    test "$(cat errors)" = "roof-area: the results would replace the input"
    test "$(ls -A map)" = "$name"
  done

  # Under any other name, it can be in the same folder.
  cp homes.csv map
  "$way" map/homes.csv > printed
  cmp homes.csv map/homes.csv
  rm map/homes.csv
  diff -r usual map

  # A run with a zone would replace these, and one without removes them unless they're its input.
  for name in residents.png.aux.xml roof.png.aux.xml; do
    echo "$name $way"
    zone="--utm 37S"
    run homes.csv > printed
    cp homes.csv "map/$name"
    code=0
    "$way" "map/$name" > printed 2> errors || code=$?
    test "$code" = 2
    test "$(cat errors)" = "roof-area: the results would replace the input"

    zone=
    "$way" "map/$name" > printed
    cmp homes.csv "map/$name"
    rm "map/$name"
    diff -r usual map
  done
done

# A line that's been read already needn't be CSV.
{ echo "Lane survey"; cat homes.csv; } > titled.csv
cp titled.csv map/cells.csv
code=0
partly_read map/cells.csv > printed 2> errors || code=$?
cmp titled.csv map/cells.csv
test "$code" = 2

# A pipe holds no outlines to lose, so one with a result's name only makes the save fail.
rm map/cells.csv
mkfifo map/cells.csv
timeout 30 sh -c 'cat homes.csv > map/cells.csv' &
code=0
by_redirect map/cells.csv > printed 2> errors || code=$?
wait
test "$code" = 3
test -p map/cells.csv

#!/bin/sh
# No file that a run writes may replace its input, however the input is given.
set -eu

printf 'id,residents,wkt\nhome,5,"POLYGON ((8 1,13 1,13 4,8 4,8 1))"\n' > homes.csv
"$PROGRAM" homes.csv --cell 10 --out usual > printed

zone=
run() { "$PROGRAM" "$1" --cell 10 --out map $zone; }
by_name() { run "$1"; }
by_link() { ln -sf "$1" link && run link; }
by_descriptor() { run /dev/fd/3 3< "$1"; }
by_redirect() { run - < "$1"; }

for way in by_name by_link by_descriptor by_redirect; do
  for name in $(ls usual); do
    echo "$name $way"
    rm -rf map
    mkdir map
    cp homes.csv "map/$name"
    code=0
    "$way" "map/$name" > printed 2> errors || code=$?
    cmp homes.csv "map/$name"
    test "$code" = 2
    test "$(cat errors)" = "roof-area: the results would replace the input"
    test "$(ls -A map)" = "$name"
  done

  # Under any other name, it can be in the same folder.
  cp homes.csv map
  "$way" map/homes.csv > printed
  cmp homes.csv map/homes.csv
  rm map/homes.csv
  diff -r usual map

  # A run with a zone would replace these, and one without removes them unless they're its input.
  for name in residents.png.aux.xml roof.png.aux.xml; do
    echo "$name $way"
    zone="--utm 37S"
    run homes.csv > printed
    cp homes.csv "map/$name"
    code=0
    "$way" "map/$name" > printed 2> errors || code=$?
    test "$code" = 2
    test "$(cat errors)" = "roof-area: the results would replace the input"

    zone=
    "$way" "map/$name" > printed
    cmp homes.csv "map/$name"
    rm "map/$name"
    diff -r usual map
  done
done

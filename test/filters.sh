#!/bin/sh
# Runs plain filtered triggers at each of 2,000 stations, a tenth of them offline, with a radius of
# 1 km. Each takes a few seconds at most, and the limit leaves room for a slow machine.
set -eu

# A grid of 40 by 50 stations with 100 docks, 167 m apart, so most have 108 neighbors. A block of
# 10 by 20 is offline, and the rest hold 50.
awk 'BEGIN {
  print "name,latitude,longitude,capacity,bikes"
  for (row = 0; row < 40; row++)
    for (column = 0; column < 50; column++) {
      is_out = row >= 15 && row < 25 && column >= 15 && column < 35
      printf "r%dc%d,0.%04d,0.%04d,100,%s\n", row, column, row * 15, column * 15, is_out ? "offline" : 50
    }
}' > stations

# How many stations have at least this many offline neighbors. Those are under 6 steps away.
beside_offline() {
  awk -v least="$1" 'BEGIN {
    for (row = 0; row < 40; row++)
      for (column = 0; column < 50; column++) {
        near = 0
        for (r = 15; r < 25; r++)
          for (c = 15; c < 35; c++) {
            squared = (r - row) ^ 2 + (c - column) ^ 2
            if (squared > 0 && squared < 36) near++
          }
        if (near >= least) total++
      }
    print total + 0
  }'
}

# Takes a condition, how many stations it's uncertain at, and its result at the others.
expect_results() {
  echo "trigger t at every station when $1" > triggers
  timeout 30 "$PROGRAM" triggers stations > out
  found="$(grep -c '^uncertain' out || true) $(grep -c "^$3" out || true)"
  [ "$found" = "$2 $((2000 - $2))" ] || { echo "$1: expected $2 uncertain, but got $found"; exit 1; }
  if grep -q 'too many' out; then echo "$1: ran out of combinations"; exit 1; fi
}

expect_results 'count(stations within 1km where bikes <= 2) >= 3' "$(beside_offline 3)" quiet
expect_results 'sum(bikes within 1km where bikes < 5) <= 160' "$(beside_offline 41)" fired
expect_results 'max(bikes * docks within 1km where capacity > 0) > 2500' 0 quiet
expect_results 'not min(bikes / docks within 1km where bikes > docks) <= 1' 0 fired
expect_results 'count(stations within 1km where bikes == 7) >= 30
  or sum(bikes - 60 within 1km where bikes > 60) > 1200' "$(beside_offline 30)" quiet

# Every station has an online neighbor, so these averages always have a value.
expect_results 'avg(bikes / capacity within 1km where bikes >= 50) >= 0.5' 0 fired
expect_results 'avg(bikes within 1km where bikes < 51 or docks == 7) <= 50' "$(beside_offline 1)" fired

# The offline block becomes depots of 1,000 docks, the most that a plain number allows.
sed 's/,100,offline$/,1000,offline/' stations > depots
mv depots stations
expect_results 'sum(bikes within 1km where bikes < 5) <= 160' "$(beside_offline 41)" fired
expect_results 'avg(bikes within 1km where bikes < 51 or docks == 7) <= 50' "$(beside_offline 1)" fired

#!/bin/sh
# Runs the built program on a city larger than any real one, and on very long conditions.
set -eu

# A grid of 100 by 100 stations, 111 m apart. Every tenth column is offline, and the rest hold 5.
awk 'BEGIN {
  print "name,latitude,longitude,capacity,bikes"
  for (row = 0; row < 100; row++)
    for (column = 0; column < 100; column++)
      printf "r%dc%d,0.%03d,0.%03d,20,%s\n", row, column, row, column, column % 10 == 5 ? "offline" : 5
}' > stations

expect_count() {
  count=$(grep -c "$1" out || true)
  [ "$count" = "$2" ] || { echo "expected $2 lines like '$1', but got $count"; exit 1; }
}

# Away from the edges a station has four neighbors, and beside an offline column one is unknown.
echo 'trigger grid at every station when sum(bikes within 120m) >= 20' > triggers
"$PROGRAM" triggers stations > out
expect_count '^fired' $((98 * 68))
expect_count '^uncertain' $((100 * 30))
expect_count '^quiet' $((10000 - 98 * 68 - 100 * 30))

cat > triggers <<'END'
trigger known at "r0c0" when sum(bikes within 99km) >= 8999 * 5
trigger cancels at "r0c0" when sum(bikes within 99km) + sum(docks within 99km) == 9999 * 20
trigger open at "r0c0" when max(bikes within 99km) > 5
END
awk 'BEGIN {
  printf "trigger long-sum at \"r0c5\" when 0"
  for (i = 0; i < 100000; i++) printf " + bikes * docks"
  printf " >= 0\ntrigger long-and at \"r0c5\" when bikes >= 0"
  for (i = 0; i < 100000; i++) printf " and bikes <= 20"
}' >> triggers
"$PROGRAM" triggers stations > out
expect_count '^fired' 4
expect_count '^uncertain  *open' 1
[ "$(tr ',' '\n' < out | grep -c '"r')" = 1000 ] || { echo "expected 1000 stations to be named"; exit 1; }

#!/bin/sh
# Runs triggers that want some offline stations empty and others full, at each of 2,000 stations.
# Each takes a second or two, and the limit leaves room for a slow machine.
set -eu

# Three snapshots of 2,000 stations with 10 to 40 docks, placed at random in a square of 10 km. They
# differ in which stations are offline:
#   scattered:  a tenth of them, picked at random
#   district:   those in one corner that covers a tenth of the square
#   everywhere: all of them
python3 - <<'END'
import random

def write(name, is_offline):
    r = random.Random(1)
    with open(name, "w") as file:
        print("name,latitude,longitude,capacity,bikes", file=file)
        for i in range(2000):
            capacity, north, east = r.randint(10, 40), r.random(), r.random()
            bikes = "offline" if is_offline(r, north, east) else r.randint(0, capacity)
            print(f"S{i},{north / 11.12:.6f},{east / 11.12:.6f},{capacity},{bikes}", file=file)

write("scattered", lambda r, north, east: r.random() < 0.1)
write("district", lambda r, north, east: max(north, east) < 0.316)
write("everywhere", lambda r, north, east: True)
END

# Takes a snapshot, a condition, and how many stations are fired, quiet and uncertain.
expect_totals() {
  echo "trigger t at every station when $2" > triggers
  timeout 30 "$PROGRAM" triggers "$1" > out || { echo "$1, $2: failed or took too long"; exit 1; }
  found=$(awk '{ n[$1]++ } END { print n["fired"] + 0, n["quiet"] + 0, n["uncertain"] + 0 }' out)
  [ "$found" = "$3" ] || { echo "$1, $2: expected $3, but got $found"; exit 1; }
  if grep -q 'too many' out; then echo "$1, $2: ran out of combinations"; exit 1; fi
}

stocked='bikes <= 2 and avg(bikes / capacity within 1km) > 0.5'
emptier='avg(bikes / capacity within 500m) < avg(bikes / capacity within 3km)'
expect_totals everywhere "$stocked" '0 0 2000'
expect_totals district "$stocked" '100 1681 219'
expect_totals scattered "$emptier" '221 249 1530'

# Reviews

## 2027-01-06, at f993d5b (after averages)
Two bugs, both of speed. No wrong result and no panic was found.

### Tried
- About 500,000 results of random nested triggers on small cities, against a separate model that
  tries every count. The results and the named stations were right. Eleven lines had an extra remark
  from a neighbor that's always left out, which is gap 4 below.
- 50,000 comparisons of a plain average at, and just beside, its least and greatest, with up to 42
  neighbors of up to 100 docks, most of them offline. All were right, and none ran out of
  combinations.
- Mistaken and deeply nested averages, odd numbers and distances, control characters in names, the
  largest capacity, and snapshots that were empty, doubled or cut short.

### Bugs
Both use the snapshot that this Python prints: 2,000 stations in a 10 km square, a tenth offline.

    import random
    r = random.Random(1)
    print("name,latitude,longitude,capacity,bikes")
    for i in range(2000):
        c, north, east = r.randint(10, 40), r.random() / 11.12, r.random() / 11.12
        print(f"S{i},{north:.6f},{east:.6f},{c},{'offline' if r.random() < 0.1 else r.randint(0, c)}")

**1. Asking whether a neighborhood is emptier than its district takes minutes.**

    trigger t at every station
      when avg(bikes / capacity within 500m) < avg(bikes / capacity within 3km)

It should take seconds. There's no filter and no nesting, and README.md gives about 7 seconds even
for a radius that covers the city. Adding the same two averages and comparing with 1 takes 1.7
seconds, and a plain Python script gets the exact results in 4.5.

It took 115 seconds, though only 2 searches ran out. With `20km` for `3km` it took 243 seconds
(Python took 7.5), and 861 lines said "too many combinations to try them all". The totals of fired,
quiet and uncertain were right both times.

**2. A search that runs out can take ten times as long as README.md says.**

    trigger t at every station
      when avg(bikes / capacity within 1km where bikes > 0) - avg(bikes / capacity within 1km) > 0.1

README.md says that each search that runs out adds about a tenth of a second. Here 63 do, so it
should take about 7 seconds. It took 109, and `at "S45"` alone takes a second.

Likewise, `avg(bikes / capacity within 1km where capacity > 0) == 0.5` took 381 seconds, with 1,177
searches that ran out.

### Gaps for the owner to decide
README.md or NOTES.md allows each of these, but they could hurt a dispatcher.

1. **`not` can send a van on a missing value.** `not avg(bikes / capacity within 1km) >= 0.25` fires
   beside one full neighbor and one with a capacity of 0. The line does say "division by zero".
2. **A snapshot that's cut short can pass for a whole one.** If the last line, `A,0,0,20,15`, loses
   its last digit, then `bikes < 2` fires at A with no warning.
3. **A condition that always holds can be left uncertain,** with "too many combinations". Each of
   these was, beside one neighbor with 3 of 20 bikes and the offline ones given here:
   - `avg(bikes within 500m where bikes < 5) < 5`, with six of 101 docks. With 100 docks it fires.
   - `max(bikes * docks within 500m) <= 100`, with four of 20 docks, and the same `avg` with six.
     Adding `where capacity > 0` makes the maximum fire. SPEC.md allows this, since a count appears
     twice, but rule 4 in NOTES.md reads as if it were ruled out.
   - `avg(bikes within 500m) <= max(bikes within 500m)`, with eight of 20 docks.
4. **A remark can point at a neighbor that's always left out,** if the filter turns on another
   offline station. The line may then report a division by zero that can't happen.
5. **A run has no time limit, and prints nothing until it's done.** So one slow trigger, like those
   above, holds back the results of all the others.

## 2027-01-06, at af38c54 (a second look)
Three bugs: one of speed, and two small ones in what's printed. No wrong fired or quiet, and no panic,
was found.

### Tried
- Outages of a district, half the city and all of it. Also 100,000 stations, and 100,000 triggers.
- 30,000 radii within a millimeter of a neighbor, including at the poles and the date line, against
  another formula for the distance. All were right.
- 20,000 conditions with few brackets, and with comments and mixed line ends between the words,
  against Python's order of operators. All were right.
- 20,000 minimums and maximums, to see that just the stations that matter are named (bug 3).
- The lines given for mistakes (bug 2), cells of several lines, names that hold `#`, quotes, keywords
  or other scripts, other encodings, swapped files, links, pipes and a full disk.

### Bugs
**1. In an outage, "nearly empty, but the neighbors are well stocked" takes minutes.**

    trigger t at every station when bikes <= 2 and avg(bikes / capacity within 1km) > 0.5

This Python prints the snapshot, in which all 2,000 stations are offline:

    import random
    r, edge = random.Random(1), 1
    print("name,latitude,longitude,capacity,bikes")
    for i in range(2000):
        c, north, east = r.randint(10, 40), r.random(), r.random()
        bikes = "offline" if max(north, east) < edge else r.randint(0, c)
        print(f"S{i},{north / 11.12:.6f},{east / 11.12:.6f},{c},{bikes}")

It should take about a second. There's no filter or nesting, and no count appears twice. Each half
takes at most half a second alone, and so does the whole with `< 0.5` for `> 0.5`.

It took 160 seconds, though only 5 searches ran out. With `edge` at 0.316, one district of 204
stations is offline. That's the tenth for which README.md promises under a second, and it took 13,
with no search that ran out.

**2. Two mistakes are reported on a line that has nothing wrong with it,** against rule 6 in NOTES.md.

    trigger refill at every station
      when bikes <

    # Off for the winter:
    # trigger beach at every station when docks < 3

The mistake is on line 2, which is what the program says without the comments. With them, it says
line 5, and shows the commented-out trigger with a caret after it.

    name,latitude,longitude,capacity,bikes
    "Main St, North,0,0,20,1
    B,0,0,20,1
    C,0,0,20,1
    "Pier, East",0,0,20,1

The quote on line 2 isn't closed. The program says "there's text after a cell's closing quote" on
line 5, and doesn't mention line 2. In a real snapshot the two could be far apart.

**3. A station that's too small to affect a maximum is named, depending on the order of the rows.**

    trigger t at "Hub" when max(bikes within 500m) == 12

    name,latitude,longitude,capacity,bikes
    Hub,0,0,20,1
    Known,0,0,20,12
    Small,0,0,12,offline
    Big,0,0,20,offline
    Bigger,0,0,30,offline

It should name just "Big" and "Bigger". The maximum is already at least 12, so "Small" can never
change it, and README.md says that such a station is left out. The program names all three, unless
"Small" is moved to the last row. `!=` and `min` can do the same.

### Gaps for the owner to decide
1. **One large offline station can block README.md's own `spare` trigger.** Beside a neighbor with 18
   bikes, `sum(bikes - 10 within 500m where bikes > 10) >= 8` always holds, since the others can only
   add to it. With one offline neighbor of 120 docks and eleven of 20, it's uncertain, with "too many
   combinations". With 100 docks for the 120, it fires. README.md allows this, as in gap 3 of the first
   review, but here a known count settles the comparison, and SPEC.md says that mustn't be blocked.
2. **Two stray quotes in an ignored column drop stations with no warning.** If the rows `B,0,0,20,2,"`
   and `C,0,0,20,18,"` have ditto marks in a `note` column, then C becomes part of B's note, as CSV
   allows. C gets no result, and `sum(bikes within 500m) < 10` fires at a station beside just those two.
3. **`not` can fire on a missing value with no remark at all.** Beside just one offline neighbor,
   `not max(bikes / docks within 500m where docks == 0) > 1` does. The maximum never has a value, since
   the neighbor is either left out or divides by zero.

# Reviews

## 2027-01-06, at f993d5b (after averages)
Two bugs, both of speed. No wrong result and no panic was found.

### Tried
- About 500,000 results of random nested triggers on small cities, against a separate model that
  tries every count. The results and the named stations were right. Eleven lines had an extra remark
  from a neighbor that's always left out, which is gap 4 below.
- 50,000 comparisons of a plain average at, and just beside, its least and greatest, with up to 42
  neighbors of up to 100 docks, most of them offline. All were right, and none ran out of
  combinations.
- Mistaken and deeply nested averages, odd numbers and distances, control characters in names, the
  largest capacity, and snapshots that were empty, doubled or cut short.

### Bugs
Both use the snapshot that this Python prints: 2,000 stations in a 10 km square, a tenth offline.

    import random
    r = random.Random(1)
    print("name,latitude,longitude,capacity,bikes")
    for i in range(2000):
        c, north, east = r.randint(10, 40), r.random() / 11.12, r.random() / 11.12
        print(f"S{i},{north:.6f},{east:.6f},{c},{'offline' if r.random() < 0.1 else r.randint(0, c)}")

**1. Asking whether a neighborhood is emptier than its district takes minutes.**

    trigger t at every station
      when avg(bikes / capacity within 500m) < avg(bikes / capacity within 3km)

It should take seconds. There's no filter and no nesting, and README.md gives about 7 seconds even
for a radius that covers the city. Adding the same two averages and comparing with 1 takes 1.7
seconds, and a plain Python script gets the exact results in 4.5.

It took 115 seconds, though only 2 searches ran out. With `20km` for `3km` it took 243 seconds
(Python took 7.5), and 861 lines said "too many combinations to try them all". The totals of fired,
quiet and uncertain were right both times.

**2. A search that runs out can take ten times as long as README.md says.**

    trigger t at every station
      when avg(bikes / capacity within 1km where bikes > 0) - avg(bikes / capacity within 1km) > 0.1

README.md says that each search that runs out adds about a tenth of a second. Here 63 do, so it
should take about 7 seconds. It took 109, and `at "S45"` alone takes a second.

Likewise, `avg(bikes / capacity within 1km where capacity > 0) == 0.5` took 381 seconds, with 1,177
searches that ran out.

### Gaps for the owner to decide
README.md or NOTES.md allows each of these, but they could hurt a dispatcher.

1. **`not` can send a van on a missing value.** `not avg(bikes / capacity within 1km) >= 0.25` fires
   beside one full neighbor and one with a capacity of 0. The line does say "division by zero".
2. **A snapshot that's cut short can pass for a whole one.** If the last line, `A,0,0,20,15`, loses
   its last digit, then `bikes < 2` fires at A with no warning.
3. **A condition that always holds can be left uncertain,** with "too many combinations". Each of
   these was, beside one neighbor with 3 of 20 bikes and the offline ones given here:
   - `avg(bikes within 500m where bikes < 5) < 5`, with six of 101 docks. With 100 docks it fires.
   - `max(bikes * docks within 500m) <= 100`, with four of 20 docks, and the same `avg` with six.
     Adding `where capacity > 0` makes the maximum fire. SPEC.md allows this, since a count appears
     twice, but rule 4 in NOTES.md reads as if it were ruled out.
   - `avg(bikes within 500m) <= max(bikes within 500m)`, with eight of 20 docks.
4. **A remark can point at a neighbor that's always left out,** if the filter turns on another
   offline station. The line may then report a division by zero that can't happen.
5. **A run has no time limit, and prints nothing until it's done.** So one slow trigger, like those
   above, holds back the results of all the others.

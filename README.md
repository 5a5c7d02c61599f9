# rebalance

This command tells a bike-share dispatcher when to send a van to move bikes. You write triggers, such
as "this station is nearly empty, and its neighbors have few bikes between them", and run them on a
snapshot of the stations. A station that's offline could hold anything from zero bikes to its
capacity, so each trigger has one of three results:

- It's **fired** if its condition holds whatever the offline stations hold.
- It's **quiet** if its condition fails whatever they hold.
- It's **uncertain** if neither could be shown. The result then names the offline stations behind it.

## Running it
The file examples/triggers.txt holds three triggers:

    # Nearly empty, and the neighbors have few bikes between them.
    trigger refill at every station
      when bikes <= 2 and sum(bikes within 400m) < 10

    # Old Mill is offline, but even if it's full the neighbors have only 16.
    trigger event-day at "Market St"
      when bikes / capacity < 0.25 and sum(bikes within 400m) < 20

    trigger clear-docks at "Ferry Pier"
      when docks == 0 and not (max(docks within 0.5km) > 10)

The file examples/stations.csv is a snapshot of five stations, two of which are offline:

    name,latitude,longitude,capacity,bikes
    Market St,37.7900,-122.4000,20,1
    City Hall,37.7920,-122.4000,15,4
    Old Mill,37.7900,-122.3970,12,offline
    Ferry Pier,37.8000,-122.3900,25,25
    Aquarium,37.8020,-122.3900,10,offline

From the top of the project, build the program with `stet build`, and then give it the two files:

    $ tmp/main examples/triggers.txt examples/stations.csv
    uncertain  refill       Market St   depends on offline "Old Mill"
    quiet      refill       City Hall
    uncertain  refill       Old Mill    depends on offline "Old Mill"
    quiet      refill       Ferry Pier
    quiet      refill       Aquarium
    fired      event-day    Market St
    fired      clear-docks  Ferry Pier

Each line gives a result, a trigger and a station. Market St's neighbors are City Hall and Old Mill,
which have from 4 to 16 bikes between them. That may or may not be under 10, so `refill` is uncertain
there. It's sure to be under 20, so `event-day` fires.

The program exits with 0 whatever the results, with 1 for a mistake in either file, with 2 for wrong
arguments or a file that can't be read as UTF-8, and with 3 if the output couldn't be written.

## The snapshot
A snapshot is a CSV file with the five columns above, in any order. Other columns are ignored. Names
have to be unique, locations are in degrees, and `bikes` is a count or the word `offline`. The last
line needn't end with a line break.

A cell may be in double quotes, and can then hold commas, and `""` for a quote. In every column, and
in the header, it has to close on the line where it opens. So a note can't run to a second line.

## Triggers
A trigger has a name, applies at one station or at every station, and has a condition. Line breaks
don't matter, and `#` begins a comment. For a quote inside a station's name, write `""`.

    trigger spill-over at "Market St" when docks < 3 and docks of "Old Mill" < 3

A condition is built from these parts:

| Write | For |
|-|-|
| `12`, `0.25` | A number. Arithmetic is exact, so `1 / 3 * 3 == 1`. |
| `bikes`, `docks`, `capacity` | This station's bikes, its empty docks, and the two together |
| `bikes of "Old Mill"` | The same, of a named station |
| `sum(X within 500m)`, `min(…)`, `max(…)` | X, worked out at each *other* station that's at most that far away in a straight line. The unit is `m` or `km`. |
| `avg(X within 500m)` | The mean of X over those neighbors. Each weighs the same, whatever its capacity, and it's never rounded. |
| `count(stations within 500m)` | How many of those neighbors there are |
| `sum(X within 500m where C)`, and the same for `min`, `max`, `avg` and `count` | The same, over only the neighbors that pass the condition C |
| `( )`, then `-X`, then `*` `/`, then `+` `-` | Arithmetic, from the tightest binding to the loosest |
| `<` `<=` `==` `!=` `>=` `>` | Comparisons, which can't be chained |
| `not`, then `and`, then `or` | Logic, which binds more loosely still |

A sum of no stations is 0. A minimum, a maximum or an average of no stations has no value, and nor
does a division by zero, or anything that's worked out from one of those. **Every comparison with no
value is false**, so `not` of it is true. The result's line says when the known counts show that this
happened. So `bikes / sum(bikes within 1km) > 0.5` is quiet at an empty station, even if the sum may
be zero.

## Filters
A filter, written `where C`, limits a number to the neighbors that pass the condition C.

    # At least three open neighbors are nearly empty.
    trigger low-area at every station
      when count(stations within 500m where capacity > 0 and bikes <= 2) >= 3

    # The spare bikes at well-stocked neighbors.
    trigger spare at every station when sum(bikes - 10 within 500m where bikes > 10) >= 8

    # The open neighbors are under a quarter full, on average.
    trigger thin-area at every station
      when avg(bikes / capacity within 500m where capacity > 0) < 0.25

C is any condition, and runs to the closing bracket. Like X, it's worked out at each neighbor, and may
name stations or hold other sums and counts. A neighbor that's left out adds nothing, not even a
missing value, so a closed station can't spoil `min(bikes / capacity within 500m where capacity > 0)`.
An average is shared among just the neighbors that pass. X makes no remark at a neighbor that the
known counts leave out, but C makes remarks as any condition does.

If no neighbor passes, a count or a sum is 0, and a minimum, a maximum or an average has no value.
When some are in reach and the known counts show that, the line says
`no neighbors of "Hub" pass the filter`.

An offline neighbor passes or fails by its count, which is the same in C, in X and in the rest of the
trigger. With 12 docks, it adds 0, 10, 11 or 12 to `sum(bikes within 500m where bikes >= 10)`.

A filtered number is **plain** if X and C read no station but the neighbor itself, and no offline
neighbor has more than 1,000 docks. An average can be plain, but a sum divided by a count isn't.

- Compare a plain number with a known one by `<`, `<=`, `>=` or `>`. If every possible count gives the
  same answer, the result is fired or quiet, however many stations are offline. So is an `and`, an
  `or` or a `not` that such comparisons settle.
- A plain number doesn't get a neighbor named if that neighbor is left out whatever it holds, or is
  always counted by a `count`.
- Any other filtered comparison may be left to the search that's described below, and run out of
  combinations. That includes `==` and `!=`, a comparison of two unknown numbers, and an `and` whose
  parts are each possible but can't hold together.

## When an unknown count appears twice
An offline station has one count, however often it's mentioned. So `bikes + docks == capacity` and
`bikes < 5 or bikes >= 5` both fire at an offline station.

Like terms are collected first, and then each number is given a range. If that doesn't settle the
condition, each offline station that pushes it just one way is tried empty and full, which is often
enough to show that it's uncertain. Otherwise a search splits the offline stations' ranges until
it's settled. The search has a limit, which covers every combination of three stations with 20 docks,
and usually far more. If it runs out, the result is uncertain and adds "too many combinations to try
them all".

An uncertain result names every station whose count could change the answer. It leaves out those in
a part that's already settled, and those too small to affect a minimum or a maximum that's compared
with a limit by `<`, `<=`, `>=` or `>`. With `==` or `!=`, with a filter, or in a more tangled
condition, it may also name an offline station that makes no difference.

## Limits
- `max(bikes within 500m) == 12` can name an offline station of 12 docks beside a known 12, though
  that station can't change the answer. Whether it does depends on the order of the snapshot's rows.
  The same can happen with `!=` and with `min`.
- `max(bikes * docks within 500m) <= 100` always holds beside stations of 20 docks. But it runs out
  of combinations beside four that are offline, since each count appears twice.
- A comparison can also run out beside four or more offline stations if it's certain only because
  counts are whole. Examples are `2 * sum(bikes within 1km) == 41`, and a limit on a quotient that
  turns on just how close to zero its divisor can come.
- Beside one offline neighbor, `not max(bikes / docks within 500m where docks == 0) > 1` fires with
  no remark, though the maximum never has a value. The neighbor is either left out or divides by zero.
- A snapshot that's cut short inside its last count passes for a whole one, so 15 bikes may be read
  as 1.

## Speed
Most triggers are quick. With 2,000 stations, a tenth of them offline, a trigger at every station
takes under a second for a radius of 1 km, and about 5 seconds if the radius covers the city. These
times were measured on such a city, with 10 to 40 docks at each station and about 60 neighbors within
1 km:

| Condition | A tenth offline | All offline |
|-|-|-|
| `bikes <= 2 and sum(bikes within 1km) < 600` | 0.1 s | 0.2 s |
| `count(stations within 1km where bikes <= 2) >= 3` | 0.2 s | 0.7 s |
| `avg(bikes / capacity within 1km where bikes > 0) < 0.5` | 0.6 s | 8 s |
| `avg(bikes / capacity within 500m) < avg(bikes / capacity within 3km)` | 1.5 s | 5 s |

A run has no time limit, and prints nothing until it's done. These can make it take a minute or more:

- Many offline stations each push the condition both ways, as when one average is divided by another
  in a wide outage. A minimum that's a divisor is slow there too.
- Many results say "too many combinations". Each adds from a tenth of a second to over a second.
- One sum, minimum, maximum, average or count is inside another.
- A filter's radius takes in hundreds of large offline stations, such as depots of 1,000 docks.

## What's proved, and what's tested
The proofs begin once both files have been read. src/meaning.stet defines what a condition means, and
src/rules.stet states the rules in those terms. For every snapshot and condition, with or without
filters, it's proved that:

- Each trigger gets one result at each of its stations, in order.
- It fires only if the condition is true for every count from zero to each offline station's
  capacity, and is quiet only if it's false for all of them.
- If it's uncertain, then some counts do make it true and others false, unless the result says that
  there were too many combinations.
- If it's uncertain at a station, then so is its negation, with the same stations named.
- An uncertain result names only offline stations, and leaves out none that matters: once they're
  counted, no other station can change the answer, even by passing or failing a filter.
- A filtered number is worked out from just the neighbors that pass. If X has a value at each of
  those, then so does the number, unless it's a minimum, a maximum or an average and none passes.
- A filtered average equals the sum over the neighbors that pass, divided by how many pass. So one
  that's left out counts toward neither.
- If the reading of either file reports a mistake, no result is printed. A run that succeeds prints
  one table, made from those results, and nothing else.

It's also proved that offline stations, however many, don't block a simple comparison: if every count
gives the same answer, the result is fired or quiet. A comparison is simple if all of these hold
(src/settled.stet has the exact terms):

- It has no filter.
- Each offline station pushes it the same way wherever it's mentioned. That's true of
  `avg(bikes within 500m) < 3`. It isn't true of `avg(bikes within 500m) < avg(bikes within 1km)`,
  where a near neighbor raises both sides.
- Every number in it is sure to have a value, and nothing that's multiplied or divided can be
  negative.
- If it uses `==` or `!=`, one side always stays below the other, or always equals it.

The same goes for an `and`, an `or` or a `not` that such comparisons settle.

The proofs don't show that a run finishes, or that it can't panic. That an uncertain result names at
least one station is checked on every call.

These are only tested, mostly by comparing random triggers with a model that tries every count:

- Reading the two files, including the order in which operators bind, reading a count as a sum of
  ones, making a station of every row, finding the mistakes and giving their lines.
- The distance between two places, which decides who's a neighbor. The proofs take it as given.
- Writing the table: that each result gets a line with the right word and names, and the right
  remarks on numbers with no value.
- That offline stations don't block a settled comparison with a negative factor, with a divisor that
  may be zero, or with counts that cancel.
- That offline neighbors don't block a comparison of a plain filtered number with a known one, by
  `<`, `<=`, `>=` or `>`, if it has only one possible answer. Those tests turn the search off.
- That a condition needs no search if each offline station pushes it the same way wherever it's
  mentioned, and it has no filter, no `==` or `!=`, and no divisor that may be zero.
- How far the search gets before it says that there were too many combinations. The proofs allow it
  to say that of any condition that simple comparisons don't settle.
- That a result doesn't name more stations than it should.

`stet prove --thorough` checks the proofs, and `stet test --thorough --scripts` runs the tests.

## A map of the code
The modules are in src/. main.stet leads from the two files to the results in five steps:

1. **Read the snapshot.** rows.stet splits the CSV file, and snapshot_file.stet makes a station of each
   row. snapshot.stet holds them, and gives each a *span*, which is the counts that it may have.
2. **Read the triggers.** parser.stet turns them into the conditions of syntax.stet.
3. **Fill in what's known.** For each trigger at each station, report.stet has translate.stet turn the
   condition into a *formula* (formula.stet), in which only the offline counts are left. reach.stet
   finds the neighbors, and linear.stet collects like terms. A filtered number becomes a *pool* of
   neighbors (pool.stet, or mean.stet for an average). What each one gives is its *share*
   (share.stet), and lookup.stet lists an offline neighbor's share at each of its counts.
4. **Decide.** verdict.stet first asks whether the *ranges* of the formula's terms settle it
   (range.stet, on the exact numbers of fraction.stet, with height.stet to limit a quotient). If they
   don't, blame.stet finds the stations behind that, and search.stet looks for a second answer. Before
   it splits any spans, push.stet empties or fills each station that *pushes* the formula just one
   way, and probe.stet guesses counts for filtered numbers.
5. **Print.** report.stet words the verdicts as a table.

meaning.stet, settled.stet, rules.stet, ratio.stet and algebra.stet are only there for the claims, and
src/proofs/ has the longer proofs. The tests of x.stet are in x.tests. They share model.tests, which
is the slow model, draw.tests, which draws random cities and conditions, and shorthand.tests. The
scripts in test/ run the built program. NOTES.md has the rules that any change must keep.

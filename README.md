# rebalance

Runs bike-share dispatch triggers on a snapshot of stations. An offline station could hold anything
from zero bikes to its capacity, so each trigger comes out as one of:

- **fired**: the condition holds whatever the offline stations hold.
- **quiet**: it fails whatever they hold.
- **uncertain**: neither could be shown. The result names the offline stations behind it.

Build it with `stet build`, and run it:

    $ tmp/main examples/triggers.txt examples/stations.csv
    uncertain  refill       Market St   depends on offline "Old Mill"
    quiet      refill       City Hall
    uncertain  refill       Old Mill    depends on offline "Old Mill"
    quiet      refill       Ferry Pier
    quiet      refill       Aquarium
    fired      event-day    Market St
    fired      clear-docks  Ferry Pier

It exits with 0 whatever the results, with 1 for a mistake in either file, with 2 for wrong arguments
or a file that can't be read as UTF-8, and with 3 if the output couldn't be written.

## The snapshot
A CSV file with these columns, in any order. Others are ignored. Names have to be unique, locations
are in degrees, and `bikes` is a count or the word `offline`. The last line needn't end with a line
break.

    name,latitude,longitude,capacity,bikes
    Market St,37.7900,-122.4000,20,1
    Old Mill,37.7900,-122.3970,12,offline

A cell may be in double quotes, and can then hold commas, and `""` for a quote. In every column, and
in the header, it has to close on the line where it opens. So a note can't run to a second line.

## Triggers

    # Nearly empty, and the neighbors have few bikes between them.
    trigger refill at every station
      when bikes <= 2 and sum(bikes within 400m) < 10

    trigger spill-over at "Market St" when docks < 3 and docks of "Old Mill" < 3

A trigger has a name, applies at one station or at every station, and has a condition. Line breaks
don't matter, and `#` begins a comment. For a quote inside a station's name, write `""`.

| Write | For |
|-|-|
| `12`, `0.25` | A number. Arithmetic is exact, so `1 / 3 * 3 == 1`. |
| `bikes`, `docks`, `capacity` | This station's bikes, its empty docks, and the two together |
| `bikes of "Old Mill"` | The same, of a named station |
| `sum(X within 500m)`, `min(…)`, `max(…)` | X, worked out at each *other* station that's at most that far away in a straight line. The unit is `m` or `km`. |
| `avg(X within 500m)` | The mean of X over those neighbors. Each weighs the same, whatever its capacity, and it's never rounded. |
| `count(stations within 500m)` | How many of those neighbors there are |
| `sum(X within 500m where C)`, and the same for `min`, `max`, `avg` and `count` | The same, over only the neighbors that pass the condition C |
| `( )`, then `-X`, then `*` `/`, then `+` `-` | Arithmetic, from the tightest binding to the loosest |
| `<` `<=` `==` `!=` `>=` `>` | Comparisons, which can't be chained |
| `not`, then `and`, then `or` | Logic, which binds more loosely still |

A sum of no stations is 0. A minimum, a maximum or an average of no stations has no value, and nor
does a division by zero, or anything that's worked out from one of those. **Every comparison with no
value is false**, so `not` of it is true. The result's line says when the known counts show that this
happened. So `bikes / sum(bikes within 1km) > 0.5` is quiet at an empty station, even if the sum may
be zero.

## Filters

    # At least three open neighbors are nearly empty.
    trigger low-area at every station
      when count(stations within 500m where capacity > 0 and bikes <= 2) >= 3

    # The spare bikes at well-stocked neighbors.
    trigger spare at every station when sum(bikes - 10 within 500m where bikes > 10) >= 8

    # The open neighbors are under a quarter full, on average.
    trigger thin-area at every station
      when avg(bikes / capacity within 500m where capacity > 0) < 0.25

C is any condition, and runs to the closing bracket. Like X, it's worked out at each neighbor, and may
name stations or hold other sums and counts. A neighbor that's left out adds nothing, not even a
missing value, so a closed station can't spoil `min(bikes / capacity within 500m where capacity > 0)`.
An average is shared among just the neighbors that pass. X makes no remark at a neighbor that the
known counts leave out, but C makes remarks as any condition does.

If no neighbor passes, a count or a sum is 0, and a minimum, a maximum or an average has no value.
When some are in reach and the known counts show that, the line says
`no neighbors of "Hub" pass the filter`.

An offline neighbor passes or fails by its count, which is the same in C, in X and in the rest of the
trigger. With 12 docks, it adds 0, 10, 11 or 12 to `sum(bikes within 500m where bikes >= 10)`.

A filtered number is **plain** if X and C read no station but the neighbor itself, and no offline
neighbor has more than 1,000 docks. An average can be plain, but a sum divided by a count isn't.

- Compare a plain number with a known one by `<`, `<=`, `>=` or `>`. If every possible count gives the
  same answer, the result is fired or quiet, however many stations are offline. So is an `and`, an
  `or` or a `not` that such comparisons settle.
- A plain number doesn't get a neighbor named if that neighbor is left out whatever it holds, or is
  always counted by a `count`.
- Any other filtered comparison may be left to the search that's described below, and run out of
  combinations. That includes `==` and `!=`, a comparison of two unknown numbers, and an `and` whose
  parts are each possible but can't hold together.

## When an unknown count appears twice
An offline station has one count, however often it's mentioned. So `bikes + docks == capacity` and
`bikes < 5 or bikes >= 5` both fire at an offline station.

Like terms are collected first, and then each number is given a range. If that doesn't settle the
condition, each offline station that pushes it just one way is tried empty and full, which is often
enough to show that it's uncertain. Otherwise a search splits the offline stations' ranges until
it's settled. The search has a limit, which covers every combination of three stations with 20 docks,
and usually far more. If it runs out, the result is uncertain and adds "too many combinations to try
them all".

An uncertain result names every station whose count could change the answer. It leaves out those in
a part that's already settled, and those too small to affect the comparison of a minimum or a
maximum. With a filter, or in a more tangled condition, it may also name an offline station that
makes no difference.

## What's proved, and what's tested
The proofs begin once both files have been read. src/meaning.stet defines what a condition means, and
src/rules.stet states the rules in those terms. For every snapshot and condition, with or without
filters, it's proved that:

- Each trigger gets one result at each of its stations, in order.
- It fires only if the condition is true for every count from zero to each offline station's
  capacity, and is quiet only if it's false for all of them.
- If it's uncertain, then some counts do make it true and others false, unless the result says that
  there were too many combinations.
- If it's uncertain at a station, then so is its negation, with the same stations named.
- An uncertain result names only offline stations, and leaves out none that matters: once they're
  counted, no other station can change the answer, even by passing or failing a filter.
- A filtered number is worked out from just the neighbors that pass. If X has a value at each of
  those, then so does the number, unless it's a minimum, a maximum or an average and none passes.
- A filtered average equals the sum over the neighbors that pass, divided by how many pass. So one
  that's left out counts toward neither.
- If the reading of either file reports a mistake, no result is printed. A run that succeeds prints
  one table, made from those results, and nothing else.

It's also proved that offline stations, however many, don't block a simple comparison: if every count
gives the same answer, the result is fired or quiet. A comparison is simple if all of these hold
(src/settled.stet has the exact terms):

- It has no filter.
- Each offline station pushes it the same way wherever it's mentioned. That's true of
  `avg(bikes within 500m) < 3`. It isn't true of `avg(bikes within 500m) < avg(bikes within 1km)`,
  where a near neighbor raises both sides.
- Every number in it is sure to have a value, and nothing that's multiplied or divided can be
  negative.
- If it uses `==` or `!=`, one side always stays below the other, or always equals it.

The same goes for an `and`, an `or` or a `not` that such comparisons settle.

The proofs don't show that a run finishes, or that it can't panic. That an uncertain result names at
least one station is checked on every call.

These are only tested, mostly by comparing random triggers with a model that tries every count:

- Reading the two files, including the order in which operators bind, reading a count as a sum of
  ones, making a station of every row, finding the mistakes and giving their lines.
- The distance between two places, which decides who's a neighbor. The proofs take it as given.
- Writing the table: that each result gets a line with the right word and names, and the right
  remarks on numbers with no value.
- That offline stations don't block a settled comparison with a negative factor, with a divisor that
  may be zero, or with counts that cancel.
- That offline neighbors don't block a comparison of a plain filtered number with a known one, by
  `<`, `<=`, `>=` or `>`, if it has only one possible answer. Those tests turn the search off.
- That a condition needs no search if each offline station pushes it the same way wherever it's
  mentioned, and it has no filter, no `==` or `!=`, and no divisor that may be zero.
- How far the search gets before it says that there were too many combinations. The proofs allow it
  to say that of any condition that simple comparisons don't settle.
- That a result doesn't name more stations than it should.

## Limits and speed
Apart from filters, one kind of comparison is left to the search even if no count appears twice, so
it can run out of combinations beside four or more offline stations. It's certain only because counts
are whole, so that some values can't be reached. Examples are `2 * sum(bikes within 1km) == 41`, and
a limit on a quotient that turns on just how close to zero its divisor can come.

With 2,000 stations, a tenth of them offline, a trigger at every station takes under a second for a
radius of 1 km, and about 5 seconds if the radius covers the city. Here are some measured times, with
10 to 40 docks at each station, and about 60 neighbors within 1 km:

| Condition | A tenth offline | All offline |
|-|-|-|
| `bikes <= 2 and avg(bikes / capacity within 1km) > 0.5` | 0.2 s | 0.6 s |
| `bikes / sum(bikes within 1km) > 0.5` | 0.1 s | 1.2 s |
| `avg(bikes / capacity within 500m) < avg(bikes / capacity within 3km)` | 1.3 s | 4 s |
| The same, with `20km` for `3km` | 5 s | 20 s |

Many offline stations that each push a condition both ways are left to the search, as when one
average is divided by another, and so are those of a minimum that's a divisor. In a wide outage, that
can take from 20 seconds to over a minute. Each search that runs out adds about a tenth of a second,
or over a second with filtered averages of fractions, and an aggregate inside another multiplies the
work by the number of neighbors. Either can add up to a minute or more. A run has no time limit, and
nothing is printed until it's done.

A plain filtered trigger on those 2,000 stations, with a radius of 1 km, takes under a second if each
has 60 neighbors with up to 40 docks, and from half a second to 4 seconds with 250 neighbors of up to
100 docks. Its time grows with the docks of the offline stations in reach. If every station has 100
docks and is in reach of all the others, it takes from 5 seconds to half a minute.

Twenty offline depots of 1,000 docks among those stations add a tenth or two of a second. If every
station has 1,000 docks, it takes 1 to 3 seconds with 60 neighbors, and 40 to 100 with all in reach.

A sum or an average of fractions such as `bikes / capacity` can take longer, if its limit is close to
the usual value and offline neighbors may pass or fail. With those 250 neighbors, such a sum took 9
seconds and such an average 12. With all in reach, they took 38 and 44.

// These tests run the real main on a simulated machine.
import random
import server/scenarios { CommandResult, run_command, start_command }
import ./draw
import ./model

// ---- Running the command

fn with_files(stations: [u8], triggers: [u8], scene: fn()) {
  files = [("stations", stations), ("triggers", triggers)]
  scenarios.run(main, autostart: false, files: files, scene)
}

fn rebalance(stations: [u8], triggers: [u8]) -> CommandResult {
  var result = CommandResult {}
  with_files(stations, triggers, () => { result = run_command("triggers stations") })
  result
}

fn expect_results(stations: [u8], triggers: [u8], stdout: Str) {
  expect rebalance(stations, triggers) == CommandResult { stdout }
}

fn expect_mistake(stations: [u8], triggers: [u8], stderr: Str) {
  expect rebalance(stations, triggers) == CommandResult { exit_code: 1, stderr }
}

// This checks only how the message begins, such as "triggers:2:".
fn expect_mistake_at(stations: [u8], triggers: [u8], place: Str) {
  result = rebalance(stations, triggers)
  expect result.exit_code == 1 and result.stdout == ""
  expect result.stderr.starts_with(place)
}

// What's printed for a condition at "Market St", in the example's snapshot.
fn at_market(condition: Str) -> Text {
  rebalance(example_stations, "trigger t at \"Market St\" when {condition}").stdout
}

// ---- Files that several subjects use

const example_stations: [u8] = embed "../examples/stations.csv"
const example_triggers: [u8] = embed "../examples/triggers.txt"

// "North", "South" and "Closed" are within 250 m of "Hub". "East" and "Mill" are within 300 m, and
// "Far" has no neighbors.
const hub_stations = """
  name,latitude,longitude,capacity,bikes
  Hub,37.79,-122.4,20,1
  North,37.792,-122.4,15,2
  East,37.79,-122.397,20,0
  South,37.788,-122.4,30,25
  Mill,37.79,-122.403,12,offline
  Closed,37.791,-122.399,0,0
  Far,37.85,-122.4,10,5

  """

const thin = "trigger thin at every station when sum(bikes within 500m) < 10\n"

// A hub with one neighbor that holds these bikes, and offline ones with these capacities.
fn beside_offline(known_bikes: Int, capacities: [Int]) -> Text {
  var stations = "name,latitude,longitude,capacity,bikes\nHub,0,0,20,1\n"
  stations.add("Known,0.001,0,20,{known_bikes}\n")
  for at, capacity in capacities {
    stations.add("N{at + 1},0.002,0.{(at + 1).zero_pad(4)},{capacity},offline\n")
  }

  stations
}

// ---- The command

const readme: [u8] = embed "../README.md"

// As README.md sets out a file or a session.
fn indented(text: [u8]) -> Text {
  lines = text.utf8_lossy().lines()
  lines.map(line => if line.is_empty() { "\n" } else { "    {line}\n" }).join("")
}

test "the README's example runs as shown" with scenarios {
  stdout = """
    uncertain  refill       Market St   depends on offline "Old Mill"
    quiet      refill       City Hall
    uncertain  refill       Old Mill    depends on offline "Old Mill"
    quiet      refill       Ferry Pier
    quiet      refill       Aquarium
    fired      event-day    Market St
    fired      clear-docks  Ferry Pier

    """
  expect_results(example_stations, example_triggers, stdout)
  expect readme.contains(indented(example_triggers))
  expect readme.contains(indented(example_stations))
  expect readme.contains(
    indented("$ tmp/main examples/triggers.txt examples/stations.csv\n{stdout}")
  )
}

test "the other exit codes" with scenarios {
  with_files(example_stations, example_triggers, () => {
    expect run_command("--help").stdout.contains("usage")
    expect run_command("triggers").exit_code == 2
    expect run_command("x stations")
      == CommandResult { exit_code: 2, stderr: "rebalance: \"x\": no such file or folder\n" }
    expect run_command("triggers missing.csv") == CommandResult {
      exit_code: 2,
      stderr: "rebalance: \"missing.csv\": no such file or folder\n",
    }

    process = start_command("triggers stations")
    process.close_output()
    expect process.wait_for_exit(1m) == 141
  })
}

test "a damaged file gets results or a message" (position: u16, new_byte: u8?, in_stations: Bool)
    with scenarios {
  var input = if in_stations { copy example_stations } else { copy example_triggers }
  index = Int(position) % input.size
  if new_byte is some(byte) { input[index] = byte } else { input.truncate(index) }
  result = if in_stations {
    rebalance(input, example_triggers)
  } else {
    rebalance(example_stations, input)
  }

  if input.utf8() is none {
    expect result.exit_code == 2
  } else {
    expect result.exit_code == if result.stderr.is_empty() { 0 } else { 1 }
  }

  expect result.stdout.is_empty() or result.stderr.is_empty()
}

// ---- How the files may be written

test "a quoted cell may hold commas and quotes" with scenarios {
  stations = """
    name,latitude,longitude,capacity,bikes,note
    "Main St, North",0,0,20,1,"new, by the pier"
    B,0,0,20,2,\"\"\"\"
    C,0,0,20,18,""

    """
  stdout = """
    quiet  thin  Main St, North
    quiet  thin  B
    fired  thin  C

    """
  expect_results(stations.replace("\n", "\r\n"), thin, stdout)
}

test "a spreadsheet's export is read, and a quote in a name is written twice" with scenarios {
  rows: List<Text> = [
    "\u{feff}Bikes, Name ,id,Capacity,Longitude,Latitude,ID",
    "",
    `OFFLINE,"The ""Old"" Pier",7, 9 ,2,1,x`,
    "offline,Shut,8,0,2,1,y",
    "3, Park ,9,9,2,1,z",
  ]

  triggers = """
    trigger low at every station when bikes < 3
    trigger pier at "Shut" when docks of "The ""Old"" Pier" >= 9
    """
  stdout = """
    uncertain  low   The "Old" Pier  depends on offline "The ""Old"" Pier"
    fired      low   Shut
    quiet      low   Park
    uncertain  pier  Shut            depends on offline "The ""Old"" Pier"

    """
  expect_results(rows.join("\r\n"), triggers, stdout)
}

test "a comment ends at a lone CR" with scenarios {
  expect at_market("bikes < 2  # nearly empty\r  and docks > 100\r") == "quiet  t  Market St\n"
}

// All that Unicode counts as the end of a line.
const line_ends: List<Text> = [
  "\n",
  "\r\n",
  "\r",
  "\u{b}",
  "\u{c}",
  "\u{85}",
  "\u{2028}",
  "\u{2029}",
]

test "results and mistakes are the same however a trigger file's lines end" (seed: u64)
    with scenarios {
  var rng = random.new(seed)
  city = draw.random_city(edit rng)
  var lines = List<Text>()
  for index in 0..3 {
    condition = draw.random_question(edit rng, city.size, 1).source(:where_needed)
    lines.push("trigger t{index} at every station when")
    lines.extend(condition.words().map(word => "{word}"))
  }

  if rng.below(2) == 0 {
    lines.insert(rng.below(lines.size), draw.pick(edit rng, bad_triggers))
  }

  commented = lines.map(line => line + draw.pick(edit rng, [" ", " # a comment"]))
  mixed = commented.map(line => line + draw.pick(edit rng, line_ends)).join("")
  stations = model.city_file(city)
  expect rebalance(stations, mixed) == rebalance(stations, commented.join("\n"))
}

// ---- Mistakes

test "a mistake in a trigger is pointed out, and nothing is run" with scenarios {
  stderr = """
    triggers:2:34: to test for equality, write `==`
       trigger é at "Aquarium" when 20 = docks
                                       ^

    """
  good = "\u{feff}trigger ok at every station when 1 < 2\r\n"
  bad = "\ttrigger é at \"Aquarium\" when 20 = docks\r\n"
  expect_mistake(example_stations, good + bad, stderr)
}

test "an unfinished trigger isn't blamed on a comment below it" with scenarios {
  triggers = """
    trigger refill at every station
      when bikes <

    # Off for the winter:
    # trigger beach at every station when docks < 3

    """
  stderr = """
    triggers:2:15: expected a number, `bikes`, `docks`, `capacity`, `sum`, `min`, `max`, `avg`, `count` or `(`, but found the end of the file
        when bikes <
                    ^

    """
  expect_mistake(hub_stations, triggers, stderr)
}

test "a station's name has to match in case" with scenarios {
  triggers = """
    trigger fine at "Market St" when bikes < 2
    trigger bad at "Market St" when bikes of "old mill" < 2
    """
  heading = `triggers:2:42: the snapshot has no station "old mill"`
  expect_mistake_at(example_stations, triggers, heading)
}

test "a trigger's name can't be used twice, and a lone CR counts as a line" with scenarios {
  first = "trigger low at every station when bikes < 2  # first\r"
  second = "trigger low at every station when docks < 2\r"
  heading = "triggers:2:9: there's already a trigger called `low`"
  expect_mistake_at(example_stations, first + second, heading)
}

test "an average of stations, or with no distance, is a mistake" with scenarios {
  of_stations = """
    trigger fine at "Hub" when avg(bikes within 300m) > 0
    trigger bad at "Hub" when avg(stations within 300m) > 0
    """
  no_distance = """
    trigger fine at "Hub" when avg(docks within 1km where capacity > 0) > 0

    trigger bad at "Hub" when avg(bikes) > 0
    """
  expect_mistake_at(hub_stations, of_stations, "triggers:2:")
  expect_mistake_at(hub_stations, no_distance, "triggers:3:")
}

test "a mistake in the snapshot is reported with its line" with scenarios {
  stations = "name,latitude,longitude,capacity,bikes\n,0,0,1,1"
  expect_mistake(stations, example_triggers, "stations:2: the station has no name\n")
}

test "only the snapshot's first mistake is reported, even if a trigger has one" with scenarios {
  stations = """
    name,latitude,longitude,capacity,bikes
    A,0,0,10,10
    B,0,0,10,11
    C,0,0,10,

    """
  stderr = """
    stations:3: bikes must be `offline` or a whole number from 0 to the capacity, 10, but it's "11"

    """
  expect_mistake(stations, `trigger bad at "Nowhere" when bikes = 2`, stderr)
}

test "ditto marks in an ignored column don't swallow a station" with scenarios {
  stations = """
    name,latitude,longitude,capacity,bikes,note
    A,0,0,20,1,new
    B,0,0,20,2,"
    C,0,0,20,18,"

    """
  expect_mistake(stations, thin, "stations:3: a quote isn't closed\n")
}

test "an open quote is reported on its own line, and not at the next quote" with scenarios {
  stations = """
    name,latitude,longitude,capacity,bikes
    "Main St, North,0,0,20,1
    B,0,0,20,1
    C,0,0,20,1
    "Pier, East",0,0,20,1

    """
  expect_mistake(stations, thin, "stations:2: a quote isn't closed\n")
}

const bad_rows: List<Text> = [
  "x,0,0,9,10", "x,0,0,9,", "x,0,181,9,1", "x,0,0,9", "x,0,0,9,1,1", "x,0,0,9,1\"", "s0,0,0,9,1",
]

const bad_triggers: List<Text> = [
  "trigger x at \"nowhere\" when 1 < 2",
  "trigger t0 at every station when 1 < 2",
  "trigger x at every station when bikes",
  "trigger x at every station when 1 < 2 < 3",
  "trigger x at every station when bikes of \"s0 < 2",
  "trigger x at every station when sum(bikes within 300m where docks) > 0",
  "trigger x at every station when count(bikes within 300m) > 0",
  "or (1 < 2) + 1 < 2",
  ")",
]

// Puts a bad entry somewhere after the first `start`, and returns the file and that entry's line.
fn with_mistake(edit rng: random.Rng, entries: [Text], start: Size, bad: Str) -> (Text, Int) {
  at = start + rng.below(entries.size - start + 1)
  ending = draw.pick(edit rng, ["\n", "\r\n", "\n\n"])
  before = entries[..at].map(entry => entry + ending).join("")
  after = entries[at..].map(entry => entry + ending).join("")
  (before + bad + ending + after, before.count("\n") + 1)
}

test "a mistake anywhere in either file is reported with its line, and no results" (seed: u64)
    with scenarios {
  var rng = random.new(seed)
  city = draw.random_city(edit rng)
  rows = model.city_file(city).lines().map(row => "{row}")
  triggers = List.filled_by(4, index => {
    condition = draw.random_question(edit rng, city.size, 1).source(:where_needed)
    "trigger t{index} at every station  # a \"comment\n  when {condition}"
  })

  (damaged_rows, row_line) = with_mistake(edit rng, rows, 2, draw.pick(edit rng, bad_rows))
  (damaged_triggers, trigger_line) =
    with_mistake(edit rng, triggers, 1, draw.pick(edit rng, bad_triggers))
  expect rebalance(rows.join("\n"), triggers.join("\n")).stdout.lines().size == 4 * city.size
  expect_mistake_at(rows.join("\n"), damaged_triggers, "triggers:{trigger_line}:")
  expect_mistake_at(damaged_rows, damaged_triggers, "stations:{row_line}:")
}

// ---- Arithmetic and logic

test "arithmetic is exact, and operators bind in the usual order" with scenarios {
  triggers = """
    trigger order at "Market St" when 10 - 3 - 2 * -bikes == 9
    trigger exact at "Market St" when 0.1 + 0.2 == 0.3 and bikes / 3 * 3 == 1
    trigger logic at "Market St" when bikes == 1 or bikes == 2 and docks == 0
    trigger denial at "Market St" when not bikes == 1 and docks == 0
    """
  stdout = """
    fired  order   Market St
    fired  exact   Market St
    fired  logic   Market St
    quiet  denial  Market St

    """
  expect_results(example_stations, triggers, stdout)
}

// ---- Offline stations

test "an offline station has one count, which is whole" with scenarios {
  triggers = """
    trigger whole at "Old Mill" when bikes + docks == capacity
    trigger halves at "Old Mill" when bikes < 5 or bikes >= 5
    trigger odd at "Old Mill" when 2 * bikes == 7
    """
  stdout = """
    fired  whole   Old Mill
    fired  halves  Old Mill
    quiet  odd     Old Mill

    """
  expect_results(example_stations, triggers, stdout)
}

test "a station isn't named if its part is settled, or it's too small to matter" with scenarios {
  triggers = """
    trigger both at "Market St" when bikes of "Aquarium" > 5 and bikes of "Old Mill" < 3
    trigger settled at "Market St" when bikes of "Aquarium" > 10 or bikes of "Old Mill" < 3
    trigger small at "Market St" when max(bikes within 5km where capacity < 20) > 10
    trigger tall at "Ferry Pier" when max(bikes within 5km) > 10
    trigger zero at "Market St" when (bikes - 1) / sum(bikes - 4 within 400m) > 0.5
    """
  stdout = """
    uncertain  both     Market St   depends on offline "Old Mill", "Aquarium"
    uncertain  settled  Market St   depends on offline "Old Mill"
    uncertain  small    Market St   depends on offline "Old Mill"
    uncertain  tall     Ferry Pier  depends on offline "Old Mill"
    quiet      zero     Market St

    """
  expect_results(example_stations, triggers, stdout)
}

test "an offline neighbor only matters when the known counts leave it open" with scenarios {
  doubt = "uncertain  t  Market St  depends on offline \"Old Mill\"\n"
  expect at_market("sum(bikes within 400m) >= 4") == "fired  t  Market St\n"
  expect at_market("min(bikes within 400m) <= 4") == "fired  t  Market St\n"
  expect at_market("sum(bikes within 400m) > 16") == "quiet  t  Market St\n"
  expect at_market("sum(bikes within 400m) >= 16") == doubt
  expect at_market("not sum(bikes within 400m) >= 16") == doubt
  expect at_market(`max(bikes of "Aquarium" within 400m) > 10 or sum(docks within 400m) < 12`)
    == doubt
  expect at_market("sum(bikes within 5km) < 40")
    == "uncertain  t  Market St  depends on offline \"Old Mill\", \"Aquarium\"\n"
}

// ---- Numbers with no value

test "a number with no value is explained" with scenarios {
  expect at_market("max(bikes within 10m) < 3")
    == "quiet  t  Market St  no neighbors in reach of \"Market St\"\n"
  expect at_market("not 5 / (bikes - 1) > 1")
    == "fired  t  Market St  division by zero at \"Market St\"\n"
}

test "a division by zero is explained even beside an offline station" with scenarios {
  stations = """
    name,latitude,longitude,capacity,bikes
    A,0,0,9,4
    B,0,0,9,0
    C,0,0,9,offline
    D,1,1,0,offline
    """
  expect_results(
    stations,
    `trigger t at "A" when not bikes / min(bikes within 1km) < 2`,
    "fired  t  A  division by zero at \"A\"\n",
  )
  expect_results(
    stations,
    `trigger t at "D" when 1 / docks > 0`,
    "quiet  t  D  division by zero at \"D\"\n",
  )
}

test "a filter that no neighbor passes" with scenarios {
  triggers = """
    trigger none-pass at "Hub" when max(bikes within 300m where capacity > 50) >= 0
    trigger negated at "Hub" when not min(bikes within 300m where capacity > 50) >= 0
    trigger zero at "Hub"
      when sum(bikes within 300m where capacity > 50)
        + count(stations within 300m where capacity > 50) == 0
    trigger alone at "Far" when max(bikes within 300m where capacity > 50) >= 0
    trigger may-pass at "Hub" when min(bikes within 300m where bikes > 5 and capacity < 20) > 5
    trigger either-way at "Hub" when min(bikes within 300m where bikes > 5 and capacity < 20) <= 5
    """
  stdout = """
    quiet      none-pass   Hub  no neighbors of "Hub" pass the filter
    fired      negated     Hub  no neighbors of "Hub" pass the filter
    fired      zero        Hub
    quiet      alone       Far  no neighbors in reach of "Far"
    uncertain  may-pass    Hub  depends on offline "Mill"
    quiet      either-way  Hub

    """
  expect_results(hub_stations, triggers, stdout)
}

test "an average with no value gets the remark that a minimum would" with scenarios {
  triggers = """
    trigger alone at "Far" when avg(bikes within 300m) >= 0
    trigger alone-too at "Far" when avg(bikes within 300m where capacity > 0) >= 0
    trigger none-pass at "Hub" when avg(bikes within 300m where capacity > 50) == 0
    trigger negated at "Hub" when not avg(bikes within 300m where capacity > 50) == 0
    trigger closed at "Hub" when avg(bikes / capacity within 250m) < 1
    """
  stdout = """
    quiet  alone      Far  no neighbors in reach of "Far"
    quiet  alone-too  Far  no neighbors in reach of "Far"
    quiet  none-pass  Hub  no neighbors of "Hub" pass the filter
    fired  negated    Hub  no neighbors of "Hub" pass the filter
    quiet  closed     Hub  division by zero at "Closed"

    """
  expect_results(hub_stations, triggers, stdout)
}

// ---- Filters

test "a count of the neighbors that pass a filter" with scenarios {
  triggers = """
    trigger count at "Hub" when count(stations within 300m) == 5
    trigger two-low at "Hub"
      when count(stations within 300m where capacity > 0 and bikes <= 2) >= 2
    trigger three-low at "Hub"
      when count(stations within 300m where capacity > 0 and bikes <= 2) >= 3
    trigger not-three at "Hub"
      when not count(stations within 300m where capacity > 0 and bikes <= 2) >= 3
    trigger four-low at "Hub"
      when count(stations within 300m where capacity > 0 and bikes <= 2) >= 4
    """
  stdout = """
    fired      count      Hub
    fired      two-low    Hub
    uncertain  three-low  Hub  depends on offline "Mill"
    uncertain  not-three  Hub  depends on offline "Mill"
    quiet      four-low   Hub

    """
  expect_results(hub_stations, triggers, stdout)
}

test "a neighbor that's left out can't spoil a number" with scenarios {
  triggers = """
    trigger where at "Hub" when min(bikes / capacity within 300m where capacity > 0) < 0.1
    trigger unfiltered at "Hub" when min(bikes / capacity within 300m) < 0.1
    trigger let-in at "Hub" when min(bikes / capacity within 300m where capacity < 18) < 0.5
    trigger in-filter at "Hub" when count(stations within 250m where bikes / capacity < 0.2) == 1
    trigger guarded at "Hub" when max(capacity / bikes within 300m where bikes > 0) <= 12
    """
  stdout = """
    fired  where       Hub
    quiet  unfiltered  Hub  division by zero at "Closed"
    quiet  let-in      Hub  division by zero at "Closed"
    fired  in-filter   Hub  division by zero at "Closed"
    fired  guarded     Hub

    """
  expect_results(hub_stations, triggers, stdout)
}

test "an offline neighbor has one count in the filter, the number and the rest" with scenarios {
  triggers = """
    trigger floor at "Hub" when sum(bikes within 300m where bikes >= 10) >= 25
    trigger gap at "Hub" when sum(bikes within 300m where bikes >= 10) == 30
    trigger top at "Hub" when sum(bikes within 300m where bikes >= 10) > 36
    trigger halves at "Hub"
      when sum(bikes within 300m where bikes >= 10)
        + sum(bikes within 300m where not bikes >= 10)
        == sum(bikes within 300m)
    trigger linked at "Hub"
      when count(stations within 300m where bikes >= 10) == 2 or bikes of "Mill" < 10
    """
  stdout = """
    fired      floor   Hub
    quiet      gap     Hub
    uncertain  top     Hub  depends on offline "Mill"
    fired      halves  Hub
    fired      linked  Hub

    """
  expect_results(hub_stations, triggers, stdout)
}

test "filters at every station, and one inside another" with scenarios {
  stations = """
    name,latitude,longitude,capacity,bikes
    A,51.5,-0.1,10,8
    B,51.502,-0.1,10,offline
    C,51.504,-0.1,10,1
    D,51.506,-0.1,4,offline
    E,51.508,-0.1,10,9

    """
  triggers = """
    trigger big at every station
      when count(stations within 300m where capacity >= 10 and bikes <= 2) >= 1
    trigger nested at every station
      when count(stations within 300m where sum(bikes within 300m where bikes >= 5) >= 9) >= 1
    """
  stdout = """
    uncertain  big     A  depends on offline "B"
    fired      big     B
    uncertain  big     C  depends on offline "B"
    fired      big     D
    quiet      big     E
    quiet      nested  A
    uncertain  nested  B  depends on offline "B"
    fired      nested  C
    uncertain  nested  D  depends on offline "B"
    fired      nested  E

    """
  expect_results(stations, triggers, stdout)
}

// ---- Averages

test "an average is exact, and is shared among just the neighbors that pass" with scenarios {
  triggers = """
    trigger all at "Hub" when avg(bikes within 250m) == 9
    trigger open at "Hub" when avg(bikes within 250m where capacity > 0) == 13.5
    trigger tie at "Hub" when avg(bikes within 250m where capacity > 0) > 13.5
    trigger fill at "Hub" when avg(bikes / capacity within 250m where capacity > 0) == 29 / 60
    trigger avg at "Hub" when avg(bikes - 10 within 250m where capacity > 0 and bikes < 10) == -8
    """
  stdout = """
    fired  all   Hub
    fired  open  Hub
    quiet  tie   Hub
    fired  fill  Hub
    fired  avg   Hub

    """
  expect_results(hub_stations, triggers, stdout)
}

test "an average beside an offline station" with scenarios {
  triggers = """
    trigger floor at "Hub" when avg(bikes within 300m) >= 5.4
    trigger ceiling at "Hub" when avg(bikes within 300m) > 7.8
    trigger between at "Hub" when avg(bikes within 300m) < 6
    trigger size at "Hub" when avg(capacity within 300m where capacity > 0) == 19.25
    """
  stdout = """
    fired      floor    Hub
    quiet      ceiling  Hub
    uncertain  between  Hub  depends on offline "Mill"
    fired      size     Hub

    """
  expect_results(hub_stations, triggers, stdout)
}

test "averages at every station, and inside other numbers" with scenarios {
  stations = """
    name,latitude,longitude,capacity,bikes
    A,51.5,-0.1,10,8
    B,51.502,-0.1,10,1
    C,51.504,-0.1,20,15
    D,51.506,-0.1,4,4
    E,51.508,-0.1,10,0

    """
  triggers = """
    trigger behind at every station when bikes < avg(bikes within 300m) / 2
    trigger nested at every station
      when count(stations within 300m where avg(bikes within 300m) > 5) >= 1
    trigger twice at "C" when avg(avg(bikes within 300m) within 300m) == 9.5
    """
  stdout = """
    quiet  behind  A
    fired  behind  B
    quiet  behind  C
    quiet  behind  D
    fired  behind  E
    fired  nested  A
    quiet  nested  B
    fired  nested  C
    quiet  nested  D
    fired  nested  E
    fired  twice   C

    """
  expect_results(stations, triggers, stdout)
}

test "an offline neighbor has one count in an average's total and in how many share it"
    with scenarios {
  triggers = """
    trigger floor at "Hub" when avg(bikes within 300m where bikes >= 10) >= 17.5
    trigger ceiling at "Hub" when avg(bikes within 300m where bikes >= 10) > 25
    trigger gap at "Hub" when avg(bikes within 300m where bikes >= 10) == 20
    trigger top at "Hub" when avg(bikes within 300m where bikes >= 10) == 25
    trigger may-pass at "Hub" when avg(bikes within 300m where bikes > 5 and capacity < 20) > 5
    trigger by-hand at "Hub"
      when avg(bikes within 300m where bikes >= 10)
        == sum(bikes within 300m where bikes >= 10) / count(stations within 300m where bikes >= 10)
    """
  stdout = """
    fired      floor     Hub
    quiet      ceiling   Hub
    quiet      gap       Hub
    uncertain  top       Hub  depends on offline "Mill"
    uncertain  may-pass  Hub  depends on offline "Mill"
    fired      by-hand   Hub

    """
  expect_results(hub_stations, triggers, stdout)
}

// ---- Depots and outages

test "plain numbers are settled beside dozens of offline stations" with scenarios {
  var stations = """
    name,latitude,longitude,capacity,bikes
    Hub,40.7,-74.0,20,1
    K1,40.7005,-74.0,20,0
    K2,40.701,-74.0,20,1
    K3,40.7015,-74.0,20,2
    K4,40.702,-74.0,20,18

    """
  for at in 0..40 {
    (north, west) = (7000 + at % 8 * 2, (3 + at / 8 * 3).zero_pad(4))
    stations.add("Out {at + 1},40.{north},-74.{west},20,offline\n")
  }

  triggers = """
    trigger three-low at "Hub" when bikes <= 2 and count(stations within 1km where bikes <= 2) >= 3
    trigger spare at "Hub" when sum(bikes - 10 within 1km where bikes > 10) >= 8
    trigger dregs at "Hub" when sum(bikes within 1km where bikes < 5) > 163
    trigger best-low at "Hub" when max(bikes within 1km where bikes < 5) < 5
    trigger worst-high at "Hub" when min(bikes within 1km where docks < 6) < 15
    trigger extremes at "Hub" when count(stations within 1km where bikes < 8 or docks < 15) >= 44
    """
  stdout = """
    fired  three-low   Hub
    fired  spare       Hub
    quiet  dregs       Hub
    fired  best-low    Hub
    quiet  worst-high  Hub
    fired  extremes    Hub

    """
  expect_results(stations, triggers, stdout)
}

fn names_up_to(prefix: Str, last: Size) -> Text {
  List.filled_by(last, at => "\"{prefix}{at + 1}\"").join(", ")
}

test "an offline depot doesn't block a settled sum" with scenarios {
  triggers = """
    trigger spare at "Hub" when sum(bikes - 10 within 500m where bikes > 10) >= 8
    trigger short at "Hub" when sum(bikes - 10 within 500m where bikes > 10) < 8
    trigger more at "Hub" when sum(bikes - 10 within 500m where bikes > 10) >= 9
    trigger most at "Hub" when sum(bikes - 10 within 500m where bikes > 10) <= 228
    """
  stdout = """
    fired      spare  Hub
    quiet      short  Hub
    uncertain  more   Hub  depends on offline {names_up_to("N", 12)}
    fired      most   Hub

    """
  expect_results(beside_offline(18, [120] + List.filled(11, 20)), triggers, stdout)
}

test "offline depots don't block a settled average" with scenarios {
  triggers = """
    trigger low at "Hub" when avg(bikes within 500m where bikes < 5) < 5
    trigger top at "Hub" when avg(bikes within 500m where bikes < 5) >= 4
    trigger open at "Hub" when avg(bikes within 500m where bikes < 5) > 3
    trigger spare at "Hub" when sum(bikes - 10 within 500m where bikes > 10) >= 0
    """
  stdout = """
    fired      low    Hub
    quiet      top    Hub
    uncertain  open   Hub  depends on offline {names_up_to("N", 6)}
    fired      spare  Hub

    """
  capacities = each(List.filled(6, 101), [101, 150, 300, 999, 1000, 1000])
  expect_results(beside_offline(3, capacities), triggers, stdout)
}

// "Hub" and 90 other stations of 10 to 40 docks, all offline and all within 1 km of it.
const outage_stations: [u8] = embed "../test/outage.csv"

// 150 stations of 10 to 40 docks in a square of 2 km, of which 91 are offline. All are within 3 km
// of "S2", which is online, and those within 500 m of it count toward both of its averages.
const district_stations: [u8] = embed "../test/district.csv"

fn expect_all_offline_named(file: [u8], trigger: Str, heading: Str) {
  stations = file.utf8() else panic("it's text")
  names =
    stations.lines().filter(row => row.ends_with(",offline")).map(row => "\"{row.cut(',').0}\"")
  expect_results(stations, trigger, "{heading}  depends on offline {names.join(", ")}\n")
}

test "nearly empty beside well-stocked neighbors doesn't run out in an outage" with scenarios {
  trigger = `trigger stocked at "Hub" when bikes <= 2 and avg(bikes / capacity within 1km) > 0.5`
  expect_all_offline_named(outage_stations, trigger, "uncertain  stocked  Hub")
}

test "a neighborhood against its district doesn't run out" with scenarios {
  trigger = """
    trigger emptier at "S2"
      when avg(bikes / capacity within 500m) < avg(bikes / capacity within 3km)
    """
  expect_all_offline_named(district_stations, trigger, "uncertain  emptier  S2")
}

// ---- The search's limit

test "a search that gives up says so" with scenarios {
  expect_results(
    "name,latitude,longitude,capacity,bikes\n\"A \"\"1\"\"\",0,0,900000,offline",
    "trigger t at every station when bikes * docks == docks * bikes",
    "uncertain  t  A \"1\"  depends on offline \"A \"\"1\"\"\"; too many combinations to try them all\n",
  )
}

test "a search gives up on a negation too, but not on a small station" with scenarios {
  stations = "name,latitude,longitude,capacity,bikes\nA,0,0,900000,offline\nB,1,1,20,offline\n"
  triggers = """
    trigger same at "A" when bikes * docks == docks * bikes
    trigger other at "A" when not bikes * docks == docks * bikes
    trigger small at "B" when bikes * docks == docks * bikes
    """
  stdout = """
    uncertain  same   A  depends on offline "A"; too many combinations to try them all
    uncertain  other  A  depends on offline "A"; too many combinations to try them all
    fired      small  B

    """
  expect_results(stations, triggers, stdout)
}

// This takes most of the search's limit, so it can't spare any for the probe.
test "a depot doesn't cut short a search that settles the trigger" with scenarios {
  triggers = """
    trigger t at "Hub"
      when bikes of "N1" * bikes of "N2" == bikes of "N2" * bikes of "N1"
        or count(stations within 500m where capacity > 100 and bikes > 75) >= 1
    """
  expect_results(beside_offline(3, [80, 80, 150]), triggers, "fired  t  Hub\n")
}

// ---- The limits that README.md gives

test "`==` may name a station that's too small to matter, by the order of the rows" with scenarios {
  known = "name,latitude,longitude,capacity,bikes\nHub,0,0,20,1\nKnown,0,0,20,12\n"
  small = "Small,0,0,12,offline\n"
  large = "Big,0,0,20,offline\nBigger,0,0,30,offline\n"
  condition = each(
    "max(bikes within 500m) == 12",
    "max(bikes within 500m) != 12",
    "min(-bikes within 500m) == -12",
  )
  trigger = "trigger t at \"Hub\" when {condition}"
  doubt = "uncertain  t  Hub  depends on offline"
  expect_results(known + small + large, trigger, "{doubt} \"Small\", \"Big\", \"Bigger\"\n")
  expect_results(known + large + small, trigger, "{doubt} \"Big\", \"Bigger\"\n")
}

test "a count that appears twice runs out beside four offline stations" with scenarios {
  trigger = `trigger t at "Hub" when max(bikes * docks within 500m) <= 100`
  remark = "depends on offline {names_up_to("N", 4)}; too many combinations to try them all"
  expect_results(beside_offline(3, [20, 20, 20]), trigger, "fired  t  Hub\n")
  expect_results(beside_offline(3, [20, 20, 20, 20]), trigger, "uncertain  t  Hub  {remark}\n")
}

test "`not` may fire on a number that never has a value, with no remark" with scenarios {
  stations = "name,latitude,longitude,capacity,bikes\nHub,0,0,20,1\nMill,0,0,12,offline\n"
  trigger = `trigger t at "Hub" when not max(bikes / docks within 500m where docks == 0) > 1`
  expect_results(stations, trigger, "fired  t  Hub\n")
}

test "a snapshot that's cut short inside its last count passes for a whole one" with scenarios {
  stations = "name,latitude,longitude,capacity,bikes\nA,0,0,20,15\n"
  trigger = "trigger t at every station when bikes < 2"
  expect_results(stations, trigger, "quiet  t  A\n")
  expect_results(stations.trim_suffix("5\n"), trigger, "fired  t  A\n")
}

import random
import ./draw
import ./snapshot_file

const stations = "name,latitude,longitude,capacity,bikes\nA,0,0,9,1\n\"The \"\"B\"\" #2\",0,0,9,1\n"

fn triggers_in(text: Str) -> List<Trigger> { parse(text, snapshot_file.read(stations)) }

fn condition(text: Str) -> Condition {
  triggers_in("trigger t at every station when {text}")[0].condition
}

fn problem(text: Str) -> Text {
  _ = triggers_in(text) catch scan.ParseError(e) { return "{e.line}:{e.column}: {e.message}" }
  "none"
}

fn problem_in(condition: Str) -> Text { problem("trigger t at \"A\" when\n{condition}") }

test "a file has triggers and comments, laid out freely" {
  triggers = triggers_in("""
    # Morning
    trigger low-1 at "A" when bikes < 2  # urgent
      or docks < 2
    trigger überfüllt at "The ""B"" #2" when docks==0 trigger all at every station when 1 < 2
    """)
  expect triggers.map(trigger => trigger.name) == ["low-1", "überfüllt", "all"]
  expect triggers.map(trigger => trigger.station) == [0, 1, none]
  expect triggers_in("# nothing yet") == []
}

test "operators bind in the usual order" {
  expect condition("1 < 2 or not 3 < 4 and 5 < 6")
    == condition("(1 < 2) or ((not (3 < 4)) and (5 < 6))")
  expect condition("1 - -2 * 3 < 4 / 5 + 6") == condition("(1 - ((-2) * 3)) < ((4 / 5) + 6)")
}

test "readings and distances" {
  expect condition(`min(docks within 1.005 km) >= bikes of "A"`)
    == :compared(:nearby(:min, :reading(:docks, none), 1005.0), :at_least, :reading(:bikes, 0))
}

test "a count is a sum of ones, and only stations can be counted" {
  expect condition("count(stations within 5m) > 2") == condition("sum(1 within 5m) > 2")
  expect problem_in("count(bikes within 5m) > 2")
    == "2:7: expected `stations`, as in `count(stations within 500m)`, but found `bikes`"
  expect problem_in("count(stations) > 2")
    == "2:15: expected `within`, as in `count(stations within 500m)`, but found `)`"
}

test "an average needs a number and a distance" {
  expect problem_in("avg(bikes) > 0")
    == "2:10: expected `within`, as in `avg(bikes within 500m)`, but found `)`"
  expect problem_in("avg(stations within 5m) > 0")
    == "2:5: expected a number, `bikes`, `docks`, `capacity`, `sum`, `min`, `max`, `avg`, `count` or `(`, but found `stations`"
}

test "a filter runs to the closing bracket" {
  expect condition("max(docks within 5m where 1 < 2 or not 3 < 4) > bikes") == :compared(
    :filtered(:max, :reading(:docks, none), 5.0, condition("1 < 2 or not 3 < 4")),
    :greater,
    :reading(:bikes, none),
  )
}

test "mistakes in a filter" {
  expect problem_in("sum(bikes within 5m where\n  docks) > 0")
    == "3:3: this is a number, but a condition is needed here. Compare it, as in `bikes < 3`"
  expect problem_in("sum(bikes within 5m when docks < 2) > 0")
    == "2:21: expected `where` or `)`, but found `when`"
  expect problem_in("count(stations within 5m where 1 < 2 where 2 < 3) > 0")
    == "2:38: expected an operator or `)`, but found `where`"
}

test "a trigger may be named after any word of the language" {
  name = each("avg", "count", "stations", "where")
  expect triggers_in("trigger {name} at every station when 1 < 2")[0].name == name
}

test "mistakes in a trigger's heading" {
  expect problem("when") == "1:1: expected `trigger`, but found `when`"
  expect problem("trigger") == "1:8: expected the trigger's name, but found the end of the file"
  expect problem("trigger t when")
    == "1:11: expected `at` after the trigger's name, but found `when`"
  expect problem("trigger t at A")
    == "1:14: expected a station's name in double quotes, or `every station`, but found `A`"
  expect problem("trigger t at every when") == "1:20: expected `station`, but found `when`"
  expect problem("trigger t at \"A\nwhen") == "1:14: this name has no closing quote"
  expect problem(`trigger t at "Z"`) == `1:14: the snapshot has no station "Z"`
  expect problem(`trigger t at "A": 1 < 2`) == "1:17: expected `when`, but found `:`"
  expect problem_in("1 < 2 trigger t") == "2:15: there's already a trigger called `t`"
}

test "mistakes in a condition" {
  expect problem_in("bike < 2")
    == "2:1: expected a number, `bikes`, `docks`, `capacity`, `sum`, `min`, `max`, `avg`, `count` or `(`, but found `bike`"
  expect problem_in("bikes = 2") == "2:7: to test for equality, write `==`"
  expect problem_in("1 < bikes < 5") == "2:11: comparisons can't be chained. Join them with `and`"
  expect problem_in("1 < 2 && 2 < 3")
    == "2:7: expected an operator or the next `trigger`, but found `&`"
  expect problem_in(each("(1 < 2", "(1 < 2\n\n"))
    == "2:7: expected an operator or `)`, but found the end of the file"
  expect problem_in("1.2.3 < 2") == "2:1: `1.2.3` isn't a number"
  expect problem_in("bikes < 2km") == "2:10: expected an operator, but found `km`"
  expect problem_in("sum(bikes) < 2")
    == "2:10: expected `within`, as in `sum(bikes within 500m)`, but found `)`"
  expect problem_in("sum(bikes within 500) < 2") == "2:21: expected `m` or `km`, but found `)`"
  expect problem_in("sum(bikes within -5m) < 2")
    == "2:18: expected a distance, such as `500m` or `1.5km`, but found `-`"
}

test "numbers and conditions don't mix" {
  expect problem_in("1 < 2 and bikes + 1")
    == "2:11: this is a number, but a condition is needed here. Compare it, as in `bikes < 3`"
  expect problem_in("1 + (bikes < 2) > 0")
    == "2:5: this is a condition, but a number is needed here"
}

test "deep nesting is refused" {
  expect problem_in(
    each("(", "not ", "-", "sum(", "avg(", "count(stations within 1m where ").repeat(100_000)
  ).ends_with("this is nested too deeply")
}

const endings: List<Text> = [
  "\n",
  " \t",
  "  # urgent",
  "\n\n# trigger u at \"A\" when 1 < 2\n",
  "#\"\n",
  "\n  # é #",
]

fn random_ending(edit rng: random.Rng) -> Text {
  List.filled_by(rng.below(4), _ => draw.pick(edit rng, endings)).join("")
}

test "a file that ends early is reported after its last word, whatever follows" (seed: u64) {
  var rng = random.new(seed)
  question = draw.random_question(edit rng, 1, 1).source(:where_needed)
  whole = "trigger t at \"s0\" when {question}".replace("(", "( ").replace(")", " )")
  var text = ""
  for word in whole.words() {
    text.add("{random_ending(edit rng)}{draw.pick(edit rng, ["\n", "\n  "])}")
    text.add(word.replace("s0", `The ""B"" #2`))
    found = problem(text + random_ending(edit rng))
    expect found == problem(text)
    if found.ends_with("the end of the file") {
      lines = text.lines()
      expect found.starts_with("{lines.size}:{lines[lines.size - 1].size + 1}: ")
    }
  }
}

test "a file that ends as it gets too deep is reported there too" {
  condition = "-".repeat(each(198..201)) + "("
  expect problem_in(condition + "\n# a comment") == problem_in(condition)
}

import ./parser
import ./shorthand { compare, number }
import ./snapshot_file

// These are on a line, 111 m apart.
const stations = """
  name,latitude,longitude,capacity,bikes
  A,0.000,0,10,1
  B,0.001,0,20,4
  C,0.002,0,15,offline
  """

fn at_a(condition: Str) -> Translation {
  city = snapshot_file.read(stations)
  translate(
    parser.parse("trigger t at \"A\" when {condition}", city)[0].condition,
    0,
    city,
    city.spans(),
  )
}

fn is_worth(text: Str, value: Int) -> Bool {
  at_a("{text} == 0").formula == :compared(:equal, number(value))
}

test "readings and arithmetic" {
  expect is_worth("bikes + 10 * docks + 100 * capacity", 1091)
  expect is_worth(`docks of "B" - capacity of "C"`, 1)
  expect is_worth("10 - 3 - 2", 5)
  expect is_worth("12 / 8 / 3 * -2", -1)
}

test "an aggregate looks at each neighbor in turn" {
  expect is_worth("sum(1 within 100m)", 0)
  expect is_worth("sum(bikes + docks within 1km)", 35)
  expect is_worth("min(capacity within 1km)", 15)
  expect is_worth("max(sum(capacity within 150m) within 150m)", 25)
}

test "an offline count stays unknown" {
  expect at_a("sum(bikes within 1km) < 10").formula == compare(:bikes(2), :less, 6)
}

test "each reason for having no value is noted once" {
  expect at_a("min(bikes within 5m) < max(bikes within 5m)").gaps == [:no_neighbors(0)]
  expect at_a("sum(1 / (bikes - 4) within 1km) < 1").gaps == [:zero_divisor(1)]
}

test "a filter notes gaps everywhere, but its number only where it may be passed" {
  expect at_a("sum(1 / (bikes - 4) within 1km where bikes != 4) < 1").gaps == []
  expect at_a("sum(1 / (capacity - 15) within 1km where bikes > 9) < 1").gaps == [:zero_divisor(2)]
  expect at_a("count(stations within 1km where 1 > 2 and 1 / (bikes - 4) > 0) < 1").gaps
    == [:zero_divisor(1)]
}

test "an empty minimum is blamed on the station whose neighbors they are" {
  expect at_a("sum(min(bikes within 1km where capacity == 20) within 1km) < 1").gaps
    == [:none_pass(1)]
}

test "an offline neighbor that fails at every count is known to be left out" {
  expect at_a("min(1 / 0 within 1km where bikes < 3 and docks < 3) < 1").gaps == [:none_pass(0)]
}

test "a neighbor that fails at every count is left out, whatever else its number reads" {
  number = each(`1 / 0 + bikes of "C"`, "1 / 0 + sum(bikes within 1km)")
  expect at_a("min({number} within 1km where bikes < 3 and docks < 3) < 1").gaps == [:none_pass(0)]
}

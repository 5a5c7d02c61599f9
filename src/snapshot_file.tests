import random
import ./draw
import ./model

const header = "name,latitude,longitude,capacity,bikes\n"

fn problem(text: Str) -> Text {
  _ = read(text) catch e { return "{e.line}: {e.message}" }
  "none"
}

test "a spreadsheet's export is read" {
  snapshot = read(
    "\u{feff}Bikes, Name ,id,Capacity,Longitude,Latitude\r\n\r\nOFFLINE,\"5th, Main\",7, 9 ,2,1\r\n"
  )
  place = Place { latitude: 1.0, longitude: 2.0 }
  expect snapshot.stations == [Station { name: "5th, Main", place, capacity: 9, bikes: none }]
  expect snapshot.find("5th, Main") == 0
  expect snapshot.find("5th") is none
}

test "two ignored columns may share a name" {
  text = "name,note,latitude,longitude,capacity,bikes,{each("note", "Note")}\nA,x,0,0,9,4,y\n"
  expect problem(text) == "none"
}

test "other columns change nothing, whatever they're called and wherever they are" (seed: u64) {
  var rng = random.new(seed)
  plain = model.city_file(draw.random_city(edit rng))
  var rows = plain.lines().map(line => line.split(',').map(cell => "{cell}"))
  for _ in 0..rng.below(6) {
    at = rng.below(rows[0].size + 1)
    for edit row in rows {
      row.insert(at, draw.pick(edit rng, ["", "id", " ID", "bikes_1", "7", "\"name,bikes\""]))
    }
  }

  expect read(rows.map(row => row.join(",")).join("\n")).stations == read(plain).stations
}

test "a column that's needed can't appear twice" {
  column = each(columns)
  again = each(column, " {column.upper_ascii()} ")
  expect problem("{header.trim()},{again}\nA,0,0,9,4,5\n") == "1: two columns have the same name"
}

test "each mistake is reported with its line" {
  expect problem(each("", "latitude,longitude,capacity,bikes\n"))
    == "1: the header has no `name` column. It needs name, latitude, longitude, capacity, bikes"
  expect problem(header + " ,0,0,1,1") == "2: the station has no name"
  expect problem(header + "A,0,0,1,1\n\nA,1,1,1,1") == `4: "A" is listed twice`
  expect problem(header + "A,91,0,1,1")
    == `2: latitude must be a number from -90 to 90, but it's "91"`
  expect problem(header + "A,0,nan,1,1")
    == `2: longitude must be a number from -180 to 180, but it's "nan"`
  expect problem(header + "A,0,0,-1,0")
    == `2: capacity must be a whole number, 0 or more, but it's "-1"`
  expect problem(header + "A,0,0,1") == "2: a row has a different number of cells than the header"
}

test "a count is never guessed" {
  bikes = each("", "-1", "11", "1.5", "?", "99999999999999999999")
  expect problem(header + "A,0,0,10,{bikes}")
    == "2: bikes must be `offline` or a whole number from 0 to the capacity, 10, but it's \"{bikes}\""
}

// Each of these goes in place of the `_`.
const whole_cells: List<Text> = ["_", "\"_\"", "\"_, north\"", "\"\"\"_\"\"\""]
const open_cells: List<Text> = ["\"", "\"_", "\"_, north", "\"_\"\"", "\"\"\""]
const stray_cells: List<Text> = ["\"", "_\"", "\"_", "\"_\""]

test "every row becomes a station, or the first line with an open quote is refused" (seed: u64) {
  var rng = random.new(seed)
  var rows = model.city_file(draw.random_city(edit rng))
    .lines()
    .map(line => line.split(',').map(cell => "{cell}"))
  note_column = rng.below(6)
  for edit row in rows {
    row.insert(note_column, draw.pick(edit rng, whole_cells).replace("_", "note"))
  }

  // The header or a row may open a quote in any column, and the lines below may seem to close it.
  wrong = rng.below(rows.size + 1)
  for at, edit row in rows {
    column = if rng.below(2) == 0 { note_column } else { rng.below(6) }
    if at < wrong { continue }
    if at == wrong and column < note_column { row[note_column] = "note" }
    form = draw.pick(edit rng, if at == wrong { open_cells } else { stray_cells })
    row[column] = form.replace("_", row[column].replace("\"", ""))
  }

  ending = draw.pick(edit rng, ["\n", "\r\n", "\n\n"])
  text = rows.map(row => row.join(",")).join(ending) + draw.pick(edit rng, ["", ending])
  if wrong == rows.size {
    expect read(text).stations.size == rows.size - 1
  } else {
    expect problem(text) == "{1 + wrong * ending.count("\n")}: a quote isn't closed"
  }
}

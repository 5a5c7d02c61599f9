// Reads a snapshot from its CSV file. README.md describes the columns.
import unicode
import ./place { Latitude, Longitude, Place }
import ./rows { Mistake, Row }
import ./snapshot { Count, Snapshot, Station }

const columns: List<Text> = ["name", "latitude", "longitude", "capacity", "bikes"]

// Fails with a `Mistake` at the first line that's wrong.
pub fn read(text: Str) -> Snapshot {
  var reader = rows.Reader(text), stations = Snapshot()
  header = read_header(reader.next() else Row { line: 1, cells: [] })
  while reader.next() is some(row) {
    if row.cells.size != header.size {
      fail row.mistake("a row has a different number of cells than the header")
    }

    station = read_station(Record { header, row })
    if stations.find(station.name) is not none {
      fail row.mistake("\"{station.name}\" is listed twice")
    }

    stations.add(station)
  }

  stations
}

// Returns the names of the columns. `csv.named_reader` would refuse any name that's repeated, even
// if it's one to ignore.
fn read_header(row: Row) -> List<Text> {
  names = row.cells.map(name => name.trim().lower_ascii())
  for column in columns {
    match names.count(name => name == column) {
      0 => fail row.mistake("the header has no `{column}` column. It needs {columns.join(", ")}")
      1 => {}
      else => fail row.mistake("two columns have the same name")
    }
  }

  names
}

// A row whose cells can be found by their columns' names.
type Record { header: [Text], row: read Row } where row.cells.size == header.size

fn read_station(record: Record) -> Station {
  name = record.cell("name")
  if name.is_empty() { fail record.row.mistake("the station has no name") }
  latitude = read_latitude(record.cell("latitude"))
    else fail record.bad_cell("latitude", "a number from -90 to 90")
  longitude = read_longitude(record.cell("longitude"))
    else fail record.bad_cell("longitude", "a number from -180 to 180")
  place = Place { latitude, longitude }
  capacity = read_count(record.cell("capacity"))
    else fail record.bad_cell("capacity", "a whole number, 0 or more")
  count = record.cell("bikes")
  if count.equals_no_case_ascii("offline") { return Station { name, place, capacity, bikes: none } }
  if read_count(count) is some(bikes) and bikes <= capacity {
    return Station { name, place, capacity, bikes }
  }

  fail record.bad_cell("bikes", "`offline` or a whole number from 0 to the capacity, {capacity}")
}

fn read_latitude(text: Str) -> Latitude? { Latitude.of(try text.to_float()) }
fn read_longitude(text: Str) -> Longitude? { Longitude.of(try text.to_float()) }
fn read_count(text: Str) -> Count? { Count.of(try text.to_int()) }

fn Record.cell(self, column: Str) -> Str {
  at = @header.find_where(name => name == column) else panic("the header was checked")
  unicode.trim(@row.cells[at])
}

fn Record.bad_cell(self, column: Str, wanted: Str) -> Mistake {
  @row.mistake("{column} must be {wanted}, but it's \"{@cell(column)}\"")
}

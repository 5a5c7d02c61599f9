// Reads a snapshot from its CSV file. README.md describes the columns.
import unicode
import ./place { Latitude, Longitude, Place }
import ./rows { Mistake, Row }
import ./snapshot { Count, Snapshot, Station }

const columns: List<Text> = ["name", "latitude", "longitude", "capacity", "bikes"]

// Fails with a `Mistake` at the first line that's wrong.
pub fn read(text: Str) -> Snapshot {
  var reader = rows.Reader(text), stations = Snapshot()
  header = read_header(reader.next() else Row { line: 1, cells: [] })
  while reader.next() is some(row) {
    station = read_station(header, row)
    if stations.find(station.name) is not none {
      fail row.mistake("\"{station.name}\" is listed twice")
    }

    stations.add(station)
  }

  stations
}

// The names of the file's columns, which include each one that's needed just once.
type Header { names: List<Text> }

// `csv.named_reader` would refuse any name that's repeated, even if it's one to ignore.
fn read_header(row: Row) -> Header {
  names = row.cells.map(name => name.trim().lower_ascii())
  for column in columns {
    match names.count(name => name == column) {
      0 => fail row.mistake("the header has no `{column}` column. It needs {columns.join(", ")}")
      1 => {}
      else => fail row.mistake("two columns have the same name")
    }
  }

  Header { names }
}

fn read_station(header: Header, row: Row) -> Station {
  if row.cells.size != header.names.size {
    fail row.mistake("a row has a different number of cells than the header")
  }

  name = header.cell(row, "name")
  if name.is_empty() { fail row.mistake("the station has no name") }
  latitude = read_latitude(header.cell(row, "latitude"))
    else fail header.bad_cell(row, "latitude", "a number from -90 to 90")
  longitude = read_longitude(header.cell(row, "longitude"))
    else fail header.bad_cell(row, "longitude", "a number from -180 to 180")
  place = Place { latitude, longitude }
  capacity = read_count(header.cell(row, "capacity"))
    else fail header.bad_cell(row, "capacity", "a whole number, 0 or more")
  count = header.cell(row, "bikes")
  if count.equals_no_case_ascii("offline") { return Station { name, place, capacity, bikes: none } }
  if read_count(count) is some(bikes) and bikes <= capacity {
    return Station { name, place, capacity, bikes }
  }

  wanted = "`offline` or a whole number from 0 to the capacity, {capacity}"
  fail header.bad_cell(row, "bikes", wanted)
}

fn read_latitude(text: Str) -> Latitude? { Latitude.of(try text.to_float()) }
fn read_longitude(text: Str) -> Longitude? { Longitude.of(try text.to_float()) }
fn read_count(text: Str) -> Count? { Count.of(try text.to_int()) }

fn Header.cell(self, row: Row, column: Str) -> Str {
  at = @names.find_where(name => name == column) else panic("the header was checked")
  unicode.trim(row.cells[at])
}

fn Header.bad_cell(self, row: Row, column: Str, wanted: Str) -> Mistake {
  row.mistake("{column} must be {wanted}, but it's \"{@cell(row, column)}\"")
}

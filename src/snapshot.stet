// The stations, as a CSV file describes them at one moment.
import csv
import unicode
import ./formula { Span }
import ./place { Latitude, Longitude, Place }

pub type Count = Int where it >= 0

// `bikes` is none while the station is offline.
pub data Station { name: Text, place: Place, capacity: Count, bikes: Count? }
  where (bikes else 0) <= capacity

pub type Snapshot { pub readonly stations: List<Station>, by_name: Map<Text, Size> }

pub data Mistake { line: Int, message: Text }

const columns: List<Text> = ["name", "latitude", "longitude", "capacity", "bikes"]

pub fn read(text: Str) -> Snapshot {
  read_rows(text) catch csv.ParseError(e) {
    fail Mistake { line: e.line, message: "{e.kind.message()}" }
  }
}

// Reads a row from each line that isn't blank. CSV lets a quoted cell run on to later lines, but
// then two stray quotes would swallow the rows between them.
type Rows { lines: List<Str>, lines_read: Size = 0, reader: csv.LineReader, line: Size = 1 }

fn Rows.new(text: Str) -> Rows {
  var reader = csv.line_reader(',')
  reader.max_row_bytes = text.size + 1  // A line may be of any length.
  Rows { lines: text.lines(), reader }
}

fn Rows.next(edit self) -> Bool {
  while @lines.get(@lines_read) is some(text) {
    @lines_read += 1
    var found = @reader.add_line(text)
    if @reader.is_mid_row() { found = @reader.end() }
    if found is :need_input { continue }
    @line = @lines_read
    if found is :invalid(kind) { fail csv.ParseError { line: @line, kind } }
    return true
  }

  false
}

// The header is read here, since `csv.named_reader` refuses any name that's repeated, even if it's
// one to ignore.
fn read_rows(text: Str) -> Snapshot {
  var rows = Rows(text)
  header: List<Text> = if rows.next() {
    rows.reader.row.map(name => name.trim().lower_ascii())
  } else {
    []
  }

  for column in columns {
    match header.count(name => name == column) {
      0 => fail mistake(
        rows.line,
        "the header has no `{column}` column. It needs {columns.join(", ")}",
      )
      1 => {}
      else => fail csv.ParseError { line: rows.line, kind: :duplicate_column }
    }
  }

  var stations = List<Station>(), by_name = Map<Text, Size>()
  while rows.next() {
    if rows.reader.row.size != header.size {
      fail csv.ParseError { line: rows.line, kind: :wrong_cell_count }
    }

    station = read_station(Row { header, cells: rows.reader.row, line: rows.line })
    if by_name.has(station.name) {
      fail mistake(rows.line, "\"{station.name}\" is listed twice")
    }

    by_name[station.name] = stations.size
    stations.push(station)
  }

  Snapshot { stations, by_name }
}

type Row { header: [Text], cells: [Text], line: Int } where cells.size == header.size

fn read_station(row: Row) -> Station {
  name = cell(row, "name")
  if name.is_empty() { fail mistake(row.line, "the station has no name") }
  latitude = cell(row, "latitude").to_float().map(degrees => Latitude.of(degrees))
  longitude = cell(row, "longitude").to_float().map(degrees => Longitude.of(degrees))
  some(some(north)) = latitude else fail bad_cell(row, "latitude", "a number from -90 to 90")
  some(some(east)) = longitude else fail bad_cell(row, "longitude", "a number from -180 to 180")
  place = Place { latitude: north, longitude: east }
  capacity = read_count(cell(row, "capacity"))
    else fail bad_cell(row, "capacity", "a whole number, 0 or more")
  if cell(row, "bikes").equals_no_case_ascii("offline") {
    return Station { name, place, capacity, bikes: none }
  }

  if read_count(cell(row, "bikes")) is some(bikes) and bikes <= capacity {
    return Station { name, place, capacity, bikes }
  }

  fail bad_cell(row, "bikes", "`offline` or a whole number from 0 to the capacity, {capacity}")
}

fn read_count(text: Str) -> Count? { Count.of(try text.to_int()) }

fn cell(row: Row, column: Str) -> Text {
  at = row.header.find_where(name => name == column) else panic("the header was checked")
  unicode.trim(row.cells[at])
}

fn mistake(line: Int, message: Str) -> Mistake { Mistake { line, message } }

fn bad_cell(row: Row, column: Str, wanted: Str) -> Mistake {
  mistake(row.line, "{column} must be {wanted}, but it's \"{cell(row, column)}\"")
}

pub fn Snapshot.find(self, name: Str) -> Size? { @by_name.get(name) }

// The other stations within a distance of this one.
pub fn Snapshot.neighbors(self, center: Size, meters: F64) -> List<Size> {
  claim result == @in_reach(center, meters)

  here = @stations[center].place
  var found = List<Size>()
  for index, station in @stations {
    if index != center and here.is_within(meters, station.place) { found.push(index) }
  }

  found
}

pub spec fn Snapshot.in_reach(self, center: Size, meters: F64) -> [Size] {
  opaque
  @in_reach_before(@stations.size, center, meters)
}

spec fn Snapshot.in_reach_before(self, end: Int, center: Size, meters: F64) -> [Size] {
  decreases end

  here = @stations.get(center) else return []
  last = @stations.get(end - 1) else return []
  earlier = @in_reach_before(end - 1, center, meters)
  if end - 1 != center and here.place.is_within(meters, last.place) {
    earlier + [Size(end - 1)]
  } else {
    earlier
  }
}

// The bikes that each station may hold.
pub fn Snapshot.spans(self) -> List<Span> {
  claim every counts: List<Int> { formula.fits(counts, result) == @allows(counts) }
  claim @has_spans(result)

  @stations.map(station => match station.bikes {
    some(bikes) => Span { low: bikes, high: bikes }
    none => Span { low: 0, high: station.capacity }
  })
}

pub spec fn Snapshot.has_spans(self, spans: [Span]) -> Bool {
  spans.size == @stations.size and every i, station in @stations {
    spans[i].low == (station.bikes else 0)
      and spans[i].high == (station.bikes else station.capacity)
  }
}

// An offline station could hold anything from zero bikes to its capacity.
pub spec fn Snapshot.allows(self, counts: [Int]) -> Bool {
  counts.size == @stations.size and every i, station in @stations {
    if station.bikes is some(bikes) {
      counts[i] == bikes
    } else {
      0 <= counts[i] <= station.capacity
    }
  }
}

// Whether each offline station is empty in one of these, and full in the other.
pub spec fn Snapshot.are_opposite(self, from: [Int], to: [Int]) -> Bool {
  @allows(from) and @allows(to) and every i, station in @stations {
    if station.bikes is none {
      min(from[i], to[i]) == 0 and max(from[i], to[i]) == station.capacity
    }
  }
}

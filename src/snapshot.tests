import ./snapshot_file { read }

test "an offline station spans its whole capacity" {
  snapshot = read("name,latitude,longitude,capacity,bikes\nA,0,0,10,4\nB,0,0,15,offline\n")
  expect snapshot.spans() == [Span { low: 4, high: 4 }, Span { low: 0, high: 15 }]
}

# Nearly empty, and the neighbors have few bikes between them.
trigger refill at every station
  when bikes <= 2 and sum(bikes within 400m) < 10

# Old Mill is offline, but even if it's full the neighbors have only 16.
trigger event-day at "Market St"
  when bikes / capacity < 0.25 and sum(bikes within 400m) < 20

trigger clear-docks at "Ferry Pier"
  when docks == 0 and not (max(docks within 0.5km) > 10)

name,latitude,longitude,capacity,bikes
Market St,37.7900,-122.4000,20,1
City Hall,37.7920,-122.4000,15,4
Old Mill,37.7900,-122.3970,12,offline
Ferry Pier,37.8000,-122.3900,25,25
Aquarium,37.8020,-122.3900,10,offline

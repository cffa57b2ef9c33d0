id,lat,lon,capacity
Ann,41.88,-87.63,400
Bob,39.77,-86.16,400
Cleo,42.33,-83.05,200

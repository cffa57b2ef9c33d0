id,lat,lon,workload,customer,rep,locked
Chicago,41.88,-87.63,120,,Ann,
Milwaukee,43.04,-87.91,90,,Ann,
Madison,43.07,-89.40,60,,Ann,
Rockford,42.27,-89.09,40,,Ann,
Peoria,40.69,-89.59,50,,Ann,
South Bend,41.68,-86.25,70,,Ann,
Champaign,40.12,-88.24,45,,Ann,yes
Indianapolis,39.77,-86.16,110,,Bob,
Acme Dayton,39.76,-84.19,55,Acme,Bob,
Acme Toledo,41.65,-83.54,35,Acme,Cleo,
Fort Wayne,41.08,-85.14,60,,Dev,
Detroit,42.33,-83.05,100,,Cleo,
Lansing,42.73,-84.56,45,,Cleo,
Grand Rapids,42.96,-85.67,40,,,

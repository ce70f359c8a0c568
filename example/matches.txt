terminal N.bus1 NORTH

junction NORTH 230
junction SOUTH230 230
junction SOUTH115 115
junction MILL 115

line 101 NORTH SOUTH230  # both circuits
transformer 201 SOUTH230 SOUTH115
line 102 SOUTH115 MILL

generator G1 NORTH
load L1 NORTH
load L2 SOUTH115
load L3 MILL
shunt C1 MILL

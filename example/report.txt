4 differences. Planned junctions paired: 4 of 4.

1. Split junction: NORTH is in 2 pieces
   N.bus1 (230 kV) has generator hydro, line NS-1.
   N.bus2 (230 kV) has load town, line NS-2.
   To remove it: close N.coupler

2. Missing connection: line 102 between SOUTH115 and MILL, disconnected
   The switchyard's line SM, at S.feeder, is cut off from SOUTH115.
   To remove it: close S.cb2

3. Missing connection: shunt C1 at MILL, not found
   The switchyard has no such shunt.
   No switch change was found that removes it.

4. Isolated area: cut off in the switchyard, at MILL
   Only the plan connects it to NORTH (piece N.bus1).
   To remove it: close S.cb2

Out of service, and not needed by the plan:
  shunt capacitor

In the plan  Voltage  Terminals
NORTH         230 kV  N.bus1 N.gen
NORTH         230 kV  N.bus2
SOUTH230      230 kV  S.bus
SOUTH115      115 kV  S.low
-             115 kV  S.cap
-             115 kV  S.feeder
MILL          115 kV  M.bus

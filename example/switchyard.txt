# North has two bus sections, and two circuits to South.
terminal N.bus1 230
terminal N.bus2 230
terminal N.gen 230
switch N.coupler N.bus1 N.bus2 open
switch N.cb1 N.bus1 N.gen closed
generator hydro N.gen
load town N.bus2
line NS-1 N.bus1 S.bus
line NS-2 N.bus2 S.bus

# South steps down to 115 kV, and has a capacitor that's switched out.
terminal S.bus 230
terminal S.low 115
terminal S.cap 115
terminal S.feeder 115
switch S.cb1 S.low S.cap open
switch S.cb2 S.low S.feeder open
transformer S.tx S.bus S.low
shunt capacitor S.cap
load works S.low
line SM S.feeder M.bus

terminal M.bus 115
load mill M.bus

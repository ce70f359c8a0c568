terminal t559 P51
terminal t936 P142
terminal t886 P130
terminal t676 P80
terminal t1443 P257
terminal t481 P36
terminal t1227 P207
terminal t1403 P246
terminal t1175 P197
terminal t580 P58
terminal t651 P73
terminal t718 P89
terminal t1477 P270
terminal t438 P30
terminal t620 P67
terminal t1449 P261
terminal t998 P156
terminal t775 P108
terminal t1049 P170
terminal t1038 P166
terminal t422 P23
terminal t724 P93
terminal t1422 P250
terminal t1208 P201
terminal t359 P13
terminal t1127 P182
terminal t1286 P216
terminal t834 P118
terminal t1356 P231
terminal t289 P0
load d6 D6
load d82 D82
load d203 D203
load d132 D132
load d218 D218
load d162 D162
load d126 D126
load d120 D120
load d209 D209
load d95 D95
load d144 D144
load d101 D101
load d32 D32
load d38 D38
load d263 D263
load d69 D69
load d60 D60
load d224 D224
load d19 D19
load d190 D190
load d44 D44
load d276 D276
load d184 D184
load d172 D172
load d239 D239
load d114 D114

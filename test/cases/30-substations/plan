junction P246 230
junction P14 69
junction P67 230
junction P130 230
junction P36 230
junction P80 230
junction P89 230
junction P271 69
junction P185 69
junction P13 230
junction P277 18
junction P231 230
junction P142 230
junction P257 230
junction P157 69
junction P73 230
junction P121 69
junction P133 18
junction P261 230
junction P173 18
junction P58 230
junction P170 230
junction P201 230
junction P216 230
junction P30 230
junction P182 230
junction P51 230
junction P219 69
junction P23 230
junction P39 69
junction P0 230
junction P207 230
junction P234 69
junction P147 18
junction P108 230
junction P197 230
junction P250 230
junction P93 230
junction P156 230
junction P118 230
junction P166 230
junction P7 18
junction P109 69
junction P1 69
junction P96 69
junction P270 230
load D95 P93
transformer D160 P156 P157
line D76 P73 P36
line D57 P51 P30
transformer D237 P231 P234
load D120 P118
load D6 P1
load D144 P142
load D203 P201
load D276 P271
line D29 P23 P0
generator D178 P173
load D218 P216
line D266 P261 P207
transformer D10 P0 P7
load D114 P109
load D82 P80
line D196 P182 P166
transformer D4 P0 P1
line D88 P80 P36
load D126 P121
line D141 P130 P108
line D245 P231 P207
transformer D280 P270 P277
transformer D150 P142 P147
line D230 P216 P170
line D72 P67 P30
line D66 P58 P30
line D155 P142 P80
line D50 P36 P30
line D79 P73 P67
load D101 P96
line D63 P58 P51
line D26 P23 P13
line D260 P257 P250
shunt D146 P142
line D285 P270 P261
transformer D136 P130 P133
line D249 P246 P216
load D239 P234
load D209 P207
line D54 P51 P13
line D206 P201 P156
transformer D176 P170 P173
line D288 P270 P216
line D253 P250 P207
transformer D42 P36 P39
load D132 P130
line D47 P36 P13
load D224 P219
load D263 P261
load D69 P67
line D35 P30 P23
load D38 P36
generator D282 P277
line D22 P13 P0
load D19 P14
line D212 P207 P170
transformer D222 P216 P219
line D227 P216 P170
shunt D233 P231
line D117 P108 P58
load D44 P39
line D129 P118 P67
transformer D124 P118 P121
line D104 P93 P80
line D107 P93 P80
generator D12 P7
generator D152 P147
load D190 P185
line D269 P261 P246
line D242 P231 P197
line D200 P197 P142
transformer D99 P93 P96
load D184 P182
load D172 P170
line D92 P89 P51
transformer D112 P108 P109
line D193 P182 P142
load D162 P157
transformer D188 P182 P185
line D256 P250 P197
line D215 P207 P182
load D60 P58
line D181 P170 P156
line D85 P80 P73
load D32 P30
generator D138 P133
line D165 P156 P108
line D169 P166 P130
transformer D274 P270 P271
transformer D17 P13 P14

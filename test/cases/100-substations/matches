terminal t4593 P830
terminal t1522 P83
terminal t1473 P76
terminal t5186 P963
terminal t2041 P187
terminal t2619 P322
terminal t3386 P520
terminal t5484 P1051
terminal t1708 P126
terminal t2725 P346
terminal t4108 P720
terminal t4801 P879
terminal t2560 P309
terminal t2437 P274
terminal t2242 P239
terminal t1574 P93
terminal t2650 P331
terminal t3735 P619
terminal t1368 P50
terminal t3907 P672
terminal t2795 P370
terminal t4945 P907
terminal t4044 P702
terminal t5463 P1045
terminal t5153 P959
terminal t2871 P394
terminal t2992 P428
terminal t2779 P363
terminal t3947 P679
terminal t1779 P134
terminal t1280 P28
terminal t3519 P559
terminal t3133 P461
terminal t4497 P806
terminal t1255 P19
terminal t4373 P780
terminal t3421 P527
terminal t3168 P469
terminal t5307 P988
terminal t4019 P698
terminal t4860 P894
terminal t1165 P7
terminal t3112 P457
terminal t4211 P745
terminal t3063 P440
terminal t2971 P422
terminal t3875 P659
terminal t5092 P942
terminal t2277 P247
terminal t1555 P89
terminal t4912 P901
terminal t1652 P109
terminal t1387 P56
terminal t3682 P604
terminal t1403 P60
terminal t3987 P688
terminal t2500 P295
terminal t3777 P632
terminal t4455 P796
terminal t2378 P262
terminal t3221 P482
terminal t4655 P847
terminal t2148 P212
terminal t3825 P646
terminal t5386 P1027
terminal t2123 P202
terminal t3193 P476
terminal t1073 P0
terminal t4286 P759
terminal t1673 P113
terminal t1132 P3
terminal t1331 P41
terminal t3540 P565
terminal t2935 P412
terminal t5432 P1039
terminal t2472 P283
terminal t3447 P534
terminal t3582 P574
terminal t5238 P969
terminal t2326 P253
terminal t2207 P227
terminal t3603 P580
terminal t4775 P866
terminal t4565 P819
terminal t5338 P1005
terminal t4159 P738
terminal t5516 P1066
terminal t3479 P549
terminal t3315 P508
terminal t1951 P174
terminal t5132 P952
terminal t1835 P152
terminal t1913 P164
terminal t2834 P382
terminal t5023 P926
terminal t3284 P497
terminal t4476 P800
terminal t5354 P1012
terminal t1593 P97
terminal t2181 P218
load d1053 D1053
load d1014 D1014
load d356 D356
load d136 D136
load d802 D802
load d9 D9
load d264 D264
load d840 D840
load d767 D767
load d704 D704
load d297 D297
load d722 D722
load d1047 D1047
load d881 D881
load d710 D710
load d990 D990
load d402 D402
load d34 D34
load d99 D99
load d728 D728
load d821 D821
load d220 D220
load d567 D567
load d510 D510
load d536 D536
load d339 D339
load d324 D324
load d832 D832
load d160 D160
load d561 D561
load d747 D747
load d180 D180
load d348 D348
load d249 D249
load d85 D85
load d555 D555
load d276 D276
load d665 D665
load d1029 D1029
load d965 D965
load d2 D2
load d484 D484
load d21 D21
load d853 D853
load d396 D396
load d887 D887
load d255 D255
load d478 D478
load d142 D142
load d606 D606
load d305 D305
load d761 D761
load d932 D932
load d786 D786
load d128 D128
load d1035 D1035
load d384 D384
load d442 D442
load d189 D189
load d612 D612
load d241 D241
load d694 D694
load d424 D424
load d903 D903
load d52 D52
load d285 D285
load d490 D490
load d315 D315
load d333 D333
load d1041 D1041
load d378 D378
load d66 D66
load d418 D418
load d975 D975
load d214 D214
load d576 D576
load d229 D229
load d625 D625
load d463 D463
load d812 D812
load d542 D542
load d1059 D1059
load d681 D681
load d634 D634
load d372 D372
load d499 D499
load d154 D154
load d948 D948
load d588 D588
load d582 D582

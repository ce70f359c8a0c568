junction P720 230
junction P93 230
junction P212 230
junction P637 18
junction P927 69
junction P830 230
junction P164 230
junction P882 69
junction P41 230
junction P187 230
junction P800 230
junction P334 69
junction P56 230
junction P309 230
junction P689 69
junction P796 230
junction P762 69
junction P0 230
junction P227 230
junction P394 230
junction P508 230
junction P901 230
junction P711 18
junction P660 69
junction P202 230
junction P580 230
junction P403 18
junction P331 230
junction P1027 230
junction P848 69
junction P50 230
junction P907 230
junction P152 230
junction P83 230
junction P537 69
junction P607 69
junction P550 69
junction P482 230
junction P646 230
junction P908 18
junction P1051 230
junction P549 230
junction P604 230
junction P520 230
junction P534 230
junction P698 230
junction P310 69
junction P295 230
junction P346 230
junction P835 69
junction P679 230
junction P781 69
junction P705 69
junction P1054 69
junction P527 230
junction P933 18
junction P969 230
junction P1015 18
junction P476 230
junction P262 230
junction P134 230
junction P300 69
junction P574 230
junction P274 230
junction P894 230
junction P632 230
junction P126 230
junction P382 230
junction P565 230
junction P61 69
junction P253 230
junction P879 230
junction P1030 69
junction P165 18
junction P1045 230
junction P672 230
junction P385 18
junction P976 18
junction P745 230
junction P7 230
junction P247 230
junction P19 230
junction P397 69
junction P970 69
junction P583 69
junction P647 18
junction P174 230
junction P422 230
junction P89 230
junction P175 69
junction P750 18
junction P457 230
junction P819 230
junction P109 230
junction P485 69
junction P963 230
junction P723 69
junction P659 230
junction P3 230
junction P412 230
junction P363 230
junction P729 18
junction P959 230
junction P1066 230
junction P230 18
junction P1012 230
junction P373 69
junction P137 69
junction P943 69
junction P589 18
junction P1005 230
junction P688 230
junction P431 18
junction P428 230
junction P620 69
junction P370 230
junction P60 230
junction P322 230
junction P497 230
junction P76 230
junction P28 230
junction P768 18
junction P351 69
junction P239 230
junction P759 230
junction P97 230
junction P847 230
junction P988 230
junction P218 230
junction P952 230
junction P738 230
junction P469 230
junction P1039 230
junction P113 230
junction P806 230
junction P926 230
junction P283 230
junction P780 230
junction P440 230
junction P702 230
junction P619 230
junction P29 69
junction P559 230
junction P942 230
junction P461 230
junction P866 230
junction P155 69
junction P190 18
junction P413 69
junction P807 69
line D741 P738 P688
line D968 P963 P959
transformer D32 P28 P29
line D475 P469 P440
line D818 P806 P780
transformer D303 P295 P300
load D767 P762
load D384 P382
line D1011 P1005 P969
transformer D540 P534 P537
line D318 P309 P253
load D1035 P1030
load D1041 P1039
load D324 P322
transformer D726 P720 P723
line D421 P412 P331
line D456 P440 P428
line D779 P759 P702
load D229 P227
line D987 P969 P926
generator D642 P637
line D941 P926 P847
transformer D973 P969 P970
generator D938 P933
transformer D753 P745 P750
load D567 P565
line D776 P759 P738
transformer D178 P174 P175
load D136 P134
line D615 P604 P574
transformer D771 P759 P768
transformer D623 P619 P620
load D975 P970
transformer D640 P632 P637
line D618 P604 P559
shunt D350 P346
line D675 P672 P646
line D258 P253 P239
transformer D714 P702 P711
line D468 P461 P457
line D133 P126 P89
line D282 P274 P253
line D916 P907 P847
line D345 P331 P309
line D37 P28 P7
line D1069 P1066 P1027
line D530 P527 P476
load D786 P781
line D92 P89 P60
line D472 P469 P412
load D1059 P1054
line D668 P659 P604
load D1053 P1051
transformer D553 P549 P550
load D372 P370
line D856 P847 P780
line D75 P60 P41
load D932 P927
transformer D610 P604 P607
transformer D663 P659 P660
transformer D784 P780 P781
line D55 P50 P7
line D261 P253 P247
line D701 P698 P672
load D66 P61
line D102 P97 P83
load D180 P175
line D684 P679 P659
transformer D936 P926 P933
line D49 P41 P7
load D990 P988
line D1001 P988 P952
line D869 P866 P806
shunt D243 P239
line D955 P952 P901
load D840 P835
load D536 P534
load D542 P537
generator D981 P976
load D463 P461
load D128 P126
load D704 P702
line D1004 P988 P952
line D439 P428 P370
load D965 P963
line D719 P702 P698
line D217 P212 P174
load D812 P807
line D447 P440 P382
transformer D388 P382 P385
line D59 P56 P28
generator D235 P230
line D792 P780 P745
shunt D749 P745
line D519 P508 P461
line D1065 P1051 P1039
line D597 P580 P565
load D634 P632
load D214 P212
transformer D376 P370 P373
line D1008 P1005 P942
shunt D636 P632
transformer D337 P331 P334
load D276 P274
line D628 P619 P549
line D558 P549 P508
load D2 P0
load D887 P882
transformer D1057 P1051 P1054
line D252 P247 P187
line D460 P457 P394
load D378 P373
line D875 P866 P847
line D270 P262 P247
line D342 P331 P322
line D393 P382 P331
load D315 P310
line D79 P76 P60
load D1014 P1012
transformer D1033 P1027 P1030
shunt D43 P41
line D758 P745 P738
line D321 P309 P247
line D671 P659 P632
transformer D416 P412 P413
shunt D823 P819
line D878 P866 P847
load D402 P397
load D333 P331
line D998 P988 P963
load D555 P550
line D330 P322 P274
line D173 P164 P126
generator D734 P729
transformer D1018 P1012 P1015
line D893 P879 P847
line D24 P19 P7
generator D913 P908
generator D1020 P1015
line D631 P619 P559
line D238 P227 P187
load D478 P476
line D1050 P1045 P1005
line D548 P534 P520
line D545 P534 P508
line D151 P134 P97
line D925 P907 P894
load D255 P253
line D273 P262 P247
load D34 P29
line D603 P580 P527
load D85 P83
line D198 P187 P126
line D481 P476 P422
line D246 P239 P212
generator D170 P165
load D510 P508
line D829 P819 P759
transformer D946 P942 P943
line D226 P218 P187
line D205 P202 P174
generator D436 P431
load D832 P830
transformer D765 P759 P762
shunt D444 P440
line D145 P134 P126
line D678 P672 P646
line D46 P41 P0
transformer D885 P879 P882
transformer D193 P187 P190
line D411 P394 P331
line D890 P879 P830
line D105 P97 P76
load D339 P334
line D148 P134 P97
line D82 P76 P56
line D27 P19 P0
line D369 P363 P331
transformer D168 P164 P165
load D418 P413
shunt D465 P461
line D15 P7 P3
line D900 P894 P806
load D424 P422
shunt D299 P295
transformer D810 P806 P807
line D919 P907 P847
line D201 P187 P174
line D211 P202 P152
line D119 P113 P76
transformer D586 P580 P583
transformer D488 P482 P485
generator D716 P711
load D52 P50
line D962 P959 P907
generator D195 P190
line D381 P370 P363
line D984 P969 P926
generator D408 P403
line D18 P7 P3
load D142 P137
load D665 P660
load D582 P580
line D366 P363 P295
load D348 P346
load D9 P7
load D681 P679
line D697 P688 P646
line D744 P738 P698
line D496 P482 P469
line D815 P806 P759
line D737 P720 P679
transformer D838 P830 P835
shunt D501 P497
line D951 P942 P926
line D279 P274 P218
line D789 P780 P738
load D249 P247
transformer D313 P309 P310
transformer D930 P926 P927
transformer D851 P847 P848
load D561 P559
line D362 P346 P295
line D513 P508 P497
line D655 P646 P619
line D12 P7 P0
load D728 P723
line D564 P559 P527
line D1044 P1039 P1027
line D843 P830 P796
load D881 P879
load D490 P485
line D40 P28 P0
load D948 P943
transformer D732 P720 P729
line D1072 P1066 P1045
transformer D692 P688 P689
line D658 P646 P580
load D241 P239
line D645 P632 P604
load D1047 P1045
line D799 P796 P745
transformer D140 P134 P137
line D327 P322 P295
generator D755 P750
line D516 P508 P497
transformer D64 P60 P61
line D826 P819 P800
line D523 P520 P476
load D99 P97
shunt D130 P126
line D533 P527 P520
line D308 P295 P239
load D154 P152
generator D652 P647
generator D773 P768
load D442 P440
line D897 P894 P806
load D710 P705
load D305 P300
transformer D650 P646 P647
transformer D233 P227 P230
line D116 P113 P76
load D606 P604
transformer D354 P346 P351
line D183 P174 P113
transformer D979 P969 P976
load D297 P295
load D1029 P1027
line D6 P3 P0
line D163 P152 P126
load D625 P620
load D21 P19
shunt D834 P830
line D573 P565 P527
line D72 P60 P41
line D504 P497 P482
line D862 P847 P796
transformer D592 P580 P589
line D112 P109 P93
line D995 P988 P963
line D1038 P1027 P969
load D160 P155
load D588 P583
load D396 P394
load D694 P689
transformer D158 P152 P155
generator D594 P589
load D853 P848
line D579 P574 P565
load D264 P262
line D453 P440 P428
load D499 P497
line D507 P497 P457
line D805 P800 P745
load D612 P607
transformer D911 P907 P908
load D285 P283
line D88 P83 P56
line D795 P780 P745
load D722 P720
line D687 P679 P672
line D69 P60 P7
line D493 P482 P461
transformer D406 P394 P403
load D220 P218
load D576 P574
load D747 P745
line D96 P93 P76
line D1062 P1051 P1039
line D1026 P1012 P959
line D427 P422 P346
line D359 P346 P274
load D903 P901
shunt D992 P988
transformer D400 P394 P397
line D526 P520 P508
load D821 P819
line D122 P113 P109
shunt D430 P428
generator D390 P385
transformer D434 P428 P431
line D958 P952 P894
line D267 P262 P218
line D846 P830 P800
load D802 P800
load D761 P759
line D570 P565 P520
line D288 P283 P247
load D484 P482
load D189 P187
line D922 P907 P894
line D186 P174 P152
line D291 P283 P262
transformer D708 P702 P705
line D223 P218 P152
load D356 P351
line D1023 P1012 P963
line D906 P901 P866

terminal t981 18
terminal t240 230
terminal t804 230
terminal t440 230
terminal t694 230
terminal t406 230
terminal t1170 69
terminal t428 230
terminal t1466 230
terminal t1500 230
terminal t745 230
terminal t1184 230
terminal t1351 69
terminal t395 230
terminal t159 69
terminal t1004 230
terminal t353 18
terminal t167 230
terminal t115 230
terminal t944 230
terminal t778 230
terminal t979 18
terminal t603 230
terminal t1426 230
terminal t857 230
terminal t46 230
terminal t1524 69
terminal t86 230
terminal t325 230
terminal t171 230
terminal t458 230
terminal t1379 230
terminal t1321 230
terminal t1288 230
terminal t1096 230
terminal t823 69
terminal t2 230
terminal t8 230
terminal t1416 230
terminal t1275 230
terminal t482 230
terminal t83 230
terminal t158 230
terminal t1103 230
terminal t452 230
terminal t491 230
terminal t1171 69
terminal t1129 230
terminal t900 230
terminal t1424 230
terminal t59 230
terminal t919 18
terminal t1065 230
terminal t1039 230
terminal t815 69
terminal t1472 230
terminal t543 69
terminal t1178 230
terminal t1333 230
terminal t1276 230
terminal t223 69
terminal t583 230
terminal t1127 230
terminal t924 18
terminal t475 230
terminal t1360 230
terminal t241 230
terminal t1009 230
terminal t912 230
terminal t438 230
terminal t445 230
terminal t1403 230
terminal t381 230
terminal t874 69
terminal t202 230
terminal t1528 18
terminal t1359 230
terminal t1049 230
terminal t77 230
terminal t1165 69
terminal t881 69
terminal t1115 18
terminal t982 18
terminal t1518 69
terminal t1494 230
terminal t45 230
terminal t310 230
terminal t164 230
terminal t803 230
terminal t37 230
terminal t596 230
terminal t797 230
terminal t725 230
terminal t845 230
terminal t1038 230
terminal t305 230
terminal t1411 230
terminal t1471 230
terminal t110 230
terminal t889 230
terminal t1269 230
terminal t484 230
terminal t628 230
terminal t490 230
terminal t1297 230
terminal t528 230
terminal t148 230
terminal t1033 69
terminal t615 230
terminal t559 230
terminal t163 230
terminal t765 69
terminal t1327 230
terminal t695 230
terminal t509 230
terminal t439 230
terminal t1513 230
terminal t1216 230
terminal t931 18
terminal t187 69
terminal t796 230
terminal t785 230
terminal t111 69
terminal t1488 230
terminal t413 69
terminal t863 230
terminal t369 230
terminal t609 230
terminal t368 230
terminal t180 230
terminal t1352 69
terminal t1210 230
terminal t712 230
terminal t844 230
terminal t591 230
terminal t236 69
terminal t511 230
terminal t734 230
terminal t679 230
terminal t16 69
terminal t943 230
terminal t938 230
terminal t529 230
terminal t362 230
terminal t131 230
terminal t324 230
terminal t1498 230
terminal t387 230
terminal t633 230
terminal t707 230
terminal t733 230
terminal t470 230
terminal t875 69
terminal t589 230
terminal t516 230
terminal t1309 230
terminal t1385 69
terminal t422 230
terminal t71 230
terminal t1316 230
terminal t536 230
terminal t1443 230
terminal t243 230
terminal t446 230
terminal t659 230
terminal t318 230
terminal t521 230
terminal t1410 230
terminal t217 230
terminal t359 230
terminal t973 230
terminal t281 18
terminal t1228 230
terminal t1021 69
terminal t1437 230
terminal t759 230
terminal t1302 230
terminal t75 230
terminal t62 230
terminal t894 230
terminal t376 230
terminal t1373 230
terminal t254 230
terminal t1072 230
terminal t27 230
terminal t1015 230
terminal t993 18
terminal t284 230
terminal t565 230
terminal t247 230
terminal t1255 230
terminal t1236 230
terminal t888 230
terminal t646 230
terminal t52 230
terminal t91 230
terminal t268 230
terminal t113 69
terminal t950 230
terminal t918 18
terminal t956 230
terminal t1026 69
terminal t1345 69
terminal t33 230
terminal t1425 230
terminal t106 230
terminal t400 230
terminal t1499 230
terminal t1391 69
terminal t21 230
terminal t11 18
terminal t145 230
terminal t566 230
terminal t779 230
terminal t175 18
terminal t1010 230
terminal t541 69
terminal t719 230
terminal t1045 230
terminal t9 18
terminal t517 230
terminal t998 230
terminal t78 230
terminal t652 230
terminal t677 230
terminal t843 230
terminal t1179 230
terminal t1166 69
terminal t597 230
terminal t389 230
terminal t298 230
terminal t248 230
terminal t265 230
terminal t342 18
terminal t1040 230
terminal t329 69
terminal t720 230
terminal t1372 230
terminal t360 230
terminal t262 230
terminal t856 230
terminal t1493 230
terminal t5 69
terminal t311 230
terminal t784 230
terminal t214 230
terminal t850 230
terminal t24 230
terminal t1059 230
terminal t74 230
terminal t1257 230
terminal t968 230
terminal t1153 230
terminal t1303 230
terminal t893 230
terminal t1335 230
terminal t986 18
terminal t776 230
terminal t1505 230
terminal t1198 230
terminal t775 230
terminal t1346 69
terminal t340 18
terminal t1386 69
terminal t581 230
terminal t1529 18
terminal t264 230
terminal t829 69
terminal t855 230
terminal t1053 230
terminal t1290 230
terminal t1451 230
terminal t134 230
terminal t84 230
terminal t100 69
terminal t289 230
terminal t1517 69
terminal t1060 230
terminal t925 18
terminal t664 230
terminal t317 230
terminal t204 230
terminal t139 230
terminal t1256 230
terminal t43 69
terminal t1229 230
terminal t1109 18
terminal t1078 230
terminal t1222 230
terminal t837 230
terminal t483 230
terminal t68 230
terminal t1523 69
terminal t554 69
terminal t361 230
terminal t542 69
terminal t363 230
terminal t98 69
terminal t939 230
terminal t547 69
terminal t228 230
terminal t411 69
terminal t987 18
terminal t394 230
terminal t53 230
terminal t1215 230
terminal t1328 230
terminal t87 230
terminal t713 230
terminal t570 230
terminal t1480 230
terminal t1204 230
terminal t238 69
terminal t1208 230
terminal t1431 230
terminal t382 230
terminal t1191 230
terminal t401 230
terminal t1005 230
terminal t961 230
terminal t1238 230
terminal t451 230
terminal t835 230
terminal t678 230
terminal t1084 230
terminal t244 230
terminal t1267 230
terminal t1249 230
terminal t1541 18
terminal t1422 230
terminal t701 230
terminal t232 230
terminal t417 69
terminal t560 230
terminal t920 18
terminal t1196 230
terminal t639 230
terminal t1477 230
terminal t676 230
terminal t1098 230
terminal t225 230
terminal t816 69
terminal t608 230
terminal t1116 18
terminal t1307 230
terminal t1404 230
terminal t523 230
terminal t81 230
terminal t1085 230
terminal t1250 230
terminal t464 230
terminal t634 230
terminal t1347 69
terminal t64 230
terminal t1406 230
terminal t658 230
terminal t161 69
terminal t149 18
terminal t1097 230
terminal t128 230
terminal t620 230
terminal t1090 230
terminal t1519 69
terminal t1289 230
terminal t1452 230
terminal t936 230
terminal t906 230
terminal t1282 230
terminal t341 18
terminal t727 230
terminal t1308 230
terminal t571 230
terminal t312 230
terminal t56 230
terminal t1044 230
terminal t1146 230
terminal t28 230
terminal t1243 230
terminal t1263 230
terminal t291 230
terminal t575 230
terminal t1000 230
terminal t299 230
terminal t747 230
terminal t905 230
terminal t621 230
terminal t1340 230
terminal t718 230
terminal t1512 230
terminal t220 230
terminal t497 230
terminal t1079 230
terminal t654 230
terminal t370 230
terminal t899 230
terminal t70 230
terminal t300 230
terminal t335 69
terminal t616 230
terminal t492 230
terminal t1175 230
terminal t191 230
terminal t463 230
terminal t1140 230
terminal t623 230
terminal t1432 230
terminal t670 230
terminal t1481 230
terminal t1295 230
terminal t1454 230
terminal t388 230
terminal t1176 230
terminal t476 230
terminal t469 230
terminal t1296 230
terminal t168 230
terminal t760 230
terminal t125 69
terminal t1449 230
terminal t1197 230
terminal t1141 230
terminal t822 69
terminal t561 230
terminal t640 230
terminal t1506 230
terminal t798 230
terminal t576 230
terminal t1158 230
terminal t330 69
terminal t429 230
terminal t211 230
terminal t1465 230
terminal t267 230
terminal t805 230
terminal t1262 230
terminal t1027 69
terminal t119 230
terminal t1111 18
terminal t290 230
terminal t1358 230
terminal t34 230
terminal t1444 230
terminal t728 230
terminal t424 230
terminal t423 230
terminal t65 230
terminal t1134 230
terminal t553 69
terminal t949 230
terminal t1248 230
terminal t911 230
terminal t770 69
terminal t1185 230
terminal t1052 230
terminal t154 230
terminal t1479 230
terminal t286 230
terminal t1487 230
terminal t485 230
terminal t974 230
terminal t1014 230
terminal t753 230
terminal t1315 230
terminal t838 230
terminal t186 230
terminal t1244 230
terminal t764 69
terminal t689 230
terminal t137 18
terminal t1536 18
terminal t194 230
terminal t754 230
terminal t40 230
terminal t306 230
terminal t1147 230
terminal t140 230
terminal t930 18
terminal t221 69
terminal t1326 230
terminal t1384 69
terminal t1531 18
terminal t811 230
terminal t48 230
terminal t580 230
terminal t502 230
terminal t1417 230
terminal t1122 18
terminal t1211 230
terminal t1221 230
terminal t25 230
terminal t680 230
terminal t1334 230
terminal t706 230
terminal t41 69
terminal t622 230
terminal t399 230
terminal t192 230
terminal t1287 230
terminal t199 230
terminal t828 69
terminal t590 230
terminal t653 230
terminal t31 230
terminal t102 230
terminal t724 230
terminal t584 230
terminal t766 69
terminal t135 18
terminal t1286 230
terminal t1177 230
terminal t226 230
terminal t601 230
terminal t1104 230
terminal t1450 230
terminal t1378 230
terminal t1066 230
terminal t198 230
terminal t195 230
terminal t651 230
terminal t681 230
terminal t880 69
terminal t255 230
terminal t1274 230
terminal t1387 69
terminal t967 230
terminal t746 230
terminal t645 230
terminal t1438 230
terminal t834 230
terminal t1281 230
terminal t433 230
terminal t293 230
terminal t208 230
terminal t1164 69
terminal t319 230
terminal t1152 230
terminal t869 69
terminal t1268 230
terminal t1486 230
terminal t441 230
terminal t103 230
terminal t434 230
terminal t1051 230
terminal t1366 230
terminal t1405 230
terminal t1361 230
terminal t258 230
terminal t3 69
terminal t1110 18
terminal t817 69
terminal t275 69
terminal t503 230
terminal t1203 230
terminal t740 230
terminal t1367 230
terminal t15 230
terminal t407 230
terminal t94 230
terminal t116 230
terminal t1460 230
terminal t1535 18
terminal t272 230
terminal t61 230
terminal t273 69
terminal t1089 230
terminal t127 230
terminal t510 230
terminal t1071 230
terminal t97 230
terminal t1050 230
terminal t1397 69
terminal t183 230
terminal t955 230
terminal t287 230
terminal t49 230
terminal t343 18
terminal t457 230
terminal t1478 230
terminal t210 230
terminal t540 69
terminal t20 230
terminal t1032 69
terminal t665 230
terminal t868 69
terminal t153 230
terminal t348 18
terminal t1130 230
terminal t235 230
terminal t252 230
terminal t1019 69
terminal t213 230
terminal t1398 69
terminal t1020 69
terminal t1192 230
terminal t851 230
terminal t917 18
terminal t336 69
terminal t1022 69
terminal t887 230
terminal t1121 18
terminal t1227 230
terminal t1159 230
terminal t1341 230
terminal t179 230
terminal t1237 230
terminal t688 230
terminal t1108 18
terminal t1070 230
terminal t867 69
terminal t105 230
terminal t481 230
terminal t1507 230
terminal t741 230
terminal t229 230
terminal t1314 230
terminal t1186 230
terminal t1459 230
terminal t259 230
terminal t582 230
terminal t999 230
terminal t962 230
terminal t123 69
terminal t354 18
terminal t283 230
terminal t122 230
terminal t818 69
terminal t735 230
terminal t90 230
terminal t1392 69
terminal t504 230
terminal t522 230
terminal t380 230
terminal t1542 18
terminal t177 18
terminal t530 230
terminal t792 230
terminal t937 230
terminal t278 230
terminal t535 230
terminal t726 230
terminal t418 69
terminal t279 18
terminal t189 69
terminal t1128 230
terminal t412 69
terminal t683 230
terminal t791 230
terminal t292 230
terminal t1058 230
terminal t610 230
terminal t1230 230
terminal t862 230
terminal t1356 230
terminal t498 230
terminal t1530 18
terminal t1231 230
terminal t18 69
terminal t980 18
terminal t151 18
terminal t786 230
terminal t331 69
terminal t771 69
terminal t205 230
terminal t55 230
terminal t251 230
terminal t836 230
terminal t682 230
terminal t375 230
terminal t174 230
terminal t1077 230
terminal t992 18
terminal t777 230
terminal t548 69
terminal t347 18
terminal t1091 230
terminal t870 69
terminal t671 230
terminal t810 230
terminal t143 230
terminal t1453 230
terminal t1423 230
terminal t1209 230
terminal t627 230
terminal t1445 230
terminal t886 230
terminal t700 230
terminal t1322 230
terminal t1135 230
terminal t1357 230
terminal t602 230
terminal t752 230
terminal t5f0 69
terminal t5f1 69
terminal t81f0 230
terminal t81f1 230
terminal t202f0 230
terminal t202f1 230
terminal t131f0 230
terminal t131f1 230
terminal t217f0 230
terminal t217f1 230
terminal t161f0 69
terminal t161f1 69
terminal t125f0 69
terminal t125f1 69
terminal t119f0 230
terminal t119f1 230
terminal t208f0 230
terminal t208f1 230
terminal t94f0 230
terminal t94f1 230
terminal t143f0 230
terminal t143f1 230
terminal t100f0 69
terminal t100f1 69
terminal t31f0 230
terminal t31f1 230
terminal t37f0 230
terminal t37f1 230
terminal t262f0 230
terminal t262f1 230
terminal t68f0 230
terminal t68f1 230
terminal t59f0 230
terminal t59f1 230
terminal t223f0 69
terminal t223f1 69
terminal t18f0 69
terminal t18f1 69
terminal t189f0 69
terminal t189f1 69
terminal t43f0 69
terminal t43f1 69
terminal t275f0 69
terminal t275f1 69
terminal t183f0 230
terminal t183f1 230
terminal t171f0 230
terminal t171f1 230
terminal t238f0 69
terminal t238f1 69
terminal t113f0 69
terminal t113f1 69
switch cb1318 t1315 t1316 closed
switch ds1041 t1038 t1039 closed
switch cb859 t856 t857 closed
switch ds1448 t1445 t258 closed
switch ds518 t509 t516 closed
switch ds1383 t1359 t240 closed
switch ds534 t528 t48 closed
switch ds1348 t1345 t1346 closed
switch ds1217 t1208 t1215 closed
switch ds932 t917 t930 open
switch ds717 t681 t103 closed
switch ds1527 t1524 t275 closed
switch ds969 t936 t967 closed
switch ds716 t713 t681 closed
switch cb314 t311 t312 closed
switch cb1389 t1386 t1387 closed
switch ds1048 t1045 t195 closed
switch ds848 t845 t843 closed
switch ds672 t651 t670 open
switch cb1502 t1499 t1500 closed
switch ds690 t676 t688 closed
switch ds398 t395 t360 closed
switch ds763 t760 t725 closed
switch cb1055 t1052 t1053 closed
switch ds604 t580 t602 closed
switch ds1353 t1345 t1351 closed
switch ds748 t724 t746 closed
switch ds574 t571 t62 closed
switch cb1420 t1416 t1417 closed
switch cb573 t570 t571 closed
switch cb1068 t1065 t1066 closed
switch ds1540 t1536 t279 closed
switch ds864 t855 t862 closed
switch ds337 t329 t335 closed
switch ds801 t798 t796 closed
switch ds1018 t1015 t163 closed
switch ds495 t492 t490 closed
switch ds595 t589 t116 closed
switch ds600 t597 t581 closed
switch ds1362 t1359 t1360 closed
switch ds1083 t1077 t229 closed
switch cb1100 t1097 t1098 closed
switch ds854 t851 t835 closed
switch ds577 t559 t575 closed
switch ds693 t677 t106 closed
switch cb1509 t1506 t1507 closed
switch cb1271 t1268 t1269 closed
switch cb649 t645 t646 closed
switch ds1025 t1022 t1020 closed
switch ds1193 t1184 t1191 closed
switch ds1099 t1089 t1097 closed
switch ds1143 t1128 t1140 closed
switch cb1354 t1351 t1352 closed
switch ds1304 t1295 t1302 closed
switch ds1112 t1108 t1110 closed
switch ds1467 t1450 t1465 closed
switch cb397 t394 t395 closed
switch ds366 t363 t361 closed
switch ds876 t867 t874 open
switch ds904 t900 t168 closed
switch ds1261 t1255 t213 closed
switch ds1095 t1089 t179 closed
switch ds657 t654 t652 closed
switch ds929 t925 t137 closed
switch ds296 t293 t291 closed
switch ds978 t974 t153 closed
switch cb1483 t1480 t1481 closed
switch ds686 t683 t676 closed
switch ds908 t887 t905 closed
switch ds825 t816 t822 closed
switch ds1325 t1322 t1287 closed
switch ds1092 t1049 t1090 closed
switch ds1390 t1387 t1385 closed
switch ds711 t680 t81 closed
switch ds960 t956 t199 closed
switch ds1223 t1208 t1221 closed
switch ds957 t936 t955 open
switch ds988 t979 t986 open
switch ds1503 t1500 t1498 closed
switch cb1324 t1321 t1322 closed
switch cb1369 t1366 t1367 closed
switch ds468 t464 t49 closed
switch cb947 t943 t944 closed
switch cb631 t627 t628 closed
switch cb697 t694 t695 closed
switch cb1081 t1078 t1079 closed
switch ds963 t936 t961 open
switch ds493 t483 t491 closed
switch ds350 t341 t347 closed
switch ds1199 t1175 t1197 closed
switch ds594 t591 t589 closed
switch ds1218 t1209 t1215 open
switch cb977 t973 t974 closed
switch ds1285 t1282 t1228 closed
switch cb1132 t1129 t1130 closed
switch ds1371 t1357 t243 closed
switch ds1253 t1250 t1248 closed
switch ds1260 t1257 t1255 closed
switch ds592 t582 t590 closed
switch cb928 t924 t925 closed
switch cb1440 t1437 t1438 closed
switch cb391 t388 t389 closed
switch cb1337 t1334 t1335 closed
switch cb737 t734 t735 closed
switch ds450 t446 t31 closed
switch ds907 t886 t905 open
switch cb1225 t1221 t1222 closed
switch ds877 t868 t874 closed
switch ds736 t726 t734 closed
switch ds617 t608 t615 closed
switch ds927 t918 t924 open
switch ds1123 t1108 t1121 open
switch ds1182 t1179 t1177 closed
switch ds1064 t1058 t211 closed
switch cb794 t791 t792 closed
switch cb1093 t1090 t1091 closed
switch ds1034 t1019 t1032 open
switch ds704 t701 t679 closed
switch ds550 t541 t547 closed
switch ds790 t784 t110 closed
switch ds673 t652 t670 closed
switch ds1241 t1238 t1236 closed
switch ds812 t803 t810 closed
switch ds1235 t1229 t265 closed
switch ds1167 t1164 t1165 closed
switch cb730 t727 t728 closed
switch cb1206 t1203 t1204 closed
switch ds346 t343 t341 closed
switch ds1133 t1130 t1128 closed
switch ds472 t439 t469 closed
switch cb1150 t1146 t1147 closed
switch cb473 t469 t470 closed
switch cb1062 t1059 t1060 closed
switch ds1174 t1171 t187 closed
switch ds830 t815 t828 closed
switch ds852 t843 t850 closed
switch ds1117 t1108 t1115 closed
switch cb865 t862 t863 closed
switch ds989 t980 t986 closed
switch cb467 t463 t464 closed
switch cb853 t850 t851 closed
switch ds983 t979 t981 closed
switch cb1162 t1158 t1159 closed
switch ds512 t502 t510 closed
switch cb984 t981 t982 closed
switch ds635 t620 t633 closed
switch ds392 t389 t387 closed
switch ds1382 t1379 t1359 closed
switch cb1173 t1170 t1171 closed
switch ds913 t886 t911 open
switch cb415 t412 t413 closed
switch ds758 t752 t97 closed
switch cb1278 t1275 t1276 closed
switch ds416 t413 t18 closed
switch ds1023 t1019 t1021 closed
switch ds1088 t1085 t1050 closed
switch ds379 t376 t360 closed
switch ds1280 t1274 t244 closed
switch ds613 t610 t608 closed
switch ds896 t887 t893 open
switch ds1187 t1177 t1185 closed
switch cb1240 t1237 t1238 closed
switch cb443 t440 t441 closed
switch ds396 t387 t394 closed
switch ds687 t676 t83 closed
switch ds696 t677 t694 closed
switch ds940 t936 t938 closed
switch cb840 t837 t838 closed
switch ds1163 t1159 t183 closed
switch ds1458 t1449 t267 closed
switch cb586 t583 t584 closed
switch cb1330 t1327 t1328 closed
switch cb959 t955 t956 closed
switch ds1069 t1066 t1050 closed
switch ds723 t720 t90 closed
switch ds598 t589 t596 closed
switch ds757 t754 t752 closed
switch cb1490 t1487 t1488 closed
switch ds787 t777 t785 closed
switch cb743 t740 t741 closed
switch ds1469 t1466 t1451 closed
switch cb557 t553 t554 closed
switch ds374 t368 t20 closed
switch cb884 t880 t881 closed
switch ds921 t917 t919 closed
switch cb1181 t1178 t1179 closed
switch ds1365 t1356 t232 closed
switch ds1201 t1198 t1196 closed
switch cb612 t609 t610 closed
switch ds732 t726 t102 closed
switch ds1212 t1208 t1210 closed
switch ds708 t679 t706 closed
switch ds349 t340 t347 open
switch ds1224 t1209 t1221 open
switch ds1148 t1127 t1146 open
switch ds871 t867 t869 closed
switch ds630 t621 t627 closed
switch ds655 t651 t653 closed
switch ds1075 t1072 t1070 closed
switch ds572 t559 t570 closed
switch ds1323 t1314 t1321 closed
switch ds860 t857 t855 closed
switch cb891 t888 t889 closed
switch cb953 t949 t950 closed
switch cb965 t961 t962 closed
switch cb971 t967 t968 closed
switch ds1145 t1141 t186 closed
switch ds1514 t1505 t1512 closed
switch ds307 t298 t305 closed
switch ds326 t317 t324 closed
switch cb403 t400 t401 closed
switch ds1350 t1347 t221 closed
switch ds393 t387 t53 closed
switch cb1194 t1191 t1192 closed
switch ds942 t939 t937 closed
switch ds1006 t998 t1004 closed
switch ds1421 t1417 t247 closed
switch ds861 t855 t122 closed
switch ds1368 t1356 t1366 closed
switch ds386 t380 t25 closed
switch ds1412 t1403 t1410 open
switch ds890 t886 t888 closed
switch cb872 t869 t870 closed
switch cb662 t658 t659 closed
switch ds1520 t1517 t1518 closed
switch cb1349 t1346 t1347 closed
switch cb832 t828 t829 closed
switch ds650 t646 t68 closed
switch ds1294 t1288 t287 closed
switch cb409 t406 t407 closed
switch cb1474 t1471 t1472 closed
switch ds806 t796 t804 closed
switch ds355 t340 t353 closed
switch ds833 t829 t111 closed
switch ds901 t886 t899 open
switch cb1002 t999 t1000 closed
switch ds447 t438 t445 open
switch ds976 t937 t973 closed
switch cb384 t381 t382 closed
switch cb1036 t1032 t1033 closed
switch ds352 t348 t9 closed
switch ds585 t580 t583 closed
switch cb1219 t1215 t1216 closed
switch ds1011 t998 t1009 closed
switch ds729 t724 t727 closed
switch cb1246 t1243 t1244 closed
switch cb461 t457 t458 closed
switch ds1310 t1286 t1308 closed
switch ds1205 t1196 t1203 closed
switch ds882 t867 t880 closed
switch ds1056 t1053 t1051 closed
switch cb563 t560 t561 closed
switch ds1374 t1357 t1372 closed
switch ds1484 t1481 t1479 closed
switch ds827 t823 t113 closed
switch ds793 t784 t791 closed
switch ds1254 t1248 t252 closed
switch ds783 t777 t140 closed
switch ds383 t359 t381 closed
switch cb1125 t1121 t1122 closed
switch ds916 t912 t131 closed
switch ds1338 t1335 t1333 closed
switch ds1272 t1269 t1267 closed
switch ds419 t411 t417 closed
switch ds997 t993 t149 closed
switch ds885 t881 t125 closed
switch ds1463 t1460 t1450 closed
switch ds1157 t1153 t214 closed
switch ds1029 t1020 t1026 open
switch ds1336 t1326 t1334 closed
switch ds1291 t1286 t1289 closed
switch ds1430 t1422 t254 closed
switch ds564 t561 t55 closed
switch cb1545 t1541 t1542 closed
switch ds1301 t1295 t217 closed
switch ds1388 t1384 t1386 closed
switch ds546 t543 t541 closed
switch cb1408 t1405 t1406 closed
switch ds1306 t1303 t1287 closed
switch ds478 t439 t475 closed
switch ds1234 t1231 t1229 closed
switch ds1080 t1070 t1078 closed
switch cb1526 t1523 t1524 closed
switch cb1428 t1425 t1426 closed
switch ds514 t511 t509 closed
switch ds410 t407 t360 closed
switch ds1226 t1222 t204 closed
switch ds367 t361 t46 closed
switch ds588 t582 t61 closed
switch cb545 t542 t543 closed
switch ds507 t504 t502 closed
switch ds1003 t1000 t180 closed
switch ds1415 t1411 t268 closed
switch ds448 t439 t445 closed
switch ds294 t289 t292 closed
switch ds453 t438 t451 closed
switch ds1031 t1027 t159 closed
switch ds1407 t1403 t1405 closed
switch ds1102 t1096 t171 closed
switch ds1470 t1451 t284 closed
switch ds1446 t1443 t1444 closed
switch cb506 t503 t504 closed
switch ds892 t889 t887 closed
switch cb538 t535 t536 closed
switch ds1124 t1109 t1121 closed
switch cb1311 t1308 t1309 closed
switch cb781 t778 t779 closed
switch ds1028 t1019 t1026 closed
switch ds1331 t1328 t1326 closed
switch ds1107 t1104 t1050 closed
switch ds1491 t1488 t1486 closed
switch ds1114 t1111 t1109 closed
switch ds660 t651 t658 open
switch ds1355 t1352 t223 closed
switch ds638 t634 t78 closed
switch ds1076 t1070 t174 closed
switch cb1363 t1360 t1361 closed
switch ds606 t603 t601 closed
switch ds1475 t1472 t1452 closed
switch cb820 t817 t818 closed
switch cb308 t305 t306 closed
switch ds402 t359 t400 closed
switch cb1007 t1004 t1005 closed
switch cb915 t911 t912 closed
switch ds316 t310 t21 closed
switch ds1435 t1432 t1423 closed
switch cb897 t893 t894 closed
switch ds1126 t1122 t177 closed
switch ds767 t764 t765 closed
switch ds313 t289 t311 closed
switch ds474 t470 t56 closed
switch ds364 t359 t362 closed
switch ds297 t291 t28 closed
switch ds385 t382 t380 closed
switch ds587 t584 t582 closed
switch ds821 t818 t816 closed
switch ds842 t836 t119 closed
switch cb674 t670 t671 closed
switch cb1259 t1256 t1257 closed
switch cb773 t770 t771 closed
switch cb800 t797 t798 closed
switch cb878 t874 t875 closed
switch ds1242 t1236 t210 closed
switch ds619 t616 t581 closed
switch ds320 t310 t318 closed
switch ds1489 t1479 t1487 closed
switch cb431 t428 t429 closed
switch cb813 t810 t811 closed
switch ds1544 t1529 t1541 open
switch ds1195 t1192 t1176 closed
switch ds666 t651 t664 closed
switch ds1441 t1438 t1424 closed
switch ds1142 t1127 t1140 open
switch ds883 t868 t880 open
switch cb357 t353 t354 closed
switch ds1457 t1454 t1449 closed
switch ds914 t887 t911 closed
switch cb668 t664 t665 closed
switch ds414 t411 t412 closed
switch ds1298 t1288 t1296 closed
switch ds1370 t1367 t1357 closed
switch ds1300 t1297 t1295 closed
switch ds636 t621 t633 open
switch ds456 t452 t65 closed
switch cb494 t491 t492 closed
switch ds1139 t1135 t194 closed
switch ds1516 t1513 t1478 closed
switch cb302 t299 t300 closed
switch ds1427 t1424 t1425 closed
switch ds1485 t1479 t278 closed
switch ds954 t950 t192 closed
switch cb1292 t1289 t1290 closed
switch ds742 t733 t740 closed
switch ds1232 t1227 t1230 closed
switch ds527 t521 t45 closed
switch ds1400 t1385 t1397 closed
switch ds1172 t1164 t1170 closed
switch ds624 t620 t622 closed
switch cb1213 t1210 t1211 closed
switch ds334 t331 t3 closed
switch ds1283 t1274 t1281 closed
switch ds459 t438 t457 open
switch ds1220 t1216 t202 closed
switch cb709 t706 t707 closed
switch cb333 t330 t331 closed
switch ds985 t982 t980 closed
switch ds948 t944 t148 closed
switch ds552 t548 t41 closed
switch ds1538 t1529 t1535 open
switch cb1030 t1026 t1027 closed
switch ds466 t439 t463 open
switch ds731 t728 t726 closed
switch ds344 t340 t342 closed
switch cb338 t335 t336 closed
switch cb934 t930 t931 closed
switch ds750 t747 t745 closed
switch cb1138 t1134 t1135 closed
switch ds1376 t1373 t1358 closed
switch ds1396 t1392 t236 closed
switch ds315 t312 t310 closed
switch cb436 t433 t434 closed
switch cb1381 t1378 t1379 closed
switch ds839 t834 t837 closed
switch ds1086 t1077 t1084 closed
switch cb788 t785 t786 closed
switch ds1418 t1403 t1416 open
switch ds1094 t1091 t1089 closed
switch cb1343 t1340 t1341 closed
switch ds1442 t1424 t251 closed
switch ds471 t438 t469 open
switch cb1074 t1071 t1072 closed
switch cb996 t992 t993 closed
switch ds648 t621 t645 closed
switch ds945 t936 t943 open
switch ds437 t434 t24 closed
switch cb1168 t1165 t1166 closed
switch ds1214 t1211 t1209 closed
switch ds972 t968 t145 closed
switch ds1394 t1385 t1391 closed
switch cb1521 t1518 t1519 closed
switch cb321 t318 t319 closed
switch ds795 t792 t776 closed
switch cb685 t682 t683 closed
switch ds328 t325 t290 closed
switch ds789 t786 t784 closed
switch ds991 t987 t151 closed
switch ds488 t485 t483 closed
switch ds460 t439 t457 closed
switch ds902 t887 t899 closed
switch ds1317 t1307 t1315 closed
switch ds952 t937 t949 closed
switch ds377 t368 t375 closed
switch ds751 t745 t105 closed
switch ds964 t937 t961 closed
switch cb420 t417 t418 closed
switch ds1413 t1404 t1410 closed
switch ds1061 t1051 t1059 closed
switch cb1414 t1410 t1411 closed
switch cb1468 t1465 t1466 closed
switch ds442 t438 t440 closed
switch ds1161 t1128 t1158 closed
switch ds641 t620 t639 open
switch ds744 t741 t725 closed
switch ds462 t458 t33 closed
switch cb749 t746 t747 closed
switch ds1461 t1449 t1459 closed
switch ds675 t671 t77 closed
switch cb479 t475 t476 closed
switch cb1539 t1535 t1536 closed
switch ds951 t936 t949 open
switch ds390 t380 t388 closed
switch cb1017 t1014 t1015 closed
switch cb1299 t1296 t1297 closed
switch cb487 t484 t485 closed
switch ds435 t422 t433 closed
switch ds539 t536 t482 closed
switch ds866 t863 t835 closed
switch ds761 t752 t759 closed
switch ds710 t707 t680 closed
switch ds780 t775 t778 closed
switch ds739 t733 t94 closed
switch cb1047 t1044 t1045 closed
switch ds1037 t1033 t161 closed
switch cb1087 t1084 t1085 closed
switch ds373 t370 t368 closed
switch ds1532 t1528 t1530 closed
switch ds1131 t1127 t1129 closed
switch ds814 t811 t776 closed
switch ds1082 t1079 t1077 closed
switch ds661 t652 t658 closed
switch cb519 t516 t517 closed
switch ds301 t291 t299 closed
switch cb1156 t1152 t1153 closed
switch ds1482 t1477 t1480 closed
switch ds774 t771 t100 closed
switch cb578 t575 t576 closed
switch ds1245 t1236 t1243 closed
switch ds808 t805 t803 closed
switch ds669 t665 t84 closed
switch cb762 t759 t760 closed
switch ds1320 t1314 t228 closed
switch ds809 t803 t164 closed
switch ds1492 t1486 t283 closed
switch cb1144 t1140 t1141 closed
switch ds1476 t1452 t264 closed
switch ds1008 t1005 t158 closed
switch ds879 t875 t123 closed
switch ds1277 t1267 t1275 closed
switch ds1497 t1494 t1478 closed
switch ds555 t540 t553 open
switch ds975 t936 t973 open
switch ds1189 t1186 t1184 closed
switch cb1284 t1281 t1282 closed
switch ds1063 t1060 t1058 closed
switch cb722 t719 t720 closed
switch ds738 t735 t733 closed
switch ds1436 t1423 t259 closed
switch ds799 t775 t797 closed
switch ds1160 t1127 t1158 open
switch ds1183 t1177 t255 closed
switch ds1016 t998 t1014 closed
switch cb1533 t1530 t1531 closed
switch ds755 t745 t753 closed
switch ds1151 t1147 t191 closed
switch ds1239 t1229 t1237 closed
switch ds802 t796 t115 closed
switch ds520 t517 t482 closed
switch cb1012 t1009 t1010 closed
switch ds1511 t1505 t272 closed
switch ds1273 t1267 t208 closed
switch cb532 t529 t530 closed
switch cb605 t602 t603 closed
switch cb568 t565 t566 closed
switch ds1251 t1227 t1249 closed
switch ds1473 t1451 t1471 closed
switch cb637 t633 t634 closed
switch cb1200 t1197 t1198 closed
switch ds1067 t1058 t1065 closed
switch ds1525 t1517 t1523 closed
switch cb351 t347 t348 closed
switch ds465 t438 t463 closed
switch ds1508 t1498 t1506 closed
switch ds1043 t1040 t167 closed
switch ds489 t483 t40 closed
switch ds1543 t1528 t1541 closed
switch cb1119 t1115 t1116 closed
switch ds1054 t1049 t1052 closed
switch ds1332 t1326 t225 closed
switch cb1515 t1512 t1513 closed
switch ds1344 t1341 t1287 closed
switch cb990 t986 t987 closed
switch cb599 t596 t597 closed
switch cb525 t522 t523 closed
switch cb593 t590 t591 closed
switch ds544 t540 t542 closed
switch cb372 t369 t370 closed
switch ds698 t695 t678 closed
switch ds1380 t1358 t1378 closed
switch ds1419 t1404 t1416 closed
switch ds721 t718 t719 closed
switch ds926 t917 t924 closed
switch cb756 t753 t754 closed
switch cb500 t497 t498 closed
switch ds323 t317 t2 closed
switch ds994 t979 t992 open
switch ds1266 t1263 t1228 closed
switch cb909 t905 t906 closed
switch ds1364 t1361 t1356 closed
switch ds705 t679 t86 closed
switch cb1265 t1262 t1263 closed
switch ds480 t476 t71 closed
switch cb1375 t1372 t1373 closed
switch ds1534 t1531 t1529 closed
switch ds1105 t1096 t1103 closed
switch ds1546 t1542 t281 closed
switch ds714 t680 t712 closed
switch cb1188 t1185 t1186 closed
switch ds1329 t1286 t1327 closed
switch ds858 t834 t856 closed
switch ds1455 t1452 t1453 closed
switch ds425 t422 t423 closed
switch ds647 t620 t645 open
switch ds611 t601 t609 closed
switch ds1207 t1204 t1176 closed
switch cb449 t445 t446 closed
switch cb513 t510 t511 closed
switch ds1258 t1248 t1256 closed
switch ds772 t764 t770 closed
switch ds692 t689 t677 closed
switch cb1042 t1039 t1040 closed
switch cb551 t547 t548 closed
switch ds966 t962 t143 closed
switch ds1433 t1422 t1431 closed
switch ds371 t361 t369 closed
switch ds501 t498 t482 closed
switch cb1447 t1444 t1445 closed
switch cb1496 t1493 t1494 closed
switch ds910 t906 t139 closed
switch cb1462 t1459 t1460 closed
switch ds1180 t1175 t1178 closed
switch ds1057 t1051 t226 closed
switch ds1319 t1316 t1314 closed
switch ds358 t354 t11 closed
switch cb1024 t1021 t1022 closed
switch ds1510 t1507 t1505 closed
switch ds1073 t1049 t1071 closed
switch ds629 t620 t627 open
switch ds1429 t1426 t1422 closed
switch ds895 t886 t893 closed
switch cb703 t700 t701 closed
switch ds1313 t1307 t248 closed
switch ds702 t678 t700 closed
switch ds454 t439 t451 open
switch ds524 t481 t522 closed
switch ds1247 t1244 t1228 closed
switch cb1305 t1302 t1303 closed
switch ds831 t816 t828 open
switch cb1401 t1397 t1398 closed
switch ds923 t920 t918 closed
switch ds1464 t1450 t262 closed
switch cb455 t451 t452 closed
switch ds304 t298 t8 closed
switch ds496 t490 t75 closed
switch ds562 t559 t560 closed
switch ds408 t399 t406 closed
switch cb826 t822 t823 closed
switch ds824 t815 t822 open
switch ds1149 t1128 t1146 closed
switch ds933 t918 t930 closed
switch ds1501 t1477 t1499 closed
switch ds1169 t1166 t189 closed
switch ds537 t528 t535 closed
switch cb378 t375 t376 closed
switch ds1264 t1255 t1262 closed
switch cb426 t423 t424 closed
switch ds558 t554 t43 closed
switch cb903 t899 t900 closed
switch ds322 t319 t317 closed
switch cb327 t324 t325 closed
switch ds1279 t1276 t1274 closed
switch ds849 t843 t127 closed
switch ds642 t621 t639 closed
switch ds1046 t1038 t1044 closed
switch ds526 t523 t521 closed
switch ds1409 t1406 t1404 closed
switch ds533 t530 t528 closed
switch ds1190 t1184 t241 closed
switch ds421 t418 t16 closed
switch ds958 t937 t955 closed
switch ds477 t438 t475 open
switch ds1495 t1486 t1493 closed
switch ds505 t481 t503 closed
switch ds873 t870 t868 closed
switch cb345 t342 t343 closed
switch cb691 t688 t689 closed
switch ds569 t566 t91 closed
switch ds632 t628 t70 closed
switch ds486 t481 t484 closed
switch ds846 t836 t844 closed
switch cb922 t919 t920 closed
switch ds1399 t1384 t1397 open
switch ds699 t678 t154 closed
switch ds567 t559 t565 closed
switch ds404 t401 t399 closed
switch cb1113 t1110 t1111 closed
switch ds898 t894 t134 closed
switch cb365 t362 t363 closed
switch ds1522 t1519 t273 closed
switch ds1120 t1116 t175 closed
switch cb847 t844 t845 closed
switch ds1339 t1333 t220 closed
switch ds626 t623 t621 closed
switch ds515 t509 t87 closed
switch ds1035 t1020 t1032 closed
switch ds432 t429 t27 closed
switch ds663 t659 t74 closed
switch ds1293 t1290 t1288 closed
switch ds1270 t1227 t1268 closed
switch ds339 t336 t5 closed
switch cb807 t804 t805 closed
switch ds819 t815 t817 closed
switch cb1233 t1230 t1231 closed
switch ds427 t424 t34 closed
switch cb1252 t1249 t1250 closed
switch ds1154 t1127 t1152 closed
switch ds556 t541 t553 closed
switch ds769 t766 t98 closed
switch ds405 t399 t15 closed
switch ds1439 t1423 t1437 closed
switch ds1101 t1098 t1096 closed
switch ds549 t540 t547 open
switch ds607 t601 t59 closed
switch ds1118 t1109 t1115 open
switch ds430 t422 t428 closed
switch ds508 t502 t37 closed
switch ds970 t937 t967 open
switch ds1136 t1127 t1134 open
switch ds946 t937 t943 closed
switch ds1312 t1309 t1307 closed
switch ds356 t341 t353 open
switch ds841 t838 t836 closed
switch ds499 t490 t497 closed
switch ds935 t931 t135 closed
switch ds309 t306 t290 closed
switch ds332 t329 t330 closed
switch cb1395 t1391 t1392 closed
switch ds995 t980 t992 closed
switch ds782 t779 t777 closed
switch cb625 t622 t623 closed
switch cb643 t639 t640 closed
switch cb1434 t1431 t1432 closed
switch cb1106 t1103 t1104 closed
switch ds444 t441 t439 closed
switch ds1402 t1398 t238 closed
switch ds1537 t1528 t1535 closed
switch ds684 t681 t682 closed
switch ds667 t652 t664 open
switch ds531 t521 t529 closed
switch ds303 t300 t298 closed
switch ds1393 t1384 t1391 open
switch ds1155 t1128 t1152 open
switch cb618 t615 t616 closed
switch ds1377 t1358 t235 closed
switch ds644 t640 t128 closed
switch ds1504 t1498 t286 closed
switch ds614 t608 t64 closed
switch cb1456 t1453 t1454 closed
switch cb941 t938 t939 closed
switch ds1137 t1128 t1134 closed
switch ds1013 t1010 t205 closed
switch cb295 t292 t293 closed
switch ds579 t576 t52 closed
switch ds1202 t1196 t198 closed
switch cb656 t653 t654 closed
switch ds1342 t1333 t1340 closed
switch cb768 t765 t766 closed
switch ds1001 t998 t999 closed
switch cb715 t712 t713 closed
switch d6cb0 t5 t5f0 closed
switch d6cb1 t5 t5f1 closed
switch d82cb0 t81 t81f0 closed
switch d82cb1 t81 t81f1 closed
switch d203cb0 t202 t202f0 closed
switch d203cb1 t202 t202f1 closed
switch d132cb0 t131 t131f0 closed
switch d132cb1 t131 t131f1 closed
switch d218cb0 t217 t217f0 closed
switch d218cb1 t217 t217f1 closed
switch d162cb0 t161 t161f0 closed
switch d162cb1 t161 t161f1 closed
switch d126cb0 t125 t125f0 closed
switch d126cb1 t125 t125f1 closed
switch d120cb0 t119 t119f0 closed
switch d120cb1 t119 t119f1 closed
switch d209cb0 t208 t208f0 closed
switch d209cb1 t208 t208f1 closed
switch d95cb0 t94 t94f0 closed
switch d95cb1 t94 t94f1 closed
switch d144cb0 t143 t143f0 closed
switch d144cb1 t143 t143f1 closed
switch d101cb0 t100 t100f0 closed
switch d101cb1 t100 t100f1 closed
switch d32cb0 t31 t31f0 closed
switch d32cb1 t31 t31f1 closed
switch d38cb0 t37 t37f0 closed
switch d38cb1 t37 t37f1 closed
switch d263cb0 t262 t262f0 closed
switch d263cb1 t262 t262f1 closed
switch d69cb0 t68 t68f0 closed
switch d69cb1 t68 t68f1 closed
switch d60cb0 t59 t59f0 closed
switch d60cb1 t59 t59f1 closed
switch d224cb0 t223 t223f0 closed
switch d224cb1 t223 t223f1 closed
switch d19cb0 t18 t18f0 closed
switch d19cb1 t18 t18f1 closed
switch d190cb0 t189 t189f0 closed
switch d190cb1 t189 t189f1 closed
switch d44cb0 t43 t43f0 closed
switch d44cb1 t43 t43f1 closed
switch d276cb0 t275 t275f0 closed
switch d276cb1 t275 t275f1 closed
switch d184cb0 t183 t183f0 closed
switch d184cb1 t183 t183f1 closed
switch d172cb0 t171 t171f0 closed
switch d172cb1 t171 t171f1 closed
switch d239cb0 t238 t238f0 closed
switch d239cb1 t238 t238f1 closed
switch d114cb0 t113 t113f0 closed
switch d114cb1 t113 t113f1 closed
line d85 t83 t84
transformer d150 t148 t149
line d22 t20 t21
generator d152 t151
load d6 t5
load d82 t81
load d203 t202
transformer d280 t278 t279
load d132 t131
line d57 t55 t56
transformer d176 t174 t175
load d218 t217
load d162 t161
load d126 t125
line d129 t127 t128
line d29 t27 t28
line d47 t45 t46
line d76 t74 t75
line d196 t194 t195
line d92 t90 t91
line d117 t115 t116
transformer d160 t158 t159
line d50 t48 t49
transformer d124 t122 t123
line d35 t33 t34
line d193 t191 t192
transformer d17 t15 t16
load d120 t119
transformer d99 t97 t98
line d242 t240 t241
load d209 t208
line d79 t77 t78
generator d282 t281
load d95 t94
line d107 t105 t106
line d206 t204 t205
line d256 t254 t255
load d144 t143
transformer d112 t110 t111
line d230 t228 t229
line d215 t213 t214
load d101 t100
line d155 t153 t154
line d54 t52 t53
load d32 t31
line d266 t264 t265
load d38 t37
line d63 t61 t62
shunt d146 t145
line d285 t283 t284
load d263 t262
line d26 t24 t25
line d212 t210 t211
load d69 t68
load d60 t59
line d72 t70 t71
load d224 t223
line d181 t179 t180
generator d178 t177
load d19 t18
line d249 t247 t248
load d190 t189
load d44 t43
line d269 t267 t268
line d141 t139 t140
line d66 t64 t65
transformer d10 t8 t9
generator d12 t11
line d288 t286 t287
line d253 t251 t252
shunt d233 t232
load d276 t275
line d227 t225 t226
load d184 t183
line d169 t167 t168
load d172 t171
line d165 t163 t164
transformer d42 t40 t41
transformer d237 t235 t236
load d239 t238
line d260 t258 t259
line d245 t243 t244
transformer d4 t2 t3
transformer d222 t220 t221
transformer d136 t134 t135
line d88 t86 t87
transformer d188 t186 t187
load d114 t113
transformer d274 t272 t273
line d200 t198 t199
generator d138 t137
line d104 t102 t103
load d6f0 t5f0
load d6f1 t5f1
load d82f0 t81f0
load d82f1 t81f1
load d203f0 t202f0
load d203f1 t202f1
load d132f0 t131f0
load d132f1 t131f1
load d218f0 t217f0
load d218f1 t217f1
load d162f0 t161f0
load d162f1 t161f1
load d126f0 t125f0
load d126f1 t125f1
load d120f0 t119f0
load d120f1 t119f1
load d209f0 t208f0
load d209f1 t208f1
load d95f0 t94f0
load d95f1 t94f1
load d144f0 t143f0
load d144f1 t143f1
load d101f0 t100f0
load d101f1 t100f1
load d32f0 t31f0
load d32f1 t31f1
load d38f0 t37f0
load d38f1 t37f1
load d263f0 t262f0
load d263f1 t262f1
load d69f0 t68f0
load d69f1 t68f1
load d60f0 t59f0
load d60f1 t59f1
load d224f0 t223f0
load d224f1 t223f1
load d19f0 t18f0
load d19f1 t18f1
load d190f0 t189f0
load d190f1 t189f1
load d44f0 t43f0
load d44f1 t43f1
load d276f0 t275f0
load d276f1 t275f1
load d184f0 t183f0
load d184f1 t183f1
load d172f0 t171f0
load d172f1 t171f1
load d239f0 t238f0
load d239f1 t238f1
load d114f0 t113f0
load d114f1 t113f1

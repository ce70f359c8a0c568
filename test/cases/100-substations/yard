terminal t814 230
terminal t4061 230
terminal t3779 230
terminal t2995 230
terminal t1315 230
terminal t1986 230
terminal t4723 230
terminal t1165 230
terminal t4231 230
terminal t5409 230
terminal t599 230
terminal t3896 69
terminal t185 230
terminal t3128 230
terminal t4343 69
terminal t2192 230
terminal t515 230
terminal t4890 230
terminal t677 230
terminal t2112 18
terminal t4408 230
terminal t884 69
terminal t639 18
terminal t808 230
terminal t3909 230
terminal t3597 230
terminal t1075 230
terminal t177 69
terminal t3851 230
terminal t4902 230
terminal t5143 230
terminal t1052 230
terminal t2367 230
terminal t1238 230
terminal t5116 69
terminal t4949 230
terminal t2347 230
terminal t1609 230
terminal t888 230
terminal t2101 230
terminal t4776 230
terminal t4760 230
terminal t4357 18
terminal t232 18
terminal t4566 230
terminal t4797 230
terminal t1920 230
terminal t4008 69
terminal t4376 230
terminal t4280 18
terminal t2188 230
terminal t4896 230
terminal t557 230
terminal t5108 230
terminal t2845 230
terminal t2514 230
terminal t2871 230
terminal t1334 230
terminal t2856 230
terminal t3390 230
terminal t139 69
terminal t1749 230
terminal t4535 230
terminal t3935 230
terminal t1823 69
terminal t2280 230
terminal t2489 230
terminal t1457 230
terminal t4946 230
terminal t2439 230
terminal t3767 69
terminal t3629 230
terminal t1596 230
terminal t5182 230
terminal t2501 230
terminal t4261 230
terminal t2888 230
terminal t486 230
terminal t2500 230
terminal t3847 230
terminal t4596 230
terminal t3275 69
terminal t200 230
terminal t4729 230
terminal t2017 230
terminal t1576 230
terminal t4130 69
terminal t1557 230
terminal t5081 18
terminal t162 230
terminal t3094 230
terminal t989 230
terminal t4973 230
terminal t219 230
terminal t2388 230
terminal t13 230
terminal t4220 230
terminal t2474 230
terminal t2590 230
terminal t1846 230
terminal t1389 230
terminal t3071 230
terminal t2918 18
terminal t833 230
terminal t2237 18
terminal t2226 18
terminal t2125 230
terminal t653 230
terminal t5203 230
terminal t3796 230
terminal t1816 69
terminal t1818 69
terminal t443 230
terminal t5524 230
terminal t470 230
terminal t4863 230
terminal t115 230
terminal t2898 69
terminal t2063 230
terminal t221 230
terminal t3535 230
terminal t674 230
terminal t4677 230
terminal t2433 230
terminal t4466 230
terminal t3370 230
terminal t543 230
terminal t2114 18
terminal t254 230
terminal t1003 230
terminal t581 230
terminal t1475 230
terminal t5270 69
terminal t1153 230
terminal t1431 230
terminal t100 230
terminal t5377 18
terminal t1243 230
terminal t296 230
terminal t2244 230
terminal t892 230
terminal t5269 69
terminal t3194 230
terminal t3204 230
terminal t727 69
terminal t4801 230
terminal t4764 69
terminal t700 230
terminal t4721 230
terminal t730 230
terminal t532 230
terminal t435 18
terminal t2123 230
terminal t1865 230
terminal t1405 230
terminal t4900 230
terminal t3197 230
terminal t972 69
terminal t2052 230
terminal t2887 230
terminal t3216 230
terminal t1263 230
terminal t357 230
terminal t123 230
terminal t5057 69
terminal t5463 230
terminal t693 69
terminal t1696 230
terminal t3731 69
terminal t401 69
terminal t2513 230
terminal t601 230
terminal t3507 69
terminal t4395 230
terminal t3671 18
terminal t5157 230
terminal t4131 69
terminal t4935 230
terminal t314 69
terminal t1321 69
terminal t1877 230
terminal t4073 69
terminal t3976 230
terminal t4097 18
terminal t3616 230
terminal t5186 230
terminal t5340 230
terminal t4211 230
terminal t298 230
terminal t1517 230
terminal t3002 230
terminal t338 69
terminal t3701 230
terminal t4498 230
terminal t5434 230
terminal t2069 230
terminal t117 230
terminal t1445 230
terminal t467 230
terminal t2872 230
terminal t775 230
terminal t2825 69
terminal t1046 230
terminal t4576 230
terminal t2254 230
terminal t5233 230
terminal t914 230
terminal t257 230
terminal t2602 69
terminal t2309 230
terminal t3606 230
terminal t437 230
terminal t74 230
terminal t1690 230
terminal t4108 230
terminal t905 230
terminal t1061 230
terminal t3641 230
terminal t849 230
terminal t1602 230
terminal t2738 230
terminal t1283 230
terminal t5209 230
terminal t5329 230
terminal t3168 230
terminal t5096 230
terminal t1376 230
terminal t3262 230
terminal t3404 230
terminal t590 230
terminal t2706 69
terminal t928 230
terminal t192 18
terminal t1387 230
terminal t4522 230
terminal t341 230
terminal t269 230
terminal t967 230
terminal t1022 230
terminal t2664 230
terminal t633 230
terminal t4529 230
terminal t1244 230
terminal t5371 230
terminal t2563 230
terminal t707 69
terminal t713 18
terminal t3725 69
terminal t1945 18
terminal t4748 230
terminal t5126 69
terminal t5467 230
terminal t797 230
terminal t4125 230
terminal t344 230
terminal t964 230
terminal t4033 230
terminal t3611 230
terminal t4505 230
terminal t4791 230
terminal t118 230
terminal t739 230
terminal t1767 230
terminal t1955 230
terminal t5148 230
terminal t2728 230
terminal t706 230
terminal t945 69
terminal t4432 230
terminal t4625 230
terminal t3051 18
terminal t5457 230
terminal t5427 69
terminal t80 230
terminal t5314 230
terminal t4150 18
terminal t2651 230
terminal t1056 69
terminal t996 230
terminal t5360 230
terminal t3951 230
terminal t831 230
terminal t5176 230
terminal t464 230
terminal t953 230
terminal t4154 18
terminal t169 18
terminal t3052 18
terminal t5264 230
terminal t84 230
terminal t1143 230
terminal t194 18
terminal t5323 230
terminal t3565 230
terminal t4504 230
terminal t2482 230
terminal t2860 18
terminal t5295 18
terminal t3584 230
terminal t360 230
terminal t5355 230
terminal t5006 18
terminal t5530 230
terminal t3454 230
terminal t1916 230
terminal t42 230
terminal t2797 230
terminal t1443 230
terminal t4032 230
terminal t4020 230
terminal t960 230
terminal t3907 230
terminal t4335 69
terminal t2806 230
terminal t3134 230
terminal t1798 230
terminal t1633 230
terminal t5095 230
terminal t4132 69
terminal t1290 230
terminal t5228 230
terminal t2796 230
terminal t3547 230
terminal t2035 69
terminal t3230 230
terminal t1610 230
terminal t5301 18
terminal t2036 69
terminal t1458 230
terminal t1322 69
terminal t4337 69
terminal t940 230
terminal t4045 230
terminal t956 230
terminal t1851 230
terminal t500 230
terminal t48 230
terminal t301 230
terminal t5328 230
terminal t4219 230
terminal t87 230
terminal t676 230
terminal t3300 230
terminal t1998 230
terminal t5202 230
terminal t1526 230
terminal t423 230
terminal t643 230
terminal t5290 18
terminal t4096 18
terminal t1135 230
terminal t2042 230
terminal t4792 230
terminal t3305 230
terminal t1275 230
terminal t251 230
terminal t284 230
terminal t1531 230
terminal t3163 230
terminal t547 230
terminal t4666 230
terminal t4195 230
terminal t3886 230
terminal t1382 230
terminal t4612 230
terminal t1648 230
terminal t2799 230
terminal t1225 230
terminal t5067 69
terminal t1499 230
terminal t1128 230
terminal t3869 18
terminal t2966 69
terminal t2426 230
terminal t3463 230
terminal t4593 230
terminal t3797 230
terminal t281 230
terminal t2361 230
terminal t3448 230
terminal t292 230
terminal t626 230
terminal t5127 69
terminal t3719 230
terminal t2432 230
terminal t5075 18
terminal t2090 230
terminal t4292 230
terminal t1476 230
terminal t4510 230
terminal t4129 69
terminal t2798 230
terminal t2045 230
terminal t452 230
terminal t197 230
terminal t1479 230
terminal t4803 230
terminal t4664 230
terminal t1345 230
terminal t1161 230
terminal t1524 230
terminal t2987 230
terminal t379 230
terminal t2243 230
terminal t2418 230
terminal t3559 230
terminal t4250 230
terminal t5227 230
terminal t2362 230
terminal t5249 230
terminal t2830 69
terminal t4714 230
terminal t1316 230
terminal t3837 230
terminal t3398 230
terminal t839 69
terminal t26 230
terminal t2336 230
terminal t1819 69
terminal t5435 230
terminal t904 230
terminal t451 230
terminal t3336 230
terminal t1498 230
terminal t417 69
terminal t2626 230
terminal t1114 230
terminal t4362 18
terminal t4871 230
terminal t4200 230
terminal t947 69
terminal t3996 230
terminal t4289 230
terminal t383 230
terminal t5390 230
terminal t1302 230
terminal t5277 69
terminal t562 230
terminal t5045 230
terminal t5139 230
terminal t763 230
terminal t1883 230
terminal t312 69
terminal t4967 230
terminal t2343 230
terminal t3826 230
terminal t5 230
terminal t1991 230
terminal t3943 230
terminal t1042 230
terminal t782 230
terminal t5155 230
terminal t352 230
terminal t3832 230
terminal t5512 69
terminal t3480 230
terminal t4781 230
terminal t2448 230
terminal t3525 230
terminal t614 230
terminal t2044 230
terminal t191 230
terminal t3375 230
terminal t3232 230
terminal t2420 230
terminal t999 230
terminal t3488 230
terminal t4212 230
terminal t1073 230
terminal t1370 230
terminal t3712 230
terminal t3846 230
terminal t1652 230
terminal t3743 230
terminal t4440 230
terminal t2472 230
terminal t244 230
terminal t3836 230
terminal t5162 230
terminal t5181 230
terminal t4941 230
terminal t541 69
terminal t1350 230
terminal t1805 230
terminal t328 230
terminal t311 230
terminal t1757 230
terminal t3647 230
terminal t1363 230
terminal t5466 230
terminal t3684 230
terminal t1974 230
terminal t3665 69
terminal t2910 69
terminal t3508 69
terminal t931 69
terminal t5024 230
terminal t4528 230
terminal t3576 230
terminal t638 230
terminal t1614 230
terminal t5392 230
terminal t386 230
terminal t3170 230
terminal t103 230
terminal t5039 230
terminal t4570 230
terminal t3646 230
terminal t3672 18
terminal t1480 230
terminal t4546 69
terminal t2607 69
terminal t2531 230
terminal t2321 230
terminal t4883 230
terminal t939 230
terminal t4 230
terminal t4003 230
terminal t1096 230
terminal t5389 230
terminal t1327 69
terminal t4312 230
terminal t3301 230
terminal t5386 230
terminal t3820 18
terminal t5370 230
terminal t1709 230
terminal t3095 230
terminal t210 230
terminal t2488 230
terminal t1533 230
terminal t656 230
terminal t4176 230
terminal t242 230
terminal t4728 230
terminal t2543 230
terminal t5061 69
terminal t3279 69
terminal t1730 230
terminal t2791 230
terminal t4142 69
terminal t3295 230
terminal t3389 230
terminal t715 18
terminal t1095 230
terminal t4396 230
terminal t5107 230
terminal t1532 230
terminal t3858 18
terminal t3039 230
terminal t699 230
terminal t4921 230
terminal t5254 230
terminal t4849 69
terminal t2992 230
terminal t3082 230
terminal t3870 18
terminal t222 230
terminal t2203 230
terminal t2892 230
terminal t2658 230
terminal t584 230
terminal t1048 230
terminal t535 230
terminal t2763 230
terminal t1 230
terminal t3171 230
terminal t863 230
terminal t188 230
terminal t4114 230
terminal t3475 69
terminal t3231 230
terminal t1926 230
terminal t4300 230
terminal t622 69
terminal t3222 230
terminal t2882 230
terminal t1691 230
terminal t1505 230
terminal t1451 230
terminal t3193 230
terminal t1024 230
terminal t5222 230
terminal t5040 230
terminal t1555 230
terminal t95 230
terminal t2954 230
terminal t2905 69
terminal t278 230
terminal t794 230
terminal t2495 230
terminal t3501 69
terminal t5350 230
terminal t1109 230
terminal t71 230
terminal t182 230
terminal t3481 230
terminal t2183 230
terminal t4311 230
terminal t4348 69
terminal t4657 230
terminal t459 230
terminal t2935 230
terminal t1744 230
terminal t3249 230
terminal t203 230
terminal t225 230
terminal t4232 230
terminal t489 69
terminal t5288 18
terminal t2348 230
terminal t2231 18
terminal t4375 230
terminal t4715 230
terminal t5244 230
terminal t4493 230
terminal t1896 69
terminal t3760 230
terminal t5397 230
terminal t1231 230
terminal t4137 69
terminal t2936 230
terminal t2751 230
terminal t5432 230
terminal t2354 230
terminal t1381 230
terminal t3876 230
terminal t754 18
terminal t868 230
terminal t4928 230
terminal t3014 230
terminal t3362 230
terminal t3520 230
terminal t3695 230
terminal t1031 230
terminal t3519 230
terminal t5410 230
terminal t491 230
terminal t3958 230
terminal t2846 230
terminal t2088 230
terminal t3273 69
terminal t1089 230
terminal t4450 69
terminal t2182 230
terminal t4317 230
terminal t986 230
terminal t4206 230
terminal t271 230
terminal t1786 230
terminal t2526 230
terminal t3280 69
terminal t3683 230
terminal t785 69
terminal t4650 69
terminal t4836 230
terminal t22 230
terminal t1297 230
terminal t1999 230
terminal t2644 230
terminal t778 230
terminal t813 230
terminal t184 230
terminal t857 230
terminal t1121 230
terminal t4225 230
terminal t3291 230
terminal t4567 230
terminal t1017 18
terminal t3604 230
terminal t2744 230
terminal t4636 69
terminal t842 230
terminal t1206 230
terminal t4065 230
terminal t1656 230
terminal t661 230
terminal t2834 230
terminal t2650 230
terminal t4980 230
terminal t3585 230
terminal t4415 230
terminal t4824 230
terminal t2560 230
terminal t3609 230
terminal t598 230
terminal t132 230
terminal t462 230
terminal t4600 230
terminal t2143 230
terminal t5458 230
terminal t1615 230
terminal t3469 69
terminal t3257 230
terminal t5501 230
terminal t4306 230
terminal t4818 230
terminal t2805 230
terminal t4517 230
terminal t4914 230
terminal t3991 230
terminal t3458 230
terminal t2107 230
terminal t121 230
terminal t3803 230
terminal t2076 230
terminal t3495 230
terminal t3678 18
terminal t4155 18
terminal t4194 230
terminal t4201 230
terminal t1182 230
terminal t4022 230
terminal t4915 230
terminal t651 18
terminal t3881 230
terminal t1642 230
terminal t4864 230
terminal t1768 230
terminal t4695 230
terminal t2108 230
terminal t977 230
terminal t852 69
terminal t760 230
terminal t4685 230
terminal t293 230
terminal t474 230
terminal t703 230
terminal t1756 230
terminal t3114 230
terminal t4293 230
terminal t1921 230
terminal t4294 230
terminal t2713 69
terminal t3864 18
terminal t816 230
terminal t5421 69
terminal t3949 230
terminal t263 230
terminal t325 230
terminal t571 230
terminal t4163 230
terminal t4255 230
terminal t2136 230
terminal t4019 230
terminal t3777 230
terminal t4389 230
terminal t4843 69
terminal t3001 230
terminal t1407 230
terminal t5068 69
terminal t389 18
terminal t2419 230
terminal t216 230
terminal t2152 230
terminal t3552 230
terminal t4710 230
terminal t3351 230
terminal t1102 230
terminal t608 230
terminal t1142 230
terminal t2399 230
terminal t124 230
terminal t1685 230
terminal t673 230
terminal t630 230
terminal t3382 230
terminal t4569 230
terminal t4882 230
terminal t2285 230
terminal t3063 230
terminal t2176 230
terminal t1504 230
terminal t3427 230
terminal t1953 230
terminal t827 230
terminal t820 230
terminal t667 230
terminal t3544 230
terminal t1858 230
terminal t1462 69
terminal t2389 230
terminal t5519 230
terminal t554 69
terminal t2380 230
terminal t4213 230
terminal t733 18
terminal t4933 230
terminal t4696 230
terminal t2330 230
terminal t4015 69
terminal t1148 230
terminal t3386 230
terminal t395 230
terminal t5302 18
terminal t2688 230
terminal t4070 69
terminal t2714 69
terminal t3357 230
terminal t5365 230
terminal t1864 230
terminal t2000 230
terminal t2595 230
terminal t2720 69
terminal t2025 69
terminal t1049 230
terminal t3831 230
terminal t2967 69
terminal t2916 18
terminal t5382 18
terminal t2769 69
terminal t4457 230
terminal t213 230
terminal t3064 230
terminal t1981 230
terminal t5276 69
terminal t3332 230
terminal t302 69
terminal t3337 230
terminal t3415 230
terminal t483 230
terminal t3057 18
terminal t2779 230
terminal t1562 230
terminal t505 230
terminal t4548 69
terminal t2335 230
terminal t4511 230
terminal t4665 230
terminal t5478 230
terminal t1296 230
terminal t2454 230
terminal t4083 69
terminal t2494 230
terminal t1013 230
terminal t2326 230
terminal t3381 230
terminal t1661 230
terminal t1040 230
terminal t4656 230
terminal t3773 69
terminal t2467 230
terminal t5133 230
terminal t721 230
terminal t1055 230
terminal t764 69
terminal t873 230
terminal t1414 230
terminal t3964 230
terminal t3543 230
terminal t918 230
terminal t3453 230
terminal t5339 230
terminal t3659 69
terminal t5086 18
terminal t4368 18
terminal t961 230
terminal t1468 69
terminal t4947 230
terminal t3924 230
terminal t4955 230
terminal t3479 230
terminal t1717 230
terminal t304 69
terminal t3948 230
terminal t306 230
terminal t5518 230
terminal t2022 69
terminal t4782 230
terminal t4759 230
terminal t2303 230
terminal t147 230
terminal t5354 230
terminal t2930 18
terminal t4084 69
terminal t3583 230
terminal t518 230
terminal t817 230
terminal t978 18
terminal t3112 230
terminal t788 230
terminal t724 230
terminal t2727 230
terminal t2768 69
terminal t1168 230
terminal t1838 230
terminal t1724 230
terminal t4394 230
terminal t5366 230
terminal t2532 230
terminal t2476 230
terminal t3355 230
terminal t1668 230
terminal t2387 230
terminal t2507 230
terminal t1719 230
terminal t3397 230
terminal t307 230
terminal t1006 230
terminal t1205 230
terminal t3790 230
terminal t1028 230
terminal t1889 230
terminal t10 230
terminal t611 69
terminal t329 230
terminal t77 230
terminal t757 230
terminal t2259 230
terminal t2790 230
terminal t5074 18
terminal t289 230
terminal t4091 18
terminal t2800 230
terminal t2077 230
terminal t4811 230
terminal t44 230
terminal t3957 230
terminal t1426 230
terminal t4734 230
terminal t2150 230
terminal t4373 230
terminal t433 18
terminal t1748 230
terminal t4324 230
terminal t2583 230
terminal t3403 230
terminal t2113 18
terminal t5259 230
terminal t644 230
terminal t4214 230
terminal t2911 69
terminal t4355 18
terminal t5062 69
terminal t5025 230
terminal t2208 230
terminal t4077 69
terminal t5226 230
terminal t4456 230
terminal t531 230
terminal t36 230
terminal t3902 69
terminal t65 69
terminal t4170 230
terminal t157 69
terminal t3950 230
terminal t934 230
terminal t4805 230
terminal t2277 230
terminal t1711 230
terminal t1743 230
terminal t3570 230
terminal t1310 230
terminal t902 230
terminal t1344 230
terminal t4115 230
terminal t4148 18
terminal t4207 230
terminal t2739 230
terminal t1667 230
terminal t5164 230
terminal t766 69
terminal t712 230
terminal t5507 69
terminal t4281 18
terminal t150 230
terminal t5115 69
terminal t3730 69
terminal t2441 230
terminal t2596 230
terminal t4149 18
terminal t983 230
terminal t3673 18
terminal t2213 230
terminal t2406 230
terminal t2278 230
terminal t47 230
terminal t495 230
terminal t546 230
terminal t3422 230
terminal t4559 69
terminal t957 230
terminal t53 230
terminal t735 230
terminal t4060 230
terminal t935 18
terminal t466 230
terminal t1469 69
terminal t850 69
terminal t1438 230
terminal t596 230
terminal t3020 230
terminal t4901 230
terminal t2622 230
terminal t2955 230
terminal t3694 230
terminal t3409 230
terminal t5422 69
terminal t3268 230
terminal t5464 230
terminal t4414 230
terminal t1134 230
terminal t1731 230
terminal t4187 230
terminal t70 230
terminal t1339 230
terminal t2449 230
terminal t4434 230
terminal t172 230
terminal t980 18
terminal t3857 18
terminal t5214 230
terminal t3317 230
terminal t3387 230
terminal t1987 230
terminal t1550 230
terminal t1274 230
terminal t1219 230
terminal t3210 230
terminal t1876 230
terminal t3015 230
terminal t1544 230
terminal t5491 230
terminal t3156 230
terminal t4844 69
terminal t3903 69
terminal t3598 230
terminal t287 230
terminal t3898 69
terminal t691 69
terminal t405 18
terminal t1525 230
terminal t874 230
terminal t1569 230
terminal t1425 230
terminal t3101 230
terminal t994 230
terminal t1839 230
terminal t3688 230
terminal t2443 230
terminal t1477 230
terminal t4516 230
terminal t2181 230
terminal t5017 18
terminal t1338 230
terminal t5403 230
terminal t4027 230
terminal t2356 230
terminal t1655 230
terminal t410 230
terminal t5338 230
terminal t4444 69
terminal t5054 69
terminal t2253 230
terminal t3700 230
terminal t4954 230
terminal t2817 230
terminal t577 230
terminal t57 230
terminal t1077 230
terminal t1647 230
terminal t4066 230
terminal t3338 230
terminal t2018 230
terminal t3315 230
terminal t5291 18
terminal t4182 230
terminal t621 230
terminal t4658 230
terminal t731 18
terminal t2962 69
terminal t5255 230
terminal t2197 230
terminal t1155 230
terminal t4318 230
terminal t2394 230
terminal t3738 230
terminal t2569 230
terminal t3916 230
terminal t1037 230
terminal t5030 230
terminal t1679 230
terminal t502 230
terminal t3666 69
terminal t4072 69
terminal t5156 230
terminal t2929 18
terminal t1674 230
terminal t4876 230
terminal t1616 230
terminal t5023 230
terminal t2873 230
terminal t3513 69
terminal t3319 230
terminal t3917 230
terminal t2342 230
terminal t4383 230
terminal t2581 230
terminal t4427 230
terminal t509 230
terminal t4349 69
terminal t4999 230
terminal t4002 230
terminal t336 69
terminal t1067 230
terminal t1951 230
terminal t2981 230
terminal t2245 230
terminal t4390 230
terminal t1653 230
terminal t1563 230
terminal t3135 230
terminal t1406 230
terminal t1068 230
terminal t2327 230
terminal t31 69
terminal t3162 230
terminal t4492 230
terminal t997 230
terminal t2302 230
terminal t2193 230
terminal t4238 230
terminal t1256 230
terminal t3687 230
terminal t62 230
terminal t237 230
terminal t3127 230
terminal t858 230
terminal t35 230
terminal t2260 230
terminal t5484 230
terminal t3622 230
terminal t870 230
terminal t107 230
terminal t1829 69
terminal t98 230
terminal t517 230
terminal t746 230
terminal t3617 230
terminal t740 230
terminal t3290 230
terminal t944 230
terminal t438 230
terminal t4940 230
terminal t1884 230
terminal t1232 230
terminal t4869 230
terminal t3607 230
terminal t2614 69
terminal t5240 230
terminal t39 230
terminal t3237 230
terminal t181 230
terminal t1101 230
terminal t3065 230
terminal t3421 230
terminal t1007 230
terminal t4471 230
terminal t1133 230
terminal t3586 230
terminal t822 230
terminal t3892 230
terminal t929 69
terminal t58 230
terminal t736 230
terminal t419 230
terminal t2308 230
terminal t1787 230
terminal t5049 230
terminal t641 18
terminal t38 230
terminal t1914 230
terminal t2381 230
terminal t4830 230
terminal t2224 18
terminal t3726 69
terminal t883 230
terminal t5495 230
terminal t260 230
terminal t316 230
terminal t1332 230
terminal t1856 230
terminal t2899 69
terminal t4010 69
terminal t844 230
terminal t4966 230
terminal t432 230
terminal t5073 18
terminal t4090 18
terminal t3113 230
terminal t146 230
terminal t3737 230
terminal t811 69
terminal t1568 230
terminal t5175 230
terminal t280 230
terminal t2368 230
terminal t3736 230
terminal t3198 230
terminal t777 230
terminal t1628 230
terminal t2700 230
terminal t2670 230
terminal t4488 230
terminal t921 230
terminal t4923 230
terminal t880 230
terminal t966 230
terminal t2023 69
terminal t17 230
terminal t5345 230
terminal t1167 230
terminal t1268 230
terminal t3929 230
terminal t1186 230
terminal t1207 230
terminal t2877 230
terminal t2949 230
terminal t889 230
terminal t4753 230
terminal t2632 230
terminal t2236 18
terminal t1424 230
terminal t654 230
terminal t1284 230
terminal t1433 230
terminal t1972 230
terminal t2290 230
terminal t343 230
terminal t4908 230
terminal t1419 230
terminal t1188 230
terminal t3423 230
terminal t4477 230
terminal t277 230
terminal t2919 18
terminal t4841 69
terminal t1388 230
terminal t3706 230
terminal t3814 18
terminal t317 230
terminal t2683 230
terminal t149 230
terminal t954 230
terminal t5324 230
terminal t2601 69
terminal t4766 69
terminal t3261 230
terminal t1523 230
terminal t3350 230
terminal t4428 230
terminal t891 230
terminal t2071 230
terminal t1594 230
terminal t3251 230
terminal t3391 230
terminal t2508 230
terminal t2762 230
terminal t106 230
terminal t2836 230
terminal t1662 230
terminal t320 230
terminal t529 230
terminal t1083 230
terminal t358 230
terminal t2942 230
terminal t3437 230
terminal t1492 230
terminal t4216 230
terminal t2408 230
terminal t3388 230
terminal t5215 230
terminal t3749 230
terminal t2407 230
terminal t5197 230
terminal t4595 230
terminal t3122 230
terminal t2151 230
terminal t1009 230
terminal t3545 230
terminal t3238 230
terminal t2011 230
terminal t4697 230
terminal t5307 230
terminal t3088 230
terminal t5149 230
terminal t1775 230
terminal t3494 230
terminal t4162 230
terminal t1122 230
terminal t4199 230
terminal t487 69
terminal t4323 230
terminal t539 69
terminal t1629 230
terminal t2725 230
terminal t90 230
terminal t5153 230
terminal t2373 230
terminal t3571 230
terminal t1792 230
terminal t4014 69
terminal t2770 69
terminal t2571 230
terminal t3685 230
terminal t2095 230
terminal t680 230
terminal t3815 18
terminal t2473 230
terminal t2070 230
terminal t924 230
terminal t950 230
terminal t4742 230
terminal t3707 230
terminal t2187 230
terminal t772 18
terminal t3175 230
terminal t2719 69
terminal t1141 230
terminal t4831 230
terminal t4777 230
terminal t4630 230
terminal t4644 69
terminal t4691 230
terminal t2279 230
terminal t1908 69
terminal t1551 230
terminal t131 230
terminal t1543 230
terminal t2780 230
terminal t3464 230
terminal t3742 230
terminal t1120 230
terminal t1002 230
terminal t1214 230
terminal t1979 230
terminal t8 230
terminal t2654 230
terminal t5529 230
terminal t4275 18
terminal t1545 230
terminal t2209 230
terminal t593 18
terminal t985 230
terminal t3224 230
terminal t2974 230
terminal t3045 18
terminal t1857 230
terminal t3443 230
terminal t5018 18
terminal t4439 230
terminal t876 230
terminal t864 230
terminal t4356 18
terminal t4771 69
terminal t5404 230
terminal t5465 230
terminal t3296 230
terminal t1702 230
terminal t1774 230
terminal t2781 230
terminal t127 230
terminal t824 230
terminal t709 69
terminal t259 230
terminal t4582 230
terminal t1737 230
terminal t4256 230
terminal t4575 230
terminal t3034 230
terminal t3274 69
terminal t3459 230
terminal t215 230
terminal t1010 230
terminal t2577 230
terminal t5188 230
terminal t949 230
terminal t2483 230
terminal t1094 230
terminal t4487 230
terminal t5296 18
terminal t4401 230
terminal t4716 230
terminal t4607 230
terminal t1412 230
terminal t5034 230
terminal t3660 69
terminal t836 230
terminal t5000 230
terminal t572 230
terminal t3780 230
terminal t617 230
terminal t770 18
terminal t1181 230
terminal t5005 18
terminal t2379 230
terminal t3416 230
terminal t161 230
terminal t5076 18
terminal t2676 230
terminal t209 230
terminal t4367 18
terminal t718 230
terminal t166 230
terminal t2986 230
terminal t4638 69
terminal t1369 230
terminal t5239 230
terminal t2102 230
terminal t4168 230
terminal t4812 230
terminal t1863 230
terminal t2461 230
terminal t3027 230
terminal t4690 230
terminal t3910 230
terminal t5349 230
terminal t4934 230
terminal t5120 69
terminal t371 230
terminal t429 230
terminal t1641 230
terminal t2427 230
terminal t81 230
terminal t3044 18
terminal t3345 230
terminal t1016 230
terminal t2829 69
terminal t45 230
terminal t1082 230
terminal t1933 18
terminal t5132 230
terminal t2707 69
terminal t3209 230
terminal t774 230
terminal t4288 230
terminal t5479 230
terminal t479 230
terminal t3541 230
terminal t4854 69
terminal t5216 230
terminal t2442 230
terminal t1967 230
terminal t3564 230
terminal t143 230
terminal t3603 230
terminal t3640 230
terminal t2119 18
terminal t407 18
terminal t4413 230
terminal t4026 230
terminal t4136 69
terminal t1201 230
terminal t991 230
terminal t3897 69
terminal t445 230
terminal t2081 230
terminal t563 230
terminal t240 230
terminal t67 230
terminal t1187 230
terminal t845 230
terminal t2745 230
terminal t5144 230
terminal t4050 230
terminal t2582 230
terminal t2400 230
terminal t3013 230
terminal t1697 230
terminal t3046 18
terminal t2923 18
terminal t1622 230
terminal t2883 230
terminal t2158 230
terminal t4549 69
terminal t696 230
terminal t2551 69
terminal t3447 230
terminal t1136 230
terminal t1897 69
terminal t4974 230
terminal t4907 230
terminal t4215 230
terminal t2177 230
terminal t3223 230
terminal t207 230
terminal t2272 230
terminal t4175 230
terminal t3325 230
terminal t4055 230
terminal t1025 230
terminal t841 230
terminal t3318 230
terminal t4455 230
terminal t5452 230
terminal t1058 69
terminal t110 230
terminal t3891 230
terminal t4985 230
terminal t153 230
terminal t2733 230
terminal t1595 230
terminal t1149 230
terminal t4056 230
terminal t1769 230
terminal t2466 230
terminal t3908 230
terminal t4560 69
terminal t2051 230
terminal t1193 230
terminal t5446 230
terminal t896 230
terminal t1782 230
terminal t2170 230
terminal t14 230
terminal t332 230
terminal t2556 69
terminal t4987 230
terminal t3033 230
terminal t425 230
terminal t752 18
terminal t3582 230
terminal t1420 230
terminal t4188 230
terminal t398 230
terminal t4861 230
terminal t3070 230
terminal t4102 18
terminal t4354 18
terminal t809 69
terminal t3376 230
terminal t448 230
terminal t1817 69
terminal t3689 230
terminal t4704 230
terminal t4119 230
terminal t1538 230
terminal t3577 230
terminal t923 230
terminal t1677 230
terminal t2329 230
terminal t2603 69
terminal t2811 230
terminal t3500 69
terminal t4382 230
terminal t2961 69
terminal t2297 230
terminal t492 230
terminal t367 230
terminal t2118 18
terminal t2608 69
terminal t2328 230
terminal t1968 230
terminal t349 230
terminal t1780 230
terminal t2550 69
terminal t3326 230
terminal t256 230
terminal t2030 69
terminal t4547 69
terminal t3754 230
terminal t1980 230
terminal t94 230
terminal t1103 230
terminal t4802 230
terminal t4962 230
terminal t5154 230
terminal t73 230
terminal t568 230
terminal t5505 69
terminal t4848 69
terminal t2795 230
terminal t3969 230
terminal t4993 230
terminal t5101 230
terminal t1398 230
terminal t228 230
terminal t4478 230
terminal t4472 230
terminal t2223 18
terminal t5080 18
terminal t494 230
terminal t1895 69
terminal t2142 230
terminal t179 69
terminal t4160 230
terminal t2525 230
terminal t1362 230
terminal t1703 230
terminal t1511 230
terminal t2893 230
terminal t3432 230
terminal t3058 18
terminal t899 230
terminal t5195 230
terminal t1708 230
terminal t1064 230
terminal t1779 230
terminal t167 18
terminal t30 230
terminal t2242 230
terminal t657 230
terminal t4161 230
terminal t361 230
terminal t2438 230
terminal t1830 69
terminal t2671 230
terminal t3489 230
terminal t1907 69
terminal t1603 230
terminal t3859 18
terminal t3608 230
terminal t3686 230
terminal t5376 18
terminal t910 18
terminal t4994 230
terminal t4855 69
terminal t5102 230
terminal t790 230
terminal t2349 230
terminal t4747 230
terminal t5207 230
terminal t1684 230
terminal t4330 230
terminal t4860 230
terminal t5170 230
terminal t2835 230
terminal t1493 230
terminal t4676 230
terminal t3652 69
terminal t1071 230
terminal t2924 18
terminal t2029 69
terminal t2855 230
terminal t3136 230
terminal t3748 230
terminal t2477 230
terminal t3176 230
terminal t3997 230
terminal t4709 230
terminal t1309 230
terminal t5517 230
terminal t5190 230
terminal t3428 230
terminal t4169 230
terminal t3791 230
terminal t272 230
terminal t4594 230
terminal t2202 230
terminal t1019 18
terminal t4754 230
terminal t5308 230
terminal t3066 230
terminal t3196 230
terminal t20 230
terminal t3546 230
terminal t3032 230
terminal t4287 230
terminal t4703 230
terminal t3181 230
terminal t756 230
terminal t5087 18
terminal t2246 230
terminal t5391 230
terminal t1993 230
terminal t4881 230
terminal t4482 230
terminal t1393 230
terminal t4956 230
terminal t4541 230
terminal t525 230
terminal t3133 230
terminal t5272 69
terminal t5516 230
terminal t4672 230
terminal t2425 230
terminal t1962 230
terminal t4810 230
terminal t511 230
terminal t340 230
terminal t5029 230
terminal t4961 230
terminal t4226 230
terminal t3956 230
terminal t2096 230
terminal t3047 18
terminal t898 230
terminal t867 230
terminal t4009 69
terminal t3468 69
terminal t1439 230
terminal t78 230
terminal t522 230
terminal t5238 230
terminal t1239 230
terminal t2993 230
terminal t3100 230
terminal t3778 230
terminal t3536 230
terminal t2627 230
terminal t4945 230
terminal t512 230
terminal t1781 230
terminal t498 230
terminal t2218 230
terminal t5265 230
terminal t5428 69
terminal t458 230
terminal t560 230
terminal t613 230
terminal t2291 230
terminal t4740 230
terminal t605 230
terminal t4237 230
terminal t801 230
terminal t1060 230
terminal t2219 230
terminal t3089 230
terminal t2786 230
terminal t2320 230
terminal t1281 230
terminal t5114 69
terminal t1522 230
terminal t551 230
terminal t4889 230
terminal t3344 230
terminal t685 230
terminal t3653 69
terminal t3244 230
terminal t3521 230
terminal t4291 230
terminal t426 230
terminal t585 69
terminal t1673 230
terminal t3802 230
terminal t353 69
terminal t1404 230
terminal t4462 230
terminal t16 230
terminal t1793 230
terminal t4143 69
terminal t1132 230
terminal t4870 230
terminal t783 69
terminal t4624 230
terminal t1255 230
terminal t2653 230
terminal t3677 18
terminal t250 230
terminal t4752 230
terminal t5415 230
terminal t3755 230
terminal t4361 18
terminal t3470 69
terminal t3483 230
terminal t4948 230
terminal t1403 230
terminal t2850 230
terminal t1581 230
terminal t4451 69
terminal t670 230
terminal t3442 230
terminal t2937 230
terminal t4587 230
terminal t3076 230
terminal t4262 230
terminal t1224 230
terminal t860 230
terminal t1108 230
terminal t3827 230
terminal t4092 18
terminal t803 230
terminal t1675 230
terminal t2897 69
terminal t2576 230
terminal t2600 69
terminal t1452 230
terminal t1444 230
terminal t1371 230
terminal t5451 230
terminal t1725 230
terminal t1291 230
terminal t234 18
terminal t3374 230
terminal t2694 230
terminal t1257 230
terminal t3474 69
terminal t196 230
terminal t937 18
terminal t2570 230
terminal t3852 230
terminal t769 230
terminal t4078 69
terminal t4888 230
terminal t635 230
terminal t837 69
terminal t4476 230
terminal t3977 230
terminal t1604 230
terminal t3040 230
terminal t2041 230
terminal t1269 230
terminal t1934 18
terminal t3558 230
terminal t2562 230
terminal t2413 230
terminal t4110 230
terminal t4021 230
terminal t3203 230
terminal t4553 69
terminal t4684 230
terminal t2395 230
terminal t2973 230
terminal t2083 230
terminal t3682 230
terminal t1233 230
terminal t1245 230
terminal t5472 230
terminal t4420 230
terminal t4270 18
terminal t404 230
terminal t1915 230
terminal t587 69
terminal t4038 230
terminal t686 230
terminal t2062 230
terminal t380 230
terminal t4733 230
terminal t5423 69
terminal t3343 230
terminal t3808 230
terminal t1220 230
terminal t1574 230
terminal t4829 230
terminal t2812 230
terminal t1169 230
terminal t4877 230
terminal t4124 230
terminal t1166 230
terminal t4181 230
terminal t3169 230
terminal t5318 230
terminal t4269 18
terminal t54 230
terminal t5333 230
terminal t1070 230
terminal t1258 230
terminal t2401 230
terminal t1516 230
terminal t578 230
terminal t1890 230
terminal t199 230
terminal t1750 230
terminal t391 230
terminal t4702 230
terminal t4534 230
terminal t595 230
terminal t3937 230
terminal t2841 230
terminal t1894 69
terminal t3983 230
terminal t828 230
terminal t3610 230
terminal t3502 69
terminal t861 230
terminal t742 230
terminal t2652 230
terminal t4268 18
terminal t1399 230
terminal t556 230
terminal t1251 230
terminal t569 230
terminal t2137 230
terminal t2006 230
terminal t3841 230
terminal t4981 230
terminal t2657 230
terminal t3988 230
terminal t3968 230
terminal t1762 230
terminal t4775 230
terminal t2314 230
terminal t1640 230
terminal t627 230
terminal t364 230
terminal t4929 230
terminal t1308 230
terminal t5361 230
terminal t1676 230
terminal t1063 230
terminal t1961 230
terminal t3316 230
terminal t4786 230
terminal t1577 230
terminal t387 18
terminal t3310 230
terminal t3990 230
terminal t1326 69
terminal t4499 230
terminal t1250 230
terminal t3809 230
terminal t4817 230
terminal t5245 230
terminal t2355 230
terminal t4180 230
terminal t5035 230
terminal t2948 230
terminal t3553 230
terminal t231 230
terminal t4618 230
terminal t104 230
terminal t4217 230
terminal t3942 230
terminal t5523 230
terminal t1043 230
terminal t2588 230
terminal t3768 69
terminal t4461 230
terminal t5344 230
terminal t3449 230
terminal t1394 230
terminal t4975 230
terminal t1115 230
terminal t1587 230
terminal t4837 230
terminal t5113 69
terminal t5163 230
terminal t4822 230
terminal t2537 230
terminal t138 230
terminal t2564 230
terminal t3825 230
terminal t2214 230
terminal t5319 230
terminal t4735 230
terminal t695 230
terminal t1621 230
terminal t1844 230
terminal t524 230
terminal t1575 230
terminal t2296 230
terminal t4631 230
terminal t409 230
terminal t3195 230
terminal t323 230
terminal t204 230
terminal t791 230
terminal t3735 230
terminal t1463 69
terminal t4483 230
terminal t2271 230
terminal t3634 230
terminal t1871 230
terminal t5050 230
terminal t3987 230
terminal t2682 230
terminal t4683 230
terminal t3256 230
terminal t2171 230
terminal t4433 230
terminal t4613 230
terminal t1539 230
terminal t1755 230
terminal t454 230
terminal t1351 230
terminal t3623 230
terminal t25 230
terminal t2996 230
terminal t4913 230
terminal t2960 69
terminal t1076 230
terminal t793 230
terminal t3503 69
terminal t3772 69
terminal t2561 230
terminal t1200 230
terminal t5486 230
terminal t2148 230
terminal t2665 230
terminal t2207 230
terminal t649 18
terminal t1212 230
terminal t5260 230
terminal t2159 230
terminal t4765 69
terminal t1960 230
terminal t1763 230
terminal t3121 230
terminal t4916 230
terminal t4446 69
terminal t1195 230
terminal t2248 230
terminal t5388 230
terminal t5283 69
terminal t4103 18
terminal t3591 230
terminal t690 230
terminal t503 230
terminal t4722 230
terminal t648 230
terminal t5187 230
terminal t1000 230
terminal t1226 230
terminal t471 230
terminal t1952 230
terminal t5169 230
terminal t798 230
terminal t2157 230
terminal t5387 230
terminal t4554 69
terminal t1845 230
terminal t224 230
terminal t2645 230
terminal t3936 230
terminal t3970 230
terminal t895 230
terminal t2475 230
terminal t33 69
terminal t2010 230
terminal t2064 230
terminal t2440 230
terminal t664 69
terminal t3605 230
terminal t4377 230
terminal t1333 230
terminal t2437 230
terminal t1464 69
terminal t4299 230
terminal t171 230
terminal t3724 69
terminal t4189 230
terminal t1837 230
terminal t514 230
terminal t616 230
terminal t748 230
terminal t5004 18
terminal t3911 230
terminal t3364 230
terminal t1836 230
terminal t335 230
terminal t3816 18
terminal t1174 230
terminal t2337 230
terminal t2900 69
terminal t2818 230
terminal t3022 230
terminal t909 230
terminal t3930 230
terminal t3115 230
terminal t3263 230
terminal t392 230
terminal t3311 230
terminal t5473 230
terminal t4051 230
terminal t3433 230
terminal t101 230
terminal t3542 230
terminal t4497 230
terminal t1356 230
terminal t2866 18
terminal t4374 230
terminal t4249 230
terminal t290 230
terminal t538 230
terminal t602 230
terminal t2089 230
terminal t286 230
terminal t2043 230
terminal t4342 69
terminal t5092 230
terminal t4039 230
terminal t3526 230
terminal t1558 230
terminal t3151 230
terminal t3540 230
terminal t725 69
terminal t3106 230
terminal t1090 230
terminal t2823 69
terminal t1375 230
terminal t2169 230
terminal t2414 230
terminal t5496 230
terminal t3150 230
terminal t2382 230
terminal t1799 230
terminal t3863 18
terminal t3875 230
terminal t5055 69
terminal t368 230
terminal t2503 230
terminal t4804 230
terminal t2549 69
terminal t91 230
terminal t3718 230
terminal t4403 230
terminal t2655 230
terminal t2131 230
terminal t2230 18
terminal t2726 230
terminal t1882 230
terminal t2867 18
terminal t1450 230
terminal t144 230
terminal t2824 69
terminal t5094 230
terminal t2225 18
terminal t544 230
terminal t3713 230
terminal t2971 230
terminal t4338 69
terminal t5012 18
terminal t2775 69
terminal t2709 69
terminal t2785 230
terminal t4639 69
terminal t5208 230
terminal t4409 230
terminal t1036 230
terminal t3077 230
terminal t4523 230
terminal t3250 230
terminal t399 69
terminal t275 230
terminal t4336 69
terminal t2757 230
terminal t1804 230
terminal t135 230
terminal t1301 230
terminal t3009 230
terminal t1597 230
terminal t3963 230
terminal t666 230
terminal t5174 230
terminal t1992 230
terminal t629 230
terminal t3188 230
terminal t374 230
terminal t1478 230
terminal t3215 230
terminal t4384 230
terminal t1289 230
terminal t5196 230
terminal t1710 230
terminal t1021 230
terminal t1084 230
terminal t1913 230
terminal t1678 230
terminal t4992 230
terminal t5334 230
terminal t3887 230
terminal t4823 230
terminal t5439 230
terminal t4655 230
terminal t5356 230
terminal t4286 230
terminal t4649 69
terminal t3947 230
terminal t3877 230
terminal t4619 230
terminal t4637 69
terminal t2708 69
terminal t575 230
terminal t1902 69
terminal t1280 230
terminal t1074 230
terminal t2266 230
terminal t4588 230
terminal t3269 230
terminal t1852 230
terminal t1034 69
terminal t743 230
terminal t1593 230
terminal t51 230
terminal t2502 230
terminal t1939 18
terminal t375 69
terminal t3182 230
terminal t2057 230
terminal t3592 230
terminal t2862 18
terminal t2639 230
terminal t2082 230
terminal t477 230
terminal t5309 230
terminal t2315 230
terminal t248 230
terminal t3331 230
terminal t1481 230
terminal t920 230
terminal t3008 230
terminal t3324 230
terminal t4565 230
terminal t3137 230
terminal t4601 230
terminal t3243 230
terminal t3144 230
terminal t1556 230
terminal t355 69
terminal t266 230
terminal t4862 230
terminal t4329 230
terminal t1510 230
terminal t528 230
terminal t4968 230
terminal t1213 230
terminal t825 230
terminal t4044 230
terminal t3116 230
terminal t1194 230
terminal t3842 230
terminal t591 18
terminal t2689 230
terminal t4267 18
terminal t2378 230
terminal t1368 230
terminal t2750 230
terminal t3139 230
terminal t1973 230
terminal t2149 230
terminal t609 69
terminal t1262 230
terminal t1032 69
terminal t1176 230
terminal t5440 230
terminal t1320 69
terminal t1154 230
terminal t971 230
terminal t2619 230
terminal t1331 230
terminal t2620 230
terminal t974 69
terminal t3284 230
terminal t129 230
terminal t5221 230
terminal t4244 230
terminal t3530 230
terminal t2756 230
terminal t3107 230
terminal t3225 230
terminal t4109 230
terminal t3654 69
terminal t3285 230
terminal t2938 230
terminal t2633 230
terminal t4842 69
terminal t2374 230
terminal t3918 230
terminal t552 69
terminal t2012 230
terminal t871 230
terminal t1432 230
terminal t5511 69
terminal t4421 230
terminal t2058 230
terminal t3821 18
terminal t683 230
terminal t3438 230
terminal t3392 230
terminal t4089 18
terminal t3157 230
terminal t3083 230
terminal t2851 230
terminal t1582 230
terminal t2126 230
terminal t245 230
terminal t2100 230
terminal t3784 230
terminal t4796 230
terminal t2130 230
terminal t2455 230
terminal t1824 69
terminal t669 230
terminal t886 69
terminal t5398 230
terminal t1654 230
terminal t441 230
terminal t912 18
terminal t1487 230
terminal t1901 69
terminal t1635 230
terminal t3975 230
terminal t682 230
terminal t446 230
terminal t3028 230
terminal t2460 230
terminal t326 230
terminal t1932 18
terminal t1160 230
terminal t3982 230
terminal t480 230
terminal t5289 18
terminal t2732 230
terminal t449 230
terminal t751 230
terminal t2638 230
terminal t1413 230
terminal t1875 230
terminal t1811 230
terminal t5121 69
terminal t717 230
terminal t4581 230
terminal t1486 230
terminal t120 230
terminal t915 230
terminal t3628 230
terminal t2861 18
terminal t2904 69
terminal t268 230
terminal t4071 69
terminal t5056 69
terminal t2005 230
terminal t455 230
terminal t3482 230
terminal t1736 230
terminal t1473 230
terminal t1954 230
terminal t2124 230
terminal t4741 230
terminal t5011 18
terminal t2555 69
terminal t2265 230
terminal t1634 230
terminal t4218 230
terminal t1738 230
terminal t5093 230
terminal t5189 230
terminal t141 69
terminal t2917 18
terminal t2980 230
terminal t4895 230
terminal t265 230
terminal t68 230
terminal t420 230
terminal t5375 18
terminal t159 69
terminal t3785 230
terminal t473 230
terminal t23 230
terminal t1810 230
terminal t521 230
terminal t365 230
terminal t2519 230
terminal t993 230
terminal t1282 230
terminal t4643 69
terminal t5500 230
terminal t4678 230
terminal t787 230
terminal t5416 230
terminal t1927 230
terminal t3306 230
terminal t5282 69
terminal t2247 230
terminal t1835 230
terminal t5490 230
terminal t877 230
terminal t4445 69
terminal t662 69
terminal t2701 230
terminal t86 230
terminal t3856 18
terminal t2366 230
terminal t4986 230
terminal t2520 230
terminal t855 230
terminal t2774 69
terminal t4422 230
terminal t4659 230
terminal t3003 230
terminal t5044 230
terminal t3923 230
terminal t3286 230
terminal t236 230
terminal t1127 230
terminal t1357 230
terminal t4500 230
terminal t5433 230
terminal t2659 230
terminal t11 230
terminal t3187 230
terminal t2589 230
terminal t1175 230
terminal t1729 230
terminal t3369 230
terminal t3514 69
terminal t2050 230
terminal t1870 230
terminal t2024 69
terminal t319 230
terminal t1935 18
terminal t3635 230
terminal t1623 230
terminal t5506 69
terminal t4159 230
terminal t4787 230
terminal t3766 69
terminal t3356 230
terminal t2538 230
terminal t2621 230
terminal t3242 230
terminal t5234 230
terminal t4568 230
terminal t1474 230
terminal t206 230
terminal t1946 18
terminal t2994 230
terminal t3655 69
terminal t2544 230
terminal t982 230
terminal t506 230
terminal t917 230
terminal t2878 230
terminal t624 69
terminal t1712 230
terminal t377 69
terminal t5381 18
terminal t2677 230
terminal t2972 230
terminal t2840 230
terminal t114 230
terminal t3363 230
terminal t2656 230
terminal t414 230
terminal t4922 230
terminal t2165 230
terminal t63 69
terminal t3145 230
terminal t854 230
terminal t415 69
terminal t3928 230
terminal t3410 230
terminal t1113 230
terminal t2943 230
terminal t4290 230
terminal t1718 230
terminal t3989 230
terminal t4606 230
terminal t1940 18
terminal t3138 230
terminal t5445 230
terminal t4120 230
terminal t347 230
terminal t111 230
terminal t2695 230
terminal t2164 230
terminal t2198 230
terminal t4912 230
terminal t3531 230
terminal t5134 230
terminal t2613 69
terminal t4770 69
terminal t2284 230
terminal t1303 230
terminal t4243 230
terminal t4046 230
terminal t5250 230
terminal t5485 230
terminal t4305 230
terminal t4540 230
terminal t5007 18
terminal t5138 230
terminal t4467 230
terminal t4671 230
terminal t1588 230
terminal t3761 230
terminal t566 230
terminal t2975 230
terminal t3021 230
terminal t5313 230
terminal t3882 230
terminal t5271 69
terminal t804 230
terminal t156 230
terminal t4402 230
terminal t176 230
terminal t3221 230
terminal t4274 18
terminal t1052f0 230
terminal t1052f1 230
terminal t1013f0 230
terminal t1013f1 230
terminal t355f0 69
terminal t355f1 69
terminal t135f0 230
terminal t135f1 230
terminal t801f0 230
terminal t801f1 230
terminal t8f0 230
terminal t8f1 230
terminal t263f0 230
terminal t263f1 230
terminal t839f0 69
terminal t839f1 69
terminal t766f0 69
terminal t766f1 69
terminal t703f0 230
terminal t703f1 230
terminal t296f0 230
terminal t296f1 230
terminal t721f0 230
terminal t721f1 230
terminal t1046f0 230
terminal t1046f1 230
terminal t880f0 230
terminal t880f1 230
terminal t709f0 69
terminal t709f1 69
terminal t989f0 230
terminal t989f1 230
terminal t401f0 69
terminal t401f1 69
terminal t33f0 69
terminal t33f1 69
terminal t98f0 230
terminal t98f1 230
terminal t727f0 69
terminal t727f1 69
terminal t820f0 230
terminal t820f1 230
terminal t219f0 230
terminal t219f1 230
terminal t566f0 230
terminal t566f1 230
terminal t509f0 230
terminal t509f1 230
terminal t535f0 230
terminal t535f1 230
terminal t338f0 69
terminal t338f1 69
terminal t323f0 230
terminal t323f1 230
terminal t831f0 230
terminal t831f1 230
terminal t159f0 69
terminal t159f1 69
terminal t560f0 230
terminal t560f1 230
terminal t746f0 230
terminal t746f1 230
terminal t179f0 69
terminal t179f1 69
terminal t347f0 230
terminal t347f1 230
terminal t248f0 230
terminal t248f1 230
terminal t84f0 230
terminal t84f1 230
terminal t554f0 69
terminal t554f1 69
terminal t275f0 230
terminal t275f1 230
terminal t664f0 69
terminal t664f1 69
terminal t1028f0 230
terminal t1028f1 230
terminal t964f0 230
terminal t964f1 230
terminal t1f0 230
terminal t1f1 230
terminal t483f0 230
terminal t483f1 230
terminal t20f0 230
terminal t20f1 230
terminal t852f0 69
terminal t852f1 69
terminal t395f0 230
terminal t395f1 230
terminal t886f0 69
terminal t886f1 69
terminal t254f0 230
terminal t254f1 230
terminal t477f0 230
terminal t477f1 230
terminal t141f0 69
terminal t141f1 69
terminal t605f0 230
terminal t605f1 230
terminal t304f0 69
terminal t304f1 69
terminal t760f0 230
terminal t760f1 230
terminal t931f0 69
terminal t931f1 69
terminal t785f0 69
terminal t785f1 69
terminal t127f0 230
terminal t127f1 230
terminal t1034f0 69
terminal t1034f1 69
terminal t383f0 230
terminal t383f1 230
terminal t441f0 230
terminal t441f1 230
terminal t188f0 230
terminal t188f1 230
terminal t611f0 69
terminal t611f1 69
terminal t240f0 230
terminal t240f1 230
terminal t693f0 69
terminal t693f1 69
terminal t423f0 230
terminal t423f1 230
terminal t902f0 230
terminal t902f1 230
terminal t51f0 230
terminal t51f1 230
terminal t284f0 230
terminal t284f1 230
terminal t489f0 69
terminal t489f1 69
terminal t314f0 69
terminal t314f1 69
terminal t332f0 230
terminal t332f1 230
terminal t1040f0 230
terminal t1040f1 230
terminal t377f0 69
terminal t377f1 69
terminal t65f0 69
terminal t65f1 69
terminal t417f0 69
terminal t417f1 69
terminal t974f0 69
terminal t974f1 69
terminal t213f0 230
terminal t213f1 230
terminal t575f0 230
terminal t575f1 230
terminal t228f0 230
terminal t228f1 230
terminal t624f0 69
terminal t624f1 69
terminal t462f0 230
terminal t462f1 230
terminal t811f0 69
terminal t811f1 69
terminal t541f0 69
terminal t541f1 69
terminal t1058f0 69
terminal t1058f1 69
terminal t680f0 230
terminal t680f1 230
terminal t633f0 230
terminal t633f1 230
terminal t371f0 230
terminal t371f1 230
terminal t498f0 230
terminal t498f1 230
terminal t153f0 230
terminal t153f1 230
terminal t947f0 69
terminal t947f1 69
terminal t587f0 69
terminal t587f1 69
terminal t581f0 230
terminal t581f1 230
switch ds4179 t4176 t4160 closed
switch ds5038 t5035 t928 closed
switch ds4035 t4020 t4032 open
switch ds4297 t4294 t4286 closed
switch ds2447 t2437 t329 closed
switch ds1325 t1322 t31 closed
switch cb2351 t2348 t2349 closed
switch ds3716 t3713 t3686 closed
switch cb4799 t4796 t4797 closed
switch cb5098 t5095 t5096 closed
switch ds1402 t1399 t57 closed
switch ds2557 t2549 t2555 closed
switch cb3055 t3051 t3052 closed
switch ds4101 t4097 t715 closed
switch ds4615 t4594 t4612 closed
switch ds2481 t2472 t286 closed
switch cb1312 t1309 t1310 closed
switch ds1840 t1835 t1838 closed
switch ds3650 t3647 t3609 closed
switch ds3457 t3454 t546 closed
switch ds1119 t1113 t11 closed
switch ds2323 t2278 t2320 closed
switch ds2444 t2441 t2442 closed
switch ds4543 t4498 t4540 closed
switch cb2457 t2454 t2455 closed
switch ds3702 t3683 t3700 closed
switch cb2946 t2942 t2943 closed
switch ds2105 t2102 t2100 closed
switch ds1929 t1914 t1926 closed
switch ds1919 t1916 t1914 closed
switch cb1278 t1274 t1275 closed
switch cb2073 t2070 t2071 closed
switch ds2939 t2935 t2937 closed
switch ds3373 t3370 t3316 closed
switch cb4191 t4188 t4189 closed
switch cb1184 t1181 t1182 closed
switch ds4397 t4373 t4395 closed
switch ds3693 t3682 t644 closed
switch cb3303 t3300 t3301 closed
switch ds1803 t1799 t149 closed
switch ds5212 t5209 t5207 closed
switch ds4177 t4168 t4175 closed
switch ds1392 t1389 t81 closed
switch ds4031 t4027 t718 closed
switch ds4295 t4292 t4293 closed
switch cb3549 t3546 t3547 closed
switch cb5455 t5451 t5452 closed
switch ds3434 t3421 t3432 closed
switch ds2049 t2043 t188 closed
switch cb4106 t4102 t4103 closed
switch ds2013 t1951 t2011 closed
switch ds2789 t2786 t364 closed
switch ds1988 t1979 t1986 closed
switch ds4004 t3988 t4002 closed
switch ds4018 t4015 t691 closed
switch ds3081 t3077 t445 closed
switch cb1197 t1194 t1195 closed
switch ds2281 t2277 t2279 closed
switch ds3965 t3956 t3963 closed
switch ds1898 t1894 t1896 closed
switch cb2630 t2626 t2627 closed
switch ds1773 t1767 t162 closed
switch ds2804 t2795 t371 closed
switch cb2066 t2063 t2064 closed
switch cb3308 t3305 t3306 closed
switch ds1849 t1846 t1844 closed
switch ds3299 t3296 t515 closed
switch ds1853 t1844 t1851 closed
switch ds2210 t2207 t2208 closed
switch ds4372 t4368 t772 closed
switch ds4827 t4824 t4822 closed
switch ds5287 t5283 t974 closed
switch ds1400 t1387 t1398 closed
switch ds3189 t3168 t3187 open
switch ds3786 t3777 t3784 closed
switch cb4234 t4231 t4232 closed
switch ds1442 t1439 t1404 closed
switch ds4190 t4180 t4188 closed
switch ds3615 t3603 t598 closed
switch ds3872 t3857 t3869 closed
switch ds3109 t3064 t3106 open
switch ds4229 t4226 t4212 closed
switch ds2631 t2627 t328 closed
switch ds1198 t1195 t1193 closed
switch ds1335 t1331 t1333 closed
switch ds5497 t5484 t5495 closed
switch ds1374 t1371 t1369 closed
switch cb5488 t5485 t5486 closed
switch ds4573 t4570 t4565 closed
switch cb5104 t5101 t5102 closed
switch cb5192 t5189 t5190 closed
switch ds5161 t5155 t967 closed
switch ds4093 t4089 t4091 closed
switch ds2604 t2600 t2602 closed
switch ds2545 t2500 t2543 open
switch cb2864 t2861 t2862 closed
switch cb4094 t4091 t4092 closed
switch ds3822 t3814 t3820 closed
switch cb2558 t2555 t2556 closed
switch ds2498 t2495 t2475 closed
switch ds2286 t2277 t2284 open
switch ds4944 t4941 t4913 closed
switch ds3627 t3605 t584 closed
switch ds1590 t1575 t1587 closed
switch ds4223 t4220 t4211 closed
switch ds5510 t5507 t1058 closed
switch ds5502 t5484 t5500 closed
switch ds4556 t4547 t4553 closed
switch ds1613 t1610 t1594 closed
switch ds5036 t5023 t5034 closed
switch ds1183 t1174 t1181 closed
switch ds4370 t4355 t4367 closed
switch ds1434 t1424 t1432 closed
switch ds2637 t2633 t325 closed
switch ds4835 t4829 t880 closed
switch ds2737 t2733 t357 closed
switch ds3096 t3063 t3094 open
switch cb3728 t3725 t3726 closed
switch ds1430 t1424 t62 closed
switch ds1506 t1476 t1504 closed
switch ds4736 t4655 t4734 closed
switch ds4640 t4636 t4638 closed
switch ds2991 t2973 t425 closed
switch ds4917 t4912 t4915 closed
switch cb2783 t2780 t2781 closed
switch ds4617 t4613 t831 closed
switch ds2232 t2223 t2230 closed
switch ds4204 t4201 t4199 closed
switch ds2668 t2665 t2651 closed
switch cb1460 t1457 t1458 closed
switch ds3534 t3531 t617 closed
switch ds1694 t1691 t1675 closed
switch ds1330 t1327 t33 closed
switch ds4253 t4250 t4216 closed
switch ds4279 t4275 t754 closed
switch cb5430 t5427 t5428 closed
switch ds3069 t3066 t3064 closed
switch ds3117 t3114 t3115 closed
switch ds1164 t1161 t1133 closed
switch ds3097 t3064 t3094 closed
switch ds5499 t5496 t1055 closed
switch ds1956 t1951 t1954 closed
switch ds4774 t4771 t850 closed
switch ds4536 t4497 t4534 closed
switch ds2634 t2619 t2632 closed
switch ds2305 t2278 t2302 closed
switch cb3511 t3507 t3508 closed
switch cb1366 t1362 t1363 closed
switch ds4345 t4336 t4342 open
switch cb1216 t1213 t1214 closed
switch cb1203 t1200 t1201 closed
switch ds5131 t5127 t945 closed
switch ds3476 t3468 t3474 closed
switch ds2304 t2277 t2302 open
switch cb1171 t1168 t1169 closed
switch ds2499 t2475 t292 closed
switch cb1699 t1696 t1697 closed
switch cb3829 t3826 t3827 closed
switch ds5041 t5023 t5039 closed
switch ds4694 t4691 t4656 closed
switch ds5077 t5073 t5075 closed
switch ds2299 t2278 t2296 open
switch ds2963 t2960 t2961 closed
switch ds3333 t3324 t3331 closed
switch ds1820 t1816 t1818 closed
switch ds1270 t1255 t1268 open
switch cb1625 t1622 t1623 closed
switch ds2876 t2873 t404 closed
switch cb3960 t3957 t3958 closed
switch ds4939 t4933 t904 closed
switch ds1091 t1082 t1089 closed
switch ds4899 t4896 t4861 closed
switch ds2696 t2655 t2694 closed
switch ds1352 t1331 t1350 closed
switch ds2405 t2399 t268 closed
switch ds4667 t4657 t4665 closed
switch ds3556 t3553 t3541 closed
switch ds4350 t4335 t4348 closed
switch ds2912 t2897 t2910 closed
switch ds4646 t4637 t4643 closed
switch ds2773 t2770 t355 closed
switch ds2459 t2439 t277 closed
switch ds5315 t5307 t5313 closed
switch cb3770 t3767 t3768 closed
switch cb1501 t1498 t1499 closed
switch cb3834 t3831 t3832 closed
switch ds2120 t2112 t2118 closed
switch ds2833 t2830 t377 closed
switch ds2534 t2501 t2531 open
switch ds5028 t5025 t950 closed
switch cb4604 t4600 t4601 closed
switch cb3932 t3929 t3930 closed
switch ds4245 t4214 t4243 closed
switch ds5019 t5004 t5017 open
switch cb3253 t3250 t3251 closed
switch ds5058 t5054 t5056 closed
switch cb2179 t2176 t2177 closed
switch ds4755 t4655 t4753 closed
switch ds2715 t2706 t2713 closed
switch ds1739 t1729 t1737 closed
switch ds4897 t4888 t4895 closed
switch ds2641 t2620 t2638 closed
switch ds4328 t4291 t814 closed
switch cb5065 t5061 t5062 closed
switch ds2874 t2871 t2872 closed
switch ds4950 t4945 t4948 closed
switch ds4315 t4312 t4289 closed
switch cb3378 t3375 t3376 closed
switch ds4123 t4120 t721 closed
switch cb4228 t4225 t4226 closed
switch ds4513 t4498 t4510 closed
switch ds1847 t1837 t1845 closed
switch cb5321 t5318 t5319 closed
switch ds2065 t2041 t2063 closed
switch ds3596 t3583 t614 closed
switch ds2629 t2620 t2626 closed
switch ds4589 t4567 t4587 closed
switch ds2141 t2137 t209 closed
switch ds4558 t4554 t809 closed
switch cb1105 t1102 t1103 closed
switch ds2729 t2725 t2727 closed
switch ds2746 t2725 t2744 closed
switch ds2144 t2123 t2142 closed
switch ds4099 t4090 t4096 open
switch ds2889 t2871 t2887 closed
switch ds3007 t3001 t432 closed
switch cb5521 t5518 t5519 closed
switch ds4609 t4594 t4606 open
switch ds1319 t1316 t1281 closed
switch cb3293 t3290 t3291 closed
switch ds4605 t4601 t889 closed
switch cb4112 t4109 t4110 closed
switch ds2396 t2387 t2394 closed
switch ds1234 t1224 t1232 closed
switch cb3240 t3237 t3238 closed
switch cb2679 t2676 t2677 closed
switch ds4713 t4710 t4656 closed
switch ds5420 t5390 t1043 closed
switch cb5042 t5039 t5040 closed
switch ds2761 t2757 t352 closed
switch ds1571 t1556 t1568 open
switch ds4054 t4051 t717 closed
switch cb1771 t1768 t1769 closed
switch ds2310 t2277 t2308 closed
switch cb5299 t5295 t5296 closed
switch ds4648 t4644 t837 closed
switch ds2340 t2337 t2335 closed
switch cb2324 t2320 t2321 closed
switch cb3600 t3597 t3598 closed
switch cb4931 t4928 t4929 closed
switch ds4507 t4498 t4504 closed
switch ds3810 t3777 t3808 closed
switch cb2216 t2213 t2214 closed
switch ds1584 t1575 t1581 open
switch ds5297 t5288 t5295 closed
switch ds5160 t5157 t5155 closed
switch ds3178 t3169 t3175 open
switch ds4138 t4129 t4136 closed
switch ds1123 t1113 t1121 closed
switch ds3510 t3501 t3507 closed
switch ds4360 t4357 t4355 closed
switch ds3518 t3514 t554 closed
switch cb1930 t1926 t1927 closed
switch ds3072 t3063 t3070 open
switch ds3817 t3814 t3815 closed
switch ds4519 t4498 t4516 closed
switch ds2359 t2356 t2354 closed
switch ds3632 t3629 t3606 closed
switch cb3042 t3039 t3040 closed
switch ds3420 t3390 t521 closed
switch ds3368 t3362 t544 closed
switch ds2901 t2897 t2899 closed
switch cb2332 t2329 t2330 closed
switch ds5008 t5004 t5006 closed
switch ds2922 t2919 t2917 closed
switch ds2099 t2096 t2042 closed
switch ds3789 t3785 t633 closed
switch ds5522 t5519 t5517 closed
switch ds4988 t4945 t4986 closed
switch ds2947 t2943 t414 closed
switch ds2086 t2083 t2081 closed
switch ds3676 t3673 t593 closed
switch ds4645 t4636 t4643 open
switch cb4296 t4293 t4294 closed
switch ds1552 t1543 t1550 closed
switch ds2139 t2124 t2136 open
switch ds3732 t3724 t3730 closed
switch cb1970 t1967 t1968 closed
switch cb2802 t2799 t2800 closed
switch ds1878 t1835 t1876 closed
switch ds2040 t2036 t179 closed
switch cb1253 t1250 t1251 closed
switch ds3515 t3500 t3513 open
switch ds2831 t2823 t2829 closed
switch cb1247 t1244 t1245 closed
switch ds3532 t3519 t3530 closed
switch ds1421 t1412 t1419 closed
switch ds4686 t4676 t4684 closed
switch cb1957 t1954 t1955 closed
switch ds3142 t3139 t3133 closed
switch ds4562 t4547 t4559 open
switch ds1125 t1122 t1120 closed
switch ds1671 t1668 t1654 closed
switch ds5191 t5186 t5189 closed
switch cb1222 t1219 t1220 closed
switch cb5336 t5333 t5334 closed
switch ds4652 t4637 t4649 open
switch cb2451 t2448 t2449 closed
switch ds2692 t2689 t2655 closed
switch ds5515 t5512 t1056 closed
switch ds2984 t2981 t2972 closed
switch ds4277 t4268 t4274 closed
switch ds2674 t2671 t2652 closed
switch ds3460 t3447 t3458 closed
switch cb4058 t4055 t4056 closed
switch cb5437 t5434 t5435 closed
switch ds4585 t4582 t4567 closed
switch cb2573 t2570 t2571 closed
switch cb3854 t3851 t3852 closed
switch ds4698 t4655 t4696 closed
switch ds4011 t4008 t4009 closed
switch ds1881 t1875 t153 closed
switch cb5052 t5049 t5050 closed
switch ds1665 t1662 t1653 closed
switch ds1686 t1673 t1684 closed
switch ds2220 t2207 t2218 closed
switch ds1264 t1255 t1262 open
switch ds3661 t3652 t3659 closed
switch ds1361 t1357 t44 closed
switch ds3727 t3724 t3725 closed
switch ds1850 t1844 t161 closed
switch cb1733 t1730 t1731 closed
switch cb3625 t3622 t3623 closed
switch ds4431 t4428 t4374 closed
switch ds3270 t3261 t3268 closed
switch ds3774 t3766 t3772 closed
switch ds2038 t2023 t2035 closed
switch ds1800 t1779 t1798 closed
switch cb3579 t3576 t3577 closed
switch ds2528 t2501 t2525 open
switch ds3361 t3355 t511 closed
switch ds4202 t4159 t4200 closed
switch ds1716 t1710 t127 closed
switch ds4153 t4150 t733 closed
switch ds4629 t4625 t844 closed
switch ds3010 t3001 t3008 closed
switch ds1110 t1101 t1108 closed
switch ds4233 t4212 t4231 closed
switch cb3036 t3033 t3034 closed
switch cb3124 t3121 t3122 closed
switch ds4239 t4213 t4237 closed
switch ds4266 t4218 t751 closed
switch ds2915 t2911 t399 closed
switch ds4331 t4291 t4329 closed
switch ds3006 t3003 t3001 closed
switch ds2468 t2440 t2466 closed
switch cb4983 t4980 t4981 closed
switch ds1488 t1473 t1486 closed
switch ds1600 t1597 t1595 closed
switch ds1966 t1960 t200 closed
switch ds3980 t3977 t3975 closed
switch cb2788 t2785 t2786 closed
switch ds1904 t1895 t1901 open
switch ds2458 t2455 t2439 closed
switch cb1670 t1667 t1668 closed
switch ds1378 t1369 t1375 closed
switch ds5112 t5094 t949 closed
switch cb5172 t5169 t5170 closed
switch cb2921 t2918 t2919 closed
switch cb5406 t5403 t5404 closed
switch cb1124 t1121 t1122 closed
switch ds1261 t1258 t1256 closed
switch ds2415 t2406 t2413 closed
switch ds1496 t1493 t1475 closed
switch ds3919 t3909 t3917 closed
switch ds5411 t5388 t5409 closed
switch ds3467 t3464 t535 closed
switch ds2548 t2544 t361 closed
switch ds2999 t2996 t2994 closed
switch ds4669 t4666 t4664 closed
switch ds2056 t2050 t225 closed
switch ds5223 t5214 t5221 closed
switch ds3289 t3286 t505 closed
switch ds1770 t1708 t1768 closed
switch ds3278 t3275 t487 closed
switch ds1306 t1303 t1301 closed
switch ds2839 t2836 t446 closed
switch ds2801 t2798 t2799 closed
switch ds4936 t4912 t4934 closed
switch ds4412 t4409 t4374 closed
switch ds3648 t3608 t3646 closed
switch cb4197 t4194 t4195 closed
switch cb4768 t4765 t4766 closed
switch cb1454 t1451 t1452 closed
switch cb5418 t5415 t5416 closed
switch ds1358 t1331 t1356 open
switch cb2511 t2507 t2508 closed
switch ds4531 t4498 t4528 open
switch cb5257 t5254 t5255 closed
switch ds5152 t5149 t956 closed
switch cb2422 t2419 t2420 closed
switch ds2522 t2501 t2519 open
switch ds3266 t3263 t3261 closed
switch cb3334 t3331 t3332 closed
switch ds1651 t1648 t1594 closed
switch ds2421 t2378 t2419 closed
switch ds3984 t3975 t3982 closed
switch ds3492 t3489 t3480 closed
switch ds2957 t2936 t2954 open
switch ds3860 t3856 t3858 closed
switch cb2895 t2892 t2893 closed
switch ds2313 t2309 t250 closed
switch ds3041 t3032 t3039 closed
switch ds1747 t1744 t1709 closed
switch ds4325 t4290 t4323 closed
switch cb4442 t4439 t4440 closed
switch ds1267 t1263 t20 closed
switch cb3758 t3754 t3755 closed
switch ds5396 t5386 t1068 closed
switch ds2307 t2303 t269 closed
switch ds3183 t3168 t3181 open
switch ds3595 t3592 t3583 closed
switch ds5204 t5195 t5202 closed
switch ds1794 t1779 t1792 open
switch cb4127 t4124 t4125 closed
switch ds3751 t3736 t3748 open
switch ds4426 t4420 t787 closed
switch ds1418 t1412 t78 closed
switch ds4319 t4289 t4317 closed
switch cb5493 t5490 t5491 closed
switch cb2416 t2413 t2414 closed
switch cb2140 t2136 t2137 closed
switch ds1144 t1134 t1142 closed
switch ds4969 t4945 t4967 closed
switch ds2903 t2900 t2898 closed
switch ds3484 t3481 t3482 closed
switch ds1217 t1214 t1212 closed
switch ds3587 t3584 t3585 closed
switch ds3925 t3916 t3923 closed
switch ds5279 t5270 t5276 closed
switch ds5217 t5207 t5215 closed
switch ds1359 t1332 t1356 closed
switch ds4059 t4056 t712 closed
switch ds2239 t2224 t2236 closed
switch ds1688 t1685 t1674 closed
switch ds4437 t4434 t4432 closed
switch ds3904 t3896 t3902 closed
switch cb1260 t1257 t1258 closed
switch ds2298 t2277 t2296 closed
switch ds2512 t2508 t365 closed
switch ds4783 t4775 t4781 closed
switch ds3645 t3608 t657 closed
switch ds5447 t5432 t5445 closed
switch cb2200 t2197 t2198 closed
switch ds5198 t5188 t5196 closed
switch cb2312 t2308 t2309 closed
switch ds3486 t3483 t3479 closed
switch ds4515 t4511 t808 closed
switch ds4524 t4497 t4522 open
switch ds4809 t4803 t888 closed
switch ds4133 t4129 t4131 closed
switch ds2093 t2090 t2088 closed
switch ds3578 t3544 t3576 closed
switch ds5337 t5334 t993 closed
switch cb1752 t1749 t1750 closed
switch ds2907 t2898 t2904 open
switch cb1293 t1290 t1291 closed
switch ds2616 t2601 t2613 open
switch cb2497 t2494 t2495 closed
switch ds5275 t5272 t5270 closed
switch cb3435 t3432 t3433 closed
switch ds4037 t4033 t699 closed
switch ds2803 t2800 t2795 closed
switch cb1664 t1661 t1662 closed
switch ds5424 t5421 t5422 closed
switch cb3905 t3902 t3903 closed
switch ds4501 t4497 t4499 closed
switch ds5480 t5464 t5478 closed
switch ds2928 t2924 t407 closed
switch ds4449 t4446 t785 closed
switch cb3528 t3525 t3526 closed
switch ds3307 t3284 t3305 closed
switch ds2574 t2571 t2569 closed
switch ds5241 t5238 t5239 closed
switch ds3874 t3870 t649 closed
switch cb2673 t2670 t2671 closed
switch ds3614 t3611 t3603 closed
switch ds4991 t4985 t914 closed
switch ds1891 t1882 t1889 closed
switch cb1157 t1154 t1155 closed
switch ds3383 t3374 t3381 closed
switch ds5258 t5255 t985 closed
switch ds3060 t3045 t3057 closed
switch ds5031 t5023 t5029 closed
switch ds3798 t3777 t3796 closed
switch ds2539 t2500 t2537 closed
switch cb3384 t3381 t3382 closed
switch ds4730 t4721 t4728 closed
switch ds3792 t3777 t3790 closed
switch ds2894 t2871 t2892 closed
switch ds3593 t3582 t3591 closed
switch cb3884 t3881 t3882 closed
switch cb1765 t1762 t1763 closed
switch cb2195 t2192 t2193 closed
switch ds4995 t4985 t4993 closed
switch ds2252 t2242 t242 closed
switch ds4780 t4777 t867 closed
switch ds1626 t1623 t1621 closed
switch ds2586 t2583 t2581 closed
switch ds1570 t1555 t1568 closed
switch ds2822 t2798 t374 closed
switch ds3833 t3825 t3831 closed
switch cb3619 t3616 t3617 closed
switch ds1259 t1255 t1257 closed
switch ds3267 t3261 t491 closed
switch cb4184 t4181 t4182 closed
switch ds1383 t1368 t1381 closed
switch ds4525 t4498 t4522 closed
switch ds5285 t5270 t5282 open
switch ds3723 t3687 t613 closed
switch ds5278 t5269 t5276 open
switch cb4480 t4477 t4478 closed
switch ds2117 t2114 t192 closed
switch ds4819 t4810 t4817 closed
switch ds4260 t4217 t794 closed
switch ds4997 t4994 t4992 closed
switch cb3086 t3082 t3083 closed
switch ds3524 t3521 t630 closed
switch cb4532 t4528 t4529 closed
switch ds2536 t2532 t296 closed
switch ds1080 t1077 t1075 closed
switch cb3873 t3869 t3870 closed
switch ds1395 t1387 t1393 closed
switch cb4436 t4433 t4434 closed
switch cb3440 t3437 t3438 closed
switch cb5347 t5344 t5345 closed
switch ds1446 t1403 t1444 closed
switch ds5385 t5382 t1019 closed
switch ds3143 t3133 t464 closed
switch ds1704 t1676 t1702 closed
switch cb3775 t3772 t3773 closed
switch cb2190 t2187 t2188 closed
switch ds3309 t3306 t500 closed
switch cb5449 t5445 t5446 closed
switch ds3455 t3447 t3453 closed
switch ds1994 t1951 t1992 closed
switch cb5224 t5221 t5222 closed
switch cb3206 t3203 t3204 closed
switch ds3140 t3137 t3138 closed
switch ds4029 t4020 t4026 open
switch ds1508 t1505 t1477 closed
switch ds3801 t3797 t635 closed
switch ds1500 t1475 t1498 closed
switch ds2979 t2971 t480 closed
switch cb5021 t5017 t5018 closed
switch cb4634 t4630 t4631 closed
switch cb1854 t1851 t1852 closed
switch cb2300 t2296 t2297 closed
switch ds2430 t2427 t2425 closed
switch cb4680 t4677 t4678 closed
switch ds3662 t3653 t3659 open
switch ds3548 t3545 t3546 closed
switch cb3425 t3422 t3423 closed
switch cb2547 t2543 t2544 closed
switch ds2849 t2846 t386 closed
switch ds5444 t5440 t1064 closed
switch ds5119 t5116 t5114 closed
switch ds4333 t4330 t4292 closed
switch ds3893 t3875 t3891 closed
switch ds1645 t1642 t1640 closed
switch ds4265 t4262 t4218 closed
switch cb2940 t2937 t2938 closed
switch ds3974 t3968 t685 closed
switch ds1969 t1960 t1967 closed
switch cb3839 t3836 t3837 closed
switch ds2053 t2043 t2051 closed
switch ds3048 t3044 t3046 closed
switch cb5211 t5208 t5209 closed
switch ds3771 t3768 t622 closed
switch ds5185 t5182 t5154 closed
switch ds2666 t2650 t2664 closed
switch ds4171 t4161 t4169 closed
switch ds1947 t1932 t1945 closed
switch ds5383 t5375 t5381 closed
switch ds4720 t4714 t849 closed
switch ds3759 t3755 t621 closed
switch cb4122 t4119 t4120 closed
switch cb1637 t1634 t1635 closed
switch ds4608 t4593 t4606 closed
switch ds3883 t3875 t3881 closed
switch ds2021 t2018 t1952 closed
switch ds1828 t1824 t141 closed
switch ds1191 t1188 t1186 closed
switch cb3288 t3285 t3286 closed
switch ds5367 t5354 t5365 closed
switch ds1215 t1205 t1213 closed
switch ds4074 t4070 t4072 closed
switch ds1099 t1096 t1094 closed
switch cb3049 t3046 t3047 closed
switch ds3360 t3357 t3355 closed
switch ds2423 t2420 t2418 closed
switch cb1471 t1468 t1469 closed
switch ds2293 t2278 t2290 open
switch ds3642 t3607 t3640 closed
switch cb2853 t2850 t2851 closed
switch ds2521 t2500 t2519 closed
switch ds5525 t5516 t5523 open
switch ds1192 t1186 t16 closed
switch ds1944 t1940 t167 closed
switch ds3487 t3479 t556 closed
switch cb3024 t3021 t3022 closed
switch ds3679 t3671 t3677 closed
switch cb4502 t4499 t4500 closed
switch cb1886 t1883 t1884 closed
switch cb3246 t3243 t3244 closed
switch ds3166 t3163 t3137 closed
switch cb3926 t3923 t3924 closed
switch ds2681 t2653 t335 closed
switch ds5063 t5054 t5061 closed
switch cb5218 t5215 t5216 closed
switch ds3180 t3176 t495 closed
switch ds4429 t4420 t4427 closed
switch ds1349 t1345 t74 closed
switch ds3236 t3230 t494 closed
switch ds4259 t4256 t4217 closed
switch ds4602 t4593 t4600 open
switch ds4599 t4596 t4594 closed
switch ds1735 t1729 t131 closed
switch ds3335 t3332 t3316 closed
switch ds3079 t3064 t3076 open
switch ds5273 t5269 t5271 closed
switch ds3090 t3063 t3088 open
switch ds3562 t3559 t3542 closed
switch ds4707 t4704 t4702 closed
switch ds5022 t5018 t910 closed
switch cb2167 t2164 t2165 closed
switch cb4495 t4492 t4493 closed
switch cb4879 t4876 t4877 closed
switch cb2730 t2727 t2728 closed
switch ds4920 t4914 t902 closed
switch cb4826 t4823 t4824 closed
switch ds4651 t4636 t4649 closed
switch ds1965 t1962 t1960 closed
switch cb2793 t2790 t2791 closed
switch ds5454 t5433 t5451 open
switch cb4544 t4540 t4541 closed
switch ds1923 t1914 t1920 open
switch cb3945 t3942 t3943 closed
switch ds5281 t5277 t972 closed
switch cb2485 t2482 t2483 closed
switch ds4561 t4546 t4559 closed
switch ds4460 t4457 t861 closed
switch ds1240 t1231 t1238 closed
switch ds5232 t5226 t964 closed
switch ds3132 t3114 t506 closed
switch ds1659 t1656 t1652 closed
switch ds2575 t2569 t319 closed
switch ds4689 t4683 t892 closed
switch cb1228 t1225 t1226 closed
switch cb2054 t2051 t2052 closed
switch ds3971 t3947 t3969 closed
switch ds3575 t3544 t571 closed
switch ds5082 t5073 t5080 open
switch cb5373 t5370 t5371 closed
switch ds4719 t4716 t4714 closed
switch ds2269 t2266 t2245 closed
switch cb2318 t2314 t2315 closed
switch ds1815 t1811 t143 closed
switch ds3038 t3032 t452 closed
switch ds1948 t1933 t1945 open
switch ds2959 t2955 t419 closed
switch ds1605 t1595 t1603 closed
switch ds4682 t4676 t915 closed
switch ds3441 t3438 t572 closed
switch cb1784 t1781 t1782 closed
switch ds4049 t4046 t778 closed
switch cb3953 t3950 t3951 closed
switch ds3111 t3107 t451 closed
switch ds4746 t4740 t857 closed
switch ds3539 t3536 t562 closed
switch cb4610 t4606 t4607 closed
switch cb2282 t2279 t2280 closed
switch ds1843 t1837 t156 closed
switch ds5332 t5329 t996 closed
switch cb2736 t2732 t2733 closed
switch ds5128 t5113 t5126 open
switch ds2518 t2514 t326 closed
switch cb4578 t4575 t4576 closed
switch ds2480 t2477 t2472 closed
switch ds3152 t3134 t3150 closed
switch ds4230 t4212 t804 closed
switch ds3342 t3336 t514 closed
switch cb2611 t2607 t2608 closed
switch ds2865 t2862 t387 closed
switch ds1809 t1805 t138 closed
switch ds3795 t3791 t638 closed
switch ds2068 t2062 t237 closed
switch ds4893 t4890 t4888 closed
switch ds4887 t4881 t924 closed
switch cb1714 t1711 t1712 closed
switch ds4878 t4869 t4876 closed
switch ds4673 t4664 t4671 closed
switch cb3485 t3482 t3483 closed
switch ds2283 t2280 t2278 closed
switch ds1146 t1143 t1141 closed
switch ds3704 t3701 t3684 closed
switch ds1722 t1719 t1717 closed
switch ds4521 t4517 t816 closed
switch cb4718 t4715 t4716 closed
switch ds2941 t2938 t2936 closed
switch ds1484 t1481 t1473 closed
switch ds1734 t1731 t1729 closed
switch ds3126 t3113 t458 closed
switch ds2509 t2500 t2507 open
switch ds2490 t2473 t2488 closed
switch ds2316 t2277 t2314 open
switch cb3366 t3363 t3364 closed
switch ds2496 t2474 t2494 closed
switch ds1097 t1073 t1095 closed
switch ds5246 t5238 t5244 closed
switch ds1868 t1865 t1863 closed
switch ds5531 t5516 t5529 open
switch ds4635 t4631 t841 closed
switch ds5066 t5062 t929 closed
switch cb4750 t4747 t4748 closed
switch ds1503 t1476 t118 closed
switch ds4884 t4860 t4882 closed
switch ds5010 t5007 t5005 closed
switch ds2026 t2022 t2024 closed
switch cb3321 t3318 t3319 closed
switch ds5310 t5307 t5308 closed
switch cb4794 t4791 t4792 closed
switch ds3550 t3547 t3540 closed
switch ds3190 t3169 t3187 closed
switch cb4017 t4014 t4015 closed
switch ds5487 t5484 t5485 closed
switch cb1899 t1896 t1897 closed
switch ds3396 t3386 t569 closed
switch ds3229 t3223 t503 closed
switch ds1758 t1748 t1756 closed
switch ds4739 t4733 t918 closed
switch cb2002 t1999 t2000 closed
switch ds1909 t1894 t1907 open
switch ds1242 t1239 t1166 closed
switch ds1741 t1738 t1736 closed
switch ds3322 t3319 t3317 closed
switch cb1721 t1718 t1719 closed
switch ds1307 t1301 t35 closed
switch cb1918 t1915 t1916 closed
switch ds5459 t5432 t5457 closed
switch ds1208 t1165 t1206 closed
switch ds1761 t1755 t144 closed
switch ds4086 t4071 t4083 open
switch ds5014 t5005 t5011 open
switch ds3633 t3606 t595 closed
switch ds3793 t3778 t3790 open
switch ds5470 t5467 t5463 closed
switch ds3566 t3542 t3564 closed
switch ds5219 t5216 t5214 closed
switch ds2360 t2354 t281 closed
switch ds3599 t3583 t3597 closed
switch ds5147 t5144 t1003 closed
switch cb5412 t5409 t5410 closed
switch ds1172 t1169 t1167 closed
switch ds2863 t2860 t2861 closed
switch cb3328 t3325 t3326 closed
switch ds5060 t5057 t5055 closed
switch ds2953 t2949 t471 closed
switch ds4727 t4721 t854 closed
switch ds4788 t4775 t4786 closed
switch cb4490 t4487 t4488 closed
switch ds2097 t2088 t2095 closed
switch ds1415 t1405 t1413 closed
switch ds4761 t4752 t4759 closed
switch ds5091 t5087 t935 closed
switch ds5150 t5132 t5148 closed
switch cb5503 t5500 t5501 closed
switch cb4222 t4219 t4220 closed
switch ds2301 t2297 t320 closed
switch ds4990 t4987 t4985 closed
switch ds2424 t2418 t265 closed
switch ds3255 t3249 t486 closed
switch ds1812 t1779 t1810 open
switch ds1512 t1477 t1510 closed
switch ds5453 t5432 t5451 closed
switch ds4971 t4968 t4966 closed
switch ds2273 t2245 t2271 closed
switch ds3075 t3071 t454 closed
switch ds3750 t3735 t3748 closed
switch ds5374 t5371 t1021 closed
switch cb5533 t5529 t5530 closed
switch ds2295 t2291 t248 closed
switch cb3191 t3187 t3188 closed
switch cb3894 t3891 t3892 closed
switch cb2814 t2811 t2812 closed
switch ds5158 t5153 t5156 closed
switch ds2819 t2797 t2817 closed
switch ds4494 t4476 t4492 closed
switch ds3512 t3508 t552 closed
switch ds4486 t4483 t825 closed
switch ds3078 t3063 t3076 closed
switch ds4174 t4168 t742 closed
switch ds1936 t1932 t1934 closed
switch ds2341 t2335 t259 closed
switch cb3130 t3127 t3128 closed
switch ds3287 t3284 t3285 closed
switch ds4927 t4921 t954 closed
switch ds1542 t1539 t1523 closed
switch cb3697 t3694 t3695 closed
switch ds1380 t1376 t53 closed
switch ds1340 t1331 t1338 open
switch ds1785 t1782 t1780 closed
switch cb2014 t2011 t2012 closed
switch ds4965 t4962 t4946 closed
switch ds4481 t4478 t803 closed
switch ds1118 t1115 t1113 closed
switch ds3906 t3903 t664 closed
switch ds3656 t3652 t3654 closed
switch ds3995 t3987 t695 closed
switch ds2325 t2321 t287 closed
switch ds2016 t2010 t181 closed
switch ds3938 t3928 t3936 closed
switch cb2027 t2024 t2025 closed
switch cb4989 t4986 t4987 closed
switch ds4227 t4211 t4225 closed
switch ds1530 t1524 t86 closed
switch ds4496 t4493 t801 closed
switch ds3414 t3389 t547 closed
switch cb4424 t4421 t4422 closed
switch ds2784 t2781 t380 closed
switch ds1925 t1921 t166 closed
switch cb2880 t2877 t2878 closed
switch ds2809 t2806 t2796 closed
switch cb3068 t3065 t3066 closed
switch cb4203 t4200 t4201 closed
switch cb2760 t2756 t2757 closed
switch cb5305 t5301 t5302 closed
switch ds4358 t4354 t4356 closed
switch ds1246 t1165 t1244 closed
switch ds2258 t2243 t307 closed
switch ds2390 t2380 t2388 closed
switch ds5284 t5269 t5282 closed
switch ds2988 t2972 t2986 closed
switch ds3658 t3655 t3653 closed
switch cb4417 t4414 t4415 closed
switch cb5047 t5044 t5045 closed
switch ds2189 t2181 t2187 closed
switch ds1700 t1697 t1676 closed
switch ds5256 t5238 t5254 closed
switch ds1328 t1320 t1326 closed
switch ds2686 t2683 t2654 closed
switch ds1126 t1120 t5 closed
switch ds1776 t1767 t1774 closed
switch ds2765 t2726 t2762 open
switch ds2032 t2023 t2029 closed
switch ds3471 t3468 t3469 closed
switch ds1996 t1993 t1991 closed
switch ds3952 t3947 t3950 closed
switch ds2478 t2475 t2476 closed
switch ds1831 t1816 t1829 closed
switch ds3341 t3338 t3336 closed
switch ds1822 t1819 t1817 closed
switch ds4527 t4523 t871 closed
switch ds2436 t2433 t2379 closed
switch ds5225 t5222 t5187 closed
switch ds1639 t1633 t150 closed
switch cb3746 t3742 t3743 closed
switch cb2869 t2866 t2867 closed
switch ds1649 t1640 t1647 closed
switch ds1292 t1282 t1290 closed
switch ds3681 t3678 t591 closed
switch cb5509 t5506 t5507 closed
switch ds2184 t2181 t2182 closed
switch ds4626 t4593 t4624 closed
switch ds1578 t1574 t1576 closed
switch ds4465 t4462 t797 closed
switch ds4121 t4108 t4119 closed
switch cb2429 t2426 t2427 closed
switch ds5183 t5174 t5181 closed
switch ds1971 t1968 t1952 closed
switch ds4126 t4108 t4124 closed
switch cb1318 t1315 t1316 closed
switch ds1900 t1897 t1895 closed
switch ds2346 t2343 t2327 closed
switch ds3129 t3113 t3127 closed
switch ds1156 t1132 t1154 closed
switch ds2985 t2972 t423 closed
switch ds2741 t2726 t2738 open
switch ds4344 t4335 t4342 closed
switch ds3612 t3609 t3610 closed
switch cb2998 t2995 t2996 closed
switch ds4564 t4560 t811 closed
switch ds1314 t1308 t38 closed
switch ds4506 t4497 t4504 open
switch ds1271 t1256 t1268 closed
switch cb2523 t2519 t2520 closed
switch ds5322 t5319 t1002 closed
switch ds1554 t1551 t1523 closed
switch cb3733 t3730 t3731 closed
switch cb5352 t5349 t5350 closed
switch cb4885 t4882 t4883 closed
switch cb2820 t2817 t2818 closed
switch cb4264 t4261 t4262 closed
switch ds3247 t3244 t3242 closed
switch ds1663 t1652 t1661 closed
switch cb1560 t1557 t1558 closed
switch cb3794 t3790 t3791 closed
switch ds4247 t4244 t4215 closed
switch cb1681 t1678 t1679 closed
switch ds4441 t4432 t4439 closed
switch ds3172 t3168 t3170 closed
switch cb2989 t2986 t2987 closed
switch cb3812 t3808 t3809 closed
switch cb2262 t2259 t2260 closed
switch ds4435 t4373 t4433 closed
switch cb1892 t1889 t1890 closed
switch ds2792 t2779 t2790 closed
switch ds2263 t2260 t2244 closed
switch cb2691 t2688 t2689 closed
switch cb1272 t1268 t1269 closed
switch ds1288 t1282 t30 closed
switch ds1772 t1769 t1767 closed
switch ds4865 t4860 t4863 closed
switch ds5468 t5465 t5466 closed
switch cb5118 t5115 t5116 closed
switch cb2885 t2882 t2883 closed
switch cb4904 t4901 t4902 closed
switch cb1995 t1992 t1993 closed
switch ds2160 t2150 t2158 closed
switch cb3118 t3115 t3116 closed
switch ds1619 t1616 t1614 closed
switch cb5274 t5271 t5272 closed
switch ds4880 t4877 t4861 closed
switch ds4351 t4336 t4348 open
switch ds1764 t1755 t1762 closed
switch cb4514 t4510 t4511 closed
switch ds1855 t1852 t1836 closed
switch ds1221 t1212 t1219 closed
switch ds2572 t2562 t2570 closed
switch ds1429 t1426 t1424 closed
switch ds2465 t2440 t280 closed
switch ds4806 t4801 t4804 closed
switch cb4053 t4050 t4051 closed
switch ds1455 t1452 t1450 closed
switch cb5384 t5381 t5382 closed
switch cb3680 t3677 t3678 closed
switch ds1377 t1368 t1375 open
switch ds3186 t3182 t470 closed
switch ds1300 t1297 t1281 closed
switch ds5292 t5288 t5290 closed
switch ds3380 t3374 t557 closed
switch ds4316 t4289 t760 closed
switch ds3734 t3731 t609 closed
switch ds2710 t2706 t2708 closed
switch ds3402 t3387 t524 closed
switch cb3173 t3170 t3171 closed
switch ds3692 t3689 t3682 closed
switch ds2075 t2069 t191 closed
switch ds1527 t1522 t1525 closed
switch ds5099 t5096 t5092 closed
switch ds4930 t4921 t4928 closed
switch ds2147 t2143 t203 closed
switch ds2565 t2560 t2563 closed
switch ds5135 t5132 t5133 closed
switch ds4113 t4110 t724 closed
switch ds1223 t1220 t1166 closed
switch ds2794 t2791 t367 closed
switch ds2015 t2012 t2010 closed
switch ds3411 t3388 t3409 closed
switch cb3613 t3610 t3611 closed
switch ds1236 t1233 t1231 closed
switch ds1502 t1499 t1476 closed
switch ds1248 t1245 t1243 closed
switch ds1497 t1475 t115 closed
switch ds4795 t4792 t870 closed
switch ds3915 t3909 t686 closed
switch ds2628 t2619 t2626 open
switch ds5261 t5238 t5259 closed
switch ds2180 t2177 t2149 closed
switch ds1701 t1676 t182 closed
switch ds1880 t1877 t1875 closed
switch cb4278 t4274 t4275 closed
switch ds4416 t4373 t4414 closed
switch ds2852 t2834 t2850 closed
switch cb3631 t3628 t3629 closed
switch ds3994 t3991 t3987 closed
switch cb3913 t3910 t3911 closed
switch ds1742 t1736 t172 closed
switch ds5364 t5361 t1024 closed
switch cb4563 t4559 t4560 closed
switch ds4769 t4766 t852 closed
switch ds2363 t2354 t2361 closed
switch ds1707 t1677 t114 closed
switch ds1390 t1387 t1388 closed
switch cb1435 t1432 t1433 closed
switch ds3674 t3671 t3672 closed
switch ds4001 t3988 t740 closed
switch cb2964 t2961 t2962 closed
switch cb3861 t3858 t3859 closed
switch ds3026 t3020 t429 closed
switch cb3141 t3138 t3139 closed
switch ds2153 t2148 t2151 closed
switch cb2370 t2367 t2368 closed
switch ds2365 t2362 t2327 closed
switch ds1942 t1933 t1939 open
switch ds4285 t4281 t752 closed
switch ds2375 t2366 t2373 closed
switch cb1130 t1127 t1128 closed
switch cb4964 t4961 t4962 closed
switch cb1547 t1544 t1545 closed
switch ds3845 t3842 t677 closed
switch ds3146 t3133 t3144 closed
switch ds1152 t1149 t1133 closed
switch cb5084 t5080 t5081 closed
switch ds3630 t3605 t3628 closed
switch cb3879 t3876 t3877 closed
switch ds1408 t1403 t1406 closed
switch ds2932 t2917 t2929 open
switch ds1745 t1736 t1743 closed
switch ds3177 t3168 t3175 closed
switch ds1085 t1075 t1083 closed
switch ds4210 t4207 t4160 closed
switch ds1107 t1101 t39 closed
switch cb4048 t4045 t4046 closed
switch ds3164 t3136 t3162 closed
switch ds2578 t2569 t2576 closed
switch cb2033 t2029 t2030 closed
switch ds5353 t5350 t1006 closed
switch ds2175 t2169 t215 closed
switch ds3787 t3778 t3784 open
switch ds2215 t2207 t2213 closed
switch ds1903 t1894 t1901 closed
switch ds4016 t4008 t4014 closed
switch ds4144 t4129 t4142 open
switch cb3234 t3231 t3232 closed
switch ds4095 t4092 t4090 closed
switch ds4141 t4137 t727 closed
switch ds5168 t5162 t960 closed
switch ds2106 t2100 t199 closed
switch cb3456 t3453 t3454 closed
switch ds4193 t4187 t757 closed
switch ds2675 t2652 t392 closed
switch ds3763 t3736 t3760 closed
switch ds2229 t2226 t2224 closed
switch cb4910 t4907 t4908 closed
switch cb3472 t3469 t3470 closed
switch ds1643 t1633 t1641 closed
switch ds4082 t4078 t709 closed
switch cb1190 t1187 t1188 closed
switch ds4984 t4981 t4946 closed
switch ds5253 t5250 t971 closed
switch ds4224 t4211 t746 closed
switch ds5504 t5501 t1060 closed
switch ds1470 t1462 t1468 closed
switch cb4737 t4734 t4735 closed
switch ds4926 t4923 t4921 closed
switch ds4919 t4916 t4914 closed
switch cb1209 t1206 t1207 closed
switch ds3329 t3326 t3324 closed
switch cb1098 t1095 t1096 closed
switch ds1842 t1839 t1837 closed
switch ds3067 t3063 t3065 closed
switch ds1754 t1748 t197 closed
switch cb4178 t4175 t4176 closed
switch ds1087 t1084 t1082 closed
switch cb4526 t4522 t4523 closed
switch cb2306 t2302 t2303 closed
switch ds2287 t2278 t2284 closed
switch cb4925 t4922 t4923 closed
switch cb2463 t2460 t2461 closed
switch cb2092 t2089 t2090 closed
switch ds1529 t1526 t1524 closed
switch ds2702 t2656 t2700 closed
switch ds1669 t1653 t1667 closed
switch cb1086 t1083 t1084 closed
switch cb1905 t1901 t1902 closed
switch ds2353 t2347 t317 closed
switch ds5327 t5324 t999 closed
switch ds1411 t1405 t70 closed
switch cb2505 t2502 t2503 closed
switch ds3292 t3284 t3290 closed
switch ds1728 t1725 t1709 closed
switch ds2163 t2157 t213 closed
switch ds2484 t2472 t2482 closed
switch cb1687 t1684 t1685 closed
switch ds5508 t5505 t5506 closed
switch ds4654 t4650 t839 closed
switch ds2178 t2169 t2176 closed
switch ds4894 t4888 t898 closed
switch ds1788 t1779 t1786 open
switch ds3099 t3095 t441 closed
switch cb1612 t1609 t1610 closed
switch cb4773 t4770 t4771 closed
switch ds2168 t2165 t2149 closed
switch cb3782 t3779 t3780 closed
switch ds4580 t4566 t820 closed
switch cb3594 t3591 t3592 closed
switch ds5534 t5530 t1070 closed
switch cb2667 t2664 t2665 closed
switch cb2128 t2125 t2126 closed
switch cb5498 t5495 t5496 closed
switch cb5184 t5181 t5182 closed
switch ds1751 t1708 t1749 closed
switch cb3282 t3279 t3280 closed
switch ds5359 t5356 t1013 closed
switch cb2079 t2076 t2077 closed
switch ds1683 t1673 t123 closed
switch cb5090 t5086 t5087 closed
switch ds5137 t5134 t953 closed
switch ds3226 t3221 t3224 closed
switch cb4474 t4471 t4472 closed
switch ds1518 t1478 t1516 closed
switch ds4957 t4947 t4955 closed
switch ds1723 t1717 t129 closed
switch ds1353 t1332 t1350 open
switch ds3050 t3047 t3045 closed
switch ds5298 t5289 t5295 open
switch cb3889 t3886 t3887 closed
switch ds1906 t1902 t157 closed
switch ds2235 t2231 t234 closed
switch ds5450 t5446 t1040 closed
switch ds1249 t1243 t36 closed
switch ds4322 t4290 t777 closed
switch ds4692 t4683 t4690 closed
switch ds4052 t4044 t4050 closed
switch ds3264 t3221 t3262 closed
switch cb3147 t3144 t3145 closed
switch cb4365 t4361 t4362 closed
switch ds3148 t3145 t3134 closed
switch ds3962 t3956 t736 closed
switch ds4313 t4288 t4311 closed
switch ds2527 t2500 t2525 closed
switch cb3372 t3369 t3370 closed
switch cb1401 t1398 t1399 closed
switch cb1513 t1510 t1511 closed
switch ds4236 t4213 t791 closed
switch ds2393 t2387 t271 closed
switch ds4642 t4639 t4637 closed
switch ds2747 t2726 t2744 open
switch ds2934 t2930 t405 closed
switch ds3901 t3898 t662 closed
switch ds2001 t1991 t1999 closed
switch ds3757 t3736 t3754 open
switch ds1958 t1955 t1953 closed
switch cb2908 t2904 t2905 closed
switch cb4392 t4389 t4390 closed
switch cb2240 t2236 t2237 closed
switch ds2951 t2936 t2948 open
switch ds3493 t3480 t551 closed
switch ds2034 t2030 t177 closed
switch ds4960 t4954 t961 closed
switch cb5037 t5034 t5035 closed
switch ds3473 t3470 t541 closed
switch cb1079 t1076 t1077 closed
switch cb2969 t2966 t2967 closed
switch cb4807 t4804 t4805 closed
switch cb3999 t3996 t3997 closed
switch ds4700 t4697 t4695 closed
switch ds2712 t2709 t2707 closed
switch cb3200 t3197 t3198 closed
switch cb4839 t4836 t4837 closed
switch ds3944 t3935 t3942 closed
switch cb4012 t4009 t4010 closed
switch ds3899 t3896 t3897 closed
switch ds1928 t1913 t1926 open
switch ds1601 t1595 t103 closed
switch cb3165 t3162 t3163 closed
switch ds5436 t5432 t5434 closed
switch ds3638 t3635 t3607 closed
switch ds3093 t3089 t474 closed
switch ds3102 t3063 t3100 closed
switch ds4745 t4742 t4740 closed
switch ds4387 t4384 t4382 closed
switch ds1537 t1531 t84 closed
switch ds4369 t4354 t4367 open
switch cb4314 t4311 t4312 closed
switch ds4248 t4215 t798 closed
switch ds2879 t2871 t2877 closed
switch ds4808 t4805 t4803 closed
switch ds3419 t3416 t3390 closed
switch cb1178 t1175 t1176 closed
switch ds1279 t1275 t25 closed
switch ds4007 t3989 t690 closed
switch ds4675 t4672 t4656 closed
switch ds2516 t2501 t2513 open
switch cb3721 t3718 t3719 closed
switch ds3037 t3034 t3032 closed
switch ds2618 t2614 t314 closed
switch cb5032 t5029 t5030 closed
switch ds4938 t4935 t4933 closed
switch ds3722 t3719 t3687 closed
switch ds1660 t1652 t121 closed
switch ds4353 t4349 t764 closed
switch ds2292 t2277 t2290 closed
switch ds4158 t4155 t731 closed
switch cb1092 t1089 t1090 closed
switch ds4327 t4324 t4291 closed
switch ds1680 t1677 t1678 closed
switch cb1416 t1413 t1414 closed
switch cb4140 t4136 t4137 closed
switch ds5220 t5214 t997 closed
switch ds5048 t5045 t939 closed
switch ds4098 t4089 t4096 closed
switch ds2270 t2245 t257 closed
switch cb3669 t3665 t3666 closed
switch ds3670 t3666 t587 closed
switch ds2782 t2779 t2780 closed
switch ds4378 t4373 t4376 closed
switch ds1559 t1555 t1557 closed
switch ds3019 t3013 t437 closed
switch ds2504 t2500 t2502 closed
switch ds5483 t5465 t1071 closed
switch ds3395 t3392 t3386 closed
switch ds3377 t3315 t3375 closed
switch ds4198 t4195 t4160 closed
switch ds2554 t2551 t304 closed
switch ds3946 t3943 t3908 closed
switch ds2492 t2489 t2474 closed
switch ds3228 t3225 t3223 closed
switch cb4699 t4696 t4697 closed
switch ds3073 t3064 t3070 closed
switch cb3153 t3150 t3151 closed
switch ds4571 t4568 t4569 closed
switch ds4452 t4444 t4450 closed
switch cb4448 t4445 t4446 closed
switch ds1440 t1431 t1438 closed
switch ds3828 t3825 t3826 closed
switch cb3074 t3070 t3071 closed
switch ds4076 t4073 t4071 closed
switch cb1606 t1603 t1604 closed
switch cb1860 t1857 t1858 closed
switch cb4464 t4461 t4462 closed
switch ds4503 t4500 t4498 closed
switch cb1422 t1419 t1420 closed
switch ds2450 t2437 t2448 closed
switch ds3862 t3859 t3857 closed
switch ds3714 t3685 t3712 closed
switch ds2567 t2564 t2562 closed
switch ds3498 t3495 t3481 closed
switch ds4111 t4108 t4109 closed
switch ds5325 t5307 t5323 closed
switch ds3339 t3315 t3337 closed
switch cb4340 t4337 t4338 closed
switch ds3202 t3193 t477 closed
switch ds3981 t3975 t680 closed
switch cb3394 t3391 t3392 closed
switch ds4662 t4659 t4657 closed
switch ds2740 t2725 t2738 closed
switch cb2221 t2218 t2219 closed
switch cb2748 t2744 t2745 closed
switch ds2813 t2796 t2811 closed
switch cb2848 t2845 t2846 closed
switch cb2039 t2035 t2036 closed
switch cb1324 t1321 t1322 closed
switch ds1806 t1779 t1804 open
switch ds4404 t4394 t4402 closed
switch ds4282 t4267 t4280 open
switch cb5293 t5290 t5291 closed
switch ds4043 t4039 t743 closed
switch cb4557 t4553 t4554 closed
switch ds1448 t1445 t1443 closed
switch ds2249 t2246 t2247 closed
switch ds1276 t1255 t1274 closed
switch ds3302 t3284 t3300 closed
switch ds1885 t1875 t1883 closed
switch ds4623 t4619 t836 closed
switch ds5294 t5291 t5289 closed
switch ds3444 t3421 t3442 closed
switch ds4309 t4306 t4288 closed
switch ds2753 t2726 t2750 closed
switch cb4430 t4427 t4428 closed
switch ds2734 t2725 t2732 open
switch cb4918 t4915 t4916 closed
switch ds2699 t2656 t332 closed
switch cb3227 t3224 t3225 closed
switch ds4235 t4232 t4213 closed
switch ds4778 t4775 t4776 closed
switch ds4388 t4382 t793 closed
switch ds1866 t1856 t1864 closed
switch ds3504 t3500 t3502 closed
switch ds2087 t2081 t251 closed
switch ds3813 t3809 t643 closed
switch cb2808 t2805 t2806 closed
switch cb1808 t1804 t1805 closed
switch ds4391 t4382 t4389 closed
switch ds2204 t2181 t2202 closed
switch ds1567 t1563 t132 closed
switch ds1922 t1913 t1920 closed
switch ds4978 t4975 t4973 closed
switch ds1100 t1094 t45 closed
switch ds2201 t2198 t266 closed
switch cb4970 t4967 t4968 closed
switch cb3806 t3802 t3803 closed
switch ds1449 t1443 t91 closed
switch cb1286 t1283 t1284 closed
switch cb2832 t2829 t2830 closed
switch ds1598 t1593 t1596 closed
switch ds2412 t2406 t293 closed
switch cb3939 t3936 t3937 closed
switch cb5178 t5175 t5176 closed
switch ds5069 t5054 t5067 closed
switch ds4304 t4287 t763 closed
switch cb3406 t3403 t3404 closed
switch ds4479 t4476 t4477 closed
switch ds5053 t5050 t983 closed
switch ds3711 t3685 t608 closed
switch ds5520 t5516 t5518 closed
switch cb5230 t5227 t5228 closed
switch ds3220 t3196 t479 closed
switch cb1466 t1463 t1464 closed
switch ds3478 t3475 t539 closed
switch ds4711 t4702 t4709 closed
switch ds2115 t2112 t2113 closed
switch ds1199 t1193 t68 closed
switch cb2410 t2407 t2408 closed
switch cb4405 t4402 t4403 closed
switch ds3855 t3852 t648 closed
switch ds5016 t5012 t912 closed
switch ds3933 t3930 t3928 closed
switch ds2331 t2326 t2329 closed
switch ds4156 t4148 t4154 closed
switch ds2155 t2152 t2150 closed
switch ds4875 t4869 t921 closed
switch ds2127 t2123 t2125 closed
switch ds2524 t2520 t298 closed
switch cb2228 t2225 t2226 closed
switch ds3125 t3122 t3113 closed
switch ds3651 t3609 t601 closed
switch cb4551 t4548 t4549 closed
switch ds4242 t4214 t748 closed
switch cb4756 t4753 t4754 closed
switch ds3690 t3687 t3688 closed
switch cb2116 t2113 t2114 closed
switch ds5448 t5433 t5445 open
switch ds2004 t1998 t184 closed
switch ds3921 t3918 t3916 closed
switch ds2276 t2246 t240 closed
switch cb3538 t3535 t3536 closed
switch ds4533 t4529 t899 closed
switch ds1295 t1289 t58 closed
switch ds4301 t4286 t4299 closed
switch cb2838 t2835 t2836 closed
switch ds4491 t4488 t845 closed
switch cb2952 t2948 t2949 closed
switch cb3920 t3917 t3918 closed
switch ds4909 t4900 t4907 closed
switch cb3313 t3310 t3311 closed
switch cb5368 t5365 t5366 closed
switch ds5369 t5366 t1016 closed
switch ds2233 t2224 t2230 open
switch ds1482 t1479 t1480 closed
switch ds1514 t1511 t1478 closed
switch ds5306 t5302 t978 closed
switch cb1814 t1810 t1811 closed
switch cb3567 t3564 t3565 closed
switch cb2234 t2230 t2231 closed
switch cb5078 t5075 t5076 closed
switch ds4813 t4803 t4811 closed
switch ds2815 t2812 t2797 closed
switch ds1985 t1979 t216 closed
switch ds3516 t3501 t3513 closed
switch cb3561 t3558 t3559 closed
switch ds4924 t4914 t4922 closed
switch ds2486 t2483 t2473 closed
switch ds2810 t2796 t379 closed
switch cb2020 t2017 t2018 closed
switch ds4057 t4044 t4055 closed
switch cb2358 t2355 t2356 closed
switch ds3569 t3543 t568 closed
switch ds3413 t3410 t3389 closed
switch cb1111 t1108 t1109 closed
switch cb4081 t4077 t4078 closed
switch ds1869 t1863 t210 closed
switch ds5405 t5387 t5403 closed
switch ds2172 t2148 t2170 closed
switch ds4208 t4199 t4206 closed
switch ds3304 t3301 t502 closed
switch ds4591 t4588 t4568 closed
switch ds1692 t1674 t1690 closed
switch ds2385 t2382 t2380 closed
switch ds3804 t3777 t3802 closed
switch ds3084 t3063 t3082 closed
switch ds5117 t5113 t5115 closed
switch cb1329 t1326 t1327 closed
switch cb2274 t2271 t2272 closed
switch ds3866 t3857 t3863 closed
switch ds1620 t1614 t98 closed
switch cb2766 t2762 t2763 closed
switch ds3385 t3382 t3316 closed
switch ds3698 t3695 t3683 closed
switch ds2678 t2652 t2676 closed
switch cb4622 t4618 t4619 closed
switch ds4790 t4787 t873 closed
switch ds2311 t2278 t2308 open
switch ds4825 t4801 t4823 closed
switch ds2968 t2960 t2966 closed
switch ds3667 t3652 t3665 open
switch ds3959 t3949 t3957 closed
switch ds3233 t3223 t3231 closed
switch ds2758 t2725 t2756 open
switch ds3131 t3128 t3114 closed
switch cb2605 t2602 t2603 closed
switch ds3720 t3686 t3718 closed
switch ds4064 t4061 t703 closed
switch cb1976 t1973 t1974 closed
switch ds4953 t4947 t920 closed
switch cb4157 t4154 t4155 closed
switch ds1624 t1614 t1622 closed
switch ds3626 t3623 t3605 closed
switch ds3297 t3284 t3295 closed
switch ds5438 t5435 t5433 closed
switch cb2397 t2394 t2395 closed
switch cb2642 t2638 t2639 closed
switch cb2772 t2769 t2770 closed
switch ds2506 t2503 t2501 closed
switch ds4751 t4748 t4656 closed
switch ds4147 t4143 t725 closed
switch ds4952 t4949 t4947 closed
switch ds2369 t2326 t2367 closed
switch ds1978 t1972 t204 closed
switch cb3517 t3513 t3514 closed
switch ds2196 t2193 t224 closed
switch ds3352 t3343 t3350 closed
switch ds2352 t2349 t2347 closed
switch ds1346 t1331 t1344 closed
switch cb1241 t1238 t1239 closed
switch ds2594 t2588 t344 closed
switch cb1553 t1550 t1551 closed
switch ds4410 t4401 t4408 closed
switch ds4454 t4451 t783 closed
switch cb2914 t2910 t2911 closed
switch ds3765 t3761 t654 closed
switch ds2377 t2374 t2327 closed
switch ds3563 t3542 t566 closed
switch ds3192 t3188 t473 closed
switch ds3245 t3221 t3243 closed
switch ds1813 t1780 t1810 closed
switch cb1391 t1388 t1389 closed
switch ds3330 t3324 t509 closed
switch ds4603 t4594 t4600 closed
switch ds1564 t1555 t1562 closed
switch ds2965 t2962 t415 closed
switch cb5236 t5233 t5234 closed
switch ds3056 t3052 t433 closed
switch ds2854 t2851 t391 closed
switch ds5426 t5423 t1034 closed
switch cb3505 t3502 t3503 closed
switch ds2257 t2254 t2243 closed
switch ds3254 t3251 t3249 closed
switch cb2529 t2525 t2526 closed
switch ds2722 t2707 t2719 open
switch ds1617 t1593 t1615 closed
switch ds3314 t3311 t512 closed
switch cb4068 t4065 t4066 closed
switch ds5492 t5484 t5490 closed
switch cb1305 t1302 t1303 closed
switch cb2933 t2929 t2930 closed
switch ds5201 t5195 t966 closed
switch ds2945 t2936 t2942 open
switch cb1360 t1356 t1357 closed
switch cb1591 t1587 t1588 closed
switch ds2931 t2916 t2929 closed
switch ds2552 t2549 t2550 closed
switch ds2162 t2159 t2157 closed
switch ds1666 t1653 t124 closed
switch ds1423 t1420 t1404 closed
switch ds2212 t2209 t236 closed
switch ds1861 t1858 t1856 closed
switch ds1273 t1269 t22 closed
switch cb3017 t3014 t3015 closed
switch ds1580 t1577 t1575 closed
switch ds1180 t1174 t13 closed
switch ds2881 t2878 t409 closed
switch cb2250 t2247 t2248 closed
switch ds5165 t5155 t5163 closed
switch ds2122 t2119 t194 closed
switch cb4584 t4581 t4582 closed
switch ds3214 t3195 t529 closed
switch ds2019 t2010 t2017 closed
switch ds1173 t1167 t10 closed
switch ds2542 t2538 t301 closed
switch ds4088 t4084 t707 closed
switch cb2977 t2974 t2975 closed
switch cb3412 t3409 t3410 closed
switch ds4574 t4565 t822 closed
switch ds2731 t2728 t2726 closed
switch cb2553 t2550 t2551 closed
switch cb2134 t2130 t2131 closed
switch cb3533 t3530 t3531 closed
switch cb4572 t4569 t4570 closed
switch ds3776 t3773 t624 closed
switch ds1237 t1231 t48 closed
switch ds3664 t3660 t585 closed
switch ds2925 t2916 t2923 closed
switch cb2843 t2840 t2841 closed
switch ds2886 t2883 t398 closed
switch ds2743 t2739 t360 closed
switch ds1210 t1207 t1205 closed
switch ds2546 t2501 t2543 closed
switch ds4868 t4862 t895 closed
switch ds1573 t1569 t90 closed
switch ds2896 t2893 t459 closed
switch ds2174 t2171 t2169 closed
switch cb1599 t1596 t1597 closed
switch cb1138 t1135 t1136 closed
switch ds4867 t4864 t4862 closed
switch cb2697 t2694 t2695 closed
switch cb1740 t1737 t1738 closed
switch ds3108 t3063 t3106 closed
switch ds2080 t2077 t2042 closed
switch ds3580 t3577 t3545 closed
switch cb1937 t1934 t1935 closed
switch ds2003 t2000 t1998 closed
switch ds4509 t4505 t813 closed
switch cb1541 t1538 t1539 closed
switch ds4732 t4729 t4656 closed
switch ds3239 t3230 t3237 closed
switch ds1984 t1981 t1979 closed
switch ds5304 t5289 t5301 closed
switch ds5456 t5452 t1042 closed
switch cb4852 t4848 t4849 closed
switch ds5431 t5428 t1032 closed
switch cb3259 t3256 t3257 closed
switch cb1483 t1480 t1481 closed
switch ds3717 t3686 t605 closed
switch ds1801 t1780 t1798 open
switch ds2206 t2203 t219 closed
switch ds4105 t4090 t4102 open
switch cb4117 t4114 t4115 closed
switch ds3805 t3778 t3802 open
switch ds1227 t1165 t1225 closed
switch ds3769 t3766 t3767 closed
switch cb4063 t4060 t4061 closed
switch cb1867 t1864 t1865 closed
switch ds2906 t2897 t2904 closed
switch cb3080 t3076 t3077 closed
switch ds3149 t3134 t518 closed
switch ds2704 t2701 t2657 closed
switch ds4241 t4238 t4214 closed
switch ds5474 t5463 t5472 closed
switch ds5348 t5345 t1049 closed
switch ds4749 t4740 t4747 closed
switch cb4411 t4408 t4409 closed
switch cb4508 t4504 t4505 closed
switch ds2072 t2062 t2070 closed
switch ds2787 t2779 t2785 closed
switch ds4911 t4908 t4861 closed
switch cb3461 t3458 t3459 closed
switch ds1287 t1284 t1282 closed
switch ds2059 t2050 t2057 closed
switch ds4041 t4020 t4038 open
switch ds2464 t2461 t2440 closed
switch ds3848 t3825 t3846 closed
switch ds1116 t1073 t1114 closed
switch cb5159 t5156 t5157 closed
switch ds2261 t2243 t2259 closed
switch ds3729 t3726 t611 closed
switch ds2411 t2408 t2406 closed
switch ds3581 t3545 t596 closed
switch cb2110 t2107 t2108 closed
switch ds4550 t4546 t4548 closed
switch ds3119 t3116 t3112 closed
switch ds4793 t4775 t4791 closed
switch ds3029 t3020 t3027 closed
switch ds5317 t5314 t989 closed
switch ds4418 t4415 t4413 closed
switch cb2339 t2336 t2337 closed
switch ds3167 t3137 t462 closed
switch ds2515 t2500 t2513 closed
switch ds2434 t2425 t2432 closed
switch ds4443 t4440 t4374 closed
switch ds4321 t4318 t4290 closed
switch ds2606 t2603 t2601 closed
switch ds1789 t1780 t1786 closed
switch ds5303 t5288 t5301 open
switch cb1943 t1939 t1940 closed
switch ds1372 t1368 t1370 closed
switch ds5003 t5000 t4946 closed
switch ds2334 t2328 t256 closed
switch ds3211 t3194 t3209 closed
switch ds4303 t4300 t4287 closed
switch ds1485 t1473 t77 closed
switch ds3522 t3519 t3520 closed
switch cb5394 t5391 t5392 closed
switch ds5526 t5517 t5523 closed
switch ds4363 t4354 t4361 closed
switch cb4951 t4948 t4949 closed
switch cb3092 t3088 t3089 closed
switch ds5043 t5040 t934 closed
switch ds1632 t1629 t1594 closed
switch cb3675 t3672 t3673 closed
switch ds2322 t2277 t2320 open
switch cb5130 t5126 t5127 closed
switch ds1491 t1474 t95 closed
switch ds3574 t3571 t3544 closed
switch ds3450 t3447 t3448 closed
switch ds5109 t5093 t5107 closed
switch cb2173 t2170 t2171 closed
switch ds5194 t5188 t1022 closed
switch ds3201 t3198 t3193 closed
switch ds1975 t1951 t1973 closed
switch ds3496 t3480 t3494 closed
switch cb4820 t4817 t4818 closed
switch cb1911 t1907 t1908 closed
switch ds2417 t2414 t2379 closed
switch ds3850 t3847 t674 closed
switch ds3426 t3423 t528 closed
switch ds5200 t5197 t5195 closed
switch ds5213 t5207 t994 closed
switch ds1778 t1775 t1709 closed
switch ds2456 t2438 t2454 closed
switch ds3639 t3607 t581 closed
switch cb3966 t3963 t3964 closed
switch cb5009 t5006 t5007 closed
switch ds3978 t3968 t3976 closed
switch ds3710 t3707 t3685 closed
switch ds5125 t5121 t947 closed
switch cb1447 t1444 t1445 closed
switch cb2256 t2253 t2254 closed
switch cb1796 t1792 t1793 closed
switch ds2559 t2556 t302 closed
switch cb3788 t3784 t3785 closed
switch ds3880 t3877 t666 closed
switch ds1465 t1462 t1463 closed
switch cb3715 t3712 t3713 closed
switch ds3781 t3777 t3779 closed
switch ds2926 t2917 t2923 open
switch ds1546 t1522 t1544 closed
switch ds4982 t4973 t4980 closed
switch cb4346 t4342 t4343 closed
switch ds4815 t4812 t4810 closed
switch ds1218 t1212 t8 closed
switch ds5145 t5132 t5143 closed
switch ds2684 t2653 t2682 closed
switch ds3371 t3362 t3369 closed
switch ds3407 t3404 t3388 closed
switch cb3271 t3268 t3269 closed
switch ds3739 t3735 t3737 closed
switch ds3199 t3196 t3197 closed
switch ds5097 t5094 t5095 closed
switch ds4798 t4775 t4796 closed
switch cb2661 t2658 t2659 closed
switch cb2685 t2682 t2683 closed
switch ds2533 t2500 t2531 closed
switch ds3708 t3684 t3706 closed
switch ds4473 t4455 t4471 closed
switch ds2623 t2619 t2621 closed
switch cb1841 t1838 t1839 closed
switch ds1230 t1224 t54 closed
switch cb4628 t4624 t4625 closed
switch ds5180 t5174 t1025 closed
switch cb2376 t2373 t2374 closed
switch ds4663 t4657 t940 closed
switch ds1959 t1953 t176 closed
switch ds1252 t1243 t1250 closed
switch ds1893 t1890 t1836 closed
switch cb4873 t4870 t4871 closed
switch cb2384 t2381 t2382 closed
switch ds3636 t3606 t3634 closed
switch ds1791 t1787 t135 closed
switch ds3745 t3736 t3742 open
switch ds3568 t3565 t3543 closed
switch ds2625 t2622 t2620 closed
switch cb4371 t4367 t4368 closed
switch ds1888 t1882 t222 closed
switch cb4005 t4002 t4003 closed
switch cb2983 t2980 t2981 closed
switch ds3878 t3875 t3876 closed
switch ds5429 t5421 t5427 closed
switch cb2927 t2923 t2924 closed
switch ds1795 t1780 t1792 closed
switch ds4364 t4355 t4361 open
switch ds4339 t4335 t4337 closed
switch cb1827 t1823 t1824 closed
switch ds1726 t1717 t1724 closed
switch ds2398 t2395 t2379 closed
switch ds2749 t2745 t347 closed
switch ds4942 t4933 t4940 closed
switch cb4958 t4955 t4956 closed
switch ds2133 t2124 t2130 closed
switch ds1104 t1094 t1102 closed
switch ds3365 t3355 t3363 closed
switch ds2776 t2768 t2774 closed
switch cb5363 t5360 t5361 closed
switch ds3973 t3970 t3968 closed
switch ds1189 t1165 t1187 closed
switch cb1428 t1425 t1426 closed
switch ds4850 t4841 t4848 closed
switch ds3358 t3315 t3356 closed
switch ds5408 t5388 t1036 closed
switch cb4320 t4317 t4318 closed
switch ds4447 t4444 t4445 closed
switch ds5393 t5390 t5391 closed
switch ds5235 t5226 t5233 closed
switch ds1436 t1433 t1431 closed
switch ds4419 t4413 t855 closed
switch cb4687 t4684 t4685 closed
switch ds1509 t1477 t104 closed
switch ds2982 t2971 t2980 closed
switch ds4028 t4019 t4026 closed
switch ds4489 t4476 t4487 closed
switch cb1579 t1576 t1577 closed
switch cb2161 t2158 t2159 closed
switch ds5064 t5055 t5061 open
switch ds3023 t3013 t3021 closed
switch cb4674 t4671 t4672 closed
switch ds3954 t3951 t3949 closed
switch ds4221 t4218 t4219 closed
switch ds2428 t2418 t2426 closed
switch ds1910 t1895 t1907 closed
switch ds2156 t2150 t245 closed
switch ds1365 t1332 t1362 open
switch ds1417 t1414 t1412 closed
switch ds5089 t5074 t5086 open
switch ds2048 t2045 t2043 closed
switch cb1693 t1690 t1691 closed
switch cb3347 t3344 t3345 closed
switch ds4393 t4390 t4374 closed
switch ds2386 t2380 t263 closed
switch ds4688 t4685 t4683 closed
switch ds1783 t1779 t1781 closed
switch cb3985 t3982 t3983 closed
switch ds1088 t1082 t1 closed
switch ds1461 t1458 t1404 closed
switch ds2721 t2706 t2719 closed
switch ds3272 t3269 t3222 closed
switch ds4859 t4855 t884 closed
switch cb1949 t1945 t1946 closed
switch ds4399 t4396 t4394 closed
switch ds4406 t4403 t4401 closed
switch ds3811 t3778 t3808 open
switch cb1644 t1641 t1642 closed
switch cb1924 t1920 t1921 closed
switch ds4085 t4070 t4083 closed
switch ds3367 t3364 t3362 closed
switch ds4251 t4215 t4249 closed
switch ds2103 t2041 t2101 closed
switch cb4240 t4237 t4238 closed
switch cb1354 t1350 t1351 closed
switch ds1766 t1763 t1709 closed
switch ds4555 t4546 t4553 open
switch cb5205 t5202 t5203 closed
switch cb4858 t4854 t4855 closed
switch ds5476 t5473 t5464 closed
switch ds3408 t3388 t532 closed
switch ds3871 t3856 t3869 open
switch ds1997 t1991 t207 closed
switch ds1917 t1913 t1915 closed
switch cb5461 t5457 t5458 closed
switch cb1983 t1980 t1981 closed
switch ds4845 t4841 t4843 closed
switch cb4087 t4083 t4084 closed
switch ds4164 t4159 t4162 closed
switch cb2211 t2208 t2209 closed
switch cb3298 t3295 t3296 closed
switch ds4583 t4566 t4581 closed
switch ds5441 t5432 t5439 open
switch cb1650 t1647 t1648 closed
switch ds2111 t2108 t2042 closed
switch cb1235 t1232 t1233 closed
switch cb1266 t1262 t1263 closed
switch ds4518 t4497 t4516 open
switch ds1630 t1621 t1628 closed
switch ds5300 t5296 t980 closed
switch cb4784 t4781 t4782 closed
switch ds5033 t5030 t986 closed
switch ds2135 t2131 t206 closed
switch ds3276 t3273 t3274 closed
switch ds3941 t3935 t700 closed
switch ds5210 t5186 t5208 closed
switch ds2255 t2242 t2253 closed
switch cb5247 t5244 t5245 closed
switch ds2909 t2905 t401 closed
switch cb2703 t2700 t2701 closed
switch cb4453 t4450 t4451 closed
switch ds3462 t3459 t538 closed
switch cb4762 t4759 t4760 closed
switch ds1323 t1320 t1321 closed
switch cb1802 t1798 t1799 closed
switch cb1833 t1829 t1830 closed
switch ds3624 t3604 t3622 closed
switch cb3212 t3209 t3210 closed
switch cb5379 t5376 t5377 closed
switch ds4963 t4954 t4961 closed
switch ds1611 t1602 t1609 closed
switch ds1277 t1256 t1274 open
switch ds5106 t5093 t944 closed
switch ds1112 t1109 t1074 closed
switch ds5266 t5238 t5264 closed
switch ds2868 t2860 t2866 closed
switch ds2275 t2272 t2246 closed
switch cb4042 t4038 t4039 closed
switch ds4708 t4702 t860 closed
switch ds2587 t2581 t316 closed
switch cb1495 t1492 t1493 closed
switch cb2345 t2342 t2343 closed
switch ds1364 t1331 t1362 closed
switch ds4542 t4497 t4540 open
switch ds4458 t4455 t4456 closed
switch cb3523 t3520 t3521 closed
switch cb4024 t4021 t4022 closed
switch ds1797 t1793 t146 closed
switch ds2350 t2326 t2348 closed
switch ds3436 t3433 t531 closed
switch ds2078 t2069 t2076 closed
switch cb4866 t4863 t4864 closed
switch cb4641 t4638 t4639 closed
switch cb2617 t2613 t2614 closed
switch ds4135 t4132 t4130 closed
switch ds1825 t1816 t1823 closed
switch ds1298 t1289 t1296 closed
switch ds1982 t1972 t1980 closed
switch ds3035 t2992 t3033 closed
switch ds1548 t1545 t1543 closed
switch cb4146 t4142 t4143 closed
switch ds5402 t5387 t1031 closed
switch ds1386 t1382 t51 closed
switch cb3993 t3990 t3991 closed
switch ds1347 t1332 t1344 open
switch cb3451 t3448 t3449 closed
switch ds1185 t1182 t1166 closed
switch cb4977 t4974 t4975 closed
switch ds4400 t4394 t858 closed
switch ds1343 t1339 t47 closed
switch ds1341 t1332 t1338 closed
switch cb4075 t4072 t4073 closed
switch cb3466 t3463 t3464 closed
switch ds2487 t2473 t289 closed
switch ds4579 t4576 t4566 closed
switch ds4717 t4655 t4715 closed
switch cb5146 t5143 t5144 closed
switch ds1311 t1301 t1309 closed
switch cb4209 t4206 t4207 closed
switch cb3663 t3659 t3660 closed
switch cb4258 t4255 t4256 closed
switch cb3340 t3337 t3338 closed
switch ds5471 t5463 t1046 closed
switch ds3922 t3916 t673 closed
switch ds1627 t1621 t106 closed
switch ds2267 t2244 t2265 closed
switch ds2821 t2818 t2798 closed
switch ds3843 t3825 t3841 closed
switch cb4814 t4811 t4812 closed
switch ds3499 t3481 t627 closed
switch ds3835 t3832 t656 closed
switch ds4475 t4472 t864 closed
switch cb2104 t2101 t2102 closed
switch ds1638 t1635 t1633 closed
switch ds3452 t3449 t543 closed
switch ds1887 t1884 t1882 closed
switch ds3601 t3598 t3584 closed
switch ds2319 t2315 t260 closed
switch cb4846 t4843 t4844 closed
switch cb3477 t3474 t3475 closed
switch ds3312 t3284 t3310 closed
switch ds2662 t2659 t2650 closed
switch cb2479 t2476 t2477 closed
switch ds4298 t4286 t774 closed
switch ds5206 t5203 t5187 closed
switch ds1859 t1835 t1857 closed
switch cb2648 t2644 t2645 closed
switch ds1583 t1574 t1581 closed
switch cb4693 t4690 t4691 closed
switch ds3248 t3242 t483 closed
switch ds2061 t2058 t2042 closed
switch ds5237 t5234 t5187 closed
switch ds2431 t2425 t290 closed
switch ds5351 t5338 t5349 closed
switch ds3439 t3421 t3437 closed
switch ds3465 t3447 t3463 closed
switch ds4972 t4966 t917 closed
switch cb2777 t2774 t2775 closed
switch ds5026 t5023 t5024 closed
switch ds5346 t5338 t5344 closed
switch ds5111 t5108 t5094 closed
switch ds3527 t3519 t3525 closed
switch ds3506 t3503 t3501 closed
switch cb2875 t2872 t2873 closed
switch ds3379 t3376 t3374 closed
switch ds3018 t3015 t3013 closed
switch cb4779 t4776 t4777 closed
switch cb4789 t4786 t4787 closed
switch cb3353 t3350 t3351 closed
switch ds5231 t5228 t5226 closed
switch cb5358 t5355 t5356 closed
switch ds2471 t2441 t358 closed
switch ds3031 t3028 t2993 closed
switch ds2884 t2871 t2882 closed
switch ds2807 t2795 t2805 closed
switch ds4310 t4288 t769 closed
switch ds4906 t4900 t957 closed
switch cb1572 t1568 t1569 closed
switch ds3890 t3887 t661 closed
switch cb2711 t2708 t2709 closed
switch cb4359 t4356 t4357 closed
switch ds5103 t5092 t5101 closed
switch ds5105 t5102 t5093 closed
switch ds1561 t1558 t1556 closed
switch ds3838 t3825 t3836 closed
switch ds4577 t4565 t4575 closed
switch cb1821 t1818 t1819 closed
switch cb1618 t1615 t1616 closed
switch ds5312 t5309 t991 closed
switch ds3401 t3398 t3387 closed
switch ds1715 t1712 t1710 closed
switch cb2185 t2182 t2183 closed
switch ds1706 t1703 t1677 closed
switch ds1078 t1073 t1076 closed
switch ds1589 t1574 t1587 open
switch ds4834 t4831 t4829 closed
switch cb3497 t3494 t3495 closed
switch cb5443 t5439 t5440 closed
switch cb1705 t1702 t1703 closed
switch ds3961 t3958 t3956 closed
switch ds5417 t5389 t5415 closed
switch ds2950 t2935 t2948 closed
switch ds3348 t3345 t3343 closed
switch cb4892 t4889 t4890 closed
switch ds2944 t2935 t2942 closed
switch cb5262 t5259 t5260 closed
switch ds2462 t2439 t2460 closed
switch ds2669 t2651 t410 closed
switch ds2859 t2856 t383 closed
switch cb3979 t3976 t3977 closed
switch cb2723 t2719 t2720 closed
switch ds5482 t5479 t5465 closed
switch ds2826 t2823 t2824 closed
switch ds1313 t1310 t1308 closed
switch ds3154 t3151 t3135 closed
switch ds3062 t3058 t435 closed
switch ds2132 t2123 t2130 open
switch cb3900 t3897 t3898 closed
switch ds3741 t3738 t3736 closed
switch ds1826 t1817 t1823 open
switch cb5267 t5264 t5265 closed
switch cb3823 t3820 t3821 closed
switch ds4979 t4973 t923 closed
switch ds1657 t1654 t1655 closed
switch ds4758 t4752 t874 closed
switch cb5071 t5067 t5068 closed
switch ds2217 t2214 t231 closed
switch ds3219 t3216 t3196 closed
switch ds5079 t5076 t5074 closed
switch ds4438 t4432 t790 closed
switch ds4183 t4159 t4181 closed
switch ds4891 t4881 t4889 closed
switch ds5193 t5190 t5188 closed
switch ds3927 t3924 t3908 closed
switch ds4670 t4664 t877 closed
switch ds3235 t3232 t3230 closed
switch cb3185 t3181 t3182 closed
switch ds1472 t1469 t65 closed
switch ds2371 t2368 t2366 closed
switch ds2705 t2657 t340 closed
switch cb1373 t1370 t1371 closed
switch cb1790 t1786 t1787 closed
switch ds4851 t4842 t4848 open
switch cb4616 t4612 t4613 closed
switch ds4254 t4216 t756 closed
switch ds4800 t4797 t876 closed
switch cb3972 t3969 t3970 closed
switch ds2333 t2330 t2328 closed
switch cb4352 t4348 t4349 closed
switch cb4326 t4323 t4324 closed
switch cb1631 t1628 t1629 closed
switch ds5268 t5265 t982 closed
switch cb4252 t4249 t4250 closed
switch cb4284 t4280 t4281 closed
switch ds1265 t1256 t1262 closed
switch ds1410 t1407 t1405 closed
switch cb5059 t5056 t5057 closed
switch ds2138 t2123 t2136 closed
switch ds2920 t2916 t2918 closed
switch ds3043 t3040 t2993 closed
switch ds2693 t2655 t368 closed
switch ds5489 t5486 t1052 closed
switch ds1437 t1431 t73 closed
switch ds2913 t2898 t2910 open
switch ds5407 t5404 t5388 closed
switch cb2624 t2621 t2622 closed
switch ds1977 t1974 t1972 closed
switch ds4614 t4593 t4612 open
switch ds4539 t4535 t868 closed
switch cb1535 t1532 t1533 closed
switch ds1106 t1103 t1101 closed
switch cb1759 t1756 t1757 closed
switch ds2222 t2219 t228 closed
switch cb3011 t3008 t3009 closed
switch ds4173 t4170 t4168 closed
switch ds2759 t2726 t2756 closed
switch ds4838 t4829 t4836 closed
switch cb4030 t4026 t4027 closed
switch ds1196 t1186 t1194 closed
switch ds3161 t3136 t466 closed
switch ds2344 t2335 t2342 closed
switch cb1848 t1845 t1846 closed
switch ds4167 t4161 t739 closed
switch ds2857 t2834 t2855 closed
switch ds4632 t4593 t4630 closed
switch ds4621 t4594 t4618 closed
switch ds3895 t3892 t669 closed
switch ds5413 t5410 t5389 closed
switch cb3104 t3100 t3101 closed
switch cb4731 t4728 t4729 closed
switch ds4192 t4189 t4187 closed
switch ds4905 t4902 t4900 closed
switch cb5136 t5133 t5134 closed
switch ds2470 t2467 t2441 closed
switch ds4079 t4070 t4077 open
switch cb4937 t4934 t4935 closed
switch ds2891 t2888 t395 closed
switch ds5460 t5433 t5457 open
switch ds3955 t3949 t682 closed
switch cb1163 t1160 t1161 closed
switch ds3819 t3816 t641 closed
switch ds3986 t3983 t3948 closed
switch ds2735 t2726 t2732 closed
switch ds5243 t5240 t1010 closed
switch ds3000 t2994 t455 closed
switch cb2579 t2576 t2577 closed
switch ds1159 t1153 t14 closed
switch cb4647 t4643 t4644 closed
switch cb4653 t4649 t4650 closed
switch ds3349 t3343 t517 closed
switch cb5252 t5249 t5250 closed
switch ds1140 t1134 t4 closed
switch cb5199 t5196 t5197 closed
switch ds5378 t5375 t5376 closed
switch cb3764 t3760 t3761 closed
switch ds1177 t1167 t1175 closed
switch ds5399 t5386 t5397 closed
switch ds4847 t4844 t4842 closed
switch ds2755 t2751 t426 closed
switch ds3940 t3937 t3935 closed
switch ds4047 t4044 t4045 closed
switch cb2294 t2290 t2291 closed
switch cb5110 t5107 t5108 closed
switch ds2453 t2438 t275 closed
switch ds4738 t4735 t4733 closed
switch cb4538 t4534 t4535 closed
switch ds1540 t1531 t1538 closed
switch ds1204 t1201 t1166 closed
switch ds3560 t3541 t3558 closed
switch ds4276 t4267 t4274 open
switch cb1396 t1393 t1394 closed
switch ds3992 t3989 t3990 closed
switch ds3059 t3044 t3057 open
switch ds3490 t3479 t3488 closed
switch ds3120 t3112 t467 closed
switch ds5362 t5354 t5360 closed
switch cb3030 t3027 t3028 closed
switch ds2956 t2935 t2954 closed
switch ds2597 t2588 t2595 closed
switch cb4744 t4741 t4742 closed
switch ds3529 t3526 t560 closed
switch ds1304 t1280 t1302 closed
switch ds4763 t4760 t4656 closed
switch ds3258 t3249 t3256 closed
switch ds1337 t1334 t1332 closed
switch cb3265 t3262 t3263 closed
switch ds3346 t3336 t3344 closed
switch cb5311 t5308 t5309 closed
switch ds1494 t1474 t1492 closed
switch cb1873 t1870 t1871 closed
switch ds4166 t4163 t4161 closed
switch ds4552 t4549 t4547 closed
switch cb2268 t2265 t2266 closed
switch cb1777 t1774 t1775 closed
switch ds2145 t2124 t2142 open
switch ds1515 t1478 t107 closed
switch ds4062 t4044 t4060 closed
switch ds4772 t4764 t4770 closed
switch cb5342 t5339 t5340 closed
switch ds4998 t4992 t909 closed
switch ds1941 t1932 t1939 closed
switch cb2154 t2151 t2152 closed
switch cb3098 t3094 t3095 closed
switch cb5141 t5138 t5139 closed
switch ds4816 t4810 t883 closed
switch ds3865 t3856 t3863 open
switch ds3158 t3135 t3156 closed
switch ds2647 t2620 t2644 closed
switch ds3783 t3780 t3778 closed
switch ds5001 t4992 t4999 closed
switch cb4943 t4940 t4941 closed
switch ds1689 t1674 t120 closed
switch ds1592 t1588 t111 closed
switch ds2055 t2052 t2050 closed
switch ds2690 t2654 t2688 closed
switch ds3914 t3911 t3909 closed
switch ds4139 t4130 t4136 open
switch ds1294 t1291 t1289 closed
switch ds5100 t5092 t1007 closed
switch cb5475 t5472 t5473 closed
switch cb2890 t2887 t2888 closed
switch cb2205 t2202 t2203 closed
switch ds2191 t2188 t278 closed
switch ds5229 t5186 t5227 closed
switch cb3359 t3356 t3357 closed
switch ds4705 t4695 t4703 closed
switch ds5477 t5464 t1048 closed
switch ds3123 t3112 t3121 closed
switch cb4272 t4269 t4270 closed
switch ds3399 t3386 t3397 closed
switch ds5013 t5004 t5011 closed
switch ds5251 t5238 t5249 closed
switch ds5532 t5517 t5529 closed
switch ds3054 t3045 t3051 closed
switch ds3103 t3064 t3100 open
switch ds4040 t4019 t4038 closed
switch ds3012 t3009 t2993 closed
switch cb4459 t4456 t4457 closed
switch ds4366 t4362 t770 closed
switch ds2530 t2526 t306 closed
switch cb3005 t3002 t3003 closed
switch ds2635 t2620 t2632 open
switch ds3668 t3653 t3665 closed
switch ds4185 t4182 t4180 closed
switch ds3537 t3519 t3535 closed
switch cb4172 t4169 t4170 closed
switch cb4302 t4299 t4300 closed
switch ds1229 t1226 t1224 closed
switch ds2046 t2041 t2044 closed
switch ds4470 t4467 t842 closed
switch ds5330 t5307 t5328 closed
switch cb5015 t5011 t5012 closed
switch ds5357 t5354 t5355 closed
switch ds4660 t4655 t4658 closed
switch ds2593 t2590 t2588 closed
switch ds1397 t1394 t87 closed
switch ds2227 t2223 t2225 closed
switch ds4724 t4714 t4722 closed
switch cb1566 t1562 t1563 closed
switch ds2094 t2088 t196 closed
switch ds3744 t3735 t3742 closed
switch ds4107 t4103 t713 closed
switch ds3830 t3827 t653 closed
switch ds2338 t2328 t2336 closed
switch cb5469 t5466 t5467 closed
switch ds4080 t4071 t4077 closed
switch ds2615 t2600 t2613 closed
switch ds3840 t3837 t696 closed
switch ds4263 t4217 t4261 closed
switch ds2609 t2600 t2607 closed
switch ds4886 t4883 t4881 closed
switch ds1862 t1856 t185 closed
switch cb3588 t3585 t3586 closed
switch ds4597 t4593 t4595 closed
switch ds4463 t4455 t4461 closed
switch ds2990 t2987 t2973 closed
switch ds3160 t3157 t3136 closed
switch ds1179 t1176 t1174 closed
switch cb4598 t4595 t4596 closed
switch ds2837 t2834 t2835 closed
switch ds2663 t2650 t343 closed
switch ds4381 t4375 t817 closed
switch cb3752 t3748 t3749 closed
switch ds3888 t3875 t3886 closed
switch cb2403 t2400 t2401 closed
switch ds4034 t4019 t4032 closed
switch cb3179 t3175 t3176 closed
switch cb2541 t2537 t2538 closed
switch ds4283 t4268 t4280 closed
switch cb3218 t3215 t3216 closed
switch ds1608 t1602 t100 closed
switch cb1299 t1296 t1297 closed
switch ds1682 t1679 t1673 closed
switch ds3762 t3735 t3760 open
switch ds4380 t4377 t4375 closed
switch ds2580 t2577 t2561 closed
switch cb4706 t4703 t4704 closed
switch ds4857 t4842 t4854 open
switch cb4398 t4395 t4396 closed
switch cb3110 t3106 t3107 closed
switch ds3184 t3169 t3181 closed
switch ds2612 t2608 t312 closed
switch ds3509 t3500 t3507 open
switch cb2598 t2595 t2596 closed
switch ds5380 t5377 t1017 closed
switch ds4425 t4422 t4420 closed
switch ds2828 t2825 t375 closed
switch cb1145 t1142 t1143 closed
switch ds5341 t5338 t5339 closed
switch ds2568 t2562 t311 closed
switch ds1607 t1604 t1602 closed
switch cb4100 t4096 t4097 closed
switch cb5481 t5478 t5479 closed
switch ds1158 t1155 t1153 closed
switch ds1938 t1935 t1933 closed
switch ds3174 t3171 t3169 closed
switch cb4520 t4516 t4517 closed
switch cb3818 t3815 t3816 closed
switch cb5280 t5276 t5277 closed
switch ds3853 t3825 t3851 closed
switch ds3213 t3210 t3195 closed
switch ds5140 t5132 t5138 closed
switch ds3320 t3315 t3318 closed
switch ds5372 t5354 t5370 closed
switch ds4347 t4343 t766 closed
switch ds1521 t1479 t80 closed
switch cb1379 t1375 t1376 closed
switch ds3618 t3603 t3616 closed
switch ds4023 t4019 t4021 closed
switch cb2902 t2899 t2900 closed
switch ds1753 t1750 t1748 closed
switch ds2067 t2064 t2062 closed
switch cb5527 t5523 t5524 closed
switch cb3649 t3646 t3647 closed
switch cb2717 t2713 t2714 closed
switch ds2978 t2975 t2971 closed
switch cb2098 t2095 t2096 closed
switch ds1254 t1251 t1166 closed
switch cb1727 t1724 t1725 closed
switch ds2194 t2181 t2192 closed
switch cb1489 t1486 t1487 closed
switch ds4874 t4871 t4869 closed
switch cb4712 t4709 t4710 closed
switch ds2646 t2619 t2644 open
switch ds1081 t1075 t26 closed
switch ds2752 t2725 t2750 open
switch ds5083 t5074 t5080 closed
switch cb4036 t4032 t4033 closed
switch cb5027 t5024 t5025 closed
switch ds4828 t4822 t891 closed
switch cb4833 t4830 t4831 closed
switch ds2778 t2775 t353 closed
switch ds2771 t2768 t2769 closed
switch cb3555 t3552 t3553 closed
switch ds5263 t5260 t1037 closed
switch cb2435 t2432 t2433 closed
switch ds5462 t5458 t1061 closed
switch ds1520 t1517 t1479 closed
switch ds2404 t2401 t2399 closed
switch ds4785 t4782 t905 closed
switch ds4872 t4862 t4870 closed
switch cb3657 t3654 t3655 closed
switch cb1528 t1525 t1526 closed
switch ds4545 t4541 t896 closed
switch ds4128 t4125 t735 closed
switch cb2742 t2738 t2739 closed
switch ds5020 t5005 t5017 closed
switch cb2008 t2005 t2006 closed
switch ds4196 t4187 t4194 closed
switch cb5331 t5328 t5329 closed
switch ds3753 t3749 t626 closed
switch ds3155 t3135 t492 closed
switch cb4661 t4658 t4659 closed
switch cb3643 t3640 t3641 closed
switch cb4590 t4587 t4588 closed
switch ds2091 t2081 t2089 closed
switch ds1467 t1464 t63 closed
switch ds4151 t4148 t4149 closed
switch ds4423 t4413 t4421 closed
switch ds2844 t2841 t449 closed
switch cb4308 t4305 t4306 closed
switch cb2364 t2361 t2362 closed
switch cb1879 t1876 t1877 closed
switch ds2970 t2967 t417 closed
switch ds1874 t1871 t1836 closed
switch ds1490 t1487 t1474 closed
switch ds3283 t3280 t489 closed
switch ds2241 t2237 t232 closed
switch cb1409 t1406 t1407 closed
switch ds4701 t4695 t863 closed
switch ds5179 t5176 t5174 closed
switch ds2452 t2449 t2438 closed
switch ds2084 t2041 t2082 closed
switch ds4006 t4003 t3989 closed
switch ds3241 t3238 t3222 closed
switch ds2687 t2654 t420 closed
switch ds5171 t5162 t5169 closed
switch ds3424 t3421 t3422 closed
switch ds4271 t4267 t4269 closed
switch ds1931 t1927 t171 closed
switch ds3551 t3540 t578 closed
switch ds4620 t4593 t4618 open
switch ds4832 t4822 t4830 closed
switch cb5242 t5239 t5240 closed
switch ds4013 t4010 t693 closed
switch cb2445 t2442 t2443 closed
switch cb1585 t1581 t1582 closed
switch ds4757 t4754 t4752 closed
switch ds4145 t4130 t4142 closed
switch ds3405 t3387 t3403 closed
switch ds3705 t3684 t667 closed
switch ds5122 t5113 t5120 closed
switch ds3417 t3389 t3415 closed
switch ds5395 t5392 t5386 closed
switch ds1565 t1556 t1562 open
switch ds1534 t1524 t1532 closed
switch ds2640 t2619 t2638 open
switch ds5085 t5081 t937 closed
switch ds5167 t5164 t5162 closed
switch ds5129 t5114 t5126 closed
switch ds4592 t4568 t824 closed
switch ds2402 t2378 t2400 closed
switch ds3602 t3584 t577 closed
switch ds1807 t1780 t1804 closed
switch ds2372 t2366 t254 closed
switch ds2264 t2244 t244 closed
switch ds3621 t3604 t590 closed
switch cb4152 t4149 t4150 closed
switch ds1672 t1654 t110 closed
switch cb5151 t5148 t5149 closed
switch ds4903 t4860 t4901 closed
switch ds5072 t5068 t931 closed
switch cb3418 t3415 t3416 closed
switch ds2540 t2501 t2537 open
switch ds2724 t2720 t338 closed
switch ds5046 t5023 t5044 closed
switch ds1950 t1946 t169 closed
switch ds1698 t1675 t1696 closed
switch ds3554 t3540 t3552 closed
switch ds3431 t3428 t602 closed
switch ds1732 t1708 t1730 closed
switch ds5513 t5505 t5511 closed
switch cb2636 t2632 t2633 closed
switch cb2391 t2388 t2389 closed
switch ds3053 t3044 t3051 open
switch ds2672 t2651 t2670 closed
switch cb3844 t3841 t3842 closed
switch ds3868 t3864 t651 closed
switch ds2028 t2025 t2023 closed
switch cb2827 t2824 t2825 closed
switch ds1093 t1090 t1074 closed
switch cb5514 t5511 t5512 closed
switch ds1646 t1640 t147 closed
switch ds5173 t5170 t5154 closed
switch cb1507 t1504 t1505 closed
switch ds4633 t4594 t4630 open
switch ds1456 t1450 t67 closed
switch ds2718 t2714 t336 closed
switch ds3294 t3291 t498 closed
switch ds1131 t1128 t1074 closed
switch ds2997 t2992 t2995 closed
switch ds2409 t2399 t2407 closed
switch cb4469 t4466 t4467 closed
switch cb3159 t3156 t3157 closed
switch ds3572 t3543 t3570 closed
switch ds4273 t4270 t4268 closed
switch ds3644 t3641 t3608 closed
switch ds4116 t4108 t4114 closed
switch ds5528 t5524 t1067 closed
switch ds2037 t2022 t2035 open
switch ds3281 t3273 t3279 closed
switch ds3912 t3907 t3910 closed
switch cb4165 t4162 t4163 closed
switch cb5326 t5323 t5324 closed
switch ds1536 t1533 t1531 closed
switch ds1139 t1136 t1134 closed
switch cb2121 t2118 t2119 closed
switch cb5286 t5282 t5283 closed
switch ds3590 t3582 t575 closed
switch ds3025 t3022 t3020 closed
switch cb3061 t3057 t3058 closed
switch ds1317 t1308 t1315 closed
switch ds1990 t1987 t1952 closed
switch ds1912 t1908 t159 closed
switch cb2060 t2057 t2058 closed
switch ds2007 t1998 t2005 closed
switch cb2469 t2466 t2467 closed
switch cb3430 t3427 t3428 closed
switch ds2074 t2071 t2069 closed
switch ds3934 t3928 t676 closed
switch ds2031 t2022 t2029 open
switch ds2186 t2183 t221 closed
switch cb5002 t4999 t5000 closed
switch ds5051 t5023 t5049 closed
switch ds2842 t2834 t2840 closed
switch ds1636 t1593 t1634 closed
switch cb3573 t3570 t3571 closed
switch cb2146 t2142 t2143 closed
switch ds4468 t4455 t4466 closed
switch ds2166 t2157 t2164 closed
switch cb1117 t1114 t1115 closed
switch cb1151 t1148 t1149 closed
switch cb2958 t2954 t2955 closed
switch ds5123 t5114 t5120 open
switch ds5419 t5416 t5390 closed
switch ds5414 t5389 t1028 closed
switch ds2716 t2707 t2713 open
switch ds2847 t2834 t2845 closed
switch ds4067 t4044 t4065 closed
switch ds3252 t3242 t3250 closed
switch ds1872 t1863 t1870 closed
switch ds3824 t3821 t639 closed
switch ds1355 t1351 t71 closed
switch ds4627 t4594 t4624 open
switch ds3004 t2994 t3002 closed
switch ds3557 t3541 t599 closed
switch ds4025 t4022 t4020 closed
switch ds2009 t2006 t1952 closed
switch ds1162 t1153 t1160 closed
switch cb2858 t2855 t2856 closed
switch ds1549 t1543 t101 closed
switch ds3016 t2992 t3014 closed
switch ds4821 t4818 t4802 closed
switch ds2976 t2973 t2974 closed
switch ds5335 t5307 t5333 closed
switch ds3393 t3390 t3391 closed
switch cb4379 t4376 t4377 closed
switch ds2383 t2378 t2381 closed
switch ds1211 t1205 t23 closed
switch ds5442 t5433 t5439 closed
switch ds1367 t1363 t42 closed
switch cb2592 t2589 t2590 closed
switch cb3445 t3442 t3443 closed
switch ds3429 t3421 t3427 closed
switch ds2643 t2639 t323 closed
switch ds3207 t3204 t3194 closed
switch ds2317 t2278 t2314 closed
switch ds3260 t3257 t3222 closed
switch ds3967 t3964 t3948 closed
switch ds4257 t4216 t4255 closed
switch ds1760 t1757 t1755 closed
switch ds1129 t1120 t1127 closed
switch ds3747 t3743 t629 closed
switch ds3620 t3617 t3604 closed
switch ds5248 t5245 t977 closed
switch ds2591 t2581 t2589 closed
switch ds3105 t3101 t443 closed
switch ds1147 t1141 t17 closed
switch cb3691 t3688 t3689 closed
switch ds3885 t3882 t683 closed
switch ds1695 t1675 t117 closed
switch cb4386 t4383 t4384 closed
switch ds3931 t3907 t3929 closed
switch ds2446 t2443 t2437 closed
switch cb5400 t5397 t5398 closed
switch cb3637 t3634 t3635 closed
switch ds3354 t3351 t3316 closed
switch ds5320 t5307 t5318 closed
switch cb1385 t1381 t1382 closed
switch ds4959 t4956 t4954 closed
switch cb2085 t2082 t2083 closed
switch ds4000 t3997 t3988 closed
switch cb1658 t1655 t1656 closed
switch ds4932 t4929 t4913 closed
switch cb4332 t4329 t4330 closed
switch ds5401 t5398 t5387 closed
switch ds4840 t4837 t4802 closed
switch ds1720 t1710 t1718 closed
switch ds3323 t3317 t525 closed
switch cb1342 t1338 t1339 closed
switch ds1150 t1141 t1148 closed
switch ds5142 t5139 t1000 closed
switch ds1963 t1953 t1961 closed
switch ds3085 t3064 t3082 open
switch ds2599 t2596 t2561 closed
switch cb2754 t2750 t2751 closed
switch ds4681 t4678 t4676 closed
switch ds5177 t5153 t5175 closed
switch cb4485 t4482 t4483 closed
switch ds3205 t3193 t3203 closed
switch cb3491 t3488 t3489 closed
switch ds4856 t4841 t4854 closed
switch cb2491 t2488 t2489 closed
switch ds2764 t2725 t2762 closed
switch ds2289 t2285 t272 closed
switch ds2493 t2474 t284 closed
switch ds4512 t4497 t4510 open
switch ds2660 t2657 t2658 closed
switch ds3998 t3987 t3996 closed
switch ds4853 t4849 t886 closed
switch cb1348 t1344 t1345 closed
switch ds2584 t2560 t2582 closed
switch ds3696 t3682 t3694 closed
switch ds4530 t4497 t4528 closed
switch ds3807 t3803 t670 closed
switch ds1586 t1582 t94 closed
switch cb1964 t1961 t1962 closed
switch ds4726 t4723 t4721 closed
switch cb1746 t1743 t1744 closed
switch ds3799 t3778 t3796 open
switch cb4668 t4665 t4666 closed
switch ds2870 t2867 t389 closed
switch ds2109 t2100 t2107 closed
switch ds2129 t2126 t2124 closed
switch ds4307 t4287 t4305 closed
switch ds2357 t2347 t2355 closed
switch ds4205 t4199 t788 closed
switch cb2047 t2044 t2045 closed
switch cb1336 t1333 t1334 closed
switch ds3327 t3317 t3325 closed
switch ds2510 t2501 t2507 closed
switch ds1384 t1369 t1381 open
switch ds5070 t5055 t5067 open
switch ds1137 t1132 t1135 closed
switch ds4767 t4764 t4765 closed
switch ds2767 t2763 t349 closed
switch cb3849 t3846 t3847 closed
switch ds4186 t4180 t775 closed
switch cb5316 t5313 t5314 closed
switch ds1285 t1280 t1283 closed
switch ds4118 t4115 t730 closed
switch cb4996 t4993 t4994 closed
switch cb3709 t3706 t3707 closed
switch ds4537 t4498 t4534 open
switch ds4611 t4607 t833 closed
switch ds4743 t4733 t4741 closed
switch ds1202 t1193 t1200 closed
switch ds2251 t2248 t2242 closed
switch cb3800 t3796 t3797 closed
switch cb1441 t1438 t1439 closed
switch ds4679 t4655 t4677 closed
switch cb2288 t2284 t2285 closed
switch ds1832 t1817 t1829 open
switch ds2816 t2797 t438 closed
switch ds4069 t4066 t706 closed
switch cb3400 t3397 t3398 closed
switch ds4334 t4292 t828 closed
switch ds1170 t1165 t1168 closed
switch cb4134 t4131 t4132 closed
switch cb2585 t2582 t2583 closed
switch ds3208 t3194 t522 closed
switch cb3277 t3274 t3275 closed
switch ds1459 t1450 t1457 closed
switch cb2535 t2531 t2532 closed
switch ds3756 t3735 t3754 closed
switch cb1519 t1516 t1517 closed
switch ds4586 t4567 t827 closed
switch ds3217 t3195 t3215 closed
switch ds2610 t2601 t2607 open
switch cb4725 t4722 t4723 closed
switch ds4104 t4089 t4102 closed
switch ds2698 t2695 t2656 closed
switch ds1713 t1708 t1711 closed
switch ds1834 t1830 t139 closed
switch ds3091 t3064 t3088 closed
switch ds2649 t2645 t341 closed
switch cb5425 t5422 t5423 closed
switch cb1989 t1986 t1987 closed
switch cb2566 t2563 t2564 closed
switch ds5343 t5340 t1009 closed
switch ds3087 t3083 t448 closed
switch cb4898 t4895 t4896 closed
switch ds4484 t4476 t4482 closed
switch ds4976 t4966 t4974 closed
switch cb2517 t2513 t2514 closed
switch ds4341 t4338 t4336 closed
switch ds2199 t2181 t2197 closed
switch ds3589 t3586 t3582 closed
switch cb3740 t3737 t3738 closed
switch cb5166 t5163 t5164 closed
switch ds4407 t4401 t782 closed
switch ds2238 t2223 t2236 open
switch ds4385 t4375 t4383 closed
switch ds5494 t5491 t1063 closed
switch ds3699 t3683 t616 closed
switch ds1427 t1403 t1425 closed
switch ds1453 t1443 t1451 closed
switch ds2392 t2389 t2387 closed
switch cb5124 t5120 t5121 closed
switch ds3446 t3443 t563 closed
switch cb3867 t3863 t3864 closed
switch ds5088 t5073 t5086 closed
switch cb4246 t4243 t4244 closed
switch ds2680 t2677 t2653 closed
switch cb3703 t3700 t3701 closed
switch d1053cb0 t1052 t1052f0 closed
switch d1053cb1 t1052 t1052f1 closed
switch d1014cb0 t1013 t1013f0 closed
switch d1014cb1 t1013 t1013f1 closed
switch d356cb0 t355 t355f0 closed
switch d356cb1 t355 t355f1 closed
switch d136cb0 t135 t135f0 closed
switch d136cb1 t135 t135f1 closed
switch d802cb0 t801 t801f0 closed
switch d802cb1 t801 t801f1 closed
switch d9cb0 t8 t8f0 closed
switch d9cb1 t8 t8f1 closed
switch d264cb0 t263 t263f0 closed
switch d264cb1 t263 t263f1 closed
switch d840cb0 t839 t839f0 closed
switch d840cb1 t839 t839f1 closed
switch d767cb0 t766 t766f0 closed
switch d767cb1 t766 t766f1 closed
switch d704cb0 t703 t703f0 closed
switch d704cb1 t703 t703f1 closed
switch d297cb0 t296 t296f0 closed
switch d297cb1 t296 t296f1 closed
switch d722cb0 t721 t721f0 closed
switch d722cb1 t721 t721f1 closed
switch d1047cb0 t1046 t1046f0 closed
switch d1047cb1 t1046 t1046f1 closed
switch d881cb0 t880 t880f0 closed
switch d881cb1 t880 t880f1 closed
switch d710cb0 t709 t709f0 closed
switch d710cb1 t709 t709f1 closed
switch d990cb0 t989 t989f0 closed
switch d990cb1 t989 t989f1 closed
switch d402cb0 t401 t401f0 closed
switch d402cb1 t401 t401f1 closed
switch d34cb0 t33 t33f0 closed
switch d34cb1 t33 t33f1 closed
switch d99cb0 t98 t98f0 closed
switch d99cb1 t98 t98f1 closed
switch d728cb0 t727 t727f0 closed
switch d728cb1 t727 t727f1 closed
switch d821cb0 t820 t820f0 closed
switch d821cb1 t820 t820f1 closed
switch d220cb0 t219 t219f0 closed
switch d220cb1 t219 t219f1 closed
switch d567cb0 t566 t566f0 closed
switch d567cb1 t566 t566f1 closed
switch d510cb0 t509 t509f0 closed
switch d510cb1 t509 t509f1 closed
switch d536cb0 t535 t535f0 closed
switch d536cb1 t535 t535f1 closed
switch d339cb0 t338 t338f0 closed
switch d339cb1 t338 t338f1 closed
switch d324cb0 t323 t323f0 closed
switch d324cb1 t323 t323f1 closed
switch d832cb0 t831 t831f0 closed
switch d832cb1 t831 t831f1 closed
switch d160cb0 t159 t159f0 closed
switch d160cb1 t159 t159f1 closed
switch d561cb0 t560 t560f0 closed
switch d561cb1 t560 t560f1 closed
switch d747cb0 t746 t746f0 closed
switch d747cb1 t746 t746f1 closed
switch d180cb0 t179 t179f0 closed
switch d180cb1 t179 t179f1 closed
switch d348cb0 t347 t347f0 closed
switch d348cb1 t347 t347f1 closed
switch d249cb0 t248 t248f0 closed
switch d249cb1 t248 t248f1 closed
switch d85cb0 t84 t84f0 closed
switch d85cb1 t84 t84f1 closed
switch d555cb0 t554 t554f0 closed
switch d555cb1 t554 t554f1 closed
switch d276cb0 t275 t275f0 closed
switch d276cb1 t275 t275f1 closed
switch d665cb0 t664 t664f0 closed
switch d665cb1 t664 t664f1 closed
switch d1029cb0 t1028 t1028f0 closed
switch d1029cb1 t1028 t1028f1 closed
switch d965cb0 t964 t964f0 closed
switch d965cb1 t964 t964f1 closed
switch d2cb0 t1 t1f0 closed
switch d2cb1 t1 t1f1 closed
switch d484cb0 t483 t483f0 closed
switch d484cb1 t483 t483f1 closed
switch d21cb0 t20 t20f0 closed
switch d21cb1 t20 t20f1 closed
switch d853cb0 t852 t852f0 closed
switch d853cb1 t852 t852f1 closed
switch d396cb0 t395 t395f0 closed
switch d396cb1 t395 t395f1 closed
switch d887cb0 t886 t886f0 closed
switch d887cb1 t886 t886f1 closed
switch d255cb0 t254 t254f0 closed
switch d255cb1 t254 t254f1 closed
switch d478cb0 t477 t477f0 closed
switch d478cb1 t477 t477f1 closed
switch d142cb0 t141 t141f0 closed
switch d142cb1 t141 t141f1 closed
switch d606cb0 t605 t605f0 closed
switch d606cb1 t605 t605f1 closed
switch d305cb0 t304 t304f0 closed
switch d305cb1 t304 t304f1 closed
switch d761cb0 t760 t760f0 closed
switch d761cb1 t760 t760f1 closed
switch d932cb0 t931 t931f0 closed
switch d932cb1 t931 t931f1 closed
switch d786cb0 t785 t785f0 closed
switch d786cb1 t785 t785f1 closed
switch d128cb0 t127 t127f0 closed
switch d128cb1 t127 t127f1 closed
switch d1035cb0 t1034 t1034f0 closed
switch d1035cb1 t1034 t1034f1 closed
switch d384cb0 t383 t383f0 closed
switch d384cb1 t383 t383f1 closed
switch d442cb0 t441 t441f0 closed
switch d442cb1 t441 t441f1 closed
switch d189cb0 t188 t188f0 closed
switch d189cb1 t188 t188f1 closed
switch d612cb0 t611 t611f0 closed
switch d612cb1 t611 t611f1 closed
switch d241cb0 t240 t240f0 closed
switch d241cb1 t240 t240f1 closed
switch d694cb0 t693 t693f0 closed
switch d694cb1 t693 t693f1 closed
switch d424cb0 t423 t423f0 closed
switch d424cb1 t423 t423f1 closed
switch d903cb0 t902 t902f0 closed
switch d903cb1 t902 t902f1 closed
switch d52cb0 t51 t51f0 closed
switch d52cb1 t51 t51f1 closed
switch d285cb0 t284 t284f0 closed
switch d285cb1 t284 t284f1 closed
switch d490cb0 t489 t489f0 closed
switch d490cb1 t489 t489f1 closed
switch d315cb0 t314 t314f0 closed
switch d315cb1 t314 t314f1 closed
switch d333cb0 t332 t332f0 closed
switch d333cb1 t332 t332f1 closed
switch d1041cb0 t1040 t1040f0 closed
switch d1041cb1 t1040 t1040f1 closed
switch d378cb0 t377 t377f0 closed
switch d378cb1 t377 t377f1 closed
switch d66cb0 t65 t65f0 closed
switch d66cb1 t65 t65f1 closed
switch d418cb0 t417 t417f0 closed
switch d418cb1 t417 t417f1 closed
switch d975cb0 t974 t974f0 closed
switch d975cb1 t974 t974f1 closed
switch d214cb0 t213 t213f0 closed
switch d214cb1 t213 t213f1 closed
switch d576cb0 t575 t575f0 closed
switch d576cb1 t575 t575f1 closed
switch d229cb0 t228 t228f0 closed
switch d229cb1 t228 t228f1 closed
switch d625cb0 t624 t624f0 closed
switch d625cb1 t624 t624f1 closed
switch d463cb0 t462 t462f0 closed
switch d463cb1 t462 t462f1 closed
switch d812cb0 t811 t811f0 closed
switch d812cb1 t811 t811f1 closed
switch d542cb0 t541 t541f0 closed
switch d542cb1 t541 t541f1 closed
switch d1059cb0 t1058 t1058f0 closed
switch d1059cb1 t1058 t1058f1 closed
switch d681cb0 t680 t680f0 closed
switch d681cb1 t680 t680f1 closed
switch d634cb0 t633 t633f0 closed
switch d634cb1 t633 t633f1 closed
switch d372cb0 t371 t371f0 closed
switch d372cb1 t371 t371f1 closed
switch d499cb0 t498 t498f0 closed
switch d499cb1 t498 t498f1 closed
switch d154cb0 t153 t153f0 closed
switch d154cb1 t153 t153f1 closed
switch d948cb0 t947 t947f0 closed
switch d948cb1 t947 t947f1 closed
switch d588cb0 t587 t587f0 closed
switch d588cb1 t587 t587f1 closed
switch d582cb0 t581 t581f0 closed
switch d582cb1 t581 t581f1 closed
load d1053 t1052
line d468 t466 t467
load d1014 t1013
line d600 t598 t599
line d906 t904 t905
line d805 t803 t804
line d1050 t1048 t1049
line d631 t629 t630
line d116 t114 t115
generator d170 t169
load d356 t355
transformer d406 t404 t405
line d46 t44 t45
line d151 t149 t150
load d136 t135
load d802 t801
line d24 t22 t23
line d684 t682 t683
line d308 t306 t307
line d282 t280 t281
transformer d765 t763 t764
line d533 t531 t532
line d75 t73 t74
line d615 t613 t614
line d795 t793 t794
load d9 t8
line d148 t146 t147
load d264 t263
line d573 t571 t572
line d226 t224 t225
line d342 t340 t341
generator d938 t937
line d69 t67 t68
load d840 t839
generator d195 t194
transformer d946 t944 t945
generator d1020 t1019
transformer d663 t661 t662
load d767 t766
line d545 t543 t544
line d655 t653 t654
line d893 t891 t892
generator d408 t407
load d704 t703
line d439 t437 t438
transformer d851 t849 t850
line d270 t268 t269
shunt d465 t464
line d1008 t1006 t1007
generator d436 t435
transformer d376 t374 t375
line d27 t25 t26
load d297 t296
line d173 t171 t172
line d697 t695 t696
line d330 t328 t329
line d273 t271 t272
line d744 t742 t743
load d722 t721
line d815 t813 t814
line d900 t898 t899
load d1047 t1046
line d984 t982 t983
line d393 t391 t392
line d369 t367 t368
load d881 t880
line d678 t676 t677
load d710 t709
load d990 t989
transformer d434 t432 t433
line d318 t316 t317
line d246 t244 t245
load d402 t401
shunt d43 t42
line d1044 t1042 t1043
line d294 t292 t293
load d34 t33
transformer d140 t138 t139
load d99 t98
line d968 t966 t967
line d658 t656 t657
load d728 t727
line d792 t790 t791
line d163 t161 t162
line d345 t343 t344
load d821 t820
load d220 t219
line d456 t454 t455
generator d716 t715
line d92 t90 t91
transformer d178 t176 t177
load d567 t566
load d510 t509
load d536 t535
line d558 t556 t557
load d339 t338
line d789 t787 t788
load d324 t323
line d843 t841 t842
line d671 t669 t670
line d261 t259 t260
line d897 t895 t896
load d832 t831
line d618 t616 t617
line d846 t844 t845
load d160 t159
line d628 t626 t627
line d496 t494 t495
generator d390 t389
line d267 t265 t266
line d327 t325 t326
line d1001 t999 t1000
line d1062 t1060 t1061
line d112 t110 t111
line d951 t949 t950
line d125 t123 t124
transformer d753 t751 t752
line d238 t236 t237
line d719 t717 t718
transformer d1057 t1055 t1056
line d579 t577 t578
load d561 t560
load d747 t746
load d180 t179
line d205 t203 t204
shunt d299 t298
line d818 t816 t817
transformer d623 t621 t622
transformer d233 t231 t232
load d348 t347
line d258 t256 t257
line d962 t960 t961
generator d913 t912
line d776 t774 t775
line d79 t77 t78
load d249 t248
line d564 t562 t563
line d472 t470 t471
transformer d610 t608 t609
load d85 t84
transformer d388 t386 t387
line d516 t514 t515
line d279 t277 t278
transformer d973 t971 t972
line d799 t797 t798
transformer d692 t690 t691
line d1072 t1070 t1071
transformer d732 t730 t731
transformer d158 t156 t157
line d859 t857 t858
line d453 t451 t452
transformer d1033 t1031 t1032
line d450 t448 t449
generator d755 t754
load d555 t554
line d829 t827 t828
load d276 t275
line d919 t917 t918
transformer d354 t352 t353
load d665 t664
line d878 t876 t877
line d15 t13 t14
line d447 t445 t446
line d359 t357 t358
line d362 t360 t361
transformer d64 t62 t63
load d1029 t1028
line d507 t505 t506
transformer d416 t414 t415
transformer d838 t836 t837
line d875 t873 t874
line d288 t286 t287
line d427 t425 t426
line d1038 t1036 t1037
load d965 t964
load d2 t1
line d421 t419 t420
load d484 t483
load d21 t20
line d890 t888 t889
line d987 t985 t986
load d853 t852
transformer d553 t551 t552
load d396 t395
line d122 t120 t121
load d887 t886
line d865 t863 t864
shunt d636 t635
line d645 t643 t644
shunt d430 t429
line d108 t106 t107
line d530 t528 t529
shunt d243 t242
line d411 t409 t410
line d548 t546 t547
line d211 t209 t210
line d72 t70 t71
load d255 t254
line d1065 t1063 t1064
line d55 t53 t54
line d1026 t1024 t1025
load d478 t477
transformer d400 t398 t399
load d142 t141
line d826 t824 t825
line d481 t479 t480
line d201 t199 t200
line d49 t47 t48
load d606 t605
transformer d708 t706 t707
shunt d501 t500
line d381 t379 t380
generator d981 t980
line d475 t473 t474
line d18 t16 t17
line d526 t524 t525
shunt d834 t833
shunt d350 t349
load d305 t304
load d761 t760
generator d594 t593
load d932 t931
transformer d979 t977 t978
load d786 t785
load d128 t127
transformer d714 t712 t713
shunt d992 t991
load d1035 t1034
line d779 t777 t778
load d384 t383
line d758 t756 t757
line d504 t502 t503
load d442 t441
load d189 t188
shunt d444 t443
transformer d936 t934 t935
line d105 t103 t104
line d872 t870 t871
line d321 t319 t320
line d862 t860 t861
line d856 t854 t855
shunt d749 t748
transformer d313 t311 t312
line d1004 t1002 t1003
line d513 t511 t512
line d145 t143 t144
transformer d168 t166 t167
line d995 t993 t994
transformer d193 t191 t192
line d37 t35 t36
load d612 t611
line d186 t184 t185
load d241 t240
line d687 t685 t686
line d88 t86 t87
transformer d540 t538 t539
line d916 t914 t915
generator d734 t733
load d694 t693
line d741 t739 t740
load d424 t423
line d668 t666 t667
line d119 t117 t118
line d96 t94 t95
transformer d337 t335 t336
transformer d810 t808 t809
line d460 t458 t459
generator d652 t651
load d903 t902
load d52 t51
line d198 t196 t197
load d285 t284
line d40 t38 t39
transformer d726 t724 t725
line d291 t289 t290
load d490 t489
transformer d911 t909 t910
line d922 t920 t921
generator d642 t641
load d315 t314
line d701 t699 t700
line d955 t953 t954
load d333 t332
load d1041 t1040
load d378 t377
line d223 t221 t222
line d208 t206 t207
transformer d1018 t1016 t1017
load d66 t65
line d523 t521 t522
load d418 t417
transformer d488 t486 t487
load d975 t974
line d941 t939 t940
line d59 t57 t58
load d214 t213
line d603 t601 t602
line d133 t131 t132
line d570 t568 t569
transformer d586 t584 t585
load d576 t575
line d12 t10 t11
line d493 t491 t492
transformer d650 t648 t649
generator d773 t772
load d229 t228
transformer d303 t301 t302
line d519 t517 t518
generator d235 t234
line d252 t250 t251
line d925 t923 t924
line d675 t673 t674
line d958 t956 t957
transformer d640 t638 t639
line d102 t100 t101
line d82 t80 t81
line d1069 t1067 t1068
line d1023 t1021 t1022
transformer d784 t782 t783
load d625 t624
line d366 t364 t365
load d463 t462
load d812 t811
load d542 t541
transformer d32 t30 t31
transformer d592 t590 t591
transformer d930 t928 t929
load d1059 t1058
load d681 t680
shunt d130 t129
transformer d885 t883 t884
load d634 t633
load d372 t371
line d737 t735 t736
line d6 t4 t5
line d998 t996 t997
transformer d771 t769 t770
load d499 t498
load d154 t153
line d1011 t1009 t1010
shunt d823 t822
line d597 t595 t596
line d217 t215 t216
load d948 t947
line d869 t867 t868
load d588 t587
load d582 t581
line d183 t181 t182
load d1053f0 t1052f0
load d1053f1 t1052f1
load d1014f0 t1013f0
load d1014f1 t1013f1
load d356f0 t355f0
load d356f1 t355f1
load d136f0 t135f0
load d136f1 t135f1
load d802f0 t801f0
load d802f1 t801f1
load d9f0 t8f0
load d9f1 t8f1
load d264f0 t263f0
load d264f1 t263f1
load d840f0 t839f0
load d840f1 t839f1
load d767f0 t766f0
load d767f1 t766f1
load d704f0 t703f0
load d704f1 t703f1
load d297f0 t296f0
load d297f1 t296f1
load d722f0 t721f0
load d722f1 t721f1
load d1047f0 t1046f0
load d1047f1 t1046f1
load d881f0 t880f0
load d881f1 t880f1
load d710f0 t709f0
load d710f1 t709f1
load d990f0 t989f0
load d990f1 t989f1
load d402f0 t401f0
load d402f1 t401f1
load d34f0 t33f0
load d34f1 t33f1
load d99f0 t98f0
load d99f1 t98f1
load d728f0 t727f0
load d728f1 t727f1
load d821f0 t820f0
load d821f1 t820f1
load d220f0 t219f0
load d220f1 t219f1
load d567f0 t566f0
load d567f1 t566f1
load d510f0 t509f0
load d510f1 t509f1
load d536f0 t535f0
load d536f1 t535f1
load d339f0 t338f0
load d339f1 t338f1
load d324f0 t323f0
load d324f1 t323f1
load d832f0 t831f0
load d832f1 t831f1
load d160f0 t159f0
load d160f1 t159f1
load d561f0 t560f0
load d561f1 t560f1
load d747f0 t746f0
load d747f1 t746f1
load d180f0 t179f0
load d180f1 t179f1
load d348f0 t347f0
load d348f1 t347f1
load d249f0 t248f0
load d249f1 t248f1
load d85f0 t84f0
load d85f1 t84f1
load d555f0 t554f0
load d555f1 t554f1
load d276f0 t275f0
load d276f1 t275f1
load d665f0 t664f0
load d665f1 t664f1
load d1029f0 t1028f0
load d1029f1 t1028f1
load d965f0 t964f0
load d965f1 t964f1
load d2f0 t1f0
load d2f1 t1f1
load d484f0 t483f0
load d484f1 t483f1
load d21f0 t20f0
load d21f1 t20f1
load d853f0 t852f0
load d853f1 t852f1
load d396f0 t395f0
load d396f1 t395f1
load d887f0 t886f0
load d887f1 t886f1
load d255f0 t254f0
load d255f1 t254f1
load d478f0 t477f0
load d478f1 t477f1
load d142f0 t141f0
load d142f1 t141f1
load d606f0 t605f0
load d606f1 t605f1
load d305f0 t304f0
load d305f1 t304f1
load d761f0 t760f0
load d761f1 t760f1
load d932f0 t931f0
load d932f1 t931f1
load d786f0 t785f0
load d786f1 t785f1
load d128f0 t127f0
load d128f1 t127f1
load d1035f0 t1034f0
load d1035f1 t1034f1
load d384f0 t383f0
load d384f1 t383f1
load d442f0 t441f0
load d442f1 t441f1
load d189f0 t188f0
load d189f1 t188f1
load d612f0 t611f0
load d612f1 t611f1
load d241f0 t240f0
load d241f1 t240f1
load d694f0 t693f0
load d694f1 t693f1
load d424f0 t423f0
load d424f1 t423f1
load d903f0 t902f0
load d903f1 t902f1
load d52f0 t51f0
load d52f1 t51f1
load d285f0 t284f0
load d285f1 t284f1
load d490f0 t489f0
load d490f1 t489f1
load d315f0 t314f0
load d315f1 t314f1
load d333f0 t332f0
load d333f1 t332f1
load d1041f0 t1040f0
load d1041f1 t1040f1
load d378f0 t377f0
load d378f1 t377f1
load d66f0 t65f0
load d66f1 t65f1
load d418f0 t417f0
load d418f1 t417f1
load d975f0 t974f0
load d975f1 t974f1
load d214f0 t213f0
load d214f1 t213f1
load d576f0 t575f0
load d576f1 t575f1
load d229f0 t228f0
load d229f1 t228f1
load d625f0 t624f0
load d625f1 t624f1
load d463f0 t462f0
load d463f1 t462f1
load d812f0 t811f0
load d812f1 t811f1
load d542f0 t541f0
load d542f1 t541f1
load d1059f0 t1058f0
load d1059f1 t1058f1
load d681f0 t680f0
load d681f1 t680f1
load d634f0 t633f0
load d634f1 t633f1
load d372f0 t371f0
load d372f1 t371f1
load d499f0 t498f0
load d499f1 t498f1
load d154f0 t153f0
load d154f1 t153f1
load d948f0 t947f0
load d948f1 t947f1
load d588f0 t587f0
load d588f1 t587f1
load d582f0 t581f0
load d582f1 t581f1

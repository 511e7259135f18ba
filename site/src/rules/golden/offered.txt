1: 3 colors, par 4 of 5: 1001001001 1001001001 1221221221 1111111111
2: 3 colors, par 4 of 4: 0220110220 0220220220 0110220110 0000000000
3: 3 colors, par 3 of 3: 0011111100 0011111100 2211111122 2200000022
4: 3 colors, par 5 of 7: 21111021 10000212 02222002
5: 3 colors, par 6 of 8: 11120212 01010102 00012221
6: 3 colors, par 5 of 7: 22221002 12220221 01102110
7: 4 colors, par 7 of 9: 33032003 31332331 20211110
8: 4 colors, par 5 of 7: 22211321 21130110 03330010
9: 4 colors, par 7 of 9: 00302210 02101220 31023313
10: 4 colors, par 6 of 9: 22211332 22212223 11322003 11311330
11: 4 colors, par 7 of 10: 31003323 00111311 31120133 13222111
12: 4 colors, par 9 of 12: 22020032 21201021 32233201 32332222
13: 4 colors, par 9 of 12: 2311101323 2200131333 1232203230 1113201000
14: 4 colors, par 8 of 11: 1221031323 2000021212 1330320220 1122212122
15: 4 colors, par 9 of 12: 2101230003 3200123012 3233123312 0301032223
16: 4 colors, par 11 of 14: 1122333211 1100012211 3331131133 1200100220 3201330200
17: 4 colors, par 11 of 14: 0012221230 1030222231 1123112301 3310220202 3212223133
18: 4 colors, par 9 of 12: 3130003201 1030030201 3212333133 3033222022 2023030300
19: 5 colors, par 12 of 15: 2341033114 0234033023 0433244023 4310014331 4444311004
20: 5 colors, par 12 of 15: 1221133232 0044123031 3002221414 1144144102 1024142320
21: 5 colors, par 11 of 14: 3111332033 3414222012 4033320142 4000331410 3404411202
22: 5 colors, par 13 of 16: 113110412324 043114442403 224422021003 443030344440 000033322120
23: 5 colors, par 13 of 16: 234044414433 334340443423 303320224304 430043234434 234333330412
24: 5 colors, par 16 of 19: 440002040442 143244141410 433140133010 432010322003 300033323303
2027-01-08: 4 colors, par 10 of 13: 1021122132 0021133212 0200302233 3130220012 2032211002
2027-01-09: 4 colors, par 14 of 17: 3133010320 2101032300 2010231103 0312120211 2321310230
2027-02-08: 4 colors, par 8 of 11: 0312112203 1112311100 0001300110 0013000003 3212011103
2027-02-28: 4 colors, par 8 of 11: 0201120121 2231222010 0030111330 2223100022 3333000010
2027-03-01: 4 colors, par 10 of 13: 2212023220 1232011133 3030210321 1010223122 1111003332
2027-03-02: 4 colors, par 9 of 12: 0012023133 0211333031 1132022321 0122021310 0321111010
2027-12-31: 4 colors, par 12 of 15: 0121003320 3131131223 2230033233 0203122030 1120022000
2028-01-08: 4 colors, par 14 of 17: 3203211001 1202222132 1131322002 2121311323 2320011332
2028-02-29: 4 colors, par 10 of 13: 2222203300 2200003013 1033321312 1002221120 2332212212
2127-01-08: 4 colors, par 11 of 14: 0102031101 0102331120 3221120300 1033033123 3220011112
9999-12-31: 4 colors, par 12 of 15: 3001111020 0120010101 1211123120 1222031212 2322030033
S3G-1: 3 colors, par 6 of 9: 12021110 12000120 21102022 20011200
S3F-999999: 3 colors, par 6 of 6: 20000022 21122022 01011211 02200011
M4T-2718: 4 colors, par 6 of 7: 3222213333 2102131111 2131123111 3031023300 3023311100
M5G-77: 5 colors, par 8 of 11: 4122214444 4120213433 2300043222 1333331444 1110102422
M4F-1: 4 colors, par 10 of 10: 1031110313 3130100313 2023231232 3213110212 3330300011
L4T-31415: 4 colors, par 8 of 9: 000100123232 300110033331 211211030302 210221100002 000032123333
L3F-1: 3 colors, par 9 of 9: 102000200112 100100012222 221111212220 111200101000 202022211222
L5F-999999: 5 colors, par 9 of 9: 233233434444 222221330040 022022040000 344442421101 311111222233

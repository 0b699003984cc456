# How wide each character of DejaVu Sans Bold 2.37 can be, in hundredths of the font's size. A line
# gives a code point, and the widths of the characters from that one on.
#
# A width is the glyph's advance, plus the most that kerning adds after it, rounded up. An Arabic
# letter has its widest form's. The few characters that only the regular weight has are from that.
0020 35 46 53 84 70 101 88 31 46 46 53 84 38 42 38 37 70 70 70 70 70 70 70 70 70 70 40 40 84 84 84
003F 59 100 83 77 78 85 69 71 83 84 38 38 80 64 100 84 87 77 87 79 73 71 82 78 111 79 73 73 46 37 46
005E 84 50 50 68 72 60 72 68 51 72 72 35 35 67 35 105 72 69 72 72 54 60 48 72 66 93 65 66 59 72 37
007D 72 84
00A0 35 46 70 70 64 70 37 50 50 100 57 65 84 42 100 50 50 84 44 44 50 74 64 38 50 44 57 65 104 104
00BE 104 59 83 83 83 83 83 78 109 78 69 69 69 69 38 38 38 38 86 84 87 87 87 87 87 84 87 82 82 82 82
00DD 73 74 72 68 68 68 68 68 68 105 60 68 68 68 68 35 35 35 35 69 72 69 69 69 69 69 84 69 72 72 72
00FC 72 66 72 66 83 68 83 68 83 68 78 60 78 60 78 60 78 60 85 72 86 72 69 68 69 68 69 68 69 68 69 68
011C 83 72 83 72 83 72 83 72 84 72 98 80 38 35 38 35 38 35 38 35 38 35 75 69 38 35 78 67 67 64 35 64
013C 35 64 48 64 56 65 38 84 72 84 72 84 72 99 84 72 86 69 86 69 86 69 117 110 79 54 78 50 79 54 73
015B 60 73 60 73 60 73 60 69 48 71 48 69 48 82 72 82 72 82 72 82 72 82 72 82 72 111 93 73 66 73 73
017A 59 73 59 73 59 44 72 82 77 72 77 72 74 74 60 84 88 76 72 69 69 85 70 69 44 83 80 105 44 39 78
0199 67 37 60 105 84 72 86 88 69 109 92 79 72 78 73 60 69 56 48 71 48 69 84 72 86 82 80 78 73 59 78
01B8 78 65 59 70 78 65 58 72 38 66 55 38 156 142 130 101 98 69 121 118 106 78 68 38 35 86 69 82 72
01D5 82 72 82 72 82 72 82 72 68 78 68 78 68 109 105 83 72 83 72 78 67 86 69 86 69 78 59 35 156 142
01F3 130 83 72 129 79 84 72 78 68 109 105 86 69 78 68 78 68 69 68 69 68 38 35 38 35 86 69 86 69 78
0211 50 78 50 82 72 82 72 73 60 69 48 70 61 84 72 84 87 81 66 73 59 78 68 69 68 86 69 86 69 86 69 86
0231 69 73 66 50 87 52 35 109 109 78 74 60 64 69 60 59 79 62 77 82 78 69 68 38 35 87 80 78 50 73 66
0250 68 72 72 72 60 60 72 80 68 68 88 56 55 82 74 35 80 72 63 65 64 72 72 72 55 45 55 56 70 35 85
026F 105 105 105 72 80 71 69 91 69 80 54 54 65 50 50 60 60 65 65 60 42 44 61 56 48 48 93 78 67 66 93
028E 66 73 70 69 65 65 58 58 58 58 86 64 74 69 70 35 74 54 80 58 58 116 122 116 98 77 93 103 87 78
02AC 60 42 68 79 46 46 22 32 32 32 42 60 42 31 53 42 38 38 37 37 33 33 50 50 50 50 50 50 31 50 50 50
02CC 31 50 50 50 34 34 37 37 50 50 42 33 50 50 50 50 50 50 36 50 42 22 39 42 33 50 50 50 50 50
02EC 50 50 66
02F3 50
02F7 50
0300 0 0 0 0 0 0 0 0 0 0 0 0 0 0 0 0 0 0 0 0 0 0 0 0 0 0 0 0 0 0 0 0 0 0 0 0 0 0 0 0 0 0 0 0 0 0 0 0
0330 0 0 0 0 0 0 0 0 0 0 0 0 0 0 0 0 0 0 0 0 0 0 0 0 0 0 0 0 0 0 0 0
0351 0 0 0
0357 0 0
035A 0
035C 0 0 0 0 0 0 0
0370 70 57 103 84 31 31 84 71
037A 50 60 55 55 40 38
0384 45 50 80 38 85 101 57
038C 90
038E 98 90 39 78 77 64 78 69 73 84 86 38 78 78 100 84 64 86 84 74
03A3 69 69 73 86 78 85 86 38 73 69 56 72 39 68 69 72 69 69 56 60 72 69 39 72 64 74 69 60 69 80 72 60
03C3 78 64 68 79 65 80 87 39 68 69 68 87 78 66 67 75 99 75 80 87 75 86 69 74 60 69 50 71 66 92 63
03E2 110 84 84 72 93 75 74 66 79 68 76 72 69 59 75 72 60 35 86 65 65 74 72 74 100 74 72 70 74 70 69
0401 69 88 64 74 73 38 38 38 116 113 88 82 84 78 84 78 77 77 64 90 69 123 72 84 84 82 84 100 84 86
041F 84 74 74 69 78 100 78 93 81 124 133 94 104 77 74 118 78 68 70 64 53 81 68 100 59 71 71 68 74 82
043D 70 69 70 72 60 58 66 100 65 75 69 107 111 76 91 64 60 98 65 68 68 72 53 60 60 35 35 35 100 96
045B 74 68 71 66 70 110 87 85 74 102 84 100 84 136 113 86 69 124 101 70 56 108 107 86 69 86 70 86 70
0478 115 105 108 87 141 118 110 87 74 60 66 0 0 0 0 0 42 42 96 81 77 62 74 72 64 53 67 55 81 67 123
0497 100 72 59 78 68 82 68 82 68 102 83 96 81 111 88 128 102 96 86 74 60 69 58 73 66 73 66 78 65 112
04B5 101 81 69 81 69 81 72 103 81 103 81 38 123 100 78 63 96 81 84 70 96 81 81 69 112 94 35 78 68 78
04D3 68 109 105 69 68 85 68 85 68 123 100 72 59 78 65 84 71 84 71 86 69 86 69 86 69 74 60 78 66 78
04F1 66 78 66 81 69 64 53 104 91 67 55 78 65 78 65 77 61 116 90 112 92 83 70 125 102 129 102 84 64
050E 94 81 70 56 84 74 129 107 107 98 109 102 86 72 111 93 82 68 127 106 128 102 96 81
0531 82 73 73 74 73 74 66 73 91 73 67 56 97 79 72 66 73 72 71 78 69 72 71 74 68 87 72 78 74 72 70 67
0551 70 58 84 70 77 86
0559 33 35 31 38 32 47 47
0561 94 65 71 71 65 65 57 65 76 71 65 31 99 64 65 65 61 65 65 65 31 65 49 65 37 94 58 67 65 65 94 65
0581 65 48 94 65 63 82 82
0589 36 38
05B0 0 0 0 0 0 0 0 0 0 0 0 0 0 0 42 0 38 0 0 38
05C6 50 0
05D0 73 61 45 59 69 35 41 69 68 30 58 57 61 70 73 35 46 68 67 68 66 67 66 74 61 76 69
05F0 67 57 52 45 71
0606 67 67
0609 89 116
060C 38
0615 0
061B 40
061F 59
0621 52 38 38 63 38 92 38 106 61 106 106 73 73 73 58 58 63 63 142 142 137 137 108 108 69 69
0640 35 120 91 94 90 79 90 70 63 102 102 0 0 0 0 0 0 0 0 0 0 0
0657 0
065A 50
0660 62 62 62 62 62 62 62 62 62 62 62 38 38 55 101 90 0
0674 30
0679 106 106 106 101 101 106 106 106 73 73 73 73 73 73 73 58 45 45 45 58 58 58 45 45 63 58 58 58 69
0696 58 58 63 58 138 138 138 135 135 104 69 117 117 117 120 117 120 90 90 103 128 103 92 92 92 103
06B0 103 103 103 103 103 87 87 87 87 86 90 90 86 86 94 73
06C6 63 63 63
06CB 63 102
06CE 92
06D0 102
06D5 60
06F0 62 62 62 62 62 62 62 62 62 62
07C0 70 70 70 70 70 70 70 70 70 70 35 55 55 66 70 70 60 70 91 56 56 63 69 45 103 51 83 70 66 92 63
07DF 71 51 66 58 63 63 63 58 58
07EB 0 0 0 0 0 0 0 0 0 38 38
07F8 70 70 42
0E3F 70
0E81 79 75
0E84 75
0E87 57 75
0E8A 75
0E8D 77
0E94 71 71 75 82
0E99 74 73 73 93 83 87 87
0EA1 84 77 77
0EA5 77
0EA7 72
0EAA 83 104
0EAD 73 79 94 69 0 61 61 0 0 0 0 0 0
0EBB 0 0 67
0EC0 52 87 52 65 64
0EC6 76
0EC8 0 0 0 0 0 0
0ED0 78 78 70 84 73 73 85 79 76 91
0EDC 137 137
10A0 88 74 68 84 62 77 76 92 46 62 85 89 63 86 79 63 92 63 63 86 87 73 63 63 63 62 82 88 62 63 63 73
10C0 85 60 69 60 60 74
10D0 56 57 63 84 56 57 56 83 57 56 108 57 57 82 56 57 83 57 71 60 86 56 82 57 56 57 63 57 56 57 57
10EF 55 56 56 56 56 56 59 86 61 57 63 56 45 33
1401 78 78 78 78 91 91 91
1409 91 91 91 102 101 102 101 102 101 115 114 115 114 91 115 115 115 115 91
141D 31 53 43 43 40 40 40 40 57 48 31 40 40 40 122 99 122 130 78 78 78 78 89 89 89
1437 89 89 89 102 101 102 101 102 101 115 114 115 114 115 115 115 115 89 58 23
144C 82 82 82 82 82 82 82
1454 82 82 82 106 105 106 105 106 105 106 106 106 106 106 106 106 106 106 49 101 101 103 102 75 75
146D 75 75 75 75 75 75 75 103 98 98 98 98 98 103 98 103 98 98 98 98 98 98 51 51 94 94 94 94 75 75 75
148C 75 75 75 75 75 75 103 98 103 98 103 98 103 98 103 98 103 98 103 98 103 51 51 63 63 63 63 63 63
14A9 63 63 63 89 86 87 88 87 88 89 88 89 88 87 88 87 88 87 44 55 44
14C0 99 99 99 99 94 94 94 94 94 124 125 120 123 120 123 94 66 50 66 99 99 99 99 94 94 94 94 94 124
14DD 125 129 123 129 123 123 122 123 122 129 123 129 123 66
14EC 89 73 73 73 73 73 73 73 73 73 100 96 97 99 97 99 100 96 100 96 97 99 97 99 97 50 46 50
1510 93 93 93 114 114 114 114 121 121 121 121 121 121 144 142 144 142 144 142 144 142 75 78 78 78 78
152A 78 78 78 78 78 101 101 102 100 102 100 101 101 101 101 102 100 102 100 102 50
1540 40 51 104 104 98 98 98 98 74 74 74 74 74 74 101 96 50
1552 89 78 78 78 78 93 93 93 93 118 115 61 82 82 82 82 82 82 82 82 82 82 106 106 55
1574 98 98 98 98 98 98 98 62 84 51 124 124 124 124 124 124 124 99
158A 98 98 98 98 160 160 160 130 130 160 160 85 128
15A0 99 99 94 94 94 94 66 78 78 78 78 78 78 78 50 75
15DE 84
15E1 84
1646 50 50
166E 42 124 160 202 202 173 168 202 202
1680 55 64 95 126 157 188 63 94 126 156 188 57 88 119 150 181 64 95 125 156 188 57 57 79 124 156 75
169B 64 64
1D00 66 84 105 61 60 68 68 56 56 35 50 67 54 82 71 69 60 67 67 67 110
1D16 69 69 56 65 65 58 64 74 95 70 66 93 59 65
1D26 54 66 70 56 79 74 49 69 48
1D30 53 44 44 52 53 24 24 49 41 63 53 53 54 51 47 49 43 52 70 46 46 48 72 48 48 48 48 39 39 48 22 49
1D50 67 46 49 42 49 49 48 39 46 47 67 51
1D5D 46 43 44 50 41 22 32 46 51 46 43 46 50 41
1D77 72 53
1D7B 55
1D7D 75
1D85 52
1D9B 48 42 42 49 39 38 35 48 46 35 29 35 35 44 33 33 38 67 67 57 57 45 49 55 43 40 39 59 50 40 46 51
1DBB 42 53 47 46 43
1DC4 0 0 0 0 0 0
1E00 78 68 77 72 77 72 77 72 74 60 84 72 84 72 84 72 84 72 84 72 69 68 69 68 69 68 69 68 69 68 69 44
1E20 83 72 84 72 84 72 84 72 84 72 84 72 38 35 38 35 78 67 78 67 78 67 64 35 64 35 64 35 64 35 100
1E3F 105 100 105 100 105 84 72 84 72 84 72 84 72 86 69 86 69 86 69 86 69 74 72 74 72 78 50 78 50 78
1E5D 50 78 50 73 60 73 60 73 60 73 60 73 60 69 48 69 48 69 48 69 48 82 72 82 72 82 72 82 72 82 72 78
1E7D 66 78 66 111 93 111 93 111 93 111 93 111 93 78 65 78 65 73 66 73 59 73 59 73 59 72 48 93 66 68
1E9B 44 44 44 90 69 78 68 78 68 78 68 78 68 78 68 78 68 78 68 78 68 78 68 78 68 78 68 78 68 69 68 69
1EBB 68 69 68 69 68 69 68 69 68 69 68 69 68 38 35 38 35 86 69 86 69 86 69 86 69 86 69 86 69 86 69 88
1EDB 69 88 69 88 69 88 69 88 69 82 72 82 72 84 72 84 72 84 72 84 72 84 72 73 66 73 66 73 66 73 66 96
1EFB 65
1F00 69 69 69 69 69 69 69 69 78 78 105 105 94 97 84 86 56 56 56 56 56 56
1F18 80 80 110 110 103 106
1F20 72 72 72 72 72 72 72 72 95 96 126 125 118 121 106 107 39 39 39 39 39 39 39 39 49 49 78 79 72 74
1F3E 61 61 69 69 69 69 69 69
1F48 90 94 123 123 106 109
1F50 68 68 68 68 68 68 68 68
1F59 94
1F5B 119
1F5D 120
1F5F 105 87 87 87 87 87 87 87 87 91 96 125 126 108 111 103 108 69 69 56 56 72 72 39 39 69 69 68 68
1F7C 87 87
1F80 69 69 69 69 69 69 69 69 78 78 105 105 94 97 84 86 72 72 72 72 72 72 72 72 95 96 126 125 118 121
1F9E 106 107 87 87 87 87 87 87 87 87 91 96 125 126 108 111 103 108 69 69 69 69 69
1FB6 69 69 78 78 88 80 78 50 50 50 50 50 72 72 72
1FC6 72 72 93 85 109 101 84 50 50 50 39 39 39 39
1FD6 39 39 38 38 63 57
1FDD 50 50 50 68 68 68 68 72 72 68 68 73 73 103 98 84 50 50 50
1FF2 87 87 87
1FF6 87 87 107 90 109 90 86 50 50
2000 50 100 50 100 33 25 17 70 38 20 10 0 0 0 0 0 42 42 70 50 100 100 50 50 42 38 38 38 68 66 66 66
2020 50 50 64 64 34 67 100 35 0 0 0 0 0 0 0 20 144 189 27 45 63 27 45 63 74 42 42 98 63 59 50 83 83
2041 33 103 50 17 46 46 104 83 83 52 64 50 50 53 40 83 53 56 100 83 84 69 82 84 84 38 88 84 38 38 23
2060 0 0 0 0 0
206A 0 0 0 0 0 0 44 22
2074 44 44 44 44 44 44 53 53 53 29 29 46 44 44 44 44 44 44 44 44 44 44 53 53 53 29 29
2090 46 48 49 42 48 46 49 22 67 46 48 39 39
20A0 93 70 70 70 70 105 70 152 121 111 91 70 70 70 70 140 70 70 70 70 86 70
20B8 70 70 70
20BD 70
20D0 0 0
20D6 0 0
20DB 0 0
20E1 0
2100 112 118 74 122 90 110 115 62 70 109
210B 108 92 89 72 72 60 70 86 48 98 84 121 100 70 75 86 94 82 81 90 71 102 129 100 76 76 58 86 86 77
2129 34 78 78 93 82 86 64 73 81 69 119 47 80 74 50 69 38 95 135 79 74 66 87 84 78 56 64 77 84 72 68
2148 35 35
214B 88
214E 55
2150 104 104 149 104 104 104 104 104 104 104 104 104 104 104 104 62 38 66 95 110 78 110 139 168 113
2169 78 113 141 64 74 84 100 35 61 88 99 66 97 123 150 97 65 97 124 35 60 72 105 129 84 129 74 60 74
2189 104
2190 84 84 84 84 84 84 84 84 84 84 84 84 84 84 84 84 84 84 84 84 84 84 84 84 84 84 84 84 84 84 84 84
21B0 84 84 84 84 84 84 84 84 84 84 84 84 84 84 84 84 84 84 84 84 84 84 84 84 84 84 84 84 84 84 84 84
21D0 84 84 84 84 84 84 84 84 84 84 84 84 84 84 84 84 84 84 84 84 84 84 84 84 84 84 84 84 84 84 84 84
21F0 84 84 84 84 84 84 84 84 84 84 84 84 84 84 84 84 78 70 55 69 69 86 70 70 90 90 75 90 90 75 64 79
2210 79 72 84 84 70 37 70 84 63 38 67 67 67 72 84 84 90 90 84 50 50 50 50 82 82 82 82 61 93 130 57
222F 98 132 57 57 57 70 70 30 70 84 84 84 84 84 84 84 84 38 84 84 84 84 84 84 84 84 84 84 84 84 84
224E 84 84 84 84 84 84 107 107 84 84 84 84 84 84 84 84 84 84 84 84 84 84 84 84 84 84 85 85 105 105
226C 50 84 84 84 84 84 84 84 84 84 84 84 84 84 84 84 84 84 84 84 84 84 84 84 84 84 84 84 84 84 84 84
228C 82 82 82 84 84 84 84 80 80 84 84 84 84 84 84 84 84 84 84 84 84 84 92 92 92 92 55 55 92 92 92 92
22AC 92 92 92 92 84 84 84 84 84 84 100 100 84 84 55 82 82 82 84 84 85 85 85 85 63 38 63 84 100 100
22CA 100 100 100 84 82 82 84 84 84 84 84 84 84 84 143 143 84 84 84 84 84 84 84 84 84 84 84 84 84 84
22E8 84 84 84 84 84 84 100 100 100 100 116 90 75 90 90 75 90 90 116 90 75 90 75 90 61 61 72 84 84 84
2306 84 49 46 46 46 46 81 81 81 81 84 54
2318 93 84
231C 47 47 47 47 61 61
2324 116 116 142 116 145
232B 142 88
2373 39 72 87
237A 69
237D 87
2387 116
2394 88
239B 50 50 50 50 50 50 50 50 50 50 50 50 75 75 75 75 75 75 75 61
23CE 84 95
23E3 88
23E5 77
23E8 70
2422 72 72
2460 85 85 85 85 85 85 85 85 85 85
2500 61 61 61 61 61 61 61 61 61 61 61 61 61 61 61 61 61 61 61 61 61 61 61 61 61 61 61 61 61 61 61 61
2520 61 61 61 61 61 61 61 61 61 61 61 61 61 61 61 61 61 61 61 61 61 61 61 61 61 61 61 61 61 61 61 61
2540 61 61 61 61 61 61 61 61 61 61 61 61 61 61 61 61 61 61 61 61 61 61 61 61 61 61 61 61 61 61 61 61
2560 61 61 61 61 61 61 61 61 61 61 61 61 61 61 61 61 61 61 61 61 61 61 61 61 61 61 61 61 61 61 61 61
2580 77 77 77 77 77 77 77 77 77 77 77 77 77 77 77 77 77 77 77 77 77 77 77 77 77 77 77 77 77 77 77 77
25A0 95 95 95 95 95 95 95 95 95 95 68 68 95 95 56 56 77 77 77 77 51 51 77 77 51 51 77 77 77 77 51 51
25C0 77 77 51 51 77 77 77 77 77 88 50 88 88 88 88 88 88 88 88 88 88 88 53 53 85 98 98 98 39 39 39 39
25E0 77 77 77 77 77 77 64 95 95 95 95 95 77 77 77 112 95 95 95 95 88 88 88 88 77 77 77 84 84 74 74
25FF 77 90 100 90 90 90 90 90 58 90 90 89 89 68 102 125 126 90 90 90 54 90 90 90 90 90 90 90 90 90
261D 61 90 61 90 90 90 90 67 75 65 79 55 90 90 90 72 90 90 90 90 90 90 90 90 90 90 90 90 105 105 105
263C 90 90 90 62 74 74 90 90 90 90 90 90 90 90 90 90 90 90 90 90 90 90 90 90 90 90 90 90 90 90 90 90
265C 90 90 90 90 90 90 90 90 90 90 90 90 90 48 64 90 90 48 36 49 75 77 90 90 90 90 90 90 90 90 90 90
267C 90 90 90 90 87 87 87 87 87 87 90 90 90 90 90 90 90 90 90 90 90 90 90 90 90 55 90 90 90 90 90 90
269C 90
269E 90 90 90 71 101 109 118 91 84 84 84 84 84 84 84 84 84 84 85 84 74 74 74 74 85 74 74
26C0 84 84 84 84
26E2 74
2701 84 84 84 84
2706 84 84 84 84
270C 84 84 84 84 84 84 84 84 84 84 84 84 84 84 84 84 84 84 84 84 84 84 84 84 84 84 84 84
2729 84 84 84 84 84 84 84 84 84 84 84 84 84 84 84 84 84 84 84 84 84 84 84 84 84 84 84 84 84 84 84 84
2749 84 84 84
274D 90
274F 90 90 90 90
2756 90
2758 84 84 84 35 35 59 59
2761 84 84 84 84 84 84 84 84 84 84 84 84 84 84 84 84 84 84 84 84 84 85 85 85 85 85 85 85 85 85 85 84
2781 84 84 84 84 84 84 84 84 84 84 84 84 84 84 84 84 84 84 84 84
2798 84 84 84 84 84 84 84 84 84 84 84 84 84 84 84 84 84 84 84 84 84 84 84 84
27B1 84 84 84 84 84 84 84 84 84 84 84 84 84 84
27C5 46 46
27E0 50
27E6 49 49 46 46 73 73
27F0 84 84 84 84 116 144 144 144 144 144 144 144 144 144 144 144 79 79 79 79 79 79 79 79 79 79 79 79
280C 79 79 79 79 79 79 79 79 79 79 79 79 79 79 79 79 79 79 79 79 79 79 79 79 79 79 79 79 79 79 79 79
282C 79 79 79 79 79 79 79 79 79 79 79 79 79 79 79 79 79 79 79 79 79 79 79 79 79 79 79 79 79 79 79 79
284C 79 79 79 79 79 79 79 79 79 79 79 79 79 79 79 79 79 79 79 79 79 79 79 79 79 79 79 79 79 79 79 79
286C 79 79 79 79 79 79 79 79 79 79 79 79 79 79 79 79 79 79 79 79 79 79 79 79 79 79 79 79 79 79 79 79
288C 79 79 79 79 79 79 79 79 79 79 79 79 79 79 79 79 79 79 79 79 79 79 79 79 79 79 79 79 79 79 79 79
28AC 79 79 79 79 79 79 79 79 79 79 79 79 79 79 79 79 79 79 79 79 79 79 79 79 79 79 79 79 79 79 79 79
28CC 79 79 79 79 79 79 79 79 79 79 79 79 79 79 79 79 79 79 79 79 79 79 79 79 79 79 79 79 79 79 79 79
28EC 79 79 79 79 79 79 79 79 79 79 79 79 79 79 79 79 79 79 79 79
2906 84 84
290A 84 84
2940 84 84
2983 76 76
29CE 84 105 105 100 100 100 100 100
29EB 50
29FA 84 84
2A00 100 100 100
2A0C 167 57 57 57 57 57 57 57 57 57 57 57 57 57 57 57 57
2A2F 84
2A6A 84 84
2A7D 84 84 84 84 84 84 84 84 84 84 84 84 84 84 84 84 84 84 84 84 84 84 84 84 84 84 84 84 84 84 84 84
2A9D 84 84 84 84
2AAE 84 84 84 84 84 84 84 84 84 84 84 84 84
2AF9 84 84
2B00 84 84 84 84 84 84 84 84 84 84 84 84 84 84 84 84 84 84 95 95 95 95 77 77 77 77 95
2B1F 87 87 88 88 88 112
2B53 87 87
2C60 64 37 64 74 78 68 48 96 72 78 67 73 59 87 100 78 87 78 123 106 66 70 57 79
2C79 54 69 56 22 49 73 73
2D00 67 68 67 63 67 104 72 104 65 67 104 68 68 104 69 89 104 69 68 104 104 103 68 68 67 67 66 68 104
2D1D 68 70 66 105 66 66 67 74 102
2D30 70 95 95 73 73 73 68 78 78 69 69 81 99 77 63 77 95 95 38 75 84 92 68 74 69 69 61 104 78 84 69
2D4F 38 78 38 73 70 95 95 84 38 84 95 95 74 88 78 74 69 78 84 69 86 70 86
2D6F 72
2E18 59
2E1F 84
2E22 46 46 46 46
2E2E 59
4DC0 90 90 90 90 90 90 90 90 90 90 90 90 90 90 90 90 90 90 90 90 90 90 90 90 90 90 90 90 90 90 90 90
4DE0 90 90 90 90 90 90 90 90 90 90 90 90 90 90 90 90 90 90 90 90 90 90 90 90 90 90 90 90 90 90 90 90
A4D0 77 74 74 84 69 69 83 78 78 53 74 74 73 69 69 100 84 64 73 78 78 78 78 84 78 53 111 78 73 77 78
A4EF 78 69 69 38 86 82 82 56 84 33 33 68 68 33 33 59 59
A644 73 60 44 45
A64C 141 118
A650 124 103
A654 118 98 110 96
A662 109 93 110 92 127 100 86 69 104 87 141 111 97
A68A 97 79 69 58
A694 81 72
A698 141 111
A708 50 50 50 50 50 50 50 50 50 50 50 50 50 50 50
A71B 40 40 29 29 29
A722 45 40 57 55 84 72 104 86 70 56
A730 56 60 135 106 129 107 122 106 108 93 108 93 104 93 70 55 68 69
A746 85 55 69 54 92 82
A74E 141 111 74 72 95 94
A756 86 72
A764 74 72 74 72
A780 64 35 84 72
A789 40 39 46 31 81 70
A790 93 77
A7A0 83 72 78 67 84 72 78 50 73 60 89
A7F8 62 69 107 69 74 100 38 133
EF00 22 25 27 28 29 25 22 25 27 28 27 25 22 25 27 28 27 25 22 25 29 28 27 25 22 29
F000 98 98 98 98
F400 62 62 66 91 63 63 67 90 59 63 117 63 63 90 62 63 93 63 75 64 89 63 91 63 63 63 68 63 63 63 63
F41F 58 63 64 62 62 62 68 97
F428 103 85 57 57 57 57 57 57 56 56 56 56 58 58 58 83 83 83 83 83 62 62 62 62 62 62
F6C5 69
FB00 82 75 75 112 112 81 102
FB13 139 139 138 139 172
FB1D 30 0 52 67 94 79 92 79 86 87 83 90 84 76 76 76 76 73 73 73 61 45 59 69 44 49
FB38 68 44 58 57 61
FB3E 73
FB40 46 68
FB43 68 66
FB46 66 74 61 76 69 35 61 57 66 72
FB52 101 106 38 41 101 106 38 41 101 106 38 41 101 106 38 41 101 106 38 41 101 106 38 41 117 120 66
FB6D 72 117 120 66 72 73 73 73 73 73 73 73 73 73 73 73 73 73 73 73 73 52 58 52 58 52 58 52 58 58 63
FB8C 58 63 103 103 59 59 103 103 59 59 103 103 59 59 103 103 59 59 86 90 86 90 38 41
FBAA 94 88 70 67
FBD3 83 85 48 56 63 63 63 63 63 63
FBDE 63 63
FBE4 92 102 38 41 38 41
FBFC 92 102 38 41
FE00 0 0 0 0 0 0 0 0 0 0 0 0 0 0 0 0
FE20 0 0 0 0
FE70 35 35 35 35 35
FE76 35 35 35 35 35 35 35 35 35 35 52 35 38 35 38 63 63 35 38 92 92 38 41 35 38 101 106 38 41 60 61
FE95 101 106 38 41 101 106 38 41 73 73 73 73 73 73 73 73 73 73 73 73 52 58 52 58 58 63 58 63 138 142
FEB3 99 102 138 142 99 102 135 137 97 99 135 137 97 99 104 108 95 98 104 108 95 98 69 69 69 57 69 69
FECF 69 57 117 120 66 72 90 91 66 72 92 94 59 59 87 90 38 41 74 79 62 68 86 90 38 41 60 61 70 67 63
FEEE 63 92 102 92 102 38 41 75 76 75 76 75 76 75 76
FEFF 0
FFF9 0 0 0 0 112
10300 84 67 61 66 59 59 50 69 91 38 69 61 132 87 93 91 75 93 65 67 53 72 67 76 79 86 64 62 62 50 84
10320 38 84 76 86
1D300 90 90 90 90 90 90 90 90 90 90 90 90 90 90 90 90 90 90 90 90 90 90 90 90 90 90 90 90 90 90 90
1D31F 90 90 90 90 90 90 90 90 90 90 90 90 90 90 90 90 90 90 90 90 90 90 90 90 90 90 90 90 90 90 90
1D33E 90 90 90 90 90 90 90 90 90 90 90 90 90 90 90 90 90 90 90 90 90 90 90 90 90
1D538 77 78
1D53B 84 69 69 83
1D540 46 39 80 66 105
1D546 86
1D54A 73 70 83 77 109 81 75
1D552 71 72 60 72 68 51 73 72 35 35 70 35 112 72 69 72 72 53 60 51 72 59 91 69 66 61
1D5A0 69 69 70 78 64 58 78 76 45 30 66 56 87 75 79 61 79 70 64 62 74 69 99 69 62 69 62 64 55 64 62
1D5BF 36 64 64 28 28 58 28 98 64 62 64 64 42 53 40 64 60 82 60 60 53 78 77 74 84 69 69 83 84 52 38
1D5DE 78 64 100 84 86 74 86 78 73 69 82 78 111 78 73 73 68 72 60 72 68 44 72 72 35 35 67 35 105 72
1D5FC 69 72 72 50 60 48 72 66 93 65 66 59
1D756 78 77 64 78 69 73 84 86 38 78 78 100 84 64 86 84 74 86 69 69 73 86 78 85 86 70 69 72 69 69 56
1D775 60 72 69 39 72 64 74 69 60 69 80 72 60 78 64 68 79 65 80 87 55 65 67 75 80 72 87
1D7D8 70 70 70 70 70 70 70 70 70 70 64 64 64 64 64 64 64 64 64 64 70 70 70 70 70 70 70 70 70 70
1EE00 28 95 65 45
1EE05 49 49 65 93 79 83 73 62 74 123 60 104 121 78 49 123 95 95 65 45 121 93 60 95 74 104 78
1EE21 41 67
1EE24 61
1EE27 67
1EE29 41 60 43 61 41 89 60 48 90 48
1EE34 89 41 41 67
1EE39 90
1EE3B 53
1EE61 66 93
1EE64 84
1EE67 93 111 66 79
1EE6C 85 66 115 91 79 116 79
1EE74 115 66 66 93
1EE79 116 111 91 66
1EE7E 79
1F030 137 137 137 137 137 137 137 137 137 137 137 137 137 137 137 137 137 137 137 137 137 137 137
1F047 137 137 137 137 137 137 137 137 137 137 137 137 137 137 137 137 137 137 137 137 137 137 137
1F05E 137 137 137 137 82 82 82 82 82 82 82 82 82 82 82 82 82 82 82 82 82 82 82 82 82 82 82 82 82 82
1F07C 82 82 82 82 82 82 82 82 82 82 82 82 82 82 82 82 82 82 82 82 82 82 82 82
1F0A0 103 103 103 103 103 103 103 103 103 103 103 103 103 103 103
1F0B1 103 103 103 103 103 103 103 103 103 103 103 103 104 103
1F0C1 103 103 103 103 103 103 103 103 103 103 103 103 103 103 103
1F0D1 103 103 103 103 103 103 103 103 103 103 103 103 103 103 103
1F311 105 105 105 105 105 105 105 105
1F42D 105 119
1F431 105
1F435 116
1F600 105 105 117 105 105 105 105 105 105 105 105 105 105 105 105 105 105 105 105 105 105 105 105
1F617 105 105 105 105 105 105 105 105 105 105 105 105 105
1F625 105 105 105 105 105 105 105
1F62D 117 105 105 105 105 105 105 161 105 105 105 105 117 105 105 105 105 105 105 105
1F643 105

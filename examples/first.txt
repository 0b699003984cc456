title = First routine
tempo = 120
Four petals: arm 1 cw, string 3 ccw, 2 repeats
Big circles: arm 1 ccw, string 1 ccw
Slow wheel:  arm 0, string 1 cw, 4 counts

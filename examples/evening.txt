# Lengths are in centimeters, and the tempo is in counts a minute.
title = Evening flowers
tempo = 120
arm = 60
string = 57

Four petals:  arm 1 cw,  string 3 ccw, opposite, 2 repeats
Big circles:  arm 1 ccw, string 1 ccw, opposite
Triquetra:    arm 1 cw,  string 2 ccw, opposite, 2 counts, 3 repeats
Six petals:   arm 1 cw,  string 5 ccw, split, 6 counts
Inspin bloom: arm 1 ccw, string 5 ccw, split, 2 repeats
Pentagram:    arm 2 cw,  string 3 ccw, split, 5 counts, 2 repeats
Butterfly:    arm 0,     string 1 cw,  opposite, 1 count, 4 repeats

# This one is too slow to keep the strings taut.
Slow clover:  arm 1 cw,  string 4 cw,  quarter, 12 counts

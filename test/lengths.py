#!/usr/bin/env python3
"""A length shows the whole pattern of the cloth, straight and true to size, or says that it has none."""
from checks import BLACK, CHALK, GRAY, GREEN, NAVY, RED, SLATE, Scan, drawn, glen, judge_all

SETT = [RED] * 2 + [GREEN] * 24 + [BLACK] * 8 + [NAVY] * 12
TARTAN = SETT + SETT[::-1]
GLEN = glen(6, 12, RED)
WINDOWPANE = ([GRAY] * 94 + [CHALK] * 2, [SLATE] * 110 + [CHALK] * 2)

# These are like the scans in which a tailor found the wrong cloth.
REPORTED = [
    Scan("windowpane", *WINDOWPANE, (1176, 1176), 3.0, skew=-1, stretch=1.5),
    Scan("glen-check", GLEN, GLEN, (974, 974), 2.9, skew=2.3, stretch=1.5),
    Scan("tartan-on-lid", TARTAN, TARTAN, (741, 741), 2.3, skew=-2.3, stretch=1.5, lid=(60,) * 4),
]

if __name__ == "__main__":
    judge_all(REPORTED + [drawn(seed) for seed in range(26)])

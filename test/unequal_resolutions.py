#!/usr/bin/env python3
"""A length is straight and true to size when a scan's resolution across isn't its resolution down."""
from checks import Scan, judge_all
from lengths import GLEN, TARTAN, WINDOWPANE

if __name__ == "__main__":
    # A length at the scan's own resolutions has oblong pixels too, and one at 200 dpi has square ones.
    judge_all([
        Scan("tall-tartan", TARTAN, TARTAN, (700, 700), 2.3, skew=4, stretch=1, dpi=(200, 400), length_dpis=(None, 200)),
        Scan("wide-tartan", TARTAN, TARTAN, (700, 700), 2.3, skew=-7, stretch=1, dpi=(400, 200), length_dpis=(None, 200)),
        Scan("windowpane", *WINDOWPANE, (700, 800), 2.3, skew=2, shear=1, dpi=(200, 600), length_dpis=(200,)),
        Scan("glen-check", GLEN, GLEN, (700, 700), 2.3, skew=-3, lid=(30,) * 4, dpi=(600, 300), length_dpis=(200,)),
    ])

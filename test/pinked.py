#!/usr/bin/env python3
"""A mirrored length of a pinked swatch has no lid in it, and loses only the teeth and a sliver."""
import random

from checks import GREEN, NAVY
from pages import (drawn_color, drawn_lid, encode, has_lid, is_about, is_near, judge_each, length, on_lid, patched,
                   scanned, shown_colors, smooth, weave)


def reported(name):
    rows = patched(smooth([NAVY] * 12 + [GREEN] * 12), [b"\xf5" * 3600] * 1200, lambda x, y:
                   max(abs(x - 600) + abs(y % 64 - 32), abs(y - 600) + abs(x % 64 - 32)) > 440)

    # That's more than the whole piece.
    rows, message = length(encode(name, rows), "--length 900px --width 900px --mirror")
    return message or (max(max(row[::3]) for row in rows) > 60 and "it has lid in it") or (
        not is_about(rows, (32, 74, 79)) and "it isn't the check")


def drawn(seed):
    """Teeth of any depth up to 5 mm, blunt or sharp. On straight cloth, a line 4 mm inside them has to stay."""
    rng = random.Random(seed)
    page, dpi = rng.choice([((210, 297), (100, 100)), ((100, 110), (150, 300)), ((105, 130), (200, 200))])
    lid, size, degrees = drawn_lid(rng), [rng.uniform(56, 80) for _ in page], rng.choice([0, 0, rng.uniform(-10, 10)])
    depth, start = rng.choice([5, rng.uniform(1, 5)]), rng.uniform(0, 10)
    pitch, ground = depth * rng.choice([1, 2, 3]), drawn_color(rng, lid)
    line, side = drawn_color(rng, lid, ground), rng.randrange(4)
    cloth = weave([ground], [ground, tuple(3 * level // 4 + lid[k] // 4 for k, level in enumerate(ground))], 0.5)

    def pinked(x, y):
        insides = [(x, y), (y, x), (size[0] - x, y), (size[1] - y, x)]
        if any(inside < depth * abs((along + start) / pitch % 1 * 2 - 1) for inside, along in insides):
            return None
        return line if 3 < insides[side][0] - depth < 4.5 else cloth(x, y)

    rows = scanned(rng, page, dpi, on_lid(rng, page, size, lid, pinked, degrees))
    swatch = encode(f"drawn-{seed}", rows, f"--limit {rng.choice([0, 4, 8, 16])}", dpi, len(lid))
    rows, message = length(swatch, f"--width {size[0]:.0f}mm --length {size[1]:.0f}mm --mirror")
    colors = shown_colors(rows, len(lid))
    if message or has_lid(colors, lid):
        return message or "it has lid in it"
    return not degrees and not any(is_near(color, line, 24) for color in colors) and "it lost more than a sliver"


if __name__ == "__main__":
    judge_each(reported, ["pinked"])
    judge_each(drawn, range(24))

#!/usr/bin/env python3
"""A mirrored length of a pinked swatch has no lid in it, and loses only the teeth and a sliver."""
from checks import GREEN, NAVY
from pages import encode, is_about, judge_each, length, patched, smooth


def reported(name):
    rows = patched(smooth([NAVY] * 12 + [GREEN] * 12), [b"\xf5" * 3600] * 1200, lambda x, y:
                   max(abs(x - 600) + abs(y % 64 - 32), abs(y - 600) + abs(x % 64 - 32)) > 440)

    # That's more than the whole piece.
    rows, message = length(encode(name, rows), "--length 900px --width 900px --mirror")
    return message or (max(max(row[::3]) for row in rows) > 60 and "it has lid in it") or (
        not is_about(rows, (32, 74, 79)) and "it isn't the check")


if __name__ == "__main__":
    judge_each(reported, ["pinked"])

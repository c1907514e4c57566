"""Makes whole pages, with lid, labels and bands, and reads the colors of the lengths made from them."""
import concurrent.futures
import os

import plain_png
from checks import Scan, per_meter, run

NO_REPEAT = "swatch: this cloth has no repeat, so the length mirrors the whole swatch\n"


def smooth(warp, weft=None):
    return list(Scan("cloth", warp, weft or warp, (1200, 1200), unevenness=0.01).rows())


def patched(ground, patch, is_patch):
    return [b"".join((patch if is_patch(x, y) else ground)[y][3 * x:3 * x + 3] for x in range(len(row) // 3))
            for y, row in enumerate(ground)]


def encode(name, rows, options="", dpi=(200, 200), channels=3):
    """Returns the swatch file's name. With no `dpi`, the scan has no scale."""
    plain_png.write(f"{name}.png", list(rows), channels, dpi and per_meter(dpi), level=1)
    run("encode", f"{name}.png", f"{name}.swatch", *options.split())
    return f"{name}.swatch"


def length(swatch, options):
    """Returns a length's rows, and whatever was printed."""
    png = f"{os.path.basename(swatch)}.png"
    made = run("length", swatch, png, *options.split())
    return plain_png.read_rows(png), made.stdout + made.stderr


def is_about(rows, color, channels=3):
    """Whether the mean of each quarter is within 15 levels of a color."""
    middle, half = len(rows) // 2, len(rows[0]) // channels // 2
    return all(abs(sum(sum(row[left * channels + k::channels][:half]) for row in part) / len(part) / half - level) <= 15
               for part in (rows[:middle], rows[middle:]) for left in (0, half) for k, level in enumerate(color))


def is_plain(rows, color):
    return all(abs(extreme(row[k::3]) - color[k]) <= 20 for row in rows for k in range(3) for extreme in (min, max))


def judge_each(judge, cases):
    """`judge` says what's wrong with a case, if anything is."""
    with concurrent.futures.ProcessPoolExecutor(4) as pool:
        faults = [f"{case}: {fault}" for case, fault in zip(cases, pool.map(judge, cases)) if fault]
    assert not faults, f"{len(faults)} of {len(cases)} cases are wrong:\n" + "\n".join(faults)

"""Makes whole pages, with lid, labels and bands, and reads the colors of the lengths made from them."""
import concurrent.futures
import math
import operator
import os

import plain_png
from checks import CLIPPED, NOISE, Scan, per_meter, run

NO_REPEAT = "swatch: this cloth has no repeat, so the length mirrors the whole swatch\n"


def smooth(warp, weft=None):
    return list(Scan("cloth", warp, weft or warp, (1200, 1200), unevenness=0.01).rows())


def patched(ground, patch, is_patch):
    return [b"".join((patch if is_patch(x, y) else ground)[y][3 * x:3 * x + 3] for x in range(len(row) // 3))
            for y, row in enumerate(ground)]


def drawn_color(rng, *others):
    """A color that's far from gray, and from each of the others."""
    while True:
        color = tuple(rng.randint(10, 235) for _ in range(3))
        if max(color) - min(color) > 40 and not any(is_near(color, other, 70) for other in others):
            return color


def is_near(color, other, levels):
    return all(abs(a - b) <= levels for a, b in zip(color, other))


def weave(warp, weft, thread, float_length=2):
    """Returns the color at each point of a cloth, in mm. A `float_length` of 1 is a plain weave, and 2 a twill."""
    def color_at(x, y):
        i, j = int(x // thread), int(y // thread)
        return warp[i % len(warp)] if (i + j) // float_length % 2 else weft[j % len(weft)]
    return color_at


def scanned(rng, size, dpi, color_at):
    """Yields the noisy rows of a page. Its size is in mm, and so are the points that it's asked the color of."""
    xs, ys = ([(n + 0.5) * 25.4 / each for n in range(round(side * each / 25.4))] for side, each in zip(size, dpi))
    for y in ys:
        row = [level for x in xs for level in color_at(x, y)]
        noisy = bytearray(map(CLIPPED.__getitem__, map(operator.add, row, rng.randbytes(len(row)).translate(NOISE))))
        if len(row) == 4 * len(xs):
            noisy[3::4] = row[3::4]
        yield bytes(noisy)


def on_lid(rng, page, size, lid, cloth, degrees=0):
    """Lays a piece anywhere on a page. `cloth` gives its color from its own corner, or None where it's cut away."""
    cos, sin = math.cos(math.radians(degrees)), math.sin(math.radians(degrees))
    reach = [(one * cos + other * abs(sin)) / 2 for one, other in (size, size[::-1])]
    middle = [rng.choice([half, rng.uniform(half, side - half)]) for half, side in zip(reach, page)]

    def color_at(x, y):
        x, y = x - middle[0], y - middle[1]
        u, v = cos * x + sin * y + size[0] / 2, cos * y - sin * x + size[1] / 2
        color = 0 <= u < size[0] and 0 <= v < size[1] and cloth(u, v)
        return (*color, 255)[:len(lid)] if color else lid
    return color_at


def drawn_lid(rng):
    """White, gray or black with any slight tint, or else clear with any hidden color."""
    level = rng.choice([240, 240, 180, 100, 15, 0, None])
    if level is None:
        return (*drawn_color(rng), 0)
    return tuple(level + rng.choice([0, 0, 12]) for _ in range(3))


def shown_colors(rows, channels):
    """A pixel that isn't opaque has no color."""
    pixels = {row[at:at + channels] for row in rows for at in range(0, len(row), channels)}
    return {tuple(pixel[:3]) if pixel[3:] in (b"", b"\xff") else None for pixel in pixels}


def has_lid(colors, lid):
    return None in colors or (len(lid) == 3 and any(is_near(color, lid, 24) for color in colors))


def encode(name, rows, options="", dpi=(200, 200), channels=3):
    """Returns the swatch file's name. With no `dpi`, the scan has no scale."""
    plain_png.write(f"{name}.png", list(rows), channels, dpi and per_meter(dpi), level=1)
    run("encode", f"{name}.png", f"{name}.swatch", *options.split())
    return f"{name}.swatch"


def length(swatch, options):
    """Returns a length's rows, and whatever was printed."""
    png = f"{os.path.basename(swatch)}.png"
    made = run("length", swatch, png, *options.split())
    return plain_png.read_rows(png), made.stdout + made.stderr


def is_about(rows, color, channels=3):
    """Whether the mean of each quarter is within 15 levels of a color."""
    middle, half = len(rows) // 2, len(rows[0]) // channels // 2
    return all(abs(sum(sum(row[left * channels + k::channels][:half]) for row in part) / len(part) / half - level) <= 15
               for part in (rows[:middle], rows[middle:]) for left in (0, half) for k, level in enumerate(color))


def is_plain(rows, color):
    return all(abs(extreme(row[k::3]) - color[k]) <= 20 for row in rows for k in range(3) for extreme in (min, max))


def judge_each(judge, cases):
    """`judge` says what's wrong with a case, if anything is."""
    with concurrent.futures.ProcessPoolExecutor(4) as pool:
        faults = [f"{case}: {fault}" for case, fault in zip(cases, pool.map(judge, cases)) if fault]
    assert not faults, f"{len(faults)} of {len(cases)} cases are wrong:\n" + "\n".join(faults)

"""Weaves made-up scans of checks and stripes, and judges a length by the threads that were woven.

The judge knows nothing of how the program finds a repeat.
"""
import concurrent.futures
import dataclasses
import itertools
import math
import operator
import os
import random
import subprocess

import plain_png

GRAY, SLATE, NAVY, GREEN = (95, 95, 102), (78, 78, 84), (30, 40, 100), (30, 105, 55)
BLACK, CHALK, WHITE, RED = (25, 25, 28), (195, 195, 190), (230, 230, 225), (185, 40, 40)
BLUE, TAN = (90, 130, 200), (190, 175, 140)
DPI = 200  # Every size here is in pixels at this resolution, whatever the scan's is.
SIDE = 640  # of each length
NOISE, CLIPPED = bytes(n % 5 for n in range(256)), [min(n, 255) for n in range(512)]


@dataclasses.dataclass
class Scan:
    """A 2/2 twill. `warp` and `weft` are the threads' colors, which go round and round."""
    name: str
    warp: list
    weft: list
    size: tuple
    thread: float = 2.5  # pixels
    skew: float = 0.0  # degrees
    shear: float = 0.0  # degrees
    stretch: float = 0.0  # pixels
    unevenness: float = 0.03
    lid: tuple = (0, 0, 0, 0)  # left, top, right and bottom
    is_cut_askew: bool = False
    blemish: str = ""
    answers: tuple = ("pattern",)  # and "mirror", where that's right
    dpi: tuple = (DPI, DPI)  # across and down
    length_dpis: tuple = (None,)  # A length is judged at each of these. None is the scan's own.

    def rows(self):
        rng = random.Random(self.name)
        (width, height), (left, top, right, bottom) = self.size, self.lid
        count = 4 * int(max(self.size) / self.thread)
        warp, weft = (
            [[c * gain for c in threads[n % len(threads)]]
             for n in range(count) for gain in [rng.gauss(1, self.unevenness)]]
            for threads in (self.warp, self.weft))
        start = count / 4 + 50 * rng.random()
        if self.blemish == "flaw":
            at = int(start + 0.4 * height / self.thread)
            weft[at] = weft[at + 1] = (250, 140, 30)

        turn, lean = math.radians(self.skew), math.radians(self.shear)
        cos, sin = math.cos(turn), math.sin(turn)
        xs = sampled(-left, width + right, self.dpi[0])
        has_lid, has_label, thread, stretch = any(self.lid), self.blemish == "label", self.thread, self.stretch
        for y in sampled(-top, height + bottom, self.dpi[1]):
            row, noise = [], rng.randbytes(3 * len(xs)).translate(NOISE)
            for x in xs:
                u = cos * (x - width / 2) + sin * (y - height / 2) + width / 2
                v = cos * (y - height / 2) - sin * (x - width / 2) + height / 2
                across, down = (u, v) if self.is_cut_askew else (x, y)
                light = 1.04 - 0.08 * x / width
                if has_lid and not (0 <= across < width and 0 <= down < height):
                    color, light = (243, 243, 243), 1
                elif has_label and 0.15 < x / width < 0.4 and 0.6 < y / height < 0.75:
                    color = BLACK if y % 16 < 5 and x * x % 7 < 3 else (240, 238, 230)
                else:
                    i = int(start + (u + lean * v + stretch * math.sin(x / 230 + y / 170)) / thread)
                    j = int(start + (v + stretch * math.cos(x / 190 - y / 250)) / thread)
                    color = warp[i] if (i + j) % 4 < 2 else weft[j]
                row += light * color[0], light * color[1], light * color[2]
            yield bytes(map(CLIPPED.__getitem__, map(operator.add, map(int, row), noise)))


def sampled(start, end, dpi):
    return [start + n * DPI / dpi for n in range((end - start) * dpi // DPI)]


def per_meter(dpis):
    return tuple(round(dpi / 0.0254) for dpi in dpis)


def shrunk(rows, across, down):
    """Averages RGB pixels in blocks."""
    if across == down == 1:
        return rows
    small = []
    for top in range(0, len(rows), down):
        row = bytearray(len(rows[top]) // across)
        for k in range(3):
            parts = [line[3 * x + k::3 * across] for line in rows[top:top + down] for x in range(across)]
            row[k::3] = bytes(round(sum(block) / len(block)) for block in zip(*parts))
        small.append(bytes(row))
    return small


def blurred(values, width):
    for _ in range(2):
        totals = [0, *itertools.accumulate(values)]
        values = [(b - a) / width for a, b in zip(totals, totals[width:])]
    return values


def follows(profiles, threads, crossing, scan):
    """Whether the mean of each row or column is that of these threads, at a size within 2%."""
    width = round(2 * scan.thread)
    seen = [blurred(profile, width) for profile in profiles]
    means = [sum(color[k] for color in crossing) / len(crossing) for k in range(3)]
    for twentieths in sorted(range(-40, 41), key=abs):  # of a percent
        thread = scan.thread * (1 + twentieths / 2000)
        period = math.ceil(len(threads) * thread)
        woven = []
        for k in range(3):
            thirds = [(threads[int(x / 3 / thread) % len(threads)][k] + means[k]) / 2 + 2
                      for x in range(3 * (SIDE + period))]
            woven.append(blurred(thirds, 3 * width))
        contrast = max(max(values) - min(values) for values in woven)
        allowed = 3 + 0.2 * contrast + 1.5 * scan.unevenness * max(means)
        if any(all(abs(a - b) <= allowed for k in range(3) for a, b in zip(seen[k], woven[k][start::3]))
               for start in range(3 * period)):
            return True
    return False


def fault_in(rows, scan):
    """Says what's wrong with a length. Lines that lean or wander blur its rows' or columns' means."""
    planes = [[row[k::3] for row in rows] for k in range(3)]
    across = [[sum(column) / SIDE for column in zip(*plane)] for plane in planes]
    down = [[sum(row) / SIDE for row in plane] for plane in planes]
    if not follows(across, scan.warp, scan.weft, scan):
        return "the pattern across is wrong"
    if not follows(down, scan.weft, scan.warp, scan):
        return "the pattern down is wrong"

    # In a twill, each block is the mean of its threads. Anything else is a flaw, a label or lid.
    block = round(8 * scan.thread)
    for plane, columns, lines in zip(planes, across, down):
        mean = sum(lines) / SIDE
        for y in range(0, SIDE - block, block):
            for x in range(0, SIDE - block, block):
                seen = sum(sum(row[x:x + block]) for row in plane[y:y + block]) / block ** 2
                if abs(seen + mean - (sum(columns[x:x + block]) + sum(lines[y:y + block])) / block) > 14:
                    return "it has a blot"
    return None


def run(*arguments):
    return subprocess.run([os.environ["PROGRAM"], *arguments], check=True, capture_output=True, text=True)


def judge_length(swatch, scan, dpi):
    """Says what's wrong with a length that's made from a swatch file of the scan."""
    length, inches = f"{scan.name}.length.png", f"{SIDE / DPI}in"
    options = ["--dpi", str(dpi)] if dpi else []
    made = run("length", swatch, length, "--length", inches, "--width", inches, *options)
    dpis = (dpi, dpi) if dpi else scan.dpi
    across, down = (each // DPI for each in dpis)
    if plain_png.size_and_scale(length) != ((SIDE * across, SIDE * down), per_meter(dpis)):
        return "its size or scale is wrong"
    if "no repeat" in made.stderr:
        return None if "mirror" in scan.answers else "it's mirrored"
    assert made.stdout + made.stderr == ""
    if "pattern" not in scan.answers:
        return "it should be mirrored"
    return fault_in(shrunk(plain_png.read_rows(length), across, down), scan)


def judge(scan):
    png, swatch = f"{scan.name}.png", f"{scan.name}.swatch"
    plain_png.write(png, list(scan.rows()), 3, per_meter(scan.dpi), level=1)
    run("encode", png, swatch)
    faults = [(dpi, judge_length(swatch, scan, dpi)) for dpi in scan.length_dpis]
    return ", and ".join(f"{fault} at {dpi or 'its own'} dpi" for dpi, fault in faults if fault)


def judge_all(scans):
    with concurrent.futures.ProcessPoolExecutor(4) as pool:
        faults = [f"{scan.name}: {fault}" for scan, fault in zip(scans, pool.map(judge, scans)) if fault]
    assert not faults, f"{len(faults)} of {len(scans)} lengths are wrong:\n" + "\n".join(faults)


def glen(teeth, lines, overcheck):
    threads = ([BLACK] * 4 + [CHALK] * 4) * teeth + ([BLACK] * 2 + [CHALK] * 2) * lines
    return threads[:-2] + [overcheck] * 2


def designs(rng):
    """The warp and weft of each kind of cloth, at some size."""
    def fours(least, most):
        return 4 * rng.randint(least, most)

    def both(threads):
        return threads, threads

    def irregular(ground, other):
        return [color for _ in range(30) for color in [ground] * rng.randint(5, 30) + [other] * rng.randint(2, 12)]

    half = [color for color in rng.sample([NAVY, GREEN, BLACK], 3) for _ in range(2 * rng.randint(2, 6))] + [RED]
    houndstooth = ([BLACK] * 4 + [CHALK] * 4) * rng.randint(5, 8)
    tattersall = [WHITE] * (fours(5, 8) - 2)
    return {
        "windowpane": ([GRAY] * (fours(12, 18) - 2) + [CHALK] * 2, [SLATE] * (fours(12, 18) - 2) + [CHALK] * 2),
        "out-of-step": both([NAVY] * rng.randint(45, 70) + [CHALK] * 2),
        "tartan": both(half + half[::-1] + half[:1] * 2),
        "glen": both(glen(rng.randint(3, 5), rng.randint(6, 9), rng.choice([RED, BLUE]))),
        "plain-glen": both(glen(rng.randint(3, 5), rng.randint(6, 9), CHALK)),
        "houndstooth": both([BLUE] * 2 + houndstooth[2:]),
        "gingham": both([WHITE] * fours(2, 6) + [RED] * fours(2, 6)),
        "tattersall": both(tattersall + [NAVY] * 2 + tattersall + [RED] * 2),
        "pinstripe": ([NAVY] * rng.randint(20, 60) + [CHALK] * 2, [NAVY]),
        "crossed-stripe": ([WHITE] * 8 + [NAVY] * 8, [WHITE] * (fours(12, 18) - 2) + [RED] * 2),
        "plain": ([TAN], [GRAY]),
        "irregular": (irregular(GRAY, rng.choice([CHALK, RED])), [SLATE]),
        "too-few": both([GRAY] * (fours(20, 28) - 2) + [CHALK] * 2),
    }


def drawn(seed):
    """Each kind of cloth in turn, laid on the scanner in some ordinary way."""
    rng = random.Random(seed)
    kinds = designs(rng)
    kind = list(kinds)[seed % len(kinds)]
    (warp, weft), thread = kinds[kind], rng.uniform(2.2, 3.0)
    repeats = rng.uniform(1.5, 2.5) if kind == "too-few" else rng.uniform(3.05, 3.8)
    size = [max(math.ceil(len(threads) * thread * repeats), 300) for threads in (warp, weft)]
    margin = rng.randint(10, 80)
    return Scan(
        f"{kind}-{seed}", warp, weft, (560, 400) if kind == "irregular" else tuple(size), thread,
        skew=rng.uniform(-4, 4),
        shear=rng.uniform(-1, 1),
        stretch=rng.uniform(0, 2),
        unevenness=rng.uniform(0.01, 0.04),
        lid=rng.choice([(0, 0, 0, 0), (0, 0, 0, 0), (margin,) * 4, (0, 0, margin, 2 * margin)]),
        is_cut_askew=rng.random() < 0.3,
        blemish="" if kind == "too-few" else rng.choice(["", "", "flaw", "label"]),
        answers={"irregular": ("mirror",), "too-few": ("pattern", "mirror")}.get(kind, ("pattern",)))

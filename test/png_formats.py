#!/usr/bin/env python3
"""Checks the PNG reader and writer against zlib, on every kind of PNG that a scan may be."""
import itertools
import random
import struct
import zlib

import plain_png
from checks import run
from plain_png import chunk

rng = random.Random(1)
ADAM7 = [(0, 0, 8, 8), (4, 0, 8, 8), (0, 4, 4, 8), (2, 0, 4, 4), (0, 2, 2, 4), (1, 0, 2, 2), (0, 1, 1, 2)]
GRAY, RGB, INDEXED, GRAY_ALPHA, RGB_ALPHA = 0, 2, 3, 4, 6
CHANNELS = {GRAY: 1, RGB: 3, INDEXED: 1, GRAY_ALPHA: 2, RGB_ALPHA: 4}
FORMATS = [(kind, 8) for kind in CHANNELS] + list(itertools.product([GRAY, INDEXED], [1, 2, 4]))
COMPRESSIONS = [(0, zlib.Z_DEFAULT_STRATEGY), (9, zlib.Z_DEFAULT_STRATEGY), (6, zlib.Z_FIXED), (6, zlib.Z_HUFFMAN_ONLY)]


def filtered(pixels, depth):
    """Packs rows of pixels, and filters each in a way of its own."""
    out, above, step = bytearray(), None, len(pixels[0][0])
    for line in pixels:
        bits = "".join(f"{sample:0{depth}b}" for pixel in line for sample in pixel)
        row = bytes(step) + bytes(int(bits[at:at + 8].ljust(8, "0"), 2) for at in range(0, len(bits), 8))
        above, kind = above or bytes(len(row)), rng.randrange(5)
        out.append(kind)
        for at in range(step, len(row)):
            out.append((row[at] - plain_png.predictions(row[at - step], above[at], above[at - step])[kind]) % 256)
        above = row
    return out


def check(kind, depth, is_interlaced, has_transparency, compression, size):
    (width, height), top = size, (1 << depth) - 1
    colors = [tuple(rng.randint(0, top) for _ in range(CHANNELS[kind])) for _ in range(rng.choice([3, 300]))]
    pixels = [rng.choices(colors, k=width) for _ in range(height)]
    pixels[height // 2:] = [rng.choice(pixels) for _ in pixels[height // 2:]]  # These give zlib long matches.
    passes = [[line[left::across] for line in pixels[first::down]]
              for left, first, across, down in (ADAM7 if is_interlaced else [(0, 0, 1, 1)])]
    packer = zlib.compressobj(compression[0], strategy=compression[1])
    stream = packer.compress(b"".join(filtered(part, depth) for part in passes if part and part[0])) + packer.flush()

    palette, alphas, key = rng.randbytes(3 * (top + 1)), rng.randbytes((top + 1) // 2), pixels[0][0]
    kept = {b"gAMA": rng.randbytes(4), b"iCCP": b"p\0\0" + zlib.compress(rng.randbytes(99)),
            b"pHYs": rng.randbytes(8) + bytes([rng.randrange(2)])}
    chunks = [(b"IHDR", struct.pack(">IIBBBBB", width, height, depth, kind, 0, 0, is_interlaced)), *kept.items()]
    if kind == INDEXED:
        chunks.append((b"PLTE", palette))
    if has_transparency:
        chunks.append((b"tRNS", alphas if kind == INDEXED else struct.pack(f">{len(key)}H", *key)))
    cut = rng.randrange(len(stream))
    chunks += [(b"IDAT", stream[:cut]), (b"IDAT", stream[cut:]), (b"tEXt", b"a\0b"), (b"IEND", b"")]
    with open("scan.png", "wb") as file:
        file.write(plain_png.SIGNATURE + b"".join(chunk(*each) for each in chunks))

    def shown(pixel):
        if kind == INDEXED:
            color, alpha = palette[3 * pixel[0]:][:3], (alphas + b"\xff" * 256)[pixel[0]]
        else:
            color, alpha = bytes(sample * 255 // top for sample in pixel), 0 if pixel == key else 255
        return color + bytes([alpha] * has_transparency)

    # At any limit, transparency is exact.
    if has_transparency or kind in (GRAY_ALPHA, RGB_ALPHA):
        run("encode", "scan.png", "scan.swatch", "--limit", str(rng.choice([1, 4, 8, 100, 255])))
        run("restore", "scan.swatch", "restored.png")
        step = len(shown(key))
        restored = [list(row[step - 1::step]) for row in plain_png.read_rows("restored.png")]
        if restored != [[shown(pixel)[-1] for pixel in line] for line in pixels]:
            return False

    run("encode", "scan.png", "scan.swatch", "--limit", "0")
    run("restore", "scan.swatch", "restored.png")
    found = plain_png.chunks("restored.png")
    return (plain_png.read_rows("restored.png") == [b"".join(map(shown, line)) for line in pixels]
            and found.keys() == {b"IHDR", b"IDAT", b"IEND", *kept}
            and all(found[tag] == body for tag, body in kept.items()))


for (kind, depth), is_interlaced, compression in itertools.product(FORMATS, [0, 1], COMPRESSIONS):
    for size in [(rng.randint(1, 5), rng.randint(1, 5)), (rng.randint(6, 40), rng.randint(6, 40))]:
        case = (kind, depth, is_interlaced, kind in (GRAY, RGB, INDEXED) and rng.randrange(2), compression, size)
        assert check(*case), case

# Matches can reach back 32 KB.
assert check(RGB, 8, 0, 0, COMPRESSIONS[1], (150, 200))

# The writer makes 16 MB at a time. This has more, and each row begins with its own number.
rows = [struct.pack(">I", y) + bytes([y % 251]) * 3996 for y in range(4500)]
plain_png.write("scan.png", rows, 4, level=1)
run("encode", "scan.png", "scan.swatch", "--limit", "0")
run("restore", "scan.swatch", "restored.png")
assert plain_png.read_rows("restored.png", columns=2) == [row[:8] for row in rows]

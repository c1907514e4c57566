"""A slow, plain PNG reader and writer on top of zlib, to check the program's against."""
import struct
import zlib

SIGNATURE = b"\x89PNG\r\n\x1a\n"
COLOR_TYPES = {1: 0, 2: 4, 3: 2, 4: 6}


def chunk(tag, body):
    return struct.pack(">I", len(body)) + tag + body + struct.pack(">I", zlib.crc32(tag + body))


def write(path, rows, channels, scale=None, level=6):
    """Saves rows of bytes. The scale is in pixels per meter, across and down."""
    width = len(rows[0]) // channels
    header = struct.pack(">IIBBBBB", width, len(rows), 8, COLOR_TYPES[channels], 0, 0, 0)
    with open(path, "wb") as file:
        file.write(SIGNATURE + chunk(b"IHDR", header))
        if scale:
            file.write(chunk(b"pHYs", struct.pack(">IIB", *scale, 1)))
        file.write(chunk(b"IDAT", zlib.compress(b"".join(b"\0" + row for row in rows), level)))
        file.write(chunk(b"IEND", b""))


def chunks(path):
    """Returns the bodies of each kind of chunk, joined."""
    with open(path, "rb") as file:
        data = file.read()
    assert data.startswith(SIGNATURE)
    found, at = {}, len(SIGNATURE)
    while at < len(data):
        size, tag = struct.unpack_from(">I4s", data, at)
        body = data[at + 8:at + 8 + size]
        assert data[at:at + 12 + size] == chunk(tag, body), "bad CRC"
        found.setdefault(tag, []).append(body)
        at += 12 + size
    return {tag: b"".join(bodies) for tag, bodies in found.items()}


def size_and_scale(path):
    found = chunks(path)
    scale = struct.unpack(">II", found[b"pHYs"][:8]) if b"pHYs" in found else None
    return struct.unpack(">II", found[b"IHDR"][:8]), scale


def predictions(left, above, corner):
    """What each filter predicts."""
    paeth = min((left, above, corner), key=lambda value: abs(left + above - corner - value))
    return 0, left, above, (left + above) // 2, paeth


def read_rows(path, columns=None):
    """Returns whole rows, or only their first few pixels."""
    found = chunks(path)
    width, height, depth, color_type = struct.unpack(">IIBB", found[b"IHDR"][:10])
    assert depth == 8
    step = {number: channels for channels, number in COLOR_TYPES.items()}[color_type]
    raw, size = zlib.decompress(found[b"IDAT"]), width * step
    assert len(raw) == height * (size + 1)
    kept = step * (columns or width)
    rows, above = [], bytes(kept)
    for start in range(0, len(raw), size + 1):
        kind, row = raw[start], bytearray(raw[start + 1:start + 1 + kept])
        for at in range(kept):
            a, c = (row[at - step], above[at - step]) if at >= step else (0, 0)
            row[at] = (row[at] + predictions(a, above[at], c)[kind]) % 256
        above = bytes(row)
        rows.append(above)
    return rows

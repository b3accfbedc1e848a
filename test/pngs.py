"""Reads and writes PNGs with CPython's zlib, so that the scripts don't rely on the program's own."""
import struct
import zlib

SIGNATURE = b"\x89PNG\r\n\x1a\n"


def chunk(name, body):
    return struct.pack(">I", len(body)) + name + body + struct.pack(">I", zlib.crc32(name + body))


def write(path, rows):
    """Saves rows of RGBA bytes."""
    header = struct.pack(">IIBBBBB", len(rows[0]) // 4, len(rows), 8, 6, 0, 0, 0)
    data = zlib.compress(b"".join(b"\0" + row for row in rows), 3)
    with open(path, "wb") as file:
        file.write(SIGNATURE + chunk(b"IHDR", header) + chunk(b"IDAT", data) + chunk(b"IEND", b""))


def added(a, b):
    """Adds two rows byte by byte, without carries."""
    low = int.from_bytes(b"\x7f" * len(a), "big")
    x, y = int.from_bytes(a, "big"), int.from_bytes(b, "big")
    return (((x & low) + (y & low)) ^ ((x ^ y) & ~low)).to_bytes(len(a), "big")


def unfiltered(data, size, step):
    """Undoes the filters that the program uses: None, Sub and Up."""
    rows = [bytes(size - 1)]
    for at in range(0, len(data), size):
        kind, row = data[at], data[at + 1 : at + size]
        assert kind <= 2
        shift = step
        while kind == 1 and shift < len(row):
            row, shift = added(row, bytes(shift) + row[:-shift]), 2 * shift
        rows.append(added(row, rows[-1]) if kind == 2 else row)
    return rows[1:]


def read(path):
    """Returns a PNG's rows, with a byte for each sample, and its palette, which may be empty."""
    with open(path, "rb") as file:
        assert file.read(8) == SIGNATURE
        bodies = {}
        while head := file.read(8):
            size, name = struct.unpack(">I4s", head)
            body = file.read(size)
            assert head + body + file.read(4) == chunk(name, body)
            bodies.setdefault(name, []).append(body)

    width, height, depth, color_type = struct.unpack(">IIBB", bodies[b"IHDR"][0][:10])
    bits = {(4, 3): 4, (8, 6): 32}[depth, color_type]
    size = 1 + (width * bits + 7) // 8
    data = zlib.decompress(b"".join(bodies[b"IDAT"]))
    assert len(data) == size * height
    rows = unfiltered(data, size, (bits + 7) // 8)
    if depth == 4:
        digits = bytes.maketrans(b"0123456789abcdef", bytes(range(16)))
        rows = [row.hex().encode().translate(digits)[:width] for row in rows]
    return rows, b"".join(bodies.get(b"PLTE", []))

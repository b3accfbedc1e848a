"""Reads and writes PNGs with CPython's zlib, so that the scripts don't rely on the program's own."""
import struct
import zlib

SIGNATURE = b"\x89PNG\r\n\x1a\n"


def chunk(name, body):
    return struct.pack(">I", len(body)) + name + body + struct.pack(">I", zlib.crc32(name + body))


def write(path, rows):
    """Saves rows of RGBA bytes."""
    header = struct.pack(">IIBBBBB", len(rows[0]) // 4, len(rows), 8, 6, 0, 0, 0)
    data = zlib.compress(b"".join(b"\0" + row for row in rows), 3)
    with open(path, "wb") as file:
        file.write(SIGNATURE + chunk(b"IHDR", header) + chunk(b"IDAT", data) + chunk(b"IEND", b""))


def read(path):
    """Returns the rows of an unfiltered PNG, and its palette, which may be empty."""
    with open(path, "rb") as file:
        assert file.read(8) == SIGNATURE
        bodies = {}
        while head := file.read(8):
            size, name = struct.unpack(">I4s", head)
            body = file.read(size)
            assert head + body + file.read(4) == chunk(name, body)
            bodies.setdefault(name, []).append(body)

    width, height, _, color_type = struct.unpack(">IIBB", bodies[b"IHDR"][0][:10])
    size = 1 + width * {3: 1, 6: 4}[color_type]
    data = zlib.decompress(b"".join(bodies[b"IDAT"]))
    assert len(data) == size * height and not any(data[::size])
    rows = [data[at + 1 : at + size] for at in range(0, len(data), size)]
    return rows, b"".join(bodies.get(b"PLTE", []))

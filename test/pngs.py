"""Reads and writes PNGs with CPython's zlib, so that the scripts don't rely on the program's own."""
import struct
import zlib

SIGNATURE = b"\x89PNG\r\n\x1a\n"
NEGATED = bytes(-byte % 256 for byte in range(256))


def chunk(name, body):
    return struct.pack(">I", len(body)) + name + body + struct.pack(">I", zlib.crc32(name + body))


def write(path, rows, png=None):
    """Saves rows of RGBA bytes, in the plainest way unless their PNG is given."""
    with open(path, "wb") as file:
        file.write(png or file_of(rows, 4, zlib.compress(filtered(rows, 4, lambda: 0), 3)))


def file_of(rows, step, stream, chunk_size=1 << 30, is_interlaced=False):
    """`step` is 3 for RGB, and 4 for RGBA."""
    color_type = {3: 2, 4: 6}[step]
    header = struct.pack(">IIBBBBB", len(rows[0]) // 4, len(rows), 8, color_type, 0, 0, is_interlaced)
    parts = [chunk(b"IDAT", stream[at : at + chunk_size]) for at in range(0, len(stream), chunk_size)]
    return b"".join([SIGNATURE, chunk(b"IHDR", header), *parts, chunk(b"IEND", b"")])


def paeth(left, up, corner):
    from_left, from_up, from_corner = abs(up - corner), abs(left - corner), abs(left + up - 2 * corner)
    return left if from_up >= from_left <= from_corner else up if from_up <= from_corner else corner


def filtered(rows, step, next_filter):
    """Turns rows of RGBA bytes into what a PNG compresses. A `step` of 3 drops their alpha."""
    lines, up = [], bytes(len(rows[0]) // 4 * step)
    for row in map(bytearray, rows):
        if step == 3:
            del row[3::4]
        kind, left, corner = next_filter(), bytes(step) + row[:-step], bytes(step) + up[:-step]
        if kind == 3:
            guess = bytes([(a + b) // 2 for a, b in zip(left, up)])
        elif kind == 4:
            guess = bytes(map(paeth, left, up, corner))
        else:
            guess = [bytes(len(row)), left, up][kind]
        lines.append(bytes([kind]) + added(row, guess.translate(NEGATED)))
        up = row
    return b"".join(lines)


def interlaced(rows, step, next_filter):
    """The same as `filtered`, in Adam7's passes."""
    passes = (0, 0, 8, 8), (4, 0, 8, 8), (0, 4, 4, 8), (2, 0, 4, 4), (0, 2, 2, 4), (1, 0, 2, 2), (0, 1, 1, 2)
    return b"".join(
        filtered([memoryview(row).cast("I")[x::across].tobytes() for row in rows[y::down]], step, next_filter)
        for x, y, across, down in passes
    )


def added(a, b):
    """Adds two rows byte by byte, without carries."""
    low = int.from_bytes(b"\x7f" * len(a), "big")
    x, y = int.from_bytes(a, "big"), int.from_bytes(b, "big")
    return (((x & low) + (y & low)) ^ ((x ^ y) & ~low)).to_bytes(len(a), "big")


def unfiltered(data, size, step):
    """Undoes the filters that the program uses: None, Sub and Up."""
    rows = [bytes(size - 1)]
    for at in range(0, len(data), size):
        kind, row = data[at], data[at + 1 : at + size]
        assert kind <= 2
        shift = step
        while kind == 1 and shift < len(row):
            row, shift = added(row, bytes(shift) + row[:-shift]), 2 * shift
        rows.append(added(row, rows[-1]) if kind == 2 else row)
    return rows[1:]


def read(path):
    """Returns a PNG's rows, with a byte for each sample, and its palette, which may be empty."""
    with open(path, "rb") as file:
        assert file.read(8) == SIGNATURE
        bodies = {}
        while head := file.read(8):
            size, name = struct.unpack(">I4s", head)
            body = file.read(size)
            assert head + body + file.read(4) == chunk(name, body)
            bodies.setdefault(name, []).append(body)

    width, height, depth, color_type = struct.unpack(">IIBB", bodies[b"IHDR"][0][:10])
    bits = {(4, 3): 4, (8, 6): 32}[depth, color_type]
    size = 1 + (width * bits + 7) // 8
    data = zlib.decompress(b"".join(bodies[b"IDAT"]))
    assert len(data) == size * height
    rows = unfiltered(data, size, (bits + 7) // 8)
    if depth == 4:
        digits = bytes.maketrans(b"0123456789abcdef", bytes(range(16)))
        rows = [row.hex().encode().translate(digits)[:width] for row in rows]
    return rows, b"".join(bodies.get(b"PLTE", []))

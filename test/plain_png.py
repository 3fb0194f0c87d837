"""A plain PNG reader and writer on top of zlib, which shares no code with the program."""
import struct
import zlib

SIGNATURE = b"\x89PNG\r\n\x1a\n"
CHANNELS = {0: 1, 2: 3, 3: 1, 4: 2, 6: 4}
ADAM7 = [(0, 0, 8, 8), (4, 0, 8, 8), (0, 4, 4, 8), (2, 0, 4, 4), (0, 2, 2, 4), (1, 0, 2, 2), (0, 1, 1, 2)]


def chunk(name, body):
    return struct.pack(">I", len(body)) + name + body + struct.pack(">I", zlib.crc32(name + body))


def predict(kind, row, above, i, step):
    if kind == 0:
        return 0
    left, corner = (row[i - step], above[i - step]) if i >= step else (0, 0)
    paeth = min(left, above[i], corner, key=lambda byte: abs(left + above[i] - corner - byte))
    return [0, left, above[i], (left + above[i]) // 2, paeth][kind]


def pack(samples, depth):
    if depth == 8:
        return bytes(samples)
    bits = "".join(format(sample, f"0{depth}b") for sample in samples)
    return bytes(int(bits[i : i + 8].ljust(8, "0"), 2) for i in range(0, len(bits), 8))


def write(path, rows, color_type=6, depth=8, interlaced=False, filters=(0,), chunks=b""):
    """Each pixel is a tuple of its samples. The rows take turns among the filters."""
    stored = bytearray()
    step = max(1, CHANNELS[color_type] * depth // 8)
    for left, top, across, down in ADAM7 if interlaced else [(0, 0, 1, 1)]:
        lines = [pack([s for pixel in row[left::across] for s in pixel], depth) for row in rows[top::down]]
        for y, line in enumerate(filter(None, lines)):
            kind, above = filters[y % len(filters)], lines[y - 1] if y else bytes(len(line))
            stored.append(kind)
            stored += bytes((byte - predict(kind, line, above, i, step)) % 256 for i, byte in enumerate(line))
    header = struct.pack(">IIBBBBB", len(rows[0]), len(rows), depth, color_type, 0, 0, interlaced)
    with open(path, "wb") as file:
        file.write(SIGNATURE + chunk(b"IHDR", header) + chunks)
        file.write(chunk(b"IDAT", zlib.compress(stored)) + chunk(b"IEND", b""))


def read(path):
    """Returns rows of (red, green, blue, alpha), for the kinds of file that the program writes."""
    with open(path, "rb") as file:
        data = file.read()
    assert data.startswith(SIGNATURE)
    chunks, at = {}, 8
    while at < len(data):
        size, name = struct.unpack_from(">I4s", data, at)
        body = data[at + 8 : at + 8 + size]
        assert data[at : at + 12 + size] == chunk(name, body) and name not in chunks
        chunks[name] = body
        at += 12 + size
    assert list(chunks)[-2:] == [b"IDAT", b"IEND"]

    width, height, depth, color_type = struct.unpack(">IIBB3x", chunks[b"IHDR"])
    colors, alphas = chunks.get(b"PLTE", b""), chunks.get(b"tRNS", b"") + b"\xff" * 256
    palette = [(*colors[3 * i : 3 * i + 3], alphas[i]) for i in range(len(colors) // 3)]
    step = CHANNELS[color_type]
    size = (width * step * depth + 7) // 8
    stored = zlib.decompress(chunks[b"IDAT"])
    assert len(stored) == height * (1 + size)
    rows, above = [], bytes(size)
    for start in range(0, len(stored), 1 + size):
        kind, line = stored[start], bytearray(stored[start + 1 : start + 1 + size])
        for i in range(size if kind else 0):
            line[i] = (line[i] + predict(kind, line, above, i, step)) % 256
        if color_type == 3:
            bits = range(0, width * depth, depth)
            rows.append([palette[(line[bit // 8] >> (8 - depth - bit % 8)) % (1 << depth)] for bit in bits])
        else:
            rows.append([(*line[i : i + step], 255)[:4] for i in range(0, size, step)])
        above = line
    return rows

"""Reads and writes PNG files for the scripts, using another zlib than the program's."""
import struct
import zlib
from pathlib import Path


def read_rows(path):
    """Returns the rows of one of the program's PNG files, all of which use the Up filter."""
    file, at, chunks = Path(path).read_bytes(), 8, {}
    while at < len(file):
        end = at + 8 + struct.unpack_from(">I", file, at)[0]
        assert struct.unpack_from(">I", file, end)[0] == zlib.crc32(file[at + 4:end])
        chunks[file[at + 4:at + 8]] = file[at + 8:end]
        at = end + 4
    width, height, _, color_type = struct.unpack_from(">IIBB", chunks[b"IHDR"])
    size = width * (3 if color_type == 2 else 1)
    raw = zlib.decompress(chunks[b"IDAT"])
    assert len(raw) == height * (size + 1)
    rows = [bytes(size)]
    for start in range(0, len(raw), size + 1):
        assert raw[start] == 2
        rows.append(bytes((a + b) & 255 for a, b in zip(rows[-1], raw[start + 1:start + 1 + size])))
    return rows[1:]


def save_rgb(path, rows, level):
    """Each row has three bytes for each pixel. `level` is zlib's."""
    header = struct.pack(">IIBBBBB", len(rows[0]) // 3, len(rows), 8, 2, 0, 0, 0)
    pixels = zlib.compress(b"".join(b"\0" + row for row in rows), level)
    file = b"\x89PNG\r\n\x1a\n"
    for chunk in [b"IHDR" + header, b"IDAT" + pixels, b"IEND"]:
        file += struct.pack(">I", len(chunk) - 4) + chunk + struct.pack(">I", zlib.crc32(chunk))
    Path(path).write_bytes(file)

"""What the scripts share: a way to run the program, and a PNG reader and color math of their own."""

import html.parser
import os
import struct
import subprocess
import sys
import urllib.parse
import zlib
from pathlib import Path

DEMO = Path(__file__).resolve().parent.parent / "demo"
sys.path.insert(0, str(DEMO))
import draw

LIGHT = [v / 255 / 12.92 if v <= 10 else ((v / 255 + 0.055) / 1.055) ** 2.4 for v in range(256)]


def filtered_lines(path):
    """Checks every checksum on the way."""
    file, at, stream = Path(path).read_bytes(), 8, []
    while at < len(file):
        size, kind = struct.unpack_from(">I4s", file, at)
        body = file[at + 8 : at + 8 + size]
        assert struct.unpack_from(">I", file, at + 8 + size)[0] == zlib.crc32(kind + body)
        if kind == b"IDAT":
            stream.append(body)
        at += size + 12
    return zlib.decompress(b"".join(stream))


def triples(rows):
    return [tuple(row[at : at + 3]) for row in rows for at in range(0, len(row), 3)]


def guess(kind, left, above, corner):
    assert kind in (3, 4)  # Average or Paeth
    if kind == 3:
        return (left + above) // 2
    to_left, to_above, to_corner = abs(above - corner), abs(left - corner), abs(left + above - 2 * corner)
    return left if to_left <= min(to_above, to_corner) else above if to_above <= to_corner else corner


def read_pixels(path, width=draw.WIDTH):
    lines, stride = filtered_lines(path), 3 * width + 1
    rows, above = [], bytes(stride + 2)
    for start in range(0, len(lines), stride):
        row = bytearray(3) + lines[start + 1 : start + stride]
        for i in range(3, len(row)):
            row[i] = (row[i] + guess(lines[start], row[i - 3], above[i], above[i - 3])) % 256
        rows.append(row[3:])
        above = row
    return triples(rows)


def mean_light(pixels):
    return [sum(LIGHT[value] for value in channel) / len(pixels) for channel in zip(*pixels)]


def mean_lab(pixels):
    rgb = mean_light(pixels)
    matrix = [(0.4124, 0.3576, 0.1805), (0.2126, 0.7152, 0.0722), (0.0193, 0.1192, 0.9505)]
    shares = [sum(weight * value for weight, value in zip(row, rgb)) / sum(row) for row in matrix]
    x, y, z = [t ** (1 / 3) if t > 0.008856 else 7.787 * t + 16 / 116 for t in shares]
    return 116 * y - 16, 500 * (x - y), 200 * (y - z)


def run(width, photo, mask, shades, *options, caution=None):
    """Returns the report's lines. `caution` is a word of the one that's expected, if any is."""
    draw.save_png("photo.png", width, photo)
    draw.save_png("mask.png", width, mask)
    command = [os.environ["PROGRAM"], "photo.png", "mask.png", shades, *options]
    ended = subprocess.run(command, capture_output=True, encoding="utf-8", check=True)
    assert caution in ended.stderr if caution else not ended.stderr, ended.stderr
    return ended.stdout.splitlines()


class Sheet(html.parser.HTMLParser):
    def __init__(self, path):
        super().__init__()
        self.links = []
        self.feed(Path(path).read_text(encoding="utf-8"))

    def handle_starttag(self, tag, attributes):
        if tag == "a":
            self.links.append(urllib.parse.unquote(dict(attributes)["href"]))

#!/usr/bin/env python3
"""Runs the demo, and checks the saved files with a PNG reader and color math of its own."""

import csv
import html.parser
import math
import os
import random
import struct
import subprocess
import sys
import urllib.parse
import zlib
from pathlib import Path

DEMO = Path(__file__).resolve().parent.parent / "demo"
sys.dont_write_bytecode = True
sys.path.insert(0, str(DEMO))
import draw

LIGHT = [v / 255 / 12.92 if v <= 10 else ((v / 255 + 0.055) / 1.055) ** 2.4 for v in range(256)]


def filtered_lines(path):
    """Checks every checksum on the way."""
    file, at, stream = Path(path).read_bytes(), 8, []
    while at < len(file):
        size, kind = struct.unpack_from(">I4s", file, at)
        body = file[at + 8 : at + 8 + size]
        assert struct.unpack_from(">I", file, at + 8 + size)[0] == zlib.crc32(kind + body)
        if kind == b"IDAT":
            stream.append(body)
        at += size + 12
    return zlib.decompress(b"".join(stream))


def triples(rows):
    return [tuple(row[at : at + 3]) for row in rows for at in range(0, len(row), 3)]


def guess(kind, left, above, corner):
    assert kind in (3, 4)  # Average or Paeth
    if kind == 3:
        return (left + above) // 2
    to_left, to_above, to_corner = abs(above - corner), abs(left - corner), abs(left + above - 2 * corner)
    return left if to_left <= min(to_above, to_corner) else above if to_above <= to_corner else corner


def read_pixels(path, width=draw.WIDTH):
    lines, stride = filtered_lines(path), 3 * width + 1
    rows, above = [], bytes(stride + 2)
    for start in range(0, len(lines), stride):
        row = bytearray(3) + lines[start + 1 : start + stride]
        for i in range(3, len(row)):
            row[i] = (row[i] + guess(lines[start], row[i - 3], above[i], above[i - 3])) % 256
        rows.append(row[3:])
        above = row
    return triples(rows)


def mean_light(pixels):
    return [sum(LIGHT[value] for value in channel) / len(pixels) for channel in zip(*pixels)]


def mean_lab(pixels):
    rgb = mean_light(pixels)
    matrix = [(0.4124, 0.3576, 0.1805), (0.2126, 0.7152, 0.0722), (0.0193, 0.1192, 0.9505)]
    shares = [sum(weight * value for weight, value in zip(row, rgb)) / sum(row) for row in matrix]
    x, y, z = [t ** (1 / 3) if t > 0.008856 else 7.787 * t + 16 / 116 for t in shares]
    return 116 * y - 16, 500 * (x - y), 200 * (y - z)


def run(width, photo, mask, shades, *options, caution=None):
    """Returns the report's lines. `caution` is a word of the one that's expected, if any is."""
    draw.save_png("photo.png", width, photo)
    draw.save_png("mask.png", width, mask)
    command = [os.environ["PROGRAM"], "photo.png", "mask.png", shades, *options]
    ended = subprocess.run(command, capture_output=True, encoding="utf-8", check=True)
    assert caution in ended.stderr if caution else not ended.stderr, ended.stderr
    return ended.stdout.splitlines()


class Sheet(html.parser.HTMLParser):
    def __init__(self, path):
        super().__init__()
        self.links = []
        self.feed(Path(path).read_text(encoding="utf-8"))

    def handle_starttag(self, tag, attributes):
        if tag == "a":
            self.links.append(urllib.parse.unquote(dict(attributes)["href"]))


def check_demo(photo, mask):
    lines = run(draw.WIDTH, photo, mask, DEMO / "shades.csv", "--out", "out", "--layers")
    assert lines[-1] == "60 shades: 2 off target, 4 too similar to another", lines[-1]
    files = [Path("out", link) for link in Sheet("out/contact-sheet.html").links]
    assert len(set(files)) == 60 and all(filtered_lines(file) for file in files)

    shades = list(csv.DictReader((DEMO / "shades.csv").read_text(encoding="utf-8").splitlines()))
    before, covers, measured = triples(photo), triples(mask), read_pixels("out/layer-measured.png")
    assert sum(mark[0] == 255 for mark in measured) > sum(cover[0] >= 250 for cover in covers) / 2
    for index in [0, 1, 2, 3, 51, 59]:  # five finishes, and a shade that's off target
        after = read_pixels(files[index])
        assert all(old == new for old, new, cover in zip(before, after, covers) if cover[0] == 0)
        average = mean_lab([pixel for pixel, mark in zip(after, measured) if mark[0]])
        target = mean_lab([bytes.fromhex(shades[index]["color"][1:])])
        assert (math.dist(average, target) > 1) == ("OFF TARGET" in lines[index]), lines[index]


def check_nearly_white_tail(photo, mask):
    """Under a mask of 245 the smear's tail isn't gray, and the solid part keeps its gloss."""
    Path("one.csv").write_text("name,color,finish\na,#4E1420,gloss\n")
    capped = [row[: 3 * 600] + bytes(min(cover, 245) for cover in row[3 * 600 :]) for row in mask]
    run(draw.WIDTH, photo, capped, "one.csv", "--out", "tail", caution="solid")
    pixels = list(zip(triples(photo), read_pixels("tail/01-a.png"), (cover for cover, _, _ in triples(capped))))
    assert sum(min(new) > 200 for _, new, cover in pixels if cover == 255) > 1000

    # Where the photo has a highlight, the 4% that the mask leaves of it is rightly a little gray.
    tail = [pixel for i, pixel in enumerate(pixels) if i % draw.WIDTH >= 600]
    plain = [new for old, new, cover in tail if cover == 245 and old[1] < 50]
    assert len(plain) > 9000 and all(2 * green <= red for red, green, _ in plain)


def check_cut_out_as_mask(photo, mask):
    """A cut-out's colors are read as its coverage, so hardly any of it is solid."""
    draw.save_png("photo.png", draw.WIDTH, photo)
    rows = [b"".join(row[i : i + 3] + covers[i : i + 1] for i in range(0, len(row), 3)) for row, covers in zip(photo, mask)]
    draw.save_png("cut-out.png", draw.WIDTH, rows, has_alpha=True)
    command = [os.environ["PROGRAM"], "photo.png", "cut-out.png", DEMO / "shades.csv", "--out", "cut"]
    assert b"solid" in subprocess.run(command, capture_output=True, check=True).stderr


def with_noise(rows):
    """Flips the low two bits of each byte at random, so that the file is large and is read in parts."""
    rng, size = random.Random(1), len(rows[0])
    low_bits = int.from_bytes(b"\3" * size, "big")
    noisy = (int.from_bytes(row, "big") ^ rng.getrandbits(8 * size) & low_bits for row in rows)
    return [row.to_bytes(size, "big") for row in noisy]


def check_24_megapixels(photo, mask):
    Path("two.csv").write_text("name,color,finish\na,#A5575B,gloss\nb,#C8102E,matte\n")
    photo, mask = ([row * 8 for row in rows] * 8 for rows in (photo, mask))
    photo = with_noise(photo)
    lines = run(6000, photo, mask, "two.csv", "--out", "large")
    assert lines[-1] == "2 shades: 0 off target, 0 too similar to another", lines[-1]

    # Unfiltering it all would take minutes. But outside the mask, a line is the photo's, filtered.
    saved, stride = filtered_lines("large/01-a.png"), 3 * 6000 + 1
    assert len(saved) == 4000 * stride
    for y in range(1, 4000, 31):
        line, row, above = saved[y * stride : (y + 1) * stride], photo[y], photo[y - 1]
        for i in range(3, len(row)):
            if not (mask[y][i] or mask[y][i - 3] or mask[y - 1][i] or mask[y - 1][i - 3]):
                assert (line[1 + i] + guess(line[0], row[i - 3], above[i], above[i - 3])) % 256 == row[i]


def check_lost_report():
    """A report that can't be written is a lost output, but a reader may stop reading it."""
    draw.save_png("dot.png", 1, [b"\xff\xff\xff"])
    for count in [1, 60]:  # Sixty lookalikes have more warnings than any buffer holds.
        Path("same.csv").write_text("name,color,finish\n" + "a,#A5575B,matte\n" * count)
        command = [os.environ["PROGRAM"], "dot.png", "dot.png", "same.csv", "--out", "dots"]
        with open("/dev/full", "wb") as full:
            ended = subprocess.run(command, stdout=full, stderr=subprocess.PIPE)
        assert ended.returncode == 3 and b"the output is incomplete" in ended.stderr, ended

        reader, writer = os.pipe()
        os.close(reader)
        ended = subprocess.run(command, stdout=writer, stderr=subprocess.PIPE)
        os.close(writer)
        assert ended.returncode == 141 and b"no highlights" in ended.stderr, ended


if __name__ == "__main__":
    check_lost_report()
    drawn = draw.draw()
    check_demo(*drawn)
    check_nearly_white_tail(*drawn)
    check_cut_out_as_mask(*drawn)
    check_24_megapixels(*drawn)

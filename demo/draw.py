"""Draws a made-up product photo and its mask: python3 demo/draw.py FOLDER"""

import math
import random
import struct
import sys
import zlib
from pathlib import Path

WIDTH, HEIGHT = 750, 500
LIPSTICK = (0.42, 0.018, 0.03)  # Colors are in linear light.
CASE = (0.3, 0.01, 0.02)  # The case is red too, and has to stay so.
GOLD = (0.8, 0.52, 0.16)
PAPER = (0.86, 0.82, 0.78)


def save_png(path, width, rows, has_alpha=False):
    """Saves rows of RGB or RGBA bytes."""

    def chunk(kind, body):
        return struct.pack(">I", len(body)) + kind + body + struct.pack(">I", zlib.crc32(kind + body))

    header = struct.pack(">IIBBBBB", width, len(rows), 8, 6 if has_alpha else 2, 0, 0, 0)
    lines = zlib.compress(b"".join(b"\0" + row for row in rows), 1)
    chunks = chunk(b"IHDR", header) + chunk(b"IDAT", lines) + chunk(b"IEND", b"")
    Path(path).write_bytes(b"\x89PNG\r\n\x1a\n" + chunks)


def clamp(value):
    return max(0.0, min(value, 1.0))


def lit(color, slope_x, slope_y, shine):
    """A surface with these slopes, under a light at the upper left."""
    length = math.hypot(slope_x, slope_y, 1)
    diffuse = 0.3 + max(0.45 * slope_x + 0.55 * slope_y + 0.7, 0) / length
    mirror = max(0.244 * slope_x + 0.298 * slope_y + 0.922, 0) / length
    return [channel * diffuse + shine * mirror**90 for channel in color]


def smear(x, y):
    """How far inside the smear a place is, and how thick the smear is there."""
    along = (x - 470) / 225
    across = y - 255 + 70 * along - 30 * math.sin(2.6 * along)
    streaks = sum(math.sin(across * k + 9 * k * along + 40 * k) for k in (0.11, 0.23, 0.41, 0.9))
    half_width = 100 - 22 * along
    inside = 90 * (1 - (abs(along + 0.02 * streaks * clamp(along)) ** 3 + abs(across / half_width) ** 3) ** (1 / 3))
    rim = 7 * math.exp(-(((inside - 17) / 13) ** 2))
    return inside, 9 * math.tanh(inside / 12) + rim + 0.33 * streaks * clamp(inside / 30)


def pixel(x, y, rng):
    """The light at a place, and how much of it is lipstick."""
    around = (x - 125) / (48 if y < 300 else 56)
    if 215 <= y < 450 and abs(around) < 1:
        slope = -around / math.sqrt(1 - around**2)
        return lit(GOLD if y < 312 else CASE, slope, 0.2, 0.9), 0

    if x < 200:
        around = max(-0.99, min((x - 125) / 38, 0.99))
        below_tip = y - 105 - 28 * around + 32 * math.sqrt(1 - around**2)
        cover = clamp(min(38.5 - abs(x - 125), below_tip / 1.5)) if y < 215 else 0
        slopes = -around / math.sqrt(1 - around**2), 0.17 + math.exp(-abs(below_tip) / 12)
        shadow = math.exp(-(((x - 135) / 50) ** 4) - ((y - 450) / 7) ** 2)
    else:
        inside, height = smear(x, y)
        cover = clamp(inside / 1.2)
        slopes = (smear(x + 1, y)[1] - height, smear(x, y + 1)[1] - height) if cover else (0, 0)
        shadow = clamp(1 + smear(x - 3, y - 5)[0] / 6) ** 2

    front = lit(LIPSTICK, *(slope + rng.gauss(0, 0.03) for slope in slopes), 0.5)
    paper = 1 - 0.5 * shadow + rng.gauss(0, 0.005)
    return [cover * a + (1 - cover) * b * paper for a, b in zip(front, PAPER)], cover


def to_byte(light):
    curved = 12.92 * light if light < 0.0031308 else 1.055 * light ** (1 / 2.4) - 0.055
    return round(255 * clamp(curved))


def draw():
    """Returns the rows of the photo and of its mask."""
    rng = random.Random(1)
    photo, mask = [], []
    for y in range(HEIGHT):
        row = [pixel(x, y, rng) for x in range(WIDTH)]
        photo.append(bytes(to_byte(channel) for light, _ in row for channel in light))
        mask.append(bytes(round(255 * cover) for _, cover in row for _ in range(3)))
    return photo, mask


if __name__ == "__main__":
    folder = Path(sys.argv[1])
    folder.mkdir(parents=True, exist_ok=True)
    for name, rows in zip(["photo.png", "mask.png"], draw()):
        save_png(folder / name, WIDTH, rows)

#!/usr/bin/env python3
"""Recolors a 24-megapixel photo, and checks that what's outside the mask is kept."""

import random
import sys
from pathlib import Path

sys.dont_write_bytecode = True
from helpers import draw, filtered_lines, guess, run


def with_noise(rows):
    """Flips the low two bits of each byte at random, so that the file is large and is read in parts."""
    rng, size = random.Random(1), len(rows[0])
    low_bits = int.from_bytes(b"\3" * size, "big")
    noisy = (int.from_bytes(row, "big") ^ rng.getrandbits(8 * size) & low_bits for row in rows)
    return [row.to_bytes(size, "big") for row in noisy]


def check_24_megapixels(photo, mask):
    Path("two.csv").write_text("name,color,finish\na,#A5575B,gloss\nb,#C8102E,matte\n")
    photo, mask = ([row * 8 for row in rows] * 8 for rows in (photo, mask))
    photo = with_noise(photo)
    lines = run(6000, photo, mask, "two.csv", "--out", "large")
    assert lines[-1] == "2 shades: 0 off target, 0 too similar to another", lines[-1]

    # Unfiltering it all would take minutes. But outside the mask, a line is the photo's, filtered.
    saved, stride = filtered_lines("large/01-a.png"), 3 * 6000 + 1
    assert len(saved) == 4000 * stride
    for y in range(1, 4000, 31):
        line, row, above = saved[y * stride : (y + 1) * stride], photo[y], photo[y - 1]
        for i in range(3, len(row)):
            if not (mask[y][i] or mask[y][i - 3] or mask[y - 1][i] or mask[y - 1][i - 3]):
                assert (line[1 + i] + guess(line[0], row[i - 3], above[i], above[i - 3])) % 256 == row[i]


check_24_megapixels(*draw.draw())

#!/usr/bin/env python3
"""Runs the demo's photo under masks that leave much of it not solid."""

import os
import subprocess
import sys
from pathlib import Path

sys.dont_write_bytecode = True
from helpers import DEMO, draw, read_pixels, run, triples


def check_nearly_white_tail(photo, mask):
    """Under a mask of 245 the smear's tail isn't gray, and the solid part keeps its gloss."""
    Path("one.csv").write_text("name,color,finish\na,#4E1420,gloss\n")
    capped = [row[: 3 * 600] + bytes(min(cover, 245) for cover in row[3 * 600 :]) for row in mask]
    run(draw.WIDTH, photo, capped, "one.csv", "--out", "tail", caution="solid")
    pixels = list(zip(triples(photo), read_pixels("tail/01-a.png"), (cover for cover, _, _ in triples(capped))))
    assert sum(min(new) > 200 for _, new, cover in pixels if cover == 255) > 1000

    # Where the photo has a highlight, the 4% that the mask leaves of it is rightly a little gray.
    tail = [pixel for i, pixel in enumerate(pixels) if i % draw.WIDTH >= 600]
    plain = [new for old, new, cover in tail if cover == 245 and old[1] < 50]
    assert len(plain) > 9000 and all(2 * green <= red for red, green, _ in plain)


def check_cut_out_as_mask(photo, mask):
    """A cut-out's colors are read as its coverage, so hardly any of it is solid."""
    draw.save_png("photo.png", draw.WIDTH, photo)
    rows = [b"".join(row[i : i + 3] + covers[i : i + 1] for i in range(0, len(row), 3)) for row, covers in zip(photo, mask)]
    draw.save_png("cut-out.png", draw.WIDTH, rows, has_alpha=True)
    command = [os.environ["PROGRAM"], "photo.png", "cut-out.png", DEMO / "shades.csv", "--out", "cut"]
    assert b"solid" in subprocess.run(command, capture_output=True, check=True).stderr


drawn = draw.draw()
check_nearly_white_tail(*drawn)
check_cut_out_as_mask(*drawn)

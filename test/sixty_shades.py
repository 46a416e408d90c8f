#!/usr/bin/env python3
"""Runs the demo, and checks the saved files with a PNG reader and color math of its own."""

import csv
import math
import sys
from pathlib import Path

sys.dont_write_bytecode = True
from helpers import DEMO, Sheet, draw, filtered_lines, mean_lab, read_pixels, run, triples


def check_demo(photo, mask):
    lines = run(draw.WIDTH, photo, mask, DEMO / "shades.csv", "--out", "out", "--layers")
    assert lines[-1] == "60 shades: 2 off target, 4 too similar to another", lines[-1]
    files = [Path("out", link) for link in Sheet("out/contact-sheet.html").links]
    assert len(set(files)) == 60 and all(filtered_lines(file) for file in files)

    shades = list(csv.DictReader((DEMO / "shades.csv").read_text(encoding="utf-8").splitlines()))
    before, covers, measured = triples(photo), triples(mask), read_pixels("out/layer-measured.png")
    assert sum(mark[0] == 255 for mark in measured) > sum(cover[0] >= 250 for cover in covers) / 2
    for index in [0, 1, 2, 3, 51, 59]:  # five finishes, and a shade that's off target
        after = read_pixels(files[index])
        assert all(old == new for old, new, cover in zip(before, after, covers) if cover[0] == 0)
        average = mean_lab([pixel for pixel, mark in zip(after, measured) if mark[0]])
        target = mean_lab([bytes.fromhex(shades[index]["color"][1:])])
        assert (math.dist(average, target) > 1) == ("OFF TARGET" in lines[index]), lines[index]


check_demo(*draw.draw())

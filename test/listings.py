#!/usr/bin/env python3
"""Makes listings of the demo and of a 24-megapixel photo, and checks them with its own math."""

import os
import subprocess
import sys
from pathlib import Path

sys.dont_write_bytecode = True
from helpers import DEMO, Sheet, draw, filtered_lines, mean_light, read_pixels, run

ONE_SHADE = "name,color,finish\na,#A5575B,gloss\n"


def expect_average(found, patch):
    expected = [draw.to_byte(light) for light in mean_light(patch)]
    assert all(abs(a - b) <= 1 for a, b in zip(found, expected)), (found, expected)


def check_demo(photo, mask):
    sizes = ["--listing", "80x80", "--listing", "75x100:20,10,300,380"]
    lines = run(draw.WIDTH, photo, mask, DEMO / "shades.csv", "--out", "shop", "--only-listings", *sizes)
    assert lines[-1] == "60 shades: 2 off target, 4 too similar to another", lines[-1]

    files = {Path("shop", link) for link in Sheet("shop/contact-sheet.html").links}
    assert len(files) == 120 and all(filtered_lines(file) for file in files)
    assert files | {Path("shop/contact-sheet.html")} == set(Path("shop").rglob("*.*"))


def check_links():
    """A size's folder that leads to the full pictures would have its listings replace them."""
    Path("linked").mkdir()
    os.symlink(".", "linked/8x8")
    command = [os.environ["PROGRAM"], "photo.png", "mask.png", "one.csv", "--out", "linked"]
    assert subprocess.run(command + ["--listing", "8x8"], capture_output=True).returncode == 3
    assert not Path("linked/01-a.png").exists()


def check_24_megapixels(photo, mask):
    """The photo is the demo's, 8 times each way, so one tile has the average of them all."""
    photo, mask = ([row * 8 for row in rows] * 8 for rows in (photo, mask))
    sizes = ["750x500:0,0,750,500", "1200x800", "1x1", "3000x3000"]
    run(6000, photo, mask, "one.csv", "--out", "large", *(f"--listing={size}" for size in sizes))
    assert len(filtered_lines("large/3000x3000/01-a.png")) == 3000 * (1 + 3 * 3000)

    # Unfiltering the full picture would take minutes, so this listing that isn't shrunk stands in.
    tile = read_pixels("large/750x500/01-a.png")
    expect_average(read_pixels("large/1x1/01-a.png", 1)[0], tile)
    fifth = read_pixels("large/1200x800/01-a.png", 1200)
    for y in range(100):
        for x in range(150):
            patch = [tile[750 * (5 * y + i // 5) + 5 * x + i % 5] for i in range(25)]
            expect_average(fifth[1200 * y + x], patch)


Path("one.csv").write_text(ONE_SHADE)
drawn = draw.draw()
check_demo(*drawn)
check_links()
check_24_megapixels(*drawn)

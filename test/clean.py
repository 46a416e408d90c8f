#!/usr/bin/env python3
"""Clears out old pictures on a real disk, with names and kinds of file that a fake may not have."""

import os
import sys
from pathlib import Path

sys.dont_write_bytecode = True
from helpers import DEMO, Sheet, draw, run

SIZES = [f"--listing={side}x{side}" for side in range(20, 100, 10)]


def entries(folder):
    return {Path(at, name) for at, folders, files in os.walk(folder) for name in folders + files}


def check_dropped_shade(photo, mask):
    """The second of the sixty shades is dropped, with as many sizes as are allowed."""
    run(draw.WIDTH, photo, mask, DEMO / "shades.csv", "--out", "shop", "--layers", *SIZES)
    rows = (DEMO / "shades.csv").read_bytes().splitlines(keepends=True)
    Path("fewer.csv").write_bytes(b"".join(rows[:2] + rows[3:]))

    lines = run(draw.WIDTH, photo, mask, "fewer.csv", "--out", "shop", "--clean", *SIZES)
    assert lines[-1] == f"Removed {59 * 9 + 4} old pictures", lines[-1]
    files = {Path("shop", link) for link in Sheet("shop/contact-sheet.html").links}
    assert len(files) == 59 * 9
    assert files | {Path("shop/contact-sheet.html")} == {path for path in entries("shop") if path.is_file()}


def check_odd_files():
    def clean():
        dot = [b"\xff\xff\xff"]
        return run(1, dot, dot, "one.csv", "--out", "linked", "--listing=7x7", "--clean", caution="no highlights")[-1]

    Path("one.csv").write_text("name,color,finish\na,#A5575B,gloss\n")
    for folder in ["odd", "elsewhere"]:
        Path(folder).mkdir()
    os.symlink("odd", "linked")
    assert clean() == "Removed 0 old pictures"

    Path("elsewhere/02-a.png").write_text("mine")
    os.symlink("../elsewhere", "odd/9x9")
    os.symlink("../elsewhere/02-a.png", "odd/02-a.png")
    os.symlink("03-a.png", "odd/7x7/03-a.png")
    os.mkfifo("odd/04-a.png")
    Path("odd/5x5").write_text("a file")
    kept = entries("odd")

    Path("odd/6x6").mkdir()
    os.link("odd/7x7/01-a.png", "odd/7x7/05-a.png")
    os.link("odd/01-a.png", "odd/05-a.png")
    for name in [b"06-\xb6\xb9\xc9\xb3.png", b"07-a\nb\\c.png", b"08-" + b"a" * 248 + b".png"]:
        Path("odd/7x7", os.fsdecode(name)).touch()
    assert clean() == "Removed 5 old pictures"
    assert entries("odd") == kept and Path("elsewhere/02-a.png").exists()


check_odd_files()
check_dropped_shade(*draw.draw())

#!/usr/bin/env python3
"""Prints the report to a full disk, and to a pipe that nobody reads."""

import os
import subprocess
import sys
from pathlib import Path

sys.dont_write_bytecode = True
from helpers import draw


def check_lost_report():
    """A report that can't be written is a lost output, but a reader may stop reading it."""
    draw.save_png("dot.png", 1, [b"\xff\xff\xff"])
    for count in [1, 60]:  # Sixty lookalikes have more warnings than any buffer holds.
        Path("same.csv").write_text("name,color,finish\n" + "a,#A5575B,matte\n" * count)
        command = [os.environ["PROGRAM"], "dot.png", "dot.png", "same.csv", "--out", "dots"]
        with open("/dev/full", "wb") as full:
            ended = subprocess.run(command, stdout=full, stderr=subprocess.PIPE)
        assert ended.returncode == 3 and b"the output is incomplete" in ended.stderr, ended

        reader, writer = os.pipe()
        os.close(reader)
        ended = subprocess.run(command, stdout=writer, stderr=subprocess.PIPE)
        os.close(writer)
        assert ended.returncode == 141 and b"no highlights" in ended.stderr, ended


check_lost_report()

#!/usr/bin/env python3
"""Measures $PROGRAM's memory on 20 and 330 million points. Run it in an empty folder with 12 GB free."""
import os
import subprocess


def megabytes_for(side):
    """Returns the memory with no options, with the closest lines and with the largest specks."""
    program = os.environ["PROGRAM"]
    sample = [program, "sample", "--out", "forest.las", "--side", str(side), "--density", "10"]
    points = subprocess.run(sample, check=True, stdout=subprocess.PIPE, text=True).stdout.strip()
    found = []
    for options in [[], ["--lines", "--contours", "0.25"], ["--min-green", "250"]]:
        draw = [program, "draw", "forest.las", "--out", "out", "--threads", "4", *options]
        _, status, usage = os.wait4(subprocess.Popen(draw, stdout=subprocess.DEVNULL).pid, 0)
        assert status == 0
        print(" ".join([points, *options]) + f": {usage.ru_maxrss // 1024} MB")
        found.append(usage.ru_maxrss / 1024)
    os.remove("forest.las")
    return found


# The smaller survey's tiles are narrower. The larger one's points alone would take 2,000 MB, and
# its lines 300 MB.
small, small_lines, small_specks = megabytes_for(1500)
large, large_lines, large_specks = megabytes_for(6000)
assert large < 100 and large < 2.5 * small
assert large_lines < 120 and large_lines < 2.5 * small_lines
assert large_specks < 100 and large_specks < 2.5 * small_specks

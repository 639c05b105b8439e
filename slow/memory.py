#!/usr/bin/env python3
"""Measures $PROGRAM's memory on 20 and 330 million points. Run it in an empty folder with 9 GB free."""
import os
import subprocess


def megabytes_for(side):
    program = os.environ["PROGRAM"]
    sample = [program, "sample", "--out", "forest.las", "--side", str(side), "--density", "10"]
    points = subprocess.run(sample, check=True, stdout=subprocess.PIPE, text=True).stdout.strip()
    draw = [program, "draw", "forest.las", "--out", "out", "--threads", "4"]
    _, status, usage = os.wait4(subprocess.Popen(draw, stdout=subprocess.DEVNULL).pid, 0)
    os.remove("forest.las")
    assert status == 0
    print(f"{points}: {usage.ru_maxrss // 1024} MB")
    return usage.ru_maxrss / 1024


# The smaller survey's tiles are narrower. The larger one's points alone would take 2,000 MB.
small, large = megabytes_for(1500), megabytes_for(6000)
assert large < 100 and large < 2.5 * small

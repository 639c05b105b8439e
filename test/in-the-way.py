#!/usr/bin/env python3
"""Puts every mix of things in the places of the map's three files, and draws a new map there."""
import itertools
import os
import shutil
import subprocess
from pathlib import Path

NAMES = ["map.png", "map.pgw", "map.dxf"]


def full_folder(path):
    path.mkdir()
    (path / "note.txt").write_text("keep this")


def link_to(path, target):
    (path.parent / target).write_text("linked")
    path.symlink_to(target)


KINDS = {
    "nothing": lambda path: None,
    "file": lambda path: path.write_text("the last map"),
    "empty folder": lambda path: path.mkdir(),
    "full folder": full_folder,
    "link in": lambda path: link_to(path, f"kept-{path.name}"),
    "link out": lambda path: link_to(path, f"../{path.name}"),
    "pipe": os.mkfifo,
}

# What's in the way of each file, without and with --lines.
NOT_A_FILE = {"empty folder", "full folder", "pipe"}
IN_THE_WAY = {
    "map.png": [NOT_A_FILE | {"link out"}] * 2,
    "map.pgw": [{"full folder"}] * 2,
    "map.dxf": [{"full folder"}, NOT_A_FILE | {"link in", "link out"}],
}


def contents(path):
    if path.is_symlink():
        return os.readlink(path)
    if path.is_dir():
        return {child.name: contents(child) for child in path.iterdir()}
    return path.read_bytes() if path.is_file() else "a pipe"


def run(*arguments):
    return subprocess.run([os.environ["PROGRAM"], *arguments], capture_output=True, text=True)


assert run("sample", "--out", "a.las", "--side", "8").returncode == 0
for lines, options in enumerate([[], ["--lines"]]):
    assert run("draw", "a.las", "--out", "new", *options).returncode == 0
    new = contents(Path("new"))
    for kinds in itertools.product(KINDS, repeat=3):
        out = Path("club/out")
        out.mkdir(parents=True)
        for name, kind in zip(NAMES, kinds):
            KINDS[kind](out / name)

        before = contents(out.parent)
        result = run("draw", "a.las", "--out", out, *options)
        blocked = [name for name, kind in zip(NAMES, kinds) if kind in IN_THE_WAY[name][lines]]
        case = (kinds, options, result.stderr)
        assert result.returncode == (1 if blocked else 0), case
        if blocked:
            assert any(name in result.stderr for name in blocked), case
            assert contents(out.parent) == before, case
        else:
            saved = [name for name in NAMES if os.path.lexists(out / name)]
            assert {name: (out / name).read_bytes() for name in saved} == new, case
        shutil.rmtree(out.parent)

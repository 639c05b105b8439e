#!/usr/bin/env python3
"""Checks the program against a LAS writer and PNG and DXF readers that share no code with it."""
import os
import random
import struct
import subprocess
import zlib

WEST, SOUTH, WIDTH, HEIGHT = -70, 6_700_000, 150, 100
VIOLET, YELLOW, WHITE, DARK_GREEN = "c9a3dc", "ffd37a", "ffffff", "33b048"
BROWN, BLACK = "b8601e", "000000"


def survey(cliff_height):
    """A slope that rises to the north, with a cliff at x = 120, and three patches on it."""
    rng = random.Random(1)
    points, counts = [], {"ground": 0, "undergrowth": 0, "canopy": 0}
    for x in range(WIDTH):
        for y in range(HEIGHT):
            if 10 <= x < 30 and 70 <= y < 90:
                continue  # a pond
            hits = [("ground", 0)] * 2
            if 50 <= x < 80 and y < 30:
                hits += [("undergrowth", 1.2)] * 4
            if x < 40 and y < 40:
                hits += [("canopy", 15)] * 3
            for name, height in hits:
                east, north = x + 0.99 * rng.random(), y + 0.99 * rng.random()
                ground = 100.02 + 0.1 * north + cliff_height * (x >= 120)
                points.append((east, north, ground + height, 1))
                counts[name] += 1
    points.append((90_000, 0, 0, 18))  # noise that the surveyor marked, far off the map
    rng.shuffle(points)
    return points, counts


def write_las(name, points, version, scale):
    size, form, length = (375, 6, 30) if version == 4 else (227, 1, 28)
    header = bytearray(size)
    struct.pack_into("<4s20xBB", header, 0, b"LASF", 1, version)
    struct.pack_into("<HIIBH", header, 94, size, size, 0, form, length)
    struct.pack_into("<6d", header, 131, scale, scale, scale, WEST, SOUTH, 0)
    struct.pack_into(*(("<Q", header, 247) if version == 4 else ("<I", header, 107)), len(points))
    layout = "<3i4xB13x" if version == 4 else "<3i3xB12x"
    with open(name, "wb") as file:
        file.write(header)
        for *place, kind in points:
            file.write(struct.pack(layout, *(round(meters / scale) for meters in place), kind))


def read_png(name):
    """Returns the colors by [y][x], from the south."""
    data, at, chunks = open(name, "rb").read(), 8, {}
    assert data[:8] == b"\x89PNG\r\n\x1a\n"
    while at < len(data):
        size, kind = struct.unpack_from(">I4s", data, at)
        end = at + 8 + size
        assert struct.unpack_from(">I", data, end)[0] == zlib.crc32(data[at + 4 : end])
        chunks[kind] = chunks.get(kind, b"") + data[at + 8 : end]
        at = end + 4
    assert struct.unpack(">IIBBBBB", chunks[b"IHDR"]) == (WIDTH, HEIGHT, 8, 3, 0, 0, 0)
    pixels, palette = zlib.decompress(chunks[b"IDAT"]), chunks[b"PLTE"]
    assert len(pixels) == (WIDTH + 1) * HEIGHT and not any(pixels[:: WIDTH + 1])
    rows = [pixels[start : start + WIDTH] for start in range(1, len(pixels), WIDTH + 1)]
    return [[palette[3 * ink : 3 * ink + 3].hex() for ink in row] for row in reversed(rows)]


def read_dxf(name):
    """Returns each line's layer and points, which are in meters from the map's southwest corner."""
    rows, entities, lines = open(name).read().splitlines(), [], []
    for code, value in zip(map(int, rows[::2]), rows[1::2]):
        if code == 0:
            entities.append({})
        entities[-1][code] = value
    assert entities[-1] == {0: "EOF"}
    for entity in entities:
        if entity[0] == "POLYLINE":
            lines.append((entity[8], []))
        elif entity[0] == "VERTEX":
            x, y, z = (float(entity[code]) for code in (10, 20, 30))
            lines[-1][1].append((x - WEST, y - SOUTH, z))
    return lines


def draw(*arguments):
    command = [os.environ["PROGRAM"], "draw", "--out", "out", *arguments]
    summary = subprocess.run(command, check=True, stdout=subprocess.PIPE, text=True).stdout
    return summary, read_png("out/map.png")


def draw_survey(points):
    """Returns the summary's numbers and the colors, which don't depend on files or tiles."""
    write_las("a.las", points[:9000], 2, 0.01)
    write_las("b.las", points[9000:], 4, 0.001)
    summary, colors = draw("a.las", "b.las")
    assert draw("b.las", "a.las", "--tile", "23") == (summary, colors)
    numbers = {row[:26].strip(): int(row[26:40].replace(",", "")) for row in summary.splitlines()}
    assert numbers["points"] == len(points) and numbers["withheld by the surveyor"] == 1, summary
    return numbers, colors


points, counts = survey(cliff_height=0)
numbers, colors = draw_survey(points)
assert all(numbers[name] == count for name, count in counts.items()), (numbers, counts)
assert numbers["cliffs"] == 0
assert open("out/map.pgw").read().split() == ["1", "0", "0", "-1", "-69.5", "6700099.5"]
assert all(colors[y][x] == VIOLET for x in range(10, 30) for y in range(70, 90))
assert colors[15][20] == WHITE and colors[15][65] == DARK_GREEN and colors[75][80] == YELLOW
assert colors[50][80] == BROWN  # the contour at 105 m

# No plane fits a cell beside a cliff, so a few points there get the wrong class. That doesn't show.
_, colors = draw_survey(survey(cliff_height=4)[0])
cliffs = {(x, y) for x in range(WIDTH) for y in range(HEIGHT) if colors[y][x] == BLACK}
assert {y for _, y in cliffs} == set(range(HEIGHT)) and {x for x, _ in cliffs} == {119, 120}, cliffs
assert {color for row in colors for color in row[100:]} == {YELLOW, BROWN, BLACK}

# The lines lie on the picture's own contours and cliffs. West of the pond, a contour is too short.
_, colors = draw("a.las", "b.las", "--lines", "--contours", "2")
lines, reach = read_dxf("out/map.dxf"), (-0.5, 0.499)
for layer, points in lines:
    for x, y, _ in points:
        near = {colors[int(y + north)][int(x + east)] for east in reach for north in reach}
        assert VIOLET not in near and near & {BROWN, BLACK}, (layer, x, y)
[cliff] = [points for layer, points in lines if layer == "CLIFF"]
assert cliff == [(121, y + 0.5, 0) for y in reversed(range(HEIGHT))], cliff
contours = sorted((points[0][2], layer) for layer, points in lines if layer != "CLIFF")
assert contours == [(z, "INDEX" if z == 110 else "CONTOUR") for z in range(102, 113, 2)], contours

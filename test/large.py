#!/usr/bin/env python3
"""Runs large inputs through the built program, $PROGRAM, and checks the files against each other."""
import csv
import os
import struct
import subprocess
import zlib
from fractions import Fraction
from itertools import accumulate
from pathlib import Path

import town


def area(ring):
    twice = sum(x0 * y1 - x1 * y0 for (x0, y0), (x1, y1) in zip(ring, ring[1:]))
    return Fraction(abs(twice), 2_000_000)


def read_table(name):
    return list(csv.DictReader(Path("map", name).read_text().splitlines()))


def check_image(name, cells):
    """The cells that have a roof are coloured, and no others."""
    file = Path("map", name).read_bytes()
    width, height = struct.unpack(">II", file[16:24])
    stream, at = b"", 8
    while at < len(file):
        size, kind = struct.unpack(">I4s", file[at : at + 8])
        if kind == b"IDAT":
            stream += file[at + 8 : at + 8 + size]
        at += size + 12
    pixels = zlib.decompress(stream)
    assert len(pixels) == (width + 1) * height

    columns, rows = [int(c["column"]) for c in cells], [int(c["row"]) for c in cells]
    west, north = min(columns), max(rows)
    zoom = width // (max(columns) - west + 1)
    assert len(pixels) - pixels.count(0) == len(cells) * zoom * zoom
    for column, row in zip(columns, rows):
        assert pixels[(north - row) * zoom * (width + 1) + 1 + (column - west) * zoom]


def run(buildings, cell, *options):
    """Returns the totals and the cells."""
    lines = (town.csv_line(i, people, rings) for i, (people, rings, _) in enumerate(buildings))
    command = [os.environ["PROGRAM"], "-", "--cell", str(cell), "--out", "map", "--max-width", "200000000"]
    table = "id,residents,wkt\n" + "".join(lines)
    printed = subprocess.check_output([*command, *options], input=table, text=True, timeout=15)
    return dict(line.split(": ") for line in printed.splitlines()), read_table("cells.csv")


def check(buildings, cell, traced=None):
    """`traced` is the input, if its walls have to be bent to give the buildings."""
    totals, cells = run(traced or buildings, cell)

    crossed = [f"b{i}" for i, (_, _, crosses) in enumerate(buildings) if crosses]
    assert [row["id"] for row in read_table("left-out.csv")] == crossed

    counted = [(people, rings) for people, rings, crosses in buildings if not crosses]
    residents = sum(people for people, _ in counted)
    assert sum(int(c["residents"]) for c in cells) == int(totals["residents counted"]) == residents

    roof = sum(area(rings[0]) - sum(map(area, rings[1:])) for _, rings in counted)
    rounding = Fraction(sum(int(c["buildings"]) for c in cells), 10**12)
    assert Fraction(totals["roof area in m2"]) == roof
    assert roof <= sum(Fraction(c["roof_m2"]) for c in cells) < roof + rounding

    check_image("residents.png", cells)
    check_image("roof.png", cells)


def check_eaves(buildings, cell, eave):
    """Only residents move, and nobody is lost. A lone building's cells show its eaves too."""
    plain_totals, plain_cells = run(buildings, cell)
    totals, cells = run(buildings, cell, "--eave", eave)
    passed_over = int(totals.pop("eaves passed over"))
    shares = [int(c.pop("residents")) for c in cells]
    assert sum(shares) == sum(int(c.pop("residents")) for c in plain_cells)
    assert passed_over > 0 and totals == plain_totals and cells == plain_cells

    if len(buildings) == 1:
        areas = [Fraction(c["roof_m2"]) for c in cells]
        weights = [roof if roof >= Fraction(eave) else 0 for roof in areas]
        per_m2 = buildings[0][0] / sum(weights)
        assert passed_over == weights.count(0)
        assert all(abs(share - weight * per_m2) < 1 for share, weight in zip(shares, weights))


def check_ties(residents, columns, rows):
    """A rectangle of whole cells, which all tie, is never over half a person from even spacing."""
    east, north = 1000 * columns, 1000 * rows
    _, cells = run([(residents, [[(0, 0), (east, 0), (east, north), (0, north), (0, 0)]], False)], 1)
    cells.sort(key=lambda c: (int(c["row"]), int(c["column"])))
    assert len(cells) == columns * rows
    for n, placed in enumerate(accumulate(int(c["residents"]) for c in cells), 1):
        assert -len(cells) < 2 * (placed * len(cells) - residents * n) <= len(cells)


settlement = list(town.buildings(50_000))
check(settlement, 100)
check(settlement, 5)
check_eaves(settlement, 5, "3")  # Some of these homes have only eaves.
check_ties(10**12, 499, 301)

# One roof with 200,000 corners, along a saw-toothed wall.
saw = [(50_000 + 37 * (i % 2), 3 * i) for i in range(200_000)]
check([(1234, [saw + [(0, 600_000), (0, 0), saw[0]]], False)], 7)

# The same roof, with that wall on its north side.
north_saw = [(y, x) for x, y in saw]
check([(1234, [north_saw + [(600_000, 0), (0, 0), north_saw[0]]], False)], 7)


def jagged(sides, turn):
    """A square roof and its courtyard, with 300,000 corners along so many sides. It's then turned."""
    count = 300_000 // sides
    half = 2 * count
    wall = [complex(half - 4 * i, half + 37 * (i % 2)) for i in range(count)]
    roof = [z * 1j**side for side in range(4) for z in (wall if side < sides else wall[:1])]
    courtyard = [1000 * 1j**side for side in range(4)]
    turned = ([z * turn for z in ring + ring[:1]] for ring in (roof, courtyard))
    return [[(round(z.real), round(z.imag)) for z in ring] for ring in turned]


# Jagged walls are quick however many there are, and whichever way they face.
for sides, turn in [(1, 1 + 1e-5j), (1, 1 - 1e-5j), (1, 1j), (1, 1 + 1j), (2, -1), (3, 1), (4, 1)]:
    check([(1234, jagged(sides, turn), False)], 70)

# So is bending a wall, when the roof and its courtyard both have 200,000 corners.
snapped = (-2, 300_000)
yard = [snapped] + [(x - 1000, y // 2 + 1000) for x, y in saw] + [snapped]
straight, bent = (saw + [(0, 600_000), *bend, (0, 0), saw[0]] for bend in ([], [snapped]))
check([(1234, [bent, yard], False)], 7, traced=[(1234, [straight, yard], False)])

# Every limit at once: the most residents, under the longest roof, in the largest cells.
far = 10**11
sliver = [(-far, 1), (far, 12_345_678), (far - 1, 30_000_001), (-far, 1)]
check([(10**12, [sliver], False)], 10_000)
check_eaves([(10**12, [sliver], False)], 10_000, "10000")

#!/usr/bin/env python3
"""Runs large exports through the built program, $PROGRAM, and compares them with CSV in metres."""
import cmath
import json
import math
import os
import random
import subprocess
from pathlib import Path

import town

E = math.sqrt((2 - 1 / 298.257223563) / 298.257223563)
rng = random.Random(1)


def to_degrees(x, y):
    """Takes millimetres in 37S, near the equator. This shares no series with the program: the
    northing and easting are the length of a meridian, up to a complex latitude."""
    arc = complex(y - 10**10, x - 5 * 10**8) / (0.9996 * 6_378_137_000 * (1 - E * E))
    gauss = [(0.5 - 0.15**0.5, 5 / 18), (0.5, 8 / 18), (0.5 + 0.15**0.5, 5 / 18)]
    end = arc
    for _ in range(3):
        end = arc / sum(w * (1 - (E * cmath.sin(t * end)) ** 2) ** -1.5 for t, w in gauss)
    mercator = cmath.atanh(cmath.sin(end)) - E * cmath.atanh(E * cmath.sin(end))
    sine = 0
    for _ in range(7):
        sine = math.tanh(mercator.real + E * math.atanh(E * sine))
    return [39 + math.degrees(mercator.imag), math.degrees(math.asin(sine))]


def position(corner):
    """It rounds to the corner only if it's projected to within 0.01 mm."""
    return to_degrees(*(mm + rng.choice([-0.49, 0.49]) for mm in corner))


def run(text, *options):
    command = [os.environ["PROGRAM"], "-", "--cell", "5", "--out", "map", "--m2-per-person", "3.5"]
    subprocess.run([*command, *options], input=text, text=True, timeout=30, check=True)
    return {name: Path("map", name).read_bytes() for name in ("totals.txt", "cells.csv", "roof.png")}


def check(buildings):
    rows, features = [], []
    for i, (people, rings) in enumerate(buildings):
        rows.append(town.csv_line(i, "" if people is None else people, rings))
        shape = {"type": "Polygon", "coordinates": [list(map(position, ring)) for ring in rings]}
        features.append({"type": "Feature", "properties": {"residents": people}, "geometry": shape})

    found = run(json.dumps({"features": features, "type": "FeatureCollection"}), "--utm", "37S")
    assert found == run("id,residents,wkt\n" + "".join(rows))
    estimated = sum(int(line.split(b",")[-1]) for line in found["cells.csv"].splitlines()[1:])
    assert estimated > 0 and found["totals.txt"].endswith(b"residents estimated: %d\n" % estimated)


check([(rng.choice([people, None]), rings) for people, rings, _ in town.buildings(30_000)])

# One feature with 200,000 corners.
saw = [(50_000 + 37 * (i % 2), 2 * i) for i in range(200_000)]
ring = [(253_000_000 + x, 9_854_000_000 + y) for x, y in saw + [(0, 400_000), (0, 0), saw[0]]]
check([(None, [ring])])

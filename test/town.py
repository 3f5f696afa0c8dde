"""Prints a made-up settlement as CSV: python3 town.py BUILDINGS"""
import math
import random
import sys


def buildings(count):
    """Yields each building's residents, its rings in millimetres, and whether it crosses itself."""
    rng = random.Random(1)
    side = math.isqrt(count * 3 // 2) + 1
    plot = 0
    while count > 0:
        row, column = divmod(plot, side)
        plot += 1
        crowding = 0.75 + 0.25 * math.sin(column / 17) * math.cos(row / 23)
        if column % 19 == 0 or row % 14 == 0 or rng.random() > crowding:
            continue
        count -= 1

        width, depth = rng.uniform(1100, 2300) * crowding, rng.uniform(1400, 2300)
        corners = [(-width, -depth), (width, -depth), (width, depth), (-width, depth)]
        rings = [corners]
        kind = rng.randrange(100)
        if kind == 0:
            corners[0], corners[1] = corners[1], corners[0]
        elif kind < 5:
            rings.append([(x / 2, y / 2) for x, y in corners])
        elif kind < 20:
            corners[2:3] = [(width, 0), (0, 0), (0, depth)]

        east = 253_000_000 + 5500 * column + 20_000 * math.sin(row / 20)
        north = 9_854_000_000 + 5500 * row + 20_000 * math.sin(column / 25)
        turn = complex(1, rng.uniform(-0.2, 0.2))
        placed = [[complex(east, north) + complex(x, y) * turn for x, y in ring] for ring in rings]
        rounded = [[(round(z.real), round(z.imag)) for z in ring + ring[:1]] for ring in placed]
        yield round(rng.uniform(0, 9) * crowding), rounded, kind == 0


def csv_line(number, residents, rings):
    texts = (",".join(f"{x / 1000:.3f} {y / 1000:.3f}" for x, y in ring) for ring in rings)
    return f'b{number},{residents},"POLYGON (({"),(".join(texts)}))"\n'


if __name__ == "__main__":
    print("id,residents,wkt")
    for number, (residents, rings, _) in enumerate(buildings(int(sys.argv[1]))):
        sys.stdout.write(csv_line(number, residents, rings))

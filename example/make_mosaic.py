#!/usr/bin/env python3
"""Makes up a mosaic of four Landsat scenes to time fieldwater on: make_mosaic.py FOLDER [SIZE]

About half of it is fields, and the rest bare ground, with lakes, clouds and slanted margins of
NODATA. At the full SIZE of 15,600 pixels it takes 3 GB, and has about 4,000 districts,
and a list of 300,000 fields in fields.geojson.
"""
import json
import math
import random
import sys
from array import array
from pathlib import Path

from make_scene import CELL, SOUTH, WEATHER, WEST, write_features

NAMES = ["temperature", "greenness", "reflectance"]
NOISE = [0.4, 0.015, 0.004]
FIELD = 20  # pixels along a field's side
DISTRICT = 215  # and along a district's
POINTS_PER_SIDE = 75
STRIP = 4096  # Each kind of ground has this many noisy pixels, and a field's row is cut from them.


def ground(rng, values):
    """Returns a strip of bytes for each grid."""
    return [
        array("f", [rng.gauss(value, noise) for _ in range(STRIP)]).tobytes()
        for value, noise in zip(values, NOISE)
    ]


def crop(rng, supply):
    cover = rng.uniform(0.25, 1)
    supply = min(1, max(0, rng.gauss(supply, 0.1)))
    values = 324 - cover * (6 + 19 * supply), 0.13 + 0.72 * cover, 0.28 - 0.09 * cover
    return ground(rng, values)


def soil(rng):
    return ground(rng, (rng.gauss(323, 2), rng.uniform(0.07, 0.2), rng.uniform(0.22, 0.34)))


def write_grids(folder, size):
    rng = random.Random(1)
    crops = [[crop(rng, 0.5 + level / 12) for _ in range(40)] for level in range(8)]
    soils = [soil(rng) for _ in range(80)]
    lake, cloud = ground(rng, (296, -0.3, 0.05)), ground(rng, (278, 0.05, 0.65))

    def ground_at(x, y):
        if math.sin(x / 310 + 2 * math.sin(y / 470)) * math.sin(y / 260 + 1) > 0.88:
            return cloud
        if math.sin(x / 190 + 4) * math.sin(y / 350 + 3 * math.sin(x / 900)) > 0.94:
            return lake
        if rng.random() < 0.5 + 0.45 * math.sin(x / 800) * math.cos(y / 650):
            return rng.choice(crops[int(4 + 3.9 * math.sin(x / 420 + y / 1100))])
        return rng.choice(soils)

    gap = array("f", [-9999]).tobytes()
    files = [open(folder / f"{name}.flt", "wb") for name in NAMES]
    for row in range(size):
        if row % FIELD == 0:
            fields = [ground_at(column, row) for column in range(0, size, FIELD)]
        starts = [4 * int(rng.random() * (STRIP - FIELD)) for _ in fields]

        # The scenes cover a square that's turned a little, so each corner has a wedge of NODATA.
        slant = size / 8
        west = int(max(slant * (1 - row / (size - slant)), (row - size + slant) * 7, 0))
        east = int(max(slant * (row - slant) / (size - slant), (slant - row) * 7, 0))
        for index, file in enumerate(files):
            line = b"".join([f[index][at : at + 4 * FIELD] for f, at in zip(fields, starts)])
            file.write(gap * west + line[4 * west : 4 * (size - east)] + gap * east)
    for name, file in zip(NAMES, files):
        file.close()
        (folder / f"{name}.hdr").write_text(
            f"ncols {size}\nnrows {size}\nxllcorner {WEST}\nyllcorner {SOUTH}\n"
            f"cellsize {CELL}\nNODATA_value -9999\n"
            f"byteorder {'LSBFIRST' if sys.byteorder == 'little' else 'MSBFIRST'}\n"
        )


def district(across, down, margin):
    """A square of a lattice that's bent, so that neighbors share their crooked boundaries."""
    steps = [step / POINTS_PER_SIDE for step in range(POINTS_PER_SIDE)]
    outline = [(t, 0) for t in steps] + [(1, t) for t in steps]
    outline += [(1 - t, 1) for t in steps] + [(0, 1 - t) for t in steps]
    ring = []
    for u, v in outline + outline[:1]:
        x, y = margin + (across + u) * DISTRICT, margin + (down + v) * DISTRICT
        x, y = x + 14 * math.sin(y / 37) + 2 * math.sin(y / 3), y + 14 * math.sin(x / 41)
        ring.append([round(WEST + x * CELL, 2), round(SOUTH + y * CELL, 2)])
    return {
        "type": "Feature",
        "properties": {
            "name": f"D{down}-{across}",
            "canal": f"Canal {down}-{across // 9}",
            "reach": ["head", "middle", "tail"][across % 9 // 3],
        },
        "geometry": {"type": "Polygon", "coordinates": [ring]},
    }


def listed_fields(size):
    """Yields about half of the fields, in no order. They're surveyed roughly, so some overlap."""
    rng, count = random.Random(2), size // FIELD - 2
    for number in rng.sample(range(count**2), 300_000 * count**2 // 778**2):
        left, bottom = (1 + number % count) * FIELD, (1 + number // count) * FIELD
        side = FIELD if rng.random() < 0.99 else 2
        ring = [
            [
                round(WEST + (left + u * side + rng.uniform(-1, 1)) * CELL, 2),
                round(SOUTH + (bottom + v * side + rng.uniform(-1, 1)) * CELL, 2),
            ]
            for u, v in [(0, 0), (1, 0), (1, 1), (0, 1)]
        ]
        expected = {"expected_greenness": rng.randrange(30, 70) / 100}
        planting = rng.choice([{}, expected, expected, {"irrigated": False}])
        yield {
            "type": "Feature",
            "properties": {"name": number, **planting},
            "geometry": {"type": "Polygon", "coordinates": [ring + ring[:1]]},
        }


def main(folder, size="15600"):
    folder, size = Path(folder), int(size)
    folder.mkdir(parents=True, exist_ok=True)
    write_grids(folder, size)
    count = max(size * 7 // 8 // DISTRICT, 1)
    margin = (size - count * DISTRICT) / 2
    features = [district(across, down, margin) for down in range(count) for across in range(count)]
    write_features(folder / "districts.geojson", features)
    write_features(folder / "fields.geojson", list(listed_fields(size)))
    (folder / "weather.json").write_text(json.dumps(WEATHER, indent=2))


if __name__ == "__main__":
    if len(sys.argv) not in (2, 3):
        sys.exit(__doc__)
    main(*sys.argv[1:])

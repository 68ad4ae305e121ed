#!/usr/bin/env python3
"""Makes up a scene to try fieldwater on: make_scene.py FOLDER [TILES]

Two canals run east across a desert. The North canal's water runs out toward its tail, and the
South canal's doesn't. There's a reservoir, and a cloud with its shadow. TILES repeats the valley
that many times in each direction, and 13 gives the size of a Landsat scene. Its fields are listed
in fields.geojson, and watered.geojson has one that got all the water it wanted.
"""
import json
import math
import random
import sys
from array import array
from pathlib import Path

SIZE = 600  # pixels along a tile's side
CELL = 30
WEST, SOUTH = 400_000, 3_300_000
FIELD_WIDTH, FIELD_HEIGHT = 15, 12
CANAL_ROWS = {"North": 160, "South": 430}
REACH_COLUMNS = {"head": (90, 255), "middle": (255, 420), "tail": (420, 585)}
HALF_WIDTH = 108  # how far a district reaches from its canal
WATERED_FIELD = "S-9-39"  # a closed canopy near the South canal's head, in the first tile

WEATHER = {
    "date": "2026-06-15",
    "latitude": 30.5,
    "elevation_m": 180,
    "vapor_pressure_kpa": 1.6,
    "overpass": {"air_c": 30, "wind_m_s": 2.5, "sunlight_w_m2": 880},
    "day": {"min_c": 22, "max_c": 37, "sunlight_mj_m2": 28.5},
}


def canal_row(canal, column):
    return CANAL_ROWS[canal] + 18 * math.sin(column / 70)


def field(canal, across, down):
    """Returns the field's leaf cover, and how well it's watered, each from 0 to 1."""
    rng = random.Random(f"{canal} {across} {down}")
    if rng.random() < 0.12:
        return 0, 0
    distance = across * FIELD_WIDTH / SIZE
    supply = 1.3 - 1.05 * distance if canal == "North" else 1.0 - 0.08 * distance
    return rng.uniform(0.55, 1), min(1, max(0, supply + rng.gauss(0, 0.1)))


def pixel(column, row, fields):
    """Returns the temperature, greenness and reflectance, without the sensor's noise."""
    if math.hypot((column - 330) / 1.6, row - 470) < 30 + 4 * math.sin(column / 6):
        return 278, 0.05, 0.65
    if math.hypot(column - 45, (row - 300) / 5) < 34:
        return 296, -0.3, 0.05
    cover, supply = 0, 0
    for canal in CANAL_ROWS:
        offset = abs(row - canal_row(canal, column))
        if offset < 1 and 45 < column < 585:
            return 298, -0.1, 0.07
        if offset < HALF_WIDTH and 90 <= column < 585:
            cover, supply = fields[canal][column // FIELD_WIDTH][row // FIELD_HEIGHT]
    temperature = 324 - cover * (6 + 19 * supply)
    greenness, reflectance = 0.13 + 0.72 * cover, 0.28 - 0.09 * cover
    if math.hypot((column - 305) / 1.6, row - 445) < 30:
        return temperature - 6, greenness, reflectance * 0.35
    return temperature, greenness, reflectance


def write_grids(folder, tiles):
    rng = random.Random(1)
    fields = {
        canal: [
            [field(canal, across, down) for down in range(SIZE // FIELD_HEIGHT)]
            for across in range(SIZE // FIELD_WIDTH)
        ]
        for canal in CANAL_ROWS
    }
    rows = [[pixel(column, row, fields) for column in range(SIZE)] for row in range(SIZE)]
    layers = [("temperature", 0.4), ("greenness", 0.015), ("reflectance", 0.004)]
    for index, (name, noise) in enumerate(layers):
        strip = b"".join(
            array("f", [values[index] + rng.gauss(0, noise) for values in row]).tobytes() * tiles
            for row in rows
        )
        with open(folder / f"{name}.flt", "wb") as file:
            for _ in range(tiles):
                file.write(strip)
        (folder / f"{name}.hdr").write_text(
            f"ncols {SIZE * tiles}\nnrows {SIZE * tiles}\nxllcorner {WEST}\nyllcorner {SOUTH}\n"
            f"cellsize {CELL}\nNODATA_value -9999\n"
            f"byteorder {'LSBFIRST' if sys.byteorder == 'little' else 'MSBFIRST'}\n"
        )


def district(canal, reach, tile, tiles):
    start, end = REACH_COLUMNS[reach]
    columns = range(start, end + 1, 15)
    outline = [(column, canal_row(canal, column) - HALF_WIDTH) for column in columns]
    outline += [(column, canal_row(canal, column) + HALF_WIDTH) for column in reversed(columns)]
    west, north = WEST + tile % tiles * SIZE * CELL, SOUTH + (tile // tiles + 1) * SIZE * CELL
    ring = [[west + column * CELL, round(north - row * CELL)] for column, row in outline]
    return {
        "type": "Feature",
        "properties": {
            "name": f"{canal[0]}{list(REACH_COLUMNS).index(reach) + 1}",
            "canal": canal if tiles == 1 else f"{canal} {tile + 1}",
            "reach": reach,
        },
        "geometry": {"type": "Polygon", "coordinates": [ring + ring[:1]]},
    }


def listed_fields(canal, tile, tiles):
    """Yields a feature for each field that's wholly in a canal's districts."""
    west, north = WEST + tile % tiles * SIZE * CELL, SOUTH + (tile // tiles + 1) * SIZE * CELL
    for left in range(REACH_COLUMNS["head"][0], REACH_COLUMNS["tail"][1], FIELD_WIDTH):
        for top in range(0, SIZE, FIELD_HEIGHT):
            right, bottom = left + FIELD_WIDTH, top + FIELD_HEIGHT
            corners = [(left, top), (left, bottom), (right, bottom), (right, top), (left, top)]
            if any(abs(row - canal_row(canal, column)) >= HALF_WIDTH for column, row in corners):
                continue
            across, down = left // FIELD_WIDTH, top // FIELD_HEIGHT
            name = f"{canal[0]}-{across}-{down}" + (f"-{tile + 1}" if tiles > 1 else "")
            cover, _ = field(canal, across, down)
            # A healthy crop is a little greener than the least that's expected of it.
            crop = {"expected_greenness": round(0.08 + 0.72 * cover, 2)}
            ring = [[west + column * CELL, north - row * CELL] for column, row in corners]
            yield {
                "type": "Feature",
                "properties": {"name": name, **(crop if cover else {"irrigated": False})},
                "geometry": {"type": "Polygon", "coordinates": [ring]},
            }


def write_features(path, features):
    path.write_text(json.dumps({"type": "FeatureCollection", "features": features}))


def main(folder, tiles="1"):
    folder, tiles = Path(folder), int(tiles)
    folder.mkdir(parents=True, exist_ok=True)
    write_grids(folder, tiles)
    features = [
        district(canal, reach, tile, tiles)
        for tile in range(tiles * tiles)
        for canal in CANAL_ROWS
        for reach in REACH_COLUMNS
    ]
    write_features(folder / "districts.geojson", features)
    listed = [
        feature
        for tile in range(tiles * tiles)
        for canal in CANAL_ROWS
        for feature in listed_fields(canal, tile, tiles)
    ]
    write_features(folder / "fields.geojson", listed)
    name = WATERED_FIELD + ("-1" if tiles > 1 else "")
    watered = [feature for feature in listed if feature["properties"]["name"] == name]
    write_features(folder / "watered.geojson", watered)
    (folder / "weather.json").write_text(json.dumps(WEATHER, indent=2))


if __name__ == "__main__":
    if len(sys.argv) not in (2, 3):
        sys.exit(__doc__)
    main(*sys.argv[1:])

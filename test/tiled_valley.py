#!/usr/bin/env python3
"""Checks the built program, $PROGRAM, on 25 copies of the valley, which are nine million pixels."""
import json
import sys

sys.dont_write_bytecode = True
from runs import CELL, SIZE, SOUTH, WEST, Run, make_valley, new_folder, numbers, picture_size

TILES = 5
WIDTH = SIZE * TILES


def check_tiles(tiled):
    """The tiles all come out the same, though the bands' edges fall differently in each."""
    one, many = Run(make_valley()), Run(tiled)
    census = numbers(one.report.splitlines()[0])
    assert numbers(many.report.splitlines()[0]) == [count * TILES**2 for count in census]

    depths = many.depths()
    assert len(depths) == WIDTH * WIDTH
    for row in range(WIDTH):
        first = row % SIZE * WIDTH
        assert depths[row * WIDTH : (row + 1) * WIDTH] == depths[first : first + SIZE] * TILES, row

    for original in one.districts:
        name = original["district"]
        volumes = [int(row["used_m3"]) for row in many.districts if row["district"] == name]
        assert len(volumes) == TILES**2 and max(volumes) - min(volumes) <= 1, name
        assert abs(volumes[0] / int(original["used_m3"]) - 1) < 0.01, name


def check_picture(tiled):
    assert picture_size(Run(tiled).out / "water_use.png") == (1500, 1500)


def check_small_fields(tiled):
    """The scene is cut into 300,000 fields, which take up the whole of every district."""
    features = []
    for number in range(300_000):
        x, y = WEST + number % 600 * 5 * CELL, SOUTH + number // 600 * 6 * CELL
        ring = [[x, y], [x + 5 * CELL, y], [x + 5 * CELL, y + 6 * CELL], [x, y + 6 * CELL]]
        geometry = {"type": "Polygon", "coordinates": [ring]}
        features.append({"properties": {"name": number}, "geometry": geometry})
    field_list = new_folder() / "fields.geojson"
    field_list.write_text(json.dumps({"features": features}))

    unlisted, listed = Run(tiled), Run(tiled, fields=field_list)
    assert listed.report.startswith(unlisted.report + "\nFields: 300,000 listed, ")
    assert listed.districts == unlisted.districts
    rests = {(row["area_ha"], row["used_m3"]) for row in listed.fields if not row["field"]}
    assert rests == {("0.00", "0")}
    assert sum(round(100 * float(row["area_ha"])) for row in listed.fields) == 9 * WIDTH * WIDTH


def main():
    tiled = make_valley(TILES)
    check_tiles(tiled)
    check_picture(tiled)
    check_small_fields(tiled)


main()

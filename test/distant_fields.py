#!/usr/bin/env python3
"""Checks that fields outside the scene take the built program, $PROGRAM, no longer with a drone's
fine cells than with a satellite's."""
import cmath
import json
import math
import random
import sys

sys.dont_write_bytecode = True
from runs import CELL, SOUTH, WEST, Run, make_valley, new_folder


def square(west, south, side):
    return [[west, south], [west + side, south], [west + side, south + side], [west, south + side]]


FINE_SCENE = [square(WEST, SOUTH, 60)]


def draw_outline(rng, x, y):
    """Up to 12 corners, around a point and within 500 m of it. It may be long and thin."""
    count, turn = rng.randrange(3, 13), cmath.rect(1, rng.uniform(0, math.tau))
    length, width = rng.uniform(100, 500), rng.choice([1, 30, 100])
    points = (cmath.rect(1, math.tau * corner / count) for corner in range(count))
    points = (turn * complex(length * point.real, width * point.imag) for point in points)
    return [[round(x + point.real, 2), round(y + point.imag, 2)] for point in points]


def write_shapes(path, shapes, **properties):
    features = [
        {
            "properties": {"name": str(number), **properties},
            "geometry": {"type": "MultiPolygon", "coordinates": [[ring] for ring in rings]},
        }
        for number, rings in enumerate(shapes)
    ]
    path.write_text(json.dumps({"features": features}))


def make_fine_valley():
    """The valley with cells of 10 cm, as one district."""
    scene = make_valley()
    for header in scene.glob("*.hdr"):
        header.write_text(header.read_text().replace(f"cellsize {CELL}", "cellsize 0.1"))
    write_shapes(scene / "districts.geojson", [FINE_SCENE], canal="Main", reach="head")
    return scene


def check_speed(coarse, fine, shapes):
    """Lists the shapes as fields, and returns the run on the fine scene."""
    field_list = new_folder() / "fields.geojson"
    write_shapes(field_list, shapes)
    coarse_run, fine_run = Run(coarse, fields=field_list), Run(fine, fields=field_list)
    assert fine_run.seconds < 3 * coarse_run.seconds + 1, (coarse_run.seconds, fine_run.seconds)
    return fine_run


def check_region(coarse, fine):
    """This is a region's whole list, and only its first field is in the fine scene."""
    corners = ((WEST + at % 548 * 400, SOUTH + at // 548 * 400) for at in range(300_000))
    run = check_speed(coarse, fine, ([square(x, y, 400)] for x, y in corners))
    distant = (run.out / "field_use.csv").read_text().splitlines()[3:]
    assert distant == [f",,{name},0.00,0,0,,0.0,,,too little seen" for name in range(1, 300_000)]


def check_any_shape(coarse, fine):
    """They're anywhere in the region, level with the scene, or in two parts on either side."""
    rng = random.Random(1)
    for draw_centers in (
        lambda far: [(rng.choice([-far, far]), rng.uniform(-99_000, 99_000))],
        lambda far: [(rng.choice([-far, far]), 30)],
        lambda far: [(-far, -far), (far, far)],
    ):
        places = (draw_centers(rng.uniform(600, 99_000)) for _ in range(50_000))
        shapes = [[draw_outline(rng, WEST + x, SOUTH + y) for x, y in parts] for parts in places]
        check_speed(coarse, fine, [FINE_SCENE] + shapes)


def main():
    coarse, fine = make_valley(), make_fine_valley()
    check_region(coarse, fine)
    check_any_shape(coarse, fine)


main()

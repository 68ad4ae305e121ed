#!/usr/bin/env python3
"""Runs the built program, $PROGRAM, on the made-up valley, and checks what it writes."""
import cmath
import csv
import json
import math
import os
import random
import re
import shutil
import struct
import subprocess
import sys
import zlib
from array import array
from collections import Counter
from pathlib import Path

MAKE_SCENE = Path(__file__).resolve().parent.parent / "example" / "make_scene.py"
SIZE, CELL, WEST, SOUTH = 600, 30, 400_000, 3_300_000


def run(name, tiles):
    """Returns the report, the districts' rows and the map."""
    subprocess.run([sys.executable, MAKE_SCENE, name, str(tiles)], check=True)
    report = subprocess.check_output([os.environ["PROGRAM"], name, f"{name}-out"], text=True)
    with open(f"{name}-out/districts.csv") as file:
        rows = list(csv.DictReader(file))
    totals = numbers(re.search(r"Region .*", report)[0])
    assert totals == [sum(int(row[column]) for row in rows) for column in ("used_m3", "short_m3")]
    return report, rows, array("f", Path(f"{name}-out/water_use.flt").read_bytes())


def numbers(line):
    return [int(number.replace(",", "")) for number in re.findall(r"\d[\d,]*", line)]


def picture_size(path):
    """Checks a PNG's checksums and its number of pixels, and returns its width and height."""
    data, chunks, at = Path(path).read_bytes(), {}, 8
    while at < len(data):
        end = at + 8 + int.from_bytes(data[at : at + 4], "big")
        assert zlib.crc32(data[at + 4 : end]) == int.from_bytes(data[end : end + 4], "big")
        chunks[data[at + 4 : at + 8]] = data[at + 8 : end]
        at = end + 4
    width, height = struct.unpack(">II", chunks[b"IHDR"][:8])
    assert len(zlib.decompress(chunks[b"IDAT"])) == (width + 1) * height
    return width, height


def mapped_volume(ring, depths):
    """The cubic meters that the map shows inside a ring."""
    total = 0
    for row in range(SIZE):
        y = SOUTH + (SIZE - row - 0.5) * CELL
        crossings = [
            x1 + (x2 - x1) * (y - y1) / (y2 - y1)
            for (x1, y1), (x2, y2) in zip(ring, ring[1:])
            if (y1 < y) != (y2 < y)
        ]
        for column in range(SIZE if crossings else 0):
            depth = depths[row * SIZE + column]
            is_inside = sum(x <= WEST + (column + 0.5) * CELL for x in crossings) % 2
            if is_inside and depth != -9999:
                total += round(depth * 1000)
    return total * CELL * CELL / 1e6


# The starved tail is found, and the cloud over S2 doesn't make it look short.
report, rows, depths = run("one", 1)
assert [row["district"] for row in rows if row["status"] == "short"] == ["N3", "N2"], report
assert re.search(r"^North .* tail is worse off\nSouth .* even$", report, re.M), report

# Each district's volume is what the map shows inside its boundary.
used = {row["district"]: int(row["used_m3"]) for row in rows}
for feature in json.loads(Path("one/districts.geojson").read_text())["features"]:
    volume = mapped_volume(feature["geometry"]["coordinates"][0], depths)
    assert abs(used[feature["properties"]["name"]] - volume) < 1, (feature["properties"], volume)

# The valley upside down has the same map, and the same report but for the references' places.
def upside_down(path):
    data, width = Path(path).read_bytes(), 4 * SIZE
    return b"".join(data[at : at + width] for at in reversed(range(0, len(data), width)))


shutil.copytree("one", "mirror")
for grid in Path("mirror").glob("*.flt"):
    grid.write_bytes(upside_down(grid))
boundaries = json.loads(Path("one/districts.geojson").read_text())
for feature in boundaries["features"]:
    for corner in feature["geometry"]["coordinates"][0]:
        corner[1] = 2 * SOUTH + SIZE * CELL - corner[1]
Path("mirror/districts.geojson").write_text(json.dumps(boundaries))
mirrored = subprocess.check_output([os.environ["PROGRAM"], "mirror", "mirror-out"], text=True)
assert re.sub("at column.*", "", mirrored) == re.sub("at column.*", "", report), mirrored
assert upside_down("mirror-out/water_use.flt") == depths.tobytes()


def run_fields(name, field_list):
    """Returns the report, and the districts' and the fields' rows, which have to add up."""
    command = [os.environ["PROGRAM"], name, "listed-out", "--fields", field_list]
    report = subprocess.check_output(command, text=True)
    districts, fields = (
        list(csv.DictReader(Path(f"listed-out/{file}.csv").read_text().splitlines()))
        for file in ("districts", "field_use")
    )
    for column in "used_m3", "short_m3":
        sums = Counter()
        for row in fields:
            sums[row["district"], row["canal"]] += int(row[column])
        assert all(sums[row["district"], row["canal"]] == int(row[column]) for row in districts)
    return report, districts, fields


# The valley's list changes no district's status, since its crops are as green as was expected.
listed_report, districts, fields = run_fields("one", "one/fields.geojson")
assert [(row["district"], row["status"]) for row in districts] == [
    (row["district"], row["status"]) for row in rows
], listed_report
assert {row["district"] for row in fields if row["rank"] and int(row["rank"]) <= 20} == {"N3"}

# If the North tail withers to bare soil, it's only with the list that it's still ranked first.
shutil.copytree("one", "withered")
for name, soil in ("temperature", 324), ("greenness", 0.13), ("reflectance", 0.28):
    grid = array("f", Path(f"one/{name}.flt").read_bytes())
    for row in range(300):
        grid[row * SIZE + 420 : (row + 1) * SIZE] = array("f", [soil]) * (SIZE - 420)
    Path(f"withered/{name}.flt").write_bytes(grid.tobytes())
unlisted = subprocess.check_output([os.environ["PROGRAM"], "withered", "withered-out"], text=True)
assert re.search(r"N3 .* no crop$", unlisted, re.M), unlisted
listed_report, districts, _ = run_fields("withered", "one/fields.geojson")
assert (districts[0]["district"], districts[0]["status"]) == ("N3", "short"), listed_report

# An oddly cool patch turns every district short, unless the watered plot is named.
shutil.copytree("one", "patched")
for name, patch in ("temperature", 291), ("greenness", 0.85), ("reflectance", 0.19):
    grid = array("f", Path(f"one/{name}.flt").read_bytes())
    for row in range(530, 600):
        grid[row * SIZE + 5 : row * SIZE + 75] = array("f", [patch]) * 70
    Path(f"patched/{name}.flt").write_bytes(grid.tobytes())
for option, expected in ([], sorted(used)), (["--watered", "one/watered.geojson"], ["N2", "N3"]):
    command = [os.environ["PROGRAM"], "patched", "patched-out", *option]
    patched = subprocess.check_output(command, text=True)
    assert sorted(re.findall(r"([NS]\d) .* short$", patched, re.M)) == expected, patched

# Nine million pixels take many bands, whose edges fall differently in each tile.
# All the tiles have to come out the same.
TILES = 5
large_report, rows, depths = run("many", TILES)
census = numbers(report.splitlines()[0])
assert numbers(large_report.splitlines()[0]) == [count * TILES**2 for count in census]
width = SIZE * TILES
assert len(depths) == width * width
for row in range(width):
    first = row % SIZE * width
    assert depths[row * width : (row + 1) * width] == depths[first : first + SIZE] * TILES, row
for name in used:
    volumes = [int(row["used_m3"]) for row in rows if row["district"] == name]
    assert len(volumes) == TILES**2 and max(volumes) - min(volumes) <= 1, name
    assert abs(volumes[0] / used[name] - 1) < 0.01, name

# They're also cut into 300,000 fields, which take up the whole of every district.
features = []
for number in range(300_000):
    x, y = WEST + number % 600 * 5 * CELL, SOUTH + number // 600 * 6 * CELL
    ring = [[x, y], [x + 5 * CELL, y], [x + 5 * CELL, y + 6 * CELL], [x, y + 6 * CELL]]
    geometry = {"type": "Polygon", "coordinates": [ring]}
    features.append({"properties": {"name": number}, "geometry": geometry})
Path("small.geojson").write_text(json.dumps({"features": features}))
listed_report, districts, fields = run_fields("many", "small.geojson")
assert listed_report.startswith(large_report + "\nFields: 300,000 listed, ") and districts == rows
assert {(row["area_ha"], row["used_m3"]) for row in fields if not row["field"]} == {("0.00", "0")}
assert sum(round(100 * float(row["area_ha"])) for row in fields) == 9 * width * width

# A region's list is no slower with a drone's fine cells. Only its first field is in the scene.
shutil.copytree("one", "fine")
for header in Path("fine").glob("*.hdr"):
    header.write_text(header.read_text().replace(f"cellsize {CELL}", "cellsize 0.1"))


def square(west, south, side):
    return [[west, south], [west + side, south], [west + side, south + side], [west, south + side]]


def write_shapes(path, shapes, **properties):
    features = [
        {
            "properties": {"name": str(number), **properties},
            "geometry": {"type": "MultiPolygon", "coordinates": [[ring] for ring in rings]},
        }
        for number, rings in enumerate(shapes)
    ]
    Path(path).write_text(json.dumps({"features": features}))


def seconds_for(name, field_list):
    """The processor time of a run, which other work on the machine hardly changes."""
    before = os.times()
    command = [os.environ["PROGRAM"], name, f"{name}-listed", "--fields", field_list]
    subprocess.run(command, check=True, stdout=subprocess.DEVNULL)
    return os.times().children_user - before.children_user


write_shapes("fine/districts.geojson", [[square(WEST, SOUTH, 60)]], canal="Main", reach="head")
corners = ((WEST + number % 548 * 400, SOUTH + number // 548 * 400) for number in range(300_000))
write_shapes("region.geojson", ([square(x, y, 400)] for x, y in corners))
coarse, fine = (seconds_for(name, "region.geojson") for name in ("one", "fine"))
assert fine < 3 * coarse + 1, (coarse, fine)
distant = Path("fine-listed/field_use.csv").read_text().splitlines()[3:]
assert distant == [f",,{number},0.00,0,0,,0.0,,,too little seen" for number in range(1, 300_000)]


def draw_outline(rng, x, y):
    """Up to 12 corners, around a point and within 500 m of it. It may be long and thin."""
    count, turn = rng.randrange(3, 13), cmath.rect(1, rng.uniform(0, math.tau))
    length, width = rng.uniform(100, 500), rng.choice([1, 30, 100])
    points = (cmath.rect(1, math.tau * corner / count) for corner in range(count))
    points = (turn * complex(length * point.real, width * point.imag) for point in points)
    return [[round(x + point.real, 2), round(y + point.imag, 2)] for point in points]


# Nor is it for fields of any shape, wherever they are outside the scene: anywhere in the region,
# level with the scene, or in two parts with the scene between them.
rng = random.Random(1)
for draw_centers in (
    lambda far: [(rng.choice([-far, far]), rng.uniform(-99_000, 99_000))],
    lambda far: [(rng.choice([-far, far]), 30)],
    lambda far: [(-far, -far), (far, far)],
):
    places = (draw_centers(rng.uniform(600, 99_000)) for _ in range(50_000))
    shapes = [[draw_outline(rng, WEST + x, SOUTH + y) for x, y in centers] for centers in places]
    write_shapes("drawn.geojson", [[square(WEST, SOUTH, 60)]] + shapes)
    coarse, fine = (seconds_for(name, "drawn.geojson") for name in ("one", "fine"))
    assert fine < 3 * coarse + 1, (coarse, fine)

assert picture_size("one-out/water_use.png") == (600, 600)
assert picture_size("many-out/water_use.png") == (1500, 1500)

# A map that's a link is saved where the link leads, and an earlier one keeps its permissions.
expected = Path("one-out/water_use.flt").read_bytes()
os.mkdir("linked")
os.symlink("today.flt", "linked/water_use.flt")
os.chmod("one-out/water_use.flt", 0o640)
for out in ("linked", "one-out"):
    subprocess.run([os.environ["PROGRAM"], "one", out], check=True, stdout=subprocess.DEVNULL)
assert Path("linked/water_use.flt").is_symlink()
assert Path("linked/today.flt").read_bytes() == expected
assert os.stat("one-out/water_use.flt").st_mode & 0o777 == 0o640
assert os.stat("many-out/water_use.flt").st_mode == os.stat("many-out/water_use.hdr").st_mode
assert len(os.listdir("linked")) == 5 and len(os.listdir("one-out")) == 4

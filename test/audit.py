"""Checks what a run wrote against its scene's files, by plain.py. It uses no earlier output."""
import csv
import json
import math
import multiprocessing
import re
from array import array
from collections import Counter, defaultdict
from fractions import Fraction
from functools import partial
from itertools import compress
from pathlib import Path

import plain

TOLERANCE_MM = 0.01
SAMPLE_STEP = 97  # One pixel in this many is estimated again, at other columns in each row.
BAND_ROWS = 250
NUDGE = Fraction(381_966, 10**9)  # A center is taken to be this many meters east of where it is.


def read_row(path, columns, row):
    with open(path, "rb") as file:
        file.seek(4 * columns * row)
        return array("f", file.read(4 * columns))


class Scene:
    """It only reads what example/ writes."""

    def __init__(self, folder):
        self.folder = Path(folder)
        lines = (self.folder / "temperature.hdr").read_text().splitlines()
        header = dict(line.split() for line in lines)
        self.columns, self.rows, self.cell, self.west, self.south = (
            int(header[name]) for name in ("ncols", "nrows", "cellsize", "xllcorner", "yllcorner")
        )
        self.weather = json.loads((self.folder / "weather.json").read_text())

    def row(self, row):
        """Returns the row's pixels, and their kinds."""
        names = "temperature", "greenness", "reflectance"
        pixels = list(zip(*(read_row(self.folder / f"{n}.flt", self.columns, row) for n in names)))
        return pixels, plain.classify(pixels, self.weather["overpass"]["air_c"] + 273.15)

    def stretches(self, features):
        """For each row, the columns inside each district. The arithmetic is exact."""
        found = [[] for _ in range(self.rows)]
        west, north, half = self.west + NUDGE, self.south + self.rows * self.cell, Fraction(1, 2)
        for index, feature in enumerate(features):
            [ring] = feature["geometry"]["coordinates"]
            ring = [
                (Fraction(x - west, self.cell) - half, Fraction(north - y, self.cell) - half)
                for x, y in ring
            ]
            crossings = defaultdict(list)
            for (x1, y1), (x2, y2) in zip(ring, ring[1:]):
                for row in range(math.ceil(min(y1, y2)), math.ceil(max(y1, y2))):
                    crossings[row].append(math.ceil(x1 + (x2 - x1) * (row - y1) / (y2 - y1)))
            for row, columns in crossings.items():
                columns.sort()
                assert 0 <= row < self.rows and 0 <= columns[0] and columns[-1] <= self.columns
                found[row] += [(index, *ends) for ends in zip(columns[::2], columns[1::2])]
        return found


def mask(kinds, *wanted):
    """A number with a byte for each pixel, which is 1 if it's of a wanted kind."""
    return int.from_bytes(kinds.translate(bytes(kind in wanted for kind in range(256))), "big")


def search(scene, rows):
    """Returns the census of some rows, and the sums and first place of each step's candidates."""
    census, sums, firsts, recent = Counter(), defaultdict(lambda: [0, 0, 0, 0]), {}, []
    for row in range(max(rows.start - 2, 0), min(rows.stop + 2, scene.rows)):
        pixels, kinds = scene.row(row)
        if row in rows:
            census.update(kinds)
        land = mask(kinds, plain.LUSH, plain.BARE, plain.OTHER_LAND)
        recent = recent[-4:] + [(pixels, kinds, land)]
        if len(recent) < 5:
            continue
        inland = -1
        for _, _, land in recent:
            inland &= land << 16 & land << 8 & land & land >> 8 & land >> 16
        pixels, kinds, _ = recent[2]
        for column in compress(range(scene.columns), inland.to_bytes(scene.columns, "big")):
            t, g, r = pixels[column]
            key = kinds[column], math.floor(t * 16)
            count, ts, gs, rs = sums[key]
            sums[key] = count + 1, ts + t, gs + g, rs + r
            firsts.setdefault(key, (row - 2, column))
    return census, dict(sums), firsts


def watered_pixels(scene, path):
    """Yields the row, the column, the numbers and the kind of each pixel in a watered area."""
    features = json.loads(Path(path).read_text(), parse_float=Fraction)["features"]
    for row, stretches in enumerate(scene.stretches(features)):
        pixels, kinds = scene.row(row)
        for column in sorted({at for _, start, end in stretches for at in range(start, end)}):
            yield row, column, pixels[column], kinds[column]


def given_reference(scene, path):
    """Returns its mean, its count and its first place."""
    first, grids = None, [array("f") for _ in range(3)]
    for row, column, pixel, kind in watered_pixels(scene, path):
        if kind < plain.LUSH:
            continue
        first = first or (row, column)
        for grid, number in zip(grids, pixel):
            grid.append(number)
    return [plain.f32(math.fsum(grid) / len(grid)) for grid in grids], len(grids[0]), first


def combined(searches):
    """Returns the census, and each step's count, lists of sums and first place."""
    census, counts, sums, firsts = Counter(), Counter(), defaultdict(list), {}
    for more_census, more_sums, more_firsts in searches:
        census, firsts = census + more_census, more_firsts | firsts
        for key, (count, *numbers) in more_sums.items():
            counts[key] += count
            sums[key].append(numbers)
    return census, counts, sums, firsts


def chosen_reference(kind, counts, sums, firsts):
    """Returns its mean, its count and its first place."""
    keys = sorted((key for key in counts if key[0] == kind), reverse=kind == plain.BARE)
    to_pass = math.ceil(sum(counts[key] for key in keys) / 50)
    while to_pass >= counts[keys[0]]:
        to_pass -= counts[keys.pop(0)]
    count = counts[keys[0]]
    mean = [plain.f32(math.fsum(parts) / count) for parts in zip(*sums[keys[0]])]
    return mean, count, firsts[keys[0]]


def reference_line(title, mean, count, first):
    row, column = first
    return (
        f"{title} reference: {mean[0]:.2f} K, greenness {mean[1]:.2f},"
        f" mean of {count:,} pixel{'s' * (count != 1)}, first at column {column}, row {row}"
    )


def check_references(scene, report, searches, watered):
    """Returns the means of the wet and the dry reference."""
    census, *steps = combined(searches)
    wet = given_reference(scene, watered) if watered else chosen_reference(plain.LUSH, *steps)
    dry = chosen_reference(plain.BARE, *steps)
    land = census[plain.LUSH] + census[plain.BARE] + census[plain.OTHER_LAND]
    lines = [
        f"Pixels: {land:,} land, {census[plain.WATER]:,} open water, {census[plain.CLOUD]:,} cloud"
        f" or shadow, {census[plain.MISSING]:,} missing or out of range",
        reference_line("Given wet" if watered else "Wet", *wet),
        reference_line("Dry", *dry),
    ]
    assert report.splitlines()[:3] == lines, lines
    return wet[0], dry[0]


def check_map(scene, out, model, band):
    """Checks some rows of the map, and returns their sums by district and name."""
    sums = Counter()
    for row, stretches in band:
        pixels, kinds = scene.row(row)
        depths = read_row(f"{out}/water_use.flt", scene.columns, row)
        assert [depth == -9999 for depth in depths] == [kind < plain.LUSH for kind in kinds], row
        for column in range(row * 31 % SAMPLE_STEP, scene.columns, SAMPLE_STEP):
            if kinds[column] >= plain.LUSH:
                error = abs(depths[column] - model.used(*pixels[column]))
                assert error <= TOLERANCE_MM, (row, column, error)

        is_taken = bytearray(scene.columns)
        for index, start, end in stretches:
            own = [column for column in range(start, end) if not is_taken[column]]
            is_taken[start:end] = b"\1" * (end - start)
            land = [column for column in own if kinds[column] >= plain.LUSH]
            crop = [column for column in land if pixels[column][1] >= plain.CROP_GREENNESS]
            needs = [model.needed(*pixels[column][1:]) for column in crop]
            sums[index, "pixels"] += len(own)
            sums[index, "not water"] += sum(kinds[column] != plain.WATER for column in own)
            sums[index, "land"] += len(land)
            sums[index, "crop"] += len(crop)
            sums[index, "used"] += sum(round(1000 * depths[column]) for column in land) / 1000
            sums[index, "needed"] += sum(needs)
            sums[index, "short"] += sum(max(n - depths[at], 0) for at, n in zip(crop, needs))
    return sums


def check_verdict(row, sums):
    """Checks a district or a field whose crops were seen, and need water."""
    slack = TOLERANCE_MM * sums("crop")
    if sums("crop") < Fraction(sums("land"), 20) and row["status"] != "short":
        assert sums("short") - slack < 0.0995 * sums("needed"), row
        assert row["status"] == "too little crop" and row["rank"] == row["short_percent"] == "", row
        return
    percent = float(row["short_percent"])
    assert abs(percent * sums("needed") / 100 - sums("short")) <= slack + sums("needed") / 2000, row
    assert row["status"] == ("short" if percent >= 10 else "adequate"), row


def check_district(row, sums, held, cell):
    """The use is the map's own. The shortfall also depends on needs, which have a tolerance."""
    m3_per_mm, slack = cell * cell / 1000, TOLERANCE_MM * sums("crop")
    seen = sums("land") / sums("not water") if sums("not water") else 1
    assert abs(float(row["seen_percent"]) - 100 * seen) <= 0.0501, row
    assert abs(float(row["crop_ha"]) - sums("crop") * cell * cell / 10_000) <= 0.0501, row
    assert abs(int(row["used_m3"]) - sums("used") * m3_per_mm) < 1, row
    assert abs(int(row["short_m3"]) - sums("short") * m3_per_mm) < 1 + slack * m3_per_mm, row
    unranked = (
        "overlapped" if held - sums("pixels") > held / 2
        else "too little seen" if float(row["seen_percent"]) < 50
        else "no crop" if sums("crop") == 0
        else None
    )
    if unranked:
        assert (row["rank"], row["short_percent"], row["status"]) == ("", "", unranked), row
        return
    check_verdict(row, sums)


def check_tables(scene, out, report, features, sums):
    with open(f"{out}/districts.csv") as file:
        rows = list(csv.DictReader(file))
    places = {
        tuple(feature["properties"][key] for key in ("name", "canal", "reach")): index
        for index, feature in enumerate(features)
    }
    held = Counter()
    for stretches in scene.stretches(features):
        for index, start, end in stretches:
            held[index] += end - start
    for row in rows:
        index = places.pop((row["district"], row["canal"], row["reach"]))
        check_district(row, lambda name: sums[index, name], held[index], scene.cell)
    assert not places, places

    percents = [float(row["short_percent"]) for row in rows if row["rank"]]
    assert percents == sorted(percents, reverse=True)
    assert all(row["rank"] == str(at + 1) for at, row in enumerate(rows[: len(percents)]))

    # The table that's printed has the CSV's rows, and then their totals.
    totals = [str(sum(int(row[name]) for row in rows)) for name in ("used_m3", "short_m3")]
    lines = report.split("\n\n")[1].replace(",", "").splitlines()[1:]
    expected = [[cell for cell in row.values() if cell] for row in rows] + [["Region", *totals]]
    assert [re.split(" {2,}", line.strip()) for line in lines] == expected


def check(folder, out, report, watered=None):
    """Returns the plain version's model of the scene."""
    scene = Scene(folder)
    assert Path(f"{out}/water_use.flt").stat().st_size == 4 * scene.columns * scene.rows
    geojson = (scene.folder / "districts.geojson").read_text()
    features = json.loads(geojson, parse_float=Fraction)["features"]
    bands = [range(scene.rows)[top : top + BAND_ROWS] for top in range(0, scene.rows, BAND_ROWS)]
    with multiprocessing.get_context("fork").Pool() as pool:
        searches = pool.imap(partial(search, scene), bands)
        stretches = scene.stretches(features)
        model = plain.Model(scene.weather, *check_references(scene, report, searches, watered))
        jobs = [[(row, stretches[row]) for row in band] for band in bands]
        sums = sum(pool.imap(partial(check_map, scene, out, model), jobs), Counter())
    check_tables(scene, out, report, features, sums)
    return model

#!/usr/bin/env python3
"""Checks the built program, $PROGRAM, on the made-up valley. No check changes the valley itself."""
import json
import os
import re
import shutil
import sys
from array import array

sys.dont_write_bytecode = True
from runs import CELL, SIZE, SOUTH, WEST, Run, make_valley, new_folder, picture_size, read_grid


def copy_of(scene):
    return shutil.copytree(scene, new_folder() / "scene")


def patched(scene, rows, columns, **numbers):
    """Returns a copy of a scene, with one number all over a block of each grid that's named."""
    copy = copy_of(scene)
    for name, number in numbers.items():
        grid = read_grid(copy / f"{name}.flt")
        for row in rows:
            start = row * SIZE + columns.start
            grid[start : start + len(columns)] = array("f", [number]) * len(columns)
        (copy / f"{name}.flt").write_bytes(grid.tobytes())
    return copy


def upside_down(path):
    data, width = path.read_bytes(), 4 * SIZE
    return b"".join(data[at : at + width] for at in reversed(range(0, len(data), width)))


def mirrored(scene):
    """Returns a copy of a scene, with its grids and its districts upside down."""
    copy = copy_of(scene)
    for grid in copy.glob("*.flt"):
        grid.write_bytes(upside_down(grid))
    boundaries = json.loads((copy / "districts.geojson").read_text())
    for feature in boundaries["features"]:
        for corner in feature["geometry"]["coordinates"][0]:
            corner[1] = 2 * SOUTH + SIZE * CELL - corner[1]
    (copy / "districts.geojson").write_text(json.dumps(boundaries))
    return copy


def mapped_volume(ring, depths):
    """The cubic meters that the map shows inside a ring."""
    total = 0
    for row in range(SIZE):
        y = SOUTH + (SIZE - row - 0.5) * CELL
        crossings = [
            x1 + (x2 - x1) * (y - y1) / (y2 - y1)
            for (x1, y1), (x2, y2) in zip(ring, ring[1:])
            if (y1 < y) != (y2 < y)
        ]
        for column in range(SIZE if crossings else 0):
            depth = depths[row * SIZE + column]
            is_inside = sum(x <= WEST + (column + 0.5) * CELL for x in crossings) % 2
            if is_inside and depth != -9999:
                total += round(depth * 1000)
    return total * CELL * CELL / 1e6


def printed_as_short(run):
    return sorted(re.findall(r"([NS]\d) .* short$", run.report, re.M))


def check_verdicts(valley):
    """The starved tail is found, and the cloud over S2 doesn't make it look short."""
    run = Run(valley)
    short = [name for name, status in run.statuses() if status == "short"]
    assert short == ["N3", "N2"], run.report
    assert re.search(r"^North .* tail is worse off\nSouth .* even$", run.report, re.M), run.report


def check_volumes(valley):
    """Each district's volume is what the map shows inside its boundary."""
    run = Run(valley)
    used = {row["district"]: int(row["used_m3"]) for row in run.districts}
    for feature in json.loads((valley / "districts.geojson").read_text())["features"]:
        name, ring = feature["properties"]["name"], feature["geometry"]["coordinates"][0]
        volume = mapped_volume(ring, run.depths())
        assert abs(used[name] - volume) < 1, (name, volume)


def check_picture(valley):
    assert picture_size(Run(valley).out / "water_use.png") == (600, 600)


def check_mirroring(valley):
    """Upside down, it has the same map, and the same report but for the references' places."""
    upright, mirror = Run(valley), Run(mirrored(valley))
    reports = [re.sub("at column.*", "", run.report) for run in (upright, mirror)]
    assert reports[0] == reports[1], mirror.report
    assert upside_down(mirror.out / "water_use.flt") == upright.depths().tobytes()


def check_list(valley):
    """Its list changes no district's status, since its crops are as green as was expected."""
    listed = Run(valley, fields=valley / "fields.geojson")
    assert listed.statuses() == Run(valley).statuses(), listed.report
    worst = [row for row in listed.fields if row["rank"] and int(row["rank"]) <= 20]
    assert {row["district"] for row in worst} == {"N3"}


def check_withered_tail(valley):
    """If the North tail withers to bare soil, it's only with the list that it's still first."""
    soil = {"temperature": 324, "greenness": 0.13, "reflectance": 0.28}
    withered = patched(valley, rows=range(300), columns=range(420, SIZE), **soil)
    unlisted, listed = Run(withered), Run(withered, fields=valley / "fields.geojson")
    assert re.search(r"N3 .* no crop$", unlisted.report, re.M), unlisted.report
    assert listed.statuses()[0] == ("N3", "short"), listed.report


def check_cool_patch(valley):
    """An oddly cool patch turns every district short, unless the watered plot is named."""
    crop = {"temperature": 291, "greenness": 0.85, "reflectance": 0.19}
    cooled = patched(valley, rows=range(530, 600), columns=range(5, 75), **crop)
    chosen, given = Run(cooled), Run(cooled, watered=valley / "watered.geojson")
    assert printed_as_short(chosen) == ["N1", "N2", "N3", "S1", "S2", "S3"], chosen.report
    assert printed_as_short(given) == ["N2", "N3"], given.report


def check_linked_map(valley):
    """A map that's a link is saved where the link leads."""
    out = new_folder()
    (out / "water_use.flt").symlink_to("today.flt")
    Run(valley, out=out)
    assert (out / "water_use.flt").is_symlink()
    assert (out / "today.flt").read_bytes() == Run(valley).depths().tobytes()
    assert len(os.listdir(out)) == 5


def check_permissions(valley):
    """A new map has the other files' permissions, and one that's replaced keeps its own."""
    out = Run(valley).out
    assert (out / "water_use.flt").stat().st_mode == (out / "water_use.hdr").stat().st_mode
    (out / "water_use.flt").chmod(0o640)
    Run(valley, out=out)
    assert (out / "water_use.flt").stat().st_mode & 0o777 == 0o640
    assert len(os.listdir(out)) == 4


def main():
    valley = make_valley()
    check_verdicts(valley)
    check_volumes(valley)
    check_picture(valley)
    check_mirroring(valley)
    check_list(valley)
    check_withered_tail(valley)
    check_cool_patch(valley)
    check_linked_map(valley)
    check_permissions(valley)


main()

"""Checks what a run with a list of fields wrote, as audit.py does for one without."""
import csv
import json
import multiprocessing
import re
from collections import Counter, defaultdict
from fractions import Fraction
from functools import partial
from itertools import groupby
from operator import itemgetter

import audit
import plain

WHOLE_FIELD = itemgetter("rank", "seen_percent", "used_mm", "short_percent", "status")


def owners(columns, stretches):
    """The first feature that holds each pixel of a row, or None."""
    found = [None] * columns
    for index, start, end in reversed(stretches):
        found[start:end] = [index] * (end - start)
    return found


def tally(scene, out, model, listed, band):
    """Returns the sums of some rows, by district and field. Only `used` is in micrometers."""
    parts = defaultdict(Counter)
    for row, *stretches in band:
        pixels, kinds = scene.row(row)
        depths = audit.read_row(f"{out}/water_use.flt", scene.columns, row)
        places = list(zip(*(owners(scene.columns, some) for some in stretches)))
        for (district, field), columns in groupby(range(scene.columns), places.__getitem__):
            own, properties = list(columns), {} if field is None else listed[field]
            expected = float(properties.get("expected_greenness", 0))
            land = [at for at in own if kinds[at] >= plain.LUSH]
            crop = [at for at in land if expected or pixels[at][1] >= plain.CROP_GREENNESS]
            crop = crop if properties.get("irrigated", True) else []
            needs = [model.needed(max(pixels[at][1], expected), pixels[at][2]) for at in crop]
            parts[district, field].update({
                "pixels": len(own),
                "not water": sum(kinds[at] != plain.WATER for at in own),
                "land": len(land),
                "crop": len(crop),
                "used": sum(round(1000 * depths[at]) for at in land),
                "needed": sum(needs),
                "short": sum(max(need - depths[at], 0) for at, need in zip(crop, needs)),
            })
    return parts


def check_field(row, sums, properties):
    seen = sums["land"] / sums["not water"] if sums["not water"] else int(sums["pixels"] > 0)
    assert abs(float(row["seen_percent"]) - 100 * seen) <= 0.0501, row
    assert bool(row["used_mm"]) == bool(sums["land"]), row
    if sums["land"]:
        assert abs(float(row["used_mm"]) - sums["used"] / sums["land"] / 1000) <= 0.0501, row
    slack = audit.TOLERANCE_MM * sums["crop"]
    unranked = (
        "too small" if sums["pixels"] < 4
        else "too little seen" if float(row["seen_percent"]) < 50
        else "not irrigated" if properties.get("irrigated") is False
        else "no crop" if sums["crop"] == 0
        else "no need" if sums["needed"] <= slack and not row["rank"]
        else None
    )
    if unranked:
        assert (row["rank"], row["short_percent"], row["status"]) == ("", "", unranked), row
        return
    audit.check_verdict(row, sums.__getitem__)


def check_volumes(rows, sums, district, cell):
    """Checks a district's rows, or if it's None, those in no district. The use is exact."""
    exact = [divmod(part["used"] * cell * cell, 10**6) for part in sums]
    used = [whole + (district is None and rest >= 500_000) for whole, rest in exact]
    if district:
        order = sorted(range(len(rows)), key=lambda at: -exact[at][1])
        for at in order[: int(district["used_m3"]) - sum(used)]:
            used[at] += 1
        for column in "used_m3", "short_m3":
            assert sum(int(row[column]) for row in rows) == int(district[column]), district
    for row, part, volume in zip(rows, sums, used):
        assert int(row["used_m3"]) == volume, row
        assert abs(float(row["area_ha"]) - part["pixels"] * cell * cell / 10_000) <= 0.00501, row
        m3_per_mm, slack = cell * cell / 1000, audit.TOLERANCE_MM * part["crop"]
        assert abs(int(row["short_m3"]) - part["short"] * m3_per_mm) < 1 + slack * m3_per_mm, row


def check_summary(report, ranking, own_rows, parts, district_names):
    statuses = Counter(own_rows[field][0]["status"] for field in ranking)
    short, ranked = statuses["short"], statuses["short"] + statuses["adequate"]
    counts, table = report.split("\n\n")[3:]
    assert counts == f"Fields: {len(ranking):,} listed, {ranked:,} ranked, {short:,} short"
    for field, line in zip(ranking[:20], table.splitlines()[1:], strict=True):
        row, held = own_rows[field][0], [at for at in district_names if (at, field) in parts]
        district = max(held, key=lambda at: parts[at, field]["pixels"], default=None)
        cells = [row["rank"], row["field"], district_names.get(district)]
        cells += [row["seen_percent"], row["used_mm"]]
        cells += [f"{sum(int(r[c]) for r in own_rows[field]):,}" for c in ("used_m3", "short_m3")]
        cells += [row["short_percent"], row["status"]]
        assert re.split(" {2,}", line.strip()) == [cell for cell in cells if cell], line


def check_rows(scene, out, report, districts, listed, parts):
    rows, district_rows = (
        list(csv.DictReader(open(f"{out}/{name}.csv"))) for name in ("field_use", "districts")
    )
    positions = {str(properties["name"]): field for field, properties in enumerate(listed)}
    own_rows, wholes, members = defaultdict(list), defaultdict(Counter), defaultdict(list)
    for row in rows:
        own_rows[positions[row["field"]] if row["field"] else None].append(row)
    for (district, field), sums in parts.items():
        wholes[field].update(sums)
        members[district] += [] if field is None else [field]

    shown = {field: set(map(WHOLE_FIELD, own)) for field, own in own_rows.items()}
    assert shown[None] == {("",) * 5} and all(len(cells) == 1 for cells in shown.values())
    for field, properties in enumerate(listed):
        check_field(own_rows[field][0], wholes[field], properties)
        members[None] += [] if wholes[field]["pixels"] else [field]

    def place(field):
        return int(own_rows[field][0]["rank"] or len(listed) + 1), field

    ranking = sorted(range(len(listed)), key=place)
    ranked = [own_rows[field][0] for field in ranking if own_rows[field][0]["rank"]]
    assert [int(row["rank"]) for row in ranked] == list(range(1, len(ranked) + 1))
    percents = [float(row["short_percent"]) for row in ranked]
    assert percents == sorted(percents, reverse=True)

    indexes = {(own["name"], own["canal"]): index for index, own in enumerate(districts)}
    groups = groupby(rows, lambda row: (row["district"], row["canal"]))
    for district, (key, own) in zip(district_rows + [None], groups, strict=True):
        assert key == ((district["district"], district["canal"]) if district else ("", ""))
        index, own = indexes.get(key), list(own)
        fields = sorted(members[index], key=place) + ([None] if district else [])
        assert [positions.get(row["field"]) for row in own] == fields, key
        sums = [parts.get((index, field), Counter()) for field in fields]
        check_volumes(own, sums, district, scene.cell)
    check_summary(report, ranking, own_rows, parts, {at: key[0] for key, at in indexes.items()})


def check(folder, out, report, model):
    """The map and the model's references have to have been checked already."""
    scene = audit.Scene(folder)
    districts, fields = (
        json.loads((scene.folder / f"{name}.geojson").read_text(), parse_float=Fraction)["features"]
        for name in ("districts", "fields")
    )
    listed = [feature["properties"] for feature in fields]
    lines = list(zip(range(scene.rows), scene.stretches(districts), scene.stretches(fields)))
    jobs = [lines[top : top + audit.BAND_ROWS] for top in range(0, scene.rows, audit.BAND_ROWS)]
    parts, by_district = defaultdict(Counter), Counter()
    with multiprocessing.get_context("fork").Pool() as pool:
        for more in pool.imap(partial(tally, scene, out, model, listed), jobs):
            for place, sums in more.items():
                parts[place].update(sums)
                for name, amount in sums.items():
                    by_district[place[0], name] += amount / 1000 if name == "used" else amount
    audit.check_tables(scene, out, report, districts, by_district)
    check_rows(scene, out, report, [own["properties"] for own in districts], listed, parts)

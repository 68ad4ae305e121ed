#!/usr/bin/env python3
"""Audits the built program, $PROGRAM, on the mosaic with a watered area: watered.py [SIZE]"""
import json
import os
import subprocess
import sys
from collections import Counter
from pathlib import Path

sys.dont_write_bytecode = True
import audit
import plain

MAKE_MOSAIC = Path(__file__).resolve().parent.parent / "example" / "make_mosaic.py"

size = sys.argv[1] if len(sys.argv) > 1 else "2100"
subprocess.run([sys.executable, "-B", MAKE_MOSAIC, "mosaic", size], check=True)

# The watered area is the listed fields that are lush in the middle, or as cool there as a lake,
# a cloud or a gap. Some overlap, and they're spread over all the cores' rows.
scene, lush, cool = audit.Scene("mosaic"), [], []
for feature in json.loads(Path("mosaic/fields.geojson").read_text())["features"]:
    x, y = (sum(axis) / 4 for axis in zip(*feature["geometry"]["coordinates"][0][:4]))
    row, column = scene.rows - int(y - scene.south) // scene.cell, int(x - scene.west) // scene.cell
    kelvins, greenness = (
        audit.read_row(f"mosaic/{name}.flt", scene.columns, row)[column]
        for name in ("temperature", "greenness")
    )
    if greenness >= 0.75 or kelvins < 298:
        (lush if greenness >= 0.75 else cool).append(feature)

command = [os.environ["PROGRAM"], "mosaic", "out"]
chosen = subprocess.check_output(command, text=True)
command += ["--watered", "watered.geojson"]

# With all the cool ones, most of the area is hidden.
Path("watered.geojson").write_text(json.dumps({"features": lush + cool}))
kinds = Counter(kind for _, _, _, kind in audit.watered_pixels(scene, "watered.geojson"))
land = kinds[plain.LUSH] + kinds[plain.BARE] + kinds[plain.OTHER_LAND]
ground = kinds.total() - kinds[plain.WATER]
refused = subprocess.run(command, text=True, capture_output=True)
assert 2 * land < ground and refused.returncode == 1
assert f"has {land} clear pixels in the watered area, of {ground} that" in refused.stderr

Path("watered.geojson").write_text(json.dumps({"features": lush + cool[::10]}))
alone, shared = (
    subprocess.check_output(command, text=True, env={**os.environ, "STET_CORES": cores})
    for cores in ("1", "4")
)
audit.check("mosaic", "out", shared, "watered.geojson")
assert alone == shared
assert shared.splitlines()[2] == chosen.splitlines()[2]

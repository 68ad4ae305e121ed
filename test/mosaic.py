#!/usr/bin/env python3
"""Runs the built program, $PROGRAM, on the made-up mosaic: mosaic.py [SIZE]

audit.py says whether the output is right. The digests only say whether a byte of it has changed. If
you change an answer on purpose, change plain.py to match, and record the digests again once the
audit passes.
"""
import filecmp
import hashlib
import os
import subprocess
import sys
from pathlib import Path

sys.dont_write_bytecode = True
import audit
import audit_fields

MAKE_MOSAIC = Path(__file__).resolve().parent.parent / "example" / "make_mosaic.py"
OUTPUTS = ["water_use.flt", "water_use.hdr", "water_use.png", "districts.csv"]
DIGESTS = {
    "3000": "587587f01530d4111c4ef41ea672011849aaeeaf9b620673e43513ca5c595bf4",
    "15600": "b7d271471552c2c3ff3c3accbb0d31eb948f98a746bc356190c1a9826c0f3e44",
}

size = sys.argv[1] if len(sys.argv) > 1 else "3000"
subprocess.run([sys.executable, "-B", MAKE_MOSAIC, "mosaic", size], check=True)
digests = []
for cores in ("1", "4"):
    command = [os.environ["PROGRAM"], "mosaic", "out"]
    report = subprocess.check_output(command, env={**os.environ, "STET_CORES": cores})
    digest = hashlib.sha256(report)
    for name in OUTPUTS:
        with open(f"out/{name}", "rb") as file:
            while piece := file.read(1 << 20):
                digest.update(piece)
    digests.append(digest.hexdigest())

model = audit.check("mosaic", "out", report.decode())
assert digests == [DIGESTS[size]] * 2, digests

# The list changes neither the references nor the map, and its results don't depend on the cores.
results = []
for cores in ("1", "4"):
    command = [os.environ["PROGRAM"], "mosaic", "listed", "--fields", "mosaic/fields.geojson"]
    listed_report = subprocess.check_output(command, env={**os.environ, "STET_CORES": cores})
    results.append((listed_report, Path("listed/field_use.csv").read_bytes()))
    assert listed_report.splitlines()[:3] == report.splitlines()[:3]
    for name in OUTPUTS[:3]:
        assert filecmp.cmp(f"out/{name}", f"listed/{name}", shallow=False), name

audit_fields.check("mosaic", "listed", listed_report.decode(), model)
assert results[0] == results[1]

"""Makes up valleys, and runs the built program, $PROGRAM, on them for the scripts here."""
import csv
import os
import re
import struct
import subprocess
import sys
import tempfile
import zlib
from array import array
from collections import Counter
from pathlib import Path

MAKE_SCENE = Path(__file__).resolve().parent.parent / "example" / "make_scene.py"
SIZE, CELL, WEST, SOUTH = 600, 30, 400_000, 3_300_000


def new_folder():
    return Path(tempfile.mkdtemp(dir="."))


def make_valley(tiles=1):
    """Returns the folder of a new scene."""
    scene = new_folder()
    subprocess.run([sys.executable, MAKE_SCENE, scene, str(tiles)], check=True)
    return scene


def read_grid(path):
    return array("f", path.read_bytes())


def numbers(line):
    return [int(number.replace(",", "")) for number in re.findall(r"\d[\d,]*", line)]


def picture_size(path):
    """Checks a PNG's checksums and its number of pixels, and returns its width and height."""
    data, chunks, at = path.read_bytes(), {}, 8
    while at < len(data):
        end = at + 8 + int.from_bytes(data[at : at + 4], "big")
        assert zlib.crc32(data[at + 4 : end]) == int.from_bytes(data[end : end + 4], "big")
        chunks[data[at + 4 : at + 8]] = data[at + 8 : end]
        at = end + 4
    width, height = struct.unpack(">II", chunks[b"IHDR"][:8])
    assert len(zlib.decompress(chunks[b"IDAT"])) == (width + 1) * height
    return width, height


class Run:
    """A run that has to succeed, with totals that add up. By default, `out` is a new folder."""

    def __init__(self, scene, fields=None, watered=None, out=None):
        self.out = out or new_folder() / "out"
        command = [os.environ["PROGRAM"], scene, self.out]
        command += ["--fields", fields] if fields else []
        command += ["--watered", watered] if watered else []

        # Other work on the machine hardly changes the processor time.
        before = os.times().children_user
        self.report = subprocess.check_output(command, text=True)
        self.seconds = os.times().children_user - before

        self.districts = self.read_csv("districts.csv")
        self.fields = self.read_csv("field_use.csv") if fields else None
        self.check_totals()

    def read_csv(self, name):
        with open(self.out / name) as file:
            return list(csv.DictReader(file))

    def check_totals(self):
        totals = numbers(re.search(r"Region .*", self.report)[0])
        for column, total in zip(("used_m3", "short_m3"), totals, strict=True):
            volumes = {(row["district"], row["canal"]): int(row[column]) for row in self.districts}
            assert sum(volumes.values()) == total, self.report
            if self.fields is not None:
                sums = Counter()
                for row in self.fields:
                    sums[row["district"], row["canal"]] += int(row[column])
                assert all(sums[district] == volume for district, volume in volumes.items())

    def depths(self):
        return read_grid(self.out / "water_use.flt")

    def statuses(self):
        """Each district's name and status, in order of rank."""
        return [(row["district"], row["status"]) for row in self.districts]

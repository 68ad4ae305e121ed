# fieldwater

Estimates crops' daily water use from how cool they look in a thermal image, and finds canal
districts that are going short.

It picks a very wet and a very dry reference pixel, and uses them to divide each pixel's incoming
energy between heating the air and evaporating water, in the way of SEBAL. A crop's shortfall is how
much less it used than it would have if it were well watered.

## Running it
Build it, make up a scene, and run `fieldwater SCENE OUT`:

    stet build -o tmp/fieldwater
    python3 example/make_scene.py tmp/valley
    tmp/fieldwater tmp/valley tmp/results

```text
Pixels: 333,159 land, 20,201 open water, 6,640 cloud or shadow, 0 missing or out of range
Wet reference: 299.49 K, greenness 0.84, at column 123, row 70
Dry reference: 324.86 K, greenness 0.12, at column 252, row 2

Rank  District  Canal  Reach   Seen %  Crop ha  Used m3  Short m3  Short %  Status
   1  N3        North  tail     100.0   2692.4  122,819    42,925     26.2  short
   2  N2        North  middle   100.0   2752.3  147,664    18,072     11.0  short
   3  S3        South  tail     100.0   2927.7  170,021     4,826      2.8  adequate
   4  S2        South  middle    81.4   2152.7  131,129     2,620      2.0  adequate
   5  N1        North  head     100.0   2764.1  165,395     2,492      1.5  adequate
   6  S1        South  head     100.0   2711.8  164,302     2,470      1.5  adequate
      Region                                    901,330    73,405

Canal  Head short %  Tail short %   Gap  Verdict
North           1.5          26.2  24.7  tail is worse off
South           1.5           2.8   1.3  even
```

Districts are ranked by the share of their crops' need that went unmet, and are short from 10%. One
that's less than half seen isn't ranked. A canal's end is worse off if its shortfall is at least 10
points above the other end's. Volumes cover only the land that was seen.

It exits with 1 if the scene is refused, 2 for input that can't be used, and 3 if the output is
incomplete.

A mosaic of four Landsat scenes (15,600 × 15,600 pixels, with 4,000 districts) takes about 0.8 s and
18 MB on four cores with AVX-512, once its files are cached. That includes syncing the 1 GB map to a
fast disk. `python3 example/make_mosaic.py FOLDER` makes one up.

### What's in SCENE
| File | Holds |
|-|-|
| temperature.flt and .hdr | Surface temperature, in kelvins |
| greenness.flt and .hdr | NDVI, from -1 to 1 |
| reflectance.flt and .hdr | Albedo, from 0 to 1 |
| districts.geojson | A Polygon or MultiPolygon feature for each district, with the properties `name`, `canal` and `reach` (head, middle or tail) |
| weather.json | The day's weather, as below |

The grids are in Esri's GridFloat format, and have to line up. They and the districts share one
projection in meters, such as UTM. The wind is measured 2 m up, and `overpass` is the moment of the
image.

```json
{
  "date": "2026-06-15", "latitude": 30.5, "elevation_m": 180, "vapor_pressure_kpa": 1.6,
  "overpass": { "air_c": 30, "wind_m_s": 2.5, "sunlight_w_m2": 880 },
  "day": { "min_c": 22, "max_c": 37, "sunlight_mj_m2": 28.5 }
}
```

### What's in OUT
| File | Holds |
|-|-|
| water_use.flt and .hdr | The day's use in millimeters, with -9999 for cloud, shadow, open water and gaps |
| water_use.png | A picture of it: tan at 0 mm, orange at 2, yellow at 4, green at 6, teal at 8 and navy from 10. Water is light blue, what wasn't seen is white, and boundaries are black |
| districts.csv | The ranking, without the region's row |

## What's proved, and what's tested
**Proved**
- The districts' whole cubic meters add up exactly to the regional total, for use and for shortfall.
  The total is the nearest cubic meter to the sum of their liters, and rounding moves no district by
  a whole one. Summing pixels into liters, and printing the result, are only tested.
- Two references are never less than 5 K apart, and no file is changed until references have been
  chosen and calibrated. That a good scene is accepted is only tested.

**Checked on every run**
- A reference is never a pixel that meets the rules for cloud or open water in NOTES.md. Each is
  checked as it's kept, and it's proved that none can be made without passing.

**Only tested**
- The SIMD estimates are within 0.01 mm a day of a plain version's (src/plain.tests), over the whole
  range of weather that's accepted. The day's radiation matches FAO-56's worked examples.
- For speed, most pixels' heating comes from a polynomial that's fitted to each scene, and the full
  sum is only done where the fit's error could change the rounded answer. The tests find exactly the
  full sum's answers. That error is measured at sample points and not proved, so a rare pixel could
  be 0.001 mm off them.
- The quick reader of districts.geojson agrees with the JSON parser, which it leaves any wrong or
  unusual file to.
- The map is replaced whole or not at all, and is on the disk before its header is written.
- The choice of references and its margin from clouds and water, which pixels are in which district,
  the ranking, the canals' verdicts and the file formats.

**Not checked:** the estimates haven't been compared with field measurements, nor the rules for
cloud and water with real images. All the test scenes are made up.

`stet test --scripts` runs the tests. slow/mosaic.sh checks the output for the whole mosaic.

# fieldwater

Estimates crops' daily water use from how cool they look in a thermal image, and finds canal
districts that are going short. Given a list of fields, it reports on each of those too.

It picks a very wet and a very dry reference, each the mean of some pixels of nearly one
temperature, and uses them to divide each pixel's incoming energy between heating the air and
evaporating water, in the way of SEBAL. A crop's shortfall is how much less it used than it would
have if it were well watered. If you know of land that was, you can make that the wet reference.

## Running it
Build it, make up a scene, and run `fieldwater SCENE OUT`:

    stet build -o tmp/fieldwater
    python3 example/make_scene.py tmp/valley
    tmp/fieldwater tmp/valley tmp/results

```text
Pixels: 333,159 land, 20,201 open water, 6,640 cloud or shadow, 0 missing or out of range
Wet reference: 299.47 K, greenness 0.84, mean of 243 pixels, first at column 123, row 70
Dry reference: 324.84 K, greenness 0.13, mean of 970 pixels, first at column 252, row 2

Rank  District  Canal  Reach   Seen %  Crop ha  Used m3  Short m3  Short %  Status
   1  N3        North  tail     100.0   2692.4  121,978    44,016     26.8  short
   2  N2        North  middle   100.0   2752.3  147,035    18,968     11.5  short
   3  S3        South  tail     100.0   2927.7  169,574     5,453      3.1  adequate
   4  S2        South  middle    81.2   2152.7  130,710     3,016      2.3  adequate
   5  S1        South  head     100.0   2711.8  163,812     2,904      1.8  adequate
   6  N1        North  head     100.0   2764.1  164,917     2,909      1.8  adequate
      Region                                    898,026    77,266

Canal  Head short %  Tail short %   Gap  Verdict
North           1.8          26.8  25.0  tail is worse off
South           1.8           3.1   1.3  even
```

Districts are ranked by the share of their crops' need that went unmet, and are short from 10%. Seen
% is the share of a district's land that was seen, leaving out open water, and under 50% it isn't
ranked. A canal's end is worse off if its shortfall is at least 10 points above the other end's.
Volumes cover only the land that was seen.

Two more statuses leave a district with no rank, no Short % and no part in its canal's head or tail.
Its cubic meters still count in every total.
- It's "overlapped" if earlier districts in the file took over half of the scene's pixels that its
  boundary holds. This comes before every other status.
- One that would be adequate is "too little crop" if under a twentieth of its seen land is crop. One
  that's short stays so, however little crop it has.

It exits with 1 if the scene is refused, 2 for input that can't be used, and 3 if the output is
incomplete. If an option is repeated, the last one wins, so put several watered plots in one file.
OUT can't end in `/.`: `results/.` exits with 3, where `results` works.

A mosaic of four Landsat scenes (15,600 × 15,600 pixels, with 4,000 districts) takes about 0.9 s and
18 MB on four cores with AVX-512, once its files are cached. That includes syncing the 1 GB map to a
fast disk. `python3 example/make_mosaic.py FOLDER` makes one up.

### Reporting on fields
`--fields FILE` adds a report on each field in a list. The example valley comes with one:

    tmp/fieldwater tmp/valley tmp/results --fields tmp/valley/fields.geojson

The counts and the first 20 fields are printed after the canals:

```text
Fields: 1,110 listed, 932 ranked, 255 short

Rank  Field    District  Seen %  Used mm  Used m3  Short m3  Short %  Status
   1  N-36-16  N3         100.0      2.5      413       464     52.9  short
   2  N-37-18  N3         100.0      3.0      487       434     47.1  short
   3  N-37-13  N3         100.0      3.2      515       442     46.1  short
...
```

The list is GeoJSON, like the districts and in the same projection. Other properties than these are
ignored, and null means absent.

| Property | Holds |
|-|-|
| `name` | Nonempty text or a whole number. It's required and unique, and 17 is the same as "17". A number that doesn't fit a signed 64-bit integer has to be bare digits |
| `expected_greenness` | From 0.3 to 1, the least that a healthy crop would show that day. All the field's seen land is then crop, and a less green pixel needs what it would at this greenness |
| `irrigated` | `false` if it's fallow, rainfed or drying off. Its land isn't crop and needs nothing, but its use counts |

```json
{
  "type": "Feature",
  "properties": { "name": "N-6-6", "expected_greenness": 0.59 },
  "geometry": { "type": "Polygon", "coordinates": [[
    [402700, 3315840], [402700, 3315480], [403150, 3315480], [403150, 3315840], [402700, 3315840]
  ]] }
}
```

These needs carry into the districts' and the canals' results, so a withered tail is ranked as
short. The references and the map stay as they are.

A field is judged whole and ranked as a district is, unless it's "too small" (under 4 pixels), "too
little seen" or "not irrigated". It can have "too little crop", but is never "overlapped". Used mm
is the mean over its seen land, and District is the one that holds most of its pixels. Its volumes
are the sums of its rows in field_use.csv:

```text
district,canal,field,area_ha,used_m3,short_m3,rank,seen_percent,used_mm,short_percent,status
N3,North,N-36-16,16.20,413,464,1,100.0,2.5,52.9,short
N3,North,N-37-18,16.20,487,434,2,100.0,3.0,47.1,short
...
N3,North,,210.60,7793,2285,,,,,
...
```

Each district has a row for every field with a pixel there, and then one for whatever is in no
field. These add up exactly to its cubic meters. The area and the volumes are the row's own, and the
last five columns are the whole field's. Last come the rows with no district, for what's outside
them all and for fields that have no pixel in the scene. They're in no district's or regional total.

The large mosaic with its list of 300,000 fields takes about 2 s and 260 MB. Fields that are
outside the scene cost little, however fine its cells, so a region's whole list will do.

### Naming land that was well watered
The program takes the scene's coolest crops to be well watered, so one oddly cool patch can make
every district look short. `--watered FILE` overrules that choice. The example valley comes with
such a plot:

    tmp/fieldwater tmp/valley tmp/results --watered tmp/valley/watered.geojson

The report's second line then says that the reference was given:

```text
Given wet reference: 299.08 K, greenness 0.85, mean of 180 pixels, first at column 135, row 468
```

**Naming a thirsty plot makes every shortfall too small,** and the program can't tell that it was.
The plot should also have a closed canopy, and no cloud touching it. A thin canopy is warm even when
it's watered, which hides shortfalls too, and a cloud's cool fringe makes them too large.

The file is GeoJSON, like the districts and in the same projection, but its properties are ignored.
Its features make one area, which needn't be in a district. An overlap counts once, and what's
beyond the scene is ignored.

The wet reference is the mean of all the area's land. Cloud, shadow, open water and gaps are left
out, but the pixels beside them aren't, so draw the plot clear of canals and roads. The scene is
refused if that leaves under 4 pixels, or under half of the area's pixels that aren't open water, or
if their mean greenness is under 0.65. It needs no other lush crop, but still needs bare ground
that's 5 K hotter. The dry reference stays as it is, and the map and all the tables follow from the
two, with or without `--fields`.

### Where a ranking can mislead
- A district is judged by the part that was seen, so cloud over its best fields can tip it into
  being short.
- Thin cloud can pass for a watered crop and become the wet reference. If the bureau has its own
  cloud mask, give it as NODATA.
- Shortfalls are measured against the wet reference, so if every field is thirsty, or the plot that
  `--watered` names is, they're too small.
- A withered tail is "no crop" or "too little crop", and not short, unless what's left of its crop
  is short or its fields have an expected greenness.
- Too high an expected greenness makes a healthy field look short, and its district with it.
- Small fields blur into their neighbors. A pixel on an edge mixes both sides but goes wholly to
  one, and a thermal image is often coarser than its grid.
- Shadow on bare ground counts as use, and on a very hot day a watered crop can count as cloud.
- Burnt ground can pass for open water. A dead field there is "no crop" and 100% seen, even with an
  expected greenness.
- Higher ground is cooler, and so looks better watered.
- Near the least contrast of 5 K, noise alone can make districts short.
- Units are taken on trust. Grids in feet, for one, give wrong volumes with no warning.

### What's in SCENE
| File | Holds |
|-|-|
| temperature.flt and .hdr | Surface temperature, in kelvins |
| greenness.flt and .hdr | NDVI, from -1 to 1 |
| reflectance.flt and .hdr | Albedo, from 0 to 1 |
| districts.geojson | A Polygon or MultiPolygon feature for each district, with the properties `name`, `canal` and `reach` (head, middle or tail) |
| weather.json | The day's weather, as below |

The grids are in Esri's GridFloat format, and have to line up. A header gives its mark for gaps as
`NODATA_value` or `NODATA`. The grids and the districts share one projection in meters, such as UTM.
The wind is measured 2 m up, and `overpass` is the moment of the image.

```json
{
  "date": "2026-06-15", "latitude": 30.5, "elevation_m": 180, "vapor_pressure_kpa": 1.6,
  "overpass": { "air_c": 30, "wind_m_s": 2.5, "sunlight_w_m2": 880 },
  "day": { "min_c": 22, "max_c": 37, "sunlight_mj_m2": 28.5 }
}
```

These are refused with exit 2, though other programs may write them:
- A header that gives any name twice, even an unknown one such as `comment`.
- A mark for gaps that's infinite or too large for a 32-bit float, such as `-inf` or
  `-1.7976931348623157e+308`.
- A GeoJSON file, here or for an option, that's 1 GiB or more, is a lone Feature with no list of
  `features`, or has a feature whose `geometry` is null.

Don't edit a grid during a run. If a number that the results rest on differs between two readings,
the run exits with 2 and names the grid. But a grid that stays half rewritten can't be told from a
whole one.

### What's in OUT
| File | Holds |
|-|-|
| water_use.flt and .hdr | The day's use in millimeters, with -9999 for cloud, shadow, open water and gaps |
| water_use.png | A picture of it: tan at 0 mm, orange at 2, yellow at 4, green at 6, teal at 8 and navy from 10. Water is light blue, what wasn't seen is white, and boundaries are black |
| districts.csv | The ranking, without the region's row |
| field_use.csv | With `--fields`, each district's water by field. A run without it removes an earlier one |

## What's proved, and what's tested
The rules are numbered as in NOTES.md. A proof about an answer covers the runs that don't crash. A
*tally* is the pixels and the water that were added up for a district or a field, before rounding.

**Proved**
- **References (rule 2).** The results are calibrated on the scene's own weather and the means of
  its two references, which are at least 5 K apart. No file is changed before that. Once the
  candidates are found, choosing among them can't crash, and refuses only for too few candidates, a
  given reference that's too small, hidden or pale, or too little contrast. Finding the candidates,
  their margin from cloud and water, which of them make up a reference, the division that gives
  their mean, and the refusal for too little sun are only tested.
- **A given reference (rules 11, 12 and 14).** With `--watered`, the program never falls back on its
  own choice. The wet reference has at least 4 pixels, at least half of the ground that was counted
  in the area, and a mean greenness of at least 0.65. In each row that's read, it takes every pixel
  of the area's land once, and nothing else, and counts as ground just those that aren't open water.
  The same candidates give the same dry reference, whatever is given. Adding up the rows, and that
  the search finds the same dry reference with and without the option, are only tested.
- **Mirroring (one step of rule 7).** The same pixels give exactly the same mean and count, in
  whatever order they're found. That a mirrored scene has the same pixels in its references, and
  the same estimates, is only tested.
- **Totals (rule 3).** Each district has one row, printed and in districts.csv, and its use and
  shortfall there are within a cubic meter of its tally. The Region row is exactly their sum, and is
  the nearest cubic meter to the sum of the districts' liters. That the tallies match the map is
  only tested.
- **Boundaries (rules 5, 9 and 11).** For any one edge, every pixel is put on the right side of it.
  Two neighbors agree about an edge that they share, even if only one has a corner exactly on it.
  Once it's known which shapes hold a pixel, it goes to the first and to no other. Placing corners
  on the grid, and going from a shape's edges and holes to the pixels inside it, are only tested.
  A corner that's a little off a neighbor's edge can leave pixels in neither.
- **Counting once (rules 5 and 9).** In each row, a district's tally gains exactly its own pixels.
  Each pixel of a field is added once, to that field's part in the pixel's own district or in none.
  Adding up a field's parts is only tested.
- **Unseen ground (rule 6).** A pixel that's taken for cloud, shadow or missing counts as unseen,
  and adds nothing to a need or a shortfall, whatever the list of fields expects. Open water counts
  as neither seen land nor unseen. That all other land counts as seen is only tested.
- **A district's status (rule 6).** It's "short" or "adequate" only if half of its land was seen,
  and "short" only if its tally lacks a tenth of its need, both to the nearest 0.1%. One that's half
  seen and lacks a full tenth is always "short", unless it's "overlapped".
- **Overlaps (rule 15).** A district is "overlapped", and unranked, exactly if its tally has under
  half of the pixels that were counted in its boundary, and a field never is. Counting those pixels
  is only tested.
- **A field's status.** It's "too small" exactly if it has under 4 pixels, counting those beyond the
  scene. It's "short" or "adequate" only if it's irrigated and half seen, and "short" only if its
  tally lacks a tenth of its need, both to the nearest 0.1%. That a field which lacks a tenth is
  always "short" is only tested, as are the other statuses and the needs that the list sets.
- **A sliver of crop (rule 13).** A district or a field is "adequate" only if a twentieth of its
  tally's seen land is crop, and "too little crop" only if less is.
- **Fields' volumes (rule 8).** A district's rows in field_use.csv add up exactly to its cubic
  meters in districts.csv, used and short, and each row is less than a cubic meter from its tally.
  This rests on a check that's listed below. The cubic meters left over by rounding down go to the
  largest remainders, and then to the earlier row. Which field and tally each row has, the rows'
  order and the area of a pixel are only tested.
- **The fast estimate (one step of rule 4).** For speed, most pixels' heating comes from a curve
  that's fitted to each scene. An answer that passes the program's test of the fit's error is within
  0.0055 mm of the full calculation's, provided that the fit is no more than 8 times as far off
  there as where it was measured. That proviso isn't proved, nor that real weather stays in the
  ranges that the proof assumes, nor that a pixel which fails the test gets the full calculation.

**Where these proofs stop.** These steps come before or after them, and are only tested:
- Reading the files, and sharing the scene's rows among the cores.
- Telling which pixels are cloud, shadow, water or crop, and counting those beyond the scene.
- Working out a pixel's use and need, apart from the one step above.
- Writing the results out. The proofs reach the districts' names, volumes and statuses in their
  table and CSV, and the volumes in field_use.csv. They don't reach the other columns, such as Rank,
  Seen %, Short % and a field's status, nor the references' lines, the canals' and fields' printed
  tables, or the layout of the text.

**Checked on every run**
- No pixel in a reference's mean meets the rules for cloud or open water in NOTES.md (rule 1). Each
  is checked as it's added. It's proved that a reference's sums and count are of pixels that passed
  and no others, and that the check uses the air temperature in weather.json.
- The pixels that get the full calculation, about 1 in 100, are compared with the fit's answers,
  unless they're too hot for the fit. If one is more than 0.004 mm off, its whole row gets the full
  calculation. That's a sample, and can miss a fault.
- Before a district's cubic meters are shared, its rows' exact volumes have to add up to within a
  cubic meter of them (rule 8).
- Each reading of a row has the same 64-bit checksum in each grid as the row's first reading (rule
  16). A run that gives results has read every row for the references, and again for the map.

**Only tested**
- The SIMD estimates of use and need are within 0.01 mm a day of a plain version's (rule 4), in
  drawn weather and on a grid of pixels at the extremes of the weather (src/plain.tests). The tests
  find exactly the full calculation's answers, though a rare pixel could be 0.001 mm off them. The
  day's radiation matches FAO-56's worked examples.
- The built program's output for a mosaic agrees with a second plain version (test/audit.py), which
  works from the scene's files. It checks the census, the references, which pixels have an estimate,
  1 in 97 of the estimates, and every district's row. The picture and the canals' table of the
  mosaic are only compared with earlier output.
- With the mosaic's list, every row of field_use.csv and districts.csv and the printed fields agree
  with that plain version too (test/audit_fields.py). The list changes neither the references nor a
  byte of the map or its picture (rule 10), there or with drawn fields.
- With a watered area of scattered fields, lakes and clouds, the mosaic's references, map and
  districts agree with that plain version as well (test/watered.py).
- The quick reader of GeoJSON agrees with the JSON parser, which it leaves any wrong or unusual file
  to.
- The map is replaced whole or not at all, and is on the disk before its header is written.
- A grid that's edited during a run gives the old image's results, the new one's or exit 2, even if
  its size and time stay the same, within the limit that's given under "What's in SCENE".
- The order of the ranking, the canals' verdicts, the figures in a refusal and the file formats,
  including both names for NODATA.

**Not checked:** the estimates haven't been compared with field measurements, nor the rules for
cloud and water with real images. All the test scenes are made up.

`stet prove` checks the proofs, and `stet test --scripts` runs the tests, with a mosaic of 9 million
pixels. slow/mosaic.sh audits the whole mosaic, and slow/watered.sh does so with a watered area.

# fieldwater

fieldwater is a command that estimates how much water crops used in a day, and finds the canal
districts that are going short. It's for people who run irrigation canals, and have a thermal image
of their land from a survey bureau. It writes a map of water use, ranks the districts, and compares
the head of each canal with its tail. Given a list of fields, it reports on each of those too.

A well-watered crop cools itself by evaporation, so a thirsty one looks warm from above. The program
picks two *references* in the image: some of the coolest lush crop, and some of the hottest bare
ground. It takes the wet one to spend all of its energy on evaporating water, and the dry one to
spend it all on heating the air, and divides every other pixel's energy by how warm it is between
them. This follows SEBAL, the Surface Energy Balance Algorithm for Land. A crop's *shortfall* is how
much less water it used than it would have if it were as well watered as the wet reference.

## Running it
The command is `fieldwater SCENE OUT`, where SCENE is a folder with the image and OUT is a folder
for the results. These lines build it with Stet, make up a scene of a valley with Python 3, and run
it on that:

    stet build -o tmp/fieldwater
    python3 example/make_scene.py tmp/valley
    tmp/fieldwater tmp/valley tmp/results

```text
Pixels: 333,159 land, 20,201 open water, 6,640 cloud or shadow, 0 missing or out of range
Wet reference: 299.47 K, greenness 0.84, mean of 243 pixels, first at column 123, row 70
Dry reference: 324.84 K, greenness 0.13, mean of 970 pixels, first at column 252, row 2

Rank  District  Canal  Reach   Seen %  Crop ha  Used m3  Short m3  Short %  Status
   1  N3        North  tail     100.0   2692.4  121,978    44,016     26.8  short
   2  N2        North  middle   100.0   2752.3  147,035    18,968     11.5  short
   3  S3        South  tail     100.0   2927.7  169,574     5,453      3.1  adequate
   4  S2        South  middle    81.2   2152.7  130,710     3,016      2.3  adequate
   5  S1        South  head     100.0   2711.8  163,812     2,904      1.8  adequate
   6  N1        North  head     100.0   2764.1  164,917     2,909      1.8  adequate
      Region                                    898,026    77,266

Canal  Head short %  Tail short %   Gap  Verdict
North           1.8          26.8  25.0  tail is worse off
South           1.8           3.1   1.3  even
```

### What you supply
SCENE holds three grids of the same ground, the districts' boundaries and the day's weather. Look in
tmp/valley for an example of each.

| File | What it holds |
|-|-|
| temperature.flt and .hdr | The temperature of the surface, in kelvins. |
| greenness.flt and .hdr | NDVI, the usual index of how leafy the ground is, from -1 to 1. Water is below 0, bare soil about 0.15 and a full crop about 0.85. |
| reflectance.flt and .hdr | Albedo, the share of sunlight that the ground reflects, from 0 to 1. |
| districts.geojson | A Polygon or MultiPolygon feature for each district, with the properties `name`, `canal` and `reach`. The reach is `head`, `middle` or `tail`. |
| weather.json | The day's weather, as below. |

The grids are in Esri's GridFloat format, where the .flt file has the numbers and the .hdr file says
where they lie. They have to line up. A header gives its mark for gaps as `NODATA_value` or
`NODATA`. The grids and the districts share one projection in meters, such as UTM. In the weather,
`overpass` is the moment of the image, and the wind is measured 2 m up.

```json
{
  "date": "2026-06-15", "latitude": 30.5, "elevation_m": 180, "vapor_pressure_kpa": 1.6,
  "overpass": { "air_c": 30, "wind_m_s": 2.5, "sunlight_w_m2": 880 },
  "day": { "min_c": 22, "max_c": 37, "sunlight_mj_m2": 28.5 }
}
```

### Reading the report
The first lines say what the image shows, and which references were picked. Then the districts are
ranked by Short %, the share of their crops' need that went unmet. Seen % is the share of a
district's land that was seen, leaving out open water, and the volumes cover only that land.

A district gets the first of these statuses that fits.

| Status | What it means |
|-|-|
| overlapped | Earlier districts in the file took over half of the scene's pixels that its boundary holds. |
| too little seen | Under half of its land was seen. |
| no crop | None of the land that was seen is crop. |
| no need | Its crops would use nothing even if they were watered, as in winter. |
| short | Its crops lack 10% or more of their need. |
| too little crop | Under a twentieth of the land that was seen is crop. |
| adequate | None of the above applies. |

Only a short or an adequate district has a rank, a Short % and a part in its canal's head or tail,
but every district's cubic meters count in the totals. One end of a canal is worse off if its
shortfall is at least 10 points above the other's.

### What it saves
| File in OUT | What it holds |
|-|-|
| water_use.flt and .hdr | A map of the day's use in millimeters, with -9999 for cloud, shadow, open water and gaps. |
| water_use.png | A picture of the map. It's tan at 0 mm, orange at 2, yellow at 4, green at 6, teal at 8 and navy from 10. Water is light blue, what wasn't seen is white, and boundaries are black. |
| districts.csv | The ranking, without the region's row. |
| field_use.csv | With `--fields`, each district's water by field. A run without that option removes an earlier one. |

## Reporting on fields
`--fields FILE` adds a report on each field in a list. The example valley comes with one:

    tmp/fieldwater tmp/valley tmp/results --fields tmp/valley/fields.geojson

The counts and the first 20 fields are printed after the canals:

```text
Fields: 1,110 listed, 932 ranked, 255 short

Rank  Field    District  Seen %  Used mm  Used m3  Short m3  Short %  Status
   1  N-36-16  N3         100.0      2.5      413       464     52.9  short
   2  N-37-18  N3         100.0      3.0      487       434     47.1  short
   3  N-37-13  N3         100.0      3.2      515       442     46.1  short
...
```

The list is GeoJSON, like the districts and in the same projection. Other properties than these are
ignored, and null means absent.

| Property | What it holds |
|-|-|
| `name` | Nonempty text or a whole number. It's required and unique, and 17 is the same as "17". A number that doesn't fit a signed 64-bit integer has to be bare digits. |
| `expected_greenness` | The least that a healthy crop would show that day, from 0.3 to 1. All the field's seen land is then crop, and a less green pixel needs what it would at this greenness. |
| `irrigated` | `false` if it's fallow, rainfed or drying off. Its land isn't crop and needs nothing, but its use counts. |

```json
{
  "type": "Feature",
  "properties": { "name": "N-6-6", "expected_greenness": 0.59 },
  "geometry": { "type": "Polygon", "coordinates": [[
    [402700, 3315840], [402700, 3315480], [403150, 3315480], [403150, 3315840], [402700, 3315840]
  ]] }
}
```

These needs carry into the districts' and the canals' results, so a withered tail is ranked as
short. The references and the map stay as they are.

A field is judged whole. Its status is the first that fits of "too small" (under 4 pixels), "too
little seen", "not irrigated" and the last five of a district's. Used mm is the mean over its seen
land, and District is the one that holds most of its pixels. Its volumes are the sums of its rows in
field_use.csv:

```text
district,canal,field,area_ha,used_m3,short_m3,rank,seen_percent,used_mm,short_percent,status
N3,North,N-36-16,16.20,413,464,1,100.0,2.5,52.9,short
N3,North,N-37-18,16.20,487,434,2,100.0,3.0,47.1,short
...
N3,North,,210.60,7793,2285,,,,,
...
```

Each district has a row for every field with a pixel there, and then one for whatever is in no
field. These add up exactly to its cubic meters. The area and the volumes are the row's own, and the
last five columns are the whole field's. Last come the rows with no district, for what's outside
them all and for fields that have no pixel in the scene. They're in no district's or regional total.

## Naming land that was well watered
The program takes the scene's coolest crops to be well watered, so one oddly cool patch can make
every district look short. `--watered FILE` overrules that choice. The example valley comes with
such a plot:

    tmp/fieldwater tmp/valley tmp/results --watered tmp/valley/watered.geojson

The report's second line then says that the reference was given:

```text
Given wet reference: 299.08 K, greenness 0.85, mean of 180 pixels, first at column 135, row 468
```

**Naming a thirsty plot makes every shortfall too small,** and the program can't tell that it was.
The plot should also have a closed canopy, and no cloud touching it. A thin canopy is warm even when
it's watered, which hides shortfalls too, and a cloud's cool fringe makes them too large.

The file is GeoJSON, like the districts and in the same projection, but its properties are ignored.
Its features make one area, which needn't be in a district. An overlap counts once, and what's
beyond the scene is ignored.

The wet reference is the mean of all the area's land. Cloud, shadow, open water and gaps are left
out, but the pixels beside them aren't, so draw the plot clear of canals and roads. The scene is
refused if that leaves under 4 pixels, or under half of the area's pixels that aren't open water, or
if their mean greenness is under 0.65. It needs no other lush crop, but still needs bare ground
that's 5 K hotter. The dry reference stays as it is, and the map and all the tables follow from the
two, with or without `--fields`.

## Where a ranking can mislead
- A district is judged by the part that was seen, so cloud over its best fields can tip it into
  being short.
- Thin cloud can pass for a watered crop and become the wet reference. If the bureau has its own
  cloud mask, give it as NODATA.
- Shortfalls are measured against the wet reference, so if every field is thirsty, or the plot that
  `--watered` names is, they're too small.
- A withered tail is "no crop" or "too little crop", and not short, unless what's left of its crop
  is short or its fields have an expected greenness.
- Too high an expected greenness makes a healthy field look short, and its district with it.
- Small fields blur into their neighbors. A pixel on an edge mixes both sides but goes wholly to
  one, and a thermal image is often coarser than its grid.
- Shadow on bare ground counts as use, and on a very hot day a watered crop can count as cloud.
- Burnt ground can pass for open water. A dead field there is "no crop" and 100% seen, even with an
  expected greenness.
- A gap that the polygons leave between two districts belongs to neither. A corner that's rounded to
  the centimeter, partway along a neighbor's edge, can leave one.
- Higher ground is cooler, and so looks better watered.
- Near the least contrast of 5 K, noise alone can make districts short.
- Units are taken on trust. Grids in feet, for one, give wrong volumes with no warning.

## Errors and limits
| Exit code | What happened |
|-|-|
| 1 | The scene was refused, and nothing was written. A scene needs at least 20 clear pixels each of lush crop and bare ground, 5 K between its references, and enough sun. |
| 2 | An input can't be used. The message names the file. |
| 3 | The output is incomplete. |

These are refused with exit 2, though other programs may write them:
- A header that gives any name twice, even an unknown one such as `comment`.
- A mark for gaps that's infinite or too large for a 32-bit float, such as `-inf` or
  `-1.7976931348623157e+308`.
- A GeoJSON file, here or for an option, that's 1 GiB or more, is a lone Feature with no list of
  `features`, or has a feature whose `geometry` is null.

Don't edit a grid during a run. If a number that the results rest on differs between two readings,
the run exits with 2 and names the grid. But a grid that stays half rewritten can't be told from a
whole one.

If an option is repeated, the last one wins, so put several watered plots in one file. OUT can't end
in `/.`: `results/.` exits with 3, where `results` works.

A mosaic of four Landsat scenes (15,600 × 15,600 pixels, with 4,000 districts) takes about 0.9 s and
19 MB on four cores with AVX-512, once its files are cached. That includes syncing the 1 GB map to a
fast disk. With its list of 300,000 fields, it takes about 2 s and 260 MB. Fields that are outside
the scene cost little, however fine its cells, so a region's whole list will do. To make up such a
mosaic, run `python3 example/make_mosaic.py tmp/mosaic`.

## What's proved, and what's only tested
**The estimates haven't been compared with measurements in the field,** nor the rules for cloud and
water with real images. All the test scenes are made up.

Stet's prover checks these for every run that doesn't crash:
- The results rest on the scene's own weather, and on two references that are at least 5 K apart.
  No file is changed until there are such references.
- With `--watered`, the wet reference is never the program's own choice. It has at least 4 pixels,
  half of the ground that was counted in the area, and a mean greenness of at least 0.65.
- The Region row is exactly the sum of the districts' rows, and a district's rows in field_use.csv
  add up exactly to its own. Rounding moves none of those rows by a whole cubic meter.
- Once it's known which boundaries hold a pixel, it's counted in the first such district and field,
  and in no other. Two neighbors agree about an edge that they share.
- A pixel that's taken for cloud, shadow or a gap adds nothing to a need or a shortfall.
- A district or a field is "short" or "adequate" only if half of its land was seen, and "short" only
  if it lacks a tenth of its need, both to the nearest 0.1%. It's "adequate" only if a twentieth of
  its seen land is crop. A district that's half seen and lacks a tenth is always "short", unless
  it's "overlapped". That status, and "too small", follow exactly from the pixels that were counted.

These are checked on every run:
- No pixel in a reference meets the rules for cloud or open water.
- A district's rows come to within a cubic meter of its total before that's shared among them. The
  proof that they add up rests on this.
- Each row of a grid has the same checksum every time that it's read.
- For speed, most pixels' heating comes from a fitted curve. About 1 in 100 get the full calculation
  too, and if one that's in the curve's range is over 0.004 mm off, so does its whole row. That's a
  sample, and can miss a fault.

These are only tested:
- Each pixel's use and need are within 0.01 mm a day of a plain version's, in random weather and at
  its extremes. One step of that is proved, but under assumptions that aren't.
- Cloud, water and crop are told apart correctly, each reference is the mean of the right pixels,
  and a mirrored scene gets the same results.
- The right pixels are found inside each boundary and beyond the scene, every row of the scene is
  added up, and the districts' and the fields' volumes match the map.
- A list of fields changes neither the references nor the map, and `--watered` doesn't change the
  dry reference.
- The files are read correctly, and the map is replaced whole or not at all.
- The ranking's order, the canals' verdicts and the rest of the tables are right. The proofs reach
  only the districts' names, volumes and statuses there, and the volumes in field_use.csv.

## Working on it
`stet prove` checks the proofs, and `stet prove --list-claims -v` lists just what they say.
`stet test --scripts` runs the tests. Those of the whole program are in src/commands/, by subject.
The scripts in test/ run the built program, and audit its output for a mosaic of 9 million pixels
against a second plain version in Python. The two in slow/ do that for the full mosaic. NOTES.md has
the rules that must always hold, and the finer ones that this page leaves out.

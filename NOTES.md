# Notes

## Open questions about the spec
None.

## Rules that must always hold
1. No cloudy pixel or open water has any part in a reference.
2. A scene without enough contrast is refused, and nothing is written.
3. Whole cubic meters add up exactly, used and short: the districts' to the regional total, and a
   district's rows in field_use.csv to its own. Rounding moves none by a whole cubic meter.
4. Each pixel's estimate is within 0.01 mm a day of the plain version's.
5. No pixel's water is counted in two districts or two fields, or lost between two districts that
   share a boundary.
6. Unseen ground never counts as needing or lacking water. A district is judged only if half of its
   land was seen, to the nearest 0.1%, and only by that part.
7. Mirroring a scene and its districts changes no pixel's estimate by more than 0.01 mm a day, and
   neither reference's means nor count.
8. A list of fields changes neither the references nor the map, and `--watered` never changes the
   dry reference.
9. A given wet reference has nothing from outside the watered area, and rests on at least half of
   the area's ground in the scene, which is its pixels that aren't open water.
10. No verdict rests on a remnant. Nothing is called "adequate" if under a twentieth of its seen
    land is crop, and no district is ranked once earlier ones took most of it.
11. The references and the map come from the same numbers.

## Other rules
These are the ones that neither SPEC.md nor README.md gives.

### Files
- A header's names may be in any case of letters, and a line with an unknown name and one value is
  ignored. It's an error to give both `NODATA` and `NODATA_value`, unless they're the same 32-bit
  number or both NaN.
- Each grid may be in either byte order. A header may give its first cell's center in place of its
  corner, and the center wins if it gives both.
- A cell size of 0.01 or less is taken to be in degrees, and is an error.
- It's an error if no district has a pixel in the scene, or two have the same name and canal.
- A list of fields or a watered area that's unreadable or wrong, or has no pixel in the scene, is an
  error, even in a scene that would be refused.
- It's an error if a grid's size or time changes during a run. A grid that's replaced by a rename is
  read as it was. A scene that's refused isn't read again to look for a change.
- A run that gets as far as writing first removes the earlier header, picture and both CSVs from
  OUT, so only the map keeps its permissions, or stays a link. Runs into the same folder take turns.
- A link in SCENE or OUT can't lead out of that folder. The folder itself may be a link.
- The picture of a scene over 2,048 pixels across is sampled down to fit that.

### Pixels
- A pixel is missing if any grid has NODATA or NaN there, or its temperature is outside 150 to 400
  K, its greenness outside -1 to 1, or its reflectance outside 0 to 1.
- It's cloud if its reflectance is 0.45 or more, or it's 15 K or more below the air, or its
  reflectance is 0.3 or more and it's no warmer than the air.
- It's shadow if its greenness is 0.4 or more and its reflectance is under 0.1.
- Otherwise it's open water if its greenness is negative, or both that and its reflectance are under
  0.1. Its evaporation is in no total.
- Land with a greenness of 0.3 or more is crop, unless the list of fields says otherwise. Other
  land's evaporation counts as use, but it has no need.
- A pixel that's cooler than the wet reference evaporates all of its energy, and no more. The ground
  is taken to be flat, and a wind under 0.5 m/s counts as 0.5.

### References
- A candidate for a reference has a reflectance of 0.12 or more, and only land within two pixels of
  it. A wet one has a greenness of 0.65 or more, and a dry one 0.25 or less.
- The most extreme 2% of each kind are passed over, and the next one picks a step of 1/16 K. A
  reference is all the candidates of its kind in that step, even those that were passed over.
- A reference's temperature, greenness and reflectance are its pixels' means, rounded to 32 bits as
  the grids' numbers are. A mean that would itself pass for cloud is still used.
- The report names a reference's first pixel in reading order. Its column and row count from 0 in
  the northwest.
- Enough sun is 50 W/m² available at the dry reference. A refusal rounds that figure, the contrast
  or a watered area's greenness down.
- In a watered area, land counts however dark or bare it is, and however near the scene's edge.
  Cloud, shadow and missing pixels count as its ground, even if there's water under them.
- A watered area's three refusals are tried in the order that README.md gives, and before any
  other. The first two give their counts.

### Districts
- The region is the districts. Land outside them is on the map and can be part of a reference, but
  is in no total.
- A pixel belongs to the first district in the file that holds its center. A center on a boundary
  goes to the east or south, and so does one that's up to 0.38 mm west of it. Coordinates are
  rounded to a micrometer, and the cell size to two nanometers.
- A district's pixels beyond the scene count as not seen, even where an earlier district holds them
  too. They're sampled if it's over 16,384 pixels across.
- A district that's all open water is 100.0% seen, and "no crop". If it also reaches beyond the
  scene, it's 0.0% seen.
- Whether a district is "overlapped" goes by the scene's pixels alone. Each counts once, whatever it
  shows and however many of the district's own polygons hold it.
- Shortfalls are summed pixel by pixel, so one field's surplus doesn't offset another's lack.
- A tie in rank goes to the larger volume, and then to the earlier district in the file.
- The cubic meters left over by rounding down go to the largest remainders, and then by rank.
- A canal's head is all its ranked head districts together, and likewise its tail. Canals' names
  have to match exactly, so `Main` and `main` are two canals.

### Fields
- A field's name may be a negative number. 17.0 is the same name as 17, and "017" is another.
- A pixel that's less green than expected keeps its own reflectance when its need is worked out.
- `"irrigated": false` overrules an expected greenness, though that still has to be from 0.3 to 1.
- Pixels go to fields as they do to districts, and fields are ranked as districts are. A field is
  judged with its pixels that are in no district.
- A field's 4 pixels may be open water or beyond the scene, but not those of the scene that an
  earlier field took.
- If two districts hold as much of a field, the earlier in the file is printed. Pixels in no
  district don't compete.
- A district's cubic meters are shared by rounding each row's exact volume down, and giving what's
  left to the largest remainders, and then to the earlier row.
- A field's row outside every district is rounded to the nearest cubic meter, and is in no total
  but the field's own. A half goes up, there and in Used mm.

# Notes

## Open questions about the spec
None.

## Rules that must always hold
1. No cloudy pixel or open water has any part in a reference.
2. A scene without enough contrast is refused, and nothing is written.
3. The districts' whole cubic meters add up exactly to the regional total, and rounding moves no
   district by a whole cubic meter.
4. Each pixel's estimate is within 0.01 mm a day of the plain version's.
5. No pixel's water is counted in two districts, or lost between two that share a boundary.
6. Unseen ground never counts as needing or lacking water. A district is judged only if half of its
   land was seen, to the nearest 0.1%, and only by that part.
7. Mirroring a scene and its districts changes no pixel's estimate by more than 0.01 mm a day, and
   neither reference's means nor count.
8. A district's rows in field_use.csv add up exactly to its cubic meters, used and short, and
   rounding moves no row by a whole cubic meter.
9. No pixel's water is counted in two fields.
10. The list of fields changes neither the references nor the map.
11. Nothing outside the watered area has any part in a given wet reference.
12. `--watered` never changes the dry reference.
13. Nothing is called "adequate" on a sliver of crop, which is under a twentieth of its seen land.
14. A given reference rests on at least half of its area's ground in the scene, which is its pixels
    that aren't open water.
15. No district is ranked once earlier ones took most of it.
16. The references and the map come from the same numbers.

## Other rules
- The grids are GridFloat and the boundaries GeoJSON, in the same projection and in meters. A header
  line with an unknown name and one value is ignored, but it's an error to give any name twice.
- `NODATA` in a header, in any case of letters, means the same as `NODATA_value`. It's an error to
  give both, unless they're the same 32-bit number or both NaN.
- Canals' names have to match exactly, so `Main` and `main` are two canals.
- The region is the districts. Land outside them is on the map and can be part of a reference, but
  is in no total.
- A shortfall is measured against what the same crop would use if it were as well watered as the
  wet reference.
- Cloud and water are recognized from the three grids, by the rules below.
- A pixel is missing if any grid has NODATA or NaN there, or its temperature is outside 150 to 400
  K, its greenness outside -1 to 1, or its reflectance outside 0 to 1.
- It's cloud if its reflectance is 0.45 or more, or it's 15 K or more below the air, or its
  reflectance is 0.3 or more and it's no warmer than the air.
- It's shadow if its greenness is 0.4 or more and its reflectance is under 0.1.
- Otherwise it's open water if its greenness is negative, or both that and its reflectance are under
  0.1. Its evaporation is in no total.
- Seen % is a district's seen land, as a share of its pixels that aren't open water. One that's all
  open water is 100.0% seen, and "no crop". If it also reaches beyond the scene, it's 0.0% seen.
- Land with a greenness of 0.3 or more is crop, unless the list of fields says otherwise. Other
  land's evaporation counts as use, but it has no need. A district whose crops would use nothing
  even if watered, as in winter, is "no need", and isn't ranked.
- A candidate for a reference has a reflectance of 0.12 or more, and only land within two pixels of
  it. A wet one has a greenness of 0.65 or more, and a dry one 0.25 or less.
- The most extreme 2% of each kind are passed over, and the next one picks a step of 1/16 K. A
  reference is all the candidates of its kind in that step, even those that were passed over.
- A reference's temperature, greenness and reflectance are its pixels' means, rounded to 32 bits as
  the grids' numbers are. A mean that would itself pass for cloud is still used.
- The report names a reference's first pixel in reading order. Its column and row count from 0 in
  the northwest.
- A scene is refused with fewer than 20 candidates for a reference that the program has to choose,
  less than 5 K between its references' means, or less than 50 W/m² available at the dry one's. The
  message rounds the contrast or the W/m² down.
- A pixel that's cooler than the wet reference evaporates all of its energy, and no more. The ground
  is taken to be flat, and a wind under 0.5 m/s counts as 0.5.
- A pixel belongs to the first district in the file that holds its center. A center on a boundary
  goes to the east or south, and so does one that's up to 0.38 mm west of it. Coordinates are
  rounded to a micrometer, and the cell size to two nanometers.
- A gap that the polygons leave between two districts belongs to neither. A corner that's rounded
  to the centimeter, partway along a neighbor's edge, can leave one.
- A district's pixels beyond the scene count as not seen, even where an earlier district holds them
  too. They're sampled if it's over 16,384 pixels across.
- Whether a district is "overlapped" goes by the scene's pixels alone. Each counts once, whatever it
  shows and however many of the district's own polygons hold it.
- It's an error if no district has a pixel in the scene, or two have the same name and canal.
- Shortfalls are summed pixel by pixel, so one field's surplus doesn't offset another's lack.
- A tie in rank goes to the larger volume, and then to the earlier district in the file.
- A canal's head is all its ranked head districts together, and likewise its tail.
- The cubic meters left over by rounding down go to the largest remainders, and then by rank.
- A cell size of 0.01 or less is taken to be in degrees, and is an error.
- It's an error if a grid's size or time changes during a run, or if any number differs between two
  readings of a row. A grid that's replaced by a rename is read as it was. A scene that's refused
  isn't read again to look for a change.
- The picture of a scene over 2,048 pixels across is sampled down to fit that.
- A run that gets as far as writing first removes the earlier header, picture and both CSVs from
  OUT, even without `--fields`, so only the map keeps its permissions, or stays a link. Runs into
  the same folder take turns.
- A link in SCENE or OUT can't lead out of that folder. The folder itself may be a link.

### With a list of fields
- A field's name is unique, and is nonempty text or a whole number. 17, 17.0 and "17" are one name,
  and "017" is another. It may be negative. A number that isn't bare digits has to fit a signed
  64-bit integer, so `1e20` is an error. Unknown properties are ignored, and null means absent.
- In a field with an `expected_greenness`, all seen land is crop, and a less green pixel needs what
  it would at that greenness, with its own reflectance. Cloud, shadow and water are still told by
  the greenness that was measured.
- In a field with `"irrigated": false`, no land is crop, whatever greenness is expected, though that
  still has to be from 0.3 to 1. Its use counts. Districts and canals go by these same needs.
- A list that's unreadable or wrong, or has no pixel in the scene, is an error, even in a scene that
  would be refused.
- Pixels go to fields as they do to districts. A field is judged and ranked whole, as a district is,
  with its pixels that are in no district.
- A field's status is the first that fits of "too small", "too little seen", "not irrigated" and a
  district's others, but never "overlapped". It's too small with under 4 pixels, counting open water
  and those beyond the scene, but not those of the scene that an earlier field took.
- The District that's printed holds the most of the field's pixels in the scene, and is the earlier
  in its file on a tie. Pixels in no district don't compete.
- A district's cubic meters are shared by rounding each row's exact volume down, and giving what's
  left to the largest remainders, and then to the earlier row.
- A field's row outside every district is rounded to the nearest cubic meter, and is in no total
  but the field's own. A half goes up, there and in Used mm.

### With a watered area
- The wet reference is all the area's land, and candidates play no part in it. Land counts however
  dark or bare it is, and however near to cloud, water or the scene's edge. Cloud, shadow, open
  water and missing pixels are left out of its means, its count and its first pixel.
- The scene is refused if that leaves under 4 pixels, even none, or else under half of the area's
  ground, or else if their mean greenness is under 0.65. These come before the other refusals. The
  messages give the counts, and round the greenness down.
- Cloud, shadow and missing pixels count as ground, even if there's water under them.
- Bare ground in the area is still a candidate for the dry reference.
- The area's features need no properties. A file that's unreadable or wrong, or has no pixel in the
  scene, is an error, even in a scene that would be refused.

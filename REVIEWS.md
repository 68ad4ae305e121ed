# Reviews

## 2027-01-09, at b660923
Two bugs: a slow case and a small wrong refusal. I found no panic, no lost data and no estimate or
total that breaks a rule. "The valley" is what example/make_scene.py writes, and its columns and
rows count from 0 in the northwest.

### What I tried
- 2,580 drawn scenes against a separate model, which took only its physics from test/plain.py. They
  had holes, overlaps, shapes beyond the scene, cells from 7 cm to 1 km, both byte orders and
  extreme weather, with and without `--fields` and `--watered`, and 80 ran without AVX-512. All
  agreed on the references, map, volumes, statuses, verdicts and refusals.
- Files that were cut short, empty, doubled, piped, linked or overwritten during a run, odd headers
  and names, OUT inside SCENE, and output that couldn't be written.
- The full mosaic with both options on 1, 3 and 4 cores, four runs into one folder at once, and runs
  killed partway. Scenes of 1,000,000 × 6 and 12 × 500,000 pixels.

### Bugs
1. **A small, fine-grained scene takes minutes with a long list of fields.**
   - Input: the valley with `cellsize 0.1` in its three headers, as from a drone, and one district
     over it. `--fields` lists 300,000 squares of 400 m, 548 to a row, from the scene's southwest
     corner. So it's a region's whole list, and only the first field touches the scene.
   - Right: a second or two. The other 299,999 fields each get an empty row, "too little seen". The
     same list takes 1.2 s with 30 m cells, the scene alone takes 0.03 s, and README.md gives about
     2 s for as many fields on 243 million pixels.
   - Seen: 77 s with no output meanwhile, and 159 s with `cellsize 0.05`. A like scene took 6 s with
     1 m cells, and 4 s with 20,000 fields at 0.1 m.
2. **A long whole number is refused as a field's name, unless it's bare digits.** This is minor.
   - Input: `"name": 123456789012345678901.0`, or `-123456789012345678901`, or `1e20`.
   - Right: it's accepted, as `123456789012345678901` is. NOTES.md says that a name may be a whole
     number, that 17 and 17.0 are one name, and that it may be negative.
   - Seen: exit 2, with `"features[0].properties.name": must be a whole number`.

### For the owner to decide
These follow the written rules or look deliberate, but could hurt a user. Each exits with 0 and
gives no warning. In the unchanged valley, only N3 (26.8%) and N2 (11.5%) are short.

1. **Two green pixels make a dead tail "adequate" and its canal "even".** Set the land in columns
   420 to 584, rows 20 to 289, to 324 K, greenness 0.2 and reflectance 0.27. N3 is then "no crop"
   and North "can't compare", as README.md warns. Now make columns 450 and 451 of row 100 lush
   (299.4 K, 0.84, 0.19). N3 is "adequate", 0.1% short on 0.2 ha, and North is "even". A real tail
   will nearly always have a few trees. Should a district need some least area of crop to be judged?
2. **A cloud's fringe can be the whole given reference.** This is the open question in NOTES.md.
   Put cloud on all of the watered plot but its easternmost column, and give that 291 K, 0.68 and
   0.28. With `--watered`, those 12 of its 180 pixels make all six districts short, by 21% to 42%.
   Without it, no verdict changes. Should half of a plot have to be seen, as for a district?
3. **A second `--watered` silently replaces the first.** Someone with two plots in two files gets
   the last one alone. Should that be an error?
4. **Naming a thirsty plot hides every shortfall,** as README.md warns. Field N-33-22 is accepted
   at 316.29 K, which is 17 K above the program's own choice, and all six districts are 0.0% short.
   Should the report show how far a given reference is from the program's own?
5. **On a very hot day, the best-watered crops count as cloud.** With `air_c` 45 and the same
   grids, the wet reference rises by 4.3 K and N2 is "adequate" at 8.9%. At 41, the given reference
   loses the coolest 99 of its 180 pixels, though the ticket wants none passed over for that.
6. **A corner that's rounded to the centimeter can lose water between neighbors** (rule 5, and a
   gap that NOTES.md names). Two districts share the edge from (0, 10) to (18000, 6010), in meters
   from the valley's southwest corner, and the southern one also has a corner at (1000, 343.33).
   Then 17 ha and 535 m³ are in neither district, nor in the regional total.
7. **README.md's other warnings are real, and each can change a result by a lot.**
   - Thin cloud over 3% of the valley (columns 120 to 219, rows 400 to 499: 7 K cooler, a tenth less
     green, 0.06 brighter) makes all six districts short.
   - Cloud over N2's columns 350 to 419 makes it "adequate", at 57% seen.
   - An expected greenness of 0.85 on every irrigated field makes all six short.
   - Shadow on the dead tail above (303 K, 0.2, 0.08) raises its use from 7,500 to 250,927 m³.

## 2027-01-09, a second look, at b331729
The code is the same as above, so those bugs and questions still stand. I found three more bugs: a
wrong answer that needs unlucky timing, and two small wrong refusals. I found no panic.

### What I tried
- 821 runs over earlier results, each with one system call set to fail (reads, writes, syncs,
  renames, locks and others). Each gave the right output, or exit 2 or 3. None left a partial result
  or two runs' results side by side. Also closed and full output, and low limits on files.
- The mosaic against the build from before `--watered` (a992ff0), with and without `--fields`. The
  output is the same to the byte, and it's no slower.
- The picture, decoded separately and compared with the map, for the valley, the mosaic and nine
  sizes around its limits. They agree.
- Other shapes of list on the mosaic: sorted, indented, merged into one feature, scattered farms,
  and 300,000 circles of 64 corners. Each took 2 to 6 s. The slowest was 299,520 strips of 5 × 120
  pixels, at 15 s from east to west and 5 s from west to east.
- Properties that look like geometry, names that look like formulas, byte-order marks, odd dates,
  spellings of paths and of NODATA, links, repeated and nested districts, and the wrong units.
- Gaps named in README.md and NOTES.md that the first review didn't report on: noticing a change by
  size and time, coarse thermal images, higher ground, and sampling beyond the scene. The last moved
  Seen % by 0.2 points, for a district 100,000 pixels across.

### Bugs
1. **A grid that's edited through a memory map during a run gives a mix of old and new, with exit
   0.** This is how `numpy.memmap` edits a file.
   - Input: the full mosaic, on ext4. One process maps temperature.flt with Python's `mmap`, writes
     the same bytes back (`m[:] = old`), and starts fieldwater. After 0.2 s, it writes the grid again
     through that mapping, with every temperature 3 K higher.
   - Right: exit 2, or one image's results. README.md says that a grid that's overwritten during a
     run "never gives a mix of old and new results". The old image has 24,660,906 m³ short and 1,275
     short districts, and the new one 24,221,331 m³ and 1,255.
   - Seen, five times out of five: the old image's references, 65,230,665 m³ short, 2,414 short
     districts and no warning. The editor has to have written through its mapping shortly before the
     run. When a new process made the second write, the run stopped with exit 2, as it should.
2. **An OUT that ends in `/.` can't be written to.** This is minor, and loses nothing.
   - Input: the valley, with `results/.` as OUT, whether or not that folder exists.
   - Right: the same as with `results`. Both `.` and `results/./` work, as does `valley/.` for SCENE.
   - Seen: exit 3, with `the output is incomplete: (an invalid path, such as one with a name that's
     empty, . or .., or contains a slash): the path or the operation is invalid`.
3. **An unknown header line isn't ignored if its name comes twice.** This is minor.
   - Input: the valley, with the lines `comment one` and `comment two` added to temperature.hdr.
   - Right: the usual results. NOTES.md says that a line with an unknown name and one value is
     ignored.
   - Seen: exit 2, with `temperature.hdr: comment is given twice`.

### For the owner to decide
These follow the written rules or look deliberate. All but the last exit with 0 and give no warning.

1. **A well-watered plot with a thin canopy hides shortfalls too.** README.md warns only of a thirsty
   one. Field S-24-28 got all its water, and is accepted by `--watered` at 305.20 K and greenness
   0.67. N2 then goes from 11.5% short to "adequate" at 8.1%, and the region's use rises by 11%. Of
   140 fully watered fields that are accepted, 59 make N2 adequate. Should README.md ask for a closed
   canopy, or should the reference be adjusted for its greenness?
2. **Burnt or bare ground at 326 K counts as open water, and so as fully seen.** Give the valley its
   list of fields, and set columns 440 to 584, rows 20 to 289, to 326 K, greenness 0.08 and
   reflectance 0.08. N3 is 21.1% short and 100.0% seen, judged on 322 ha. Its worst field, N-36-16,
   is "no crop" despite its expected greenness. Pale ground with a greenness of -0.01 gives N3 the
   same figure, while at 0.2 it's 84.5% short. Should water have to be cool?
3. **A district's land can vanish without a word.**
   - List N3's outline twice in its polygon. N3 is "too little seen" with 0 m³, and the region's
     shortfall drops from 77,266 to 33,250 m³.
   - Put an old district over columns 90 to 574, rows 20 to 289, first in the file. N1 and N2 are
     "too little seen" under a clear sky. N3 is ranked on 149 of its 2,692 ha, as 100.0% seen.
   - Should the report say when a district has no pixels, or lost most to an earlier one?
4. **Near the least contrast, noise alone makes every district short.** Water all of the valley's
   land fully, at 299 K under a closed canopy and rising evenly to 305 K on bare soil, and add 1 K of
   noise. All six districts are short, by about 11%. With 0.4 K of noise they lack 4%. README.md
   doesn't warn of this.
5. **Input that contradicts itself, or is in other units, changes the volumes that are billed.** The
   valley's use is 898,026 m³.
   - In feet, with `units feet` in the headers, it's 9,666,276. In cells of 0.02 degrees, it's 0.
   - With `vapor_pressure_kpa` 7.9, which air at 30 °C can't hold, it's 1,320,550.
   - With an `xllcenter` 3 km east of the headers' `xllcorner`, the center wins. It's 685,907, and
     N2 is "adequate".
6. **Two more of README.md's warnings are real.** Temperatures averaged over 900 m make S2 and S3
   short, and 424 fields in place of 255, though 90 m changes no district's status. Cooling the west
   by 6.5 K, as for a rise of 1,000 m, takes the South canal's gap from 1.3 points to 8.4.
7. **Some ordinary files are refused, with exit 2, by limits that README.md doesn't give.**
   - A list over 1 GiB, such as 300,000 circles of 96 corners at full precision.
   - A list in which one field has `"geometry": null`, or a `--watered` file that's a lone Feature.
   - A NODATA of `-1.7976931348623157e+308` or `-inf`, which "must be a number".

# Reviews

## 2027-01-09, at b660923
Two bugs: a slow case and a small wrong refusal. I found no panic, no lost data and no estimate or
total that breaks a rule. "The valley" is what example/make_scene.py writes, and its columns and
rows count from 0 in the northwest.

### What I tried
- 2,580 drawn scenes against a separate model, which took only its physics from test/plain.py. They
  had holes, overlaps, shapes beyond the scene, cells from 7 cm to 1 km, both byte orders and
  extreme weather, with and without `--fields` and `--watered`, and 80 ran without AVX-512. All
  agreed on the references, map, volumes, statuses, verdicts and refusals.
- Files that were cut short, empty, doubled, piped, linked or overwritten during a run, odd headers
  and names, OUT inside SCENE, and output that couldn't be written.
- The full mosaic with both options on 1, 3 and 4 cores, four runs into one folder at once, and runs
  killed partway. Scenes of 1,000,000 × 6 and 12 × 500,000 pixels.

### Bugs
1. **A small, fine-grained scene takes minutes with a long list of fields.**
   - Input: the valley with `cellsize 0.1` in its three headers, as from a drone, and one district
     over it. `--fields` lists 300,000 squares of 400 m, 548 to a row, from the scene's southwest
     corner. So it's a region's whole list, and only the first field touches the scene.
   - Right: a second or two. The other 299,999 fields each get an empty row, "too little seen". The
     same list takes 1.2 s with 30 m cells, the scene alone takes 0.03 s, and README.md gives about
     2 s for as many fields on 243 million pixels.
   - Seen: 77 s with no output meanwhile, and 159 s with `cellsize 0.05`. A like scene took 6 s with
     1 m cells, and 4 s with 20,000 fields at 0.1 m.
2. **A long whole number is refused as a field's name, unless it's bare digits.** This is minor.
   - Input: `"name": 123456789012345678901.0`, or `-123456789012345678901`, or `1e20`.
   - Right: it's accepted, as `123456789012345678901` is. NOTES.md says that a name may be a whole
     number, that 17 and 17.0 are one name, and that it may be negative.
   - Seen: exit 2, with `"features[0].properties.name": must be a whole number`.

### For the owner to decide
These follow the written rules or look deliberate, but could hurt a user. Each exits with 0 and
gives no warning. In the unchanged valley, only N3 (26.8%) and N2 (11.5%) are short.

1. **Two green pixels make a dead tail "adequate" and its canal "even".** Set the land in columns
   420 to 584, rows 20 to 289, to 324 K, greenness 0.2 and reflectance 0.27. N3 is then "no crop"
   and North "can't compare", as README.md warns. Now make columns 450 and 451 of row 100 lush
   (299.4 K, 0.84, 0.19). N3 is "adequate", 0.1% short on 0.2 ha, and North is "even". A real tail
   will nearly always have a few trees. Should a district need some least area of crop to be judged?
2. **A cloud's fringe can be the whole given reference.** This is the open question in NOTES.md.
   Put cloud on all of the watered plot but its easternmost column, and give that 291 K, 0.68 and
   0.28. With `--watered`, those 12 of its 180 pixels make all six districts short, by 21% to 42%.
   Without it, no verdict changes. Should half of a plot have to be seen, as for a district?
3. **A second `--watered` silently replaces the first.** Someone with two plots in two files gets
   the last one alone. Should that be an error?
4. **Naming a thirsty plot hides every shortfall,** as README.md warns. Field N-33-22 is accepted
   at 316.29 K, which is 17 K above the program's own choice, and all six districts are 0.0% short.
   Should the report show how far a given reference is from the program's own?
5. **On a very hot day, the best-watered crops count as cloud.** With `air_c` 45 and the same
   grids, the wet reference rises by 4.3 K and N2 is "adequate" at 8.9%. At 41, the given reference
   loses the coolest 99 of its 180 pixels, though the ticket wants none passed over for that.
6. **A corner that's rounded to the centimeter can lose water between neighbors** (rule 5, and a
   gap that NOTES.md names). Two districts share the edge from (0, 10) to (18000, 6010), in meters
   from the valley's southwest corner, and the southern one also has a corner at (1000, 343.33).
   Then 17 ha and 535 m³ are in neither district, nor in the regional total.
7. **README.md's other warnings are real, and each can change a result by a lot.**
   - Thin cloud over 3% of the valley (columns 120 to 219, rows 400 to 499: 7 K cooler, a tenth less
     green, 0.06 brighter) makes all six districts short.
   - Cloud over N2's columns 350 to 419 makes it "adequate", at 57% seen.
   - An expected greenness of 0.85 on every irrigated field makes all six short.
   - Shadow on the dead tail above (303 K, 0.2, 0.08) raises its use from 7,500 to 250,927 m³.

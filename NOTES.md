# Notes

## Open questions about the spec
- **Which formats does the bureau use?** SPEC.md doesn't say. The program takes GridFloat grids and
  GeoJSON boundaries, in the same projection and in meters.
- **What is a shortfall measured against?** No delivery records are supplied, so it's against what
  the same crop would use if it were as cool as the scene's wet reference. If every field in a scene
  is thirsty, so is that reference, and the shortfalls come out too small.
- **Is the region the districts, or the whole scene?** It's taken to be the districts. Land outside
  them is on the map and can be a reference, but is in no total.
- **Does the bureau mask clouds?** It's assumed not to, so clouds and water are recognized from the
  three grids. Those thresholds, and the ones for references and contrast, are this program's own,
  and haven't been calibrated against field measurements.

## Rules that must always hold
1. A cloudy pixel or open water is never a reference.
2. A scene without enough contrast is refused, and nothing is written.
3. The districts' whole cubic meters add up exactly to the regional total, and rounding moves no
   district by a whole cubic meter.
4. Each pixel's estimate is within 0.01 mm a day of the plain version's.
5. No pixel's water is counted in two districts, or lost between two that share a boundary.
6. A district is never called short because of ground that couldn't be seen.

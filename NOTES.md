# Notes

## Rules that must always hold
1. A building's residents are shared out in whole numbers that add up exactly, however small its roof. A cell that the roof doesn't overlap gets none of them.
2. Among the cells that share a building's residents, each gets less than one person away from its proportion of those cells' roof, going by their areas as they're rounded up to a square micrometre. They're all the cells that it overlaps, but for eaves that are passed over.
3. People are never more than half a person from even spacing along a building's tied cells. Cells tie if they lose the same by rounding down, even if their areas differ. The T cells that tie for the last P people are taken row by row from the south, each row from the west. The first n of them together get P × n / T of those people, rounded to the nearest whole number, halves up.
4. With `--eave`, a building's eaves get none of its residents, unless it has no other cell. A building with residents and only eaves is shared as it is without the option, and adds nothing to `eaves passed over`. With 0 residents, its eaves are counted. The option changes no roof area, no cell's `buildings`, no estimate, and no shares of a building that has no eave.
5. A cell is credited with the roof that really lies in it, less any courtyard, and no sliver is missed.
6. Every row or feature is counted or listed once, so the residents counted and left out add up to those given plus those estimated. An outline that crosses itself or is too large is listed, and adds nothing to any cell or total.
7. An estimate never replaces a given count, and the cells' `estimated` add up to `residents estimated`.
8. An outline that's sound as it stands is never bent. If one is bent and counted, the bent outline is its roof in all of these rules.
9. A building in degrees, from GeoJSON or CSV, gets exactly the cells, shares or fault that its projected, rounded corners get in metres.
10. The scratch space for a roof grows with its outline, and not with the grid or the other roofs. It isn't kept for the next roof.
11. Reading GeoJSON takes memory for its largest feature, and not for the whole file.
12. A run that's refused for its `crs` or `--cell`, for broken CSV, for a missing column or for its residents leaves the results' folder as it was.
13. The results never replace or remove a file that's named or redirected as the input, even if some of it has been read or it's opened with `<>`. If a result would replace it, the run exits 2. A run without `--utm` whose input is one of the .aux.xml files goes ahead, and leaves it there.

## Other rules that a user would notice

### Options and input
- `--cell`, `--max-width`, `--m2-per-person` and `--eave` are judged by their value, so `500.0000` and `5e2` are both 500.
- `4.0` residents are 4, and white space alone is blank. Fractional residents stop the run, and so do more than a trillion, whether they're given or estimated. Without `--m2-per-person`, blank ones stop it even in a row that would be listed.
- The white space that's ignored around a heading or a property's name is all that Unicode calls white space. Zero-width characters aren't. Names that differ only by it are repeats. Around a value, only ASCII's is ignored.
- In WKT, a number with an exponent makes an outline unreadable, in degrees too. A height has to be readable as a coordinate in metres, or be `nan` with no sign.
- A ring in degrees is closed if its ends project to the same millimetre. An end that's outside the zone has to equal the other in degrees. Degrees are read as 64-bit floats, and one that's huge is outside the zone, and not unreadable.
- A GeoJSON ring is judged as one in WKT is, so it needs only one position, and empty `coordinates` have `no area`. Whatever follows a latitude has to be numbers or null.
- A feature stops the run if its `properties` aren't an object or null, or if two of them are named `residents` and neither is null. Of two named `id`, the first that isn't null is used. An id that's neither a string nor a number is kept as JSON.
- A second `features` member stops the run. If `crs` is repeated, each has to be accepted. If a feature, a geometry or a `crs` repeats a member, the last is used.
- An export's first mistake is the one that's reported. So a feature that stops the run, or makes the map too wide, hides a wrong `crs` that follows it.

### Outlines
- Rings don't fit together if a courtyard strays outside the roof of its own part, if courtyards or parts overlap, or if one ring crosses another. They may go either way around.
- A ring that's only a point still has a corner, which counts toward the outline's width, and which walls bend through.
- A corner that changes no shape, once it's rounded to the millimetre, never changes whether an outline is sound as it stands. It can change how walls bend.
- A corner is between a wall's ends if the wall's nearest point to it isn't an end. Two corners that are equally far along are taken from right to left, which doesn't depend on the way that the wall was traced.
- Two buildings that overlap, or that have the same id, are both counted. So `roof_fraction` can be above 1.

### Results
- `roof_fraction` is rounded up to nine places. The total roof area is exact, and the cells' areas can add up to more by under a square micrometre for each building in each cell.
- A run that's refused for too wide a map names the line or feature that made it so, and writes nothing. A spike with no width is part of the map's span. A window is limited only by the PNG format.
- A small map is drawn with up to 32 pixels to a cell's side. With no roofs, the images show one transparent cell.
- In left-out.csv, an id that a spreadsheet would run as a formula gets a `'` in front.
- Two runs into one folder take turns.

# Notes

## Open questions
- **May a second look be given up, to keep rule 7?** If many walls are within 2 mm of many corners, the bent outline grows with the square of the traced one, and a row of a megabyte could fill the memory. So a building that needs more than 100,000 bends, plus ten for each corner, keeps its first reason, even if bending would have made it sound. No outline with up to 300 corners needs that many.

## Rules that must always hold
1. A building's residents are shared out in whole numbers that add up exactly, however small its roof.
2. A cell that the roof doesn't overlap gets none of its residents.
3. A cell's share is less than one person away from its proportion of the roof, going by the cells' areas as they're rounded up to a square micrometre.
4. A cell is credited with the roof that really lies in it, less any courtyard, and no sliver is missed.
5. An outline that crosses itself or is too large is listed, and adds nothing to any cell or total.
6. Every row is either counted or listed, so the residents counted and left out add up to the file's.
7. The scratch space for a roof grows with its outline, and not with the grid or the other roofs. It isn't kept for the next roof.
8. An outline that's sound as it stands is never bent. If one is bent and counted, the bent outline is its roof in all of these rules.

## Other rules that a user would notice
- A ring that's only a point still has a corner, which counts toward the outline's width, and which walls bend through.
- `--max-width` is judged by its value, as `--cell` is, so `500.0000` and `5e2` are both 500.
- Rings don't fit together if a courtyard strays outside the roof of its own part, if courtyards or parts overlap, or if one ring crosses another. They may go either way around.
- A corner that changes no shape, once it's rounded to the millimetre, never changes whether an outline is sound as it stands. It can change how walls bend.
- A corner is between a wall's ends if the wall's nearest point to it isn't an end. Two corners that are equally far along are taken from right to left, which doesn't depend on the way that the wall was traced.
- Two buildings that overlap, or that have the same id, are both counted. So `roof_fraction` can be above 1.
- `roof_fraction` is rounded up to nine places. The total roof area is exact, and the cells' areas can add up to more by under a square micrometre for each building in each cell.
- People who are left over among cells that tie are spaced evenly through them, row by row from the south-west. Of two cells that tie for one person, the southern or western one wins.
- Broken CSV, a missing column, and residents that are blank or fractional stop the run before anything is written. `4.0` residents are 4.
- A number with an exponent makes an outline unreadable. The heights in a `POLYGON Z` are read like coordinates, or as `nan` with no sign, and then ignored.
- Coordinates are within 100,000 km of zero, and a building has at most a trillion residents, so that the arithmetic fits in 128 bits.
- Once the counted outlines span more than a billion cells, the run names the line, writes nothing and asks for `--window`, since that usually means a stray building. A spike with no width is part of that span. A window is limited only by the PNG format.
- A small map is drawn with up to 32 pixels to a cell's side. With no roofs, the images show one transparent cell.
- In left-out.csv, an id that a spreadsheet would run as a formula gets a `'` in front.
- The results never replace the input file, whether it's named or redirected with `<`. What feeds a pipe can't be known.
- Two runs into one folder take turns.

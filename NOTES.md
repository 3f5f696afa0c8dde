# Notes

## Open questions
- **What do the mappers' files look like?** SPEC.md names no format. The command reads CSV with WKT outlines in metres, as QGIS exports them. It doesn't project longitudes and latitudes.
- **Is an outline that only touches itself "crossing"?** Taken as no, since its area is still clear, and leaving it out would lose its residents.
- **How small is "however small"?** Corners are rounded to the millimetre as they're read. Any roof that has some area after that is counted. One that has none overlaps no cell, so it's listed and left out.

## Rules that must always hold
1. A building's residents are shared out in whole numbers that add up exactly, however small its roof.
2. A cell that the roof doesn't overlap gets none of its residents.
3. A cell's share is less than one person away from its proportion of the roof.
4. A cell is credited with the roof that really lies in it, less any courtyard, and no sliver is missed.
5. An outline that crosses itself is listed, and adds nothing to any cell or total.
6. Every building is either counted or listed. Nobody silently disappears.
7. The scratch space for a roof grows with its outline, and not with the grid or the other roofs.

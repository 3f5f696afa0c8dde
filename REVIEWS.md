# Reviews

## 2027-01-08, at e604604
Two bugs were found, and neither loses a resident or gets an area wrong.

### What was tried
- 72,000 drawn buildings, with parts, courtyards, shared and snapped walls, estimates and eaves, against a separate model in exact fractions. The 14,028 that were counted had the right areas, shares and count of eaves. None that the model found sound was listed.
- 1,200 buildings in twelve zones, against a separate projection. The images and world files of 60 maps, against cells.csv. The 24 given cases. All agreed.
- Odd CSV, WKT, JSON and option values, an export cut off at every byte, one given twice, and one inside another.
- Input through links and pipes, input that's one of the results, and eight runs into one folder at once.
- The limits on coordinates, residents and a feature's size. A million features, a line of 100 MB, and roofs with 10,000 parts or 300,000 corners. The slowest roof, a contrived one, took 8 s.

### Bugs
**1. A map that's too wide can take gigabytes before it's refused.** Run this file with `--utm 37S --cell 0.001`, as someone would who took `--cell` to be in degrees, like the corners:

    id,residents,wkt
    a,4,"POLYGON ((36.78 -1.31,36.7801 -1.31,36.7801 -1.3101,36.78 -1.3101,36.78 -1.31))"
    b,4,"POLYGON ((36.781 -1.311,36.7811 -1.311,36.7811 -1.3111,36.781 -1.3111,36.781 -1.311))"

It should exit 2 in little memory, since README.md says that a map that's too wide "is refused before it takes much memory". It took 7.6 GB and 12 s for these two 11 m homes, and then exited 2 at line 3. The message suggests a stray corner or `--window`, and neither would help.

**2. People aren't spaced evenly among cells that tie.** Run this with `--cell 10`:

    id,residents,wkt
    a,3,"POLYGON ((0 0,30 0,30 20,0 20,0 0))"

All six cells tie. NOTES.md says that people are "spaced evenly through them, row by row from the south-west", so every second cell should get one. The program put them in the first, second and fifth. The error can repeat in each row: with 15 residents in `POLYGON ((0 0,30 0,30 100,0 100,0 0))`, the three columns should get 5 each, and got 5, 10 and 0. Each cell is still within one person of its proportion.

### For the owner to decide
Each of these was tried. None is ruled out, but each could mislead a planner or lose work.

- **A building that has only eaves keeps people on the road, with no warning.** This is the open question in NOTES.md. Six residents in `POLYGON ((8.05 0,10.3 0,10.3 2,8.05 2,8.05 0))`, in 10 m cells, get 6 and 0 with `--eave 3.9`. With the stricter `--eave 4`, they get 5 and 1. With `--cell 1 --eave 2`, nobody can ever move. Both of those runs print `eaves passed over: 0`, though the ticket's count has no such exception.
- **With `--m2-per-person`, counts under a heading that's nearly right are replaced by estimates.** A 16 m2 home with 40 residents got 4, at 4 m2 each, when its column was `resident`, or `residents` and a no-break space. A GeoJSON property `"residents "` is missed too, though CSV allows that space. Only the totals' lines on estimates show it.
- **Every polygon in an export is taken for a roof.** A sports pitch of 111 by 66 m, tagged only `leisure=pitch`, got 1,642 residents at 4.5 m2 each. A building that's in the file twice is counted twice.
- **A mistyped corner within `--max-width` is counted.** A 4 m home with 253404 for 253004 became 816 m2, and got an estimate of 181 residents.
- **A stray building isn't refused on a coarse grid.** In 100 m cells, a home at 0,0 and one in Nairobi are under the billion cells, so the run succeeds with a map that's nearly 10,000 km tall.
- **A ring that's snapped to its own slanted wall can be listed as `crosses itself`,** since only rings that clash get a second look. `POLYGON ((0 0,10 1,10 10,7 10,5.004 0.5004,3 10,0 10,0 0))` only touches itself before it's rounded.
- **A piped input can be overwritten.** `cat map/cells.csv | roof-area - --cell 10 --out map` replaces that file, as NOTES.md warns.

# Reviews

## 2027-01-08, at e604604
Two bugs were found, and neither loses a resident or gets an area wrong.

### What was tried
- 72,000 drawn buildings, with parts, courtyards, shared and snapped walls, estimates and eaves, against a separate model in exact fractions. The 14,028 that were counted had the right areas, shares and count of eaves. None that the model found sound was listed.
- 1,200 buildings in twelve zones, against a separate projection. The images and world files of 60 maps, against cells.csv. The 24 given cases. All agreed.
- Odd CSV, WKT, JSON and option values, an export cut off at every byte, one given twice, and one inside another.
- Input through links and pipes, input that's one of the results, and eight runs into one folder at once.
- The limits on coordinates, residents and a feature's size. A million features, a line of 100 MB, and roofs with 10,000 parts or 300,000 corners. The slowest roof, a contrived one, took 8 s.

### Bugs
**1. A map that's too wide can take gigabytes before it's refused.** Run this file with `--utm 37S --cell 0.001`, as someone would who took `--cell` to be in degrees, like the corners:

    id,residents,wkt
    a,4,"POLYGON ((36.78 -1.31,36.7801 -1.31,36.7801 -1.3101,36.78 -1.3101,36.78 -1.31))"
    b,4,"POLYGON ((36.781 -1.311,36.7811 -1.311,36.7811 -1.3111,36.781 -1.3111,36.781 -1.311))"

It should exit 2 in little memory, since README.md says that a map that's too wide "is refused before it takes much memory". It took 7.6 GB and 12 s for these two 11 m homes, and then exited 2 at line 3. The message suggests a stray corner or `--window`, and neither would help.

**2. People aren't spaced evenly among cells that tie.** Run this with `--cell 10`:

    id,residents,wkt
    a,3,"POLYGON ((0 0,30 0,30 20,0 20,0 0))"

All six cells tie. NOTES.md says that people are "spaced evenly through them, row by row from the south-west", so every second cell should get one. The program put them in the first, second and fifth. The error can repeat in each row: with 15 residents in `POLYGON ((0 0,30 0,30 100,0 100,0 0))`, the three columns should get 5 each, and got 5, 10 and 0. Each cell is still within one person of its proportion.

### For the owner to decide
Each of these was tried. None is ruled out, but each could mislead a planner or lose work.

- **A building that has only eaves keeps people on the road, with no warning.** This is the open question in NOTES.md. Six residents in `POLYGON ((8.05 0,10.3 0,10.3 2,8.05 2,8.05 0))`, in 10 m cells, get 6 and 0 with `--eave 3.9`. With the stricter `--eave 4`, they get 5 and 1. With `--cell 1 --eave 2`, nobody can ever move. Both of those runs print `eaves passed over: 0`, though the ticket's count has no such exception.
- **With `--m2-per-person`, counts under a heading that's nearly right are replaced by estimates.** A 16 m2 home with 40 residents got 4, at 4 m2 each, when its column was `resident`, or `residents` and a no-break space. A GeoJSON property `"residents "` is missed too, though CSV allows that space. Only the totals' lines on estimates show it.
- **Every polygon in an export is taken for a roof.** A sports pitch of 111 by 66 m, tagged only `leisure=pitch`, got 1,642 residents at 4.5 m2 each. A building that's in the file twice is counted twice.
- **A mistyped corner within `--max-width` is counted.** A 4 m home with 253404 for 253004 became 816 m2, and got an estimate of 181 residents.
- **A stray building isn't refused on a coarse grid.** In 100 m cells, a home at 0,0 and one in Nairobi are under the billion cells, so the run succeeds with a map that's nearly 10,000 km tall.
- **A ring that's snapped to its own slanted wall can be listed as `crosses itself`,** since only rings that clash get a second look. `POLYGON ((0 0,10 1,10 10,7 10,5.004 0.5004,3 10,0 10,0 0))` only touches itself before it's rounded.
- **A piped input can be overwritten.** `cat map/cells.csv | roof-area - --cell 10 --out map` replaces that file, as NOTES.md warns.

## 2027-01-08, second review, at 4050729
This looked where the first didn't. It found two small bugs, both in how the input file is opened, and no wrong area or share. They're numbered on from the first review's, which are still open.

### What was tried
- 60,000 drawn rings that meet themselves only at corners or along walls, at many slopes, against a separate search for a way to pull each apart. Just the 44,111 that cross were listed.
- 10,000 terraces at any bearing, against a separate version of README.md's rule for snapped walls. 7,098 were counted once bent. The same buildings were listed, and the total area agreed. Also 35,000 snapped buildings, in metres and in degrees with 6 to 9 places.
- A million homes on three grids, against the program from before `--eave`. Without the option, the files are the same, and the times are within the machine's noise.
- Rare ways to write a number, such as `-.5`, `36.` and `1e-400`. Escaped JSON names, half a surrogate pair, ditto marks, other encodings and line endings, and ids that look like formulas.
- Odd paths for `--out`, and links, pipes and folders where the results go. Signals while reading and saving, a write that fails, and waits of two minutes for the input and for the folder's lock.
- 200,000 columns, an outline on 200,000 lines, a million listed rows, and parts that share 20,000 walls. Each took under 2 s. A square that's traced 20,000 times in one ring took 113 s to list, but README.md warns of contrived outlines.

### Bugs
**3. A file that's redirected with `<` is overwritten if some of it has been read already.** This skips a title line above the header:

    mkdir map
    (echo "Lane survey"; cat examples/lane.csv) > map/cells.csv
    { read title; roof-area - --cell 10 --out map; } < map/cells.csv

It should exit 2 and keep the file, since NOTES.md says that the results never replace the input, "whether it's named or redirected with `<`". It exited 0, and the table of cells replaced the outlines. The same happens to an unread file that's redirected with `<>`. It's rare, since the input has to have a result's name.

**4. An input that's reached through a link is refused, if the link is inside the `--out` folder and leads out of it.**

    mkdir ward && cd ward
    ln -s ../examples data
    roof-area data/lane.csv --cell 10 --out .

It should map the lane, as it does with `--out map`. The file is readable, no result would replace it, and a plain file in that place is accepted. It exited 2 with `"data/lane.csv": access is denied`, and advice to change package.stet, which a planner doesn't have. A link to the file itself is refused too.

### For the owner to decide
Each of these was tried, and none is ruled out.

- **The 2 mm for snapped walls is too little for OpenStreetMap.** It keeps degrees to seven places, which is about 11 mm. Of 1,000 homes with a lean-to snapped to a slanted wall, 520 were listed at seven places, and none at eight. Of 1,000 terraces of six staggered parts, 966 were, against 17. With `--utm 37S`, this home is listed, though it's counted if the courtyard's first and last latitude is `-1.30999703`, just on the wall: `POLYGON ((36.78 -1.31,36.7801 -1.3099901,36.7801 -1.3101,36.78 -1.3101,36.78 -1.31),(36.78003 -1.3099970,36.78002 -1.31003,36.78004 -1.31003,36.78003 -1.3099970))`.
- **Rounding adds up along a row of like homes,** since each is rounded alone, and the same way. 25 homes of 3 people, each cut in half by one grid line, put 50 people in the western cell and 25 in the eastern, under 200 m2 of roof each. 50 homes of one person, each 55% in the western cell, gave 50 and 0.
- **A `--window` that misses every roof gives blank images, with no warning.** That's what comes of giving it in degrees, like the corners: `--utm 37S --window 36.78,-1.32,36.79,-1.31` exits 0.
- **A mistyped `--window` can take much of the disk.** With a digit lost, `--cell 1 --window 250000,985000,260000,9860000` wrote 1.2 GB of images for one home.
- **An export's `crs` is ignored, even if it names another datum.** One that says `EPSG::4210`, which is Kenya's older Arc 1960, got the cells that it gets as WGS 84, with no warning. Its homes would be misplaced.

# Reviews

## 2027-01-08, at c98399f (after `--show`)
I found one small bug, in the picture. I found no wrong figure, broken driving rule, panic or hang.

### Bug: a chosen site with a long name loses its name and figure on the "each site alone" chart
- **Input.** In examples/mill-hill.json, rename Gate to
  `Lay-by opposite the old sawmill, below the gate`. Run it with no options, so that the site is part
  of the best, or with `--show` and that name alone.
- **Right answer.** "Hours saved a year by each site alone" names the site and gives its 244.1 h, as
  it does for Gate. NOTES.md lets a name be left out only from a crowded chart, and only if the site
  wasn't chosen or too many were asked about. Here there are three sites, and this one is chosen.
- **What it did.** The chart has "Barn: 452.0 h", "Ford: 521.1 h" and a green dot with no name or
  figure. The exit code is 0. Each site of both examples went the same way when I asked about it
  under a longer name, starting at between 44 and 54 characters.

### For the owner to decide
1. **The report doesn't say that an asked arrangement makes a period worse.** Add the inbound site
   Foot at 80 m to mill-hill.json, and give `--show Barn --show Foot`. It says "It saves 425.9 h a
   year", but Evening loses 26.2 h, which shows only in its table row and the periods' chart. The
   ticket asks for no more. Should it get an "It's worse" line, as the best does?
2. **An asked arrangement can beat "Best tried".** On mill-hill.json, asking about all three sites
   gives 997.1 h, under a best of 765.2 h. This is the open question in NOTES.md.
3. **A short `minutes` understates the year, without warning.** NOTES.md says that each day starts
   with an empty road, but README.md's limits don't. With larch-pass.json's traffic as one period of
   1,000 hours, and 80 hours simulated in all, the present road loses 3206.5 h a year at 5 minutes a
   day, 3755.9 h at 15, 4075.3 h at 60 and 4123.0 h at 240.
4. **The ranking chart shrinks long names without limit.** Two names of about 30 characters are set
   at 6.3 px in a picture 1,600 px wide, and three at 4.1 px. A meeting couldn't read either.
5. **One refusal comes after a write.** `ROAD log.csv --events log.csv` exits 2 with "--events needs
   a file of its own", but has already replaced an existing log.csv with the picture.
6. **Other names for standard output spoil the picture.** /dev/stdout works, as README.md says. With
   a link to it, or /proc/self/fd/1, the report follows the SVG, which then isn't valid XML.

The limits that README.md lists were settled by the owner in the ticket on periods, so they aren't
asked again.

### What I tried
- **Driving.** 3,900 random descriptions through the built program, with every candidate asked about.
  They had limits of 5 to 200 km/h, 1 m hairpins, 50% grades, and pullouts that touched each other or
  an end. From each CSV I checked the drivers, the order, the sight for each pass, the pullouts'
  spaces and that everyone finished. In a scratch copy, the tests' observer and their check for
  vehicles drawn on top of each other passed on 600 such roads.
- **Figures.** For 300 random years, I worked out the "You asked about" line and the periods' chart
  from the CSV in exact fractions. All matched, including 100 years with an exact half to round.
  Reordering `--show` changed no output, and driving on the left didn't change the report. Cutting
  each section into 100 changed neither the verdict nor the present road's figures.
- **Text and files.** Names with markup, control characters, formulas, " + ", Japanese and 3,000
  characters. A description that's cut short, doubled or piped in, or has a repeated key or a byte
  order mark. Outputs that link to the description, or go to a full disk or a missing folder.
- **Size.** With `-n 1`: 10,000 minutes, 10,000 days, 365 full days, a 1,000 km section and 14,400
  vehicles an hour. The slowest took 36 s. With 40 candidates, the search missed no better pair.
- **The picture.** I looked at three in Chromium, each paused partway through.

## 2027-01-08, at 458df04 (a second look at the same code)
I found three small bugs, all in how the picture names sites. I found no wrong figure, panic or hang.
The first two need no long name, unlike the bug above, which is still open.

### Bug 1: a site of the best arrangement goes unnamed, while those that lost are named
- **Input.** Add three outbound sites to examples/mill-hill.json: Chapel at 1000 m, Quarry gate at
  1100 m and Viewpoint at 1400 m. Run it with no options. The best is Gate + Viewpoint.
- **Right answer.** "Hours saved a year by each site alone" has "Gate: 244.1 h". NOTES.md lets a
  crowded chart leave out only sites that weren't chosen, or some that were asked about. There's room:
  with `--show Gate --show Viewpoint`, the same chart names all six.
- **What it did.** It names the other five, four of which weren't chosen. Gate is a bare green dot,
  right under the words "Viewpoint: 524.1 h", so it seems to save over twice what it does.

### Bug 2: a site near an end of the road goes unnamed on a chart that isn't crowded
- **Input.** In examples/larch-pass.json, keep only Chapel and Viewpoint, and move Viewpoint to 3650 m.
- **Right answer.** "Time saved per trip by each site alone" names both, as it does with Viewpoint at
  3600 m. NOTES.md leaves names out only from a crowded chart, and these two sites are 2 km apart.
- **What it did.** It has "Chapel: 9.1 s", and a grey dot with no name or figure. Of 183 random layouts
  of two or three sites with short names, on the examples' roads, 16 lost a name from this chart.

### Bug 3: the ranking chart's bars cover the ends of names in capitals
- **Input.** In examples/mill-hill.json, rename Barn, Ford and Gate to `WOODMAN'S BARN`,
  `MEADOW CROSSING` and `COMMON GATE`. Open the picture in Chromium.
- **Right answer.** Each row of "best of 6 arrangements" shows its sites' whole names, in smaller type
  if need be. Nothing else says which arrangement a bar is for.
- **What it did.** The first three rows run under their bars. The winner reads
  "MEADOW CROSSING + COMMON G", and the runner-up "WOODMAN'S BARN + MEADOW CROSS". With Barn as
  `MEADOW CROSSING SOUTH`, that name also runs off the edge of both maps.

### For the owner to decide
These are in addition to the six above.
1. **The picture can replace another description.** In a folder with two descriptions, such as
   examples/, `tmp/main *.json` takes the second as the picture, overwrites it with SVG and prints the
   usual report. Should a picture whose name ends in .json be refused?
2. **Accented names in the CSV may be garbled in Excel.** With a site called Mühle, the file is UTF-8
   with no byte order mark. `stet doc csv.Writer.for_people` says that Excel needs one, though it could
   trip up a script. I had no Excel to try.
3. **A right-to-left name splits a figure from its unit.** With Hebrew names in mill-hill.json, the
   "each site alone" chart has 521.1 to the left of the name, and "h" to the right of it.

### What I tried
- **The film, in a browser.** I stepped 14 pictures through their whole loops in Chromium, and compared
  2,386 views with the CSV: how many vehicles were on the map, and whether the banner said that the
  followed one had pulled aside or arrived. All matched.
- **One road described in two ways.** On 198 random years, some with the largest and smallest seeds, a
  site marked `exists` gave the same events as asking about it. Reversing the sites and the periods
  changed no figure in the ranking, and each period's rows matched a run of that period alone.
- **The search.** With `-n 3` and 12 candidates, it missed no better three in six layouts, to 0.1 s.
- **What's only tested in the driving.** On an open road, at limits of 40 to 130 km/h, cars lost at most
  5.1 s a trip among slow vehicles. In the examples, 293 of 294 stops let somebody by.
- **Labels.** 900 random layouts of 2 to 15 sites, and 120 more on Mill Hill. In the 900, the right-hand
  map always named the best's sites and both ends.
- **Options and files.** Names with a comma, a leading dash, U+FFFF, half a surrogate pair or only a
  zero-width space. `-`, a folder, an empty path and a dangling link as files, and a description
  redirected from the file that's named as the picture.
- **Size.** A 20 km road with 15 candidates and 260 vehicles an hour each way took 128 s. With `-n 1` it
  took 31 s, or 62 s when cut into 2,048 sections, or 261 s with 1,292 vehicles an hour each way.

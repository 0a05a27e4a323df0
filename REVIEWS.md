# Reviews

## 2027-01-08, at c98399f (after `--show`)
I found one small bug, in the picture. I found no wrong figure, broken driving rule, panic or hang.

### Bug: a chosen site with a long name loses its name and figure on the "each site alone" chart
- **Input.** In examples/mill-hill.json, rename Gate to
  `Lay-by opposite the old sawmill, below the gate`. Run it with no options, so that the site is part
  of the best, or with `--show` and that name alone.
- **Right answer.** "Hours saved a year by each site alone" names the site and gives its 244.1 h, as
  it does for Gate. NOTES.md lets a name be left out only from a crowded chart, and only if the site
  wasn't chosen or too many were asked about. Here there are three sites, and this one is chosen.
- **What it did.** The chart has "Barn: 452.0 h", "Ford: 521.1 h" and a green dot with no name or
  figure. The exit code is 0. Each site of both examples went the same way when I asked about it
  under a longer name, starting at between 44 and 54 characters.

### For the owner to decide
1. **The report doesn't say that an asked arrangement makes a period worse.** Add the inbound site
   Foot at 80 m to mill-hill.json, and give `--show Barn --show Foot`. It says "It saves 425.9 h a
   year", but Evening loses 26.2 h, which shows only in its table row and the periods' chart. The
   ticket asks for no more. Should it get an "It's worse" line, as the best does?
2. **An asked arrangement can beat "Best tried".** On mill-hill.json, asking about all three sites
   gives 997.1 h, under a best of 765.2 h. This is the open question in NOTES.md.
3. **A short `minutes` understates the year, without warning.** NOTES.md says that each day starts
   with an empty road, but README.md's limits don't. With larch-pass.json's traffic as one period of
   1,000 hours, and 80 hours simulated in all, the present road loses 3206.5 h a year at 5 minutes a
   day, 3755.9 h at 15, 4075.3 h at 60 and 4123.0 h at 240.
4. **The ranking chart shrinks long names without limit.** Two names of about 30 characters are set
   at 6.3 px in a picture 1,600 px wide, and three at 4.1 px. A meeting couldn't read either.
5. **One refusal comes after a write.** `ROAD log.csv --events log.csv` exits 2 with "--events needs
   a file of its own", but has already replaced an existing log.csv with the picture.
6. **Other names for standard output spoil the picture.** /dev/stdout works, as README.md says. With
   a link to it, or /proc/self/fd/1, the report follows the SVG, which then isn't valid XML.

The limits that README.md lists were settled by the owner in the ticket on periods, so they aren't
asked again.

### What I tried
- **Driving.** 3,900 random descriptions through the built program, with every candidate asked about.
  They had limits of 5 to 200 km/h, 1 m hairpins, 50% grades, and pullouts that touched each other or
  an end. From each CSV I checked the drivers, the order, the sight for each pass, the pullouts'
  spaces and that everyone finished. In a scratch copy, the tests' observer and their check for
  vehicles drawn on top of each other passed on 600 such roads.
- **Figures.** For 300 random years, I worked out the "You asked about" line and the periods' chart
  from the CSV in exact fractions. All matched, including 100 years with an exact half to round.
  Reordering `--show` changed no output, and driving on the left didn't change the report. Cutting
  each section into 100 changed neither the verdict nor the present road's figures.
- **Text and files.** Names with markup, control characters, formulas, " + ", Japanese and 3,000
  characters. A description that's cut short, doubled or piped in, or has a repeated key or a byte
  order mark. Outputs that link to the description, or go to a full disk or a missing folder.
- **Size.** With `-n 1`: 10,000 minutes, 10,000 days, 365 full days, a 1,000 km section and 14,400
  vehicles an hour. The slowest took 36 s. With 40 candidates, the search missed no better pair.
- **The picture.** I looked at three in Chromium, each paused partway through.

# Reviews

## 2027-01-09, after "Name one walk for a whole plot or a whole year"

### What was tried
- 4,000 drawn farms of 12 small plots, with careless findings, held sheets and all three kinds of
  walk line. None crashed, lost a row, broke a pin or took a walk other than its closest line's.
  Shuffling the walks file changed nothing, and nor did blanking 17,921 `same` words that follow a
  pinned mark. So the ticket's three rules held.
- Farms with a known history, mostly of one variety under a plot's line, checked against the truth.
- Files that are cut short, empty, piped, given twice or not UTF-8, with a byte-order mark, CRLF or
  odd numbers. The program's own withheld.csv as a sheet. An output folder that's full, or a link.
- Ten years of a 4,900-tree plot took 6 to 14 s, or 96 s with a fifth of its trees dead and skipped.
  test/large.py on 762,000 rows took 132 s for its two runs.

### Bugs
**1. Later years can outvote clear girths, so that trees get their neighbors' harvests.** Plot E is
one row of ten positions, all variety A and planted in 1995, but for a gap at position 9. The walks
file has `E,,top-left-rows-straight`. Each sheet is numbered from 1 with no number left out, and its
rows have variety A, 5 pods, no status and these girths:

    2010: 44 34 52 48 46 41 36 58 31
    2011: 46 36 53 47 42 38 60 4 32
    2012: 47 38 54 49 44 39 61 7 34
    2013: 48 56 50 46 40 62 10

In truth, the tree at position 4 died after 2010, the gap was planted, and every other grown tree
gained 1 or 2 cm a year. The right answer is that, or to withhold the rows in doubt, as a row needs
odds of 20 to 1 (NOTES.md). The program puts 15 rows one position to the left, and withholds none:

    position        4   5   6   7   8   9
    2010           48  46  41  36  58   -
    2011, truth     -  47  42  38  60   4
    2011, placed   47  42  38  60   4   -     and likewise in 2012 and 2013

So `E-r1-p7` grows from 36 to 60 cm in a year, three trees shrink, and the living `E-r1-p8` is
`replaced` by a sure `thinner_trunk`. Nothing is `unconfirmed`. Without the 2013 sheet, it misplaces
no row and finds the `filled_gap`. A line for each sheet gives the same wrong records.

Of 1,000 drawn plots of 48 positions, with one variety, a few gaps and six years of skipped dead
trees, 8 had a tree whose girth jumped like that, by 4.5 cm down or 7.5 cm up at least. None did
with mixed varieties, or with no gap on the map.

**2. A second `--findings` or `--walks` silently drops the first.** In example/checking, put the
first finding in f1.csv and the other two in f2.csv, each with the header, and run:

    tree-histories --map map.csv --findings f1.csv --findings f2.csv --out two sheets.csv

It should use both files, or exit 2 for a wrong option. Rule 11 has every finding reported, and
README.md says to give them all to every run. It exits 0 with `findings: 2 used + 0 refused + 0 on
held sheets = 2`. The finding in f1.csv is reported nowhere, and its row is still `unclear_tree`.

Likewise in example/, with `River,,top-right-rows-straight` in one walks file and
`,2019,top-left-rows-straight` in a second, River 2019 is placed as `top-left-rows-straight`, against
rule 12. The first file needn't even exist.

**3. One true pin can make a guess overrule a known walk, and mirror a plot.** East is one row of
nine positions, with gaps at 1 and 2, and variety A of 1995 at the rest. Both gaps have been planted,
and the last two trees have died. The walks file has `,2019,top-left-rows-straight`, and both years
were walked that way:

    2018: 20 30 40 50 60 70 80 dead dead
    2019: 21 31 41 51 61 71 81 dead dead

With no findings, both sheets are rightly `top-left-rows-straight`. Now add the true finding
`East,2018,5,1,5,`, which suits a walk from either end. The walks should stay as they were, since a
known walk settles the other years. Instead 2018 is placed as `top-right-rows-straight`, with six of
its seven harvests on the wrong tree, and 2019, whose walk is known, is held as `no_pattern`.

### For the owner to decide
These follow README.md or NOTES.md, or aren't ruled out by them, but could hurt. Each was seen.
- **Should a `dead` row that's pinned on a held sheet end its tree?** Today it doesn't. With no girths,
  the next year's row there goes to the dead tree, with `same`, or even without if that tree has no
  harvest yet. The ticket says that `same` never overrules a pinned mark. NOTES.md asks this too.
- **Should a plot's only usable sheet count as a census, however short?** One row with the wrong
  plot, in a plot with no other sheet, skips 22 of its 24 trees. So does one row dated 2061, if the
  plot's only real sheet has a repeated number. They're all `missing`, though rule 7 reads otherwise.
- **Should a plot's line be doubted for the one year that disagrees?** If the first of six years was
  really walked another way, that sheet is placed by the plot's line, and the five good ones are held
  as `no_pattern`. So the sheet that needs its own line is the only one that looks fine.
- **Should a stray `replanted` row put a whole plot in doubt?** One that's dated 2002, before sheets
  of 2019 and 2020, is held as `too_few_rows`. Yet all 24 map trees are `replaced` by `unconfirmed`
  ones. And where a held sheet's only mark is pinned, it still puts the other positions in doubt.
- **Should a short sheet that's all pinned be placed under its plot's line?** It stays `too_few_rows`.
  NOTES.md asks this too.
- **Should a cell be allowed to span lines?** In a file that's typed by hand, a ditto mark (`"`) in a
  notes column on two lines running is one quoted cell. The second row vanishes, even from the totals.
- **Should `missing` and `thinner_trunk` be as sure as they are?** A sheet that has lost its last 4
  rows of 10 made two living trees `missing`, and 50, 51, 5.2 cm is a sure replacement. README.md
  warns of both.

## 2027-01-09, a second review of the same code

This looked where the review above didn't. Its three bugs and its questions are still open.

### What was tried
- About 38,000 drawn plots with a known history, in some 70 kinds: young trees, blocks planted
  later, ragged and staggered maps, censuses years apart, blank cells, and other ways of numbering.
  None crashed. On 2,400 of them, mirroring the map never changed a harvest's tree.
- One recorder's slip to a plot: rows swapped, doubled, reversed, lost or written last, a variety
  spelled another way, girths in millimeters, and another plot's sheet.
- 40,000 true histories of one dated position, with blanks, marks and held years. No seedling
  inherited a harvest across a mark or a fall in girth.
- Bare CRs, stray quotes, NULs and joined files are all refused, with their line. Odd file names
  work, and of six runs at once into one folder, just one saves.

### Bugs
**1. Where the map has no planting year, a measured seedling inherits the old tree's harvests.** The
map is `E,1,1,A,` with `planted` blank, which is allowed. Girths were only taken from 2019:

    plot,year,number,variety,girth_cm,pods,status
    E,2010,1,A,,40,
    ...                  and the same for each year to 2018
    E,2019,1,A,3,0,
    E,2020,1,A,6,0,

A tree that bore pods in 2010 isn't 3 cm around in 2019, so that row has to start a new tree
(SPEC.md, rule 3). It does with `planted` as any year from 1900 to 2010: it's a `thinner_trunk`, and
the rows before it are `unclear_tree`. Nor is this README.md's replacement that leaves no sign, as
it's measured, and the tree before it was no seedling.

The program writes one tree, `E-r1-p1`, `standing`, with all 11 rows and 360 pods. Nothing is
withheld or `unconfirmed`. On 200 drawn plots with no marks, and no girths until the ninth year, all
485 trunks under 8 cm in that year went to the tree of the first year. With `planted` filled in,
none did.

**2. A year that's been dragged down a spreadsheet's column takes six minutes, where the right
sheets take 0.04 s.** Plot E is 30 by 30, planted in 1995, with varieties A to D and girths of 25 to
60 cm at random. Each of 2010 to 2013 lists all 900 trees, `top-left-rows-straight`, 1 cm thicker
than the year before. But the last sheet's years run 2013, 2014, 2015 and so on to 2912, as a
spreadsheet fills them.

That's 3,600 rows, and should take seconds: README.md gives two minutes for 760,000. A release build
took 369 s. A drawn plot of 400 trees took 18 s. The records are spoiled too, as the first question
below says.

### For the owner to decide
These follow README.md or NOTES.md, or aren't ruled out by them, but could hurt. Each was seen.
- **Should one-row sheets set a plot's usual count, by outnumbering the real ones?** In bug 2, none
  of the 900 is `too_few_rows`, and 899 are `placed`. So 898 of the 900 living trees are `missing`,
  and gaps.csv has 636,393 lines. README.md warns of a plot where most sheets are short, but rule 7
  reads otherwise.
- **Should one gap be enough to settle a young plot?** NOTES.md says that it takes two. One does, if
  a census comes the year after planting. Take one row with a gap at position 1, and variety A of
  2018 at 2 to 6. The gap was planted and the last tree died, so from the left 2019 reads `2 4 5 6 7
  dead` and 2020 `4 7 8 9 10 dead`. Both are placed as `top-right-rows-straight`, with leads of 71
  and 51, and every harvest is on the wrong tree. If the map says 2017, both are held back.
- **Should a slip on the first sheet outrank all the later ones?** Take three rows of five, of
  varieties A, B and C, with girths 30 45 60 35 50, 65 40 55 32 47 and 62 37 52 67 42 that gain 1 cm
  a year. The true walk, `top-left-rows-straight`, is given for each of four years. In the first,
  the recorder missed the second tree and wrote it last. That sheet is placed whole, with 14 of its
  15 rows on the wrong tree, and the three good ones are held as `no_pattern`. In any later year,
  the same slip only holds back its own sheet. With one variety to a row, later years can also
  follow the shift: one doubled row on a first sheet misplaced 107 of a drawn plot's 223 rows.
- **Should a first girth that's too thick for the map's year be doubted?** For a tree of 2018, 45,
  7.6 and 10.8 cm from 2019 is a sure `thinner_trunk`, though no tree of one year is 45 cm around.
  So a first sheet in millimeters can split a young plot's trees in two, with none `unconfirmed`.
- **Should `--out .` work in an empty folder?** It exits 3 with "the path or the operation is
  invalid", though README.md allows an empty folder.

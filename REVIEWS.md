# Reviews

## 2027-01-09, after "Name one walk for a whole plot or a whole year"

### What was tried
- 4,000 drawn farms of 12 small plots, with careless findings, held sheets and all three kinds of
  walk line. None crashed, lost a row, broke a pin or took a walk other than its closest line's.
  Shuffling the walks file changed nothing, and nor did blanking 17,921 `same` words that follow a
  pinned mark. So the ticket's three rules held.
- Farms with a known history, mostly of one variety under a plot's line, checked against the truth.
- Files that are cut short, empty, piped, given twice or not UTF-8, with a byte-order mark, CRLF or
  odd numbers. The program's own withheld.csv as a sheet. An output folder that's full, or a link.
- Ten years of a 4,900-tree plot took 6 to 14 s, or 96 s with a fifth of its trees dead and skipped.
  test/large.py on 762,000 rows took 132 s for its two runs.

### Bugs
**1. Later years can outvote clear girths, so that trees get their neighbors' harvests.** Plot E is
one row of ten positions, all variety A and planted in 1995, but for a gap at position 9. The walks
file has `E,,top-left-rows-straight`. Each sheet is numbered from 1 with no number left out, and its
rows have variety A, 5 pods, no status and these girths:

    2010: 44 34 52 48 46 41 36 58 31
    2011: 46 36 53 47 42 38 60 4 32
    2012: 47 38 54 49 44 39 61 7 34
    2013: 48 56 50 46 40 62 10

In truth, the tree at position 4 died after 2010, the gap was planted, and every other grown tree
gained 1 or 2 cm a year. The right answer is that, or to withhold the rows in doubt, as a row needs
odds of 20 to 1 (NOTES.md). The program puts 15 rows one position to the left, and withholds none:

    position        4   5   6   7   8   9
    2010           48  46  41  36  58   -
    2011, truth     -  47  42  38  60   4
    2011, placed   47  42  38  60   4   -     and likewise in 2012 and 2013

So `E-r1-p7` grows from 36 to 60 cm in a year, three trees shrink, and the living `E-r1-p8` is
`replaced` by a sure `thinner_trunk`. Nothing is `unconfirmed`. Without the 2013 sheet, it misplaces
no row and finds the `filled_gap`. A line for each sheet gives the same wrong records.

Of 1,000 drawn plots of 48 positions, with one variety, a few gaps and six years of skipped dead
trees, 8 had a tree whose girth jumped like that, by 4.5 cm down or 7.5 cm up at least. None did
with mixed varieties, or with no gap on the map.

**2. A second `--findings` or `--walks` silently drops the first.** In example/checking, put the
first finding in f1.csv and the other two in f2.csv, each with the header, and run:

    tree-histories --map map.csv --findings f1.csv --findings f2.csv --out two sheets.csv

It should use both files, or exit 2 for a wrong option. Rule 11 has every finding reported, and
README.md says to give them all to every run. It exits 0 with `findings: 2 used + 0 refused + 0 on
held sheets = 2`. The finding in f1.csv is reported nowhere, and its row is still `unclear_tree`.

Likewise in example/, with `River,,top-right-rows-straight` in one walks file and
`,2019,top-left-rows-straight` in a second, River 2019 is placed as `top-left-rows-straight`, against
rule 12. The first file needn't even exist.

**3. One true pin can make a guess overrule a known walk, and mirror a plot.** East is one row of
nine positions, with gaps at 1 and 2, and variety A of 1995 at the rest. Both gaps have been planted,
and the last two trees have died. The walks file has `,2019,top-left-rows-straight`, and both years
were walked that way:

    2018: 20 30 40 50 60 70 80 dead dead
    2019: 21 31 41 51 61 71 81 dead dead

With no findings, both sheets are rightly `top-left-rows-straight`. Now add the true finding
`East,2018,5,1,5,`, which suits a walk from either end. The walks should stay as they were, since a
known walk settles the other years. Instead 2018 is placed as `top-right-rows-straight`, with six of
its seven harvests on the wrong tree, and 2019, whose walk is known, is held as `no_pattern`.

### For the owner to decide
These follow README.md or NOTES.md, or aren't ruled out by them, but could hurt. Each was seen.
- **Should a `dead` row that's pinned on a held sheet end its tree?** Today it doesn't. With no girths,
  the next year's row there goes to the dead tree, with `same`, or even without if that tree has no
  harvest yet. The ticket says that `same` never overrules a pinned mark. NOTES.md asks this too.
- **Should a plot's only usable sheet count as a census, however short?** One row with the wrong
  plot, in a plot with no other sheet, skips 22 of its 24 trees. So does one row dated 2061, if the
  plot's only real sheet has a repeated number. They're all `missing`, though rule 7 reads otherwise.
- **Should a plot's line be doubted for the one year that disagrees?** If the first of six years was
  really walked another way, that sheet is placed by the plot's line, and the five good ones are held
  as `no_pattern`. So the sheet that needs its own line is the only one that looks fine.
- **Should a stray `replanted` row put a whole plot in doubt?** One that's dated 2002, before sheets
  of 2019 and 2020, is held as `too_few_rows`. Yet all 24 map trees are `replaced` by `unconfirmed`
  ones. And where a held sheet's only mark is pinned, it still puts the other positions in doubt.
- **Should a short sheet that's all pinned be placed under its plot's line?** It stays `too_few_rows`.
  NOTES.md asks this too.
- **Should a cell be allowed to span lines?** In a file that's typed by hand, a ditto mark (`"`) in a
  notes column on two lines running is one quoted cell. The second row vanishes, even from the totals.
- **Should `missing` and `thinner_trunk` be as sure as they are?** A sheet that has lost its last 4
  rows of 10 made two living trees `missing`, and 50, 51, 5.2 cm is a sure replacement. README.md
  warns of both.

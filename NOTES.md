# Notes

## Open questions about the spec
None.

## Rules that must always hold
1. No tree receives two rows from the same census.
2. Pod counts in placed and withheld rows add up to the source total.
3. A replacement seedling always gets a new identity, even if its mark was withheld, and never
   inherits the harvests of the tree before it. A row that a person calls `same` is no seedling, but
   no finding overrules a mark or the tape:
   - No tree has harvests from both sides of a placed `dead`, `replanted` or `new` row.
   - After a `replanted` or `new` row that's pinned to a position on a held sheet, `same` there
     counts as blank for any tree from before that mark.
   - No tree takes a girth that's under three quarters of an earlier one or, if it has none, too
     thin for the years that it's known to have stood.
4. A trunk too thick to be a seedling is never reported as a sure replacement on its girth alone.
5. A sheet that fits two walking patterns about equally well is held back, and no row is placed
   where a snake's other way would fit about as well and put it elsewhere. Only the layouts that
   keep a sheet's pins count, and a sheet with every row pinned needs no walk.
6. No sheet is placed by a walk other than the one that its closest line gives: its own, else its
   plot's, else its year's. The order of those lines never changes the records.
7. A pinned row is never placed anywhere but at its pin.
8. A sheet that's too short to be a census never makes a tree `missing`. Only its own line in the
   walks file can say that a short sheet is a whole census.
9. A sheet doesn't outrank other years just by coming first, and later years don't outvote clear
   girths just by agreeing with each other.
10. No file that the command line names is silently ignored, and every finding is reported exactly
    once, with what really became of it.
11. A run writes all of its records or none, and never overwrites a file.

## Other rules
These are the ones that neither SPEC.md nor README.md gives.

### Reading and writing
- The first mistake in any file stops the run. A line of the walks file is checked for mistakes even
  if it covers no sheet, and a line with nothing in any cell is no mistake.
- Names of plots and varieties match whatever their case. Ids use the map's first spelling.
- Girths are kept to the millimeter. One that comes to 0 is a blank, and is written out as one.
- A blank pod count stays blank, and adds nothing to a total.
- findings.csv has the cells as they were typed, without the spaces around them.

### Choosing a walk
- The growth and error rates are the estimates for cocoa in src/trunks.stet and src/evidence.stet.
- Recorders walk only the positions that the map lists. A `dead` or `gap` row is a row, so a snake
  always turns at its line.
- Each way of a walk is judged by its best layout of the rows. It's no rival if the best one passes
  those positions in the same order.
- Two gaps are enough to settle a walk, and so is one in the year after the plot was planted. But if
  a gap on the map has a tree when it's first seen, the plot's sheets are held back, unless one has
  a known walk or would be placed if every gap had been planted.
- Sheets with a known walk or a pin are fitted first, and the others to them. A known walk doesn't
  force in the rows that don't fit it.
- A short sheet with every row pinned is placed if it has its own line in the walks file, though it
  ignores that line's walk.
- If a plot's sheets keep changing each other's fit, any whose walk doesn't stand against the
  finished records is held back. If it would now take another walk or way, or a snake's other way
  now disputes a placed row, it's `two_patterns` with no rival.
- Another fit of a plot keeps the pins, and the walk of each sheet that's placed. Where two fits
  differ, each sheet that one of them has out of step costs it 30 points, or less if the stretch is
  under a quarter of the longest there. The map's varieties only break a tie.

### Placing a row
- Numbers that a sheet leaves out are taken as skipped positions, unless the trees say otherwise.
- A row is placed if its position is 20 times likelier than any other, both layout by layout and
  over all of the chosen way's layouts. It needs 1,000 times if its variety or girth contradicts
  that position, or if a snake's less likely way reaches the other position more easily than its
  likelier. That way disputes nothing if it takes the rows in the same order, by supposing a row on
  an empty line.
- A pinned row that contradicts its position is placed, but counts against the others. So its
  neighbors can be `out_of_step`, and the sheet `no_pattern` unless all are pinned.
- A gap is in doubt beside a row that's withheld as `out_of_step`, but not beside a pinned one.
- Rows get their positions before their trees, so neither `same` nor `odd_girth` moves any row.

### Where a tree starts and ends
- The map's tree is taken to be planted before that year's census, and so before any mark of that
  year. Earlier rows are another tree's.
- Every `replanted` row starts a new tree, even in two years running. With `new`, it's `checked`.
- A `dead` or `gap` row ends the tree, even if a thick trunk is found there later. If the row has
  pods, it's judged like any other harvest, and is its tree's last.
- A skipped tree is `missing`, and not `dead`. `standing` only means that no placed sheet says
  otherwise, so read it with `last_seen`, which is the planting year for a tree with no rows.
- A new tree is `unconfirmed` if it follows a skipped or withheld year, a lasting change of variety
  or a thinner girth, and its trunk is unmeasured or thin enough for a seedling.
- A blank girth or variety is judged by the next that's written. If that's a sign of a replacement
  which could have come before or after the row, the row is withheld as `unclear_tree`.
- If several censuses have withheld marks before a tree's first harvest, the first one counts. They
  also put a `marked` or `checked` tree in doubt, if its own row was withheld and it has no harvest.
  A row that's `marked`, `thinner_trunk` or `unclear_tree` is so whatever marks were withheld.

### Varieties and findings
- A tree's variety in trees.csv is the map's, or else the first that was written. harvests.csv has
  each row's own. The tree also goes by that of each of its `same` rows, unless the word counts as
  blank.
- A change of variety is a slip if the old one is back at its next mention, with no drop in girth
  between them that looks like another tree.
- `same` doesn't settle the rows before it. A blank row that was `unclear_tree` needs its own finding.
- A `dead` or `gap` row that's pinned on a held sheet doesn't stop a later `same`.
- A finding that's blank or `new` is `used` even if its row is then withheld at its pin.

### Odd girths
- The measures before a girth are those that its tree was given. The measures after it are those
  that were written, even if one turns out to be a slip between two that agree. But such a slip is
  passed over in judging a blank cell or an impossible rise.
- A tree's first girth is the slip behind an impossible drop only if no other is that thick. If
  either end could be the slip, it's the last where the first two measures agree, and else the first.
- A girth is a tree's last even if an unmarked seedling follows it. Of 50, 51, 25.2 and 4 cm, the 25.2
  is withheld, and the 4 is a `thinner_trunk`.
- If the slip behind an impossible drop is on a `dead` or `replanted` row, the row is withheld, but
  its mark ends the tree or starts a `marked` one. Its variety doesn't count.
- Later measures don't overrule a drop to a seedling's size, unless it's one slip between two that
  agree. So 50, 5.1, 5.2, 53 and 54 cm is a `thinner_trunk`.
- A tree is judged by its age even if it only has no girth because its first was withheld. So 50, 12
  and 15 cm for a tree of twenty years is an `odd_girth` and then a `thinner_trunk`.
- An undated tree's first row counts toward its age even if it's withheld as `unclear_tree` or
  `odd_girth`. A row of a held sheet doesn't, even if it's pinned.

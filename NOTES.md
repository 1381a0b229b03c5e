# Notes

## Open questions about the spec
None.

## Rules that must always hold
1. No tree receives two rows from the same census.
2. Pod counts in placed and withheld rows add up to the source total.
3. A replacement seedling always gets a new identity, even if its mark was withheld, and never
   inherits the harvests of the tree before it. A row that a person calls `same` is no seedling,
   unless a placed mark or the tape says so, or rule 14 makes the word a blank.
4. A sheet that fits two walking patterns about equally well is held back, and never guessed at.
   Here and in rule 8, only the layouts that keep its pins count, and pinning every row needs none.
5. A run writes all of its records or none, and never overwrites a file.
6. A trunk too thick to be a seedling is never reported as a sure replacement on its girth alone.
7. A sheet that's too short to be a census never makes a tree `missing`. Only its own line in the
   walks file can say that a short sheet is a whole census.
8. No row is placed where a snake's other way would fit about as well and put it elsewhere.
9. A pinned row is never placed anywhere but at its pin.
10. No finding gives a tree harvests from both sides of a placed `dead`, `replanted` or `new` row,
    or a girth under three quarters of an earlier one.
11. Every finding is reported exactly once, with what really became of it.
12. No sheet is placed by a walk other than the one that its closest line gives: its own, else its
    plot's, else its year's.
13. The order of the lines in the walks file never changes the records.
14. `same` never overrules a mark that's pinned to its position. After a `replanted` or `new` row
    that's pinned there on a held sheet, it counts as blank for any tree from before that mark.
15. No file that the command line names is silently ignored.
16. An unmeasured tree never takes a girth that's too thin for the years that it's known to have
    stood.
17. A sheet doesn't outrank other years just by coming first, and later years don't outvote clear
    girths just by agreeing with each other.

## Other rules
- The first mistake in any file stops the run, and nothing is saved.
- Names of plots and varieties match whatever their case. Ids use the map's first spelling.
- Girths are kept to the millimeter. One that comes to 0 is a blank in every way, and is written
  out as one.
- The growth and error rates are the estimates for cocoa in src/trunks.stet and src/evidence.stet.
- A blank pod count stays blank, and adds nothing to a total.
- Recorders walk only the positions that the map lists. A `dead` or `gap` row is a row, so a snake
  always turns at its line.
- Numbers that a sheet leaves out are taken as skipped positions, unless the trees say otherwise.
- A row is placed if its position is 20 times likelier than any other, both layout by layout and
  over all of the chosen way's layouts. It needs 1,000 times if its variety or girth contradicts that
  position, or if a snake's less likely way reaches the other position more easily than its likelier.
- Each way of a walk is judged by its best layout of the rows. It's no rival if the best one passes
  those positions in the same order.
- A snake's other way disputes nothing if it takes the rows in the same order, by supposing a row on
  an empty line. That row needs the usual 20 to 1.
- If a plot's sheets keep changing each other's fit, any whose walk doesn't stand against the
  finished records is held back. If it would now take another walk or way, or a snake's other way
  now disputes a placed row, it's `two_patterns` with no rival.
- Two gaps are enough to settle a walk, if none of the map's gaps has a tree. So is one, in the year
  after the plot was planted.
- If a gap on the map has a tree when it's first seen, gaps alone can't settle that plot. Its sheets
  are held back, unless one has a known walk or would be placed if every gap had been planted.
- Sheets with a known walk or a pin are fitted first, and the others to them. A known walk doesn't
  force rows in. Those that don't fit it are still withheld.
- Where two fits of a plot differ, each sheet that one of them has out of step costs it 30 points, or
  less if the stretch is under a quarter of the longest there. The map's varieties only break a tie.
- Another fit of a plot keeps the pins, and the walk of each sheet that's placed.
- A gap is in doubt beside a row that's withheld as `out_of_step`, but not beside a pinned one.
- `same` says whose a row is, and changes nothing in how rows are weighed for their positions.
- `same` doesn't settle the rows before it. A blank row that was `unclear_tree` needs its own finding.
- A tree may have the variety of each of its `same` rows, and trees.csv still gives its first. One
  that counts as blank adds no variety, even if its row joins the tree anyway.
- A tree that the map dates to the year of a pinned mark is from before that mark.
- A sheet's own line in the walks file vouches for it if it's short, even if all of its rows are
  pinned. It's placed, and skips the rest. Without that line it stays `too_few_rows`, pins or not.
- A `dead` or `gap` row that's pinned on a held sheet doesn't stop a later `same`. Settle that sheet,
  and the row ends the tree.
- A pinned row that contradicts its position is placed, but still counts against the others. So its
  neighbors can be `out_of_step`, and the sheet `no_pattern` unless all are pinned.
- `new` on a row that's already `replanted` makes the origin `checked`.
- A finding that's blank or `new` is `used` even if its row is then withheld at its pin.
- findings.csv has the cells as they were typed, without the spaces around them.
- A line in the walks file that covers no sheet is ignored, but is still checked for mistakes. One
  with nothing in any cell is an empty line, and no mistake.
- A `dead` or `gap` row ends the tree, even if a thick trunk is found there later. If the row has
  pods, it's judged like any other harvest, and is its tree's last.
- A skipped tree is `missing`, and not `dead`. `standing` only means that no placed sheet says
  otherwise, so read it with `last_seen`, which is the planting year for a tree with no rows.
- Every `replanted` row starts a new tree, even in two years running.
- A new tree is `unconfirmed` if it follows a skipped or withheld year, a lasting change of variety
  or a thinner girth, and its trunk is unmeasured or thin enough for a seedling.
- If several censuses have withheld marks before a tree's first harvest, the first one counts. They
  also put a `marked` or `checked` tree in doubt, if its own row was withheld and it has no harvest.
- After a withheld mark, `marked`, `thinner_trunk` and `unclear_tree` still come before
  `unconfirmed`.
- A blank girth or variety is judged by the next that's written. If that's a sign of a replacement
  which could have come before or after the row, the row is withheld as `unclear_tree`.
- A change of variety is a slip if the old one is back at its next mention, with no drop in girth
  between them that looks like another tree.
- A tree's first girth is the slip behind an impossible drop only if no other is that thick. If
  either end could be the slip, it's the last where the first two measures agree, and else the first.
- A girth is a tree's last even if an unmarked seedling follows it. Of 50, 51, 25.2 and 4 cm, the 25.2
  is withheld, and the 4 is a `thinner_trunk`.
- If the slip behind an impossible drop is on a `dead` or `replanted` row, the row is withheld, but
  its mark still ends the tree or starts a `marked` one. Its variety doesn't count.
- Later measures don't overrule a drop to a seedling's size, unless it's one slip between two that
  agree. So 50, 5.1, 5.2, 53 and 54 cm is a `thinner_trunk`.
- The measures before a girth are those that its tree was given. The measures after it are those
  that were written, even if one turns out to be a slip between two that agree. But such a slip is
  passed over in judging a blank cell or an impossible rise.
- A tree with no girth is judged by its age, even if that's because its first was withheld. So 50,
  12 and 15 cm for a tree of twenty years is an `odd_girth` and then a `thinner_trunk`.
- An undated tree's first row counts toward its age even if it's withheld as `unclear_tree` or
  `odd_girth`. A row of a held sheet doesn't, even if it's pinned.
- A row that's withheld as `odd_girth` still counts in working out the walks and the positions.
- The map's tree is taken to be planted before that year's census. Earlier rows are another tree's.
- A tree's variety is the map's, or else the first that was written. harvests.csv has each row's own.
- Each run works from all of its input. More sheets can move a row, or change the year in a
  replacement's id, so import the records once the held sheets are settled.

// Writes the records as CSV files, and as a summary for the terminal.
part proofs/report

import ./cells { Name }
import ./findings { Finding }
import ./fit { Fit }
import ./history
import ./output { Output }
import ./records { Census, PlotRecord }
import ./sheets { Row }
import ./trees { Tree }

// What a line of a file says of a row: where it was written, and its pods. A blank counts as 0.
spec data Entry { file: List<u8>, line: Int, pods: Int }

spec fn entry_of(row: Row) -> Entry {
  Entry { file: row.file.bytes, line: row.line, pods: sheets.pods_of(row) }
}

spec fn entries_of(rows: [Row]) -> List<Entry> { rows.map(row => entry_of(row)) }

// A line with no line number, such as a skipped gap's, isn't about a row.
spec fn entries_on(header: [Text], cells: [Text]) -> List<Entry> {
  line = parsed_int(output.cell(header, cells, "line")) else return []
  pods = parsed_int(output.cell(header, cells, "pods")) else 0
  [Entry { file: output.cell(header, cells, "file"), line, pods }]
}

spec fn entries_in(out: Output) -> List<Entry> {
  out.lines.flat_map(cells => entries_on(out.header, cells))
}

spec fn pods_in(out: Output) -> Int { entries_in(out).sum(entry => entry.pods) }

// No two lines of trees.csv have the same id. Each row is on exactly one line of the next three
// files, with its own pods, and those in harvests.csv and withheld.csv add up to the source total.
pub spec fn accounts_for(files: [(Text, Output)], rows: [Row]) -> Bool {
  files is [
    ("trees.csv", trees),
    ("harvests.csv", harvests),
    ("gaps.csv", gaps),
    ("withheld.csv", withheld),
    ..,
  ]
    and trees.column("tree").all_distinct(id => id)
    and is_permutation(
      entries_in(harvests) + entries_in(gaps) + entries_in(withheld),
      entries_of(rows),
    )
    and pods_in(harvests) + pods_in(withheld) == sheets.pods_in(rows)
}

spec fn reports_each(out: Output, given: [Finding]) -> Bool {
  out.lines.size == given.size and every at, finding in given {
    out.lines[at].size == finding.cells.size + 1 and finding.cells.is_prefix_of(out.lines[at])
  }
}

// Returns each file's name and contents. `checked` is none if there was no file of findings.
pub fn files(plots: [PlotRecord], checked: List<Finding>? = none) -> List<(Text, Output)> {
  claim every rows: List<Row> {
    if records.account_for(plots, rows) { accounts_for(result, rows) }
  }

  // Each finding has one line, in the order given, with its own cells and one more.
  claim if checked is some(given) {
    result is [.., ("findings.csv", out)] and reports_each(out, given)
  } else {
    result.size == 5
  }

  var found: List<(Text, Output)> = [
    ("trees.csv", trees_file(plots)),
    ("harvests.csv", harvests_file(plots)),
    ("gaps.csv", gaps_file(plots)),
    ("withheld.csv", withheld_file(plots)),
    ("sheets.csv", sheets_file(plots)),
  ]
  if checked is some(given) { found.push(("findings.csv", findings_file(given, plots))) }
  prove every rows: List<Row> {
    if records.account_for(plots, rows) { accounts_for(found, rows) }
  } by {
    entries_add_up(plots, rows, entries_in(found[2].1), entries_in(found[3].1))
  }

  found
}

fn number_cell(number: Int?) -> Text {
  claim parsed_int(result) == number

  if number is some(known) { "{known}" } else { "" }
}

fn name_cell(name: Name?) -> Text { name?.text else "" }

fn girth_cell(row: Row) -> Text {
  if row.girth is some(girth) { "{girth / 10}.{girth % 10}" } else { "" }
}

fn trees_file(plots: [PlotRecord]) -> Output {
  claim result.column("tree") == records.tree_ids(plots)

  var out = Output([
    "tree", "plot", "row", "position", "variety", "origin", "since", "last_seen", "fate", "gone_by",
    "replaces", "pods",
  ])
  for p, plot in plots {
    invariant out.column("tree") == records.tree_ids(plots[..p])

    spec before_plot = out.column("tree")
    for s, record in plot.spots {
      invariant out.column("tree")
        == before_plot + plot.spots[..s].flat_map(done => done.tree_ids(plot.name))

      spec before_spot = out.column("tree")
      var previous = ""
      for t, tree in record.history.trees {
        invariant out.column("tree") == before_spot + record.tree_ids(plot.name)[..t]

        id = records.tree_id(plot.name, record.spot, tree)
        out.add(
          [id, plot.name.text, "{record.spot.row}", "{record.spot.position}"]
            + [name_cell(tree.variety), tree.origin.name, number_cell(tree.since)]
            + [number_cell(tree.last_seen())]
            + fate_cells(tree)
            + [previous, "{sheets.total_pods(tree.harvests)}"]
        )
        previous = id
      }
    }
  }

  out
}

fn fate_cells(tree: Tree) -> List<Text> {
  match tree.fate {
    :standing => ["standing", ""]
    :missing(year) => ["missing", "{year}"]
    :dead(year) => ["dead", "{year}"]
    :replaced(year) => ["replaced", "{year}"]
  }
}

fn harvests_file(plots: [PlotRecord]) -> Output {
  claim entries_in(result) == entries_of(records.harvests(plots))

  var out = Output(["tree", "year", "pods", "girth_cm", "variety", "number", "file", "line"])
  for p, plot in plots {
    invariant entries_in(out) == entries_of(records.harvests(plots[..p]))

    spec before_plot = entries_in(out)
    for s, record in plot.spots {
      invariant entries_in(out)
        == before_plot + entries_of(plot.spots[..s].flat_map(done => done.history.harvests()))

      spec before_spot = entries_in(out)
      for t, tree in record.history.trees {
        invariant entries_in(out)
          == before_spot + entries_of(record.history.trees[..t].flat_map(done => done.harvests))

        spec before_tree = entries_in(out)
        id = records.tree_id(plot.name, record.spot, tree)
        for r, row in tree.harvests {
          invariant entries_in(out) == before_tree + entries_of(tree.harvests[..r])

          out.add(
            [id, "{row.year}", number_cell(row.pods), girth_cell(row), name_cell(row.variety)]
              + source_cells(row)
          )
        }
      }
    }
  }

  out
}

fn source_cells(row: Row) -> List<Text> { ["{row.number}", row.file, "{row.line}"] }

fn gaps_file(plots: [PlotRecord]) -> Output {
  claim is_permutation(entries_in(result), without_pods(records.listed_gaps(plots)))

  var out = Output(["plot", "row", "position", "year", "how", "number", "file", "line"])
  for p, plot in plots {
    invariant is_permutation(entries_in(out), without_pods(records.listed_gaps(plots[..p])))

    spec before_plot = entries_in(out)
    for s, record in plot.spots {
      invariant is_permutation(
        entries_in(out),
        before_plot + without_pods(plot.spots[..s].flat_map(done => done.history.listed_gaps)),
      )

      spec before_spot = entries_in(out)
      place: List<Text> = [plot.name.text, "{record.spot.row}", "{record.spot.position}"]
      var gaps = List<(Int, List<Text>)>()
      for r, row in record.history.listed_gaps {
        invariant gap_entries(gaps) == without_pods(record.history.listed_gaps[..r])

        gaps.push((row.year, ["listed"] + source_cells(row)))
      }

      for year in record.history.skipped {
        invariant gap_entries(gaps) == without_pods(record.history.listed_gaps)

        gaps.push((year, ["skipped", "", "", ""]))
      }

      spec unsorted = gaps
      sorted = gaps.sorted()
      proof sorting_keeps_entries(sorted, unsorted)
      for r, (year, how) in sorted {
        invariant entries_in(out) == before_spot + gap_entries(sorted[..r])

        out.add(copy place + ["{year}"] + how)
      }
    }
  }

  out
}

fn withheld_file(plots: [PlotRecord]) -> Output {
  claim is_permutation(entries_in(result), entries_of(records.withheld(plots)))

  var out = Output([
    "reason", "plot", "year", "pods", "girth_cm", "variety", "status", "number", "file", "line",
    "row", "position",
  ])
  for p, plot in plots {
    invariant is_permutation(entries_in(out), entries_of(records.withheld(plots[..p])))

    spec before_plot = entries_in(out)
    spots = plot.spots_of_withheld()
    sorted = plot.withheld.sorted_by(((row, _)) => (row.year, row.number))
    prove is_permutation(
      entries_of(history.withheld_rows(sorted)),
      entries_of(history.withheld_rows(plot.withheld)),
    )
    for r, (row, reason) in sorted {
      invariant entries_in(out) == before_plot + entries_of(history.withheld_rows(sorted[..r]))

      spot = spots.get((row.year, row.number))
      out.add(
        [reason.name(), plot.name.text, "{row.year}", number_cell(row.pods), girth_cell(row)]
          + [name_cell(row.variety), row.written_status().name]
          + source_cells(row)
          + [number_cell(spot?.row), number_cell(spot?.position)]
      )
    }
  }

  out
}

fn walk_name(fit: Fit) -> Text {
  if fit.way is some(way) { way.name() } else if fit.held is none { "pinned" } else { "" }
}

fn sheets_file(plots: [PlotRecord]) -> Output {
  var out =
    Output(["plot", "year", "result", "walk", "rival", "lead", "rows", "withheld", "skipped"])
  for plot in plots {
    for Census { sheet, fit } in plot.censuses {
      out.add([
        plot.name.text,
        "{sheet.year}",
        fit.held?.name else "placed",
        walk_name(fit),
        fit.rival?.way.name() else "",
        number_cell(fit.rival?.lead),
        "{sheet.rows.size}",
        "{plot.withheld.count(((row, _)) => row.year == sheet.year)}",
        "{fit.skipped.size}",
      ])
    }
  }

  out
}

fn findings_file(given: [Finding], plots: [PlotRecord]) -> Output {
  claim reports_each(result, given)

  var out = Output(findings.columns + ["result"])
  for at, result in findings.outcomes(given, plots) { out.add(given[at].cells + [result.name]) }

  out
}

// `source` is every row that was read. Its totals are worked out apart from the records'.
pub fn summary(plots: [PlotRecord], source: [Row], checked: List<Finding>? = none) -> List<Text> {
  var lines = List<Text>(), placed = List<Row>(), withheld = List<Row>()
  var tree_count = 0, new_count = 0
  for plot in plots {
    for census in plot.censuses {
      lines.push("{plot.name.text} {census.sheet.year}: {outcome(census)}")
    }

    for (row, _) in plot.withheld { withheld.push(row) }
    for record in plot.spots {
      placed.extend(record.history.listed_gaps)
      for tree in record.history.trees { placed.extend(tree.harvests) }
      tree_count += record.history.trees.size
      new_count += record.history.trees.count(tree => tree.origin is not :map)
    }
  }

  lines += [
    "trees: {tree_count - new_count} on the map + {new_count} new = {tree_count}",
    "rows: {placed.size} placed + {withheld.size} withheld = {source.size}",
    "pods: {sheets.total_pods(placed)} placed + {sheets.total_pods(withheld)} withheld = {sheets.total_pods(source)}",
  ]
  if checked is some(given) { lines.push(findings_total(given, plots)) }
  lines
}

fn findings_total(given: [Finding], plots: [PlotRecord]) -> Text {
  outcomes = findings.outcomes(given, plots)
  used = outcomes.count(found => found is :used)
  refused = outcomes.count(found => found is :refused)
  held = outcomes.count(found => found is :sheet_held)
  "findings: {used} used + {refused} refused + {held} on held sheets = {given.size}"
}

fn outcome(census: Census) -> Text {
  walk = walk_name(census.fit)
  reason =
    census.fit.held else return "{walk}, {census.fit.skipped.size.with_noun("gap", "gaps")} skipped"
  if reason is :two_patterns and census.fit.rival is some(rival) {
    return "held back, as it fits both {walk} and {rival.way.name()}"
  }

  "held back, as {reason.explanation}"
}

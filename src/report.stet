// Writes the records as CSV files, and as a summary for the terminal.
import csv
import ./cells { Name }
import ./records { Census, PlotRecord }
import ./sheets { Row }
import ./trees { Tree }

// Returns each file's name and contents.
pub fn files(plots: [PlotRecord]) -> List<(Text, Text)> {
  [
    ("trees.csv", trees_file(plots)),
    ("harvests.csv", harvests_file(plots)),
    ("gaps.csv", gaps_file(plots)),
    ("withheld.csv", withheld_file(plots)),
    ("sheets.csv", sheets_file(plots)),
  ]
}

fn start_file(header: Str) -> csv.Writer {
  var out = csv.Writer.for_programs(',', line_ending: :lf)
  for column in header.split(',') { out.write_cell(column) }
  out.end_row()
  out
}

fn number_cell(number: Int?) -> Text {
  if number is some(known) { "{known}" } else { "" }
}

fn name_cell(name: Name?) -> Text { name?.text else "" }

fn girth_cell(row: Row) -> Text {
  if row.girth is some(girth) { "{girth / 10}.{girth % 10}" } else { "" }
}

fn trees_file(plots: [PlotRecord]) -> Text {
  var out =
    start_file("tree,plot,row,position,variety,origin,since,last_seen,fate,gone_by,replaces,pods")
  for plot in plots {
    for record in plot.spots {
      var previous = ""
      for tree in record.history.trees {
        id = records.tree_id(plot.name, record.spot, tree)
        out.write_row(
          [id, plot.name.text, "{record.spot.row}", "{record.spot.position}"]
            + [name_cell(tree.variety), tree.origin.name, number_cell(tree.since)]
            + [number_cell(tree.last_seen())]
            + fate_cells(tree)
            + [previous, "{sheets.total_pods(tree.harvests)}"]
        )
        previous = id
      }
    }
  }

  out.take_text()
}

fn fate_cells(tree: Tree) -> List<Text> {
  match tree.fate {
    :standing => ["standing", ""]
    :missing(year) => ["missing", "{year}"]
    :dead(year) => ["dead", "{year}"]
    :replaced(year) => ["replaced", "{year}"]
  }
}

fn harvests_file(plots: [PlotRecord]) -> Text {
  var out = start_file("tree,year,pods,girth_cm,variety,number,file,line")
  for plot in plots {
    for record in plot.spots {
      for tree in record.history.trees {
        id = records.tree_id(plot.name, record.spot, tree)
        for row in tree.harvests {
          out.write_row(
            [id, "{row.year}", number_cell(row.pods), girth_cell(row), name_cell(row.variety)]
              + source_cells(row)
          )
        }
      }
    }
  }

  out.take_text()
}

fn source_cells(row: Row) -> List<Text> { ["{row.number}", row.file, "{row.line}"] }

fn gaps_file(plots: [PlotRecord]) -> Text {
  var out = start_file("plot,row,position,year,how,number,file,line")
  for plot in plots {
    for record in plot.spots {
      place: List<Text> = [plot.name.text, "{record.spot.row}", "{record.spot.position}"]
      var gaps = List<(Int, List<Text>)>()
      for row in record.history.listed_gaps {
        gaps.push((row.year, ["listed"] + source_cells(row)))
      }

      for year in record.history.skipped { gaps.push((year, ["skipped", "", "", ""])) }
      for (year, how) in gaps.sorted() { out.write_row(copy place + ["{year}"] + how) }
    }
  }

  out.take_text()
}

fn withheld_file(plots: [PlotRecord]) -> Text {
  var out = start_file("reason,plot,year,pods,girth_cm,variety,status,number,file,line")
  for plot in plots {
    for (row, reason) in plot.withheld.sorted_by(((row, _)) => (row.year, row.number)) {
      out.write_row(
        [reason.name, plot.name.text, "{row.year}", number_cell(row.pods), girth_cell(row)]
          + [name_cell(row.variety), row.status.name]
          + source_cells(row)
      )
    }
  }

  out.take_text()
}

fn sheets_file(plots: [PlotRecord]) -> Text {
  var out = start_file("plot,year,result,walk,rival,lead,rows,withheld,skipped")
  for plot in plots {
    for Census { sheet, fit } in plot.censuses {
      out.write_row([
        plot.name.text,
        "{sheet.year}",
        fit.held?.name else "placed",
        fit.walk?.name() else "",
        fit.rival?.walk.name() else "",
        number_cell(fit.rival?.lead),
        "{sheet.rows.size}",
        "{plot.withheld.count(((row, _)) => row.year == sheet.year)}",
        "{fit.skipped.size}",
      ])
    }
  }

  out.take_text()
}

// `source` is every row that was read. Its totals are worked out apart from the records'.
pub fn summary(plots: [PlotRecord], source: [Row]) -> List<Text> {
  var lines = List<Text>(), placed = List<Row>(), withheld = List<Row>()
  var tree_count = 0, new_count = 0
  for plot in plots {
    for census in plot.censuses {
      lines.push("{plot.name.text} {census.sheet.year}: {outcome(census)}")
    }

    for (row, _) in plot.withheld { withheld.push(row) }
    for record in plot.spots {
      placed.extend(record.history.listed_gaps)
      for tree in record.history.trees { placed.extend(tree.harvests) }
      tree_count += record.history.trees.size
      new_count += record.history.trees.count(tree => tree.origin is not :map)
    }
  }

  lines + [
    "trees: {tree_count - new_count} on the map + {new_count} new = {tree_count}",
    "rows: {placed.size} placed + {withheld.size} withheld = {source.size}",
    "pods: {sheets.total_pods(placed)} placed + {sheets.total_pods(withheld)} withheld = {sheets.total_pods(source)}",
  ]
}

fn outcome(census: Census) -> Text {
  walk = census.fit.walk?.name() else ""
  reason =
    census.fit.held else return "{walk}, {census.fit.skipped.size.with_noun("gap", "gaps")} skipped"
  if reason is :two_patterns and census.fit.rival is some(rival) {
    return "held back, as it fits both {walk} and {rival.walk.name()}"
  }

  "held back, as {reason.explanation}"
}

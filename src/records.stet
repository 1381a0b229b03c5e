// Turns the map and all of the rows into the records that are written out.
import ./cells { Name, Year }
import ./fit { Fit }
import ./history { History }
import ./planting { Plot, Spot }
import ./reasons { Reason }
import ./sheets { Row, Sheet }
import ./survey
import ./trees { Tree }
import ./walks { KnownWalks }

pub data SpotRecord { spot: Spot, history: History }
pub data Census { sheet: Sheet, fit: Fit }

pub data PlotRecord { name: Name, spots: List<SpotRecord>, censuses: List<Census> }

// The records go by the plots' names, so the order of the files makes no difference.
pub fn convert(plots: Map<Text, Plot>, rows: [Row], known: KnownWalks = Map()) -> List<PlotRecord> {
  var records = List<PlotRecord>()
  by_plot = rows.group_by(row => row.plot.key)
  for key, plot_rows in by_plot {
    years = sheets.by_year(plot_rows, known)
    records.push(
      if plots.get(key) is some(plot) {
        convert_plot(plot, years)
      } else {
        unmapped(plot_rows[0].plot, years)
      }
    )
  }

  for key, plot in plots {
    if not by_plot.has(key) { records.push(convert_plot(plot, [])) }
  }

  records.sort_by(record => record.name.key)
  records
}

fn convert_plot(plot: Plot, years: [Sheet]) -> PlotRecord {
  fits = survey.fit_all(plot, years)
  timelines = survey.timelines(plot, years, fits)
  PlotRecord {
    name: plot.name,
    spots: List.filled_by(plot.spots.size, at => {
      SpotRecord { spot: plot.spots[at], history: history.trace(timelines[at]) }
    }),
    censuses: List.filled_by(years.size, at => Census { sheet: years[at], fit: fits[at] }),
  }
}

fn unmapped(name: Name, years: [Sheet]) -> PlotRecord {
  censuses = years.map(sheet => Census { sheet, fit: Fit.held_back(sheet, :unknown_plot) })
  PlotRecord { name, spots: [], censuses }
}

// Returns the rows that found no spot, and then those that found a spot but no tree.
pub fn PlotRecord.withheld(self) -> List<(Row, Reason)> {
  var found = List<(Row, Reason)>()
  for census in @censuses {
    for at, row in census.sheet.rows {
      if census.fit.places[at] is :withheld(reason) { found.push((row, reason)) }
    }
  }

  for record in @spots { found.extend(record.history.withheld) }
  found
}

// An id is never given to another tree, even if a later run finds a tree that this one missed. So
// it has the year in which a replacement was first seen, and not a count of the spot's trees.
pub fn tree_id(plot: Name, spot: Spot, tree: Tree) -> Text {
  id = "{plot.text}-r{spot.row}-p{spot.position}"
  if tree.origin is :map { return id }
  "{id}-{tree.since else panic("a tree that isn't on the map was seen in some year")}"
}

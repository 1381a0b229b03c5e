// Turns the map and all of the rows into the records that are written out.
import ./cells { Name, Year }
import ./fit { Fit }
import ./history { History }
import ./planting { Plot, Spot }
import ./reasons { Reason }
import ./sheets { Row, Sheet }
import ./survey
import ./trees { Tree }
import ./walks { KnownWalks }

pub data SpotRecord { spot: Spot, history: History }
pub data Census { sheet: Sheet, fit: Fit }

pub data PlotRecord {
  name: Name,
  spots: List<SpotRecord>,
  censuses: List<Census>,
  withheld: List<(Row, Reason)>,  // These found no spot, or a spot but no tree.
}

spec fn PlotRecord.pods(self) -> Int {
  @spots.sum(record => record.history.placed_pods()) + history.withheld_pods(@withheld)
}

// The records go by the plots' names, so the order of the files makes no difference.
pub fn convert(plots: Map<Text, Plot>, rows: [Row], known: KnownWalks = Map()) -> List<PlotRecord> {
  claim terminates

  // Pod counts in placed and withheld rows add up to the source total.
  claim result.sum(record => record.pods()) == sheets.pods_in(rows)

  var records = List<PlotRecord>()
  by_plot = rows.group_by(row => row.plot.key)
  proof sum_by_groups(rows, row => row.plot.key, by_plot, row => sheets.pods_of(row))
  groups = by_plot.entry_list()
  for at, MapEntry { key, value: plot_rows } in groups {
    invariant records.sum(record => record.pods())
      == groups[..at].sum(done => done.value.sum(row => sheets.pods_of(row)))

    years = sheets.by_year(plot_rows, known)
    if plots.get(key) is some(plot) {
      records.push(record_plot(plot, years, survey.fit_all(plot, years)))
    } else {
      fits = years.map(sheet => Fit.held_back(sheet, :unknown_plot))
      records.push(record_plot(Plot { name: plot_rows[0].plot, spots: [] }, years, fits))
    }
  }

  for key, plot in plots {
    if not by_plot.has(key) { records.push(record_plot(plot, [], [])) }
  }

  records.sort_by(record => record.name.key)
  records
}

fn record_plot(plot: Plot, years: [Sheet], fits: [Fit]) -> PlotRecord {
  proved require sheets.are_in_order(years), every found in fits { found.has_one_row_per_spot() }
  claim result.pods() == years.sum(sheet => sheets.pods_in(sheet.rows))

  survey.Layout { timelines, unplaced } = survey.lay_out(plot, years, fits)
  censuses = List.filled_by(years.size, at => Census { sheet: years[at], fit: fits[at] })
  spec unplaced_pods = history.withheld_pods(unplaced)
  var record = PlotRecord { name: plot.name, spots: [], censuses, withheld: unplaced }
  for at, timeline in timelines {
    invariant record.pods() == unplaced_pods + timelines[..at].sum(done => history.pods_along(done))

    traced = history.trace(timeline)
    record.withheld.extend(traced.withheld)
    record.spots.push(SpotRecord { spot: plot.spots[at], history: traced })
  }

  record
}

// An id is never given to another tree, even if a later run finds a tree that this one missed. So
// it has the year in which a replacement was first seen, and not a count of the spot's trees.
pub fn tree_id(plot: Name, spot: Spot, tree: Tree) -> Text {
  id = "{plot.text}-r{spot.row}-p{spot.position}"
  if tree.origin is :map { return id }
  "{id}-{tree.since else panic("a tree that isn't on the map was seen in some year")}"
}

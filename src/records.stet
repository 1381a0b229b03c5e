// Turns the map and all of the rows into the records that are written out.
part proofs/records

import ./cells { Name, Year }
import ./fit { Fit }
import ./history { History }
import ./planting { Plot, Spot }
import ./reasons { Reason }
import ./sheets { Row, Sheet }
import ./survey
import ./trees { Tree }
import ./walks { KnownWalks }

pub data SpotRecord { spot: Spot, history: History }
pub data Census { sheet: Sheet, fit: Fit }

pub data PlotRecord {
  name: Name,
  spots: List<SpotRecord>,
  censuses: List<Census>,
  withheld: List<(Row, Reason)>,  // These found no spot, or a spot but no tree.
}

pub spec fn PlotRecord.harvests(self) -> List<Row> {
  @spots.flat_map(record => record.history.harvests())
}

pub spec fn PlotRecord.listed_gaps(self) -> List<Row> {
  @spots.flat_map(record => record.history.listed_gaps)
}

spec fn PlotRecord.copies_of(self, row: Row) -> Int {
  @harvests().count_of(row)
    + @listed_gaps().count_of(row)
    + history.withheld_rows(@withheld).count_of(row)
}

pub spec fn harvests(plots: [PlotRecord]) -> List<Row> { plots.flat_map(plot => plot.harvests()) }

pub spec fn listed_gaps(plots: [PlotRecord]) -> List<Row> {
  plots.flat_map(plot => plot.listed_gaps())
}

pub spec fn withheld(plots: [PlotRecord]) -> List<Row> {
  plots.flat_map(plot => history.withheld_rows(plot.withheld))
}

pub spec fn all_rows(plots: [PlotRecord]) -> List<Row> {
  harvests(plots) + listed_gaps(plots) + withheld(plots)
}

spec fn PlotRecord.lists_only_gaps(self) -> Bool {
  every record in @spots { record.history.lists_only_gaps() }
}

// The records go by the plots' names, so the order of the files makes no difference.
pub fn convert(plots: Map<Text, Plot>, rows: [Row], known: KnownWalks = Map()) -> List<PlotRecord> {
  claim terminates

  // Each row comes out exactly once, and just as it was written.
  claim is_permutation(all_rows(result), rows)

  // Pod counts in placed and withheld rows add up to the source total.
  claim sheets.pods_in(harvests(result)) + sheets.pods_in(withheld(result)) == sheets.pods_in(rows)
  claim every row in listed_gaps(result) { row.status is :dead and sheets.pods_of(row) == 0 }

  var records = List<PlotRecord>()
  by_plot = rows.group_by(row => row.plot.key)
  groups = by_plot.entry_list()
  for at, MapEntry { key, value: plot_rows } in groups {
    invariant every row: Row {
      records.sum(record => record.copies_of(row))
        == groups[..at].sum(done => done.value.count_of(row))
    }

    invariant every record in records { record.lists_only_gaps() }

    years = sheets.by_year(plot_rows, known)
    if plots.get(key) is some(plot) {
      records.push(record_plot(plot, years, survey.fit_all(plot, years)))
    } else {
      fits = years.map(sheet => Fit.held_back(sheet, :unknown_plot))
      records.push(record_plot(Plot { name: plot_rows[0].plot, spots: [] }, years, fits))
    }
  }

  prove every row: Row {
    records.sum(record => record.copies_of(row)) == rows.count_of(row)
  } by {
    copies_by_group(rows, by_plot, row)
  }

  for key, plot in plots {
    invariant every row: Row {
      records.sum(record => record.copies_of(row)) == rows.count_of(row)
    }

    invariant every record in records { record.lists_only_gaps() }

    if not by_plot.has(key) { records.push(record_plot(plot, [], [])) }
  }

  records.sort_by(record => record.name.key)
  prove every row: Row { all_rows(records).count_of(row) == rows.count_of(row) } by {
    copies_by_plot(records, row)
  }

  proof gaps_have_no_pods(records)
  proof pods_add_up(records, rows)
  records
}

fn record_plot(plot: Plot, years: [Sheet], fits: [Fit]) -> PlotRecord {
  proved require sheets.are_in_order(years), every found in fits { found.has_one_row_per_spot() }
  claim every row: Row { result.copies_of(row) == sheets.copies_in(years, row) }
  claim result.lists_only_gaps()

  survey.Layout { timelines, unplaced } = survey.lay_out(plot, years, fits)
  censuses = List.filled_by(years.size, at => Census { sheet: years[at], fit: fits[at] })
  spec unplaced_rows = history.withheld_rows(unplaced)
  var record = PlotRecord { name: plot.name, spots: [], censuses, withheld: unplaced }
  for at, timeline in timelines {
    invariant every row: Row {
      record.copies_of(row)
        == unplaced_rows.count_of(row)
          + timelines[..at].sum(done => history.copies_along(done, row))
    }

    invariant record.lists_only_gaps()

    traced = history.trace(timeline)
    record.withheld.extend(traced.withheld)
    record.spots.push(SpotRecord { spot: plot.spots[at], history: traced })
  }

  record
}

// An id is never given to another tree, even if a later run finds a tree that this one missed. So
// it has the year in which a replacement was first seen, and not a count of the spot's trees.
pub fn tree_id(plot: Name, spot: Spot, tree: Tree) -> Text {
  id = "{plot.text}-r{spot.row}-p{spot.position}"
  if tree.origin is :map { return id }
  "{id}-{tree.since else panic("a tree that isn't on the map was seen in some year")}"
}

// Turns the map and all of the rows into the records that are written out.
part proofs/records

import ./cells { Name, Year }
import ./chronicle { Chronicle }
import ./fit { Fit }
import ./history { History }
import ./planting { Plot, Spot }
import ./reasons { Reason }
import ./sheets { Row, Sheet }
import ./survey
import ./trees { Tree }
import ./walks { KnownWalks }

pub data SpotRecord { spot: Spot, history: History }
pub data Census { sheet: Sheet, fit: Fit }

pub data PlotRecord {
  name: Name,
  spots: List<SpotRecord>,
  censuses: List<Census>,
  withheld: List<(Row, Reason)>,  // These found no spot, or a spot but no tree.
}

// The spot of each row that found one but no tree, by the row's year and number.
pub fn PlotRecord.spots_of_withheld(self) -> Map<(Year, u32), Spot> {
  var found = Map<(Year, u32), Spot>()
  for record in @spots {
    for (row, _) in record.history.withheld { found[(row.year, row.number)] = record.spot }
  }

  found
}

pub spec fn PlotRecord.harvests(self) -> List<Row> {
  @spots.flat_map(record => record.history.harvests())
}

pub spec fn PlotRecord.listed_gaps(self) -> List<Row> {
  @spots.flat_map(record => record.history.listed_gaps)
}

spec fn PlotRecord.copies_of(self, row: Row) -> Int {
  @harvests().count_of(row)
    + @listed_gaps().count_of(row)
    + history.withheld_rows(@withheld).count_of(row)
}

pub spec fn harvests(plots: [PlotRecord]) -> List<Row> { plots.flat_map(plot => plot.harvests()) }

pub spec fn listed_gaps(plots: [PlotRecord]) -> List<Row> {
  plots.flat_map(plot => plot.listed_gaps())
}

pub spec fn withheld(plots: [PlotRecord]) -> List<Row> {
  plots.flat_map(plot => history.withheld_rows(plot.withheld))
}

pub spec fn all_rows(plots: [PlotRecord]) -> List<Row> {
  harvests(plots) + listed_gaps(plots) + withheld(plots)
}

pub spec fn id_of(plot: Name, spot: Spot, tree: Tree) -> List<u8> {
  opaque
  row = plot.text + "-" + ("r" + signed_decimal(spot.row))
  id = row + "-" + ("p" + signed_decimal(spot.position))
  if tree.origin is :map { id } else { id + "-" + signed_decimal(tree.since else 0) }
}

pub spec fn SpotRecord.tree_ids(self, plot: Name) -> List<List<u8>> {
  @history.trees.map(tree => id_of(plot, @spot, tree))
}

pub spec fn PlotRecord.tree_ids(self) -> List<List<u8>> {
  @spots.flat_map(record => record.tree_ids(@name))
}

pub spec fn tree_ids(plots: [PlotRecord]) -> List<List<u8>> {
  plots.flat_map(plot => plot.tree_ids())
}

// A sheet with a close rival is held back, and every row of a sheet that's held back is withheld.
pub spec fn PlotRecord.withholds_held_sheets(self) -> Bool {
  every census in @censuses {
    census.fit.is_sound()
      and if census.fit.held is not none { history.withholds_all(@withheld, census.sheet.rows) }
  }
}

// A pinned row is never placed anywhere but at its pin.
pub spec fn PlotRecord.keeps_pins(self) -> Bool {
  every at, record in @spots {
    every row: Row { record.history.copies_of(row) == 0 or row.may_be_on(at) }
  }
}

// No sheet is placed by a walk other than the one that its closest line gives.
spec fn PlotRecord.keeps_walks(self, known: KnownWalks) -> Bool {
  every census in @censuses {
    census.sheet.follows(known, @name.key) and census.fit.keeps_walk(census.sheet)
  }
}

pub spec fn PlotRecord.is_sound(self) -> Bool {
  @withholds_held_sheets()
    and @keeps_pins()
    and @spots.all_distinct(record => (record.spot.row, record.spot.position))
    and every record in @spots { record.history.is_sound() }
}

pub spec fn account_for(plots: [PlotRecord], rows: [Row]) -> Bool {
  // No two trees share an id.
  tree_ids(plots).all_distinct(id => id)
    // Each row comes out exactly once, and just as it was written.
    and is_permutation(all_rows(plots), rows)
    // Pod counts in placed and withheld rows add up to the source total.
    and sheets.pods_in(harvests(plots)) + sheets.pods_in(withheld(plots)) == sheets.pods_in(rows)
    and every row in listed_gaps(plots) { row.status is :dead and sheets.pods_of(row) == 0 }
}

// The records go by the plots' names, so the order of the files makes no difference.
pub fn convert(plots: Map<Text, Plot>, rows: [Row], known: KnownWalks = Map()) -> List<PlotRecord> {
  proved require planting.is_map(plots)
  claim terminates
  claim every plot in result { plot.is_sound() }
  claim every plot in result { plot.keeps_walks(known) }
  claim account_for(result, rows)

  var records = List<PlotRecord>()
  by_plot = rows.group_by(row => row.plot.key)
  groups = by_plot.entry_list()
  for at, MapEntry { key, value: plot_rows } in groups {
    invariant every row: Row {
      records.sum(record => record.copies_of(row))
        == groups[..at].sum(done => done.value.count_of(row))
    }

    invariant records.size == at and every i in 0..at { records[i].name.key == groups[i].key }

    // A plot's record has the key by which its sheets' walks were looked up.
    invariant every record in records { record.keeps_walks(known) }

    years = sheets.by_year(plot_rows, known)
    prove every sheet in years { sheet.follows(known, key) }
    if plots.get(key) is some(plot) {
      records.push(record_plot(plot, years, survey.fit_all(plot, years)))
    } else {
      fits = years.map(sheet => Fit.held_back(sheet, :unknown_plot))
      records.push(record_plot(Plot { name: plot_rows[0].plot, spots: [] }, years, fits))
    }
  }

  prove every row: Row {
    records.sum(record => record.copies_of(row)) == rows.count_of(row)
  } by {
    copies_by_group(rows, by_plot, row)
  }

  for key, plot in plots {
    invariant every row: Row {
      records.sum(record => record.copies_of(row)) == rows.count_of(row)
    }

    invariant every record in records { record.is_sound() and record.is_named_by(plots) }
    invariant every record in records { record.keeps_walks(known) }
    invariant records.all_distinct(record => record.name.key)
    invariant every record in records {
      by_plot.has(record.name.key) or not _rest.has(record.name.key)
    }

    if not by_plot.has(key) { records.push(record_plot(plot, [], [])) }
  }

  records.sort_by(record => record.name.key)
  prove every row: Row { all_rows(records).count_of(row) == rows.count_of(row) } by {
    copies_by_plot(records, row)
  }

  proof ids_differ(records, plots)
  proof gaps_have_no_pods(records)
  proof pods_add_up(records, rows)
  records
}

fn record_plot(plot: Plot, years: [Sheet], fits: [Fit]) -> PlotRecord {
  proved require sheets.are_in_order(years), every found in fits { found.is_sound() }
  claim every row: Row { result.copies_of(row) == sheets.copies_in(years, row) }
  proved require plot.lists_each_spot_once(), fit.keep_pins(fits, years)
  claim identical(result.censuses.map(census => census.sheet), years)
  claim every at, census in result.censuses {
    identical(census.sheet, years[at]) and identical(census.fit, fits[at])
  }

  claim result.is_sound() and result.name == plot.name and result.spots.size == plot.spots.size

  Chronicle { timelines, unplaced } = Chronicle(plot, years, fits)
  censuses = List.filled_by(years.size, at => Census { sheet: years[at], fit: fits[at] })
  spec unplaced_rows = history.withheld_rows(unplaced)
  var record = PlotRecord { name: plot.name, spots: [], censuses, withheld: unplaced }
  for at, timeline in timelines {
    invariant every row: Row {
      record.copies_of(row)
        == unplaced_rows.count_of(row)
          + timelines[..at].sum(done => history.copies_along(done, row))
    }

    invariant record.withholds_held_sheets() and record.keeps_pins()
    invariant record.name == plot.name and record.spots.size == at
    invariant every i, done in record.spots {
      done.spot == plot.spots[i] and done.history.is_sound()
    }

    traced = history.trace(timeline)
    record.withheld.extend(traced.withheld)
    record.spots.push(SpotRecord { spot: plot.spots[at], history: traced })
  }

  record
}

// An id is never given to another tree, even if a later run finds a tree that this one missed. So
// it has the year in which a replacement was first seen, and not a count of the spot's trees.
pub fn tree_id(plot: Name, spot: Spot, tree: Tree) -> Text {
  claim result == id_of(plot, spot, tree)

  id = "{plot.text}-r{spot.row}-p{spot.position}"
  if tree.origin is :map { return id }
  "{id}-{tree.since else panic("a tree that isn't on the map was seen in some year")}"
}

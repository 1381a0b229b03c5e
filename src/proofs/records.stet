// The lemmas behind the claims about the records.
part of records

proof fn gaps_have_no_pods(plots: [PlotRecord]) {
  require every plot in plots { plot.is_sound() }
  claim every row in listed_gaps(plots) { row.status is :dead and sheets.pods_of(row) == 0 }
  claim sheets.pods_in(listed_gaps(plots)) == 0
}

proof fn pods_add_up(plots: [PlotRecord], rows: [Row]) {
  require is_permutation(all_rows(plots), rows), sheets.pods_in(listed_gaps(plots)) == 0
  claim sheets.pods_in(harvests(plots)) + sheets.pods_in(withheld(plots)) == sheets.pods_in(rows)

  permutation_sum(all_rows(plots), rows, row => sheets.pods_of(row))
}

proof fn copies_by_plot(plots: [PlotRecord], row: Row) {
  claim all_rows(plots).count_of(row) == plots.sum(plot => plot.copies_of(row))
}

proof fn copies_by_group(rows: [Row], by_plot: Map<Text, List<Row>>, row: Row) {
  require every item in rows { by_plot.has(item.plot.key) }
  require every key, group in by_plot {
    identical(group, rows.filter(item => item.plot.key == key))
  }

  claim by_plot.entry_list().sum(group => group.value.count_of(row)) == rows.count_of(row)

  sum_by_groups(rows, item => item.plot.key, by_plot, item => Int(item == row))
}

// A plot that has spots goes by the map's spelling of its name.
spec fn PlotRecord.is_named_by(self, map: Map<Text, Plot>) -> Bool {
  @spots.size == 0 or (map.get(@name.key) is some(plot) and plot.name == @name)
}

// The last part of an id begins after its last dash.
proof fn last_parts_match(a: [u8], a_part: [u8], b: [u8], b_part: [u8]) {
  require every byte in a_part { byte != '-' }
  require every byte in b_part { byte != '-' }
  claim if a + "-" + a_part == b + "-" + b_part { a == b and a_part == b_part }
}

// An id can be read back from its end, even if the plot's name looks like the start of another id.
proof fn id_reads_back(
  plot: Name,
  spot: Spot,
  tree: Tree,
  other_plot: Name,
  other_spot: Spot,
  other: Tree,
) {
  about id_of(plot, spot, tree), id_of(other_plot, other_spot, other)

  require id_of(plot, spot, tree) == id_of(other_plot, other_spot, other)

  claim plot.text == other_plot.text
    and spot.row == other_spot.row
    and spot.position == other_spot.position
  claim (tree.origin is :map) == (other.origin is :map)
    and (tree.origin is :map or tree.since == other.since)

  spec row = "r" + signed_decimal(spot.row)
  spec other_row = "r" + signed_decimal(other_spot.row)
  spec position = "p" + signed_decimal(spot.position)
  spec other_position = "p" + signed_decimal(other_spot.position)
  spec year = signed_decimal(tree.since else 0)
  spec other_year = signed_decimal(other.since else 0)

  spec start = plot.text + "-" + row
  spec other_start = other_plot.text + "-" + other_row
  spec place = start + "-" + position
  spec other_place = other_start + "-" + other_position
  last_parts_match(place, year, other_place, other_year)
  last_parts_match(place, year, other_start, other_position)
  last_parts_match(start, position, other_place, other_year)  // A position is never a year.
  last_parts_match(start, position, other_start, other_position)
  last_parts_match(plot.text.bytes, row, other_plot.text.bytes, other_row)  // That leaves the plot.
}

proof fn distinct_when_joined<T: Exact>(parts: [T], ids: fn(T) -> List<List<u8>>) {
  require every part in parts { ids(part).all_distinct(id => id) }
  require every j in 0..parts.size {
    every i in 0..j {
      every a in ids(parts[i]) {
        every b in ids(parts[j]) { a != b }
      }
    }
  }

  decreases parts.size
  claim parts.flat_map(ids).all_distinct(id => id)

  if parts.size > 0 { distinct_when_joined(parts[..parts.size - 1], ids) }
}

proof fn ids_differ_in_plot(plot: PlotRecord) {
  require plot.is_sound()
  claim plot.tree_ids().all_distinct(id => id)

  distinct_when_joined(plot.spots, record => record.tree_ids(plot.name))
}

proof fn ids_differ(plots: [PlotRecord], map: Map<Text, Plot>) {
  require planting.is_map(map), plots.all_distinct(plot => plot.name.key)
  require every plot in plots { plot.is_sound() and plot.is_named_by(map) }
  claim tree_ids(plots).all_distinct(id => id)

  prove every plot in plots { plot.tree_ids().all_distinct(id => id) } by {
    ids_differ_in_plot(plot)
  }

  distinct_when_joined(plots, plot => plot.tree_ids())
}

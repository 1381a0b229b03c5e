// The lemmas behind the claims about the records.
part of records

proof fn gaps_have_no_pods(plots: [PlotRecord]) {
  require every plot in plots { plot.lists_only_gaps() }
  claim every row in listed_gaps(plots) { row.status is :dead and sheets.pods_of(row) == 0 }
  claim sheets.pods_in(listed_gaps(plots)) == 0
}

proof fn pods_add_up(plots: [PlotRecord], rows: [Row]) {
  require is_permutation(all_rows(plots), rows), sheets.pods_in(listed_gaps(plots)) == 0
  claim sheets.pods_in(harvests(plots)) + sheets.pods_in(withheld(plots)) == sheets.pods_in(rows)

  permutation_sum(all_rows(plots), rows, row => sheets.pods_of(row))
}

proof fn copies_by_plot(plots: [PlotRecord], row: Row) {
  claim all_rows(plots).count_of(row) == plots.sum(plot => plot.copies_of(row))
}

proof fn copies_by_group(rows: [Row], by_plot: Map<Text, List<Row>>, row: Row) {
  require every item in rows { by_plot.has(item.plot.key) }
  require every key, group in by_plot {
    identical(group, rows.filter(item => item.plot.key == key))
  }

  claim by_plot.entry_list().sum(group => group.value.count_of(row)) == rows.count_of(row)

  sum_by_groups(rows, item => item.plot.key, by_plot, item => Int(item == row))
}

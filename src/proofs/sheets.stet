// The lemmas behind the claims about sorting rows into sheets, and about their usual count.
part of sheets

// The runs of a list that's sorted by year each have one year, and no two have the same.
proof fn runs_are_in_order(rows: [Row]) {
  require every j in 0..rows.size {
    every i in 0..j { rows[i].year <= rows[j].year }
  }

  decreases rows.size

  spec runs = rows.chunks_by(row => row.year)
  claim every j, run in runs {
    (every row in run { row.year == run[0].year })
      and rows[0].year <= run[0].year
      and every i in 0..j { runs[i][0].year < run[0].year }
  }

  if rows.size > 0 { runs_are_in_order(rows[runs[0].size..]) }
}

proof fn copies_by_run(runs: [List<Row>], row: Row) {
  claim runs.flat_map(run => run).count_of(row) == runs.sum(run => run.count_of(row))
}

// In a sorted list, the items that are over a limit come last.
proof fn larger_counts_come_last(counts: [Int], limit: Int) {
  require every j in 0..counts.size {
    every i in 0..j { counts[i] <= counts[j] }
  }

  decreases counts.size

  spec larger = counts.count(other => other > limit)
  claim every i, count in counts { (count > limit) == (i >= counts.size - larger) }

  if counts.size > 0 { larger_counts_come_last(counts[..counts.size - 1], limit) }
}

// What the proofs about the files need.
part of report

// The entries of these rows in gaps.csv, which has no column for pods.
spec fn without_pods(rows: [Row]) -> List<Entry> {
  rows.map(row => Entry { ..entry_of(row), pods: 0 })
}

// The entries that a spot's gaps will have. Each has a year, and the last four cells of its line.
spec fn gap_entries(gaps: [(Int, List<Text>)]) -> List<Entry> {
  gaps.flat_map(gap => entries_on(["how", "number", "file", "line"], gap.1))
}

proof fn entries_by_gap(gaps: [(Int, List<Text>)], entry: Entry) {
  claim gap_entries(gaps).count_of(entry) == gaps.sum(gap => gap_entries([gap]).count_of(entry))
}

proof fn sorting_keeps_entries(sorted: [(Int, List<Text>)], gaps: [(Int, List<Text>)]) {
  require is_permutation(sorted, gaps)
  claim is_permutation(gap_entries(sorted), gap_entries(gaps))

  prove every entry in gap_entries(sorted) + gap_entries(gaps) {
    gap_entries(sorted).count_of(entry) == gap_entries(gaps).count_of(entry)
  } by {
    // Each count is a sum over the gaps, and sorting doesn't change a sum.
    entries_by_gap(sorted, entry)
  }
}

proof fn entries_keep_pods(entries: [Entry], rows: [Row]) {
  require is_permutation(entries, entries_of(rows))
  claim entries.sum(entry => entry.pods) == sheets.pods_in(rows)

  permutation_sum(entries, entries_of(rows), entry => entry.pods)
}

proof fn gaps_lose_no_pods(gaps: [Row]) {
  require every row in gaps { sheets.pods_of(row) == 0 }
  claim without_pods(gaps) == entries_of(gaps)
}

proof fn entries_add_up(plots: [PlotRecord], rows: [Row], gaps: [Entry], withheld: [Entry]) {
  require records.account_for(plots, rows)
  require is_permutation(gaps, without_pods(records.listed_gaps(plots)))
  require is_permutation(withheld, entries_of(records.withheld(plots)))

  spec harvests = entries_of(records.harvests(plots))
  claim is_permutation(harvests + gaps + withheld, entries_of(rows))
  claim harvests.sum(entry => entry.pods) + withheld.sum(entry => entry.pods)
    == sheets.pods_in(rows)

  gaps_lose_no_pods(records.listed_gaps(plots))
  permutation_map(records.all_rows(plots), rows, row => entry_of(row))
  entries_keep_pods(harvests, records.harvests(plots))
  entries_keep_pods(withheld, records.withheld(plots))  // These are only in another order.
}

// Sheets that may be too short to be a whole census.
import server/scenarios
import ../main { with_tool }
import ../samples { map_of }
import ./runs {
  printed, run_on, saved_lines, sheets_of, six_trees, unmeasured, walked_from_the_left,
}

test "one row with the wrong year isn't taken for a census" with scenarios {
  with_tool(() => {
    sheets = six_trees("East", ["50", "51", "52"]).replace("2021,6", "2012,6")
    expect printed(run_on(map_of("East", "ABCDEF"), sheets)) == """
      East 2012: held back, as it has too few rows to be a whole census
      East 2019: top-left-rows-straight, 0 gaps skipped
      East 2020: top-left-rows-straight, 0 gaps skipped
      East 2021: top-left-rows-straight, 1 gap skipped
      trees: 6 on the map + 0 new = 6
      rows: 17 placed + 1 withheld = 18
      pods: 387 placed + 36 withheld = 423

      """
    expect saved_lines("withheld.csv")
      == ["too_few_rows,East,2012,36,37.0,F,alive,6,sheets.csv,19,,"]
  })
}

// The first rows of three years of six trees.
fn first_rows(plot: Str, count: Int) -> Text {
  six_trees(plot, ["50", "51", "52"]).lines()[..count].join("\n") + "\n"
}

test "half of the usual count is a whole census, and dead rows count toward it" with scenarios {
  with_tool(() => {
    var sheets = first_rows("East", 15) + first_rows("South", 14) + first_rows("West", 8)
    for at in 2..6 {
      sheets.add("South,2021,{at + 1},{"ABCDEF"[at..at + 1]},,,dead\n")
    }

    map = ["East", "South", "West"].map(plot => map_of(plot, "ABCDEF")).join("")
    expect printed(run_on(map, sheets)) == """
      East 2019: top-left-rows-straight, 0 gaps skipped
      East 2020: top-left-rows-straight, 0 gaps skipped
      East 2021: top-left-rows-straight, 3 gaps skipped
      South 2019: top-left-rows-straight, 0 gaps skipped
      South 2020: top-left-rows-straight, 0 gaps skipped
      South 2021: top-left-rows-straight, 0 gaps skipped
      West 2019: top-left-rows-straight, 0 gaps skipped
      West 2020: held back, as it has too few rows to be a whole census
      trees: 18 on the map + 0 new = 18
      rows: 39 placed + 2 withheld = 41
      pods: 684 placed + 43 withheld = 727

      """
    expect saved_lines("trees.csv", "West").all(line => line.contains(",standing,"))
  })
}

test "a short sheet with a known walk is taken to be whole" with scenarios {
  with_tool(() => {
    (map, sheets) = (map_of("West", "ABCDEF"), first_rows("West", 8))
    expect printed(run_on(map, sheets, walks: "West,2020,top-left-rows-straight")) == """
      West 2019: top-left-rows-straight, 0 gaps skipped
      West 2020: top-left-rows-straight, 4 gaps skipped
      trees: 6 on the map + 0 new = 6
      rows: 8 placed + 0 withheld = 8
      pods: 124 placed + 0 withheld = 124

      """
  })
}

test "a whole plot's or year's walk doesn't make a census of a stray row" with scenarios {
  with_tool(() => {
    sheets = sheets_of("East", 2019, [unmeasured, unmeasured]) + sheets_of("East", 2091, ["A,,9"])
    walks = walked_from_the_left(["East,2019", "East,2020", each("East,", ",2091")])
    run = run_on(map_of("East", "AAA AAA"), sheets, walks, findings: each("", "East,2091,1,1,1,"))
    expect run.stdout.lines()[2]
      == "East 2091: held back, as it has too few rows to be a whole census"
    expect saved_lines("trees.csv", ",standing,").size == 6
  })
}

test "a year that was dragged down its column makes no censuses" with scenarios {
  with_tool(() => {
    letters = "ABCDEFGHIJKL"
    var sheets = "", expected = "East 2012: top-left-rows-straight, 0 gaps skipped\n"
    for at, girth in [30, 45, 60, 35, 50, 65, 40, 55, 32, 47, 62, 37] {
      sheets.add("East,2012,{at + 1},{letters[at..at + 1]},{girth},5,\n")
      sheets.add("East,{2013 + at},{at + 1},{letters[at..at + 1]},{girth + 1},5,\n")
      expected.add("East {2013 + at}: held back, as it has too few rows to be a whole census\n")
    }

    map = map_of("East", "ABCD EFGH IJKL", planted: 1995)
    expect printed(run_on(map, sheets, walks: "East,,top-left-rows-straight")) == expected + """
      trees: 12 on the map + 0 new = 12
      rows: 12 placed + 12 withheld = 24
      pods: 60 placed + 60 withheld = 120

      """
    expect saved_lines("trees.csv").all(line => line.contains(",standing,"))
  })
}

test "a plot's only sheet needs a tenth of the trees planted by then, or its own line"
    with scenarios {
  with_tool(() => {
    map = ["East", "North", "South", "West"]
        .map(plot => map_of(plot, "ABCDEFGHIJ", planted: 1995))
        .join("")
      + "East,1,11,K,\nSouth,1,11,K,2020\nWest,1,11,K,1995\n"
    sheets =
      "East,2019,1,A,40,1,\nNorth,2019,1,A,40,2,\nSouth,2019,1,A,40,4,\nWest,2019,1,A,40,8,\n"
    expect printed(run_on(map, sheets, walks: walked_from_the_left([",2019", "West,2019"]))) == """
      East 2019: held back, as it has too few rows to be a whole census
      North 2019: top-left-rows-straight, 9 gaps skipped
      South 2019: top-left-rows-straight, 10 gaps skipped
      West 2019: top-left-rows-straight, 10 gaps skipped
      trees: 43 on the map + 0 new = 43
      rows: 3 placed + 1 withheld = 4
      pods: 14 placed + 1 withheld = 15

      """
  })
}

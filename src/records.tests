import ./samples

fn converted(picture: Str, years: [Sheet]) -> List<PlotRecord> {
  convert(Map.of_pairs([("a", samples.plot(picture))]), years.flat_map(sheet => sheet.rows))
}

fn PlotRecord.ids(self) -> List<Text> {
  @spots.flat_map(record => record.history.trees.map(tree => tree_id(@name, record.spot, tree)))
}

test "a seedling on a sheet that was walked backward gets a new id" {
  years = [samples.sheet(2020, "D71 C61 B4 A41"), samples.sheet(2019, "A40 B50 C60 D70")]
  [plot] = converted("ABCD", years) else panic("there's one plot")
  expect plot.ids() == ["A-r1-p1", "A-r1-p2", "A-r1-p2-2020", "A-r1-p3", "A-r1-p4"]
  expect plot.spots[1].history.trees.map(tree => tree.harvests.map(row => row.girth))
    == [[500], [40]]
  expect plot.withheld.is_empty()
}

test "a plot with no sheets keeps its trees, and a sheet with no plot is withheld" {
  stray = Row { ..samples.row(2020, none), plot: Name("B") }
  found = converted("A.A", [Sheet { year: 2020, rows: [stray] }])
  expect found.map(plot => plot.ids()) == [["A-r1-p1", "A-r1-p3"], []]
  expect found[1].withheld == [(stray, :unknown_plot)]
}

test "a row with a spot but no tree is withheld too" {
  years = [samples.sheet(2019, "A40"), samples.sheet(2020, "A"), samples.sheet(2021, "A7")]
  expect converted("A", years)[0].withheld == [(years[1].rows[0], :unclear_tree)]
}

test "ids differ even where one plot is named like another's tree" {
  map = planting.read_map(
    "map.csv",
    "plot,row,position,variety,planted\nA,1,1,X,\nA,11,1,X,\nA,1,11,X,\nA-r1-p1,1,1,X,\na,2,1,X,\n",
  )
  expect convert(map, []).flat_map(plot => plot.ids())
    == ["A-r1-p1", "A-r1-p11", "A-r2-p1", "A-r11-p1", "A-r1-p1-r1-p1"]
}

type Few = Int where 0 <= it <= 3

// Few values, so that rows and plantings often fall on the same year and the same spot.
table When | year: Year {
  earliest | 1000
  first    | 2019
  second   | 2020
  third    | 2021
  latest   | 9999
}

data OddRow { when: When, variety: Few, girth: sheets.Girth?, pods: u32?, status: sheets.Status }

test "any rows on any map come out once each" (
  plantings: [When?; 3],
  spot_count: Few,
  odd_rows: List<OddRow>,
) {
  spots = List.filled_by(spot_count, at => {
    planted = planting.Planting { variety: Name("{at}"), year: plantings[at]?.year }
    Spot { row: 1, position: u32(at), planting: planted }
  })

  var rows = List<Row>(), counts = Map<Year, Int>()
  for line, odd in odd_rows {
    year = odd.when.year
    counts.increment(year)
    written = samples.row(year, odd.girth, "{odd.variety}", odd.status)
    rows.push(Row { ..written, line, number: u32(counts[year]), pods: odd.pods })
  }

  plot = convert(Map.of_pairs([("a", Plot { name: Name("A"), spots })]), rows)[0]
  var found = plot.withheld.map(((row, _)) => row)
  for record in plot.spots {
    found.extend(record.history.listed_gaps)
    for tree in record.history.trees { found.extend(tree.harvests) }
  }

  expect found.sorted_by(row => row.line) == rows
  expect Set.of(plot.ids()).size == plot.ids().size
}

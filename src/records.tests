import ./samples

fn converted(picture: Str, years: [Sheet]) -> List<PlotRecord> {
  convert(Map.of_pairs([("a", samples.plot(picture))]), years.flat_map(sheet => sheet.rows))
}

fn PlotRecord.ids(self) -> List<Text> {
  @spots.flat_map(record => record.history.trees.map(tree => tree_id(@name, record.spot, tree)))
}

test "a seedling on a sheet that was walked backward gets a new id" {
  years = [samples.sheet(2020, "D71 C61 B4 A41"), samples.sheet(2019, "A40 B50 C60 D70")]
  [plot] = converted("ABCD", years) else panic("there's one plot")
  expect plot.ids() == ["A-r1-p1", "A-r1-p2", "A-r1-p2-2020", "A-r1-p3", "A-r1-p4"]
  expect plot.spots[1].history.trees.map(tree => tree.harvests.map(row => row.girth))
    == [[500], [40]]
  expect plot.withheld.is_empty()
}

test "a plot with no sheets keeps its trees, and a sheet with no plot is withheld" {
  stray = Row { ..samples.row(2020, none), plot: Name("B") }
  found = converted("A.A", [Sheet { year: 2020, rows: [stray] }])
  expect found.map(plot => plot.ids()) == [["A-r1-p1", "A-r1-p3"], []]
  expect found[1].withheld == [(stray, :held(:unknown_plot))]
}

test "a row with a spot but no tree is withheld too" {
  years = [samples.sheet(2019, "A40"), samples.sheet(2020, "A"), samples.sheet(2021, "A7")]
  expect converted("A", years)[0].withheld == [(years[1].rows[0], :unclear_tree)]
}

test "ids differ even where one plot is named like another's tree" {
  map = planting.read_map(
    "map.csv",
    "plot,row,position,variety,planted\nA,1,1,X,\nA,11,1,X,\nA,1,11,X,\nA-r1-p1,1,1,X,\na,2,1,X,\n",
  )
  expect convert(map, []).flat_map(plot => plot.ids())
    == ["A-r1-p1", "A-r1-p11", "A-r2-p1", "A-r11-p1", "A-r1-p1-r1-p1"]
}

type Few = Int where 0 <= it <= 3

// Few values, so that rows and plantings often fall on the same year and the same spot.
table When | year: Year {
  earliest | 1000
  first    | 2019
  second   | 2020
  third    | 2021
  latest   | 9999
}

data OddRow { when: When, variety: Few, girth: sheets.Girth?, pods: u32?, status: sheets.Status }

test "any rows on any map come out once each" (
  plantings: [When?; 3],
  spot_count: Few,
  odd_rows: List<OddRow>,
) {
  spots = List.filled_by(spot_count, at => {
    planted = planting.Planting { variety: Name("{at}"), year: plantings[at]?.year }
    Spot { row: 1, position: u32(at), planting: planted }
  })

  var rows = List<Row>(), counts = Map<Year, Int>()
  for line, odd in odd_rows {
    year = odd.when.year
    counts.increment(year)
    written = samples.row(year, odd.girth, "{odd.variety}", odd.status)
    rows.push(Row { ..written, line, number: u32(counts[year]), pods: odd.pods })
  }

  plot = convert(Map.of_pairs([("a", Plot { name: Name("A"), spots })]), rows)[0]
  var found = plot.withheld.map(((row, _)) => row)
  for record in plot.spots {
    found.extend(record.history.listed_gaps)
    for tree in record.history.trees { found.extend(tree.harvests) }
  }

  expect found.sorted_by(row => row.line) == rows
  expect Set.of(plot.ids()).size == plot.ids().size
}

// How the row that marks a seedling comes to have no position.
type Mishap = repeated_number | too_many_rows | too_few_rows | unsure_position

type Age = Int where 0 <= it <= 20
type Growth = Int where 1 <= it <= 6
type Measured = List<Bool> where 1 <= it.size <= 3

test "a marked seedling never gets an older tree's identity, however its mark is withheld" (
  age: Age,
  growth: Growth,
  has_earlier_census: Bool,
  measured: Measured,
) {
  var plot = samples.plot("ABCXXDEF"), years = List<Sheet>()
  plot.spots[3].planting = planting.Planting { variety: Name("X"), year: Year(2019 - age) }
  if has_earlier_census {
    years.push(samples.sheet(2018, "A30 B40 C50 X X D60 E70 F80"))
  }

  mishap = each(Mishap.all)
  var marked = samples.sheet(2019, match mishap {
    :repeated_number => "A31 B41 C51 X X D61 E71 F81"
    :too_many_rows => "A31 B41 C51 X X D61 E71 F81 G91"
    :too_few_rows => "X"
    :unsure_position => "A31 B41 C51 X D61 E71 F81"
  })

  marked.rows[if mishap is :too_few_rows { 0 } else { 3 }].status = :replanted
  if mishap is :repeated_number { marked.rows[1].number = 1 }
  years.push(marked)

  // It was planted out just after the census of 2018, and may grow as fast as any seedling can.
  for at, has_girth in measured {
    girth = if has_girth { "{5 + growth * (2 + at)}" } else { "" }
    years.push(samples.sheet(Year(2020 + at), "A32 B42 C52 X{girth} X D62 E72 F82"))
  }

  [found] = convert(Map.of_pairs([("a", plot)]), years.flat_map(sheet => sheet.rows))
    else panic("there's one plot")
  trees = found.spots[3].history.trees

  // A later girth can show which spot an unsure mark was on.
  is_settled =
    mishap is :unsure_position and measured.has(true) and trees.any(tree => tree.origin is :marked)
  expect is_settled
    or found.withheld.any(
      ((row, reason)) => row.status is :replanted and reason.name() == mishap.name
    )
  expect trees.any(tree => tree.harvests.any(row => row.year > 2019))
  for tree in trees {
    if tree.harvests.any(row => row.year > 2019) {
      expect tree.origin is not :map
        and tree.since is some(since)
        and if is_settled { since >= 2019 } else { since > 2019 }
    }
  }
}

import csv
import ./farm { Habits }
import ./planting { Plot }
import ./samples

fn source() -> List<Row> {
  [
    samples.sheet(2019, "A40.5 B50 C60 D70 ."),
    samples.sheet(2020, "C61 B4 A41"),
    samples.sheet(2021, "A A A A A A"),
  ].flat_map(sheet => sheet.rows)
}

fn converted() -> List<PlotRecord> {
  records.convert(Map.of_pairs([("a", samples.plot("ABCD."))]), source())
}

fn file(name: Str) -> Text { Map.of_pairs(files(converted()))[name].text.trim_end() }

test "trees.csv has each tree's origin and fate" {
  expect file("trees.csv") == """
    tree,plot,row,position,variety,origin,since,last_seen,fate,gone_by,replaces,pods
    A-r1-p1,A,1,1,A,map,2000,2020,standing,,,2
    A-r1-p2,A,1,2,B,map,2000,2019,replaced,2020,,1
    A-r1-p2-2020,A,1,2,B,thinner_trunk,2020,2020,standing,,A-r1-p2,1
    A-r1-p3,A,1,3,C,map,2000,2020,standing,,,2
    A-r1-p4,A,1,4,D,map,2000,2019,missing,2020,,1
    """
}

test "trees.csv says when a tree died, and which tree took its place" {
  years = [samples.sheet(2019, "."), samples.sheet(2020, "B4")]
  plots =
    records.convert(Map.of_pairs([("a", samples.plot("A"))]), years.flat_map(sheet => sheet.rows))
  expect Map.of_pairs(files(plots))["trees.csv"].text.lines()[1..] == [
    "A-r1-p1,A,1,1,A,map,2000,2000,dead,2019,,0",
    "A-r1-p1-2020,A,1,1,B,filled_gap,2020,2020,standing,,A-r1-p1,1",
  ]
}

test "harvests.csv has each tree's rows, and where they came from" {
  expect file("harvests.csv") == """
    tree,year,pods,girth_cm,variety,number,file,line
    A-r1-p1,2019,1,40.5,A,1,sheet.csv,2
    A-r1-p1,2020,1,41.0,A,3,sheet.csv,4
    A-r1-p2,2019,1,50.0,B,2,sheet.csv,3
    A-r1-p2-2020,2020,1,4.0,B,2,sheet.csv,3
    A-r1-p3,2019,1,60.0,C,3,sheet.csv,4
    A-r1-p3,2020,1,61.0,C,1,sheet.csv,2
    A-r1-p4,2019,1,70.0,D,4,sheet.csv,5
    """
}

test "gaps.csv has the gaps that were listed and those that were skipped" {
  expect file("gaps.csv") == """
    plot,row,position,year,how,number,file,line
    A,1,4,2020,skipped,,,
    A,1,5,2019,listed,5,sheet.csv,6
    A,1,5,2020,skipped,,,
    """
}

test "withheld.csv has the whole of each row" {
  lines = file("withheld.csv").lines()
  expect lines[0] == "reason,plot,year,pods,girth_cm,variety,status,number,file,line,row,position"
  expect lines[1] == "too_many_rows,A,2021,1,,A,alive,1,sheet.csv,2,,"
  expect lines.size == 7
}

test "withheld.csv says where a row was, if it found a position but no tree" {
  rows = [
    samples.sheet(2019, "A40 B50 C60 D70 E30 F80 G45 G45"),
    samples.sheet(2020, "G46 F E31 D71 C6.1 B51 A41"),
    samples.sheet(2021, "A42 B52 C62 D72 E32 F4 G47 G47"),
  ].flat_map(sheet => sheet.rows)
  plots = records.convert(Map.of_pairs([("a", samples.plot("ABCD EFGG"))]), rows)
  withheld = read_back(Map.of_pairs(files(plots))["withheld.csv"].text)
  expect withheld.map(line => "{line["reason"]},{line["row"]},{line["position"]}")
    == ["unsure_position,,", "unclear_tree,2,2", "odd_girth,1,3"]
}

test "sheets.csv has each sheet's walk and its rival" {
  rows = csv.rows(file("sheets.csv"), ',')
  expect rows[0].join(",") == "plot,year,result,walk,rival,lead,rows,withheld,skipped"
  expect rows[2][..5].join(",") == "A,2020,placed,top-right-rows-straight,top-left-rows-straight"
  expect rows[2][5].to_int() is some(lead) and lead >= 30
  expect rows[2][6..].join(",") == "3,0,2"
  expect rows[3].join(",") == "A,2021,too_many_rows,,,,6,6,0"
}

test "a sheet that's all pinned has no walk and no rival, and nor has one that's against its pins" {
  rows = samples.sheet(2019, "C@2 A@0 B@1").rows + samples.sheet(2020, "A@1 B C D").rows
  plots = records.convert(Map.of_pairs([("a", samples.plot("ABCD"))]), rows)
  expect Map.of_pairs(files(plots))["sheets.csv"].text.lines()[1..]
    == ["A,2019,placed,pinned,,,3,0,1", "A,2020,against_pins,,,,4,4,0"]
  expect summary(plots, rows)[..2]
    == ["A 2019: pinned, 1 gap skipped", "A 2020: held back, as no walk fits its pins"]
}

test "the summary accounts for every row and pod" {
  expect summary(converted(), source()) == [
    "A 2019: top-left-rows-straight, 0 gaps skipped",
    "A 2020: top-right-rows-straight, 2 gaps skipped",
    "A 2021: held back, as it has more rows than the plot has positions",
    "trees: 4 on the map + 1 new = 5",
    "rows: 8 placed + 6 withheld = 14",
    "pods: 7 placed + 6 withheld = 13",
  ]
}

// Reads a file as a database would, with each line's cells by the name of their column.
fn read_back(text: Str) -> List<Map<Text, Text>> {
  lines = csv.rows(text, ',')
  lines[1..].map(cells => {
    expect cells.size == lines[0].size
    Map.of_pairs(List.filled_by(cells.size, at => (lines[0][at], cells[at])))
  })
}

fn number_in(line: Map<Text, Text>, column: Str) -> Int? { try line.get(column)?.to_int() }

table OddName | text: Str {
  comma       | "North, low"
  quote       | "the \"old\" plot"
  broken      | "two\nlines"
  like_id     | "A-r1-p1"
}

test "read back, the files have each row once, with its pods, and each tree once" (
  seed: u32,
  odd: OddName,
) {
  grown = farm.grow_farm(seed, Habits { slips: 0.1, blunders: 0.3, years: 3 })
  name = Name(odd.text)

  // Some trees die with their last pods on them, and some pods aren't counted.
  rows = grown.rows.map(row => {
    status: sheets.Status = if row.line % 17 == 0 { :dead } else { row.status }
    Row {
      ..row,
      plot: name,
      file: odd.text,
      status,
      pods: if row.line % 11 == 0 { none } else { row.pods },
    }
  })

  plots = records.convert(Map.of_pairs([(name.key, Plot { name, spots: grown.plot.spots })]), rows)
  saved = Map.of_pairs(files(plots))
  harvests = read_back(saved["harvests.csv"].text)
  withheld = read_back(saved["withheld.csv"].text)
  listed = read_back(saved["gaps.csv"].text).filter(line => line["how"] == "listed")

  written = (copy harvests + withheld + listed).sorted_by(line => number_in(line, "line") else -1)
  expect written.size == rows.size
  for at, row in rows {
    line = written[at]
    expect line["file"] == odd.text and number_in(line, "line") == row.line
    expect number_in(line, "year") == row.year and number_in(line, "number") == Int(row.number)
    if not line.has("pods") {
      expect row.pods is none | some(0)
      continue
    }

    expect number_in(line, "pods") == row.pods.map(pods => Int(pods))
    expect line["girth_cm"].replace(".", "").to_int() == row.girth.map(girth => Int(girth))
    expect line["variety"] == (row.variety?.text else "")
  }

  var standing = Map<(Text, Text), Text>(), ids = Set<Text>()
  for tree in read_back(saved["trees.csv"].text) {
    expect ids.add(tree["tree"]) and tree["plot"] == odd.text
    edit previous = standing.get_or_insert((tree["row"], tree["position"]), "")
    expect tree["replaces"] == previous
    previous = tree["tree"]

    own = harvests.filter(line => line["tree"] == tree["tree"])
    expect number_in(tree, "pods") == own.sum(line => number_in(line, "pods") else 0)
    expect Set.of(own.map(line => line["year"])).size == own.size
  }

  expect harvests.all(line => ids.has(line["tree"]))
}

import ./samples

fn source() -> List<Row> {
  [
    samples.sheet(2019, "A40.5 B50 C60 D70 ."),
    samples.sheet(2020, "C61 B4 A41"),
    samples.sheet(2021, "A A A A A A"),
  ].flat_map(sheet => sheet.rows)
}

fn converted() -> List<PlotRecord> {
  records.convert(Map.of_pairs([("a", samples.plot("ABCD."))]), source())
}

fn file(name: Str) -> Text { Map.of_pairs(files(converted()))[name].trim_end() }

test "trees.csv has each tree's origin and fate" {
  expect file("trees.csv") == """
    tree,plot,row,position,variety,origin,since,last_seen,fate,gone_by,replaces,pods
    A-r1-p1,A,1,1,A,map,2000,2020,standing,,,2
    A-r1-p2,A,1,2,B,map,2000,2019,replaced,2020,,1
    A-r1-p2-2020,A,1,2,B,thinner_trunk,2020,2020,standing,,A-r1-p2,1
    A-r1-p3,A,1,3,C,map,2000,2020,standing,,,2
    A-r1-p4,A,1,4,D,map,2000,2019,missing,2020,,1
    """
}

test "harvests.csv has each tree's rows, and where they came from" {
  expect file("harvests.csv") == """
    tree,year,pods,girth_cm,variety,number,file,line
    A-r1-p1,2019,1,40.5,A,1,sheet.csv,2
    A-r1-p1,2020,1,41.0,A,3,sheet.csv,4
    A-r1-p2,2019,1,50.0,B,2,sheet.csv,3
    A-r1-p2-2020,2020,1,4.0,B,2,sheet.csv,3
    A-r1-p3,2019,1,60.0,C,3,sheet.csv,4
    A-r1-p3,2020,1,61.0,C,1,sheet.csv,2
    A-r1-p4,2019,1,70.0,D,4,sheet.csv,5
    """
}

test "gaps.csv has the gaps that were listed and those that were skipped" {
  expect file("gaps.csv") == """
    plot,row,position,year,how,number,file,line
    A,1,4,2020,skipped,,,
    A,1,5,2019,listed,5,sheet.csv,6
    A,1,5,2020,skipped,,,
    """
}

test "withheld.csv has the whole of each row" {
  lines = file("withheld.csv").lines()
  expect lines[0] == "reason,plot,year,pods,girth_cm,variety,status,number,file,line"
  expect lines[1] == "too_many_rows,A,2021,1,,A,alive,1,sheet.csv,2"
  expect lines.size == 7
}

test "sheets.csv has each sheet's walk and its rival" {
  rows = csv.rows(file("sheets.csv"), ',')
  expect rows[0].join(",") == "plot,year,result,walk,rival,lead,rows,withheld,skipped"
  expect rows[2][..5].join(",") == "A,2020,placed,top-right-rows-straight,top-left-rows-straight"
  expect rows[2][5].to_int() is some(lead) and lead >= 30
  expect rows[2][6..].join(",") == "3,0,2"
  expect rows[3].join(",") == "A,2021,too_many_rows,,,,6,6,0"
}

test "the summary accounts for every row and pod" {
  expect summary(converted(), source()) == [
    "A 2019: top-left-rows-straight, 0 gaps skipped",
    "A 2020: top-right-rows-straight, 2 gaps skipped",
    "A 2021: held back, as it has more rows than the plot has positions",
    "trees: 4 on the map + 1 new = 5",
    "rows: 8 placed + 6 withheld = 14",
    "pods: 7 placed + 6 withheld = 13",
  ]
}

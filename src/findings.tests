import ./samples

const header = "plot,year,number,row,position,tree\n"

fn plots() -> Map<Text, Plot> { Map.of_pairs([("a", samples.plot("AB CD"))]) }

// The fourth row is replanted, the last sheet repeats its first number, and B isn't on the map.
fn source() -> List<Row> {
  var rows = samples.sheet(2019, "A B C D").rows
    + samples.sheet(2020, "A B . D").rows
    + samples.sheet(2021, "A B").rows
  rows[3].status = :replanted
  rows + [samples.row(2021, none), Row { ..samples.row(2021, none), plot: Name("B") }]
}

fn mistake(lines: Str) -> Text {
  var rows = source()
  _ = read("f.csv", header + lines, plots(), edit rows) catch e { return "{e}" }
  "no mistake"
}

test "a finding pins its row, and keeps its cells as they were typed" {
  var rows = source(), expected = source()
  text = "note,tree,position,row,number,year,plot\nmine,,1,2,04,2020, a \n\n,,1,2,3,2019,A\n"
  expect read("f.csv", text, plots(), edit rows).map(finding => finding.cells.join(","))
    == ["a,2020,04,2,1,", "A,2019,3,2,1,"]
  expected[2].pin = 2
  expected[7].pin = 2
  expect rows == expected
}

test "a line has to name exactly one row" {
  expect mistake("A,2019,5,1,1,") == "f.csv:2: A 2019 has no row with the number 5"
  expect mistake("A,2018,1,1,1,") == "f.csv:2: A 2018 has no row with the number 1"
  expect mistake("A,2021,2,1,2,\nA,2021,1,1,1,") == "f.csv:3: A 2021 has 2 rows with the number 1"
}

test "a position has to be on the map" {
  (row, position) = each((0, 1), (1, 3), (2, 0), (3, 1))
  expect mistake("A,2019,1,{row},{position},")
    == "f.csv:2: row {row}, position {position} of A isn't on the map"
  expect mistake("B,2021,1,1,1,") == "f.csv:2: row 1, position 1 of B isn't on the map"
  expect mistake("A,2019,1,,1,").starts_with("f.csv:2: row should be a whole number")
}

test "a row has one line, and so does a position in one year" {
  expect mistake("A,2019,1,1,1,\na,2019,1,1,{each(1, 2)},")
    == "f.csv:3: number 1 of a 2019 is listed twice"
  expect mistake("A,2019,1,1,1,\na,2019,2,1,1,")
    == "f.csv:3: another row of a 2019 is already pinned to that position"
}

test "new counts as a mark, in any case, and the written status is kept" {
  var rows = source()
  _ = read("f.csv", header + "A,2019,3,2,1,New\nA,2019,4,2,2,NEW", plots(), edit rows)
  expect rows[2..5].map(row => (row.status, row.written_status()))
    == [(:replanted, :alive), (:replanted, :replanted), (:alive, :alive)]
}

test "a word under tree has to be known, and to suit its row" {
  expect mistake("A,2019,1,1,1,old") == `f.csv:2: tree should be same, new or blank, but is "old"`
  word = each("same", "new")
  expect mistake("A,2020,3,2,1,{word}")
    == "f.csv:2: tree should be blank for a dead or gap row, but is \"{word}\""
  expect mistake("A,2019,4,2,2,Same")
    == `f.csv:2: tree should be new or blank for a replanted row, but is "Same"`
  expect mistake("A,2020,3,2,1,") == "no mistake"
}

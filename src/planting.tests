const header = "plot,row,position,variety,planted\n"

fn problem(text: Str) -> Text {
  _ = read_map("map.csv", text) catch e { return "{e}" }
  "no problem"
}

test "spots are gathered by plot, and sorted row by row" {
  plots = read_map("map.csv", header + "A,2,1,,2001\nB,1,1,ICS 1,\n a ,1,2,,\nA,1,1,ICS 1,2000\n")
  expect plots.keys() == ["a", "b"]
  expect plots["a"].name.text == "A"
  expect plots["a"].spots == [
    Spot { row: 1, position: 1, planting: Planting { variety: Name("ICS 1"), year: 2000 } },
    Spot { row: 1, position: 2, planting: none },
    Spot { row: 2, position: 1, planting: Planting { variety: none, year: 2001 } },
  ]
}

test "a spreadsheet's export is read" {
  text = "\u{feff}Notes, Plot,Row,Position,Variety,Planted\r\n\"wet, low\",A,1,1,X,\r\n,,,,,\r\n"
  expect read_map("map.csv", text)["a"].spots.size == 1
}

test "the columns that aren't read may share a name, but those that are may not" {
  text = "plot,row,notes,position,variety,planted,notes\nA,1,wet,1,X,,low\n"
  expect read_map("map.csv", text)["a"].spots.size == 1
  expect problem("plot,row,position,variety,planted,Row\n")
    == "map.csv:1: two columns have the same name"
}

test "a line of spaces is blank, but any other needs all of its cells" {
  expect read_map("map.csv", header + "A,1,1,X,\n \n")["a"].spots.size == 1
  expect problem(header + each("A,1,1,X\n", "A,1,1,X,,\n"))
    == "map.csv:2: a row has a different number of cells than the header"
}

test "a header that follows blank lines is reported with its own line" {
  expect problem("\n\nplot\n") == "map.csv:3: the header has no column called row"
}

test "a mistake is reported with its line" {
  expect problem("") == "map.csv:1: the header has no column called plot"
  expect problem("plot,row,position,planted\n")
    == "map.csv:1: the header has no column called variety"
  expect problem(header + ",1,1,X,\n") == "map.csv:2: plot is blank"
  expect problem(header + "A,-1,1,X,\n")
    == `map.csv:2: row should be a whole number from 0 to 4294967295, but is "-1"`
  expect problem(header + "A,1,1,X,98\n")
    == `map.csv:2: planted should be a year of four digits, but is "98"`
  expect problem(header + "A,1,1,X,\na,1,1,Y,\n")
    == "map.csv:3: row 1, position 1 of a is listed twice"
  expect problem(header + "A,1,1,\"X,\n") == "map.csv:2: a quote isn't closed"
}

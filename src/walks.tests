fn spots_at(places: [(u32, u32)]) -> List<Spot> {
  places.map(((row, position)) => Spot { row, position, planting: none })
}

test "every pattern, on two rows of three" {
  // 0 1 2
  // 3 4 5
  spots = spots_at([(1, 1), (1, 2), (1, 3), (2, 1), (2, 2), (2, 3)])
  expect all().map(walk => "{walk.name()} {walk.route(spots).map(at => "{at}").join("")}") == [
    "top-left-rows-straight 012345",
    "top-right-rows-straight 210543",
    "bottom-left-rows-straight 345012",
    "bottom-right-rows-straight 543210",
    "top-left-rows-snake 012543",
    "top-right-rows-snake 210345",
    "bottom-left-rows-snake 345210",
    "bottom-right-rows-snake 543012",
    "top-left-columns-straight 031425",
    "top-right-columns-straight 251403",
    "bottom-left-columns-straight 304152",
    "bottom-right-columns-straight 524130",
    "top-left-columns-snake 034125",
    "top-right-columns-snake 254103",
    "bottom-left-columns-snake 301452",
    "bottom-right-columns-snake 521430",
  ]
}

test "a snake turns at each row that exists, however the rows are numbered" {
  spots = spots_at([(1, 1), (1, 2), (3, 2), (3, 3), (3, 4), (5, 1), (5, 2)])
  expect Walk { start: :top_left, lines: :rows, turns: :snake }.route(spots)
    == [0, 1, 4, 3, 2, 5, 6]
}

test "a route passes every spot once" (walk: Walk, spots: List<Spot>) {
  expect walk.route(spots).sorted() == List.filled_by(spots.size, index => index)
}

test "a known walk is read by its name" (walk: Walk) {
  expect read_known("w.csv", "plot,year,walk\nA,2019,{walk.name()}\n")[("a", 2019)] == walk
}

test "an unknown name or a second walk for one sheet is refused" {
  expect read_known("w.csv", "plot,year,walk\nA,2019,zigzag\n") fails cells.BadInput { line: 2, .. }
  expect read_known(
    "w.csv",
    "plot,year,walk\n" + "A,2019,top-left-rows-snake\n".repeat(2),
  ) fails cells.BadInput { line: 3, .. }
}

fn mistake(lines: [Str]) -> Text {
  text = "plot,year,walk\n" + lines.map(line => "{line},top-left-rows-snake\n").join("")
  _ = read_known("w.csv", text) catch e { return "{e}" }
  "no mistake"
}

test "a line may leave its plot or its year blank, but not both" {
  expect mistake(["A,2019", "A,", ",2019", "B,", ",2020", "2019,"]) == "no mistake"
  expect mistake(["A,", each(",", " , ")]) == "w.csv:3: plot and year are both blank"
  expect mistake([",19"]) == `w.csv:2: year should be a year of four digits, but is "19"`
  expect read_known("w.csv", "plot,year,walk\n{each("A,,", ",2019,")}\n") fails cells.BadInput {
    line: 2,
    ..,
  }

  expect read_known("w.csv", "plot,year,walk\n,,\n").is_empty()
}

test "a second line for a sheet, a whole plot or a whole year is refused" {
  expect mistake(["A,2019", "A,", "a,2019"]) == "w.csv:4: a 2019 is listed twice"
  expect mistake(["A,", ",2019", "a,"]) == "w.csv:4: the whole plot a is listed twice"
  expect mistake([",2019", "A,", ",2019"]) == "w.csv:4: the whole year 2019 is listed twice"
}

// Findings that say whether a row's tree is the same or new.
import server/scenarios
import ../main { with_tool }
import ../samples { map_of }
import ./runs { printed, run_on, saved_lines, sheets_of, walked_from_the_left }

fn three_years(plot: Str) -> Text {
  walked_from_the_left(["{plot},2019", "{plot},2020", "{plot},2021"])
}

test "same joins a tree across a skipped year, or a change of variety" with scenarios {
  with_tool(() => {
    east = sheets_of("East", 2019, [
      "A,,9 B,,10 C,,11 D,,12",
      "A,,10 C,,11 D,,12",
      "A,,11 B,,12 C,,13 D,,14",
    ])
    west = sheets_of("West", 2019, [
      "A,,9 B,,10 C,,11 D,,12",
      "A,,10 B,,11 F,,12 D,,13",
      "A,,11 B,,12 F,,13 D,,14",
    ])
    map = map_of("East", "ABCD", planted: 2015) + map_of("West", "ABCD", planted: 2015)
    walks = three_years("East") + three_years("West")
    findings = "East,2021,2,1,2,same\nWest,2020,3,1,3,Same\n"
    expect printed(run_on(map, east + west, walks, findings)) == """
      East 2019: top-left-rows-straight, 0 gaps skipped
      East 2020: top-left-rows-straight, 1 gap skipped
      East 2021: top-left-rows-straight, 0 gaps skipped
      West 2019: top-left-rows-straight, 0 gaps skipped
      West 2020: top-left-rows-straight, 0 gaps skipped
      West 2021: top-left-rows-straight, 0 gaps skipped
      trees: 8 on the map + 0 new = 8
      rows: 23 placed + 0 withheld = 23
      pods: 263 placed + 0 withheld = 263
      findings: 2 used + 0 refused + 0 on held sheets = 2

      """
  })
}

// Expects East's three sheets of five trees to be placed, and returns the totals after them.
fn check_east(years: [Text], findings: Str) -> Text {
  sheets = sheets_of("East", 2019, years)
  text = printed(run_on(map_of("East", "ABCDE"), sheets, three_years("East"), findings))
  placed = [2019, 2020, 2021].map(year => "East {year}: top-left-rows-straight, 0 gaps skipped\n")
  text.strip_prefix(placed.join("")) else panic("it printed {text}")
}

test "same and new say which side of a replacement a blank row is on" with scenarios {
  with_tool(() => {
    years: List<Text> = [
      "A,50,1 B,40,2 C,60,3 D,45,4 E,,5",
      "A,,11 B,41,12 C,,13 D,46,14 E,,15",
      "A,4,0 B,42,22 C,4.5,0 D,47,24 E,,25",
    ]
    expect check_east(years, "East,2020,1,1,1,same\nEast,2020,3,1,3,new\nEast,2021,5,1,5,new\n")
      == """
        trees: 5 on the map + 3 new = 8
        rows: 15 placed + 0 withheld = 15
        pods: 151 placed + 0 withheld = 151
        findings: 3 used + 0 refused + 0 on held sheets = 3

        """
    expect saved_lines("trees.csv", ",East-") == [
      "East-r1-p1-2021,East,1,1,A,thinner_trunk,2021,2021,standing,,East-r1-p1,0",
      "East-r1-p3-2020,East,1,3,C,checked,2020,2021,standing,,East-r1-p3,13",
      "East-r1-p5-2021,East,1,5,E,checked,2021,2021,standing,,East-r1-p5,25",
    ]
  })
}

test "same is refused for a seedling's girth, a dead tree and a slip" with scenarios {
  with_tool(() => {
    years: List<Text> = [
      "A,50,1 B,40,2 C,60,3 D,45,4 E,55,5",
      "A,51,11 B,41,12 C,,0,dead D,46,14 E,5.6,15",
      "A,4,0 B,42,22 C,4.5,0 D,47,24 E,57,25",
    ]
    found = "East,2021,1,1,1,same\nEast,2021,2,1,2,same\nEast,2021,3,1,3,same\nEast,2020,5,1,5,same"
    expect check_east(years, found) == """
      trees: 5 on the map + 2 new = 7
      rows: 14 placed + 1 withheld = 15
      pods: 123 placed + 15 withheld = 138
      findings: 1 used + 3 refused + 0 on held sheets = 4

      """
    expect saved_lines("findings.csv") == [
      "East,2021,1,1,1,same,refused",
      "East,2021,2,1,2,same,used",
      "East,2021,3,1,3,same,refused",
      "East,2020,5,1,5,same,refused",
    ]
  })
}

// East's map and sheets from 2019 on, with these words for its first tree's rows. The sheet of 2020
// repeats a number, and so is held back.
fn around_a_held_sheet(first: [Str]) -> (Text, Text) {
  var sheets = ""
  for age, words in first {
    year = 2019 + age
    sheets.add("East,{year},1,A,{words}\n")
    for at in 1..4 {
      number = if year == 2020 { min(at + 1, 3) } else { at + 1 }
      sheets.add("East,{year},{number},{"ABCD"[at..at + 1]},{30 + 10 * at + age},20,\n")
    }
  }

  (map_of("East", "ABCD", planted: 2005), sheets)
}

test "same is refused after a mark that a held sheet has pinned there" with scenarios {
  with_tool(() => {
    (status, word) = each(("", "new"), ("replanted", ""))
    (map, sheets) = around_a_held_sheet([",30,", ",0,{status}", ",1,", ",2,"])
    found = "East,2020,1,1,1,{word}\nEast,2021,1,1,1,same\nEast,2022,1,1,1,same\n"
    expect printed(run_on(map, sheets, findings: found)) == """
      East 2019: top-left-rows-straight, 0 gaps skipped
      East 2020: held back, as two rows have the same number
      East 2021: top-left-rows-straight, 0 gaps skipped
      East 2022: top-left-rows-straight, 0 gaps skipped
      trees: 4 on the map + 1 new = 5
      rows: 12 placed + 4 withheld = 16
      pods: 213 placed + 60 withheld = 273
      findings: 1 used + 1 refused + 1 on held sheets = 3

      """
    expect saved_lines("findings.csv", "same")
      == ["East,2021,1,1,1,same,refused", "East,2022,1,1,1,same,used"]
    expect saved_lines("trees.csv", "unconfirmed")
      == ["East-r1-p1-2021,East,1,1,A,unconfirmed,2021,2022,standing,,East-r1-p1,3"]
  })
}

test "same is used if the row joins the tree anyway, or is at another position" with scenarios {
  with_tool(() => {
    (map, sheets) = around_a_held_sheet(["30,30,", ",0,replanted", "32,28,"])
    found = "East,2020,1,1,1,\nEast,2021,1,1,1,same\nEast,2021,2,1,2,same\n"
    expect printed(run_on(map, sheets.replace("B,42", "B,"), findings: found)) == """
      East 2019: top-left-rows-straight, 0 gaps skipped
      East 2020: held back, as two rows have the same number
      East 2021: top-left-rows-straight, 0 gaps skipped
      trees: 4 on the map + 0 new = 4
      rows: 8 placed + 4 withheld = 12
      pods: 178 placed + 60 withheld = 238
      findings: 2 used + 0 refused + 1 on held sheets = 3

      """
  })
}

test "same is still believed after a held row that isn't a pinned replanting" with scenarios {
  with_tool(() => {
    pinned = "East,2020,1,1,1,\n"
    (status, pin) = each(("replanted", ""), ("", pinned), ("dead", pinned))
    (map, sheets) = around_a_held_sheet([",30,", ",0,{status}", ",1,"])
    expect run_on(map, sheets, findings: "{pin}East,2021,1,1,1,same\n").exit_code == 0
    expect saved_lines("findings.csv", "same") == ["East,2021,1,1,1,same,used"]
  })
}

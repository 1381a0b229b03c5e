// Girths that were miswritten, that fell further than a trunk can, or that are 0.
import server/scenarios
import ../main { with_tool }
import ../samples { map_of }
import ./runs { printed, run_on, saved_lines, six_trees }

// Expects every sheet to be placed, and returns the totals that are printed after them.
fn totals_for(sheets: Str) -> Text {
  var placed = ""
  for age in 0..sheets.count("East") / 6 {
    placed.add("East {2019 + age}: top-left-rows-straight, 0 gaps skipped\n")
  }

  text = printed(run_on(map_of("East", "ABCDEF"), sheets))
  expect text.starts_with(placed)
  text[placed.size..]
}

test "a miswritten first girth is withheld" with scenarios {
  with_tool(() => {
    expect totals_for(six_trees("East", ["500", "51", "52"])) == """
      trees: 6 on the map + 0 new = 6
      rows: 17 placed + 1 withheld = 18
      pods: 411 placed + 12 withheld = 423

      """
    expect saved_lines("withheld.csv")
      == ["odd_girth,East,2019,12,500.0,B,alive,2,sheets.csv,3,1,2"]
  })
}

test "a miswritten last girth is withheld" with scenarios {
  with_tool(() => {
    expect totals_for(six_trees("East", ["50", "51", "25.2"])) == """
      trees: 6 on the map + 0 new = 6
      rows: 17 placed + 1 withheld = 18
      pods: 391 placed + 32 withheld = 423

      """
    expect saved_lines("withheld.csv")
      == ["odd_girth,East,2021,32,25.2,B,alive,2,sheets.csv,15,1,2"]
  })
}

test "a year after the last measure, 11.0 cm is a seedling and 11.1 is a slip" with scenarios {
  with_tool(() => {
    sheets = six_trees("East", ["50", "51", "11.0"])
    expect totals_for(sheets.replace("11.0,32", "11.0,0").replace("57,35", "11.1,1")) == """
      trees: 6 on the map + 1 new = 7
      rows: 17 placed + 1 withheld = 18
      pods: 356 placed + 1 withheld = 357

      """
    expect saved_lines("trees.csv", "p2-2021")
      == ["East-r1-p2-2021,East,1,2,B,thinner_trunk,2021,2021,standing,,East-r1-p2,0"]
  })
}

test "a row with no girth is placed after a miswritten first girth" with scenarios {
  with_tool(() => {
    expect totals_for(six_trees("East", ["500", "", "52", "53"])) == """
      trees: 6 on the map + 0 new = 6
      rows: 23 placed + 1 withheld = 24
      pods: 672 placed + 12 withheld = 684

      """
  })
}

test "a row with no girth is placed before a miswritten last girth" with scenarios {
  with_tool(() => {
    expect totals_for(six_trees("East", ["50", "51", "", "25.3"])) == """
      trees: 6 on the map + 0 new = 6
      rows: 23 placed + 1 withheld = 24
      pods: 642 placed + 42 withheld = 684

      """
  })
}

test "two measures can't settle an impossible drop" with scenarios {
  with_tool(() => {
    expect totals_for(six_trees("East", ["50", "25.1"])) == """
      trees: 6 on the map + 1 new = 7
      rows: 12 placed + 0 withheld = 12
      pods: 222 placed + 0 withheld = 222

      """
    expect saved_lines("trees.csv", "p2-2020")
      == ["East-r1-p2-2020,East,1,2,B,unconfirmed,2020,2020,standing,,East-r1-p2,22"]
  })
}

test "an impossible drop that lasts is an unconfirmed tree" with scenarios {
  with_tool(() => {
    expect totals_for(six_trees("East", ["50", "51", "30", "31"])) == """
      trees: 6 on the map + 1 new = 7
      rows: 24 placed + 0 withheld = 24
      pods: 684 placed + 0 withheld = 684

      """
    expect saved_lines("trees.csv", "p2-2021")
      == ["East-r1-p2-2021,East,1,2,B,unconfirmed,2021,2022,standing,,East-r1-p2,74"]
  })
}

test "a tree that's marked as replanted is new, however thick it is" with scenarios {
  with_tool(() => {
    sheets = six_trees("East", ["50", "51", "25.2"])
    expect totals_for(sheets.replace("25.2,32,", "25.2,32,replanted")) == """
      trees: 6 on the map + 1 new = 7
      rows: 18 placed + 0 withheld = 18
      pods: 423 placed + 0 withheld = 423

      """
    expect saved_lines("trees.csv", "p2-2021")
      == ["East-r1-p2-2021,East,1,2,B,marked,2021,2021,standing,,East-r1-p2,32"]
  })
}

test "a girth of 0 doesn't replace a tree, and is written out as a blank" with scenarios {
  with_tool(() => {
    sheets = six_trees("East", ["50", "51", "0"])
      .replace("45,14", "0,14")
      .replace("46,24", "0,24")
      .replace("56,25", "0,25")
      .replace("47,34", "0.0,34")
      .replace("37,36,", "0,36,dead")
    expect totals_for(sheets) == """
      trees: 6 on the map + 0 new = 6
      rows: 18 placed + 0 withheld = 18
      pods: 423 placed + 0 withheld = 423

      """
    expect saved_lines("harvests.csv", "p2,2021") == ["East-r1-p2,2021,32,,B,2,sheets.csv,15"]
  })
}

test "a girth of 0 before a seedling could be either tree's" with scenarios {
  with_tool(() => {
    expect totals_for(six_trees("East", ["50", "0", "4"]).replace(",4,32", ",4,0")) == """
      trees: 6 on the map + 1 new = 7
      rows: 17 placed + 1 withheld = 18
      pods: 369 placed + 22 withheld = 391

      """
    expect saved_lines("withheld.csv") == ["unclear_tree,East,2020,22,,B,alive,2,sheets.csv,9,1,2"]
  })
}
